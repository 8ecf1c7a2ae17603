// What counts as a word, and when two words are the same.
import unicode

// A word, or the spaces and punctuation between two words.
pub data Piece { text: Text, is_word: Bool }

// Tidies a text, and cuts it into its words and the gaps between them.
pub fn pieces(text: Str) -> List<Piece> {
  // Nothing is dropped, and no letter or digit is left in a gap.
  claim result.flat_map(piece => piece.text.bytes) == tidy(text).bytes
  claim every piece in result {
    piece.is_word or every char in piece.text.chars { not is_letter_or_digit(char) }
  }

  var chars = List<Char>(), found = List<Piece>()
  for char in tidy(text).chars {
    invariant chars.flat_map(c => "{c}".bytes) + _rest.bytes == tidy(text).bytes

    chars.push(char)
  }

  for at, char in chars {
    invariant found.flat_map(piece => piece.text.bytes) == chars[..at].flat_map(c => "{c}".bytes)

    is_word = is_letter_or_digit(char) or joins_letters(chars, at)
    if found.last()?.is_word != is_word { found.push(Piece { text: "", is_word }) }
    found[found.size - 1].text.push_char(char)
  }

  found
}

// Two words are the same if this gives the same for both. It ignores capitals, and the differences
// that come from a keyboard, such as a curly apostrophe or an accent that's typed separately.
pub fn key(word: Str) -> Text {
  var plain = ""
  for char in tidy(word).chars { plain.push_char(straightened(char)) }
  unicode.nfc(unicode.lower(plain))
}

// The keys of a text's words, each once, in the order that they first appear.
pub fn words_in(text: Str) -> List<Text> {
  // It lists all of the words, and no others.
  claim every word: Text {
    result.has(word) == any piece in pieces(text) { piece.is_word and key(piece.text) == word }
  }

  var words = List<Text>()
  for piece in pieces(text) {
    if not piece.is_word { continue }
    word = key(piece.text)
    if not words.has(word) { words.push(word) }
  }

  words
}

// These two say what `key` and `words_in` give, for claims that can't suppose that a call returns.
pub spec fn spells(headword: Str, word: Str) -> Bool {
  key(headword) returns _ and key(headword) == word
}

pub spec fn has_words(text: Str, words: [Text]) -> Bool {
  words_in(text) returns _ and words_in(text) == words
}

// Whether a text may be a headword or a form. In a definition, a lone accent is looked up as a word
// is, so that it doesn't go unchecked.
pub fn is_one_word(text: Str) -> Bool {
  pieces(text) is [only] and only.is_word and has_letter_or_digit(key(text))
}

// An accent is part of a word, but isn't a letter by itself.
pub fn has_letter_or_digit(text: Str) -> Bool {
  for char in text.chars {
    if is_letter_or_digit(char) and unicode.mark_category(char) is none { return true }
  }

  false
}

// Leaves one space between words, and removes invisible characters. One of those inside "carpet"
// would otherwise let it pass as "car" and "pet".
pub fn tidy(text: Str) -> Text {
  unicode.words(text).map(word => visible_part(word)).filter(word => not word.is_empty()).join(" ")
}

fn visible_part(text: Str) -> Text {
  var visible = ""
  for char in text.chars {
    if not is_invisible(char) { visible.push_char(char) }
  }

  visible
}

fn is_invisible(char: Char) -> Bool {
  unicode.is_default_ignorable(char)
    or unicode.category(char) is :control
    or char is '\u{fff9}'..='\u{fffc}'    // Placeholders for a note or a picture
    or char is '\u{13430}'..='\u{1343f}'  // Controls that arrange hieroglyphs
}

// A word's letters may be drawn in any way, as in "ⓑⓘⓖ" or "m²". A character that Unicode doesn't
// define counts too, since a reader's font may show it as a letter.
fn is_letter_or_digit(char: Char) -> Bool {
  unicode.is_word_char(char)
    or unicode.category(char) is :other_number | :private_use | :unassigned
    or is_lettered_symbol(char)
}

// Unicode files these as symbols, but people read them as letters.
table is_lettered_symbol(char: Char) -> Bool {
  '©' or '®' or '₨' or '\u{fdfc}' => true
  '\u{2100}'..='\u{214f}'         => true  // Letterlike, such as ™ and ℘
  '\u{218a}'..='\u{218b}'         => true  // Turned digits
  '\u{2460}'..='\u{24ff}'         => true  // In circles or brackets
  '\u{2801}'..='\u{28ff}'         => true  // Braille
  '\u{2e80}'..='\u{2fdf}'         => true  // Chinese radicals
  '\u{3190}'..='\u{33ff}'         => true  // East Asian strokes, and words in circles or squares
  '\u{1ccd6}'..='\u{1ccef}'       => true  // Outlined
  '\u{1f100}'..='\u{1f2ff}'       => true  // In squares, and the letters that flags are made of
  else                            => false
}

fn joins_letters(chars: [Char], at: Size) -> Bool {
  0 < at < chars.size - 1
    and straightened(chars[at]) is '\'' | '-'
    and is_letter_or_digit(chars[at - 1])
    and is_letter_or_digit(chars[at + 1])
}

fn straightened(char: Char) -> Char {
  match char {
    '’' => '\''
    '\u{2010}' | '\u{2011}' => '-'
    else => char
  }
}
