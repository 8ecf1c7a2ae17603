// What counts as a word, and when two words are the same.
import unicode

// A word, or the spaces and punctuation between two words.
pub data Piece { text: Text, is_word: Bool }

// Tidies a text, and cuts it into its words and the gaps between them.
pub fn pieces(text: Str) -> List<Piece> {
  var chars = List<Char>(), found = List<Piece>()
  for char in tidy(text).chars { chars.push(char) }

  for at, char in chars {
    is_word = unicode.is_word_char(char) or joins_letters(chars, at)
    if found.last()?.is_word != is_word { found.push(Piece { text: "", is_word }) }
    found[found.size - 1].text.push_char(char)
  }

  found
}

// Two words are the same if this gives the same for both. It ignores capitals, and the differences
// that come from a keyboard, such as a curly apostrophe or an accent that's typed separately.
pub fn key(word: Str) -> Text {
  var plain = ""
  for char in tidy(word).chars { plain.push_char(straightened(char)) }
  unicode.nfc(unicode.lower(plain))
}

// The keys of a text's words, each once, in the order that they first appear.
pub fn words_in(text: Str) -> List<Text> {
  var words = List<Text>()
  for piece in pieces(text) {
    if not piece.is_word { continue }
    word = key(piece.text)
    if not words.has(word) { words.push(word) }
  }

  words
}

pub fn is_one_word(text: Str) -> Bool { pieces(text) is [only] and only.is_word }

// Leaves one space between words, and removes invisible characters. One of those inside "carpet"
// would otherwise let it pass as "car" and "pet".
pub fn tidy(text: Str) -> Text {
  unicode.words(text).map(word => visible_part(word)).filter(word => not word.is_empty()).join(" ")
}

fn visible_part(text: Str) -> Text {
  var visible = ""
  for char in text.chars {
    if unicode.is_default_ignorable(char) or unicode.category(char) is :control { continue }
    visible.push_char(char)
  }

  visible
}

fn joins_letters(chars: [Char], at: Size) -> Bool {
  0 < at < chars.size - 1
    and straightened(chars[at]) is '\'' | '-'
    and unicode.is_word_char(chars[at - 1])
    and unicode.is_word_char(chars[at + 1])
}

fn straightened(char: Char) -> Char {
  match char {
    '’' => '\''
    '\u{2010}' | '\u{2011}' => '-'
    else => char
  }
}
