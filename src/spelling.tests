import sim

test "words are found without their punctuation, and each is listed once" {
  expect words_in("A dog, (a big) dog!") == ["a", "dog", "big"]
  expect words_in("hot/cold—warm") == ["hot", "cold", "warm"]
  expect words_in("12 months") == ["12", "months"]
  expect words_in(each("", " ", "…?!", "-", "'")).is_empty()
}

test "endings and accents make a different word" {
  expect words_in("dog dogs dog's") == ["dog", "dogs", "dog's"]
  expect words_in("cafe café") == ["cafe", "café"]
}

test "capitals and keyboards don't make a different word" {
  expect words_in("Café CAFÉ cafe\u{301}") == ["café"]
  expect words_in("don't don’t") == ["don't"]
  expect words_in("well-known well\u{2011}known") == ["well-known"]
}

test "an apostrophe or a hyphen is only part of a word between two letters" {
  expect words_in("'tis dogs' -ing re- a--b") == ["tis", "dogs", "ing", "re", "a", "b"]
  expect is_one_word(each("o'clock", "mother-in-law", "I", "собака"))
  expect not is_one_word(each("", "ice cream", "dog.", "-", "a/b"))
}

test "an invisible character can't pass one word off as two" {
  hidden = each("\u{200b}", "\u{ad}", "\u{2060}", "\u{202e}", "\u{1}")
  expect words_in("car{hidden}pet") == ["carpet"]
  expect tidy(" car{hidden}pet\n{hidden} \u{a0}shop ") == "carpet shop"
}

test "a text's pieces make up all of it, and words alternate with gaps" (text: Text) {
  found = pieces(text)
  expect found.map(piece => piece.text).join("") == tidy(text)
  for at in 1..found.size { expect found[at].is_word != found[at - 1].is_word }
}

test "a word's key is its own key, so it can be used in an address" (text: Text) {
  for word in words_in(text) { expect key(word) == word }
}

// ## No letter gets past the check

test "letters and digits count however they're drawn" {
  expect words_in("a ⓑⓘⓖ 🅳🅾🅶") == ["a", "ⓑⓘⓖ", "🅳🅾🅶"]
  disguised =
    each("⒟⒪⒢", "🅓🅞🅖", "🇩🇴🇬", "⠙⠕⠛", "©at", "cat™", "℘et", "⅁O", "m²", "½", "①", "🆗", "⺝")
  expect words_in("a {disguised}.") == ["a", key(disguised)]
  expect is_one_word(each("ⓓⓞⓝ'ⓣ", "do\u{e000}g", "do\u{50000}g"))
}

test "a sign or a picture is a gap between words, as punctuation is" {
  expect words_in("a{each("+", "|", "$", "€", "°", "→", "•", "★", "🐕")}b") == ["a", "b"]
}

// Unicode's own account of a character, which doesn't depend on the blocks that the code lists.
fn stands_for_letter_or_digit(char: Char) -> Bool {
  for plain in unicode.nfkc("{char}").chars {
    label = unicode.category(plain).label
    if label.starts_with("L") or label.starts_with("N") { return true }
  }

  unicode.is_upper(char) or unicode.is_lower(char)
}

// Every character that Unicode has assigned, and that can be seen.
fn visible_chars() -> List<Char> {
  var chars = List<Char>()
  for code in 0..0x34000 {
    char = Char.of(u32(code)) else continue
    if unicode.is_printable(char) and not unicode.is_default_ignorable(char) { chars.push(char) }
  }

  chars
}

test "each letter and digit in Unicode is a word, which is found again by its key" {
  set_time_limit(120s)
  for char in visible_chars() {
    if not stands_for_letter_or_digit(char) { continue }
    word = key("{char}")
    expect words_in("({char})") == [word] and key(word) == word
    expect is_one_word("{char}") or unicode.category(char).label.starts_with("M")
  }
}

const letters = [
  "a", "B", "é", "7", "ß", "İ", "Σ", "я", "字", "ⓑ", "Ⓖ", "🅳", "🇬", "⠙", "²", "𝐝", "ǅ",
]

const inside_words = ["", "", "'", "’", "-", "\u{2011}", "\u{301}"]
const invisibles = ["", "", "\u{200b}", "\u{ad}", "\u{fe0f}", "\u{202e}"]
const gaps = [" ", ", ", "\n", "\u{a0}", "--", " '", "- ", "/", "—", "…", "_", "+", "🐕"]

test "every letter and digit of a drawn text lands in the word that it was drawn for" (
  lengths: List<u8>,
) {
  var text = "", wanted = List<Text>()
  for length in lengths {
    var word = Text(sim.one_of(letters))
    text.add(word)
    for _ in 0..length % 5 {
      more: Text = "{sim.one_of(inside_words)}{sim.one_of(letters)}"
      word.add(more)
      text.add("{sim.one_of(invisibles)}{more}")
    }

    text.add(sim.one_of(gaps))
    wanted.push(word)
  }

  expect pieces(text).filter(piece => piece.is_word).map(piece => copy piece.text) == wanted
  expect Set.of(words_in(text)) == Set.of(wanted.map(word => key(word)))
}

test "no gap in any text has a letter or a digit" (text: Text) {
  for piece in pieces(text) {
    if piece.is_word { continue }
    for char in piece.text.chars { expect not stands_for_letter_or_digit(char) }
  }
}

// Unicode files U+FFFC as a symbol, though browsers give it no room. The only format characters
// that can be seen are some Arabic, Syriac and Kaithi signs.
fn shows_as_gap(char: Char) -> Bool {
  tidy("a{char}b") == "a b"
    or (unicode.is_punctuation_or_symbol(char) and char != '\u{fffc}')
    or char is '\u{600}'..='\u{8ff}' | '\u{110bd}' | '\u{110cd}'
}

test "a word is only cut in two by a character that a reader can see" {
  set_time_limit(120s)
  var hidden_cuts = List<Text>()
  for code in 0..0x110000 {
    char = Char.of(u32(code)) else continue
    if not shows_as_gap(char) and not is_one_word("car{char}pet") { hidden_cuts.push(code.hex(4)) }
  }

  expect hidden_cuts == []
}

// ## Nothing else passes for a word

test "no accent or other mark in Unicode is a word without a letter or a digit to go on" {
  set_time_limit(120s)
  for char in visible_chars() {
    if not unicode.category(char).label.starts_with("M") { continue }
    for text in ["{char}", "{char}{char}", "{char}-{char}", "{char}’{char}", "\u{200b}{char}"] {
      expect not is_one_word(text) and not has_letter_or_digit(key(text))
    }

    expect is_one_word("a{char}") and is_one_word("7{char}")
  }
}
