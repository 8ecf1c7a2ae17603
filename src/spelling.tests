test "words are found without their punctuation, and each is listed once" {
  expect words_in("A dog, (a big) dog!") == ["a", "dog", "big"]
  expect words_in("hot/cold—warm") == ["hot", "cold", "warm"]
  expect words_in("12 months") == ["12", "months"]
  expect words_in(each("", " ", "…?!", "-", "'")).is_empty()
}

test "endings and accents make a different word" {
  expect words_in("dog dogs dog's") == ["dog", "dogs", "dog's"]
  expect words_in("cafe café") == ["cafe", "café"]
}

test "capitals and keyboards don't make a different word" {
  expect words_in("Café CAFÉ cafe\u{301}") == ["café"]
  expect words_in("don't don’t") == ["don't"]
  expect words_in("well-known well\u{2011}known") == ["well-known"]
}

test "an apostrophe or a hyphen is only part of a word between two letters" {
  expect words_in("'tis dogs' -ing re- a--b") == ["tis", "dogs", "ing", "re", "a", "b"]
  expect is_one_word(each("o'clock", "mother-in-law", "I", "собака"))
  expect not is_one_word(each("", "ice cream", "dog.", "-", "a/b"))
}

test "an invisible character can't pass one word off as two" {
  hidden = each("\u{200b}", "\u{ad}", "\u{2060}", "\u{202e}", "\u{1}")
  expect words_in("car{hidden}pet") == ["carpet"]
  expect tidy(" car{hidden}pet\n{hidden} \u{a0}shop ") == "carpet shop"
}

test "a text's pieces make up all of it, and words alternate with gaps" (text: Text) {
  found = pieces(text)
  expect found.map(piece => piece.text).join("") == tidy(text)
  for at in 1..found.size { expect found[at].is_word != found[at - 1].is_word }
}

test "a word's key is its own key, so it can be used in an address" (text: Text) {
  for word in words_in(text) { expect key(word) == word }
}
