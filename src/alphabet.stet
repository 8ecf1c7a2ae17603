// How words are arranged for a reader, who expects "élan" between "egg" and "elbow".
import text_search
import unicode
import extra/text_order

pub fn sorted(take words: List<Text>) -> List<Text> {
  text_order.sort_by(edit words, word => word)
  words
}

// The letter that a word is listed under, or "#" for a number.
pub fn initial(word: Str) -> Text {
  for char in text_search.fold(word).chars {
    if not unicode.is_letter(char) { break }
    return "{unicode.upper_char(char)}"
  }

  "#"
}

pub fn initials(words: [Text]) -> List<Text> {
  var letters = List<Text>()
  for letter in Set.of(words.map(word => initial(word))) { letters.push(letter) }
  sorted(letters)
}

expect sorted(["elbow", "élan", "Egg", "a"]) == ["a", "Egg", "élan", "elbow"]
expect ["élan", "Egg", "12"].map(word => initial(word)) == ["E", "E", "#"]
