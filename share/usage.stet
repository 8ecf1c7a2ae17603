// A spelling, with the word that it's the headword or a form of. Both are a `spelling.key`.
pub data Usage { spelled: Text, word: Text }

pub fn Usage.label(self) -> Text {
  if @spelled == @word { @word } else { "{@spelled} ({@word})" }
}

pub fn labels(usages: [Usage], separator: Str = ", ") -> Text {
  usages.map(usage => usage.label()).join(separator)
}
