// The rows that the server saves. A form shows the message that follows each `where`.
import server/store
import ./graph { Depth }
import ./spelling

// A word as it's shown, with its capitals. Rows are found by its `spelling.key`.
pub type Headword = Text
  where not it.is_blank() and it.char_count() <= 40, "Enter a word of up to 40 characters."

pub type Definition = Text
  where not it.is_blank() and it.char_count() <= 300, "Write a definition of up to 300 characters."

pub type Example = Text
  where not it.is_blank() and it.char_count() <= 300, "Write an example of up to 300 characters."

pub type Note = Text
  where not it.is_blank() and it.char_count() <= 1_000, "Write a note of up to 1,000 characters."

// Another spelling of a word, as it's shown and by its `spelling.key`.
pub data Form { text: Headword, spelled: Text }

pub type Forms = List<Form> where it.size <= 12

pub fn lists(forms: [Form], spelled: Str) -> Bool { forms.any(form => form.spelled == spelled) }

pub spec fn are_as_shown(forms: [Form]) -> Bool {
  every form in forms { spelling.spells(form.text, form.spelled) }
}

pub spec fn have_letters(forms: [Form]) -> Bool {
  every form in forms { spelling.has_letter_or_digit(form.spelled) }
}

pub fn spellings(word: Str, forms: [Form]) -> List<Text> {
  claim every spelled: Text {
    result.has(spelled) == (spelled == word or lists(forms, spelled))
  }

  [Text(word)] + forms.map(form => copy form.spelled)
}

pub data Wording { headword: Headword, definition: Definition, example: Example, forms: Forms = [] }

// Accepted wording. `writer_id` gave it its present form, and `first_writer_id` wrote the original.
pub data Entry {
  wording: Wording,
  writer_id: Text,
  first_writer_id: Text,
  editor_id: Text,
  accepted: Moment,
  uses: List<Text>,  // The words of its definition.
  depth: Depth,
} where not uses.is_empty()

// The entry that a word's last revision replaced. `version` is the id of that revision's acceptance
// in the history, so it tells two revisions apart even if their wording is the same.
pub data Replaced { entry: Entry, version: Text }

pub data BasicWord { headword: Headword, forms: Forms = [] }

// Before words had forms, a basic word was saved as just its headword.
pub BasicWord is store.Row {
  version = 2
  fn upgrade(take old: Headword) -> BasicWord { BasicWord { headword: old } }
}

// A word that definitions may use.
pub type Term = basic(listed: BasicWord) | accepted(entry: Entry)

pub table Term.headword(self) -> Headword {
  :basic(listed)   => listed.headword
  :accepted(entry) => entry.wording.headword
}

pub table Term.forms(self) -> List<Form> {
  :basic(listed)   => listed.forms
  :accepted(entry) => entry.wording.forms
}

pub table Term.depth(self) -> Int {
  :basic(_)        => 0
  :accepted(entry) => entry.depth
}

pub table Term.uses(self) -> List<Text> {
  :basic(_)        => []
  :accepted(entry) => entry.uses
}

// Wording that hasn't been accepted. It's a revision for as long as its word has an entry.
pub data Proposal {
  wording: Wording,
  writer_id: Text,
  return_note: Note? = none,  // An editor's reason, for as long as it's back with its writer.
  version: Text,              // The id of its last change in the history, which is new each time.
  changed: Moment,
}

pub Proposal is store.Row { removed = ["first_writer_id"] }

pub type Happening =
  | proposed(Wording)
  | reworded(Wording)
  | commented(Note)
  | returned(Note)
  | accepted
  | discarded
  | withdrawn
  | undone  // The entry's last revision was undone.

// A line of a word's history.
pub data Event { happening: Happening, person_id: Text, at: Moment }
