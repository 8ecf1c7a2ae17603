// Marks each word of a definition by where it stands.
import ./spelling
import ./state { State }

pub type Mark = basic | accepted | pending | unknown

// A piece of a definition. A gap between two words has no mark, and its `word` is empty.
pub data Marked { text: Text, word: Text = "", mark: Mark? = none }

// This is all that someone outside the team may know of a word, so it's never `pending`.
pub fn public_mark(db: State, word: Str) -> Mark {
  match db.terms.get(word) {
    some(:basic(_)) => :basic
    some(:accepted(_)) => :accepted
    none => :unknown
  }
}

pub fn apply(definition: Str, mark_of: fn(Str) -> Mark) -> List<Marked> {
  spelling.pieces(definition).map(piece => {
    if not piece.is_word { return Marked { text: piece.text } }
    word = spelling.key(piece.text)
    Marked { text: piece.text, word, mark: mark_of(word) }
  })
}
