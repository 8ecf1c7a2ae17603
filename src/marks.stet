// Marks each word of a definition by where it stands.
import ./spelling
import ./state { State }

pub type Mark = basic | accepted | pending | unknown

// Where a spelling stands, and the word that it's the headword or a form of. An unknown spelling is
// its own `word`.
pub data Sense { mark: Mark, word: Text }

// A piece of a definition. A gap between two words has no mark, and its `word` is empty.
pub data Marked { text: Text, word: Text = "", mark: Mark? = none, is_form: Bool = false }

// This is all that someone outside the team may know of a spelling, so it's never `pending`.
pub fn public_sense(db: State, spelled: Str) -> Sense {
  word = db.published_word(spelled) else return Sense { mark: :unknown, word: spelled }
  Sense { mark: if db.terms.get(word) is some(:basic(_)) { :basic } else { :accepted }, word }
}

pub fn apply(definition: Str, sense_of: fn(Str) -> Sense) -> List<Marked> {
  spelling.pieces(definition).map(piece => {
    if not piece.is_word { return Marked { text: piece.text } }
    spelled = spelling.key(piece.text)
    Sense { mark, word } = sense_of(spelled)
    Marked { text: piece.text, is_form: word != spelled, word, mark }
  })
}
