// Marks each word of a definition by where it stands.
import ./rows { Term }
import ./spelling
import ./state { State }

pub type Mark = basic | accepted | pending | unknown

// Where a spelling stands, and the word that it's the headword or a form of. An unknown spelling is
// its own `word`.
pub data Sense { mark: Mark, word: Text }

// A piece of a definition. A gap between two words has no mark, and its `word` is empty.
pub data Marked { text: Text, word: Text = "", mark: Mark? = none, is_form: Bool = false }

// This is all that someone outside the team may know of a spelling, so it's never `pending`.
pub fn public_sense(db: State, spelled: Str) -> Sense {
  if db.terms.read(spelled, mark_of) is some(mark) { return Sense { mark, word: spelled } }
  word = db.published_word(spelled) else return Sense { mark: :unknown, word: spelled }
  Sense { mark: db.terms.read(word, mark_of) else panic("it was just found"), word }
}

table mark_of(term: Term) -> Mark {
  :basic(_)    => :basic
  :accepted(_) => :accepted
}

pub fn apply(definition: Str, sense_of: fn(Str) -> Sense) -> List<Marked> {
  spelling.pieces(definition).map(piece => {
    if not piece.is_word { return Marked { text: piece.text } }
    spelled = spelling.key(piece.text)
    Sense { mark, word } = sense_of(spelled)
    Marked { text: piece.text, is_form: word != spelled, word, mark }
  })
}
