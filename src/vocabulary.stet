// The basic vocabulary: the words that learners already know, which the chief editor lists.
import calls
import server/backend { Tx, User }
import ../share/usage { Usage }
import ./alphabet
import ./forms
import ./rows { BasicWord, Headword }
import ./spelling
import ./state { State }

pub data Letter { key letter: Text, headwords: List<Text> }

pub type WordList = Text where it.char_count() <= 50_000, "Add up to 50,000 characters at a time."

// `skipped` has the words that the team has defined, or is defining, and `taken` has the
// spellings that were skipped because they're another word's.
pub data Addition {
  added: Int = 0,
  already_basic: Int = 0,
  skipped: List<Text> = [],
  taken: List<Usage> = [],
}

export query list(_: User?, db: State) -> List<Letter> by anyone {
  basic = db.terms.all().values().filter(term => term is :basic(_)).map(term => term.headword())
  var letters = Map<Text, List<Text>>()
  for headword in alphabet.sorted(basic) {
    letters.get_or_insert(alphabet.initial(headword), []).push(headword)
  }

  letters.map((letter, headwords) => Letter { letter, headwords })
}

// The words may be separated by anything, so a list can be pasted as it is.
export mutation add(edit db: State, edit tx: Tx, words: WordList) -> Addition {
  state.permit(tx.role, :edit_vocabulary)
  chief = state.teammate(tx.user_id, tx.role)
  var addition = Addition {}
  for word, headword in read_list(words) {
    // No term is replaced, and only basic words are added.
    invariant every other: Text {
      db.terms.row(other) == (old db).terms.row(other)
        or ((old db).terms.row(other) is none and db.terms.row(other) is some(:basic(_)))
    }

    if db.entry(word) is not none or db.proposal(chief, word) is not none {
      addition.skipped.push(headword)
    } else if db.terms.has(word) {
      addition.already_basic += 1
    } else if db.owner(chief, word) is some(owner) {
      addition.taken.push(Usage { spelled: word, word: owner })
    } else {
      db.terms.insert(word, :basic(BasicWord { headword }))
      addition.added += 1
    }
  }

  addition
}

// Returns each word as it was first written, by its key.
fn read_list(words: Str) -> Map<Text, Headword> {
  claim if succeeds {
    every word, headword in result { spelling.spells(headword, word) }
  }

  var headwords = Map<Text, Headword>()
  for piece in spelling.pieces(words) {
    if not piece.is_word { continue }
    headword = forms.headword_of(piece.text, "words")
    _ = headwords.get_or_insert(spelling.key(headword), headword)
  }

  if headwords.size == 0 {
    fail calls.invalid("Enter at least one word.", field: "words")
  }

  headwords
}
