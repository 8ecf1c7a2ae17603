// The basic vocabulary: the words that learners already know, which the chief editor lists.
import calls { Edit }
import extra/text_order
import server/backend { Tx, User }
import ./alphabet
import ./rows { Form, Headword }
import ./spelling
import ./state { Addition, Pasted, State }
import ./typed_words

pub data Listed { key headword: Text, forms: List<Form> }
pub data Letter { key letter: Text, words: List<Listed> }

pub type WordList = Text where it.char_count() <= 50_000, "Add up to 50,000 characters at a time."

export query list(_: User?, db: State) -> List<Letter> by anyone {
  var basic = db.terms.all().values().filter_map(term => if term is :basic(word) {
    some(Listed { headword: word.headword, forms: word.forms })
  } else {
    none
  })

  text_order.sort_by(edit basic, word => word.headword)
  var letters = Map<Text, List<Listed>>()
  for word in basic {
    letters.get_or_insert(alphabet.initial(word.headword), []).push(word)
  }

  letters.map((letter, words) => Letter { letter, words })
}

// The words may be separated by anything, so a list can be pasted as it is. A line such as
// "be = am, is, are" gives a word forms.
export mutation add(edit db: State, edit tx: Tx, words: WordList) -> Addition {
  state.permit(tx.role, :edit_vocabulary)
  db.add_basic(tx, read_list(words))
}

// Lists a wanted word, with the capitals that `headword` has.
export mutation make_basic(edit db: State, edit tx: Tx, word: Text, headword: Headword) {
  state.permit(tx.role, :edit_vocabulary)
  key = spelling.key(word)
  shown = read_capitals(headword, key, field: "headword")
  _ = db.add_basic(tx, [Pasted { word: key, headword: shown, forms: none }])
}

export mutation correct_capitals(
  edit db: State,
  edit tx: Tx,
  word: Text,
  change: Edit<Headword>,
) -> Headword {
  state.permit(tx.role, :edit_vocabulary)
  key = spelling.key(word)

  // The form edits a single value, so it has no field called "headword", and the page would put
  // "Headword:" before a refusal that named one. Naming the parameter shows just the message.
  headword = read_capitals(change.over(db.basic_word(key).headword), key, field: "change")
  db.correct_capitals(tx, key, headword)
  headword
}

export mutation remove_form(edit db: State, edit tx: Tx, word: Text, form: Text) {
  db.remove_basic_form(tx, spelling.key(word), spelling.key(form))
}

fn read_capitals(typed: Headword, word: Str, field: Str) -> Headword {
  claim if succeeds {
    spelling.spells(result, word) and spelling.has_letter_or_digit(word)
  }

  headword = typed_words.read_headword(typed, field)
  if spelling.key(headword) != word {
    fail calls.invalid("Only its capitals can change, and not its spelling.", field: field)
  }

  headword
}

fn read_list(words: Str) -> List<Pasted> {
  claim if succeeds {
    every pasted in result { pasted.is_listable() }
  }

  var found = List<Pasted>()
  for line in words.lines() {
    invariant every pasted in found { pasted.is_listable() }

    (before, after) = line.cut('=')
    if after is some(typed_forms) {
      found.push(read_line(before, typed_forms))
      continue
    }

    for piece in spelling.pieces(line) {
      invariant every pasted in found { pasted.is_listable() }

      if not spelling.is_one_word(piece.text) { continue }
      headword = typed_words.headword_of(piece.text, "words")
      found.push(Pasted { word: spelling.key(headword), headword, forms: none })
    }
  }

  if found.is_empty() {
    fail calls.invalid("Enter at least one word.", field: "words")
  }

  found
}

fn read_line(before: Str, typed_forms: Str) -> Pasted {
  claim if succeeds { result.is_listable() }

  text = spelling.tidy(before)
  if not spelling.is_one_word(text) {
    shown = spelling.tidy("{before}={typed_forms}").first_bytes(80)
    fail calls.invalid("Put just one word before “=”, in the line “{shown}”.", field: "words")
  }

  headword = typed_words.headword_of(text, "words")
  word = spelling.key(headword)
  Pasted { word, headword, forms: typed_words.read_forms(typed_forms, word, "words") }
}
