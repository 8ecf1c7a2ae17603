// What the page calls to read one proposal, and to act on it.
import calls { Edit, Seen }
import server/backend { Tx, User }
import ./checking { Check, Subject }
import ./rows { Definition, Example, Headword, Note, Wording }
import ./spelling
import ./standings { Standing, standing_of }
import ./state { ProposalVersion, Reading, State }
import ./typed_words

// A wording as it's typed, with commas between its forms.
pub data Typed { headword: Headword, definition: Definition, example: Example, forms: Text = "" }

pub fn Typed.new(wording: Wording) -> Typed {
  Wording { headword, definition, example, forms: listed } = wording
  Typed { headword, definition, example, forms: listed.map(form => form.text[..]).join(", ") }
}

pub data Details {
  reading: Reading,
  typed: Typed,
  check: Check,         // Of its definition, which may be faultless though it's returned.
  standing: Standing,   // Of the whole proposal. Go by this for whether it can be accepted.
  published: Wording?,  // What it would replace, if it's a revision.
  writer: Text,
  changed: Moment,
  return_note: Note?,
  may_reword: Bool,
  may_discard: Bool,
  why_not_review: Text?,  // This is none if the viewer may accept or return it.
}

// Returns none if the word has no open proposal.
export query open(user: User, db: State, word: Text) -> Details? {
  viewer = state.teammate(user.id, user.role)
  key = spelling.key(word)
  proposal = try db.proposal(viewer, key)
  revised = db.entry(key)
  subject = Subject { word: key, forms: proposal.wording.forms }
  check = checking.check_definition(db, viewer, subject, proposal.wording.definition)
  Details {
    reading: db.reading(viewer, key, proposal),
    typed: Typed(proposal.wording),
    standing: standing_of(db, key, proposal, check.faults),
    check,
    published: revised?.wording,
    writer: db.name_of(proposal.writer_id),
    changed: proposal.changed,
    return_note: proposal.return_note,
    may_reword: viewer.refusal(:reword, proposal, revised) is none,
    may_discard: viewer.refusal(:discard, proposal, revised) is none,
    why_not_review: viewer.refusal(:review, proposal, revised).map(reason => Text(reason)),
  }
}

// Returns the word that this is a form of, even if only a proposal lists it.
export query form_of(user: User, db: State, word: Text) -> Text? {
  spelled = spelling.key(word)
  owner = try db.owner(state.teammate(user.id, user.role), spelled)
  if owner == spelled { none } else { owner }
}

// The wording that a new proposal for this word starts from, if it has an entry.
export query starting_point(user: User, db: State, word: Text) -> Typed? {
  state.permit(user.role, :see_workshop)
  Typed((try db.entry(spelling.key(word))).wording)
}

// Returns the word that the proposal is filed under.
export mutation propose(edit db: State, edit tx: Tx, wording: Typed) -> Text {
  state.permit(tx.role, :see_workshop)
  db.propose(edit tx, tidied(wording))
}

export mutation reword(edit db: State, edit tx: Tx, word: Text, change: Edit<Typed>) -> Typed {
  wording = tidied(change.over(Typed(db.proposal_to(:reword, tx, word).wording)))
  db.reword(edit tx, word, wording)
  Typed(wording)
}

export mutation discard(edit db: State, edit tx: Tx, seen: Seen<ProposalVersion>) {
  db.discard(edit tx, seen)
}

export mutation accept(edit db: State, edit tx: Tx, seen: Seen<Reading>) {
  db.accept(edit tx, seen)
}

export mutation send_back(edit db: State, edit tx: Tx, seen: Seen<ProposalVersion>, note: Note) {
  db.send_back(edit tx, seen, note)
}

fn tidied(typed: Typed) -> Wording {
  headword = typed_words.read_headword(typed.headword, "headword")
  word = spelling.key(headword)
  if spelling.words_in(typed.definition).is_empty() {
    fail calls.invalid("A definition needs at least one word.", field: "definition")
  }

  if not spelling.words_in(typed.example).any(used => spelling.has_letter_or_digit(used)) {
    fail calls.invalid("An example needs at least one word.", field: "example")
  }

  forms = typed_words.read_forms(typed.forms, word, "forms")

  // Tidying keeps every word and adds nothing, so each text still fits its type.
  Wording {
    headword,
    definition: Definition(spelling.tidy(typed.definition)),
    example: Example(spelling.tidy(typed.example)),
    forms: typed_words.limit_forms(forms, word, "forms"),
  }
}
