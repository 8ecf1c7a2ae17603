// Checks a definition for the team: marks its words, and spells out its circles.
import server/backend { User }
import ../share/faults { Faults }
import ../share/usage { Usage }
import ./graph { Graph }
import ./marks { Mark, Marked, Sense }
import ./rows { Form, lists }
import ./spelling
import ./state { State, Teammate }
import ./typed_words

// The check of a definition, which may not be saved yet. It's ready if it has no `faults`. `forms`,
// `pending` and `unknown` have each such spelling once.
pub data Check {
  pieces: List<Marked>,
  forms: List<Usage>,
  pending: List<Usage>,
  unknown: List<Text>,
  circles: List<List<Usage>>,
  dropped: List<NeededForm>,
  faults: Faults,
}

pub data NeededForm { key form: Text, needed_by: List<Text> }

// The word whose definition is being checked. It may not have been proposed yet, or its proposal
// may have other forms than these.
pub data Subject { word: Text, forms: List<Form> }

// Checks `definition` as if it took the place of any that the subject has now.
pub fn check_definition(db: State, viewer: Teammate, subject: Subject, definition: Str) -> Check {
  // It's never shown as ready while one of its words is neither basic nor accepted.
  claim if result.faults.is_empty() {
    every used in spelling.words_in(definition) { db.is_defined(used) }
  }

  // Nor if it has no words.
  claim if result.faults.is_empty() { not spelling.words_in(definition).is_empty() }

  // Nor while it drops a form that an entry needs.
  claim if result.faults.is_empty() { db.keeps_needed_forms(subject.word, subject.forms) }

  uses = spelling.words_in(definition)
  circles = circles_from(db, viewer, subject, uses)
  dropped = db.needed_forms_dropped(subject.word, subject.forms)
  var forms_used = List<Usage>(), pending = List<Usage>(), unknown = List<Text>()
  for spelled in uses {
    Sense { mark, word } = sense_in(db, viewer, subject, spelled)
    if spelled != word { forms_used.push(Usage { spelled, word }) }
    if mark is :pending and word != subject.word { pending.push(Usage { spelled, word }) }
    if mark is :unknown { unknown.push(spelled) }
  }

  Check {
    pieces: marks.apply(definition, used => sense_in(db, viewer, subject, used)),
    forms: forms_used,
    pending,
    unknown,
    faults: faults_of(
      uses.map(used => sense_in(db, viewer, subject, used).mark),
      is_circular: not circles.is_empty(),
      drops_form: not dropped.is_empty(),
    ),
    circles,
    dropped: dropped.map(form => NeededForm { form, needed_by: db.entries_using([form]) }),
  }
}

pub fn faults_of(word_marks: [Mark], is_circular: Bool, drops_form: Bool) -> Faults {
  Faults {
    drops_form,
    has_no_words: word_marks.is_empty(),
    is_circular,
    has_unknown_words: word_marks.has(:unknown),
    has_pending_words: word_marks.has(:pending),
  }
}

// What `used` means to the team, as the proposals are saved.
pub fn saved_sense(db: State, viewer: Teammate, used: Str) -> Sense {
  published = marks.public_sense(db, used)
  if published.mark is :unknown and db.owner(viewer, used) is some(word) {
    return Sense { mark: :pending, word }
  }

  published
}

// What `used` means once the subject has taken the place of its word's proposal.
fn sense_in(db: State, viewer: Teammate, subject: Subject, used: Str) -> Sense {
  saved = saved_sense(db, viewer, used)
  is_free = saved.mark is :unknown or (saved.mark is :pending and saved.word == subject.word)
  if not is_free { return saved }
  if used == subject.word or lists(subject.forms, used) {
    Sense { mark: :pending, word: subject.word }
  } else {
    Sense { mark: :unknown, word: used }
  }
}

// ## Following spellings to definitions
//
// A graph of the workshop calls each definition by its word. A revised word has two, so its word
// stands for the published one, and a form that only the revision lists stands for the other.

// The definition that looking up a spelling leads to, if there is one.
pub fn destination(db: State, used: Str, take sense: Sense) -> Text? {
  match sense.mark {
    :basic | :unknown => none
    :pending if db.terms.has(sense.word) => used
    :pending | :accepted => take sense.word
  }
}

// The spellings in the definition at a destination.
pub fn uses_at(db: State, viewer: Teammate, place: Str) -> List<Text>? {
  if db.entry(place) is some(entry) { return entry.uses }
  spelling.words_in((try db.proposal(viewer, try db.owner(viewer, place))).wording.definition)
}

// All of the subject's spellings lead back to the definition that's being checked.
fn destination_in(db: State, viewer: Teammate, subject: Subject, used: Str) -> Text? {
  sense = sense_in(db, viewer, subject, used)
  if sense.word == subject.word { subject.word } else { destination(db, used, sense) }
}

// Spells out one definition's circles. The workshop's list has `find_circular` in place of this.
fn circles_from(db: State, viewer: Teammate, subject: Subject, uses: [Text]) -> List<List<Usage>> {
  var written = Graph()
  definitions = graph.reachable([subject.word], place => {
    written[place] = if place == subject.word { copy uses } else { try uses_at(db, viewer, place) }
    written[place].filter_map(used => destination_in(db, viewer, subject, used))
  })

  graph.circles(definitions, subject.word).map(circle => circle.as_used((from, to) => {
    spelled = try written[from].first_where(used => destination_in(db, viewer, subject, used) == to)
    Usage { spelled, word: sense_in(db, viewer, subject, spelled).word }
  }))
}

// ## While a writer types

pub data Preview {
  check: Check,
  why_cant_propose: Text?,
  why_cant_have_forms: Text?,
  is_revision: Bool,
  example_lacks_word: Bool,
}

// No text that could be saved is longer than this, and no list of forms than twice this.
const most_bytes = 1_200

// Checks what a writer has typed so far, which may be blank or too long.
export query preview(
  user: User,
  db: State,
  headword: Text,
  typed_forms: Text,
  definition: Text,
  example: Text,
) -> Preview {
  viewer = state.teammate(user.id, user.role)
  word = spelling.key(headword.first_bytes(most_bytes))
  listed = if word.is_empty() {
    []
  } else {
    typed_words.read_unfinished_forms(typed_forms.first_bytes(2 * most_bytes), word)
  }

  subject = Subject { word, forms: listed }
  example_words = spelling.words_in(example.first_bytes(most_bytes))
  Preview {
    check: check_definition(db, viewer, subject, definition.first_bytes(most_bytes)),
    why_cant_propose: db.why_cant_propose(viewer, word),
    why_cant_have_forms: db.why_cant_have_forms(viewer, word, listed),
    is_revision: db.entry(word) is not none,
    example_lacks_word: not (word.is_empty()
      or example_words.is_empty()
      or example_words.any(used => used == word or lists(listed, used))),
  }
}
