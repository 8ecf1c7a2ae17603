// Checks a definition for the team: marks its words, and spells out its circles.
import server/backend { User }
import ../share/usage { Usage }
import ./forms
import ./graph
import ./marks { Mark, Marked, Sense }
import ./rows { Form, lists }
import ./spelling
import ./state { State, Teammate }

// What stands between a definition and the dictionary.
pub type Standing = ready | waiting | unknown_words | circular | drops_form | returned

// `forms`, `pending` and `unknown` have each such spelling once.
pub data Check {
  pieces: List<Marked>,
  forms: List<Usage>,
  pending: List<Usage>,
  unknown: List<Text>,
  circles: List<List<Usage>>,
  dropped: List<NeededForm>,
  standing: Standing,
}

pub data NeededForm { key form: Text, needed_by: List<Text> }

// The word whose definition is being checked. It may not have been proposed yet, or its proposal
// may have other forms than these.
pub data Subject { word: Text, forms: List<Form> }

// Checks `definition` as if it took the place of any that the subject has now.
pub fn check_definition(db: State, viewer: Teammate, subject: Subject, definition: Str) -> Check {
  // It's never shown as ready while one of its words is neither basic nor accepted.
  claim if result.standing is :ready {
    every used in spelling.words_in(definition) { db.is_defined(used) }
  }

  // Nor while it drops a form that an entry needs.
  claim if result.standing is :ready { db.keeps_needed_forms(subject.word, subject.forms) }

  uses = spelling.words_in(definition)
  mark_of = uses.map(used => sense_in(db, viewer, subject, used).mark)
  usages = uses.map(used => Usage { spelled: used, word: sense_in(db, viewer, subject, used).word })
  circles = circles_from(db, viewer, subject, uses)
  dropped = db.needed_forms_dropped(subject.word, subject.forms)
  var pending = List<Usage>(), unknown = List<Text>()
  for at, used in usages {
    if mark_of[at] is :pending and used.word != subject.word { pending.push(used) }
    if mark_of[at] is :unknown { unknown.push(used.spelled) }
  }

  Check {
    pieces: marks.apply(definition, used => sense_in(db, viewer, subject, used)),
    forms: usages.filter(used => used.spelled != used.word),
    pending,
    unknown,
    standing: standing_of(
      mark_of,
      is_circular: not circles.is_empty(),
      drops_form: not dropped.is_empty(),
    ),
    circles,
    dropped: dropped.map(form => NeededForm { form, needed_by: db.entries_using([form]) }),
  }
}

// What `used` means in a definition of the subject.
pub fn sense_in(db: State, viewer: Teammate, subject: Subject, used: Str) -> Sense {
  published = marks.public_sense(db, used)
  if published.mark is not :unknown { return published }
  if db.owner(viewer, used) is some(word) and word != subject.word {
    return Sense { mark: :pending, word }
  }

  is_own = used == subject.word or lists(subject.forms, used)
  if is_own { Sense { mark: :pending, word: subject.word } } else { published }
}

// The worst problem decides.
pub fn standing_of(word_marks: [Mark], is_circular: Bool, drops_form: Bool) -> Standing {
  if drops_form { return :drops_form }
  if is_circular { return :circular }
  if word_marks.has(:unknown) { return :unknown_words }
  if word_marks.has(:pending) { :waiting } else { :ready }
}

// ## Following spellings to definitions
//
// A graph of the workshop calls each definition by its word. A revised word has two, so its word
// stands for the published one, and a form that only the revision lists stands for the other.

// The definition that looking up a spelling leads to, if the spelling is any word's.
pub fn destination(db: State, viewer: Teammate, used: Str) -> Text? {
  if db.published_word(used) is some(word) { return word }
  word = try db.owner(viewer, used)
  if db.terms.has(word) { used } else { word }
}

// The spellings in the definition at a destination. A basic word has none.
pub fn uses_at(db: State, viewer: Teammate, place: Str) -> List<Text>? {
  if db.entry(place) is some(entry) { return entry.uses }
  spelling.words_in((try db.proposal(viewer, try db.owner(viewer, place))).wording.definition)
}

// Like `destination`, but all of the subject's spellings lead back to it.
fn destination_in(db: State, viewer: Teammate, subject: Subject, used: Str) -> Text? {
  if db.published_word(used) is some(word) { return word }
  sense = sense_in(db, viewer, subject, used)
  if sense.mark is :unknown { return none }
  if sense.word == subject.word { subject.word } else { destination(db, viewer, used) }
}

fn circles_from(db: State, viewer: Teammate, subject: Subject, uses: [Text]) -> List<List<Usage>> {
  definitions = graph.reachable([subject.word], place => {
    its_uses: List<Text> = if place == subject.word {
      copy uses
    } else {
      try uses_at(db, viewer, place)
    }

    its_uses.filter_map(used => destination_in(db, viewer, subject, used))
  })

  graph.circles(definitions, subject.word).map(circle => circle.as_used((from, to) => {
    its_uses: List<Text> = if from == subject.word {
      copy uses
    } else {
      try uses_at(db, viewer, from)
    }

    spelled = try its_uses.first_where(used => destination_in(db, viewer, subject, used) == to)
    Usage { spelled, word: sense_in(db, viewer, subject, spelled).word }
  }))
}

// ## While a writer types

pub data Preview {
  check: Check,
  why_taken: Text?,
  why_form_taken: Text?,
  is_revision: Bool,
  example_lacks_word: Bool,
}

// No text that could be saved is longer than this, and no list of forms than twice this.
const most_bytes = 1_200

// Checks what a writer has typed so far, which may be blank or too long.
export query preview(
  user: User,
  db: State,
  headword: Text,
  typed_forms: Text,
  definition: Text,
  example: Text,
) -> Preview {
  viewer = state.teammate(user.id, user.role)
  word = spelling.key(headword.first_bytes(most_bytes))
  listed = if word.is_empty() {
    []
  } else {
    forms.read_unfinished(typed_forms.first_bytes(2 * most_bytes), word)
  }

  subject = Subject { word, forms: listed }
  example_words = spelling.words_in(example.first_bytes(most_bytes))
  Preview {
    check: check_definition(db, viewer, subject, definition.first_bytes(most_bytes)),
    why_taken: db.why_taken(viewer, word),
    why_form_taken: db.why_forms_taken(viewer, word, listed),
    is_revision: db.entry(word) is not none,
    example_lacks_word: not (word.is_empty()
      or example_words.is_empty()
      or example_words.any(used => used == word or lists(listed, used))),
  }
}
