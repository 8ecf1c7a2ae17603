// Checks a definition for the team: marks its words, and spells out its circles.
import server/backend { User }
import ./graph { Circle }
import ./marks { Mark, Marked }
import ./spelling
import ./state { State, Teammate }

// What stands between a definition and the dictionary.
pub type Standing = ready | waiting | unknown_words | circular | returned

// `pending` and `unknown` have each such word once.
pub data Check {
  pieces: List<Marked>,
  pending: List<Text>,
  unknown: List<Text>,
  circles: List<Circle>,
  standing: Standing,
}

// Checks `definition` as if it took the place of any that `word` has now.
pub fn check_definition(db: State, viewer: Teammate, word: Str, definition: Str) -> Check {
  // It's never shown as ready while one of its words is neither basic nor accepted.
  claim if result.standing is :ready {
    every used in spelling.words_in(definition) { db.terms.row(used) is not none }
  }

  uses = spelling.words_in(definition)
  definitions = graph.reachable([word], other => if other == word {
    some(copy uses)
  } else {
    uses_of(db, viewer, other)
  })

  circles = graph.circles(definitions, word)
  Check {
    pieces: marks.apply(definition, used => mark_in(db, viewer, word, used)),
    pending: uses.filter(used => used != word and mark_in(db, viewer, word, used) is :pending),
    unknown: uses.filter(used => mark_in(db, viewer, word, used) is :unknown),
    circles,
    standing: standing_of(
      uses.map(used => mark_in(db, viewer, word, used)),
      is_circular: not circles.is_empty(),
    ),
  }
}

// The mark that `used` gets in a definition of `word`, which may not have been proposed yet.
pub fn mark_in(db: State, viewer: Teammate, word: Str, used: Str) -> Mark {
  match marks.public_mark(db, used) {
    :unknown if used == word or db.proposal(viewer, used) is not none => :pending
    mark => mark
  }
}

// The words that looking up `word` leads to. A published entry counts ahead of a revision of it.
pub fn uses_of(db: State, viewer: Teammate, word: Str) -> List<Text>? {
  if db.entry(word) is some(entry) { return entry.uses }
  spelling.words_in((try db.proposal(viewer, word)).wording.definition)
}

// The worst problem decides.
pub fn standing_of(word_marks: [Mark], is_circular: Bool) -> Standing {
  if is_circular { return :circular }
  if word_marks.has(:unknown) { return :unknown_words }
  if word_marks.has(:pending) { :waiting } else { :ready }
}

pub data Preview { check: Check, why_taken: Text?, is_revision: Bool, example_lacks_word: Bool }

// No text that could be saved is longer than this.
const most_bytes = 1_200

// Checks what a writer has typed so far, which may be blank or too long.
export query preview(
  user: User,
  db: State,
  headword: Text,
  definition: Text,
  example: Text,
) -> Preview {
  viewer = state.teammate(user.id, user.role)
  word = spelling.key(headword.first_bytes(most_bytes))
  example_words = spelling.words_in(example.first_bytes(most_bytes))
  Preview {
    check: check_definition(db, viewer, word, definition.first_bytes(most_bytes)),
    why_taken: db.why_taken(viewer, word),
    is_revision: db.entry(word) is not none,
    example_lacks_word: not (word.is_empty()
      or example_words.is_empty()
      or example_words.has(word)),
  }
}
