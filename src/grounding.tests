// Random work on a few words, compared with a plain model that knows nothing of depths.
import ./checking

type Word = a | b | c | d
type Use = the | headword(Word) | plural(Word)

type Step =
  | define(word: Word, has_plural: Bool, first: Use, second: Use)
  | accept(Word)
  | withdraw(Word)
  | undo(Word)

table spelled(used: Use) -> Text {
  :the            => "the"
  :headword(word) => word.name
  :plural(word)   => "{word.name}s"
}

data Meaning { uses: List<Text>, has_plural: Bool }
type Model = Map<Text, Meaning>

fn model_leads_to_basic(model: Model, word: Str, steps_left: Int) -> Bool {
  if word == "the" { return true }
  meaning = model.get(word.strip_suffix("s") else word) else return false
  if word.ends_with("s") and not meaning.has_plural { return false }
  steps_left > 0 and meaning.uses.all(used => model_leads_to_basic(model, used, steps_left - 1))
}

fn model_is_sound(model: Model) -> Bool {
  model.all((word, _) => model_leads_to_basic(model, word, model.size))
}

// A fake transaction makes its ids from its time, so each needs a different one.
fn tx_of(id: Str, time: Duration) -> Tx {
  saved_state.fake_tx(id, Moment.epoch() + time, Role.editor.rank())
}

type Trial { db: State = State {}, model: Model = Map(), before_revision: Model = Map() }

fn Trial.reading(self, word: Str) -> Seen<Reading>? {
  Seen.of(@db.reading(teammate("eve", Role.editor.rank()), word, try @db.proposals.get(word)))
}

fn Trial.accept(edit self, edit tx: Tx, word: Str) {
  seen = @reading(word) else return
  wording = seen.value.proposal.wording
  definition = wording.definition
  var wanted = copy @model, changed = copy @db
  wanted[word] = Meaning {
    uses: definition.words().list().map(used => Text(used)),
    has_plural: not wording.forms.is_empty(),
  }

  is_allowed = model_is_sound(wanted)

  subject = checking.Subject { word, forms: wording.forms }
  shown = checking.check_definition(@db, teammate(tx.user_id, tx.role), subject, definition)
  expect shown.faults.is_empty() == is_allowed
  expect (changed.accept(edit tx, seen) fails _) != is_allowed
  if is_allowed and @model.get(word) is some(revised) { @before_revision[word] = revised }
  if is_allowed { (@db, @model) = (changed, wanted) }
}

fn Trial.withdraw(edit self, edit tx: Tx, word: Str) {
  var wanted = copy @model, changed = copy @db
  is_allowed = wanted.swap_remove(word) is not none and model_is_sound(wanted)
  expect (changed.withdraw(edit tx, Seen.of(@db.sighting(word))) fails _) != is_allowed
  if is_allowed { _ = @before_revision.swap_remove(word) }
  if is_allowed { (@db, @model) = (changed, wanted) }
}

fn Trial.undo(edit self, edit tx: Tx, word: Str) {
  expect @db.replaced.has(word) == @before_revision.has(word)
  replaced = @db.replaced.get(word) else return
  var wanted = copy @model, changed = copy @db
  wanted[word] = @before_revision[word]
  is_allowed = model_is_sound(wanted)
  expect (changed.undo(edit tx, Seen.of(Undo(word, replaced))) fails _) != is_allowed
  if not is_allowed { return }
  expect changed.has_sound_rows()
  (@db, @model) = (changed, wanted)
  _ = @before_revision.swap_remove(word)
}

test "a change is shown as ready, and allowed, just when the dictionary stays sound" (
  steps: List<Step>,
) {
  var trial = Trial {}, writer = tx_of("wren", 1h), editor = tx_of("eve", 2h)
  trial.db.terms.put("the", :basic(rows.BasicWord { headword: "the" }))
  for step in steps {
    match step {
      :define(word, has_plural, first, second) => {
        if trial.reading(word.name) is some(seen) {
          trial.db.discard(edit writer, Seen.of(seen.value.proposal))
        }

        definition: Text = "{spelled(first)} {spelled(second)}"
        example: Text = "Example {trial.db.history.size()}"
        plural = spelled(:plural(word))
        forms: Forms = if has_plural { [Form { text: plural, spelled: plural }] } else { [] }
        _ = trial.db.propose(edit writer, Wording {
          headword: word.name,
          definition,
          example,
          forms,
        })

        trial.accept(edit editor, word.name)
      }
      :accept(word) => trial.accept(edit editor, word.name)
      :withdraw(word) => trial.withdraw(edit editor, word.name)
      :undo(word) => trial.undo(edit editor, word.name)
    }
  }
}
