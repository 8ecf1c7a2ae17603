// A slow, plain model of the whole workshop, written from NOTES.md. It saves no depths or versions,
// and calls none of the server's code. walk.tests compares the server with it.
import ./roles { Role }
import ./rows { Happening, Headword, Note, Wording }
import ./standings { Standing }

// Any of these may be a headword or a form.
pub type Word = ant | ants | bee | bees | cow | cows | doe | elk | fox
pub type Person = chief | eve | will | wren

// A wording, with the words that its definition and its forms were built from.
pub data Written { wording: Wording, uses: List<Word>, forms: List<Word> }

pub data Published { written: Written, writer: Person, first_writer: Person, editor: Person }
pub data Open { written: Written, writer: Person, note: Note? = none }

pub type Deed =
  | list_as_basic(forms: List<Word>)
  | correct_capitals(Headword)
  | remove_form(Word)
  | withdraw
  | undo
  | propose(Written)
  | reword(Written)
  | accept
  | send_back(Note)
  | discard
  | comment(Note)

// What a person's screen showed of a word. `changes` is how often its proposals had changed by
// then, and `editions` is how often its entry had.
pub data Sight {
  entry: Wording?,
  basic_forms: List<Word>,
  proposal: Wording?,
  changes: Int,
  editions: Int,
}

pub data Model {
  roles: Map<Person, Role>,
  basic: Map<Word, List<Word>> = Map(),   // with their forms
  capitals: Map<Word, Headword> = Map(),  // for the basic words
  entries: Map<Word, Published> = Map(),
  before_revision: Map<Word, Published> = Map(),
  proposals: Map<Word, Open> = Map(),
  history: List<(Word, Person, Happening)> = [],
}

pub fn Model.published_forms(self, word: Word) -> List<Word>? {
  if @basic.get(word) is some(forms) { forms } else { @entries.get(word)?.written.forms }
}

pub fn Model.published_as(self, spelled: Word) -> Word? {
  Word.all.first_where(
    word => @published_forms(word) is some(forms) and (word == spelled or forms.has(spelled))
  )
}

pub fn Model.is_form(self, spelled: Word) -> Bool {
  @published_as(spelled) is some(word) and word != spelled
}

pub fn Model.owners(self, spelled: Word) -> List<Word> {
  Word.all.filter(
    word => @published_forms(word) is some(forms) and (word == spelled or forms.has(spelled))
      or @proposals.get(word) is some(open) and (word == spelled or open.written.forms.has(spelled))
  )
}

pub fn Model.sight(self, word: Word) -> Sight {
  Sight {
    entry: @entries.get(word)?.written.wording,
    basic_forms: @basic.get(word) else [],
    proposal: @proposals.get(word)?.written.wording,
    changes: @history.count(((about, _, happening)) => {
      about == word and happening is not (:commented(_) | :withdrawn | :undone)
    }),
    editions: @history.count(((about, _, happening)) => {
      about == word and happening is :accepted | :withdrawn | :undone
    }),
  }
}

// Does a deed and returns true, or leaves the model alone if the rules refuse it.
pub fn Model.attempt(edit self, person: Person, word: Word, deed: Deed, seen: Sight) -> Bool {
  if not @permits(person, word, deed, seen) { return false }
  var changed = copy self
  if changed.carry_out(person, word, deed) is some(happening) {
    changed.history.push((word, person, happening))
  }

  if not changed.entries.all((defined, _) => changed.depth(defined) is not none) { return false }
  if Word.all.any(spelled => changed.owners(spelled).size > 1) { return false }
  self = changed
  true
}

pub fn Model.permits(self, person: Person, word: Word, deed: Deed, seen: Sight) -> Bool {
  role = @roles[person]
  if role is :reader { return false }
  (now, open) = (@sight(word), @proposals.get(word))
  is_editor = role is :editor | :chief
  is_as_read = open is not none and seen.changes == now.changes
  match deed {
    :list_as_basic(_) => role is :chief
    :correct_capitals(headword) =>
      role is :chief and @basic.has(word) and headword.lower_ascii() == word.name
    :remove_form(form) => role is :chief and now.basic_forms.has(form)
    :withdraw => (seen.entry, seen.basic_forms) == (now.entry, now.basic_forms)
      and if @basic.has(word) { role is :chief } else { is_editor and @entries.has(word) }
    :undo => is_editor and @before_revision.has(word) and seen.editions == now.editions
    :propose(written) => not @basic.has(word) and open is none and now.entry != written.wording
    :reword(written) =>
      open?.writer == person and seen.proposal == now.proposal and now.entry != written.wording
    :accept => is_as_read
      and seen.editions == now.editions
      and @may_review(person, word)
      and now.proposal != now.entry
    :send_back(_) => is_as_read and @may_review(person, word)
    :discard => is_as_read and (is_editor or open?.writer == person)
    :comment(_) => @history.any(line => line.0 == word)
  }
}

pub fn Model.may_review(self, person: Person, word: Word) -> Bool {
  open = @proposals.get(word) else return false
  @roles[person] is :editor | :chief
    and open.note is none
    and person != open.writer
    and @entries.get(word)?.first_writer != person
    and @entries.get(word)?.writer != person
}

// Returns the line for the history, if the deed has one.
fn Model.carry_out(edit self, person: Person, word: Word, deed: Deed) -> Happening? {
  match deed {
    :list_as_basic(forms) => {
      if @owners(word).is_empty() {
        @basic[word] = []
        @capitals[word] = word.name
      }

      if not @basic.has(word) { return none }
      for form in forms {
        if form != word and @basic.get(form)?.is_empty() == true { _ = @basic.swap_remove(form) }
        if @owners(form).is_empty() { @basic[word].push(form) }
      }

      none
    }
    :correct_capitals(headword) => {
      @capitals[word] = headword
      none
    }
    :remove_form(form) => {
      @basic[word].retain(other => other != form)
      none
    }
    :withdraw => {
      _ = @basic.swap_remove(word)
      _ = @entries.swap_remove(word)
      _ = @before_revision.swap_remove(word)
      Happening.withdrawn
    }
    :undo => {
      @entries[word] = @before_revision.swap_remove(word) else never
      Happening.undone
    }
    :propose(written) => {
      @proposals[word] = Open { written, writer: person }
      Happening.proposed(written.wording)
    }
    :reword(written) => {
      reworded = Open { ..@proposals[word], written, note: none }
      if reworded == @proposals[word] { return none }
      @proposals[word] = reworded
      Happening.reworded(written.wording)
    }
    :accept => {
      Open { written, writer, .. } = @proposals.swap_remove(word) else never
      first_writer = @entries.get(word)?.first_writer else writer
      if @entries.get(word) is some(revised) { @before_revision[word] = revised }
      @entries[word] = Published { written, writer, first_writer, editor: person }
      Happening.accepted
    }
    :send_back(note) => {
      @proposals[word].note = note
      Happening.returned(note)
    }
    :discard => {
      _ = @proposals.swap_remove(word)
      Happening.discarded
    }
    :comment(note) => Happening.commented(note)
  }
}

// The longest run of look-ups from a spelling, or none if one meets a missing word or a circle.
pub fn Model.depth(self, spelled: Word, trail: [Word] = []) -> Int? {
  word = try @published_as(spelled)
  if @basic.has(word) { return 0 }
  if trail.has(word) { return none }
  var deepest = 0
  for used in (try @entries.get(word)).written.uses {
    deepest = max(deepest, try @depth(used, trail + [word]))
  }

  deepest + 1
}

pub fn Model.standing(self, word: Word) -> Standing {
  open = @proposals[word]
  missing = open.written.uses.filter(used => @published_as(used) is none)
  dropped = (@published_forms(word) else []).filter(form => not open.written.forms.has(form))
  if open.note is not none { return :returned }
  if @entries.get(word)?.written.wording == open.written.wording { return :unchanged }
  if @entries.any((_, entry) => entry.written.uses.any(used => dropped.has(used))) {
    return :drops_form
  }

  if open.written.uses.any(used => @circles_back(used, word, [])) { return :circular }
  if missing.any(used => @owners(used).is_empty()) { return :unknown_words }
  if missing.is_empty() { :ready } else { :waiting }
}

fn Model.circles_back(self, spelled: Word, start: Word, trail: [Word]) -> Bool {
  word = @owners(spelled).first() else return false
  if word == start or trail.has(spelled) { return true }
  if @basic.has(word) { return false }
  is_published = @published_as(spelled) is not none
  written = if is_published { @entries[word].written } else { @proposals[word].written }
  written.uses.any(used => @circles_back(used, start, trail + [spelled]))
}
