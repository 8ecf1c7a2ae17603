// These tests break each rule on purpose. The mutations never do, so nothing else would notice if
// a rule were weakened or removed.
import ../share/faults { Faults }
import ./standings { standing_of }

fn wording(headword: Str, definition: Str) -> Wording {
  Wording { headword, definition, example: "Look!" }
}

fn proposal_by(writer_id: Str, definition: Str = "small animal", word: Str = "cat") -> Proposal {
  Proposal { wording: wording(word, definition), writer_id, version: "1", changed: Moment.epoch() }
}

fn event_by(person_id: Str) -> Event {
  Event { happening: :commented("Hm."), person_id, at: Moment.epoch() }
}

fn basic(headword: Str) -> Term { :basic(rows.BasicWord { headword }) }

fn entry(headword: Str, definition: Str, depth: Depth = 1, editor_id: Str = "eve") -> Term {
  :accepted(Entry {
    wording: wording(headword, definition),
    writer_id: "wren",
    first_writer_id: "wren",
    editor_id,
    accepted: Moment.epoch(),
    uses: spelling.words_in(definition),
    depth,
  })
}

// "dog" and "puppy" are accepted, and Wren has proposed "cat".
fn sample() -> State {
  var db = State {}
  for word in ["animal", "big", "small", "young"] { db.terms.put(word, basic(word)) }
  db.terms.put("dog", entry("dog", "big animal"))
  db.terms.put("puppy", entry("puppy", "young dog", depth: 2))
  db.proposals.put("cat", proposal_by("wren"))
  db.history.put(("cat", "1"), event_by("wren"))
  db
}

fn State.add_line(edit self, word: Str, person_id: Str, happening: Happening, id: Str = "2") {
  @history.put((word, id), Event { happening, person_id, at: Moment.epoch() })
}

// Saves a proposal with a new version, and with the line of history that goes with it.
fn State.file(edit self, word: Str, person_id: Str, proposal: Proposal, version: Str = "2") {
  happening: Happening = match (@proposals.has(word), proposal.return_note) {
    (false, _) => :proposed(proposal.wording)
    (true, none) => :reworded(proposal.wording)
    (true, some(note)) => :returned(note)
  }

  @proposals.put(word, Proposal { ..proposal, version })
  @add_line(word, person_id, happening, version)
}

fn State.publish(edit self, word: Str, term: Term) {
  if @entry(word) is some(was) { @replaced.put(word, Replaced { entry: was, version: "2" }) }
  @terms.put(word, term)
  @proposals.remove(word)
  @add_line(word, "eve", :accepted)
}

fn State.take_down(edit self, word: Str, person_id: Str) {
  @terms.remove(word)
  @replaced.remove(word)
  @add_line(word, person_id, :withdrawn)
}

fn State.throw_out(edit self, word: Str, person_id: Str) {
  @proposals.remove(word)
  @add_line(word, person_id, :discarded)
}

// Returns the name of the rule that this edit of the sample breaks, or "" if it's allowed.
fn broken_by(user_id: Str, role: Role, make_edit: fn(edit State)) -> Text {
  broken_in(sample(), user_id, role, make_edit)
}

fn broken_in(before: State, user_id: Str, role: Role, make_edit: fn(edit State)) -> Text {
  var after = copy before, tx = saved_state.fake_tx(user_id, Moment.epoch(), role.rank())
  make_edit(edit after)
  saved_state.run_rules(before, after, edit tx)
  if tx.broken_rule is some(rule) { "{rule.text()}" } else { "" }
}

test "only the chief editor can set someone else's name" {
  expect broken_by("ann", :reader, db => db.names.put("ann", "Ann")) == ""
  expect broken_by("bo", :editor, db => db.names.put("ann", "Ann")).contains("else's name")
  expect broken_by("bo", :chief, db => db.names.put("ann", "Ann")) == ""
}

test "only the chief editor changes the basic vocabulary" {
  role = each(Role.all)
  rule = if role is :chief { "" } else { "only the chief editor changes the basic vocabulary" }
  expect broken_by("ann", role, db => db.terms.put("the", basic("the"))) == rule
  expect broken_by("ann", role, db => db.terms.put("big", basic("Big"))) == rule
  expect broken_by("ann", role, db => db.give_forms("big", ["bigger"])) == rule
  expect broken_by("ann", role, db => db.take_down("small", "ann")) == rule
}

test "a proposal is in the name of the teammate who worded it" {
  word = each("cat", "fox")
  reworded = proposal_by("wren", "animal", word)
  expect broken_by("wren", :writer, db => db.file(word, "wren", reworded)) == ""
  expect broken_by("wren", :reader, db => db.proposals.put(word, reworded))
    .contains("who worded it")
  expect broken_by("eve", :chief, db => db.proposals.put(word, reworded)).contains("who worded it")
}

test "a revision differs from the published wording, whether it's new or reworded" {
  var before = sample()
  if each(false, true) {
    before.proposals.put("dog", proposal_by("wren", "animal", "dog"))
  }

  (same, other) = (proposal_by("wren", "big animal", "dog"), proposal_by("wren", "big", "dog"))
  expect broken_in(before, "wren", :writer, db => db.file("dog", "wren", other)) == ""
  expect broken_in(before, "wren", :writer, db => db.file("dog", "wren", same))
    == "a revision differs from the published wording"
}

test "a proposal never changes hands" {
  expect broken_by("eve", :editor, db => db.proposals.put("cat", proposal_by("eve")))
    .contains("changes hands")
}

test "only its writer or an editor touches a proposal" {
  expect broken_by("eve", :editor, db => db.throw_out("cat", "eve")) == ""
  expect broken_by("will", :writer, db => db.proposals.remove("cat")).contains("touches a proposal")
  expect broken_by("wren", :reader, db => db.proposals.remove("cat")).contains("touches a proposal")
}

const turns_rule = "only another editor returns a proposal, and only its writer sends it again"

test "only another editor returns a proposal" {
  var before = sample()
  revision = proposal_by("will", word: "dog")
  before.proposals.put("dog", revision)
  returned = Proposal { ..revision, return_note: "No." }
  expect broken_in(before, "eve", :editor, db => db.file("dog", "eve", returned)) == ""
  role = each(Role.writer, Role.chief)
  expect broken_in(before, "will", role, db => db.file("dog", "will", returned)) == turns_rule
  expect broken_in(before, "wren", :chief, db => db.file("dog", "wren", returned))
    .contains("entry that names them")
}

test "only its writer sends a returned proposal again, and nobody changes the note" {
  var before = sample()
  cat = proposal_by("wren")
  before.proposals.put("cat", Proposal { ..cat, return_note: "No." })
  expect broken_in(before, "wren", :writer, db => db.file("cat", "wren", cat)) == ""
  expect broken_in(before, "eve", :chief, db => db.file("cat", "eve", cat)) == turns_rule
  person = each("wren", "eve")
  softened = Proposal { ..cat, return_note: "Nearly." }
  expect broken_in(before, person, :chief, db => db.file("cat", person, softened)) == turns_rule
}

test "a proposal that changes gets a version that its word has never had" {
  var before = sample()
  before.add_line("cat", "wren", :discarded, id: "0")
  before.add_line("fox", "wren", :discarded, id: "0")
  word = each("cat", "fox")
  reworded = Proposal { ..proposal_by("wren", "animal", word), version: each("0", "1", "3") }
  broken = broken_in(before, "wren", :writer, db => {
    db.file(word, "wren", reworded)
    db.proposals.put(word, reworded)
  })

  expect broken.contains("its version is the id of a new line")
}

test "a proposal from before versions were lines' ids doesn't keep its version either" {
  var before = sample()
  before.proposals.put("cat", Proposal { ..proposal_by("wren"), version: "old" })
  reworded = proposal_by("wren", "animal")
  expect broken_in(before, "wren", :writer, db => db.file("cat", "wren", reworded)) == ""
  expect broken_in(before, "wren", :writer, db => db.file("cat", "wren", reworded, "old"))
    .contains("doesn't keep its version")
}

test "history is only added to, and in one's own name" {
  expect broken_by("eve", :chief, db => db.history.put(("cat", "2"), event_by("eve"))) == ""
  expect broken_by("eve", :chief, db => db.history.put(("cat", "2"), event_by("wren")))
    .contains("history")
  expect broken_by("wren", :chief, db => db.history.remove(("cat", "1"))).contains("history")
}

test "a line of history is by a teammate, and isn't backdated" {
  early = Event { ..event_by("eve"), at: Moment.epoch() - 1h }
  expect broken_by("eve", :chief, db => db.history.put(("cat", "2"), early)).contains("own name")
  expect broken_by("eve", :reader, db => db.history.put(("cat", "2"), event_by("eve")))
    .contains("own name")
}

type Deed = propose | reword | send_back | accept | discard | withdraw | comment

// Does a deed to a copy of the sample, but leaves it out of the history. Returns its word.
fn State.do_quietly(edit self, deed: Deed) -> Text {
  match deed {
    :propose => {
      @proposals.put("fox", proposal_by("wren", word: "fox"))
      return "fox"
    }
    :reword => @proposals.put("cat", proposal_by("wren", "animal"))
    :send_back => @proposals.put("cat", Proposal { ..proposal_by("wren"), return_note: "No." })
    :accept => {
      @proposals.remove("cat")
      @terms.put("cat", entry("cat", "small animal"))
    }
    :discard => @proposals.remove("cat")
    :withdraw => {
      @terms.remove("puppy")
      return "puppy"
    }
    :comment => {}
  }

  "cat"
}

table line_for(deed: Deed) -> Happening {
  :propose   => :proposed(wording("fox", "small animal"))
  :reword    => :reworded(wording("cat", "animal"))
  :send_back => :returned("No.")
  :accept    => :accepted
  :discard   => :discarded
  :withdraw  => :withdrawn
  :comment   => :commented("Hm.")
}

test "each deed needs one line of history, under its own word" {
  deed = each(Deed.all)
  before = sample()
  var after = copy before
  word = after.do_quietly(deed)
  after.add_line("dog", "eve", line_for(deed))
  expect changes_are_recorded(before, after) == (deed is :comment)
  after.add_line(word, "eve", line_for(deed))
  expect changes_are_recorded(before, after)
  after.add_line(word, "eve", line_for(deed), id: "3")
  expect changes_are_recorded(before, after) == (deed is :comment)
}

test "a basic word goes without a line of history only by becoming a basic word's form" {
  owner = each("big", "dog", "cat")
  var after = sample()
  after.terms.remove("small")
  after.give_forms(owner, ["small"])
  if owner != "big" { after.add_line(owner, "eve", :accepted) }
  expect changes_are_recorded(sample(), after) == (owner == "big")
}

test "an entry can't become a basic word's form without a line of history" {
  var after = sample()
  after.terms.remove("puppy")
  after.give_forms("big", ["puppy"])
  expect not changes_are_recorded(sample(), after)
}

test "one line of history can't cover two deeds" {
  deed = each(Deed.propose, :reword, :send_back, :discard, :comment)
  var before = sample()
  for word in ["cat", "fox"] { before.terms.put(word, entry(word, "young animal")) }
  var after = copy before
  word = after.do_quietly(deed)
  after.terms.remove(word)
  told = each(deed, Deed.withdraw)
  after.add_line(word, "eve", line_for(told))
  expect lines_are_true(before, after) == ((deed, told) == (:comment, :withdraw))
}

test "an entry isn't said to be accepted while its proposal is open, or reworded while it's the same" {
  var after = sample()
  after.add_line("cat", "wren", :reworded(wording("cat", "small animal")))
  expect not lines_are_true(sample(), after)
  after.terms.put("cat", entry("cat", "small animal"))
  after.add_line("cat", "eve", :accepted)
  expect not lines_are_true(sample(), after)
}

test "a line of history can't name another deed, wording or note" {
  (deed, told) = (each(Deed.all), each(Deed.all))
  before = sample()
  var after = copy before
  word = after.do_quietly(deed)
  after.add_line(word, "eve", line_for(told))
  expect lines_are_true(before, after) == (told == deed)

  other = wording(word, "big")
  after.add_line(word, "eve", each(Happening.proposed(other), :reworded(other), :returned("Yes.")))
  expect not lines_are_true(before, after)
}

test "a change is refused if its line of history is missing or false" {
  expect broken_by("eve", :editor, db => db.proposals.remove("cat"))
    .contains("is put in its word's history")
  expect broken_by("eve", :editor, db => db.add_line("cat", "eve", :accepted))
    .contains("really happened")
}

test "an entry is a proposal, accepted as it stood by an editor who didn't write it" {
  cat = entry("cat", "small animal")
  own = entry("cat", "small animal", editor_id: "wren")
  rule = "an entry is a proposal"
  expect broken_by("eve", :editor, db => db.publish("cat", cat)) == ""
  expect broken_by("eve", :writer, db => db.terms.put("cat", cat)).contains(rule)
  expect broken_by("wren", :chief, db => db.terms.put("cat", each(cat, own))).contains(rule)
  expect broken_by("eve", :editor, db => db.terms.put("cat", entry("cat", "animal"))).contains(rule)
  expect broken_by("eve", :editor, db => db.terms.put("fox", cat)).contains(rule)

  :accepted(today) = cat else never
  backdated: Term = :accepted(Entry { ..today, accepted: Moment.epoch() - 1h })
  expect broken_by("eve", :editor, db => db.publish("cat", backdated)).contains(rule)
}

test "a proposal that's the same as its entry isn't accepted" {
  var before = sample()
  before.proposals.put("dog", proposal_by("wren", "big animal", "dog"))
  again = entry("dog", "big animal", editor_id: "ed")
  expect broken_in(before, "ed", :editor, db => db.publish("dog", again))
    .contains("an entry is a proposal")
}

test "a proposal isn't accepted while it's returned, or by its writer" {
  (writer_id, is_returned) = (each("wren", "eve"), each(false, true))
  var proposal = proposal_by(writer_id), before = sample()
  if is_returned { proposal.return_note = "No." }
  before.proposals.put("cat", proposal)

  :accepted(cat) = entry("cat", "small animal") else never
  var after = copy before
  after.terms.put("cat", :accepted(Entry { ..cat, writer_id, first_writer_id: writer_id }))
  eve = saved_state.fake_tx("eve", Moment.epoch(), Role.editor.rank())
  expect entries_are_reviewed(before, after, eve) == ((writer_id, is_returned) == ("wren", false))
}

test "a new entry names only its writer, and a revision keeps its entry's first writer" {
  var before = sample()
  (word, first_writer_id) = (each("cat", "dog"), each("wren", "will", "ed"))
  before.proposals.put(word, proposal_by("will", word: word))
  :accepted(wrens) = entry(word, "small animal") else never
  accepted: Term = :accepted(Entry { ..wrens, writer_id: "will", first_writer_id })
  broken = broken_in(before, "eve", :editor, db => db.publish(word, accepted))
  expect match (word, first_writer_id) {
    ("cat", "will") | ("dog", "wren") => broken == ""
    ("cat", _) => broken == "a new entry names only its proposal's writer"
    else => broken.contains("an entry is a proposal")
  }
}

test "nobody accepts or returns a revision of an entry that names them" {
  :accepted(dog) = entry("dog", "big animal") else never
  (writer_id, first_writer_id) = (each("eve", "will"), each("eve", "wren"))
  revision = proposal_by("wren", "animal", "dog")
  var before = sample()
  before.terms.put("dog", :accepted(Entry { ..dog, writer_id, first_writer_id }))
  before.proposals.put("dog", revision)
  broken = if each(false, true) {
    :accepted(revised) = entry("dog", "animal") else never
    accepted: Term = :accepted(Entry { ..revised, first_writer_id })
    broken_in(before, "eve", :editor, db => db.publish("dog", accepted))
  } else {
    returned = Proposal { ..revision, return_note: "No." }
    broken_in(before, "eve", :editor, db => db.file("dog", "eve", returned))
  }

  is_named = writer_id == "eve" or first_writer_id == "eve"
  expect if is_named { broken.contains("entry that names them") } else { broken == "" }
}

const keeping_rule = "just the entry that a word's last revision replaced is kept"

// "puppy" has been revised from "young animal".
fn revised_sample() -> State {
  var db = sample()
  :accepted(first) = entry("puppy", "young animal", editor_id: "chief") else never
  db.replaced.put("puppy", Replaced { entry: first, version: "1" })
  db.add_line("puppy", "eve", :accepted, id: "1")
  db
}

type RevisingSlip = no_slip | keeps_nothing | keeps_older_entry | changes_editor | wrong_version

test "a revision keeps the entry that it replaces, under the id of its own line of history" {
  var before = revised_sample()
  before.proposals.put("puppy", proposal_by("wren", "small dog", "puppy"))
  slip = each(RevisingSlip.all)
  broken = broken_in(before, "eve", :editor, db => {
    db.publish("puppy", entry("puppy", "small dog", depth: 2))
    match slip {
      :no_slip => {}
      :keeps_nothing => db.replaced.remove("puppy")
      :keeps_older_entry => db.replaced.put("puppy", before.replaced.get("puppy") else never)
      :changes_editor => _ = db.replaced.update("puppy", kept => { kept.entry.editor_id = "will" })
      :wrong_version => _ = db.replaced.update("puppy", kept => { kept.version = each("1", "3") })
    }
  })

  expect broken == if slip is :no_slip { "" } else { keeping_rule }
}

type KeepingSlip = made_up | edited | lost | outlasts_withdrawal

test "a replaced entry isn't made up, edited or lost, and goes when its word is withdrawn" {
  before = revised_sample()
  kept = before.replaced.get("puppy") else never
  expect broken_in(before, "eve", :editor, db => db.take_down("puppy", "eve")) == ""
  slip = each(KeepingSlip.all)
  broken = broken_in(before, "eve", :chief, db => match slip {
    :made_up => db.replaced.put(each("dog", "big", "cat"), kept)
    :edited => _ = db.replaced.update("puppy", row => { row.entry.wording.example = "See!" })
    :lost => db.replaced.remove("puppy")
    :outlasts_withdrawal => {
      db.take_down("puppy", "eve")
      db.replaced.put("puppy", kept)
    }
  })

  expect broken == keeping_rule
}

type Mismatch = other_first_writer | other_headword | misfiled_form | no_entry

test "a replaced entry is an earlier version of its word's, even in rows that another release saved" {
  before = revised_sample()
  expect replaced_are_earlier_versions(State {}, before) and before.has_sound_rows()
  var after = copy before, kept = before.replaced.get("puppy") else never
  match each(Mismatch.all) {
    :other_first_writer => kept.entry.first_writer_id = "will"
    :other_headword => kept.entry.wording.headword = "dog"
    :misfiled_form => kept.entry.wording.forms = [Form { text: "pups", spelled: "dogs" }]
    :no_entry => after.terms.remove("puppy")
  }

  after.replaced.put("puppy", kept)
  expect not replaced_are_earlier_versions(each(copy before, State {}), after)
    and not after.has_sound_rows()
}

fn State.bring_back(edit self, word: Str, person_id: Str) {
  @terms.put(word, :accepted((@replaced.get(word) else never).entry))
  @replaced.remove(word)
  @add_line(word, person_id, :undone)
}

test "only an editor undoes a revision, and that may be the entry's writer" {
  (person, role) = (each("eve", "wren"), each(Role.all))
  broken = broken_in(revised_sample(), person, role, db => db.bring_back("puppy", person))
  expect if role is :editor | :chief { broken == "" } else { broken.contains("an editor's undo") }
}

type EntryPart = headword | forms | definition | example | writer | first_writer | editor | date

test "an undo brings back exactly the wording, the credits and the date that were replaced" {
  var back = (revised_sample().replaced.get("puppy") else never).entry
  match each(EntryPart.all) {
    :headword => back.wording.headword = "Puppy"
    :forms => back.wording.forms = forms_of(["puppies"])
    :definition => back.wording.definition = "Young animal."
    :example => back.wording.example = "See!"
    :writer => back.writer_id = "eve"
    :first_writer => back.first_writer_id = "eve"
    :editor => back.editor_id = "eve"
    :date => back.accepted = Moment.epoch() + 1h
  }

  broken = broken_in(revised_sample(), "eve", :editor, db => {
    db.bring_back("puppy", "eve")
    db.terms.put("puppy", :accepted(back))
  })

  expect broken.contains("an editor's undo")
}

type UndoingSlip = discards_proposal | can_be_repeated | can_be_redone

test "an undo goes back one step, and leaves the open proposal" {
  var before = revised_sample()
  before.proposals.put("puppy", proposal_by("wren", "small dog", "puppy"))
  expect broken_in(before, "eve", :editor, db => db.bring_back("puppy", "eve")) == ""
  broken = broken_in(before, "eve", :editor, db => {
    db.bring_back("puppy", "eve")
    match each(UndoingSlip.all) {
      :discards_proposal => db.proposals.remove("puppy")
      :can_be_repeated => db.replaced.put("puppy", before.replaced.get("puppy") else never)
      :can_be_redone =>
        db.replaced.put("puppy", Replaced { entry: before.entry("puppy") else never, version: "2" })
    }
  })

  expect broken.contains("an editor's undo")
}

test "every undo is in the history as an undo, and nothing else is" {
  before = revised_sample()
  var after = copy before
  after.bring_back("puppy", "eve")
  after.history.remove(("puppy", "2"))
  expect not changes_are_recorded(before, after)
  after.add_line("puppy", "eve", line_for(each(Deed.all)))
  expect not lines_are_true(before, after)

  var other = copy before
  other.add_line(other.do_quietly(each(Deed.all)), "eve", :undone)
  expect not lines_are_true(before, other)
}

test "an entry lists just the words of its definition" {
  :accepted(cat) = entry("cat", "small animal") else never
  short: Term = :accepted(Entry { ..cat, uses: ["small"] })
  expect broken_by("eve", :editor, db => db.publish("cat", short)).contains("lists just the words")
}

test "a word is filed under its own headword" {
  rule = "a word is filed under its own headword"
  expect broken_by("ann", :chief, db => db.terms.put("the", basic("The"))) == ""
  expect broken_by("ann", :chief, db => db.terms.put(each("The", "a"), basic("The"))) == rule
  expect broken_by("wren", :writer, db => db.file("fox", "wren", proposal_by("wren"))) == rule

  // The keys go in no circle here, but a reader would find "dog" defined as "young dog".
  var misfiled = sample()
  misfiled.terms.put("puppy", entry("dog", "young dog", depth: 2))
  expect not words_are_filed_right(each(sample(), State {}), misfiled)
  expect words_are_filed_right(State {}, sample())

  var renamed = sample()
  renamed.terms.put("small", basic("The"))
  expect not words_are_filed_right(sample(), renamed)

  var moved = sample()
  moved.proposals.put("fox", proposal_by("wren"))
  expect not words_are_filed_right(State {}, moved)
}

fn forms_of(texts: [Text]) -> rows.Forms {
  rows.Forms(texts.map(text => Form { text: rows.Headword(text), spelled: text.lower_ascii() }))
}

fn State.give_forms(edit self, word: Str, texts: [Text]) {
  forms = forms_of(texts)
  if @proposals.update(word, open => { open.wording.forms = forms }) { return }
  @terms.put(word, match @terms.get(word) else never {
    :basic(was) => :basic(rows.BasicWord { ..was, forms })
    :accepted(was) => :accepted(Entry { ..was, wording: Wording { ..was.wording, forms } })
  })
}

test "no spelling belongs to two words, whether they're basic, accepted or proposed" {
  (one, other) = (each("big", "dog", "cat"), each("big", "dog", "cat", "puppy", "small"))
  var before = sample()
  before.give_forms(one, ["shared"])
  var after = copy before
  after.give_forms(other, [each("Shared", one)])
  expect spellings_have_one_word(each(copy before, State {}), after) == (one == other)

  var with_headword = copy before
  if each(false, true) {
    with_headword.terms.put("shared", basic("shared"))
  } else {
    with_headword.proposals.put("shared", proposal_by("wren", word: "shared"))
  }

  expect not spellings_have_one_word(before, with_headword)
  expect broken_in(before, "ann", :chief, db => db.terms.put("shared", basic("shared")))
    == "no spelling belongs to two words"
}

test "a spelling with no letter or digit isn't published, but one that already is may stay" {
  (accent, rule) = ("\u{301}", "lacks a letter or a digit")
  expect broken_by("ann", :chief, db => db.terms.put(accent, basic(accent))).contains(rule)
  expect broken_by("ann", :chief, db => db.give_forms("big", [accent])).contains(rule)

  var saved = sample()
  saved.terms.put(accent, basic(accent))
  saved.give_forms("big", ["\u{302}"])
  expect saved.has_sound_rows()
  expect broken_in(saved, "ann", :chief, db => db.give_forms(accent, ["acute"])) == ""
  expect broken_in(saved, "ann", :chief, db => db.give_forms("big", ["\u{302}", "bigger"])) == ""
  expect broken_in(saved, "ann", :chief, db => db.take_down(accent, "ann")) == ""
}

test "a lone accent that an earlier release saved isn't published by Accept or by an undo" {
  accent = "\u{301}"
  var db = revised_sample(), eve = saved_state.fake_tx("eve", Moment.epoch(), Role.editor.rank())
  db.give_forms("cat", [accent])
  db.proposals.put("\u{302}", proposal_by("wren", word: "\u{302}"))
  _ = db.replaced.update("puppy", kept => { kept.entry.wording.forms = forms_of(["\u{303}"]) })
  expect db.has_sound_rows()

  viewer = teammate("eve", eve.role)
  for word in ["cat", "\u{302}"] {
    proposal = db.proposals.get(word) else never
    expect standing_of(db, word, proposal, Faults {}) is :letterless
    seen = Seen.of(db.reading(viewer, word, proposal))
    expect db.accept(edit eve, seen) fails e and e.message.contains("has no letter or digit")
  }

  undoing = Seen.of(Undo("puppy", db.replaced.get("puppy") else never))
  expect db.undo(edit eve, undoing) fails e and e.message.contains("has no letter or digit")

  // That's no reason to refuse the undo if the entry still has that form.
  db.give_forms("puppy", ["\u{303}"])
  db.undo(edit eve, undoing)
}

test "a definition with no words has a standing of its own, and a return outranks that" {
  (sent, faults) = (proposal_by("wren", "..."), Faults { has_no_words: true })
  expect standing_of(sample(), "cat", sent, faults) is :wordless
  expect standing_of(sample(), "cat", Proposal { ..sent, return_note: "No." }, faults) is :returned
}

test "a form is filed under its own spelling" {
  misfiled: rows.Forms = [Form { text: "dogs", spelled: "cats" }]
  var after = sample()
  if each(false, true) {
    after.terms.put("big", :basic(rows.BasicWord { headword: "big", forms: misfiled }))
  } else {
    _ = after.proposals.update("cat", open => { open.wording.forms = misfiled })
  }

  expect not words_are_filed_right(each(sample(), State {}), after)
}

test "a basic word has no proposal, whichever of the two comes second" {
  rule = "a basic word has no proposal"
  expect broken_by("ann", :chief, db => db.terms.put("cat", basic("cat"))).contains(rule)
  expect broken_by("wren", :writer, db => db.file("big", "wren", proposal_by("wren", word: "big")))
    .contains(rule)
}

fn stays_grounded(make_edit: fn(edit State)) -> Bool {
  before = sample()
  var after = copy before
  make_edit(edit after)
  entries_lead_down(before, after) and needed_words_stay(before, after)
}

test "an entry can't use an unknown word, or go in a circle at any depth" {
  depth = each(1, 2, 3)
  expect stays_grounded(db => db.terms.put("cat", entry("cat", "small animal", depth)))
  expect not stays_grounded(db => db.terms.put("cat", entry("cat", "furry animal", depth)))
  expect not stays_grounded(db => db.terms.put("cat", entry("cat", "small cat", depth)))
  expect not stays_grounded(db => db.terms.put("dog", entry("dog", "big puppy", depth)))
}

test "a word stays while an entry needs it" {
  expect broken_by("eve", :chief, db => db.take_down("puppy", "eve")) == ""
  expect broken_by("eve", :chief, db => db.take_down(each("dog", "young"), "eve"))
    .contains("need it")
}

test "a form stays while an entry needs it, and a circle can't pass through one" {
  var before = sample()
  before.give_forms("dog", ["dogs", "doggy"])
  before.terms.put("puppy", entry("puppy", "young dogs", depth: 2))
  expect entries_lead_down(State {}, before)

  kept = each("dogs", "doggy")
  var after = copy before
  after.give_forms("dog", [kept])
  expect needed_words_stay(before, after) == (kept == "dogs")
  after.terms.remove("dog")
  expect not needed_words_stay(before, after)

  var circular = copy before
  circular.terms.put("dog", entry("dog", each("big puppy", "big dogs"), depth: each(1, 2, 3)))
  circular.give_forms("dog", ["dogs"])
  expect not (entries_lead_down(before, circular) and needed_words_stay(before, circular))
}

type Unsoundness =
  | circle
  | proposed_basic_word
  | misfiled_word
  | proposed_form_taken
  | basic_form_taken
  | word_left_out_of_uses

test "a start's walk finds each kind of unsound row" {
  var db = sample()
  expect db.has_sound_rows()
  match each(Unsoundness.all) {
    :circle => db.terms.put("dog", entry("dog", "big puppy"))
    :proposed_basic_word => db.terms.put("cat", basic("cat"))
    :misfiled_word => db.terms.put("the", basic("a"))
    :proposed_form_taken => db.give_forms("cat", ["dog"])
    :basic_form_taken => db.give_forms("big", ["cat"])
    :word_left_out_of_uses => {
      :accepted(dog) = entry("dog", "big animal") else never
      db.terms.put("dog", :accepted(Entry { ..dog, uses: ["big"] }))
    }
  }

  expect not db.has_sound_rows()
}

expect in_brief(["a", "b", "c", "d", "e", "f", "g"]) == "a, b, c, d, e and 2 more"
