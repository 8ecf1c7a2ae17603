// Four people work on nine spellings at random, on the real server and on the plain model. Their
// roles change, their screens go out of date, and the server crashes. The two have to agree at each
// step.
import calls { Edit, Seen }
import random { Rng }
import server/scenarios { TestClient, anonymous, kill, start }
import ./account { signed_in }
import ./history
import ./main { play }
import ./model { Deed, Model, Person, Sight, Word, Written }
import ./people { invited }
import ./proposals { Typed }
import ./roles { Role }
import ./rows { Form, Forms, Headword, Wording }
import ./standings { Standing }
import ./state { ProposalVersion, Reading, Sighting, Undo }
import ./vocabulary
import ./words
import ./workshop

with scenarios

// A word as it was last fetched, from the server and from the model.
data Screen { reading: Reading, sighting: Sighting, undo: Undo, sight: Sight }

type Walk {
  rng: Rng,
  model: Model,
  clients: Map<Person, TestClient> = Map(),
  ids: Map<Person, Text> = Map(),
  screens: Map<Word, Screen> = Map(),
  outcomes: Set<Text> = Set(),  // The kinds of step that it has reached.
}

fn Walk.new(seed: u32) -> Walk {
  var walk = Walk { rng: random.new(seed), model: Model { roles: Map() } }
  walk.clients[:chief] = signed_in("chief")
  walk.model.roles[:chief] = :chief
  for (person, role) in [(Person.eve, Role.editor), (:will, :editor), (:wren, :writer)] {
    (walk.clients[person], walk.ids[person]) = invited(person.name, role)
    walk.model.roles[person] = role
  }

  walk
}

fn name_of(person: Person) -> Text {
  if person is :chief { "Chief editor" } else { person.name }
}

fn wording_of(headword: Str, definition: Str, forms: [Word] = []) -> Wording {
  listed = Forms(forms.map(form => Form { text: form.name, spelled: form.name }))
  Wording { headword, definition, example: "Look at the {headword}.", forms: listed }
}

fn names(words: [Word]) -> Text { words.map(word => word.name).join(", ") }

// ## Drawing a step

fn Walk.pick<T: Copy>(edit self, choices: [T]) -> T { @rng.choice(choices) else never }

const plurals: List<Word> = [:ants, :bees, :cows]

// This favors the plurals as forms, and the others as headwords.
fn Walk.draw_spelling(edit self, is_form: Bool) -> Word {
  if @rng.chance(0.2) { return @pick(Word.all) }
  @pick(Word.all.filter(word => plurals.has(word) == is_form))
}

fn Walk.draw_forms(edit self, word: Word) -> List<Word> {
  var forms = List<Word>()
  while forms.size < 2 and @rng.chance(0.4) {
    form = @draw_spelling(is_form: true)
    if form != word and not forms.has(form) { forms.push(form) }
  }

  forms
}

// This favors published words and entries' forms, so that chains of entries grow.
fn Walk.draw_wording(edit self, word: Word) -> Written {
  published = Word.all.filter(other => @model.depth(other) is not none)
  choices: [Word] = if published.is_empty() or @rng.chance(0.4) { Word.all } else { published }
  var uses: List<Word> = [@pick(choices)]
  if @rng.chance(0.4) { uses.push(@pick(choices)) }
  entry_forms = @model.entries.values().flat_map(entry => copy entry.written.forms)
  if not entry_forms.is_empty() and @rng.chance(0.3) { uses.push(@pick(entry_forms)) }
  headword = if @rng.chance(0.2) { word.name.upper_ascii() } else { word.name }
  forms = @draw_forms(word)
  Written { wording: wording_of(headword, names(uses), forms), uses, forms }
}

// This favors the deeds that suit the word, since most others are refused.
fn Walk.draw_deed(edit self, word: Word) -> Deed {
  written = @draw_wording(word)
  basic_forms = copy @model.sight(word).basic_forms
  listing =
    Deed.list_as_basic(@draw_forms(word) + @model.basic.keys().filter(_ => @rng.chance(0.3)))
  any_deed: List<Deed> = [
    copy listing,
    :correct_capitals(Headword(@pick([word, word, :fox]).name.upper_ascii())),
    :remove_form(@pick(if basic_forms.is_empty() { plurals } else { basic_forms })),
    :withdraw,
    :undo,
    :propose(written),
    :accept,
    :discard,
    :comment("Hm."),
  ]
  if @model.basic.has(word) or @rng.chance(0.2) { return @pick(any_deed) }
  if @model.basic.is_empty() {
    return if @model.proposals.has(word) { :discard } else { listing }
  }

  if @model.basic.size < 3 and @model.owners(word).is_empty() and @rng.chance(0.3) {
    return listing
  }

  if @model.entries.has(word) and @rng.chance(0.3) { return :withdraw }
  open = @model.proposals.get(word) else return :propose(written)
  match @model.standing(word) {
    :ready => @pick([Deed.accept, :accept, :accept, :reword(written), :send_back("No.")])
    :returned => @pick([Deed.accept, :reword(written), :reword(open.written)])
    else => @pick([Deed.accept, :reword(written), :discard])
  }
}

// This favors those who could do the deed from a fresh screen.
fn Walk.draw_person(edit self, word: Word, deed: Deed) -> Person {
  able = Person.all.filter(person => @model.permits(person, word, deed, @model.sight(word)))
  if able.is_empty() or @rng.chance(0.3) { @pick(Person.all) } else { @pick(able) }
}

// Revisions would be rare otherwise, so this often makes one, undoes one, or gets in an undo's way.
fn Walk.draw_work(edit self) -> (Word, Deed) {
  if @model.entries.is_empty() or @rng.chance(0.7) {
    word = @draw_spelling(is_form: false)
    return (word, @draw_deed(word))
  }

  word = @pick(@model.entries.keys())
  if @model.before_revision.get(word)?.written is some(earlier) and @rng.chance(0.8) {
    once_used = @pick(earlier.uses)
    return @pick([
      (word, Deed.undo),
      (word, Deed.propose(earlier)),
      (@model.published_as(once_used) else once_used, Deed.withdraw),
    ])
  }

  if not @model.proposals.has(word) { return (word, :propose(@draw_wording(word))) }
  if @model.standing(word) is not :ready { return (word, @draw_deed(word)) }
  (word, @pick([Deed.accept, :accept, :accept, :undo, :withdraw]))
}

fn Walk.step(edit self) {
  if @rng.chance(0.02) {
    kill()
    start([])
  }

  if @rng.chance(0.04) {
    person = @pick([Person.eve, :will, :wren])
    role = @pick([Role.reader, :writer, :editor, :editor, :chief])
    @clients[:chief].send(Server.people.set_role(@ids[person], role))
    @model.roles[person] = role
  }

  (word, deed) = @draw_work()
  if not @screens.has(word) or @rng.chance(0.8) { @screens[word] = @fetch(word) }
  @attempt(word, deed)

  // Someone who had the same screen open often decides on its proposal next.
  if @model.proposals.has(word) and deed is :undo | :withdraw | :reword(_) and @rng.chance(0.5) {
    @attempt(word, @pick([Deed.accept, :accept, :send_back("No."), :discard]))
  }
}

fn Walk.attempt(edit self, word: Word, deed: Deed) {
  person = @draw_person(word, deed)
  screen = copy @screens[word]
  is_stale = screen.sight != @model.sight(word)
  if deed is :accept and @is_stale_only_in_entry(person, word, screen.sight) {
    @outcomes.add("accept over a changed entry")
  }

  were_basic = @model.basic.keys()
  is_permitted = @model.permits(person, word, deed, screen.sight)
  is_allowed = @model.attempt(person, word, deed, screen.sight)
  status = send(@clients[person], word, deed, screen)
  expect (person, word, deed, status == 200) == (person, word, deed, is_allowed) and status < 500
  @outcomes.add(outcome(deed, is_allowed, is_stale))
  if deed is :undo and is_permitted and not is_allowed { @outcomes.add("unsound undo") }
  if were_basic.any(other => @model.is_form(other)) { @outcomes.add("basic word made a form") }
  if @model.entries.any((_, entry) => entry.written.uses.any(used => @model.is_form(used))) {
    @outcomes.add("form needed")
  }

  @compare_dictionary()
  @compare_workshop(person, word)
}

fn Walk.is_stale_only_in_entry(self, person: Person, word: Word, seen: Sight) -> Bool {
  now = @model.sight(word)
  seen.changes == now.changes
    and seen.editions != now.editions
    and @model.may_review(person, word)
    and @model.standing(word) is :ready
}

// ## Taking it on the server

fn Walk.fetch(self, word: Word) -> Screen {
  made_up = ProposalVersion {
    word: word.name,
    wording: wording_of(word.name, "made up"),
    version: "",
  }

  sighting = anonymous().send(Server.words.look_up(word.name))?.sighting
  Screen {
    reading: @clients[:chief].send(Server.proposals.open(word.name))?.reading
      else Reading { proposal: made_up, edition: 0 },
    sighting: if sighting is some(own) and own.word == word.name {
      own
    } else {
      Sighting { word: word.name, wording: none }
    },
    undo: @clients[:chief].send(Server.words.offered_undo(word.name))
      else Undo { word: word.name, wording: made_up.wording, version: "" },
    sight: @model.sight(word),
  }
}

fn send(client: TestClient, word: Word, deed: Deed, screen: Screen) -> Int {
  seen = Seen.of(screen.reading.proposal)
  reply = match deed {
    :list_as_basic([]) => client.post_call(Server.vocabulary.add(word.name))
    :list_as_basic(forms) => client.post_call(Server.vocabulary.add("{word.name} = {names(forms)}"))
    :correct_capitals(headword) => {
      shown = anonymous().send(Server.words.look_up(word.name))?.headword else headword
      client.post_call(Server.vocabulary.correct_capitals(word.name, Edit.of(shown, headword)))
    }
    :remove_form(form) => client.post_call(Server.vocabulary.remove_form(word.name, form.name))
    :withdraw => client.post_call(Server.words.withdraw(Seen.of(screen.sighting)))
    :undo => client.post_call(Server.words.undo(Seen.of(screen.undo)))
    :propose(written) => client.post_call(Server.proposals.propose(Typed(written.wording)))
    :reword(written) => client.post_call(
      Server.proposals.reword(word.name, Edit.of(Typed(seen.value.wording), Typed(written.wording)))
    )
    :accept => client.post_call(Server.proposals.accept(Seen.of(screen.reading)))
    :send_back(note) => client.post_call(Server.proposals.send_back(seen, note))
    :discard => client.post_call(Server.proposals.discard(seen))
    :comment(note) => client.post_call(Server.history.comment(word.name, note))
  }

  reply.status()
}

// ## Comparing the two

fn Walk.compare_dictionary(self) {
  for spelled in Word.all {
    shown = anonymous().send(Server.words.look_up(spelled.name))
    expect (shown is not none) == (@model.depth(spelled) is not none)
    (some(page), some(word)) = (shown, @model.published_as(spelled)) else continue
    expect page.headword
      == (@model.entries.get(word)?.written.wording.headword else @model.capitals[word])
    expect page.forms.map(form => form.text[..]).join(", ")
      == names(@model.published_forms(word) else never)
    users = Word.all.filter(
      other => @model.entries.get(other) is some(entry)
        and entry.written.uses.any(used => @model.published_as(used) == word)
    )
    expect page.needed_by.map(user => user.lower_ascii()) == users.map(user => Text(user.name))
    expect page.sighting.wording == @model.sight(word).entry

    (some(entry), some(wanted)) = (page.entry, @model.entries.get(word)) else continue
    expect @clients[:chief].send(Server.words.offered_undo(word.name))?.wording
      == @model.before_revision.get(word)?.written.wording
    expect entry.ladder.rungs[0].depth == @model.depth(word)
    expect (entry.writer, entry.reviser else entry.writer, entry.editor)
      == (name_of(wanted.first_writer), name_of(wanted.writer), name_of(wanted.editor))
  }
}

fn Walk.compare_workshop(edit self, person: Person, word: Word) {
  client = copy @clients[person]
  if @model.roles[person] is :reader {
    expect client.send(Server.workshop.overview()) fails e and e.kind is :forbidden
    return
  }

  summaries = client.send(Server.workshop.overview()).summaries
  open_words = Word.all.filter(other => @model.proposals.has(other))
  expect summaries.map(it => copy it.word) == open_words.map(other => Text(other.name))
  for at, other in open_words {
    standing = @model.standing(other)
    expect summaries[at].standing == standing
    expect summaries[at].may_accept == (standing is :ready and @model.may_review(person, other))
    @outcomes.add(standing.name)
  }

  (shown, wanted) = (client.send(Server.proposals.open(word.name)), @model.proposals.get(word))
  expect (shown?.reading.proposal.wording, shown?.return_note)
    == (wanted?.written.wording, wanted?.note)
  if shown is some(details) and details.return_note is none {
    standing = @model.standing(word)
    expect details.standing == standing
    expect details.check.faults.is_empty() == (standing is :ready | :unchanged)
  }

  lines = client.send(Server.history.of_word(word.name)).reversed()
  expect lines.map(line => (copy line.person, copy line.happening))
    == @model.history.filter(line => line.0 == word).map(line => (name_of(line.1), copy line.2))
}

fn outcome(deed: Deed, is_allowed: Bool, is_stale: Bool) -> Text {
  name = match deed {
    :list_as_basic(_) => "list"
    :correct_capitals(_) => "correct capitals"
    :remove_form(_) => "remove form"
    :withdraw => "withdraw"
    :undo => "undo"
    :propose(_) => "propose"
    :reword(_) => "reword"
    :accept => "accept"
    :send_back(_) => "return"
    :discard => "discard"
    :comment(_) => "comment"
  }

  if is_allowed { name } else if is_stale { "stale {name}" } else { "refused {name}" }
}

fn walk_from(seed: u32, steps: Int) -> Walk {
  var walk = Walk(seed)
  for _ in 0..steps { walk.step() }
  walk
}

test "the server agrees with the model on a drawn walk" (seed: u32) {
  set_time_limit(120s)
  play(() => { _ = walk_from(seed, 100) })
}

test "the server agrees with the model on a walk that's long enough to reach every outcome" {
  set_time_limit(120s)
  play(() => {
    reached = walk_from(2, 1_200).outcomes
    for deed in [
      "list", "remove form", "withdraw", "propose", "reword", "accept", "return", "discard",
      "comment", "undo", "correct capitals",
    ] {
      expect reached.has(deed) and reached.has("refused {deed}")
    }

    for deed in ["withdraw", "reword", "accept", "return", "discard", "undo"] {
      expect reached.has("stale {deed}")
    }

    expect reached.has("basic word made a form") and reached.has("form needed")
    expect reached.has("unsound undo") and reached.has("accept over a changed entry")

    // No proposal that's made today is letterless or wordless.
    for standing in Standing.all {
      expect reached.has(standing.name) == (standing is not (:letterless | :wordless))
    }
  })
}
