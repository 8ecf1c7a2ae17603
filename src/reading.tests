// Which changes stop a decision on a proposal, and when an editor has to read it again.
import tasks
import test_tabs { BrowserTab, css }
import server/scenarios { TestClient, becomes_true, wait }
import ./history
import ./main { play }
import ./people { invited }
import ./proposals { Typed }
import ./rows { Wording }
import ./team { Team, details, gather, published, read_now, undo, version_now, withdraw }
import ./words

with scenarios, test_tabs

// ## When the proposal changes

// The editor can decide nothing until they've asked for the new wording, and can then accept it.
fn expect_rereading(tab: BrowserTab, definition: Str) {
  wait(5s)
  expect tab.is_visible("This proposal has changed since you read it.")
  for button in ["Accept", "Return", "Discard"] { expect not tab.is_visible(button) }
  tab.click("Read it again")
  expect tab.texts(css(".marked")) == [definition]
  tab.click("Accept")
  expect tab.is_visible("This word is in the dictionary.")
}

test "wording that changed after it was read isn't accepted or returned, even if it's put back" {
  play(() => {
    Team { wren, eve, .. } = gather()
    team.propose(wren, "cat", "a small animal")
    (seen, version) = (read_now(eve, "cat"), version_now(eve, "cat"))
    for definition in ["a big animal", "a small animal"] {
      team.reword(wren, "cat", definition)
      expect eve.send(Server.proposals.accept(seen)) fails e
        and e.message.contains("since you read it")
      expect eve.send(Server.proposals.send_back(version, "No.")) fails e
        and e.code == "changed_elsewhere"
    }
  })
}

test "wording isn't accepted that changed while it was on the editor's screen" {
  play(() => {
    Team { wren, eve, .. } = gather()
    team.propose(wren, "cat", "a small animal")
    tab = eve.open_tab("/workshop/cat")
    team.reword(wren, "cat", "a big animal")
    expect_rereading(tab, "a big animal")
  })
}

test "Accept is refused if the wording changes while it's on its way" {
  play(() => {
    Team { wren, eve, .. } = gather()
    team.propose(wren, "cat", "a small animal")
    tab = eve.open_tab("/workshop/cat")
    tab.set_network(:late_request(2s))
    tab.click("Accept")
    team.reword(wren, "cat", "a big animal")
    expect becomes_true(20s, () => tab.screen().contains("has changed since you read it"))
    expect eve.send(Server.proposals.open("cat")) is not none
  })
}

test "forms aren't accepted that changed after they were read, and the history has both lists" {
  play(() => {
    Team { wren, eve, .. } = gather()
    team.propose(wren, "mouse", "a small animal", "mice")
    (tab, seen) = (eve.open_tab("/workshop/mouse"), read_now(eve, "mouse"))
    team.set_forms(wren, "mouse", "mice, rats")
    expect eve.send(Server.proposals.accept(seen)) fails e and e.code == "changed_elsewhere"
    wait(5s)
    expect tab.is_visible("Read it again") and not tab.is_visible("Accept")
    expect tab.texts(css(".history .forms")) == ["Forms: mice, rats", "Forms: mice"]
    tab.click("Read it again")
    expect tab.texts(css(".full-entry .forms")) == ["Forms: mice, rats"]
  })
}

test "a proposal isn't accepted that has taken the place of the one that was read" {
  play(() => {
    Team { wren, eve, .. } = gather()
    team.propose(wren, "cat", "a small animal")
    tab = eve.open_tab("/workshop/cat")
    wren.send(Server.proposals.discard(version_now(wren, "cat")))
    wait(2s)
    team.propose(wren, "cat", "a big animal")
    expect_rereading(tab, "a big animal")
  })
}

test "an editor has to read a proposal that has taken the place of their own" {
  play(() => {
    Team { wren, eve, chief } = gather()
    team.propose(eve, "cat", "a small animal")
    tab = eve.open_tab("/workshop/cat")
    chief.send(Server.proposals.discard(version_now(chief, "cat")))
    team.propose(wren, "cat", "a big animal")
    expect_rereading(tab, "a big animal")
  })
}

test "wording isn't accepted that changed while the editor's comment was on its way" {
  play(() => {
    crew = gather()
    team.propose(crew.wren, "cat", "a small animal")
    tab = crew.eve.open_tab("/workshop/cat")
    tab.type("Your comment", "That's good.")
    tab.set_network(:late_request(2s))
    tab.click("Comment")
    team.reword(crew.wren, "cat", "a big animal")
    tab.set_network(:ok)
    expect_rereading(tab, "a big animal")
  })
}

test "wording isn't accepted that changed while the editor accepted one of its words" {
  play(() => {
    crew = gather()
    team.propose(crew.wren, "cat", "a tiny animal")
    team.propose(crew.wren, "tiny", "very small")
    tab = crew.eve.open_tab("/workshop/cat")
    tab.click(css(".findings a"))
    team.reword(crew.wren, "cat", "not a tiny animal")
    tab.click("Accept")
    tab.back()
    expect_rereading(tab, "not a tiny animal")
  })
}

test "wording isn't accepted that changed after the editor read it as a returned proposal" {
  play(() => {
    crew = gather()
    team.propose(crew.wren, "cat", "a small animal")
    crew.chief.send(Server.proposals.send_back(version_now(crew.chief, "cat"), "No."))
    tab = crew.eve.open_tab("/workshop/cat")
    team.reword(crew.wren, "cat", "a big animal")
    expect_rereading(tab, "a big animal")
  })
}

test "an editor's unsent note can still be read if the wording changes under it" {
  play(() => {
    crew = gather()
    team.propose(crew.wren, "cat", "a small animal")
    tab = crew.eve.open_tab("/workshop/cat")
    tab.click("Return")
    tab.type("What should change?", "A mouse is small too.")
    team.reword(crew.wren, "cat", "a big animal")
    wait(5s)
    expect tab.is_visible("Read it again") and tab.screen().contains("A mouse is small too.")
  })
}

test "a writer's Discard is stopped once if their proposal has changed on their screen" {
  is_replaced = each(false, true)
  play(() => {
    wren = gather().wren
    team.propose(wren, "cat", "a small animal")
    (first, second) = (wren.open_tab("/workshop/cat"), wren.open_tab("/workshop/cat"))
    if is_replaced {
      second.click("Discard")
      second.click("Discard it")
      wait(5s)
      team.propose(wren, "cat", "a big animal")
    } else {
      second.click("Edit")
      second.type("Definition", "a big animal")
      second.click("Send to the editors")
    }

    wait(5s)
    first.click("Discard")
    first.click("Discard it")
    expect first.has_text(css("#notices"), "changed")
    expect details(wren, "cat").reading.proposal.wording.definition == "a big animal"
    first.click("Discard")
    first.click("Discard it")
    expect wren.send(Server.proposals.open("cat")) is none
  })
}

test "a writer's Discard isn't stopped by their own edit in that tab" {
  play(() => {
    wren = gather().wren
    team.propose(wren, "cat", "a small animal")
    tab = wren.open_tab("/workshop/cat")
    tab.click("Edit")
    tab.type("Definition", "a big animal")
    tab.click("Send to the editors")
    tab.click("Discard")
    tab.click("Discard it")
    expect wren.send(Server.proposals.open("cat")) is none
  })
}

// ## When its entry is undone or withdrawn

// Wren's "dog" has been revised, and Will has proposed a change to its example alone.
fn with_wills_revision() -> (Team, TestClient) {
  (crew, will) = (gather(), invited("will", :writer).0)
  crew.publish("dog", "a big animal")
  crew.publish("dog", "a small animal")
  revision = Typed { ..team.wording("dog", "a small animal"), example: "My dog is old." }
  _ = will.send(Server.proposals.propose(revision))
  (crew, will)
}

fn dog_as(definition: Str, example: Str) -> Wording {
  Wording { headword: "dog", definition, example }
}

fn read_changed_entry(tab: BrowserTab) {
  wait(5s)
  expect tab.screen().contains("entry has changed") and not tab.is_visible("Accept")
  tab.click("Read it again")
}

test "a revision isn't accepted over an undo until it has been read again" {
  play(() => {
    (crew, _) = with_wills_revision()
    (tab, seen) = (crew.chief.open_tab("/workshop/dog"), read_now(crew.chief, "dog"))
    expect tab.texts(css(".changes dt")) == ["Example"]
    undo(crew.eve, "dog")
    expect crew.chief.send(Server.proposals.accept(seen)) fails e
      and e.message.contains("entry has changed")
    expect published("dog") == dog_as("a big animal", "Look at the dog.")
    expect details(crew.chief, "dog").reading.proposal == seen.value.proposal

    read_changed_entry(tab)
    expect tab.texts(css(".changes dt")) == ["Definition", "Example"]
    tab.click("Accept")
    expect published("dog") == dog_as("a small animal", "My dog is old.")
  })
}

test "a revision isn't accepted over a withdrawal until it has been read again, as a new entry" {
  play(() => {
    (crew, _) = with_wills_revision()
    (tab, seen) = (crew.chief.open_tab("/workshop/dog"), read_now(crew.chief, "dog"))
    withdraw(crew.eve, "dog")
    expect crew.chief.send(Server.proposals.accept(seen)) fails e
      and e.message.contains("entry has changed")
    expect published("dog") is none

    read_changed_entry(tab)
    expect tab.screen().contains("A new entry by will")
    tab.click("Accept")
    expect published("dog") == dog_as("a small animal", "My dog is old.")
  })
}

test "an editor reads it again even if the entry and the proposal have both come back as they were" {
  play(() => {
    (crew, will) = with_wills_revision()
    (tab, revision) = (crew.chief.open_tab("/workshop/dog"), details(will, "dog").typed)
    tab.click("← All proposals")
    will.send(Server.proposals.discard(version_now(will, "dog")))
    undo(crew.eve, "dog")
    crew.publish("dog", "a small animal")
    _ = will.send(Server.proposals.propose(revision))
    tab.back()
    read_changed_entry(tab)
    expect tab.is_visible("Accept")
  })
}

test "if a revision is accepted just as its entry is undone or withdrawn, only one succeeds" {
  play(() => {
    (crew, _) = with_wills_revision()
    accepting = Server.proposals.accept(read_now(crew.chief, "dog"))
    undoing = Server.words.undo(team.offered_undo(crew.eve, "dog"))
    withdrawing = Server.words.withdraw(team.sighting("dog"))
    is_undo = each(false, true)
    simulate(only: [], () => {
      replies = tasks.map_index(2, who => match who {
        0 => crew.chief.post_call(accepting)
        _ if is_undo => crew.eve.post_call(undoing)
        else => crew.eve.post_call(withdrawing)
      })

      expect replies.count(reply => reply.status() == 200) == 1
      expect replies.all(reply => reply.status() < 500)
    })
  })
}

test "a comment doesn't stop Accept, and nor does an undo of a word that the entry uses" {
  play(() => {
    crew = gather()
    crew.publish("tiny", "very small")
    crew.publish("pup", "a young animal")
    crew.publish("pup", "a tiny animal")
    crew.publish("dog", "a pup")
    team.propose(crew.wren, "dog", "a big pup")
    tab = crew.chief.open_tab("/workshop/dog")
    crew.eve.send(Server.history.comment("dog", "Hm."))
    undo(crew.eve, "pup")
    wait(5s)
    tab.click("Accept")
    expect published("dog") == dog_as("a big pup", "Look at the dog.")
  })
}

test "an undo or a withdrawal doesn't stop a return, or its writer's Discard" {
  play(() => {
    (crew, will) = with_wills_revision()
    (tab, seen) = (will.open_tab("/workshop/dog"), version_now(crew.chief, "dog"))
    if each(false, true) { undo(crew.eve, "dog") } else { withdraw(crew.eve, "dog") }
    wait(5s)
    if each(false, true) {
      crew.chief.send(Server.proposals.send_back(seen, "No."))
      expect details(will, "dog").return_note == "No."
    } else {
      tab.click("Discard")
      tab.click("Discard it")
      expect will.send(Server.proposals.open("dog")) is none
    }
  })
}

// ## Whatever happens meanwhile
//
// The server publishes only what an editor's page says they read. This tests that the page says so
// truly. Eve reads a proposal when she first opens it, and again only when she's told to.

type Size = big | small | young
type Plural = cats | kitties

// What others do, which may not have reached Eve's screen by her next step.
type Deed = nothing | reword(Size) | set_forms(Plural) | replace(Size) | send_back | undo | withdraw

// What Eve does at the same time.
type Move = idle | comment | leave_and_come_back | press_accept

const wording_shown = ".full-entry .forms, .marked"

// `takings_back` is how many undos and withdrawals there had been when she last read it.
type Sitting { crew: Team, tab: BrowserTab, last_read: List<Text>, takings_back: Int }

fn Team.takings_back(self) -> Int {
  @chief.send(Server.history.of_word("cat")).count(line => line.happening is :undone | :withdrawn)
}

fn Team.act(self, deed: Deed) {
  match deed {
    :nothing => {}
    :reword(size) => team.reword(@wren, "cat", "a {size.name} animal")
    :set_forms(plural) => team.set_forms(@wren, "cat", plural.name)
    :replace(size) => {
      @wren.send(Server.proposals.discard(version_now(@wren, "cat")))
      wait(2s)
      team.propose(@wren, "cat", "a {size.name} animal")
    }
    :send_back => if team.details(@chief, "cat").return_note is none {
      @chief.send(Server.proposals.send_back(version_now(@chief, "cat"), "No."))
    }
    :undo => if @chief.send(Server.words.offered_undo("cat")) is not none {
      team.undo(@chief, "cat")
    }
    :withdraw => if published("cat") is not none { team.withdraw(@chief, "cat") }
  }
}

fn Sitting.step(edit self, move: Move, deed: Deed) {
  match move {
    :idle => @crew.act(deed)
    :comment => {
      @tab.type("Your comment", "Hm.")
      @click_slowly("Comment")
      @crew.act(deed)
    }
    :leave_and_come_back => {
      @tab.click("← All proposals")
      @crew.act(deed)
      @tab.back()
    }
    :press_accept => @press_accept(deed)
  }

  wait(10s)
}

fn Sitting.click_slowly(self, button: Str) {
  @tab.set_network(:late_request(5s), optional: true)
  @tab.click(button)
  @tab.set_network(:ok)
}

fn Sitting.press_accept(edit self, deed: Deed) {
  if @tab.is_visible("Read it again") {
    @tab.click("Read it again")
    @last_read = @tab.texts(css(wording_shown))
    @takings_back = @crew.takings_back()
    @crew.act(deed)
  } else if @tab.is_visible("Accept") {
    @click_slowly("Accept")
    @crew.act(deed)
  }

  wait(10s)
}

// The forms and the definition, as a proposal's screen would show them.
fn as_shown(wording: Wording) -> List<Text> {
  wording.forms.map(form => Text("Forms: {form.text}")) + [Text(wording.definition)]
}

fn Team.is_waiting(self) -> Bool { @chief.send(Server.proposals.open("cat")) is not none }

fn sit(is_revision: Bool, first: Deed, steps: [(Move, Deed)]) {
  crew = gather()
  if is_revision {
    crew.publish("cat", "animal")
    crew.publish("cat", "a very big animal")
  }

  team.propose(crew.wren, "cat", "a small animal")
  crew.act(first)
  tab = crew.eve.open_tab("/workshop/cat")
  last_read = tab.texts(css(wording_shown))
  var eve = Sitting { crew, tab, last_read, takings_back: crew.takings_back() }
  for (move, deed) in steps {
    if crew.is_waiting() { eve.step(move, deed) }
  }

  // Once the others stop, and Wren has sent it again, it takes her two tries at most.
  if crew.is_waiting() {
    team.reword(
      crew.wren,
      "cat",
      team.details(crew.wren, "cat").reading.proposal.wording.definition,
    )
    wait(10s)
  }

  for _ in 0..2 { eve.press_accept(:nothing) }
  expect not crew.is_waiting() and published("cat").map(as_shown) == eve.last_read
  expect crew.takings_back() == eve.takings_back
}

test "whatever happens meanwhile, an editor can accept just the wording that they last read" (
  is_revision: Bool,
  first: Deed,
  steps: [(Move, Deed); 3],
) {
  set_time_limit(120s)
  play(() => sit(is_revision, first, steps))
}

test "whatever an editor is doing, they accept nothing over an unread undo or withdrawal" {
  set_time_limit(120s)
  play(() => sit(true, :nothing, [(each(Move.all), each(Deed.undo, Deed.withdraw))]))
}
