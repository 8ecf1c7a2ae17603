// The server publishes only what an editor's page says they read. This tests that the page says so
// truly. Eve reads a proposal when she first opens it, and again only when she's told to.
import test_tabs { BrowserTab, css }
import server/scenarios { wait }
import ./history
import ./main { play }
import ./proposals
import ./rows { Wording }
import ./team { Team, gather, published, read_now }
import ./words

with scenarios, test_tabs

type Size = big | small | young
type Plural = cats | kitties

// What others do, which may not have reached Eve's screen by her next step.
type Deed = nothing | reword(Size) | set_forms(Plural) | replace(Size) | send_back | undo | withdraw

// What Eve does at the same time.
type Move = idle | comment | leave_and_come_back | press_accept

const wording_shown = ".full-entry .forms, .marked"

// `takings_back` is how many undos and withdrawals there had been when she last read it.
type Sitting { crew: Team, tab: BrowserTab, last_read: List<Text>, takings_back: Int }

fn Team.takings_back(self) -> Int {
  @chief.send(Server.history.of_word("cat")).count(line => line.happening is :undone | :withdrawn)
}

fn Team.act(self, deed: Deed) {
  match deed {
    :nothing => {}
    :reword(size) => team.reword(@wren, "cat", "a {size.name} animal")
    :set_forms(plural) => team.set_forms(@wren, "cat", plural.name)
    :replace(size) => {
      @wren.send(Server.proposals.discard(read_now(@wren, "cat")))
      wait(2s)
      team.propose(@wren, "cat", "a {size.name} animal")
    }
    :send_back => if team.details(@chief, "cat").return_note is none {
      @chief.send(Server.proposals.send_back(read_now(@chief, "cat"), "No."))
    }
    :undo => if @chief.send(Server.words.offered_undo("cat")) is not none {
      team.undo(@chief, "cat")
    }
    :withdraw => if published("cat") is not none { team.withdraw(@chief, "cat") }
  }
}

fn Sitting.step(edit self, move: Move, deed: Deed) {
  match move {
    :idle => @crew.act(deed)
    :comment => {
      @tab.type("Your comment", "Hm.")
      @click_slowly("Comment")
      @crew.act(deed)
    }
    :leave_and_come_back => {
      @tab.click("← All proposals")
      @crew.act(deed)
      @tab.back()
    }
    :press_accept => @press_accept(deed)
  }

  wait(10s)
}

fn Sitting.click_slowly(self, button: Str) {
  @tab.set_network(:late_request(5s), optional: true)
  @tab.click(button)
  @tab.set_network(:ok)
}

fn Sitting.press_accept(edit self, deed: Deed) {
  if @tab.is_visible("Read it again") {
    @tab.click("Read it again")
    @last_read = @tab.texts(css(wording_shown))
    @takings_back = @crew.takings_back()
    @crew.act(deed)
  } else if @tab.is_visible("Accept") {
    @click_slowly("Accept")
    @crew.act(deed)
  }

  wait(10s)
}

// The forms and the definition, as a proposal's screen would show them.
fn as_shown(wording: Wording) -> List<Text> {
  wording.forms.map(form => Text("Forms: {form.text}")) + [Text(wording.definition)]
}

fn Team.is_waiting(self) -> Bool { @chief.send(Server.proposals.open("cat")) is not none }

fn sit(is_revision: Bool, first: Deed, steps: [(Move, Deed)]) {
  crew = gather()
  if is_revision {
    crew.publish("cat", "animal")
    crew.publish("cat", "a very big animal")
  }

  team.propose(crew.wren, "cat", "a small animal")
  crew.act(first)
  tab = crew.eve.open_tab("/workshop/cat")
  last_read = tab.texts(css(wording_shown))
  var eve = Sitting { crew, tab, last_read, takings_back: crew.takings_back() }
  for (move, deed) in steps {
    if crew.is_waiting() { eve.step(move, deed) }
  }

  // Once the others stop, and Wren has sent it again, it takes her two tries at most.
  if crew.is_waiting() {
    team.reword(crew.wren, "cat", team.details(crew.wren, "cat").reading.wording.definition)
    wait(10s)
  }

  for _ in 0..2 { eve.press_accept(:nothing) }
  expect not crew.is_waiting() and published("cat").map(as_shown) == eve.last_read
  expect crew.takings_back() == eve.takings_back
}

test "whatever happens meanwhile, an editor can accept just the wording that they last read" (
  is_revision: Bool,
  first: Deed,
  steps: [(Move, Deed); 3],
) {
  set_time_limit(120s)
  play(() => sit(is_revision, first, steps))
}

test "whatever an editor is doing, they accept nothing over an unread undo or withdrawal" {
  set_time_limit(120s)
  play(() => sit(true, :nothing, [(each(Move.all), each(Deed.undo, Deed.withdraw))]))
}
