// A revision whose entry is undone or withdrawn while it waits.
import tasks
import test_tabs { BrowserTab, css, open_tab }
import server/scenarios { TestClient, kill, start, wait }
import ./history
import ./main { play }
import ./people { invited }
import ./proposals { Typed }
import ./rows { Wording }
import ./team { Team, details, gather, published, read_now, undo, withdraw }
import ./words

with scenarios, test_tabs

// Wren's "dog" has been revised, and Will has proposed a change to its example alone.
fn with_wills_revision() -> (Team, TestClient) {
  (crew, will) = (gather(), invited("will", :writer).0)
  crew.publish("dog", "a big animal")
  crew.publish("dog", "a small animal")
  revision = Typed { ..team.wording("dog", "a small animal"), example: "My dog is old." }
  _ = will.send(Server.proposals.propose(revision))
  (crew, will)
}

fn dog_as(definition: Str, example: Str) -> Wording {
  Wording { headword: "dog", definition, example }
}

fn read_again(tab: BrowserTab) {
  wait(5s)
  expect tab.screen().contains("entry has changed") and not tab.is_visible("Accept")
  tab.click("Read it again")
}

test "a revision isn't accepted over an undo until it has been read again" {
  play(() => {
    (crew, _) = with_wills_revision()
    (tab, seen) = (crew.chief.open_tab("/workshop/dog"), read_now(crew.chief, "dog"))
    expect tab.texts(css(".changes dt")) == ["Example"]
    undo(crew.eve, "dog")
    expect crew.chief.send(Server.proposals.accept(seen)) fails e
      and e.message.contains("entry has changed")
    expect published("dog") == dog_as("a big animal", "Look at the dog.")
    now = details(crew.chief, "dog").reading
    expect (now.wording, now.version) == (seen.value.wording, seen.value.version)

    read_again(tab)
    expect tab.texts(css(".changes dt")) == ["Definition", "Example"]
    tab.click("Accept")
    expect published("dog") == dog_as("a small animal", "My dog is old.")
  })
}

test "a revision isn't accepted over a withdrawal until it has been read again, as a new entry" {
  play(() => {
    (crew, _) = with_wills_revision()
    (tab, seen) = (crew.chief.open_tab("/workshop/dog"), read_now(crew.chief, "dog"))
    withdraw(crew.eve, "dog")
    expect crew.chief.send(Server.proposals.accept(seen)) fails e
      and e.message.contains("entry has changed")
    expect published("dog") is none

    read_again(tab)
    expect tab.screen().contains("A new entry by will")
    tab.click("Accept")
    expect published("dog") == dog_as("a small animal", "My dog is old.")
  })
}

test "an editor reads it again even if the entry and the proposal have both come back as they were" {
  play(() => {
    (crew, will) = with_wills_revision()
    (tab, revision) = (crew.chief.open_tab("/workshop/dog"), details(will, "dog").typed)
    tab.click("← All proposals")
    will.send(Server.proposals.discard(read_now(will, "dog")))
    undo(crew.eve, "dog")
    crew.publish("dog", "a small animal")
    _ = will.send(Server.proposals.propose(revision))
    tab.back()
    read_again(tab)
    expect tab.is_visible("Accept")
  })
}

test "if a revision is accepted just as its entry is undone or withdrawn, only one succeeds" {
  play(() => {
    (crew, _) = with_wills_revision()
    accepting = Server.proposals.accept(read_now(crew.chief, "dog"))
    undoing = Server.words.undo(team.offered_undo(crew.eve, "dog"))
    withdrawing = Server.words.withdraw(team.sighting("dog"))
    is_undo = each(false, true)
    simulate(only: [], () => {
      replies = tasks.map_index(2, who => match who {
        0 => crew.chief.post_call(accepting)
        _ if is_undo => crew.eve.post_call(undoing)
        else => crew.eve.post_call(withdrawing)
      })

      expect replies.count(reply => reply.status() == 200) == 1
      expect replies.all(reply => reply.status() < 500)
    })
  })
}

test "a comment doesn't stop Accept, and nor does an undo of a word that the entry uses" {
  play(() => {
    crew = gather()
    crew.publish("tiny", "very small")
    crew.publish("pup", "a young animal")
    crew.publish("pup", "a tiny animal")
    crew.publish("dog", "a pup")
    team.propose(crew.wren, "dog", "a big pup")
    tab = crew.chief.open_tab("/workshop/dog")
    crew.eve.send(Server.history.comment("dog", "Hm."))
    undo(crew.eve, "pup")
    wait(5s)
    tab.click("Accept")
    expect published("dog") == dog_as("a big pup", "Look at the dog.")
  })
}

test "an undo or a withdrawal doesn't stop a return, or its writer's Discard" {
  play(() => {
    (crew, will) = with_wills_revision()
    (tab, seen) = (will.open_tab("/workshop/dog"), read_now(crew.chief, "dog"))
    if each(false, true) { undo(crew.eve, "dog") } else { withdraw(crew.eve, "dog") }
    wait(5s)
    if each(false, true) {
      crew.chief.send(Server.proposals.send_back(seen, "No."))
      expect details(will, "dog").return_note == "No."
    } else {
      tab.click("Discard")
      tab.click("Discard it")
      expect will.send(Server.proposals.open("dog")) is none
    }
  })
}

test "a revision that outlasts its entry is its own writer's, and that entry's writer may review it" {
  play(() => {
    Team { wren, eve, chief } = gather()
    team.propose(eve, "dog", "a big animal")
    team.accept(chief, "dog")
    team.propose(wren, "dog", "very young")
    expect team.accept(eve, "dog") fails e and e.message.contains("revises your own entry")
    withdraw(eve, "dog")
    kill()
    start([])

    tab = eve.open_tab("/workshop/dog")
    expect tab.screen().contains("A new entry by wren")
    if each(false, true) {
      eve.send(Server.proposals.send_back(read_now(eve, "dog"), "Is that all?"))
      team.reword(wren, "dog", "very young")
      wait(5s)
    }

    tab.click("Accept")
    expect open_tab("/words/dog").has_text(css(".credits"), "Written by wren. Accepted by eve on")
    expect eve.send(Server.words.offered_undo("dog")) is none
  })
}
