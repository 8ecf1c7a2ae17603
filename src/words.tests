import tasks
import test_tabs { css, open_tab }
import server/scenarios { kill, start }
import ./main { play }
import ./proposals
import ./team { Team, gather, sighting, withdraw }

with scenarios, test_tabs

fn with_cats() -> Team {
  crew = gather()
  crew.publish("cat", "a small animal")
  crew.publish("tiny", "very small")
  crew.publish("kitten", "a young cat")
  crew.publish("runt", "a tiny kitten, a tiny cat")
  crew
}

test "an entry shows its way back to the basic words, and what it helps to define" {
  play(() => {
    team.propose(with_cats().wren, "lion", "a big cat")
    tab = open_tab("/words/Runt")
    expect tab.has_text(css(".credits"), "Written by wren. Accepted by eve on")
    expect tab.texts(css(".ladder h3"))
      == ["3 steps away", "2 steps away", "1 step away", "Basic words"]
    expect tab.texts(css(".ladder .headword")) == ["runt", "kitten", "cat", "tiny"]
    expect tab.texts(css(".ground a")) == ["a", "animal", "small", "very", "young"]
    expect tab.is_visible("No entry uses this word yet.")

    tab.click(css(".ground a", text: "small"))
    expect tab.screen().contains("This is a basic word.")
      and tab.texts(css("aside li")) == ["cat", "tiny"]
    tab.click("cat")
    expect tab.texts(css("aside li")) == ["kitten", "runt"]
  })
}

test "a revision moves the entries that depend on it further from the basic words, or nearer" {
  play(() => {
    crew = with_cats()
    team.propose(crew.chief, "cat", "a tiny animal")
    team.accept(crew.eve, "cat")
    expect open_tab("/words/cat")
      .has_text(css(".credits"), "Written by wren and revised by Chief editor.")
    expect open_tab("/words/runt").texts(css(".ladder h3"))[0] == "4 steps away"
    crew.publish("kitten", "a young animal")
    expect open_tab("/words/runt").texts(css(".ladder h3"))[0] == "3 steps away"
  })
}

test "to a visitor, a word that's only proposed isn't in the dictionary" {
  play(() => {
    team.propose(gather().wren, "cat", "a small animal")
    expect open_tab("/words/cat").screen().contains("This word isn't in the dictionary.")
  })
}

// ## Withdrawing

test "an editor withdraws an entry, which frees the words that it needed" {
  play(() => {
    tab = with_cats().eve.open_tab("/words/kitten")
    expect not tab.is_visible("Withdraw this word")
    tab.visit("/words/runt")
    tab.click("Withdraw this word")
    tab.click("Withdraw")
    expect tab.screen().contains("This word isn't in the dictionary.")
    tab.visit("/words/kitten")
    expect tab.is_visible("Withdraw this word")
  })
}

test "not even the chief editor withdraws a word that's needed, before or after a restart" {
  play(() => {
    chief = with_cats().chief
    for _ in 0..2 {
      expect withdraw(chief, "cat") fails e
        and e.message == "“cat” can't be withdrawn, since it's needed to define kitten, runt."
      expect withdraw(chief, "young") fails e and e.message.ends_with("needed to define kitten.")
      kill()
      start([])
    }
  })
}

test "withdrawing an entry takes an editor, and a basic word takes the chief editor" {
  play(() => {
    Team { wren, eve, chief } = with_cats()
    expect not wren.open_tab("/words/runt").is_visible("Withdraw this word")
    expect withdraw(wren, "runt") fails e and e.message == "Only an editor can withdraw an entry."
    expect not eve.open_tab("/words/big").is_visible("Withdraw this word")
    expect withdraw(eve, "big") fails e and e.message.starts_with("Only the chief editor")
    withdraw(chief, "big")
    expect chief.send(Server.words.look_up("big")) is none
  })
}

test "an entry that has been revised isn't withdrawn from a stale screen" {
  play(() => {
    crew = with_cats()
    seen = sighting("runt")
    crew.publish("runt", "a tiny animal")
    expect crew.chief.send(Server.words.withdraw(seen)) fails e and e.code == "changed_elsewhere"
    withdraw(crew.eve, "kitten")
  })
}

test "a withdrawn word turns unknown in proposals, and a revision of it stays open" {
  play(() => {
    crew = with_cats()
    team.propose(crew.wren, "runt", "not big")
    withdraw(crew.chief, "runt")
    withdraw(crew.chief, "big")
    left = team.details(crew.wren, "runt")
    expect left.published is none and left.check.unknown == ["big"]
  })
}

test "if a word is withdrawn just as an entry that needs it is accepted, only one succeeds" {
  play(() => {
    Team { wren, eve, chief } = gather()
    team.propose(wren, "huge", "very big")
    accepting = Server.proposals.accept(team.read_now(eve, "huge"))
    withdrawing = Server.words.withdraw(sighting("big"))
    simulate(only: [], () => {
      replies = tasks.map_index(2, who => if who == 0 {
        eve.post_call(accepting)
      } else {
        chief.post_call(withdrawing)
      })

      expect replies.count(reply => reply.status() == 200) == 1
      expect replies.all(reply => reply.status() < 500)
    })
  })
}
