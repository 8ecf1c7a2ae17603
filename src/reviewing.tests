import tasks
import test_tabs { css, open_tab }
import server/scenarios { kill, start, wait }
import ./main { play }
import ./proposals
import ./team { Team, details, gather, read_now, version_now }
import ./words
import ./workshop

with scenarios

test "an entry is accepted only once all of its words are" {
  play(() => {
    Team { wren, eve, .. } = gather()
    team.propose(wren, "kitten", "A young cat.")
    team.propose(wren, "cat", "a small animal")
    team.propose(wren, "litter", "young cats, kittens")
    expect team.accept(eve, "kitten") fails e and e.message.ends_with("basic or accepted: cat.")
    team.accept(eve, "cat")
    team.accept(eve, "kitten")
    expect team.accept(eve, "litter") fails e and e.message.ends_with(": cats, kittens.")
    expect eve.send(Server.proposals.open("kitten")) is none
  })
}

test "nobody reviews their own entry, and a writer reviews nobody's" {
  play(() => {
    Team { wren, eve, chief } = gather()
    team.propose(chief, "cat", "a small animal")
    returning = Server.proposals.send_back(version_now(chief, "cat"), "No.")
    expect team.accept(chief, "cat") fails e and e.message.contains("your own entry")
    expect chief.send(returning) fails e and e.message.contains("your own entry")
    expect team.accept(wren, "cat") fails e and e.message.contains("Only an editor")
    expect wren.send(returning) fails e and e.message.contains("Only an editor")
    team.accept(eve, "cat")
  })
}

test "a returned proposal waits for its writer, who may send it again as it is" {
  play(() => {
    Team { wren, eve, chief } = gather()
    team.propose(wren, "cat", "animal")
    eve.send(Server.proposals.send_back(version_now(eve, "cat"), "What size?"))
    expect details(wren, "cat").return_note == "What size?"
    expect team.accept(chief, "cat") fails e and e.message.contains("has been returned")
    team.reword(wren, "cat", "animal")
    team.accept(chief, "cat")
  })
}

test "if one editor accepts as another returns and the writer discards, just one succeeds" {
  play(() => {
    Team { wren, eve, chief } = gather()
    team.propose(wren, "cat", "a small animal")
    (seen, version) = (read_now(eve, "cat"), version_now(eve, "cat"))
    simulate(only: [], () => {
      replies = tasks.map_index(3, who => match who {
        0 => eve.post_call(Server.proposals.accept(seen))
        1 => chief.post_call(Server.proposals.send_back(version, "No."))
        else => wren.post_call(Server.proposals.discard(version))
      })

      expect replies.count(reply => reply.status() == 200) == 1
      expect replies.all(reply => reply.status() < 500)
    })
  })
}

test "an acceptance outlasts a crash, and can be sent again" {
  play(() => {
    crew = gather()
    team.propose(crew.wren, "cat", "a small animal")
    accepting = Server.proposals.accept(read_now(crew.eve, "cat"))
    same_call = crew.eve.with_header("idempotency-key", "accept-cat")
    same_call.send(accepting)
    kill()
    start([])
    same_call.send(accepting)
    expect crew.chief.send(accepting) fails e and e.message.contains("already been accepted")
    crew.publish("kitten", "a young cat")
  })
}

// ## Revisions

test "a revision that would make a circle is refused, and the circle is spelled out" {
  play(() => {
    crew = gather()
    crew.publish("cat", "a small animal")
    crew.publish("kitten", "a young cat")
    crew.publish("runt", "a very small kitten")
    expect crew.publish("cat", "a big runt") fails e
      and e.message == "This would make a circle: cat → runt → kitten → cat."
    team.reword(crew.wren, "cat", "a Cat")
    expect team.accept(crew.eve, "cat") fails e and e.message.ends_with(": cat → cat.")
  })
}

test "of two revisions that make a circle only together, just one is accepted" {
  play(() => {
    crew = gather()
    crew.publish("huge", "very big")
    crew.publish("tiny", "very small")
    team.propose(crew.wren, "huge", "not tiny")
    team.propose(crew.wren, "tiny", "not huge")
    (editors, seen) =
      ([crew.eve, crew.chief], [read_now(crew.eve, "huge"), read_now(crew.chief, "tiny")])
    simulate(only: [], () => {
      replies = tasks.map_index(2, i => editors[i].post_call(Server.proposals.accept(seen[i])))
      expect replies.count(reply => reply.status() == 200) == 1
      expect replies.count(reply => reply.contains("would make a circle")) == 1
    })
  })
}

test "an editor can't accept someone else's revision of their own entry" {
  play(() => {
    Team { wren, eve, chief } = gather()
    team.propose(eve, "cat", "a small animal")
    team.accept(chief, "cat")
    expect team.propose(wren, "cat", "a small animal") fails e
      and e.message.contains("nothing to review")
    for definition in ["a very small animal", "not a big animal"] {
      team.propose(wren, "cat", definition)
      expect team.accept(eve, "cat") fails e and e.message.contains("revises your own entry")
      team.accept(chief, "cat")
    }
  })
}

test "an editor can't review someone else's revision of an entry that they last revised" {
  play(() => {
    crew = gather()
    crew.publish("cat", "animal")
    team.propose(crew.eve, "cat", "a very small animal")
    team.accept(crew.chief, "cat")
    team.propose(crew.wren, "cat", "a very small animal.")
    expect team.accept(crew.eve, "cat") fails e and e.message.contains("revises your own entry")
    expect crew.eve.send(Server.proposals.send_back(version_now(crew.eve, "cat"), "No.")) fails e
      and e.message.contains("revises your own entry")
    expect details(crew.eve, "cat").why_not_review is not none
    expect not crew.eve.send(Server.workshop.overview()).summaries[0].may_accept
    team.accept(crew.chief, "cat")
  })
}

test "a revision can't be reworded into the published wording" {
  play(() => {
    crew = gather()
    crew.publish("cat", "a small animal")
    team.propose(crew.chief, "cat", "a big animal")
    expect team.reword(crew.chief, "cat", "a small animal") fails e
      and e.message.contains("nothing to review")
    expect details(crew.eve, "cat").reading.proposal.wording.definition == "a big animal"
  })
}

test "a revision that outlasts its entry is its own writer's, and that entry's writer may review it"
    with test_tabs {
  play(() => {
    Team { wren, eve, chief } = gather()
    team.propose(eve, "dog", "a big animal")
    team.accept(chief, "dog")
    team.propose(wren, "dog", "very young")
    expect team.accept(eve, "dog") fails e and e.message.contains("revises your own entry")
    team.withdraw(eve, "dog")
    kill()
    start([])

    tab = eve.open_tab("/workshop/dog")
    expect tab.screen().contains("A new entry by wren")
    if each(false, true) {
      eve.send(Server.proposals.send_back(version_now(eve, "dog"), "Is that all?"))
      team.reword(wren, "dog", "very young")
      wait(5s)
    }

    tab.click("Accept")
    expect open_tab("/words/dog").has_text(css(".credits"), "Written by wren. Accepted by eve on")
    expect eve.send(Server.words.offered_undo("dog")) is none
  })
}
