import server/scenarios { anonymous }
import ./account { joined }
import ./main { play }
import ./team { Team, details, gather, read_now, wording }

with scenarios

test "a proposal is tidied, and filed under its spelling" {
  play(() => {
    Team { wren, eve, .. } = gather()
    expect wren.send(Server.proposals.propose(wording(" Cat ", "a  small\nanimal"))) == "cat"
    shown = details(eve, "CAT")
    expect shown.reading.wording.headword == "Cat" and shown.writer == "wren"
    expect shown.reading.wording.definition == "a small animal"
  })
}

test "a writer is told why a word can't be proposed" {
  play(() => {
    Team { wren, eve, .. } = gather()
    team.propose(eve, "cat", "a small animal")
    expect team.propose(wren, "Cat", "a") fails e and e.message == "eve has already proposed “cat”."
    expect team.propose(wren, "Big", "a") fails e and e.message.contains("is a basic word")
    expect team.propose(wren, "ice cream", "a") fails e and e.message.contains("a single word")
    expect team.propose(wren, "dog", "…") fails e and e.field == "definition"
    no_example = Wording { ..wording("dog", "a"), example: "\u{1}?" }
    expect wren.send(Server.proposals.propose(no_example)) fails e and e.field == "example"
  })
}

test "only its writer rewords a proposal, and not from a stale screen or into another word" {
  play(() => {
    Team { wren, chief, .. } = gather()
    team.propose(wren, "cat", "animal")
    expect details(wren, "cat").may_reword and not details(chief, "cat").may_reword
    expect team.reword(chief, "cat", "a big animal") fails e and e.kind is :forbidden

    first = wording("cat", "animal")
    expect wren.send(
      Server.proposals.reword("cat", Edit.of(first, wording("dog", "animal")))
    ) fails e and e.field == "headword"
    team.reword(wren, "cat", "a small animal")
    expect wren.send(Server.proposals.reword("cat", Edit.of(first, wording("cat", "big")))) fails e
      and e.code == "changed_elsewhere"
    expect details(wren, "cat").reading.wording.definition == "a small animal"
  })
}

test "a proposal is discarded by its writer or an editor, as they last saw it" {
  play(() => {
    Team { wren, eve, chief } = gather()
    team.propose(eve, "dog", "animal")
    team.propose(wren, "cat", "animal")
    dog = read_now(wren, "dog")
    expect not details(wren, "dog").may_discard and details(chief, "dog").may_discard
    expect wren.send(Server.proposals.discard(dog)) fails e and e.kind is :forbidden
    team.reword(eve, "dog", "a big animal")
    expect chief.send(Server.proposals.discard(dog)) fails e and e.code == "changed_elsewhere"

    chief.send(Server.proposals.discard(read_now(chief, "dog")))
    wren.send(Server.proposals.discard(read_now(wren, "cat")))
    for word in ["cat", "dog"] { expect wren.send(Server.proposals.open(word)) is none }
  })
}

test "a reader or a visitor can't see or make a proposal" {
  play(() => {
    team.propose(gather().wren, "cat", "animal")
    reader = joined("rae")
    expect details(reader, "cat") fails e and e.kind is :forbidden
    expect team.propose(reader, "dog", "animal") fails e and e.kind is :forbidden
    expect details(anonymous(), "cat") fails e and e.kind is :signed_out
  })
}
