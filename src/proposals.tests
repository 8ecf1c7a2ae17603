import test_tabs { css }
import server/scenarios { anonymous, wait }
import ./account { joined }
import ./main { play }
import ./team { Team, details, gather, read_now, wording, version_now }

with scenarios

test "a proposal is tidied, and filed under its spelling" {
  play(() => {
    Team { wren, eve, .. } = gather()
    expect wren.send(Server.proposals.propose(wording(" Cat ", "a  small\nanimal"))) == "cat"
    shown = details(eve, "CAT")
    expect shown.reading.proposal.wording.headword == "Cat" and shown.writer == "wren"
    expect shown.reading.proposal.wording.definition == "a small animal"
  })
}

test "a writer is told why a word can't be proposed" {
  play(() => {
    Team { wren, eve, .. } = gather()
    team.propose(eve, "cat", "a small animal")
    expect team.propose(wren, "Cat", "a") fails e and e.message == "eve has already proposed “cat”."
    expect team.propose(wren, "Big", "a") fails e and e.message.contains("is a basic word")
    expect team.propose(wren, "ice cream", "a") fails e and e.message.contains("a single word")
    expect team.propose(wren, "dog", "…") fails e and e.field == "definition"
    no_example = Typed { ..wording("dog", "a"), example: "\u{1}?" }
    expect wren.send(Server.proposals.propose(no_example)) fails e and e.field == "example"
  })
}

test "a definition or an example has up to 300 characters" with test_tabs {
  (label, other) = each(("Definition", "Example"), ("Example", "Definition"))
  play(() => {
    wren = gather().wren
    (tab, longest) = (wren.open_tab("/propose/cat"), "é".repeat(300))
    tab.type(other, "animal")
    tab.type(label, "{longest}é")
    tab.click("Send to the editors")
    expect tab.has_text(css(".field-error"), "{label.lower_ascii()} of up to 300 characters.")
    expect tab.attribute(label, "aria-invalid") == "true"
    expect wren.send(Server.proposals.open("cat")) is none

    tab.type(label, longest)
    tab.click("Send to the editors")
    saved = details(wren, "cat").typed
    expect longest == if label == "Definition" { saved.definition[..] } else { saved.example[..] }
  })
}

test "only its writer rewords a proposal, and not from a stale screen or into another word" {
  play(() => {
    Team { wren, chief, .. } = gather()
    team.propose(wren, "cat", "animal")
    expect details(wren, "cat").may_reword and not details(chief, "cat").may_reword
    expect team.reword(chief, "cat", "a big animal") fails e and e.kind is :forbidden

    first = wording("cat", "animal")
    expect wren.send(
      Server.proposals.reword("cat", Edit.of(first, wording("dog", "animal")))
    ) fails e and e.field == "headword"
    team.reword(wren, "cat", "a small animal")
    expect wren.send(Server.proposals.reword("cat", Edit.of(first, wording("cat", "big")))) fails e
      and e.code == "changed_elsewhere"
    expect details(wren, "cat").reading.proposal.wording.definition == "a small animal"
  })
}

test "a proposal is discarded by its writer or an editor, as they last saw it" {
  play(() => {
    Team { wren, eve, chief } = gather()
    team.propose(eve, "dog", "animal")
    team.propose(wren, "cat", "animal")
    dog = version_now(wren, "dog")
    expect not details(wren, "dog").may_discard and details(chief, "dog").may_discard
    expect wren.send(Server.proposals.discard(dog)) fails e and e.kind is :forbidden
    team.reword(eve, "dog", "a big animal")
    expect chief.send(Server.proposals.discard(dog)) fails e and e.code == "changed_elsewhere"

    chief.send(Server.proposals.discard(version_now(chief, "dog")))
    wren.send(Server.proposals.discard(version_now(wren, "cat")))
    for word in ["cat", "dog"] { expect wren.send(Server.proposals.open(word)) is none }
  })
}

test "a reader or a visitor can't see or make a proposal" {
  play(() => {
    team.propose(gather().wren, "cat", "animal")
    reader = joined("rae")
    expect details(reader, "cat") fails e and e.kind is :forbidden
    expect team.propose(reader, "dog", "animal") fails e and e.kind is :forbidden
    expect details(anonymous(), "cat") fails e and e.kind is :signed_out
  })
}

// ## Through the page

test "an entry is proposed, returned, edited and accepted" with test_tabs {
  play(() => {
    crew = gather()
    wren = crew.wren.open_tab("/workshop/cat")
    wren.click("Propose an entry")
    wren.type("Definition", "animal")
    wren.type("Example", "My cat sleeps.")
    wren.click("Send to the editors")
    expect wren.address() == "/workshop/cat" and wren.texts(css(".badge")) == ["Ready"]
    expect not wren.is_visible("Accept")

    eve = crew.eve.open_tab("/workshop/cat")
    expect eve.screen().contains("A new entry by wren") and not eve.is_visible("Edit")
    eve.click("Return")
    eve.type("What should change?", "What size?")
    eve.click("Return it")
    expect eve.texts(css(".badge")) == ["Returned"] and not eve.is_visible("Accept")

    wait(2s)
    expect wren.is_visible("Returned with this note: “What size?”")
    wren.click("Edit")
    wren.type("Definition", "a small animal")
    wren.click("Send to the editors")

    wait(2s)
    eve.reload()
    eve.click("Accept")
    expect eve.screen().contains("“cat” is published.")
    eve.click("Read its entry")
    expect eve.texts(css(".full-entry p")) == ["a small animal", "My cat sleeps."]
  })
}

test "an edit that's canceled changes nothing, and isn't there the next time" with test_tabs {
  play(() => {
    wren = gather().wren
    team.propose(wren, "cat", "a small animal")
    tab = wren.open_tab("/workshop/cat")
    tab.click("Edit")
    tab.type("Definition", "a big animal")
    tab.click("Cancel")
    expect tab.texts(css(".marked")) == ["a small animal"]
    tab.click("Edit")
    expect tab.value("Definition") == "a small animal"
    expect tab.texts(css(".deed")) == ["wren proposed"]
  })
}

test "a word is proposed once, whatever the network does" with test_tabs {
  play(() => {
    tab = gather().wren.open_tab("/propose/o'clock")
    tab.type("Definition", "of a clock")
    tab.type("Example", "It's six o'clock.")
    tab.set_network(each(:lost_request(1), :lost_reply(1), :repeat(5s)))
    tab.click("Send to the editors")
    wait(45s)
    expect tab.texts(css("h1")) == ["o'clock"] and not tab.screen().contains("already proposed")
  })
}

test "a revision shows what it changes, and can't be accepted until it's ready" with test_tabs {
  play(() => {
    crew = gather()
    crew.publish("cat", "a small animal")
    team.propose(crew.chief, "cat", "a tiny animal")
    tab = crew.eve.open_tab("/workshop/cat")
    expect tab.has_text(css(".changes del"), "small") and tab.has_text(css(".changes ins"), "tiny")
    expect tab.texts(css(".changes dt")) == ["Definition"]
    expect not tab.screen().contains("paragraph")
    expect tab.texts(css(".badge")) == ["Unknown words"] and tab.is_disabled("Accept")
    expect crew.chief.open_tab("/workshop/cat").screen().contains("This is your own entry")

    tab.click("Discard")
    tab.click("Discard it")
    expect tab.is_visible("This word is in the dictionary.")
  })
}
