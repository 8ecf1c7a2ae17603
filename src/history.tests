import test_tabs { css, open_tab }
import server/scenarios
import ./account { joined }
import ./main { play }
import ./team { gather }

with scenarios, test_tabs

test "a word's history has its own wordings, comments and decisions, newest first" {
  play(() => {
    crew = gather()
    team.propose(crew.wren, "cat", "animal")
    team.propose(crew.wren, "cats", "animal")
    team.reword(crew.wren, "cat", "a small animal")
    tab = crew.eve.open_tab("/workshop/Cat")
    tab.type("Your comment", "That's better.")
    tab.click("Comment")
    tab.click("Accept")
    expect tab.texts(css(".deed"))
      == ["eve accepted it", "eve commented", "wren sent it again as", "wren proposed"]
    expect tab.texts(css("blockquote"))
      == ["That's better.", "a small animal Look at the cat.", "animal Look at the cat."]
  })
}

test "only the team reads or adds to a history, and only for a word that has one" {
  play(() => {
    (crew, reader) = (gather(), joined("rae"))
    crew.publish("cat", "animal")
    expect reader.send(Server.history.of_word("cat")) fails e and e.kind is :forbidden
    expect reader.send(Server.history.comment("cat", "Hi.")) fails e and e.kind is :forbidden
    expect crew.wren.send(Server.history.comment("dog", "Hi.")) fails e and e.kind is :not_found
  })
}

test "a comment has up to 1,000 characters" {
  play(() => {
    wren = gather().wren
    team.propose(wren, "cat", "animal")
    (tab, longest) = (wren.open_tab("/workshop/cat"), "é".repeat(1_000))
    tab.type("Your comment", "{longest}é")
    tab.click("Comment")
    expect tab.has_text(css(".field-error"), "up to 1,000 characters.")
    expect tab.texts(css(".deed")) == ["wren proposed"]

    tab.type("Your comment", longest)
    tab.click("Comment")
    expect tab.texts(css("blockquote")) == [longest, "animal Look at the cat."]
  })
}

test "a writer's new name is shown in their earlier credits and lines of history" {
  play(() => {
    crew = gather()
    crew.publish("dog", "a big animal")
    tab = crew.wren.open_tab("/account")
    tab.type("Your name, as readers see it", "Wren Lee")
    tab.click("Change name")
    expect open_tab("/words/dog").has_text(css(".credits"), "Written by Wren Lee. Accepted by eve")
    expect crew.eve.open_tab("/workshop/dog").texts(css(".deed"))
      == ["eve accepted it", "Wren Lee proposed"]
  })
}
