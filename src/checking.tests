import test_tabs { BrowserTab, css, open_tab }
import server/scenarios
import ./account { joined }
import ./main { play }
import ./team { Team, gather }
import ./vocabulary

with scenarios, test_tabs

fn typing(crew: Team, headword: Str, definition: Str) -> BrowserTab {
  tab = crew.wren.open_tab("/propose/{headword}")
  tab.type("Definition", definition)
  tab
}

test "each word is marked as it's typed, by its exact spelling" {
  play(() => {
    crew = gather()
    crew.publish("cat", "a small animal")
    team.propose(crew.eve, "cat", "a tiny animal")
    team.propose(crew.eve, "tiny", "very small")
    tab = typing(crew, "kitten", "A tiny cat, of cats (cats!)")
    expect tab.texts(css(".marked")) == ["A tiny cat, of cats (cats!)"]
    expect tab.texts(css(".marked .mark-basic")) == ["A", "of"]
    expect tab.texts(css(".marked .mark-accepted")) == ["cat"]
    expect tab.texts(css(".marked .mark-pending")) == ["tiny"]
    expect tab.texts(css(".marked .mark-unknown")) == ["cats", "cats"]
    expect tab.has_text(css(".findings"), "Unknown: cats.")
      and tab.has_text(css(".findings"), "Pending: tiny.")

    tab.type("Definition", "a young cat")
    expect tab.texts(css(".findings li")) == ["Every word leads back to the basic vocabulary."]
  })
}

test "a word in fancy letters is unknown, and keeps its definition from being accepted" {
  play(() => {
    crew = gather()
    tab = typing(crew, "hound", "a ⓑⓘⓖ 🅳🅾🅶")
    expect tab.texts(css(".marked .mark-unknown")) == ["ⓑⓘⓖ", "🅳🅾🅶"]
    expect crew.publish("hound", "a ⓑⓘⓖ 🅳🅾🅶") fails e and e.message.ends_with(": ⓑⓘⓖ, 🅳🅾🅶.")
    expect team.details(crew.eve, "hound").standing is :unknown_words
  })
}

test "an unknown word can't pass as two basic ones, with a placeholder that takes no room" {
  play(() => {
    crew = gather()
    _ = crew.chief.send(Server.vocabulary.add("car pet"))
    expect crew.publish("rug", "a small car\u{fffc}pet") fails e
      and e.message.ends_with(": carpet.")
  })
}

test "circles are spelled out before anything is saved" {
  play(() => {
    crew = gather()
    team.propose(crew.eve, "happy", "very glad")
    team.propose(crew.eve, "hot", "not cold")
    team.propose(crew.eve, "cold", "not hot")
    tab = typing(crew, "glad", "happy, hot, glad")
    expect tab.texts(css(".circle"))
      == ["glad → happy → glad", "glad → hot → cold → hot", "glad → glad"]
    expect tab.texts(css(".marked .mark-pending")) == ["happy", "hot", "glad"]
    expect tab.has_text(css(".findings"), "Pending: happy, hot.")
  })
}

test "a revision starts from the published wording, and shows a circle through accepted entries" {
  play(() => {
    crew = gather()
    crew.publish("cat", "a small animal")
    crew.publish("kitten", "a young cat")
    tab = typing(crew, "cat", "a big kitten")
    expect tab.is_visible("Propose a revision") and tab.value("Example") == "Look at the cat."
    expect tab.texts(css(".circle")) == ["cat → kitten → cat"]
    expect tab.screen().contains("stays published until your revision is accepted")
  })
}

test "a writer is warned of a word that's taken, and of an example that lacks it" {
  play(() => {
    tab = typing(gather(), "big", "not small")
    expect tab.is_visible("“big” is a basic word, so it needs no entry.")
    tab.type("Example", "It's bigger.")
    expect tab.is_visible("The example doesn't have the word itself yet.")
    tab.type("Example", "Big dogs bark.")
    expect not tab.is_visible("The example doesn't have the word itself yet.")
  })
}

test "a refusal is shown, and what was typed stays" {
  play(() => {
    tab = typing(gather(), "cat", "a small animal")
    tab.type("Word", "tom cat")
    tab.type("Example", "Look!")
    tab.click("Send to the editors")
    expect tab.has_text(css(".field-error"), "Enter a single word.")
    expect tab.value("Definition") == "a small animal"
  })
}

test "a reader can't use the form, and a visitor is asked to sign in" {
  play(() => {
    expect joined("rae").open_tab("/propose").screen().contains("only for the team")
    expect open_tab("/propose").is_visible("Sign in")
  })
}
