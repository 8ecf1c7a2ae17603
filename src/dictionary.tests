import test_tabs { css, open_tab }
import server/scenarios
import ./main { play }
import ./team { gather }

with scenarios, test_tabs

test "an empty dictionary says so" {
  play(() => {
    expect open_tab("/").is_visible("Entries will appear here as the editors accept them.")
  })
}

test "a visitor browses just the accepted wording, in alphabetical order" {
  play(() => {
    crew = gather()
    crew.publish("kitten", "A young animal.")
    crew.publish("cat", "a big Kitten")
    crew.publish("Élan", "a big animal")
    team.propose(crew.wren, "dog", "a big animal")
    team.propose(crew.wren, "cat", "a small animal")

    tab = open_tab("/")
    expect tab.screen().contains("There are 3 entries so far.")
    expect tab.texts(css(".headword")) == ["cat", "Élan", "kitten"]
    expect tab.texts(css(".definition")) == ["a big Kitten", "a big animal", "A young animal."]
    expect tab.texts(css(".example b")) == ["cat", "Élan", "kitten"]
    expect tab.attribute(css(".definition a"), "href") == "/words/kitten"
    expect tab.texts(css(".alphabet button")) == ["All", "C", "E", "K"]
    tab.click("E")
    expect tab.texts(css(".headword")) == ["Élan"]
    tab.type("Look up a word", "kit")
    expect tab.texts(css(".headword")) == ["kitten"]
  })
}

test "a search puts the words that begin with it first, and explains a basic word" {
  play(() => {
    crew = gather()
    for word in ["bobcat", "cattle", "cat", "dog"] { crew.publish(word, "animal") }
    tab = open_tab("/")
    tab.type("Look up a word", " CAT")
    expect tab.texts(css(".headword")) == ["cat", "cattle", "bobcat"]
    tab.type("Look up a word", "big")
    expect tab.is_visible("“big” is a basic word, so it has no entry.")
    tab.type("Look up a word", "fox")
    expect tab.is_visible("No entry matches that. Try just the first few letters.")
  })
}

test "the second page starts where the first one ends" {
  play(() => {
    crew = gather()
    for number in 1..=31 { crew.publish("w{number}", "animal") }
    tab = open_tab("/")
    expect tab.texts(css(".headword")).last() == "w30"
    tab.click("Next page")
    expect tab.texts(css(".headword")) == ["w31"]
    expect crew.wren.send(Server.dictionary.browse("", "", Int.max_value())).page == 2
  })
}

test "a search ignores accents though a definition doesn't, and a number is listed under “#”" {
  play(() => {
    crew = gather()
    for word in ["café", "cat", "12"] { crew.publish(word, "very small") }
    tab = open_tab("/")
    tab.type("Look up a word", "cafe")
    expect tab.texts(css(".headword")) == ["café"]
    expect tab.texts(css(".alphabet button")) == ["All", "#", "C"]
    tab.click("#")
    expect tab.texts(css(".headword")) == ["12"]

    team.propose(crew.wren, "bar", "a small cafe")
    expect crew.wren.open_tab("/workshop/bar").texts(css(".marked .mark-unknown")) == ["cafe"]
  })
}
