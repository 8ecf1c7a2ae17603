import test_tabs { css, open_tab }
import server/scenarios
import ./main { play }
import ./team { Team, gather }

with scenarios, test_tabs

fn with_cats() -> Team {
  crew = gather()
  crew.publish("cat", "a small animal")
  crew.publish("tiny", "very small")
  crew.publish("kitten", "a young cat")
  crew.publish("runt", "a tiny kitten, a tiny cat")
  crew
}

test "an entry shows its way back to the basic words, and what it helps to define" {
  play(() => {
    team.propose(with_cats().wren, "lion", "a big cat")
    tab = open_tab("/words/Runt")
    expect tab.has_text(css(".credits"), "Written by wren. Accepted by eve on")
    expect tab.texts(css(".ladder h3"))
      == ["3 steps away", "2 steps away", "1 step away", "Basic words"]
    expect tab.texts(css(".ladder .headword")) == ["runt", "kitten", "cat", "tiny"]
    expect tab.texts(css(".ground a")) == ["a", "animal", "small", "very", "young"]
    expect tab.is_visible("No entry uses this word yet.")

    tab.click(css(".ground a", text: "small"))
    expect tab.screen().contains("This is a basic word.")
      and tab.texts(css("aside li")) == ["cat", "tiny"]
    tab.click("cat")
    expect tab.texts(css("aside li")) == ["kitten", "runt"]
  })
}

test "a revision moves the entries that depend on it further from the basic words, or nearer" {
  play(() => {
    crew = with_cats()
    team.propose(crew.chief, "cat", "a tiny animal")
    team.accept(crew.eve, "cat")
    expect open_tab("/words/cat")
      .has_text(css(".credits"), "Written by wren and revised by Chief editor.")
    expect open_tab("/words/runt").texts(css(".ladder h3"))[0] == "4 steps away"
    crew.publish("kitten", "a young animal")
    expect open_tab("/words/runt").texts(css(".ladder h3"))[0] == "3 steps away"
  })
}

test "to a visitor, a word that's only proposed isn't in the dictionary" {
  play(() => {
    team.propose(gather().wren, "cat", "a small animal")
    expect open_tab("/words/cat").screen().contains("This word isn't in the dictionary.")
  })
}
