// A word's forms, from the proposal that lists them to the dictionary that shows them.
import test_tabs { css }
import server/scenarios { wait }
import ./account { signed_in }
import ./main { play }
import ./people { invited }
import ./proposals
import ./team { Team, accept, details, propose, read_now, set_forms }
import ./vocabulary

with scenarios, test_tabs

fn gather() -> Team {
  chief = signed_in("chief")
  _ = chief.send(Server.vocabulary.add("a, animal, big, of, one, small, the, young"))
  Team { chief, eve: invited("eve", :editor).0, wren: invited("wren", :writer).0 }
}

fn numbered(stem: Str, count: Size) -> Text {
  List.filled_by(count, number => Text("{stem}{number}")).join(", ")
}

// ## Listing

test "a writer types forms, and a repeat or the headword is dropped" {
  play(() => {
    tab = gather().wren.open_tab("/propose?word=dog")
    tab.type("Forms", "dogs, dog's, Dogs, dog")
    tab.type("Definition", "a big animal")
    tab.type("Example", "My dog barks.")
    tab.click("Send to the editors")
    expect tab.texts(css(".full-entry .forms")) == ["Forms: dogs, dog's"]

    tab.click("Edit")
    expect tab.value("Forms") == "dogs, dog's"
    tab.type("Forms", "big dogs")
    tab.click("Send to the editors")
    expect tab.has_text(css(".field-error"), "“big dogs” isn't a single word.")
    tab.type("Forms", "")
    tab.click("Send to the editors")
    expect tab.is_visible("Edit") and tab.count(css(".full-entry .forms")) == 0
  })
}

test "a word has up to 12 different forms, each of one word" {
  play(() => {
    wren = gather().wren
    expect propose(wren, "hound", "animal", "big dogs") fails e and e.field == "forms"
    expect propose(wren, "hound", "animal", numbered("h", 13)) fails e
      and e.message == "A word can have up to 12 forms, and “hound” would have 13."
    propose(wren, "hound", "animal", "{numbered("h", 12)}, H0, hound")
    expect details(wren, "hound").typed.forms == numbered("h", 12)
  })
}

test "a revision starts from the published forms, and may change only them" {
  play(() => {
    crew = gather()
    crew.publish("dog", "a big animal", "dogs, dog's")
    expect propose(crew.wren, "dog", "a big animal", "dogs,dog's") fails e
      and e.message.contains("nothing to review")
    tab = crew.wren.open_tab("/propose?word=dog")
    expect tab.value("Forms") == "dogs, dog's"
    tab.type("Forms", "dogs, doggy")
    tab.click("Send to the editors")
    expect tab.texts(css(".changes dt")) == ["Forms"]
    expect tab.has_text(css(".changes del"), "dog's") and tab.has_text(css(".changes ins"), "doggy")
    accept(crew.eve, "dog")
  })
}

test "forms aren't accepted that changed after they were read, and the history has both lists" {
  play(() => {
    Team { wren, eve, .. } = gather()
    propose(wren, "mouse", "a small animal", "mice")
    (tab, seen) = (eve.open_tab("/workshop/mouse"), read_now(eve, "mouse"))
    set_forms(wren, "mouse", "mice, rats")
    expect eve.send(Server.proposals.accept(seen)) fails e and e.code == "changed_elsewhere"
    wait(5s)
    expect tab.is_visible("Read it again") and not tab.is_visible("Accept")
    expect tab.texts(css(".history .forms")) == ["Forms: mice, rats", "Forms: mice"]
    tab.click("Read it again")
    expect tab.texts(css(".full-entry .forms")) == ["Forms: mice, rats"]
  })
}
