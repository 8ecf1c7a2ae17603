import test_tabs { css }
import server/scenarios { TestClient, becomes_true, wait }
import ./account { joined, signed_in }
import ./main { play }
import ./proposals
import ./team { Team, gather, propose }

with scenarios, test_tabs

fn busy_team() -> Team {
  crew = gather()
  crew.publish("cat", "a small animal")
  crew.publish("kitten", "a young cat")
  propose(crew.wren, "cat", "a big kitten")
  propose(crew.wren, "lion", "a big cat")
  propose(crew.eve, "tiny", "very small")
  propose(crew.wren, "cub", "a young lion")
  propose(crew.wren, "hot", "not cold")
  propose(crew.eve, "cold", "not hot")
  propose(crew.wren, "icy", "very cold, wild")
  propose(crew.wren, "fox", "a tiny red wild wild animal")
  propose(crew.wren, "dog", "animal")
  crew.eve.send(Server.proposals.send_back(team.version_now(crew.eve, "dog"), "Say more."))
  crew
}

test "each proposal is listed with where it stands, the ready ones first" {
  play(() => {
    tab = busy_team().eve.open_tab("/")
    tab.click("Workshop")
    expect tab.texts(css("td .headword"))
      == ["lion", "tiny", "cub", "fox", "cat", "cold", "hot", "icy", "dog"]
    expect tab.texts(css("td .badge")).join(", ")
      == "Ready, Ready, Pending words, Unknown words, Circular, Circular, Circular, Circular, Returned"
    expect tab.texts(css("td.wide-only")).join(" ") == "wren eve wren wren wren eve wren wren wren"
    expect tab.texts(css("td small")) == ["revision"]
    expect tab.texts(css(".stats dt")).join(", ")
      == "Ready, Proposals with pending words, Proposals with unknown words, Circular, Drops a needed form, Returned"
    expect tab.texts(css(".stats dd")) == ["2", "1", "1", "4", "0", "1"]
    expect tab.texts(css("td .mark-pending")) == ["lion", "tiny", "hot", "cold", "cold"]
    expect tab.texts(css(".wanted h3")) == ["wild", "red"]
    expect tab.texts(css(".wanted small")) == ["for fox, icy", "for fox"]
    tab.click("Define wild")
    expect tab.value("Word") == "wild"
  })
}

test "an editor's pile leaves out their own, and follows what others accept" {
  play(() => {
    crew = busy_team()
    tab = crew.eve.open_tab("/workshop")
    tab.click("Yours (2)")
    expect tab.texts(css("td .headword")) == ["tiny", "cold"]
    tab.click("For you to review (1)")
    expect tab.texts(css("td .headword")) == ["lion"]
    team.accept(crew.chief, "lion")
    expect becomes_true(5s, () => tab.texts(css("td .headword")) == ["cub"])
    expect crew.wren.open_tab("/workshop").texts(css("[role=tab]")) == ["All (8)", "Yours (6)"]
  })
}

test "a new workshop says what to do first, and a reader is kept out" {
  play(() => {
    chief = signed_in("chief").open_tab("/workshop")
    expect chief.is_visible("There are no open proposals.")
    expect chief.screen().contains("Nothing can be accepted until")
    reader = joined("rae")
    expect not reader.open_tab("/").is_visible("Workshop")
    expect reader.send(Server.workshop.overview()) fails e and e.kind is :forbidden
  })
}

test "the chief editor makes a wanted word basic, which readies its proposal" {
  play(() => {
    crew = gather()
    propose(crew.wren, "fox", "a wild animal")
    expect not crew.eve.open_tab("/workshop").is_visible("Make wild basic")
    tab = crew.chief.open_tab("/workshop")
    tab.click("Make wild basic")
    tab.click("Make it basic")
    expect tab.texts(css("td .badge")) == ["Ready"] and not tab.is_visible("Wanted words")
  })
}

test "twelve wanted words are shown, the most wanted first and the rest in alphabetical order" {
  play(() => {
    wren = gather().wren
    propose(wren, "ant", "m l k j i h g f e d c b z")
    propose(wren, "bee", "z")
    expect wren.open_tab("/workshop").texts(css(".wanted h3")).join(" ")
      == "z b c d e f g h i j k l"
  })
}

test "a search narrows the list, and leaves the counts above it alone" {
  play(() => {
    Team { wren, eve, .. } = gather()
    propose(wren, "cat", "a small animal")
    propose(wren, "fox", "a wild animal")
    propose(wren, "huge", "very big")
    tab = eve.open_tab("/workshop")
    tab.type("Search proposals", "animal")
    wait(1s)
    expect tab.texts(css("td .headword")) == ["cat", "fox"]
    expect tab.texts(css(".stats dt"))[..3]
      == ["Ready", "Proposals with pending words", "Proposals with unknown words"]
    expect tab.texts(css(".stats dd")) == ["2", "0", "1", "0", "0", "0"]
  })
}

test "the filter offers “Changes nothing” even while the counts leave it out" {
  play(() => {
    tab = busy_team().eve.open_tab("/workshop")
    expect not tab.texts(css(".stats dt")).has("Changes nothing")
    tab.click("Filter by Status")
    expect tab.texts(css("[popover] label")) == [
      "Ready 2", "Proposals with pending words 1", "Proposals with unknown words 1", "Circular 4",
      "Drops a needed form 0", "Changes nothing 0", "Returned 1",
    ]
  })
}

fn expect_dog_marked(viewer: TestClient, label: Str) {
  tab = viewer.open_tab("/workshop")
  expect tab.texts(css("tr:has(a[href='/workshop/dog']) .badge")) == [label]
  tab.visit("/workshop/dog")
  expect tab.texts(css(".badge")) == [label]
}

test "the list and a proposal's screen both mark it with its worst problem" {
  play(() => {
    crew = gather()
    Team { wren, eve, .. } = crew
    crew.publish("dog", "a big animal", "dogs")
    crew.publish("puppy", "young dogs")
    propose(wren, "cat", "a small animal")

    propose(wren, "dog", "a wild puppy cat")
    expect_dog_marked(eve, "Drops a needed form")
    team.set_forms(wren, "dog", "dogs")
    expect_dog_marked(eve, "Circular")
    team.reword(wren, "dog", "a wild cat")
    expect_dog_marked(eve, "Unknown words")
    team.reword(wren, "dog", "a cat")
    expect_dog_marked(eve, "Pending words")
    eve.send(Server.proposals.send_back(team.version_now(eve, "dog"), "No."))
    expect_dog_marked(eve, "Returned")
  })
}
