import test_tabs { css }
import server/scenarios { becomes_true }
import ./account { joined, signed_in }
import ./main { play }
import ./proposals
import ./team { Team, gather, propose }

with scenarios, test_tabs

fn busy_team() -> Team {
  crew = gather()
  crew.publish("cat", "a small animal")
  crew.publish("kitten", "a young cat")
  propose(crew.wren, "cat", "a big kitten")
  propose(crew.wren, "lion", "a big cat")
  propose(crew.eve, "tiny", "very small")
  propose(crew.wren, "cub", "a young lion")
  propose(crew.wren, "hot", "not cold")
  propose(crew.eve, "cold", "not hot")
  propose(crew.wren, "icy", "very cold, wild")
  propose(crew.wren, "fox", "a tiny red wild wild animal")
  propose(crew.wren, "dog", "animal")
  crew.eve.send(Server.proposals.send_back(team.read_now(crew.eve, "dog"), "Say more."))
  crew
}

test "each proposal is listed with where it stands, the ready ones first" {
  play(() => {
    tab = busy_team().eve.open_tab("/")
    tab.click("Workshop")
    expect tab.texts(css("td .headword"))
      == ["lion", "tiny", "cub", "fox", "cat", "cold", "hot", "icy", "dog"]
    expect tab.texts(css("td .badge")).join(", ")
      == "Ready, Ready, Pending words, Unknown words, Circular, Circular, Circular, Circular, Returned"
    expect tab.texts(css("td.wide-only")).join(" ") == "wren eve wren wren wren eve wren wren wren"
    expect tab.texts(css("td small")) == ["revision"]
    expect tab.texts(css(".stats dt")).join(", ")
      == "Ready, Proposals with pending words, Proposals with unknown words, Circular, Drops a needed form, Returned"
    expect tab.texts(css(".stats dd")) == ["2", "1", "1", "4", "0", "1"]
    expect tab.texts(css("td .mark-pending")) == ["lion", "tiny", "hot", "cold", "cold"]
    expect tab.texts(css(".wanted h3")) == ["wild", "red"]
    expect tab.texts(css(".wanted small")) == ["for fox, icy", "for fox"]
    tab.click("Define wild")
    expect tab.value("Word") == "wild"
  })
}

test "an editor's pile leaves out their own, and follows what others accept" {
  play(() => {
    crew = busy_team()
    tab = crew.eve.open_tab("/workshop")
    tab.click("Yours (2)")
    expect tab.texts(css("td .headword")) == ["tiny", "cold"]
    tab.click("For you to review (1)")
    expect tab.texts(css("td .headword")) == ["lion"]
    team.accept(crew.chief, "lion")
    expect becomes_true(5s, () => tab.texts(css("td .headword")) == ["cub"])
    expect crew.wren.open_tab("/workshop").texts(css("[role=tab]")) == ["All (8)", "Yours (6)"]
  })
}

test "a new workshop says what to do first, and a reader is kept out" {
  play(() => {
    chief = signed_in("chief").open_tab("/workshop")
    expect chief.is_visible("There are no open proposals.")
    expect chief.screen().contains("Nothing can be accepted until")
    reader = joined("rae")
    expect not reader.open_tab("/").is_visible("Workshop")
    expect reader.send(Server.workshop.overview()) fails e and e.kind is :forbidden
  })
}

test "the chief editor makes a wanted word basic, which readies its proposal" {
  play(() => {
    crew = gather()
    propose(crew.wren, "fox", "a wild animal")
    expect not crew.eve.open_tab("/workshop").is_visible("Make wild basic")
    tab = crew.chief.open_tab("/workshop")
    tab.click("Make wild basic")
    tab.click("Make it basic")
    expect tab.texts(css("td .badge")) == ["Ready"] and not tab.is_visible("Wanted words")
  })
}
