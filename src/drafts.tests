// A proposal that has been typed but not sent belongs to its own word's form.
import test_tabs { css }
import server/scenarios
import ./main { play }
import ./team { gather }

with scenarios, test_tabs

test "a missing word's form shows nothing of the draft that led to it" {
  play(() => {
    tab = gather().wren.open_tab("/propose?word=kid")
    tab.type("Definition", "a young goat")
    tab.click(css(".findings a"))
    tab.click("Propose an entry")
    expect not tab.screen().contains("a young goat") and not tab.is_visible("Discard")
    tab.type("Definition", "a small animal")
    tab.type("Example", "The goat ate.")
    tab.click("Send to the editors")

    for _ in 0..3 { tab.back() }
    expect tab.value("Word") == "kid" and tab.value("Definition") == "a young goat"
    expect tab.texts(css(".marked .mark-pending")) == ["goat"]
  })
}
