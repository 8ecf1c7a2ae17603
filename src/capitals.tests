// The capitals that a basic word is published with.
import test_tabs { css, open_tab }
import server/scenarios
import ./main { play }
import ./team { accept, gather, propose }

with scenarios, test_tabs

test "a wanted word is shown and made basic as it's written, unless its capitals are corrected" {
  play(() => {
    crew = gather()
    propose(crew.wren, "Tuesday", "not Monday")
    propose(crew.wren, "elephant", "Large animal")
    tab = crew.chief.open_tab("/workshop")
    expect tab.texts(css(".wanted h3")) == ["Large", "Monday"]
    tab.click("Define Monday")
    expect tab.value("Word") == "Monday"

    tab.back()
    tab.click("Make Monday basic")
    tab.click("Make it basic")
    tab.click("Make Large basic")
    tab.type("Word", "large")
    tab.click("Make it basic")
    accept(crew.eve, "Tuesday")
    expect open_tab("/basic").texts(css("dd a"))[3..5] == ["large", "Monday"]
    expect open_tab("/words/tuesday").texts(css(".ground a")) == ["Monday", "not"]
  })
}
