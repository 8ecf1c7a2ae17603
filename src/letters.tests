// A headword, a form or a basic word needs a letter or a digit.
import test_tabs { css, open_tab }
import server/scenarios
import ./checking
import ./main { play }
import ./team { details, gather, propose }
import ./vocabulary

with scenarios, test_tabs

const accent = "\u{301}"

test "a lone accent is refused as a headword or a form, and passed over in a paste" {
  play(() => {
    crew = gather()
    expect propose(crew.wren, accent, "animal") fails e and e.field == "headword"
    expect propose(crew.wren, "cat", "animal", accent) fails e and e.field == "forms"
    expect crew.chief.send(Server.vocabulary.add("{accent} red")).added == 1
    expect open_tab("/basic").texts(css("dd a")).join(" ")
      == "a animal big not of red small very young"
    crew.publish("cafe{accent}", "very small")
  })
}

test "a lone accent in a definition is an unknown word, and a definition with no word isn't ready" {
  play(() => {
    wren = gather().wren
    propose(wren, "dog", "a big {accent}")
    check = details(wren, "dog").check
    expect check.unknown == [accent] and check.standing is :unknown_words
    expect wren.send(Server.checking.preview("cat", "", "...", "")).check.standing is not :ready
  })
}
