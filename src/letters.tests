// A headword, a form or a basic word needs a letter or a digit.
import test_tabs { css, open_tab }
import server/scenarios
import ../share/faults { Faults }
import ./checking
import ./main { play }
import ./proposals { Typed }
import ./team { Team, details, gather, propose }
import ./vocabulary

with scenarios, test_tabs

const accent = "\u{301}"

test "a lone accent is refused as a headword or a form, and passed over in a paste" {
  play(() => {
    crew = gather()
    expect propose(crew.wren, accent, "animal") fails e and e.field == "headword"
    expect propose(crew.wren, "cat", "animal", accent) fails e and e.field == "forms"
    expect crew.chief.send(Server.vocabulary.add("{accent} red")).added == 1
    expect open_tab("/basic").texts(css("dd a")).join(" ")
      == "a animal big not of red small very young"
    crew.publish("cafe{accent}", "very small")
  })
}

test "a lone accent in a definition is an unknown word, and a definition with no word isn't ready" {
  play(() => {
    wren = gather().wren
    propose(wren, "dog", "a big {accent}")
    dog = details(wren, "dog")
    expect dog.check.unknown == [accent] and dog.standing is :unknown_words
    expect wren.send(Server.checking.preview("cat", "", "...", "")).check.faults
      == Faults { has_no_words: true }
  })
}

test "wherever a word is typed, a lone accent fares just as “?” does" {
  play(() => {
    Team { wren, chief, .. } = gather()
    bare = each("?", accent, "{accent}-{accent}", "\u{20e3}", "\u{93e}")
    expect propose(wren, bare, "animal") fails e and e.message.starts_with("Enter a single word.")
    expect propose(wren, "cat", "animal", "cats, {bare}") fails e
      and e.message.contains("isn't a single word")
    expect wren.send(Server.proposals.propose(Typed {
      ..team.wording("cat", "a"),
      example: bare,
    })) fails e and e.field == "example"

    for (list, reason) in [
      ("{bare}", "at least one word"),
      ("{bare} = reds", "one word before"),
      ("red = {bare}", "isn't a single word"),
    ] {
      expect chief.send(Server.vocabulary.add(list)) fails e and e.message.contains(reason)
    }

    expect chief.send(Server.vocabulary.make_basic(bare, bare)) fails e and e.field == "headword"
    expect chief.send(Server.vocabulary.add("red, {bare.repeat(50)}\n{bare}")).added == 1
  })
}
