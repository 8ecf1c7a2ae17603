// The capitals that a basic word is published with.
import calls { Edit }
import tasks
import test_tabs { BrowserTab, css, open_tab }
import unicode
import server/scenarios { anonymous, kill, start }
import ./history
import ./main { play }
import ./rows { Headword }
import ./spelling
import ./team { accept, gather, propose }
import ./vocabulary
import ./words

with scenarios, test_tabs

test "a wanted word is shown and made basic as it's written, unless its capitals are corrected" {
  play(() => {
    crew = gather()
    propose(crew.wren, "Tuesday", "not Monday")
    propose(crew.wren, "elephant", "Large animal")
    tab = crew.chief.open_tab("/workshop")
    expect tab.texts(css(".wanted h3")) == ["Large", "Monday"]
    tab.click("Define Monday")
    expect tab.value("Word") == "Monday"

    tab.back()
    tab.click("Make Monday basic")
    tab.click("Make it basic")
    tab.click("Make Large basic")
    tab.type("Word", "large")
    tab.click("Make it basic")
    accept(crew.eve, "Tuesday")
    expect open_tab("/basic").texts(css("dd a"))[3..5] == ["large", "Monday"]
    expect open_tab("/words/tuesday").texts(css(".ground a")) == ["Monday", "not"]
  })
}

test "the dialog refuses a change of spelling, and one that's canceled lists nothing" {
  play(() => {
    crew = gather()
    propose(crew.wren, "Tuesday", "not Monday")
    tab = crew.chief.open_tab("/workshop")
    tab.click("Make Monday basic")
    for (typed, reason) in [
      ("Mondy", "Only its capitals"),
      ("Mónday", "Only its capitals"),
      ("Monday.", "a single word"),
      ("Monday = Mondays", "a single word"),
    ] {
      tab.type("Word", typed)
      tab.click("Make it basic")
      expect tab.has_text(css("dialog .field-error"), reason)
    }

    tab.click("Cancel")
    expect tab.count(css("dialog")) == 0 and tab.texts(css(".wanted h3")) == ["Monday"]
    expect open_tab("/basic").count(css("dd a")) == 8
  })
}

test "only the chief editor makes a word basic, and not one that has been listed or proposed since" {
  play(() => {
    crew = gather()
    propose(crew.wren, "cat", "animal")
    expect crew.eve.send(Server.vocabulary.make_basic("fox", "fox")) fails e
      and e.kind is :forbidden
    crew.chief.send(Server.vocabulary.make_basic("big", "Big"))
    crew.chief.send(Server.vocabulary.make_basic("cat", "Cat"))
    expect open_tab("/basic").texts(css("dd a"))[..4] == ["a", "animal", "big", "not"]
  })
}

test "only the chief editor corrects a basic word's capitals, even while it's needed" {
  play(() => {
    crew = gather()
    _ = crew.chief.send(Server.vocabulary.add("english = englishes"))
    crew.publish("French", "not English")
    _ = crew.chief.send(Server.vocabulary.add("English"))
    tab = crew.chief.open_tab("/words/englishes")
    expect tab.texts(css("h1")) == ["english"]
    tab.type("Word", "English")
    tab.click("Correct its capitals")
    expect tab.texts(css("h1")) == ["English"]
    tab.type("Word", "Englsh")
    tab.click("Correct its capitals")
    expect tab.is_visible("Only its capitals can change, and not its spelling.")

    expect not crew.eve.open_tab("/words/english").is_visible("Correct its capitals")
    expect not crew.chief.open_tab("/words/french").is_visible("Correct its capitals")
    shouting = Server.vocabulary.correct_capitals("english", Edit.of("English", "ENGLISH"))
    expect crew.eve.send(shouting) fails e and e.kind is :forbidden

    kill()
    start([])
    visitor = open_tab("/words/english")
    expect visitor.texts(css("h1")) == ["English"] and visitor.is_visible("Forms: englishes")
    expect visitor.texts(css("aside li")) == ["French"]
    expect crew.eve.send(Server.history.of_word("english")).is_empty()
  })
}

test "of two corrections at once, just one is saved" {
  play(() => {
    (chief, typed) = (gather().chief, ["Big", "BIG"])
    simulate(only: [], () => {
      replies = tasks.map_index(2, who => {
        chief.post_call(
          Server.vocabulary.correct_capitals("big", Edit.of("big", Headword(typed[who])))
        )
      })

      expect replies.count(reply => reply.status() == 200) == 1
      expect replies.count(reply => reply.contains("changed_elsewhere")) == 1
      expect anonymous().send(Server.words.look_up("big"))?.headword
        == typed[if replies[0].status() == 200 { 0 } else { 1 }]
    })
  })
}

// Which letters of "élan" are capitals.
type Capitals = [Bool; 4]

fn elan(capitals: Capitals) -> Text {
  var word = ""
  for at, letter in ["é", "l", "a", "n"] {
    word.add(if capitals[at] { unicode.upper(letter) } else { letter })
  }

  word
}

// Each way that the word is written on the screen.
fn elans_on(tab: BrowserTab) -> List<Text> {
  shown = spelling.pieces(tab.texts(css("main")).join(" ")).map(piece => copy piece.text)
  shown.filter(text => unicode.lower(text) == "élan")
}

test "however a word becomes basic, learners read it just as someone wrote it" (
  first: Capitals,
  later: Capitals,
  is_pasted: Bool,
) {
  set_time_limit(120s)
  play(() => {
    (crew, written) = (gather(), elan(first))
    propose(crew.wren, "zest", "big {elan(later)}")
    propose(crew.wren, "dash", "{written}, very {elan(later)}")
    if is_pasted {
      _ = crew.chief.send(Server.vocabulary.add("{written} {elan(later)}"))
    } else {
      tab = crew.chief.open_tab("/workshop")
      tab.click(css(".wanted button"))
      tab.click("Make it basic")
    }

    _ = crew.chief.send(Server.vocabulary.add("{elan(later)} = flair"))
    crew.publish("verve", "flair")
    for address in ["/basic", "/words/élan", "/words/flair", "/words/verve", "/?search=flair"] {
      expect (address, elans_on(open_tab(address))) == (address, [written])
    }
  })
}
