import tasks
import test_tabs { css, open_tab }
import server/scenarios { anonymous }
import ./account { signed_in }
import ./main { play }
import ./people { invited }
import ./roles { Role }
import ./team
import ./proposals
import ./words

with scenarios

test "a visitor is told that there are no basic words yet" with test_tabs {
  play(() => {
    expect open_tab("/basic").is_visible("The chief editor hasn't listed any basic words yet.")
  })
}

test "the chief editor pastes a list, and a visitor reads and searches it" with test_tabs {
  play(() => {
    chief = signed_in("chief").open_tab("/basic")
    chief.type("Words to add", "the, I\nan;  a THE")
    chief.click("Add words")
    expect chief.is_visible("Added 4 words.")
    chief.type("Words to add", "A tree i")
    chief.click("Add words")
    expect chief.is_visible("Added 1 word. 2 were basic already.")

    visitor = open_tab("/basic")
    expect visitor.texts(css("dt")) == ["A", "I", "T"]
    expect visitor.texts(css("dd a")) == ["a", "an", "I", "the", "tree"]
    expect visitor.is_visible("Every definition leads back to this list of 5 words.")
    visitor.type("Find a basic word", "E")
    expect visitor.texts(css("dt")) == ["T"] and visitor.texts(css("dd a")) == ["the", "tree"]
  })
}

test "a list with no words, or with one that's too long, adds nothing" {
  play(() => {
    chief = signed_in("chief")
    expect chief.send(Server.vocabulary.add(" , ")) fails e
      and e.message == "Enter at least one word."
    expect chief.send(Server.vocabulary.add("a {"z".repeat(41)}")) fails e
      and e.message.ends_with("is over 40 characters.")
    expect chief.send(Server.vocabulary.list()).is_empty()
  })
}

test "nobody else can add a basic word" with test_tabs {
  role = each(Role.reader, Role.writer, Role.editor)
  play(() => {
    (ann, _) = invited("ann", role)
    expect not ann.open_tab("/basic").is_visible("Add words")
    expect ann.send(Server.vocabulary.add("a")) fails e
      and e.message == "Only the chief editor can change the basic vocabulary."
    expect anonymous().send(Server.vocabulary.add("a")) fails e and e.kind is :signed_out
  })
}

test "a word that has an entry or a proposal isn't made basic" with test_tabs {
  play(() => {
    crew = team.gather()
    crew.publish("cat", "a small animal")
    team.propose(crew.wren, "dog", "a big animal")
    tab = crew.chief.open_tab("/basic")
    tab.type("Words to add", "cat dog fox big")
    tab.click("Add words")
    expect tab.is_visible(
      "Added 1 word. 1 was basic already. Skipped those with an entry or a proposal: cat, dog."
    )
    expect tab.texts(css("dd a"))[..5] == ["a", "animal", "big", "fox", "not"]
  })
}

test "if a word is made basic just as it's proposed, only one of the two happens" {
  play(() => {
    crew = team.gather()
    simulate(only: [], () => {
      replies = tasks.map_index(2, who => if who == 0 {
        crew.chief.post_call(Server.vocabulary.add("Cat"))
      } else {
        crew.wren.post_call(Server.proposals.propose(team.wording("cat", "animal")))
      })

      is_basic = crew.eve.send(Server.words.look_up("cat")) is not none
      expect (crew.eve.send(Server.proposals.open("cat")) is none) == is_basic
      expect replies[0].status() == 200 and replies[1].contains("is a basic word") == is_basic
    })
  })
}

expect read_list("be = am\r\na, an\r\n").map(pasted => (copy pasted.word, pasted.forms?.size))
  == [("be", some(1)), ("a", none), ("an", none)]
