// Undoing an entry's last revision.
import calls { Seen }
import tasks
import test_tabs { BrowserTab, css, open_tab }
import server/scenarios { TestClient, anonymous, kill, start, wait }
import ./account { joined }
import ./dictionary
import ./history
import ./main { play }
import ./people { invited }
import ./proposals { Typed }
import ./rows { Happening }
import ./state { Reading }
import ./team { Team, accept, gather, offered_undo, page_of, propose, published, undo, withdraw }
import ./vocabulary
import ./words { PublishedWord }

with scenarios, test_tabs

fn definition_of(word: Str) -> Text { published(word)?.definition else "" }

fn Team.deeds(self) -> List<Happening> {
  @eve.send(Server.history.of_word("dog")).map(line => copy line.happening)
}

// `monday` and `tuesday` are what a visitor saw of "dog" on those days.
data Week { crew: Team, will: TestClient, monday: PublishedWord, tuesday: PublishedWord }

// Wren's "dog" is accepted on Monday, and Will's revision on Tuesday. It's now Wednesday.
fn revised_dog() -> Week {
  (crew, will) = (gather(), invited("will", :writer).0)
  first = Typed {
    headword: "dog",
    definition: "a big animal",
    example: "The dog ran.",
    forms: "dogs",
  }

  _ = crew.wren.send(Server.proposals.propose(first))
  accept(crew.chief, "dog")
  monday = page_of("dog")
  wait(24h)

  _ = will.send(Server.proposals.propose(revision("a small animal")))
  accept(crew.eve, "dog")
  tuesday = page_of("dog")
  wait(24h)
  Week { crew, will, monday, tuesday }
}

fn revision(definition: Str) -> Typed {
  Typed { headword: "Dog", definition, example: "My dog is old.", forms: "dogs, doggy" }
}

fn Team.has_nothing_to_undo(self, word: Str) -> Bool {
  @eve.send(Server.words.offered_undo(word)) is none
}

// Returns why Eve's undo of "dog" is refused, having seen that it changes nothing.
fn Team.refusal(self) -> Text {
  (page, deeds, seen) = (page_of("dog"), @deeds(), offered_undo(@eve, "dog"))
  @eve.send(Server.words.undo(seen)) catch refusal {
    expect page_of("dog") == page and @deeds() == deeds
    expect offered_undo(@eve, "dog").value == seen.value
    return refusal.message.strip_prefix("The old wording can't come back. ") else ""
  }

  panic("it was undone")
}

// ## On the entry's page

const button = "Undo last revision"

fn entry_shown(tab: BrowserTab) -> List<Text> {
  tab.texts(css("h1, .with-margin .forms, .full-entry .definition, .full-entry .example"))
}

test "an editor is shown the old wording, may cancel, and brings it back as it was" {
  play(() => {
    Week { crew, monday, tuesday, .. } = revised_dog()
    tab = crew.eve.open_tab("/words/dog")
    tab.click(button)
    expect tab.texts(css("dialog article > *"))
      == ["dog", "Forms: dogs", "a big animal", "The dog ran."]
    tab.click("Cancel")
    expect tab.count(css("dialog")) == 0 and page_of("dog") == tuesday
    expect not crew.deeds().has(:undone)

    tab.click(button)
    tab.click("Undo it")
    expect tab.count(css("dialog")) == 0 and not tab.is_visible(button)
    expect page_of("dog") == monday

    visitor = open_tab("/words/dog")
    expect entry_shown(visitor) == ["dog", "Forms: dogs", "a big animal", "The dog ran."]
    expect visitor.has_text(
      css(".credits"),
      "Written by wren. Accepted by Chief editor on Mar 1, 2027",
    )
    expect entry_shown(tab) == entry_shown(visitor)
    expect anonymous().send(Server.dictionary.browse("doggy", "", 1)).articles.is_empty()

    tab.click("Open in the workshop")
    expect tab.texts(css(".deed"))[..3]
      == ["eve undid the last revision", "eve accepted it", "will proposed"]
    expect tab.texts(css(".history small"))[..2] == ["now", "1 day ago"]
    expect tab.texts(css("blockquote"))[0].starts_with("a small animal My dog is old.")
  })
}

test "only editors are offered an undo, and only of a revised entry" {
  play(() => {
    Week { crew, will, tuesday, .. } = revised_dog()
    seen = offered_undo(crew.eve, "dog")
    for (person, status) in [(will, 403), (joined("rae"), 403), (anonymous(), 401)] {
      expect not person.open_tab("/words/dog").is_visible(button)
      expect person.post_call(Server.words.offered_undo("dog")).status() == status
      expect person.post_call(Server.words.undo(seen)).status() == status
    }

    expect page_of("dog") == tuesday
    crew.publish("cat", "a small animal")
    for editor in [crew.eve, crew.chief] {
      for word in ["dog", "big", "cat"] {
        expect editor.open_tab("/words/{word}").is_visible(button) == (word == "dog")
      }
    }
  })
}

type Meanwhile = revised | undone | withdrawn

test "an editor who confirms after the entry has changed is told so, however often they try" {
  play(() => {
    Week { crew, will, .. } = revised_dog()
    tab = crew.eve.open_tab("/words/dog")
    tab.click(button)
    meanwhile = each(Meanwhile.all)
    match meanwhile {
      :revised => {
        propose(will, "dog", "a young animal")
        accept(crew.chief, "dog")
      }
      :undone => undo(crew.chief, "dog")
      :withdrawn => withdraw(crew.chief, "dog")
    }

    deeds = crew.deeds()
    for _ in 0..2 {
      wait(each(0s, 10s))
      tab.click("Undo it")
      expect tab.has_text(css("dialog"), "This entry has changed since you pressed")
      expect tab.texts(css("dialog .definition")) == ["a big animal"] and crew.deeds() == deeds
    }

    if meanwhile is not :revised { return }
    expect definition_of("dog") == "a young animal" and not deeds.has(:undone)
    tab.click("Cancel")
    tab.click(button)
    expect tab.texts(css("dialog .definition")) == ["a small animal"]
  })
}

test "an open proposal stays open, and is then compared with the wording that came back" {
  play(() => {
    Week { crew, will, .. } = revised_dog()
    _ = will.send(Server.proposals.propose(revision("a very big animal")))
    (tab, reading) = (crew.eve.open_tab("/workshop/dog"), team.details(will, "dog").reading)
    expect tab.texts(css(".changes dt")) == ["Definition"] and tab.texts(css("del")) == ["small"]
    undo(crew.eve, "dog")
    wait(5s)
    expect team.details(will, "dog").reading == Reading { ..reading, edition: reading.edition + 1 }
    tab.click("Read it again")
    expect team.details(will, "dog").published?.definition == "a big animal"
    expect tab.texts(css(".changes dt")) == ["Word", "Forms", "Definition", "Example"]
    expect tab.texts(css(".changes dd:nth-of-type(3) :is(ins, del)")) == ["very"]
    tab.click("Accept")
    expect definition_of("dog") == "a very big animal"
  })
}

test "a proposal that an undo makes the same as its entry stays open, but isn't accepted" {
  play(() => {
    Week { crew, will, monday, .. } = revised_dog()
    _ = will.send(Server.proposals.propose(Typed(monday.sighting.wording else never)))
    undo(crew.eve, "dog")
    expect accept(crew.eve, "dog") fails e
      and e.message == "That's the published wording, so there's nothing to review."
    expect page_of("dog") == monday

    tab = crew.eve.open_tab("/workshop")
    expect tab.texts(css("td .badge")) == ["Changes nothing"]
    expect tab.texts(css(".stats dd")) == ["0", "0", "0", "0", "0", "1", "0"]
    expect tab.is_visible("For you to review (0)")
    tab.click("dog")
    expect tab.texts(css(".badge")) == ["Changes nothing"] and tab.is_disabled("Accept")
    expect tab.screen().contains("There are none, since a revision has been undone.")
    team.reword(will, "dog", "a very big animal")
    accept(crew.eve, "dog")
  })
}

test "an undo from a form's address leads to its word, and a lost reply doesn't repeat it" {
  play(() => {
    crew = revised_dog().crew
    tab = crew.eve.open_tab("/words/doggy")
    tab.click(button)
    tab.set_network(:lost_reply(1))
    tab.click("Undo it")
    wait(10s)
    expect tab.address() == "/words/dog" and tab.count(css("dialog")) == 0
    expect entry_shown(tab)[2] == "a big animal"
    expect crew.deeds().count(deed => deed is :undone) == 1
  })
}

// ## How far it goes

test "a revision is undone just once, and the next can be undone after a restart" {
  play(() => {
    Week { crew, will, monday, .. } = revised_dog()
    seen = offered_undo(crew.eve, "dog")
    crew.eve.send(Server.words.undo(seen))
    expect page_of("dog") == monday and crew.has_nothing_to_undo("dog")
    expect crew.eve.send(Server.words.undo(seen)) fails e
      and e.message.ends_with("There's no longer a revision to undo.")

    propose(will, "dog", "a young animal")
    accept(crew.eve, "dog")
    kill()
    start([])
    undo(crew.eve, "dog")
    expect page_of("dog") == monday and definition_of("dog") == "a big animal"
    expect crew.deeds().count(deed => deed is :undone) == 2
  })
}

test "an editor may undo a revision that names them, or one of their own entry" {
  play(() => {
    crew = revised_dog().crew
    (first, reviser) = each((copy crew.eve, copy crew.wren), (copy crew.wren, copy crew.eve))
    propose(first, "cat", "a small animal")
    accept(crew.chief, "cat")
    original = page_of("cat")
    propose(reviser, "cat", "a very small animal")
    accept(crew.chief, "cat")
    undo(crew.eve, "cat")
    expect page_of("cat") == original
  })
}

test "undoing a second revision brings back the first, and goes no further" {
  play(() => {
    Week { crew, tuesday, .. } = revised_dog()
    crew.publish("dog", "a very small animal")
    undo(crew.eve, "dog")
    expect page_of("dog") == tuesday and crew.has_nothing_to_undo("dog")
    expect (tuesday.headword, tuesday.forms.size, tuesday.entry?.reviser, tuesday.entry?.editor)
      == ("Dog", 2, "will", "eve")
  })
}

test "a word that's withdrawn and accepted again starts afresh, even from a revision left open" {
  play(() => {
    Week { crew, will, .. } = revised_dog()
    (seen, is_left_open) = (offered_undo(crew.eve, "dog"), each(false, true))
    if is_left_open { propose(will, "dog", "a young animal") }
    withdraw(crew.eve, "dog")
    expect crew.eve.send(Server.words.undo(seen)) fails e and e.kind is :not_found
    if not is_left_open { propose(crew.wren, "dog", "a young animal") }
    accept(crew.eve, "dog")
    expect crew.has_nothing_to_undo("dog")
    expect crew.eve.send(Server.words.undo(seen)) fails e and e.kind is :not_found
    expect definition_of("dog") == "a young animal"
  })
}

test "an undo is refused once the entry has changed, even if it has changed back" {
  play(() => {
    Week { crew, will, .. } = revised_dog()
    seen = offered_undo(crew.eve, "dog")
    undo(crew.chief, "dog")
    _ = will.send(Server.proposals.propose(revision("a small animal")))
    accept(crew.eve, "dog")
    expect crew.eve.send(Server.words.undo(seen)) fails e and e.code == "changed_elsewhere"
    expect definition_of("dog") == "a small animal"
  })
}

// ## When other words have changed meanwhile

test "wording doesn't come back while one of its words is withdrawn" {
  play(() => {
    crew = revised_dog().crew
    withdraw(crew.chief, "big")
    expect crew.refusal() == "These words are no longer basic or accepted: big."
    propose(crew.wren, "big", "very young")
    expect crew.refusal() == "These words are no longer basic or accepted: big."
    accept(crew.eve, "big")
    undo(crew.eve, "dog")
    expect page_of("dog").entry?.ladder.rungs[0].depth == 2
  })
}

test "wording doesn't come back if it would now make a circle" {
  play(() => {
    crew = revised_dog().crew
    withdraw(crew.chief, "big")
    crew.publish("big", "very dogs")
    expect crew.refusal() == "This would make a circle: dog → big → dogs (dog)."
  })
}

test "an undo doesn't drop a form that an entry needs" {
  play(() => {
    crew = revised_dog().crew
    crew.publish("puppy", "a young doggy")
    expect crew.refusal() == "“doggy” has to stay, since it's needed to define puppy."
    crew.publish("puppy", "a young dog")
    undo(crew.eve, "dog")
    expect team.undo(crew.eve, "puppy") fails e and e.message.ends_with("or accepted: doggy.")
  })
}

test "an undo doesn't take a form back from another word, or from its proposal" {
  play(() => {
    crew = revised_dog().crew
    crew.publish("dog", "animal", "dogs")
    propose(crew.wren, "pup", "a young dog", "doggy")
    expect crew.refusal() == "“doggy” is already a form of “pup”."
    team.set_forms(crew.wren, "pup", "")
    _ = crew.chief.send(Server.vocabulary.add("doggy"))
    expect crew.refusal() == "“doggy” is a word of its own, so it can't be a form."
    withdraw(crew.chief, "doggy")

    // The word's own proposal is no rival.
    propose(crew.wren, "dog", "a very big animal", "doggy")
    undo(crew.eve, "dog")
    expect page_of("doggy").headword == "Dog"
  })
}

test "an undo moves the entries that depend on the word, and isn't stopped by their moves" {
  play(() => {
    crew = revised_dog().crew
    crew.publish("tiny", "very small")
    crew.publish("puppy", "a young dog")
    crew.publish("puppy", "a very young dog")
    seen = offered_undo(crew.eve, "puppy")
    crew.publish("dog", "a tiny animal")
    crew.eve.send(Server.words.undo(seen))
    expect page_of("puppy").entry?.ladder.rungs[0].depth == 3
    undo(crew.eve, "dog")
    expect page_of("puppy").entry?.ladder.rungs[0].depth == 2
  })
}

// ## At the same time

test "if two editors undo as an entry that needs the revision's form is accepted, one succeeds" {
  play(() => {
    crew = revised_dog().crew
    propose(crew.wren, "puppy", "a young doggy")
    accepting = Server.proposals.accept(team.read_now(crew.eve, "puppy"))
    undoing = Server.words.undo(offered_undo(crew.eve, "dog"))
    simulate(only: [], () => {
      replies = tasks.map_index(3, who => match who {
        0 => crew.eve.post_call(undoing)
        1 => crew.chief.post_call(undoing)
        else => crew.eve.post_call(accepting)
      })

      expect replies.count(reply => reply.status() == 200) == 1
      expect replies.all(reply => reply.status() < 500)
      undos = crew.deeds().count(deed => deed is :undone)
      expect (definition_of("dog"), undos)
        == if replies[2].status() == 200 { ("a small animal", 0) } else { ("a big animal", 1) }
    })
  })
}
