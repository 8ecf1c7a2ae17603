// A word's forms, from the proposal that lists them to the dictionary that shows them.
import tasks
import test_tabs { css, open_tab }
import server/scenarios { TestClient, becomes_true }
import ./main { play }
import ./proposals { Typed }
import ./team {
  Team, accept, details, gather, propose, read_now, set_forms, sighting, version_now, withdraw,
}
import ./vocabulary
import ./words
import ./workshop

with scenarios, test_tabs

const basic_words = "a animal big of one small the young"

fn numbered(stem: Str, count: Size) -> Text {
  List.filled_by(count, number => Text("{stem}{number}")).join(", ")
}

// ## Listing

test "a writer types forms, and a repeat or the headword is dropped" {
  play(() => {
    tab = gather(basic_words).wren.open_tab("/propose/dog")
    tab.type("Forms", "dogs, dog's, Dogs, dog")
    tab.type("Definition", "a big animal")
    tab.type("Example", "My dog barks.")
    tab.click("Send to the editors")
    expect tab.texts(css(".full-entry .forms")) == ["Forms: dogs, dog's"]

    tab.click("Edit")
    expect tab.value("Forms") == "dogs, dog's"
    tab.type("Forms", "big dogs")
    tab.click("Send to the editors")
    expect tab.has_text(css(".field-error"), "“big dogs” isn't a single word.")
    tab.type("Forms", "")
    tab.click("Send to the editors")
    expect tab.is_visible("Edit") and tab.count(css(".full-entry .forms")) == 0
  })
}

test "a word has up to 12 different forms, each of one word" {
  play(() => {
    wren = gather(basic_words).wren
    expect propose(wren, "hound", "animal", "big dogs") fails e and e.field == "forms"
    expect propose(wren, "hound", "animal", numbered("h", 13)) fails e
      and e.message == "“hound” can't have more than 12 forms."
    propose(wren, "hound", "animal", "{numbered("h", 12)}, H0, hound")
    expect details(wren, "hound").typed.forms == numbered("h", 12)
  })
}

test "a revision starts from the published forms, and may change only them" {
  play(() => {
    crew = gather(basic_words)
    crew.publish("dog", "a big animal", "dogs, dog's")
    expect propose(crew.wren, "dog", "a big animal", "dogs,dog's") fails e
      and e.message.contains("nothing to review")
    tab = crew.wren.open_tab("/propose/dog")
    expect tab.value("Forms") == "dogs, dog's"
    tab.type("Forms", "dogs, doggy")
    tab.click("Send to the editors")
    expect tab.texts(css(".changes dt")) == ["Forms"]
    expect tab.has_text(css(".changes del"), "dog's") and tab.has_text(css(".changes ins"), "doggy")
    accept(crew.eve, "dog")
  })
}

test "a revision's changes show a word's first forms, and the loss of its last" {
  (before, after) = each(("", "dogs, dog's"), ("dogs, dog's", ""))
  play(() => {
    crew = gather(basic_words)
    crew.publish("dog", "a big animal", before)
    propose(crew.wren, "dog", "a big animal", after)
    tab = crew.eve.open_tab("/workshop/dog")
    expect tab.texts(css(".changes dd")) == ["dogs, dog's"]
    expect (tab.texts(css(".changes del")).join(""), tab.texts(css(".changes ins")).join(""))
      == (Text(before), Text(after))
  })
}

// ## One word to a spelling

test "another word's spelling is refused as a headword or a form, naming that word" {
  play(() => {
    crew = gather(basic_words)
    crew.publish("dog", "a big animal", "dogs, dog's")
    propose(crew.wren, "cat", "a small animal")
    of_dog = "“dogs” is already a form of “dog”."
    expect propose(crew.wren, "Dogs", "animal") fails e
      and (e.message, e.field) == (of_dog, some("headword"))
    expect propose(crew.wren, "hound", "animal", "hounds, dogs") fails e
      and (e.message, e.field) == (of_dog, some("forms"))
    expect set_forms(crew.wren, "cat", "Dogs") fails e and e.message == of_dog
    for word in ["big", "dog", "cat"] {
      expect propose(crew.wren, "hound", "animal", word) fails e
        and e.message == "“{word}” is a word of its own, so it can't be a form."
    }

    // A revision that drops a form doesn't free it until it's accepted.
    propose(crew.wren, "dog", "a big animal", "dog's")
    expect set_forms(crew.wren, "cat", "dogs") fails e and e.message == of_dog
    accept(crew.eve, "dog")
    set_forms(crew.wren, "cat", "dogs")
  })
}

test "a proposal holds its forms until it's discarded" {
  play(() => {
    Team { wren, chief, .. } = gather(basic_words)
    propose(wren, "leaf", "a small one", "leaves")
    expect propose(wren, "leave", "one", "leaves") fails e and e.message.ends_with("of “leaf”.")
    tab = chief.open_tab("/basic")
    tab.type("Words to add", "Leaves tree")
    tab.click("Add words")
    expect tab.is_visible("Added 1 word. Skipped those that belong to another word: leaves (leaf).")
    wren.send(Server.proposals.discard(version_now(wren, "leaf")))
    propose(wren, "leave", "one", "leaves")
  })
}

test "if three people want one spelling at once, just one word gets it" {
  play(() => {
    Team { wren, eve, chief } = gather(basic_words)
    simulate(only: [], () => {
      replies = tasks.map_index(3, who => match who {
        0 => wren.post_call(Server.proposals.propose(team.wording("leaf", "one", "leaves")))
        1 => eve.post_call(Server.proposals.propose(team.wording("leave", "one", "leaves")))
        else => chief.post_call(Server.vocabulary.add("leaves"))
      })

      is_listed = replies[2].contains(`"added":1`)
      expect replies[..2].count(reply => reply.status() == 200) == if is_listed { 0 } else { 1 }
      expect replies.all(reply => reply.status() < 500)
    })
  })
}

// ## Needing a form

fn with_dogs() -> Team {
  crew = gather(basic_words)
  crew.publish("dog", "a big animal", "dogs, dog's")
  crew.publish("puppy", "one of the young dogs")
  crew
}

test "a definition that uses a form needs its word, and leads back through it" {
  play(() => {
    crew = with_dogs()
    crew.publish("pack", "dogs, dog's, dog")
    expect withdraw(crew.chief, "dog") fails e and e.message.ends_with("to define pack, puppy.")
    expect open_tab("/words/dog").texts(css("aside li")) == ["pack", "puppy"]
    tab = open_tab("/words/puppy")
    expect tab.texts(css(".ladder h3")) == ["2 steps away", "1 step away", "Basic words"]
    expect tab.texts(css(".ladder .headword")) == ["puppy", "dog"]
    expect tab.texts(css(".ground a")) == ["a", "animal", "big", "of", "one", "the", "young"]
  })
}

test "withdrawing a word takes its published forms, and leaves those of its revision" {
  play(() => {
    crew = with_dogs()
    propose(crew.wren, "dog", "a big animal", "dogs")
    withdraw(crew.eve, "puppy")
    withdraw(crew.eve, "dog")
    expect crew.publish("pack", "dogs") fails e and e.message.ends_with("or accepted: dogs.")
    expect propose(crew.wren, "hound", "animal", "dogs") fails e and e.field == "forms"
    propose(crew.wren, "hound", "animal", "dog's")
  })
}

test "a revision isn't accepted that drops a needed form, or makes a circle through one" {
  play(() => {
    crew = with_dogs()
    expect crew.publish("dog", "a big animal", "dog's") fails e
      and e.message == "“dogs” has to stay, since it's needed to define puppy."
    set_forms(crew.wren, "dog", "dogs")
    team.reword(crew.wren, "dog", "a big puppy")
    expect accept(crew.eve, "dog") fails e and e.message.ends_with(": dog → puppy → dogs (dog).")

    // It can't lean on the form that it drops, either.
    team.reword(crew.wren, "dog", "a dog's animal")
    expect accept(crew.eve, "dog") fails e and e.message.ends_with(": dog → dog's (dog).")
  })
}

test "if a form is dropped just as an entry that needs it is accepted, only one succeeds" {
  play(() => {
    Team { wren, eve, chief } = with_dogs()
    propose(wren, "dog", "a big animal", "dogs")
    propose(wren, "bark", "a dog's one")
    (editors, seen) = ([eve, chief], [read_now(wren, "dog"), read_now(wren, "bark")])
    simulate(only: [], () => {
      replies = tasks.map_index(2, i => editors[i].post_call(Server.proposals.accept(seen[i])))
      expect replies.count(reply => reply.status() == 200) == 1
      expect replies.all(reply => reply.status() < 500)
    })
  })
}

// ## Checking

fn standings(viewer: TestClient) -> Text {
  viewer.send(Server.workshop.overview()).summaries
    .map(it => Text("{it.word} {it.standing.name}"))
    .join(", ")
}

fn circles(viewer: TestClient, word: Str) -> List<Text> {
  viewer.open_tab("/workshop/{word}").texts(css(".circle"))
}

test "a form is marked as its word is, and the check says whose it is" {
  play(() => {
    Team { wren, eve, .. } = gather(basic_words)
    propose(wren, "dog", "a big animal", "dogs, dog's, Dogs, dog")
    propose(wren, "puppy", "one of the young dogs")
    tab = eve.open_tab("/workshop/puppy")
    expect tab.texts(css(".marked .mark-pending")) == ["dogs"] and tab.is_disabled("Accept")
    expect tab.has_text(css(".findings"), "Pending: dogs (dog).")
    expect standings(eve) == "dog ready, puppy waiting"
      and not eve.open_tab("/workshop").is_visible("Wanted words")
    expect accept(eve, "puppy") fails e and e.message.ends_with("or accepted: dogs.")

    tab.click("dogs (dog)")
    tab.click("Accept")
    tab.back()
    expect tab.attribute(css(".marked .mark-accepted"), "data-tip") == "accepted, a form of dog"
    expect tab.has_text(css(".findings"), "“dogs” is a form of dog.")
    tab.click("Accept")
    expect tab.is_visible("This word is in the dictionary.")
    propose(wren, "firm", "dogged")
    expect details(wren, "firm").check.unknown == ["dogged"]
  })
}

test "a revision that drops a needed form isn't ready, and names the entries that need it" {
  play(() => {
    Team { wren, eve, .. } = with_dogs()
    propose(wren, "dog", "a big animal", "dog's")
    tab = eve.open_tab("/workshop/dog")
    expect tab.texts(css(".badge")) == ["Drops a needed form"] and tab.is_disabled("Accept")
    expect tab.texts(css(".findings li")) == ["It drops “dogs”, which is needed to define puppy."]
    expect standings(eve) == "dog drops_form"

    propose(wren, "bark", "a dog's one")
    set_forms(wren, "dog", "dogs")
    expect standings(eve) == "bark ready, dog ready"
    accept(eve, "dog")
    expect details(wren, "bark").check.unknown == ["dog's"]
  })
}

test "circles pass through forms, and are spelled out with both" {
  play(() => {
    Team { wren, eve, .. } = gather(basic_words)
    propose(wren, "cat", "one of the cats", "cats")
    propose(wren, "hen", "a big chick", "hens")
    propose(wren, "chick", "one of the young hens")
    expect circles(eve, "cat") == ["cat → cats (cat)"]
    expect circles(eve, "hen") == ["hen → chick → hens (hen)"]
    expect circles(eve, "chick") == ["chick → hens (hen) → chick"]
    expect standings(eve) == "cat circular, chick circular, hen circular"
    for word in ["cat", "hen", "chick"] { expect accept(eve, word) fails e and e.kind is :invalid }

    propose(wren, "coop", "hens, hen")
    expect circles(eve, "coop") == ["coop → hens (hen) → chick → hens (hen)"]
  })
}

test "a form that only a revision lists is pending, and leads to the revision's definition" {
  play(() => {
    Team { wren, eve, .. } = with_dogs()
    propose(wren, "dog", "a big pup", "dogs, doggy")
    propose(wren, "pup", "a small doggy")
    propose(wren, "pack", "big dogs")
    expect circles(eve, "pup") == ["pup → doggy (dog) → pup"]
    expect circles(eve, "dog") == ["dog → pup → doggy (dog)"]
    expect standings(eve) == "dog circular, pack ready, pup circular"

    team.reword(wren, "dog", "a big animal")
    expect standings(eve) == "dog ready, pack ready, pup waiting"
    tab = eve.open_tab("/workshop/Doggy")
    expect tab.is_visible("This is a form of dog.") and not tab.is_visible("Propose an entry")
  })
}

test "the check follows the forms as they're typed, and an example may use one" {
  play(() => {
    wren = with_dogs().wren
    propose(wren, "mouse", "one of the mice", "mice")
    tab = wren.open_tab("/workshop/mouse")
    tab.click("Edit")
    tab.type("Example", "Two mice ran.")
    lacking = "The example doesn't have the word itself yet."
    expect tab.texts(css(".circle")) == ["mouse → mice (mouse)"] and not tab.is_visible(lacking)
    tab.type("Forms", "mouse', dogs")
    expect tab.texts(css(".marked .mark-unknown")) == ["mice"] and tab.count(css(".circle")) == 0
    expect tab.is_visible(lacking) and tab.is_visible("“dogs” is already a form of “dog”.")
  })
}

// ## Basic words' forms

fn paste(chief: TestClient, lines: Str) -> Text {
  tab = chief.open_tab("/basic")
  tab.type("Words to add", lines)
  tab.click("Add words")
  tab.texts(css("form .alert, form .field-error")).join(" ")
}

fn forms_of(viewer: TestClient, word: Str) -> Text? {
  (try viewer.send(Server.words.look_up(word))).forms.map(form => form.text[..]).join(" ")
}

test "a paste gives a basic word forms, which stay while an entry needs them" {
  play(() => {
    crew = with_dogs()
    _ = paste(crew.chief, "is")
    crew.publish("kitten", "one is young")
    expect paste(crew.chief, "be = am, is, are, dogs")
      == "Added 1 word and 3 forms. No longer words of their own: is (be). "
        + "Skipped those that belong to another word: dogs (dog)."
    expect open_tab("/words/kitten").texts(css(".ground a")) == ["be", "one", "young"]
    expect not open_tab("/basic").texts(css("dd a")).has("is")
    propose(crew.wren, "cub", "one am young")
    expect details(crew.wren, "cub").standing is :ready

    tab = crew.chief.open_tab("/words/be")
    expect tab.is_visible("Forms: am, is, are") and tab.texts(css("aside li")) == ["kitten"]
    for form in ["am", "is"] {
      tab.click("Remove {form}")
      tab.click("Remove it")
    }

    expect tab.has_text(css("#notices"), "“is” has to stay, since it's needed to define kitten.")
    expect tab.is_visible("Forms: is, are") and details(crew.wren, "cub").check.unknown == ["am"]
    expect withdraw(crew.chief, "be") fails e and e.message.ends_with("needed to define kitten.")
  })
}

test "a bad line refuses the whole paste" {
  (line, reason) = each(
    ("= was", "just one word before"),
    ("to be = was", "just one word before"),
    ("be, = was", "just one word before"),
    ("be = was = were", "isn't a single word"),
    ("be = has been", "isn't a single word"),
    ("be = {"z".repeat(41)}", "over 40 characters"),
    ("be = {numbered("b", 13)}", "more than 12 forms"),
    ("go = {numbered("g", 11)}", "more than 12 forms"),
  )

  play(() => {
    chief = gather(basic_words).chief
    before = chief.send(Server.vocabulary.list())
    expect paste(chief, "tree\ngo = goes, one\n{line}").contains(reason)
    expect chief.send(Server.vocabulary.list()) == before
  })
}

test "a paste adds to a word's forms line by line, and says what it skips" {
  play(() => {
    Team { wren, chief, .. } = with_dogs()
    propose(wren, "leaf", "a small one", "leaves")
    expect paste(chief, "I=I'm\ngo = goes\ntree; bush\nGo = Goes, went, go,\nbig =")
      == "Added 4 words and 3 forms. 1 was basic already."
    expect (forms_of(chief, "i"), forms_of(chief, "go")) == (some("I'm"), some("goes went"))

    expect paste(chief, "be = go, went, dog, leaf, leaves, was\ngoes")
      == "Added 1 word and 1 form. Skipped those that belong to another word: "
        + "go, went (go), dog, leaf, leaves (leaf), goes (go)."
    expect paste(chief, "dog = doggy\nleaf = leafy\nleaves = x\nwent = tree")
      == "Added 0 words. Skipped the whole line for those that are an entry, a proposal or a form: "
        + "dog, leaf, leaves (leaf), went (go)."
    expect forms_of(chief, "tree") == "" and forms_of(chief, "dog") == "dogs dog's"

    // What's skipped or already there doesn't count toward the 12.
    _ = paste(chief, "go = goes, dogs, {numbered("g", 10)}")
    expect forms_of(chief, "go")?.ends_with("g9") == true
  })
}

test "only the chief editor removes a form, and only from a basic word" {
  play(() => {
    Team { eve, chief, .. } = with_dogs()
    _ = paste(chief, "go = goes")
    expect not eve.open_tab("/words/go").is_visible("Remove goes")
    expect eve.send(Server.vocabulary.remove_form("go", "goes")) fails e and e.kind is :forbidden
    expect not chief.open_tab("/words/dog").is_visible("Remove dog's")
    for (word, form) in [("dog", "dog's"), ("big", "goes"), ("go", "go")] {
      expect chief.send(Server.vocabulary.remove_form(word, form)) fails e and e.kind is :not_found
    }
  })
}

test "a basic word is withdrawn with its forms, but not if they've changed since they were seen" {
  play(() => {
    Team { wren, chief, .. } = gather(basic_words)
    seen = sighting("big")
    _ = paste(chief, "big = bigger")
    expect chief.send(Server.words.withdraw(seen)) fails e and e.code == "changed_elsewhere"
    withdraw(chief, "big")
    propose(wren, "bigger", "not small")
  })
}

test "the chief editor's Withdraw is stopped once if the word gains a form on their screen" {
  play(() => {
    chief = gather().chief
    tab = chief.open_tab("/words/big")
    _ = paste(chief, "big = bigger")
    expect becomes_true(10s, () => tab.is_visible("Forms: bigger"))
    tab.click("Withdraw this word")
    tab.click("Withdraw")
    expect tab.has_text(css("#notices"), "changed") and forms_of(chief, "big") == "bigger"

    tab.click("Withdraw this word")
    tab.click("Withdraw")
    for spelled in ["big", "bigger"] {
      expect open_tab("/words/{spelled}").screen().contains("This word isn't in the dictionary.")
    }
  })
}

// ## Visitors

test "a visitor finds a word by its form once that's accepted, and learns nothing of it before" {
  is_revision = each(false, true)
  play(() => {
    crew = gather(basic_words)
    if is_revision { crew.publish("mouse", "animal") }
    addresses = ["/?search=mice", "/words/mice", "/words/mouse", "/basic?search=mice", "/"]
    before = addresses.map(address => open_tab(address).screen())
    mouse = Typed { ..team.wording("mouse", "a small animal", "mice"), example: "Two mice ran." }
    _ = crew.wren.send(Server.proposals.propose(mouse))
    expect addresses.map(address => open_tab(address).screen()) == before

    accept(crew.eve, "mouse")
    expect open_tab("/?search=mice").texts(css("article > *"))
      == ["mouse", "Forms: mice", "a small animal", "Two mice ran."]
    tab = open_tab("/words/Mice")
    expect tab.texts(css("h1")) == ["mouse"] and tab.is_visible("Forms: mice")
    expect tab.texts(css(".full-entry p")) == ["a small animal", "Two mice ran."]
    expect tab.texts(css(".example b")) == ["mice"]
  })
}

test "following a form in a definition leads to its word" {
  play(() => {
    tab = with_dogs().wren.open_tab("/words/puppy")
    tab.click(css(".full-entry .definition a", text: "dogs"))
    expect tab.address() == "/words/dog" and tab.is_visible("Forms: dogs, dog's")
    tab.visit("/words/dogs")
    tab.click("Open in the workshop")
    expect tab.address() == "/workshop/dog" and tab.is_visible("Propose a revision")
  })
}

test "a search puts the word whose form was typed first, and finds part of a form" {
  play(() => {
    crew = gather(basic_words)
    for (word, forms) in [("mend", ""), ("woman", "women"), ("amen", ""), ("man", "men")] {
      crew.publish(word, "one", forms)
    }

    expect open_tab("/?search=Men").texts(css(".headword")) == ["man", "mend", "amen", "woman"]
  })
}

test "the basic list shows forms, and both searches find a basic word by one" {
  play(() => {
    _ = paste(gather(basic_words).chief, "be = am, is, are")
    tab = open_tab("/basic")
    expect tab.is_visible("Every definition leads back to this list of 9 words.")
    tab.type("Find a basic word", "IS")
    expect tab.texts(css("dd a")) == ["be"] and tab.texts(css("dd .forms")) == ["am, is, are"]

    tab.visit("/?search=is")
    expect tab.texts(css(".alert")) == ["“is” is a form of the basic word be."]
    tab.click("be")
    expect tab.is_visible("Forms: am, is, are")
    expect open_tab("/words/is").texts(css("h1")) == ["be"]
  })
}
