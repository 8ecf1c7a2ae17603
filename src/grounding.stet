// The dictionary's promise: every accepted definition leads back to the basic vocabulary.
//
// Each term has a depth, which is 0 for a basic word. An entry may only use terms that are less
// deep than itself, so looking words up always goes downward, and has to stop at a basic word. A
// form stands for its word, and has no depth of its own.
part of state

spec fn State.is_grounded(self) -> Bool {
  every word: Text {
    if @terms.row(word) is some(term) { @is_supported(term) }
  }
}

// Whether each word that the term uses is published, and less deep than it.
spec fn State.is_supported(self, term: Term) -> Bool {
  every used in term.uses() {
    any word: Text { @defines(word, used) and @is_below(word, term.depth()) }
  }
}

spec fn State.is_below(self, word: Text, depth: Int) -> Bool {
  @terms.row(word) is some(lower) and lower.depth() < depth
}

// ## What that means for a reader

spec fn State.publishes(self, term: Term) -> Bool {
  any word: Text { @terms.row(word) == term }
}

// Whether this word is in the text of that term's definition.
spec fn mentions(term: Term, word: Text) -> Bool {
  term is :accepted(entry)
    and spelling.words_in(entry.wording.definition) returns _
    and spelling.words_in(entry.wording.definition).has(word)
}

// Whether the term's page shows this spelling, as its headword or as a form.
spec fn shows(term: Term, word: Text) -> Bool {
  spelling.spells(term.headword(), word)
    or any form in term.forms() { spelling.spells(form.text, word) }
}

spec fn is_defined_with(term: Term, next: Term) -> Bool {
  any word: Text { mentions(term, word) and shows(next, word) }
}

// Whether a reader could look these terms up in turn, finding the headword or a form of each in
// the definition before.
spec fn State.is_trail(self, trail: [Term]) -> Bool {
  (every term in trail { @publishes(term) })
    and every at in 1..trail.size { is_defined_with(trail[at - 1], trail[at]) }
}

pub proof fn every_word_has_one_meaning(db: State, term: Term, word: Text) {
  require db.is_sound() and db.publishes(term) and mentions(term, word)

  // Each word of a definition is the headword or a form of something that's published, and of
  // nothing else.
  claim any meaning: Term { db.publishes(meaning) and shows(meaning, word) }
  claim every one: Term {
    every other: Term {
      if db.publishes(one) and db.publishes(other) and shows(one, word) and shows(other, word) {
        one == other
      }
    }
  }
}

proof fn every_step_leads_down(db: State, term: Term, next: Term) {
  require db.is_sound()
    and db.publishes(term)
    and db.publishes(next)
    and is_defined_with(term, next)
  claim 0 <= next.depth() < term.depth()
}

pub proof fn every_trail_leads_down(db: State, trail: [Term]) {
  require db.is_sound() and db.is_trail(trail) and trail.size >= 2

  // The reader never comes back to the headword where they began.
  claim trail[trail.size - 1].headword() != trail[0].headword()

  // Each step takes them nearer to depth 0, where there are only basic words.
  claim 0 <= trail[trail.size - 1].depth() <= trail[0].depth() - (trail.size - 1)

  every_step_leads_down(db, trail[trail.size - 2], trail[trail.size - 1])
  if trail.size > 2 { every_trail_leads_down(db, trail[..trail.size - 1]) }
}

// ## Checking it after each change

fn entries_lead_down(before: State, after: State) -> Bool {
  after.terms.all_changes(before.terms, (_, _, new_row) => {
    term = new_row else return true
    after.leads_down(term)
  })
}

fn State.leads_down(self, term: Term) -> Bool {
  claim if result { @is_supported(term) }

  term.uses().all(used => @term_for(used) is some(lower) and lower.depth() < term.depth())
}

fn needed_words_stay(before: State, after: State) -> Bool {
  after.terms.all_changes(before.terms, (word, old_row, _) => {
    spellings(word, old_row?.forms() else []).all(spelled => after.stays_below_its_users(spelled))
  })
}

fn State.stays_below_its_users(self, spelled: Str) -> Bool {
  meaning = @term_for(spelled)
  users = @terms.all_with_key(it => it.needs, spelled).values()
  users.all(user => meaning is some(term) and term.depth() < user.depth())
}

// ## Keeping it

// Returns how deep an entry with these words would be.
fn State.depth_over(self, uses: [Text]) -> Depth {
  proved require every used in uses { @is_defined(used) }
  claim every used in uses {
    any word: Text { @defines(word, used) and @is_below(word, result) }
  }

  graph.depth_above(uses.map(used => @term_for(used)?.depth() else 0))
}

// The published forms of `word` that an entry needs, and that aren't among those `kept`.
pub fn State.needed_forms_dropped(self, word: Str, kept: [Form]) -> List<Text> {
  claim if result.is_empty() { @keeps_needed_forms(word, kept) }
  claim every spelled in result {
    @is_used(spelled)
      and not lists(kept, spelled)
      and lists(@terms.row(word)?.forms() else [], spelled)
  }

  (@terms.get(word)?.forms() else [])
    .filter(form => not lists(kept, form.spelled) and @is_needed(form.spelled))
    .map(form => copy form.spelled)
}

pub spec fn State.keeps_needed_forms(self, word: Text, kept: [Form]) -> Bool {
  every spelled: Text {
    if @terms.row(word) is some(term) and lists(term.forms(), spelled) and @is_used(spelled) {
      lists(kept, spelled)
    }
  }
}

spec fn State.is_used(self, spelled: Text) -> Bool {
  any word: Text { @terms.row(word) is some(user) and user.uses().has(spelled) }
}

fn State.refuse_to_drop_needed_forms(self, word: Str, kept: [Form]) {
  dropped = @needed_forms_dropped(word, kept)
  if dropped.is_empty() { return }
  reasons = dropped.map(form => {
    Text("“{form}” has to stay, since it's needed to define {in_brief(@entries_using([form]))}.")
  })

  fail calls.invalid(reasons.join(" "))
}

// No entry uses a new word yet, so only a revision can make a circle, or change others' depths.
fn State.replace_entry(edit self, word: Str, entry: Entry) {
  proved require every used in entry.uses { @is_defined(used) }
  claim if succeeds and old @is_grounded() { @is_grounded() }
  claim if succeeds {
    @entry(word) is some(saved) and saved == Entry { ..entry, depth: saved.depth }
  }

  claim if succeeds {
    every other: Text {
      other == word or is_same_but_for_depth((old @terms).row(other), @terms.row(other))
    }
  }

  @refuse_to_drop_needed_forms(word, entry.wording.forms)
  var definitions = @accepted_definitions()
  definitions[word] = @published_words(entry.uses)
  depths = graph.depths(definitions)
  if not definitions.all((defined, _) => depths.has(defined)) {
    fail @circle_refusal(definitions, word, entry.uses)
  }

  // With no circle, the revision uses none of its own spellings.
  prove not definitions[word].has(word)
  prove every used in entry.uses {
    any lower in definitions[word] { lower != word and @defines(lower, used) }
  }

  @terms.put(word, :accepted(entry))

  // Each spelling that's used keeps its word, so the graph is still the dictionary's.
  prove every other: Text {
    every spelled: Text {
      if (old self).defines(other, spelled) and (other != word or (old self).is_used(spelled)) {
        @defines(other, spelled)
      }
    }
  }

  prove if old @is_grounded() {
    every other: Text {
      if @entry(other) is some(user) {
        definitions.get(other) is some(links) and every used in user.uses {
          any lower in links { @defines(lower, used) }
        }
      }
    }
  }

  prove if old @is_grounded() { @descends_by(depths) }
  prove @entry(word) == entry
  @save_depths(depths)
}

fn State.accepted_definitions(self) -> Graph {
  claim every word: Text { @is_drawn(word, result.get(word)) }

  terms = @terms.all().to_map()
  var definitions = Graph()
  for word, term in terms {
    invariant every done: Text {
      if _rest.has(done) {
        not definitions.has(done)
      } else {
        @is_drawn(done, definitions.get(done))
      }
    }

    if term is :accepted(entry) { definitions[word] = @published_words(entry.uses) }
  }

  definitions
}

// Whether a graph's `links` for a word have all that its entry leads to.
spec fn State.is_drawn(self, word: Text, links: List<Text>?) -> Bool {
  if @entry(word) is some(entry) {
    links is some(words) and @covers(words, entry.uses)
  } else {
    links is none
  }
}

// Whether the dictionary would be grounded if its entries had these depths.
spec fn State.descends_by(self, depths: Map<Text, Depth>) -> Bool {
  every word: Text {
    if @entry(word) is some(entry) {
      depths.get(word) is some(depth) and every used in entry.uses {
        any lower: Text {
          @defines(lower, used)
            and (@entry(lower) is none or (depths.get(lower) is some(less) and less < depth))
        }
      }
    }
  }
}

fn State.save_depths(edit self, depths: Map<Text, Depth>) {
  claim if old @descends_by(depths) { @is_grounded() }
  claim every word: Text {
    is_same_but_for_depth((old @terms).row(word), @terms.row(word))
  }

  for word, depth in depths {
    invariant every other: Text {
      @terms.row(other)
        == if not _rest.has(other)
            and depths.get(other) is some(new)
            and (old self).entry(other) is some(was) {
              some(Term.accepted(Entry { ..was, depth: new }))
            } else {
              (old @terms).row(other)
            }
    }

    if @entry(word) is some(saved) and saved.depth != depth {
      @terms.put(word, :accepted(Entry { ..saved, depth }))
    }
  }
}

// `uses` are the words of the revision of `word`.
fn State.circle_refusal(self, definitions: Graph, word: Str, uses: [Text]) -> calls.CallError {
  spelled = graph.circles(definitions, word).map(circle => {
    steps = circle.as_used((from, to) => {
      its_uses: List<Text> = if from == word { copy uses } else { (try @entry(from)).uses }
      Usage { spelled: try its_uses.first_where(used => @published_word(used) == to), word: to }
    })

    usage.labels(steps, separator: " → ")
  })

  calls.invalid("This would make a circle: {spelled.join(", and ")}.")
}
