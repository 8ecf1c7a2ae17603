// The dictionary's promise: every accepted definition leads back to the basic vocabulary.
//
// Each term has a depth, which is 0 for a basic word. An entry may only use terms that are less
// deep than itself, so looking words up always goes downward, and has to stop at a basic word.
part of state

spec fn State.is_grounded(self) -> Bool {
  every word: Text {
    if @terms.row(word) is some(term) { @is_held_up(term) }
  }
}

spec fn State.is_held_up(self, term: Term) -> Bool {
  every used in term.uses() {
    @terms.row(used) is some(lower) and lower.depth() < term.depth()
  }
}

// ## What that means for a reader

spec fn State.publishes(self, term: Term) -> Bool {
  any word: Text { @terms.row(word) == term }
}

// Whether this word is in the text of that term's definition.
spec fn mentions(term: Term, word: Text) -> Bool {
  term is :accepted(entry)
    and spelling.words_in(entry.wording.definition) returns _
    and spelling.words_in(entry.wording.definition).has(word)
}

spec fn leads_to(term: Term, next: Term) -> Bool {
  any word: Text {
    mentions(term, word) and spelling.spells(next.headword(), word)
  }
}

// Whether a reader could look these terms up in turn, finding each headword in the definition
// before.
spec fn State.is_trail(self, trail: [Term]) -> Bool {
  (every term in trail { @publishes(term) })
    and every at in 1..trail.size { leads_to(trail[at - 1], trail[at]) }
}

pub proof fn every_word_has_one_meaning(db: State, term: Term, word: Text) {
  require db.is_sound() and db.publishes(term) and mentions(term, word)

  // Each word of a definition is the headword of something that's published, and of nothing else.
  claim db.terms.row(word) is some(meaning) and spelling.spells(meaning.headword(), word)
  claim every other: Term {
    if db.publishes(other) and spelling.spells(other.headword(), word) {
      db.terms.row(word) == other
    }
  }
}

pub proof fn every_trail_leads_down(db: State, trail: [Term]) {
  require db.is_sound() and db.is_trail(trail) and trail.size >= 2

  // The reader never comes back to the headword where they began.
  claim trail[trail.size - 1].headword() != trail[0].headword()

  // Each step takes them nearer to depth 0, where there are only basic words.
  claim 0 <= trail[trail.size - 1].depth() <= trail[0].depth() - (trail.size - 1)

  if trail.size > 2 { every_trail_leads_down(db, trail[..trail.size - 1]) }
}

// ## Checking it after each change

fn entries_lead_down(before: State, after: State) -> Bool {
  after.terms.all_changes(before.terms, (_, _, new_row) => {
    term = new_row else return true
    term.uses().all(used => after.terms.get(used) is some(lower) and lower.depth() < term.depth())
  })
}

fn needed_words_stay(before: State, after: State) -> Bool {
  after.terms.all_changes(before.terms, (word, _, new_row) => {
    users = after.terms.all_with_key(it => it.needs, word).values()
    users.all(user => new_row is some(term) and term.depth() < user.depth())
  })
}

// ## Keeping it

// Returns how deep an entry with these words would be, and refuses any that aren't terms.
fn State.depth_over(self, uses: [Text]) -> Depth {
  if not uses.all(used => @terms.has(used)) {
    missing = uses.filter(used => not @terms.has(used)).join(", ")
    fail calls.invalid("This isn't ready, since these words aren't basic or accepted: {missing}.")
  }

  graph.depth_above(uses.map(used => @terms.get(used)?.depth() else 0))
}

// No entry uses a new word yet, so only a revision can make a circle, or change others' depths.
fn State.replace_entry(edit self, word: Str, entry: Entry) {
  proved require every used in entry.uses { @terms.row(used) is not none }
  claim if succeeds and old @is_grounded() { @is_grounded() }

  @terms.put(word, :accepted(entry))
  definitions = @accepted_definitions()
  depths = graph.depths(definitions)
  if not definitions.all((defined, _) => depths.has(defined)) {
    fail circle_refusal(definitions, word)
  }

  @save_depths(depths)
}

fn State.accepted_definitions(self) -> Graph {
  claim every word: Text { result.get(word) == @entry(word)?.uses }

  terms = @terms.all().to_map()
  var definitions = Graph()
  for word, term in terms {
    invariant every done: Text {
      definitions.get(done) == if _rest.has(done) { none } else { @entry(done)?.uses }
    }

    if term is :accepted(entry) { definitions[word] = entry.uses }
  }

  definitions
}

fn State.save_depths(edit self, depths: Map<Text, Depth>) {
  for word, depth in depths {
    invariant every other: Text {
      @terms.row(other)
        == if not _rest.has(other)
            and depths.get(other) is some(new)
            and (old self).entry(other) is some(was) {
              some(Term.accepted(Entry { ..was, depth: new }))
            } else {
              (old @terms).row(other)
            }
    }

    if @entry(word) is some(saved) and saved.depth != depth {
      @terms.put(word, :accepted(Entry { ..saved, depth }))
    }
  }
}

fn circle_refusal(definitions: Graph, word: Str) -> calls.CallError {
  spelled = graph.circles(definitions, word).map(circle => circle.words.join(" → "))
  calls.invalid("This would make a circle: {spelled.join(", and ")}.")
}
