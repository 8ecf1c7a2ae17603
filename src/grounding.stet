// The dictionary's promise: every accepted definition leads back to the basic vocabulary.
//
// Each term has a depth, which is 0 for a basic word. An entry may only use terms that are less
// deep than itself, so looking words up always goes downward, and has to stop at a basic word.
part of state

spec fn State.is_grounded(self) -> Bool {
  every word: Text {
    if @terms.row(word) is some(term) { @is_held_up(term) }
  }
}

spec fn State.is_held_up(self, term: Term) -> Bool {
  every used in term.uses() {
    @terms.row(used) is some(lower) and lower.depth() < term.depth()
  }
}

pub proof fn new_state_is_grounded() { claim State {}.is_grounded() }

// ## What that means for a reader

// Whether a reader could look up these words in turn, finding each in the entry before it.
spec fn State.is_trail(self, trail: [Text]) -> Bool {
  every at in 1..trail.size {
    @terms.row(trail[at - 1]) is some(term) and term.uses().has(trail[at])
  }
}

pub proof fn every_trail_leads_down(db: State, trail: [Text]) {
  require db.is_grounded() and db.is_trail(trail) and trail.size >= 2

  // The reader never comes back to where they began.
  claim trail[trail.size - 1] != trail[0]

  // They never meet a word that's missing, and each step takes them nearer to depth 0.
  claim db.terms.row(trail[0]) is some(first)
    and db.terms.row(trail[trail.size - 1]) is some(last)
    and 0 <= last.depth() <= first.depth() - (trail.size - 1)

  if trail.size > 2 { every_trail_leads_down(db, trail[..trail.size - 1]) }
}

// ## Checking it after each change

fn uses_are_right(before: State, after: State) -> Bool {
  after.terms.all_new_values(
    before.terms,
    term => if term is :accepted(entry) {
      some((entry.wording.definition, entry.uses))
    } else {
      none
    },
    listed => if listed is some((definition, uses)) {
      uses == spelling.words_in(definition)
    } else {
      true
    },
  )
}

fn entries_lead_down(before: State, after: State) -> Bool {
  after.terms.all_changes(before.terms, (_, _, new_row) => {
    term = new_row else return true
    term.uses().all(used => after.terms.get(used) is some(lower) and lower.depth() < term.depth())
  })
}

fn needed_words_stay(before: State, after: State) -> Bool {
  after.terms.all_changes(before.terms, (word, _, new_row) => {
    users = after.terms.all_with_key(it => it.needs, word).values()
    users.all(user => new_row is some(term) and term.depth() < user.depth())
  })
}

// ## Keeping it

// Returns how deep an entry with these words would be, and refuses any that aren't terms.
fn State.depth_over(self, uses: [Text]) -> Depth {
  if not uses.all(used => @terms.has(used)) {
    missing = uses.filter(used => not @terms.has(used)).join(", ")
    fail calls.invalid("This isn't ready, since these words aren't basic or accepted: {missing}.")
  }

  graph.depth_above(uses.map(used => @terms.get(used)?.depth() else 0))
}

// No entry uses a new word yet, so only a revision can make a circle, or change others' depths.
fn State.replace_entry(edit self, word: Str, entry: Entry) {
  proved require every used in entry.uses { @terms.row(used) is not none }
  claim if succeeds and old @is_grounded() { @is_grounded() }

  @terms.put(word, :accepted(entry))
  definitions = @accepted_definitions()
  depths = graph.depths(definitions)
  if not definitions.all((defined, _) => depths.has(defined)) {
    fail circle_refusal(definitions, word)
  }

  @save_depths(depths)
}

fn State.accepted_definitions(self) -> Graph {
  claim every word: Text { result.get(word) == @entry(word)?.uses }

  terms = @terms.all().to_map()
  var definitions = Graph()
  for word, term in terms {
    invariant every done: Text {
      definitions.get(done) == if _rest.has(done) { none } else { @entry(done)?.uses }
    }

    if term is :accepted(entry) { definitions[word] = entry.uses }
  }

  definitions
}

fn State.save_depths(edit self, depths: Map<Text, Depth>) {
  for word, depth in depths {
    invariant every other: Text {
      @terms.row(other)
        == if not _rest.has(other)
            and depths.get(other) is some(new)
            and (old self).entry(other) is some(was) {
              some(Term.accepted(Entry { ..was, depth: new }))
            } else {
              (old @terms).row(other)
            }
    }

    if @entry(word) is some(saved) and saved.depth != depth {
      @terms.put(word, :accepted(Entry { ..saved, depth }))
    }
  }
}

fn circle_refusal(definitions: Graph, word: Str) -> calls.CallError {
  spelled = graph.circles(definitions, word).map(circle => circle.words.join(" → "))
  calls.invalid("This would make a circle: {spelled.join(", and ")}.")
}
