// The dictionary's promise: every accepted definition leads back to the basic vocabulary.
//
// Each term has a depth, which is 0 for a basic word. An entry may only use terms that are less
// deep than itself, so looking words up always goes downward, and has to stop at a basic word.
part of state

spec fn State.is_grounded(self) -> Bool {
  every word: Text {
    if @terms.row(word) is some(term) { @is_held_up(term) }
  }
}

spec fn State.is_held_up(self, term: Term) -> Bool {
  every used in term.uses() {
    @terms.row(used) is some(lower) and lower.depth() < term.depth()
  }
}

pub proof fn new_state_is_grounded() { claim State {}.is_grounded() }

// ## What that means for a reader

// Whether a reader could look up these words in turn, finding each in the entry before it.
spec fn State.is_trail(self, trail: [Text]) -> Bool {
  every at in 1..trail.size {
    @terms.row(trail[at - 1]) is some(term) and term.uses().has(trail[at])
  }
}

pub proof fn every_trail_leads_down(db: State, trail: [Text]) {
  require db.is_grounded() and db.is_trail(trail) and trail.size >= 2

  // The reader never comes back to where they began.
  claim trail[trail.size - 1] != trail[0]

  // They never meet a word that's missing, and each step takes them nearer to depth 0.
  claim db.terms.row(trail[0]) is some(first)
    and db.terms.row(trail[trail.size - 1]) is some(last)
    and 0 <= last.depth() <= first.depth() - (trail.size - 1)

  if trail.size > 2 { every_trail_leads_down(db, trail[..trail.size - 1]) }
}

// ## Checking it after each change

fn uses_are_right(before: State, after: State) -> Bool {
  after.terms.all_new_values(
    before.terms,
    term => if term is :accepted(entry) {
      some((entry.wording.definition, entry.uses))
    } else {
      none
    },
    listed => if listed is some((definition, uses)) {
      uses == spelling.words_in(definition)
    } else {
      true
    },
  )
}

fn entries_lead_down(before: State, after: State) -> Bool {
  after.terms.all_changes(before.terms, (_, _, new_row) => {
    term = new_row else return true
    term.uses().all(used => after.terms.get(used) is some(lower) and lower.depth() < term.depth())
  })
}

fn needed_words_stay(before: State, after: State) -> Bool {
  after.terms.all_changes(before.terms, (word, _, new_row) => {
    users = after.terms.all_with_key(it => it.needs, word).values()
    users.all(user => new_row is some(term) and term.depth() < user.depth())
  })
}

// ## Keeping it

// Returns how deep a new entry would be, or none if it uses a word that isn't basic or accepted.
fn State.depth_over(self, uses: [Text]) -> Depth? {
  if not uses.all(used => @terms.has(used)) { return none }
  graph.depth_above(uses.map(used => @terms.get(used)?.depth() else 0))
}
