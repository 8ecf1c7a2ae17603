// What's true of the saved rows between changes. `State.invariants` tests it, even at a start, so
// the proof of a rule may rest on it.
part of state

spec fn State.is_sound(self) -> Bool {
  @is_grounded()
    and @is_filed_as_shown()
    and @has_no_proposed_basic_word()
    and @has_one_word_to_a_spelling()
    and @keeps_only_earlier_versions()
}

pub proof fn new_state_is_sound() { claim State {}.is_sound() }

// ## Walking all the rows, at a start

fn State.has_sound_rows(self) -> Bool {
  claim if result { @is_sound() }

  words = @terms.all().keys() + @proposals.all().keys() + @replaced.all().keys()
  for at, word in words {
    invariant every done in words[..at] { @is_sound_at(done) }

    if not @has_sound_rows_for(word) { return false }
  }

  prove every word: Text { @is_sound_at(word) }
  true
}

spec fn State.is_sound_at(self, word: Text) -> Bool {
  (if @terms.row(word) is some(term) { @is_supported(term) })
    and @files_as_shown(word)
    and @keeps_earlier_version_of(word)
    and is_unproposed_if_basic(@proposals.row(word), @terms.row(word))
    and every spelled: Text {
      if @owns(word, spelled) { @is_free_for(word, spelled) }
    }
}

fn State.has_sound_rows_for(self, word: Str) -> Bool {
  claim if result { @is_sound_at(word) }

  (term, proposal) = (@terms.get(word), @proposals.get(word))
  if term is some(saved) and not (@leads_down(saved) and @has_no_rival(word, saved.forms())) {
    return false
  }

  if term is some(:accepted(entry)) and entry.uses != spelling.words_in(entry.wording.definition) {
    return false
  }

  if proposal is some(open) and not @has_no_rival(word, open.wording.forms) { return false }
  is_unproposed_if_basic(proposal, term) and @is_filed_right(word) and @has_sound_replaced_row(word)
}

// ## A basic word has no proposal

spec fn State.has_no_proposed_basic_word(self) -> Bool {
  every word: Text {
    is_unproposed_if_basic(@proposals.row(word), @terms.row(word))
  }
}

// Either table can break this, by gaining a proposal or a term.
fn basic_words_stay_unproposed(before: State, after: State) -> Bool {
  after.proposals.all_changes(
    before.proposals,
    (word, _, proposal) => is_unproposed_if_basic(proposal, after.terms.get(word)),
  )
    and after.terms.all_changes(
      before.terms,
      (word, _, term) => is_unproposed_if_basic(after.proposals.get(word), term),
    )
}

fn is_unproposed_if_basic(proposal: Proposal?, term: Term?) -> Bool {
  proposal is none or term is not some(:basic(_))
}
