// Each word's history: adding to it, and the rules that keep it whole and true.
part of state

// Adds a line to a word's history, and returns its id.
fn State.record(edit self, edit tx: Tx, word: Str, take happening: Happening) -> Text {
  id = tx.new_id()
  @history.insert((word, id), Event { happening, person_id: tx.user_id, at: tx.now })
  id
}

pub fn State.comment(edit self, edit tx: Tx, word: Str, note: Note) {
  permit(tx.role, :see_workshop)
  if @history.count_under(word) == 0 { fail calls.not_found("Nobody has proposed this word yet.") }
  _ = @record(edit tx, word, :commented(note))
}

// ## Checking it after each change

fn history_only_grows(before: State, after: State, tx: Tx) -> Bool {
  after.history.all_old_rows(before.history, _ => false)
    and after.history.all_new_values(
      before.history,
      event => (event.person_id, event.at),
      ((id, at)) => id == tx.user_id and tx.role >= Role.writer.rank() and at == tx.now,
    )
}

fn changes_are_recorded(before: State, after: State) -> Bool {
  for_proposals = after.proposals.all_changes(before.proposals, (word, _, _) => {
    has_one_new_line(before, after, word)
  })

  for_terms = after.terms.all_changes(before.terms, (word, old_row, new_row) => {
    // Listing a basic word, changing its capitals or its forms, and making it a form are the deeds
    // that have no line.
    is_listing = match (old_row, new_row) {
      (none | some(:basic(_)), some(:basic(_))) => true
      (some(:basic(_)), none) => after.is_basic_form(word)
      else => false
    }

    is_listing or is_same_but_for_depth(old_row, new_row) or has_one_new_line(before, after, word)
  })

  for_proposals and for_terms
}

fn State.is_basic_form(self, spelled: Str) -> Bool {
  @terms.all_with_key(it => it.forms, spelled).values().any(term => term is :basic(_))
}

fn has_one_new_line(before: State, after: State, word: Str) -> Bool {
  after.history.count_under(word) == before.history.count_under(word) + 1
}

fn lines_are_true(before: State, after: State) -> Bool {
  after.history.all_changes(before.history, ((word, _), _, new_row) => {
    event = new_row else return true
    has_happened(before, after, word, event.happening)
  })
}

// Whether this, and nothing else, is what a change did to the word. So a comment, for one, can't
// stand in for the line that a deed needs.
fn has_happened(before: State, after: State, word: Str, happening: Happening) -> Bool {
  (was, now) = (before.proposals.get(word), after.proposals.get(word))
  term_stays = is_same_but_for_depth(before.terms.get(word), after.terms.get(word))
  match happening {
    :proposed(wording) => term_stays and was is none and now?.wording == wording
    :reworded(wording) => term_stays
      and was is not none
      and now?.wording == wording
      and now?.return_note is none
      and was != now
    :returned(note) => term_stays
      and was?.wording == now?.wording
      and was?.return_note is none
      and now?.return_note == note
    :commented(_) => term_stays and was == now
    :discarded => term_stays and was is not none and now is none
    :accepted =>
      was is some(proposal) and now is none and after.entry(word)?.wording == proposal.wording
    :withdrawn => was == now and before.terms.has(word) and not after.terms.has(word)
    :undone => is_undo(before, after, word)
  }
}
