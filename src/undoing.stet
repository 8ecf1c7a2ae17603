// Undoing an entry's last revision.
part of state

// An undo as an editor was offered it, with the wording that would come back. The page sends this
// back when they confirm.
pub data Undo { word: Text, wording: Wording, version: Text }

pub fn Undo.new(word: Str, replaced: Replaced) -> Undo {
  Undo { word, wording: replaced.entry.wording, version: replaced.version }
}

const changed_since = "This entry has changed since you pressed “Undo last revision”."

pub fn State.undo(edit self, edit tx: Tx, seen: Seen<Undo>) {
  permit(tx.role, :undo_revision)
  word = seen.value.word
  replaced = @replaced.get(word)
    else fail calls.not_found("{changed_since} There's no longer a revision to undo.")
  seen.check_unchanged(Undo(word, replaced), message: changed_since)

  // The wording was sound when it was replaced, but other words may have changed since.
  was = replaced.entry
  if @why_forms_taken(teammate(tx.user_id, tx.role), word, was.wording.forms) is some(reason) {
    fail cant_undo(reason)
  }

  missing = was.uses.filter(used => @published_word(used) is none)
  if not missing.is_empty() {
    fail cant_undo("These words are no longer basic or accepted: {missing.join(", ")}.")
  }

  @replace_entry(word, was) catch refusal { fail cant_undo(refusal.message) }
  @replaced.remove(word)
  _ = @record(edit tx, word, :undone)
}

fn cant_undo(reason: Str) -> calls.CallError {
  calls.invalid("The old wording can't come back. {reason}")
}

// ## Checking it after each change

// Whether a change brought back the word's replaced entry, used that up, and left any proposal
// alone.
fn is_undo(before: State, after: State, word: Str) -> Bool {
  before.replaced.get(word) is some(replaced)
    and is_same_but_for_depth(Term.accepted(replaced.entry), after.terms.get(word))
    and not after.replaced.has(word)
    and after.proposals.get(word) == before.proposals.get(word)
}

fn replaced_entries_are_kept(before: State, after: State) -> Bool {
  after.terms.all_changes(before.terms, (word, _, _) => keeps_replaced(before, after, word))
    and after.replaced.all_changes(before.replaced, (word, _, _) => {
      keeps_replaced(before, after, word)
    })
}

fn keeps_replaced(before: State, after: State, word: Str) -> Bool {
  kept = after.replaced.get(word)
  (was, now) = (before.terms.get(word), after.terms.get(word))
  some(:accepted(revised)) = was else return kept is none or kept == before.replaced.get(word)
  if is_same_but_for_depth(was, now) { return kept == before.replaced.get(word) }
  if now is none or is_undo(before, after, word) { return kept is none }
  kept is some(Replaced { entry, version })
    and entry == revised
    and after.history.has((word, version))
    and not before.history.has((word, version))
}
