// Undoing an entry's last revision.
part of state

// An undo as an editor was offered it, with the wording that would come back. The page sends this
// back when they confirm.
pub data Undo { word: Text, wording: Wording, version: Text }

pub fn Undo.new(word: Str, replaced: Replaced) -> Undo {
  Undo { word, wording: replaced.entry.wording, version: replaced.version }
}

const changed_since = "This entry has changed since you pressed “Undo last revision”."

pub fn State.undo(edit self, edit tx: Tx, seen: Seen<Undo>) {
  // It undoes the revision that the editor was offered, and publishes the wording that they saw.
  claim if succeeds {
    (old @replaced).row(seen.value.word)?.version == seen.value.version
      and @entry(seen.value.word)?.wording == seen.value.wording
  }

  permit(tx.role, :undo_revision)
  word = seen.value.word
  replaced = @replaced.get(word)
    else fail calls.not_found("{changed_since} There's no longer a revision to undo.")
  seen.check_unchanged(Undo(word, replaced), message: changed_since)
  if @entry(word) is none { panic("a replaced entry goes when its word is withdrawn") }

  // A proposal holds its forms against other words, but a replaced entry doesn't.
  Entry { wording, writer_id, first_writer_id, editor_id, accepted, .. } = replaced.entry
  if @why_cant_have_forms(teammate(tx.user_id, tx.role), word, wording.forms) is some(reason) {
    fail cant_undo(reason)
  }

  credits = Credits { writer_id, first_writer_id, editor_id, accepted }
  gone = "These words are no longer basic or accepted"
  @publish_entry(word, wording, credits, if_missing: gone) catch refusal {
    fail cant_undo(refusal.message)
  }

  @replaced.remove(word)
  _ = @record(edit tx, word, :undone)
}

fn cant_undo(reason: Str) -> calls.CallError {
  calls.invalid("The old wording can't come back. {reason}")
}

// ## Checking it after each change

spec fn State.keeps_only_earlier_versions(self) -> Bool {
  every word: Text { @keeps_earlier_version_of(word) }
}

// A replaced entry is an earlier version of the published one, and is filed as that is.
spec fn State.keeps_earlier_version_of(self, word: Text) -> Bool {
  if @replaced.row(word) is some(Replaced { entry: was, .. }) {
    @entry(word)?.first_writer_id == was.first_writer_id
      and spelling.spells(was.wording.headword, word)
      and are_as_shown(was.wording.forms)
  }
}

fn replaced_are_earlier_versions(before: State, after: State) -> Bool {
  after.terms.all_changes(before.terms, (word, _, _) => after.has_sound_replaced_row(word))
    and after.replaced.all_changes(
      before.replaced,
      (word, _, _) => after.has_sound_replaced_row(word),
    )
}

fn State.has_sound_replaced_row(self, word: Str) -> Bool {
  claim if result { @keeps_earlier_version_of(word) }

  was = @replaced.get(word)?.entry else return true
  @entry(word)?.first_writer_id == was.first_writer_id
    and keys_match(word, was.wording.headword, was.wording.forms)
}

// Whether a change brought back the word's replaced entry, used that up, and left any proposal
// alone. An entry's `uses` and `depth` are worked out afresh, and have rules of their own.
fn is_undo(before: State, after: State, word: Str) -> Bool {
  before.replaced.get(word) is some(replaced)
    and after.entry(word) is some(now)
    and now == Entry { ..replaced.entry, uses: now.uses, depth: now.depth }
    and not after.replaced.has(word)
    and after.proposals.get(word) == before.proposals.get(word)
}

fn replaced_entries_are_kept(before: State, after: State) -> Bool {
  after.terms.all_changes(before.terms, (word, _, _) => keeps_replaced(before, after, word))
    and after.replaced.all_changes(before.replaced, (word, _, _) => {
      keeps_replaced(before, after, word)
    })
}

fn keeps_replaced(before: State, after: State, word: Str) -> Bool {
  kept = after.replaced.get(word)
  (was, now) = (before.terms.get(word), after.terms.get(word))
  some(:accepted(revised)) = was else return kept is none or kept == before.replaced.get(word)
  if now is none or is_undo(before, after, word) { return kept is none }
  if is_same_but_for_depth(was, now) { return kept == before.replaced.get(word) }
  kept is some(Replaced { entry, version })
    and entry == revised
    and after.history.has((word, version))
    and not before.history.has((word, version))
}
