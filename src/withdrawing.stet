// Taking a word out of the dictionary. The checks are the same for an entry and a basic word, apart
// from who may do it.
part of state

// A term as someone saw it when they chose to withdraw it. A basic word has no wording, and an
// entry's forms are in its own.
pub data Sighting { word: Text, wording: Wording?, basic_forms: List<Form> = [] }

pub fn State.sighting(self, word: Str) -> Sighting {
  if @terms.get(word) is some(:basic(listed)) {
    return Sighting { word, wording: none, basic_forms: listed.forms }
  }

  Sighting { word, wording: @entry(word)?.wording }
}

pub fn State.withdraw(edit self, edit tx: Tx, seen: Seen<Sighting>) {
  spec is_needed = any spelled: Text {
    (old self).defines(seen.value.word, spelled) and (old self).is_used(spelled)
  }

  spec may_withdraw = match (old @terms).row(seen.value.word) {
    none => false
    some(:basic(listed)) => old tx.role >= Role.chief.rank()
      and seen.value.wording is none
      and seen.value.basic_forms == listed.forms
    some(:accepted(entry)) => old tx.role >= Role.editor.rank()
      and seen.value.wording == entry.wording
      and seen.value.basic_forms.is_empty()
  }

  // It succeeds just when the caller may withdraw the word as they saw it, and no entry needs it
  // or one of its forms.
  claim succeeds == (may_withdraw and not is_needed)

  word = seen.value.word
  term = @terms.get(word) else fail calls.not_found("This word has already been withdrawn.")
  permit(tx.role, withdrawal_of(term))
  seen.check_unchanged(@sighting(word))
  if spellings(word, term.forms()).any(spelled => @is_needed(spelled)) {
    fail calls.invalid(
      "“{word}” can't be withdrawn, since it's needed to define {in_brief(@needed_by(word))}."
    )
  }

  @terms.remove(word)
  @replaced.remove(word)
  _ = @record(edit tx, word, :withdrawn)
}
