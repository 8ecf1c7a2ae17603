// Opening, rewording and discarding a proposal.
part of state

// Opens a proposal, and returns its word. If that already has an entry, this is a revision of it.
pub fn State.propose(edit self, edit tx: Tx, wording: Wording) -> Text {
  writer = teammate(tx.user_id, tx.role)
  word = spelling.key(wording.headword)
  if @why_cant_propose(writer, word) is some(reason) {
    fail calls.invalid(reason, field: "headword")
  }

  @refuse_taken_forms(writer, word, wording.forms)
  @refuse_if_published(word, wording)
  version = @record(edit tx, word, :proposed(wording))
  @proposals.insert(word, Proposal { wording, writer_id: writer.id, version, changed: tx.now })
  word
}

fn State.refuse_if_published(self, word: Str, wording: Wording) {
  if @entry(word)?.wording == wording {
    fail calls.invalid("That's the published wording, so there's nothing to review.")
  }
}

// Returns why a word can't be given a new proposal: it's basic, it has one already, or it's another
// word's form. An entry doesn't stop it.
pub fn State.why_cant_propose(self, viewer: Teammate, word: Str) -> Text? {
  if @terms.get(word) is some(:basic(_)) {
    return "“{word}” is a basic word, so it needs no entry."
  }

  open = @proposal(viewer, word) else return @why_cant_have_spelling(word, word)
  "{@name_of(open.writer_id)} has already proposed “{word}”."
}

// This also sends a returned proposal back to the editors.
pub fn State.reword(edit self, edit tx: Tx, word: Str, wording: Wording) {
  proposal = @proposal_to(:reword, tx, word)
  if spelling.key(wording.headword) != word {
    fail calls.invalid(
      "Only its capitals can change. To define another word, propose that one.",
      field: "headword",
    )
  }

  @refuse_taken_forms(teammate(tx.user_id, tx.role), word, wording.forms)
  @refuse_if_published(word, wording)
  if wording == proposal.wording and proposal.return_note is none { return }
  version = @record(edit tx, word, :reworded(wording))
  @proposals.put(word, Proposal {
    ..proposal,
    wording,
    return_note: none,
    version,
    changed: tx.now,
  })
}

pub fn State.discard(edit self, edit tx: Tx, seen: Seen<ProposalVersion>) {
  _ = @proposal_as_read(:discard, tx, seen.value)
  @proposals.remove(seen.value.word)
  _ = @record(edit tx, seen.value.word, :discarded)
}
