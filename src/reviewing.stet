// The changes that editors make.
part of state

pub fn State.accept(edit self, edit tx: Tx, seen: Seen<Reading>) {
  // What's published is the wording that the editor read.
  claim if succeeds {
    @terms.row(seen.value.word) is some(:accepted(entry)) and entry.wording == seen.value.wording
  }

  word = seen.value.word
  proposal = @proposal_to_review(tx, seen)
  if @terms.has(word) { fail calls.invalid("“{word}” is already in the dictionary.") }
  uses = spelling.words_in(proposal.wording.definition)
  depth = @depth_over(uses) else {
    missing = uses.filter(used => not @terms.has(used))
    fail calls.invalid(
      "This isn't ready, since these words aren't basic or accepted: {missing.join(", ")}."
    )
  }

  Proposal { wording, writer_id, first_writer_id, .. } = proposal
  entry = Entry {
    wording,
    writer_id,
    first_writer_id,
    editor_id: tx.user_id,
    accepted: tx.now,
    uses,
    depth,
  }

  @terms.put(word, :accepted(entry))
  @proposals.remove(word)
  @record(edit tx, word, :accepted)
}

pub fn State.send_back(edit self, edit tx: Tx, seen: Seen<Reading>, note: Note) {
  proposal = @proposal_to_review(tx, seen)
  returned = Proposal { ..proposal, return_note: note, version: tx.new_id(), changed: tx.now }
  @proposals.put(seen.value.word, returned)
  @record(edit tx, seen.value.word, :returned(note))
}

fn State.proposal_to_review(self, tx: Tx, seen: Seen<Reading>) -> Proposal {
  proposal = @proposal_as_read(:review, tx, seen)
  if proposal.return_note is not none {
    fail calls.invalid("This has been returned, so its writer has to send it again first.")
  }

  proposal
}
