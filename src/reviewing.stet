// Accepting and returning a proposal.
part of state

pub fn State.accept(edit self, edit tx: Tx, seen: Seen<Reading>) {
  spec read = seen.value.proposal

  // The proposal hasn't changed since the editor read it, and what's published is its wording.
  claim if succeeds { (old @proposals).row(read.word)?.version == read.version }
  claim if succeeds {
    @terms.row(read.word) is some(:accepted(entry)) and entry.wording == read.wording
  }

  // Nor has its word's entry been undone or withdrawn since.
  claim if succeeds { (old self).edition(read.word) == seen.value.edition }

  claim if succeeds and old @is_grounded() { @is_grounded() }

  // A new entry that's ready isn't refused.
  claim if (old self).is_ready_for(old tx, read, seen.value.edition) { succeeds }

  word = seen.value.proposal.word
  proposal = @proposal_to_review(tx, seen.value.proposal)
  @refuse_if_entry_changed(seen.value)
  @refuse_if_published(word, proposal.wording)
  revised = @entry(word)
  credits = Credits {
    writer_id: proposal.writer_id,
    first_writer_id: revised?.first_writer_id else proposal.writer_id,
    editor_id: tx.user_id,
    accepted: tx.now,
  }

  not_ready = "This isn't ready, since these words aren't basic or accepted"
  @publish_entry(word, proposal.wording, credits, if_missing: not_ready)
  prove if old @is_grounded() { @is_grounded() }
  @proposals.remove(word)
  version = @record(edit tx, word, :accepted)
  if revised is some(was) { @replaced.put(word, Replaced { entry: was, version }) }
}

spec fn State.is_ready_for(self, editor: Tx, read: ProposalVersion, edition: Int) -> Bool {
  @proposals.row(read.word) is some(proposal)
    and @terms.row(read.word) is none
    and (proposal.version, proposal.wording) == (read.version, read.wording)
    and @edition(read.word) == edition
    and proposal.return_note is none
    and editor.role >= Role.editor.rank()
    and editor.user_id != proposal.writer_id
    and spelling.has_letter_or_digit(read.word)
    and have_letters(proposal.wording.forms)
    and every used in spelling.words_in(proposal.wording.definition) { @is_defined(used) }
}

pub fn State.send_back(edit self, edit tx: Tx, seen: Seen<ProposalVersion>, note: Note) {
  proposal = @proposal_to_review(tx, seen.value)
  version = @record(edit tx, seen.value.word, :returned(note))
  returned = Proposal { ..proposal, return_note: note, version, changed: tx.now }
  @proposals.put(seen.value.word, returned)
}

fn State.proposal_to_review(self, tx: Tx, read: ProposalVersion) -> Proposal {
  proposal = @proposal_as_read(:review, tx, read)
  if proposal.return_note is not none {
    fail calls.invalid("This has been returned, so its writer has to send it again first.")
  }

  proposal
}
