// The changes that writers make to the workshop.
part of state

// Opens a proposal, and returns its word. If that already has an entry, this is a revision of it.
pub fn State.propose(edit self, edit tx: Tx, wording: Wording) -> Text {
  writer = teammate(tx.user_id, tx.role)
  word = spelling.key(wording.headword)
  if @why_taken(writer, word) is some(reason) { fail calls.invalid(reason, field: "headword") }

  @refuse_taken_forms(writer, word, wording.forms)
  @refuse_if_published(word, wording)
  version = @record(edit tx, word, :proposed(wording))
  @proposals.insert(word, Proposal { wording, writer_id: writer.id, version, changed: tx.now })
  word
}

fn State.refuse_if_published(self, word: Str, wording: Wording) {
  if @entry(word)?.wording == wording {
    fail calls.invalid("That's the published wording, so there's nothing to review.")
  }
}

// Returns why a word can't be proposed, or none if it can.
pub fn State.why_taken(self, viewer: Teammate, word: Str) -> Text? {
  if @terms.get(word) is some(:basic(_)) {
    return "“{word}” is a basic word, so it needs no entry."
  }

  open = @proposal(viewer, word) else return @why_not_for(word, word)
  "{@name_of(open.writer_id)} has already proposed “{word}”."
}

// This also sends a returned proposal back to the editors.
pub fn State.reword(edit self, edit tx: Tx, word: Str, wording: Wording) {
  proposal = @proposal_to(:reword, tx, word)
  if spelling.key(wording.headword) != word {
    fail calls.invalid(
      "Only its capitals can change. To define another word, propose that one.",
      field: "headword",
    )
  }

  @refuse_taken_forms(teammate(tx.user_id, tx.role), word, wording.forms)
  @refuse_if_published(word, wording)
  if wording == proposal.wording and proposal.return_note is none { return }
  version = @record(edit tx, word, :reworded(wording))
  @proposals.put(word, Proposal {
    ..proposal,
    wording,
    return_note: none,
    version,
    changed: tx.now,
  })
}

// A proposal as someone read it. The page sends this back with their decision. `edition` is that
// of the word's entry, and only stops an acceptance.
pub data Reading { word: Text, wording: Wording, version: Text, edition: Int }

pub fn State.reading(self, _viewer: Teammate, word: Str, proposal: Proposal) -> Reading {
  Reading { word, wording: proposal.wording, version: proposal.version, edition: @edition(word) }
}

// How often the word's entry has changed. History only grows, so this never comes back to an
// earlier value, even if the entry does.
fn State.edition(self, word: Str) -> Int {
  lines = @history.all().under(word).values()
  lines.count(line => line.happening is :accepted | :undone | :withdrawn)
}

// Returns the proposal that the caller read, unless it has changed since.
fn State.proposal_as_read(self, action: ProposalAction, tx: Tx, seen: Seen<Reading>) -> Proposal {
  proposal = @proposal_to(action, tx, seen.value.word)
  seen.check_unchanged(
    Reading { ..seen.value, wording: proposal.wording, version: proposal.version },
    message: "This proposal has changed since you read it. Please read it again.",
  )

  proposal
}

pub fn State.discard(edit self, edit tx: Tx, seen: Seen<Reading>) {
  _ = @proposal_as_read(:discard, tx, seen)
  @proposals.remove(seen.value.word)
  _ = @record(edit tx, seen.value.word, :discarded)
}

pub fn State.comment(edit self, edit tx: Tx, word: Str, note: Note) {
  permit(tx.role, :see_workshop)
  if @history.count_under(word) == 0 { fail calls.not_found("Nobody has proposed this word yet.") }
  _ = @record(edit tx, word, :commented(note))
}

// Adds a line to a word's history, and returns its id.
fn State.record(edit self, edit tx: Tx, word: Str, take happening: Happening) -> Text {
  id = tx.new_id()
  @history.insert((word, id), Event { happening, person_id: tx.user_id, at: tx.now })
  id
}
