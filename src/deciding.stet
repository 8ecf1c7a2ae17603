// Which changes stop which decisions on a proposal. The page sends back what the person read, and
// the decision is refused if any of that has changed.
// - A return or a discard sends a `ProposalVersion`, so only a change to the proposal stops it.
// - An acceptance sends a whole `Reading`, so a change to the word's entry stops it too. It would
//   otherwise override an undo or a withdrawal that its editor never saw.
part of state

pub data ProposalVersion { word: Text, wording: Wording, version: Text }

// `edition` is that of the word's entry.
pub data Reading { proposal: ProposalVersion, edition: Int }

fn ProposalVersion.new(word: Str, proposal: Proposal) -> ProposalVersion {
  ProposalVersion { word, wording: proposal.wording, version: proposal.version }
}

pub fn State.reading(self, _viewer: Teammate, word: Str, proposal: Proposal) -> Reading {
  Reading { proposal: ProposalVersion(word, proposal), edition: @edition(word) }
}

// How often the word's entry has changed. History only grows, so this never comes back to an
// earlier value, even if the entry does.
fn State.edition(self, word: Str) -> Int {
  lines = @history.all().under(word).values()
  lines.count(line => line.happening is :accepted | :undone | :withdrawn)
}

// Returns the proposal that the caller read, unless it has changed since.
fn State.proposal_as_read(self, action: ProposalAction, tx: Tx, read: ProposalVersion) -> Proposal {
  proposal = @proposal_to(action, tx, read.word)
  Seen.of(read).check_unchanged(
    ProposalVersion(read.word, proposal),
    message: "This proposal has changed since you read it. Please read it again.",
  )

  proposal
}

fn State.refuse_if_entry_changed(self, read: Reading) {
  Seen.of(read.edition).check_unchanged(
    @edition(read.proposal.word),
    message: "This word's entry has changed since you read the proposal. Please read it again.",
  )
}
