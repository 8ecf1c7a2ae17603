// Who may see and do what. Queries and mutations ask here, and don't test the caller themselves.
part of state

pub type Action = see_workshop | withdraw_entry | undo_revision | edit_vocabulary

// Returns why a role may not do something, or none if it may. The first row that matches wins.
table role_refusal(action: Action, role: Role) -> Str? {
  _                | :chief             => none
  :edit_vocabulary | _                  => "Only the chief editor can change the basic vocabulary."
  :withdraw_entry  | :editor            => none
  :withdraw_entry  | _                  => "Only an editor can withdraw an entry."
  :undo_revision   | :editor            => none
  :undo_revision   | _                  => "Only an editor can undo a revision."
  :see_workshop    | :writer or :editor => none
  :see_workshop    | _                  => "The workshop is only for the team's writers and editors."
}

pub fn may(rank: Int, action: Action) -> Bool {
  role_refusal(action, roles.with_rank(rank)) is none
}

pub fn permit(rank: Int, action: Action) {
  if role_refusal(action, roles.with_rank(rank)) is some(reason) { fail calls.forbidden(reason) }
}

pub table withdrawal_of(term: Term) -> Action {
  :basic(_)    => :edit_vocabulary
  :accepted(_) => :withdraw_entry
}

// ## Reading the workshop

// Someone who may see the workshop. Its tables are private, and each function that reads them takes
// one of these, so a query can't skip the check.
pub check Teammate { pub readonly id: Text, pub readonly rank: Int }

pub fn teammate(id: Str, rank: Int) -> Teammate {
  claim succeeds == (rank >= Role.writer.rank())

  permit(rank, :see_workshop)
  Teammate { id, rank }
}

pub fn State.proposal(self, _viewer: Teammate, word: Str) -> Proposal? { @proposals.get(word) }

pub fn State.all_proposals(self, _viewer: Teammate) -> Map<Text, Proposal> {
  @proposals.all().to_map()
}

pub fn State.replaced_entry(self, _viewer: Teammate, word: Str) -> Replaced? { @replaced.get(word) }

pub fn State.history_of(self, _viewer: Teammate, word: Str) -> Map<(Text, Text), Event> {
  @history.all().under(word).reversed().to_map()
}

// ## Acting on a proposal

// To review is to accept or to return.
pub type ProposalAction = reword | discard | review

// What someone has had to do with a proposal. An earlier writer wrote the entry that it revises, or
// last revised that.
type Involvement = writer | earlier_writer | outsider

table proposal_refusal(action: ProposalAction, involvement: Involvement, is_editor: Bool) -> Str? {
  :reword or :discard | :writer         | _     => none
  :reword             | _               | _     => "Only its writer can change a proposal's wording."
  :discard            | _               | true  => none
  :discard            | _               | false => "Only its writer or an editor can discard a proposal."
  :review             | _               | false => "Only an editor can accept or return a proposal."
  :review             | :writer         | true  => "This is your own entry, so another editor has to review it."
  :review             | :earlier_writer | true  => "This revises your own entry, so another editor has to review it."
  :review             | :outsider       | true  => none
}

// Returns why they may not do `action` to this proposal, or none if they may. `revised` is the
// word's published entry.
pub fn Teammate.refusal(self, action: ProposalAction, proposal: Proposal, revised: Entry?) -> Str? {
  from constants

  involvement: Involvement = if proposal.writer_id == @id {
    :writer
  } else if revised?.first_writer_id == @id or revised?.writer_id == @id {
    :earlier_writer
  } else {
    :outsider
  }

  proposal_refusal(action, involvement, is_editor: @rank >= Role.editor.rank())
}

// Returns the proposal if the caller may do `action` to it, and otherwise tells them why not.
pub fn State.proposal_to(self, action: ProposalAction, tx: Tx, word: Str) -> Proposal {
  caller = teammate(tx.user_id, tx.role)
  proposal = @proposals.get(word)
    else fail calls.not_found("This proposal has already been accepted or discarded.")
  if caller.refusal(action, proposal, @entry(word)) is some(reason) { fail calls.forbidden(reason) }
  proposal
}
