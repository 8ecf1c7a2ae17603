// A saved proposal's standing, which the workshop's list and the proposal's screen both show.
import ../share/faults { Faults }
import ./rows { Proposal }
import ./state { State }

// The workshop counts and sorts its proposals in this order.
pub type Standing =
  | ready
  | waiting
  | unknown_words
  | circular
  | drops_form
  | unchanged  // An undo has made its entry the same as it is.
  | returned
  | letterless  // An earlier release let its headword or a form be a lone accent.
  | wordless    // Its definition has no words, though none is saved like that today.

// The worst problem decides. `faults` are those of the proposal's definition.
pub fn standing_of(db: State, word: Str, proposal: Proposal, faults: Faults) -> Standing {
  claim if result is :ready { faults.is_empty() }

  if proposal.return_note is not none { return :returned }
  if db.why_letterless(word, proposal.wording.forms) is not none { return :letterless }
  if db.entry(word)?.wording == proposal.wording { return :unchanged }
  if faults.drops_form { return :drops_form }
  if faults.has_no_words { return :wordless }
  if faults.is_circular { return :circular }
  if faults.has_unknown_words { return :unknown_words }
  if faults.has_pending_words { return :waiting }
  :ready
}
