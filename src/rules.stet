// The rules that every change has to keep, whichever mutation makes it. If one is broken, nothing
// is saved. Each `proved require` also has `stet prove` show that no mutation can break its rule.
part of state

fn check_names(before: State, after: State, edit tx: Tx) {
  only_own_name = after.names.all_changes(before.names, (id, _, _) => id == tx.user_id)
  tx.guard_rule(
    "only the chief editor can set someone else's name",
    only_own_name or tx.role >= Role.chief.rank(),
  )
}

fn check_terms(before: State, after: State, edit tx: Tx) {
  only_chief = after.terms.all_changes(before.terms, (_, _, _) => tx.role >= Role.chief.rank())
  kept_only_chief = tx.keeps_rule("only the chief editor changes the basic vocabulary", only_chief)
  proved require kept_only_chief
}

fn check_proposals(before: State, after: State, edit tx: Tx) {
  own_wording = after.proposals.all_new_values(
    before.proposals,
    proposal => (proposal.writer_id, proposal.wording),
    written => written.0 == tx.user_id and tx.role >= Role.writer.rank(),
  )
  kept_own_wording =
    tx.keeps_rule("a proposal is in the name of the teammate who worded it", own_wording)
  proved require kept_own_wording

  same_writers = after.proposals.all_changes(before.proposals, (_, old_row, new_row) => {
    (some(was), some(now)) = (old_row, new_row) else return true
    now.writer_id == was.writer_id and now.first_writer_id == was.first_writer_id
  })

  kept_same_writers = tx.keeps_rule("a proposal never changes hands", same_writers)
  proved require kept_same_writers

  writer_or_editor = after.proposals.all_old_rows(
    before.proposals,
    proposal => proposal.writer_id == tx.user_id or tx.role >= Role.editor.rank(),
  )
  kept_writer_or_editor =
    tx.keeps_rule("only its writer or an editor touches a proposal", writer_or_editor)
  proved require kept_writer_or_editor
}

fn check_history(before: State, after: State, edit tx: Tx) {
  only_grows = after.history.all_old_rows(before.history, _ => false)
    and after.history.all_new_values(
      before.history,
      event => event.person_id,
      id => id == tx.user_id,
    )
  kept_only_grows = tx.keeps_rule("history is only added to, and in one's own name", only_grows)
  proved require kept_only_grows
}
