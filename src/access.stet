// Who may see and do what. Queries and mutations ask here, and don't test the caller themselves.
part of state

pub type Action = see_workshop | withdraw_entry | edit_vocabulary

// Returns why a role may not do something, or none if it may. The first row that matches wins.
table role_refusal(action: Action, role: Role) -> Str? {
  _                | :chief             => none
  :edit_vocabulary | _                  => "Only the chief editor can change the basic vocabulary."
  :withdraw_entry  | :editor            => none
  :withdraw_entry  | _                  => "Only an editor can withdraw an entry."
  :see_workshop    | :writer or :editor => none
  :see_workshop    | _                  => "The workshop is only for the team's writers and editors."
}

pub fn may(rank: Int, action: Action) -> Bool {
  role_refusal(action, roles.with_rank(rank)) is none
}

pub fn permit(rank: Int, action: Action) {
  if role_refusal(action, roles.with_rank(rank)) is some(reason) { fail calls.forbidden(reason) }
}
