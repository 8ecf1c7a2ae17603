// Undoing an entry's last revision.
part of state

// ## Checking it after each change

fn replaced_entries_are_kept(before: State, after: State) -> Bool {
  after.terms.all_changes(before.terms, (word, _, _) => keeps_replaced(before, after, word))
    and after.replaced.all_changes(before.replaced, (word, _, _) => {
      keeps_replaced(before, after, word)
    })
}

fn keeps_replaced(before: State, after: State, word: Str) -> Bool {
  kept = after.replaced.get(word)
  (was, now) = (before.terms.get(word), after.terms.get(word))
  some(:accepted(revised)) = was else return kept is none or kept == before.replaced.get(word)
  if is_same_but_for_depth(was, now) { return kept == before.replaced.get(word) }
  if now is none { return kept is none }
  kept is some(Replaced { entry, version })
    and entry == revised
    and after.history.has((word, version))
    and not before.history.has((word, version))
}
