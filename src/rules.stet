// The rules that every change has to keep, whichever mutation makes it. If one is broken, nothing
// is saved. Each `proved require` also has `stet prove` show that no mutation can break its rule.
//
// That proof only covers what `rules` and `invariants` list themselves, so they aren't split up.
// The rules are in groups, whose functions follow in the same order unless a heading names another
// file.
part of state

pub State is saved_state.Stored {
  keeps_members = true
  keeps_jobs = true
  staff_role = Role.chief.rank()  // The lowest rank for an export that takes `Staff`.

  fn rules(before: State, after: State, edit tx: Tx) {
    // A new table won't compile until it's listed here, as a reminder to give it rules.
    State { names: _, terms: _, proposals: _, history: _, replaced: _ } = after

    // ## Names

    kept_names = tx.keeps_rule(
      "only the chief editor can set someone else's name",
      names_are_own(before, after, tx),
    )
    proved require kept_names

    // ## What's published

    // `keeps_rule` would have this proved from any rows at all. But if a basic word had a proposal,
    // an editor could accept that in its place. So it's a guard, and is proved from rows with none.
    is_chiefs = chief_keeps_vocabulary(before, after, tx)
    tx.guard_rule("only the chief editor changes the basic vocabulary", is_chiefs)
    if not tx.skips_proof {
      proved require if before.has_no_proposed_basic_word() { is_chiefs }
    }

    kept_review = tx.keeps_rule(
      "an entry is a proposal, accepted as it stood by another editor, or is an editor's undo",
      entries_are_reviewed(before, after, tx),
    )
    proved require kept_review

    kept_credit = tx.keeps_rule(
      "a new entry names only its proposal's writer",
      new_entries_name_their_writer(before, after),
    )
    proved require kept_credit

    // This isn't an invariant, since earlier releases published such spellings.
    kept_letters = tx.keeps_rule(
      "a word gains no published spelling that lacks a letter or a digit",
      new_spellings_have_letters(before, after),
    )
    proved require kept_letters

    // ## Who may change a proposal, and to what

    kept_wording = tx.keeps_rule(
      "a proposal is in the name of the teammate who worded it",
      wording_is_own(before, after, tx),
    )
    proved require kept_wording

    kept_revisions = tx.keeps_rule(
      "a revision differs from the published wording",
      revisions_differ(before, after),
    )
    proved require kept_revisions

    kept_writers = tx.keeps_rule("a proposal never changes hands", writers_stay(before, after))
    proved require kept_writers

    kept_proposals = tx.keeps_rule(
      "only its writer or an editor touches a proposal",
      proposals_are_left_alone(before, after, tx),
    )
    proved require kept_proposals

    // ## Who may review a proposal

    kept_returns = tx.keeps_rule(
      "only another editor returns a proposal, and only its writer sends it again",
      returns_take_turns(before, after, tx),
    )
    proved require kept_returns

    kept_impartial = tx.keeps_rule(
      "nobody accepts or returns a revision of an entry that names them as its writer or reviser",
      reviewers_are_not_credited(before, after, tx),
    )
    proved require kept_impartial

    // ## A proposal's versions

    kept_versions = tx.keeps_rule(
      "whenever a proposal changes, its version is the id of a new line of its history",
      versions_are_new_lines(before, after),
    )
    proved require kept_versions

    // That implies this, except for a proposal that was saved before versions were lines' ids.
    tx.guard_rule(
      "a proposal doesn't keep its version through a change",
      versions_differ(before, after),
    )

    // ## History, in recording.stet

    kept_history = tx.keeps_rule(
      "history is only added to, and in one's own name",
      history_only_grows(before, after, tx),
    )
    proved require kept_history

    kept_record = tx.keeps_rule(
      "whatever is done to a proposal or an entry is put in its word's history",
      changes_are_recorded(before, after),
    )
    proved require kept_record

    kept_truth =
      tx.keeps_rule("a line of history says what really happened", lines_are_true(before, after))
    proved require kept_truth

    // ## What an undo would bring back, in undoing.stet

    kept_replaced = tx.keeps_rule(
      "just the entry that a word's last revision replaced is kept",
      replaced_entries_are_kept(before, after),
    )
    proved require kept_replaced

    // ## Sound rows, in soundness.stet

    // The mutations keep the rows sound by themselves, without the guards below.
    if not tx.skips_proof {
      proved require if before.is_grounded() { after.is_grounded() }
      proved require if before.is_filed_as_shown() and before.keeps_only_earlier_versions() {
        after.is_filed_as_shown()
      }

      proved require if before.is_sound() { after.keeps_only_earlier_versions() }

      proved require if before.has_no_proposed_basic_word()
          and before.keeps_only_earlier_versions() {
        after.has_no_proposed_basic_word()
      }

      proved require if before.has_no_proposed_basic_word()
          and before.has_one_word_to_a_spelling() {
        after.has_one_word_to_a_spelling()
      }
    }
  }

  // A start tests these too, so they also cover rows that another release saved. Their functions
  // are in filing.stet, grounding.stet, owning.stet, soundness.stet and undoing.stet.
  fn invariants(before: State, after: State, edit checks: saved_state.Checks) {
    kept_uses = checks.keeps_rule(
      "an entry lists just the words of its definition",
      uses_are_right(before, after),
    )
    proved require kept_uses

    checks.guard_rule(
      "an entry uses only terms that are less deep",
      entries_lead_down(before, after),
    )
    checks.guard_rule(
      "a word stays below the entries that need it",
      needed_words_stay(before, after),
    )
    checks.guard_rule("a basic word has no proposal", basic_words_stay_unproposed(before, after))
    checks.guard_rule("no spelling belongs to two words", spellings_have_one_word(before, after))
    checks.guard_rule(
      "a word is filed under its own headword",
      words_are_filed_right(before, after),
    )
    checks.guard_rule(
      "a replaced entry is an earlier version of its word's entry",
      replaced_are_earlier_versions(before, after),
    )

    // At a start every row is new, and its proof can only follow a plain walk through them. The
    // guards above come first, since they name the row that's at fault.
    is_start = before.terms.size() == 0 and before.proposals.size() == 0
    checks.guard_rule("the saved rows are sound", not is_start or after.has_sound_rows())
    proved require if before.is_grounded() and checks.have_passed() { after.is_grounded() }
    proved require if before.is_sound() and checks.have_passed() {
      after.has_no_proposed_basic_word()
    }

    proved require if before.is_sound() and checks.have_passed() {
      after.has_one_word_to_a_spelling()
    }

    proved require if before.is_sound() and checks.have_passed() { after.is_filed_as_shown() }

    proved require if before.is_sound() and checks.have_passed() {
      after.keeps_only_earlier_versions()
    }
  }
}

// ## Names

fn names_are_own(before: State, after: State, tx: Tx) -> Bool {
  after.names.all_changes(
    before.names,
    (id, _, _) => id == tx.user_id or tx.role >= Role.chief.rank(),
  )
}

// ## What's published

fn chief_keeps_vocabulary(before: State, after: State, tx: Tx) -> Bool {
  after.terms.all_changes(before.terms, (_, old_row, new_row) => {
    is_basic = old_row is some(:basic(_)) or new_row is some(:basic(_))
    not is_basic or tx.role >= Role.chief.rank()
  })
}

fn entries_are_reviewed(before: State, after: State, tx: Tx) -> Bool {
  after.terms.all_changes(before.terms, (word, old_row, new_row) => {
    if tx.role < Role.editor.rank() { return false }
    some(:accepted(entry)) = new_row else return true

    // Revising one entry may change the depth of those that use it.
    if is_same_but_for_depth(old_row, new_row) or is_undo(before, after, word) { return true }

    proposal = before.proposals.get(word) else return false
    revised = before.entry(word)
    proposal.return_note is none
      and entry.wording == proposal.wording
      and entry.wording != revised?.wording
      and entry.writer_id == proposal.writer_id
      and (revised is none or entry.first_writer_id == revised?.first_writer_id)
      and entry.editor_id == tx.user_id
      and entry.accepted == tx.now
      and tx.user_id != proposal.writer_id
  })
}

fn is_same_but_for_depth(old_row: Term?, new_row: Term?) -> Bool {
  if old_row is some(:accepted(was)) and new_row is some(:accepted(now)) {
    return Entry { ..was, depth: now.depth } == now
  }

  old_row == new_row
}

fn new_entries_name_their_writer(before: State, after: State) -> Bool {
  after.terms.all_changes(before.terms, (word, _, new_row) => {
    some(:accepted(entry)) = new_row else return true
    writer_id = before.proposals.get(word)?.writer_id
    before.entry(word) is not none
      or (entry.writer_id == writer_id and entry.first_writer_id == writer_id)
  })
}

fn new_spellings_have_letters(before: State, after: State) -> Bool {
  after.terms.all_changes(before.terms, (word, old_row, new_row) => {
    term = new_row else return true
    spellings(word, term.forms()).all(spelled => {
      (old_row is some(was) and (spelled == word or lists(was.forms(), spelled)))
        or spelling.has_letter_or_digit(spelled)
    })
  })
}

// ## Who may change a proposal, and to what

fn wording_is_own(before: State, after: State, tx: Tx) -> Bool {
  after.proposals.all_new_values(
    before.proposals,
    proposal => (proposal.writer_id, proposal.wording),
    ((writer_id, _)) => writer_id == tx.user_id and tx.role >= Role.writer.rank(),
  )
}

// Otherwise accepting it would only change who gets the credit.
fn revisions_differ(before: State, after: State) -> Bool {
  after.proposals.all_changes(before.proposals, (word, old_row, new_row) => {
    now = new_row else return true
    old_row?.wording == now.wording or after.entry(word)?.wording != now.wording
  })
}

fn writers_stay(before: State, after: State) -> Bool {
  after.proposals.all_changes(before.proposals, (_, old_row, new_row) => {
    (some(was), some(now)) = (old_row, new_row) else return true
    now.writer_id == was.writer_id
  })
}

fn proposals_are_left_alone(before: State, after: State, tx: Tx) -> Bool {
  after.proposals.all_old_rows(
    before.proposals,
    proposal => tx.role >= Role.editor.rank()
      or (proposal.writer_id == tx.user_id and tx.role >= Role.writer.rank()),
  )
}

// ## Who may review a proposal

fn returns_take_turns(before: State, after: State, tx: Tx) -> Bool {
  after.proposals.all_changes(before.proposals, (_, old_row, new_row) => {
    now = new_row else return true
    is_writer = tx.user_id == now.writer_id
    match (old_row?.return_note, now.return_note) {
      (none, none) => true
      (none, some(_)) => tx.role >= Role.editor.rank() and not is_writer
      (some(_), none) => is_writer
      (some(old_note), some(note)) => note == old_note
    }
  })
}

fn reviewers_are_not_credited(before: State, after: State, tx: Tx) -> Bool {
  for_acceptances = after.terms.all_changes(before.terms, (word, old_row, new_row) => {
    new_row is none
      or is_same_but_for_depth(old_row, new_row)
      or is_undo(before, after, word)
      or not credits(old_row, tx.user_id)
  })

  for_returns = after.proposals.all_changes(before.proposals, (word, _, new_row) => {
    new_row?.return_note is none or not credits(before.terms.get(word), tx.user_id)
  })

  for_acceptances and for_returns
}

fn credits(term: Term?, user_id: Str) -> Bool {
  term is some(:accepted(entry))
    and (entry.writer_id == user_id or entry.first_writer_id == user_id)
}

// ## A proposal's versions

// No line is ever removed, so a word never gets the same version twice, even in another proposal.
fn versions_are_new_lines(before: State, after: State) -> Bool {
  after.proposals.all_changes(before.proposals, (word, _, new_row) => {
    now = new_row else return true
    after.history.has((word, now.version)) and not before.history.has((word, now.version))
  })
}

fn versions_differ(before: State, after: State) -> Bool {
  after.proposals.all_changes(
    before.proposals,
    (_, old_row, new_row) => old_row?.version != new_row?.version,
  )
}
