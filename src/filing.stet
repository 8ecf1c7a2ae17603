// The tables link words by their keys, but a reader goes by headwords and definitions. This keeps
// the two in step, so that what's proved of the keys is true of what's shown.
part of state

spec fn State.is_filed_as_shown(self) -> Bool {
  every word: Text { @files_as_shown(word) }
}

spec fn State.files_as_shown(self, word: Text) -> Bool {
  (if @terms.row(word) is some(term) {
    spelling.spells(term.headword(), word) and are_as_shown(term.forms())
  })
    and (if @terms.row(word) is some(:accepted(entry)) {
      spelling.has_words(entry.wording.definition, entry.uses)
    })
    and (if @proposals.row(word) is some(proposal) {
      spelling.spells(proposal.wording.headword, word) and are_as_shown(proposal.wording.forms)
    })
}

fn uses_are_right(before: State, after: State) -> Bool {
  after.terms.all_new_values(
    before.terms,
    term => if term is :accepted(entry) {
      some((entry.wording.definition, entry.uses))
    } else {
      none
    },
    listed => if listed is some((definition, uses)) {
      uses == spelling.words_in(definition)
    } else {
      true
    },
  )
}

fn words_are_filed_right(before: State, after: State) -> Bool {
  after.terms.all_changes(before.terms, (word, _, _) => after.is_filed_right(word))
    and after.proposals.all_changes(before.proposals, (word, _, _) => after.is_filed_right(word))
}

fn State.is_filed_right(self, word: Str) -> Bool {
  if @terms.get(word) is some(term) and not keys_match(word, term.headword(), term.forms()) {
    return false
  }

  proposal = @proposals.get(word) else return true
  keys_match(word, proposal.wording.headword, proposal.wording.forms)
}

fn keys_match(word: Str, headword: Str, forms: [Form]) -> Bool {
  claim if result { spelling.spells(headword, word) and are_as_shown(forms) }

  for at, form in forms {
    invariant are_as_shown(forms[..at])

    if spelling.key(form.text) != form.spelled { return false }
  }

  spelling.key(headword) == word
}
