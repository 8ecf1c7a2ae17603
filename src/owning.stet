// One word to a spelling. A spelling belongs to the word that has it as its headword or as a form,
// whether that's published or only proposed.
part of state

spec fn State.defines(self, word: Text, spelled: Text) -> Bool {
  @terms.row(word) is some(term) and (spelled == word or lists(term.forms(), spelled))
}

pub spec fn State.is_defined(self, spelled: Text) -> Bool {
  any word: Text { @defines(word, spelled) }
}

spec fn State.proposes(self, word: Text, spelled: Text) -> Bool {
  @proposals.row(word) is some(open) and (spelled == word or lists(open.wording.forms, spelled))
}

spec fn State.owns(self, word: Text, spelled: Text) -> Bool {
  @defines(word, spelled) or @proposes(word, spelled)
}

spec fn State.has_one_word_to_a_spelling(self) -> Bool {
  every spelled: Text {
    every one: Text {
      every other: Text {
        if @owns(one, spelled) and @owns(other, spelled) { one == other }
      }
    }
  }
}

// The basic or accepted word that has this spelling. Anyone may know that.
pub fn State.published_word(self, spelled: Str) -> Text? {
  claim if result is some(word) {
    @defines(word, spelled)
  } else {
    every word: Text { not @defines(word, spelled) }
  }

  if @terms.has(spelled) { return spelled }
  @terms.all_with_key(it => it.forms, spelled).keys().first()
}

// The words that a definition's spellings lead to, leaving out any that aren't published.
pub fn State.published_words(self, uses: [Text]) -> List<Text> {
  claim @covers(result, uses)

  uses.filter_map(used => @published_word(used))
}

spec fn State.covers(self, words: [Text], uses: [Text]) -> Bool {
  every used in uses {
    if @is_defined(used) {
      any word in words { @defines(word, used) }
    }
  }
}

// The word that has this spelling, even if only a proposal gives it that.
pub fn State.owner(self, _viewer: Teammate, spelled: Str) -> Text? {
  claim if result is some(word) {
    @owns(word, spelled)
  } else {
    every word: Text { not @owns(word, spelled) }
  }

  if @published_word(spelled) is some(word) { return word }
  if @proposals.has(spelled) { return spelled }
  @proposals.all_with_key(it => it.forms, spelled).keys().first()
}

spec fn State.is_free_for(self, word: Text, spelled: Text) -> Bool {
  every other: Text { other == word or not @owns(other, spelled) }
}

// Returns a word other than `word` that this spelling belongs to.
fn State.rival(self, word: Str, spelled: Str) -> Text? {
  claim (result is none) == @is_free_for(word, spelled)

  if spelled != word and (@terms.has(spelled) or @proposals.has(spelled)) { return spelled }
  listers = @terms.all_with_key(it => it.forms, spelled).keys()
    + @proposals.all_with_key(it => it.forms, spelled).keys()
  listers.first_where(other => other != word)
}

// Returns none unless this spelling belongs to a word other than `word`.
fn State.why_cant_have_spelling(self, word: Str, spelled: Str) -> Text? {
  other = try @rival(word, spelled)
  if other == spelled {
    "“{spelled}” is a word of its own, so it can't be a form."
  } else {
    "“{spelled}” is already a form of “{other}”."
  }
}

// Returns that reason for the first of `forms` that belongs to another word.
pub fn State.why_cant_have_forms(self, _viewer: Teammate, word: Str, forms: [Form]) -> Text? {
  claim if result is none {
    every form in forms { @is_free_for(word, form.spelled) }
  }

  for at, form in forms {
    invariant every done in forms[..at] { @is_free_for(word, done.spelled) }

    if @why_cant_have_spelling(word, form.spelled) is some(reason) { return reason }
  }

  none
}

fn State.refuse_taken_forms(self, writer: Teammate, word: Str, forms: [Form]) {
  if @why_cant_have_forms(writer, word, forms) is some(reason) {
    fail calls.invalid(reason, field: "forms")
  }
}

// ## Checking it after each change

fn spellings_have_one_word(before: State, after: State) -> Bool {
  after.terms.all_changes(before.terms, (word, _, new_row) => {
    term = new_row else return true
    after.has_no_rival(word, term.forms())
  })
    and after.proposals.all_changes(before.proposals, (word, _, new_row) => {
      proposal = new_row else return true
      after.has_no_rival(word, proposal.wording.forms)
    })
}

fn State.has_no_rival(self, word: Str, forms: [Form]) -> Bool {
  claim if result {
    @is_free_for(word, word) and every form in forms { @is_free_for(word, form.spelled) }
  }

  spellings(word, forms).all(spelled => @rival(word, spelled) is none)
}
