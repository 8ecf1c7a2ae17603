// Listing basic words, and changing their capitals and forms. They leave by withdrawing.stet, as
// entries do.
part of state

// A word from a paste. `forms` is none unless it came before an "=".
pub data Pasted { word: Text, headword: Headword, forms: List<Form>? }

pub spec fn Pasted.is_listable(self) -> Bool {
  spelling.spells(@headword, @word)
    and spelling.has_letter_or_digit(@word)
    and if @forms is some(listed) { are_as_shown(listed) and have_letters(listed) }
}

pub data Addition {
  added: Int = 0,
  already_basic: Int = 0,
  forms_added: Int = 0,
  made_forms: List<Usage> = [],     // Basic words that are now forms.
  skipped: List<Text> = [],         // Words that the team has defined, or is defining.
  taken: List<Usage> = [],          // Spellings that were skipped because they're another word's.
  skipped_lines: List<Usage> = [],  // What came before the "=" of each line that was skipped.
}

spec fn State.is_basic(self, spelled: Text) -> Bool {
  any word: Text {
    @terms.row(word) is some(:basic(_)) and @defines(word, spelled)
  }
}

// What a paste keeps true at each step. It changes only basic words, and what was basic stays so.
spec fn State.has_grown_from(self, was: State) -> Bool {
  identical(self, State { ..was, terms: @terms })
    and (every word: Text { @entry(word) == was.entry(word) })
    and (every spelled: Text {
      if was.is_basic(spelled) { @is_basic(spelled) }
    })
    and (every word: Text {
      every spelled: Text {
        if @defines(word, spelled) {
          was.defines(word, spelled) or spelling.has_letter_or_digit(spelled)
        }
      }
    })
    and (if was.has_no_proposed_basic_word() { @has_no_proposed_basic_word() })
    and (if was.is_filed_as_shown() { @is_filed_as_shown() })
    and (if was.has_no_proposed_basic_word() and was.has_one_word_to_a_spelling() {
      @has_one_word_to_a_spelling()
    })
}

pub fn State.add_basic(edit self, tx: Tx, paste: [Pasted]) -> Addition {
  proved require every pasted in paste { pasted.is_listable() }
  claim if succeeds { tx.role >= Role.chief.rank() and @has_grown_from(old self) }

  permit(tx.role, :edit_vocabulary)
  chief = teammate(tx.user_id, tx.role)
  var addition = Addition {}, seen = Set<Text>()
  for Pasted { word, headword, forms: listed } in paste {
    invariant @has_grown_from(old self)

    is_repeat = seen.has(word)
    seen.add(word)
    if is_repeat and listed is none { continue }

    if @terms.get(word) is some(:basic(_)) {
      if not is_repeat { addition.already_basic += 1 }
    } else if @owner(chief, word) is some(owner) {
      if listed is not none {
        addition.skipped_lines.push(Usage { spelled: word, word: owner })
      } else if owner == word {
        addition.skipped.push(headword)
      } else {
        addition.taken.push(Usage { spelled: word, word: owner })
      }

      continue
    } else {
      @add_basic_word(word, headword)
      addition.added += 1
    }

    for form in listed else [] {
      invariant @has_grown_from(old self)

      @add_basic_form(chief, word, form, edit addition)
    }
  }

  addition
}

fn State.add_basic_word(edit self, word: Str, headword: Headword) {
  proved require spelling.spells(headword, word) and spelling.has_letter_or_digit(word)
  proved require every other: Text { not @owns(other, word) }
  claim @has_grown_from(old self)

  @terms.insert(word, :basic(BasicWord { headword }))
}

fn State.add_basic_form(
  edit self,
  chief: Teammate,
  word: Str,
  form: Form,
  edit addition: Addition,
) {
  proved require spelling.spells(form.text, form.spelled)
    and spelling.has_letter_or_digit(form.spelled)
  claim if succeeds { @has_grown_from(old self) }

  some(:basic(listed)) = @terms.get(word) else panic("its line has just listed it")
  if @owner(chief, form.spelled) is some(owner) {
    if owner == word { return }
    is_bare_basic_word = @terms.get(form.spelled) is some(:basic(other)) and other.forms.is_empty()
    if not is_bare_basic_word {
      addition.taken.push(Usage { spelled: form.spelled, word: owner })
      return
    }

    // The entries that used it as a word now use it as a form, which is just as basic.
    @terms.remove(form.spelled)
    addition.made_forms.push(Usage { spelled: form.spelled, word })
  }

  more = typed_words.limit_forms(listed.forms + [form], word, "words")
  @terms.put(word, :basic(BasicWord { ..listed, forms: more }))
  addition.forms_added += 1

  // This form is the only spelling that has a new owner, and it has no other.
  prove every other: Text {
    every spelled: Text {
      if @owns(other, spelled) and spelled != form.spelled { (old self).owns(other, spelled) }
    }
  }

  prove if (old self).has_no_proposed_basic_word() and (old self).has_one_word_to_a_spelling() {
    @is_free_for(word, form.spelled)
  }
}

pub fn State.basic_word(self, word: Str) -> BasicWord {
  some(:basic(listed)) =
    @terms.get(word) else fail calls.not_found("That's no longer a basic word.")
  listed
}

pub fn State.correct_capitals(edit self, tx: Tx, word: Str, headword: Headword) {
  proved require spelling.spells(headword, word)

  // It succeeds just when the chief editor names a basic word, even one that's needed.
  claim succeeds == (tx.role >= Role.chief.rank() and (old @terms).row(word) is some(:basic(_)))

  // Nothing changes but that word's headword, so its forms and the history stay as they were.
  claim identical(self, State { ..old self, terms: @terms })
    and @terms.differs_only_at(old @terms, word)
  claim if succeeds {
    (old @terms).row(word) is some(:basic(was))
      and @terms.row(word) == Term.basic(BasicWord { headword, forms: was.forms })
  }

  // Each spelling still leads to the same word, which is what a definition's standing goes by.
  claim every other: Text {
    every spelled: Text {
      @defines(other, spelled) == (old self).defines(other, spelled)
    }
  }

  permit(tx.role, :edit_vocabulary)
  @terms.put(word, :basic(BasicWord { ..@basic_word(word), headword }))
}

pub fn State.remove_basic_form(edit self, tx: Tx, word: Str, spelled: Str) {
  spec may_remove = tx.role >= Role.chief.rank()
    and (old @terms).row(word) is some(:basic(was))
    and lists(was.forms, spelled)

  // It succeeds just when the chief editor names a basic word's form, and no entry needs that.
  claim succeeds == (may_remove and not (old self).is_used(spelled))

  permit(tx.role, :edit_vocabulary)
  gone = calls.not_found("That's no longer a form of this basic word.")
  some(:basic(listed)) = @terms.get(word) else fail gone
  if not lists(listed.forms, spelled) { fail gone }
  kept = Forms(listed.forms.filter(form => form.spelled != spelled))
  @refuse_to_drop_needed_forms(word, kept)
  @terms.put(word, :basic(BasicWord { ..listed, forms: kept }))
}
