// Putting wording in the dictionary, which an acceptance and an undo both do. An undo's wording was
// sound once, but other words may have changed since, so it's checked just as a proposal's is.
part of state

// What an entry says of who made it, and when.
data Credits { writer_id: Text, first_writer_id: Text, editor_id: Text, accepted: Moment }

// Each check on what may be published is made here, or in `replace_entry` if only a word that has
// an entry can fail it. `if_missing` begins the refusal that lists any undefined words.
fn State.publish_entry(edit self, word: Str, wording: Wording, credits: Credits, if_missing: Str) {
  claim if succeeds and old @is_grounded() { @is_grounded() }

  if @why_letterless(word, wording.forms) is some(reason) { fail calls.invalid(reason) }
  uses = spelling.words_in(wording.definition)
  if not uses.all(used => @published_word(used) is not none) {
    missing = uses.filter(used => @published_word(used) is none)
    fail calls.invalid("{if_missing}: {missing.join(", ")}.")
  }

  Credits { writer_id, first_writer_id, editor_id, accepted } = credits
  depth = @depth_over(uses)
  entry = Entry { wording, writer_id, first_writer_id, editor_id, accepted, uses, depth }
  if @terms.has(word) { @replace_entry(word, entry) } else { @terms.put(word, :accepted(entry)) }
}

// Wording that an earlier release saved may have a lone accent as its headword or a form. That may
// stay if the word has it already.
pub fn State.why_letterless(self, word: Str, forms: [Form]) -> Text? {
  bare = try spellings(word, forms).first_where(spelled => {
    not spelling.has_letter_or_digit(spelled) and not @has_spelling(word, spelled)
  })

  "“{bare}” has no letter or digit, so it isn't a word."
}

fn State.has_spelling(self, word: Str, spelled: Str) -> Bool {
  @terms.get(word) is some(term) and spellings(word, term.forms()).has(spelled)
}
