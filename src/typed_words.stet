// Reads the headwords and the forms that people type, and refuses any that aren't words.
import calls
import ./rows { Form, Forms, Headword, are_as_shown, have_letters }
import ./spelling

pub fn read_headword(typed: Headword, field: Str) -> Headword {
  text = spelling.tidy(typed)
  if not spelling.is_one_word(text) {
    fail calls.invalid(
      "Enter a single word. It may have a hyphen or an apostrophe inside it.",
      field: field,
    )
  }

  // Tidying keeps the word and adds nothing, so it still fits its type.
  Headword(text)
}

// Reads a list that's separated by commas, and drops blanks, repeats and `word` itself. A refusal
// is shown at `field`.
pub fn read_forms(typed: Str, word: Str, field: Str) -> List<Form> {
  claim if succeeds { are_as_shown(result) and have_letters(result) }

  var found = List<Form>(), seen = Set<Text>()
  seen.add(word)
  for part in typed.split(',') {
    invariant are_as_shown(found) and have_letters(found)

    text = spelling.tidy(part)
    if text.is_empty() { continue }
    shown = headword_of(text, field)
    if not spelling.is_one_word(shown) {
      fail calls.invalid("“{shown}” isn't a single word. Put commas between forms.", field: field)
    }

    spelled = spelling.key(shown)
    if seen.has(spelled) { continue }
    seen.add(spelled)
    found.push(Form { text: shown, spelled })
  }

  found
}

// Reads a list that's still being typed, passing over whatever isn't a form yet.
pub fn read_unfinished_forms(typed: Str, word: Str) -> List<Form> {
  typed.split(',').list().flat_map(part => read_forms(part, word, "") catch _ { [] })
}

pub fn headword_of(text: Str, field: Str) -> Headword {
  Headword.of(text)
    else fail calls.invalid("“{text.first_bytes(40)}…” is over 40 characters.", field: field)
}

pub fn limit_forms(forms: [Form], word: Str, field: Str) -> Forms {
  Forms.of(forms) else fail calls.invalid("“{word}” can't have more than 12 forms.", field: field)
}

expect read_forms(" dogs, dog’s,, Dogs, dog's, DOG, ", "dog", "")
  == [Form { text: "dogs", spelled: "dogs" }, Form { text: "dog’s", spelled: "dog's" }]

expect read_forms(each("big dogs", "dogs.", "-", "z".repeat(41)), "dog", "") fails _
