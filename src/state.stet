// What the server saves. Rows are held in memory, and each change is synced to a log on disk before
// the reply is sent. Only this module's parts can reach the private tables.
part access
part deciding
part drafting
part filing
part grounding
part listing
part owning
part publishing
part recording
part reviewing
part rules
part soundness
part undoing
part withdrawing

import calls { Seen }
import server/members
import server/saved_state { Tx }
import server/store
import ../share/usage { Usage }
import ./alphabet
import ./graph { Depth, Graph }
import ./roles { Role }
import ./rows {
  BasicWord, Entry, Event, Form, Forms, Happening, Headword, Note, Proposal, Replaced, Term,
  Wording, are_as_shown, have_letters, lists, spellings,
}
import ./spelling
import ./typed_words

pub type UserName = Text
  where not it.is_blank() and it.char_count() <= 100, "Enter a name of up to 100 characters."

// These find the entries whose definitions use a spelling, and the word that lists one as a form.
pub data TermIndexes { needs: store.Index<Text>, forms: store.Index<Text> }

pub TermIndexes is store.Indexes<Text, Term> {
  fn add_keys(edit self, _word: Text, term: Term) {
    claim every word: Text {
      @needs.has(word) == ((old @needs).has(word) or term.uses().has(word))
    }

    claim every spelled: Text {
      @forms.has(spelled) == ((old @forms).has(spelled) or lists(term.forms(), spelled))
    }

    uses = term.uses()
    for at, used in uses {
      invariant every word: Text {
        @needs.has(word) == ((old @needs).has(word) or uses[..at].has(word))
      }

      @needs.add(used)
    }

    index_forms(edit @forms, term.forms())
  }
}

pub data ProposalIndexes { forms: store.Index<Text> }

pub ProposalIndexes is store.Indexes<Text, Proposal> {
  fn add_keys(edit self, _word: Text, proposal: Proposal) {
    claim every spelled: Text {
      @forms.has(spelled) == ((old @forms).has(spelled) or lists(proposal.wording.forms, spelled))
    }

    index_forms(edit @forms, proposal.wording.forms)
  }
}

fn index_forms(edit index: store.Index<Text>, forms: [Form]) {
  for at, form in forms {
    invariant every spelled: Text {
      index.has(spelled) == ((old index).has(spelled) or lists(forms[..at], spelled))
    }

    index.add(form.spelled)
  }
}

// Wherever a table or a function has a `word`, that's the `spelling.key` of a headword. What's
// `spelled` or `used` is the key of a headword or of a form.
pub type State {
  // By user id. Show these to others, and not email addresses.
  pub names: store.Table<Text, UserName> = store.Table(),

  // The published dictionary, by word.
  pub terms: store.Table<Text, Term, store.InMemory, TermIndexes> = store.Table(),

  // The workshop, which only the team may see.
  // by word
  proposals: store.Table<Text, Proposal, store.InMemory, ProposalIndexes> = store.Table(),
  history: store.Table<(Text, Text), Event> = store.Table(),  // by word, and then oldest first
  replaced: store.Table<Text, Replaced> = store.Table(),      // by word
}

pub State is store.Tables

pub const database = saved_state.Database<State>.new()

// Users sign in with an email address that they've shown is theirs. Their session is in a cookie.
pub const store_options: saved_state.Options = saved_state.Options {
  members: members.Options {
    token_transport: :cookie,
    names: :confirmed_emails,
    // This lets a chief editor who leaves be removed by another.
    top_role: Role.chief.rank(),
  },
}

pub fn State.name_of(self, user_id: Str) -> Text { @names.get(user_id) else "" }

pub fn State.entry(self, word: Str) -> Entry? {
  if @terms.get(word) is some(:accepted(entry)) { entry } else { none }
}

// The basic or accepted word's row, by its headword or one of its forms.
pub fn State.term_for(self, spelled: Str) -> Term? {
  @terms.get(spelled) else @terms.get(try @published_word(spelled))
}

fn State.is_needed(self, spelled: Str) -> Bool {
  claim result == @is_used(spelled)

  @terms.count_by(it => it.needs, spelled) > 0
}

// The headwords of the entries whose definitions use this word, or one of its forms.
pub fn State.needed_by(self, word: Str) -> List<Text> {
  @entries_using(spellings(word, @terms.get(word)?.forms() else []))
}

pub fn State.entries_using(self, sought: [Text]) -> List<Text> {
  var headwords = Map<Text, Text>()
  for spelled in sought {
    for row in @terms.all_with_key(it => it.needs, spelled) {
      headwords[row.key()] = row.value().headword()
    }
  }

  alphabet.sorted(headwords.values())
}

// A word such as "a" may be needed by thousands of entries.
fn in_brief(words: [Text]) -> Text {
  if words.size <= 5 {
    words.join(", ")
  } else {
    "{words[..5].join(", ")} and {words.size - 5} more"
  }
}
