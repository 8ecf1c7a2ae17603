// One published word: its entry, its way back to the basic vocabulary, and what needs it.
import calls { Seen }
import server/backend { Tx, User }
import ./alphabet
import ./dictionary { Article }
import ./graph
import ./rows { Entry, Form, Headword }
import ./spelling
import ./state { Sighting, State, Undo }

// `entry` is none for a basic word.
pub data PublishedWord {
  sighting: Sighting,
  headword: Headword,
  forms: List<Form>,
  entry: PublishedEntry?,
  needed_by: List<Text>,
  may_withdraw: Bool,    // Whether the viewer's role allows it, once nothing needs the word.
  may_edit_basic: Bool,  // Whether the viewer may correct its capitals and remove its forms.
  may_undo: Bool,        // Whether the viewer may ask for `offered_undo`.
}

pub data PublishedEntry {
  article: Article,
  writer: Text,
  reviser: Text?,  // This is none unless it was someone else.
  editor: Text,
  accepted: Moment,
  ladder: Ladder,
}

// All that an entry leads to. The first rung has the entry itself, and each uses only those below.
pub data Ladder { rungs: List<Rung>, basic_words: List<Text> }
pub data Rung { key depth: Int, articles: List<Article> }

// A form leads to its word. Returns none unless that's basic or accepted.
export query look_up(user: User?, db: State, word: Text) -> PublishedWord? by anyone {
  key = try db.published_word(spelling.key(word))
  term = try db.terms.get(key)
  PublishedWord {
    sighting: db.sighting(key),
    headword: term.headword(),
    forms: term.forms(),
    entry: db.entry(key).map(entry => published(db, key, entry)),
    needed_by: db.needed_by(key),
    may_withdraw: user is some(member) and state.may(member.role, state.withdrawal_of(term)),
    may_edit_basic: term is :basic(_)
      and user is some(chief)
      and state.may(chief.role, :edit_vocabulary),
    may_undo: term is :accepted(_)
      and user is some(editor)
      and state.may(editor.role, :undo_revision),
  }
}

export mutation withdraw(edit db: State, edit tx: Tx, seen: Seen<Sighting>) {
  db.withdraw(edit tx, seen)
}

// Returns none unless the entry has a revision that could be undone.
export query offered_undo(user: User, db: State, word: Text) -> Undo? {
  state.permit(user.role, :undo_revision)
  key = spelling.key(word)
  Undo(key, try db.replaced_entry(state.teammate(user.id, user.role), key))
}

export mutation undo(edit db: State, edit tx: Tx, seen: Seen<Undo>) { db.undo(edit tx, seen) }

fn published(db: State, word: Str, entry: Entry) -> PublishedEntry {
  PublishedEntry {
    article: Article(db, entry.wording),
    writer: db.name_of(entry.first_writer_id),
    reviser: if entry.writer_id == entry.first_writer_id {
      none
    } else {
      db.name_of(entry.writer_id)
    },
    editor: db.name_of(entry.editor_id),
    accepted: entry.accepted,
    ladder: ladder_from(db, word),
  }
}

fn ladder_from(db: State, start: Str) -> Ladder {
  reached = graph.reachable([start], word => db.published_words((try db.terms.get(word)).uses()))
  var by_depth = Map<Int, List<Article>>(), basic_words = List<Text>()
  for word in alphabet.sorted(reached.keys()) {
    match db.terms.get(word) else panic("it was just reached") {
      :basic(listed) => basic_words.push(listed.headword)
      :accepted(entry) => by_depth.get_or_insert(entry.depth, []).push(Article(db, entry.wording))
    }
  }

  rungs = by_depth.map((depth, articles) => Rung { depth, articles })
  Ladder { rungs: rungs.sorted_by(rung => -rung.depth), basic_words }
}
