// Proves that what a visitor or a reader is sent doesn't depend on the proposals, the history or
// the replaced entries. Nothing calls this code. Give each new export about words a case in one of
// the types below.
import calls { Edit, Seen }
import server/backend { Tx, User }
import ./checking
import ./dictionary
import ./history
import ./proposals { Typed }
import ./roles { Role }
import ./rows { Headword, Note }
import ./state { ProposalVersion, Reading, Sighting, State, Undo }
import ./vocabulary { WordList }
import ./words
import ./workshop

// Whether two states differ only in their private tables.
spec fn look_alike(one: State, other: State) -> Bool {
  identical(one.terms, other.terms) and identical(one.names, other.names)
}

type Outcome<T, E> = replied(T) | refused(E)

fn outcome<T, E>(call: fn() -> T fails E) -> Outcome<T, E> {
  :replied(call() catch refusal { return :refused(refusal) })
}

// ## Queries

pub type PublicQuery =
  | browse(search: Text, letter: Text, page: Int)
  | list_basic
  | look_up(word: Text)

pub fn public_queries_hide_the_workshop(
  one: State,
  other: State,
  visitor: User?,
  query: PublicQuery,
) -> ProofOnly<Bool> fails nothing {
  proved require look_alike(one, other)
  claim result

  match query {
    :browse(search, letter, page) =>
      agree(one, other, db => dictionary.browse(visitor, db, search, letter, page))
    :list_basic => agree(one, other, db => vocabulary.list(visitor, db))
    :look_up(word) => agree(one, other, db => words.look_up(visitor, db, word))
  }
}

pub type TeamQuery =
  | open(word: Text)
  | form_of(word: Text)
  | starting_point(word: Text)
  | preview(headword: Text, forms: Text, definition: Text, example: Text)
  | overview
  | history(word: Text)
  | offered_undo(word: Text)

pub fn team_queries_hide_the_workshop(
  one: State,
  other: State,
  reader: User,
  query: TeamQuery,
) -> ProofOnly<Bool> fails nothing {
  proved require look_alike(one, other) and reader.role < Role.writer.rank()
  claim result

  match query {
    :open(word) => agree(one, other, db => proposals.open(reader, db, word))
    :form_of(word) => agree(one, other, db => proposals.form_of(reader, db, word))
    :starting_point(word) => agree(one, other, db => proposals.starting_point(reader, db, word))
    :preview(headword, forms, definition, example) =>
      agree(one, other, db => checking.preview(reader, db, headword, forms, definition, example))
    :overview => agree(one, other, db => workshop.overview(reader, db))
    :history(word) => agree(one, other, db => history.of_word(reader, db, word))
    :offered_undo(word) => agree(one, other, db => words.offered_undo(reader, db, word))
  }
}

fn agree<T, E>(one: State, other: State, ask: fn(State) -> T fails E) -> ProofOnly<Bool> {
  (first, second) = (outcome(() => ask(one)), outcome(() => ask(other)))
  proof_only(identical(first, second))
}

// ## Mutations

pub type Mutation =
  | add_basic(WordList)
  | make_basic(word: Text, headword: Headword)
  | correct_capitals(word: Text, change: Edit<Headword>)
  | remove_form(word: Text, form: Text)
  | withdraw(Seen<Sighting>)
  | undo(Seen<Undo>)
  | propose(Typed)
  | reword(word: Text, change: Edit<Typed>)
  | accept(Seen<Reading>)
  | send_back(Seen<ProposalVersion>, Note)
  | discard(Seen<ProposalVersion>)
  | comment(word: Text, note: Note)

// A reader is always refused, and in the same words whatever the workshop holds.
pub fn mutations_hide_the_workshop(
  edit one: State,
  edit other: State,
  edit tx: Tx,
  mutation: Mutation,
) -> ProofOnly<Bool> fails nothing {
  proved require look_alike(one, other) and tx.role < Role.writer.rank()
  claim result

  first = outcome(() => send(edit one, edit tx, mutation))
  second = outcome(() => send(edit other, edit tx, mutation))
  proof_only(first is :refused(_) and identical(first, second))
}

fn send(edit db: State, edit tx: Tx, mutation: Mutation) {
  match mutation {
    :add_basic(list) => _ = vocabulary.add(edit db, edit tx, list)
    :make_basic(word, headword) => vocabulary.make_basic(edit db, edit tx, word, headword)
    :correct_capitals(word, change) =>
      _ = vocabulary.correct_capitals(edit db, edit tx, word, change)
    :remove_form(word, form) => vocabulary.remove_form(edit db, edit tx, word, form)
    :withdraw(seen) => words.withdraw(edit db, edit tx, seen)
    :undo(seen) => words.undo(edit db, edit tx, seen)
    :propose(wording) => _ = proposals.propose(edit db, edit tx, wording)
    :reword(word, change) => _ = proposals.reword(edit db, edit tx, word, change)
    :accept(seen) => proposals.accept(edit db, edit tx, seen)
    :send_back(seen, note) => proposals.send_back(edit db, edit tx, seen, note)
    :discard(seen) => proposals.discard(edit db, edit tx, seen)
    :comment(word, note) => history.comment(edit db, edit tx, word, note)
  }
}
