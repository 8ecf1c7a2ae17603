// The people and the steps that the scenes share.
import calls { Edit, Seen }
import server/scenarios { TestClient, anonymous }
import ./account { signed_in }
import ./people { invited }
import ./proposals { Details, Typed }
import ./rows { Wording }
import ./state { ProposalVersion, Reading, Sighting, Undo }
import ./vocabulary
import ./words { PublishedWord }

// Wren is a writer, and Eve is an editor.
pub data Team { chief: TestClient, eve: TestClient, wren: TestClient }

// Signs the team in, and lists a few basic words.
pub fn gather(basic_words: Str = "a animal big not of small very young") -> Team {
  chief = signed_in("chief")
  _ = chief.send(Server.vocabulary.add(basic_words))
  Team { chief, eve: invited("eve", :editor).0, wren: invited("wren", :writer).0 }
}

pub fn wording(headword: Str, definition: Str, forms: Str = "") -> Typed {
  Typed { headword, definition, example: "Look at the {headword}.", forms }
}

pub fn propose(writer: TestClient, headword: Str, definition: Str, forms: Str = "") {
  _ = writer.send(Server.proposals.propose(wording(headword, definition, forms)))
}

pub fn details(viewer: TestClient, word: Str) -> Details {
  viewer.send(Server.proposals.open(word)) else panic("it has no proposal")
}

// What an acceptance sends.
pub fn read_now(viewer: TestClient, word: Str) -> Seen<Reading> {
  Seen.of(details(viewer, word).reading)
}

// What a return or a discard sends.
pub fn version_now(viewer: TestClient, word: Str) -> Seen<ProposalVersion> {
  Seen.of(details(viewer, word).reading.proposal)
}

pub fn reword(writer: TestClient, word: Str, definition: Str) {
  was = details(writer, word).typed
  _ = writer.send(Server.proposals.reword(word, Edit.of(was, Typed { ..was, definition })))
}

pub fn set_forms(writer: TestClient, word: Str, forms: Str) {
  was = details(writer, word).typed
  _ = writer.send(Server.proposals.reword(word, Edit.of(was, Typed { ..was, forms })))
}

pub fn accept(editor: TestClient, word: Str) {
  editor.send(Server.proposals.accept(read_now(editor, word)))
}

pub fn offered_undo(editor: TestClient, word: Str) -> Seen<Undo> {
  Seen.of(editor.send(Server.words.offered_undo(word)) else panic("there's nothing to undo"))
}

pub fn undo(editor: TestClient, word: Str) {
  editor.send(Server.words.undo(offered_undo(editor, word)))
}

// What a visitor is sent about a word that's published.
pub fn page_of(word: Str) -> PublishedWord {
  anonymous().send(Server.words.look_up(word)) else panic("it isn't published")
}

// Returns none if the word has no entry.
pub fn published(word: Str) -> Wording? {
  anonymous().send(Server.words.look_up(word))?.sighting.wording
}

pub fn sighting(word: Str) -> Seen<Sighting> { Seen.of(page_of(word).sighting) }

pub fn withdraw(editor: TestClient, word: Str) {
  editor.send(Server.words.withdraw(sighting(word)))
}

// Wren writes an entry, and Eve accepts it.
pub fn Team.publish(self, headword: Str, definition: Str, forms: Str = "") {
  propose(@wren, headword, definition, forms)
  accept(@eve, headword)
}
