# Notes

## Open questions
- **Are capitals part of an "exact spelling"?** We say no, so that a definition can begin with "A". That makes "May" and "may" one word. Endings and accents do count: "dogs" isn't "dog", and "café" isn't "cafe".
- **Is a picture or a sign a word?** We say no, so "🐕", "+" and "°" go unchecked, as punctuation does, and it's for the editor to return a definition that leans on one. So "dog: a 🐕" is shown as ready, and so is "car·pet" if "car" and "pet" are basic. The alternative is to allow only a short list of punctuation. Symbols that are letters or digits, such as "ⓑ", "²" and "™", are checked.
- **Can an accepted entry be corrected?** The brief doesn't say, but an entry that others need can't be withdrawn, so a mistake in it would stay for good. We let anyone on the team propose a revision, which is reviewed as a new entry is.
- **Is wording still someone's own once the entry no longer names them?** We say no. A revision can't be reviewed by its writer, by the entry's first writer, or by the reviser whom the published entry names. But an editor may accept their own words if someone else's revision has come between, if the entry that they revised has been withdrawn, or if a writer has copied them from a discarded proposal. Barring everyone who ever worded the entry would close that, but once each editor had, nobody could correct it.
- **May an editor return a proposal that isn't ready?** We say yes, since that's when its writer most needs advice.
- **May two people have the same name?** We say yes. But anyone can change theirs, so a writer can take an editor's, and the credits and the history then show the two alike. The rules go by accounts, so it gives them no rights.
- **Should a writer have to see a return before sending the proposal again?** We say no. If their edit crosses with a return, it clears the return, and the editor's note is only in the history.

## Rules that always hold
1. Every word of an accepted definition is basic or has an accepted entry, under that very headword. No letter or digit of it goes unchecked.
2. Looking up the words of an accepted definition, and then theirs, always ends at the basic vocabulary. It never goes in a circle.
3. No word, basic or accepted, is withdrawn while an accepted definition needs it.
4. Nobody accepts their own entry, or a revision of an entry that names them, not even the chief editor.
5. Nobody accepts wording that changed after they read it. What's published is just what was proposed, and any change to a proposal makes it a new version.
6. Only its writer changes a proposal's wording or sends it again after a return, and nobody proposes in someone else's name.
7. A word's history is only ever added to. Each proposal, rewording, return, acceptance, discard and withdrawal is put in it, and nothing that didn't happen. Listing a basic word isn't put in it.
8. A basic word has no entry and no proposal.
9. Each person may see and do only what's in their row below, and in the rows above it.

| Who | May see | May do |
|-|-|-|
| A visitor | The accepted entries, who wrote and accepted them, and the basic vocabulary | Join, which makes them a reader |
| A reader | | Change their name and password |
| A writer | Every proposal, and each word's history | Propose an entry or a revision, comment, and edit or discard their own proposals |
| An editor | | Accept or return other people's proposals, discard any proposal, and withdraw entries |
| The chief editor | Everyone's email address | List and withdraw basic words, invite and disable people, and give roles |

## Other rules
- A word is a run of letters or digits, however they're drawn: "ⓑⓘⓖ" is a word, and isn't "big". A character that Unicode doesn't define counts as a letter. An apostrophe or a hyphen inside it is part of it, so "don't", "dog's" and "well-known" are each one word, and "12" has to be listed or defined like any other. Curly and straight apostrophes are the same, and invisible characters are ignored.
- An entry is for one word, and not for a phrase. It's shown with the capitals that its writer gave it.
- A word has up to 40 characters, a definition or an example up to 300, and a note or a comment up to 1,000.
- Adding basic words skips those that have an entry or a proposal, and says so.
- A word has one open proposal at most. A word with no entry is pending while it has one, even one that has been returned.
- A proposal is ready when all the words of its definition are basic or accepted, and it makes no circle. A returned one can't be accepted until its writer sends it again.
- Only the definition is checked. An example may use any words. If it lacks the word itself, that's pointed out but allowed.
- A revision has to differ from the published wording.
- An entry stays published as it is while a revision waits, and other definitions are checked against the published wording. If two revisions make a circle only together, the second shows it as soon as the first is accepted.
- A proposal doesn't keep a word from being withdrawn. The word just becomes unknown in it.
- If an entry is withdrawn while a revision of it is open, the revision stays, as a proposal for a new entry.
- Returning a proposal takes a note that says why.
- If a proposal's wording changes after an editor has opened it, they have to press “Read it again” before they can accept, return or discard it. A tab remembers what was read until it's reloaded.
