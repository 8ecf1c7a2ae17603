# Notes

## Open questions
There are none.

## Rules that always hold
1. Every word of an accepted definition is the headword or a published form of a basic word or an accepted entry. No letter or digit of it goes unchecked.
2. Looking up the words of an accepted definition, and then theirs, through forms too, always ends at the basic vocabulary. It never goes in a circle.
3. No word, basic or accepted, is withdrawn while an accepted definition needs it, and no form is dropped or removed while one does. A definition that uses a form needs that form and its word.
4. Nobody accepts their own entry, or a revision of an entry that names them, not even the chief editor.
5. Nobody accepts wording that changed after they read it, and its forms are part of it. What's published is just what was proposed, and any change to a proposal makes it a new version. Nor does anyone accept a revision whose entry has been undone or withdrawn since they read it.
6. Only its writer changes a proposal's wording or sends it again after a return, and nobody proposes in someone else's name.
7. A word's history is only ever added to. Each proposal, rewording, return, acceptance, undo, discard and withdrawal is put in it, and nothing that didn't happen. Listing a basic word, correcting its capitals, changing its forms and making it a form aren't put in it.
8. A basic word has no entry and no proposal.
9. No spelling belongs to two words, as headword or form, across the basic words, the entries and the open proposals.
10. An undo brings back exactly the wording and the credits that the entry's last revision replaced.
11. A word that's accepted when it has no entry names only its proposal's writer as having written it.
12. Each person may see and do only what's in their row below, and in the rows above it.

| Who | May see | May do |
|-|-|-|
| A visitor | The accepted entries, who wrote and accepted them, the basic vocabulary, and the published forms | Join, which makes them a reader |
| A reader | | Change their name and password |
| A writer | Every proposal, and each word's history | Propose an entry or a revision, comment, and edit or discard their own proposals |
| An editor | What an undo would bring back | Accept or return other people's proposals, discard any proposal, withdraw entries, and undo an entry's last revision |
| The chief editor | Everyone's email address | List and withdraw basic words, correct their capitals, add and remove their forms, invite and disable people, and give roles |

## Other rules
- A word is a run of letters or digits, however they're drawn: "ⓑⓘⓖ" is a word, and isn't "big". A character that Unicode doesn't define counts as a letter. An apostrophe or a hyphen inside it is part of it, so "don't", "dog's" and "well-known" are each one word, and "12" has to be listed or defined like any other. Curly and straight apostrophes are the same, and invisible characters are ignored.
- Capitals aren't part of a spelling, so "May" and "may" are one word. Endings and accents do count: "café" isn't "cafe", and "dogs" leads to "dog" only if that lists it as a form.
- A picture or a sign isn't a word, so "🐕", "+" and "°" go unchecked, as punctuation does, and it's for the editor to return a definition that leans on one. So "dog: a 🐕" is ready, and so is "car·pet" if "car" and "pet" are basic. Symbols that are letters or digits, such as "ⓑ", "²" and "™", are checked.
- A headword, a form, a basic word and an example each need a letter or a digit, and an accent alone is neither. It's refused where "?" is, and passed over in a paste where "?" is. In a definition it's an unknown word.
- Such a spelling that an earlier release published stays until it's withdrawn, removed or revised away, and can't be typed again in a revision. One that it only saved isn't published: its proposal is marked "A spelling has no letter", and an undo that would bring it back is refused.
- An entry is for one word, and not for a phrase. It's shown with the capitals that its writer gave it.
- A word has up to 40 characters, a definition or an example up to 300, and a note or a comment up to 1,000.
- Adding basic words skips those that have an entry or a proposal, or are a form, and says so.
- A wanted word is shown, and filled in by "Define" and "Make basic", as it's first written in the first proposal that's listed for it. The chief editor may correct its capitals in the "Make basic" dialog, but any change of spelling is refused.
- The chief editor can correct a basic word's capitals on its page, even while it's needed. Any change of spelling is refused, its forms stay as they are, and no definition's standing changes. A paste leaves a listed word's capitals alone.
- An unsent proposal is kept on its writer's device, and shown only on the form where it was begun. Nothing that they do on another word's form loses it.
- A word has one open proposal at most. A word with no entry is pending while it has one, even one that has been returned.
- A proposal is ready when its definition has words, they're all basic or accepted, it makes no circle, it drops no form that an accepted definition needs, and it differs from the published wording. A returned one can't be accepted until its writer sends it again.
- Only the definition is checked. An example may use any words. If it has neither the word nor one of its forms, that's pointed out but allowed.
- Anyone on the team may propose a revision of an accepted entry, which is reviewed as a new entry is. It has to differ from the published wording, if only in its forms.
- A revision can't be reviewed by its writer, by the entry's first writer, or by the reviser whom the published entry names. But wording is no longer someone's own once the entry doesn't name them. So an editor may accept their own words if someone else's revision has come between, if their revision has been undone or its entry withdrawn, or if a writer has copied them from a discarded proposal.
- An entry stays published as it is while a revision waits, and other definitions are checked against the published wording. If two revisions make a circle only together, the second shows it as soon as the first is accepted.
- A proposal doesn't keep a word from being withdrawn. The word just becomes unknown in it.
- If an entry is withdrawn while a revision of it is open, the revision stays, as a proposal for a new entry. The withdrawn entry's writers may review it, and aren't credited. An entry that's already published keeps the credits that it has.
- Returning a proposal takes a note that says why. An editor may return one that isn't ready.
- A writer needn't have seen a return before sending the proposal again. If their edit crosses with a return, it clears the return, and the editor's note is only in the history.
- If a proposal's wording or its word's entry changes after an editor has opened it, they have to press “Read it again” before they can accept, return or discard it. A tab remembers what was read until it's reloaded.
- An Accept that crosses with an undo or a withdrawal of that word is refused, saying that the entry has changed, and the proposal stays as it is. A return or a discard that crosses with one goes through.
- If a writer's own proposal changes while it's on their screen, their next Discard is stopped once, and they're told.
- Two people may have the same name, and anyone can change theirs, so the credits and the history may show two people alike. The rules go by accounts, so a name gives no rights.

### Forms
- A word has up to 12 forms, each spelled by a headword's rules, and shown with its capitals. A writer separates them with commas. A blank, a repeat or the headword itself is dropped.
- Proposing or rewording with another word's spelling is refused, naming that word. A form that a revision drops is still its word's until the revision is accepted.
- A pasted line such as "be = am, is, are" lists the word if it's new, and adds those forms. A basic word with no forms, listed after "=", becomes a form. Lines are taken in order.
- After "=", only commas separate forms, so "go = goes, has gone" refuses the whole paste.
- A paste is refused if a word would end up with more than 12 forms, counting those that it had, but not the spellings that are skipped.
- A paste skips another word's spelling, or its whole line if it's before "=", and says so. Anything but one word before "=" refuses the whole paste.
- A form is marked as its word is, and the check says whose it is. Circles are spelled out with both, as in "hen → chick → hens (hen)".
- A form that only a proposal lists, even a revision, is pending, and leads to that proposal's definition. The revised word's headword and published forms still lead to the published one.
- Withdrawing a word takes its published forms too. If a basic word's forms have changed on the chief editor's screen, their next Withdraw is stopped once.
- A revision that drops a needed form names the entries that need it, and so does a refusal to remove a basic word's form.
- Opening or following a form leads to its word, and "Helps to define" and the way back to basic words go through forms. A form isn't a step of its own on that way.
- A search finds a word by any part of a published form. An entry that has just what was typed as a form comes first.

### Undoing a revision
- An entry's page offers editors "Undo last revision" if its wording came from a revision. It shows what would come back, and on confirmation publishes that at once, with the credits and the date that it had.
- It goes back one step, so after an undo there's nothing to undo until another revision is accepted. Withdrawing a word forgets what its last revision replaced. A revision that was accepted before there was an undo can't be undone.
- Rules 1, 2, 3 and 9 outrank an undo. It's refused, saying why, if the old definition has a word that's no longer basic or accepted, if it would now make a circle, if an accepted definition needs a form that the revision added, or if another word or its proposal has taken a form that the revision dropped. The button is still offered.
- Being able to undo a revision doesn't keep a word from being withdrawn, or reserve a dropped form.
- An undo is refused if the entry has been revised, undone or withdrawn since the button was pressed, even if it has come back to the same wording.
- An undo leaves the word's open proposal as it is, and its changes are then shown against the wording that came back. If the two are now the same, the proposal is marked "Changes nothing" and can't be accepted, since that would only move the credit.
- An editor may undo a revision of their own entry, or one that they wrote or accepted. An undo isn't an acceptance, and someone else accepted the wording that comes back.
