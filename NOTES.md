# Notes

## Open questions
There are none.

## Rules that always hold
1. Every word of an accepted definition is the headword or a published form of a basic word or an accepted entry. No letter or digit of it goes unchecked.
2. Looking up the words of an accepted definition, and then theirs, through forms too, always ends at the basic vocabulary. It never goes in a circle.
3. No word, basic or accepted, is withdrawn while an accepted definition needs it, and no form is dropped or removed while one does. A definition that uses a form needs that form and its word.
4. Nobody accepts or returns their own proposal, or a revision of a published entry that names them as its first writer or its reviser, not even the chief editor. Wording stops being someone's own once the entry no longer names them, as after another's revision, an undo or a withdrawal.
5. Nobody accepts wording that changed after they read it, or a revision whose entry has been undone or withdrawn since. Forms are part of the wording. What's published is just what was proposed, and any change to a proposal makes it a new version.
6. Only its writer changes a proposal's wording or sends it again after a return, and nobody proposes in someone else's name.
7. A word's history is only ever added to. Each proposal, rewording, return, acceptance, undo, discard and withdrawal is put in it, and nothing that didn't happen. Listing a basic word, correcting its capitals, changing its forms and making it a form aren't put in it.
8. A basic word has no entry and no proposal, and any other word has one open proposal at most.
9. No spelling belongs to two words, as headword or form, across the basic words, the entries and the open proposals.
10. An undo brings back exactly the wording, the credits and the date that the entry's last revision replaced.
11. A word that's accepted when it has no entry names only its proposal's writer as having written it. That includes a revision whose entry is withdrawn, which stays open as a proposal for a new entry.
12. Each person may see and do only what's in their row below, and in the rows above it. That goes by their account, and not by their name, which two people may share.

| Who | May see | May do |
|-|-|-|
| A visitor | The accepted entries, who wrote and accepted them, the basic vocabulary, and the published forms | Join, which makes them a reader |
| A reader | | Change their name, which also changes it in earlier credits and history, and their password |
| A writer | Every proposal, and each word's history | Propose an entry or a revision of anyone's, comment, and edit or discard their own proposals |
| An editor | What an undo would bring back | Accept or return proposals as rule 4 allows, discard any proposal, withdraw entries, and undo any entry's last revision, even one that they wrote or accepted |
| The chief editor | Everyone's email address | List and withdraw basic words, correct their capitals, add and remove their forms, invite and disable people, and give roles |

## Other rules

### Words
- A word is a run of letters or digits, however they're drawn: "ⓑⓘⓖ" is a word, and isn't "big". Symbols such as "²" and "™" count as letters or digits, and so does a character that Unicode doesn't define. An apostrophe or a hyphen inside a word is part of it, so "don't" and "well-known" are each one word, and "12" has to be listed or defined like any other. Any other sign cuts a word, so "car·pet" is two.
- Capitals aren't part of a spelling, so "May" and "may" are one word, but accents are, so "café" isn't "cafe". Curly and straight apostrophes are the same, and invisible characters are ignored.
- A headword, a form, a basic word and an example each need a letter or a digit, and an accent alone is neither. It's refused where "?" is, and passed over in a paste where "?" is. In a definition it's an unknown word.
- A lone accent that an earlier release published stays until it's withdrawn, removed or revised away, and can't be typed again in a revision. One that it only saved isn't published: its proposal is marked "A spelling has no letter", and an undo that would bring it back is refused.
- An entry is for one word, and not for a phrase. It's shown with the capitals that its writer gave it.
- A word has up to 40 characters, a definition or an example up to 300, and a note or a comment up to 1,000.

### Proposals
- An unsent proposal is kept on its writer's device, and shown only on the form where it was begun. Nothing that they do on another word's form loses it.
- A word with no entry is pending while it has a proposal, even one that has been returned.
- A proposal is ready when it isn't returned, its definition has words, they're all basic or accepted, it makes no circle, it drops no needed form, and it differs from the published wording, if only in its forms.
- A proposal with several problems is marked with the first of these: "Returned", "A spelling has no letter", "Changes nothing", "Drops a needed form", "Circular", "Unknown words" and "Pending words".
- Only the definition is checked. An example may use any words. If it has neither the word nor one of its forms, that's pointed out but allowed.
- An entry stays published as it is while a revision waits, and other definitions are checked against the published wording. If two revisions make a circle only together, the second shows it as soon as the first is accepted.
- A proposal doesn't keep a word from being withdrawn. The word just becomes unknown in it.
- Returning a proposal takes a note that says why, and an editor may return one that isn't ready. Its writer's next edit clears the return even if they haven't seen it, and the note is then only in the history.
- Any change to a proposal stops an acceptance, a return or a discard that was decided before it. An undo or a withdrawal of its entry stops only an acceptance. If the wording or the entry changes after an editor has opened someone else's proposal, the page offers none of the three until they press "Read it again", and a tab remembers what was read until it's reloaded. A writer whose own proposal changes on their screen has their next Discard stopped once, and is told.

### Basic words
- A wanted word is shown, and filled in by "Define" and "Make basic", as it's first written in the first proposal that's listed for it. A basic word keeps the capitals that it was first listed with, even if it's pasted again, until the chief editor corrects them.
- A pasted line such as "be = am, is, are" lists the word if it's new, and adds those forms. A basic word with no forms, listed after "=", becomes a form. Lines are taken in order.
- A paste skips a spelling that has an entry or a proposal, or is another word's, and says so. If that's before "=", it skips the whole line.
- The whole paste is refused if a line has anything but one word before "=", or anything but commas between its forms, as in "go = goes, has gone". It's also refused if a word would end up with more than 12 forms, counting those that it had, but not those that are skipped.

### Forms
- A form is spelled by a headword's rules, and shown with its capitals. A writer separates forms with commas. A blank, a repeat or the headword itself is dropped.
- Proposing or rewording with another word's spelling is refused, naming that word. A form that a revision drops is still its word's until the revision is accepted.
- A form is marked as its word is, and the check says whose it is. Circles are spelled out with both, as in "hen → chick → hens (hen)".
- A form that only a proposal lists, even a revision, is pending, and leads to that proposal's definition. The revised word's headword and published forms still lead to the published one.
- Withdrawing a word takes its published forms too. If a basic word's forms have changed on the chief editor's screen, their next Withdraw is stopped once.
- A revision that drops a needed form names the entries that need it, and so does a refusal to remove a basic word's form.
- Opening or following a form leads to its word, and "Helps to define" and the way back to basic words go through forms. A form isn't a step of its own on that way.
- A visitor's search ignores accents, and finds a word by any part of its headword or of a published form. An entry that has just what was typed as a form comes first.

### Undoing a revision
- An entry's page offers editors "Undo last revision" if its wording came from a revision. It shows what would come back, and publishes that as soon as they confirm.
- Rules 1, 2, 3 and 9 outrank an undo. It's refused, saying why, if the old definition has a word that's no longer basic or accepted, if it would now make a circle, if an accepted definition needs a form that the revision added, or if another word or its proposal has taken a form that the revision dropped. The button is still offered.
- Being able to undo a revision doesn't keep a word from being withdrawn, or reserve a dropped form.
- An undo is refused if the entry has been revised, undone or withdrawn since the button was pressed, even if it has come back to the same wording.
- After an undo, the changes in the word's open proposal are shown against the wording that came back. If the two are now the same, the proposal is marked "Changes nothing".
