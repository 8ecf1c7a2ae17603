# Reviews

## 2027-01-09, after the undo (6d94749)

### Bug: a new entry is credited to the writer of a withdrawn one
- **Input.** The basic words are: a, animal, big, very, young. Eve, an editor, proposes dog as "a big animal", and the chief editor accepts it. Wren proposes the revision "very young". Eve withdraws dog while that's open. She opens Wren's proposal, and then the chief editor accepts it.
- **Right answer.** Eve may accept or return it, and the entry says "Written by wren". NOTES.md says that the revision stays "as a proposal for a new entry", and that wording is no longer someone's own once its entry is withdrawn. The ticket says that a word that's withdrawn and accepted again starts afresh.
- **What it did.** Eve's screen calls it "A new entry by wren" and "Ready", but has no Accept or Return, and says "This revises your own entry, so another editor has to review it." Her call to accept it gets 403. Once it's accepted, visitors read "Written by eve and revised by wren", though she wrote none of it. Seen on the built server and on the page. The model in src/model.tests gives the same answer, so the walks don't notice.

### For the owner to decide
Each of these was seen. NOTES.md allows it, or doesn't rule it out.
- **A paste can swallow a basic word, with no way back while it's needed.** "saw" is basic, and an accepted definition uses it. The chief editor pastes `see = sees, saw, seen`. Without being asked, they're told that "saw" is now a form of "see". Removing the form is refused, and pasting "saw" or `saw = saws` is skipped, until every entry that uses it has been revised or withdrawn.
- **An editor can accept their own words by withdrawing the entry first.** Eve's revision of Wren's entry is published, and Will proposes adding a full stop. Eve is refused, withdraws the entry, and then accepts his proposal. The credits say that Wren wrote it, Will revised it and Eve accepted it.
- **A revision from an old form takes back a newer one, and its writer isn't warned.** Will opens "Propose a revision", and changes only the example. Meanwhile a revision of the definition and forms is accepted. His proposal is "Ready", and puts the old ones back. It shows only in the list of changes, after he has sent it.
- **A definition can lean on a picture or a sign.** "dog: a 🐕" is ready and can be accepted, and "a $∪∩" is ready too.
- **Invisible characters are deleted from what's published,** and not just ignored in the check. So "👨‍👩‍👧" is saved as three faces, and the Persian "می‌خواهم" loses the non-joiner that its spelling needs.
- **The history doesn't show a headword's capitals.** If "dog" is revised to "DOG" and that's undone, the two proposals look the same there.

### Tried, with nothing else found
- On the built server, 15,000 drawn steps by five people, with the circles, the steps back to basic words, "Helps to define" and one word to a spelling worked out separately after each change. The workshop's list and each proposal's screen agreed, and Accept went through just when they said "Ready". Then all five at once, with five kills and restarts, which lost nothing.
- Greek, Turkish, Hebrew and Hindi spellings, four kinds of apostrophe, words that grow when they're lowercased, odd line ends in a paste, the largest paste, and a search of 900 KB.
- 30,000 entries and 1,000 revisions. The slowest calls were an acceptance and an undo that moved the whole dictionary, at about 1.6 s each.
- Joining with an invited address, inviting a member, a disabled editor's session, and 1,300 accounts.
- On the page: Discard, Withdraw and Undo confirmed after a change, Accept while offline and across a restart, a lost reply with a double click, an acceptance during an edit, sending a returned proposal again as it was, paging, searches, the list of changes, and the undo's dialog on a phone.
