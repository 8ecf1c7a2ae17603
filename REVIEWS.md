# Reviews

Both bugs below have since been fixed, and so have two of the second review's points for the owner: Accept after an undo or a withdrawal, and a draft under another word's form. The other points stay as they are.

## 2027-01-09, after the undo (6d94749)

### Bug: a new entry is credited to the writer of a withdrawn one
- **Input.** The basic words are: a, animal, big, very, young. Eve, an editor, proposes dog as "a big animal", and the chief editor accepts it. Wren proposes the revision "very young". Eve withdraws dog while that's open. She opens Wren's proposal, and then the chief editor accepts it.
- **Right answer.** Eve may accept or return it, and the entry says "Written by wren". NOTES.md says that the revision stays "as a proposal for a new entry", and that wording is no longer someone's own once its entry is withdrawn. The ticket says that a word that's withdrawn and accepted again starts afresh.
- **What it did.** Eve's screen calls it "A new entry by wren" and "Ready", but has no Accept or Return, and says "This revises your own entry, so another editor has to review it." Her call to accept it gets 403. Once it's accepted, visitors read "Written by eve and revised by wren", though she wrote none of it. Seen on the built server and on the page. The model in src/model.tests gives the same answer, so the walks don't notice.

### For the owner to decide
Each of these was seen. NOTES.md allows it, or doesn't rule it out.
- **A paste can swallow a basic word, with no way back while it's needed.** "saw" is basic, and an accepted definition uses it. The chief editor pastes `see = sees, saw, seen`. Without being asked, they're told that "saw" is now a form of "see". Removing the form is refused, and pasting "saw" or `saw = saws` is skipped, until every entry that uses it has been revised or withdrawn.
- **An editor can accept their own words by withdrawing the entry first.** Eve's revision of Wren's entry is published, and Will proposes adding a full stop. Eve is refused, withdraws the entry, and then accepts his proposal. The credits say that Wren wrote it, Will revised it and Eve accepted it.
- **A revision from an old form takes back a newer one, and its writer isn't warned.** Will opens "Propose a revision", and changes only the example. Meanwhile a revision of the definition and forms is accepted. His proposal is "Ready", and puts the old ones back. It shows only in the list of changes, after he has sent it.
- **A definition can lean on a picture or a sign.** "dog: a 🐕" is ready and can be accepted, and "a $∪∩" is ready too.
- **Invisible characters are deleted from what's published,** and not just ignored in the check. So "👨‍👩‍👧" is saved as three faces, and the Persian "می‌خواهم" loses the non-joiner that its spelling needs.
- **The history doesn't show a headword's capitals.** If "dog" is revised to "DOG" and that's undone, the two proposals look the same there.

### Tried, with nothing else found
- On the built server, 15,000 drawn steps by five people, with the circles, the steps back to basic words, "Helps to define" and one word to a spelling worked out separately after each change. The workshop's list and each proposal's screen agreed, and Accept went through just when they said "Ready". Then all five at once, with five kills and restarts, which lost nothing.
- Greek, Turkish, Hebrew and Hindi spellings, four kinds of apostrophe, words that grow when they're lowercased, odd line ends in a paste, the largest paste, and a search of 900 KB.
- 30,000 entries and 1,000 revisions. The slowest calls were an acceptance and an undo that moved the whole dictionary, at about 1.6 s each.
- Joining with an invited address, inviting a member, a disabled editor's session, and 1,300 accounts.
- On the page: Discard, Withdraw and Undo confirmed after a change, Accept while offline and across a restart, a lost reply with a double click, an acceptance during an edit, sending a returned proposal again as it was, paging, searches, the list of changes, and the undo's dialog on a phone.

## 2027-01-09, a second look at the same code (034075d)

### Bug: "Make basic" publishes a word without its capitals
- **Input.** "not" is basic. Wren proposes Tuesday as "not Monday". Under "Wanted words" in the workshop, the chief editor presses "Make basic" for that word, and confirms. Eve accepts Tuesday.
- **Right answer.** Visitors see the basic word "Monday", as Wren wrote it, and as they would if it had been pasted. Capitals are ignored in matching, but a learner's dictionary mustn't teach a spelling that's wrong and that nobody typed.
- **What it did.** The dialog asks about "monday", with no way to change it. Visitors then read "monday" in the basic list, as the heading of its page, and on Tuesday's way back to basic words. "I", "English" and "TV" become "i", "english" and "tv". It can't be mended while an entry needs the word: withdrawing it is refused, and pasting "Monday" or `Monday = Mondays` says that it was basic already, and leaves "monday". Seen in Chromium, on the built server.

### For the owner to decide
Each of these was seen. NOTES.md allows it, or doesn't rule it out.
- **A name is published with no review, and only its owner can change it.** Will renames himself "Buy essays at spam.example", and visitors read that in the credits of the entry that he wrote. It stays after he's disabled and after the entry is revised, and the entry can't be withdrawn while another needs it. The People screen can't rename anyone. A writer can also call herself "Chief editor", and her comments then show under that name.
- **Accept isn't stopped when the entry under a revision is undone or withdrawn.** The chief editor reads Will's revision, which changes only the example. Eve undoes the last revision, so Will's would now put the undone definition back too. The list of changes grows, but there's no "Read it again", and an Accept based on the first reading publishes it. After a withdrawal, such an Accept publishes the word again.
- **A disabled chief editor's invitations still work.** Dee invites a second address as a chief editor, and is then disabled. The link still makes a chief editor, who can disable the others. The invitation is listed under People, but not who sent it.
- **An editor can keep revisions off their own entry.** Eve may not accept or return Wren's revision of it, but may discard it, which takes no note. If another editor accepts it first, she may undo that, which NOTES.md already asks about.
- **An edit that crosses with a return cancels it.** Eve returns an entry as the wrong sense, just as Wren sends a change to its example. It's "Ready" again for any editor, and Eve's note is only in the history.
- **"This proposal has changed since you read it" goes by the word and the tab.** If Eve accepts cat and later opens Will's new revision of it in that tab, she's told so, though she has never read it. If wording really has changed and she reloads, she's offered Accept with no warning.
- **An unsent proposal shows under another word's form, without its own word.** Wren begins kid as "a young goat", and goes to define goat. Goat's form says "You typed this earlier", quotes kid's definition, and offers only Discard. The draft does come back on kid's form.

### Tried, with nothing else found
- Upgrades from three earlier builds (4a2d78d, c2c605f and 5c187ea) after a kill, with open, returned and withdrawn work, and with their pages still open. Also upgrades that are refused for "²", "½", "™" and U+FFFC, and going back to mend the entry as README.md says.
- A saved file that's cut short, damaged or missing, a second server on the same folder, and a folder reached through a link.
- Invitations that are cancelled, repeated or disabled, two chief editors demoting each other at once 300 times, and restarts after the first one is demoted or with a member's address as ADMIN_EMAIL.
- In Chromium: one proposal edited in two tabs, nine tabs at once, a return or a discard during an edit, drafts across a revision and a change of user, Back after signing out, being demoted or disabled on an open screen, changes of only punctuation or capitals, and ten screens on a phone. There, a return note with a very long unbroken link makes the page scroll sideways.
- Words such as "constructor", "null" and "12", malformed addresses, apostrophes and hyphens in all three searches, and pasted lists that have numbering or abbreviations.
- 5,000 entries that go 867 steps deep, with 1,000 proposals. The deepest entry's page took 3 s in Chromium, and the word check kept up with typing.
