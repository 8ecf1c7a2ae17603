# Plain Words

A workshop for writing a learner's dictionary. The chief editor lists the basic words, and writers propose entries. As they type, each word is marked as basic, accepted, pending or unknown, and any circle is spelled out. Editors accept or return the proposals, and visitors browse the finished entries, each with its way back to the basic words. NOTES.md has the rules, and who may do what.

A word may list up to 12 forms, such as "dogs" and "dog's", which definitions can then use. Nothing is guessed. A writer types them with the proposal, and the chief editor pastes lines such as `be = am, is, are`. **A spelling belongs to just one word,** so "saw" can't be both an entry and a form of "see", and "leaves" can't be a form of both "leaf" and "leave".

The workshop lists the unknown words that proposals want, as their writers wrote them. **The app can't tell a name's capital from one that only starts a sentence,** so "Large animal" wants "Large". The "Make basic" dialog lets the chief editor correct the capitals, but not the spelling, and so does a basic word's page.

If a revision is accepted by mistake, an editor can press "Undo last revision" on the entry's page. That brings back the entry as it was, with its credits, unless other words have changed so that it no longer fits.

## Starting it

    ADMIN_EMAIL=you@example.com ADMIN_PASSWORD=… stet run --watch

That needs Node 22.15 or later. Open http://127.0.0.1:8081 and sign in, as the chief editor. Paste a list under Basic words, and invite someone under People, since nobody can accept their own entry. Their invitation is printed in the terminal. With no settings the server still starts, but has no chief editor.

## What's proved
`stet prove` shows these for every mutation, which is any call that saves a change. It takes Stet's store and accounts on trust. The server also checks them at each save, and no mutation may skip the proof. Here "editor" includes the chief editor.
- Looking up the words of an accepted definition by their headwords or forms, and then theirs, never meets a missing word and never goes in a circle. So no word is withdrawn, and no form dropped or removed, while an accepted definition needs it. Pictures and signs, such as "🐕", aren't words, so they go unchecked.
- No spelling belongs to two words, as headword or form, across the basic words, the entries and the open proposals.
- Each entry, proposal, basic word and form is saved under the spelling that it shows, and a basic word has no proposal.
- An entry is published only when an editor accepts a proposal or undoes a revision. An accepted proposal is published just as it stood, with its forms.
- A word that's accepted when it has no entry names only its proposal's writer as having written it. A revision keeps its entry's first writer.
- No headword or form is published that has no letter or digit, unless its word has it already.
- Only an editor accepts or returns a proposal, and never one that they proposed, or a revision of an entry that names them as its writer or its reviser. This goes by who is named, so it doesn't stop an editor from accepting their own words in someone else's proposal.
- Only its writer rewords a proposal or sends it again. A returned one isn't accepted until they have.
- Only an editor undoes a revision. That brings back exactly the wording, the credits and the date that the entry's last revision replaced, and leaves its open proposal alone. After an undo or a withdrawal, there's nothing to undo until a revision is accepted.
- Only the chief editor changes the basic words, their capitals, their forms or someone else's name, only an editor withdraws an entry, and only its writer or an editor discards a proposal.
- No revision is proposed with its entry's published wording, or reworded into it. If an undo makes the two the same, the revision isn't accepted.
- A proposal gets a new version each time that it changes, and a word is never given the same version twice.
- Each proposal, rewording, return, acceptance, undo, discard and withdrawal adds one line to its word's history, which says truly what was done, by whom and when. No line is changed or removed.

The rest are proved of single functions, so a mutation that's added later isn't held to them. Where one says that a request is allowed, it's only tested that the change is then saved.
- Accept publishes only the version and the wording, with its forms, that the editor's page says they read. Undo takes back only the revision that the page names, and publishes only the wording that the page says it showed. That the page says so truly is only tested.
- Accept is refused unless the word's entry has changed just as often as it had when the editor's page says they read the proposal. That each undo and withdrawal is counted as a change is only tested.
- An editor is allowed to accept someone else's new entry if it's ready and is as they read it, even if it began as a revision of their own withdrawn entry.
- Only the chief editor corrects a basic word's capitals. That's refused if the spelling differs, and never because the word is needed. It changes nothing but that headword, so each spelling leads to the same word as before. That each proposal's standing is then shown as before is only tested.
- A withdrawal is allowed just when the caller's role permits it, the word is as they saw it, and no entry needs it or one of its forms. Removing a basic word's form is allowed just when the chief editor asks, and no entry needs it.
- A paste changes no entry or proposal. Each spelling that was basic stays basic, though it may become another word's form.
- The word check, on a proposal's screen and as a writer types, never says that a definition is ready if it has no words, while one of its words is neither basic nor accepted, or while it drops a form that an entry needs. That it finds each circle and marks each word rightly is only tested, and so is "Ready" in the workshop's list.
- Once a text's extra spaces and invisible characters are tidied away, each of its letters and digits is in a word, and each of its words is looked up.
- Visitors and readers learn nothing of the proposals, the history or the wording that an undo would bring back, whether they ask about words or try to change them. That covers the calls that src/privacy.stet lists, and trusts the server to say who is calling. It says nothing of timing.

## What's checked at run time
- The rows that another release saved are tested at a start, against the first three points above, and each entry that an undo would bring back has to be its own word's. If they fail, the server names a row and doesn't start. The other points are about changes, so they say nothing of what was done earlier.
- Early releases gave versions that aren't in the history. That such a proposal's version differs after a change is checked at each save.

## What's only tested
- Which characters are letters or digits, which are only accents, where one word ends, tidying, and when two spellings are the same. The proofs rely on all of these. The tests try drawn text, each character that Unicode calls a letter or a number, or reduces to one, each mark, and each character that cuts a word in two.
- How typed forms and pasted lines are read, what a paste adds and skips, and what a search finds.
- That a revision is accepted whenever it's ready, that an undo goes through whenever the old wording still fits, that the other valid requests succeed and save what was sent, and the standing, steps and order of history that are shown. Those are compared with a plain model, as four people work on the real server with changing roles, stale screens and crashes. The circles that are spelled out have a model of their own, and how they name forms has examples.
- That the page sends the version that it showed, and never offers Accept if the wording or the word's entry has changed since the editor read it in that tab. The tests draw comments, returns, rewordings, changes of forms, undos, withdrawals and trips to other screens.
- That a wanted word is shown as it was written, and that learners read a basic word with the capitals that it was given.
- That an unsent proposal comes back on its own form, and isn't shown or lost on another.
- That an undo is confirmed for the revision that was there when its button was pressed, and what a refusal says.
- That only the chief editor can manage people or learn email addresses, and that the exports that aren't about words give away no proposal.
- What each screen shows, people acting at once, and lost replies.
- A dictionary of 2,000 basic words, 3,000 entries and 500 open proposals, each with 12 forms, on the built server, and that the workshop's list keeps up when every entry has a revision open.

To run it all, use `stet prove --thorough` and `stet test --thorough --scripts`. After changing a saved type, run `stet accept`.

## Reading the code
The server is in src/. Start with rows.stet and state.stet for the data, rules.stet for what every change has to keep, grounding.stet and filing.stet for why there are no circles, owning.stet for one word to a spelling, recording.stet for the history's rules, undoing.stet for the undo, and access.stet for who may do what. The page starts in site/src/app.stet.

The page uses Stet's look, data table, prose diff, dialogs, toasts, tabs, menus and tooltips. It leaves out diff_view, which speaks of paragraphs and has no setting for that, tree_view, since a tree would repeat each word that's reached in two ways, and the combobox, since a search already shows whole entries as one types, and basic words are pasted by the hundred.

## Putting it online
Stet's pages are experimental, and `stet doc KNOWN.pages` lists their known bugs.

For a hosting service, run `stet release --verify --target x86_64-linux-gnu` and then `stet deploy docker`, which adds a Dockerfile and out/backup. Ship everything in out/, and give it these settings. `stet doc DEPLOY BACKUPS` has the rest.
- HOST=0.0.0.0 serves other machines, and PORT is 8080 by default. HOSTS lists the names that people call it by, separated by commas, such as notes.example.com or a router's nas.lan or nas.fritz.box. The server refuses any other, apart from an address or a local name such as localhost.
- STET_BEHIND_PROXY=https says that a proxy in front of it handles TLS. With no proxy, as on a local network, set it to `none`. Passwords and cookies then travel unencrypted.
- DATA is the folder that it saves in, which has to be on a disk that lasts. After the first start, set DATA_THERE=1, so that it won't start empty if that disk is missing. Back it up with `out/backup --from FOLDER --to NEW_FOLDER`, and never with cp.
- ADMIN_EMAIL and ADMIN_PASSWORD add a chief editor. Use an address that's yours, since its mail can reset the password. If none can sign in, a new address adds another. Chief editors can demote or disable each other.
- SMTP is the mail relay's HOST:PORT, and SMTP_LOGIN is user:password@HOST if it needs a login. MAIL_FROM is the sender's address, and SITE_URL is where a mail's links lead.

A dictionary from an earlier release opens as it is. If that had no forms or no undo, its words have no forms, and the revisions that it accepted can't be undone. Back it up before you upgrade, since an earlier release won't start on what this one saves.

A proposal that was typed but not sent before the upgrade comes back at its old address, such as /propose?word=kid, and can be copied from the blank form. The app's links now lead to /propose/kid, which doesn't have it.

Earlier releases didn't check characters such as "ⓑ", "²" and "™", and let an invisible one such as U+FFFC cut a word in two. If an accepted definition has such a word, this release names its entry in the log and doesn't start. Nothing is changed, so start the earlier release, revise or withdraw that entry there, and upgrade again.
