# Plain Words

Plain Words is a web app in which a team writes a dictionary for people who are learning a language. The learners know only some basic words, so a definition is published only when all of its words lead back to those, without going in a circle.

The chief editor lists the basic words, and writers propose entries. As they type, each word is marked as basic, accepted, pending or unknown, and any circle is spelled out. Editors accept or return the proposals. Visitors browse the finished entries, each with its way back to the basic words. NOTES.md has the rules, and says who may do what.

## Publishing a first entry
You need Stet, and Node 22.15 or later. Start the server from this folder:

    ADMIN_EMAIL=chief@example.com ADMIN_PASSWORD=my-first-dictionary stet run

Those two settings make you the chief editor. Without them the server still starts, but has none. It's ready when it prints `ready 8080`, and it saves the dictionary in data/.

1. Open http://127.0.0.1:8080, press "Team sign-in", and sign in with that address and password.
2. Go to "Basic words", paste `a animal big small very young`, and press "Add words". The page says "Added 6 words."
3. Nobody can accept their own entry, so you need a writer. Go to "People", enter the name `Wren` and the email `wren@example.com`, leave the role as Writer, and press "Invite". No mail is sent, and the terminal shows the invitation's link instead.
4. Open that link, without its quotes, in a private window. Set the password `wrens-own-password`, press "Sign in with it", and sign in as wren@example.com.
5. As Wren, press "Propose a word". Enter the word `cat`, the definition `a small animal` and the example `The cat sleeps.` The word check says "Every word leads back to the basic vocabulary." Press "Send to the editors".
6. In the chief editor's window, go to "Workshop", where cat is marked "Ready". Open it, and press "Accept".
7. Sign out from the menu under your name, to see the dictionary as a visitor does. It now has cat. Open that to read its definition, its example and "Written by Wren. Accepted by Chief editor". Below them is its way back to the basic words "a", "animal" and "small".

## Its limits
- **Nothing is guessed from a word's ending.** A word may list up to 12 forms, such as "dogs" and "dog's", which definitions can then use. A writer types them with the proposal, and the chief editor pastes lines such as `be = am, is, are`.
- **A spelling belongs to just one word.** So "saw" can't be both an entry and a form of "see", and "leaves" can't be a form of both "leaf" and "leave".
- **The app can't tell a name's capital from one that only starts a sentence.** The workshop lists the unknown words that proposals want, as their writers wrote them, so "Large animal" wants "Large". The chief editor can correct the capitals, but not the spelling, in the "Make basic" dialog and on a basic word's page.
- **Pictures and signs aren't words.** So "🐕" and "+" go unchecked, as punctuation does, and it's for an editor to return a definition that leans on one.
- **An entry is someone's own only if it names them.** So an editor can accept their own words in someone else's proposal.
- **An undo goes back one step.** If a revision is accepted by mistake, an editor can press "Undo last revision" on the entry's page. That brings back the entry as it was, with its credits, unless other words have changed so that it no longer fits.

## What's proved and what's only tested
A proof covers every input, and a test covers those that it tries. The proofs take Stet's store and accounts on trust. They also rely on what counts as a word and when two spellings are the same, and both of those are only tested. Below, "editor" includes the chief editor.

### SPEC.md's promises
| Promise | How it's checked |
|-|-|
| Every accepted definition leads through accepted entries to the basic vocabulary, without a circle. | This is **proved** of every change. |
| No word can be withdrawn while an accepted definition needs it. | This is **proved** of every change, and so is the same for a word's forms. |
| Nobody accepts their own entry. | This is **proved** of every change, and so is the same for a revision of an entry that names them. |
| Nobody accepts wording that changed after they read it. | It's **proved** that Accept publishes only the wording, with its forms, that the editor's page says they read. It's **only tested** that the page says so truly. |
| The chief editor lists the basic words, and editors accept or return entries. | It's **proved** that nobody else does. It's **only tested** that their valid requests are saved. |
| Each word of a definition is marked as basic, accepted, pending or unknown, by its exact spelling, and any circle is spelled out. | This is **only tested**. |
| Writers propose entries, and visitors browse the finished ones. | This is **only tested**. |

### Also proved of every change
These hold for any call that saves a change, even one that's added later. The server checks them at each save too, and no call may skip the proof.
- **Spellings.** No spelling belongs to two words, as headword or form, across the basic words, the entries and the open proposals. Each of those is saved under the spelling that it shows, and a basic word has no proposal. No headword or form is published that has no letter or digit, unless its word has it already.
- **Publishing.** An entry is published only when an editor accepts a proposal or undoes a revision. An accepted proposal is published just as it stood, with its forms. A new entry names only its proposal's writer as having written it, and a revision keeps its entry's first writer.
- **Proposals.** Only its writer rewords a proposal or sends it again, and a returned one isn't accepted until they have. Nobody returns a proposal that's their own, or that revises an entry that names them. A proposal gets a new version each time that it changes, and a word is never given the same version twice.
- **Revisions.** No revision is proposed with its entry's published wording, or reworded into it. If an undo makes the two the same, the revision isn't accepted.
- **Undoing.** An undo brings back exactly the wording, the credits and the date that the entry's last revision replaced, and leaves its open proposal alone. After an undo or a withdrawal, there's nothing to undo until a revision is accepted.
- **Roles.** Only the chief editor changes the basic words, their capitals, their forms or someone else's name. Only an editor withdraws an entry or undoes a revision, and only its writer or an editor discards a proposal.
- **History.** Each proposal, rewording, return, acceptance, undo, discard and withdrawal adds one line to its word's history, which says truly what was done, by whom and when. No line is changed or removed.

### Also proved of single functions
A call that's added later isn't held to these. Here "allowed" means that the function doesn't refuse, and saving the change comes under the tests below.
- **Accepting.** Accept is refused unless the proposal's wording and version, and the count of its entry's changes, are those that the page says the editor read. An editor is allowed to accept someone else's new entry that's ready and is as they read it, even if it began as a revision of their own withdrawn entry.
- **Undoing.** An undo takes back only the revision that the page names, and publishes only the wording that the page says it showed.
- **Withdrawing.** A withdrawal is allowed just when the caller's role permits it, the word is as they saw it, and no entry needs it or one of its forms. Removing a basic word's form is allowed just when the chief editor asks, and no entry needs it.
- **Basic words.** A paste changes no entry or proposal, and each spelling that was basic stays basic, though it may become another word's form. A correction of capitals is refused if the spelling differs, and never because the word is needed. It changes nothing but that headword, so each spelling leads to the same word as before.
- **The word check.** It never passes a definition that has no words, has one that's neither basic nor accepted, or drops a form that an entry needs. A proposal's standing is "Ready" only if the check that it's given found no fault.
- **Finding words.** Once a text's extra spaces and invisible characters are tidied away, each of its letters and digits is in a word, and each of its words is looked up.
- **Privacy.** Visitors and readers learn nothing of the proposals, the history or the wording that an undo would bring back, whether they ask about words or try to change them. That covers the calls that src/privacy.stet lists, and trusts the server to say who is calling. It says nothing of timing.

### Checked as the server runs
- At a start, the server checks the rows that are already saved. Every definition has to lead to the basic words, no spelling may belong to two words, each row has to be saved under its own spelling, and no basic word may have a proposal. Each entry that an undo would bring back has to be its own word's. If a row fails, the server names it and doesn't start. The other rules are about changes, so they say nothing of what was done earlier.
- Early releases gave versions that aren't in the history. Each save checks that such a proposal's version differs after a change.

### Only tested
- **Spelling.** Tests cover which characters are letters or digits, which are only accents, where one word ends, tidying, and when two spellings are the same. They try drawn text, each character that Unicode calls a letter or a number, or reduces to one, each mark, and each character that cuts a word in two.
- **Valid requests.** A plain model checks that a revision is accepted whenever it's ready, that an undo goes through whenever the old wording still fits, and that the other valid requests succeed and save what was sent. It's compared with the real server as four people work with changing roles, stale screens and crashes.
- **Standings.** That model also checks the steps back to basic words, the order of the history, and each proposal's standing, even after a correction of capitals. "Ready" in the workshop's list is only tested, since the list has a faster check of its own. The circles that are spelled out have a second model, and examples show how they name forms.
- **Reading again.** Tests check that each undo and withdrawal counts as a change of the entry, and that the page sends the version that it showed. They check that it never offers Accept if the wording or the entry has changed since the editor read it in that tab, as they draw comments, returns, rewordings, changes of forms, undos, withdrawals and trips to other screens. They also check that an undo is confirmed for the revision that was there when its button was pressed.
- **Screens.** Scenes check what each screen shows, what a refusal says, how typed forms and pasted lines are read, what a paste adds and skips, and what a search finds. They check that words keep their capitals, and that an unsent proposal comes back on its own form and no other. Some have people acting at once, or lose replies.
- **Accounts.** Tests check that only the chief editor can manage people or learn email addresses, and that the calls that aren't about words give away no proposal.
- **Size.** A script gives the built server 2,000 basic words, 3,000 entries and 500 open proposals, each with 12 forms. It also checks that the workshop's list keeps up when every entry has a revision open.

To run it all, use `stet prove --thorough` and `stet test --thorough --scripts`.

## Reading the code
The server is in src/. Start with rows.stet and state.stet for the data, access.stet for who may do what, and rules.stet for what every change has to keep. Then grounding.stet and filing.stet show why there are no circles, and owning.stet keeps one word to a spelling. A proposal passes through drafting.stet, reviewing.stet and publishing.stet. Its word check is in checking.stet and its standing is in standings.stet, and deciding.stet says which changes stop a decision on it. The page starts in site/src/app.stet.

While you edit, `stet run --watch` serves the page at http://127.0.0.1:8081. An invitation's link then needs its port changed from 8080 to 8081. After changing a saved type, run `stet accept`.

The page uses Stet's look, data table, prose diff, dialogs, toasts, tabs, menus and tooltips. It leaves out diff_view, which speaks of paragraphs and has no setting for that, tree_view, since a tree would repeat each word that's reached in two ways, and the combobox, since a search already shows whole entries as one types, and basic words are pasted by the hundred.

## Putting it online
Stet's pages are experimental, and `stet doc KNOWN.pages` lists their known bugs.

For a hosting service, run `stet release --verify --target x86_64-linux-gnu` and then `stet deploy docker`, which adds a Dockerfile and out/backup. Ship everything in out/, and give it these settings. `stet doc DEPLOY BACKUPS` has the rest.
- HOST=0.0.0.0 serves other machines, and PORT is 8080 by default. HOSTS lists the names that people call it by, separated by commas, such as notes.example.com or a router's nas.lan or nas.fritz.box. The server refuses any other, apart from an address or a local name such as localhost.
- STET_BEHIND_PROXY=https says that a proxy in front of it handles TLS. With no proxy, as on a local network, set it to `none`. Passwords and cookies then travel unencrypted.
- DATA is the folder that it saves in, which has to be on a disk that lasts. After the first start, set DATA_THERE=1, so that it won't start empty if that disk is missing. Back it up with `out/backup --from FOLDER --to NEW_FOLDER`, and never with cp.
- ADMIN_EMAIL and ADMIN_PASSWORD add a chief editor. Use an address that's yours, since its mail can reset the password. If none can sign in, a new address adds another. Chief editors can demote or disable each other.
- SMTP is the mail relay's HOST:PORT, and SMTP_LOGIN is user:password@HOST if it needs a login. MAIL_FROM is the sender's address, and SITE_URL is where a mail's links lead.

## Upgrading
A dictionary from an earlier release opens as it is, and its entries keep their credits. If that release had no forms or no undo, its words have no forms, and the revisions that it accepted can't be undone. Back it up before you upgrade, since an earlier release may not start on what this one saves. A tab that's still open from before may ask to be reloaded.

Earlier releases had a word's form at an address such as /propose?word=kid. A proposal that was typed there but not sent comes back at that address, and can be copied from the blank form. The app's links now lead to /propose/kid, which doesn't have it.

Earlier releases didn't check characters such as "ⓑ", "²" and "™", and let an invisible one such as U+FFFC cut a word in two. If an accepted definition has such a word, this release names its entry in the log and doesn't start. Nothing is changed, so start the earlier release, revise or withdraw that entry there, and upgrade again.
