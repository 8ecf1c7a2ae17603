# Plain Words

A workshop for writing a learner's dictionary. The chief editor lists the basic words, and writers propose entries. As they type, each word is marked as basic, accepted, pending or unknown, and any circle is spelled out. Editors accept or return the proposals, and visitors browse the finished entries, each with its way back to the basic words. NOTES.md has the rules, and who may do what.

## Starting it

    ADMIN_EMAIL=you@example.com ADMIN_PASSWORD=… stet run --watch

That needs Node 22.15 or later. Open http://127.0.0.1:8081 and sign in, as the chief editor. Paste a list under Basic words, and invite someone under People, since nobody can accept their own entry. Their invitation is printed in the terminal. With no settings the server still starts, but has no chief editor.

## What's proved
`stet prove` shows these for every mutation, taking Stet's store and accounts on trust. The server also checks them at each save.
- Looking up the words of an accepted definition, and then theirs, never meets a missing word and never goes in a circle. So no word is withdrawn while an accepted definition needs it.
- An entry is a proposal that hadn't been returned, accepted as it stood by an editor who wrote neither it nor the first version of the entry that it revises.
- Only the chief editor changes the basic words, only an editor withdraws an entry, and only its writer rewords a proposal.
- History is only added to, and in one's own name.

It's also proved that Accept publishes only the wording that the editor's page says they read.

## What's only tested
- Finding the words in a text and matching their spellings, which the proofs rely on.
- That a proposal is shown as ready, and a word can be withdrawn, whenever the rules allow it. That's compared with a plain model, and so are the circles that are spelled out.
- That the page stops Accept once if the wording has changed on the editor's screen.
- That only the team can learn of proposals and comments, and only the chief editor of email addresses.
- What each screen shows, people acting at once, lost replies and restarts.
- A dictionary of 2,000 basic words, 3,000 entries and 500 open proposals, on the built server.

To run it all, use `stet prove --thorough` and `stet test --thorough --scripts`. After changing a saved type, run `stet accept`.

## Reading the code
The server is in src/. Start with rows.stet and state.stet for the data, rules.stet for what every change has to keep, grounding.stet for why there are no circles, and access.stet for who may do what. The page starts in site/src/app.stet.

The page uses Stet's look, data table, diff view, dialogs, toasts, tabs, menus and tooltips. It leaves out tree_view, since a tree would repeat each word that's reached in two ways, and the combobox, since a search already shows whole entries as one types, and basic words are pasted by the hundred.

## Putting it online
Stet's pages are experimental, and `stet doc KNOWN.pages` lists their known bugs.

For a hosting service, run `stet release --verify --target x86_64-linux-gnu` and then `stet deploy docker`, which adds a Dockerfile and out/backup. Ship everything in out/, and give it these settings. `stet doc DEPLOY BACKUPS` has the rest.
- HOST=0.0.0.0 serves other machines, and PORT is 8080 by default. HOSTS lists the names that people call it by, separated by commas, such as notes.example.com or a router's nas.lan or nas.fritz.box. The server refuses any other, apart from an address or a local name such as localhost.
- STET_BEHIND_PROXY=https says that a proxy in front of it handles TLS. With no proxy, as on a local network, set it to `none`. Passwords and cookies then travel unencrypted.
- DATA is the folder that it saves in, which has to be on a disk that lasts. After the first start, set DATA_THERE=1, so that it won't start empty if that disk is missing. Back it up with `out/backup --from FOLDER --to NEW_FOLDER`, and never with cp.
- ADMIN_EMAIL and ADMIN_PASSWORD add a chief editor. Use an address that's yours, since its mail can reset the password. If none can sign in, a new address adds another. Chief editors can demote or disable each other.
- SMTP is the mail relay's HOST:PORT, and SMTP_LOGIN is user:password@HOST if it needs a login. MAIL_FROM is the sender's address, and SITE_URL is where a mail's links lead.
