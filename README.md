# Corrections Going in Circles

A translation agency's book of reviewers' corrections. It notices when the corrections for a client and a language lead back to where they began, and turns that circle into one ruling.

- **Translators** search the book, paste a whole draft to have it marked up, or download the advice as CSV.
- **Reviewers** log corrections, and are told as they type if one would close a circle or challenge a ruling.
- **Leads** rule on each circle, answer challenges, and invite everyone else.

Everyone can see each circle drawn, and a table of who keeps undoing whom. NOTES.md has the rules, and the questions that the brief leaves open.

## Starting it

    ADMIN_EMAIL=you@example.com ADMIN_PASSWORD=a-long-password stet run --watch

Open http://127.0.0.1:8081 and sign in with those, as the first lead. The empty book offers you a sample. Invite people from your menu, under People, and their links are printed in the terminal. Any lead can demote or disable another. With no settings the server starts, but nobody can sign in.

`stet prove --thorough` and `stet test --thorough --scripts` check it. The tests need Node 22.15 or later, Chromium and Python 3.

## How sure the rules are

**Proved for every mutation,** and also checked on every change (src/rules.stet):
- Only a lead makes or changes a ruling, in their own name.
- A ruling is never removed, and keeps its earlier decisions. A correction that it rests on is never removed either, though which corrections those are is only tested.
- Only a reviewer or a lead logs a correction, under their own account, and nobody rewrites one. The sample's corrections are under no account, and only a lead adds those.
- Only its reviewer or a lead withdraws a correction.
- Only a reviewer or a lead adds a client or a language, only a lead changes one, and nobody removes one.

**Proved of the functions that work out the answers:**
- The rows that are gathered for a client and a language are all of theirs, and nobody else's (`State.chapter`).
- No entry's answer is a wording in an unsettled circle. The proof defines a circle by itself, so it doesn't depend on the search for them (src/model/chapter.stet).
- Every ruling has an entry whose answer is the chosen wording, whatever has been logged since.
- A correction that comes after the latest decision counts as a challenge if it takes out the chosen wording or brings back a rejected one. One that puts in the chosen wording never does (`Ruling.stance_of`).

**Checked on every change, and tested:** a ruling begins with one whole unsettled circle, and never takes a wording from another circle or ruling.

**Only tested:** that every circle is found (against a slow, plain model); which wordings and corrections are listed under an answer; the advice in the draft check and the CSV; searching; who undoes whom; refusing an out-of-date ruling; that the right people's calls succeed; who may read what; and all that the page shows. The scenes include races, lost replies, restarts and disk faults.

Each search works the book out afresh, which took under 50 ms for the 10,000 corrections in test/large_book.py. A book many times that size would need a cache.

## Finding your way
- src/model/ has the ideas, as plain functions. Start at chapter.stet.
- src/state.stet, rules.stet and access.stet say what's saved and who may change it. No table is private, since everyone who is signed in may read the whole book. The rest of src/ is what the page calls.
- site/src/ is the page, and share/ is what both sides use.

The page uses Stet's look, data tables, pagination, tabs, menus, dialog, toasts, combobox and icons. Four parts that might have fitted were left out. diff_view compares documents and files, where a correction replaces one short wording whole. zoomable isn't needed for a drawing that fits its card, or tooltips for controls that have words on them, or shortcuts for four screens with one job each.

## Putting it online
Stet's pages are experimental, and `stet doc KNOWN.pages` lists their known bugs.

For a hosting service, run `stet release --verify --target x86_64-linux-gnu` and then `stet deploy docker`, which adds a Dockerfile and out/backup. Ship everything in out/, and give it these settings. `stet doc DEPLOY BACKUPS` has the rest.
- HOST=0.0.0.0 serves other machines, and PORT is 8080 by default. HOSTS lists the names that people call it by, separated by commas, such as notes.example.com or a router's nas.lan or nas.fritz.box. The server refuses any other, apart from an address or a local name such as localhost.
- STET_BEHIND_PROXY=https says that a proxy in front of it handles TLS. With no proxy, as on a local network, set it to `none`. Passwords and cookies then travel unencrypted.
- DATA is the folder that it saves in, which has to be on a disk that lasts. After the first start, set DATA_THERE=1, so that it won't start empty if that disk is missing. Back it up with `out/backup --from FOLDER --to NEW_FOLDER`, and never with cp.
- ADMIN_EMAIL and ADMIN_PASSWORD add the first lead. Use an address that's yours, since its mail can reset the password. If no lead can sign in, a new address adds another.
- SMTP is the mail relay's HOST:PORT, and SMTP_LOGIN is user:password@HOST if it needs a login. MAIL_FROM is the sender's address, and SITE_URL is where a mail's links lead.
