# Corrections Going in Circles

A translation agency's book of reviewers' corrections. It notices when the corrections for a client and a language lead back to where they began, and turns that circle into one ruling.

- **Translators** search the book, paste a whole draft to have it marked up, or download the advice as CSV.
- **Reviewers** log corrections, and are told as they type if one would close a circle or challenge a ruling. One that was logged under the wrong client or language can be moved.
- **Leads** rule on each circle, or on any other wording that has been replaced, with one answer or one for each meaning. They also answer challenges, and invite everyone else.

Everyone can see each circle drawn, and a table of who keeps undoing whom. NOTES.md has the rules, and the questions that the brief leaves open.

## Limits
- A ruling or an unsettled circle covers its wordings in every *spelling*: with any capitals, and either shape of apostrophe. So "sie" can't stay right once "Sie" is ruled out, unless a lead chose "sie" itself.
- Capitals can lose something, as "SCHLIESSEN" does of "schließen" and "ΣΥΝΔΕΣΗ" of "σύνδεση", so they may fit two wordings. **They count as every wording that they could be.** So a ruling or a circle on either "Maße" or "Masse" covers "MASSE", and one on either "πότε" or "ποτέ" covers "ΠΟΤΕ", though each pair stays two wordings. A draft gets the more serious advice of the two. The exception is where one entry is about both, and the capitals have the very letters of one: once "schliessen" is chosen over "schließen", "SCHLIESSEN" is right.
- A character that shows nothing makes no other wording, except where a script spells with it. So a wording can still be disguised by one of these:
  - Joiners count in Persian, Arabic, the scripts of India and any other that may use them: U+200C between two letters, and U+200D beside one. They don't in Latin, Greek, Cyrillic, Armenian, Georgian, Hebrew, Ethiopic, Thai, Lao, Chinese, Japanese or Korean.
  - Variation selectors count after a Chinese character or a Myanmar or Mongolian letter, and U+034F does before a Hebrew point.
  - What joins two emoji or makes a flag counts too. A sign's emoji form, as of ™, is only another spelling.
- A saved correction is never rewritten. If an earlier release kept such a character in it, or capitals that it didn't match, rulings and circles cover it as another spelling, but it closes no circle.
- After a ruling between two spellings, only the very one that was chosen is right, even at the start of a sentence. So once "e-mail" is chosen over "E-Mail", the draft "E-mail us" is told to use "e-mail".
- The draft check can't tell which meaning a draft has, so it gives each answer with its meaning.
- The draft check finds wordings that overlap, by one rule for all scripts. In those without spaces that can raise a false alarm, where the end of one word and the start of the next spell a wording of the book.
- The book doesn't know that a language is Turkish, so "Işık" and "ışık" are two wordings, though "IŞIK" counts as either.
- A correction can't be moved once a ruling rests on it. Only its last move is kept.
- The CSV is for spreadsheets. A wording that one might run or change, such as "-ize", gets a ' before it, which a translation tool would keep.

## Starting it

    ADMIN_EMAIL=you@example.com ADMIN_PASSWORD=a-long-password stet run --watch

Open http://127.0.0.1:8081 and sign in with those, as the first lead. The empty book offers you a sample. Invite people from your menu, under People, and their links are printed in the terminal. Any lead can demote or disable another. With no settings the server starts, but nobody can sign in.

`stet prove --thorough` and `stet test --thorough --scripts` check it. The tests need Node 22.15 or later, Chromium and Python 3.

## How sure the rules are

The proofs all have these limits:
- **They stop at what the server answers.** All that the page does is only tested, including finding wordings in a draft and sending back what a person really saw. So is writing the CSV's rows out as a file.
- **They're about whole wordings.** A longer wording that contains a ruled-out one is another wording. The book can recommend it, and the draft check then passes the words inside it.
- **Which spellings count as one wording is only tested.** "In any spelling" below means those that the book matches.
- **They go by ids to tell what came first.** That a newly logged correction gets a later id than every decision so far is only tested. For a move, it's checked on every change.
- **They say what happens if a request succeeds.** That a fair request is accepted is only tested.
- **They take the word of Stet's store and accounts.**

**Proved of every change to the book,** including any kind that's added later, and checked on each one too (src/rules.stet):
- Only a lead makes or changes a ruling, in their own name.
- A ruling is never removed, and keeps its client, its language, its wordings and its earlier decisions.
- The disagreement beneath a ruling is never removed or moved. That's every correction that replaces one of its wordings, in any spelling that it covers, and was there before the latest decision.
- No exact spelling gets a second ruling for a client and a language. A new release also checks that of the saved book before it starts.
- Only a reviewer or a lead logs a correction, under their own account. The sample's corrections are under no account, and only a lead adds those.
- Only its reviewer or a lead withdraws or moves a correction.
- A correction only changes by being moved. It keeps its reviewer, source term, reason and date, and its wordings apart from their spelling. It records who moved it, when and from where.
- Only a reviewer or a lead adds a client or a language, only a lead changes one, and nobody removes one.

**Checked on every call:** Stet's search for circles isn't proved, so a check vets its answer, and the request fails if that's wrong (src/model/circles.stet). The check is proved to pass only real circles, with none missing. The proofs about circles rest on it, and so does the proof that a wording has one ruling.

**Proved of the book's answers:**
- A client's and language's answers come from all of their corrections and rulings, and nobody else's.
- Every unsettled circle is within one entry, and any two wordings of that entry really are on a circle together. A circle is made of exact spellings, so giving a correction the book's spelling is what keeps a capital from hiding one. That's only tested.
- No search result, entry, draft check or CSV row recommends a wording that's in an unsettled circle or ruled out, in any spelling, unless a lead chose that very spelling.
- A wording that was chosen by meaning is only recommended along with a meaning that it was chosen for.
- The draft check and the CSV say to wait for each wording of an unsettled circle. In the draft check, no other spelling of it is listed with different advice, unless a ruling covers that spelling too.
- Each wording of a ruling, spelled as the ruling has it, gets the ruling's answers on its entry, and the advice that NOTES.md describes in the draft check and the CSV. Nothing that a reviewer logs, moves or withdraws later changes that.
- The draft check knows every logged spelling of a ruled-out wording, apart from capitals that have the very letters of that ruling's choice. No spelling of a ruling's wording waits there, or gets any answer but that of a ruling that covers it. A reviewer's later correction can still get another spelling of the lead's choice marked for change, such as "Sign in" for "sign in".
- A correction is a challenge exactly when it opposes a ruling, as NOTES.md defines that, and came after the ruling's present choices were made. It's open until a lead upholds the ruling, and is then answered.
- A ruling's entry lists all of its challenges, and counts the open ones. Any other entry that lists a challenge marks it as one.
- Every unsettled circle, and every ruling with an open challenge, is on the waiting list, unless its client or language is archived.

**Proved of a lead's decision** (src/rulings.stet), but not of the sample's rulings, or of any way to rule that's added later:
- It's refused if, since the lead saw the dispute, a lead has decided on it, its circle has changed, or one of its wordings has gained or lost a correction, in any spelling that it covers. Without a circle, its wordings are the choices that they were offered.
- It's refused if a correction that they didn't see replaces a wording that they chose, or puts it in for a source term.
- It saves their answers for that dispute, and changes no other ruling. Tidying the name of a meaning is only tested.
- A ruling without a circle gets just the replaced wording and what was chosen, and no other dispute covers any of those.

**Proved of a move** (src/corrections.stet):
- The correction is then under the new client and language alone, and no other correction has been added, changed or lost.
- If the book's spelling was declined, its wordings are just as they were. Otherwise, which spelling they take is only tested.
- It's refused if it's to the same place, or to or from an archived one, or if the correction has been moved or withdrawn since the person saw it.

**Checked on every change, and tested:**
- A ruling begins with one whole unsettled circle, or with a replaced wording and what was chosen for it. It's never changed to a new wording that another dispute covers.
- A ruling by meaning has two to six different names, and more than one choice.
- Each correction and ruling belongs to a client and a language that the book has.
- No person, client or language is given another's name. A name that only looks the same gets through.

**Only tested,** besides what's named above:
- The advice for a wording that's in no circle or ruling, apart from what it never recommends. That includes which wordings lead to an answer, and which of a ruling's meanings each of them gets.
- Which other spellings of a ruling's choice are told to change, and the CSV's rows for any other spelling, apart from what they never recommend.
- Which wordings a lead is offered to rule on without a circle, and that no fair choice is left out.
- That nothing but a challenge is marked as one on another entry, and that the waiting list has nothing extra.
- That a link finds an entry for every wording that a correction has.
- Which of two wordings the draft check takes capitals for, and that "Masse" isn't taken for "Maße" by way of "MASSE".
- That right-to-left wordings are drawn in the same order as English ones, which test/right_to_left.py measures in Chromium.
- Which entries a search finds, the count in the header, and who undoes whom.
- The warnings and the meanings that a reviewer is given before they log or move a correction.
- Who may read what, and who may manage accounts. One test tries the routes as outsiders with a member's email address changed, and package.stet stops the book's own modules from looking up an account.

src/history.tests plays drawn histories of logging, moving, withdrawing, ruling, upholding and changing, with and without meanings and circles, over two clients and two languages and with several spellings of a wording, and compares the server with a slow, plain model after each step. Other scenes have races, lost replies, restarts and disk faults. `--thorough` tries each race in only a dozen or so orders, and `--for 5m` in hundreds of runs.

Each search works the book out afresh, which took under 50 ms for the 10,000 corrections in test/large_book.py. A book many times that size would need a cache.

Entries overlap where a wording was replaced in several ways, or its spellings are in several circles, so the work can grow with the square of one such tangle. The script checks that the book's queries answer for tangles of 1,500 corrections. From about 2,300, that client's draft check or the CSV can run out of memory, and from 3,000 to 4,000 so can the Circles screen, and at 10,000 a search took 20 seconds. The count in the header, which every screen waits for, builds no entries, so a lead can still withdraw corrections or archive the client.

## Finding your way
- src/model/ has the ideas, as plain functions. Start at chapter.stet. Its folder proofs/ has the lemmas, which you can skip. share/spelling.stet says when two texts are one wording.
- src/state.stet, rules.stet and access.stet say what's saved and who may change it. No table is private, since everyone who is signed in may read the whole book. The rest of src/ is what the page calls.
- site/src/ is the page, and share/ is what both sides use.

The page uses Stet's look, data tables, pagination, tabs, menus, dialog, toasts, combobox and icons. Four parts that might have fitted were left out. diff_view compares documents and files, where a correction replaces one short wording whole. zoomable isn't needed for a drawing that fits its card, or tooltips for controls that have words on them, or shortcuts for a few screens with one job each. A ruling's meanings are offered to a reviewer as buttons and not in a combobox, so that they show before the field is used.

## Putting it online
Stet's pages are experimental, and `stet doc KNOWN.pages` lists their known bugs.

A book from before rulings had meanings is upgraded as it's read, and each decision keeps its one answer. Going back to such a release, or to one from before corrections could be moved, takes a backup, so make one first.

For a hosting service, run `stet release --verify --target x86_64-linux-gnu` and then `stet deploy docker`, which adds a Dockerfile and out/backup. Ship everything in out/, and give it these settings. `stet doc DEPLOY BACKUPS` has the rest.
- HOST=0.0.0.0 serves other machines, and PORT is 8080 by default. HOSTS lists the names that people call it by, separated by commas, such as notes.example.com or a router's nas.lan or nas.fritz.box. The server refuses any other, apart from an address or a local name such as localhost.
- STET_BEHIND_PROXY=https says that a proxy in front of it handles TLS. With no proxy, as on a local network, set it to `none`. Passwords and cookies then travel unencrypted.
- DATA is the folder that it saves in, which has to be on a disk that lasts. After the first start, set DATA_THERE=1, so that it won't start empty if that disk is missing. Back it up with `out/backup --from FOLDER --to NEW_FOLDER`, and never with cp.
- ADMIN_EMAIL and ADMIN_PASSWORD add the first lead. Use an address that's yours, since its mail can reset the password. If no lead can sign in, a new address adds another.
- SMTP is the mail relay's HOST:PORT, and SMTP_LOGIN is user:password@HOST if it needs a login. MAIL_FROM is the sender's address, and SITE_URL is where a mail's links lead.
