# Reviews

## 2027-01-09, at 5c9b1a9

I tried the built server over HTTP, and its page in Chromium. These found nothing wrong:
- Some 20,000 drawn steps of logging, moving, withdrawing and ruling. After each I compared the warning with what happened, and the entries with the draft check's advice.
- Moves by a visitor, a translator, a colleague and a demoted reviewer, a repeated move, 100 races of three moves and a withdrawal, and eight kills during moves. No correction was lost or doubled. With its journal cut short, the server refuses to start and says why.
- The Move dialog and the ruling form while a colleague moves, rules or archives, and a reload with typing in a form.
- One client with 10,000 corrections and 500 rulings. Each query took about a tenth of a second or less. A draft of 20,000 words took 4 seconds for each edit.

### Bugs, worst first

**1. A ruled-out wording with ß passes in capitals, and can be recommended.**
- *Input:* log "schließen" → "beenden" and "beenden" → "schließen", and rule for "beenden". Check the draft "FENSTER SCHLIESSEN". Then log "ZUMACHEN" → "SCHLIESSEN".
- *Right:* the draft is told to use "beenden", and the correction is a challenge. SS is the usual capital of ß, and README.md says that a ruling covers its wordings "with any capitals". ("Maße" and "Masse" are still two wordings.)
- *Seen:* "The book found nothing to change", as it also says while the circle is unsettled. The correction gets no warning and is no challenge. The search then recommends "SCHLIESSEN", the CSV says to keep it, and the draft check says "SCHLIESSEN is right".

**2. A reviewer can show their corrections under a colleague's name.**
- *Input:* there's a reviewer called Anna Weber. Under "Your account", another changes their name to U+202E, "rebeW annA", U+202C. Those two invisible characters reverse what's between them. They then log a correction.
- *Right:* the name is refused, or isn't shown as hers. NOTES.md says that nobody takes a colleague's name, and it excepts only look-alike letters and the sample's reviewers.
- *Seen:* it's accepted. The entry and the circle's drawing credit their correction to "Anna Weber", and only the avatar differs. A name that's just U+200E is accepted too, and shows as no name.

**3. On a slow connection, a move can be confirmed before its warnings, and is respelled unasked.**
- *Input:* Birke has "sie" → "er", and Acme has "Sie" → "du". With 1.5 seconds of latency, open "Move" on the second, choose Birke, and press "Move it" a second later.
- *Right:* the ticket says that they get the warnings before confirming, and can decline the book's spelling.
- *Seen:* the dialog looks just as it does when there's nothing to warn of, and the button works. The correction is saved as "sie" → "du". Moving it back doesn't restore "Sie". The warning that a move closes a circle is missing in the same way.

**4. Dates with a month's name have no ' in the CSV.**
- *Input:* log "9 January 2027" → "January 9, 2027", or "1 May" → "May 1", and download the CSV.
- *Right:* README.md says that a wording that a spreadsheet might change gets a ' before it, as "1/2" and "12:30" do.
- *Seen:* these have none. A spreadsheet that reads both as dates would lose the difference that the row is about. I had no spreadsheet to open it in.

### For the owner to decide
README.md or NOTES.md allows each of these. I tried them, and they could hurt a user.
- **Should a longer wording get round a ruling?** With "log in" ruled out, a reviewer logs "please enter" → "please log in". There's no warning or challenge, the book recommends it, and the draft "Please log in first." has nothing to change.
- **Should a reviewer be able to make a lead's choice wrong at the start of a sentence?** With "sign in" chosen, the draft "Sign in now" is right. Once a reviewer logs "Sign in" → "sign in", it's told to change, and nothing goes on the waiting list.
- **Should a lead be able to move a misfiled challenge after upholding the ruling?** A French "sign in" → "connexion" that's logged under German can then never be moved or withdrawn, and the German CSV keeps a row for "connexion". This is NOTES.md's first open question.
- **Should the draft check see through more ways of setting a word?** It finds nothing in "ΣΥΝΔΕΣΗ" for "σύνδεση", though Greek drops its accents in capitals. Nor does it in "E-Mail" with a non-breaking hyphen, "aujourd'hui" with U+02BC for its apostrophe, or "Auflage" with U+200C to break the ligature.
- **Should one client's tangle stop everyone's CSV?** With 1,250 wordings corrected to one, and that one corrected in 1,250 ways, the whole download fails with 507. That client's draft check stays at "Opening the book…".
