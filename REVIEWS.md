# Reviews

## 2027-01-09, at 5c9b1a9

I tried the built server over HTTP, and its page in Chromium. These found nothing wrong:
- Some 20,000 drawn steps of logging, moving, withdrawing and ruling. After each I compared the warning with what happened, and the entries with the draft check's advice.
- Moves by a visitor, a translator, a colleague and a demoted reviewer, a repeated move, 100 races of three moves and a withdrawal, and eight kills during moves. No correction was lost or doubled. With its journal cut short, the server refuses to start and says why.
- The Move dialog and the ruling form while a colleague moves, rules or archives, and a reload with typing in a form.
- One client with 10,000 corrections and 500 rulings. Each query took about a tenth of a second or less. A draft of 20,000 words took 4 seconds for each edit.

### Bugs, worst first

**1. A ruled-out wording with ß passes in capitals, and can be recommended.**
- *Input:* log "schließen" → "beenden" and "beenden" → "schließen", and rule for "beenden". Check the draft "FENSTER SCHLIESSEN". Then log "ZUMACHEN" → "SCHLIESSEN".
- *Right:* the draft is told to use "beenden", and the correction is a challenge. SS is the usual capital of ß, and README.md says that a ruling covers its wordings "with any capitals". ("Maße" and "Masse" are still two wordings.)
- *Seen:* "The book found nothing to change", as it also says while the circle is unsettled. The correction gets no warning and is no challenge. The search then recommends "SCHLIESSEN", the CSV says to keep it, and the draft check says "SCHLIESSEN is right".

**2. A reviewer can show their corrections under a colleague's name.**
- *Input:* there's a reviewer called Anna Weber. Under "Your account", another changes their name to U+202E, "rebeW annA", U+202C. Those two invisible characters reverse what's between them. They then log a correction.
- *Right:* the name is refused, or isn't shown as hers. NOTES.md says that nobody takes a colleague's name, and it excepts only look-alike letters and the sample's reviewers.
- *Seen:* it's accepted. The entry and the circle's drawing credit their correction to "Anna Weber", and only the avatar differs. A name that's just U+200E is accepted too, and shows as no name.

**3. On a slow connection, a move can be confirmed before its warnings, and is respelled unasked.**
- *Input:* Birke has "sie" → "er", and Acme has "Sie" → "du". With 1.5 seconds of latency, open "Move" on the second, choose Birke, and press "Move it" a second later.
- *Right:* the ticket says that they get the warnings before confirming, and can decline the book's spelling.
- *Seen:* the dialog looks just as it does when there's nothing to warn of, and the button works. The correction is saved as "sie" → "du". Moving it back doesn't restore "Sie". The warning that a move closes a circle is missing in the same way.

**4. Dates with a month's name have no ' in the CSV.**
- *Input:* log "9 January 2027" → "January 9, 2027", or "1 May" → "May 1", and download the CSV.
- *Right:* README.md says that a wording that a spreadsheet might change gets a ' before it, as "1/2" and "12:30" do.
- *Seen:* these have none. A spreadsheet that reads both as dates would lose the difference that the row is about. I had no spreadsheet to open it in.

### For the owner to decide
README.md or NOTES.md allows each of these. I tried them, and they could hurt a user.
- **Should a longer wording get round a ruling?** With "log in" ruled out, a reviewer logs "please enter" → "please log in". There's no warning or challenge, the book recommends it, and the draft "Please log in first." has nothing to change.
- **Should a reviewer be able to make a lead's choice wrong at the start of a sentence?** With "sign in" chosen, the draft "Sign in now" is right. Once a reviewer logs "Sign in" → "sign in", it's told to change, and nothing goes on the waiting list.
- **Should a lead be able to move a misfiled challenge after upholding the ruling?** A French "sign in" → "connexion" that's logged under German can then never be moved or withdrawn, and the German CSV keeps a row for "connexion". This is NOTES.md's first open question.
- **Should the draft check see through more ways of setting a word?** It finds nothing in "ΣΥΝΔΕΣΗ" for "σύνδεση", though Greek drops its accents in capitals. Nor does it in "E-Mail" with a non-breaking hyphen, "aujourd'hui" with U+02BC for its apostrophe, or "Auflage" with U+200C to break the ligature.
- **Should one client's tangle stop everyone's CSV?** With 1,250 wordings corrected to one, and that one corrected in 1,250 ways, the whole download fails with 507. That client's draft check stays at "Opening the book…".

## 2027-01-09, at c883b17

A second review of the same code, which looked where the first didn't. I tried the built server over HTTP, and its page in Chromium. These found nothing wrong:
- Accounts: inviting twice, used and outdated links, changing a password, a restart with the first lead disabled, and 100 races of two leads demoting each other.
- Drawn books that three earlier releases had saved. Each opened and could be ruled on. The CSV's advice stayed the same, except where the ticket on capitals has since changed the rules.
- Ruling by meaning in the form, with rows added and removed. A session that ends with a dialog open, and a draft left open through a 45-second outage.
- Searches in Greek, Turkish, Vietnamese, Hebrew and Arabic, and drafts in Japanese, Korean, Thai and Hindi.
- 300 clients in 10 languages, with 25,000 corrections, 1,000 circles and 250 people. Each query took under 0.2 seconds.

### Bugs, worst first

**1. An invisible character gets a ruled-out wording recommended.**
- *Input:* log "log in" → "sign in" and "sign in" → "log in", and rule for "sign in". Then log "enter" → "log in" with U+E0020 at its end. U+3164 works too.
- *Right:* it's a challenge. NOTES.md says that invisible characters never make a different wording, and excepts only joiners and variation selectors, which these aren't. It also says that no reviewer can oppose a ruling unseen by how they spell a wording.
- *Seen:* nothing goes on the waiting list, and the book shows "Use log in" just above "Use sign in, instead of log in". With U+E0020, the draft check also finds nothing to change in that wording.

**2. In Hebrew, "Withdraw" asks about the opposite correction, and a warning gives the wrong meanings.**
- *Input:* log "כניסה" (A) to "התחברות" (B), and B to A. Press "Withdraw" on the first.
- *Right:* the dialog shows A → B, as the row does.
- *Seen:* it shows B → A, which is how the other row looks. The first is the one that's to be withdrawn, so someone who goes by the dialog can cancel and remove the wrong one for good.
- *Also:* rule on a Hebrew wording with three meanings that are named in Hebrew, and type one of the choices under "With" in the log form. The notice should show "W1 for M1, W2 for M2, and W3 for M3". It shows "W1 for W2, M1 for M2, and W3 for M3".

**3. After a ruling, the link to an entry says that its wording isn't in the book.**
- *Input:* log "Handy" → "Smartphone", and open the entry "Use Smartphone". As a lead, press "Rule on “Handy”" and keep "Handy". Then press Back, or look at a colleague's tab that's still on that entry.
- *Right:* it shows the ruling. The correction is still there, a search for "Smartphone" finds the ruling, and the draft check says to change it to "Handy".
- *Seen:* "“Smartphone” isn't in the book. Its corrections may have been moved or withdrawn." So whoever kept the link isn't told that its advice was overruled. The entry is lost in the same way if the replaced wording gets into a circle with a third.

**4. The log form refuses an Enter that comes straight after typing.**
- *Input:* with 150 ms of latency, type both wordings, and press Enter 150 ms after the last letter.
- *Right:* the correction is logged, after a wait if need be.
- *Seen:* "This form hasn't finished loading. Please try again." The text stays, and nothing is logged. That was four times out of four, and so was half a second's pause with 500 ms of latency. A longer pause than the latency works.

**5. A long wording in a circle's drawing covers the "Rule" button.**
- *Input:* make a circle of "Bitte melden Sie sich mit Ihrer E-Mail-Adresse und Ihrem Passwort an, um fortzufahren" and "Loggen Sie sich bitte mit Ihrer E-Mail-Adresse und Ihrem Kennwort ein, um weiterzumachen". Open Circles in a window that's 1,200 pixels wide.
- *Right:* both are well within the 120 characters allowed, so the card can be read and used.
- *Seen:* one wording is printed over the client and the language, and the other over "Rule". A click on the middle of that button does nothing. At a phone's width the button is covered too.

### For the owner to decide
README.md or NOTES.md allows each of these, or doesn't say. I tried them, and they could hurt a user.
- **Should disabling a lead end the invitations that they sent?** One who is leaving invites a second address of theirs as a lead. Once disabled, they use its link, and can disable the lead who removed them. The invitation does show under People.
- **Should a joiner or a variation selector count in Latin text?** With "Acme™" ruled out, the same with U+FE0F, which is the sign's emoji form, passes the draft check, and can be recommended with no challenge. So can "log in" with U+200D.
- **Should one challenge make a common word wrong everywhere?** With "sign in" chosen, a reviewer logs "sign in" → "enter". The draft "Enter your name" is then told to use "sign in". Once the ruling is upheld, that correction can't be withdrawn.
- **Should spaces be something that a reviewer can correct?** " - " → " – " is saved without its spaces and with no notice, and the draft "E-Mail" is then told to use a dash. "Prix:" → "Prix :" loses its no-break space, so the book recommends an ordinary one. A correction that only makes a space no-break is refused.
- **Should a third spelling pass where the capitals are the point?** After "iphone" → "iPhone" and "KB" → "kB", the drafts "IPhone" and "kb" have nothing to change.
