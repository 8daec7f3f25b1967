# Notes

## Open questions
- **After a ruling between two spellings, may the chosen one take a capital to begin a sentence?** Here it may not, since only the very spelling that a lead chose is right. So once "e-mail" is chosen over "E-Mail", the draft "E-mail us" is told to use "e-mail". The same goes for a ruling between apostrophes, and for one that was changed to another spelling and back.
- **Are two unsettled circles one, if they share a wording only in other spellings?** Here they stay two, as with "log in" ⇄ "sign in" and "Log in" ⇄ "enter". Each lists the other's corrections of that wording, and a ruling on either covers it, which can end the other circle.

### Decided by the owner
- Several people can be leads, and any lead can change any ruling.
- Everyone who is invited sees every client.
- A challenge never reopens a circle.
- A wording that was replaced in two ways, with no circle, gets both answers.
- An answered challenge that only brings in a ruled-out wording can be withdrawn.
- The book doesn't know that a language is Turkish, and the CSV is for spreadsheets.
- "sie" can't stay right once "Sie" is ruled out.

## Rules that always hold
A wording's *spellings* differ only in capitals or the shape of an apostrophe.

### Who may do what
- A visitor sees nothing of the book. Only a lead invites people, gives roles, disables accounts and sees email addresses.
- A translator reads and searches the whole book, and changes nothing in it.
- A reviewer also logs corrections, withdraws their own, and adds clients and languages.
- A lead also rules, withdraws anyone's correction, renames and archives clients and languages, and loads the sample.

### Corrections
- Nobody logs a correction in a colleague's name, and nobody rewrites one.
- Nobody takes a colleague's name, or is given it.
- A correction changes something, and belongs to one client and one language that the book has.
- Corrections form a circle only within the same client and language.
- The book never recommends a wording that's in an unsettled circle or ruled out, in any spelling, unless a lead chose that very spelling.
- The draft check never passes a wording that has to change or wait, unless it's inside a longer wording of the book.

### Rulings
- Only a lead makes or changes a ruling, and does so in their own name.
- A ruling begins with one whole circle, and chooses one of its wordings.
- A wording has at most one ruling for a client and a language. An earlier release could rule on its spellings apart, and each of those keeps its own ruling.
- While a ruling stands, the book gives its answer for each of its wordings, whatever is logged later.
- No reviewer can change a ruling's answer, or oppose it unseen, by how they spell a wording.
- A later correction that opposes a ruling is shown as a challenge on every entry that lists it, until it's withdrawn or the choice is changed.
- A ruling is never removed, and neither are its earlier decisions or the disagreement beneath it.
- A lead never rules on a dispute that has changed since they saw it, or overrules a correction that they weren't shown.

## Other rules that a user would notice
- Circles that share a wording are one circle, and get one ruling. A circle is made of exact spellings.
- A ruling or an unsettled circle covers its wordings in every spelling, whichever was logged first, and its entry lists their corrections. Each spelling of a circle's wording waits, and each spelling of a ruled-out one gets the ruling's answer.
- Another spelling of a ruling's choice counts as that choice, and has no row in the CSV. It's told to change only if it's also a spelling of a ruled-out wording, was corrected to the chosen spelling, or was proposed for the ruling with more than a first capital added.
- If an earlier release gave two spellings a ruling each, a third spelling is covered by both. Once it's logged it can get both answers, and a correction of it can challenge both.
- Extra spaces, invisible characters and how an accent was typed never make a different wording. Accents do, and so do the joiners and variation selectors that some scripts spell with.
- A wording that differs from one in the book only in capitals or the shape of an apostrophe is logged as the book has it, unless the reviewer asks to keep their spelling, or that difference is the correction. If the book has several spellings, the log and the draft check take the nearest. But if one is ruled out, the draft check holds any spelling that the book lacks to that one.
- The book follows corrections until it reaches a wording that nobody has replaced, a circle or a ruling. So a wording that only leads into an unsettled circle has no answer yet.
- A correction that leads out of a circle or a ruling is listed there, and doesn't make its replacement recommended.
- If such a replacement appears nowhere else, the draft check and the CSV give it the answers of all the rulings that it was proposed for, or else say to wait.
- A correction opposes a ruling if it replaces any spelling of the ruling's wordings with anything but the very spelling that was chosen, or brings in any spelling of one that was ruled out. In a book from an earlier release, one that came before the ruling was last upheld counts as answered.
- A lead answers challenges by upholding the ruling or changing it. Upheld, they stay as answered challenges. Changed, they join the earlier disagreement, or the related corrections if what they replaced isn't one of the ruling's wordings.
- A ruling can be changed to any wording that a reviewer has proposed for one of its own, including another spelling of them, unless that's in an unsettled circle or has another ruling, in any spelling. Its page lists the corrections of those proposals, in any spelling, and they count as part of the dispute.
- Withdrawing a correction can dissolve an unsettled circle. A correction of a ruled wording, in any spelling, can't be withdrawn once a lead has decided with it in view.
- The same correction can be logged again, and counts each time.
- A reviewer undoes a colleague when they take out a wording that the colleague was the last to put in, and both corrections are part of one circle, settled or not. Each correction can be undone only once.
- People can change their own name. Names are compared without capitals or invisible characters, and a disabled colleague keeps theirs. Look-alike letters from other alphabets, and the sample's reviewers, aren't checked for.
- The leads that the settings add are "Lead reviewer", "Lead reviewer 2" and so on.
- No client is given another's name, whatever its capitals or invisible characters, and no language is either. Clients, languages or people that an earlier release saved under one name can keep it.
- An archived client or language is left out of the book, and takes no corrections or rulings until it's restored. A page that was left open can still withdraw one of its corrections.
- The sample can only be loaded while there are no clients. Its reviewers have no accounts, and archiving its clients puts it away.
- A search looks at wordings and source terms, and ignores capitals and accents. The entries for exactly that wording come first, and then the latest.
- A circle of more than eight wordings is listed but not drawn.
- A draft is checked in the browser, and is neither sent nor stored. The check finds whole wordings in any spelling, and doesn't know inflected forms.
- The check lists every wording that it finds, unless at that place it lies wholly inside a longer one. Text that two wordings share takes the more serious mark: to replace, then waiting, then right.
