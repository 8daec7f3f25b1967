# Notes

## Open questions
- **Should a ruling or a circle cover every way to capitalize its wordings?** Here it covers them as they're spelled, so that "Sie" and "sie" can differ. But once "log in" is ruled out, a reviewer can log "Log In" → "Log in", or keep their own spelling. The book then says to use "Log in", the draft check calls it right, and no lead is told. The alternative is to count that as a challenge, and then two wordings that differ only in capitals could never both be right.
- **Is there only one lead?** The brief says both "a lead" and "the lead". Here it's a role that several people can hold, so that a holiday doesn't stop the rulings. Any lead can change any ruling.
- **Does a challenge that leads back to a ruled wording make a new circle?** Here it doesn't, since any reviewer could then suspend a ruling. It's a challenge, and the ruling stands.
- **What if a wording was replaced in two ways, and neither leads back?** That's no circle, so there's nothing to rule on. The book offers both.
- **Should every answered challenge stay for good?** One that replaces a ruled wording does. One that only brings in a ruled-out wording, in place of some other, can still be withdrawn, which leaves a ruling upheld against nothing that shows. If it stayed, a mistaken "cart" → "log in" would have the book replace "cart" for good.
- **What should the draft check do where two wordings overlap?** Here the one that starts first wins. So if "Online-Banking" is right and "Banking-App" was replaced, it finds nothing to change in "Online-Banking-App". Marking both would raise false alarms in scripts that have no spaces.
- **Should the book know that a language is Turkish?** A language is only a name here, so "Işık" and "ışık" are two wordings. Pairing I with ı for everyone would make one wording of "sınır" and "sinir".
- **Is the CSV for spreadsheets or for translation tools?** Here a wording that a spreadsheet might run or change, such as "-ize" or "true", gets a ' before it. A tool that imports the file keeps that. Without it, a reviewer could put a formula in a colleague's spreadsheet.
- **Should a translator see every client?** Here they do, so nobody gets in without an invitation.

## Rules that always hold

### Who may do what
- A visitor sees nothing of the book. Only a lead invites people, gives roles, disables accounts and sees email addresses.
- A translator reads and searches the whole book, and changes nothing in it.
- A reviewer also logs corrections, withdraws their own, and adds clients and languages.
- A lead also rules, withdraws anyone's correction, renames and archives clients and languages, and loads the sample.

### Corrections
- Nobody logs a correction in a colleague's name, and nobody rewrites one.
- Nobody takes a colleague's name, or is given it.
- A correction changes something, and belongs to one client and one language that the book has.
- Corrections form a circle only within the same client and language.
- No wording in an unsettled circle is recommended.

### Rulings
- Only a lead makes or changes a ruling, and does so in their own name.
- A ruling begins with one whole circle, and chooses one of its wordings.
- A wording has at most one ruling for a client and a language.
- While a ruling stands, the book gives its answer for each of its wordings, whatever is logged later.
- A later correction that opposes a ruling is shown as a challenge on every entry that lists it, until it's withdrawn or the choice is changed.
- A ruling is never removed, and neither are its earlier decisions or the disagreement beneath it.
- A lead never rules on a dispute that has changed since they saw it, or overrules a correction that they weren't shown.

## Other rules that a user would notice
- Circles that share a wording are one circle, and get one ruling.
- Extra spaces, invisible characters and how an accent was typed never make a different wording. Accents do, and so do the joiners and variation selectors that some scripts spell with.
- A wording that differs from one in the book only in capitals or the shape of an apostrophe is logged as the book has it, unless the reviewer asks to keep their spelling, or that difference is the correction. If the book has several spellings, the log and the draft check take the nearest.
- The book follows corrections until it reaches a wording that nobody has replaced, a circle or a ruling. So a wording that only leads into an unsettled circle has no answer yet.
- A correction that leads out of a circle or a ruling is listed there, and doesn't make its replacement recommended.
- If such a replacement appears nowhere else, the draft check and the CSV give it the answers of all the rulings that it was proposed for, or else say to wait.
- A correction opposes a ruling if it replaces one of the ruling's wordings with anything but the chosen one, or brings in one that was ruled out.
- A lead answers challenges by upholding the ruling or changing it. Upheld, they stay as answered challenges. Changed, they join the earlier disagreement, or the related corrections if what they replaced isn't one of the ruling's wordings.
- A ruling can be changed to any wording that a reviewer has proposed for one of its own, unless that's in an unsettled circle or has another ruling. Its page lists the corrections of those proposals, and they count as part of the dispute.
- Withdrawing a correction can dissolve an unsettled circle. A correction of a ruled wording can't be withdrawn once a lead has decided with it in view.
- The same correction can be logged again, and counts each time.
- A reviewer undoes a colleague when they take out a wording that the colleague was the last to put in, and both corrections are part of one circle, settled or not. Each correction can be undone only once.
- People can change their own name. Names are compared without capitals or invisible characters, and a disabled colleague keeps theirs. Look-alike letters from other alphabets, and the sample's reviewers, aren't checked for.
- The leads that the settings add are "Lead reviewer", "Lead reviewer 2" and so on.
- No client is given another's name, whatever its capitals or invisible characters, and no language is either. Clients, languages or people that an earlier release saved under one name can keep it.
- An archived client or language is left out of the book, and takes no corrections or rulings until it's restored. A page that was left open can still withdraw one of its corrections.
- The sample can only be loaded while there are no clients. Its reviewers have no accounts, and archiving its clients puts it away.
- A search looks at wordings and source terms, and ignores capitals and accents. The entries for exactly that wording come first, and then the latest.
- A circle of more than eight wordings is listed but not drawn.
- A draft is checked in the browser, and is neither sent nor stored. The check finds whole wordings in any capitals, prefers the longest of those that start at one place, and doesn't know inflected forms.
