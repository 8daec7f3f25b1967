# Notes

## Open questions
- **Is there only one lead?** The brief says both "a lead" and "the lead". Here it's a role that several people can hold, so that a holiday doesn't stop the rulings. Any lead can change any ruling.
- **Does a challenge that leads back to a ruled wording make a new circle?** Here it doesn't, since any reviewer could then suspend a ruling. It's a challenge, and the ruling stands.
- **What if a wording was replaced in two ways, and neither leads back?** That's no circle, so there's nothing to rule on. The book offers both.
- **Should every answered challenge stay for good?** One that replaces a ruled wording does. One that only brings in a ruled-out wording, in place of some other, can still be withdrawn.
- **Should a translator see every client?** Here they do, so nobody gets in without an invitation.

## Rules that always hold

### Who may do what
- A visitor sees nothing of the book. Only a lead invites people, gives roles, disables accounts and sees email addresses.
- A translator reads and searches the whole book, and changes nothing in it.
- A reviewer also logs corrections, withdraws their own, and adds clients and languages.
- A lead also rules, withdraws anyone's correction, renames and archives clients and languages, and loads the sample.

### Corrections
- Nobody logs a correction in a colleague's name, and nobody rewrites one.
- A correction changes something, and belongs to one client and one language that the book has.
- Corrections form a circle only within the same client and language.
- No wording in an unsettled circle is recommended.

### Rulings
- Only a lead makes or changes a ruling, and does so in their own name.
- A ruling begins with one whole circle, and chooses one of its wordings.
- A wording has at most one ruling for a client and a language.
- While a ruling stands, the book gives its answer for each of its wordings, whatever is logged later.
- A later correction that opposes a ruling is shown as a challenge for as long as that choice stands.
- A ruling is never removed, and neither are its earlier decisions or the disagreement beneath it.
- A lead never rules on a dispute that has changed since they saw it.

## Other rules that a user would notice
- Circles that share a wording are one circle, and get one ruling.
- Extra spaces, and how an accent was typed, never make a different wording. Accents do.
- A wording that differs from one in the book only in capitals or the shape of an apostrophe is logged as the book has it, unless the reviewer asks to keep their spelling, or that difference is the correction.
- The book follows corrections until it reaches a wording that nobody has replaced, a circle or a ruling. So a wording that only leads into an unsettled circle has no answer yet.
- A correction that leads out of a circle or a ruling is listed there, and doesn't make its replacement recommended.
- If such a replacement appears nowhere else, the draft check and the CSV give it the advice of the circle or ruling that it was proposed for. If there are several, just one of them answers.
- A correction opposes a ruling if it replaces one of the ruling's wordings with anything but the chosen one, or brings in one that was ruled out.
- A lead answers challenges by upholding the ruling or changing it. Upheld, they stay as answered challenges. Changed, they join the earlier disagreement, or the related corrections if what they replaced isn't one of the ruling's wordings.
- A ruling can be changed to any wording that a reviewer has proposed for one of its own, unless that's in an unsettled circle or has another ruling.
- Withdrawing a correction can dissolve an unsettled circle. A correction of a ruled wording can't be withdrawn once a lead has decided with it in view.
- The same correction can be logged again, and counts each time.
- A reviewer undoes a colleague when they take out a wording that the colleague was the last to put in, and both corrections are part of one circle, settled or not. Each correction can be undone only once.
- People can change their own name, but not to one that a colleague has.
- No two clients have the same name, whatever its capitals, and no two languages do.
- An archived client or language is left out of the book, and takes no corrections or rulings until it's restored.
- The sample can only be loaded while there are no clients. Its reviewers have no accounts, and archiving its clients puts it away.
- A search looks at wordings and source terms, and ignores capitals and accents. The entries for exactly that wording come first, and then the latest.
- A circle of more than eight wordings is listed but not drawn.
- A draft is checked in the browser, and is neither sent nor stored. The check finds whole wordings in any capitals, prefers the longest, and doesn't know inflected forms.
