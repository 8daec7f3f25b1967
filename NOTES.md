# Notes

## Open questions
- **Should corrections that an earlier release saved close a circle, if only an unseen character or SS kept them apart?** Here they don't, since nobody rewrites a correction and a circle is made of exact spellings. So "a" → "b" and "b" → "a" with U+200D stay a chain, until the second is logged again.

### Decided by the owner
- Several people can be leads, and any lead can change any ruling.
- Everyone who is invited sees every client.
- A challenge never reopens a circle.
- A wording that was replaced in two ways, with no circle, gets both answers.
- An answered challenge that only brings in a ruled-out wording can be withdrawn.
- The book doesn't know that a language is Turkish, and the CSV is for spreadsheets.
- "sie" can't stay right once "Sie" is ruled out.
- After a ruling between two spellings, only the very one that was chosen is right, even at the start of a sentence.
- Two unsettled circles stay two if they share a wording only in other spellings. Each lists the other's corrections of it, and a ruling on either covers it, which can end the other.
- Respelling a meaning's name, as "map" to "Map", changes the ruling and doesn't uphold it.
- A wording's "direct replacements" are those of its exact spelling. The lead is shown the other spellings' corrections too.
- A correction that a ruling rests on can't be moved, even by a lead, and even if it's a misfiled challenge.
- A correction that's moved in beside a ruling is later than that ruling, whatever its date.
- Someone who withdraws a correction that has been moved is told where it went, and has to ask again.
- A longer wording that contains a ruled-out one is another wording, and can be recommended.
- A reviewer's correction can get a lead's choice marked for change at the start of a sentence.
- A non-breaking hyphen, or U+02BC for an apostrophe, makes another wording.
- One client's tangle can stop everyone's CSV.
- Disabling a lead doesn't end the invitations that they sent.
- One challenge can get a common word marked for change in all of that client's drafts.
- Spaces can't be corrected.
- A third spelling can pass where no lead has ruled, as "IPhone" does after "iphone" → "iPhone".

## Rules that always hold
A wording's *spellings* differ only in capitals or the shape of an apostrophe. A word that's all in capitals may also have SS for ß, or lack its Greek accents, and so can be a spelling of two wordings (README.md, Limits). A correction is *for* a meaning if its source term is that meaning's name, in any spelling that has the same letters.

### Who may do what
- A visitor sees nothing of the book. Only a lead invites people, gives roles, disables accounts and sees email addresses.
- A translator reads and searches the whole book, and changes nothing in it.
- A reviewer also logs corrections, moves and withdraws their own, and adds clients and languages.
- A lead also rules, moves and withdraws anyone's correction, renames and archives clients and languages, and loads the sample.

### Corrections
- Nobody logs a correction in a colleague's name, and nobody rewrites one.
- A move never loses a correction, or leaves it counted twice.
- A move never changes whose correction it is, or what it says, apart from taking the book's spelling.
- Nobody takes a colleague's name, or is given it.
- A correction changes something, and belongs to one client and one language that the book has.
- Corrections form a circle only within the same client and language.
- The book never recommends a wording that's in an unsettled circle or ruled out, in any spelling, unless a lead chose that very spelling.
- A wording that was chosen by meaning is never recommended or called right without its meaning, or for another meaning, on any screen or in the CSV.
- What the page shows of a correction or a ruling never reads as its opposite. Wordings, meanings and source terms that stand side by side come in the order that English ones would, whichever way their script runs.
- An entry's link never says that a wording isn't in the book while a correction there has it, in any spelling.
- The draft check never passes a wording that has to change, has to wait or depends on the meaning, unless it's inside a longer wording of the book.

### Rulings
- Only a lead makes or changes a ruling, and does so in their own name.
- A ruling begins with one whole circle, and chooses among its wordings. Or it begins with a replaced wording that no circle or ruling covers, and whatever is chosen for that.
- A decision gives one answer, or names two to six meanings and chooses a wording for each. No name comes twice, in any spelling that has the same letters, and the meanings don't all have the same choice.
- A wording has at most one ruling for a client and a language. An earlier release could rule on its spellings apart, and each of those keeps its own ruling.
- While a ruling stands, the book gives its answer for each of its wordings, whatever is logged or moved there later.
- No reviewer can change a ruling's answer, or oppose it unseen, by how they spell a wording or by moving a correction.
- No reviewer can change what a ruling says of its wordings, whatever source term they give.
- A saved book gives the same answers as before, until a lead decides otherwise.
- A later correction that opposes a ruling is shown as a challenge on every entry that lists it, until it's withdrawn or the choice is changed.
- A ruling is never removed, and neither are its earlier decisions or the disagreement beneath it.
- A lead never rules on a dispute that has changed since they saw it, or overrules a correction that they weren't shown.

## Other rules that a user would notice
- Circles that share a wording are one circle, and get one ruling. A circle is made of exact spellings.
- A ruling or an unsettled circle covers its wordings in every spelling, whichever was logged first, and its entry lists their corrections. Each spelling of a circle's wording waits, and each spelling of a ruled-out one gets the ruling's answer.
- Another spelling of a ruling's choice counts as that choice, and has no row in the CSV. It's told to change only if it's also a spelling of a ruled-out wording, was corrected to the chosen spelling, or was proposed for the ruling with more than a first capital added. It then gets every answer.
- If a spelling has the very letters of one of a ruling's wordings, as "MASSE" has those of "Masse", that ruling doesn't take it for any with other letters, such as "Maße". That goes for what opposes it, what it rules out and which choices depend on the meaning.
- Capitals that could be the wordings of two disputes are listed in both, and can challenge each. If one is a ruling and the other a circle, the CSV gives them the ruling's advice alone. A single capital is no word in capitals, so "Η" isn't "ή".
- If an earlier release gave two spellings a ruling each, a third spelling is covered by both. Once it's logged it can get both answers, and a correction of it can challenge both.
- Extra spaces, invisible characters and how an accent was typed never make a different wording. Accents do, and so do joiners and variation selectors where a script spells with them (README.md, Limits). The empty Braille cell counts as a space.
- A wording that differs from one in the book only in capitals or the shape of an apostrophe is logged as the book has it, unless the reviewer asks to keep their spelling, or that difference is the correction. If the book has several spellings, the log and the draft check take the nearest. But if one is ruled out, the draft check holds any spelling that the book lacks to that one.
- A wording is logged as it was typed if the book's spelling would take it into or out of a circle or a ruling, or if it's in capitals that fit two of the book's wordings and have the letters of neither.
- The log form shows no list of wordings when it has none to suggest. It doesn't wait for its warnings, so a correction that's sent before they've come is logged all the same.
- The book follows corrections until it reaches a wording that nobody has replaced, a circle or a ruling. So a wording that only leads into an unsettled circle has no answer yet.
- A correction that leads out of a circle or a ruling is listed there, and doesn't make its replacement recommended.
- If such a replacement appears nowhere else, the draft check and the CSV give it every answer of all the rulings that it was proposed for, or else say to wait. A link to it shows the dispute that it was first proposed for.
- A correction opposes a choice if it replaces any spelling of the ruling's wordings with anything but the very spelling that was chosen, or brings in any spelling of another of them. In a book from an earlier release, one that came before the ruling was last upheld counts as answered.
- A lead answers challenges by upholding the ruling or changing it. Upheld, they stay as answered challenges. Changed, they join the earlier disagreement, or the related corrections if what they replaced isn't one of the ruling's wordings.
- A ruling can be changed to any wording that a reviewer has proposed for one of its own, including another spelling of them, unless that's in an unsettled circle or has another ruling, in any spelling. Its page lists the corrections of those proposals, in any spelling, and they count as part of the dispute.
- Withdrawing or moving a correction can dissolve an unsettled circle. A correction of a ruled wording, in any spelling, can't be withdrawn or moved once a lead has decided with it in view.
- The same correction can be logged again, and counts each time.
- A reviewer undoes a colleague when they take out a wording that the colleague was the last to put in, and both corrections are part of one circle, settled or not. Each correction can be undone only once.
- People can change their own name. Names are compared without capitals or invisible characters, and a disabled colleague keeps theirs. Look-alike letters from other alphabets, and the sample's reviewers, aren't checked for.
- The leads that the settings add are "Lead reviewer", "Lead reviewer 2" and so on.
- No client is given another's name, whatever its capitals or invisible characters, and no language is either. Clients, languages or people that an earlier release saved under one name can keep it.
- An archived client or language is left out of the book, and takes no corrections or rulings until it's restored. A page that was left open can still withdraw one of its corrections.
- The sample can only be loaded while there are no clients. Its reviewers have no accounts, and archiving its clients puts it away.
- A search looks at wordings, source terms and a ruling's meanings, and ignores capitals and accents. The entries for exactly that wording come first, and then the latest.
- A circle of more than eight wordings is listed but not drawn.
- A draft is checked in the browser, and is neither sent nor stored. The check finds whole wordings in any spelling, and doesn't know inflected forms.
- The check lists every wording that it finds, unless at that place it lies wholly inside a longer one. Text that two wordings share takes the more serious mark: to replace, then waiting, then depending on the meaning, then right.

### Moving a correction
- A move gives a correction another client, another language or both. It then counts there, and no longer where it was.
- The person first gets the warnings for logging it there. Its wordings take that book's spelling as in logging, unless they decline.
- It keeps its reviewer, source term, reason and date. Who undid whom, and its place among an entry's or a reviewer's corrections, go by when it was first logged.
- To a ruling, it's as if it had been logged when it was last moved, even if it was moved back to where it began.
- An entry that lists it says who last moved it, when, and from where.
- A move is refused, with the reason, if it's to where the correction already is, or to or from an archived client or language, or if the correction has been moved or withdrawn since the person saw it.
- "Move" and "Withdraw" are offered together, on an entry and in "Your latest corrections".

### Ruling by meaning
- A meaning's name has 1 to 120 characters, and loses its extra spaces and invisible characters as a wording does. The form offers the dispute's source terms as names, and an entry shows each correction's.
- The same names and choices, in any order, uphold a ruling. Anything else changes it.
- A later correction that's for a meaning is judged as if that meaning's choice were the only answer. Any other is a challenge if it opposes every meaning's choice, or replaces any spelling of one choice with another choice.
- One that's for no meaning and is no challenge isn't called in line with the ruling. Its reviewer is told the answers as they type, and it's listed among the related corrections.
- A reviewer who types one of the ruling's wordings, in either field and any spelling, is offered its meanings as source terms.
- Two corrections that are for different meanings of a ruling on their circle are no undoing, and the earlier can still be undone by a third. Only the latest decision's meanings count, here and in a search.
- A wording of the ruling that was chosen for no meaning is to be replaced, and gets every answer.
- A chosen wording depends on the meaning, and gets every answer. If no correction had replaced it, in any spelling, by the latest decision, it's simply right for its own meanings. So upholding a ruling against a challenge that replaced it makes it depend.
- A wording that leads into the ruling gets one meaning's answer where the correction that enters the ruling is for that meaning, and otherwise every answer. If it enters in several ways, it gets the answers of each.
- The CSV has a row for each answer, which says "keep" if that's the wording itself. Its last column, "Meaning", is empty for other advice.
- A correction that brings in a proposal, and has a source term, counts as part of the dispute, since a change by meaning could overrule it.

### Ruling without a circle
- A lead starts from any entry that lists a correction of the wording. The choices are that wording and its direct replacements, except any that an unsettled circle or a ruling covers.
- The dispute is every correction that takes out or puts in one of those choices, in any spelling.
- The ruling has that wording and whatever is chosen. A replacement that wasn't chosen is only a proposal, so bringing it in for some other wording is no challenge.
- Chains and forks aren't on the waiting list.
