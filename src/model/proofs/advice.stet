// Why advice that's taken from the entries keeps to the rules.
part of advice

spec fn has_entry(entries: [Outline], wording: Text) -> Bool {
  any entry in entries { entry.outcome.wordings().has(wording) }
}

spec fn is_an_answer(entries: [Outline], wording: Text) -> Bool {
  any entry in entries { entry.outcome.recommended() == wording }
}

// All that a term recommends is some entry's answer, and its own entry has the only say.
spec fn is_backed(term: Term, entries: [Outline]) -> Bool {
  (every wording: Text {
    if term.recommends(wording) { is_an_answer(entries, wording) }
  })
    and if has_entry(entries, term.wording) {
      any entry in entries {
        entry.outcome.wordings().has(term.wording)
          and term.advice == advice_from(entry.outcome, term.wording)
      }
    }
}

spec fn are_backed(found: Map<Text, Term>, entries: [Outline]) -> Bool {
  every wording, term in found { term.wording == wording and is_backed(term, entries) }
}

spec fn covers(found: Map<Text, Term>, entries: [Outline]) -> Bool {
  every entry in entries {
    every wording in entry.outcome.wordings() { found.has(wording) }
  }
}

proof fn follows_from_entries(chapter: Chapter, entries: [Outline], terms: [Term]) {
  require chapter.outcomes() returns _
  require entries.map(entry => entry.outcome) == chapter.outcomes()
  require every term in terms { is_backed(term, entries) }
  require every wording: Text {
    if has_entry(entries, wording) {
      any term in terms { term.wording == wording }
    }
  }

  claim keep_to_the_rules(terms, chapter)

  prove every entry in entries { chapter.outcomes().has(entry.outcome) }
  prove every ruling in chapter.rulings {
    any entry in entries { entry.outcome == :ruled(ruling) }
  }

  prove every wording: Text {
    if chapter.is_circling(wording) {
      chapter.is_replaced(wording) and not chapter.is_ruled(wording) and has_entry(entries, wording)
    }
  } by {
    circling_wording(chapter, wording)
  }

  prove recommend_fairly(terms, chapter)
  prove hold_back_circles(terms, chapter)
  prove give_the_rulings(terms, chapter)
}
