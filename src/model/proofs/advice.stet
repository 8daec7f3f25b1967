// Why advice that's taken from the entries keeps to the rules.
part of advice

spec fn has_entry(entries: [Outline], wording: Text) -> Bool {
  any entry in entries { entry.outcome.wordings().has(wording) }
}

spec fn leads_in(entries: [Outline], wording: Text) -> Bool {
  any entry in entries { entry.leading_in.has(wording) }
}

spec fn Outline.lists(self, wording: Text) -> Bool {
  @outcome.wordings().has(wording) or @leading_in.has(wording) or @put_in.has(wording)
}

spec fn fits(chapter: Chapter, outcome: Outcome, wording: Text) -> Bool {
  (chapter.covers(outcome, wording) and (outcome is :ruled(_) or not chapter.is_ruled(wording)))
    or not (chapter.is_ruled(wording) or chapter.is_held_back(wording))
}

proof fn has_no_entry(chapter: Chapter, wording: Text) {
  require chapter.outcomes() returns _
  claim if chapter.is_ruled(wording) and not has_own_ruling(wording, chapter.rulings) {
    every outcome in chapter.outcomes() { not outcome.wordings().has(wording) }
  }
}

// It has each spelling that its ruling rules out, and none that only other disputes cover.
spec fn Outline.is_from(self, chapter: Chapter) -> Bool {
  (every wording in @leading_in + @put_in { fits(chapter, @outcome, wording) })
    and are_among(@narrowed, @outcome.answers())
    and (every wording: Text {
      @depending.has(wording)
        == (@outcome is :ruled(ruling) and chapter.depends_on_meaning(ruling, wording))
    })
    and every wording: Text {
      if @outcome is :ruled(ruling)
          and chapter.has_logged(wording)
          and ruling.rules_out(wording, chapter.rulings) {
        ruling.wordings.has(wording) or @leading_in.has(wording)
      }
    }
}

spec fn is_given(entries: [Outline], wording: Text, answer: Answer) -> Bool {
  any entry in entries { entry.lists(wording) and entry.outcome.answers().has(answer) }
}

// All of a term's advice is from entries that list it, and its own entry has the only say.
spec fn is_backed(term: Term, entries: [Outline]) -> Bool {
  (every answer in term.advice.answers() { is_given(entries, term.wording, answer) })
    and (if term.advice is :wait {
      any entry in entries { entry.lists(term.wording) and entry.outcome is :unsettled(_) }
    } else {
      term.advice.answers().size > 0
    })
    and if has_entry(entries, term.wording) {
      any entry in entries {
        entry.outcome.wordings().has(term.wording) and term.advice == entry.own_advice(term.wording)
      }
    }
}

spec fn are_backed(found: Map<Text, Term>, entries: [Outline]) -> Bool {
  every wording, term in found { term.wording == wording and is_backed(term, entries) }
}

spec fn covers(found: Map<Text, Term>, entries: [Outline]) -> Bool {
  every entry in entries {
    every wording in entry.outcome.wordings() + entry.leading_in { found.has(wording) }
  }
}

proof fn follows_from_entries(chapter: Chapter, entries: [Outline], terms: [Term]) {
  require chapter.outcomes() returns _
  require entries.map(entry => entry.outcome) == chapter.outcomes()
  require every entry in entries { entry.is_from(chapter) }
  require every term in terms { is_backed(term, entries) }
  require every wording: Text {
    if has_entry(entries, wording) or leads_in(entries, wording) {
      any term in terms { term.wording == wording }
    }
  }

  claim keep_to_the_rules(terms, chapter)

  prove every entry in entries { chapter.outcomes().has(entry.outcome) }
  prove every ruling in chapter.rulings {
    any entry in entries { entry.outcome == :ruled(ruling) }
  }

  prove every wording: Text {
    if chapter.is_circling(wording) {
      chapter.is_replaced(wording) and not chapter.is_ruled(wording) and has_entry(entries, wording)
    }
  } by {
    circling_wording(chapter, wording)
  }

  prove every entry in entries {
    every answer in entry.outcome.answers() { chapter.may_recommend(answer) }
  } by {
    fair_answer(chapter, entry.outcome)
  }

  prove recommend_fairly(terms, chapter)
  prove every term in terms { term.suits(chapter) } by { backed_term(chapter, entries, term) }
  prove hold_back_circles(terms, chapter)
  prove give_the_rulings(terms, chapter)
  prove cover_spellings(terms, chapter)
}

spec fn Term.suits(self, chapter: Chapter) -> Bool {
  (if (chapter.is_held_back(@wording) or chapter.is_circling(@wording))
      and not chapter.is_ruled(@wording) {
    @advice is :wait
  })
    and (if chapter.is_ruled(@wording) { @follows_a_ruling(chapter) })
    and if chapter.has_separate_rulings() {
      every ruling in chapter.rulings {
        if ruling.wordings.has(@wording) { @advice == ruled_advice(chapter, ruling, @wording) }
      }
    }
}

proof fn backed_term(chapter: Chapter, entries: [Outline], term: Term) {
  require chapter.outcomes() returns _
  require every entry in entries {
    chapter.outcomes().has(entry.outcome) and entry.is_from(chapter)
  }

  require every ruling in chapter.rulings {
    any entry in entries { entry.outcome == :ruled(ruling) }
  }

  require is_backed(term, entries)
  claim term.suits(chapter)

  wording = term.wording
  if (chapter.is_held_back(wording) or chapter.is_circling(wording))
      and not chapter.is_ruled(wording) {
    held_back_wording(chapter, wording)
    prove every entry in entries {
      if entry.lists(wording) { entry.outcome is :unsettled(_) }
    }

    prove if term.advice is not :wait { is_given(entries, wording, term.advice.answers()[0]) }
  }

  if chapter.is_ruled(wording) {
    prove every entry in entries {
      if entry.lists(wording) { chapter.covers(entry.outcome, wording) }
    }

    prove every entry in entries {
      if entry.lists(wording) {
        entry.outcome is :ruled(ruling)
          and chapter.rulings.has(ruling)
          and ruling.covers(wording, chapter.rulings)
      }
    }
  }
}
