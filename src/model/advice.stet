// What a translator should do with each wording that the book knows.
part proofs/advice

import ./chapter { Chapter, Outcome, circling_wording }
import ./entry { Lookup }

pub type Advice =
  | keep
  | replace(with_any: List<Text>)
  | wait  // It's in an unsettled circle, or has nowhere else to lead.

pub data Term {
  key wording: Text,
  advice: Advice,
  headword: Text,  // finds the entry that explains the advice
  // as a ruling spells it, so it speaks for spellings that aren't listed
  is_ruled_out: Bool = false,
}

// As much of an entry as the advice needs. `leading_in` has its misspellings too, and `put_in` has
// the replacements that its own wordings' corrections name.
data Outline { outcome: Outcome, leading_in: List<Text>, put_in: List<Text> }

fn Outline.new(lookup: Lookup, outcome: Outcome) -> Outline {
  others = lookup.other_spellings(outcome)
  corrections = lookup.mentioning(outcome.wordings() + others)
  put_in = Set.of(corrections.map(it => Text(it.replacement))).keys()
  misspellings = entry.misspellings(outcome, others, corrections)
  Outline {
    outcome,
    leading_in: misspellings.filter(wording => not lookup.ends.has(wording))
      + lookup.leading_to(outcome),
    put_in: put_in.filter(wording => not lookup.is_end(wording)),
  }
}

// A wording's own entry has the first say, then those that it leads to, and last those that it was
// only proposed for.
pub fn terms(chapter: Chapter) -> List<Term> {
  claim keep_to_the_rules(result, chapter)

  lookup = Lookup(chapter)
  entries = lookup.outcomes.map(outcome => Outline(lookup, outcome))
  found = terms_from(entries)
  proof follows_from_entries(chapter, entries, found)
  found
}

fn terms_from(entries: [Outline]) -> List<Term> {
  proved require every entry in entries {
    every wording in entry.leading_in { not has_entry(entries, wording) }
  }

  claim every term in result { is_backed(term, entries) }
  claim every wording: Text {
    if has_entry(entries, wording) {
      any term in result { term.wording == wording }
    }
  }

  var found = Map<Text, Term>()
  for at, entry in entries {
    invariant are_backed(found, entries) and covers(found, entries[..at])

    headword = entry.outcome.headword()
    own = entry.outcome.wordings()
    for done, wording in own {
      invariant are_backed(found, entries) and covers(found, entries[..at])
      invariant every earlier in own[..done] { found.has(earlier) }

      advice = advice_from(entry.outcome, wording)
      found[wording] = Term { wording, advice, headword, is_ruled_out: advice is :replace(_) }
    }

    for wording in entry.leading_in {
      invariant are_backed(found, entries) and covers(found, entries[..at + 1])

      advise(edit found, wording, entry)
    }
  }

  advised = Set.of(found.keys())
  for entry in entries {
    invariant are_backed(found, entries) and covers(found, entries)

    for wording in entry.put_in {
      if not advised.has(wording) { advise(edit found, wording, entry) }
    }
  }

  found.values()
}

fn advice_from(outcome: Outcome, wording: Str) -> Advice {
  answer = outcome.recommended() else return :wait
  if answer == wording { :keep } else { :replace([answer]) }
}

// Adds an entry's answer to those for a wording that has no entry of its own.
fn advise(edit found: Map<Text, Term>, wording: Str, entry: Outline) {
  headword = entry.outcome.headword()
  edit term = found.get_or_insert(wording, Term { wording, advice: :wait, headword })
  answer = entry.outcome.recommended() else return
  term.headword = headword
  if edit term.advice is :replace(answers) {
    answers.push(answer)
  } else {
    term.advice = advice_from(entry.outcome, wording)
  }
}

// ## What's proved

// Whether a translator who follows this would hand in that wording.
pub spec fn Term.recommends(self, wording: Text) -> Bool {
  match @advice {
    :keep => wording == @wording
    :replace(answers) => answers.has(wording)
    :wait => false
  }
}

pub spec fn keep_to_the_rules(terms: [Term], chapter: Chapter) -> Bool {
  recommend_fairly(terms, chapter)
    and hold_back_circles(terms, chapter)
    and give_the_rulings(terms, chapter)
}

pub spec fn recommend_fairly(terms: [Term], chapter: Chapter) -> Bool {
  every term in terms {
    every wording: Text {
      if term.recommends(wording) { chapter.may_recommend(wording) }
    }
  }
}

pub spec fn hold_back_circles(terms: [Term], chapter: Chapter) -> Bool {
  (every wording: Text {
    if chapter.is_circling(wording) { say_only(terms, wording, :wait) }
  })
    and every term in terms {
      if chapter.is_held_back(term.wording) { term.advice is :wait }
    }
}

pub spec fn give_the_rulings(terms: [Term], chapter: Chapter) -> Bool {
  if chapter.has_separate_rulings() {
    every ruling in chapter.rulings {
      chosen = Text(ruling.latest.chosen)
      every wording in ruling.wordings {
        say_only(terms, wording, if wording == chosen { :keep } else { :replace([chosen]) })
      }
    }
  }
}

// The wording is listed with this advice, and with no other.
pub spec fn say_only(terms: [Term], wording: Text, advice: Advice) -> Bool {
  (any term in terms { term.wording == wording }) and every term in terms {
    if term.wording == wording { term.advice == advice }
  }
}
