// What a translator should do with each wording that the book knows.
part proofs/advice

import ../../share/answer { Answer, have_wording }
import ./chapter { Chapter, Outcome, circling_wording, fair_answer, held_back_wording }
import ./entry { Lookup, are_among }
import ./ruling { Ruling, has_own_ruling }
import ./spellings { key_of }

pub type Advice =
  | keep(List<Answer>)
  | replace(with_any: List<Answer>)
  | depends(List<Answer>)  // It's right for some of a ruling's meanings, and wrong for the others.
  | wait                   // It's in an unsettled circle, or has nowhere else to lead.

pub fn Advice.answers(self) -> List<Answer> {
  match self {
    :keep(answers) | :replace(answers) | :depends(answers) => answers
    :wait => []
  }
}

// `headword` finds the entry that explains the advice. `is_ruled_out` marks the very spelling that
// a lead turned down, whose advice also goes for the spellings that aren't listed. `is_exact_only`
// marks a disputed wording's spelling that has other letters, as "MASSE" has for "Maße". Its advice
// goes for no further spelling, since that may be another wording, as "Masse" is.
pub data Term {
  key wording: Text,
  advice: Advice,
  headword: Text,
  is_ruled_out: Bool = false,
  is_exact_only: Bool = false,
}

// As much of an entry as the advice needs. `leading_in` has its misspellings too, and `put_in` has
// the replacements that its own wordings' corrections name.
data Outline {
  outcome: Outcome,
  leading_in: List<Text>,
  put_in: List<Text>,
  narrowed: Map<Text, List<Answer>>,
  depending: List<Text>,
  exact_only: Set<Text>,
}

fn Outline.new(lookup: Lookup, outcome: Outcome) -> Outline {
  proved require lookup.outcomes.has(outcome)
  claim result.outcome == outcome and result.is_from(lookup.chapter)
  claim every wording in result.leading_in { not lookup.ends.has(wording) }

  others = lookup.other_spellings(outcome)
  corrections = lookup.mentioning(outcome.wordings() + others)
  put_in = Set.of(corrections.map(it => Text(it.replacement))).keys()
  prove every wording in put_in { lookup.chapter.has_logged(wording) }
  misspellings = lookup.answered_by(outcome, entry.misspellings(outcome, others, corrections))
  leading_in = misspellings + lookup.leading_to(outcome)
  proposed = put_in.filter(wording => not lookup.is_end(wording))
  prove every wording in leading_in + proposed { fits(lookup.chapter, outcome, wording) }
  prove every wording: Text {
    if outcome is :ruled(ruling)
        and lookup.chapter.has_logged(wording)
        and ruling.rules_out(wording, lookup.chapter.rulings)
        and not ruling.wordings.has(wording) {
      others.has(wording)
        and misspellings.has(wording)
        and not lookup.ends.has(wording)
        and leading_in.has(wording)
    }
  } by {
    has_no_entry(lookup.chapter, wording)
  }

  Outline {
    outcome,
    leading_in,
    put_in: proposed,
    narrowed: lookup.narrowed(outcome),
    depending: lookup.depending(outcome),
    exact_only: with_other_letters(misspellings, outcome),
  }
}

fn with_other_letters(spellings: [Text], outcome: Outcome) -> Set<Text> {
  if spellings.is_empty() { return Set() }
  keys = Set.of(outcome.wordings().map(it => key_of(it)))
  Set.of(spellings.filter(it => not keys.has(key_of(it))))
}

// A wording's own entry has the first say, then those that it leads to, and last those that it was
// only proposed for.
pub fn terms(chapter: Chapter) -> List<Term> {
  claim keep_to_the_rules(result, chapter)

  lookup = Lookup(chapter)
  entries = lookup.outcomes.map(outcome => Outline(lookup, outcome))
  found = terms_from(entries)
  proof follows_from_entries(chapter, entries, found)
  found
}

fn terms_from(entries: [Outline]) -> List<Term> {
  proved require every entry in entries {
    every wording in entry.leading_in { not has_entry(entries, wording) }
  }

  proved require every entry in entries { are_among(entry.narrowed, entry.outcome.answers()) }

  claim every term in result { is_backed(term, entries) }
  claim every wording: Text {
    if has_entry(entries, wording) or leads_in(entries, wording) {
      any term in result { term.wording == wording }
    }
  }

  var found = Map<Text, Term>()
  for at, entry in entries {
    invariant are_backed(found, entries) and covers(found, entries[..at])

    headword = entry.outcome.headword()
    own = entry.outcome.wordings()
    for wording in own {
      invariant are_backed(found, entries) and covers(found, entries[..at])

      advice = entry.own_advice(wording)
      found[wording] = Term { wording, advice, headword, is_ruled_out: advice is :replace(_) }
    }

    for done, wording in entry.leading_in {
      invariant are_backed(found, entries) and covers(found, entries[..at])
      invariant every earlier in own + entry.leading_in[..done] { found.has(earlier) }

      advise(edit found, wording, entry)
    }
  }

  advised = Set.of(found.keys())
  for entry in entries {
    invariant are_backed(found, entries) and covers(found, entries)

    for wording in entry.put_in {
      invariant are_backed(found, entries) and covers(found, entries)

      prove entry.lists(wording) and if has_entry(entries, wording) { advised.has(wording) }
      if not advised.has(wording) { advise(edit found, wording, entry) }
    }
  }

  found.values()
}

// For one of the entry's own wordings.
fn Outline.own_advice(self, wording: Text) -> Advice {
  answers = @outcome.answers()
  if answers.is_empty() { return :wait }
  if not have_wording(answers, wording) { return :replace(answers) }
  if @depending.has(wording) {
    :depends(answers)
  } else {
    :keep(answers.filter(it => it.wording == wording))
  }
}

// Adds an entry's answers to those for a wording that has no entry of its own.
fn advise(edit found: Map<Text, Term>, wording: Str, entry: Outline) {
  headword = entry.outcome.headword()
  edit term = found.get_or_insert(wording, Term { wording, advice: :wait, headword })
  if entry.exact_only.has(wording) { term.is_exact_only = true }
  added = entry.narrowed.get(wording) else entry.outcome.answers()
  if added.is_empty() { return }
  term.headword = headword
  if edit term.advice is :replace(answers) {
    answers.append(added)
  } else {
    term.advice = :replace(added)
  }
}

// ## What's proved

pub spec fn keep_to_the_rules(terms: [Term], chapter: Chapter) -> Bool {
  recommend_fairly(terms, chapter)
    and hold_back_circles(terms, chapter)
    and give_the_rulings(terms, chapter)
    and cover_spellings(terms, chapter)
}

pub spec fn recommend_fairly(terms: [Term], chapter: Chapter) -> Bool {
  every term in terms {
    every answer in term.advice.answers() { chapter.may_recommend(answer) }
  }
}

pub spec fn hold_back_circles(terms: [Term], chapter: Chapter) -> Bool {
  (every wording: Text {
    if chapter.is_circling(wording) { say_only(terms, wording, :wait) }
  })
    and every term in terms {
      if chapter.is_held_back(term.wording) and not chapter.is_ruled(term.wording) {
        term.advice is :wait
      }
    }
}

pub spec fn give_the_rulings(terms: [Term], chapter: Chapter) -> Bool {
  if chapter.has_separate_rulings() {
    every ruling in chapter.rulings {
      every wording in ruling.wordings {
        say_only(terms, wording, ruled_advice(chapter, ruling, wording))
      }
    }
  }
}

// No source term comes into this, and no correction that arrived after the latest decision.
pub spec fn ruled_advice(chapter: Chapter, ruling: Ruling, wording: Text) -> Advice {
  answers = ruling.latest.answers
  if not ruling.latest.chooses(wording) { return :replace(answers) }
  if chapter.depends_on_meaning(ruling, wording) { return :depends(answers) }
  :keep(answers.filter(it => it.wording == wording))
}

// Each logged spelling of a ruled-out wording is listed. No spelling of a ruled
// wording is told to wait, or gets any answer but that of a ruling that covers it.
pub spec fn cover_spellings(terms: [Term], chapter: Chapter) -> Bool {
  (every ruling in chapter.rulings {
    every wording: Text {
      if chapter.has_logged(wording) and ruling.rules_out(wording, chapter.rulings) {
        any term in terms { term.wording == wording }
      }
    }
  })
    and every term in terms {
      if chapter.is_ruled(term.wording) { term.follows_a_ruling(chapter) }
    }
}

pub spec fn Term.follows_a_ruling(self, chapter: Chapter) -> Bool {
  @advice is not :wait and every answer in @advice.answers() {
    any ruling in chapter.rulings {
      ruling.latest.answers.has(answer) and ruling.covers(@wording, chapter.rulings)
    }
  }
}

// The wording is listed with this advice, and with no other.
pub spec fn say_only(terms: [Term], wording: Text, advice: Advice) -> Bool {
  (any term in terms { term.wording == wording }) and every term in terms {
    if term.wording == wording { term.advice == advice }
  }
}

// Reviewers can log or move in any corrections with any source terms, and withdraw or move out all
// but those that the ruling rests on. None of that changes what it says of its wordings.
pub proof fn no_reviewer_changes_a_rulings_advice(
  before: Chapter,
  after: Chapter,
  ruling: Ruling,
  wording: Text,
) {
  require after.rulings == before.rulings
  require every it in after.corrections {
    before.corrections.has(it) or ruling.latest.id < it.arrival_id()
  }

  require every it in before.corrections {
    after.corrections.has(it)
      or ruling.latest.id < it.arrival_id()
      or not ruling.covers(it.replaced, before.rulings)
  }

  claim ruled_advice(after, ruling, wording) == ruled_advice(before, ruling, wording)
}
