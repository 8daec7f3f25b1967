// What's waiting for a lead, and which reviewers keep undoing each other.
import fields
import server/backend { User }
import ./access
import ./account
import ./model/chapter { Chapter, Outcome }
import ./model/correction { Author, Scope }
import ./model/entry { Lookup }
import ./model/undoing { Undoing }
import ./state { State }
import ./summary { Summary }

// The unsettled circles and the challenged rulings, with the most corrected first.
export query waiting(_: User, db: State) -> List<Summary> {
  // Nothing that needs a lead is left off.
  claim if succeeds {
    every chapter in access.chapters(db) {
      if chapter.outcomes() returns outcomes {
        every outcome in outcomes {
          if needs_a_lead(chapter, outcome) {
            any shown in result {
              shown.scope == chapter.scope and shown.wordings == outcome.wordings()
            }
          }
        }
      }
    }
  }

  waiting_summaries(db).sorted_by(it => -it.correction_count)
}

export query waiting_count(_: User, db: State) -> Int {
  // Every screen waits for this. Entries can overlap, so together they can be far larger than the
  // book, and if this built them then one client's tangle could shut everyone out.
  claim never uses Lookup.leading_to

  access.chapters(db).sum(chapter => waiting_outcomes(Lookup(chapter)).size)
}

fn waiting_summaries(db: State) -> List<Summary> {
  claim every chapter in access.chapters(db) { has_all_waiting(result, chapter) }

  var found = List<Summary>()
  for chapter in access.chapters(db) { found.append(waiting_in(db, chapter)) }
  found
}

fn waiting_in(db: State, chapter: Chapter) -> List<Summary> {
  claim has_all_waiting(result, chapter)

  lookup = Lookup(chapter)
  waiting_outcomes(lookup).map(outcome => Summary(db, lookup.entry_for(outcome)))
}

fn waiting_outcomes(lookup: Lookup) -> List<Outcome> {
  claim every outcome in result { lookup.outcomes.has(outcome) }
  claim every outcome in lookup.outcomes {
    result.has(outcome) == needs_a_lead(lookup.chapter, outcome)
  }

  lookup.outcomes.filter(outcome => is_waiting(lookup, outcome))
}

fn is_waiting(lookup: Lookup, outcome: Outcome) -> Bool {
  proved require lookup.outcomes.has(outcome)
  claim result == needs_a_lead(lookup.chapter, outcome)

  :ruled(ruling) = outcome else return outcome is :unsettled(_)
  corrections = lookup.mentioning(ruling.wordings + lookup.other_spellings(outcome))
  prove every it in lookup.chapter.corrections {
    if ruling.is_open_challenge(it, lookup.chapter.rulings) { corrections.has(it) }
  }

  lookup.challenge_count(outcome, corrections) > 0
}

spec fn has_all_waiting(summaries: [Summary], chapter: Chapter) -> Bool {
  if chapter.outcomes() returns outcomes {
    every outcome in outcomes {
      if needs_a_lead(chapter, outcome) {
        any it in summaries {
          it.scope == chapter.scope and it.wordings == outcome.wordings()
        }
      }
    }
  }
}

spec fn needs_a_lead(chapter: Chapter, outcome: Outcome) -> Bool {
  match outcome {
    :agreed(_) => false
    :unsettled(_) => true
    :ruled(ruling) => any it in chapter.corrections {
      ruling.is_open_challenge(it, chapter.rulings)
    }
  }
}

// How often one reviewer has undone one colleague.
pub data Rivalry {
  id: Text,
  reviewer: Text,
  colleague: Text,
  times: Int,
  taken_out: List<(Scope, Text)>,
  latest: Moment,
}

pub Rivalry is fields.Fields

// The most frequent come first, and then the latest.
export query rivalries(_: User, db: State) -> List<Rivalry> {
  var by_pair = Map<(Author, Author), List<Undoing>>()
  for found in access.chapters(db).flat_map(chapter => undoing.find(chapter)) {
    by_pair.get_or_insert((found.correction.author, found.undone), []).push(found)
  }

  by_pair.map((_, undoings) => Rivalry(db, undoings)).sorted_by(it => (-it.times, -it.latest.ms()))
}

fn Rivalry.new(db: State, undoings: [Undoing]) -> Rivalry {
  last = undoings.max_by(it => it.correction.at) else panic("a pair has at least one undoing")
  Rivalry {
    id: last.correction.id,
    reviewer: account.author_name(db, last.correction.author),
    colleague: account.author_name(db, last.undone),
    times: undoings.size,
    taken_out: Set.of(undoings.map(it => (it.correction.scope, Text(it.correction.replaced))))
      .keys(),
    latest: last.correction.at,
  }
}
