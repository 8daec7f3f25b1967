// Which corrections undo a colleague's.
import ./chapter { Chapter }
import ./circles
import ./correction { Author, Correction }
import ./ruling { Decision }
import ./spellings { Spellings }

pub data Undoing { correction: Correction, undone: Author }

// Settling a circle doesn't change who went round it, unless the lead found that they were speaking
// of different meanings. Improving on a colleague's wording isn't undoing it unless that leads
// back.
pub fn find(chapter: Chapter) -> List<Undoing> {
  var circle_of = Map<Text, Int>()
  for number, circle in circles.find(chapter.corrections) {
    for wording in circle { circle_of[wording] = number }
  }

  decisions = decisions_by_meaning(chapter, circle_of)
  var last_put_in = Map<Text, read Correction>(), found = List<Undoing>()
  for correction in chapter.corrections {
    circle = circle_of.get(correction.replaced) else continue
    if circle_of.get(correction.replacement) != circle { continue }
    if last_put_in.get(correction.replaced) is some(earlier)
        and not (decisions.get(circle) else []).any(it => sets_apart(it, earlier, correction)) {
      if earlier.author != correction.author {
        found.push(Undoing { correction, undone: earlier.author })
      }

      // A correction can only be undone once, however often its wording is taken out afterward.
      _ = last_put_in.swap_remove(correction.replaced)
    }

    last_put_in[correction.replacement] = correction
  }

  found
}

// The standing decisions by meaning that cover a wording of each circle, under its number.
fn decisions_by_meaning(chapter: Chapter, circle_of: Map<Text, Int>) -> Map<Int, List<Decision>> {
  var found = Map<Int, List<Decision>>()
  by_meaning = chapter.rulings.filter(it => it.latest.is_by_meaning())
  if by_meaning.is_empty() { return found }
  circling = Spellings(Set.of(circle_of.keys()))
  for ruling in by_meaning {
    covered = ruling.wordings.flat_map(wording => circling.of(wording))
    for circle in Set.of(covered.filter_map(wording => circle_of.get(wording))) {
      found.get_or_insert(circle, []).push(ruling.latest)
    }
  }

  found
}

fn sets_apart(decision: Decision, one: Correction, other: Correction) -> Bool {
  (ones, others) = (decision.answers_for(one), decision.answers_for(other))
  not ones.is_empty() and not others.is_empty() and ones != others
}
