// What a correction would do to the book, so that its reviewer can be told before they log it.
import ../../share/answer { Answer }
import ./chapter { Chapter }
import ./correction { Correction }
import ./ruling { RuledWordings }
import ./spellings { Spellings }

pub type Effect =
  | ordinary
  | closes_circle(wordings: List<Text>)
  | touches_circle(wordings: List<Text>)
  | challenges(List<Answer>)
  | follows_ruling
  | depends_on_meaning(List<Answer>)  // It puts in a meaning's choice, but is for no meaning.

pub fn of(chapter: Chapter, added: Correction) -> Effect {
  ruled = RuledWordings(chapter.rulings)
  reading = ruled.reading(added)
  if chapter.rulings.first_where(ruling => ruling.is_opposed_by(reading)) is some(opposed) {
    return :challenges(opposed.latest.answers)
  }

  if chapter.rulings.first_where(it => it.latest.chooses(added.replacement)) is some(ruling) {
    if ruling.latest.is_followed_by(added) { return :follows_ruling }
    return :depends_on_meaning(ruling.latest.answers)
  }

  extended = Chapter { ..chapter, corrections: chapter.corrections + [added] }
  circles = extended.outcomes().filter(it => it is :unsettled(_)).map(it => it.wordings())
  sides = Spellings(Set.of([Text(added.replaced), Text(added.replacement)]))
  touched = circles.first_where(circle => circle.any(it => sides.wordings.has(it)))
    else circles.first_where(circle => circle.any(it => sides.covers(it)))
  wordings = touched else return :ordinary
  is_known = chapter.outcomes().any(it => it.wordings().sorted() == wordings.sorted())
  if is_known { :touches_circle(wordings) } else { :closes_circle(wordings) }
}
