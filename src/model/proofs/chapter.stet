// Relates the brief's rings of corrections to the trails that circles.stet is proved about.
part of chapter

spec fn Chapter.is_open_step(self, from: Text, to: Text) -> Bool {
  not @is_ruled(from) and any correction in @corrections {
    correction.replaced == from and correction.replacement == to
  }
}

proof fn open_step(chapter: Chapter, from: Text, to: Text) {
  claim chapter.open_steps().has((from, to)) == chapter.is_open_step(from, to)
}

proof fn circling_is_unruled(chapter: Chapter, circle: [Text], wording: Text) {
  require circles.is_circle(chapter.open_steps(), circle), circle.has(wording)
  claim not chapter.is_ruled(wording) and chapter.is_replaced(wording)

  other = if circle[0] == wording { circle[1] } else { circle[0] }
  prove circles.leads_to(chapter.open_steps(), wording, other)
}

proof fn ring_goes_round(chapter: Chapter, ring: [Text], at: Int) {
  require chapter.is_unsettled_circle(ring), 0 <= at < ring.size
  claim circles.lead_to_each_other(chapter.open_steps(), ring[0], ring[at])

  steps = chapter.open_steps()
  prove every i in 1..ring.size { steps.has((ring[i - 1], ring[i])) }

  circles.by_trail(steps, ring[..at + 1], ring[0], ring[at])
  circles.by_trail(steps, ring[at..] + [ring[0]], ring[at], ring[0])
}

spec fn Chapter.has_ring_through(self, one: Text, other: Text) -> Bool {
  any ring: Trail {
    @is_unsettled_circle(ring.wordings) and ring.wordings.has(one) and ring.wordings.has(other)
  }
}

proof fn there_and_back(chapter: Chapter, one: Text, other: Text) {
  require one != other, circles.lead_to_each_other(chapter.open_steps(), one, other)
  claim chapter.has_ring_through(one, other)

  steps = chapter.open_steps()
  prove every there: Trail {
    every back: Trail {
      if circles.is_trail(steps, there.wordings, one, other)
          and circles.is_trail(steps, back.wordings, other, one) {
        chapter.has_ring_through(one, other)
      }
    }
  } by {
    round_trip(chapter, there.wordings + back.wordings[1..], one, other, there.wordings.size - 1)
  }
}

proof fn round_trip(chapter: Chapter, trail: [Text], one: Text, other: Text, at: Int) {
  require circles.is_trail(chapter.open_steps(), trail, one, one)
  require 0 <= at < trail.size - 1, trail[at] == other
  claim chapter.has_ring_through(one, other)

  ring = Trail { wordings: trail[..trail.size - 1] }
  size = trail.size - 1
  prove every i in 0..size {
    chapter.is_open_step(ring.wordings[i], ring.wordings[(i + 1) % size])
  } by {
    open_step(chapter, trail[i], trail[i + 1])
  }

  prove chapter.is_unsettled_circle(ring.wordings)
}

pub proof fn circling_wording(chapter: Chapter, wording: Text) {
  require chapter.is_circling(wording)
  claim chapter.is_replaced(wording) and not chapter.is_ruled(wording)
  claim if chapter.outcomes() returns outcomes {
    any outcome in outcomes { outcome is :unsettled(circle) and circle.has(wording) }
  }

  prove every ring: Trail {
    if chapter.is_unsettled_circle(ring.wordings) and ring.wordings.has(wording) {
      if chapter.outcomes() returns outcomes {
        any outcome in outcomes { outcome is :unsettled(circle) and circle.has(wording) }
      }
    }
  } by {
    every_unsettled_circle_is_shown(chapter, ring.wordings)
  }
}

pub proof fn held_back_wording(chapter: Chapter, wording: Text) {
  require chapter.is_held_back(wording)
  claim not has_own_ruling(wording, chapter.rulings)
  claim if chapter.outcomes() returns outcomes {
    any outcome in outcomes { outcome is :unsettled(circle) and has_alike(circle, wording) }
  }

  prove every other: Text {
    if are_alike(other, wording) and chapter.is_circling(other) {
      not chapter.is_ruled(other)
        and if chapter.outcomes() returns outcomes {
          any outcome in outcomes { outcome is :unsettled(circle) and circle.has(other) }
        }
    }
  } by {
    circling_wording(chapter, other)
  }
}

pub proof fn fair_answer(chapter: Chapter, outcome: Outcome) {
  require chapter.outcomes() returns _, chapter.outcomes().has(outcome)
  claim every answer in outcome.answers() { chapter.may_recommend(answer) }

  prove every answer in outcome.answers() { not chapter.is_held_back(answer.wording) } by {
    if chapter.is_held_back(answer.wording) { held_back_wording(chapter, answer.wording) }
  }
}

// No spelling of a circle's wording is itself one of a ruling's.
pub proof fn spelling_of(chapter: Chapter, outcome: Outcome, spelling: Text) {
  require chapter.outcomes() returns _, chapter.outcomes().has(outcome)
  require has_alike(outcome.wordings(), spelling)
  claim if outcome is :ruled(_) { chapter.is_ruled(spelling) }
  claim if has_own_ruling(spelling, chapter.rulings) { outcome is :ruled(_) }
  claim if outcome is not :agreed(_) {
    chapter.covers(outcome, spelling)
      == (outcome.wordings().has(spelling) or not has_own_ruling(spelling, chapter.rulings))
  }
}
