// Why looking corrections up by their wordings gives what a search of them all would.
part of entry

// Whether `mentions` indexes the first `count` corrections.
spec fn are_mentions_in(mentions: Mentions, corrections: [Correction], count: Int) -> Bool {
  every wording: Text {
    every at: Int {
      (mentions.get(wording) is some(positions) and positions.has(at))
        == (0 <= at < count
          and at < corrections.size
          and (corrections[at].replaced == wording or corrections[at].replacement == wording))
    }
  }
}

spec fn is_disputed(outcomes: [Outcome], wording: Text) -> Bool {
  any outcome in outcomes {
    outcome is not :agreed(_) and has_alike(outcome.wordings(), wording)
  }
}

proof fn disputed_wording(chapter: Chapter, outcomes: List<Outcome>, wording: Text) {
  require chapter.outcomes() returns _, outcomes == chapter.outcomes()
  claim if chapter.is_ruled(wording) or chapter.is_held_back(wording) {
    is_disputed(outcomes, wording)
  }

  claim if has_own_ruling(wording, chapter.rulings) {
    any outcome in outcomes { outcome.wordings().has(wording) }
  }

  if chapter.is_held_back(wording) { held_back_wording(chapter, wording) }
}

proof fn picking_is_filtering(
  all: [Correction],
  positions: [Int],
  is_wanted: fn(Correction) -> Bool,
) {
  require every i in 1..positions.size { positions[i - 1] < positions[i] }
  require every position in positions { 0 <= position < all.size }
  require every at, it in all { positions.has(at) == is_wanted(it) }
  claim positions.map(position => all[position]) == all.filter(is_wanted)

  if all.size > 0 {
    last = all.size - 1
    rest = if is_wanted(all[last]) { positions[..positions.size - 1] } else { positions }
    picking_is_filtering(all[..last], rest, is_wanted)
  }
}
