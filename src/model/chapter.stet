// What the book says for one client and one language. Circles and advice are never saved. They're
// worked out from the corrections and the rulings each time, so they can't fall behind.
part proofs/chapter

import ../../share/answer { Answer }
import ./circles { Step, Trail }
import ./correction { Correction, Scope }
import ./ruling { RuledWordings, Ruling, has_own_ruling }
import ./sets { union_of }
import ./spellings { Spellings, are_alike, has_alike, is_spelling_of }

// Both lists are oldest first. For a correction that's by when it was logged, and not moved.
pub data Chapter { scope: Scope, corrections: List<Correction>, rulings: List<Ruling> }
  where corrections.all(it => it.scope == scope), rulings.all(it => it.scope == scope)

// Where following the corrections comes to an end.
pub type Outcome = agreed(wording: Text) | unsettled(circle: List<Text>) | ruled(Ruling)

pub fn Outcome.wordings(self) -> List<Text> {
  match self {
    :agreed(wording) => [wording]
    :unsettled(circle) => circle
    :ruled(ruling) => ruling.wordings
  }
}

// The wording to look this outcome's entry up by. Ruling on a circle doesn't change it.
pub fn Outcome.headword(self) -> Text {
  @wordings().first() else panic("every outcome has a wording")
}

// Every recommendation that the book makes comes from here.
pub fn Outcome.answers(self) -> List<Answer> {
  match self {
    :agreed(wording) => [Answer { wording }]
    :unsettled(_) => []
    :ruled(ruling) => ruling.latest.answers
  }
}

pub fn Chapter.outcomes(self) -> List<Outcome> {
  // Every ruling gives its answer, whatever has been logged.
  claim every ruling in @rulings { result.has(:ruled(ruling)) }

  // Nothing else is recommended, unless nobody has replaced it or ruled on it.
  claim every outcome in result {
    every answer in outcome.answers() {
      @is_chosen(answer) or not (@is_ruled(answer.wording) or @is_replaced(answer.wording))
    }
  }

  // Nor is any spelling of a wording that's in an unsettled circle.
  claim every outcome in result {
    every other in result {
      if outcome is :agreed(wording) and other is :unsettled(circle) {
        not has_alike(circle, wording)
      }
    }
  }

  // The unsettled circles are just those that the corrections make, and no ruling is made up.
  claim every outcome in result {
    if outcome is :unsettled(circle) { circles.is_circle(@open_steps(), circle) }
  }

  claim every one: Text {
    every other: Text {
      if one != other and circles.lead_to_each_other(@open_steps(), one, other) {
        any outcome in result { outcome is :unsettled(circle) and circle.has(one) }
      }
    }
  }

  claim every outcome in result {
    match outcome {
      :agreed(wording) => not @is_ruled(wording) and not @is_replaced(wording)
      :unsettled(circle) => every wording in circle {
        not @is_ruled(wording) and @is_replaced(wording)
      }
      :ruled(ruling) => @rulings.has(ruling)
    }
  }

  // A wording that a ruling has is in no other kind of entry.
  claim every outcome in result {
    every wording in outcome.wordings() {
      has_own_ruling(wording, @rulings) == (outcome is :ruled(_))
    }
  }

  ruled = RuledWordings(@rulings)
  unruled = @corrections.filter(it => not ruled.covers(it.replaced))
  prove unruled == @corrections.filter(it => not @is_ruled(it.replaced))
  prove unruled.map(circles.step_of) == @open_steps()
  unsettled = circles.find(unruled)
  prove every circle in unsettled {
    every wording in circle { not @is_ruled(wording) and @is_replaced(wording) }
  } by {
    circling_is_unruled(self, circle, wording)
  }

  circling = Spellings(union_of(unsettled, circle => circle))
  replaced = Set.of(@corrections.map(it => Text(it.replaced)))
  proposed =
    Set.of(unruled.filter(it => not circling.covers(it.replaced)).map(it => Text(it.replacement)))
  agreed = proposed.keys().filter(
    wording => not replaced.has(wording)
      and not ruled.covers(wording)
      and not circling.covers(wording)
  )

  prove every circle in unsettled {
    every wording in circle { circling.wordings.has(wording) }
  }

  prove every wording in agreed {
    not any other in circling.wordings { are_alike(other, wording) }
  }

  prove every wording in agreed {
    every circle in unsettled { not has_alike(circle, wording) }
  }

  unsettled.map(circle => Outcome.unsettled(circle))
    + @rulings.map(ruling => Outcome.ruled(ruling))
    + agreed.map(wording => Outcome.agreed(wording))
}

// The wordings that a lead may choose from. A ruling can also take up a reviewer's proposal, unless
// that's in an unsettled circle or has another ruling.
pub fn Chapter.choices(self, outcome: Outcome) -> List<Text> {
  proved require if outcome is :ruled(ruling) { @rulings.has(ruling) }
  claim every wording in result {
    outcome.wordings().has(wording)
      or (outcome is :ruled(ruling)
        and @may_take_up(ruling, wording)
        and not has_own_ruling(wording, @rulings))
  }

  claim if outcome is :agreed(_) { result.is_empty() }

  match outcome {
    :agreed(_) => []
    :unsettled(circle) => circle
    :ruled(ruling) => {
      disputes = @outcomes().filter(it => it is not :agreed(_) and it != outcome)
      taken = Spellings(union_of(disputes, it => it.wordings()))
      prove every other in @rulings { other == ruling or disputes.has(:ruled(other)) }
      prove every other in @outcomes() {
        if other is :unsettled(circle) {
          every wording in circle { taken.wordings.has(wording) }
        }
      }

      prove every wording: Text {
        if @is_held_back(wording) {
          any other in taken.wordings { are_alike(other, wording) }
        }
      } by {
        held_back_wording(self, wording)
      }

      prove every wording: Text {
        if not any other in taken.wordings { are_alike(other, wording) } {
          @may_take_up(ruling, wording)
        }
      }

      ruled = RuledWordings(@rulings)
      proposals = @corrections
        .filter(it => ruling.is_corrected_by(ruled.reading(it)))
        .map(it => Text(it.replacement))
      ruling.wordings
        + Set.of(proposals.filter(it => not ruling.wordings.has(it) and not taken.covers(it)))
          .keys()
    }
  }
}

// Every wording that an unsettled circle or a ruling covers.
pub fn Chapter.disputed(self) -> Spellings {
  claim every wording: Text {
    if not any other in result.wordings { are_alike(other, wording) } { @is_undisputed(wording) }
  }

  disputes = @outcomes().filter(it => it is not :agreed(_))
  found = Spellings(union_of(disputes, it => it.wordings()))
  prove every other in @rulings { disputes.has(:ruled(other)) }
  prove every other in @outcomes() {
    if other is :unsettled(circle) {
      every wording in circle { found.wordings.has(wording) }
    }
  }

  prove every wording: Text {
    if @is_held_back(wording) {
      any other in found.wordings { are_alike(other, wording) }
    }
  } by {
    held_back_wording(self, wording)
  }

  found
}

// Whether each unsettled circle and each ruling covers both of these, or neither.
pub fn Chapter.are_in_same_disputes(self, one: Str, other: Str) -> Bool {
  @outcomes()
    .filter(it => it is not :agreed(_))
    .map(it => it.wordings())
    .all(
      wordings => wordings.any(it => is_spelling_of(it, one))
        == wordings.any(it => is_spelling_of(it, other))
    )
}

// The choices for a ruling without a circle: the wording, and then its direct replacements. There
// are none unless it has been replaced, and no dispute covers it.
pub fn Chapter.choices_without_circle(self, wording: Text) -> List<Text> {
  claim result.is_empty() or (result[0] == wording and @are_open_choices(result))

  replacements =
    Set.of(@corrections.filter(it => it.replaced == wording).map(it => Text(it.replacement))).keys()
  if replacements.is_empty() { return [] }
  disputed = @disputed()
  if disputed.covers(wording) { return [] }
  free = replacements.filter(it => not disputed.covers(it))
  prove every choice in replacements {
    any it in @corrections { it.replaced == wording and it.replacement == choice }
  }

  prove @is_replaced(wording) and @is_undisputed(wording)
  prove every choice in free { replacements.has(choice) and @is_undisputed(choice) }
  [wording] + free
}

// ## What's proved

pub spec fn Chapter.has_logged(self, wording: Str) -> Bool {
  any it in @corrections { it.replaced == wording or it.replacement == wording }
}

pub spec fn Chapter.is_replaced(self, wording: Str) -> Bool {
  any correction in @corrections { correction.replaced == wording }
}

// Whether a lead has ruled on it, in any spelling.
pub spec fn Chapter.is_ruled(self, wording: Str) -> Bool {
  any ruling in @rulings { has_alike(ruling.wordings, wording) }
}

pub spec fn Chapter.is_chosen(self, answer: Answer) -> Bool {
  any ruling in @rulings { ruling.latest.answers.has(answer) }
}

// A correction of a ruled wording isn't followed, since the ruling answers for every spelling.
pub spec fn Chapter.open_steps(self) -> [Step] {
  @corrections
    .filter(it => not @is_ruled(it.replaced))
    .map(it => (Text(it.replaced), Text(it.replacement)))
}

// The brief's own definition, which doesn't rest on how circles.stet finds them: each wording was
// corrected to the next, the last back to the first, and no lead has ruled on any of them.
pub spec fn Chapter.is_unsettled_circle(self, ring: [Text]) -> Bool {
  every i in 0..ring.size {
    not @is_ruled(ring[i]) and any correction in @corrections {
      correction.replaced == ring[i] and correction.replacement == ring[(i + 1) % ring.size]
    }
  }
}

pub spec fn Chapter.is_circling(self, wording: Text) -> Bool {
  opaque
  any ring: Trail {
    @is_unsettled_circle(ring.wordings) and ring.wordings.has(wording)
  }
}

// Whether it's in an unsettled circle, in any spelling.
pub spec fn Chapter.is_held_back(self, wording: Text) -> Bool {
  opaque
  any other: Text { are_alike(other, wording) and @is_circling(other) }
}

// The harm to rule out is advice to use a wording that's in an unsettled circle, or was ruled out.
// Of all the ways to spell a ruling's wordings, only one that a lead chose will do, and only for
// the meaning that they chose it for.
pub spec fn Chapter.may_recommend(self, answer: Answer) -> Bool {
  not @is_held_back(answer.wording) and (@is_chosen(answer) or not @is_ruled(answer.wording))
}

pub spec fn Chapter.depends_on_meaning(self, ruling: Ruling, wording: Text) -> Bool {
  ruling.latest.is_by_meaning()
    and ruling.latest.chooses(wording)
    and ruling.saw_replaced(wording, @corrections, @rulings)
}

pub spec fn Chapter.is_undisputed(self, wording: Text) -> Bool {
  not @is_ruled(wording) and not @is_held_back(wording)
}

// The first has been replaced, any other replaced it, and no dispute covers any of them.
pub spec fn Chapter.are_open_choices(self, choices: [Text]) -> Bool {
  choices.size > 0 and @is_replaced(choices[0]) and every choice in choices {
    @is_undisputed(choice)
      and (choice == choices[0]
        or any it in @corrections { it.replaced == choices[0] and it.replacement == choice })
  }
}

// No other dispute has the wording.
pub spec fn Chapter.may_take_up(self, ruling: Ruling, wording: Text) -> Bool {
  not @is_held_back(wording)
    and every other in @rulings { other == ruling or not has_alike(other.wordings, wording) }
}

// Whether the outcome's entry answers for this spelling.
pub spec fn Chapter.covers(self, outcome: Outcome, spelling: Str) -> Bool {
  match outcome {
    :agreed(wording) => spelling == wording
    :unsettled(circle) => has_alike(circle, spelling)
    :ruled(ruling) => ruling.covers(spelling, @rulings)
  }
}

// No wording has two rulings. `State.invariants` proves that of the saved rows.
pub spec fn Chapter.has_separate_rulings(self) -> Bool {
  every one in @rulings {
    every other in @rulings {
      one == other or every wording in one.wordings { not other.wordings.has(wording) }
    }
  }
}

pub proof fn no_wording_in_an_unsettled_circle_is_recommended(chapter: Chapter, ring: [Text]) {
  require chapter.is_unsettled_circle(ring)
  claim every outcome in chapter.outcomes() {
    every answer in outcome.answers() { not has_alike(ring, answer.wording) }
  }

  if ring.size > 0 { every_unsettled_circle_is_shown(chapter, ring) }
}

// Every query that recommends a wording claims `may_recommend`, so this holds of them all.
pub proof fn a_choice_by_meaning_keeps_its_meaning(
  chapter: Chapter,
  ruling: Ruling,
  given: Answer,
) {
  require chapter.has_separate_rulings(), chapter.rulings.has(ruling), chapter.may_recommend(given)
  require ruling.latest.is_by_meaning(), ruling.latest.chooses(given.wording)
  claim given.meaning is not none and ruling.latest.answers.has(given)
}

pub proof fn every_unsettled_circle_is_shown(chapter: Chapter, ring: [Text]) {
  require chapter.is_unsettled_circle(ring), ring.size > 0
  claim if chapter.outcomes() returns outcomes {
    any outcome in outcomes {
      outcome is :unsettled(circle) and every wording in ring { circle.has(wording) }
    }
  }

  prove every i in 0..ring.size {
    circles.lead_to_each_other(chapter.open_steps(), ring[0], ring[i])
  } by {
    ring_goes_round(chapter, ring, i)
  }
}

// Any two wordings that are shown as one unsettled circle are on a circle together.
pub proof fn what_is_shown_is_a_circle(
  chapter: Chapter,
  circle: List<Text>,
  one: Text,
  other: Text,
) {
  require chapter.outcomes().has(:unsettled(circle)), circle.has(one), circle.has(other)
  claim circle.size > 1 and circle[0] != circle[1]
  claim one == other or any ring: Trail {
    chapter.is_unsettled_circle(ring.wordings)
      and ring.wordings.has(one)
      and ring.wordings.has(other)
  }

  if one != other { there_and_back(chapter, one, other) }
}
