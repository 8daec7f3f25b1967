// What the book says for one client and one language. Circles and advice are never saved. They're
// worked out from the corrections and the rulings each time, so they can't fall behind.
import ./circles
import ./correction { Correction, Scope }
import ./ruling { Ruling }

// Both lists are oldest first.
pub data Chapter { scope: Scope, corrections: List<Correction>, rulings: List<Ruling> }
  where corrections.all(it => it.scope == scope), rulings.all(it => it.scope == scope)

// Where following the corrections comes to an end.
pub type Outcome = agreed(wording: Text) | unsettled(circle: List<Text>) | ruled(Ruling)

pub fn Outcome.wordings(self) -> List<Text> {
  match self {
    :agreed(wording) => [wording]
    :unsettled(circle) => circle
    :ruled(ruling) => ruling.wordings
  }
}

// Every recommendation that the book makes comes from here.
pub fn Outcome.recommended(self) -> Text? {
  match self {
    :agreed(wording) => wording
    :unsettled(_) => none
    :ruled(ruling) => Text(ruling.latest.chosen)
  }
}

pub fn Chapter.outcomes(self) -> List<Outcome> {
  // Every ruling gives its answer, whatever has been logged.
  claim every ruling in @rulings { result.has(:ruled(ruling)) }

  // Nothing else is recommended, unless nobody has replaced it or ruled on it.
  claim every outcome in result {
    if outcome.recommended() is some(wording) {
      @is_chosen(wording) or not (@is_ruled(wording) or @is_replaced(wording))
    }
  }

  ruled = Set.of(@rulings.flat_map(ruling => ruling.wordings))
  unruled = @corrections.filter(it => not ruled.has(it.replaced))
  unsettled = circles.find(unruled)
  circling = Set.of(unsettled.flat_map(circle => circle))
  replaced = Set.of(@corrections.map(it => Text(it.replaced)))
  proposed =
    Set.of(unruled.filter(it => not circling.has(it.replaced)).map(it => Text(it.replacement)))
  agreed = proposed.keys().filter(wording => not replaced.has(wording) and not ruled.has(wording))

  unsettled.map(circle => Outcome.unsettled(circle))
    + @rulings.map(ruling => Outcome.ruled(ruling))
    + agreed.map(wording => Outcome.agreed(wording))
}

// The wordings that a lead may choose from. A ruling can also take up a reviewer's proposal, unless
// that's in an unsettled circle or has a ruling of its own.
pub fn Chapter.choices(self, outcome: Outcome) -> List<Text> {
  match outcome {
    :agreed(_) => []
    :unsettled(circle) => circle
    :ruled(ruling) => {
      taken = Set.of(@outcomes().filter(it => it is not :agreed(_)).flat_map(it => it.wordings()))
      proposals = @corrections.filter(
        it => ruling.wordings.has(it.replaced) and not taken.has(it.replacement)
      )
      ruling.wordings + Set.of(proposals.map(it => Text(it.replacement))).keys()
    }
  }
}

// ## What's proved

spec fn Chapter.is_replaced(self, wording: Str) -> Bool {
  any correction in @corrections { correction.replaced == wording }
}

spec fn Chapter.is_ruled(self, wording: Str) -> Bool {
  any ruling in @rulings { ruling.wordings.has(wording) }
}

spec fn Chapter.is_chosen(self, wording: Str) -> Bool {
  any ruling in @rulings { ruling.latest.chosen == wording }
}

// The brief's own definition, which doesn't rest on how circles.stet finds them: each wording was
// corrected to the next, the last back to the first, and no lead has ruled on any of them.
spec fn Chapter.is_unsettled_circle(self, ring: [Text]) -> Bool {
  every i in 0..ring.size {
    not @is_ruled(ring[i]) and any correction in @corrections {
      correction.replaced == ring[i] and correction.replacement == ring[(i + 1) % ring.size]
    }
  }
}

pub proof fn no_wording_in_an_unsettled_circle_is_recommended(chapter: Chapter, ring: [Text]) {
  require chapter.is_unsettled_circle(ring)
  claim every outcome in chapter.outcomes() {
    every wording in ring { outcome.recommended() != wording }
  }
}
