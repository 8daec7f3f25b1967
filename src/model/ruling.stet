// A lead's answer to a circle, and how other corrections stand toward it.
import ./correction { Correction, Reason, Scope, Wording }

pub data Decision { id: Text, chosen: Wording, reason: Reason, lead_id: Text, at: Moment }

// `wordings` are the circle's, and any that the ruling has since been changed to. `earlier` has the
// decisions before the latest, oldest first.
pub data Ruling {
  id: Text,
  scope: Scope,
  wordings: List<Text>,
  latest: Decision,
  earlier: List<Decision> = [],
} where wordings.has(latest.chosen)

// The ruling after a lead has upheld or changed it.
pub fn Ruling.followed_by(self, decision: Decision) -> Ruling {
  claim result.latest == decision and result.earlier == @earlier + [@latest]
  claim result.id == @id and result.scope == @scope
  claim result.wordings
    == if @wordings.has(decision.chosen) { @wordings } else { @wordings + [decision.chosen] }

  var wordings = copy @wordings
  if not wordings.has(decision.chosen) { wordings.push(decision.chosen) }
  Ruling { ..self, wordings, latest: decision, earlier: copy @earlier + [@latest] }
}

// The id of the decision that made today's choice. Upholding it doesn't move this.
pub fn Ruling.stands_since(self) -> Text {
  claim result <= @latest.id
  claim every id: Text { (result < id) == @had_this_choice_at(id) }

  var since = copy @latest.id
  for decision in reverse @earlier {
    if decision.chosen != @latest.chosen { break }
    if decision.id < since { since = decision.id }
  }

  since
}

pub fn Ruling.is_opposed_by(self, correction: Correction) -> Bool {
  correction.replacement != @latest.chosen
    and (@wordings.has(correction.replaced) or @wordings.has(correction.replacement))
}

// Whether this corrects one of the ruling's wordings, and a lead has decided with it in view.
pub fn Ruling.rests_on(self, correction: Correction) -> Bool {
  correction.scope == @scope and @wordings.has(correction.replaced) and correction.id <= @latest.id
}

pub type Stance =
  | earlier             // It's part of the disagreement that today's choice ended.
  | support             // It came later, and agrees.
  | challenge           // It came later and opposes, and no lead has answered it.
  | answered_challenge  // The same, but a lead has upheld the ruling since.
  | outside             // It replaces a wording that the ruling isn't about.

pub fn Ruling.stance_of(self, correction: Correction) -> Stance {
  // Nobody can take out the chosen wording, or bring back a rejected one, without it showing.
  spec is_new = correction.id > @latest.id
  spec rejected = @wordings.filter(wording => wording != @latest.chosen)
  claim if is_new and correction.replaced == @latest.chosen { result is :challenge }
  claim if is_new and rejected.has(correction.replacement) { result is :challenge }

  // Nobody who follows the ruling is called a challenger.
  claim if correction.replacement == @latest.chosen {
    result is not (:challenge | :answered_challenge)
  }

  // A later correction that opposes is a challenge until the choice changes, and no other is.
  claim (result is :challenge) == @is_open_challenge(correction)
  claim (result is :challenge | :answered_challenge) == @is_challenge(correction)
  claim (result is :earlier)
    == (@wordings.has(correction.replaced) and not @had_this_choice_at(correction.id))

  is_later = correction.id > @stands_since()
  if is_later and @is_opposed_by(correction) {
    return if correction.id > @latest.id { :challenge } else { :answered_challenge }
  }

  if not @wordings.has(correction.replaced) { return :outside }
  if is_later { :support } else { :earlier }
}

// ## What's proved

// NOTES.md's definition, kept apart from `is_opposed_by` so that one slip can't change both.
pub spec fn Ruling.disagrees_with(self, correction: Correction) -> Bool {
  (@wordings.has(correction.replaced) and correction.replacement != @latest.chosen)
    or any ruled_out in @wordings {
      ruled_out != @latest.chosen and correction.replacement == ruled_out
    }
}

// Whether a lead had made today's choice before this id, and has only upheld it since.
pub spec fn Ruling.had_this_choice_at(self, id: Text) -> Bool {
  @latest.id < id or any first in 0..@earlier.size {
    @earlier[first].id < id
      and every i in first..@earlier.size { @earlier[i].chosen == @latest.chosen }
  }
}

pub spec fn Ruling.is_challenge(self, correction: Correction) -> Bool {
  @disagrees_with(correction) and @had_this_choice_at(correction.id)
}

pub spec fn Ruling.is_open_challenge(self, correction: Correction) -> Bool {
  @disagrees_with(correction) and @latest.id < correction.id
}

// A lead can't make a challenge disappear by upholding the ruling, however often they do.
pub proof fn upholding_answers_a_challenge(ruling: Ruling, upheld: Decision, logged: Correction) {
  require ruling.stance_of(logged) is :challenge | :answered_challenge
  require upheld.chosen == ruling.latest.chosen, logged.id < upheld.id
  claim ruling.followed_by(upheld).stance_of(logged) is :answered_challenge
}
