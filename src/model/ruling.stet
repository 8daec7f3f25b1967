// A lead's answer to a dispute, and how other corrections stand toward it.
import server/store
import ../../share/answer { Answer, are_same, have_wording }
import ./correction { Correction, Reason, Scope, Wording }
import ./sets { union_of }
import ./spellings { Spellings, are_alike, has_alike, have_same_letters, is_spelling_of, key_of }

// It gives one answer, or one for each of several meanings.
pub data Decision { id: Text, answers: List<Answer>, reason: Reason, lead_id: Text, at: Moment }
  where answers.size > 0, answers.all(it => (it.meaning is none) == (answers.size == 1))

pub Decision is store.Row {
  version = 2
  fn upgrade(take old: DecisionV1) -> Decision {
    claim result.answers == [Answer { wording: old.chosen }]

    DecisionV1 { id, chosen, reason, lead_id, at } = take old
    Decision { id, answers: [Answer { wording: chosen }], reason, lead_id, at }
  }
}

// As it was saved before a lead could rule by meaning.
data DecisionV1 { id: Text, chosen: Wording, reason: Reason, lead_id: Text, at: Moment }

pub DecisionV1 is store.Row

pub fn Decision.chooses(self, wording: Str) -> Bool { have_wording(@answers, wording) }

pub fn Decision.is_by_meaning(self) -> Bool { @answers.size > 1 }

// The answer for the meaning that this correction is for. There's at most one, since no two names
// have the same letters.
pub fn Decision.answers_for(self, correction: Correction) -> List<Answer> {
  claim every answer: Answer {
    result.has(answer) == (@answers.has(answer) and is_for(correction, answer))
  }

  if not @is_by_meaning() { return [] }
  key = key_of(correction.source_term)
  @answers.filter(it => it.meaning is some(name) and key_of(name) == key)
}

// Whether the correction puts in the one answer, or the choice for the meaning that it's for.
pub fn Decision.is_followed_by(self, correction: Correction) -> Bool {
  if not @is_by_meaning() { return @chooses(correction.replacement) }
  have_wording(@answers_for(correction), correction.replacement)
}

// `wordings` are the circle's, or the one that was ruled on without a circle, and then any others
// that have been chosen. `earlier` has the decisions before the latest, oldest first.
pub data Ruling {
  id: Text,
  scope: Scope,
  wordings: List<Text>,
  latest: Decision,
  earlier: List<Decision> = [],
} where latest.answers.all(it => wordings.has(it.wording))

// The ruling after a lead has upheld or changed it.
pub fn Ruling.followed_by(self, decision: Decision) -> Ruling {
  claim result.latest == decision and result.earlier == @earlier + [@latest]
  claim result.id == @id and result.scope == @scope
  claim add_choices(result.wordings, @wordings, decision)

  wordings = decision.added_to(@wordings)
  Ruling { ..self, wordings, latest: decision, earlier: copy @earlier + [copy @latest] }
}

// These wordings, and then any others that it chooses.
pub fn Decision.added_to(self, wordings: [Text]) -> List<Text> {
  claim add_choices(result, wordings, self)

  var all: List<Text> = wordings
  for at, answer in @answers {
    invariant all.size >= wordings.size and all[..wordings.size] == wordings
    invariant every wording: Text {
      all.has(wording) == (wordings.has(wording) or have_wording(@answers[..at], wording))
    }

    if not all.has(answer.wording) { all.push(answer.wording) }
  }

  all
}

// Capitals can be alike to two of a ruling's wordings. If they have the very letters of one, as
// "SCHLIESSEN" has those of "schliessen", they don't mean the other.
pub fn Ruling.may_mean(self, spelling: Str, wording: Str) -> Bool {
  claim result == @has_none_nearer(spelling, wording)

  key = key_of(spelling)
  key_of(wording) == key or not @wordings.any(it => key_of(it) == key)
}

// The id of the decision that made today's choice. Upholding it doesn't move this.
pub fn Ruling.stands_since(self) -> Text {
  claim result <= @latest.id
  claim every id: Text { (result < id) == @had_this_choice_at(id) }

  var since = copy @latest.id
  for decision in reverse @earlier {
    if not are_same(decision.answers, @latest.answers) { break }
    if decision.id < since { since = decision.id }
  }

  since
}

// The wordings of all of a chapter's rulings.
pub type RuledWordings { pub readonly rulings: [Ruling], spellings: Spellings }
  claim every wording: Text {
    @spellings.wordings.has(wording) == has_own_ruling(wording, @rulings)
  }

pub fn RuledWordings.new(rulings: [Ruling]) -> RuledWordings {
  claim result.rulings == rulings

  spellings = Spellings(union_of(rulings, ruling => ruling.wordings))

  RuledWordings { rulings, spellings }
}

pub fn RuledWordings.covers(self, wording: Str) -> Bool {
  claim result == any ruling in @rulings { has_alike(ruling.wordings, wording) }

  @spellings.covers(wording)
}

pub fn RuledWordings.has_exactly(self, wording: Str) -> Bool {
  claim result == has_own_ruling(wording, @rulings)

  @spellings.wordings.has(wording)
}

// The ruled wordings that a spelling stands for.
pub fn RuledWordings.meant_by(self, wording: Str) -> List<Text> {
  claim are_meant_by(result, wording, @rulings)

  if @has_exactly(wording) { [wording] } else { @spellings.of(wording) }
}

// A correction as a chapter's rulings see it, with the ruled wordings that each side stands for.
pub type Reading {
  pub readonly correction: read Correction,
  pub readonly rulings: [Ruling],
  taken_out: List<Text>,
  put_in: List<Text>,
}
  claim are_meant_by(@taken_out, @correction.replaced, @rulings)
  claim are_meant_by(@put_in, @correction.replacement, @rulings)

pub fn RuledWordings.reading(self, correction: Correction) -> Reading {
  claim result.correction == correction and result.rulings == @rulings

  Reading {
    correction,
    rulings: @rulings,
    taken_out: @meant_by(correction.replaced),
    put_in: @meant_by(correction.replacement),
  }
}

pub fn Ruling.is_corrected_by(self, reading: Reading) -> Bool {
  proved require reading.rulings.has(self)
  claim result == @covers(reading.correction.replaced, reading.rulings)

  reading.taken_out.any(wording => @wordings.has(wording))
}

pub fn Ruling.is_opposed_by(self, reading: Reading) -> Bool {
  proved require reading.rulings.has(self)
  claim result == @disagrees_with(reading.correction, reading.rulings)

  if not @is_touched_by(reading) { return false }
  meant = @latest.answers_for(reading.correction)
  prove meant.is_empty() != any answer in @latest.answers { is_for(reading.correction, answer) }
  if not meant.is_empty() {
    return meant.all(it => @is_choice_opposed(it.wording, reading))
  }

  @latest.answers.all(it => @is_choice_opposed(it.wording, reading))
    or @has_choices_swapped_by(reading)
}

// Whether the correction takes out or puts in one of the ruling's wordings.
fn Ruling.is_touched_by(self, reading: Reading) -> Bool {
  proved require reading.rulings.has(self)
  claim result
    == (@covers(reading.correction.replaced, reading.rulings)
      or @covers(reading.correction.replacement, reading.rulings))

  @is_corrected_by(reading) or reading.put_in.any(wording => @wordings.has(wording))
}

fn Ruling.has_choices_swapped_by(self, reading: Reading) -> Bool {
  proved require reading.rulings.has(self)
  claim result == @swaps_choices(reading.correction, reading.rulings)

  logged = reading.correction
  if not @is_corrected_by(reading) or not @latest.chooses(logged.replacement) { return false }
  @latest.answers.any(
    it => it.wording != logged.replacement
      and is_spelling_of(it.wording, logged.replaced)
      and @may_mean(logged.replaced, it.wording)
  )
}

// Whether the correction would oppose the ruling if this were its only answer.
fn Ruling.is_choice_opposed(self, chosen: Str, reading: Reading) -> Bool {
  proved require reading.rulings.has(self)
  claim result == @goes_against(chosen, reading.correction, reading.rulings)

  replacement = reading.correction.replacement
  if replacement == chosen { return false }
  @is_corrected_by(reading)
    or reading.put_in.any(
      wording => wording != chosen and @wordings.has(wording) and @may_mean(replacement, wording)
    )
}

// Whether this corrects one of the ruling's wordings, and a lead has decided with it in view.
pub fn Ruling.rests_on(self, reading: Reading) -> Bool {
  proved require reading.rulings.has(self)
  claim result
    == (reading.correction.scope == @scope
      and @covers(reading.correction.replaced, reading.rulings)
      and reading.correction.arrival_id() <= @latest.id)

  correction = reading.correction
  correction.scope == @scope and @is_corrected_by(reading) and correction.arrival_id() <= @latest.id
}

pub type Stance =
  | earlier             // It's part of the disagreement that today's choice ended.
  | support             // It came later, and agrees.
  | challenge           // It came later and opposes, and no lead has answered it.
  | answered_challenge  // The same, but a lead has upheld the ruling since.
  | outside             // It replaces some other wording, or doesn't say which meaning it's for.

pub fn Ruling.stance_of(self, reading: Reading) -> Stance {
  proved require reading.rulings.has(self)
  spec logged = reading.correction
  spec rulings = reading.rulings

  // Nobody can bring back a rejected wording without it showing, whatever source term they give.
  spec is_new = logged.arrival_id() > @latest.id
  spec rejected = @wordings.filter(wording => not @latest.chooses(wording))
  claim if is_new and rejected.has(logged.replacement) { result is :challenge }

  // Nor can they take out a chosen wording, unless they say that it's for another meaning.
  spec meant = @latest.answers.filter(answer => is_for(logged, answer))
  claim if is_new
      and @latest.chooses(logged.replaced)
      and (every answer in meant { answer.wording == logged.replaced }) {
    result is :challenge
  }

  // Nor can they bring one back by spelling it in a way that no lead has ruled on.
  claim if is_new and not has_own_ruling(logged.replacement, rulings) and any wording in rejected {
    are_alike(wording, logged.replacement) and @has_none_nearer(logged.replacement, wording)
  } {
    result is :challenge
  }

  // Nobody who follows the ruling is called a challenger.
  claim if @latest.answers == [Answer { wording: logged.replacement }] {
    result is not (:challenge | :answered_challenge)
  }

  claim if have_wording(meant, logged.replacement) {
    result is not (:challenge | :answered_challenge)
  }

  // No correction is said to be in line with a choice by meaning, unless it's for that meaning.
  claim if result is :support and @latest.is_by_meaning() {
    have_wording(meant, logged.replacement)
  }

  // A later correction that opposes is a challenge until the choice changes, and no other is.
  claim (result is :challenge) == @is_open_challenge(logged, rulings)
  claim (result is :challenge | :answered_challenge) == @is_challenge(logged, rulings)
  claim (result is :earlier)
    == (@covers(logged.replaced, rulings) and not @had_this_choice_at(logged.arrival_id()))

  id = reading.correction.arrival_id()
  is_later = id > @stands_since()
  if is_later and @is_opposed_by(reading) {
    return if id > @latest.id { :challenge } else { :answered_challenge }
  }

  if not @is_corrected_by(reading) { return :outside }
  if not is_later { return :earlier }
  if @latest.is_followed_by(reading.correction) { :support } else { :outside }
}

// Whether this is a challenge that no lead has answered.
pub fn Ruling.is_challenged_by(self, correction: Correction, ruled: RuledWordings) -> Bool {
  proved require ruled.rulings.has(self)
  claim result == @is_open_challenge(correction, ruled.rulings)

  @stance_of(ruled.reading(correction)) is :challenge
}

// ## What's proved

pub spec fn add_choices(after: [Text], before: [Text], decision: Decision) -> Bool {
  after.size >= before.size and after[..before.size] == before and every wording: Text {
    after.has(wording) == (before.has(wording) or decision.chooses(wording))
  }
}

// In each of these, `rulings` are all of the chapter's.
pub spec fn has_own_ruling(spelling: Str, rulings: [Ruling]) -> Bool {
  any ruling in rulings { ruling.wordings.has(spelling) }
}

// A spelling that has a ruling of its own keeps it. Any other stands for each wording that's alike.
pub spec fn stands_for(spelling: Str, wording: Str, rulings: [Ruling]) -> Bool {
  spelling == wording or (are_alike(spelling, wording) and not has_own_ruling(spelling, rulings))
}

// Whether a ruling that takes up this wording could go against the correction.
pub spec fn may_be_overruled(logged: Correction, wording: Str, rulings: [Ruling]) -> Bool {
  stands_for(logged.replaced, wording, rulings)
    or (logged.source_term != "" and stands_for(logged.replacement, wording, rulings))
}

spec fn are_meant_by(meant: [Text], spelling: Str, rulings: [Ruling]) -> Bool {
  every wording: Text {
    meant.has(wording)
      == (has_own_ruling(wording, rulings) and stands_for(spelling, wording, rulings))
  }
}

pub spec fn Ruling.covers(self, spelling: Str, rulings: [Ruling]) -> Bool {
  any wording in @wordings { stands_for(spelling, wording, rulings) }
}

pub spec fn Ruling.has_none_nearer(self, spelling: Str, wording: Str) -> Bool {
  have_same_letters(spelling, wording)
    or not any other in @wordings { have_same_letters(spelling, other) }
}

pub spec fn Ruling.rules_out(self, spelling: Str, rulings: [Ruling]) -> Bool {
  not @latest.chooses(spelling) and any wording in @wordings {
    not @latest.chooses(wording)
      and stands_for(spelling, wording, rulings)
      and @has_none_nearer(spelling, wording)
  }
}

spec fn Ruling.goes_against(self, chosen: Str, logged: Correction, rulings: [Ruling]) -> Bool {
  logged.replacement != chosen
    and (@covers(logged.replaced, rulings) or any wording in @wordings {
      wording != chosen
        and stands_for(logged.replacement, wording, rulings)
        and @has_none_nearer(logged.replacement, wording)
    })
}

spec fn Ruling.swaps_choices(self, logged: Correction, rulings: [Ruling]) -> Bool {
  @covers(logged.replaced, rulings) and any one in @latest.answers {
    any other in @latest.answers {
      one.wording != other.wording
        and are_alike(one.wording, logged.replaced)
        and @has_none_nearer(logged.replaced, one.wording)
        and other.wording == logged.replacement
    }
  }
}

pub spec fn is_for(correction: Correction, answer: Answer) -> Bool {
  answer.meaning is some(name) and have_same_letters(name, correction.source_term)
}

// NOTES.md's definition, kept apart from `is_opposed_by` so that one slip can't change both.
pub spec fn Ruling.disagrees_with(self, correction: Correction, rulings: [Ruling]) -> Bool {
  opaque

  claim if result {
    @covers(correction.replaced, rulings) or @covers(correction.replacement, rulings)
  }

  if any answer in @latest.answers { is_for(correction, answer) } {
    every answer in @latest.answers {
      if is_for(correction, answer) { @goes_against(answer.wording, correction, rulings) }
    }
  } else {
    @swaps_choices(correction, rulings)
      or every answer in @latest.answers { @goes_against(answer.wording, correction, rulings) }
  }
}

// Whether a correction had replaced this wording, in any spelling, by the latest decision. Those
// corrections can't be withdrawn, so nothing that a reviewer does can change this.
pub spec fn Ruling.saw_replaced(
  self,
  wording: Str,
  logged: [Correction],
  rulings: [Ruling],
) -> Bool {
  any it in logged {
    it.arrival_id() <= @latest.id
      and @covers(it.replaced, rulings)
      and are_alike(it.replaced, wording)
      and @has_none_nearer(it.replaced, wording)
  }
}

// Whether a lead had made today's choice before this id, and has only upheld it since.
pub spec fn Ruling.had_this_choice_at(self, id: Text) -> Bool {
  opaque
  @latest.id < id or any first in 0..@earlier.size {
    @earlier[first].id < id
      and every i in first..@earlier.size { are_same(@earlier[i].answers, @latest.answers) }
  }
}

pub spec fn Ruling.is_challenge(self, correction: Correction, rulings: [Ruling]) -> Bool {
  @disagrees_with(correction, rulings) and @had_this_choice_at(correction.arrival_id())
}

pub spec fn Ruling.is_open_challenge(self, correction: Correction, rulings: [Ruling]) -> Bool {
  @disagrees_with(correction, rulings) and @latest.id < correction.arrival_id()
}

// A lead can't make a challenge disappear by upholding the ruling, however often they do.
pub proof fn upholding_answers_a_challenge(
  ruling: Ruling,
  others: [Ruling],
  upheld: Decision,
  logged: Correction,
) {
  require ruling.is_challenge(logged, others + [ruling])
  require are_same(upheld.answers, ruling.latest.answers), logged.arrival_id() < upheld.id

  spec after = ruling.followed_by(upheld)
  claim after.is_challenge(logged, others + [after])
  claim not after.is_open_challenge(logged, others + [after])

  prove every wording: Text { after.wordings.has(wording) == ruling.wordings.has(wording) }
  prove every wording: Text {
    has_own_ruling(wording, others + [after]) == has_own_ruling(wording, others + [ruling])
  }

  prove after.covers(logged.replaced, others + [after])
    == ruling.covers(logged.replaced, others + [ruling])
  prove every chosen: Text {
    after.goes_against(chosen, logged, others + [after])
      == ruling.goes_against(chosen, logged, others + [ruling])
  }

  prove after.disagrees_with(logged, others + [after])
  prove after.had_this_choice_at(logged.arrival_id())
}
