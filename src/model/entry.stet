// The book has one entry for each outcome, like a headword in a dictionary.
part proofs/entry

import graph
import ../../share/answer { Answer }
import ../../share/spelling
import ./chapter { Chapter, Outcome, fair_answer, held_back_wording, spelling_of }
import ./correction { Correction, Scope }
import ./ruling { RuledWordings, Ruling, has_own_ruling, may_be_overruled }
import ./sets { union_of }
import ./spellings { Spellings, are_alike, has_alike, is_spelling_of, key_of, spellings_among }

pub data Entry {
  scope: Scope,
  outcome: Outcome,
  other_spellings: List<Text>,  // of its dispute's wordings, as corrections have them
  leading_in: List<Text>,  // the other wordings whose corrections lead here, nearest first
  narrowed: Map<Text, List<Answer>>,  // those of them that get only some of a ruling's answers
  corrections: List<Correction>,  // all that take out or put in any of its wordings, oldest first
  challenge_count: Int,  // of those that no lead has answered
} where challenge_count == 0 or outcome is :ruled(_)

// The positions of the corrections that take out or put in each wording.
type Mentions = Map<Text, List<Int>>

// Builds a chapter's entries one at a time. A correction is in every entry that its wordings lead
// to, so all the entries together can be far larger than the chapter.
pub type Lookup {
  pub readonly chapter: read Chapter,
  pub readonly outcomes: List<Outcome>,
  pub readonly ends: Set<Text>,  // the outcomes' wordings
  ruled: RuledWordings,
  covered: Spellings,  // the corrections' spellings of disputed wordings, unless a ruling has them
  mentions: Mentions,
}
  claim @chapter.outcomes() returns _
  claim @outcomes == @chapter.outcomes() and @ruled.rulings == @chapter.rulings
  claim are_mentions_in(@mentions, @chapter.corrections, @chapter.corrections.size)
  claim every wording: Text {
    @ends.has(wording) == any outcome in @outcomes { outcome.wordings().has(wording) }
  }
  claim every wording: Text {
    @covered.wordings.has(wording)
      == (@chapter.has_logged(wording)
        and not has_own_ruling(wording, @chapter.rulings)
        and is_disputed(@outcomes, wording))
  }

pub fn Lookup.new(chapter: Chapter) -> Lookup {
  claim result.chapter == chapter

  outcomes = chapter.outcomes()
  ends = union_of(outcomes, outcome => outcome.wordings())
  (ruled, mentions) = (RuledWordings(chapter.rulings), mentions_in(chapter))
  disputed = Spellings(union_of(outcomes.filter(it => it is not :agreed(_)), it => it.wordings()))
  prove every wording: Text {
    (any other in disputed.wordings { are_alike(other, wording) }) == is_disputed(outcomes, wording)
  }

  spelled = mentions.keys().filter(it => disputed.covers(it) and not ruled.has_exactly(it))
  prove every wording: Text { mentions.keys().has(wording) == chapter.has_logged(wording) }
  prove every wording in spelled { chapter.has_logged(wording) }
  prove every wording in mentions.keys() {
    spelled.has(wording)
      == (not has_own_ruling(wording, chapter.rulings) and is_disputed(outcomes, wording))
  }

  covered = Set.of(spelled)
  prove every wording: Text {
    covered.has(wording)
      == (chapter.has_logged(wording)
        and not has_own_ruling(wording, chapter.rulings)
        and is_disputed(outcomes, wording))
  }

  Lookup { chapter, outcomes, ruled, ends, covered: Spellings(covered), mentions }
}

pub fn Lookup.entry_for(self, outcome: Outcome) -> Entry {
  proved require @outcomes.has(outcome)
  claim result.outcome == outcome and result.is_from(@chapter) and result.answers_fairly(@chapter)

  proof fair_answer(@chapter, outcome)
  (other_spellings, leading_in) = (@other_spellings(outcome), @leading_to(outcome))
  corrections = @mentioning(outcome.wordings() + other_spellings + leading_in)
  Entry {
    scope: @chapter.scope,
    outcome,
    other_spellings,
    leading_in,
    narrowed: @narrowed(outcome),
    corrections,
    challenge_count: @challenge_count(outcome, corrections),
  }
}

pub fn Lookup.challenge_count(self, outcome: Outcome, corrections: [Correction]) -> Int {
  proved require @outcomes.has(outcome)
  claim if outcome is :ruled(ruling) {
    result == corrections.count(it => ruling.is_open_challenge(it, @chapter.rulings))
  } else {
    result == 0
  }

  :ruled(ruling) = outcome else return 0
  prove @ruled.rulings.has(ruling)
  corrections.count(it => ruling.is_challenged_by(it, @ruled))
}

// The other ways that the corrections spell a dispute's wordings. For a circle, some may be in a
// second circle. They're listed all the same, since a ruling on this one would answer for them.
pub fn Lookup.other_spellings(self, outcome: Outcome) -> List<Text> {
  proved require @outcomes.has(outcome)
  claim every wording: Text {
    result.has(wording)
      == (@chapter.has_logged(wording)
        and @chapter.covers(outcome, wording)
        and not outcome.wordings().has(wording))
  }

  if outcome is :agreed(_) { return [] }
  own = outcome.wordings()
  prove every wording: Text {
    if has_alike(own, wording) {
      is_disputed(@outcomes, wording)
        and @chapter.covers(outcome, wording)
          == (own.has(wording) or not has_own_ruling(wording, @chapter.rulings))
    }
  } by {
    spelling_of(@chapter, outcome, wording)
  }

  @covered.variants_of(own)
}

// Those of an outcome's spellings that it gives advice on. Capitals can be alike to both a circle's
// wording and a ruling's, and then only the ruling answers for them.
pub fn Lookup.answered_by(self, outcome: Outcome, spellings: [Text]) -> List<Text> {
  claim every wording: Text {
    result.has(wording)
      == (spellings.has(wording)
        and not @ends.has(wording)
        and (outcome is :ruled(_) or not @chapter.is_ruled(wording)))
  }

  spellings.filter(it => not @ends.has(it) and (outcome is :ruled(_) or not @ruled.covers(it)))
}

// Whether an entry answers for this wording, so that its own corrections aren't followed.
pub fn Lookup.is_end(self, wording: Text) -> Bool {
  claim if @ends.has(wording) { result }
  claim if @chapter.has_logged(wording) and not result {
    not @chapter.is_ruled(wording) and not @chapter.is_held_back(wording)
  }

  proof disputed_wording(@chapter, @outcomes, wording)
  @ends.has(wording) or @covered.wordings.has(wording)
}

// Walks back from an outcome. It stops short of the ends, since those have entries of their own.
pub fn Lookup.leading_to(self, outcome: Outcome) -> List<Text> {
  proved require @outcomes.has(outcome)
  claim every wording in result {
    not @ends.has(wording) and not @chapter.is_ruled(wording) and not @chapter.is_held_back(wording)
  }

  reached = @walk_back(outcome.wordings() + @other_spellings(outcome))
  prove every wording in reached { @ends.has(wording) or @chapter.has_logged(wording) }
  reached.filter(wording => not @is_end(wording))
}

fn Lookup.walk_back(self, starts: [Text]) -> List<Text> {
  claim every wording in result { starts.has(wording) or @chapter.has_logged(wording) }

  graph
    .reachable(starts, wording => {
      (@mentions.get(wording) else []).filter_map(position => {
        step = @chapter.corrections[position]
        if step.replacement == wording and not @is_end(step.replaced) {
          some(Text(step.replaced))
        } else {
          none
        }
      })
    })
    .keys()
}

// The wordings that lead into a ruling only by corrections for some of its meanings, and those
// meanings' answers.
pub fn Lookup.narrowed(self, outcome: Outcome) -> Map<Text, List<Answer>> {
  proved require @outcomes.has(outcome)
  claim are_among(result, outcome.answers())

  var found = Map<Text, List<Answer>>()
  :ruled(ruling) = outcome else return found
  decision = ruling.latest
  if not decision.is_by_meaning() { return found }
  entering =
    @mentioning(ruling.wordings + @other_spellings(outcome)).filter(it => not @is_end(it.replaced))
  for answer in decision.answers {
    invariant are_among(found, decision.answers)

    fitting = entering.filter(it => decision.answers_for(it).all(meant => meant == answer))
    for wording in @walk_back(fitting.map(it => Text(it.replaced))) {
      invariant are_among(found, decision.answers)

      found.get_or_insert(wording, []).push(answer)
    }
  }

  found.retain((_, answers) => answers.size < decision.answers.size)
  found
}

// Those of a ruling's choices that depend on the meaning. Nobody had called the others wrong.
pub fn Lookup.depending(self, outcome: Outcome) -> List<Text> {
  proved require @outcomes.has(outcome)
  claim every wording: Text {
    result.has(wording)
      == (outcome is :ruled(ruling) and @chapter.depends_on_meaning(ruling, wording))
  }

  :ruled(ruling) = outcome else return []
  if not ruling.latest.is_by_meaning() { return [] }
  spellings = ruling.wordings + @other_spellings(outcome)
  (covered, listed) = (Set.of(spellings), @mentioning(spellings))
  prove every it in @chapter.corrections {
    covered.has(it.replaced) == ruling.covers(it.replaced, @chapter.rulings)
  }

  beneath = listed.filter(it => covered.has(it.replaced) and it.arrival_id() <= ruling.latest.id)
  prove every it: Correction {
    beneath.has(it)
      == (@chapter.corrections.has(it)
        and it.arrival_id() <= ruling.latest.id
        and ruling.covers(it.replaced, @chapter.rulings))
  }

  prove every wording: Text {
    (any it in beneath {
      are_alike(it.replaced, wording) and ruling.has_none_nearer(it.replaced, wording)
    }) == ruling.saw_replaced(wording, @chapter.corrections, @chapter.rulings)
  }

  chosen = ruling.latest.answers.map(it => it.wording)
  prove every wording: Text { chosen.has(wording) == ruling.latest.chooses(wording) }
  found = chosen.filter(wording => is_replaced_in(beneath, wording, ruling))
  prove every wording in found {
    chosen.has(wording) and ruling.saw_replaced(wording, @chapter.corrections, @chapter.rulings)
  }

  found
}

fn is_replaced_in(corrections: [Correction], wording: Str, ruling: Ruling) -> Bool {
  claim result == any it in corrections {
    are_alike(it.replaced, wording) and ruling.has_none_nearer(it.replaced, wording)
  }

  corrections.any(
    it => is_spelling_of(it.replaced, wording) and ruling.may_mean(it.replaced, wording)
  )
}

pub fn Lookup.mentioning(self, wordings: [Text]) -> List<Correction> {
  claim result
    == @chapter.corrections.filter(it => wordings.has(it.replaced) or wordings.has(it.replacement))

  corrections = @chapter.corrections
  positions = union_of(wordings, wording => @mentions.get(wording) else []).keys().sorted()
  prove every i in 1..positions.size { positions[i - 1] < positions[i] }
  prove every position in positions { 0 <= position < corrections.size }
  prove every at, it in corrections {
    positions.has(at) == (wordings.has(it.replaced) or wordings.has(it.replacement))
  }

  proof picking_is_filtering(
    corrections,
    positions,
    it => wordings.has(it.replaced) or wordings.has(it.replacement),
  )
  positions.map(position => corrections[position])
}

// The entry that's about this wording, or else the first that it leads to, or else one that lists
// it.
pub fn find(chapter: Chapter, wording: Str) -> Entry? {
  claim if result is some(entry) {
    entry.is_from(chapter)
      and entry.answers_fairly(chapter)
      and chapter.outcomes().has(entry.outcome)
  }

  claim if has_own_ruling(wording, chapter.rulings) {
    result is some(entry)
      and entry.outcome is :ruled(ruling)
      and chapter.rulings.has(ruling)
      and ruling.wordings.has(wording)
  }

  lookup = Lookup(chapter)
  proof disputed_wording(chapter, lookup.outcomes, wording)
  prove every outcome in lookup.outcomes {
    if has_own_ruling(wording, chapter.rulings) and outcome.wordings().has(wording) {
      outcome is :ruled(_)
    }
  }

  lookup.entry_for(try (lookup.outcome_about(wording) else lookup.outcome_listing(wording)))
}

fn Lookup.outcome_about(self, wording: Str) -> Outcome? {
  claim if result is some(outcome) { @outcomes.has(outcome) }
  claim if any outcome in @outcomes { outcome.wordings().has(wording) } {
    result is some(found) and found.wordings().has(wording)
  }

  @outcomes.first_where(outcome => outcome.wordings().has(wording))
    else @outcomes.first_where(outcome => @other_spellings(outcome).has(wording))
    else @outcomes.first_where(outcome => @leading_to(outcome).has(wording))
}

// For a wording that the book only has in another spelling, or that was only proposed in a dispute.
// Whatever a correction replaced has an entry, which lists that correction.
fn Lookup.outcome_listing(self, wording: Str) -> Outcome? {
  claim if result is some(outcome) { @outcomes.has(outcome) }

  typed = spelling.tidy(wording)
  logged = spellings_among(@mentions.keys(), typed)
  nearest = try logged.min_by(it => (it != wording, spelling.distance(it, typed)))
  @outcome_about(nearest) else @outcome_about((try @mentioning([nearest]).first()).replaced)
}

pub fn Entry.ruling(self) -> Ruling? {
  if @outcome is :ruled(ruling) { ruling } else { none }
}

// Those of an entry's other spellings that a translator mustn't use. A spelling of a chosen
// wording counts as that wording, so that no challenge can stop it from beginning a sentence. It's
// wrong only if it was corrected to the chosen spelling, or was proposed in its place.
pub fn misspellings(outcome: Outcome, others: [Text], corrections: [Correction]) -> List<Text> {
  claim every wording in result { others.has(wording) }
  claim every wording in others {
    if outcome is :ruled(ruling) {
      if any it in ruling.wordings {
        not ruling.latest.chooses(it)
          and are_alike(it, wording)
          and ruling.has_none_nearer(wording, it)
      } {
        result.has(wording)
      }
    } else {
      result.has(wording)
    }
  }

  :ruled(ruling) = outcome else return others
  if others.is_empty() { return [] }
  covered = Set.of(ruling.wordings + others)
  var turned_down = Set<Text>()
  for it in corrections.filter(it => covered.has(it.replaced)) {
    key = key_of(it.replacement)
    chosen = ruling.latest.answers.filter(answer => key_of(answer.wording) == key)
    if ruling.latest.chooses(it.replacement) {
      if is_spelling_of(it.replaced, it.replacement) { turned_down.add(it.replaced) }
    } else if not chosen.any(answer => spelling.is_capitalized(it.replacement, answer.wording)) {
      turned_down.add(it.replacement)
    }
  }

  ruled_out = Spellings(Set.of(ruling.wordings.filter(it => not ruling.latest.chooses(it))))
  others.filter(
    it => turned_down.has(it) or ruled_out.of(it).any(wording => ruling.may_mean(it, wording))
  )
}

// The corrections that send a wording which leads here to somewhere else as well.
pub fn Entry.forks(self) -> List<Correction> {
  (leading_in, own) = (Set.of(@leading_in), Set.of(@outcome.wordings() + @other_spellings))
  @corrections.filter(it => {
    leading_in.has(it.replaced)
      and not leading_in.has(it.replacement)
      and not own.has(it.replacement)
  })
}

// The corrections that the entry doesn't list, and that changing the ruling to a proposal could
// overrule, so that a lead has to see them first. One that only puts the proposal in is overruled
// if its source term becomes a meaning with another choice.
pub fn Entry.objections(self, chapter: Chapter) -> List<Correction> {
  proved require @is_from(chapter)
  claim every it in result { chapter.corrections.has(it) }
  claim every it in chapter.corrections {
    every choice in chapter.choices(@outcome) {
      if may_be_overruled(it, choice, chapter.rulings) { @corrections.has(it) or result.has(it) }
    }
  }

  own = Set.of(@outcome.wordings())
  proposals = Spellings(Set.of(chapter.choices(@outcome).filter(it => not own.has(it))))
  listed = Set.of(@outcome.wordings() + @other_spellings + @leading_in)
  chapter.corrections.filter(
    it => (proposals.covers(it.replaced)
        or (it.source_term != "" and proposals.covers(it.replacement)))
      and not listed.has(it.replaced)
      and not listed.has(it.replacement)
  )
}

fn mentions_in(chapter: Chapter) -> Mentions {
  claim are_mentions_in(result, chapter.corrections, chapter.corrections.size)
  claim every wording: Text { result.has(wording) == chapter.has_logged(wording) }

  var mentions: Mentions = Map()
  for position, correction in chapter.corrections {
    invariant are_mentions_in(mentions, chapter.corrections, position)
    invariant every wording: Text {
      mentions.has(wording) == any it in chapter.corrections[..position] {
        it.replaced == wording or it.replacement == wording
      }
    }

    mentions.get_or_insert(correction.replaced, []).push(position)
    mentions.get_or_insert(correction.replacement, []).push(position)
  }

  mentions
}

// ## What's proved

pub spec fn are_among(narrowed: Map<Text, List<Answer>>, all: [Answer]) -> Bool {
  every _, answers in narrowed {
    answers.size > 0 and every answer in answers { all.has(answer) }
  }
}

pub spec fn Entry.is_about(self, wording: Text) -> Bool {
  @outcome.wordings().has(wording) or @other_spellings.has(wording) or @leading_in.has(wording)
}

// An entry lists each of its chapter's corrections that's about its wordings, in any spelling that
// it covers, once and in order.
pub spec fn Entry.is_from(self, chapter: Chapter) -> Bool {
  @scope == chapter.scope
    and @corrections
      == chapter.corrections.filter(it => @is_about(it.replaced) or @is_about(it.replacement))
    and (every wording: Text {
      if chapter.has_logged(wording) and chapter.covers(@outcome, wording) { @is_about(wording) }
    })
    and if @outcome is :ruled(ruling) {
      chapter.rulings.has(ruling)
        and @challenge_count
          == @corrections.count(it => ruling.is_open_challenge(it, chapter.rulings))
    }
}

pub spec fn Entry.answers_fairly(self, chapter: Chapter) -> Bool {
  are_among(@narrowed, @outcome.answers())
    and every answer in @outcome.answers() { chapter.may_recommend(answer) }
}

pub proof fn challenges_are_listed_and_counted(chapter: Chapter, entry: Entry, ruling: Ruling) {
  require entry.is_from(chapter), entry.outcome == :ruled(ruling)
  claim every it in chapter.corrections {
    if ruling.is_challenge(it, chapter.rulings) { entry.corrections.has(it) }
  }

  claim entry.challenge_count
    == chapter.corrections.count(it => ruling.is_open_challenge(it, chapter.rulings))
}
