// The book has one entry for each outcome, like a headword in a dictionary.
part proofs/entry

import graph
import ./chapter { Chapter, Outcome }
import ./correction { Correction, Scope }
import ./ruling { Ruling, Stance }
import ./sets { union_of }

pub data Entry {
  scope: Scope,
  outcome: Outcome,
  leading_in: List<Text>,         // the other wordings whose corrections lead here, nearest first
  corrections: List<Correction>,  // all that take out or put in any of its wordings, oldest first
}

// The positions of the corrections that take out or put in each wording.
type Mentions = Map<Text, List<Int>>

// Builds a chapter's entries one at a time. A correction is in every entry that its wordings lead
// to, so all the entries together can be far larger than the chapter.
pub type Lookup {
  pub readonly chapter: read Chapter,
  pub readonly outcomes: List<Outcome>,
  ends: Set<Text>,
  mentions: Mentions,
}
  claim @outcomes == @chapter.outcomes()
  claim are_mentions_in(@mentions, @chapter.corrections, @chapter.corrections.size)
  claim every wording: Text {
    @ends.has(wording) == any outcome in @outcomes { outcome.wordings().has(wording) }
  }

pub fn Lookup.new(chapter: Chapter) -> Lookup {
  claim result.chapter == chapter

  outcomes = chapter.outcomes()
  ends = union_of(outcomes, outcome => outcome.wordings())
  Lookup { chapter, outcomes, ends, mentions: mentions_in(chapter) }
}

pub fn Lookup.entry_for(self, outcome: Outcome) -> Entry {
  claim result.outcome == outcome and result.is_from(@chapter)
  claim if @outcomes.has(outcome) { result.answers_fairly(@chapter) }

  leading_in = @leading_to(outcome)
  corrections = @mentioning(outcome.wordings() + leading_in)
  Entry { scope: @chapter.scope, outcome, leading_in, corrections }
}

// Walks back from an outcome. It stops short of `ends`, since those have entries of their own.
pub fn Lookup.leading_to(self, outcome: Outcome) -> List<Text> {
  claim every other in @outcomes {
    every wording in other.wordings() { not result.has(wording) }
  }

  graph
    .reachable(outcome.wordings(), wording => {
      (@mentions.get(wording) else []).filter_map(position => {
        step = @chapter.corrections[position]
        if step.replacement == wording and not @ends.has(step.replaced) {
          some(Text(step.replaced))
        } else {
          none
        }
      })
    })
    .keys()
    .filter(wording => not @ends.has(wording))
}

pub fn Lookup.mentioning(self, wordings: [Text]) -> List<Correction> {
  claim result
    == @chapter.corrections.filter(it => wordings.has(it.replaced) or wordings.has(it.replacement))

  corrections = @chapter.corrections
  positions = union_of(wordings, wording => @mentions.get(wording) else []).keys().sorted()
  prove every i in 1..positions.size { positions[i - 1] < positions[i] }
  prove every position in positions { 0 <= position < corrections.size }
  prove every at, it in corrections {
    positions.has(at) == (wordings.has(it.replaced) or wordings.has(it.replacement))
  }

  proof picking_is_filtering(
    corrections,
    positions,
    it => wordings.has(it.replaced) or wordings.has(it.replacement),
  )
  positions.map(position => corrections[position])
}

// The entry that's about this wording, or else the first that it leads to.
pub fn find(chapter: Chapter, wording: Str) -> Entry? {
  claim if result is some(entry) {
    entry.is_from(chapter)
      and entry.answers_fairly(chapter)
      and chapter.outcomes().has(entry.outcome)
  }

  claim if chapter.is_ruled(wording) {
    result is some(entry)
      and entry.outcome is :ruled(ruling)
      and chapter.rulings.has(ruling)
      and ruling.wordings.has(wording)
  }

  lookup = Lookup(chapter)
  found = lookup.outcomes.first_where(outcome => outcome.wordings().has(wording))
    else lookup.outcomes.first_where(outcome => lookup.leading_to(outcome).has(wording))
  lookup.entry_for(try found)
}

pub fn Entry.ruling(self) -> Ruling? {
  if @outcome is :ruled(ruling) { ruling } else { none }
}

pub fn Entry.count_of(self, stance: Stance) -> Int {
  :ruled(ruling) = @outcome else return 0
  @corrections.count(correction => ruling.stance_of(correction) == stance)
}

// The corrections that send a wording which leads here to somewhere else as well.
pub fn Entry.forks(self) -> List<Correction> {
  (leading_in, own) = (Set.of(@leading_in), Set.of(@outcome.wordings()))
  @corrections.filter(it => {
    leading_in.has(it.replaced)
      and not leading_in.has(it.replacement)
      and not own.has(it.replacement)
  })
}

// The corrections of a proposal that the entry doesn't list. Changing the ruling to that proposal
// would overrule them, so a lead has to see them first.
pub fn Entry.objections(self, chapter: Chapter) -> List<Correction> {
  proved require @is_from(chapter)
  claim every it in result { chapter.corrections.has(it) }
  claim every it in chapter.corrections {
    if chapter.choices(@outcome).has(it.replaced) { @corrections.has(it) or result.has(it) }
  }

  (choices, listed) = (Set.of(chapter.choices(@outcome)), Set.of(@outcome.wordings() + @leading_in))
  chapter.corrections.filter(
    it => choices.has(it.replaced)
      and not listed.has(it.replaced)
      and not listed.has(it.replacement)
  )
}

fn mentions_in(chapter: Chapter) -> Mentions {
  claim are_mentions_in(result, chapter.corrections, chapter.corrections.size)

  var mentions: Mentions = Map()
  for position, correction in chapter.corrections {
    invariant are_mentions_in(mentions, chapter.corrections, position)

    mentions.get_or_insert(correction.replaced, []).push(position)
    mentions.get_or_insert(correction.replacement, []).push(position)
  }

  mentions
}

// ## What's proved

pub spec fn Entry.is_about(self, wording: Text) -> Bool {
  @outcome.wordings().has(wording) or @leading_in.has(wording)
}

// An entry lists each of its chapter's corrections that's about its wordings, once and in order.
pub spec fn Entry.is_from(self, chapter: Chapter) -> Bool {
  @scope == chapter.scope
    and @corrections
      == chapter.corrections.filter(it => @is_about(it.replaced) or @is_about(it.replacement))
}

pub spec fn Entry.answers_fairly(self, chapter: Chapter) -> Bool {
  if @outcome.recommended() is some(wording) { chapter.may_recommend(wording) }
}

pub proof fn challenges_are_listed_and_counted(chapter: Chapter, entry: Entry, ruling: Ruling) {
  require entry.is_from(chapter), entry.outcome == :ruled(ruling)
  claim every it in chapter.corrections {
    if ruling.is_challenge(it) { entry.corrections.has(it) }
  }

  claim entry.count_of(:challenge) == chapter.corrections.count(it => ruling.is_open_challenge(it))
}
