// The book has one entry for each outcome, like a headword in a dictionary.
import graph
import ./chapter { Chapter, Outcome }
import ./correction { Correction, Scope }
import ./ruling { Ruling, Stance }

pub data Entry {
  scope: Scope,
  outcome: Outcome,
  leading_in: List<Text>,         // the other wordings whose corrections lead here, nearest first
  corrections: List<Correction>,  // all that take out or put in any of its wordings, oldest first
}

// The positions of the corrections that take out or put in each wording.
type Mentions = Map<Text, List<Int>>

pub fn all(chapter: Chapter) -> List<Entry> {
  claim result.map(entry => entry.outcome) == chapter.outcomes()

  outcomes = chapter.outcomes()
  ends = Set.of(outcomes.flat_map(outcome => outcome.wordings()))
  mentions = mentions_in(chapter)
  outcomes.map(outcome => gather(chapter, outcome, ends, mentions))
}

// The entry that's about this wording, or else the first that it leads to.
pub fn find(chapter: Chapter, wording: Str) -> Entry? {
  entries = all(chapter)
  entries.first_where(entry => entry.outcome.wordings().has(wording))
    else entries.first_where(entry => entry.leading_in.has(wording))
}

// The wording to look this entry up by. Ruling on a circle doesn't change it.
pub fn Entry.headword(self) -> Text {
  @outcome.wordings().first() else panic("every outcome has a wording")
}

pub fn Entry.ruling(self) -> Ruling? {
  if @outcome is :ruled(ruling) { ruling } else { none }
}

pub fn Entry.count_of(self, stance: Stance) -> Int {
  :ruled(ruling) = @outcome else return 0
  @corrections.count(correction => ruling.stance_of(correction) == stance)
}

// The corrections that send a wording which leads here to somewhere else as well.
pub fn Entry.forks(self) -> List<Correction> {
  (leading_in, own) = (Set.of(@leading_in), Set.of(@outcome.wordings()))
  @corrections.filter(it => {
    leading_in.has(it.replaced)
      and not leading_in.has(it.replacement)
      and not own.has(it.replacement)
  })
}

fn mentions_in(chapter: Chapter) -> Mentions {
  var mentions: Mentions = Map()
  for position, correction in chapter.corrections {
    mentions.get_or_insert(correction.replaced, []).push(position)
    mentions.get_or_insert(correction.replacement, []).push(position)
  }

  mentions
}

// Walks back from an outcome. It stops short of `ends`, since those have entries of their own.
fn gather(chapter: Chapter, outcome: Outcome, ends: Set<Text>, mentions: Mentions) -> Entry {
  wordings = graph
    .reachable(outcome.wordings(), wording => {
      (mentions.get(wording) else []).filter_map(position => {
        step = chapter.corrections[position]
        if step.replacement == wording and not ends.has(step.replaced) {
          some(Text(step.replaced))
        } else {
          none
        }
      })
    })
    .keys()

  positions = Set.of(wordings.flat_map(wording => mentions.get(wording) else [])).keys()
  Entry {
    scope: chapter.scope,
    outcome,
    leading_in: wordings.filter(wording => not ends.has(wording)),
    corrections: positions.sorted().map(position => chapter.corrections[position]),
  }
}
