// An entry as the page lists it.
import ../share/answer { Answer }
import ./account
import ./model/correction { Correction, Scope }
import ./model/entry { Entry, are_among, misspellings }
import ./state { State }

// A ruling is `challenged` while it has challenges that no lead has answered. It still stands.
pub type Status = unsettled | challenged | ruled | agreed

// All the corrections from one wording to another.
pub data Arrow { replaced: Text, replacement: Text, reviewers: List<Text> = [], times: Int = 0 }

// A wording that leads into a ruling for only some of its meanings, and their answers.
pub data Narrowed { key wording: Text, answers: List<Answer> }

pub data Summary {
  key id: Text,
  scope: Scope,
  client: Text,
  language: Text,
  status: Status,
  headword: Text,
  answers: List<Answer>,
  wordings: List<Text>,
  misspellings: List<Text>,
  leading_in: List<Text>,
  narrowed: List<Narrowed>,  // among `leading_in`
  source_terms: List<Text>,
  within: List<Arrow>,   // among `wordings`
  leaving: List<Arrow>,  // from one of `wordings`, or a ruling's other spellings, to any other
  forks: List<Arrow>,    // from one of `leading_in` to another entry
  correction_count: Int,
  challenge_count: Int,
  updated_at: Moment,
}

pub fn status_of(entry: Entry) -> Status {
  match entry.outcome {
    :agreed(_) => :agreed
    :unsettled(_) => :unsettled
    :ruled(_) => if entry.challenge_count > 0 { :challenged } else { :ruled }
  }
}

pub fn last_activity(entry: Entry) -> Moment {
  logged_at = entry.corrections.map(it => it.at).max() else Moment.epoch()
  max(logged_at, entry.ruling()?.latest.at else logged_at)
}

pub fn Summary.new(db: State, entry: Entry) -> Summary {
  claim result.answers == entry.outcome.answers()
  claim (result.status is :unsettled) == result.answers.is_empty()
  claim if entry.outcome is :ruled(ruling) { result.answers == ruling.latest.answers }
  claim result.scope == entry.scope and result.wordings == entry.outcome.wordings()
  claim if are_among(entry.narrowed, entry.outcome.answers()) { result.only_narrows() }
  claim result.challenge_count == entry.challenge_count
  claim (result.status is :challenged) == (result.challenge_count > 0)

  (scope, wordings) = (entry.scope, entry.outcome.wordings())
  headword = entry.outcome.headword()

  // Any number of circles can cover one spelling, so only a ruling's summary has its spellings.
  spellings: List<Text> = if entry.outcome is :ruled(_) { entry.other_spellings } else { [] }
  (own, others) = (Set.of(wordings), Set.of(spellings))
  outgoing =
    arrows(db, entry.corrections.filter(it => own.has(it.replaced) or others.has(it.replaced)))
  Summary {
    id: "{scope.client_id} {scope.language_id} {headword}",
    scope,
    client: db.label_name(scope.client_id),
    language: db.label_name(scope.language_id),
    status: status_of(entry),
    headword,
    answers: entry.outcome.answers(),
    wordings,
    misspellings: misspellings(entry.outcome, spellings, entry.corrections),
    leading_in: entry.leading_in,
    narrowed: entry.narrowed.map((wording, answers) => Narrowed { wording, answers }),
    source_terms: Set.of(entry.corrections.map(it => Text(it.source_term.trim())))
      .keys()
      .filter(term => term != ""),
    within: outgoing.filter(arrow => own.has(arrow.replaced) and own.has(arrow.replacement)),
    leaving: outgoing.filter(arrow => not own.has(arrow.replacement)),
    forks: arrows(db, entry.forks()),
    correction_count: entry.corrections.size,
    challenge_count: entry.challenge_count,
    updated_at: last_activity(entry),
  }
}

fn arrows(db: State, corrections: [Correction]) -> List<Arrow> {
  var found = Map<(Text, Text), Arrow>()
  for correction in corrections {
    Correction { replaced, replacement, author, .. } = correction
    edit arrow = found.get_or_insert((replaced, replacement), Arrow { replaced, replacement })
    arrow.times += 1
    reviewer = account.author_name(db, author)
    if not arrow.reviewers.has(reviewer) { arrow.reviewers.push(reviewer) }
  }

  found.values()
}

// A wording that leads in is given no answer that the entry doesn't have.
pub spec fn Summary.only_narrows(self) -> Bool {
  every it in @narrowed {
    every answer in it.answers { @answers.has(answer) }
  }
}
