// A lead's decisions: ruling on a circle or a replaced wording, and upholding or changing a ruling.
import calls { Seen }
import server/backend { Tx, User }
import ../share/answer { Answer, max_meanings }
import ../share/spelling
import ./access
import ./model/chapter { Chapter, what_is_shown_is_a_circle }
import ./model/correction { Correction, Reason, Scope }
import ./model/entry { Entry }
import ./model/ruling {
  Decision, Ruling, add_choices, has_own_ruling, may_be_overruled, stands_for,
}
import ./model/spellings { Spellings, are_alike, has_alike }
import ./state { State }

// All that a lead's decision depends on. The page passes it back, to show what they had seen.
// A correction that's moved away and back may be spelled differently, so each goes by its arrival.
pub data Dispute { scope: Scope, wordings: List<Text>, arrival_ids: List<Text>, decision_id: Text? }

pub fn Dispute.new(chapter: Chapter, entry: Entry) -> Dispute {
  proved require entry.is_from(chapter)
  claim result.is_of(entry, chapter)
  claim result.shows_all_for(chapter.choices(entry.outcome), chapter)

  Dispute {
    scope: entry.scope,
    wordings: entry.outcome.wordings(),
    arrival_ids: ids_in_view(chapter, entry),
    decision_id: entry.ruling()?.latest.id,
  }
}

fn ids_in_view(chapter: Chapter, entry: Entry) -> List<Text> {
  proved require entry.is_from(chapter)
  claim every id in result {
    any it in chapter.corrections { it.arrival_id() == id }
  }

  claim every it in chapter.corrections {
    if entry.is_about(it.replaced)
        or entry.is_about(it.replacement)
        or any choice in chapter.choices(entry.outcome) {
          may_be_overruled(it, choice, chapter.rulings)
        } {
      result.has(it.arrival_id())
    }
  }

  (entry.corrections + entry.objections(chapter)).map(it => Text(it.arrival_id()))
}

// The dispute over a replaced wording that no circle or ruling covers. Its wordings are the
// choices, since the ruling may come to have any of them.
pub fn without_circle(chapter: Chapter, wording: Text) -> Dispute? {
  claim if result is some(dispute) {
    dispute.scope == chapter.scope
      and dispute.decision_id is none
      and chapter.are_open_choices(dispute.wordings)
      and dispute.wordings[0] == wording
      and dispute.is_current_in(chapter)
      and dispute.shows_all_for(dispute.wordings, chapter)
  }

  wordings = chapter.choices_without_circle(wording)
  if wordings.is_empty() { return none }
  arrival_ids = bearing_on(chapter, wordings).map(it => Text(it.arrival_id()))
  Dispute { scope: chapter.scope, wordings, arrival_ids, decision_id: none }
}

// The corrections that take out or put in any spelling of these wordings.
pub fn bearing_on(chapter: Chapter, wordings: [Text]) -> List<Correction> {
  claim result == chapter.corrections.filter(
    it => has_alike(wordings, it.replaced) or has_alike(wordings, it.replacement)
  )

  spellings = Spellings(Set.of(wordings))
  prove every wording: Text {
    (any other in spellings.wordings { are_alike(other, wording) }) == has_alike(wordings, wording)
  }

  chapter.corrections.filter(
    it => spellings.covers(it.replaced) or spellings.covers(it.replacement)
  )
}

const has_changed = "This dispute has changed since you saw it. Have another look before you rule."

export mutation decide(
  _: User,
  edit db: State,
  edit tx: Tx,
  seen: Seen<Dispute>,
  answers: List<Answer>,
  reason: Reason,
) {
  claim if (old db).is_valid() { db.is_valid() }

  // A lead never rules on a dispute that has changed since they saw it.
  spec dispute = seen.value
  claim if succeeds { dispute.is_current_in((old db).chapter(dispute.scope)) }

  // Nor do they overrule a correction that they weren't shown, in any spelling, even by taking up a
  // proposal.
  spec before = (old db).chapter(dispute.scope)
  claim if succeeds {
    every it in before.corrections {
      if dispute.covers(it.replaced, before)
          or any answer in answers { may_be_overruled(it, answer.wording, before.rulings) } {
        dispute.arrival_ids.has(it.arrival_id())
      }
    }
  }

  // What's saved is their choice for that dispute, and no other ruling changes.
  claim if succeeds and (old db).is_valid() {
    any id: Text {
      db.rulings.differs_only_at((old db).rulings, id)
        and db.rulings.row(id) is some(saved)
        and saved.latest.answers == answers.map(it => it.tidied())
        and dispute.is_settled_by(saved, before)
    }
  }

  // Each choice is one of the dispute's wordings, or else a ruling takes up one that's in no
  // other dispute.
  claim if succeeds {
    every answer in answers {
      if not dispute.wordings.has(answer.wording) {
        not has_own_ruling(answer.wording, before.rulings) and any ruling in before.rulings {
          dispute.decision_id == ruling.latest.id and before.may_take_up(ruling, answer.wording)
        }
      }
    }
  }

  access.permit(tx.role, :rule)
  chapter = access.chapter(db, seen.value.scope)
  prove chapter == before
  question = Question(chapter, seen)
  checked = checked_answers(answers, question.choices)
  decision = Decision { id: tx.new_id(), answers: checked, reason, lead_id: tx.user_id, at: tx.now }
  prove every answer in decision.answers { question.choices.has(answer.wording) }
  prove question.choices.size > 0
  prove every wording: Text {
    if decision.chooses(wording) { question.choices.has(wording) }
  }

  if question.standing is some(standing) {
    prove if (old db).is_valid() { db.rulings.row(standing.id) == standing }
    _ = db.rulings.update(standing.id, saved => { saved = saved.followed_by(decision) })
  } else {
    db.rulings.insert(decision.id, Ruling {
      id: decision.id,
      scope: chapter.scope,
      wordings: decision.added_to(question.wordings),
      latest: decision,
    })
  }
}

// What a lead is deciding. The ruling will have `wordings`, whichever of the choices they make.
data Question { standing: Ruling?, wordings: List<Text>, choices: List<Text> }

// Fails if the dispute has changed since they saw it.
fn Question.new(chapter: Chapter, seen: Seen<Dispute>) -> Question {
  claim if succeeds and result.choices.size > 0 { result.is_about(seen.value, chapter) }

  headword = seen.value.wordings.first() else ""
  if without_circle(chapter, headword) is some(current) {
    seen.check_unchanged(current, message: has_changed)
    question = Question { standing: none, wordings: [headword], choices: current.wordings }
    prove seen.value.shows_all_for(question.choices, chapter)
    prove question.is_about(seen.value, chapter)
    return question
  }

  found = entry.find(chapter, headword) else fail calls.not_found(has_changed)
  current = Dispute(chapter, found)
  seen.check_unchanged(current, message: has_changed)
  question = Question {
    standing: found.ruling(),
    wordings: current.wordings,
    choices: chapter.choices(found.outcome),
  }

  proof if question.choices.size > 0 { entry_is_current(chapter, found, seen.value) }
  prove seen.value.shows_all_for(question.choices, chapter)
  prove if question.choices.size > 0 { question.is_about(seen.value, chapter) }
  question
}

// A lead's answers as they'll be saved.
fn checked_answers(given: [Answer], choices: [Text]) -> List<Answer> {
  claim if succeeds { result == given.map(it => it.tidied()) }
  claim if succeeds {
    every answer in result { choices.has(answer.wording) }
  }

  claim if succeeds {
    every answer in given { choices.has(answer.wording) }
  }

  is_one_answer = given.size == 1 and given[0].meaning is none
  if not is_one_answer and not (2 <= given.size <= max_meanings) {
    fail calls.invalid("Give one answer, or name two to six meanings.")
  }

  if given.find_where(it => not choices.has(it.wording)) is some(at) {
    fail calls.invalid(
      "Choose one of the wordings that are in dispute.",
      field: "answers[{at}].wording",
    )
  }

  answers = given.map(it => it.tidied())
  if not is_one_answer { check_meanings(answers) }
  answers
}

fn check_meanings(answers: [Answer]) {
  var keys = Set<Text>()
  for at, answer in answers {
    field = "answers[{at}].meaning"
    name =
      answer.meaning else fail calls.invalid("Enter a name of up to 120 characters.", field: field)
    key = spelling.loose_key(name)
    if keys.has(key) {
      fail calls.invalid("Another meaning has that name.", field: field)
    }

    keys.add(key)
  }

  if answers.all(it => it.wording == answers[0].wording) {
    fail calls.invalid("Every meaning has the same wording, so give it as one answer.")
  }
}

// ## What's proved

// This is kept apart from `Dispute.new`, so that leaving something out there would be noticed.
spec fn Dispute.is_current_in(self, chapter: Chapter) -> Bool {
  has_same_standing = match @decision_id {
    none => chapter.are_open_choices(@wordings) or chapter.outcomes().has(:unsettled(@wordings))
    some(id) => any ruling in chapter.rulings {
      ruling.latest.id == id and ruling.wordings == @wordings
    }
  }

  has_none_logged = every it in chapter.corrections {
    if @covers(it.replaced, chapter) or @covers(it.replacement, chapter) {
      @arrival_ids.has(it.arrival_id())
    }
  }

  has_none_withdrawn = every id in @arrival_ids {
    any it in chapter.corrections { it.arrival_id() == id }
  }

  has_same_standing and has_none_logged and has_none_withdrawn
}

spec fn Dispute.covers(self, spelling: Text, chapter: Chapter) -> Bool {
  any wording in @wordings { stands_for(spelling, wording, chapter.rulings) }
}

// A ruling without a circle doesn't take in the replacements that weren't chosen.
spec fn Dispute.is_settled_by(self, ruling: Ruling, before: Chapter) -> Bool {
  ruling.scope == @scope
    and ruling.earlier.last()?.id == @decision_id
    and add_choices(ruling.wordings, @kept_wordings(before), ruling.latest)
}

spec fn Dispute.kept_wordings(self, before: Chapter) -> [Text] {
  if before.are_open_choices(@wordings) { @wordings[..1] } else { @wordings[..] }
}

// The lead has seen every correction that these choices could overrule.
spec fn Dispute.shows_all_for(self, choices: [Text], chapter: Chapter) -> Bool {
  every it in chapter.corrections {
    every choice in choices {
      if may_be_overruled(it, choice, chapter.rulings) { @arrival_ids.has(it.arrival_id()) }
    }
  }
}

spec fn Question.is_about(self, dispute: Dispute, chapter: Chapter) -> Bool {
  dispute.is_current_in(chapter)
    and dispute.shows_all_for(@choices, chapter)
    and @wordings == dispute.kept_wordings(chapter)
    and dispute.decision_id == @standing?.latest.id
    and match @standing {
      none => (every wording in dispute.wordings { not has_own_ruling(wording, chapter.rulings) })
        and every choice in @choices { dispute.wordings.has(choice) }
      some(ruling) => chapter.rulings.has(ruling)
        and ruling.wordings == @wordings
        and @wordings == dispute.wordings
        and every choice in @choices {
          @wordings.has(choice)
            or (not has_own_ruling(choice, chapter.rulings) and chapter.may_take_up(ruling, choice))
        }
    }
}

spec fn Dispute.is_of(self, entry: Entry, chapter: Chapter) -> Bool {
  @wordings == entry.outcome.wordings()
    and @decision_id == entry.ruling()?.latest.id
    and (every id in @arrival_ids {
      any it in chapter.corrections { it.arrival_id() == id }
    })
    and every it in chapter.corrections {
      if entry.is_about(it.replaced) or entry.is_about(it.replacement) {
        @arrival_ids.has(it.arrival_id())
      }
    }
}

proof fn entry_is_current(chapter: Chapter, found: Entry, dispute: Dispute) {
  require chapter.outcomes() returns _, chapter.outcomes().has(found.outcome)
  require found.is_from(chapter), found.outcome is not :agreed(_), dispute.is_of(found, chapter)
  claim dispute.is_current_in(chapter) and not chapter.are_open_choices(dispute.wordings)

  prove every wording: Text {
    if dispute.covers(wording, chapter) { chapter.covers(found.outcome, wording) }
  }

  if found.outcome is :unsettled(circle) {
    what_is_shown_is_a_circle(chapter, circle, circle[0], circle[1])
    prove chapter.is_circling(circle[0])
    prove chapter.is_held_back(circle[0])
  }
}
