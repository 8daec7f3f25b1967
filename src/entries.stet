// One entry in full: its answer, the decisions behind that, and every correction.
import server/backend { User }
import ../share/answer { Answer, are_same }
import ./access
import ./account
import ./model/chapter { Chapter }
import ./model/correction { Correction, Scope, SourceTerm, Wording }
import ./model/entry { Entry }
import ./model/ruling { Reading, RuledWordings, Ruling, Stance }
import ./rulings { Dispute }
import ./state { State }
import ./summary { Summary }

pub data ShownMove { id: Text, origin: Text, mover: Text, at: Moment }

pub data ShownCorrection {
  key id: Text,
  scope: Scope,
  replaced: Wording,
  replacement: Wording,
  source_term: SourceTerm,
  reason: Text,
  reviewer: Text,
  at: Moment,
  last_move: ShownMove?,
  stance: Stance?,                           // toward the entry's ruling, if it has one
  challenged_elsewhere: List<List<Answer>>,  // the answers of other rulings that it challenges
  may_withdraw: Bool,                        // or move
}

pub type Verb = ruled | upheld | changed

pub data ShownDecision {
  key id: Text,
  verb: Verb,
  answers: List<Answer>,
  reason: Text,
  lead: Text,
  at: Moment,
}

// The corrections and the decisions are oldest first.
pub data Detail {
  summary: Summary,
  corrections: List<ShownCorrection>,
  objections: List<ShownCorrection>,  // to the wordings that its ruling could be changed to
  decisions: List<ShownDecision>,
  dispute: Dispute,
  choices: List<Text>,         // what this person may rule for, if anything
  open_to_ruling: List<Text>,  // the replaced wordings that they may rule on without a circle
}

// Gives none if no correction has the wording, as when its last has been withdrawn.
export query one(user: User, db: State, scope: Scope, wording: Text) -> Detail? {
  // A ruled wording's page is its ruling's, with every challenge listed and counted.
  claim if succeeds and db.is_valid() {
    every ruling in db.chapter(scope).rulings {
      if ruling.wordings.has(wording) {
        result is some(detail) and detail.shows(ruling, db.chapter(scope))
      }
    }
  }

  claim if succeeds and result is some(detail) {
    detail.summary.only_narrows()
      and every answer in detail.summary.answers { db.chapter(scope).may_recommend(answer) }
  }

  // A challenge is marked on any other page that lists it, too.
  claim if succeeds and result is some(detail) { detail.marks_challenges(db.chapter(scope)) }

  chapter = access.chapter(db, scope)
  Detail(db, user, chapter, try entry.find(chapter, wording))
}

// What a lead is shown before they rule without a circle. The choices are the dispute's wordings.
pub data Opening {
  client: Text,
  language: Text,
  dispute: Dispute,
  corrections: List<ShownCorrection>,
}

// Gives none unless the wording has been replaced, and no circle or ruling covers it.
export query opening(user: User, db: State, scope: Scope, wording: Text) -> Opening? {
  access.permit(user.role, :rule)
  chapter = access.chapter(db, scope)
  dispute = try rulings.without_circle(chapter, wording)
  ruled = RuledWordings(chapter.rulings)
  corrections = rulings.bearing_on(chapter, dispute.wordings)
    .map(it => shown_correction(db, user, ruled.reading(it), none))
  Opening {
    client: db.label_name(scope.client_id),
    language: db.label_name(scope.language_id),
    dispute,
    corrections,
  }
}

fn Detail.new(db: State, user: User, chapter: Chapter, found: Entry) -> Detail {
  proved require found.is_from(chapter)
  claim result.summary.answers == found.outcome.answers()
  claim if found.answers_fairly(chapter) { result.summary.only_narrows() }
  claim result.marks_challenges(chapter)
  claim if found.outcome is :ruled(standing) { result.shows(standing, chapter) }

  proof if found.outcome is :ruled(standing) {
    entry.challenges_are_listed_and_counted(chapter, found, standing)
  }

  ruled = RuledWordings(chapter.rulings)
  (own, objections) = (found.ruling(), found.objections(chapter))
  may_rule = access.may(user.role, :rule)
  Detail {
    summary: Summary(db, found),
    corrections: found.corrections.map(it => shown_correction(db, user, ruled.reading(it), own)),
    objections: objections.map(it => shown_correction(db, user, ruled.reading(it), own)),
    decisions: own.map(ruling => shown_decisions(db, ruling)) else [],
    dispute: Dispute(chapter, found),
    choices: if may_rule { chapter.choices(found.outcome) } else { [] },
    open_to_ruling: if may_rule { open_to_ruling(chapter, found, objections) } else { [] },
  }
}

fn open_to_ruling(chapter: Chapter, found: Entry, objections: [Correction]) -> List<Text> {
  disputed = chapter.disputed()
  replaced =
    found.corrections.map(it => Text(it.replaced)) + objections.map(it => Text(it.replaced))
  Set.of(replaced).keys().filter(it => not disputed.covers(it))
}

fn shown_correction(db: State, user: User, reading: Reading, own: Ruling?) -> ShownCorrection {
  proved require if own is some(ruling) { reading.rulings.has(ruling) }
  claim result.marks_challenges(reading.correction, reading.rulings)

  logged = reading.correction
  challenged = reading.rulings.filter(
    it => it.stance_of(reading) is :challenge | :answered_challenge and own != it
  )
  prove every ruling in reading.rulings {
    if ruling.is_challenge(logged, reading.rulings) and own != ruling { challenged.has(ruling) }
  }

  ShownCorrection {
    id: logged.id,
    scope: logged.scope,
    replaced: logged.replaced,
    replacement: logged.replacement,
    source_term: logged.source_term,
    reason: logged.reason,
    reviewer: account.author_name(db, logged.author),
    at: logged.at,
    last_move: logged.last_move.map(move => ShownMove {
      id: move.id,
      origin: db.place_name(move.origin),
      mover: account.name_of(db, move.mover_id),
      at: move.at,
    }),
    stance: own.map(ruling => ruling.stance_of(reading)),
    challenged_elsewhere: challenged.map(it => it.latest.answers),
    may_withdraw: access.removal_refusal(user.id, user.role, reading, :withdraw) is none,
  }
}

fn shown_decisions(db: State, ruling: Ruling) -> List<ShownDecision> {
  var shown = List<ShownDecision>()
  for decision in ruling.earlier + [ruling.latest] {
    verb: Verb = match shown.last() {
      none => :ruled
      some(previous) => if are_same(previous.answers, decision.answers) {
        :upheld
      } else {
        :changed
      }
    }

    lead = account.name_of(db, decision.lead_id)
    shown.push(ShownDecision {
      id: decision.id,
      verb,
      answers: decision.answers,
      reason: decision.reason,
      lead,
      at: decision.at,
    })
  }

  shown
}

spec fn Detail.shows(self, ruling: Ruling, chapter: Chapter) -> Bool {
  (logged, rulings) = (chapter.corrections, chapter.rulings)
  @summary.answers == ruling.latest.answers
    and @summary.challenge_count == logged.count(it => ruling.is_open_challenge(it, rulings))
    and every it in logged {
      if ruling.is_challenge(it, rulings) {
        stance: Stance = if ruling.is_open_challenge(it, rulings) {
          :challenge
        } else {
          :answered_challenge
        }

        any shown in @corrections { shown.id == it.id and shown.stance == stance }
      }
    }
}

spec fn Detail.marks_challenges(self, chapter: Chapter) -> Bool {
  every shown in @corrections + @objections {
    any it in chapter.corrections { shown.marks_challenges(it, chapter.rulings) }
  }
}

spec fn ShownCorrection.marks_challenges(self, logged: Correction, rulings: [Ruling]) -> Bool {
  @id == logged.id and every ruling in rulings {
    if ruling.is_challenge(logged, rulings) {
      @stance is some(:challenge | :answered_challenge)
        or @challenged_elsewhere.has(ruling.latest.answers)
    }
  }
}
