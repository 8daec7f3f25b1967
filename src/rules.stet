// How the saved rows may change. state.stet holds every change to each of these.
import server/saved_state { Tx }
import ../share/answer { max_meanings }
import ../share/spelling
import ./model/chapter { Chapter }
import ./model/correction { Correction, Scope }
import ./model/ruling { Reading, Ruling }
import ./model/spellings { is_spelling_of, key_of }
import ./roles { Role }
import ./state { State }

fn is_by(tx: Tx, role: Role) -> Bool { tx.role >= role.rank() }

pub fn names_are_own(before: State, after: State, tx: Tx) -> Bool {
  is_by(tx, :lead) or after.names.all_changes(before.names, (id, _, _) => id == tx.user_id)
}

pub fn new_names_are_distinct(before: State, after: State) -> Bool {
  after.names.all_new_values(
    before.names,
    name => spelling.name_key(name),
    key => after.names.all().values().count(name => spelling.name_key(name) == key) == 1,
  )
}

pub fn labels_are_guarded(before: State, after: State, tx: Tx) -> Bool {
  after.labels.all_changes(before.labels, (_, old_label, new_label) => {
    previous = old_label else return is_by(tx, :reviewer)
    is_by(tx, :lead) and new_label?.kind == previous.kind
  })
}

pub fn new_labels_are_distinct(before: State, after: State) -> Bool {
  after.labels.all_new_values(
    before.labels,
    label => label.unique_name(),
    name => after.labels.count_by(it => it.name, name) == 1,
  )
}

pub fn corrections_are_signed(before: State, after: State, tx: Tx) -> Bool {
  after.corrections.all_changes(before.corrections, (_, old_row, new_row) => {
    logged = new_row else return true
    if old_row is some(previous) { return says_the_same(previous, logged) }
    logged.last_move is none and match logged.author {
      :member(id) => id == tx.user_id and is_by(tx, :reviewer)
      :sample(_) => is_by(tx, :lead)
    }
  })
}

// A move can change where a correction is, and how its wordings are spelled, and nothing else.
fn says_the_same(previous: Correction, moved: Correction) -> Bool {
  Correction { id, scope, replaced, replacement, source_term, reason, author, at, last_move: _ } =
    moved
  scope != previous.scope
    and (id, author, at) == (previous.id, previous.author, previous.at)
    and source_term == previous.source_term
    and reason == previous.reason
    and is_spelling_of(replaced, previous.replaced)
    and is_spelling_of(replacement, previous.replacement)
}

pub fn moves_are_signed(before: State, after: State, tx: Tx) -> Bool {
  after.corrections.all_changes(before.corrections, (_, old_row, new_row) => {
    (some(previous), some(moved)) = (old_row, new_row) else return true
    moved.last_move is some(move)
      and move.origin == previous.scope
      and move.mover_id == tx.user_id
      and move.at == tx.now
  })
}

// Otherwise it could pass for part of a disagreement that a lead had seen, and oppose them unseen.
pub fn moves_come_last(before: State, after: State) -> Bool {
  after.corrections.all_changes(before.corrections, (_, old_row, new_row) => {
    (some(_), some(moved)) = (old_row, new_row) else return true
    after.rulings_in(moved.scope).all(ruling => ruling.latest.id < moved.arrival_id())
  })
}

// This and `disagreements_are_kept` hold a move to the same limits as a withdrawal.
pub fn withdrawals_are_own(before: State, after: State, tx: Tx) -> Bool {
  after.corrections.all_old_rows(before.corrections, logged => {
    is_by(tx, :lead) or (is_by(tx, :reviewer) and logged.author == :member(tx.user_id))
  })
}

pub fn rulings_are_by_leads(before: State, after: State, tx: Tx) -> Bool {
  after.rulings.all_changes(before.rulings, (_, _, new_row) => {
    is_by(tx, :lead) and new_row?.latest.lead_id == tx.user_id
  })
}

pub fn decisions_are_kept(before: State, after: State) -> Bool {
  after.rulings.all_changes(before.rulings, (_, old_row, new_row) => {
    ruling = new_row else return false
    previous = old_row else return ruling.earlier.is_empty()
    ruling.earlier == previous.earlier + [previous.latest]
      and ruling.scope == previous.scope
      and previous.wordings.all(wording => ruling.wordings.has(wording))
  })
}

pub fn disagreements_are_kept(before: State, after: State) -> Bool {
  after.corrections.all_old_rows(before.corrections, logged => {
    rulings = before.rulings_in(logged.scope)
    not rulings.any(ruling => is_beneath(logged, ruling, rulings))
  })
}

// `Ruling.rests_on` is what refuses a withdrawal. This is kept apart from it, so that one slip
// can't change both.
fn is_beneath(logged: Correction, ruling: Ruling, rulings: [Ruling]) -> Bool {
  proved require rulings.has(ruling)
  claim result
    == (ruling.covers(logged.replaced, rulings) and logged.arrival_id() <= ruling.latest.id)

  is_spelling = ruling.wordings.any(wording => is_spelling_of(wording, logged.replaced))
    and not rulings.any(other => other.wordings.has(logged.replaced))
  (ruling.wordings.has(logged.replaced) or is_spelling)
    and not (ruling.latest.id < logged.arrival_id())
}

// That covers all that a page shows as the earlier disagreement, and each correction of a ruled
// wording that a lead has upheld the ruling against.
pub proof fn what_is_shown_beneath_is_kept(ruling: Ruling, reading: Reading) {
  require reading.rulings.has(ruling)

  spec (logged, rulings) = (reading.correction, reading.rulings)
  spec stance = ruling.stance_of(reading)
  claim if stance is :earlier { is_beneath(logged, ruling, rulings) }
  claim if stance is :answered_challenge and ruling.covers(logged.replaced, rulings) {
    is_beneath(logged, ruling, rulings)
  }
}

pub fn rulings_fit_disputes(before: State, after: State) -> Bool {
  after.rulings.all_changes(before.rulings, (_, old_row, new_row) => {
    ruling = new_row else return true
    others = after.rulings_in(ruling.scope).filter(other => other.id != ruling.id)
    corrections = after.chapter(ruling.scope).corrections
    if old_row is some(previous) {
      if ruling != previous.followed_by(ruling.latest) { return false }
      chapter = Chapter { scope: ruling.scope, corrections, rulings: others + [previous] }
      choices = chapter.choices(:ruled(previous))
      return ruling.latest.answers.all(it => choices.has(it.wording))
    }

    chapter = Chapter { scope: ruling.scope, corrections, rulings: others }
    if chapter.outcomes().has(:unsettled(ruling.wordings)) { return true }
    choices = chapter.choices_without_circle(ruling.wordings[0])
    ruling.wordings == ruling.latest.added_to(ruling.wordings[..1])
      and ruling.wordings.all(it => choices.has(it))
  })
}

pub fn meanings_are_distinct(before: State, after: State) -> Bool {
  after.rulings.all_changes(before.rulings, (_, _, new_row) => {
    ruling = new_row else return true
    answers = ruling.latest.answers
    names = Set.of(answers.map(it => key_of(it.meaning else "")))
    wordings = Set.of(answers.map(it => it.wording))
    answers.size == 1
      or (answers.size <= max_meanings and names.size == answers.size and wordings.size > 1)
  })
}

pub fn rulings_are_separate(db: State) -> Bool {
  claim if result { db.is_valid() }

  rows = db.rulings.all().to_list()
  var ruled_by = Map<(Scope, Text), Text>()
  for at, (id, ruling) in rows {
    if ruling.id != id { return false }
    for count, wording in ruling.wordings {
      invariant every (done_id, done) in rows[..at] {
        is_noted(ruled_by, done_id, done, done.wordings)
      }

      invariant is_noted(ruled_by, id, ruling, ruling.wordings[..count])

      if ruled_by.get_or_insert((ruling.scope, wording), id) != id { return false }
    }
  }

  prove every id: Text {
    if db.rulings.row(id) is some(ruling) { is_noted(ruled_by, id, ruling, ruling.wordings) }
  }

  true
}

spec fn is_noted(
  ruled_by: Map<(Scope, Text), Text>,
  id: Text,
  ruling: Ruling,
  wordings: [Text],
) -> Bool {
  ruling.id == id and every wording in wordings { ruled_by.get((ruling.scope, wording)) == id }
}

pub fn rows_are_filed(before: State, after: State) -> Bool {
  are_corrections_filed = after.corrections.all_changes(before.corrections, (id, _, new_row) => {
    row = new_row else return true
    row.id == id and has_scope(after, row.scope)
  })

  are_corrections_filed and after.rulings.all_changes(before.rulings, (id, _, new_row) => {
    row = new_row else return true
    row.id == id and has_scope(after, row.scope)
  })
}

fn has_scope(db: State, scope: Scope) -> Bool {
  db.labels.get(scope.client_id)?.kind == :client
    and db.labels.get(scope.language_id)?.kind == :language
}
