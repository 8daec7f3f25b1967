// Who may do what. Everyone who is signed in may read the whole book, so this is mostly about
// changing it. rules.stet holds every change to the same limits, and this explains them.
import calls
import server/backend { Tx }
import ./model/chapter { Chapter }
import ./model/correction { Correction, Scope }
import ./model/ruling { Reading, RuledWordings }
import ./roles { Role }
import ./state { Label, LabelKind, State }

pub type Action = log | add_label | change_label | rule | load_sample

table least_role(action: Action) -> Role {
  :log or :add_label                     => :reviewer
  :change_label or :rule or :load_sample => :lead
}

table refusal(action: Action) -> Str {
  :log          => "Only a reviewer can log a correction."
  :add_label    => "Only a reviewer can add a client or a language."
  :change_label => "Only a lead can rename or archive a client or a language."
  :rule         => "Only a lead can make or change a ruling."
  :load_sample  => "Only a lead can load the sample."
}

pub fn may(rank: Int, action: Action) -> Bool { rank >= least_role(action).rank() }

pub fn permit(rank: Int, action: Action) {
  if not may(rank, action) { fail calls.forbidden(refusal(action)) }
}

pub fn label_to_change(db: State, tx: Tx, id: Str) -> Label {
  permit(tx.role, :change_label)
  db.labels.get(id) else fail calls.not_found("The book has no such client or language.")
}

pub fn chapter(db: State, scope: Scope) -> Chapter {
  check_is_open(db, scope)
  db.chapter(scope)
}

pub fn check_is_open(db: State, scope: Scope) {
  check_in_use(db, :client, scope.client_id)
  check_in_use(db, :language, scope.language_id)
}

fn check_in_use(db: State, kind: LabelKind, id: Str) {
  if db.labels.get(id)?.kind != kind { fail calls.not_found("The book has no such {kind.name}.") }
  if is_archived(db, id) {
    fail calls.not_found("{db.label_name(id)} has been archived.")
  }
}

fn is_archived(db: State, id: Str) -> Bool { db.labels.get(id)?.is_archived == true }

// Every chapter that has anything in it, and isn't archived.
pub fn chapters(db: State) -> List<Chapter> {
  claim every chapter in result { chapter == db.chapter(chapter.scope) }
  claim every id: Text {
    if db.corrections.row(id) is some(row) and not db.is_put_away(row.scope) {
      any chapter in result { chapter.scope == row.scope }
    }
  }

  var scopes = Set<Scope>()
  for row in db.corrections.all() { scopes.add(row.value().scope) }
  prove every id: Text {
    if db.corrections.row(id) is some(row) { scopes.has(row.scope) }
  }

  scopes
    .filter(
      scope => not is_archived(db, scope.client_id) and not is_archived(db, scope.language_id)
    )
    .map(scope => db.chapter(scope))
}

// The two ways to take a correction out of its client and language. The same people may use both.
pub type Removal = withdraw | move

// Returns why this person may not take the correction out, or none if they may.
pub fn removal_refusal(user_id: Str, rank: Int, logged: Reading, removal: Removal) -> Text? {
  is_own = logged.correction.author == :member(user_id) and may(rank, :log)
  if not is_own and rank < Role.lead.rank() {
    return "Only the reviewer who logged a correction, or a lead, can {removal.name} it."
  }

  if logged.rulings.any(ruling => ruling.rests_on(logged)) {
    place = if removal is :move { "where it is" } else { "in the book" }
    return "A ruling rests on this correction, so it stays {place}."
  }

  none
}

// Only a move changes a correction, so its id and its last move's say all that the person saw.
pub fn correction_to_remove(
  db: State,
  tx: Tx,
  id: Str,
  seen_move_id: Text?,
  removal: Removal,
) -> Correction {
  claim if succeeds {
    db.corrections.row(id) == result and result.last_move?.id == seen_move_id
  }

  claim if succeeds {
    tx.role >= Role.lead.rank() or (may(tx.role, :log) and result.author == :member(tx.user_id))
  }

  claim if succeeds {
    every ruling in db.rulings_in(result.scope) {
      not ruling.covers(result.replaced, db.rulings_in(result.scope))
        or ruling.latest.id < result.arrival_id()
    }
  }

  logged =
    db.corrections.get(id) else fail calls.not_found("That correction has already been withdrawn.")
  if logged.last_move?.id != seen_move_id {
    place = db.place_name(logged.scope)
    fail calls.invalid("That correction has been moved since you saw it. It's now under {place}.")
  }

  rulings = db.rulings_in(logged.scope)
  ruled = RuledWordings(rulings)
  if removal_refusal(tx.user_id, tx.role, ruled.reading(logged), removal) is some(reason) {
    fail calls.forbidden(reason)
  }

  logged
}
