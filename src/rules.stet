// How the saved rows may change. state.stet holds every change to each of these.
import server/saved_state { Tx }
import ./model/correction { Scope }
import ./roles { Role }
import ./state { State }

fn is_by(tx: Tx, role: Role) -> Bool { tx.role >= role.rank() }

pub fn names_are_own(before: State, after: State, tx: Tx) -> Bool {
  is_by(tx, :lead) or after.names.all_changes(before.names, (id, _, _) => id == tx.user_id)
}

pub fn labels_are_guarded(before: State, after: State, tx: Tx) -> Bool {
  after.labels.all_changes(before.labels, (_, old_label, new_label) => {
    previous = old_label else return is_by(tx, :reviewer)
    is_by(tx, :lead) and new_label?.kind == previous.kind
  })
}

pub fn corrections_are_signed(before: State, after: State, tx: Tx) -> Bool {
  after.corrections.all_changes(before.corrections, (_, old_row, new_row) => {
    logged = new_row else return true
    old_row is none and match logged.author {
      :member(id) => id == tx.user_id and is_by(tx, :reviewer)
      :sample(_) => is_by(tx, :lead)
    }
  })
}

pub fn withdrawals_are_own(before: State, after: State, tx: Tx) -> Bool {
  after.corrections.all_old_rows(before.corrections, logged => {
    is_by(tx, :lead) or (is_by(tx, :reviewer) and logged.author == :member(tx.user_id))
  })
}

pub fn rows_are_filed(before: State, after: State) -> Bool {
  after.corrections.all_changes(before.corrections, (id, _, new_row) => {
    row = new_row else return true
    row.id == id and has_scope(after, row.scope)
  })
}

fn has_scope(db: State, scope: Scope) -> Bool {
  db.labels.get(scope.client_id)?.kind == :client
    and db.labels.get(scope.language_id)?.kind == :language
}
