// How the saved rows may change. state.stet holds every change to each of these.
import server/saved_state { Tx }
import ./roles { Role }
import ./state { State }

fn is_by(tx: Tx, role: Role) -> Bool { tx.role >= role.rank() }

pub fn names_are_own(before: State, after: State, tx: Tx) -> Bool {
  is_by(tx, :lead) or after.names.all_changes(before.names, (id, _, _) => id == tx.user_id)
}

pub fn labels_are_guarded(before: State, after: State, tx: Tx) -> Bool {
  after.labels.all_changes(before.labels, (_, old_label, new_label) => {
    previous = old_label else return is_by(tx, :reviewer)
    is_by(tx, :lead) and new_label?.kind == previous.kind
  })
}
