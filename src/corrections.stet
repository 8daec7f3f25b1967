// Logging a correction, and withdrawing one.
import calls
import server/backend { Tx, User }
import ../share/spelling
import ./access
import ./model/correction { Correction, Reason, Scope, SourceTerm, Wording }
import ./state { State }

// What a reviewer types.
pub data Proposal {
  replaced: Wording,
  replacement: Wording,
  source_term: SourceTerm = "",
  reason: Reason = "",
  keeps_spelling: Bool = false,
}

export mutation log(
  _: User,
  edit db: State,
  edit tx: Tx,
  scope: Scope,
  proposal: Proposal,
) -> Text {
  access.permit(tx.role, :log)
  (replaced, replacement) = spelled(proposal, access.chapter(db, scope).corrections)
  id = tx.new_id()
  db.corrections.insert(id, Correction {
    id,
    scope,
    replaced,
    replacement,
    source_term: proposal.source_term,
    reason: proposal.reason,
    author: :member(tx.user_id),
    at: tx.now,
  })

  id
}

// A correction is never edited, so its id says all that the person saw.
export mutation withdraw(_: User, edit db: State, edit tx: Tx, id: Text) {
  access.permit_withdrawal(db, tx, id)
  db.corrections.remove(id)
}

// The two wordings as they'll be saved. Each takes the book's spelling, so that a capital at the
// start of a sentence doesn't hide a circle.
fn spelled(proposal: Proposal, earlier: [Correction]) -> (Wording, Wording) {
  replaced = tidied(proposal.replaced, "replaced")
  replacement = tidied(proposal.replacement, "replacement")
  if replaced == replacement {
    fail calls.invalid("That's the same as the wording that it replaces.", field: "replacement")
  }

  is_about_spelling = spelling.loose_key(replaced) == spelling.loose_key(replacement)
  if proposal.keeps_spelling or is_about_spelling { return (replaced, replacement) }
  known = earlier.flat_map(it => [it.replaced, it.replacement])
  (known_spelling(replaced, known), known_spelling(replacement, known))
}

fn tidied(typed: Str, field: Str) -> Wording {
  Wording.of(spelling.tidy(typed))
    else fail calls.invalid("Enter a wording of up to 120 characters.", field: field)
}

fn known_spelling(wording: Wording, known: [Wording]) -> Wording {
  if known.has(wording) { return wording }
  key = spelling.loose_key(wording)
  known.first_where(other => spelling.loose_key(other) == key) else wording
}
