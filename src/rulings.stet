// A lead's decisions: ruling on a circle, and upholding or changing a ruling.
import calls { Seen }
import server/backend { Tx, User }
import ./access
import ./model/correction { Reason, Scope, Wording }
import ./model/entry { Entry }
import ./model/ruling { Decision, Ruling }
import ./state { State }

// All that a lead's decision depends on. The page passes it back, to show what they had seen.
pub data Dispute {
  scope: Scope,
  wordings: List<Text>,
  correction_ids: List<Text>,
  decision_id: Text?,
}

pub fn Dispute.new(entry: Entry) -> Dispute {
  Dispute {
    scope: entry.scope,
    wordings: entry.outcome.wordings(),
    correction_ids: entry.corrections.map(it => it.id),
    decision_id: entry.ruling()?.latest.id,
  }
}

const has_changed = "This dispute has changed since you saw it. Have another look before you rule."

export mutation decide(
  _: User,
  edit db: State,
  edit tx: Tx,
  seen: Seen<Dispute>,
  chosen: Wording,
  reason: Reason,
) {
  claim if (old db).is_valid() { db.is_valid() }

  access.permit(tx.role, :rule)
  chapter = access.chapter(db, seen.value.scope)
  found =
    entry.find(chapter, seen.value.wordings.first() else "") else fail calls.not_found(has_changed)
  seen.check_unchanged(Dispute(found), message: has_changed)
  if not chapter.choices(found.outcome).has(chosen) {
    fail calls.invalid("Choose one of the wordings that are in dispute.", field: "chosen")
  }

  decision = Decision { id: tx.new_id(), chosen, reason, lead_id: tx.user_id, at: tx.now }
  if found.outcome is :ruled(standing) {
    _ = db.rulings.update(standing.id, saved => { saved = saved.followed_by(decision) })
  } else {
    db.rulings.insert(decision.id, Ruling {
      id: decision.id,
      scope: found.scope,
      wordings: found.outcome.wordings(),
      latest: decision,
    })
  }
}
