// Short ways to write the model's values in tests.
import ./correction { Correction, Scope }
import ./ruling { Decision, Ruling }

pub const scope = Scope { client_id: "acme", language_id: "de" }

// `order` says when it was logged.
pub fn correction_at(
  order: Int,
  replaced: Str,
  replacement: Str,
  author: Str = "ann",
) -> Correction {
  Correction {
    id: order.zero_pad(4),
    scope,
    replaced,
    replacement,
    author: :member(author),
    at: Moment.epoch(),
  }
}

pub fn decision_at(order: Int, chosen: Str, lead_id: Str = "lea") -> Decision {
  Decision { id: order.zero_pad(4), chosen, reason: "", lead_id, at: Moment.epoch() }
}

pub fn ruling_at(order: Int, wordings: List<Text>, chosen: Str) -> Ruling {
  Ruling { id: order.zero_pad(4), scope, wordings, latest: decision_at(order, chosen) }
}
