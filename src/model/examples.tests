// Short ways to write the model's values in tests.
import ./correction { Correction, Scope }

pub const scope = Scope { client_id: "acme", language_id: "de" }

// `order` says when it was logged.
pub fn correction_at(
  order: Int,
  replaced: Str,
  replacement: Str,
  author: Str = "ann",
) -> Correction {
  Correction {
    id: order.zero_pad(4),
    scope,
    replaced,
    replacement,
    author: :member(author),
    at: Moment.epoch(),
  }
}
