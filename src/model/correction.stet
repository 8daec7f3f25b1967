// What a reviewer logs.

pub type Wording = Text
  where not it.is_blank() and it.char_count() <= 120, "Enter a wording of up to 120 characters."

pub type SourceTerm = Text where it.char_count() <= 120, "Keep this to 120 characters."
pub type Reason = Text where it.char_count() <= 500, "Keep this to 500 characters."

// A client and a language. Corrections and rulings only affect each other within one scope.
pub data Scope { client_id: Text, language_id: Text }

pub fn Scope.key(self) -> (Text, Text) { (@client_id, @language_id) }

// The sample's reviewers have no accounts, so they can't be mistaken for real colleagues.
pub type Author = member(id: Text) | sample(name: Text)

// A correction's move to another client or language.
pub data Move { id: Text, origin: Scope, mover_id: Text, at: Moment }

// Ids sort in the order that they were made, across corrections, moves and leads' decisions alike.
// That says which came first even if the clock ties or goes back.
pub data Correction {
  id: Text,
  scope: Scope,
  replaced: Wording,
  replacement: Wording,
  source_term: SourceTerm = "",
  reason: Reason = "",
  author: Author,
  at: Moment,
  last_move: Move? = none,
} where replaced != replacement

// When it came to its client and language. Rulings go by this, since no lead saw it there before.
pub fn Correction.arrival_id(self) -> read Text {
  claim result == (@last_move?.id else @id)

  if @last_move is some(move) { move.id } else { @id }
}
