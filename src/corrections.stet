// Logging a correction, moving one and withdrawing one.
import calls
import server/backend { Now, Tx, User }
import ../share/spelling
import ./access
import ./model/chapter { Chapter }
import ./model/correction { Correction, Move, Reason, Scope, SourceTerm, Wording }
import ./model/effect { Effect }
import ./model/ruling { RuledWordings }
import ./model/spellings { are_alike, key_of, spellings_among }
import ./state { State }

// What a reviewer types.
pub data Proposal {
  replaced: Wording,
  replacement: Wording,
  source_term: SourceTerm = "",
  reason: Reason = "",
  keeps_spelling: Bool = false,
}

export mutation log(
  _: User,
  edit db: State,
  edit tx: Tx,
  scope: Scope,
  proposal: Proposal,
) -> Text {
  access.permit(tx.role, :log)
  (replaced, replacement) = spelled(proposal, access.chapter(db, scope))
  id = tx.new_id()
  db.corrections.insert(id, Correction {
    id,
    scope,
    replaced,
    replacement,
    source_term: proposal.source_term,
    reason: proposal.reason,
    author: :member(tx.user_id),
    at: tx.now,
  })

  id
}

// Here and in `move`, `seen_move_id` is the correction's last move as the person saw it.
export mutation withdraw(
  _: User,
  edit db: State,
  edit tx: Tx,
  id: Text,
  seen_move_id: Text? = none,
) {
  _ = access.correction_to_remove(db, tx, id, seen_move_id, :withdraw)
  db.corrections.remove(id)
}

export mutation move(
  _: User,
  edit db: State,
  edit tx: Tx,
  id: Text,
  seen_move_id: Text?,
  destination: Scope,
  keeps_spelling: Bool,
) {
  // No correction is lost or added, and no other changes.
  claim if succeeds { db.corrections.differs_only_at((old db).corrections, id) }

  // It counts in the new place, and nowhere else.
  claim if succeeds {
    db.corrections.row(id) is some(moved) and every scope: Scope {
      if db.chapter(scope) returns chapter {
        chapter.corrections.has(moved) == (scope == destination)
      }
    }
  }

  // It was as the person saw it, somewhere else, and neither place was archived.
  claim if succeeds {
    (old db).corrections.row(id) is some(seen)
      and seen.last_move?.id == seen_move_id
      and seen.scope != destination
      and not db.is_put_away(seen.scope)
      and not db.is_put_away(destination)
  }

  claim if succeeds and keeps_spelling {
    (old db).corrections.row(id) is some(seen)
      and db.corrections.row(id) is some(moved)
      and (moved.replaced, moved.replacement) == (seen.replaced, seen.replacement)
  }

  logged = access.correction_to_remove(db, tx, id, seen_move_id, :move)
  access.check_is_open(db, logged.scope)
  if destination == logged.scope {
    fail calls.invalid("It's already under {db.place_name(destination)}.")
  }

  chapter = access.chapter(db, destination)
  (replaced, replacement) = if keeps_spelling {
    (logged.replaced, logged.replacement)
  } else {
    as_the_book_spells(logged.replaced, logged.replacement, chapter)
  }

  last_move = Move { id: tx.new_id(), origin: logged.scope, mover_id: tx.user_id, at: tx.now }
  db.corrections.put(id, Correction {
    ..logged,
    scope: destination,
    replaced,
    replacement,
    last_move,
  })
}

// A correction as it would be saved, and what it would do.
pub data Preview { replaced: Text, replacement: Text, is_respelled: Bool, effect: Effect }

// Gives none for a correction that would be refused, since it may only be half typed.
export query preview(
  user: User,
  db: State,
  now: Now,
  scope: Scope,
  proposal: Proposal,
) -> Preview? {
  access.permit(user.role, :log)
  chapter = access.chapter(db, scope)
  (replaced, replacement) = spelled(proposal, chapter) catch _ { return none }
  added = Correction {
    id: "",
    scope,
    replaced,
    replacement,
    source_term: proposal.source_term,
    author: :member(user.id),
    at: now,
  }

  is_respelled = replaced != spelling.tidy(proposal.replaced)
    or replacement != spelling.tidy(proposal.replacement)
  Preview { replaced, replacement, is_respelled, effect: effect.of(chapter, added) }
}

const suggestion_count = 6

// The book's wordings that a reviewer may be typing, shortest first.
export query suggest(user: User, db: State, scope: Scope?, typed: Text) -> List<Text> {
  access.permit(user.role, :log)
  chapter = access.chapter(db, scope else return [])
  key = spelling.search_key(typed)
  if key == "" { return [] }
  var found = wordings_in(chapter.corrections)
    .filter(it => it != typed and spelling.search_key(it).contains(key))
  found.sort_by(wording => wording.size)
  found.truncate(suggestion_count)
  found.map(wording => Text(wording))
}

// The meanings of the rulings that cover these wordings, which a reviewer can give as a source
// term.
export query meanings(
  user: User,
  db: State,
  scope: Scope?,
  replaced: Text,
  replacement: Text,
) -> List<Text> {
  access.permit(user.role, :log)
  rulings = access.chapter(db, scope else return []).rulings
  ruled = RuledWordings(rulings)
  meant = ruled.meant_by(spelling.tidy(replaced)) + ruled.meant_by(spelling.tidy(replacement))
  answers = rulings
    .filter(it => meant.any(wording => it.wordings.has(wording)))
    .flat_map(it => it.latest.answers)
  Set.of(answers.filter_map(it => it.meaning.map(name => Text(name)))).keys()
}

pub data OwnCorrection {
  key id: Text,
  scope: Scope,
  place: Text,
  replaced: Wording,
  replacement: Wording,
  source_term: SourceTerm,
  at: Moment,
  move_id: Text?,
  may_withdraw: Bool,  // or move
}

const latest_count = 6

export query my_latest(user: User, db: State) -> List<OwnCorrection> {
  access.permit(user.role, :log)
  own = access.chapters(db)
    .flat_map(chapter => chapter.corrections.filter(it => it.author == :member(user.id)))
  var latest = own.sorted_by(it => it.id[..]).reversed()
  latest.truncate(latest_count)
  latest.map(it => {
    rulings = db.rulings_in(it.scope)
    ruled = RuledWordings(rulings)
    OwnCorrection {
      id: it.id,
      scope: it.scope,
      place: db.place_name(it.scope),
      replaced: it.replaced,
      replacement: it.replacement,
      source_term: it.source_term,
      at: it.at,
      move_id: it.last_move?.id,
      may_withdraw: access.removal_refusal(user.id, user.role, ruled.reading(it), :withdraw)
        is none,
    }
  })
}

fn wordings_in(corrections: [Correction]) -> List<Wording> {
  Set.of(corrections.flat_map(it => [it.replaced, it.replacement])).keys()
}

// The two wordings as they'll be saved. Each takes the book's spelling, so that a capital at the
// start of a sentence doesn't hide a circle.
fn spelled(proposal: Proposal, chapter: Chapter) -> (Wording, Wording) {
  replaced = tidied(proposal.replaced, "replaced")
  replacement = tidied(proposal.replacement, "replacement")
  if replaced == replacement {
    fail calls.invalid("That's the same as the wording that it replaces.", field: "replacement")
  }

  if proposal.keeps_spelling { return (replaced, replacement) }
  as_the_book_spells(replaced, replacement, chapter)
}

fn as_the_book_spells(
  replaced: Wording,
  replacement: Wording,
  chapter: Chapter,
) -> (Wording, Wording) {
  claim are_alike(result.0, replaced) and are_alike(result.1, replacement)

  known = wordings_in(chapter.corrections).map(it => Text(it))
  (
    known_spelling(replaced, replacement, known, chapter),
    known_spelling(replacement, replaced, known, chapter),
  )
}

fn tidied(typed: Str, field: Str) -> Wording {
  Wording.of(spelling.tidy(typed))
    else fail calls.invalid("Enter a wording of up to 120 characters.", field: field)
}

// If the correction's other side is the same wording, then the capitals or apostrophes that set the
// two apart are its point, and stay as they were typed.
fn known_spelling(wording: Wording, other_side: Str, known: [Text], chapter: Chapter) -> Wording {
  claim are_alike(result, wording)

  if known.has(wording) { return wording }
  var spellings = spellings_to_take(wording, other_side, known)
  if key_of(other_side) == key_of(wording) {
    if not has_same_capitals(wording, other_side) {
      spellings.retain(it => has_same_capitals(it, wording))
    }

    if not has_same_apostrophes(wording, other_side) {
      spellings.retain(it => has_same_apostrophes(it, wording))
    }
  }

  nearest = spellings.min_by(it => spelling.distance(it, wording)) else return wording

  // "MASSE" mustn't slip out from under a ruling on "Maße" by becoming "Masse", nor the reverse.
  if not chapter.are_in_same_disputes(nearest, wording) { return wording }
  Wording.of(nearest) else panic("a correction has it")
}

// Those with the same letters. Failing that, those of the one wording that these capitals could be.
fn spellings_to_take(wording: Str, other_side: Str, known: [Text]) -> List<Text> {
  claim every it in result { are_alike(it, wording) }

  (key, alike) = (key_of(wording), spellings_among(known, wording))
  same = alike.filter(it => key_of(it) == key)
  is_unclear = Set.of(alike.map(it => key_of(it))).size > 1
  is_the_point = spelling.rough_key(spelling.loose_key(other_side))
    == spelling.rough_key(spelling.loose_key(wording))
  if is_unclear or is_the_point { same } else { alike }
}

fn has_same_capitals(one: Str, other: Str) -> Bool {
  spelling.straightened(one) == spelling.straightened(other)
}

fn has_same_apostrophes(one: Str, other: Str) -> Bool {
  spelling.lowered(one) == spelling.lowered(other)
}
