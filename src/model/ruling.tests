import ./examples { correction_at, decision_at, moved_in_at, ruling_at }

const for_a = ruling_at(10, ["a", "b", "c"], "a")

fn stance(ruling: Ruling, order: Int, replaced: Str, replacement: Str, term: Str = "") -> Stance {
  logged = correction_at(order, replaced, replacement, source_term: term)
  ruling.stance_of(RuledWordings([ruling]).reading(logged))
}

test "what came before a ruling is the earlier disagreement, whichever side it took" {
  expect stance(for_a, 1, "a", "b") is :earlier and stance(for_a, 2, "b", "a") is :earlier
  expect stance(for_a, 3, "x", "b") is :outside
}

test "a later correction is a challenge unless it puts in the chosen wording" {
  (replaced, replacement) = each(("a", "b"), ("a", "x"), ("b", "c"), ("b", "x"), ("x", "b"))
  expect stance(for_a, 11, replaced, replacement) is :challenge
  expect stance(for_a, 11, "b", "a") is :support
  expect stance(for_a, 11, "x", each("a", "y")) is :outside
}

test "upholding answers a challenge, and the next one is open again" {
  upheld = for_a.followed_by(decision_at(20, "a"))
  expect stance(upheld, 1, "a", "b") is :earlier
  expect stance(upheld, 11, "a", "b") is :answered_challenge
  expect stance(upheld, 21, "a", "b") is :challenge
}

test "changing a ruling turns its challenges into history, even if it's changed back" {
  changed = for_a.followed_by(decision_at(20, "x"))
  expect changed.wordings == ["a", "b", "c", "x"]
  expect stance(changed, 11, "a", each("b", "x")) is :earlier
  expect stance(changed, 21, "b", "a") is :challenge
  expect stance(changed.followed_by(decision_at(30, "a")), 11, "a", "b") is :earlier
}

test "a ruling covers every spelling, but bringing in another of its choice doesn't oppose it" {
  (replaced, replacement) = each(("A", "x"), ("a", "A"), ("B", "A"), ("x", "B"))
  expect stance(for_a, 11, replaced, replacement) is :challenge
  expect stance(for_a, 1, "B", "x") is :earlier
  expect stance(for_a, 11, each("A", "B"), "a") is :support
  expect stance(for_a, 11, "x", "A") is :outside
}

test "a spelling that has a ruling of its own challenges no other" {
  rulings = [for_a, ruling_at(5, ["B", "x"], "B")]
  logged = each(correction_at(11, "y", "B"), correction_at(11, "B", "y"))
  expect for_a.stance_of(RuledWordings(rulings).reading(logged)) is :outside
}

test "a correction that was moved in is judged as if it had been logged then" {
  rulings = [for_a.followed_by(decision_at(20, "a"))]
  (order, (replaced, replacement)) = (each(9, 11, 21), each(("a", "b"), ("b", "a"), ("x", "b")))
  moved = moved_in_at(order, correction_at(1, replaced, replacement))
  ruled = RuledWordings(rulings)
  expect rulings[0].stance_of(ruled.reading(moved))
    == stance(rulings[0], order, replaced, replacement)
  expect rulings[0].rests_on(ruled.reading(moved)) == (order < 20 and replaced != "x")
}

// ## By meaning

const split = ruling_at(10, ["a", "b", "c"], "a for l'eau, b for ticket")

test "a correction that's for a meaning is judged by that meaning's choice alone" {
  (replaced, replacement) = (each("a", "A", "b", "c", "x"), each("a", "b", "B", "c", "y"))
  if replaced == replacement { return }
  expect stance(split, 11, replaced, replacement, term: each("l'eau", " L’Eau"))
    == stance(for_a, 11, replaced, replacement)
}

test "any other is a challenge if it opposes every choice, or swaps one for another" {
  term = each("", "eau", "tickets")
  (replaced, replacement) = each(("a", "b"), ("B", "a"), ("a", "x"), ("c", "A"), ("x", "c"))
  expect stance(split, 11, replaced, replacement, term: term) is :challenge
  expect stance(split, 11, each("c", "x"), each("a", "b"), term: term) is :outside
  expect stance(split, 11, "A", "a", term: term) is :outside
}

test "two spellings of one wording can be chosen for different meanings" {
  ruling = ruling_at(10, ["Sie", "sie"], "Sie for you, sie for she")
  expect stance(ruling, 11, each("Sie", "SIE"), "sie", term: each("", "you")) is :challenge
  expect stance(ruling, 11, each("Sie", "SIE"), "sie", term: "she") is :support
}

test "only the same names and choices uphold a ruling, in any order" {
  expect stance(split.followed_by(decision_at(20, "b for ticket, a for l'eau")), 11, "a", "b")
    is :answered_challenge
  changed = each(
    "a",
    "b for l'eau, a for ticket",
    "a for l'eau, b for Ticket",
    "a for l'eau, b for ticket, b for pass",
  )
  expect stance(split.followed_by(decision_at(20, changed)), 11, "a", "b") is :earlier
}

test "a change by meaning takes up each new wording once" {
  changed = split.followed_by(decision_at(20, "x for map, y for ticket, x for plan, a for card"))
  expect changed.wordings == ["a", "b", "c", "x", "y"]
}
