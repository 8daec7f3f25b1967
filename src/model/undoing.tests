import ./examples { correction_at, ruling_at, scope }

// Each step is a reviewer, what they replaced and what they put in. This gives who was undone.
fn undone_in(steps: [(Str, Str, Str)]) -> List<Author> {
  corrections = steps.map(step => correction_at(0, step.1, step.2, author: step.0))
  find(Chapter { scope, corrections, rulings: [] }).map(it => it.undone)
}

test "improving on a colleague, or changing your own mind, undoes nobody" {
  expect undone_in([("ann", "a", "b"), ("bo", "b", "c")]).is_empty()
  expect undone_in([("ann", "a", "b"), ("ann", "b", "a"), ("bo", "a", "x")]).is_empty()
}

test "a correction undoes whoever last put its wording in" {
  steps = [("ann", "a", "b"), ("bo", "a", "b"), ("cy", "b", "c"), ("ann", "c", "a")]
  expect undone_in(steps) == [:member("bo"), :member("cy")]
}

test "repeating a correction, as when applying a ruling, doesn't undo anyone again" {
  expect undone_in([("ann", "a", "b"), ("bo", "b", "a"), ("cy", "b", "a")]) == [:member("ann")]
}

// Ann puts in "b" for a map, and then Bo and Cy take it out. A ruling on these wordings has the
// meanings "map" and "ticket".
fn undoers(ruled: List<Text>, bos_term: Str, cys_term: Str) -> List<Author> {
  corrections: List<Correction> = [
    correction_at(0, "a", "b", author: "ann", source_term: "map"),
    correction_at(1, "b", "a", author: "bo", source_term: bos_term),
    correction_at(2, "b", "a", author: "cy", source_term: cys_term),
  ]
  ruling = ruling_at(3, ruled, "{ruled[0]} for map, {ruled[1]} for ticket")
  find(Chapter { scope, corrections, rulings: [ruling] }).map(it => it.correction.author)
}

test "corrections for different meanings of their circle's ruling undo nobody" {
  ruled: List<Text> = each(["a", "b"], ["x", "B"])
  expect undoers(ruled, "Ticket", "ticket").is_empty()
  expect undoers(ruled, "ticket", each("map", "")) == [:member("cy")]
  expect undoers(ruled, each("Map", "plan", ""), "map") == [:member("bo")]
  expect undoers(["x", "y"], "ticket", "ticket") == [:member("bo")]
}
