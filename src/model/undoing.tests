import ./examples { correction_at }

// Each step is a reviewer, what they replaced and what they put in. This gives who was undone.
fn undone_in(steps: [(Str, Str, Str)]) -> List<Author> {
  find(steps.map(step => correction_at(0, step.1, step.2, author: step.0))).map(it => it.undone)
}

test "improving on a colleague, or changing your own mind, undoes nobody" {
  expect undone_in([("ann", "a", "b"), ("bo", "b", "c")]).is_empty()
  expect undone_in([("ann", "a", "b"), ("ann", "b", "a"), ("bo", "a", "x")]).is_empty()
}

test "a correction undoes whoever last put its wording in" {
  steps = [("ann", "a", "b"), ("bo", "a", "b"), ("cy", "b", "c"), ("ann", "c", "a")]
  expect undone_in(steps) == [:member("bo"), :member("cy")]
}

test "repeating a correction, as when applying a ruling, doesn't undo anyone again" {
  expect undone_in([("ann", "a", "b"), ("bo", "b", "a"), ("cy", "b", "a")]) == [:member("ann")]
}
