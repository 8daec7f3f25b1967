import ./examples { chapter_of }

// Reads groups such as "ab c", in which each letter is a wording.
fn checked(groups: Str) -> List<List<Text>>? {
  steps = chapter_of("x>a a>b b>a b>c").corrections.map(step_of)
  checked_circles(groups.words().map(group => group.chars.map(letter => "{letter}")), steps)
}

test "the check accepts the right groups, and refuses each kind of wrong answer" {
  expect checked("c ab x") == [["a", "b"]]
  expect checked(each("c a b x", "c b a x")) is none  // A circle is missed.
  expect checked(each("abc x", "c abx")) is none      // One takes in what only leads out, or in.
  expect checked(each("c ab", "c ab x a")) is none    // A wording is left out, or comes twice.
}
