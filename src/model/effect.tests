import ./examples { answers_of, chapter_of, correction_at, ruling_at }

fn effect_of(replaced: Str, replacement: Str) -> Effect {
  chapter = chapter_of("a>b b>a p>q q>p x>y y>z", rulings: [ruling_at(2, ["a", "b"], "a")])
  of(chapter, correction_at(9, replaced, replacement))
}

expect effect_of("x", "z") == :ordinary
expect effect_of("z", "x") == :closes_circle(["x", "y", "z"])
expect effect_of(each("q", "z"), "p") == :touches_circle(["p", "q"])
expect effect_of("Q", "z") == :touches_circle(["p", "q"])
expect effect_of(each("a", "z"), each("b", "B")) == :challenges(answers_of("a"))
expect effect_of("b", "a") == :follows_ruling

test "a reviewer is only told that they follow a ruling by meaning if they give the meaning" {
  answers = "a for map, b for ticket"
  chapter = chapter_of("a>b b>c c>a", rulings: [ruling_at(3, ["a", "b", "c"], answers)])
  replaced = each("c", "x")
  expect of(chapter, correction_at(9, replaced, "a", source_term: "Map")) == :follows_ruling
  expect of(chapter, correction_at(9, replaced, "a", source_term: "ticket"))
    == :challenges(answers_of(answers))
  expect of(chapter, correction_at(9, replaced, "a")) == :depends_on_meaning(answers_of(answers))
}
