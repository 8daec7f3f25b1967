import ./examples { Letter, chapter_of, drawn_chapter, leads_to, ruling_at }

test "a chain ends at the wording that nobody replaced" {
  expect chapter_of("").outcomes().is_empty()
  expect chapter_of("a>b b>c x>c").outcomes() == [:agreed("c")]
  expect chapter_of("a>b a>c").outcomes() == [:agreed("b"), :agreed("c")]
}

test "a circle is found however long it is, without what leads in or out" {
  expect chapter_of("a>b b>a").outcomes() == [:unsettled(["a", "b"])]
  expect chapter_of("x>a a>b c>a b>c c>y").outcomes() == [:unsettled(["a", "b", "c"])]
}

test "circles that share a wording are one, and those that only lead to each other are two" {
  expect chapter_of("a>b b>a b>c c>b").outcomes() == [:unsettled(["a", "b", "c"])]
  expect chapter_of("a>b b>a b>c c>d d>c").outcomes()
    == [:unsettled(["c", "d"]), :unsettled(["a", "b"])]
}

test "challenges neither reopen a circle nor get their wording recommended" {
  ruling = ruling_at(2, ["a", "b"], "a")
  expect chapter_of("a>b b>a a>b a>x x>a a>y", rulings: [ruling]).outcomes() == [:ruled(ruling)]
}

test "two wordings are in one circle just if each leads to the other" (
  steps: List<(Letter, Letter)>,
) {
  chapter = drawn_chapter(steps)
  found = chapter.outcomes().filter(it => it is :unsettled(_)).map(it => it.wordings())
  for one in Letter.all {
    for other in Letter.all {
      expect found.any(circle => circle.has(one.name) and circle.has(other.name))
        == (leads_to(chapter, one.name, other.name) and leads_to(chapter, other.name, one.name))
    }
  }
}

test "a ruling can't take up a wording that's in another circle or ruling" {
  (ruling, other) = (ruling_at(4, ["a", "b"], "a"), ruling_at(5, ["r", "s"], "r"))
  chapter = chapter_of("a>b b>a r>s s>r p>q q>p a>p a>r a>x b>x y>z", rulings: [ruling, other])
  expect chapter.choices(:ruled(ruling)) == ["a", "b", "x"]
}
