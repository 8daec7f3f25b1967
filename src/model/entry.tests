import ./examples { Letter, chapter_of, drawn_chapter, leads_to, ruling_at }

fn steps_of(corrections: [Correction]) -> Text {
  corrections.map(it => "{it.replaced}>{it.replacement}").join(" ")
}

fn all(chapter: Chapter) -> List<Entry> {
  lookup = Lookup(chapter)
  lookup.outcomes.map(outcome => lookup.entry_for(outcome))
}

test "an entry gathers all that leads to it, and nothing else" {
  entry = find(chapter_of("a>b p>q b>c x>c"), "a") else never
  expect entry.outcome == :agreed("c") and entry.leading_in == ["b", "x", "a"]
  expect steps_of(entry.corrections) == "a>b b>c x>c"
}

test "following stops at a circle, even if a correction leads out of it" {
  chapter = chapter_of("x>a a>b b>a b>c y>c")
  expect find(chapter, each("x", "a", "b"))?.outcome == :unsettled(["a", "b"])
  expect (find(chapter, "c") else never).leading_in == ["y"]
}

test "a wording that was replaced in two ways is in both entries, and each says so" {
  entries = all(chapter_of("x>a x>b"))
  expect entries.all(entry => entry.leading_in == ["x"])
  expect entries.map(entry => steps_of(entry.forks())) == ["x>b", "x>a"]
}

test "a ruling lists a challenge that comes from another circle" {
  chapter = chapter_of("a>b b>a p>q q>p p>b", rulings: [ruling_at(2, ["a", "b"], "a")])
  expect (find(chapter, "b") else never).challenge_count == 1
}

test "no correction is lost, and no advice is made up" (steps: List<(Letter, Letter)>) {
  rulings: List<Ruling> = if each(false, true) { [ruling_at(4, ["a", "b"], "a")] } else { [] }
  chapter = Chapter { ..drawn_chapter(steps), rulings }
  entries = all(chapter)
  expect entries.map(entry => entry.outcome) == chapter.outcomes()
  for correction in chapter.corrections {
    expect (find(chapter, correction.replaced) else never).corrections.has(correction)
    for spelled in [Text(correction.replacement), correction.replacement.upper_ascii()] {
      listed = find(chapter, spelled)?.corrections else []
      expect listed.any(
        it => it.replacement == correction.replacement or it.replaced == correction.replacement
      )
    }
  }

  for entry in entries {
    for wording in entry.leading_in {
      expect entry.outcome.wordings().any(end => leads_to(chapter, wording, end))
    }
  }
}
