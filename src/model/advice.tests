import ./correction { Correction }
import ./examples {
  Letter, answers_of, chapter_of, drawn_chapter, leads_to, moved_in_at, ruling_at,
}

fn advice_in(chapter: Chapter) -> Map<Text, Advice> {
  Map.of(terms(chapter), term => (term.wording, term.advice))
}

test "a wording gets every answer that it leads to, and waits only if there's none" {
  advice = advice_in(chapter_of("x>a x>y y>b x>p w>p p>q q>p q>z"))
  expect advice.get("x") == :replace(answers_of("a, b"))
    and advice.get("a") == :keep(answers_of("a"))
  expect advice.get(each("w", "p", "z")) == :wait
}

test "a wording that was proposed for several disputes gets each one's answer" {
  rulings = [ruling_at(2, ["a", "b"], "a"), ruling_at(4, ["p", "q"], "p")]
  chapter = chapter_of("a>b b>a p>q q>p x>y y>x x>z a>z a>z p>z", rulings: rulings)
  expect advice_in(chapter).get("z") == :replace(answers_of("a, p"))
}

test "nobody is told to use a wording that leads back to itself" (steps: List<(Letter, Letter)>) {
  chapter = drawn_chapter(steps)
  advice = advice_in(chapter)
  for wording, given in advice {
    if leads_to(chapter, wording, wording) { expect given is :wait }
    if given is :replace(answers) {
      expect answers.all(answer => advice.get(answer.wording) == :keep([answer]))
    }
  }
}

test "a ruling's advice holds whatever else is logged" (steps: List<(Letter, Letter)>) {
  advice = advice_in(Chapter { ..drawn_chapter(steps), rulings: [ruling_at(3, ["a", "b"], "b")] })
  expect advice.get("a") == :replace(answers_of("b")) and advice.get("b") == :keep(answers_of("b"))
}

test "another spelling of the chosen wording only has advice if it was turned down" {
  ruling = ruling_at(2, ["web", "net"], "net")
  advice =
    advice_in(chapter_of("web>net net>web net>Net NET>x y>NeT nET>net web>neT", rulings: [ruling]))
  expect not advice.has(each("Net", "NET", "NeT"))
  expect advice.get(each("x", "y", "nET", "neT")) == :replace(answers_of("net"))
}

// Only an earlier release could save these two rulings.
test "a spelling that has a ruling of its own keeps it, and any other gets both answers" {
  rulings = [ruling_at(2, ["ab", "c"], "c"), ruling_at(4, ["Ab", "aB"], "Ab")]
  advice = advice_in(chapter_of("ab>c c>ab Ab>aB aB>Ab x>Ab y>AB", rulings: rulings))
  expect advice.get("ab") == :replace(answers_of("c"))
    and advice.get("Ab") == :keep(answers_of("Ab"))
  expect advice.get(each("aB", "x")) == :replace(answers_of("Ab"))
  expect advice.get(each("AB", "y")) == :replace(answers_of("c, Ab"))
}

// ## By meaning

const both = "a for map, b for ticket"

test "a chosen wording depends on the meaning, unless nobody had replaced it by the decision" {
  ruling = ruling_at(2, ["c", "a", "b"], "{both}, b for pass")
  advice = advice_in(chapter_of("c>b {each("a", "A")}>b c>a b>a/map", rulings: [ruling]))
  expect advice.get("c") == :replace(ruling.latest.answers)
  expect advice.get("a") == :depends(ruling.latest.answers)
  expect advice.get("b") == :keep(answers_of("b for ticket, b for pass"))
}

test "an old correction that's moved in after the decision doesn't make a right wording depend" {
  logged = chapter_of("b>a a>b", rulings: [ruling_at(2, ["a", "b"], both)])
  corrections: List<Correction> = [moved_in_at(3, logged.corrections[0]), logged.corrections[1]]
  expect advice_in(logged).get("b") == :depends(answers_of(both))
  expect advice_in(Chapter { ..logged, corrections }).get("b") == :keep(answers_of("b for ticket"))
}

test "a wording gets the answers of the corrections that it enters the ruling by" {
  steps = "a>b b>a x>a/Ticket w>x/map y>A/map y>z v>x v>y u>x u>b/pass"
  advice = advice_in(chapter_of(steps, rulings: [ruling_at(2, ["a", "b"], both)]))
  expect advice.get(each("x", "w")) == :replace(answers_of("b for ticket"))
  expect advice.get("y") == :replace(answers_of("a for map, z"))
  expect advice.get("v") == :replace(answers_of("{both}, z"))
  expect advice.get("u") == :replace(answers_of(both))
}

test "no source term narrows the answers for a ruled-out spelling or a proposal" {
  steps = "a>b b>c c>a C>a/map a>x/map"
  advice = advice_in(chapter_of(steps, rulings: [ruling_at(3, ["a", "b", "c"], both)]))
  expect advice.get(each("c", "C", "x")) == :replace(answers_of(both))
}

test "correcting a spelling of one choice to another choice doesn't turn that spelling down" {
  advice =
    advice_in(chapter_of("a>b b>a A>b/ticket B>b", rulings: [ruling_at(2, ["a", "b"], both)]))
  expect not advice.has("A") and advice.get("B") == :replace(answers_of(both))
}
