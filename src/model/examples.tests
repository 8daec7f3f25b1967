// Short ways to write the model's values in tests.
import ../../share/answer { Answer, Meaning }
import ./chapter { Chapter }
import ./correction { Correction, Move, Scope }
import ./ruling { Decision, Ruling }

pub const scope = Scope { client_id: "acme", language_id: "de" }

// `order` says when it was logged.
pub fn correction_at(
  order: Int,
  replaced: Str,
  replacement: Str,
  author: Str = "ann",
  source_term: Str = "",
) -> Correction {
  Correction {
    id: order.zero_pad(4),
    scope,
    replaced,
    replacement,
    source_term,
    author: :member(author),
    at: Moment.epoch(),
  }
}

// The correction, as if Ann had moved it here from another client at that point in the order.
pub fn moved_in_at(order: Int, logged: Correction) -> Correction {
  origin = Scope { ..scope, client_id: "zenith" }
  last_move = Move { id: order.zero_pad(4), origin, mover_id: "ann", at: Moment.epoch() }
  Correction { ..logged, last_move }
}

// Reads answers such as "a", or "a for map, b for ticket".
pub fn answers_of(written: Str) -> List<Answer> {
  written.split_text(", ").list().map(part => {
    (wording, meaning) = part.cut_text(" for ")
    Answer { wording, meaning: meaning.map(name => Meaning(name)) }
  })
}

pub fn written(answers: [Answer]) -> Text {
  answers.map(it => it.meaning.map(name => "{it.wording} for {name}") else it.wording).join(", ")
}

pub fn decision_at(order: Int, chosen: Str, lead_id: Str = "lea") -> Decision {
  Decision {
    id: order.zero_pad(4),
    answers: answers_of(chosen),
    reason: "",
    lead_id,
    at: Moment.epoch(),
  }
}

pub fn ruling_at(order: Int, wordings: List<Text>, chosen: Str) -> Ruling {
  Ruling { id: order.zero_pad(4), scope, wordings, latest: decision_at(order, chosen) }
}

// Reads corrections such as "a>b b>c/map", which are logged in that order from 0. A source term
// follows the slash.
pub fn chapter_of(steps: Str, rulings: List<Ruling> = []) -> Chapter {
  var corrections = List<Correction>()
  for step in steps.words() {
    (change, source_term) = step.cut('/')
    (replaced, replacement) = change.cut('>')
    corrections.push(
      correction_at(
        corrections.size,
        replaced,
        replacement else panic("no >"),
        source_term: source_term else "",
      )
    )
  }

  Chapter { scope, corrections, rulings }
}

pub type Letter = a | b | c | d | e | f | g

// More than a dozen corrections among so few wordings would nearly always make one big circle.
pub fn drawn_chapter(steps: [(Letter, Letter)]) -> Chapter {
  var changes = steps.filter(step => step.0 != step.1)
  changes.truncate(12)
  chapter_of(changes.map(step => "{step.0.name}>{step.1.name}").join(" "))
}

// A slow, plain way to tell whether one or more corrections lead from one wording to another.
pub fn leads_to(chapter: Chapter, start: Str, goal: Str) -> Bool {
  var reached = Set<Text>()
  for _ in chapter.corrections {
    for step in chapter.corrections {
      if step.replaced == start or reached.has(step.replaced) { reached.add(step.replacement) }
    }
  }

  reached.has(goal)
}
