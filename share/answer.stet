// What the book tells a translator to use.
import ./spelling

pub const max_meanings = 6

pub type Meaning = Text
  where not it.is_blank() and it.char_count() <= 120, "Enter a name of up to 120 characters."

// A wording that was chosen by meaning keeps its meaning with it, wherever it's passed or shown.
pub data Answer { wording: Text, meaning: Meaning? = none }

// As a lead's answer is saved. It's left with no meaning if no valid name remains.
pub fn Answer.tidied(self) -> Answer {
  claim result.wording == @wording

  name = @meaning else return self
  Answer { ..self, meaning: Meaning.of(spelling.tidy(name)) }
}

pub fn have_wording(answers: [Answer], wording: Str) -> Bool {
  answers.any(it => it.wording == wording)
}

// Their order makes no difference.
pub fn are_same(ones: [Answer], others: [Answer]) -> Bool {
  claim result == every answer: Answer { ones.has(answer) == others.has(answer) }

  ones.all(it => others.has(it)) and others.all(it => ones.has(it))
}
