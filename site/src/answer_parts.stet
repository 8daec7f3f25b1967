// The book's answers, in words. Each of these gives a wording's meaning along with it.
import locale
import ../../share/answer { Answer }
import ./quoting { quoted }

// What follows a wording, to say which of these answers' meanings it's for. It's empty if none.
pub fn for_meanings(answers: [Answer]) -> Text {
  names = answers.filter_map(it => it.meaning.map(name => quoted(name)))
  if names.is_empty() { "" } else { " for {names.join(" or ")}" }
}

pub fn quoted_answers(answers: [Answer]) -> Text {
  locale.list(answers.map(it => "{quoted(it.wording)}{for_meanings([it])}"), :conjunction)
}

// Wordings and meanings can be in any script, so each is kept in its own direction.
pub view Answers(answers: List<Answer>) {
  for i, answer in answers key i {
    if i > 0 { <span class="lead-in">{separator(i, answers.size)}</span> }
    <bdi>{answer.wording}</bdi>
    if answer.meaning is some(name) {
      <span class="lead-in meaning">" for “"<bdi>{name}</bdi>"”"</span>
    }
  }
}

fn separator(position: Int, count: Int) -> Str {
  if count == 2 { " or " } else if position == count - 1 { ", or " } else { ", " }
}
