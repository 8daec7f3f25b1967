// A slow, plain model of one client's and language's book, written from NOTES.md. It calls nothing
// in src/model/, and never compares ids to tell what came first, so that it can't share a mistake.
import ../share/answer { Answer }
import ./model/ruling { Stance }

// Each move makes this a new value, which no ruling has seen.
pub data Logged {
  id: Text,
  number: Int,  // in the order of logging, across all clients and languages
  author: Text,
  replaced: Text,
  replacement: Text,
  source_term: Text,
  move_id: Text? = none,
}

// Whether two spellings are of one wording. The tests' only letters are ASCII's and ß, and they
// have no wording with a small ss.
pub fn is_alike(one: Str, other: Str) -> Bool { in_capitals(one) == in_capitals(other) }

fn in_capitals(text: Str) -> Text { text.replace("’", "'").replace("ß", "SS").upper_ascii() }

pub data PlainRuling {
  wordings: List<Text>,
  choices: List<List<Answer>>,  // what each decision chose, oldest first
  before_choice: List<Logged>,  // what the book had when today's choice was made
  before_latest: List<Logged>,  // and when it was last upheld, or else made
}

pub fn PlainRuling.answers(self) -> List<Answer> { @choices.last() else never }

pub fn PlainRuling.chose(self, wording: Str) -> Bool { @answers().any(it => it.wording == wording) }

fn PlainRuling.covers(self, wording: Str) -> Bool { @wordings.any(it => is_alike(it, wording)) }

// Where a ruling has both "dß" and "DSS", each means only itself.
fn PlainRuling.takes_for(self, spelling: Str, wording: Str) -> Bool {
  alike = @wordings.filter(it => is_alike(it, spelling))
  letter_for_letter = alike.filter(it => it.contains("ß") == spelling.contains("ß"))
  (if letter_for_letter.is_empty() { alike } else { letter_for_letter }).has(wording)
}

pub fn PlainRuling.meant_by(self, logged: Logged) -> Answer? {
  @answers().first_where(it => it.meaning is some(name) and is_alike(name, logged.source_term))
}

fn PlainRuling.would_oppose(self, logged: Logged, only_answer: Str) -> Bool {
  brings_in_another = @wordings.any(it => it != only_answer and @takes_for(logged.replacement, it))
  logged.replacement != only_answer and (@covers(logged.replaced) or brings_in_another)
}

fn PlainRuling.is_opposed_by(self, logged: Logged) -> Bool {
  if @meant_by(logged) is some(answer) { return @would_oppose(logged, answer.wording) }
  chosen = @answers().map(it => it.wording)
  for one in chosen {
    for other in chosen {
      if one != other and @takes_for(logged.replaced, one) and other == logged.replacement {
        return true
      }
    }
  }

  chosen.all(it => @would_oppose(logged, it))
}

pub fn PlainRuling.stance_of(self, logged: Logged) -> Stance {
  takes_out = @covers(logged.replaced)
  if @before_choice.has(logged) {
    return if takes_out { :earlier } else { :outside }
  }

  if @is_opposed_by(logged) {
    return if @before_latest.has(logged) { :answered_challenge } else { :challenge }
  }

  is_clear = @answers().size == 1 or @meant_by(logged) is not none
  if takes_out and is_clear { :support } else { :outside }
}

pub fn PlainRuling.depends(self, wording: Str) -> Bool {
  @answers().size > 1
    and @chose(wording)
    and @before_latest.any(it => @takes_for(it.replaced, wording))
}

pub data PlainBook { logged: List<Logged> = [], rulings: List<PlainRuling> = [] }

pub fn PlainBook.wordings(self) -> List<Text> {
  distinct_sorted(@logged.flat_map(it => [it.replaced, it.replacement]))
}

pub fn PlainBook.ruling_on(self, wording: Str) -> PlainRuling? {
  @rulings.first_where(it => it.covers(wording))
}

// Whether this is another spelling of a ruling's choice, which needs no advice of its own.
pub fn PlainBook.counts_as_chosen(self, wording: Str) -> Bool {
  ruling = @ruling_on(wording) else return false
  own = ruling.wordings.filter(it => is_alike(it, wording))
  is_proposed = @logged.any(it => ruling.covers(it.replaced) and it.replacement == wording)
  begins_sentence = own.any(it => wording == "{it.first_bytes(1).upper_ascii()}{it[1..]}")
  not own.has(wording)
    and own.all(it => ruling.chose(it) and not @replacements(wording).has(it))
    and (begins_sentence or not is_proposed)
}

fn PlainBook.replacements(self, wording: Str) -> List<Text> {
  @logged.filter(it => it.replaced == wording).map(it => it.replacement)
}

// All that one or more corrections lead to, without leaving a ruled wording.
fn PlainBook.reached_from(self, wording: Str) -> Set<Text> {
  var reached = Set<Text>(), waiting: List<Text> = [wording]
  while waiting.pop() is some(next) {
    if @ruling_on(next) is not none { continue }
    for replacement in @replacements(next) {
      if not reached.has(replacement) { waiting.push(replacement) }
      reached.add(replacement)
    }
  }

  reached
}

// This is empty unless the wording is in an unsettled circle.
pub fn PlainBook.circle_with(self, wording: Str) -> List<Text> {
  @reached_from(wording).keys().filter(other => @reached_from(other).has(wording)).sorted()
}

// The wordings of the ruling or the unsettled circle that has this one, if any does.
pub fn PlainBook.disputed_with(self, wording: Str) -> List<Text> {
  @ruling_on(wording)?.wordings.sorted() else @circle_with(wording)
}

// Whether an unsettled circle has this wording, in any spelling.
pub fn PlainBook.is_held_back(self, wording: Str) -> Bool {
  @logged.any(it => is_alike(it.replaced, wording) and not @circle_with(it.replaced).is_empty())
}

fn PlainBook.is_disputed(self, wording: Str) -> Bool {
  @ruling_on(wording) is not none or @is_held_back(wording)
}

// Where following the corrections stops: at a ruling, a circle or a wording that nobody replaced.
fn PlainBook.ends_of(self, wording: Str) -> List<Text> {
  next = @replacements(wording)
  if next.is_empty() or @is_disputed(wording) { return [wording] }
  next.flat_map(it => @ends_of(it))
}

// This may have an answer twice.
pub fn PlainBook.answers_for(self, wording: Str) -> List<Answer> {
  if @ruling_on(wording) is some(ruling) { return ruling.answers() }
  if @is_held_back(wording) { return [] }
  steps = @logged.filter(it => it.replaced == wording)
  if steps.is_empty() { return [Answer { wording }] }
  var found = List<Answer>()
  for step in steps {
    match @ruling_on(step.replacement)?.meant_by(step) {
      some(answer) => found.push(answer)
      none => found.append(@answers_for(step.replacement))
    }
  }

  found
}

// The disputes that proposed this wording, if that's all that the book knows of it.
pub fn PlainBook.only_proposed_for(self, wording: Str) -> List<Text> {
  sources = @logged.filter(it => it.replacement == wording).map(it => it.replaced)
  is_only_proposed = @replacements(wording).is_empty()
    and not @is_disputed(wording)
    and sources.all(it => @is_disputed(it))
  if is_only_proposed { sources } else { [] }
}

fn PlainBook.is_covered_by(self, spelling: Str, wording: Str) -> Bool {
  spelling == wording or (is_alike(spelling, wording) and @is_disputed(wording))
}

// The corrections that take out or put in a wording that leads to any of these.
pub fn PlainBook.listed_under(self, ends: [Text]) -> List<Logged> {
  leading = @wordings()
    .filter(wording => @ends_of(wording).any(end => ends.any(it => @is_covered_by(end, it))))
  @logged.filter(it => leading.has(it.replaced) or leading.has(it.replacement))
}

// What a lead has to have seen before deciding on this wording's dispute.
pub fn PlainBook.bearing_on(self, wording: Str) -> List<Logged> {
  (listed, choices) = (@listed_under(@disputed_with(wording)), @choices_for(wording))
  has_circle_or_ruling = not @disputed_with(wording).is_empty()
  @logged.filter(it => {
    takes_out = choices.any(choice => is_alike(choice, it.replaced))
    puts_in = choices.any(choice => is_alike(choice, it.replacement))
    listed.has(it) or takes_out or (puts_in and (it.source_term != "" or not has_circle_or_ruling))
  })
}

pub fn PlainBook.is_open_to_ruling(self, wording: Str) -> Bool {
  not @replacements(wording).is_empty() and not @is_disputed(wording)
}

pub fn PlainBook.open_challenges(self, ruling: PlainRuling) -> Int {
  @logged.count(it => ruling.stance_of(it) is :challenge)
}

pub fn PlainBook.must_keep(self, logged: Logged) -> Bool {
  @ruling_on(logged.replaced) is some(ruling) and ruling.before_latest.has(logged)
}

pub fn PlainBook.choices_for(self, wording: Str) -> List<Text> {
  if @is_open_to_ruling(wording) {
    return distinct_sorted(
      [Text(wording)] + @replacements(wording).filter(it => not @is_disputed(it))
    )
  }

  ruling = @ruling_on(wording) else return @circle_with(wording)
  proposed = @logged.filter(it => ruling.covers(it.replaced)).map(it => it.replacement)
  free = proposed.filter(it => ruling.covers(it) or not @is_disputed(it))
  distinct_sorted(ruling.wordings + free)
}

pub fn PlainBook.decide(edit self, wording: Str, answers: List<Answer>) {
  (logged, chosen) = (copy @logged, answers.map(it => it.wording))
  position = @rulings.find_where(it => it.covers(wording)) else {
    wordings = distinct_sorted(@circle_with(wording) + [Text(wording)] + chosen)
    @rulings.push(PlainRuling {
      wordings,
      choices: [answers],
      before_choice: logged,
      before_latest: logged,
    })

    return
  }

  edit ruling = @rulings[position]
  if in_order(answers) != in_order(ruling.answers()) { ruling.before_choice = logged }
  ruling.wordings = distinct_sorted(ruling.wordings + chosen)
  ruling.choices.push(answers)
  ruling.before_latest = logged
}

// What's wrong with a decision's meanings, if anything.
pub fn fault_in(answers: [Answer]) -> Text? {
  if answers.size == 1 { return none }
  names = answers.map(it => Text(it.meaning else never))
  if names.any(name => names.count(it => is_alike(it, name)) > 1) {
    return "Another meaning has that name."
  }

  if distinct_sorted(answers.map(it => it.wording)).size == 1 {
    return "Every meaning has the same wording, so give it as one answer."
  }

  none
}

pub fn in_order(answers: [Answer]) -> List<Answer> {
  answers.sorted_by(it => "{it.wording} {it.meaning else ""}")
}

pub fn distinct_sorted(texts: [Text]) -> List<Text> { Set.of(texts).keys().sorted() }
