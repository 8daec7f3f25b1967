// Following corrections from one wording to the next, to find where they lead back to the start.
part proofs/circles

import graph
import ./correction { Correction }

// A wording, and one that it was corrected to.
pub type Step = (Text, Text)

pub fn step_of(correction: Correction) -> Step { (correction.replaced, correction.replacement) }

// Returns the wordings of each circle, in the order that the corrections lead through them. Circles
// that share a wording are one, since no ruling could settle either of them alone.
pub fn find(corrections: [Correction]) -> List<List<Text>> {
  claim are_circles_of(result, corrections.map(step_of))

  steps = corrections.map(step_of)
  groups = graph.strongly_connected_components(steps.map(step => step.0), steps)
  checked_circles(groups, steps) else panic("the search for circles went wrong")
}

// The library's search isn't proved, so this checks its answer. Each wording has to be in one
// group, no step may lead to a later group, and a group's wordings have to lead to and from its
// first.
fn checked_circles(groups: [List<Text>], steps: [Step]) -> List<List<Text>>? {
  claim if result is some(circles) { are_circles_of(circles, steps) }

  group_of = try numbered(groups)
  var onward = Map<Text, List<Text>>(), back = Map<Text, List<Text>>()
  for at, (from, to) in steps {
    invariant every step in steps[..at] { is_downhill(group_of, step.0, step.1) }
    invariant has_only(onward, steps) and has_only(back, turned(steps))

    (left, entered) = (try group_of.get(from), try group_of.get(to))
    if entered > left { return none }
    if entered == left {
      prove turned(steps)[at] == (to, from)
      onward.get_or_insert(from, []).push(to)
      back.get_or_insert(to, []).push(from)
    }
  }

  circles = groups.filter(group => group.size > 1)
  for at, circle in circles {
    invariant every done in circles[..at] { is_round(steps, done) }

    if not spans(circle, onward) or not spans(circle, back) { return none }
    prove has_only(onward, Steps { steps }.steps)
      and has_only(back, Steps { steps: turned(steps) }.steps)
    proof round_from_first(steps, circle)
  }

  proof none_is_missed(steps, groups, group_of)
  circles
}

// Gives none if a wording comes twice.
fn numbered(groups: [List<Text>]) -> Map<Text, Int>? {
  claim if result is some(group_of) { is_numbering(group_of, groups) }
  claim if result is not none {
    every group in groups { group.size < 2 or group[0] != group[1] }
  }

  var group_of = Map<Text, Int>()
  for number, group in groups {
    for wording in group {
      if group_of.has(wording) { return none }
      group_of[wording] = number
    }
  }

  group_of
}

// Whether the circle's first wording leads to all of the others.
fn spans(circle: [Text], next: Map<Text, List<Text>>) -> Bool {
  require circle.size > 0
  claim every given: Steps {
    if result and has_only(next, given.steps) {
      every wording in circle { leads_to(given.steps, circle[0], wording) }
    }
  }

  reached = graph.reachable([circle[0]], wording => next.get(wording) else [])
  prove every given: Steps {
    if has_only(next, given.steps) {
      every wording in reached.keys() { leads_to(given.steps, circle[0], wording) }
    }
  } by {
    search_follows(given.steps, next, circle[0], reached.keys(), reached.size)
  }

  circle.all(wording => reached.has(wording))
}

// ## What a circle is

// A proof's own list of wordings, which can be of any length.
pub spec data Trail { wordings: List<Text> }

// Whether following steps, or none at all, can get from one wording to the other.
pub spec fn leads_to(steps: [Step], from: Text, to: Text) -> Bool {
  opaque
  any trail: Trail { is_trail(steps, trail.wordings, from, to) }
}

pub spec fn is_trail(steps: [Step], trail: [Text], from: Text, to: Text) -> Bool {
  trail.size > 0
    and trail[0] == from
    and trail[trail.size - 1] == to
    and every i in 1..trail.size { steps.has((trail[i - 1], trail[i])) }
}

pub spec fn lead_to_each_other(steps: [Step], one: Text, other: Text) -> Bool {
  leads_to(steps, one, other) and leads_to(steps, other, one)
}

// A circle has several wordings, which are all those that lead to and from any one of them.
pub spec fn is_circle(steps: [Step], circle: [Text]) -> Bool {
  circle.size > 1 and circle[0] != circle[1] and every one in circle {
    every other: Text { circle.has(other) == lead_to_each_other(steps, one, other) }
  }
}

pub spec fn are_circles_of(circles: [List<Text>], steps: [Step]) -> Bool {
  (every circle in circles { is_circle(steps, circle) }) and every one: Text {
    every other: Text {
      if one != other and lead_to_each_other(steps, one, other) {
        any circle in circles { circle.has(one) }
      }
    }
  }
}
