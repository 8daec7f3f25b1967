// Why the answer that `checked_circles` accepts is right.
part of circles

spec data Steps { steps: List<Step> }

spec fn turned(steps: [Step]) -> [Step] { steps.map(step => (step.1, step.0)) }

spec fn has_only(next: Map<Text, List<Text>>, steps: [Step]) -> Bool {
  every from, targets in next {
    every to in targets { steps.has((from, to)) }
  }
}

spec fn is_downhill(group_of: Map<Text, Int>, from: Text, to: Text) -> Bool {
  group_of.get(from) is some(left) and group_of.get(to) is some(entered) and entered <= left
}

spec fn is_numbering(group_of: Map<Text, Int>, groups: [List<Text>]) -> Bool {
  (every wording, number in group_of { 0 <= number < groups.size and groups[number].has(wording) })
    and (every number, group in groups {
      every wording in group { group_of.get(wording) == number }
    })
}

spec fn is_round(steps: [Step], circle: [Text]) -> Bool {
  every one in circle {
    every other in circle { leads_to(steps, one, other) }
  }
}

// ## Trails

pub proof fn by_trail(steps: [Step], trail: [Text], from: Text, to: Text) {
  require is_trail(steps, trail, from, to)
  claim leads_to(steps, from, to)
}

proof fn by_way_of(steps: [Step], from: Text, middle: Text, to: Text) {
  require leads_to(steps, from, middle), leads_to(steps, middle, to)
  claim leads_to(steps, from, to)

  prove every first: Trail {
    every second: Trail {
      if is_trail(steps, first.wordings, from, middle)
          and is_trail(steps, second.wordings, middle, to) {
        leads_to(steps, from, to)
      }
    }
  } by {
    by_trail(steps, first.wordings + second.wordings[1..], from, to)
  }
}

proof fn turned_back(steps: [Step], from: Text, to: Text) {
  require leads_to(turned(steps), from, to)
  claim leads_to(steps, to, from)

  prove every trail: Trail {
    if is_trail(turned(steps), trail.wordings, from, to) { leads_to(steps, to, from) }
  } by {
    trail_turned_back(steps, trail.wordings, from, to)
  }
}

proof fn trail_turned_back(steps: [Step], trail: [Text], from: Text, to: Text) {
  require is_trail(turned(steps), trail, from, to)
  claim leads_to(steps, to, from)

  if trail.size > 1 {
    trail_turned_back(steps, trail[1..], trail[1], to)
    by_trail(steps, [trail[1], from], trail[1], from)
    by_way_of(steps, to, trail[1], from)
  }
}

// ## A group that passes the check is a circle

proof fn search_follows(
  steps: [Step],
  next: Map<Text, List<Text>>,
  start: Text,
  found: [Text],
  count: Int,
) {
  require has_only(next, steps), 0 <= count <= found.size
  require every i in 0..found.size {
    found[i] == start or any j in 0..i {
      next.get(found[j]) is some(targets) and targets.has(found[i])
    }
  }

  claim every i in 0..count { leads_to(steps, start, found[i]) }

  if count > 0 {
    search_follows(steps, next, start, found, count - 1)
    last = found[count - 1]
    by_trail(steps, [start], start, start)
    prove every j in 0..count - 1 {
      if steps.has((found[j], last)) { leads_to(steps, start, last) }
    } by {
      by_trail(steps, [found[j], last], found[j], last)
      by_way_of(steps, start, found[j], last)
    }
  }
}

proof fn round_from_first(steps: [Step], circle: [Text]) {
  require circle.size > 0
  require every wording in circle { leads_to(steps, circle[0], wording) }
  require every wording in circle { leads_to(turned(steps), circle[0], wording) }
  claim is_round(steps, circle)

  prove every one in circle {
    every other in circle { leads_to(steps, one, other) }
  } by {
    turned_back(steps, circle[0], one)
    by_way_of(steps, one, circle[0], other)
  }
}

// ## No circle spans two groups

proof fn trail_is_downhill(
  steps: [Step],
  group_of: Map<Text, Int>,
  trail: [Text],
  from: Text,
  to: Text,
) {
  require every step in steps { is_downhill(group_of, step.0, step.1) }
  require is_trail(steps, trail, from, to)
  claim from == to or is_downhill(group_of, from, to)

  if trail.size > 1 { trail_is_downhill(steps, group_of, trail[1..], trail[1], to) }
}

proof fn leads_downhill(steps: [Step], group_of: Map<Text, Int>, from: Text, to: Text) {
  require every step in steps { is_downhill(group_of, step.0, step.1) }
  require leads_to(steps, from, to)
  claim from == to or is_downhill(group_of, from, to)

  prove every trail: Trail {
    if is_trail(steps, trail.wordings, from, to) { from == to or is_downhill(group_of, from, to) }
  } by {
    trail_is_downhill(steps, group_of, trail.wordings, from, to)
  }
}

proof fn none_is_missed(steps: [Step], groups: [List<Text>], group_of: Map<Text, Int>) {
  require is_numbering(group_of, groups)
  require every step in steps { is_downhill(group_of, step.0, step.1) }
  require every group in groups {
    if group.size > 1 { group[0] != group[1] and is_round(steps, group) }
  }

  claim are_circles_of(groups.filter(group => group.size > 1), steps)

  prove every one: Text {
    every other: Text {
      if one != other and lead_to_each_other(steps, one, other) {
        group_of.get(one) is some(number)
          and group_of.get(other) == number
          and groups[number].size > 1
      }
    }
  } by {
    leads_downhill(steps, group_of, one, other)
    leads_downhill(steps, group_of, other, one)
  }
}
