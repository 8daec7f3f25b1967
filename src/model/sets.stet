// `Set.of(items.flat_map(parts))`, with a claim that proofs can follow quickly.

pub fn union_of<T, U: Key + Copy + Owned>(items: [T], parts: fn(T) -> List<U>) -> Set<U> {
  claim every part: U {
    result.has(part) == any item in items { parts(item).has(part) }
  }

  var union = Set<U>()
  for item in items { add_all(edit union, parts(item)) }
  union
}

fn add_all<U: Key + Copy + Owned>(edit set: Set<U>, added: [U]) {
  claim every part: U { set.has(part) == ((old set).has(part) or added.has(part)) }

  for part in added { set.add(part) }
}
