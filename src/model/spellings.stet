// Wordings that can be looked up in any spelling: with other capitals, or the other apostrophe.
import ../../share/spelling
import ./sets { union_of }

// All the spellings of one wording have the same key. It's never none, but as an optional it lets
// proofs speak of any text's key without showing that the Unicode library returns.
pub fn key_of(wording: Str) -> Text? { spelling.loose_key(wording) }

pub type Spellings { pub readonly wordings: Set<Text>, by_key: Map<Text?, List<Text>> }
  claim is_index_of(@by_key, @wordings.keys())

pub fn Spellings.new(take wordings: Set<Text>) -> Spellings {
  claim every wording: Text { result.wordings.has(wording) == wordings.has(wording) }

  var by_key = Map<Text?, List<Text>>()
  listed = wordings.keys()
  for at, wording in listed {
    invariant is_index_of(by_key, listed[..at])

    by_key.get_or_insert(key_of(wording), []).push(wording)
  }

  Spellings { wordings, by_key }
}

pub fn Spellings.of(self, wording: Str) -> List<Text> {
  claim every other: Text {
    result.has(other) == (@wordings.has(other) and are_alike(other, wording))
  }

  if @wordings.is_empty() { return [] }
  @by_key.get(key_of(wording)) else []
}

// The spellings of any of these, apart from themselves.
pub fn Spellings.variants_of(self, wordings: [Text]) -> List<Text> {
  claim every other: Text {
    result.has(other)
      == (@wordings.has(other) and has_alike(wordings, other) and not wordings.has(other))
  }

  (own, alike) = (Set.of(wordings), union_of(wordings, wording => @of(wording)).keys())
  alike.filter(other => not own.has(other))
}

pub fn Spellings.covers(self, wording: Str) -> Bool {
  claim result == any other in @wordings { are_alike(other, wording) }

  not @wordings.is_empty() and (@wordings.has(wording) or @by_key.has(key_of(wording)))
}

// ## What's proved

// The proofs know only that a spelling always has the same key. Tests say which spellings share
// one.
pub spec fn wording_key(wording: Str) -> Text? {
  opaque
  if wording.size <= Size.max_items() { key_of(wording) } else { none }
}

pub spec fn are_alike(one: Str, other: Str) -> Bool { wording_key(one) == wording_key(other) }

pub spec fn has_alike(wordings: [Text], wording: Str) -> Bool {
  any other in wordings { are_alike(other, wording) }
}

spec fn is_index_of(by_key: Map<Text?, List<Text>>, wordings: [Text]) -> Bool {
  (every _, found in by_key { found.size > 0 }) and every key: Text? {
    every wording: Text {
      (by_key.get(key) is some(found) and found.has(wording))
        == (wordings.has(wording) and wording_key(wording) == key)
    }
  }
}
