// Wordings that can be looked up in any spelling: with other capitals, or the other apostrophe.
import ../../share/spelling { loose_key }

pub type Spellings { pub readonly wordings: Set<Text>, by_key: Map<Text, List<Text>> }
  claim is_index_of(@by_key, @wordings.keys())

pub fn Spellings.new(take wordings: Set<Text>) -> Spellings {
  claim result.wordings == wordings

  var by_key = Map<Text, List<Text>>()
  for wording in wordings.keys() { by_key.get_or_insert(loose_key(wording), []).push(wording) }
  Spellings { wordings, by_key }
}

pub fn Spellings.of(self, wording: Str) -> List<Text> {
  claim every other: Text {
    result.has(other) == (@wordings.has(other) and are_alike(other, wording))
  }

  if @wordings.is_empty() { return [] }
  @by_key.get(loose_key(wording)) else []
}

pub fn Spellings.covers(self, wording: Str) -> Bool {
  claim result == any other in @wordings { are_alike(other, wording) }

  not @wordings.is_empty() and (@wordings.has(wording) or @by_key.has(loose_key(wording)))
}

// ## What's proved

pub spec fn are_alike(one: Str, other: Str) -> Bool { loose_key(one) == loose_key(other) }

pub spec fn has_alike(wordings: [Text], wording: Str) -> Bool {
  any other in wordings { are_alike(other, wording) }
}

spec fn is_index_of(by_key: Map<Text, List<Text>>, wordings: [Text]) -> Bool {
  (every _, found in by_key { found.size > 0 }) and every key: Text {
    every wording: Text {
      (by_key.get(key) is some(found) and found.has(wording))
        == (wordings.has(wording) and loose_key(wording) == key)
    }
  }
}
