// Wordings that can be looked up in any spelling: with other capitals, or the other apostrophe.
import ../../share/spelling
import ./sets { union_of }

// Spellings that have the same letters have the same key. It's never none, but as an optional it
// lets proofs speak of any text's key without showing that the Unicode library returns.
pub fn key_of(wording: Str) -> Text? { spelling.loose_key(wording) }

fn rough_key_of(key: Text?) -> Text? { spelling.rough_key(try key) }

fn in_capitals(spelled: Str, wording: Str) -> Bool? { spelling.is_in_capitals(spelled, wording) }

pub fn is_spelling_of(spelled: Str, wording: Str) -> Bool {
  claim result == are_alike(spelled, wording)

  spelling.are_alike(spelled, wording)
}

// It keeps each wording's key, since one wording can have a great many spellings to compare.
data Keyed { wording: Text, key: Text? }

// Under their rough keys.
type Index = Map<Text?, List<Keyed>>

pub type Spellings { pub readonly wordings: Set<Text>, index: Index }
  claim is_index_of(@index, @wordings.keys())

pub fn Spellings.new(take wordings: Set<Text>) -> Spellings {
  claim every wording: Text { result.wordings.has(wording) == wordings.has(wording) }

  var index: Index = Map()
  listed = wordings.keys()
  for at, wording in listed {
    invariant is_index_of(index, listed[..at])

    key = key_of(wording)
    index.get_or_insert(rough_key_of(key), []).push(Keyed { wording, key })
  }

  Spellings { wordings, index }
}

pub fn Spellings.of(self, wording: Str) -> List<Text> {
  claim every other: Text {
    result.has(other) == (@wordings.has(other) and are_alike(other, wording))
  }

  if @wordings.is_empty() { return [] }
  key = key_of(wording)
  near = @index.get(rough_key_of(key)) else return []
  near.filter(it => it.key == key or is_spelling_of(it.wording, wording)).map(it => it.wording)
}

// The spellings of any of these, apart from themselves.
pub fn Spellings.variants_of(self, wordings: [Text]) -> List<Text> {
  claim every other: Text {
    result.has(other)
      == (@wordings.has(other) and has_alike(wordings, other) and not wordings.has(other))
  }

  (own, alike) = (Set.of(wordings), union_of(wordings, wording => @of(wording)).keys())
  alike.filter(other => not own.has(other))
}

pub fn Spellings.covers(self, wording: Str) -> Bool {
  claim result == any other in @wordings { are_alike(other, wording) }

  if @wordings.is_empty() { return false }
  if @wordings.has(wording) { return true }
  key = key_of(wording)
  near = @index.get(rough_key_of(key)) else return false
  near.any(it => it.key == key or is_spelling_of(it.wording, wording))
}

// ## What's proved

// The proofs know only that each wording is alike to those with its key, that being alike goes both
// ways, and that it never changes. Tests say which spellings are alike.
pub spec fn are_alike(one: Str, other: Str) -> Bool {
  have_same_letters(one, other) or is_capitals_of(one, other) or is_capitals_of(other, one)
}

pub spec fn have_same_letters(one: Str, other: Str) -> Bool {
  wording_key(one) == wording_key(other)
}

spec fn wording_key(wording: Str) -> Text? {
  opaque
  if wording.size <= Size.max_items() { key_of(wording) } else { none }
}

spec fn rough_wording_key(wording: Str) -> Text? { rough_key_of(wording_key(wording)) }

spec fn is_capitals_of(spelled: Str, wording: Str) -> Bool {
  opaque
  spelled.size <= Size.max_items()
    and wording.size <= Size.max_items()
    and rough_wording_key(spelled) == rough_wording_key(wording)
    and in_capitals(spelled, wording) == true
}

pub spec fn has_alike(wordings: [Text], wording: Str) -> Bool {
  any other in wordings { are_alike(other, wording) }
}

spec fn is_index_of(index: Index, wordings: [Text]) -> Bool {
  every rough_key: Text? {
    every it: Keyed {
      (index.get(rough_key) is some(found) and found.has(it))
        == (wordings.has(it.wording)
          and wording_key(it.wording) == it.key
          and rough_wording_key(it.wording) == rough_key)
    }
  }
}
