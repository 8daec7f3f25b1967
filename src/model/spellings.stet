// Wordings that can be looked up in any spelling: with other capitals, or the other apostrophe.
import ../../share/spelling { Word }
import ./sets { union_of }

// Spellings that have the same letters have the same key. It's never none, but as an optional it
// lets proofs speak of any text's key without showing that the Unicode library returns.
pub fn key_of(wording: Str) -> Text? { spelling.loose_key(wording) }

fn rough_key_of(key: Text?) -> Text? { spelling.rough_key(try key) }

fn words_of(wording: Str) -> List<Word>? { spelling.words_of(wording) }

fn in_capitals(words: List<Word>?, others: List<Word>?) -> Bool? {
  spelling.are_in_capitals(try words, try others)
}

pub fn is_spelling_of(spelled: Str, wording: Str) -> Bool {
  claim result == are_alike(spelled, wording)

  spelling.are_alike(spelled, wording)
}

// For one wording, this is quicker than making `Spellings` of them all.
pub fn spellings_among(wordings: [Text], wording: Str) -> List<Text> {
  claim every it in result { wordings.has(it) and are_alike(it, wording) }

  rough_key = rough_key_of(key_of(wording))
  wordings.filter(it => rough_key_of(key_of(it)) == rough_key and is_spelling_of(it, wording))
}

// A wording that's ready to be compared, since a great many can share a rough key.
type Keyed { wording: Text, key: Text?, words: List<Word>? }
  claim @key == wording_key(@wording) and @words == wording_words(@wording)

fn Keyed.new(wording: Str) -> Keyed {
  claim result.wording == wording

  Keyed { wording, key: key_of(wording), words: words_of(wording) }
}

fn Keyed.is_alike(self, other: Keyed) -> Bool {
  proved require rough_wording_key(@wording) == rough_wording_key(other.wording)
  claim result == are_alike(@wording, other.wording)

  @key == other.key
    or in_capitals(@words, other.words) == true
    or in_capitals(other.words, @words) == true
}

// Under their rough keys.
type Index = Map<Text?, List<Keyed>>

pub type Spellings { pub readonly wordings: Set<Text>, index: Index }
  claim is_index_of(@index, @wordings.keys())

pub fn Spellings.new(take wordings: Set<Text>) -> Spellings {
  claim every wording: Text { result.wordings.has(wording) == wordings.has(wording) }

  var index: Index = Map()
  listed = wordings.keys()
  for at, wording in listed {
    invariant is_index_of(index, listed[..at])

    index.get_or_insert(rough_key_of(key_of(wording)), []).push(Keyed(wording))
  }

  Spellings { wordings, index }
}

pub fn Spellings.of(self, wording: Str) -> List<Text> {
  claim every other: Text {
    result.has(other) == (@wordings.has(other) and are_alike(other, wording))
  }

  near = @near(wording)
  if near.is_empty() { return [] }
  keyed = Keyed(wording)
  var alike = List<Text>()
  for at, it in near {
    invariant every other: Text {
      alike.has(other)
        == (are_alike(other, wording) and any done in near[..at] { done.wording == other })
    }

    if it.is_alike(keyed) { alike.push(it.wording) }
  }

  alike
}

// Those with the same rough key, which is all that can be alike.
fn Spellings.near(self, wording: Str) -> [Keyed] {
  from self
  claim every it in result {
    @wordings.has(it.wording) and rough_wording_key(it.wording) == rough_wording_key(wording)
  }

  claim every other in @wordings {
    if are_alike(other, wording) {
      any it in result { it.wording == other }
    }
  }

  prove every other in @wordings {
    if are_alike(other, wording) { rough_wording_key(other) == rough_wording_key(wording) }
  }

  if @wordings.is_empty() { return [] }
  if @index.get(rough_key_of(key_of(wording))) is some(found) { found } else { [] }
}

// The spellings of any of these, apart from themselves.
pub fn Spellings.variants_of(self, wordings: [Text]) -> List<Text> {
  claim every other: Text {
    result.has(other)
      == (@wordings.has(other) and has_alike(wordings, other) and not wordings.has(other))
  }

  (own, alike) = (Set.of(wordings), union_of(wordings, wording => @of(wording)).keys())
  prove every wording in wordings {
    every other in @of(wording) { alike.has(other) }
  }

  prove every other: Text {
    has_alike(wordings, other) == any wording in wordings { are_alike(other, wording) }
  }

  prove every other: Text {
    alike.has(other) == (@wordings.has(other) and has_alike(wordings, other))
  }

  alike.filter(other => not own.has(other))
}

pub fn Spellings.covers(self, wording: Str) -> Bool {
  claim result == any other in @wordings { are_alike(other, wording) }

  if @wordings.has(wording) { return true }
  near = @near(wording)
  if near.is_empty() { return false }
  keyed = Keyed(wording)
  near.any(it => it.is_alike(keyed))
}

// ## What's proved

// The proofs know only that each wording is alike to those with its key, that being alike goes both
// ways, and that it never changes. Tests say which spellings are alike.
pub spec fn are_alike(one: Str, other: Str) -> Bool {
  claim if result { rough_wording_key(one) == rough_wording_key(other) }

  have_same_letters(one, other) or is_capitals_of(one, other) or is_capitals_of(other, one)
}

pub spec fn have_same_letters(one: Str, other: Str) -> Bool {
  wording_key(one) == wording_key(other)
}

spec fn wording_key(wording: Str) -> Text? {
  opaque
  if wording.size <= Size.max_items() { key_of(wording) } else { none }
}

spec fn rough_wording_key(wording: Str) -> Text? {
  opaque
  if wording.size <= Size.max_items() { rough_key_of(key_of(wording)) } else { none }
}

spec fn wording_words(wording: Str) -> List<Word>? {
  opaque
  if wording.size <= Size.max_items() { words_of(wording) } else { none }
}

spec fn is_capitals_of(spelled: Str, wording: Str) -> Bool {
  opaque
  spelled.size <= Size.max_items()
    and wording.size <= Size.max_items()
    and rough_wording_key(spelled) == rough_wording_key(wording)
    and in_capitals(words_of(spelled), words_of(wording)) == true
}

pub spec fn has_alike(wordings: [Text], wording: Str) -> Bool {
  any other in wordings { are_alike(other, wording) }
}

spec fn is_index_of(index: Index, wordings: [Text]) -> Bool {
  every rough_key: Text? {
    every wording: Text {
      (index.get(rough_key) is some(found) and any it in found { it.wording == wording })
        == (wordings.has(wording) and rough_wording_key(wording) == rough_key)
    }
  }
}
