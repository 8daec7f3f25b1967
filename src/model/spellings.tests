import unicode

// Whether a dispute over either covers the other.
fn cover_each_other(one: Text, other: Text) -> Bool {
  (there, back) = (Spellings(Set.of([one])).covers(other), Spellings(Set.of([other])).covers(one))
  expect there == back
  there
}

test "every letter is covered in the capitals that Unicode gives it" {
  letters = List
    .filled_by(0x20000, code => u32(code))
    .filter_map(code => Char.of(code))
    .filter(char => unicode.upper("{char}") != "{char}")
  wordings = letters.map(char => "a{char}")
  expect wordings.filter(it => not cover_each_other(it, unicode.upper(it))) == []
}

// A part of a word, and how a heading has it.
table Part   | small: Str | capitals: Str {
  sharp_s    | "aß"       | "ASS"
  double_s   | "ass"      | "ASS"
  umlaut     | "äss"      | "ÄSS"
  dotless_i  | "kı"       | "KI"
  dotted_i   | "li"       | "Lİ"
  accent     | "πό"       | "ΠΟ"
  no_accent  | "πο"       | "ΠΟ"
  breathing  | "πὂ"       | "ΠΟ"
  two_vowels | "ταϊ"      | "ΤΑΪ"
  both_marks | "ταΐ"      | "ΤΑΪ"
  set_apart  | "τάι"      | "ΤΑΪ"
  one_vowel  | "ταί"      | "ΤΑΙ"
}

data Drawn { first: Part, second: Part? }

fn Drawn.written(self, is_in_capitals: Bool) -> Text {
  parts = [some(@first), @second].filter_map(it => it)
  parts.map(it => if is_in_capitals { it.capitals } else { it.small }).join("")
}

test "a wording is covered whichever of its words are in capitals" (
  words: List<(Drawn, Bool)>,
  has_hyphens: Bool,
) {
  gap = if has_hyphens { "-" } else { " " }
  small = words.map(it => it.0.written(false)).join(gap)
  expect cover_each_other(small, words.map(it => it.0.written(it.1)).join(gap))
}

test "two words are one only if they're spelled the same, or one is the other in capitals" {
  for one in Part.all {
    for other in Part.all {
      expect cover_each_other(one.small, other.small) == (one == other)

      // Greek headings often leave out the dots that an accent turns into.
      lacks_dots = one is :set_apart and other is :one_vowel
      expect cover_each_other(one.small, other.capitals)
        == (one.capitals == other.capitals or lacks_dots)
    }
  }
}

test "capitals that keep the difference, or only begin a sentence, aren't the other wording" {
  (one, other) = each(
    ("Masse", "MAẞE"),
    ("Masse", "MAßE"),
    ("ποτέ", "ΠΌΤΕ"),
    ("ή", "Η"),
    ("ως", "Ώς"),
    ("côte", "COTE"),
    ("ışık", "Işık"),
  )

  expect not cover_each_other(one, other)
}
