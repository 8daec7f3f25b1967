fn all_chars() -> List<Char> {
  List
    .filled_by(0x110000, code => u32(code))
    .filter_map(code => Char.of(code))
    .filter(char => unicode.category(char) is not (:unassigned | :private_use))
}

// These show nothing by themselves, but change how the characters next to them are drawn: joiners,
// fillers, variation selectors and the tags of a flag.
fn shapes_its_neighbors(char: Char) -> Bool {
  char is '\u{34f}' | '\u{115f}'..='\u{1160}' | '\u{17b4}'..='\u{17b5}' | '\u{180b}'..='\u{180f}'
    or char is '\u{200c}'..='\u{200d}' | '\u{3164}' | '\u{fe00}'..='\u{fe0f}' | '\u{ffa0}'
    or char is '\u{e0020}'..='\u{e007f}' | '\u{e0100}'..='\u{e01ef}'
}

test "a character is left out of a wording just if nobody could see that it's there" {
  mistaken = all_chars().filter(char => {
    is_control = unicode.category(char) is :control and not char.is_space()
    shows_nothing = unicode.is_default_ignorable(char) or is_control
    (tidy("a{char}b") == "ab") != (shows_nothing and not shapes_its_neighbors(char))
  })

  expect mistaken.map(char => Int(u32(char)).hex(4)) == []
}

test "no character that may show nothing makes a different name" {
  invisible = all_chars().filter(char => unicode.is_default_ignorable(char))
  expect invisible.filter(char => name_key("{char}Ann {char} Lee{char}") != "ann lee") == []
}

test "every capital is the same as its small letter" {
  capitals = all_chars().filter(char => unicode.lower_char(char) != char)
  expect capitals.filter(char => loose_key("{char}a") != loose_key("{unicode.lower_char(char)}a"))
    == []
}

test "the short cut for plain text gives the same key" (drawn: Text) {
  expect loose_key(drawn) == straightened(lowered(tidy(drawn)))
}

test "no character, and no way to space it, gets the wrong key by the short cut" {
  texts = all_chars().flat_map(char => ["A{char}", "{char} b", "a {char}"]).filter(is_plain)
  expect texts.filter(it => loose_key(it) != straightened(lowered(tidy(it)))) == []
}

// ## The ways to spell one wording

pub data Spelling { starts_with_capital: Bool, has_inner_capital: Bool, is_curly: Bool }

pub fn Spelling.written(self) -> Text {
  article = if @starts_with_capital { "L" } else { "l" }
  apostrophe = if @is_curly { "’" } else { "'" }
  noun = if @has_inner_capital { "Internet" } else { "internet" }
  "{article}{apostrophe}{noun}"
}

// Whether none of the book's spellings is like the typed one in every way that `found` is, and
// more.
pub fn is_nearest(found: Text?, typed: Spelling, book: [Spelling]) -> Bool {
  taken = book.first_where(it => it.written() == found) else return false
  unlike = differences(typed, taken)
  not book.any(other => other != taken and differences(typed, other).all(it => unlike.has(it)))
}

fn differences(one: Spelling, other: Spelling) -> List<Text> {
  var found = List<Text>()
  if one.starts_with_capital != other.starts_with_capital { found.push("start") }
  if one.has_inner_capital != other.has_inner_capital { found.push("inner") }
  if one.is_curly != other.is_curly { found.push("apostrophe") }
  found
}
