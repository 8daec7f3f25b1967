fn all_chars() -> List<Char> {
  List
    .filled_by(0x110000, code => u32(code))
    .filter_map(code => Char.of(code))
    .filter(char => unicode.category(char) is not (:unassigned | :private_use))
}

// Unicode lists most of these. The others are control codes, and marks that stand in for a note or
// a picture.
fn shows_nothing(char: Char) -> Bool {
  unicode.is_default_ignorable(char)
    or (unicode.category(char) is :control and not char.is_space())
    or char is '\u{fff9}'..='\u{fffc}'
}

pub fn unseen_chars() -> List<Char> { all_chars().filter(shows_nothing) }

// In scripts that spell with no joiner or variation selector.
pub const plain_wordings: List<Text> = [
  "log in", "Acme™ 2.0", "l’été", "σύνδεση", "вход", "כניסה", "ログイン", "로그인", "เข้าสู่",
]

// The wording with something put before one of its characters, or after them all.
pub fn with_inserted(wording: Str, inserted: Str) -> List<Text> {
  starts = unicode.char_indices(wording).list().map(it => Int(it.0)) + [wording.size]
  starts.map(at => "{wording[..at]}{inserted}{wording[at..]}")
}

test "a character is left out of a wording just if nobody could see that it's there" {
  mistaken = all_chars().filter(char => (tidy("a{char}b") == "ab") != shows_nothing(char))
  expect mistaken.map(char => Int(u32(char)).hex(4)) == []
}

test "no character that shows nothing makes another wording, wherever it's put" {
  for char in unseen_chars() {
    for wording in plain_wordings {
      disguised = with_inserted(wording, "{char}") + with_inserted(wording, "\u{200d}{char}{char}")
      expect disguised.filter(it => loose_key(it) != loose_key(wording)) == []
    }
  }

  expect tidy("log\u{2800}in\u{2800}\u{fe0f}") == "log in"
}

test "a script that spells with some of them doesn't count the others" {
  for char in unseen_chars() {
    is_selector = char is '\u{fe00}'..='\u{fe0d}' | '\u{e0100}'..='\u{e01ef}'
    expect (loose_key("登{char}录") == "登录") != is_selector
    for wording in ["سیستم", "नमक"] {
      expect (loose_key("{char}{wording}{char}") == wording) != (char == '\u{200d}')
    }

    expect (loose_key("می{char}شود") == "میشود") != (char is '\u{200c}' | '\u{200d}')
  }

  expect tidy("می\u{200c}\u{200b}\u{200c}شود") == "می\u{200c}شود"
}

test "a joiner or a selector that changes how a wording is drawn is saved with it" {
  wording = each(
    "می\u{200c}خواهم",
    "ه\u{200d}.ش",
    "خانهٔ\u{200c}ما",
    "क्\u{200d}ष",
    "অ্যাপ র\u{200d}\u{09cd}যাম",
    "അവന്\u{200d}",
    "ශ්\u{200d}රී",
    "ᠬᠠᠷ\u{180e}ᠠ ᠠ\u{180b}",
    "葛\u{e0100}飾",
    "ל\u{5b7}\u{34f}\u{5b4}ם",
    "❤\u{fe0f}\u{200d}🔥 👩🏽\u{200d}💻 1\u{fe0f}\u{20e3}",
    "🏴\u{e0067}\u{e0062}\u{e0073}\u{e0063}\u{e0074}\u{e007f}",
  )

  expect tidy(wording) == wording
  expect loose_key(wording) != name_key(wording)
}

test "no character that may show nothing makes a different name" {
  invisible = all_chars().filter(char => unicode.is_default_ignorable(char))
  expect invisible.filter(char => name_key("{char}Ann {char} Lee{char}") != "ann lee") == []
}

test "every capital is the same as its small letter" {
  capitals = all_chars().filter(char => unicode.lower_char(char) != char)
  expect capitals.filter(char => loose_key("{char}a") != loose_key("{unicode.lower_char(char)}a"))
    == []
}

test "the short cut for plain text gives the same key" (drawn: Text) {
  expect loose_key(drawn) == straightened(lowered(tidy(without_emoji_forms(drawn))))
}

test "no character, and no way to space it, gets the wrong key by the short cut" {
  texts = all_chars().flat_map(char => ["A{char}", "{char} b", "a {char}"]).filter(is_plain)
  expect texts.filter(it => loose_key(it) != straightened(lowered(tidy(it)))) == []
}

// ## The ways to spell one wording

pub data Spelling { starts_with_capital: Bool, has_inner_capital: Bool, is_curly: Bool }

pub fn Spelling.written(self) -> Text {
  article = if @starts_with_capital { "L" } else { "l" }
  apostrophe = if @is_curly { "’" } else { "'" }
  noun = if @has_inner_capital { "Internet" } else { "internet" }
  "{article}{apostrophe}{noun}"
}

// Whether none of the book's spellings is like the typed one in every way that `found` is, and
// more.
pub fn is_nearest(found: Text?, typed: Spelling, book: [Spelling]) -> Bool {
  taken = book.first_where(it => it.written() == found) else return false
  unlike = differences(typed, taken)
  not book.any(other => other != taken and differences(typed, other).all(it => unlike.has(it)))
}

fn differences(one: Spelling, other: Spelling) -> List<Text> {
  var found = List<Text>()
  if one.starts_with_capital != other.starts_with_capital { found.push("start") }
  if one.has_inner_capital != other.has_inner_capital { found.push("inner") }
  if one.is_curly != other.is_curly { found.push("apostrophe") }
  found
}
