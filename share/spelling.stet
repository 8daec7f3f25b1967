// When two pieces of text are the same wording.
import text_search
import unicode

// Removes the differences that nobody can see, which often come with text that's pasted.
pub fn tidy(text: Str) -> Text {
  var visible = ""
  for char in text.chars {
    if not is_invisible(char) { visible.push_char(char) }
  }

  unicode.nfc(unicode.words(visible).join(" "))
}

// A soft hyphen, a mark of direction, a control code or the like. The zero-width joiners and the
// Mongolian vowel separator aren't, since scripts spell with them, and nor are a flag's tags.
pub fn is_invisible(char: Char) -> Bool {
  if char is '\u{200c}' | '\u{200d}' | '\u{180e}' | '\u{e0020}'..='\u{e007f}' { return false }
  match unicode.category(char) {
    :format => unicode.is_default_ignorable(char)
    :control => not char.is_space()
    else => false
  }
}

// Two wordings have the same key if they differ only in capitals or the shape of an apostrophe.
pub fn loose_key(text: Str) -> Text {
  if is_plain(text) { unicode.lower(text) } else { straightened(lowered(tidy(text))) }
}

// Whether the text has nothing to tidy or straighten, which is quick to tell for common alphabets.
// Every search takes the key of every wording, so this saves much of its time.
fn is_plain(text: Str) -> Bool {
  var is_in_word = false
  for char in text.chars {
    is_visible = char is '!'..='~' | 'À'..='į' | 'ı'..='ɏ' | 'Α'..='ώ' | 'Ѐ'..='џ'
    if not is_visible and not (char == ' ' and is_in_word) { return false }
    is_in_word = is_visible
  }

  is_in_word
}

// Unicode's own rule would give the i a second dot.
pub fn lowered(text: Str) -> Text { unicode.lower(text.replace("İ", "i")) }

pub fn straightened(text: Str) -> Text { text.replace("’", "'") }

// How far apart two spellings of one wording are. The first letter counts for least, since any
// wording can begin a sentence.
pub fn distance(one: Str, other: Str) -> (Int, Bool) {
  (ones, others) = (one.chars.list(), other.chars.list())
  var count = 0
  for i in 1..max(ones.size, others.size) {
    if ones.get(i) != others.get(i) { count += 1 }
  }

  (count, ones.first() != others.first())
}

// Whether this spelling only gives the wording a capital to begin with.
pub fn is_capitalized(spelled: Str, wording: Str) -> Bool {
  distance(spelled, wording) == (0, true) and unicode.is_upper(spelled.chars.list()[0])
}

// For the names of people, clients and languages. A joiner or a variation selector may show
// nothing, so it mustn't be all that tells two of them apart.
pub fn name_key(name: Str) -> Text {
  var visible = ""
  for char in name.chars {
    if not unicode.is_default_ignorable(char) { visible.push_char(char) }
  }

  loose_key(visible)
}

// A search ignores accents as well.
pub fn search_key(text: Str) -> Text { text_search.fold(loose_key(text)) }

expect tidy("  carte\u{a0} ban\u{ad}caire\n") == "carte bancaire"
expect tidy("cafe\u{301}") == "caf\u{e9}"
expect loose_key("L’Été") == loose_key("l'été")
expect loose_key("côte") != loose_key("côté") and loose_key("Maße") != loose_key("Masse")
