// When two pieces of text are the same wording.
import text_search
import unicode

// Removes the differences that nobody can see, which often come with text that's pasted. The
// zero-width joiners stay, since Persian and Indic scripts spell with them.
pub fn tidy(text: Str) -> Text {
  var visible = ""
  for char in text.chars {
    if not is_invisible(char) { visible.push_char(char) }
  }

  unicode.nfc(unicode.words(visible).join(" "))
}

// A soft hyphen, a zero-width space, a mark of direction, a word joiner or a byte order mark.
pub fn is_invisible(char: Char) -> Bool {
  char is '\u{ad}' | '\u{200b}' | '\u{200e}' | '\u{200f}' | '\u{2060}' | '\u{feff}'
}

// Two wordings have the same key if they differ only in capitals or the shape of an apostrophe.
pub fn loose_key(text: Str) -> Text { unicode.lower(tidy(text)).replace("’", "'") }

// A search ignores accents as well.
pub fn search_key(text: Str) -> Text { text_search.fold(loose_key(text)) }

expect tidy("  carte\u{a0} ban\u{ad}caire\n") == "carte bancaire"
expect tidy("cafe\u{301}") == "caf\u{e9}"
expect loose_key("L’Été") == loose_key("l'été")
expect loose_key("côte") != loose_key("côté") and loose_key("Maße") != loose_key("Masse")
