// When two pieces of text are the same wording.
import text_search
import unicode

// Removes the differences that nobody can see, which often come with text that's pasted.
pub fn tidy(text: Str) -> Text {
  var kept = "", base = ' ', unseen = List<Char>()
  for char in "{text} ".chars {
    if is_unseen(char) {
      unseen.push(char)
      continue
    }

    for it in unseen {
      is_repeated = kept.ends_with("{it}") and not is_tag(it)
      if has_effect(it, base, char) and not is_repeated { kept.push_char(it) }
    }

    unseen.clear()
    shown = if is_space(char) { ' ' } else { char }
    kept.push_char(shown)
    if unicode.script(shown) is not :inherited { base = shown }
  }

  unicode.nfc(unicode.words(kept).join(" "))
}

// Whether it shows nothing by itself: a soft hyphen, a mark of direction, a joiner or the like.
pub fn is_unseen(char: Char) -> Bool {
  unicode.is_default_ignorable(char)
    or (unicode.category(char) is :control and not char.is_space())
    or char is '\u{fff9}'..='\u{fffc}'
}

fn is_tag(char: Char) -> Bool { char is '\u{e0020}'..='\u{e007f}' }

// The empty Braille cell looks like one too.
pub fn is_space(char: Char) -> Bool { char.is_space() or char == '\u{2800}' }

// Whether an unseen character can change how its neighbors are drawn. `base` is the character
// before it, apart from any accents.
fn has_effect(unseen: Char, base: Char, next: Char) -> Bool {
  script = unicode.script(base)
  match unseen {
    '\u{200c}' => uses_joiners(base) and uses_joiners(next)
    '\u{200d}' =>
      uses_joiners(base) or uses_joiners(next) or (is_picture(base) and is_picture(next))
    '\u{34f}' => script is :hebrew and unicode.mark_category(next) is not none
    '\u{180b}'..='\u{180f}' => script is :mongolian
    '\u{fe00}'..='\u{fe0d}' | '\u{e0100}'..='\u{e01ef}' => script is :han | :myanmar
    '\u{fe0e}' | '\u{fe0f}' => (base > '\u{7f}' and script is :common) or next == '\u{20e3}'
    else => is_tag(unseen) and base == '🏴'
  }
}

// A script that isn't known to do without them keeps them, so that no spelling is damaged.
fn uses_joiners(char: Char) -> Bool {
  script = unicode.script(char)
  script is not (:common | :inherited | :unknown | :latin | :greek | :cyrillic | :armenian)
    and script is not (:georgian | :hebrew | :ethiopic | :thai | :lao)
    and script is not (:han | :hiragana | :katakana | :bopomofo | :hangul)
}

fn is_picture(char: Char) -> Bool {
  char >= '←' and unicode.category(char) is :other_symbol | :modifier_symbol | :math_symbol
}

// Leaves out even those that a script spells with.
pub fn without_unseen(text: Str) -> Text {
  var visible = ""
  for char in text.chars {
    if not is_unseen(char) { visible.push_char(char) }
  }

  visible
}

// A sign's emoji form is saved as it was typed, but is only another spelling of the sign.
fn without_emoji_forms(text: Str) -> Text { text.replace("\u{fe0f}", "").replace("\u{fe0e}", "") }

// Whether these are spellings of one wording. Capitals can lose what tells two wordings apart, so
// "MASSE" is alike to both "Masse" and "Maße", which aren't alike to each other.
pub fn are_alike(one: Str, other: Str) -> Bool {
  (key, other_key) = (loose_key(one), loose_key(other))
  if key == other_key { return true }
  if rough_key(key) != rough_key(other_key) { return false }
  (words, others) = (words_of(one), words_of(other))
  are_in_capitals(words, others) or are_in_capitals(others, words)
}

// Two wordings have the same key if they have the same letters, whatever their capitals or the
// shape of an apostrophe.
pub fn loose_key(text: Str) -> Text {
  if is_plain(text) {
    unicode.lower(text)
  } else {
    straightened(lowered(tidy(without_emoji_forms(text))))
  }
}

// Whether the text has nothing to tidy or straighten, which is quick to tell for common alphabets.
// Every search takes the key of every wording, so this saves much of its time.
fn is_plain(text: Str) -> Bool {
  var is_in_word = false
  for char in text.chars {
    is_visible = char is '!'..='~' | 'À'..='į' | 'ı'..='ɏ' | 'Α'..='ώ' | 'Ѐ'..='џ'
    if not is_visible and not (char == ' ' and is_in_word) { return false }
    is_in_word = is_visible
  }

  is_in_word
}

// Unicode's own rule would give the i a second dot.
pub fn lowered(text: Str) -> Text { unicode.lower(text.replace("İ", "i")) }

pub fn straightened(text: Str) -> Text { text.replace("’", "'") }

// What's left of a loose key in capitals. Wordings that are alike share it, but so do some others.
pub fn rough_key(key: Str) -> Text {
  for char in key.chars {
    if is_greek(char) { return without_greek_marks(raised(key), keeps_dots: false) }
  }

  unicode.upper(key)
}

fn is_greek(char: Char) -> Bool { char is 'Ͱ'..='Ͽ' | 'ἀ'..='ῼ' }

// One word of a wording: in small letters, as it's written, and each way to put it in capitals.
pub type Word { small: Text, written: Text, capitals: List<Text> }

// One capital by itself may only begin a sentence, where "Η" is another word than "ή". So a wording
// of one letter is never taken for another's capitals.
pub fn words_of(text: Str) -> List<Word> {
  whole = tidy(without_emoji_forms(text))
  is_one_letter = whole.char_count() == 1
  unicode.split_where(whole, char => not unicode.is_word_char(char)).map(word => Word {
    small: lowered(word),
    written: if is_one_letter { "" } else { unicode.nfd(word.replace("İ", "I")) },
    capitals: capitals_of(lowered(word)),
  })
}

// Whether each word has the same letters as the other wording's, or is that word in capitals.
pub fn are_in_capitals(words: [Word], others: [Word]) -> Bool {
  if words.size != others.size { return false }
  for i, word in words {
    if word.small != others[i].small and not others[i].capitals.has(word.written) { return false }
  }

  true
}

// Greek capitals drop their accents. Where one set two vowels apart, careful writers put dots on
// the second, as in "ΤΣΑΪ" for "τσάι".
fn capitals_of(word: Str) -> List<Text> {
  capitals = raised(word)
  dotted = capitals.replace("\u{301}Ι", "Ι\u{308}").replace("\u{301}Υ", "Υ\u{308}")
  [capitals, without_greek_marks(capitals), without_greek_marks(dotted)]
}

// In capitals, with each accent as a character of its own.
fn raised(text: Str) -> Text { unicode.upper(unicode.nfd(text)) }

fn without_greek_marks(text: Str, keeps_dots: Bool = true) -> Text {
  var bare = "", follows_greek = false
  for char in text.chars {
    if char is not '\u{300}'..='\u{36f}' {
      follows_greek = is_greek(char)
    } else if follows_greek and not (keeps_dots and char == '\u{308}') {
      continue
    }

    bare.push_char(char)
  }

  bare
}

// How far apart two spellings of one wording are. The first letter counts for least, since any
// wording can begin a sentence.
pub fn distance(one: Str, other: Str) -> (Int, Bool) {
  (ones, others) = (one.chars.list(), other.chars.list())
  var count = 0
  for i in 1..max(ones.size, others.size) {
    if ones.get(i) != others.get(i) { count += 1 }
  }

  (count, ones.first() != others.first())
}

// Whether this spelling only gives the wording a capital to begin with.
pub fn is_capitalized(spelled: Str, wording: Str) -> Bool {
  distance(spelled, wording) == (0, true) and unicode.is_upper(spelled.chars.list()[0])
}

// For the names of people, clients and languages. A joiner or a variation selector may show
// nothing, so it mustn't be all that tells two of them apart.
pub fn name_key(name: Str) -> Text { loose_key(without_unseen(name)) }

// A search ignores accents as well.
pub fn search_key(text: Str) -> Text { text_search.fold(loose_key(text)) }

expect tidy("  carte\u{a0} ban\u{ad}caire\n") == "carte bancaire"
expect tidy("cafe\u{301}") == "caf\u{e9}"
expect loose_key("L’Été") == loose_key("l'été")
expect loose_key("côte") != loose_key("côté") and loose_key("Maße") != loose_key("Masse")
