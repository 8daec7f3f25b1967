// Finding the book's wordings in a draft.
import unicode
import ../../share/spelling
import ../../src/model/advice { Term }

// `found` has a wording each time that it's in the draft.
pub data Markup { found: List<Text>, pieces: List<Piece> }

// A stretch of the draft, and the wording that it matches, if any.
pub data Piece { text: Text, wording: Text? = none }

// A word, a run of spaces or a single sign. `key` is what it's compared by.
data Token { text: Text, key: Text }

// Each wording's tokens, under the key of its first.
type Index = Map<Text, List<(Text, List<Token>)>>

// The pieces join up to give the draft. Where wordings overlap, the first wins, and then the
// longest.
pub fn mark_up(draft: Str, terms: [Term]) -> Markup {
  (tokens, index) = (tokens_of(draft), index_of(terms.map(it => it.wording)))
  var found = List<Piece>(), at = 0
  while at < tokens.size {
    (wording, length) = match best_match(tokens[at..], index) {
      some((matched, size)) => (some(matched), size)
      none => (none, 1)
    }

    text = text_of(tokens[at..at + length])
    if wording is none and found.size > 0 and found[found.size - 1].wording is none {
      found[found.size - 1].text += text
    } else {
      found.push(Piece { text, wording })
    }

    at += length
  }

  Markup { found: found.filter_map(it => it.wording), pieces: found }
}

// The wording that `tokens` begin with, and its length. If the book has it in several spellings, as
// when reviewers have corrected its capitals, the nearest one wins.
fn best_match(tokens: [Token], index: Index) -> (Text, Int)? {
  matches = (try index.get(tokens[0].key)).filter_map(((wording, wanted)) => {
    if starts_with(tokens, wanted) { some((wording, Int(wanted.size))) } else { none }
  })

  matches.min_by(
    ((wording, length)) => (
      -length,
      spelling.distance(wording, spelling.tidy(text_of(tokens[..length]))),
    )
  )
}

fn starts_with(tokens: [Token], wanted: [Token]) -> Bool {
  for i, token in wanted {
    if tokens.get(i)?.key != token.key { return false }
  }

  true
}

fn text_of(tokens: [Token]) -> Text { tokens.map(token => token.text).join("") }

fn index_of(wordings: [Text]) -> Index {
  var index: Index = Map()
  for wording in wordings {
    tokens = tokens_of(spelling.tidy(wording))
    first = tokens.first() else continue
    index.get_or_insert(first.key, []).push((wording, tokens))
  }

  index
}

fn tokens_of(text: Str) -> List<Token> {
  var runs = List<(Kind, Text)>()
  for character in unicode.graphemes(text) {
    char = character.chars.list().first() else panic("a character isn't empty")
    kind = kind_of(char)
    continues_run = runs.last() is some((last, _))
      and (spelling.is_invisible(char) or (kind == last and kind != :single))
    if not continues_run { runs.push((kind, "")) }
    runs[runs.size - 1].1.add(character)
  }

  runs.map(((_, run)) => Token { text: run, key: spelling.loose_key(run) })
}

type Kind = word | space | single

fn kind_of(char: Char) -> Kind {
  if char.is_space() { return :space }
  if unicode.is_word_char(char) and not is_unspaced(char) { :word } else { :single }
}

// In these scripts a word can start or end with no space, so each character stands alone.
// The ranges have the signs that Japanese scripts share, such as the long vowel mark.
fn is_unspaced(char: Char) -> Bool {
  unicode.script(char) is :han | :hiragana | :katakana | :hangul | :thai | :lao | :khmer | :myanmar
    or char is '\u{3000}'..='\u{30ff}' | '\u{ff66}'..='\u{ff9f}'
}
