// Finding the book's wordings in a draft.
import unicode
import ../../share/spelling
import ../../src/model/advice { Advice, Term }

// `found` has a wording each time that it's in the draft.
pub data Markup { found: List<Text>, pieces: List<Piece> }

// A stretch of the draft, and the wording whose mark it takes, if any.
pub data Piece { text: Text, wording: Text? = none }

// A word, a run of spaces or a single sign. `key` is rough, so a match still has to be checked.
data Token { text: Text, key: Text }

// One of the book's wordings, ready to be compared.
data Pattern { term: Term, tokens: List<Token> }

// The patterns, under the key of their first token.
type Index = Map<Text, List<Pattern>>

// `start` and `end` count the draft's tokens.
data Match { wording: Text, seriousness: Int, start: Int, end: Int }

pub table seriousness(advice: Advice) -> Int {
  :replace(_) => 3
  :wait       => 2
  :depends(_) => 1
  :keep(_)    => 0
}

// The pieces join up to give the draft.
pub fn mark_up(draft: Str, terms: [Term]) -> Markup {
  tokens = tokens_of(draft)
  matches = matches_in(tokens, index_of(terms))
  Markup { found: matches.map(it => it.wording), pieces: pieces_of(tokens, matches) }
}

// Every wording that doesn't lie wholly inside a longer one, in the draft's order.
fn matches_in(tokens: [Token], index: Index) -> List<Match> {
  var matches = List<Match>()
  for start, token in tokens {
    patterns = index.get(token.key) else continue
    reached = matches.last()?.end else 0
    fitting = patterns.filter(
      it => start + it.tokens.size > reached
        and starts_with(tokens[start..], it.tokens)
        and is_spelled(it.term, text_of(tokens[start..start + it.tokens.size]))
    )
    length = fitting.map(it => it.tokens.size).max() else continue
    end = start + length
    term = meant(fitting.filter(it => it.tokens.size == length), text_of(tokens[start..end]))
    matches.push(Match { wording: term.wording, seriousness: seriousness(term.advice), start, end })
  }

  matches
}

fn is_spelled(term: Term, written: Str) -> Bool {
  written == term.wording
    or if term.is_exact_only {
      spelling.tidy(written) == spelling.tidy(term.wording)
    } else {
      spelling.are_alike(term.wording, written)
    }
}

// Capitals that could be either of two wordings get the more serious advice. But if one entry is
// about both, as when a lead chose "ss" over "ß", they're the one whose very letters they have.
fn meant(spellings: [Pattern], written: Str) -> Term {
  if spellings.size == 1 { return spellings[0].term }

  // An earlier release could save two wordings that differ only in what's now tidied away.
  if spellings.first_where(it => it.term.wording == written) is some(exact) { return exact.term }
  typed = spelling.tidy(written)
  var by_key = Map<Text, List<Pattern>>()
  for it in spellings {
    by_key.get_or_insert(spelling.loose_key(it.term.wording), []).push(it)
  }

  own = by_key.swap_remove(spelling.loose_key(typed)).map(patterns => nearest(patterns, typed))
  if own is some(term) and term.wording == typed { return term }
  others =
    by_key.map((_, patterns) => nearest(patterns, typed)).filter(it => it.headword != own?.headword)
  ([own].filter_map(it => it) + others).min_by(it => (-seriousness(it.advice), not it.is_ruled_out))
    else panic("a match has a spelling")
}

// The book can have a wording in several spellings, as when reviewers have corrected its capitals.
// If a lead has ruled one out, then no spelling passes just for being near the one that they chose.
fn nearest(spellings: [Pattern], typed: Str) -> Term {
  best = spellings.min_by(it => {
    rank = if text_of(it.tokens) == typed { 0 } else if it.term.is_ruled_out { 1 } else { 2 }
    (rank, spelling.distance(it.term.wording, typed))
  }) else panic("a match has a spelling")

  best.term
}

// Text that several wordings share goes to the most serious, and then to the first.
fn pieces_of(tokens: [Token], matches: [Match]) -> List<Piece> {
  var owners: List<Int?> = List.filled(tokens.size, none)
  for number, it in matches {
    for at in it.start..it.end {
      if owners[at] is some(owner) and matches[owner].seriousness >= it.seriousness { continue }
      owners[at] = number
    }
  }

  var pieces = List<Piece>()
  for at, token in tokens {
    if at == 0 or owners[at] != owners[at - 1] {
      pieces.push(Piece { text: "", wording: owners[at].map(owner => matches[owner].wording) })
    }

    pieces[pieces.size - 1].text += token.text
  }

  pieces
}

fn starts_with(tokens: [Token], wanted: [Token]) -> Bool {
  for i, token in wanted {
    if tokens.get(i)?.key != token.key { return false }
  }

  true
}

fn text_of(tokens: [Token]) -> Text { tokens.map(token => token.text).join("") }

fn index_of(terms: [Term]) -> Index {
  var index: Index = Map()
  for term in terms {
    tokens = tokens_of(spelling.tidy(term.wording))
    first = tokens.first() else continue
    index.get_or_insert(first.key, []).push(Pattern { term, tokens })
  }

  index
}

fn tokens_of(text: Str) -> List<Token> {
  var runs = List<(Kind, Text)>()
  for character in unicode.graphemes(text) {
    first = character.chars.list().first_where(char => not spelling.is_unseen(char))
    kind = first.map(char => kind_of(char)) else :single

    // A mark only comes by itself if something unseen has parted it from its letter.
    is_attached = first.map(char => unicode.mark_category(char) is not none) else true
    continues_run =
      runs.last() is some((last, _)) and (is_attached or (kind == last and kind != :single))
    if not continues_run { runs.push((kind, "")) }
    runs[runs.size - 1].1.add(character)
  }

  runs.map(((_, run)) => Token {
    text: run,
    key: spelling.rough_key(spelling.loose_key(spelling.without_unseen(run))),
  })
}

type Kind = word | space | single

fn kind_of(char: Char) -> Kind {
  if spelling.is_space(char) { return :space }
  if unicode.is_word_char(char) and not is_unspaced(char) { :word } else { :single }
}

// In these scripts a word can start or end with no space, so each character stands alone.
// The ranges have the signs that Japanese scripts share, such as the long vowel mark.
fn is_unspaced(char: Char) -> Bool {
  unicode.script(char) is :han | :hiragana | :katakana | :hangul | :thai | :lao | :khmer | :myanmar
    or char is '\u{3000}'..='\u{30ff}' | '\u{ff66}'..='\u{ff9f}'
}
