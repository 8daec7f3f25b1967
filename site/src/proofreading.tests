import ../../share/spelling { Spelling, is_nearest, plain_wordings, unseen_chars, with_inserted }

fn term(wording: Str, advice: Advice) -> Term { Term { wording, advice, headword: wording } }

fn pieces(draft: Str, wordings: [Text]) -> List<Piece> {
  mark_up(draft, wordings.map(wording => term(wording, :keep([])))).pieces
}

// Writes each match as [what the draft has=the book's wording].
fn marked(draft: Str, wordings: List<Text>) -> Text {
  pieces(draft, wordings)
    .map(piece => piece.wording.map(wording => "[{piece.text}={wording}]") else piece.text)
    .join("")
}

test "a wording is found whole, whatever its capitals, spaces and apostrophes" {
  expect marked("Log\n in to the blog in town", ["log in"])
    == "[Log\n in=log in] to the blog in town"
  expect marked("L’accès, l'acces", ["l'accès"]) == "[L’accès=l'accès], l'acces"
  expect marked("log\u{202c} in", ["\u{202a}log in"]) == "[log\u{202c} in=\u{202a}log in]"
  expect marked("Waren\u{ad}korb", ["Korb", "Warenkorb"]) == "[Waren\u{ad}korb=Warenkorb]"
}

test "no character that shows nothing hides a wording, in the draft or in the book" {
  // Most of them are variation selectors and tags, so a few of those stand for the rest.
  for char in unseen_chars().filter(it => it < '\u{e0022}' or it == '\u{e0100}') {
    for wording in plain_wordings {
      missed = with_inserted(wording, "{char}").filter(it => {
        mark_up("({it})", [term(wording, :wait)]).found != [wording]
          or mark_up(wording, [term(it, :wait)]).found != [it]
      })

      expect missed == []
    }
  }
}

test "a wording isn't found without a joiner that it's spelled with" {
  (joined, apart) = each(("میشود", "می\u{200c}شود"), ("កខ", "ក\u{200c}ខ"))
  expect marked(joined, [apart]) == joined and marked(apart, [joined]) == apart
}

test "wordings that were saved with and without an unseen character each keep their advice" {
  expect marked("ok\u{200d}, ok", ["ok", "ok\u{200d}"]) == "[ok\u{200d}=ok\u{200d}], [ok=ok]"
}

test "a Turkish wording is found at the start of a sentence" {
  expect marked("İptal edin", ["iptal"]) == "[İptal=iptal] edin"
}

test "the longest wording wins, and then the exact spelling" {
  expect marked("e-mail, mail", ["mail", "e-mail"]) == "[e-mail=e-mail], [mail=mail]"
  expect marked("carte bleue", ["carte", "carte bleue"]) == "[carte bleue=carte bleue]"
  expect marked("web Web", ["Web", "web"]) == "[web=web] [Web=Web]"
}

test "a capital at the start of a sentence doesn't hide the wrong apostrophe" {
  expect marked("L'accès", ["l’accès", "l'accès"]) == "[L'accès=l'accès]"
}

test "a draft is held to the book's nearest spelling" (
  typed: Spelling,
  first: Spelling,
  more: List<Spelling>,
) {
  known = [first] + more
  [piece] = pieces(typed.written(), known.map(it => it.written())) else never
  expect is_nearest(piece.wording, typed, known)
}

test "a script without spaces needs none round a wording" {
  expect marked("ここでログインしてください", ["ログイン"])
    == "ここで[ログイン=ログイン]してください"
}

test "a Japanese wording is found before Latin letters, and however its marks were typed" {
  expect marked("ユーザーIDを", ["ユーザー"]) == "[ユーザー=ユーザー]IDを"
  expect marked("ロク\u{3099}イン", ["ログイン"]) == "[ロク\u{3099}イン=ログイン]"
}

test "a Thai wording isn't found in one that has another tone" { expect marked("ที่", ["ที"]) == "ที่" }

// Unicode lists the letters that each script uses, including those that it shares with another.
fn letters_of(script: Str) -> List<Char> {
  var letters = List<Char>()
  for range in (unicode.property_ranges("scx={script}") else never).chunks(2) {
    for code in range[0]..=range[1] { letters.push(Char(u32(code))) }
  }

  // Thai shares a modifier apostrophe with scripts that have spaces.
  letters.filter(it => unicode.is_letter(it) and it != 'ʼ')
}

test "a wording in an unspaced script is found, whatever its last letter and what follows" {
  script = each("Hiragana", "Katakana", "Hangul", "Thai", "Lao", "Khmer", "Myanmar")
  letters = letters_of(script).filter(it => not unicode.is_default_ignorable(it))
  missed = letters.filter(last => {
    wording = spelling.tidy("{letters[0]}{last}")
    draft = "A{unicode.nfd(wording)}1"
    pieces(draft, [wording]).map(it => it.wording) != [none, some(wording), none]
  })

  expect missed == []
}

test "a wording isn't found in a character that has a further mark" {
  (wording, mark) = each(("ที", "\u{e48}"), ("ク", "\u{3099}"), ("하", "\u{11ab}"), ("e", "\u{301}"))
  expect marked("{wording}{mark}", [wording]) == "{wording}{mark}"
}

test "the pieces join up to give the draft" (start: Text, wording: Text, end: Text) {
  draft = "{start} {wording} {end}"
  expect pieces(draft, [wording]).map(piece => piece.text).join("") == draft
}

// ## Wordings that overlap

table Word | latin: Str | kana: Str {
  a        | "a"        | "あ"
  b        | "b"        | "い"
}

// From the least serious to the most.
table Mark   | advice: Advice {
  right      | :keep([])
  depending  | :depends([])
  waiting    | :wait
  to_replace | :replace([])
}

data Phrase { first: Word, second: Word?, third: Word?, mark: Mark }

data Place { start: Int, end: Int, wording: Text, mark: Mark }

fn written(words: [Word], has_spaces: Bool) -> Text {
  if has_spaces { words.map(it => it.latin).join(" ") } else { words.map(it => it.kana).join("") }
}

test "each wording is found unless it's inside a longer one, and a word takes its most serious mark" (
  words: List<Word>,
  phrases: List<Phrase>,
  has_spaces: Bool,
) {
  var book = Map<Text, Mark>()
  for it in phrases {
    book[written([some(it.first), it.second, it.third].filter_map(word => word), has_spaces)] =
      it.mark
  }

  var places = List<Place>()
  for start in 0..words.size {
    for end in start + 1..=min(start + 3, words.size) {
      wording = written(words[start..end], has_spaces)
      if book.get(wording) is some(mark) { places.push(Place { start, end, wording, mark }) }
    }
  }

  expected = places.filter(
    it => not places.any(other => other != it and other.start <= it.start and it.end <= other.end)
  )

  draft = written(words, has_spaces)
  markup = mark_up(draft, book.map((wording, mark) => term(wording, mark.advice)))
  expect markup.found == expected.map(it => it.wording)
  expect markup.pieces.map(it => it.text).join("") == draft

  marks = markup.pieces.flat_map(piece => {
    mark = piece.wording.map(wording => Int(book.get(wording) else never))
    List.filled(piece.text.replace(" ", "").char_count(), mark)
  })

  for at, mark in marks {
    expect mark == expected.filter(it => it.start <= at < it.end).map(it => Int(it.mark)).max()
  }
}

test "a long draft is checked against many wordings that nest and overlap" {
  nested = List.filled_by(60, n => term("a ".repeat(n) + "a", :wait))
  numbered = List.filled_by(1500, n => term("end {n}", :keep([])))
  markup = mark_up("a ".repeat(1000) + "end 7 word ".repeat(1000), nested + numbered)
  expect markup.found
    == List.filled(1000 - 59, nested[59].wording) + List.filled(1000, Text("end 7"))
}
