// Wordings, meanings and source terms inside the page's own sentences.

// A browser would join two right-to-left texts, with the signs between them, and draw them in the
// reverse order. So this sets each apart, as <bdi> does in markup.
pub fn quoted(text: Str) -> Text {
  if text.chars.list().any(may_run_leftward) { "“\u{2068}{text}\u{2069}”" } else { "“{text}”" }
}

// Unicode's blocks for right-to-left scripts, and its marks of direction.
fn may_run_leftward(char: Char) -> Bool {
  char is '\u{590}'..='\u{8ff}' | '\u{fb1d}'..='\u{fdff}' | '\u{fe70}'..='\u{fefe}'
    or char is '\u{10800}'..='\u{10fff}' | '\u{1e800}'..='\u{1efff}'
    or char is '\u{200f}' | '\u{202a}'..='\u{202e}' | '\u{2066}'..='\u{2068}'
}

expect quoted("l’été") == "“l’été”" and quoted("PDF קובץ") == "“\u{2068}PDF קובץ\u{2069}”"
