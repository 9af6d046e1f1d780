// Splits a file of notes or taps into words. Spaces or line breaks stand between them, and a #
// starts a comment.

// Unicode's line breaks, apart from LF. CR LF comes before CR, so that it counts as one.
const other_line_breaks: List<Text> = [
  "\r\n",
  "\r",
  "\u{b}",
  "\u{c}",
  "\u{85}",
  "\u{2028}",
  "\u{2029}",
]

// Every line break in `text` is an LF. `Str.lines` knows no other, so a comment would run past one
// and hide notes.
pub type TimeFile { text: Text }

pub fn TimeFile.new(contents: Str) -> TimeFile {
  var text: Text = contents
  for line_break in other_line_breaks { text = text.replace(line_break, "\n") }
  TimeFile { text }
}

// A word, with the number of its line.
pub data Word { text: Str, line: Int }

pub fn TimeFile.words(self) -> List<Word> {
  var found = List<Word>()
  for index, line in @text.lines() {
    for word in line.cut('#').0.words() { found.push(Word { text: word, line: index + 1 }) }
  }

  found
}
