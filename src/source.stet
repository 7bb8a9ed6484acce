// Splits the tank file or the log into lines, and collects what's wrong with them.

// What's wrong with one line, in words for the user.
pub data Mistake { message: Text }

// The line number is none for something that's missing from the whole file.
pub data Problem { line_number: Int?, message: Text }

pub data Rejected { problems: List<Problem> }

// `bytes` isn't known to be text yet, so that a damaged line is reported like any other mistake.
pub data Line { number: Int, bytes: [u8] }

const byte_order_mark: [u8; 3] = [0xef, 0xbb, 0xbf]

// Returns every line that isn't blank or a comment.
pub fn lines(input: [u8]) -> List<Line> {
  var found = List<Line>(), number = 0
  for raw in (input.strip_prefix(byte_order_mark) else input).split('\n') {
    number += 1
    bytes = without_comment(raw.trim())
    if not bytes.is_empty() { found.push(Line { number, bytes }) }
  }

  found
}

// Within a line, only a # that stands alone begins a comment, so that "Mix #2" isn't read as "Mix".
fn without_comment(line: [u8]) -> [u8] {
  // This line will be refused, and a comment mustn't swallow what looks like the next one.
  if has_stray_break(line) { return line }
  if line.starts_with("#") { return line[..0] }

  for at in 1..line.size {
    is_word_end = at + 1 == line.size or line[at + 1].is_space()
    if line[at] == '#' and line[at - 1].is_space() and is_word_end { return line[..at] }
  }

  line
}

// An editor may show what follows any of these as another line.
fn has_stray_break(line: [u8]) -> Bool {
  ["\r", "\u{b}", "\u{c}", "\u{85}", "\u{2028}", "\u{2029}"].any(mark => line.contains(mark))
}

// Returns the line's words, with one space between each two.
fn Line.text(self) -> Text {
  text = @bytes.utf8() else fail Mistake { message: "the line isn't UTF-8 text" }
  if has_stray_break(@bytes) {
    fail Mistake { message: "lines have to end with LF or CR LF" }
  }

  if @bytes.any(byte => byte < ' ' and byte != '\t') {
    fail Mistake { message: "the line has a control character in it" }
  }

  text.words().list().join(" ")
}

// Parses each line, given its number and text. If any has a mistake, fails with all that do.
pub fn parse_all<T: Owned>(entries: [Line], parse: fn(Int, Str) -> T fails Mistake) -> List<T> {
  claim if succeeds { result.size == entries.size }
  claim if fails Rejected(e) { not e.problems.is_empty() }

  var parsed = List<T>(), problems = List<Problem>()
  for line in entries {
    item = parse(line.number, line.text()) catch mistake {
      problems.push(Problem { line_number: line.number, message: mistake.message })
      continue
    }

    parsed.push(item)
  }

  if not problems.is_empty() { fail Rejected { problems } }
  parsed
}
