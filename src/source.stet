// Splits the tank file or the log into lines, and checks that each is plain text.
part source_rules

// What's wrong with one line, in words for the user.
pub data Mistake { message: Text }

// `bytes` isn't known to be text yet, so that a damaged line is reported like any other mistake.
pub data Line { number: Int, bytes: [u8] }

const byte_order_mark: [u8; 3] = [0xef, 0xbb, 0xbf]
const delete: u8 = 0x7f

// Returns every line that isn't blank or a comment.
pub fn lines(input: [u8]) -> List<Line> {
  claim are_lines_of(input, result)
  claim if every line in result { is_plain_text(line.bytes) } { is_all_text(input) }
  claim every i, written in written_lines(input) {
    is_plain_text(written) or any line in result { line.number == i + 1 and line.words() is none }
  }

  text = input.strip_prefix(byte_order_mark) else input
  var found = List<Line>()
  for at, line in text.lines() {
    invariant are_lines_among(written_lines(input), at, found)

    // A flawed line is kept whole, to be refused. Trimming could remove its flaw, and a comment
    // mustn't swallow damage, or what looks like the next line.
    bytes = if flaw_in(line) is none { without_comment(line.trim()) } else { line }
    if not bytes.is_empty() { found.push(Line { number: at + 1, bytes }) }
  }

  proof plain_lines_make_plain_text(text)
  found
}

// Within a line, only a # that stands alone begins a comment, so that "Mix #2" isn't read as "Mix".
fn without_comment(line: [u8]) -> [u8] {
  claim result == before_comment(line)

  if line.starts_with("#") { return line[..0] }

  for at in 1..line.size {
    is_word_end = at + 1 == line.size or line[at + 1].is_space()
    if line[at] == '#' and line[at - 1].is_space() and is_word_end { return line[..at] }
  }

  line
}

// Says why the line isn't plain text, or returns none if it is.
fn flaw_in(line: [u8]) -> Text? {
  claim (result is none) == is_plain_text(line)

  // Most lines are printable ASCII, and needn't be searched for each flaw.
  if line.all(byte => byte is ' '..='~') { return none }

  // The mark can't be seen, so it's named whatever else is wrong with the line.
  if line.contains(byte_order_mark) {
    return "the line has a byte-order mark in it, which may be where two files were joined"
  }

  if line.utf8() is none { return "the line isn't UTF-8 text" }
  if has_stray_break(line) { return "lines have to end with LF or CR LF" }
  if line.any(byte => (byte < ' ' and byte != '\t') or byte == delete) {
    return "the line has a control character in it"
  }

  none
}

// An editor may show what follows any of these as another line.
fn has_stray_break(line: [u8]) -> Bool {
  claim result == looks_like_two_lines(line)

  ["\r", "\u{b}", "\u{c}", "\u{85}", "\u{2028}", "\u{2029}"].any(mark => line.contains(mark))
}

// Returns the line's words, with one space between each two.
pub fn Line.text(self) -> Text {
  claim if @words() is some(words) { succeeds and result == words } else { fails }

  if flaw_in(@bytes) is some(message) { fail Mistake { message } }
  text = @bytes.utf8() else panic("a line with no flaw is UTF-8")
  text.words().list().join(" ")
}
