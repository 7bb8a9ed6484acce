// Splits the tank file or the log into lines, and collects what's wrong with them.

// What's wrong with one line, in words for the user.
pub data Mistake { message: Text }

// The line number is none for something that's missing from the whole file.
pub data Problem { line_number: Int?, message: Text }

pub data Rejected { problems: List<Problem> }

// `bytes` isn't known to be text yet, so that a damaged line is reported like any other mistake.
pub data Line { number: Int, bytes: [u8] }

const byte_order_mark: [u8; 3] = [0xef, 0xbb, 0xbf]
const delete: u8 = 0x7f

// Returns every line that isn't blank or a comment.
pub fn lines(input: [u8]) -> List<Line> {
  claim are_lines_of(input, result)
  claim if every line in result { is_plain_text(line.bytes) } { is_all_text(input) }
  claim every i, written in written_lines(input) {
    is_plain_text(written) or any line in result { line.number == i + 1 and line.words() is none }
  }

  text = input.strip_prefix(byte_order_mark) else input
  var found = List<Line>()
  for at, line in text.lines() {
    invariant are_lines_among(written_lines(input), at, found)

    // A flawed line is kept whole, to be refused. Trimming could remove its flaw, and a comment
    // mustn't swallow damage, or what looks like the next line.
    bytes = if flaw_in(line) is none { without_comment(line.trim()) } else { line }
    if not bytes.is_empty() { found.push(Line { number: at + 1, bytes }) }
  }

  proof plain_lines_make_plain_text(text)
  found
}

// Within a line, only a # that stands alone begins a comment, so that "Mix #2" isn't read as "Mix".
fn without_comment(line: [u8]) -> [u8] {
  claim result == before_comment(line)

  if line.starts_with("#") { return line[..0] }

  for at in 1..line.size {
    is_word_end = at + 1 == line.size or line[at + 1].is_space()
    if line[at] == '#' and line[at - 1].is_space() and is_word_end { return line[..at] }
  }

  line
}

// Says why the line isn't plain text, or returns none if it is.
fn flaw_in(line: [u8]) -> Text? {
  claim (result is none) == is_plain_text(line)

  // Most lines are printable ASCII, and needn't be searched for each flaw.
  if line.all(byte => byte is ' '..='~') { return none }

  // The mark can't be seen, so it's named whatever else is wrong with the line.
  if line.contains(byte_order_mark) {
    return "the line has a byte-order mark in it, which may be where two files were joined"
  }

  if line.utf8() is none { return "the line isn't UTF-8 text" }
  if has_stray_break(line) { return "lines have to end with LF or CR LF" }
  if line.any(byte => (byte < ' ' and byte != '\t') or byte == delete) {
    return "the line has a control character in it"
  }

  none
}

// An editor may show what follows any of these as another line.
fn has_stray_break(line: [u8]) -> Bool {
  claim result == looks_like_two_lines(line)

  ["\r", "\u{b}", "\u{c}", "\u{85}", "\u{2028}", "\u{2029}"].any(mark => line.contains(mark))
}

// Returns the line's words, with one space between each two.
fn Line.text(self) -> Text {
  claim if @words() is some(words) { succeeds and result == words } else { fails }

  if flaw_in(@bytes) is some(message) { fail Mistake { message } }
  text = @bytes.utf8() else panic("a line with no flaw is UTF-8")
  text.words().list().join(" ")
}

pub type Outcome<T> = parsed(T) | refused(Problem)

// Parses each line by itself, given its number and text.
pub fn parse_each<T: Owned>(
  entries: [Line],
  parse: fn(Int, Str) -> T fails Mistake,
) -> List<Outcome<T>> {
  claim result.size == entries.size
  claim every i, line in entries {
    match result[i] {
      :parsed(item) => line.words() is some(text)
        and parse(line.number, text) returns parsed
        and identical(parsed, item)
      :refused(problem) =>
        problem.line_number == line.number and problem_from_parsing(line, parse) == problem
    }
  }

  // Every bad line has its problem once, in order and under its own number, and no good line has.
  claim problems_among(result) == entries.filter_map(line => problem_from_parsing(line, parse))

  outcomes = entries.map(line => parse_line(line, parse))

  // Each outcome has its own line's problem, so the two lists of problems agree all the way along.
  prove every i, line in entries {
    problem_if_refused(outcomes[i]) == problem_from_parsing(line, parse)
  }

  prove every n in 0..=entries.size {
    outcomes[..n].filter_map(outcome => problem_if_refused(outcome))
      == entries[..n].filter_map(line => problem_from_parsing(line, parse))
  }

  outcomes
}

fn parse_line<T: Owned>(line: Line, parse: fn(Int, Str) -> T fails Mistake) -> Outcome<T> {
  item = parse(line.number, line.text()) catch mistake {
    return :refused(Problem { line_number: line.number, message: mistake.message })
  }

  :parsed(item)
}

// Returns what every line was parsed as, or if any was refused, fails with all of their problems.
pub fn gather<T: Owned>(take outcomes: List<Outcome<T>>) -> List<T> {
  claim if succeeds {
    result.size == outcomes.size
      and every i, outcome in outcomes { outcome is :parsed(item) and identical(item, result[i]) }
  }

  claim if fails Rejected(e) {
    not e.problems.is_empty() and e.problems == problems_among(outcomes)
  }

  claim if fails Rejected(e) {
    every outcome in outcomes {
      if outcome is :refused(problem) { e.problems.has(problem) }
    }
      and every problem in e.problems {
        any outcome in outcomes { outcome is :refused(found) and found == problem }
      }
  }

  var parsed = List<T>(), problems = List<Problem>()
  parsed.reserve(outcomes.size)
  for outcome in take outcomes {
    match take outcome {
      :parsed(item) => parsed.push(item)
      :refused(problem) => problems.push(problem)
    }
  }

  if not problems.is_empty() { fail Rejected { problems } }
  parsed
}

// The file's lines as an editor numbers them, from 1, including blank lines and comments. Each is
// without its LF or CR LF.
spec fn written_lines(input: [u8]) -> List<List<u8>> {
  (if input.starts_with([0xef, 0xbb, 0xbf]) { input[3..] } else { input }).line_list()
}

spec fn looks_like_two_lines(line: [u8]) -> Bool {
  line.contains("\r")
    or line.contains("\u{b}")
    or line.contains("\u{c}")
    or line.contains("\u{85}")
    or line.contains("\u{2028}")
    or line.contains("\u{2029}")
}

spec fn is_comment_mark(line: [u8], at: Int) -> Bool {
  0 <= at < line.size
    and line[at] == '#'
    and (at == 0 or (line[at - 1].is_space() and (at == line.size - 1 or line[at + 1].is_space())))
}

spec fn before_comment(line: [u8]) -> [u8] {
  line[..range_list(0, line.size).find_where(at => is_comment_mark(line, at)) else line.size]
}

// What a line says. Only plain text can have a comment, or spaces around it.
spec fn content(line: [u8]) -> [u8] {
  if is_plain_text(line) { before_comment(line.trim()) } else { line }
}

// `found` has each line of the file that says something, once, in order and under its own number.
pub spec fn are_lines_of(input: [u8], found: [Line]) -> Bool {
  are_lines_among(written_lines(input), written_lines(input).size, found)
}

// The same, for the first `count` lines.
spec fn are_lines_among(written: [List<u8>], count: Int, found: [Line]) -> Bool {
  0 <= count <= written.size
    and every i in 0..count {
      content(written[i]).size == 0 or any line in found { line.number == i + 1 }
    }
    and every line in found {
      1 <= line.number <= count
        and line.bytes.size > 0
        and line.bytes == content(written[line.number - 1])
    }
    and are_in_order(found)
}

pub spec fn are_in_order(found: [Line]) -> Bool {
  every later in 0..found.size {
    every earlier in 0..later { found[earlier].number < found[later].number }
  }
}

// The line's words with one space between each two, or none if it isn't plain text.
pub spec fn Line.words(self) -> Str? {
  if is_plain_text(@bytes) { @bytes.word_list().join(" ").utf8() } else { none }
}

// The whole file is plain text, including its comments.
pub spec fn is_all_text(input: [u8]) -> Bool {
  has_no_control_codes(input)
    and has_no_mark_from(input, 1)
    and every line in written_lines(input) { is_plain_text(line) }
}

// Each line that isn't plain text has a problem with its number.
pub spec fn reports_flaws(input: [u8], problems: [Problem]) -> Bool {
  every i, line in written_lines(input) {
    is_plain_text(line) or any problem in problems { problem.line_number == i + 1 }
  }
}

// This lists what a file may have, byte by byte, so that no slip in splitting or trimming its lines
// can let a control code through.
spec fn has_no_control_codes(input: [u8]) -> Bool {
  every at, byte in input {
    byte is ' '..='~' | 0x80..=0xff | '\t' | '\n' or (byte == '\r' and input.get(at + 1) == '\n')
  }
}

// No byte-order mark begins at `start`, or at any later byte.
spec fn has_no_mark_from(input: [u8], start: Size) -> Bool {
  every at in start..input.size - 2 {
    not (input[at] == 0xef and input[at + 1] == 0xbb and input[at + 2] == 0xbf)
  }
}

spec fn is_plain_text(line: [u8]) -> Bool {
  is_utf8(line)
    and not looks_like_two_lines(line)
    and has_no_mark_from(line, 0)
    and every byte in line { byte is ' '..='~' | 0x80..=0xff | '\t' }
}

proof fn plain_lines_make_plain_text(text: [u8]) {
  claim if every line in text.line_list() { is_plain_text(line) } {
    has_no_control_codes(text) and has_no_mark_from(text, 0)
  }

  end = text.find_or_end('\n')
  if end < text.size { plain_lines_make_plain_text(text[end + 1..]) }
}

spec fn problem_from_parsing<T: Exact>(
  line: Line,
  parse: fn(Int, Str) -> T fails Mistake,
) -> Problem? {
  _ = parse(line.number, line.text()) catch mistake {
    return Problem { line_number: line.number, message: mistake.message }
  }

  none
}

spec fn problem_if_refused<T: Owned>(outcome: Outcome<T>) -> Problem? {
  if outcome is :refused(problem) { problem } else { none }
}

pub spec fn problems_among<T: Owned>(outcomes: [Outcome<T>]) -> [Problem] {
  outcomes.filter_map(outcome => problem_if_refused(outcome))
}

pub spec fn are_on_different_lines(problems: [Problem]) -> Bool {
  every later in 0..problems.size {
    every earlier in 0..later { problems[earlier].line_number != problems[later].line_number }
  }
}

// If each outcome is refused only under its own line's number, `gather` reports no line twice.
pub proof fn reports_each_line_once<T: Owned>(found: [Line], outcomes: [Outcome<T>]) {
  require outcomes.size == found.size, are_in_order(found)
  require every i, outcome in outcomes {
    if outcome is :refused(problem) { problem.line_number == found[i].number }
  }

  spec problems = problems_among(outcomes)
  claim are_on_different_lines(problems)
  claim every problem in problems {
    any line in found { problem.line_number == line.number }
  }

  if found.size > 0 {
    reports_each_line_once(found[..found.size - 1], outcomes[..found.size - 1])
  }
}
