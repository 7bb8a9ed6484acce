// What a file's lines are, in the terms that source's claims use. None of this is ever run.
part of source

// The file's lines as an editor numbers them, from 1, including blank lines and comments. Each is
// without its LF or CR LF.
pub spec fn written_lines(input: [u8]) -> List<List<u8>> {
  (if input.starts_with([0xef, 0xbb, 0xbf]) { input[3..] } else { input }).line_list()
}

spec fn looks_like_two_lines(line: [u8]) -> Bool {
  line.contains("\r")
    or line.contains("\u{b}")
    or line.contains("\u{c}")
    or line.contains("\u{85}")
    or line.contains("\u{2028}")
    or line.contains("\u{2029}")
}

spec fn is_comment_mark(line: [u8], at: Int) -> Bool {
  0 <= at < line.size
    and line[at] == '#'
    and (at == 0 or (line[at - 1].is_space() and (at == line.size - 1 or line[at + 1].is_space())))
}

spec fn before_comment(line: [u8]) -> [u8] {
  line[..range_list(0, line.size).find_where(at => is_comment_mark(line, at)) else line.size]
}

// What a line says. Only plain text can have a comment, or spaces around it.
spec fn content(line: [u8]) -> [u8] {
  if is_plain_text(line) { before_comment(line.trim()) } else { line }
}

// `found` has each line of the file that says something, once, in order and under its own number.
pub spec fn are_lines_of(input: [u8], found: [Line]) -> Bool {
  are_lines_among(written_lines(input), written_lines(input).size, found)
}

// The same, for the first `count` lines.
spec fn are_lines_among(written: [List<u8>], count: Int, found: [Line]) -> Bool {
  0 <= count <= written.size
    and every i in 0..count {
      content(written[i]).size == 0 or any line in found { line.number == i + 1 }
    }
    and every line in found {
      1 <= line.number <= count
        and line.bytes.size > 0
        and line.bytes == content(written[line.number - 1])
    }
    and are_in_order(found)
}

pub spec fn are_in_order(found: [Line]) -> Bool {
  every later in 0..found.size {
    every earlier in 0..later { found[earlier].number < found[later].number }
  }
}

// The line's words with one space between each two, or none if it isn't plain text.
pub spec fn Line.words(self) -> Str? {
  if is_plain_text(@bytes) { @bytes.word_list().join(" ").utf8() } else { none }
}

// The whole file is plain text, including its comments.
pub spec fn is_all_text(input: [u8]) -> Bool {
  has_no_control_codes(input)
    and has_no_mark_from(input, 1)
    and every line in written_lines(input) { is_plain_text(line) }
}

// This lists what a file may have, byte by byte, so that no slip in splitting or trimming its lines
// can let a control code through.
spec fn has_no_control_codes(input: [u8]) -> Bool {
  every at, byte in input {
    byte is ' '..='~' | 0x80..=0xff | '\t' | '\n' or (byte == '\r' and input.get(at + 1) == '\n')
  }
}

// No byte-order mark begins at `start`, or at any later byte.
spec fn has_no_mark_from(input: [u8], start: Size) -> Bool {
  every at in start..input.size - 2 {
    not (input[at] == 0xef and input[at + 1] == 0xbb and input[at + 2] == 0xbf)
  }
}

pub spec fn is_plain_text(line: [u8]) -> Bool {
  is_utf8(line)
    and not looks_like_two_lines(line)
    and has_no_mark_from(line, 0)
    and every byte in line { byte is ' '..='~' | 0x80..=0xff | '\t' }
}

proof fn plain_lines_make_plain_text(text: [u8]) {
  claim if every line in text.line_list() { is_plain_text(line) } {
    has_no_control_codes(text) and has_no_mark_from(text, 0)
  }

  end = text.find_or_end('\n')
  if end < text.size { plain_lines_make_plain_text(text[end + 1..]) }
}
