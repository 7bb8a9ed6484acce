import ./parsing

fn numbered(input: [u8]) -> List<Text> {
  outcomes = parsing.parse_each(lines(input), (number, text) => {
    if text == "bad" { fail Mistake { message: "it's bad" } }
    "{number} {text}"
  })

  parsing.gather(outcomes)
}

fn rejected_lines(input: [u8]) -> List<Int?> {
  _ = numbered(input) catch e { return e.problems.map(problem => problem.line_number) }
  []
}

test "blank lines and comments are left out, but counted" {
  expect numbered("").is_empty()
  expect numbered("a\n\n  #note\n \t\nb # note\nc #") == ["1 a", "5 b", "6 c"]
}

test "a # that's part of a word isn't a comment" {
  expect numbered("Mix #2\nC# mix") == ["1 Mix #2", "2 C# mix"]
}

test "spacing, CR LF and a byte-order mark make no difference" {
  expect numbered(concat([byte_order_mark, " a \t b\r\n#\r\nc\r\n"])) == ["1 a b", "3 c"]
}

test "every bad line is reported" {
  expect rejected_lines(concat(["bad\nfine\n", [0xff], "\nbad\na\u{1b}b"])) == [1, 3, 4, 5]
}

test "lines with another kind of ending can't hide in a comment" {
  end = each("\r", "\u{b}", "\u{c}", "\u{85}", "\u{2028}", "\u{2029}")
  expect rejected_lines("# January{end}dose{end}dose{end}") == [1]
  expect rejected_lines("dose # January{end}dose") == [1]
}

// Three lines, of which the second is blank and the last has no line ending.
const sample: List<Text> = [" a b # c", "", "# d"]

// Returns the sample with `extra` at one place in one of its lines.
fn sample_with(extra: [u8], index: Int, at: Int, ending: Str) -> List<u8> {
  var changed = sample.map(line => copy line.bytes)
  changed[index] = concat([changed[index][..at], extra, changed[index][at..]])
  changed.join(ending.bytes)
}

test "every control code but a tab and a line ending is reported, wherever it is" {
  ending = each("\n", "\r\n")
  index = each(0..sample.size)
  for at in 0..=sample[index].size {
    for code in 0..128 {
      makes_cr_lf = code == '\r' and at == sample[index].size and index < 2 and ending == "\n"
      is_allowed = code is ' '..='~' | '\t' | '\n' or makes_cr_lf
      rejected = rejected_lines(sample_with([u8(code)], index, at, ending))
      expect if is_allowed { rejected.is_empty() } else { rejected == [index + 1] }
    }
  }
}

test "a byte-order mark is reported by name anywhere but the very start, whatever comes with it" {
  start = each("", "\u{feff}")
  other_flaw = each<List<u8>>([], [0], [0x0c], [0xff])
  index = each(0..sample.size)
  for at in 0..=sample[index].size {
    input = concat([start, sample_with(concat([byte_order_mark, other_flaw]), index, at, "\n")])
    if start == "" and index == 0 and at == 0 {
      expect rejected_lines(input).is_empty() == other_flaw.is_empty()
    } else {
      expect rejected_lines(input) == [index + 1]
      expect numbered(input) fails e and e.problems[0].message.contains("byte-order mark")
    }
  }
}

test "a comment may have any text, but has to be UTF-8" {
  expect numbered("#\t25 °C\r\na # 硝酸 🐟\r\n") == ["2 a"]
  expect rejected_lines(concat(["a\n# 25 ", [0xb0], "C\n"])) == [2]
}
