fn numbered(input: [u8]) -> List<Text> {
  parse_all(lines(input), (number, text) => {
    if text == "bad" { fail Mistake { message: "it's bad" } }
    "{number} {text}"
  })
}

fn rejected_lines(input: [u8]) -> List<Int?> {
  _ = numbered(input) catch e { return e.problems.map(problem => problem.line_number) }
  []
}

test "blank lines and comments are left out, but counted" {
  expect numbered("").is_empty()
  expect numbered("a\n\n  #note\n \t\nb # note\nc #") == ["1 a", "5 b", "6 c"]
}

test "a # that's part of a word isn't a comment" {
  expect numbered("Mix #2\nC# mix") == ["1 Mix #2", "2 C# mix"]
}

test "spacing, CR LF and a byte-order mark make no difference" {
  expect numbered(concat([byte_order_mark, " a \t b\r\n#\r\nc\r\n"])) == ["1 a b", "3 c"]
}

test "every bad line is reported" {
  expect rejected_lines(concat(["bad\nfine\n", [0xff], "\nbad\na\u{1b}b"])) == [1, 3, 4, 5]
}

test "lines with another kind of ending can't hide in a comment" {
  end = each("\r", "\u{b}", "\u{c}", "\u{85}", "\u{2028}", "\u{2029}")
  expect rejected_lines("# January{end}dose{end}dose{end}") == [1]
  expect rejected_lines("dose # January{end}dose") == [1]
}

test "a comment may have any text, but has to be UTF-8" {
  expect numbered("#\t25 °C\r\na # 硝酸 🐟\r\n") == ["2 a"]
  expect rejected_lines(concat(["a\n# 25 ", [0xb0], "C\n"])) == [2]
}
