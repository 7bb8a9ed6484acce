// Which problems a file has, in the terms that parsing's claims use. None of this is ever run.
part of parsing

spec fn problem_from_parsing<T: Exact>(
  line: Line,
  parse: fn(Int, Str) -> T fails Mistake,
) -> Problem? {
  _ = parse(line.number, line.text()) catch mistake {
    return Problem { line_number: line.number, message: mistake.message }
  }

  none
}

spec fn problem_if_refused<T: Owned>(outcome: Outcome<T>) -> Problem? {
  if outcome is :refused(problem) { problem } else { none }
}

pub spec fn problems_among<T: Owned>(outcomes: [Outcome<T>]) -> [Problem] {
  outcomes.filter_map(outcome => problem_if_refused(outcome))
}

// Each line that isn't plain text has a problem with its number.
pub spec fn reports_flaws(input: [u8], problems: [Problem]) -> Bool {
  every i, line in source.written_lines(input) {
    source.is_plain_text(line) or any problem in problems { problem.line_number == i + 1 }
  }
}

pub spec fn are_on_different_lines(problems: [Problem]) -> Bool {
  every later in 0..problems.size {
    every earlier in 0..later { problems[earlier].line_number != problems[later].line_number }
  }
}

// If each outcome is refused only under its own line's number, `gather` reports no line twice.
pub proof fn reports_each_line_once<T: Owned>(lines: [Line], outcomes: [Outcome<T>]) {
  require outcomes.size == lines.size, source.are_in_order(lines)
  require every i, outcome in outcomes {
    if outcome is :refused(problem) { problem.line_number == lines[i].number }
  }

  spec problems = problems_among(outcomes)
  claim are_on_different_lines(problems)
  claim every problem in problems {
    any line in lines { problem.line_number == line.number }
  }

  if lines.size > 0 {
    reports_each_line_once(lines[..lines.size - 1], outcomes[..lines.size - 1])
  }
}
