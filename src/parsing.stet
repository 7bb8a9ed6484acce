// Parses a file's lines one by one, and collects the results, or else all of their problems.
import ./source { Line, Mistake }

part parsing_rules

// The line number is none for something that's missing from the whole file.
pub data Problem { line_number: Int?, message: Text }

pub data Rejected { problems: List<Problem> }

// What became of one line.
pub type Outcome<T> = parsed(T) | refused(Problem)

// Parses each line by itself, given its number and text.
pub fn parse_each<T: Owned>(
  lines: [Line],
  parse: fn(Int, Str) -> T fails Mistake,
) -> List<Outcome<T>> {
  claim result.size == lines.size
  claim every i, line in lines {
    match result[i] {
      :parsed(item) => line.words() is some(text)
        and parse(line.number, text) returns parsed
        and identical(parsed, item)
      :refused(problem) =>
        problem.line_number == line.number and problem_from_parsing(line, parse) == problem
    }
  }

  // Every bad line has its problem once, in order and under its own number, and no good line has.
  claim problems_among(result) == lines.filter_map(line => problem_from_parsing(line, parse))

  outcomes = lines.map(line => parse_line(line, parse))

  // Each outcome has its own line's problem, so the two lists of problems agree all the way along.
  prove every i, line in lines {
    problem_if_refused(outcomes[i]) == problem_from_parsing(line, parse)
  }

  prove every n in 0..=lines.size {
    outcomes[..n].filter_map(outcome => problem_if_refused(outcome))
      == lines[..n].filter_map(line => problem_from_parsing(line, parse))
  }

  outcomes
}

fn parse_line<T: Owned>(line: Line, parse: fn(Int, Str) -> T fails Mistake) -> Outcome<T> {
  item = parse(line.number, line.text()) catch mistake {
    return :refused(Problem { line_number: line.number, message: mistake.message })
  }

  :parsed(item)
}

// Returns what every line was parsed as, or if any was refused, fails with all of their problems.
pub fn gather<T: Owned>(take outcomes: List<Outcome<T>>) -> List<T> {
  claim if succeeds {
    result.size == outcomes.size
      and every i, outcome in outcomes { outcome is :parsed(item) and identical(item, result[i]) }
  }

  claim if fails Rejected(e) {
    not e.problems.is_empty() and e.problems == problems_among(outcomes)
  }

  claim if fails Rejected(e) {
    every outcome in outcomes {
      if outcome is :refused(problem) { e.problems.has(problem) }
    }
      and every problem in e.problems {
        any outcome in outcomes { outcome is :refused(found) and found == problem }
      }
  }

  var parsed = List<T>(), problems = List<Problem>()
  parsed.reserve(outcomes.size)
  for outcome in take outcomes {
    match take outcome {
      :parsed(item) => parsed.push(item)
      :refused(problem) => problems.push(problem)
    }
  }

  if not problems.is_empty() { fail Rejected { problems } }
  parsed
}
