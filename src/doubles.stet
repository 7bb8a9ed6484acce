// Finds the log's doubles. A double is a line that reads a nutrient, doses a fertilizer or changes
// with a water at a timestamp when an earlier line does too.
import ./parsing { Outcome, Problem }
import ./replay { Event }
import ./routine as routines { Entry }
import ./tank { Subject }

part doubles_rules

// Turns each double's outcome into a refusal. A double still counts against the lines after it.
pub fn refuse(edit outcomes: [Outcome<Entry>], nutrients: [Text]) {
  proved require every outcome in outcomes {
    if outcome is :parsed(entry) { entry.ends_in_calendar() }
  }

  claim every at in 0..outcomes.size { is_checked(old outcomes, at, outcomes[at]) }

  spec given = outcomes
  var first_lines = FirstLines()
  for at, edit outcome in outcomes {
    invariant has_noted_lines(first_lines, given[..at])

    :parsed(entry) = outcome else continue
    line_number = entry.event.line_number
    subjects = entry.event.action.subjects()
    timestamps = entry.timestamps()
    double = first_double(first_lines, subjects, timestamps)
    note_line(edit first_lines, line_number, subjects, timestamps)
    if double is some(found) {
      outcome = :refused(Problem { line_number, message: found.message(nutrients) })
    }
  }
}

// The number of the first line that has each subject at each timestamp.
type FirstLines = Map<Subject, Map<Moment, Int>>

data Double { subject: Subject, when: Moment, first_line: Int }

// Returns the earliest timestamp that's shared, for the first of the subjects that has one.
fn first_double(first_lines: FirstLines, subjects: [Subject], timestamps: [Moment]) -> Double? {
  claim (result is not none) == any subject in subjects {
    any when in timestamps { is_noted(first_lines, subject, when) }
  }

  for subject in subjects {
    lines = first_lines.get(subject) else continue
    for when in timestamps {
      if lines.get(when) is some(first_line) { return Double { subject, when, first_line } }
    }
  }

  none
}

fn note_line(
  edit first_lines: FirstLines,
  line_number: Int,
  subjects: [Subject],
  timestamps: [Moment],
) {
  claim has_noted(old first_lines, subjects, timestamps, first_lines)

  for at, subject in subjects {
    invariant has_noted(old first_lines, subjects[..at], timestamps, first_lines)

    edit lines = first_lines.get_or_insert(subject, Map())
    spec before = lines
    for i, when in timestamps {
      invariant every noted: Moment {
        lines.has(noted) == (before.has(noted) or timestamps[..i].has(noted))
      }

      _ = lines.get_or_insert(when, line_number)
    }
  }
}

fn Double.message(self, nutrients: [Text]) -> Text {
  timestamp = replay.timestamp_text(@when)
  done = match @subject {
    :nutrient(column) => "{nutrients[column]} was already read at this time"
    :fertilizer(name) => "fertilizer \"{name}\" was already dosed at {timestamp}"
    :water(name) => "water \"{name}\" was already used for a change at {timestamp}"
  }

  "{done}, on line {@first_line}"
}
