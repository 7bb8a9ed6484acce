// What a double is, in the terms that doubles' claims use. None of this is ever run.
part of doubles

// The entries have the same nutrient, fertilizer or water, and there's a time when both are due.
pub spec fn are_doubles(a: Entry, b: Entry) -> Bool {
  tank.have_same_subject(a.event.action, b.event.action)
    and any when: Moment { routines.is_due(a, when) and routines.is_due(b, when) }
}

// `checked` is the outcome at `at`, or a refusal of its line if it doubles an earlier one.
pub spec fn is_checked(outcomes: [Outcome<Entry>], at: Int, checked: Outcome<Entry>) -> Bool {
  0 <= at < outcomes.size
    and if outcomes[at] is :parsed(entry) and any earlier in 0..at {
      outcomes[earlier] is :parsed(other) and are_doubles(entry, other)
    } {
      checked is :refused(problem) and problem.line_number == entry.event.line_number
    } else {
      identical(checked, outcomes[at])
    }
}

spec fn is_noted(first_lines: FirstLines, subject: Subject, when: Moment) -> Bool {
  first_lines.get(subject) is some(lines) and lines.has(when)
}

// `after` has what `before` did, and each of the subjects at each of the timestamps.
spec fn has_noted(
  before: FirstLines,
  subjects: [Subject],
  timestamps: [Moment],
  after: FirstLines,
) -> Bool {
  every subject: Subject {
    every when: Moment {
      is_noted(after, subject, when)
        == (is_noted(before, subject, when) or (subjects.has(subject) and timestamps.has(when)))
    }
  }
}

// Just the subjects and timestamps of the lines that could be read are noted.
spec fn has_noted_lines(first_lines: FirstLines, outcomes: [Outcome<Entry>]) -> Bool {
  every subject: Subject {
    every when: Moment {
      is_noted(first_lines, subject, when) == any outcome in outcomes {
        outcome is :parsed(entry)
          and tank.is_about(entry.event.action, subject)
          and routines.is_due(entry, when)
      }
    }
  }
}

// If no entry is a double, then none is found among the events that are replayed.
pub proof fn expanding_adds_no_doubles(entries: [Entry], events: [Event]) {
  require routines.are_times_of(entries, events)
  require every later in 0..entries.size {
    every earlier in 0..later { not are_doubles(entries[later], entries[earlier]) }
  }

  claim replay.has_no_double_lines(events)
}
