// What a whole log means, in the terms that `read`'s claims use. None of this is ever run.
part of events

// Each line's event happens once each time that it's due, and nothing else happens.
pub spec fn are_events_of(input: [u8], aquarium: Setup, events: [Event]) -> Bool {
  replay.is_as_written(events) and any entries: List<Entry> {
    are_entries_of(input, aquarium, entries) and routines.are_times_of(entries, events)
  }
}

// There's one entry for each line that isn't blank or a comment, and it's what that line records.
spec fn are_entries_of(input: [u8], aquarium: Setup, entries: [Entry]) -> Bool {
  lines = source.lines(input)
  entries.size == lines.size and every i, line in lines {
    entries[i].event.line_number == line.number
      and line.words() is some(text)
      and records(text, aquarium, entries[i])
  }
}

pub spec fn are_problems_of(input: [u8], aquarium: Setup, problems: [Problem]) -> Bool {
  lines = source.lines(input)
  problems.size > 0
    and every at, line in lines {
      is_accepted(lines, at, aquarium)
        or any problem in problems { problem.line_number == line.number }
    }
    and every problem in problems {
      any at, line in lines {
        problem.line_number == line.number and not is_accepted(lines, at, aquarium)
      }
    }
}

spec fn is_accepted(lines: [source.Line], at: Int, aquarium: Setup) -> Bool {
  0 <= at < lines.size
    and is_valid(lines[at], aquarium)
    and every earlier in 0..at { not is_double_of(lines[at], lines[earlier], aquarium) }
}

spec fn is_valid(line: source.Line, aquarium: Setup) -> Bool {
  line.words() is some(text) and any entry: Entry { records(text, aquarium, entry) }
}

// Each line is valid by itself, and both have some nutrient, fertilizer or water at one timestamp.
spec fn is_double_of(line: source.Line, earlier: source.Line, aquarium: Setup) -> Bool {
  line.words() is some(text) and earlier.words() is some(earlier_text) and any entry: Entry {
    any other: Entry {
      records(text, aquarium, entry)
        and records(earlier_text, aquarium, other)
        and doubles.are_doubles(entry, other)
    }
  }
}

spec fn is_outcome_of(line: source.Line, aquarium: Setup, outcome: Outcome<Entry>) -> Bool {
  match outcome {
    :parsed(entry) => entry.event.line_number == line.number
      and line.words() is some(text)
      and records(text, aquarium, entry)
    :refused(problem) => problem.line_number == line.number and not is_valid(line, aquarium)
  }
}

proof fn lines_double_as_entries_do(
  line: source.Line,
  earlier: source.Line,
  aquarium: Setup,
  outcome: Outcome<Entry>,
  earlier_outcome: Outcome<Entry>,
) {
  require is_outcome_of(line, aquarium, outcome), is_outcome_of(earlier, aquarium, earlier_outcome)
  claim is_double_of(line, earlier, aquarium)
    == (outcome is :parsed(entry)
      and earlier_outcome is :parsed(other)
      and doubles.are_doubles(entry, other))
}

// Once each line is parsed and the doubles are refused, the lines that are left are just those that
// should be accepted, and each of the others has one problem.
proof fn just_bad_lines_are_refused(
  lines: [source.Line],
  aquarium: Setup,
  parsed: [Outcome<Entry>],
  checked: [Outcome<Entry>],
) {
  require parsed.size == lines.size, checked.size == lines.size
  require source.are_in_order(lines)
  require every at, line in lines { is_outcome_of(line, aquarium, parsed[at]) }
  require every at in 0..checked.size { doubles.is_checked(parsed, at, checked[at]) }

  claim every at, line in lines {
    match checked[at] {
      :parsed(_) => is_accepted(lines, at, aquarium) and identical(checked[at], parsed[at])
      :refused(problem) =>
        problem.line_number == line.number and not is_accepted(lines, at, aquarium)
    }
  } by {
    prove every earlier in 0..at {
      is_double_of(line, lines[earlier], aquarium)
        == (parsed[at] is :parsed(entry)
          and parsed[earlier] is :parsed(other)
          and doubles.are_doubles(entry, other))
    } by {
      lines_double_as_entries_do(line, lines[earlier], aquarium, parsed[at], parsed[earlier])
    }
  }

  claim parsing.are_on_different_lines(parsing.problems_among(checked)) by {
    parsing.reports_each_line_once(lines, checked)
  }
}

// If every line is accepted, the events that they expand to have no doubles, and are on the minute.
proof fn accepted_lines_can_be_replayed(input: [u8], aquarium: Setup, entries: [Entry]) {
  require are_entries_of(input, aquarium, entries)
  require every at in 0..entries.size { is_accepted(source.lines(input), at, aquarium) }
  require every entry in entries { replay.is_on_the_minute(entry.event.time) }

  claim if setup.is_consistent(aquarium) {
    every entry in entries { entry.event.action.fits(aquarium.start.size) }
  }

  claim every events: List<Event> {
    if routines.are_times_of(entries, events) {
      replay.has_no_double_lines(events)
        and every event in events { replay.is_on_the_minute(event.time) }
    }
  } by {
    doubles.expanding_adds_no_doubles(entries, events)
    routines.times_stay_on_the_minute(entries, events)
  }
}
