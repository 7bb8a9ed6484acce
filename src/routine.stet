// Turns each line of the log into an event for every time that it happens. A line that happens
// every few days is a routine.
import time
import ./replay { Event }

part routine_rules

// A line that would happen more often is likely to have a mistyped year.
pub const max_times = 1000

pub type DaysApart = Int where 1 <= it <= 365

// `every N days until DATE`. The span is the number of days from the line's own date to DATE.
pub data Routine { days_apart: DaysApart, span: Size }

// One line of the log. If it has a routine, `event` is the first time that it happens.
pub data Entry { event: Event, routine: Routine? }

pub fn Routine.times(self) -> Int { @span / @days_apart + 1 }

// Returns each time that the entry happens, earliest first. The search for doubles and the replay
// both take their times from here.
pub fn Entry.timestamps(self) -> List<Moment> {
  proved require @ends_in_calendar()

  claim are_timestamps_of(self, result)

  routine = @routine else return [@event.time]
  var times = List.filled(routine.times(), @event.time)
  for n in 1..times.size {
    invariant every i in 0..n {
      times[i].micros() == @event.time.micros() + i * routine.days_apart * day_micros
    }

    times[n] = times[n - 1] + 24h * routine.days_apart
  }

  prove every when: Moment {
    if is_due(self, when) { times.has(when) }
  } by {
    n = count_before(self, when)
    prove times[n] == when
  }

  times
}

// Returns the events in the order of their entries, and each entry's in time order.
pub fn expand(take entries: List<Entry>) -> List<Event> {
  proved require is_in_line_order(entries), every entry in entries { entry.ends_in_calendar() }

  claim are_times_of(old entries, result)

  // No time comes twice.
  claim replay.is_as_written(result)

  spec given = entries
  var events = List<Event>()
  events.reserve(entries.size)
  for at, entry in take entries {
    // Each line so far has had all of its times, once each.
    invariant are_times_of(given[..at], events) and replay.is_as_written(events)

    add_events(edit events, entry)
  }

  events
}

fn add_events(edit events: List<Event>, take entry: Entry) {
  proved require entry.ends_in_calendar()

  claim is_added(old entry, old events, events)

  // Most lines aren't routines, and it's quicker to move such a line's event than to copy it.
  if entry.routine is none {
    events.push(take entry.event)
    return
  }

  timestamps = entry.timestamps()
  var event = take entry.event
  for when in timestamps {
    event.time = when
    events.push(event)
  }
}
