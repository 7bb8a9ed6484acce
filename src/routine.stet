// Turns each line of the log into an event for every time that it happens.
import ./replay { Event }

// A line that would happen more often is likely to have a mistyped year.
pub const max_times = 1000

pub type DaysApart = Int where 1 <= it <= 365

// `every N days until DATE`. The span is the number of days from the line's own date to DATE.
pub data Routine { days_apart: DaysApart, span: Size }

// One line of the log. If it has a routine, `event` is the first time that it happens.
pub data Entry { event: Event, routine: Routine? }

pub fn Routine.times(self) -> Int { @span / @days_apart + 1 }

// Returns the events in the order of their entries, and each entry's in time order.
pub fn expand(take entries: List<Entry>) -> List<Event> {
  var events = List<Event>()
  events.reserve(entries.size)
  for entry in take entries { add_events(edit events, entry) }
  events
}

fn add_events(edit events: List<Event>, take entry: Entry) {
  var event = take entry.event
  if entry.routine is some(routine) {
    for _ in 1..routine.times() {
      events.push(event)
      event.time += 24h * routine.days_apart
    }
  }

  events.push(event)
}

// An entry is due at its own timestamp, and with a routine, every N days from then until DATE.
spec fn is_due(entry: Entry, when: Moment) -> Bool {
  routine = entry.routine else return when == entry.event.time
  waited = when.micros() - entry.event.time.micros()
  day = 86_400_000_000
  0 <= waited <= routine.span * day and waited % (routine.days_apart * day) == 0
}

// It's the entry's event in all but its time, which is one when the entry is due.
spec fn is_time_of(entry: Entry, event: Event) -> Bool {
  is_due(entry, event.time) and identical(event, Event { ..entry.event, time: event.time })
}

// Each entry has an event whenever it's due, and there are no others.
pub spec fn are_times_of(entries: [Entry], events: [Event]) -> Bool {
  every event in events {
    any entry in entries { is_time_of(entry, event) }
  }
    and every entry in entries {
      every event: Event {
        if is_time_of(entry, event) { events.has(event) }
      }
    }
}
