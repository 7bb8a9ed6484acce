// Turns each line of the log into an event for every time that it happens.
import ./replay { Event }

// A line that would happen more often is likely to have a mistyped year.
pub const max_times = 1000

pub type DaysApart = Int where 1 <= it <= 365

// `every N days until DATE`. The span is the number of days from the line's own date to DATE.
pub data Routine { days_apart: DaysApart, span: Size }

// One line of the log. If it has a routine, `event` is the first time that it happens.
pub data Entry { event: Event, routine: Routine? }

pub fn Routine.times(self) -> Int { @span / @days_apart + 1 }

// Returns the events in the order of their entries, and each entry's in time order.
pub fn expand(take entries: List<Entry>) -> List<Event> {
  var events = List<Event>()
  events.reserve(entries.size)
  for entry in take entries { add_events(edit events, entry) }
  events
}

fn add_events(edit events: List<Event>, take entry: Entry) {
  var event = take entry.event
  if entry.routine is some(routine) {
    for _ in 1..routine.times() {
      events.push(event)
      event.time += 24h * routine.days_apart
    }
  }

  events.push(event)
}
