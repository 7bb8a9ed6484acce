// When a line happens, in the terms that routine's claims use. None of this is ever run.
part of routine

const day_micros = 86_400_000_000

// An entry is due at its own timestamp, and with a routine, every N days from then until DATE.
pub spec fn is_due(entry: Entry, when: Moment) -> Bool {
  routine = entry.routine else return when == entry.event.time
  waited = when.micros() - entry.event.time.micros()
  0 <= waited <= routine.span * day_micros and waited % (routine.days_apart * day_micros) == 0
}

// These are just the times when the entry is due, in order and once each.
pub spec fn are_timestamps_of(entry: Entry, timestamps: [Moment]) -> Bool {
  every when: Moment { timestamps.has(when) == is_due(entry, when) }
    and every later in 0..timestamps.size {
      every earlier in 0..later { timestamps[earlier] < timestamps[later] }
    }
}

// It's the entry's event in all but its time, which is one when the entry is due.
spec fn is_time_of(entry: Entry, event: Event) -> Bool {
  is_due(entry, event.time) and identical(event, Event { ..entry.event, time: event.time })
}

// Each entry has an event whenever it's due, and there are no others.
pub spec fn are_times_of(entries: [Entry], events: [Event]) -> Bool {
  every event in events {
    any entry in entries { is_time_of(entry, event) }
  }
    and every entry in entries {
      every event: Event {
        if is_time_of(entry, event) { events.has(event) }
      }
    }
}

spec fn is_in_line_order(entries: [Entry]) -> Bool {
  every later in 0..entries.size {
    every earlier in 0..later {
      entries[earlier].event.line_number < entries[later].event.line_number
    }
  }
}

// DATE is before the year 10000, which begins 2,932,897 days after 1970 does. So none of the times
// is clamped to a Moment's range.
pub spec fn Entry.ends_in_calendar(self) -> Bool {
  routine = @routine else return true
  @event.time.micros() + routine.span * day_micros < 2_932_897 * day_micros
}

// How often the entry has happened before `when`, if it's due then.
spec fn count_before(entry: Entry, when: Moment) -> Int {
  routine = entry.routine else return 0
  (when.micros() - entry.event.time.micros()) / (routine.days_apart * day_micros)
}

// `after` is `before`, and then the entry's event at each of its timestamps.
spec fn is_added(entry: Entry, before: [Event], after: [Event]) -> Bool {
  before.size <= after.size
    and identical(after[..before.size], before)
    and are_timestamps_of(entry, after[before.size..].map(event => event.time))
    and every i in before.size..after.size { is_time_of(entry, after[i]) }
}

// In the calendar's terms, an entry is due at its own time of day, on each Nth day from its own
// date up to and including DATE. So there's never a dose before the line begins or after it ends.
pub proof fn is_due_on_its_days(
  entry: Entry,
  routine: Routine,
  first: time.Date,
  last: time.Date,
  own_clock: time.TimeOfDay,
  day: time.Date,
  clock: time.TimeOfDay,
) {
  require entry.routine == routine, entry.event.time == first.at(own_clock)
  require routine.span == time.days_between(first, last)

  spec days = time.days_between(first, day)
  claim is_due(entry, day.at(clock))
    == (clock == own_clock
      and days >= 0
      and time.days_between(day, last) >= 0
      and days % routine.days_apart == 0)
}

pub proof fn times_stay_on_the_minute(entries: [Entry], events: [Event]) {
  require are_times_of(entries, events)
  require every entry in entries { replay.is_on_the_minute(entry.event.time) }
  claim every event in events { replay.is_on_the_minute(event.time) }
}
