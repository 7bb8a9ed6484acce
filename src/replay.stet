// Puts a log's events in order, and applies them one after another.
import time
import ./tank { Action, Level, Liters }

// `time` is the reading of the user's own clock, with no time zone.
pub data Event { time: Moment, line_number: Int, description: Text, action: Action }

// `levels[i]` has each nutrient's level after `events[i]`.
pub data History { events: List<Event>, levels: List<List<Level>> }

pub data LevelTooHigh { dose: Event }

// Returns the timestamp as the log has it.
pub fn timestamp_text(moment: Moment) -> Text {
  clock = time.time_of_day(moment)
  "{time.date(moment)} {clock.hour.zero_pad(2)}:{clock.minute.zero_pad(2)}"
}

// Among events with the same timestamp, tests go first and then water changes. Other ties stay as
// they're written.
fn in_replay_order(events: [Event]) -> List<Event> {
  claim is_permutation(result, events)
  claim is_in_order(result)
  claim if is_as_written(events) { keeps_written_ties(result) }

  events.sorted_by(event => (event.time, rank(event.action)))
}

fn rank(action: Action) -> Int {
  match action {
    :test(_) => 0
    :change(_, _, _) => 1
    :dose(_, _, _) | :top_up => 2
  }
}

pub fn replay(events: [Event], start: [Level], volume: Liters) -> History {
  require events.all(event => event.action.fits(start.size))
  proved require is_as_written(events), every event in events { event.action.fits(start.size) }

  claim if succeeds {
    is_permutation(result.events, events) and is_in_order(result.events)
  }

  claim if succeeds { keeps_written_ties(result.events) }

  claim if succeeds {
    result.levels.size == result.events.size
      and is_chain(result.events, start, result.levels, volume)
  }

  // Nothing but a dose can stop a replay.
  claim if fails LevelTooHigh(e) { e.dose.action is :dose(_, _, _) and events.has(e.dose) }

  // It does so only if it passes the limit, after all of the events before it stayed within it.
  claim if fails LevelTooHigh(e) { stops_at(e.dose, in_replay_order(events), start, volume) }

  ordered = in_replay_order(events)
  var levels = List<List<Level>>()
  for i, event in ordered {
    invariant levels.size == i and is_chain(ordered, start, levels, volume)

    before = if i == 0 { start } else { levels[i - 1][..] }
    after = tank.apply(event.action, before, volume) else fail LevelTooHigh { dose: event }
    levels.push(after)
  }

  History { events: ordered, levels }
}

// All that `replay` promises of a history, for events in their written order.
pub spec fn is_history_of(
  history: History,
  events: [Event],
  start: [Level],
  volume: Liters,
) -> Bool {
  is_permutation(history.events, events)
    and is_in_order(history.events)
    and keeps_written_ties(history.events)
    and history.levels.size == history.events.size
    and is_chain(history.events, start, history.levels, volume)
}

// Time never runs backward, and no dose is washed out by a water change with the same timestamp.
// Nor does a test wipe out a dose or a change that shares its timestamp.
pub spec fn is_in_order(events: [Event]) -> Bool {
  every later in 0..events.size {
    every earlier in 0..later {
      events[earlier].time <= events[later].time
        and if events[earlier].action is :dose(_, _, _)
            and events[later].action is :change(_, _, _) {
              events[earlier].time < events[later].time
            }
        and if events[earlier].action is :dose(_, _, _) | :change(_, _, _)
            and is_test(events[later]) {
              events[earlier].time < events[later].time
            }
    }
  }
}

// The events are in the order of their lines, and then of their times. No line has two at once.
pub spec fn is_as_written(events: [Event]) -> Bool {
  every later in 0..events.size {
    every earlier in 0..later {
      events[earlier].line_number < events[later].line_number
        or (events[earlier].line_number == events[later].line_number
          and events[earlier].time < events[later].time)
    }
  }
}

// At one timestamp come the tests, then the changes and then the rest, each in their written order.
spec fn keeps_written_ties(events: [Event]) -> Bool {
  every later in 0..events.size {
    every earlier in 0..later {
      if events[earlier].time == events[later].time {
        if is_test(events[earlier]) != is_test(events[later]) {
          is_test(events[earlier])
        } else if is_change(events[earlier]) == is_change(events[later]) {
          events[earlier].line_number < events[later].line_number
        } else {
          is_change(events[earlier])
        }
      }
    }
  }
}

pub spec fn is_on_the_minute(time: Moment) -> Bool { time.micros() % 60_000_000 == 0 }

// No fertilizer is dosed twice at one timestamp, and no water is used for two changes at one.
pub spec fn has_no_doubles(events: [Event]) -> Bool {
  every later in 0..events.size {
    every earlier in 0..later {
      events[earlier].time != events[later].time
        or match (events[earlier].action, events[later].action) {
          (:dose(fertilizer, _, _), :dose(other, _, _)) => fertilizer != other
          (:change(water, _, _), :change(other, _, _)) => water != other
          else => true
        }
    }
  }
}

// No two lines have the same nutrient, fertilizer or water at one timestamp.
pub spec fn has_no_double_lines(events: [Event]) -> Bool {
  every a in events {
    every b in events {
      if a.time == b.time and tank.have_same_subject(a.action, b.action) {
        a.line_number == b.line_number
      }
    }
  }
}

spec fn is_test(event: Event) -> Bool { event.action is :test(_) }
spec fn is_change(event: Event) -> Bool { event.action is :change(_, _, _) }

// Each set of levels is what its event makes of the one before.
pub spec fn is_chain(
  events: [Event],
  start: [Level],
  levels: [List<Level>],
  volume: Liters,
) -> Bool {
  levels.size <= events.size and every i in 0..levels.size {
    tank.follows(events[i].action, levels_before(i, start, levels), levels[i], volume)
  }
}

pub spec fn levels_before(at: Int, start: [Level], levels: [List<Level>]) -> [Level] {
  if 0 < at <= levels.size { levels[at - 1] } else { start }
}

// The events before `dose` lead to levels that it would take past the limit.
spec fn stops_at(dose: Event, events: [Event], start: [Level], volume: Liters) -> Bool {
  any levels: List<List<Level>> {
    is_chain(events, start, levels, volume)
      and levels.size < events.size
      and events[levels.size] == dose
      and tank.overflows(dose.action, levels_before(levels.size, start, levels), volume)
  }
}

// If no two lines have the same subject at a timestamp, their history has no doubles.
pub proof fn nothing_is_doubled(history: History, events: [Event], start: [Level], volume: Liters) {
  require is_history_of(history, events, start, volume), has_no_double_lines(events)
  claim has_no_doubles(history.events)

  prove every event in history.events {
    match event.action {
      :dose(name, _, _) => tank.is_about(event.action, :fertilizer(name))
      :change(name, _, _) => tank.is_about(event.action, :water(name))
      else => true
    }
  }
}

// The rules leave no choice of levels, so `is_chain` says exactly what a replay gives.
pub proof fn chains_agree(
  events: [Event],
  start: [Level],
  short: [List<Level>],
  long: [List<Level>],
  volume: Liters,
) {
  require is_chain(events, start, short, volume), is_chain(events, start, long, volume)
  require short.size <= long.size
  claim short == long[..short.size]

  if short.size > 0 {
    at = short.size - 1
    chains_agree(events, start, short[..at], long, volume)

    // Both reach this event with the same levels, so both leave it with the same.
    tank.has_one_outcome(
      events[at].action,
      levels_before(at, start, short),
      short[at],
      long[at],
      volume,
    )
  }
}

// A log that's refused has no history that stays within the limit.
pub proof fn refusal_is_forced(
  dose: Event,
  events: [Event],
  start: [Level],
  levels: [List<Level>],
  volume: Liters,
) {
  require stops_at(dose, events, start, volume), is_chain(events, start, levels, volume)
  claim levels.size < events.size

  prove every partial: List<List<Level>> {
    if is_chain(events, start, partial, volume) and partial.size < levels.size {
      not tank.overflows(
        events[partial.size].action,
        levels_before(partial.size, start, partial),
        volume,
      )
    }
  } by {
    at = partial.size
    chains_agree(events, start, partial, levels, volume)
    tank.has_one_outcome(
      events[at].action,
      levels_before(at, start, levels),
      levels[at],
      levels[at],
      volume,
    )
  }
}
