// Puts a log's events in order, and applies them one after another.
import ./tank { Action, Level, Liters }

// `time` is the reading of the user's own clock, with no time zone.
pub data Event { time: Moment, line_number: Int, description: Text, action: Action }

// `levels[i]` has each nutrient's level after `events[i]`.
pub data History { events: List<Event>, levels: List<List<Level>> }

pub data LevelTooHigh { dose: Event }

// Water changes go first among events with the same timestamp. Other ties stay as they're written.
fn in_replay_order(events: [Event]) -> List<Event> {
  claim is_permutation(result, events)
  claim is_in_order(result)
  claim if is_as_written(events) { keeps_written_ties(result) }

  events.sorted_by(event => (event.time, if event.action is :change(_, _) { 0 } else { 1 }))
}

pub fn replay(events: [Event], start: [Level], volume: Liters) -> History {
  require events.all(event => event.action.fits(start.size))

  claim if succeeds {
    is_permutation(result.events, events) and is_in_order(result.events)
  }

  claim if succeeds and is_as_written(events) { keeps_written_ties(result.events) }

  claim if succeeds {
    result.levels.size == result.events.size
      and is_chain(result.events, start, result.levels, volume)
  }

  // Nothing but a dose can stop a replay.
  claim if fails LevelTooHigh(e) { e.dose.action is :dose(_, _) and events.has(e.dose) }

  ordered = in_replay_order(events)
  var levels = List<List<Level>>()
  for i, event in ordered {
    invariant levels.size == i and is_chain(ordered, start, levels, volume)

    before = if i == 0 { start } else { levels[i - 1][..] }
    after = tank.apply(event.action, before, volume) else fail LevelTooHigh { dose: event }
    levels.push(after)
  }

  History { events: ordered, levels }
}

// Time never runs backward, and no dose is washed out by a water change with the same timestamp.
spec fn is_in_order(events: [Event]) -> Bool {
  every later in 0..events.size {
    every earlier in 0..later {
      events[earlier].time <= events[later].time
        and if events[earlier].action is :dose(_, _) and events[later].action is :change(_, _) {
          events[earlier].time < events[later].time
        }
    }
  }
}

// The events are in the order of their lines, and no line has two.
pub spec fn is_as_written(events: [Event]) -> Bool {
  every later in 0..events.size {
    every earlier in 0..later { events[earlier].line_number < events[later].line_number }
  }
}

// At one timestamp, the changes come first in their written order, and then the rest in theirs.
spec fn keeps_written_ties(events: [Event]) -> Bool {
  every later in 0..events.size {
    every earlier in 0..later {
      if events[earlier].time == events[later].time {
        if is_change(events[earlier]) == is_change(events[later]) {
          events[earlier].line_number < events[later].line_number
        } else {
          is_change(events[earlier])
        }
      }
    }
  }
}

spec fn is_change(event: Event) -> Bool { event.action is :change(_, _) }

// Each set of levels is what its event makes of the one before.
spec fn is_chain(events: [Event], start: [Level], levels: [List<Level>], volume: Liters) -> Bool {
  levels.size <= events.size and every i in 0..levels.size {
    tank.follows(
      events[i].action,
      if i == 0 { start } else { levels[i - 1][..] },
      levels[i],
      volume,
    )
  }
}
