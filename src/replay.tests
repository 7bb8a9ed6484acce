import ./events
import ./setup
import ./tank { Reading, Share }

// In 100 L, this adds 10 mg/L.
const dose: Action = :dose("Mix", 10, [100])
const half_change: Action = :change("RO", Share { part: 1, whole: 2 }, [0])

// Each entry is a minute and an action. The tank holds 100 L, and starts at 20 mg/L.
fn history_of(entries: [(Int, Action)]) -> History {
  var events = List<Event>()
  for i, (minute, action) in entries {
    time = Moment.epoch() + 1m * minute
    events.push(Event { time, line_number: i + 1, description: "", action })
  }

  replay(events, [20], 100)
}

test "an empty log has an empty history" { expect history_of([]).levels.is_empty() }

test "a change goes before a dose with the same timestamp, whichever is written first" {
  expect history_of([(0, dose), (0, half_change)]).levels == [[10], [20]]
  expect history_of([(0, half_change), (0, dose)]).levels == [[10], [20]]
}

test "a dose a minute before a change is diluted by it, whichever is written first" {
  expect history_of([(0, dose), (1, half_change)]).levels == [[30], [15]]
  expect history_of([(1, half_change), (0, dose)]).levels == [[30], [15]]
}

fn reading(level: Level) -> Action { :test([Reading { column: 0, level }]) }

test "a test goes before a change and a dose with the same timestamp, whichever is written first" {
  expect history_of([(0, dose), (0, half_change), (0, reading(8))]).levels == [[8], [4], [14]]
  expect history_of([(0, reading(8)), (0, dose), (0, half_change)]).levels == [[8], [4], [14]]
}

test "a test a minute after a dose replaces its level" {
  expect history_of([(1, reading(8)), (0, dose)]).levels == [[30], [8]]
}

test "a dose is added to the reading, even if that takes it past the limit" {
  expect history_of([(0, dose), (0, reading(1_000_000))]) fails LevelTooHigh {
    dose: Event { line_number: 1, .. },
  }
}

test "other ties stay as they're written" {
  history = history_of([(0, dose), (0, :top_up), (0, half_change), (0, dose), (0, half_change)])
  expect history.events.map(event => event.line_number) == [3, 5, 1, 2, 4]
}

test "the dose that makes a level impossible is named" {
  huge: Action = :dose("Mix", 60_000, [1000])
  expect history_of([(2, huge), (1, huge)]) fails LevelTooHigh {
    dose: Event { line_number: 1, .. },
  }
}

test "of two complete changes at one timestamp, the one that's written last fills the tank" {
  all = Share { part: 1, whole: 1 }
  expect history_of([(0, :change("tap", all, [5])), (0, :change("RO", all, [0]))]).levels
    == [[5], [0]]
  expect history_of([(0, :change("RO", all, [0])), (0, :change("tap", all, [5]))]).levels
    == [[0], [5]]
}

test "a dose is refused for the level that it reaches, and not for its size" {
  huge: Action = :dose("Mix", 60_000, [1000])
  expect history_of([(0, huge), (1, huge), (1, half_change)]).levels
    == [[600_020], [300_010], [900_010]]
  expect history_of([(0, huge), (1, huge), (2, half_change), (3, huge)]) fails LevelTooHigh {
    dose: Event { line_number: 2, .. },
  }
}

test "a timestamp is shown as it's written" {
  expect timestamp_text(Moment.epoch() + 9h + 5m) == "1970-01-01 09:05"
  expect timestamp_text(Moment.epoch() - 1m) == "1969-12-31 23:59"
}

type Year = Int where 0 <= it <= 9999
type Hour = Int where 0 <= it <= 23
type Minute = Int where 0 <= it <= 59

test "every timestamp is shown as it's written" (year: Year, hour: Hour, minute: Minute) {
  date = "{year.zero_pad(4)}-{each("01-01", "02-28", "12-31")}"
  clock = "{hour.zero_pad(2)}:{minute.zero_pad(2)}"
  aquarium = setup.read("volume: 1 L\nstart: K 0 ppm")
  logged = events.read("{date} {clock} top-up", aquarium)
  expect timestamp_text(logged[0].time) == "{date} {clock}"
}
