// Compares each reading with the estimate just before it, to find what the tank has used.
//
// The replay rounds each level up in its ninth place, which would tip a gain of exactly 2.3375 mg/L
// toward zero. So the figures here are exact fractions, and are only rounded to be shown.
import big { Integer }
import ./replay { Event, History }
import ./tank { Action, Level, Liters, Reading }

part usage_rules

// A figure as it's shown, in mg/L or in mg/L per day. It's negative if the tank gained.
pub type Figure = Decimal(3)

// A level has 9 places and a figure has 3, so this many of a level's units make one of a figure's.
const level_units_per_thousandth = 1_000_000

const minutes_per_day = 24 * 60

// Over less time than this, a use per day would mostly be the test kit's error.
const min_counted_minutes = 6 * 60

pub data Comparison {
  time: Moment,
  line_number: Int,
  reading: Reading,
  estimate: Level,
  is_first: Bool,  // The nutrient has no earlier reading to count days from.
  loss: Loss,
}

// The tank lost `mass / scale` of a nutrient, in 10^-15 mg, in `minutes / scale` counted minutes.
pub data Loss { mass: Integer, minutes: Integer, scale: Integer }

// What a run of events does to one nutrient. It takes a mass m to (m * stays + added) / scale, and
// a count of c minutes to (c * stays + minutes) / scale.
data Effect { stays: Integer, added: Integer, minutes: Integer, scale: Integer }

// Returns a comparison for each reading, in replay order, and within a test as they're written.
pub fn compare_all(history: History, start: [Level], volume: Liters) -> List<Comparison> {
  claim are_comparisons(result, history, start, volume)
  claim if every event in history.events { event.action is not :test(_) } { result.is_empty() }

  var comparisons = List<Comparison>()
  for at, event in history.events {
    invariant are_rows_for(comparisons, readings_in(history.events[..at]), history, start, volume)

    :test(readings) = event.action else continue
    comparisons.append(readings.map(reading => compare(history, at, reading, start, volume)))
  }

  comparisons
}

fn compare(
  history: History,
  at: Int,
  reading: Reading,
  start: [Level],
  volume: Liters,
) -> Comparison {
  claim result.reading == reading and is_comparison(result, history, at, start, volume)

  column = reading.column
  previous = history.events[..at].find_last_where(event => lists(event.action, column))
  origin = if previous is some(i) { history.levels[i][column] } else { start[column] }
  effect = effect_between(history.events, previous else 0, at, column, volume)
  prove previous == previous_reading(history.events, at, column) by {
    is_last_reading(history.events, at, column, previous)
  }

  proof origin_is_diluted(
    history.events,
    previous else 0,
    at,
    column,
    volume,
    tank.mass(origin.units, volume),
  )
  Comparison {
    time: history.events[at].time,
    line_number: history.events[at].line_number,
    reading,
    estimate: if at == 0 { start[column] } else { history.levels[at - 1][column] },
    is_first: previous is none,
    loss: effect.loss(origin, reading.level, volume),
  }
}

fn lists(action: Action, column: Size) -> Bool {
  action is :test(readings) and readings.any(reading => reading.column == column)
}

// Covers the time from just before `events[from]` to just before `events[to]`. Each water change
// makes the numbers longer, so taking the events one by one would take quadratic time.
fn effect_between(events: [Event], from: Int, to: Int, column: Size, volume: Liters) -> Effect {
  require 0 <= from <= to < events.size
  claim is_effect(result, events, from, to, column, volume)

  if from == to { return no_effect() }
  if to == from + 1 {
    return effect_of(
      events[from].action,
      (events[to].time - events[from].time) / 1m,
      column,
      volume,
    )
  }

  middle = from + (to - from) / 2
  proof spans_join(events, from, middle, to, column, volume)
  effect_between(events, from, middle, column, volume)
    .then(effect_between(events, middle, to, column, volume))
}

// All of the water stays, nothing is added and no time passes.
fn no_effect() -> Effect {
  Effect {
    stays: Integer.from_int(1),
    added: Integer.from_int(0),
    minutes: Integer.from_int(0),
    scale: Integer.from_int(1),
  }
}

// The effect of an action, and then of waiting for some minutes.
fn effect_of(action: Action, wait: Int, column: Size, volume: Liters) -> Effect {
  claim result.scale.value() == whole(action) and result.stays.value() == staying(action)
  claim result.added.value() == adding(action, column, volume)
  claim result.minutes.value() == wait * whole(action)

  (stays, scale, added) = match action {
    :dose(_, amount, strengths) =>
      (1, 1, Integer.from_int(amount.units).mul_int(strengths[column].units * tank.dose_to_mass))
    :change(_, share, new_water) => (
      share.whole.units - share.part.units,
      share.whole.units,
      mass_at(new_water[column], volume).mul_int(share.part.units),
    )
    :top_up | :test(_) => (1, 1, Integer.from_int(0))
  }

  Effect {
    stays: Integer.from_int(stays),
    added,
    minutes: Integer.from_int(wait).mul_int(scale),
    scale: Integer.from_int(scale),
  }
}

fn Effect.then(self, next: Effect) -> Effect {
  Effect {
    stays: @stays.mul(next.stays),
    added: @added.mul(next.stays).add(next.added.mul(@scale)),
    minutes: @minutes.mul(next.stays).add(next.minutes.mul(@scale)),
    scale: @scale.mul(next.scale),
  }
}

// What's missing if the tank began at `origin`, and ended at `reading`.
fn Effect.loss(self, origin: Level, reading: Level, volume: Liters) -> Loss {
  expected = mass_at(origin, volume).mul(@stays).add(@added)
  Loss {
    mass: expected.sub(mass_at(reading, volume).mul(@scale)),
    minutes: @minutes,
    scale: @scale,
  }
}

fn mass_at(level: Level, volume: Liters) -> Integer {
  Integer.from_int(level.units).mul_int(volume.units)
}

pub fn Loss.used(self, volume: Liters) -> Figure {
  claim if @scale.value() > 0 { is_rounded(result, @mass.value(), @scale.value(), volume) }

  figure(@mass, @scale, volume)
}

// Returns none if too little time was counted.
pub fn Loss.per_day(self, volume: Liters) -> Figure? {
  claim (result is not none) == counts_six_hours(@minutes.value(), @scale.value())
  claim if result is some(rate) and @minutes.value() > 0 {
    is_rounded(rate, @mass.value() * 1440, @minutes.value(), volume)
  }

  if @minutes.compare(@scale.mul_int(min_counted_minutes)) < 0 { return none }
  figure(@mass.mul_int(minutes_per_day), @minutes, volume)
}

// Adds up the nutrient's losses after its first reading. Returns none if it wasn't read twice.
pub fn total_loss(comparisons: [Comparison], column: Size) -> Loss? {
  claim if result is some(total) { is_total(total, later_losses(comparisons, column)) }
  claim (result is none) == later_losses(comparisons, column).is_empty()

  losses = comparisons.filter_map(row => {
    if row.reading.column == column and not row.is_first { row.loss } else { none }
  })

  if losses.is_empty() { none } else { sum(losses) }
}

// This goes by halves for the same reason as `effect_between`.
fn sum(losses: [Loss]) -> Loss {
  require losses.size > 0

  claim is_total(result, losses)

  if losses.size == 1 { return losses[0] }
  proof totals_join(losses, losses.size / 2)
  sum(losses[..losses.size / 2]).plus(sum(losses[losses.size / 2..]))
}

fn Loss.plus(self, other: Loss) -> Loss {
  Loss {
    mass: @mass.mul(other.scale).add(other.mass.mul(@scale)),
    minutes: @minutes.mul(other.scale).add(other.minutes.mul(@scale)),
    scale: @scale.mul(other.scale),
  }
}

// Returns the concentration that `mass / divisor` makes in the tank.
fn figure(mass: Integer, divisor: Integer, volume: Liters) -> Figure {
  claim if divisor.value() > 0 { is_rounded(result, mass.value(), divisor.value(), volume) }

  one_thousandth = divisor.mul_int(volume.units).mul_int(level_units_per_thousandth)
  thousandths = mass.div_rounded(one_thousandth, :half_up)
    else panic("a scale is above 0, and so is a time that gives a use per day")
  Figure.units(thousandths.to_int() else panic("at most 1,000,000 mg/L is used in 6 hours"))
}
