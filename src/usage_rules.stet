// What the readings' figures mean, in the terms that usage's claims use. None of this is ever run.
//
// These go through the events one at a time, from just before `events[from]` to just before
// `events[to]`. So that nothing is divided, masses and minutes are multiplied by `scale_between`.
part of usage

// An action leaves `staying / whole` of the water in the tank, and adds a mass of `adding / whole`.
spec fn whole(action: Action) -> Int {
  if action is :change(_, share, _) { share.whole.units } else { 1 }
}

spec fn staying(action: Action) -> Int {
  if action is :change(_, share, _) { share.whole.units - share.part.units } else { 1 }
}

spec fn adding(action: Action, column: Int, volume: Liters) -> Int {
  match action {
    :dose(_, amount, strengths) if 0 <= column < strengths.size =>
      tank.dose_mass(amount, strengths[column])
    :change(_, share, water) if 0 <= column < water.size =>
      tank.mass(water[column].units, volume) * share.part.units
    else => 0
  }
}

spec fn minutes_before(events: [Event], at: Int) -> Int {
  if 0 < at < events.size { (events[at].time - events[at - 1].time) / 1m } else { 0 }
}

spec fn is_empty_span(events: [Event], from: Int, to: Int) -> Bool {
  not (0 <= from < to < events.size)
}

spec fn scale_between(events: [Event], from: Int, to: Int) -> Int {
  claim result > 0

  if is_empty_span(events, from, to) { return 1 }
  scale_between(events, from, to - 1) * whole(events[to - 1].action)
}

// The share of the first water that's still there.
spec fn staying_between(events: [Event], from: Int, to: Int) -> Int {
  if is_empty_span(events, from, to) { return 1 }
  staying_between(events, from, to - 1) * staying(events[to - 1].action)
}

// The count starts at 0 and grows with the clock, and a change multiplies it by the share that
// stays.
spec fn counted(events: [Event], from: Int, to: Int) -> Int {
  if is_empty_span(events, from, to) { return 0 }
  counted(events, from, to - 1) * staying(events[to - 1].action)
    + minutes_before(events, to) * scale_between(events, from, to)
}

// The mass that's in the tank at the end, if it began with `origin` and nothing was used.
spec fn expected(
  events: [Event],
  from: Int,
  to: Int,
  column: Int,
  volume: Liters,
  origin: Int,
) -> Int {
  if is_empty_span(events, from, to) { return origin }
  expected(events, from, to - 1, column, volume, origin) * staying(events[to - 1].action)
    + adding(events[to - 1].action, column, volume) * scale_between(events, from, to - 1)
}

// The same, if `rate.mass / rate.minutes` is taken out each minute. It's multiplied by
// `rate.minutes`.
spec fn drained(
  events: [Event],
  from: Int,
  to: Int,
  column: Int,
  volume: Liters,
  origin: Int,
  rate: Loss,
) -> Int {
  if is_empty_span(events, from, to) { return origin * rate.minutes.value() }
  drained(events, from, to - 1, column, volume, origin, rate) * staying(events[to - 1].action)
    + adding(events[to - 1].action, column, volume) * scale_between(events, from, to - 1)
      * rate.minutes.value()
    - rate.mass.value() * minutes_before(events, to) * scale_between(events, from, to)
}

spec fn is_effect(
  effect: Effect,
  events: [Event],
  from: Int,
  to: Int,
  column: Int,
  volume: Liters,
) -> Bool {
  effect.scale.value() == scale_between(events, from, to)
    and effect.stays.value() == staying_between(events, from, to)
    and effect.minutes.value() == counted(events, from, to)
    and effect.added.value() == expected(events, from, to, column, volume, 0)
}

// The last event before `at` that read the nutrient.
spec fn previous_reading(events: [Event], at: Int, column: Int) -> Int? {
  claim if result is some(i) {
    0 <= i < at and at <= events.size and tank.reads(events[i].action, column)
  }

  if not (0 < at <= events.size) { return none }
  if tank.reads(events[at - 1].action, column) {
    at - 1
  } else {
    previous_reading(events, at - 1, column)
  }
}

// The comparison is for one of the readings of the test at `at`. Its loss is what's missing since
// the nutrient's previous reading, or else since the start.
spec fn is_comparison(
  row: Comparison,
  history: History,
  at: Int,
  start: [Level],
  volume: Liters,
) -> Bool {
  opaque

  events = history.events
  column = row.reading.column
  previous = previous_reading(events, at, column)
  from = previous else 0
  before = replay.levels_before(at, start, history.levels)
  origins = if previous is some(i) {
    replay.levels_before(i + 1, start, history.levels)
  } else {
    start
  }

  scale = scale_between(events, from, at)
  0 <= at < events.size
    and column < before.size
    and column < origins.size
    and row.time == events[at].time
    and row.line_number == events[at].line_number
    and row.estimate == before[column]
    and row.is_first == (previous is none)
    and row.loss.scale.value() == scale
    and row.loss.minutes.value() == counted(events, from, at)
    and row.loss.mass.value()
      == expected(events, from, at, column, volume, tank.mass(origins[column].units, volume))
        - tank.mass(row.reading.level.units, volume) * scale
}

// Each reading of the events, with the position of its test.
spec fn readings_in(events: [Event]) -> [(Int, Reading)] {
  last = events.last() else return []
  earlier = readings_in(events[..events.size - 1])
  if last.action is :test(readings) {
    earlier + readings.map(reading => (events.size - 1, reading))
  } else {
    earlier
  }
}

spec fn are_rows_for(
  rows: [Comparison],
  readings: [(Int, Reading)],
  history: History,
  start: [Level],
  volume: Liters,
) -> Bool {
  rows.size == readings.size and every i, row in rows {
    row.reading == readings[i].1 and is_comparison(row, history, readings[i].0, start, volume)
  }
}

// There's one row for each reading, in replay order, and within a test as they're written.
pub spec fn are_comparisons(
  rows: [Comparison],
  history: History,
  start: [Level],
  volume: Liters,
) -> Bool {
  are_rows_for(rows, readings_in(history.events), history, start, volume)
}

// `figure` is the mg/L that `mass / divisor` makes, to the nearest thousandth. A half goes away
// from 0. A thousandth of a mg/L is 1,000,000 of a level's units.
pub spec fn is_rounded(figure: Figure, mass: Int, divisor: Int, volume: Liters) -> Bool {
  thousandth = divisor * volume.units * 1_000_000
  error = figure.units * thousandth - mass
  if mass < 0 {
    -thousandth <= 2 * error < thousandth
  } else {
    -thousandth < 2 * error <= thousandth
  }
}

// The nutrient's losses, leaving out its first reading's.
spec fn later_losses(rows: [Comparison], column: Int) -> [Loss] {
  rows.filter_map(row => if row.is_first or row.reading.column != column { none } else { row.loss })
}

// The losses added up as fractions, one at a time.
spec data Total { mass: Int, minutes: Int, scale: Int }

spec fn total_of(losses: [Loss]) -> Total {
  last = losses.last() else return Total { mass: 0, minutes: 0, scale: 1 }
  earlier = total_of(losses[..losses.size - 1])
  Total {
    mass: earlier.mass * last.scale.value() + last.mass.value() * earlier.scale,
    minutes: earlier.minutes * last.scale.value() + last.minutes.value() * earlier.scale,
    scale: earlier.scale * last.scale.value(),
  }
}

spec fn is_total(loss: Loss, losses: [Loss]) -> Bool {
  total = total_of(losses)
  loss.mass.value() == total.mass
    and loss.minutes.value() == total.minutes
    and loss.scale.value() == total.scale
}

// `minutes / scale` is at least 6 hours, with no rounding.
pub spec fn counts_six_hours(minutes: Int, scale: Int) -> Bool { minutes >= 6 * 60 * scale }

pub spec fn has_average(rows: [Comparison], column: Int) -> Bool {
  total = total_of(later_losses(rows, column))
  counts_six_hours(total.minutes, total.scale)
}

proof fn is_last_reading(events: [Event], at: Int, column: Int, found: Int?) {
  require 0 <= at <= events.size
  require if found is some(i) { 0 <= i < at and tank.reads(events[i].action, column) }
  require every later in (found else -1) + 1..at { not tank.reads(events[later].action, column) }
  claim found == previous_reading(events, at, column)
}

// A use per day that's shown never magnifies a kit's error more than four times, apart from
// rounding. The conditions are what `Loss.used` and `Loss.per_day` claim of their figures.
pub proof fn six_hours_limit_the_rate(rate: Figure, used: Figure, loss: Loss, volume: Liters) {
  spec mass = loss.mass.value()
  spec minutes = loss.minutes.value()
  spec scale = loss.scale.value()

  require scale > 0, counts_six_hours(minutes, scale)
  require is_rounded(used, mass, scale, volume), is_rounded(rate, mass * 1440, minutes, volume)

  claim rate.units.abs() <= 4 * used.units.abs() + 2
}

proof fn totals_join(losses: [Loss], middle: Int) {
  require 0 <= middle <= losses.size

  spec all = total_of(losses)
  spec a = total_of(losses[..middle])
  spec b = total_of(losses[middle..])
  claim all.scale == a.scale * b.scale
  claim all.mass == a.mass * b.scale + b.mass * a.scale
  claim all.minutes == a.minutes * b.scale + b.minutes * a.scale

  if middle < losses.size { totals_join(losses[..losses.size - 1], middle) }
}

proof fn spans_join(events: [Event], from: Int, middle: Int, to: Int, column: Int, volume: Liters) {
  require 0 <= from <= middle <= to < events.size

  spec first_scale = scale_between(events, from, middle)
  spec stays = staying_between(events, middle, to)
  claim scale_between(events, from, to) == first_scale * scale_between(events, middle, to)
  claim staying_between(events, from, to) == staying_between(events, from, middle) * stays
  claim counted(events, from, to)
    == counted(events, from, middle) * stays + counted(events, middle, to) * first_scale
  claim expected(events, from, to, column, volume, 0)
    == expected(events, from, middle, column, volume, 0) * stays
      + expected(events, middle, to, column, volume, 0) * first_scale

  if middle < to { spans_join(events, from, middle, to - 1, column, volume) }
}

proof fn origin_is_diluted(
  events: [Event],
  from: Int,
  to: Int,
  column: Int,
  volume: Liters,
  origin: Int,
) {
  claim expected(events, from, to, column, volume, origin)
    == origin * staying_between(events, from, to) + expected(events, from, to, column, volume, 0)

  if not is_empty_span(events, from, to) {
    origin_is_diluted(events, from, to - 1, column, volume, origin)
  }
}

// A steady loss leaves the tank short by its rate times the counted time.
proof fn steady_loss_is_counted(
  events: [Event],
  from: Int,
  to: Int,
  column: Int,
  volume: Liters,
  origin: Int,
  rate: Loss,
) {
  claim drained(events, from, to, column, volume, origin, rate)
    == expected(events, from, to, column, volume, origin) * rate.minutes.value()
      - rate.mass.value() * counted(events, from, to)

  if not is_empty_span(events, from, to) {
    steady_loss_is_counted(events, from, to - 1, column, volume, origin, rate)
  }
}

// Taking the unrounded Per day steadily out of the tank since the previous reading, through the
// same doses and changes, arrives at the reading.
pub proof fn steady_loss_arrives_at_reading(
  row: Comparison,
  history: History,
  from: Int,
  at: Int,
  start: [Level],
  volume: Liters,
) {
  require is_comparison(row, history, at, start, volume)
  require previous_reading(history.events, at, row.reading.column) == from
  require from < history.levels.size, row.reading.column < history.levels[from].size

  spec origin = tank.mass(history.levels[from][row.reading.column].units, volume)
  claim drained(history.events, from, at, row.reading.column, volume, origin, row.loss)
    == tank.mass(row.reading.level.units, volume) * scale_between(history.events, from, at)
      * row.loss.minutes.value()

  steady_loss_is_counted(history.events, from, at, row.reading.column, volume, origin, row.loss)
}

// Some time is counted between any two readings of a nutrient, even after a complete change.
pub proof fn some_time_is_counted(
  history: History,
  logged: [Event],
  from: Int,
  at: Int,
  column: Size,
  start: [Level],
  volume: Liters,
) {
  require replay.is_history_of(history, logged, start, volume), replay.has_no_double_lines(logged)
  require every event in logged { replay.is_on_the_minute(event.time) }
  require 0 <= from < at < history.events.size
  require tank.reads(history.events[from].action, column),
    tank.reads(history.events[at].action, column)
  claim counted(history.events, from, at) > 0

  events = history.events

  prove tank.is_about(events[from].action, :nutrient(column))
    and tank.is_about(events[at].action, :nutrient(column))

  // At one timestamp, the later reading would have been refused as a double.
  prove events[from].time < events[at].time
  last_minute_counts(events, from, at, at)
}

// Any change that shares a test's timestamp comes after it, so none hides the minute before it.
proof fn last_minute_counts(events: [Event], from: Int, to: Int, test_at: Int) {
  require replay.is_in_order(events), 0 <= from <= to <= test_at < events.size
  require events[test_at].action is :test(_), events[from].time < events[test_at].time
  require every event in events { replay.is_on_the_minute(event.time) }
  claim counted(events, from, to) >= 0
  claim if events[to].time == events[test_at].time { counted(events, from, to) > 0 }

  if from < to { last_minute_counts(events, from, to - 1, test_at) }
}

// The exact figures follow the same tank as the first table. That table's level is never lower, and
// is higher by at most 0.000000001 mg/L for each event.
pub proof fn replay_stays_close(
  history: History,
  from: Int,
  to: Int,
  column: Size,
  start: [Level],
  volume: Liters,
) {
  require replay.is_chain(history.events, start, history.levels, volume)
  require 0 <= from <= to < history.events.size == history.levels.size
  require every i in from..to { not tank.reads(history.events[i].action, column) }
  require column < replay.levels_before(from, start, history.levels).size

  spec origin = tank.mass(replay.levels_before(from, start, history.levels)[column].units, volume)
  spec exact = expected(history.events, from, to, column, volume, origin)
  spec scale = scale_between(history.events, from, to)
  spec levels = replay.levels_before(to, start, history.levels)
  claim column < levels.size
    and 0
      <= tank.mass(levels[column].units, volume) * scale - exact
      <= tank.mass(to - from, volume) * scale

  if from < to {
    replay_stays_close(history, from, to - 1, column, start, volume)
    action = history.events[to - 1].action
    before = replay.levels_before(to - 1, start, history.levels)
    earlier_scale = scale_between(history.events, from, to - 1)
    earlier_exact = expected(history.events, from, to - 1, column, volume, origin)
    step_stays_close(action, before, levels, column, volume)
    errors_add(
      tank.mass(before[column].units, volume) * earlier_scale - earlier_exact,
      step_error(action, before[column], levels[column], column, volume),
      to - 1 - from,
      volume.units,
      earlier_scale,
      staying(action),
      whole(action),
    )
  }
}

// How much mass the replay's rounding adds at one event, multiplied by `whole(action)`.
spec fn step_error(
  action: Action,
  before: Level,
  after: Level,
  column: Int,
  volume: Liters,
) -> Int {
  tank.mass(after.units, volume) * whole(action)
    - tank.mass(before.units, volume) * staying(action)
    - adding(action, column, volume)
}

proof fn step_stays_close(
  action: Action,
  before: [Level],
  after: [Level],
  column: Size,
  volume: Liters,
) {
  require tank.follows(action, before, after, volume),
    column < before.size,
    not tank.reads(action, column)
  claim column < after.size
    and 0
      <= step_error(action, before[column], after[column], column, volume)
      <= volume.units * whole(action)
}

proof fn errors_add(
  earlier: Int,
  step: Int,
  count: Int,
  unit: Int,
  scale: Int,
  stays: Int,
  all: Int,
) {
  require count >= 0, unit > 0, scale > 0, 0 <= stays <= all
  require 0 <= earlier <= count * unit * scale, 0 <= step <= unit * all
  claim 0 <= earlier * stays + step * scale <= (count + 1) * unit * scale * all
}
