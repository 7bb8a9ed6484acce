// Reads the log, and checks each of its events against the tank file.
import time
import ./doubles
import ./parsing { Outcome, Problem, Rejected }
import ./quantity { Quantity }
import ./replay { Event }
import ./routine as routines { DaysApart, Entry, Routine, max_times }
import ./setup { Setup }
import ./source { Mistake }
import ./tank { Action, Amount, Liters, Reading, Share }

part events_grammar, events_rules

// Returns the events in the order of their lines, and a routine's in time order.
pub fn read(input: [u8], aquarium: Setup) -> List<Event> {
  claim if succeeds {
    are_events_of(input, aquarium, result) and replay.is_as_written(result)
  }

  claim if succeeds { replay.has_no_double_lines(result) }
  claim if succeeds {
    every event in result { replay.is_on_the_minute(event.time) }
  }

  claim if succeeds and setup.is_consistent(aquarium) {
    every event in result { event.action.fits(aquarium.start.size) }
  }

  // Anything but text may be damage that has replaced a dose.
  claim if succeeds { source.is_all_text(input) }
  claim if fails Rejected(e) { parsing.reports_flaws(input, e.problems) }

  // Exactly the lines that record no event, or double an earlier line, are reported.
  claim if fails Rejected(e) { are_problems_of(input, aquarium, e.problems) }

  // No line is reported twice, however often it would happen.
  claim if fails Rejected(e) { parsing.are_on_different_lines(e.problems) }

  lines = source.lines(input)
  var outcomes = parsing.parse_each(lines, (number, text) => parse_entry(number, text, aquarium))
  spec parsed = outcomes
  doubles.refuse(edit outcomes, aquarium.nutrients)
  proof just_bad_lines_are_refused(lines, aquarium, parsed, outcomes)
  entries = parsing.gather(outcomes)
  proof accepted_lines_can_be_replayed(input, aquarium, entries)
  routines.expand(entries)
}

fn parse_entry(line_number: Int, text: Str, aquarium: Setup) -> Entry {
  claim if succeeds {
    result.event.line_number == line_number and records(text, aquarium, result)
  }

  claim if succeeds { replay.is_on_the_minute(result.event.time) }
  claim if succeeds { result.ends_in_calendar() }

  // No valid line is refused.
  claim if any entry: Entry { records(text, aquarium, entry) } { succeeds }

  (date, after_date) = first_word(text)
  (clock, after_clock) = first_word(after_date)
  day = parse_date(date)
  when = day.at(parse_clock(clock))
  (routine, words) = parse_routine(after_clock, day)
  action = match first_word(words) {
    ("dose", details) => parse_dose(details, aquarium)
    ("change", details) => parse_change(details, aquarium)
    ("top-up", details) => parse_top_up(details, aquarium.volume)
    ("test", _) if routine is not none => fail Mistake {
      message: "a test can't repeat, since each reading has to be measured",
    }
    ("test", details) => :test(parse_readings(details, aquarium.nutrients))
    _ if routine is not none => fail Mistake {
      message: "expected dose, change or top-up after the last date",
    }
    else => fail Mistake { message: "expected test, dose, change or top-up after the time" }
  }

  description: Text = if action is :test(readings) {
    describe_test(readings, aquarium.nutrients)
  } else {
    words
  }

  Entry { event: Event { time: when, line_number, description, action }, routine }
}

fn first_word(text: Str) -> (Str, Str) {
  (word, rest) = text.cut(' ')
  (word, rest else "")
}

fn parse_date(date: Str) -> time.Date {
  time.Date.parse(date)
    else fail Mistake { message: "expected a real date as YYYY-MM-DD, but found \"{date}\"" }
}

// The time is required, since guessing one could put a dose on the wrong side of a water change.
fn parse_clock(clock: Str) -> time.TimeOfDay {
  if clock.size == "HH:MM".size and time.TimeOfDay.parse(clock) is some(time_of_day) {
    return time_of_day
  }

  fail Mistake { message: "expected a time from 00:00 to 23:59 after the date" }
}

// Reads `every N days until DATE` if `text` begins with `every`, and returns what follows it too.
fn parse_routine(text: Str, first_day: time.Date) -> (Routine?, Str) {
  claim if succeeds {
    has_routine(text, first_day, result.0) and result.1 == after_routine(text)
  }

  claim every found: Routine? {
    if has_routine(text, first_day, found) { succeeds }
  }

  ("every", after_every) = first_word(text) else return (none, text)
  (digits, after_digits) = first_word(after_every)
  days_apart = parse_days_apart(digits)
    else fail Mistake { message: `expected a number from 1 to 365 after "every", in digits alone` }
  ("day" | "days", after_days) = first_word(after_digits)
    else fail Mistake { message: "expected \"days\" after \"every {digits}\"" }
  ("until", after_until) = first_word(after_days)
    else fail Mistake { message: `expected "until" and a date after the number of days` }
  (date, words) = first_word(after_until)
  last_day = parse_date(date)
  span = Size.of(time.days_between(first_day, last_day))
    else fail Mistake { message: "{last_day} is before the line's own date, {first_day}" }

  routine = Routine { days_apart, span }
  if routine.times() > max_times {
    fail Mistake {
      message: "this would happen {routine.times().with_commas()} times, "
        + "and the limit is {max_times.with_commas()}: is a year mistyped?",
    }
  }

  (routine, words)
}

fn parse_days_apart(digits: Str) -> DaysApart? {
  claim (result is not none) == (digits.parse_digits(10) is some(days) and 1 <= days <= 365)

  DaysApart.of(try digits.parse_digits(10))
}

fn parse_dose(details: Str, aquarium: Setup) -> Action {
  claim if succeeds { is_dose(details, aquarium, result) }
  claim every action: Action {
    if is_dose(details, aquarium, action) { succeeds }
  }

  (given, name) = quantity.read_prefix(details, [:milliliters, :grams])
  fertilizer = aquarium.fertilizers.get(name)
    else fail unknown("fertilizer", name, aquarium.fertilizers.keys())
  if given.unit != fertilizer.dose_unit {
    fail Mistake {
      message: "\"{name}\" is dosed in {fertilizer.dose_unit.symbol}, not in {given.unit.symbol}",
    }
  }

  :dose(name, dose_amount(given, aquarium.volume), fertilizer.strengths)
}

fn parse_change(details: Str, aquarium: Setup) -> Action {
  claim if succeeds { is_change(details, aquarium, result) }
  claim every action: Action {
    if is_change(details, aquarium, action) { succeeds }
  }

  (given, name) = quantity.read_prefix(details, [:percent, :liters])
  new_water = aquarium.waters.get(name) else fail unknown("water", name, aquarium.waters.keys())
  :change(name, share_of_tank(given, aquarium.volume), new_water)
}

// The amount changes no level, so it may be left out. A wrong one still suggests a wrong line.
fn parse_top_up(details: Str, volume: Liters) -> Action {
  claim if succeeds { is_top_up(details, volume, result) }
  claim every action: Action {
    if is_top_up(details, volume, action) { succeeds }
  }

  if not details.is_empty() { _ = share_of_tank(quantity.read(details, [:liters]), volume) }
  :top_up
}

fn parse_readings(details: Str, nutrients: [Text]) -> List<Reading> {
  claim if succeeds { are_readings(details, nutrients, result) }
  claim every readings: List<Reading> {
    if are_readings(details, nutrients, readings) { succeeds }
  }

  var readings = List<Reading>()
  for name, level in setup.parse_levels(details) {
    column = nutrients.find(name) else fail setup.untracked(name, nutrients)
    readings.push(Reading { column, level })
  }

  readings
}

// The amounts are left out, since the test's row shows them as its levels.
fn describe_test(readings: [Reading], nutrients: [Text]) -> Text {
  "test " + readings.map(reading => nutrients[reading.column]).join(", ")
}

// A liter of water is 1000 mL, and weighs 1000 g.
fn dose_amount(given: Quantity, volume: Liters) -> Amount {
  claim succeeds == (0 < given.number.units <= volume.units * 1000)
  claim if succeeds { result == given.number }

  amount = Amount.of(given.number) else fail given.impossible("it has to be more than 0")
  if i128(amount.units) > i128(volume.units) * 1000 { fail more_than_tank(given, volume) }
  amount
}

fn share_of_tank(given: Quantity, volume: Liters) -> Share {
  require given.unit is :percent | :liters

  claim if given.unit is :percent {
    if 0 < given.number <= 100 { succeeds and result.whole == 100 } else { fails }
  }

  claim if given.unit is :liters {
    if 0 < given.number <= volume { succeeds and result.whole == volume } else { fails }
  }

  claim if succeeds { result.part == given.number }

  whole: tank.Number = if given.unit is :percent { 100 } else { volume }
  if given.number <= 0 { fail given.impossible("it has to be more than 0") }
  if given.number > whole { fail more_than_tank(given, volume) }
  Share { part: given.number, whole }
}

fn more_than_tank(given: Quantity, volume: Liters) -> Mistake {
  given.impossible(
    "it's more than the tank's {Quantity { number: volume, unit: :liters }} of water"
  )
}

fn unknown(kind: Str, name: Str, known: [Text]) -> Mistake {
  problem = if name.is_empty() { "expected the {kind}'s name" } else { "unknown {kind} \"{name}\"" }
  choices = if known.is_empty() { "none" } else { known.join(", ") }
  Mistake { message: "{problem} (the tank file has {choices})" }
}
