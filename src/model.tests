// Compares the whole command with a model that's written from the spec and shares none of its code.
// The model keeps masses in floats, where the program keeps concentrations in decimals.
import random
import server/scenarios { CommandResult, run_command }
import ./main

// Generated tanks and logs

// With so few timestamps, many events share one. A routine from `morning` can land on `week_later`.
// `dawn` is 6 hours after one of them, and a minute more or less after two others.
table When      | year: Int | month: Int | day: Int | clock: Str | minute: Int {
  new_years_eve | 2026      | 12         | 31       | "23:59"    | -1
  midnight      | 2027      | 1          | 1        | "00:00"    | 0
  minute_later  | 2027      | 1          | 1        | "00:01"    | 1
  dawn          | 2027      | 1          | 1        | "06:00"    | 360
  morning       | 2027      | 1          | 1        | "09:00"    | 540
  week_later    | 2027      | 1          | 8        | "09:00"    | 10_620
  far_future    | 9999      | 1          | 1        | "00:00"    | 4_192_866_720
}

// So few days never reach past January.
type Days = Int where 0 <= it <= 10

fn When.date_after(self, days: Days) -> Text {
  (year, month, day) = if @day + days > 31 {
    (@year + 1, 1, @day + days - 31)
  } else {
    (@year, @month, @day + days)
  }

  "{year}-{month.zero_pad(2)}-{day.zero_pad(2)}"
}

fn When.text_after(self, days: Days) -> Text { "{@date_after(days)} {@clock}" }

// Names that are alike, and one that's both a fertilizer and a water, would show a wrong lookup.
const fertilizer_names: List<Text> = ["KNO3", "Mix", "Mix #2", "kno3"]
const water_names: List<Text> = ["tap", "Mix", "tap and RO"]

table Nutrient | symbol: Str {
  nitrate      | "NO3"
  potassium    | "K"
  iron         | "Fe"
  lowercase    | "k"
}

type Digits = Int where 0 <= it <= 9999
type Places = Int where 0 <= it <= 3

// A number as it's written. With 2 places, the digits 125 are 1.25.
data Figure { digits: Digits, places: Places }
type Positive = Figure where it.digits > 0

// Returns the figure in millionths, with its point moved left until it's no more than `limit`.
fn Figure.millionths(self, limit: Int = 9_999_000_000) -> Int {
  var millionths = @digits * 10.pow(6 - @places)
  while millionths > limit { millionths /= 10 }
  millionths
}

const million = 1_000_000

fn written(millionths: Int) -> Text {
  "{millionths / million}.{(millionths % million).zero_pad(6)}".without_trailing_zeros()
}

fn to_float(millionths: Int) -> F64 { F64(millionths) / 1_000_000.0 }

// The nutrients are in the order in which they're written.
type Contents = Map<Nutrient, Figure>

data Product { is_liquid: Bool, contents: Contents }

data Tank {
  volume: Positive,
  start: Contents,
  fertilizers: List<Product>,
  waters: List<Contents>,
  uses_ppm: Bool,
  seed: u8,  // This shuffles the file's lines.
} where start.size >= 1 and 1 <= fertilizers.size <= 4 and 1 <= waters.size <= 3

// No level or strength is above this, and no dose is above 1 g or mL for each liter. That keeps
// every level far below its limit, where floats couldn't tell which side it's on.
const max_content = 1000 * million

fn Tank.listed(self, contents: Contents, unit: Str) -> Text {
  contents
    .filter_map((nutrient, figure) => if @start.has(nutrient) {
      "{nutrient.symbol} {written(figure.millionths(max_content))} {unit}"
    } else {
      none
    })
    .join(", ")
}

fn Tank.file(self) -> Text {
  level_unit = if @uses_ppm { "ppm" } else { "mg/L" }
  var lines: List<Text> = [
    "volume: {written(@volume.millionths())} L",
    "start: {@listed(@start, level_unit)}",
  ]

  for i, product in @fertilizers {
    unit = if product.is_liquid { "mg/mL" } else { "mg/g" }
    listed = @listed(product.contents, unit)
    nothing = "{@start.keys()[0].symbol} 0 {unit}"
    lines.push(
      "fertilizer {fertilizer_names[i]}: {if listed.is_empty() { nothing } else { listed }}"
    )
  }

  for i, contents in @waters {
    listed = @listed(contents, level_unit)
    lines.push("water {water_names[i]}: {if listed.is_empty() { "pure" } else { listed }}")
  }

  var shuffler = random.new(@seed)
  shuffler.shuffle(edit lines)
  lines.join("\n")
}

// A choice counts round the tank's fertilizers or waters, however many there are.
type Choice = Int where 0 <= it <= 3

type Step =
  | dose(Positive, Choice)
  | percent_change(Positive, Choice)
  | liter_change(Positive, Choice)
  | top_up(Positive)
  | test(Contents)

// The last day is counted from the line's own date.
data Routine { days_apart: Days, last_day: Days } where days_apart > 0

data Entry { when: When, step: Step, routine: Routine? = none }

// Returns the step's g, mL, % or L, in millionths.
fn Step.amount(self, tank: Tank) -> Int {
  match self {
    :percent_change(figure, _) => figure.millionths(100 * million)
    :dose(figure, _) | :liter_change(figure, _) | :top_up(figure) =>
      figure.millionths(tank.volume.millionths())
    :test(_) => 0
  }
}

fn Entry.words(self, tank: Tank) -> Text {
  amount = written(@step.amount(tank))
  match @step {
    :dose(_, choice) => {
      i = choice % tank.fertilizers.size
      "dose {amount} {if tank.fertilizers[i].is_liquid { "mL" } else { "g" }} {fertilizer_names[i]}"
    }
    :percent_change(_, choice) => "change {amount}% {water_names[choice % tank.waters.size]}"
    :liter_change(_, choice) => "change {amount} L {water_names[choice % tank.waters.size]}"
    :top_up(_) => "top-up {amount} L"
    :test(contents) => "test {tank.listed(contents, "mg/L")}"
  }
}

fn Entry.line(self, tank: Tank) -> Text {
  how_often = @routine.map(routine => {
    " every {routine.days_apart} days until {@when.date_after(routine.last_day)}"
  })

  "{@when.text_after(0)}{how_often else ""} {@words(tank)}"
}

// Returns the entry's event, as the first table shows it.
fn Entry.shown(self, tank: Tank) -> Text {
  :test(contents) = @step else return @words(tank)
  "test {contents.keys().map(nutrient => nutrient.symbol).join(", ")}"
}

// The model of which lines are mistakes

// Each nutrient that has been read, fertilizer that has been dosed and water that has been used,
// with the minute of each time.
type Seen = Set<(Text, Int)>

// The rule on doubles. Says whether `seen` has the subject at one of the entry's minutes, and adds
// it at all of them.
fn is_double(subject: Str, entry: Entry, edit seen: Seen) -> Bool {
  var is_shared = false
  for turn in turns_of([entry]) {
    if not seen.add((subject, turn.minute)) { is_shared = true }
  }

  is_shared
}

fn is_double_dose_or_change(entry: Entry, tank: Tank, edit seen: Seen) -> Bool {
  subject = match entry.step {
    :dose(_, choice) => "fertilizer {choice % tank.fertilizers.size}"
    :percent_change(_, choice) | :liter_change(_, choice) => "water {choice % tank.waters.size}"
    :top_up(_) | :test(_) => return false
  }

  is_double(subject, entry, edit seen)
}

// Returns the readings of tracked nutrients that aren't doubles.
fn new_readings(contents: Contents, when: When, tank: Tank, edit seen: Seen) -> Contents {
  entry = Entry { when, step: :test(contents) }
  var readings = Contents()
  for nutrient, figure in contents {
    if tank.start.has(nutrient) and not is_double("nutrient {nutrient.symbol}", entry, edit seen) {
      readings[nutrient] = figure
    }
  }

  readings
}

// Leaves out doubles, the readings that would be mistakes, any test that then has none, and a
// test's routine.
fn without_mistakes(entries: [Entry], tank: Tank) -> List<Entry> {
  var kept = List<Entry>(), seen = Seen()
  for entry in entries {
    if entry.step is :test(contents) {
      readings = new_readings(contents, entry.when, tank, edit seen)
      if not readings.is_empty() { kept.push(Entry { when: entry.when, step: :test(readings) }) }
    } else if not is_double_dose_or_change(entry, tank, edit seen) {
      kept.push(entry)
    }
  }

  kept
}

// The test is a routine, lists no tracked nutrient, or has a reading that's a double.
fn is_bad_test(entry: Entry, tank: Tank, edit seen: Seen) -> Bool {
  :test(contents) = entry.step else return false
  if entry.routine is not none { return true }
  listed = contents.count((nutrient, _) => tank.start.has(nutrient))
  listed == 0 or new_readings(contents, entry.when, tank, edit seen).size < listed
}

// The model of the levels

fn content_of(contents: Contents, nutrient: Nutrient) -> F64 {
  if contents.get(nutrient) is some(figure) {
    to_float(figure.millionths(max_content))
  } else {
    0.0
  }
}

// Returns the mg of the nutrient that are in the tank after the step, if there were `mass` before.
fn mass_after(step: Step, mass: F64, nutrient: Nutrient, tank: Tank) -> F64 {
  volume = to_float(tank.volume.millionths())
  amount = to_float(step.amount(tank))
  match step {
    :dose(_, choice) => mass
      + amount * content_of(tank.fertilizers[choice % tank.fertilizers.size].contents, nutrient)
    :percent_change(_, choice) | :liter_change(_, choice) => {
      liters = if step is :liter_change(_, _) { amount } else { volume * amount / 100.0 }
      new_water = content_of(tank.waters[choice % tank.waters.size], nutrient)
      mass - mass / volume * liters + new_water * liters
    }
    :top_up(_) => mass
    :test(contents) => if contents.has(nutrient) {
      content_of(contents, nutrient) * volume
    } else {
      mass
    }
  }
}

// One time that the entry at `index` happens.
data Turn { index: Int, minute: Int, timestamp: Text }

// Goes through the calendar a day at a time.
fn turns_of(entries: [Entry]) -> List<Turn> {
  var turns = List<Turn>()
  for index, entry in entries {
    routine = entry.routine else Routine { days_apart: 1, last_day: 0 }
    for day in 0..=routine.last_day {
      if day % routine.days_apart != 0 { continue }
      minute = entry.when.minute + day * 1440
      turns.push(Turn { index, minute, timestamp: entry.when.text_after(day) })
    }
  }

  turns
}

fn replay_order(entries: [Entry]) -> List<Turn> {
  turns = turns_of(entries)
  var order = List<Turn>()
  for minute in Set.of(turns.map(turn => turn.minute)).keys().sorted() {
    for wanted in [(true, false), (false, true), (false, false)] {
      for turn in turns {
        step = entries[turn.index].step
        is_test = step is :test(_)
        is_change = step is :percent_change(_, _) | :liter_change(_, _)
        if turn.minute == minute and (is_test, is_change) == wanted { order.push(turn) }
      }
    }
  }

  order
}

// The model of what the tank uses

const six_hours = 360.0

fn share_that_stays(step: Step, tank: Tank) -> F64 {
  whole = match step {
    :percent_change(_, _) => 100 * million
    :liter_change(_, _) => tank.volume.millionths()
    else => return 1.0
  }

  F64(whole - step.amount(tank)) / F64(whole)
}

// One nutrient's mg in the tank, and the counted minutes since its last reading, which are none
// until it has one.
data Tally { mass: F64, minutes: F64? = none, total_used: F64 = 0.0, total_minutes: F64 = 0.0 }

// A row of the second table. The label is its time, line and nutrient.
data ReadingRow { label: Text, estimate: F64, reading: F64, used: F64, per_day: F64? }

data Usage { rows: List<ReadingRow> = [], averages: List<(Nutrient, F64)> = [] }

fn use_per_day(used: F64, minutes: F64) -> F64? {
  if minutes >= six_hours { used * 1440.0 / minutes } else { none }
}

// Returns the reading's row, and starts counting again from it.
fn Tally.read(edit self, label: Str, estimate: F64, reading: F64) -> ReadingRow {
  used = estimate - reading
  var per_day: F64? = none
  if @minutes is some(minutes) {
    per_day = use_per_day(used, minutes)
    @total_used += used
    @total_minutes += minutes
  }

  @minutes = 0.0
  ReadingRow { label, estimate, reading, used, per_day }
}

fn usage_of(entries: [Entry], tank: Tank) -> Usage {
  volume = to_float(tank.volume.millionths())
  var tallies = Map.of(
    tank.start.keys(),
    nutrient => (nutrient, Tally { mass: content_of(tank.start, nutrient) * volume }),
  )
  var usage = Usage {}, minute = 0
  for turn in replay_order(entries) {
    step = entries[turn.index].step
    waited = F64(turn.minute - minute)
    minute = turn.minute
    for _, edit tally in tallies {
      tally.minutes =
        tally.minutes.map(minutes => (minutes + waited) * share_that_stays(step, tank))
    }

    if step is :test(contents) {
      for nutrient, _ in contents {
        edit tally = tallies.get(nutrient) else panic("only tracked nutrients are read")
        label = "{turn.timestamp} {turn.index + 1} {nutrient.symbol}"
        usage.rows.push(tally.read(label, tally.mass / volume, content_of(contents, nutrient)))
      }
    }

    for nutrient, edit tally in tallies {
      tally.mass = mass_after(step, tally.mass, nutrient, tank)
    }
  }

  for nutrient, tally in tallies {
    average = use_per_day(tally.total_used, tally.total_minutes) else continue
    usage.averages.push((nutrient, average))
  }

  usage
}

// Comparing the report with the model

fn run_on(tank: Tank, lines: [Text]) -> CommandResult {
  var outcome = CommandResult {}
  scenarios.run(main.main, autostart: false, () => {
    scenarios.write_file("tank", tank.file())
    scenarios.write_file("log", lines.join("\n"))
    outcome = run_command("tank log")
  })

  outcome
}

// The report rounds to three places, and the last digit here allows for the floats' own error.
fn is_shown_as(cell: Str, level: F64) -> Bool {
  cell != "-0.000" and cell.to_float() is some(shown) and (shown - level).abs() <= 0.000501
}

test "the report matches the model" (tank: Tank, drawn: List<Entry>) with scenarios {
  entries = without_mistakes(drawn, tank)
  outcome = run_on(tank, entries.map(entry => entry.line(tank)))
  expect outcome.exit_code == 0 and outcome.stderr == ""

  lines = outcome.stdout.lines()
  expect lines[0].contains("({written(tank.volume.millionths())} L)")
  turns = replay_order(entries)
  expect_usage(lines[4 + turns.size..], usage_of(entries, tank))

  nutrients = tank.start.keys()
  expect lines[2].words().list()[3..] == nutrients.map(nutrient => nutrient.symbol)

  volume = to_float(tank.volume.millionths())
  var masses = nutrients.map(nutrient => content_of(tank.start, nutrient) * volume)
  expect_levels(lines[3], masses, volume)

  for position, turn in turns {
    entry = entries[turn.index]
    for column, nutrient in nutrients {
      masses[column] = mass_after(entry.step, masses[column], nutrient, tank)
    }

    cells = lines[4 + position].words().list()
    expect cells[2] == "{turn.index + 1}"
    expect (cells[..2] + cells[3..cells.size - nutrients.size]).join(" ")
      == "{turn.timestamp} {entry.shown(tank)}"
    expect_levels(lines[4 + position], masses, volume)
  }
}

fn expect_levels(row: Str, masses: [F64], volume: F64) {
  cells = row.words().list()
  for column, cell in cells.last_items(masses.size) {
    expect is_shown_as(cell, masses[column] / volume)
  }
}

// Checks all that follows the first table.
fn expect_usage(lines: [Str], usage: Usage) {
  // Before the rows come a title, with a blank line on each side, and the headings.
  var next = if usage.rows.is_empty() { 0 } else { 4 }
  for row in usage.rows {
    expect_reading(lines[next], row)
    next += 1
  }

  // A blank line comes before the averages.
  if not usage.averages.is_empty() { next += 1 }
  for (nutrient, average) in usage.averages {
    shown = lines[next].trim_prefix("{nutrient.symbol}: average use ").trim_suffix(" mg/L per day")
    expect is_shown_as(shown, average)
    next += 1
  }

  expect lines.size == next
}

fn expect_reading(line: Str, row: ReadingRow) {
  cells = line.words().list()
  expect cells.size == 8
  expect cells[..4].join(" ") == row.label
  expect is_shown_as(cells[4], row.estimate) and is_shown_as(cells[5], row.reading)
  expect is_shown_as(cells[6], row.used)
  if row.per_day is some(per_day) {
    expect is_shown_as(cells[7], per_day)
  } else {
    expect cells[7] == "-"
  }
}

// Comparing the reported mistakes with the model

type Slip =
  | unknown_fertilizer
  | negative_dose
  | wrong_unit
  | huge_change
  | huge_top_up
  | no_timestamp
  | no_days_apart
  | ends_before_start
  | mistyped_year
  | unknown_every_day

fn Slip.line(self, tank: Tank) -> Text {
  (unit, other_unit) = if tank.fertilizers[0].is_liquid { ("mL", "g") } else { ("g", "mL") }
  match self {
    :unknown_fertilizer => "2027-01-01 00:00 dose 1 {unit} KN03"
    :negative_dose => "2027-01-01 00:00 dose -1 {unit} KNO3"
    :wrong_unit => "2027-01-01 00:00 dose 1 {other_unit} KNO3"
    :huge_change => "2027-01-01 00:00 change 101% tap"
    :huge_top_up => "2027-01-01 00:00 top-up {written(tank.volume.millionths() + 1)} L"
    :no_timestamp => "dose 1 {unit} KNO3"
    :no_days_apart => "2027-01-01 00:00 every 0 days until 2027-02-01 top-up"
    :ends_before_start => "2027-01-01 00:00 every 7 days until 2026-12-31 top-up"
    :mistyped_year => "2027-01-01 00:00 every 7 days until 2072-02-01 top-up"
    :unknown_every_day => "2027-01-01 00:00 every 1 day until 2027-02-01 dose 1 {unit} KN03"
  }
}

type AnyLine = good(Entry) | bad(Slip) | blank | comment

test "exactly the bad lines are reported" (tank: Tank, lines: List<AnyLine>) with scenarios {
  var log = List<Text>(), places = List<Text>(), seen = Seen()
  for i, line in lines {
    is_mistake = match line {
      :good(entry) =>
        is_bad_test(entry, tank, edit seen) or is_double_dose_or_change(entry, tank, edit seen)
      :bad(_) => true
      :blank | :comment => false
    }

    if is_mistake { places.push("log:{i + 1}:") }

    log.push(match line {
      :good(entry) => entry.line(tank)
      :bad(slip) => slip.line(tank)
      :blank => ""
      :comment => "# fed the fish"
    })
  }

  outcome = run_on(tank, log)
  reported = outcome.stderr.lines().map(line => line.cut(' ').0)
  expect reported.filter(place => place.starts_with("log:")).join(" ") == places.join(" ")
  expect outcome.exit_code == if places.is_empty() { 0 } else { 1 }
  expect outcome.stdout.is_empty() == not places.is_empty()
}
