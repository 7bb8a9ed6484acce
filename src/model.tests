// Compares the whole command with a model that's written from the spec and shares none of its code.
// The model keeps masses in floats, where the program keeps concentrations in decimals.
import random
import server/scenarios { CommandResult, run_command }
import ./main

// With so few timestamps, many events share one.
table When      | text: Str {
  new_years_eve | "2026-12-31 23:59"
  midnight      | "2027-01-01 00:00"
  minute_later  | "2027-01-01 00:01"
  far_future    | "9999-01-01 00:00"
}

// Names that are alike, and one that's both a fertilizer and a water, would show a wrong lookup.
const fertilizer_names: List<Text> = ["KNO3", "Mix", "Mix #2", "kno3"]
const water_names: List<Text> = ["tap", "Mix", "tap and RO"]

table Nutrient | symbol: Str {
  nitrate      | "NO3"
  potassium    | "K"
  iron         | "Fe"
  lowercase    | "k"
}

type Digits = Int where 0 <= it <= 9999
type Places = Int where 0 <= it <= 3

// A number as it's written. With 2 places, the digits 125 are 1.25.
data Figure { digits: Digits, places: Places }
type Positive = Figure where it.digits > 0

// Returns the figure in millionths, with its point moved left until it's no more than `limit`.
fn Figure.millionths(self, limit: Int = 9_999_000_000) -> Int {
  var millionths = @digits * 10.pow(6 - @places)
  while millionths > limit { millionths /= 10 }
  millionths
}

const million = 1_000_000

fn written(millionths: Int) -> Text {
  "{millionths / million}.{(millionths % million).zero_pad(6)}".without_trailing_zeros()
}

fn to_float(millionths: Int) -> F64 { F64(millionths) / 1_000_000.0 }

// The nutrients are in the order in which they're written.
type Contents = Map<Nutrient, Figure>

data Product { is_liquid: Bool, contents: Contents }

data Tank {
  volume: Positive,
  start: Contents,
  fertilizers: List<Product>,
  waters: List<Contents>,
  uses_ppm: Bool,
  seed: u8,  // This shuffles the file's lines.
} where start.size >= 1 and 1 <= fertilizers.size <= 4 and 1 <= waters.size <= 3

// No level or strength is above this, and no dose is above 1 g or mL for each liter. That keeps
// every level far below its limit, where floats couldn't tell which side it's on.
const max_content = 1000 * million

fn Tank.listed(self, contents: Contents, unit: Str) -> Text {
  contents
    .filter_map((nutrient, figure) => if @start.has(nutrient) {
      "{nutrient.symbol} {written(figure.millionths(max_content))} {unit}"
    } else {
      none
    })
    .join(", ")
}

fn Tank.file(self) -> Text {
  level_unit = if @uses_ppm { "ppm" } else { "mg/L" }
  var lines: List<Text> = [
    "volume: {written(@volume.millionths())} L",
    "start: {@listed(@start, level_unit)}",
  ]

  for i, product in @fertilizers {
    unit = if product.is_liquid { "mg/mL" } else { "mg/g" }
    listed = @listed(product.contents, unit)
    nothing = "{@start.keys()[0].symbol} 0 {unit}"
    lines.push(
      "fertilizer {fertilizer_names[i]}: {if listed.is_empty() { nothing } else { listed }}"
    )
  }

  for i, contents in @waters {
    listed = @listed(contents, level_unit)
    lines.push("water {water_names[i]}: {if listed.is_empty() { "pure" } else { listed }}")
  }

  var shuffler = random.new(@seed)
  shuffler.shuffle(edit lines)
  lines.join("\n")
}

// A choice counts round the tank's fertilizers or waters, however many there are.
type Choice = Int where 0 <= it <= 3

type Step =
  | dose(Positive, Choice)
  | percent_change(Positive, Choice)
  | liter_change(Positive, Choice)
  | top_up(Positive)

data Entry { when: When, step: Step }

// Returns the step's g, mL, % or L, in millionths.
fn Step.amount(self, tank: Tank) -> Int {
  match self {
    :percent_change(figure, _) => figure.millionths(100 * million)
    :dose(figure, _) | :liter_change(figure, _) | :top_up(figure) =>
      figure.millionths(tank.volume.millionths())
  }
}

fn Entry.line(self, tank: Tank) -> Text {
  amount = written(@step.amount(tank))
  "{@when.text} " + match @step {
    :dose(_, choice) => {
      i = choice % tank.fertilizers.size
      "dose {amount} {if tank.fertilizers[i].is_liquid { "mL" } else { "g" }} {fertilizer_names[i]}"
    }
    :percent_change(_, choice) => "change {amount}% {water_names[choice % tank.waters.size]}"
    :liter_change(_, choice) => "change {amount} L {water_names[choice % tank.waters.size]}"
    :top_up(_) => "top-up {amount} L"
  }
}

fn run_on(tank: Tank, lines: [Text]) -> CommandResult {
  var outcome = CommandResult {}
  scenarios.run(main.main, autostart: false, () => {
    scenarios.write_file("tank", tank.file())
    scenarios.write_file("log", lines.join("\n"))
    outcome = run_command("tank log")
  })

  outcome
}

fn content_of(contents: Contents, nutrient: Nutrient) -> F64 {
  if contents.get(nutrient) is some(figure) {
    to_float(figure.millionths(max_content))
  } else {
    0.0
  }
}

// Returns the mg of the nutrient that are in the tank after the step, if there were `mass` before.
fn mass_after(step: Step, mass: F64, nutrient: Nutrient, tank: Tank) -> F64 {
  volume = to_float(tank.volume.millionths())
  amount = to_float(step.amount(tank))
  match step {
    :dose(_, choice) => mass
      + amount * content_of(tank.fertilizers[choice % tank.fertilizers.size].contents, nutrient)
    :percent_change(_, choice) | :liter_change(_, choice) => {
      liters = if step is :liter_change(_, _) { amount } else { volume * amount / 100.0 }
      new_water = content_of(tank.waters[choice % tank.waters.size], nutrient)
      mass - mass / volume * liters + new_water * liters
    }
    :top_up(_) => mass
  }
}

fn replay_order(entries: [Entry]) -> List<Int> {
  var order = List<Int>()
  for when in When.all {
    for wants_change in [true, false] {
      for i, entry in entries {
        is_change = entry.step is :percent_change(_, _) | :liter_change(_, _)
        if entry.when == when and is_change == wants_change { order.push(i) }
      }
    }
  }

  order
}

// The report rounds to three places, and the last digit here allows for the floats' own error.
fn is_shown_as(cell: Str, level: F64) -> Bool {
  cell.to_float() is some(shown) and (shown - level).abs() <= 0.000501
}

test "the report matches the model" (tank: Tank, entries: List<Entry>) with scenarios {
  outcome = run_on(tank, entries.map(entry => entry.line(tank)))
  expect outcome.exit_code == 0 and outcome.stderr == ""

  lines = outcome.stdout.lines()
  expect lines[0].contains("({written(tank.volume.millionths())} L)")
  expect lines.size == 4 + entries.size

  nutrients = tank.start.keys()
  expect lines[2].words().list()[3..] == nutrients.map(nutrient => nutrient.symbol)

  volume = to_float(tank.volume.millionths())
  var masses = nutrients.map(nutrient => content_of(tank.start, nutrient) * volume)
  expect_levels(lines[3], masses, volume)

  for position, i in replay_order(entries) {
    for column, nutrient in nutrients {
      masses[column] = mass_after(entries[i].step, masses[column], nutrient, tank)
    }

    cells = lines[4 + position].words().list()
    expect cells[2] == "{i + 1}"
    expect (cells[..2] + cells[3..cells.size - nutrients.size]).join(" ") == entries[i].line(tank)
    expect_levels(lines[4 + position], masses, volume)
  }
}

fn expect_levels(row: Str, masses: [F64], volume: F64) {
  cells = row.words().list()
  for column, cell in cells.last_items(masses.size) {
    expect is_shown_as(cell, masses[column] / volume)
  }
}

type Slip =
  | unknown_fertilizer
  | negative_dose
  | wrong_unit
  | huge_change
  | huge_top_up
  | no_timestamp

fn Slip.line(self, tank: Tank) -> Text {
  (unit, other_unit) = if tank.fertilizers[0].is_liquid { ("mL", "g") } else { ("g", "mL") }
  match self {
    :unknown_fertilizer => "2027-01-01 00:00 dose 1 {unit} KN03"
    :negative_dose => "2027-01-01 00:00 dose -1 {unit} KNO3"
    :wrong_unit => "2027-01-01 00:00 dose 1 {other_unit} KNO3"
    :huge_change => "2027-01-01 00:00 change 101% tap"
    :huge_top_up => "2027-01-01 00:00 top-up {written(tank.volume.millionths() + 1)} L"
    :no_timestamp => "dose 1 {unit} KNO3"
  }
}

type AnyLine = good(Entry) | bad(Slip) | blank | comment

test "exactly the bad lines are reported" (tank: Tank, lines: List<AnyLine>) with scenarios {
  var log = List<Text>(), places = List<Text>()
  for i, line in lines {
    if line is :bad(_) { places.push("log:{i + 1}:") }
    log.push(match line {
      :good(entry) => entry.line(tank)
      :bad(slip) => slip.line(tank)
      :blank => ""
      :comment => "# fed the fish"
    })
  }

  outcome = run_on(tank, log)
  reported = outcome.stderr.lines().map(line => line.cut(' ').0)
  expect reported.filter(place => place.starts_with("log:")).join(" ") == places.join(" ")
  expect outcome.exit_code == if places.is_empty() { 0 } else { 1 }
  expect outcome.stdout.is_empty() == not places.is_empty()
}
