// Compares the whole command with a model that's written from the spec and shares none of its code.
// The model keeps masses in floats, where the program keeps concentrations in decimals.
import server/scenarios { CommandResult, run_command }
import ./main

// With so few timestamps, many events share one.
table When      | text: Str {
  new_years_eve | "2026-12-31 23:59"
  midnight      | "2027-01-01 00:00"
  minute_later  | "2027-01-01 00:01"
  far_future    | "9999-01-01 00:00"
}

type Volume = Int where 20 <= it <= 2000
type Tenths = Int where 1 <= it <= 200
type Percent = Int where 1 <= it <= 100

type Step =
  | powder(grams: Tenths)
  | liquid(milliliters: Tenths)
  | tap_change(Percent)
  | pure_change(liters: Tenths)
  | top_up(liters: Tenths)

data Entry { when: When, step: Step }

fn tenths(count: Int) -> F64 { F64(count) / 10.0 }

fn Entry.line(self) -> Text {
  "{@when.text} " + match @step {
    :powder(grams) => "dose {tenths(grams)} g KNO3"
    :liquid(milliliters) => "dose {tenths(milliliters)} mL Potash"
    :tap_change(percent) => "change {percent}% tap"
    :pure_change(liters) => "change {tenths(liters)} L RO"
    :top_up(liters) => "top-up {tenths(liters)} L"
  }
}

fn run_on(volume: Volume, lines: [Text]) -> CommandResult {
  var outcome = CommandResult {}
  scenarios.run(main.main, autostart: false, () => {
    scenarios.write_file(
      "tank",
      """
        volume: {volume} L
        start: NO3 10 mg/L, K 2.5 ppm
        fertilizer KNO3: K 387 mg/g, NO3 613 mg/g
        fertilizer Potash: K 41.5 mg/mL
        water tap: NO3 25 mg/L
        water RO: pure
        """,
    )
    scenarios.write_file("log", lines.join("\n"))
    outcome = run_command("tank log")
  })

  outcome
}

// The mg of each nutrient in the tank.
data Masses { nitrate: F64, potassium: F64 }

fn Masses.take_step(edit self, step: Step, volume: F64) {
  match step {
    :powder(grams) => {
      @nitrate += 613.0 * tenths(grams)
      @potassium += 387.0 * tenths(grams)
    }
    :liquid(milliliters) => @potassium += 41.5 * tenths(milliliters)
    :tap_change(percent) => {
      liters = volume * F64(percent) / 100.0
      @drain(liters, volume)
      @nitrate += 25.0 * liters
    }
    :pure_change(liters) => @drain(tenths(liters), volume)
    :top_up(_) => {}
  }
}

fn Masses.drain(edit self, liters: F64, volume: F64) {
  @nitrate -= @nitrate / volume * liters
  @potassium -= @potassium / volume * liters
}

fn replay_order(entries: [Entry]) -> List<Int> {
  var order = List<Int>()
  for when in When.all {
    for wants_change in [true, false] {
      for i, entry in entries {
        is_change = entry.step is :tap_change(_) | :pure_change(_)
        if entry.when == when and is_change == wants_change { order.push(i) }
      }
    }
  }

  order
}

// The report rounds to three places, and the last digit here allows for the floats' own error.
fn is_shown_as(cell: Str, level: F64) -> Bool {
  cell.to_float() is some(shown) and (shown - level).abs() <= 0.000501
}

test "the report matches the model" (volume: Volume, entries: List<Entry>) with scenarios {
  outcome = run_on(volume, entries.map(entry => entry.line()))
  expect outcome.exit_code == 0 and outcome.stderr == ""

  rows = copy outcome.stdout.lines()[4..]
  expect rows.size == entries.size

  var masses = Masses { nitrate: 10.0 * F64(volume), potassium: 2.5 * F64(volume) }
  for position, i in replay_order(entries) {
    masses.take_step(entries[i].step, F64(volume))
    cells = rows[position].words().list()
    levels = cells.last_items(2)
    expect cells[2] == "{i + 1}"
    expect (cells[..2] + cells[3..cells.size - 2]).join(" ") == entries[i].line()
    expect is_shown_as(levels[0], masses.nitrate / F64(volume))
    expect is_shown_as(levels[1], masses.potassium / F64(volume))
  }
}

table Slip           | line: Str {
  unknown_fertilizer | "2027-01-01 00:00 dose 1 g KN03"
  negative_dose      | "2027-01-01 00:00 dose -1 g KNO3"
  wrong_unit         | "2027-01-01 00:00 dose 1 g Potash"
  huge_change        | "2027-01-01 00:00 change 101% tap"
  huge_top_up        | "2027-01-01 00:00 top-up 2001 L"
  no_timestamp       | "dose 1 g KNO3"
}

type AnyLine = good(Entry) | bad(Slip) | blank | comment

test "exactly the bad lines are reported" (volume: Volume, lines: List<AnyLine>) with scenarios {
  var log = List<Text>(), places = List<Text>()
  for i, line in lines {
    if line is :bad(_) { places.push("log:{i + 1}:") }
    log.push(match line {
      :good(entry) => entry.line()
      :bad(slip) => slip.line
      :blank => ""
      :comment => "# fed the fish"
    })
  }

  outcome = run_on(volume, log)
  reported = outcome.stderr.lines().map(line => line.cut(' ').0)
  expect reported.filter(place => place.starts_with("log:")).join(" ") == places.join(" ")
  expect outcome.exit_code == if places.is_empty() { 0 } else { 1 }
  expect outcome.stdout.is_empty() == not places.is_empty()
}
