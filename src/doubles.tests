// Doubles are sought as the log is read, so these tests go through `events.read`.
import ./events
import ./helpers { problems_in_log }
import ./setup

test "each later line that reads a nutrient again at one timestamp is reported" {
  expect problems_in_log("""
    2027-01-04 09:00 test NO3 12 mg/L
    2027-01-04 09:01 test NO3 12 mg/L, K 1 ppm
    2027-01-04 09:00 test K 4 mg/L, NO3 12 mg/L
    2027-01-04 09:00 test NO3 3 ppm
    2027-01-04 09:00 test K 5 ppm, NO3 1 ppm
    """)
    == [
      "3: NO3 was already read at this time, on line 1",
      "4: NO3 was already read at this time, on line 1",
      "5: K was already read at this time, on line 3",
    ]
}

test "two tests at one timestamp may read different nutrients" {
  expect problems_in_log("2027-01-04 09:00 test K 1 ppm\n2027-01-04 09:00 test NO3 1 ppm")
    .is_empty()
}

test "a double reading is reported along with the other mistakes, in their order" {
  expect problems_in_log("""
    2027-01-04 09:00 test K 1 ppm, NO3 -1 ppm
    2027-01-04 09:00 test K 1 ppm
    2027-01-04 09:00 test K 1 ppm
    2027-01-04 09:00 change 5% rain
    """)
    == [
      "1: impossible amount -1 ppm: a level is from 0 to 1000000 ppm",
      "3: K was already read at this time, on line 2",
      `4: unknown water "rain" (the tank file has tap)`,
    ]
}

test "a double is reported along with the other mistakes, and counts for the lines after it" {
  expect problems_in_log("""
    2027-01-18 09:00 dose 1 g KNO3
    2027-01-11 09:00 dose 1 mL KNO3
    2027-01-11 09:00 dose 1 g KNO3
    2027-01-04 09:00 every 7 days until 2027-01-25 dose 2 g KNO3
    2027-01-25 09:00 dose 1 g KNO3
    2027-01-18 09:00 dose 1 g KNO3
    """)
    == [
      `2: "KNO3" is dosed in g, not in mL`,
      `4: fertilizer "KNO3" was already dosed at 2027-01-11 09:00, on line 3`,
      `5: fertilizer "KNO3" was already dosed at 2027-01-25 09:00, on line 4`,
      `6: fertilizer "KNO3" was already dosed at 2027-01-18 09:00, on line 1`,
    ]
}

// The fertilizers have the same contents, as do the waters, and one of each is called "A".
const alike_tank = """
  volume: 100 L
  start: K 0 mg/L
  fertilizer A: K 1 mg/mL
  fertilizer B: K 1 mg/mL
  water A: pure
  water B: pure
  """

table Chore  | verb: Str | unit_and_name: Str | can_double: Bool {
  dose_a     | "dose"    | "mL A"             | true
  dose_b     | "dose"    | "mL B"             | true
  change_a   | "change"  | "L A"              | true
  change_b   | "change"  | "L B"              | true
  pure_water | "top-up"  | "L"                | false
}

type Small = Int where 0 <= it <= 9

// A line in January 2027. An amount of 0 can't be read, and with 0 days apart it's no routine.
data Plan {
  chore: Chore,
  amount: Small,
  start: Small,
  days_apart: Small,
  span: Small,
  is_late: Bool,
}

fn january(days_in: Int) -> Text { "2027-01-{(1 + days_in).zero_pad(2)}" }

fn Plan.timestamps(self) -> List<Text> {
  var timestamps = List<Text>()
  for day in 0..=@span {
    if day == 0 or (@days_apart > 0 and day % @days_apart == 0) {
      timestamps.push("{january(@start + day)} {if @is_late { "09:01" } else { "09:00" }}")
    }
  }

  timestamps
}

fn Plan.line(self) -> Text {
  routine = if @days_apart > 0 {
    " every {@days_apart} days until {january(@start + @span)}"
  } else {
    ""
  }

  "{@timestamps()[0]}{routine} {@chore.verb} {@amount} {@chore.unit_and_name}"
}

// Returns how the line's message should end, or none if the line is right.
fn Plan.message_end(self, earlier: [Plan]) -> Text? {
  if @amount == 0 { return "it has to be more than 0" }
  if not @chore.can_double { return none }
  for timestamp in @timestamps() {
    for i, other in earlier {
      if other.amount > 0 and other.chore == @chore and other.timestamps().has(timestamp) {
        return " at {timestamp}, on line {i + 1}"
      }
    }
  }

  none
}

test "each double is reported once, with its first shared timestamp and first earlier line" (
  plans: List<Plan>,
) {
  var problems = List<Problem>()
  _ = events.read(plans.map(plan => plan.line()).join("\n"), setup.read(alike_tank)) catch e {
    problems = e.problems
  }

  var next = 0
  for i, plan in plans {
    ending = plan.message_end(plans[..i]) else continue
    expect problems.get(next)?.line_number == i + 1
    expect problems[next].message.ends_with(ending)
    next += 1
  }

  expect problems.size == next
}
