import ./events
import ./setup

// `rain` is a second pure water, since two changes at one timestamp with RO would be a double.
const tank_file = """
  volume: 120 L
  start: NO3 10 mg/L, K 5 mg/L
  fertilizer KNO3: NO3 613 mg/g, K 387 mg/g
  water tap: NO3 4 mg/L
  water RO: pure
  water rain: pure
  """

fn comparisons_in(log: Str) -> List<Comparison> {
  aquarium = setup.read(tank_file)
  history = replay.replay(events.read(log, aquarium), aquarium.start, aquarium.volume)
  compare_all(history, aquarium.start, aquarium.volume)
}

// Returns Used and Per day for the last reading.
fn last_figures(log: Str) -> (Figure, Figure?) {
  comparisons = comparisons_in(log)
  loss = comparisons[comparisons.size - 1].loss
  (loss.used(120), loss.per_day(120))
}

test "a log with no test has nothing to compare" {
  expect comparisons_in(each("", "2027-01-01 09:00 dose 1 g KNO3")).is_empty()
}

test "each reading is compared with the estimate before it, and with its own nutrient's last" {
  comparisons = comparisons_in("""
    2027-01-03 09:00 test K 1 ppm, NO3 7 ppm
    2027-01-02 09:00 change 50% tap
    2027-01-01 09:00 test NO3 12 ppm
    """)
  expect comparisons.map(row => (row.line_number, row.reading.column, row.is_first))
    == [(3, 0, true), (1, 1, true), (1, 0, false)]
  expect comparisons.map(row => row.estimate) == [10, 2.5, 8]
  expect comparisons.map(row => row.loss.used(120)) == [-2, 1.5, 1]
}

test "4 days, a 50% change and 3 more days count as 5, whatever else is done" {
  expect last_figures("""
    2027-01-01 09:00 test NO3 20 ppm
    2027-01-02 10:00 top-up
    2027-01-05 09:00 change {each("50%", "60 L")} tap
    2027-01-06 11:00 dose 12 g KNO3
    2027-01-07 12:00 test K 1 ppm
    2027-01-08 09:00 test NO3 63.3 ppm
    """)
    == (10, 2)
}

test "a complete change hides all that was lost before it" {
  log = """
    0000-01-01 00:00 test NO3 20 ppm
    9999-12-31 17:59 change 100% RO

    """
  expect last_figures(log + "9999-12-31 18:00 test NO3 1000000 ppm") == (-1_000_000, none)
  expect last_figures(log + "9999-12-31 23:59 test NO3 1000000 ppm") == (-1_000_000, -4_000_000)
}

// The 6 hours before the change count as 4, or as a fraction of a second less.
test "a use per day needs 6 counted hours, unrounded" {
  log = "2027-01-01 00:00 test NO3 15 ppm\n2027-01-01 08:00 test NO3 9 ppm\n"
  expect last_figures(log + "2027-01-01 06:00 change 40 L RO") == (1, 4)
  expect last_figures(log + "2027-01-01 06:00 change 40.000001 L RO") == (1, none)
}

test "a change with a reading's timestamp counts toward the next reading" {
  expect last_figures("""
    2027-01-01 09:00 change 100% RO
    2027-01-01 09:00 test NO3 20 ppm
    2027-01-03 09:00 change 100% tap
    2027-01-03 09:00 test NO3 1 ppm
    """)
    == (-1, -0.5)
}

// Each dose adds 2.5541666... mg/L, and the three add exactly 7.6625.
test "an exact half goes away from zero, though the replay has rounded the level up" {
  log = "2027-01-01 09:00 test NO3 10 ppm\n"
    + [0, 1, 2].map(minute => "2027-01-01 09:0{minute} dose 0.5 g KNO3\n").join("")
  expect last_figures(log + "2027-01-02 09:00 test NO3 20 ppm") == (-2.338, -2.338)
  expect last_figures(log + "2027-01-02 09:00 test NO3 15 ppm") == (2.663, 2.663)
}

// The 8 minutes before the changes count as 8 * 2/3 * 3/4 = 4, which makes exactly one day in all.
test "the counted days aren't rounded either" {
  log = """
    2027-01-01 09:00 test NO3 10.001 ppm
    2027-01-01 09:08 change 40 L RO
    2027-01-01 09:08 change 30 L rain

    """
  expect last_figures(log + "2027-01-02 09:04 test NO3 5 ppm") == (0.001, 0.001)
  expect last_figures(log + "2027-01-02 09:04 test NO3 5.000001 ppm") == (0, 0)
  expect last_figures(log + "2027-01-02 09:04 test NO3 5.001 ppm") == (-0.001, -0.001)
}

test "an average is the total used over the total counted days, after the first reading" {
  comparisons = comparisons_in("""
    2027-01-01 09:00 test NO3 20 ppm, K 1 ppm
    2027-01-02 09:00 test NO3 14 ppm
    2027-01-05 09:00 change 40 L tap
    2027-01-06 09:00 test NO3 12 ppm
    2027-01-08 09:00 test NO3 11 ppm
    """)

  // That's (6 - 4/3 + 1) / (1 + 3 + 2).
  expect total_loss(comparisons, 0)?.per_day(120) == 0.944
  expect total_loss(comparisons, 1) is none
}

test "times that are each too short for a use per day can add up to an average" {
  log = "2027-01-01 00:00 test K 9 ppm\n2027-01-01 03:00 test K 8 ppm\n"
  expect total_loss(comparisons_in(log + "2027-01-01 05:59 test K 7 ppm"), 1)?.per_day(120) is none
  expect total_loss(comparisons_in(log + "2027-01-01 06:00 test K 7 ppm"), 1)?.per_day(120) == 8
}
