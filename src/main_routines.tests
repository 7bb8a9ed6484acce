// Runs the whole command on logs that have routines.
import server/scenarios { CommandResult }
import ./helpers { example_tank, expect_run, refused, round_tank }

test "a routine has a row for each time" with scenarios {
  log = """
    2027-01-04 09:00 every 7 days until 2027-01-25 dose 2 mL Mix
    """
  stdout = """
    Estimated mg/L at full volume (100 L), ignoring what plants absorb

    Time              Line  Event             NO3       K
                            start          20.000  10.000
    2027-01-04 09:00     1  dose 2 mL Mix  22.000  11.000
    2027-01-11 09:00     1  dose 2 mL Mix  24.000  12.000
    2027-01-18 09:00     1  dose 2 mL Mix  26.000  13.000
    2027-01-25 09:00     1  dose 2 mL Mix  28.000  14.000

    """
  expect_run(round_tank, log, CommandResult { stdout })
}

test "two routines take turns, and end on or before their last dates" with scenarios {
  log = """
    2027-12-26 10:00 every 7 days until 2028-01-08 change 50% RO
    2027-12-27 09:00 every 3 days until 2028-01-04 dose 4 mL Potash Plus # mornings
    """
  stdout = """
    Estimated mg/L at full volume (100 L), ignoring what plants absorb

    Time              Line  Event                     NO3       K
                            start                  20.000  10.000
    2027-12-26 10:00     1  change 50% RO          10.000   5.000
    2027-12-27 09:00     2  dose 4 mL Potash Plus  10.000   7.000
    2027-12-30 09:00     2  dose 4 mL Potash Plus  10.000   9.000
    2028-01-02 09:00     2  dose 4 mL Potash Plus  10.000  11.000
    2028-01-02 10:00     1  change 50% RO           5.000   5.500

    """
  expect_run(round_tank, log, CommandResult { stdout })
}

test "a routine counts a leap day, and may happen just once" with scenarios {
  log = """
    2028-02-27 23:59 every 1 day until 2028-03-01 top-up
    2028-02-28 08:00 every 365 days until 2028-02-28 dose 1 mL Mix
    """
  stdout = """
    Estimated mg/L at full volume (100 L), ignoring what plants absorb

    Time              Line  Event             NO3       K
                            start          20.000  10.000
    2028-02-27 23:59     1  top-up         20.000  10.000
    2028-02-28 08:00     2  dose 1 mL Mix  21.000  10.500
    2028-02-28 23:59     1  top-up         21.000  10.500
    2028-02-29 23:59     1  top-up         21.000  10.500
    2028-03-01 23:59     1  top-up         21.000  10.500

    """
  expect_run(round_tank, log, CommandResult { stdout })
}

test "each of a routine's times goes where it would if it were typed out" with scenarios {
  log = """
    2027-01-04 09:00 every 7 days until 2027-01-11 dose 1.5 g KNO3
    2027-01-11 09:00 dose 10 mL Trace Mix
    2027-01-04 09:00 every 7 days until 2027-01-11 change 50% tap
    2027-01-11 09:00 test NO3 9 ppm
    """
  stdout = """
    Estimated mg/L at full volume (120 L), ignoring what plants absorb

    Time              Line  Event                    NO3       K     Fe
                            start                 10.000   5.000  0.000
    2027-01-04 09:00     3  change 50% tap         7.500   3.500  0.000
    2027-01-04 09:00     1  dose 1.5 g KNO3       15.163   8.338  0.000
    2027-01-11 09:00     4  test NO3               9.000   8.338  0.000
    2027-01-11 09:00     3  change 50% tap         7.000   5.169  0.000
    2027-01-11 09:00     1  dose 1.5 g KNO3       14.663  10.006  0.000
    2027-01-11 09:00     2  dose 10 mL Trace Mix  14.663  10.006  0.100

    Readings in mg/L, against the estimate just before each

    Time              Line  Nutrient  Estimate  Reading   Used  Per day
    2027-01-11 09:00     4  NO3         15.163    9.000  6.163        -

    """
  expect_run(example_tank, log, CommandResult { stdout })
}

test "a routine's dose takes its turn among the doses by its line's place" with scenarios {
  log = """
    2027-01-06 09:00 dose 1 mL Mix
    2027-01-04 09:00 every 2 days until 2027-01-08 dose 2 mL Potash Plus
    2027-01-06 09:00 dose 3 mL Max
    """
  stdout = """
    Estimated mg/L at full volume (100 L), ignoring what plants absorb

    Time              Line  Event                     NO3       K
                            start                  20.000  10.000
    2027-01-04 09:00     2  dose 2 mL Potash Plus  20.000  11.000
    2027-01-06 09:00     1  dose 1 mL Mix          21.000  11.500
    2027-01-06 09:00     2  dose 2 mL Potash Plus  21.000  12.500
    2027-01-06 09:00     3  dose 3 mL Max          24.000  14.000
    2027-01-08 09:00     2  dose 2 mL Potash Plus  24.000  15.000

    """
  tank = "{round_tank}\nfertilizer Max: NO3 100 mg/mL, K 50 mg/mL"
  expect_run(tank, log, CommandResult { stdout })
}

test "a routine's dose still follows a test and a change with its timestamp" with scenarios {
  log = """
    2027-01-04 09:00 every 7 days until 2027-01-11 dose 2 mL Mix
    2027-01-04 09:00 every 7 days until 2027-01-11 change 50% RO
    2027-01-11 09:00 test NO3 8 mg/L
    """
  stdout = """
    Estimated mg/L at full volume (100 L), ignoring what plants absorb

    Time              Line  Event             NO3       K
                            start          20.000  10.000
    2027-01-04 09:00     2  change 50% RO  10.000   5.000
    2027-01-04 09:00     1  dose 2 mL Mix  12.000   6.000
    2027-01-11 09:00     3  test NO3        8.000   6.000
    2027-01-11 09:00     2  change 50% RO   4.000   3.000
    2027-01-11 09:00     1  dose 2 mL Mix   6.000   4.000

    Readings in mg/L, against the estimate just before each

    Time              Line  Nutrient  Estimate  Reading   Used  Per day
    2027-01-11 09:00     3  NO3         12.000    8.000  4.000        -

    """
  expect_run(round_tank, log, CommandResult { stdout })
}

test "every time counts toward the readings' figures" with scenarios {
  log = """
    2027-03-01 08:00 test NO3 20 mg/L
    2027-03-01 09:00 every 2 days until 2027-03-09 dose 2 mL Mix
    2027-03-05 08:00 change 50% RO
    2027-03-08 08:00 test NO3 11 mg/L
    """
  stdout = """
    Estimated mg/L at full volume (100 L), ignoring what plants absorb

    Time              Line  Event             NO3       K
                            start          20.000  10.000
    2027-03-01 08:00     1  test NO3       20.000  10.000
    2027-03-01 09:00     2  dose 2 mL Mix  22.000  11.000
    2027-03-03 09:00     2  dose 2 mL Mix  24.000  12.000
    2027-03-05 08:00     3  change 50% RO  12.000   6.000
    2027-03-05 09:00     2  dose 2 mL Mix  14.000   7.000
    2027-03-07 09:00     2  dose 2 mL Mix  16.000   8.000
    2027-03-08 08:00     4  test NO3       11.000   8.000
    2027-03-09 09:00     2  dose 2 mL Mix  13.000   9.000

    Readings in mg/L, against the estimate just before each

    Time              Line  Nutrient  Estimate  Reading   Used  Per day
    2027-03-01 08:00     1  NO3         20.000   20.000  0.000        -
    2027-03-08 08:00     4  NO3         16.000   11.000  5.000    1.000

    NO3: average use 1.000 mg/L per day

    """
  expect_run(round_tank, log, CommandResult { stdout })
}

test "a routine that's a mistake is reported once, and no levels are shown" with scenarios {
  backward = """
    2027-01-04 09:00 every 7 days until 2027-01-04 dose 2 mL Mix
    2027-01-05 09:00 every 7 days until 2027-01-04 dose 2 mL Mix
    """
  expect_run(round_tank, backward, refused([
    "log:2: 2027-01-04 is before the line's own date, 2027-01-05",
  ]))

  too_often = """
    2027-01-01 08:00 every 1 day until 2029-09-26 top-up 1 L
    2027-01-01 09:00 every 1 day until 2029-09-27 dose 1 mL Mix
    """
  expect_run(round_tank, too_often, refused([
    "log:2: this would happen 1,001 times, and the limit is 1,000: is a year mistyped?",
  ]))

  unmeasured = "2027-01-03 09:00 every 7 days until 2027-01-31 test NO3 12 mg/L\n"
  expect_run(round_tank, unmeasured, refused([
    "log:1: a test can't repeat, since each reading has to be measured",
  ]))

  too_strong = "2027-01-01 09:00 every 1 day until 2027-01-31 dose 100000 mL Mix\n"
  expect_run(round_tank, too_strong, refused([
    "log:1: impossible amount: this dose would take a level above 1000000 mg/L",
  ]))
}
