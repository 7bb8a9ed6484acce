// Runs the whole command on logs that have doubles, and on lines that only look like them.
import server/scenarios { CommandResult }
import ./helpers { example_tank, expect_run, refused, round_tank }

test "a double is refused, whatever is written between the two lines" with scenarios {
  log = """
    2027-01-06 09:00 dose 1 mL Mix
    2027-01-04 09:00 every 2 days until 2027-01-08 dose 2 mL Potash Plus
    2027-01-06 09:00 dose 3 mL Mix
    """
  expect_run(round_tank, log, refused([
    `log:3: fertilizer "Mix" was already dosed at 2027-01-06 09:00, on line 1`,
  ]))
}

test "a second change with one water at one timestamp is refused" with scenarios {
  log = """
    2027-01-10 10:00 change 50% tap
    2027-01-10 10:00 dose 1.5 g KNO3
    2027-01-10 10:00 change 60 L tap
    """
  expect_run(example_tank, log, refused([
    `log:3: water "tap" was already used for a change at 2027-01-10 10:00, on line 1`,
  ]))
}

test "a second reading of one nutrient at one timestamp is refused" with scenarios {
  log = """
    2027-06-01 08:00 test NO3 12 mg/L
    2027-06-02 08:00 dose 1 g KNO3
    2027-06-01 08:00 test K 4 mg/L, NO3 12 mg/L
    """
  expect_run(example_tank, log, refused(["log:3: NO3 was already read at this time, on line 1"]))
}

test "two routines that overlap are refused" with scenarios {
  log = """
    2027-01-04 09:00 every 7 days until 2027-01-18 dose 1.5 g KNO3
    2027-01-18 09:00 every 7 days until 2027-01-25 dose 2 g KNO3
    """
  expect_run(example_tank, log, refused([
    `log:2: fertilizer "KNO3" was already dosed at 2027-01-18 09:00, on line 1`,
  ]))
}

test "a line that's a double still counts against the lines after it" with scenarios {
  log = """
    2027-01-04 09:00 dose 1 g KNO3
    2027-01-04 09:00 every 7 days until 2027-01-18 dose 1 g KNO3
    2027-01-18 09:00 dose 1 g KNO3
    """
  expect_run(example_tank, log, refused([
    `log:2: fertilizer "KNO3" was already dosed at 2027-01-04 09:00, on line 1`,
    `log:3: fertilizer "KNO3" was already dosed at 2027-01-18 09:00, on line 2`,
  ]))
}

test "anything but one fertilizer or one water may share a timestamp" with scenarios {
  tank = concat([example_tank, "fertilizer tap: K 12 mg/mL\n"])
  log = """
    2027-01-04 09:00 every 2 days until 2027-01-06 dose 1.2 g KNO3
    2027-01-05 09:00 every 2 days until 2027-01-07 dose 1.2 g KNO3
    2027-01-06 09:01 dose 1.2 g KNO3
    2027-01-06 09:00 dose 10 mL tap
    2027-01-06 09:00 change 50% tap
    2027-01-06 09:00 change 50% RO
    2027-01-06 09:00 top-up
    2027-01-06 09:00 top-up
    """
  stdout = """
    Estimated mg/L at full volume (120 L), ignoring what plants absorb

    Time              Line  Event               NO3       K     Fe
                            start            10.000   5.000  0.000
    2027-01-04 09:00     1  dose 1.2 g KNO3  16.130   8.870  0.000
    2027-01-05 09:00     2  dose 1.2 g KNO3  22.260  12.740  0.000
    2027-01-06 09:00     5  change 50% tap   13.630   7.370  0.000
    2027-01-06 09:00     6  change 50% RO     6.815   3.685  0.000
    2027-01-06 09:00     1  dose 1.2 g KNO3  12.945   7.555  0.000
    2027-01-06 09:00     4  dose 10 mL tap   12.945   8.555  0.000
    2027-01-06 09:00     7  top-up           12.945   8.555  0.000
    2027-01-06 09:00     8  top-up           12.945   8.555  0.000
    2027-01-06 09:01     3  dose 1.2 g KNO3  19.075  12.425  0.000
    2027-01-07 09:00     2  dose 1.2 g KNO3  25.205  16.295  0.000

    """
  expect_run(tank, log, CommandResult { stdout })
}
