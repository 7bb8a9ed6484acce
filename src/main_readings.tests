// Runs the whole command on logs that have test-kit readings.
import server/scenarios { CommandResult }
import ./helpers { example_tank, expect_run, round_tank }

test "first readings are listed with no use per day" with scenarios {
  log = """
    2027-02-01 08:00 dose 10 mL Mix
    2027-02-01 08:00 change 25 L RO
    2027-02-01 08:00 test K 0 ppm
    2027-02-01 08:00 test NO3 16 mg/L
    """
  stdout = """
    Estimated mg/L at full volume (100 L), ignoring what plants absorb

    Time              Line  Event              NO3       K
                            start           20.000  10.000
    2027-02-01 08:00     3  test K          20.000   0.000
    2027-02-01 08:00     4  test NO3        16.000   0.000
    2027-02-01 08:00     2  change 25 L RO  12.000   0.000
    2027-02-01 08:00     1  dose 10 mL Mix  22.000   5.000

    Readings in mg/L, against the estimate just before each

    Time              Line  Nutrient  Estimate  Reading    Used  Per day
    2027-02-01 08:00     3  K           10.000    0.000  10.000        -
    2027-02-01 08:00     4  NO3         20.000   16.000   4.000        -

    """
  expect_run(round_tank, log, CommandResult { stdout })
}

test "a second reading gives the use per day, and an average" with scenarios {
  log = """
    2027-01-03 09:00 test NO3 12 mg/L
    2027-01-03 09:00 change 50% tap
    2027-01-04 09:00 dose 1.5 g KNO3
    2027-01-10 09:00 test NO3 9 mg/L
    """
  stdout = """
    Estimated mg/L at full volume (120 L), ignoring what plants absorb

    Time              Line  Event               NO3      K     Fe
                            start            10.000  5.000  0.000
    2027-01-03 09:00     1  test NO3         12.000  5.000  0.000
    2027-01-03 09:00     2  change 50% tap    8.500  3.500  0.000
    2027-01-04 09:00     3  dose 1.5 g KNO3  16.163  8.338  0.000
    2027-01-10 09:00     4  test NO3          9.000  8.338  0.000

    Readings in mg/L, against the estimate just before each

    Time              Line  Nutrient  Estimate  Reading    Used  Per day
    2027-01-03 09:00     1  NO3         10.000   12.000  -2.000        -
    2027-01-10 09:00     4  NO3         16.163    9.000   7.163    1.023

    NO3: average use 1.023 mg/L per day

    """
  expect_run(example_tank, log, CommandResult { stdout })
}

test "each nutrient counts days from its own readings, and averages follow the start line"
    with scenarios {
  log = """
    2027-03-10 08:00 test K 3 mg/L, NO3 9 ppm
    2027-02-24 08:00 test NO3 20 mg/L, K 8 mg/L
    2027-02-28 08:00 change 50% RO
    2027-03-01 20:00 top-up 3 L
    2027-03-02 08:00 dose 10 mL Mix
    2027-03-03 08:00 test NO3 10 mg/L
    """
  stdout = """
    Estimated mg/L at full volume (100 L), ignoring what plants absorb

    Time              Line  Event              NO3       K
                            start           20.000  10.000
    2027-02-24 08:00     2  test NO3, K     20.000   8.000
    2027-02-28 08:00     3  change 50% RO   10.000   4.000
    2027-03-01 20:00     4  top-up 3 L      10.000   4.000
    2027-03-02 08:00     5  dose 10 mL Mix  20.000   9.000
    2027-03-03 08:00     6  test NO3        10.000   9.000
    2027-03-10 08:00     1  test K, NO3      9.000   3.000

    Readings in mg/L, against the estimate just before each

    Time              Line  Nutrient  Estimate  Reading    Used  Per day
    2027-02-24 08:00     2  NO3         20.000   20.000   0.000        -
    2027-02-24 08:00     2  K           10.000    8.000   2.000        -
    2027-03-03 08:00     6  NO3         20.000   10.000  10.000    2.000
    2027-03-10 08:00     1  K            9.000    3.000   6.000    0.500
    2027-03-10 08:00     1  NO3         10.000    9.000   1.000    0.143

    NO3: average use 0.917 mg/L per day
    K: average use 0.500 mg/L per day

    """
  expect_run(round_tank, log, CommandResult { stdout })
}

test "tests an hour apart give no use per day, and no average" with scenarios {
  log = """
    2027-01-03 09:00 test NO3 20 ppm
    2027-01-03 09:30 change 50% tap
    2027-01-03 10:00 test NO3 10 ppm
    """
  stdout = """
    Estimated mg/L at full volume (120 L), ignoring what plants absorb

    Time              Line  Event              NO3      K     Fe
                            start           10.000  5.000  0.000
    2027-01-03 09:00     1  test NO3        20.000  5.000  0.000
    2027-01-03 09:30     2  change 50% tap  12.500  3.500  0.000
    2027-01-03 10:00     3  test NO3        10.000  3.500  0.000

    Readings in mg/L, against the estimate just before each

    Time              Line  Nutrient  Estimate  Reading     Used  Per day
    2027-01-03 09:00     1  NO3         10.000   20.000  -10.000        -
    2027-01-03 10:00     3  NO3         12.500   10.000    2.500        -

    """
  expect_run(example_tank, log, CommandResult { stdout })
}

test "6 counted hours are enough for a use per day, and fewer still count toward an average"
    with scenarios {
  log = """
    2027-01-03 08:00 test NO3 20 ppm, K 6 ppm
    2027-01-03 16:00 change 50% RO
    2027-01-03 17:59 test K 2.5 ppm
    2027-01-03 18:00 test NO3 9.5 ppm
    2027-01-03 18:00 test Fe 0 ppm
    2027-01-03 19:00 test K 2.4 ppm, Fe 0 ppm
    """
  stdout = """
    Estimated mg/L at full volume (120 L), ignoring what plants absorb

    Time              Line  Event             NO3      K     Fe
                            start          10.000  5.000  0.000
    2027-01-03 08:00     1  test NO3, K    20.000  6.000  0.000
    2027-01-03 16:00     2  change 50% RO  10.000  3.000  0.000
    2027-01-03 17:59     3  test K         10.000  2.500  0.000
    2027-01-03 18:00     4  test NO3        9.500  2.500  0.000
    2027-01-03 18:00     5  test Fe         9.500  2.500  0.000
    2027-01-03 19:00     6  test K, Fe      9.500  2.400  0.000

    Readings in mg/L, against the estimate just before each

    Time              Line  Nutrient  Estimate  Reading     Used  Per day
    2027-01-03 08:00     1  NO3         10.000   20.000  -10.000        -
    2027-01-03 08:00     1  K            5.000    6.000   -1.000        -
    2027-01-03 17:59     3  K            3.000    2.500    0.500        -
    2027-01-03 18:00     4  NO3         10.000    9.500    0.500    2.000
    2027-01-03 18:00     5  Fe           0.000    0.000    0.000        -
    2027-01-03 19:00     6  K            2.500    2.400    0.100        -
    2027-01-03 19:00     6  Fe           0.000    0.000    0.000        -

    NO3: average use 2.000 mg/L per day
    K: average use 2.057 mg/L per day

    """
  expect_run(example_tank, log, CommandResult { stdout })
}

test "a minute after a complete change counts as just that minute" with scenarios {
  log = """
    2027-04-01 08:00 test NO3 20 mg/L
    2027-04-20 08:00 change 100% RO
    2027-04-20 08:00 dose 10 mL Mix
    2027-04-20 08:01 test NO3 9.99 mg/L
    2027-04-21 20:01 test NO3 13 mg/L
    """
  stdout = """
    Estimated mg/L at full volume (100 L), ignoring what plants absorb

    Time              Line  Event              NO3       K
                            start           20.000  10.000
    2027-04-01 08:00     1  test NO3        20.000  10.000
    2027-04-20 08:00     2  change 100% RO   0.000   0.000
    2027-04-20 08:00     3  dose 10 mL Mix  10.000   5.000
    2027-04-20 08:01     4  test NO3         9.990   5.000
    2027-04-21 20:01     5  test NO3        13.000   5.000

    Readings in mg/L, against the estimate just before each

    Time              Line  Nutrient  Estimate  Reading    Used  Per day
    2027-04-01 08:00     1  NO3         20.000   20.000   0.000        -
    2027-04-20 08:01     4  NO3         10.000    9.990   0.010        -
    2027-04-21 20:01     5  NO3          9.990   13.000  -3.010   -2.007

    NO3: average use -1.999 mg/L per day

    """
  expect_run(round_tank, log, CommandResult { stdout })
}

test "a half goes away from zero, and no zero has a sign" with scenarios {
  log = """
    2027-05-01 08:00 test NO3 20.0004 mg/L, K 10.0005 mg/L
    2027-05-03 08:00 test NO3 20.0008 mg/L, K 9.9995 mg/L
    """
  stdout = """
    Estimated mg/L at full volume (100 L), ignoring what plants absorb

    Time              Line  Event           NO3       K
                            start        20.000  10.000
    2027-05-01 08:00     1  test NO3, K  20.000  10.001
    2027-05-03 08:00     2  test NO3, K  20.001  10.000

    Readings in mg/L, against the estimate just before each

    Time              Line  Nutrient  Estimate  Reading    Used  Per day
    2027-05-01 08:00     1  NO3         20.000   20.000   0.000        -
    2027-05-01 08:00     1  K           10.000   10.001  -0.001        -
    2027-05-03 08:00     2  NO3         20.000   20.001   0.000    0.000
    2027-05-03 08:00     2  K           10.001   10.000   0.001    0.001

    NO3: average use 0.000 mg/L per day
    K: average use 0.001 mg/L per day

    """
  expect_run(round_tank, log, CommandResult { stdout })
}
