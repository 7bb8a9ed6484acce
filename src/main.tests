// Runs the whole command on plain logs, and tries its command line. The other main_*.tests files
// each take one topic, and model.tests compares it with a model.
import system { FakeDisk, FakeEnv, FakeLog, FakeStdout }
import server/scenarios { CommandResult, run_command }
import ./helpers { example_log, example_tank, expect_run }

// The report

test "the example, as worked out by hand" with scenarios {
  stdout = """
    Estimated mg/L at full volume (120 L), ignoring what plants absorb

    Time              Line  Event                    NO3       K     Fe
                            start                 10.000   5.000  0.000
    2027-01-04 09:00     1  dose 1.5 g KNO3       17.663   9.838  0.000
    2027-01-05 09:00     2  dose 10 mL Trace Mix  17.663   9.838  0.100
    2027-01-07 20:00     3  top-up 3 L            17.663   9.838  0.100
    2027-01-10 10:00     5  change 50% tap        11.331   5.919  0.050
    2027-01-10 10:00     4  dose 1.5 g KNO3       18.994  10.756  0.050
    2027-01-17 10:00     6  change 30 L RO        14.245   8.067  0.038

    """
  expect_run(example_tank, example_log, CommandResult { stdout })
}

test "an empty log shows the starting levels" with scenarios {
  stdout = """
    Estimated mg/L at full volume (120 L), ignoring what plants absorb

    Time  Line  Event     NO3      K     Fe
                start  10.000  5.000  0.000

    """
  expect_run(example_tank, each("", "# Nothing yet\n\n"), CommandResult { stdout })
}

test "line endings, spacing, a unit's case and the tank file's order are free" with scenarios {
  tank = "\u{feff}water well: K 20 PPM\r\n"
    + "fertilizer Mix #2: K 50 mg/ml\r\n"
    + "fertilizer Mix: K 25 mg/mL\r\n"
    + "start: K 4 ppm\r\n"
    + "volume: 62.50 l\r\n"
  log = "\u{feff}2027-02-01\t08:00  dose 5ml Mix #2\r\n"
    + "2027-02-02 08:00 dose 5 mL Mix # 2\r\n"
    + "2027-02-03 08:00 change 12.5 L well\r\n"
    + "2027-02-04 08:00 change 62.5 L well"
  stdout = """
    Estimated mg/L at full volume (62.5 L), ignoring what plants absorb

    Time              Line  Event                    K
                            start                4.000
    2027-02-01 08:00     1  dose 5ml Mix #2      8.000
    2027-02-02 08:00     2  dose 5 mL Mix       10.000
    2027-02-03 08:00     3  change 12.5 L well  12.000
    2027-02-04 08:00     4  change 62.5 L well  20.000

    """
  expect_run(tank, log, CommandResult { stdout })
}

test "a trace dose that shows as 0.000 still counts toward later rows" with scenarios {
  log = "2027-03-01 09:00 every 1 day until 2027-03-04 dose 0.04 mL Trace Mix\n"
  stdout = """
    Estimated mg/L at full volume (120 L), ignoring what plants absorb

    Time              Line  Event                      NO3      K     Fe
                            start                   10.000  5.000  0.000
    2027-03-01 09:00     1  dose 0.04 mL Trace Mix  10.000  5.000  0.000
    2027-03-02 09:00     1  dose 0.04 mL Trace Mix  10.000  5.000  0.001
    2027-03-03 09:00     1  dose 0.04 mL Trace Mix  10.000  5.000  0.001
    2027-03-04 09:00     1  dose 0.04 mL Trace Mix  10.000  5.000  0.002

    """
  expect_run(example_tank, log, CommandResult { stdout })
}

// The command line and the exit codes

test "the help shows how to log a test" with scenarios {
  scenarios.run(main, autostart: false, () => {
    expect run_command("--help").stdout.contains("2027-01-10 09:00 test NO3 12 mg/L, K 8 ppm")
  })
}

test "the help shows how to log a routine" with scenarios {
  scenarios.run(main, autostart: false, () => {
    expect run_command("--help").stdout.contains("09:00 every 7 days until 2027-03-29 dose")
  })
}

test "a missing file or operand exits with 2" with scenarios {
  scenarios.run(main, autostart: false, () => {
    scenarios.write_file("tank", example_tank)
    expect run_command("tank log")
      == CommandResult { exit_code: 2, stderr: "aquadose: \"log\": no such file or folder\n" }
    expect run_command("tank").exit_code == 2
  })
}

test "a report that can't be written exits with 3"
    with Fs, Disk, FileInfo, FileControl = FakeDisk.new(),
      Env = FakeEnv { arguments: ["tank", "log"], trusts_arguments: true },
      Log = FakeLog {},
      Stdout, Console = FakeStdout { lost: true } {
  Fs.files["tank"] = example_tank
  Fs.files["log"] = example_log
  expect main() == 3
  expect Log.lines
    == [`aquadose: the report is incomplete: "standard output": the system reported an error`]
}
