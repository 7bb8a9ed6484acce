// These tests run the real main on a simulated machine.
import system { FakeDisk, FakeEnv, FakeLog, FakeStdout }
import server/scenarios { CommandResult, run_command }
import ./helpers { example_log, example_tank, expect_run, refused, round_tank }

test "the example, as worked out by hand" with scenarios {
  stdout = """
    Estimated mg/L at full volume (120 L), ignoring what plants absorb

    Time              Line  Event                    NO3       K     Fe
                            start                 10.000   5.000  0.000
    2027-01-04 09:00     1  dose 1.5 g KNO3       17.663   9.838  0.000
    2027-01-05 09:00     2  dose 10 mL Trace Mix  17.663   9.838  0.100
    2027-01-07 20:00     3  top-up 3 L            17.663   9.838  0.100
    2027-01-10 10:00     5  change 50% tap        11.331   5.919  0.050
    2027-01-10 10:00     4  dose 1.5 g KNO3       18.994  10.756  0.050
    2027-01-17 10:00     6  change 30 L RO        14.245   8.067  0.038

    """
  expect_run(example_tank, example_log, CommandResult { stdout })
}

test "an empty log shows the starting levels" with scenarios {
  stdout = """
    Estimated mg/L at full volume (120 L), ignoring what plants absorb

    Time  Line  Event     NO3      K     Fe
                start  10.000  5.000  0.000

    """
  expect_run(example_tank, each("", "# Nothing yet\n\n"), CommandResult { stdout })
}

test "line endings, spacing, a unit's case and the tank file's order are free" with scenarios {
  tank = "\u{feff}water well: K 20 PPM\r\n"
    + "fertilizer Mix #2: K 50 mg/ml\r\n"
    + "fertilizer Mix: K 25 mg/mL\r\n"
    + "start: K 4 ppm\r\n"
    + "volume: 62.50 l\r\n"
  log = "\u{feff}2027-02-01\t08:00  dose 5ml Mix #2\r\n"
    + "2027-02-02 08:00 dose 5 mL Mix # 2\r\n"
    + "2027-02-03 08:00 change 12.5 L well\r\n"
    + "2027-02-04 08:00 change 62.5 L well"
  stdout = """
    Estimated mg/L at full volume (62.5 L), ignoring what plants absorb

    Time              Line  Event                    K
                            start                4.000
    2027-02-01 08:00     1  dose 5ml Mix #2      8.000
    2027-02-02 08:00     2  dose 5 mL Mix       10.000
    2027-02-03 08:00     3  change 12.5 L well  12.000
    2027-02-04 08:00     4  change 62.5 L well  20.000

    """
  expect_run(tank, log, CommandResult { stdout })
}

test "a trace dose that shows as 0.000 still counts toward later rows" with scenarios {
  log = "2027-03-01 09:00 every 1 day until 2027-03-04 dose 0.04 mL Trace Mix\n"
  stdout = """
    Estimated mg/L at full volume (120 L), ignoring what plants absorb

    Time              Line  Event                      NO3      K     Fe
                            start                   10.000  5.000  0.000
    2027-03-01 09:00     1  dose 0.04 mL Trace Mix  10.000  5.000  0.000
    2027-03-02 09:00     1  dose 0.04 mL Trace Mix  10.000  5.000  0.001
    2027-03-03 09:00     1  dose 0.04 mL Trace Mix  10.000  5.000  0.001
    2027-03-04 09:00     1  dose 0.04 mL Trace Mix  10.000  5.000  0.002

    """
  expect_run(example_tank, log, CommandResult { stdout })
}

test "a double is refused, whatever is written between the two lines" with scenarios {
  log = """
    2027-01-06 09:00 dose 1 mL Mix
    2027-01-04 09:00 every 2 days until 2027-01-08 dose 2 mL Potash Plus
    2027-01-06 09:00 dose 3 mL Mix
    """
  expect_run(round_tank, log, refused([
    `log:3: fertilizer "Mix" was already dosed at 2027-01-06 09:00, on line 1`,
  ]))
}

test "two routines that overlap are refused" with scenarios {
  log = """
    2027-01-04 09:00 every 7 days until 2027-01-18 dose 1.5 g KNO3
    2027-01-18 09:00 every 7 days until 2027-01-25 dose 2 g KNO3
    """
  expect_run(example_tank, log, refused([
    `log:2: fertilizer "KNO3" was already dosed at 2027-01-18 09:00, on line 1`,
  ]))
}

test "a line that's a double still counts against the lines after it" with scenarios {
  log = """
    2027-01-04 09:00 dose 1 g KNO3
    2027-01-04 09:00 every 7 days until 2027-01-18 dose 1 g KNO3
    2027-01-18 09:00 dose 1 g KNO3
    """
  expect_run(example_tank, log, refused([
    `log:2: fertilizer "KNO3" was already dosed at 2027-01-04 09:00, on line 1`,
    `log:3: fertilizer "KNO3" was already dosed at 2027-01-18 09:00, on line 2`,
  ]))
}

test "a second change with one water at one timestamp is refused" with scenarios {
  log = """
    2027-01-10 10:00 change 50% tap
    2027-01-10 10:00 dose 1.5 g KNO3
    2027-01-10 10:00 change 60 L tap
    """
  expect_run(example_tank, log, refused([
    `log:3: water "tap" was already used for a change at 2027-01-10 10:00, on line 1`,
  ]))
}

test "anything but one fertilizer or one water may share a timestamp" with scenarios {
  tank = concat([example_tank, "fertilizer tap: K 12 mg/mL\n"])
  log = """
    2027-01-04 09:00 every 2 days until 2027-01-06 dose 1.2 g KNO3
    2027-01-05 09:00 every 2 days until 2027-01-07 dose 1.2 g KNO3
    2027-01-06 09:01 dose 1.2 g KNO3
    2027-01-06 09:00 dose 10 mL tap
    2027-01-06 09:00 change 50% tap
    2027-01-06 09:00 change 50% RO
    2027-01-06 09:00 top-up
    2027-01-06 09:00 top-up
    """
  stdout = """
    Estimated mg/L at full volume (120 L), ignoring what plants absorb

    Time              Line  Event               NO3       K     Fe
                            start            10.000   5.000  0.000
    2027-01-04 09:00     1  dose 1.2 g KNO3  16.130   8.870  0.000
    2027-01-05 09:00     2  dose 1.2 g KNO3  22.260  12.740  0.000
    2027-01-06 09:00     5  change 50% tap   13.630   7.370  0.000
    2027-01-06 09:00     6  change 50% RO     6.815   3.685  0.000
    2027-01-06 09:00     1  dose 1.2 g KNO3  12.945   7.555  0.000
    2027-01-06 09:00     4  dose 10 mL tap   12.945   8.555  0.000
    2027-01-06 09:00     7  top-up           12.945   8.555  0.000
    2027-01-06 09:00     8  top-up           12.945   8.555  0.000
    2027-01-06 09:01     3  dose 1.2 g KNO3  19.075  12.425  0.000
    2027-01-07 09:00     2  dose 1.2 g KNO3  25.205  16.295  0.000

    """
  expect_run(tank, log, CommandResult { stdout })
}

test "every bad line of the log is reported, and no levels are shown" with scenarios {
  log = """
    2027-01-04 09:00 dose 1.5 g KN03
    2027-01-05 09:00 dose 1.5 g KNO3
    2027-01-10 10:00 change 150 L tap
    """
  expect_run(example_tank, log, refused([
    `log:1: unknown fertilizer "KN03" (the tank file has KNO3, Trace Mix)`,
    "log:3: impossible amount 150 L: it's more than the tank's 120 L of water",
  ]))
}

test "a mistake's line number counts the blank lines before it" with scenarios {
  log = "2027-01-04 09:00 dose 1.5 g KNO3\n\n2027-01-05 09:00 dose 1.5 g KN03\n"
  expect_run(example_tank, log, refused([
    `log:3: unknown fertilizer "KN03" (the tank file has KNO3, Trace Mix)`,
  ]))
}

test "a test that's a mistake is reported, and no levels are shown" with scenarios {
  log = "2027-06-01 08:00 dose 1 g KNO3\n2027-06-02 08:00 test NO3 12 mg/L, PO4 1 mg/L\n"
  expect_run(example_tank, log, refused([
    `log:2: unknown nutrient "PO4" (the start line has NO3, K, Fe)`,
  ]))
  expect_run(example_tank, "2027-06-01 08:00 test NO3 -1 mg/L\n", refused([
    "log:1: impossible amount -1 mg/L: a level is from 0 to 1000000 mg/L",
  ]))

  doubled = """
    2027-06-01 08:00 test NO3 12 mg/L
    2027-06-02 08:00 dose 1 g KNO3
    2027-06-01 08:00 test K 4 mg/L, NO3 12 mg/L
    """
  expect_run(example_tank, doubled, refused([
    "log:3: NO3 was already read at this time, on line 1",
  ]))
}

// A failed write can leave a stretch of a file as zeros, or on a memory card as 0xff.
test "damage that begins in a comment is reported, since it may have replaced lines"
    with scenarios {
  (fill, problem) =
    each((u8(0), "the line has a control character in it"), (u8(0xff), "the line isn't UTF-8 text"))

  damage = List.filled(512, fill)
  doses = [4, 5, 6].map(day => "2027-01-0{day} 09:00 dose 1.5 g KNO3")
  log = concat(["{doses[0]}\n{doses[1]}  # fed th", damage, " KNO3\n{doses[2]}\n"])
  expect_run(example_tank, log, refused(["log:2: {problem}"]))

  tank = concat(["volume: 120 L\nstart: K 5 mg/L\n# from the la", damage, " mg/g\n"])
  expect_run(tank, "", refused(["tank:3: {problem}"]))
}

test "a DEL can't hide a dose in a comment" with scenarios {
  log = "2027-01-04 09:00 top-up # note\u{7f}2027-01-05 09:00 dose 1.5 g KNO3\n"
  expect_run(example_tank, log, refused(["log:1: the line has a control character in it"]))
}

test "a DEL in a nutrient's name is reported" with scenarios {
  tank = "volume: 1 L\nstart: K\u{7f} 0 ppm\n"
  expect_run(tank, "", refused(["tank:2: the line has a control character in it"]))
}

test "a form feed or an extra CR at either end of a line is reported" with scenarios {
  (before, after) = each(("\u{c}", "\n"), ("\r", "\n"), ("", "\u{c}\n"), ("", "\r\r\n"), ("", "\r"))
  problem = "lines have to end with LF or CR LF"
  log = "{before}2027-01-04 09:00 top-up{after}"
  expect_run(example_tank, log, refused(["log:1: {problem}"]))
  expect_run("volume: 1 L\r\n{before}start: K 0 ppm{after}", "", refused(["tank:2: {problem}"]))
}

test "the byte-order mark of a second file that was joined on is reported" with scenarios {
  end = each("\n", " # note")
  problem = "the line has a byte-order mark in it, which may be where two files were joined"
  number = if end == "\n" { 2 } else { 1 }
  log = "\u{feff}2027-01-04 09:00 top-up{end}\u{feff}2027-01-05 09:00 dose 1.5 g KNO3\n"
  expect_run(example_tank, log, refused(["log:{number}: {problem}"]))

  tank = "\u{feff}volume: 1 L{end}\u{feff}start: K 0 ppm\n"
  expect_run(tank, "", refused(["tank:{number}: {problem}"]))
}

test "a dose that makes a level impossible is reported" with scenarios {
  expect_run(
    example_tank,
    [4, 5, 6].map(day => "2027-01-0{day} 09:00 dose 100000 g KNO3\n").join(""),
    refused(["log:2: impossible amount: this dose would take a level above 1000000 mg/L"]),
  )
}

test "the dose that's reported is the first in time to pass the limit" with scenarios {
  expect_run(
    example_tank,
    [6, 5, 7].map(day => "2027-01-0{day} 09:00 dose 100000 g KNO3\n").join(""),
    refused(["log:1: impossible amount: this dose would take a level above 1000000 mg/L"]),
  )
}

test "a mistake in the tank file is reported under that file's name" with scenarios {
  expect_run("", example_log, refused([`tank: needs a line like "volume: 120 L"`]))
  expect_run("volume: -1 L", example_log, refused([
    "tank:1: impossible amount -1 L: a tank holds more than 0 L",
  ]))
}

test "the log isn't checked until the tank file is right" with scenarios {
  expect_run("volume: 1 L\nstart: K 1 ppm\nwater a: N 1 ppm\nvolume: 2 L", "nonsense", refused([
    `tank:3: unknown nutrient "N" (the start line has K)`,
    "tank:4: the volume is given twice",
  ]))
  expect_run(concat([example_tank, "water tap: NO3 8 mg/L\n"]), "nonsense\n", refused([
    `tank:9: water "tap" is given twice`,
  ]))
}

test "the help shows how to log a test" with scenarios {
  scenarios.run(main, autostart: false, () => {
    expect run_command("--help").stdout.contains("2027-01-10 09:00 test NO3 12 mg/L, K 8 ppm")
  })
}

test "the help shows how to log a routine" with scenarios {
  scenarios.run(main, autostart: false, () => {
    expect run_command("--help").stdout.contains("09:00 every 7 days until 2027-03-29 dose")
  })
}

test "a missing file or operand exits with 2" with scenarios {
  scenarios.run(main, autostart: false, () => {
    scenarios.write_file("tank", example_tank)
    expect run_command("tank log")
      == CommandResult { exit_code: 2, stderr: "aquadose: \"log\": no such file or folder\n" }
    expect run_command("tank").exit_code == 2
  })
}

test "a report that can't be written exits with 3"
    with Fs, Disk, FileInfo, FileControl = FakeDisk.new(),
      Env = FakeEnv { arguments: ["tank", "log"], trusts_arguments: true },
      Log = FakeLog {},
      Stdout, Console = FakeStdout { lost: true } {
  Fs.files["tank"] = example_tank
  Fs.files["log"] = example_log
  expect main() == 3
  expect Log.lines
    == [`aquadose: the report is incomplete: "standard output": the system reported an error`]
}
