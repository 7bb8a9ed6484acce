// Runs the whole command on files that have mistakes. Doubles and routines have their own files.
import server/scenarios
import ./helpers { example_log, example_tank, expect_run, refused }

// Mistakes in the log

test "every bad line of the log is reported, and no levels are shown" with scenarios {
  log = """
    2027-01-04 09:00 dose 1.5 g KN03
    2027-01-05 09:00 dose 1.5 g KNO3
    2027-01-10 10:00 change 150 L tap
    """
  expect_run(example_tank, log, refused([
    `log:1: unknown fertilizer "KN03" (the tank file has KNO3, Trace Mix)`,
    "log:3: impossible amount 150 L: it's more than the tank's 120 L of water",
  ]))
}

test "a mistake's line number counts the blank lines before it" with scenarios {
  log = "2027-01-04 09:00 dose 1.5 g KNO3\n\n2027-01-05 09:00 dose 1.5 g KN03\n"
  expect_run(example_tank, log, refused([
    `log:3: unknown fertilizer "KN03" (the tank file has KNO3, Trace Mix)`,
  ]))
}

test "a test that's a mistake is reported, and no levels are shown" with scenarios {
  log = "2027-06-01 08:00 dose 1 g KNO3\n2027-06-02 08:00 test NO3 12 mg/L, PO4 1 mg/L\n"
  expect_run(example_tank, log, refused([
    `log:2: unknown nutrient "PO4" (the start line has NO3, K, Fe)`,
  ]))
  expect_run(example_tank, "2027-06-01 08:00 test NO3 -1 mg/L\n", refused([
    "log:1: impossible amount -1 mg/L: a level is from 0 to 1000000 mg/L",
  ]))
}

test "a dose that makes a level impossible is reported" with scenarios {
  expect_run(
    example_tank,
    [4, 5, 6].map(day => "2027-01-0{day} 09:00 dose 100000 g KNO3\n").join(""),
    refused(["log:2: impossible amount: this dose would take a level above 1000000 mg/L"]),
  )
}

test "the dose that's reported is the first in time to pass the limit" with scenarios {
  expect_run(
    example_tank,
    [6, 5, 7].map(day => "2027-01-0{day} 09:00 dose 100000 g KNO3\n").join(""),
    refused(["log:1: impossible amount: this dose would take a level above 1000000 mg/L"]),
  )
}

// Mistakes in the tank file

test "a mistake in the tank file is reported under that file's name" with scenarios {
  expect_run("", example_log, refused([`tank: needs a line like "volume: 120 L"`]))
  expect_run("volume: -1 L", example_log, refused([
    "tank:1: impossible amount -1 L: a tank holds more than 0 L",
  ]))
}

test "the log isn't checked until the tank file is right" with scenarios {
  expect_run("volume: 1 L\nstart: K 1 ppm\nwater a: N 1 ppm\nvolume: 2 L", "nonsense", refused([
    `tank:3: unknown nutrient "N" (the start line has K)`,
    "tank:4: the volume is given twice",
  ]))
  expect_run(concat([example_tank, "water tap: NO3 8 mg/L\n"]), "nonsense\n", refused([
    `tank:9: water "tap" is given twice`,
  ]))
}

// Damage to either file

// A failed write can leave a stretch of a file as zeros, or on a memory card as 0xff.
test "damage that begins in a comment is reported, since it may have replaced lines"
    with scenarios {
  (fill, problem) =
    each((u8(0), "the line has a control character in it"), (u8(0xff), "the line isn't UTF-8 text"))

  damage = List.filled(512, fill)
  doses = [4, 5, 6].map(day => "2027-01-0{day} 09:00 dose 1.5 g KNO3")
  log = concat(["{doses[0]}\n{doses[1]}  # fed th", damage, " KNO3\n{doses[2]}\n"])
  expect_run(example_tank, log, refused(["log:2: {problem}"]))

  tank = concat(["volume: 120 L\nstart: K 5 mg/L\n# from the la", damage, " mg/g\n"])
  expect_run(tank, "", refused(["tank:3: {problem}"]))
}

test "a DEL can't hide a dose in a comment" with scenarios {
  log = "2027-01-04 09:00 top-up # note\u{7f}2027-01-05 09:00 dose 1.5 g KNO3\n"
  expect_run(example_tank, log, refused(["log:1: the line has a control character in it"]))
}

test "a DEL in a nutrient's name is reported" with scenarios {
  tank = "volume: 1 L\nstart: K\u{7f} 0 ppm\n"
  expect_run(tank, "", refused(["tank:2: the line has a control character in it"]))
}

test "a form feed or an extra CR at either end of a line is reported" with scenarios {
  (before, after) = each(("\u{c}", "\n"), ("\r", "\n"), ("", "\u{c}\n"), ("", "\r\r\n"), ("", "\r"))
  problem = "lines have to end with LF or CR LF"
  log = "{before}2027-01-04 09:00 top-up{after}"
  expect_run(example_tank, log, refused(["log:1: {problem}"]))
  expect_run("volume: 1 L\r\n{before}start: K 0 ppm{after}", "", refused(["tank:2: {problem}"]))
}

test "the byte-order mark of a second file that was joined on is reported" with scenarios {
  end = each("\n", " # note")
  problem = "the line has a byte-order mark in it, which may be where two files were joined"
  number = if end == "\n" { 2 } else { 1 }
  log = "\u{feff}2027-01-04 09:00 top-up{end}\u{feff}2027-01-05 09:00 dose 1.5 g KNO3\n"
  expect_run(example_tank, log, refused(["log:{number}: {problem}"]))

  tank = "\u{feff}volume: 1 L{end}\u{feff}start: K 0 ppm\n"
  expect_run(tank, "", refused(["tank:{number}: {problem}"]))
}
