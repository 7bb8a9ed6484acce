import ./helpers { events_in, problems_in_log }

// Returns the problem with a log of one line, or "" if it has none.
fn problem_with(words: Str) -> Text { problems_in_log("2027-01-04 09:00 {words}").join("\n") }

// Any line

test "each kind of event is read" {
  events = events_in("""
    2027-01-04 09:00 dose 1.5 g KNO3
    2027-01-04 09:00 dose 5mL  Potash Plus  # the new bottle

    2027-01-04 09:00 change 25% tap
    2027-01-04 09:01 change 30 L tap
    2027-01-04 09:00 top-up 2 L
    1970-01-02 01:30 top-up
    """)
  expect events.map(event => event.action) == [
    :dose("KNO3", 1.5, [613, 387]),
    :dose("Potash Plus", 5, [0, 50]),
    :change("tap", Share { part: 25, whole: 100 }, [5, 0]),
    :change("tap", Share { part: 30, whole: 100 }, [5, 0]),
    :top_up,
    :top_up,
  ]
  expect events.map(event => event.line_number) == [1, 2, 4, 5, 6, 7]
  expect events[1].description == "dose 5mL Potash Plus"
  expect events[5].time == Moment.epoch() + 25h + 30m
}

test "a timestamp has a real date and a time" {
  expect problems_in_log("0000-01-01 00:00 top-up\n9999-12-31 23:59 top-up").is_empty()
  for date in ["2027-02-29", "4/1/2027", "2027-01-04T09:00"] {
    expect problems_in_log("{date} 09:00 top-up")
      == ["1: expected a real date as YYYY-MM-DD, but found \"{date}\""]
  }

  for clock in ["", "24:00", "09:60", "9:00", "09:00:30"] {
    expect problems_in_log("2027-01-04 {clock} top-up")
      == ["1: expected a time from 00:00 to 23:59 after the date"]
  }
}

test "an unknown event, or a top-up with anything but pure water, is reported" {
  expect problem_with(each("", "feed 1 g"))
    == "1: expected test, dose, change or top-up after the time"
  expect problem_with("top-up 2 L tap") == `1: unexpected "tap" after 2 L`
}

// Doses, water changes and top-ups

test "an unknown or missing name is reported" {
  expect problem_with("dose 5 mL Potash")
    == `1: unknown fertilizer "Potash" (the tank file has KNO3, Potash Plus)`
  expect problem_with("change 5% rain") == `1: unknown water "rain" (the tank file has tap)`
  expect problem_with("change 5%") == "1: expected the water's name (the tank file has tap)"
}

test "a tank file with no fertilizers says so" {
  bare = setup.read("volume: 1 L\nstart: K 0 ppm")
  message = `unknown fertilizer "KNO3" (the tank file has none)`
  expected = Rejected { problems: [Problem { line_number: 1, message }] }
  expect read("2027-01-04 09:00 dose 1 g KNO3", bare) fails rejected and rejected == expected
}

test "a powder isn't dosed in mL, nor a liquid in g" {
  expect problem_with("dose 5 mL KNO3") == `1: "KNO3" is dosed in g, not in mL`
  expect problem_with("dose 5 g Potash Plus") == `1: "Potash Plus" is dosed in mL, not in g`
}

table Measured | verb: Str | unit: Str | name: Str     | limit: Int {
  powder       | "dose"    | " g"      | "KNO3"        | 100_000
  liquid       | "dose"    | " mL"     | "Potash Plus" | 100_000
  percent      | "change"  | "%"       | "tap"         | 100
  liters       | "change"  | " L"      | "tap"         | 100
  top_up       | "top-up"  | " L"      | ""            | 100
}

test "an amount is above 0, and at most the whole tank" {
  kind = each(Measured.all)
  for number in ["0.000001", "{kind.limit}"] {
    expect problem_with("{kind.verb} {number}{kind.unit} {kind.name}") == ""
  }

  for number in ["0", "-5"] {
    expect problem_with("{kind.verb} {number}{kind.unit} {kind.name}")
      == "1: impossible amount {number}{kind.unit}: it has to be more than 0"
  }

  for number in ["{kind.limit}.000001", "9000000000000"] {
    expect problem_with("{kind.verb} {number}{kind.unit} {kind.name}")
      == "1: impossible amount {number}{kind.unit}: it's more than the tank's 100 L of water"
  }
}

// Test-kit readings

test "a test's readings stay in their written order, and it's described by their names" {
  events = events_in("2027-01-04 09:00 test K 0ppm,NO3  12.5 mg/L  # the new kit")
  expect events[0].action
    == :test([Reading { column: 1, level: 0 }, Reading { column: 0, level: 12.5 }])
  expect events[0].description == "test K, NO3"
}

test "a test lists one or more tracked nutrients, each once" {
  expect problem_with(each("test", "test pure", "test K", "test K 1 ppm,"))
    == `1: expected a nutrient and its amount, like "NO3 10 mg/L"`
  expect problem_with("test K 1 ppm, no3 1 ppm")
    == `1: unknown nutrient "no3" (the start line has NO3, K)`
  expect problem_with("test K 1 ppm, NO3 1 ppm, K 1 ppm") == "1: K is listed twice"
}

test "a reading is from 0 to 1,000,000 mg/L, and has its unit" {
  expect problem_with("test NO3 0 mg/L, K 1000000 mg/L") == ""
  for number in ["-0.000001", "1000000.000001", "9000000000000"] {
    expect problem_with("test K {number} mg/L")
      == "1: impossible amount {number} mg/L: a level is from 0 to 1000000 mg/L"
  }

  expect problem_with("test NO3 12, K 1 ppm")
    == "1: expected mg/L or ppm after 12, but found nothing"
  expect problem_with("test K 1 mg/g") == `1: expected mg/L or ppm after 1, but found "mg/g"`
}

// Routines

test "a routine has its own number, words and action each time" {
  words = each("dose 1.5 g KNO3", "change 25% tap", "top-up 2 L", "top-up")
  how_often = each("7 days", "7 day", "007  days")
  once = events_in("\n2027-01-04 09:00 {words}")[0]
  expect events_in("\n2027-01-04 09:00 every {how_often} until 2027-01-18 {words} # weekly")
    == [0, 7, 14].map(days => Event { ..once, time: once.time + 24h * days })
}

test "the days between two times are from 1 to 365, in digits alone" {
  for number in ["1", "365"] {
    expect problem_with("every {number} days until 2027-02-01 top-up") == ""
  }

  for number in ["", "0", "366", "+7", "-7", "7.0", "1_0", "7days", "two", "٧", "9".repeat(30)] {
    expect problem_with("every {number} days until 2027-02-01 top-up")
      == `1: expected a number from 1 to 365 after "every", in digits alone`
  }
}

test "a routine needs all of its words, and a real date" {
  for words in ["every 7", "every 7 until 2027-02-01", "every 7 weeks until 2027-02-01"] {
    expect problem_with("{words} top-up") == `1: expected "days" after "every 7"`
  }

  for words in ["", "2027-02-01", "to 2027-02-01"] {
    expect problem_with("every 7 days {words} top-up")
      == `1: expected "until" and a date after the number of days`
  }

  for date in ["", "top-up", "2027-02-29", "2027-2-1", "2027-02-01T09:00"] {
    expect problem_with("every 7 days until {date}")
      == "1: expected a real date as YYYY-MM-DD, but found \"{date}\""
  }
}

test "a routine may end on its own date, but not before" {
  expect events_in("9999-12-31 23:59 every 365 days until 9999-12-31 top-up").size == 1
  expect events_in("0000-01-01 00:00 every 1 day until 0000-01-01 top-up").size == 1
  expect problem_with("every 7 days until 2027-01-03 top-up")
    == "1: 2027-01-03 is before the line's own date, 2027-01-04"
}

test "a line may happen 1,000 times, and no more" {
  (days, last_allowed, too_late) =
    each((1, "2029-09-26", "2029-09-27"), (7, "2046-03-01", "2046-03-02"))
  line = "2027-01-01 08:00 every {days} days until"
  expect events_in("{line} {last_allowed} top-up").size == 1000
  expect problems_in_log("{line} {too_late} top-up")
    == ["1: this would happen 1,001 times, and the limit is 1,000: is a year mistyped?"]
}

test "only a dose, a change or a top-up can be a routine" {
  expect problem_with("every 7 days until 2027-01-04 test K 1 ppm")
    == "1: a test can't repeat, since each reading has to be measured"
  for words in ["", "09:00 top-up", "every 2 days until 2027-02-01 top-up"] {
    expect problem_with("every 7 days until 2027-02-01 {words}")
      == "1: expected dose, change or top-up after the last date"
  }
}

test "a routine is reported just once, however much is wrong with it" {
  expect problems_in_log("""
    2027-01-04 09:00 every 1 day until 2027-03-01 change 5% rain
    2027-01-04 09:00 every 1 day until 2027-03-01 dose 0 g KNO3
    0000-01-01 09:00 every 1 day until 9999-12-31 change 0% rain
    2027-01-04 09:00 every 1 day until 2027-03-01 test K 1 ppm
    2027-01-04 09:00 test K 1 ppm
    """)
    == [
      `1: unknown water "rain" (the tank file has tap)`,
      "2: impossible amount 0 g: it has to be more than 0",
      "3: this would happen 3,652,425 times, and the limit is 1,000: is a year mistyped?",
      "4: a test can't repeat, since each reading has to be measured",
    ]
}
