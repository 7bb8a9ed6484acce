import ./events

test "a level is rounded to three places, with a half going up" {
  expect level_text(0) == "0.000"
  expect level_text(0.000499999) == "0.000"
  expect level_text(0.0005) == "0.001"
  expect level_text(9.9995) == "10.000"
  expect level_text(1_000_000) == "1000000.000"
}

test "a timestamp is shown as it's written" {
  expect timestamp_text(Moment.epoch() + 9h + 5m) == "1970-01-01 09:05"
  expect timestamp_text(Moment.epoch() - 1m) == "1969-12-31 23:59"
}

type Year = Int where 0 <= it <= 9999
type Hour = Int where 0 <= it <= 23
type Minute = Int where 0 <= it <= 59

test "every timestamp is shown as it's written" (year: Year, hour: Hour, minute: Minute) {
  date = "{year.zero_pad(4)}-{each("01-01", "02-28", "12-31")}"
  clock = "{hour.zero_pad(2)}:{minute.zero_pad(2)}"
  aquarium = setup.read("volume: 1 L\nstart: K 0 ppm")
  logged = events.read("{date} {clock} top-up", aquarium)
  expect timestamp_text(logged[0].time) == "{date} {clock}"
}
