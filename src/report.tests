test "a level is rounded to three places, with a half going up" {
  expect level_text(0) == "0.000"
  expect level_text(0.000499999) == "0.000"
  expect level_text(0.0005) == "0.001"
  expect level_text(9.9995) == "10.000"
  expect level_text(1_000_000) == "1000000.000"
}

test "a timestamp is shown as it's written" {
  expect timestamp_text(Moment.epoch() + 9h + 5m) == "1970-01-01 09:05"
  expect timestamp_text(Moment.epoch() - 1m) == "1969-12-31 23:59"
}
