test "a level is rounded to three places, with a half going up" {
  expect level_text(0) == "0.000"
  expect level_text(0.000499999) == "0.000"
  expect level_text(0.0005) == "0.001"
  expect level_text(9.9995) == "10.000"
  expect level_text(1_000_000) == "1000000.000"
}
