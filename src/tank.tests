fn levels_after(action: Action, levels: [Level]) -> List<Level> {
  apply(action, levels, 100) else panic("the levels stay possible")
}

test "a dose spreads its mass through the full volume" {
  expect levels_after(:dose("Mix", 2, [613, 0, 387]), [10, 1, 0]) == [22.26, 1, 7.74]
}

test "a water change mixes in the new water, which may raise a level" {
  quarter = Share { part: 25, whole: 100 }
  expect levels_after(:change("tap", quarter, [4, 2]), [20, 0]) == [16, 0.5]
}

test "a complete change leaves only the new water" {
  expect levels_after(:change("tap", Share { part: 100, whole: 100 }, [5]), [1_000_000]) == [5]
}

test "a top-up changes nothing" (levels: List<Level>) {
  expect levels_after(:top_up, levels) == levels
}

test "a test sets just the levels that it lists, up or down" {
  readings = [Reading { column: 2, level: 0 }, Reading { column: 0, level: 12 }]
  expect levels_after(:test(readings), [10, 5, 1]) == [12, 5, 0]
}

test "rounding goes up" {
  expect levels_after(:dose("Mix", 0.000001, [0.000001]), [0]) == [0.000000001]
  expect levels_after(:change("tap", Share { part: 2, whole: 3 }, [0]), [1]) == [0.333333334]
}

test "a level can reach the limit, but not pass it" {
  expect levels_after(:dose("Mix", 1, [100]), [999_999]) == [1_000_000]
  expect apply(:dose("Mix", 1.000001, [100]), [999_999], 100) is none
  expect apply(:dose("Mix", 9_000_000_000_000, [1000]), [0], 0.000001) is none
}
