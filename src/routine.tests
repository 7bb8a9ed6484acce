fn top_up(line_number: Int, day: Int) -> Event {
  time = Moment.epoch() + 24h * day + 23h + 59m
  Event { time, line_number, description: "top-up", action: :top_up }
}

fn as_routine(event: Event, days_apart: DaysApart, span: Size) -> Entry {
  Entry { event, routine: Routine { days_apart, span } }
}

test "a routine includes its last day, which needn't be one of its own" {
  expect expand([as_routine(top_up(1, 0), 7, each(0, 6))]) == [top_up(1, 0)]
  expect expand([as_routine(top_up(1, 0), 7, each(7, 13))]) == [top_up(1, 0), top_up(1, 7)]
}

test "events stay in the order of their lines, and a line with no routine has one" {
  once = Entry { event: top_up(2, -5), routine: none }
  expect expand([as_routine(top_up(1, -1), 1, 2), once, as_routine(top_up(3, 0), 365, 365)])
    == [top_up(1, -1), top_up(1, 0), top_up(1, 1), top_up(2, -5), top_up(3, 0), top_up(3, 365)]
}
