// What a log means, in the terms that events' claims use. None of this is ever run.
part of events

// There's one event for each line that isn't blank or a comment, and it's what that line records.
pub spec fn are_events_of(input: [u8], aquarium: Setup, events: [Event]) -> Bool {
  lines = source.lines(input)
  events.size == lines.size and every i, line in lines {
    events[i].line_number == line.number
      and line.words() is some(text)
      and records(text, aquarium, events[i])
  }
}

pub spec fn are_problems_of(input: [u8], aquarium: Setup, problems: [source.Problem]) -> Bool {
  lines = source.lines(input)
  problems.size > 0
    and every at, line in lines {
      is_accepted(lines, at, aquarium)
        or any problem in problems { problem.line_number == line.number }
    }
    and every problem in problems {
      any at, line in lines {
        problem.line_number == line.number and not is_accepted(lines, at, aquarium)
      }
    }
}

spec fn is_accepted(lines: [source.Line], at: Int, aquarium: Setup) -> Bool {
  0 <= at < lines.size
    and is_valid(lines[at], aquarium)
    and every earlier in 0..at { not repeats(lines[at], lines[earlier], aquarium) }
}

// Each line is valid by itself, and both read some nutrient at the same timestamp.
spec fn repeats(line: source.Line, earlier: source.Line, aquarium: Setup) -> Bool {
  line.words() is some(text) and earlier.words() is some(earlier_text) and any event: Event {
    any other: Event {
      records(text, aquarium, event)
        and records(earlier_text, aquarium, other)
        and replay.clash(event, other)
    }
  }
}

// `checked` is the outcome at `at`, or a refusal of its line if it clashes with an earlier one.
spec fn is_checked(outcomes: [Outcome<Event>], at: Int, checked: Outcome<Event>) -> Bool {
  0 <= at < outcomes.size
    and if outcomes[at] is :parsed(event) and any earlier in 0..at {
      outcomes[earlier] is :parsed(other) and replay.clash(event, other)
    } {
      checked is :refused(problem) and problem.line_number == event.line_number
    } else {
      identical(checked, outcomes[at])
    }
}

spec fn is_outcome_of(line: source.Line, aquarium: Setup, outcome: Outcome<Event>) -> Bool {
  match outcome {
    :parsed(event) => event.line_number == line.number
      and line.words() is some(text)
      and records(text, aquarium, event)
    :refused(problem) => problem.line_number == line.number and not is_valid(line, aquarium)
  }
}

// A line leaves no choice of when its event is, or of which nutrients it reads.
proof fn records_agree(text: Str, aquarium: Setup, a: Event, b: Event) {
  about records(text, aquarium, a), records(text, aquarium, b)

  require records(text, aquarium, a), records(text, aquarium, b)

  claim a.time == b.time
  claim (a.action is :test(_)) == (b.action is :test(_))
  claim if a.action is :test(readings) and b.action is :test(others) {
    readings.size == others.size
      and every i, reading in readings { reading.column == others[i].column }
  }
}

proof fn repeats_if_events_clash(
  line: source.Line,
  earlier: source.Line,
  aquarium: Setup,
  outcome: Outcome<Event>,
  earlier_outcome: Outcome<Event>,
) {
  require is_outcome_of(line, aquarium, outcome), is_outcome_of(earlier, aquarium, earlier_outcome)
  claim repeats(line, earlier, aquarium)
    == (outcome is :parsed(event)
      and earlier_outcome is :parsed(other)
      and replay.clash(event, other))
}

spec fn is_valid(line: source.Line, aquarium: Setup) -> Bool {
  line.words() is some(text) and any event: Event { records(text, aquarium, event) }
}

// What a line of the log means: a date, a time, a verb and its details, with a space between each.
spec fn records(text: Str, aquarium: Setup, event: Event) -> Bool {
  opaque

  words = tail(tail(text))
  details = tail(words)
  timestamp(head(text), head(tail(text))) == event.time
    and (head(words) == "test" or event.description == words)
    and match head(words) {
      "dose" => is_dose(details, aquarium, event.action)
      "change" => is_change(details, aquarium, event.action)
      "top-up" => is_top_up(details, aquarium.volume, event.action)
      "test" => event.action is :test(readings)
        and are_readings(details, aquarium.nutrients, readings)
        and event.description == describe_test(readings, aquarium.nutrients)
      else => false
    }
}

spec fn head(text: Str) -> Str { text.cut(' ').0 }
spec fn tail(text: Str) -> Str { text.cut(' ').1 else "" }

spec fn timestamp(date: Str, clock: Str) -> Moment? {
  if date.size != 10 or clock.size != 5 { return none }
  (try time.Date.parse(date)).at(try time.TimeOfDay.parse(clock))
}

// A dose has the written amount, in the named fertilizer's own unit, and that one's contents.
spec fn is_dose(details: Str, aquarium: Setup, action: Action) -> Bool {
  action is :dose(amount, strengths)
    and aquarium.fertilizers.get(quantity.after_unit(details)) is some(fertilizer)
    and strengths == fertilizer.strengths
    and quantity.starts_with(details, amount, fertilizer.dose_unit)
    and amount.units <= aquarium.volume.units * 1000
}

// A change swaps the written percentage, or the written liters of the tank's, for the named water.
spec fn is_change(details: Str, aquarium: Setup, action: Action) -> Bool {
  action is :change(share, new_water)
    and aquarium.waters.get(quantity.after_unit(details)) is some(water)
    and new_water == water
    and (quantity.starts_with(details, share.part, :percent) and share.whole == 100
      or quantity.starts_with(details, share.part, :liters) and share.whole == aquarium.volume)
}

spec fn is_top_up(details: Str, volume: Liters, action: Action) -> Bool {
  action is :top_up
    and (details == "" or any liters: tank.Number {
      quantity.spells(details, liters, :liters) and 0 < liters <= volume
    })
}

// A test has a reading for each item of its list, in the written order, and no nutrient has two.
spec fn are_readings(details: Str, nutrients: [Text], readings: [Reading]) -> Bool {
  details.size <= Size.max_items()
    and readings.size == details.split(',').count()
    and every i, item in details.split(',') {
      nutrients.find(setup.nutrient_of(item)) == readings[i].column
        and setup.gives_level(item, readings[i].level)
        and every earlier in 0..i { readings[earlier].column != readings[i].column }
    }
}
