// What one line of the log means, in the terms that events' claims use. None of this is ever run.
part of events

// A line has a date, a time, perhaps a routine, and then a verb and its details, with a space
// between each.
spec fn records(text: Str, aquarium: Setup, entry: Entry) -> Bool {
  opaque

  event = entry.event
  words = after_routine(tail(tail(text)))
  details = tail(words)
  timestamp(head(text), head(tail(text))) == event.time
    and date_in(head(text)) is some(first_day)
    and has_routine(tail(tail(text)), first_day, entry.routine)
    and (head(words) == "test" or event.description == words)
    and match head(words) {
      "dose" => is_dose(details, aquarium, event.action)
      "change" => is_change(details, aquarium, event.action)
      "top-up" => is_top_up(details, aquarium.volume, event.action)
      "test" => entry.routine is none
        and event.action is :test(readings)
        and are_readings(details, aquarium.nutrients, readings)
        and event.description == describe_test(readings, aquarium.nutrients)
      else => false
    }
}

spec fn head(text: Str) -> Str { text.cut(' ').0 }
spec fn tail(text: Str) -> Str { text.cut(' ').1 else "" }

spec fn date_in(word: Str) -> time.Date? {
  if word.size == 10 { time.Date.parse(word) } else { none }
}

spec fn timestamp(date: Str, clock: Str) -> Moment? {
  if clock.size != 5 { return none }
  (try date_in(date)).at(try time.TimeOfDay.parse(clock))
}

// A routine is five words, `every N days until DATE`, and its 1,001st day would be after DATE.
spec fn has_routine(text: Str, first_day: time.Date, found: Routine?) -> Bool {
  opaque

  routine = found else return head(text) != "every"
  digits = head(tail(text))
  unit = head(tail(tail(text)))
  ending = tail(tail(tail(text)))
  head(text) == "every"
    and digits.bytes.parse_digits(10) == routine.days_apart
    and (unit == "days" or unit == "day")
    and head(ending) == "until"
    and date_in(head(tail(ending))) is some(last_day)
    and routine.span == last_day.day_number() - first_day.day_number()
    and routine.span < 1000 * routine.days_apart
}

spec fn after_routine(text: Str) -> Str {
  if head(text) == "every" { tail(tail(tail(tail(tail(text))))) } else { text }
}

// A dose has the written amount, in the named fertilizer's own unit, and that one's contents.
spec fn is_dose(details: Str, aquarium: Setup, action: Action) -> Bool {
  action is :dose(name, amount, strengths)
    and name == quantity.after_unit(details)
    and aquarium.fertilizers.get(name) is some(fertilizer)
    and strengths == fertilizer.strengths
    and quantity.starts_with(details, amount, fertilizer.dose_unit)
    and amount.units <= aquarium.volume.units * 1000
}

// A change swaps the written percentage, or the written liters of the tank's, for the named water.
spec fn is_change(details: Str, aquarium: Setup, action: Action) -> Bool {
  action is :change(name, share, new_water)
    and name == quantity.after_unit(details)
    and aquarium.waters.get(name) is some(water)
    and new_water == water
    and (quantity.starts_with(details, share.part, :percent) and share.whole == 100
      or quantity.starts_with(details, share.part, :liters) and share.whole == aquarium.volume)
}

spec fn is_top_up(details: Str, volume: Liters, action: Action) -> Bool {
  action is :top_up
    and (details == "" or any liters: tank.Number {
      quantity.spells(details, liters, :liters) and 0 < liters <= volume
    })
}

// A test has a reading for each item of its list, in the written order, and no nutrient has two.
spec fn are_readings(details: Str, nutrients: [Text], readings: [Reading]) -> Bool {
  details.size <= Size.max_items()
    and readings.size == details.split(',').count()
    and every i, item in details.split(',') {
      nutrients.find(setup.nutrient_of(item)) == readings[i].column
        and setup.gives_level(item, readings[i].level)
        and every earlier in 0..i { readings[earlier].column != readings[i].column }
    }
}

// A line leaves no choice of when it happens, or of which nutrients, fertilizer or water it has.
proof fn records_agree(text: Str, aquarium: Setup, a: Entry, b: Entry) {
  about records(text, aquarium, a), records(text, aquarium, b)

  require records(text, aquarium, a), records(text, aquarium, b)

  claim a.event.time == b.event.time and a.routine == b.routine
  claim every subject: tank.Subject {
    tank.is_about(a.event.action, subject) == tank.is_about(b.event.action, subject)
  }
}
