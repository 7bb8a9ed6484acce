// Reads the tank file: the volume, the starting levels, and what each fertilizer and water
// contains.
import ./parsing { Problem, Rejected }
import ./quantity { Quantity, Unit }
import ./source { Mistake }
import ./tank { Level, Liters, MgPerLiter, Strength, max_level }

part setup_rules

// A liquid is dosed in mL, and a powder in g.
pub type DoseUnit = Unit where it is :milliliters | :grams

pub data Fertilizer { dose_unit: DoseUnit, strengths: List<Strength> }

// Each list of levels or strengths is in the order of `nutrients`.
pub data Setup {
  volume: Liters,
  nutrients: List<Text>,
  start: List<Level>,
  fertilizers: Map<Text, Fertilizer> = Map(),
  waters: Map<Text, List<Level>> = Map(),
}

// A line that makes sense by itself, but hasn't been compared with the others.
data Entry { line_number: Int, declaration: Declaration }

type Declaration =
  | volume(Liters)
  | start(Map<Text, Level>)
  | fertilizer(name: Text, dose_unit: DoseUnit, contents: Map<Text, Strength>)
  | water(name: Text, contents: Map<Text, Level>)

// Lines are compared with each other only once all can be read. Otherwise one slip in the start
// line would be blamed on every fertilizer too.
pub fn read(input: [u8]) -> Setup {
  claim if succeeds { describes(input, result) and is_consistent(result) }
  claim if succeeds { source.is_all_text(input) }
  claim if fails Rejected(e) { parsing.reports_flaws(input, e.problems) }

  lines = source.lines(input)
  outcomes = parsing.parse_each(lines, (line_number, text) => Entry {
    line_number,
    declaration: parse_declaration(text),
  })

  entries = parsing.gather(outcomes)
  prove every i, line in lines {
    entries[i].line_number == line.number
      and line.words() is some(text)
      and declares(text, entries[i].declaration)
  }

  assemble(entries)
}

fn assemble(entries: [Entry]) -> Setup {
  claim if succeeds { is_made_of(result, entries) }
  claim succeeds
    == (has_basics(entries) and every at in 0..entries.size { not is_misfit(entries, at) })
  claim if fails Rejected(e) and has_basics(entries) {
    reports_misfits(e.problems, entries, entries.size)
  }

  var setup = bare_tank(entries), problems = List<Problem>(), titles = Set<Text>()
  for at, entry in entries {
    invariant is_consistent(setup)
    invariant any given in entries {
      given.declaration is :volume(liters) and liters == setup.volume
    }

    invariant has_only(setup, entries[..at])
    invariant every title: Text {
      titles.has(title) == any done in entries[..at] { done.declaration.title() == title }
    }

    invariant reports_misfits(problems, entries, at)
    invariant problems.is_empty() == every i in 0..at { not is_misfit(entries, i) }
    invariant if problems.is_empty() {
      every done in entries[..at] {
        titles.has(done.declaration.title()) and has(setup, done.declaration)
      }
    }

    prove every done in entries[..at] {
      (done.declaration.title() == entry.declaration.title())
        == have_same_subject(done.declaration, entry.declaration)
    } by {
      titles_tell_subjects_apart(done.declaration, entry.declaration)
    }

    {
      title = entry.declaration.title()
      if not titles.add(title) { fail Mistake { message: "{title} is given twice" } }
      setup.add(entry.declaration)
    } catch mistake {
      problems.push(Problem { line_number: entry.line_number, message: mistake.message })
    }
  }

  if not problems.is_empty() { fail Rejected { problems } }
  setup
}

// Returns the tank with no fertilizers or waters yet, so that the lines can be in any order.
fn bare_tank(entries: [Entry]) -> Setup {
  claim succeeds == has_basics(entries)
  claim if succeeds {
    is_consistent(result) and result.fertilizers.is_empty() and result.waters.is_empty()
  }

  claim if succeeds {
    entries.first_where(entry => entry.declaration is :volume(_)) is some(first)
      and has(result, first.declaration)
  }

  claim if succeeds {
    entries.first_where(entry => entry.declaration is :start(_)) is some(first)
      and has(result, first.declaration)
  }

  var volume: Liters? = none, start: Map<Text, Level>? = none
  for at, entry in entries {
    invariant if entries[..at].first_where(done => done.declaration is :volume(_)) is some(first) {
      first.declaration is :volume(liters) and volume == liters
    } else {
      volume is none
    }

    invariant if entries[..at].first_where(done => done.declaration is :start(_)) is some(first) {
      first.declaration is :start(levels) and start is some(kept) and identical(kept, levels)
    } else {
      start is none
    }

    if entry.declaration is :volume(liters) and volume is none { volume = liters }
    if entry.declaration is :start(levels) and start is none { start = levels }
  }

  liters = volume else fail missing("volume: 120 L")
  levels = start else fail missing("start: NO3 10 mg/L, PO4 0 mg/L")
  Setup { volume: liters, nutrients: levels.keys(), start: levels.values() }
}

fn missing(example: Str) -> Rejected {
  Rejected { problems: [Problem { line_number: none, message: "needs a line like \"{example}\"" }] }
}

fn Declaration.title(self) -> Text {
  match self {
    :volume(_) => "the volume"
    :start(_) => "the start line"
    :fertilizer(name, _, _) => "fertilizer \"{name}\""
    :water(name, _) => "water \"{name}\""
  }
}

fn Setup.add(edit self, declaration: Declaration) {
  claim @volume == old @volume and @nutrients == old @nutrients and @start == old @start
  claim succeeds == is_tracked(declaration, @nutrients)
  claim if is_consistent(old self) { is_consistent(self) }
  claim if succeeds and declaration is :fertilizer(_, _, _) | :water(_, _) {
    has(self, declaration)
  }

  claim every name: Text {
    (declaration is :fertilizer(given, _, _) and given == name)
      or @fertilizers.get(name) == (old @fertilizers).get(name)
  }

  claim every name: Text {
    (declaration is :water(given, _) and given == name)
      or @waters.get(name) == (old @waters).get(name)
  }

  match declaration {
    :volume(_) | :start(_) => {}  // bare_tank has taken these.
    :fertilizer(name, dose_unit, contents) => {
      check_tracked(contents.keys(), @nutrients)
      strengths = @nutrients.map(nutrient => contents.get(nutrient) else Strength(0))
      @fertilizers[name] = Fertilizer { dose_unit, strengths }
    }
    :water(name, contents) => {
      check_tracked(contents.keys(), @nutrients)
      @waters[name] = @nutrients.map(nutrient => contents.get(nutrient) else Level(0))
    }
  }
}

// A misspelled nutrient would otherwise be left out of every dose.
fn check_tracked(names: [Text], nutrients: [Text]) {
  if names.first_where(name => not nutrients.has(name)) is some(name) {
    fail untracked(name, nutrients)
  }
}

pub fn untracked(name: Str, nutrients: [Text]) -> Mistake {
  Mistake { message: "unknown nutrient \"{name}\" (the start line has {nutrients.join(", ")})" }
}

fn parse_declaration(text: Str) -> Declaration {
  claim if succeeds { declares(text, result) }

  (head, some(after_colon)) = text.cut(':') else fail not_a_declaration()
  body = after_colon.trim()
  match head.trim().cut(' ') {
    ("volume", none) => :volume(parse_volume(body))
    ("start", none) => :start(parse_levels(body))
    ("fertilizer", some(name)) => parse_fertilizer(name, body)
    ("water", some(name)) => :water(name, if body == "pure" { Map() } else { parse_levels(body) })
    else => fail not_a_declaration()
  }
}

fn not_a_declaration() -> Mistake {
  Mistake { message: `expected "volume:", "start:", "fertilizer NAME:" or "water NAME:"` }
}

fn parse_volume(text: Str) -> Liters {
  volume = quantity.read(text, [:liters])
  Liters.of(volume.number) else fail volume.impossible("a tank holds more than 0 L")
}

// The log's tests are written in this way too.
pub fn parse_levels(text: Str) -> Map<Text, Level> {
  claim if succeeds { lists_levels(text, result) }
  claim if succeeds { are_names_in(text, result.keys()) }
  claim if is_list_of_levels(text) { succeeds }

  var levels = Map<Text, Level>()
  contents = parse_contents(text, [:mg_per_liter, :ppm])
  for nutrient, given in contents {
    invariant levels.keys() + _rest.keys() == contents.keys()
    invariant every name, level in levels {
      contents.get(name) is some(written) and level.units == written.number.units * 1000
    }

    invariant every name, _ in contents { _rest.has(name) or levels.has(name) }

    levels[nutrient] = to_level(given)
      else fail given.impossible("a level is from 0 to {max_level} {given.unit.symbol}")
  }

  levels
}

fn to_level(given: Quantity) -> Level? {
  // This claim spells the limit out, so that a slip in `max_level` would break it.
  claim (result is not none) == (0 <= given.number <= 1_000_000)

  // A level has three more places than a written number.
  claim if result is some(level) { level.units == given.number.units * 1000 }

  Level.of(try MgPerLiter.from_decimal(given.number, :ceiling))
}

fn parse_fertilizer(name: Str, text: Str) -> Declaration {
  claim if succeeds {
    result is :fertilizer(given, dose_unit, strengths)
      and given == name
      and lists_strengths(text, dose_unit, strengths)
  }

  contents = parse_contents(text, [:mg_per_milliliter, :mg_per_gram])
  is_liquid = contents.any((_, given) => given.unit is :mg_per_milliliter)
  if is_liquid and contents.any((_, given) => given.unit is :mg_per_gram) {
    fail Mistake { message: "a fertilizer is either a liquid (mg/mL) or a powder (mg/g)" }
  }

  var strengths = Map<Text, Strength>()
  for nutrient, given in contents {
    invariant every key, strength in strengths {
      contents.get(key) is some(written) and strength == written.number
    }

    invariant every key, _ in contents { _rest.has(key) or strengths.has(key) }

    strengths[nutrient] = Strength.of(given.number) else fail given.impossible(
      "a fertilizer has from 0 to 1000 {given.unit.symbol} of a nutrient"
    )
  }

  :fertilizer(name, if is_liquid { :milliliters } else { :grams }, strengths)
}

// Reads a list such as "NO3 10 mg/L, PO4 1 mg/L".
fn parse_contents(text: Str, units: [Unit]) -> Map<Text, Quantity> {
  claim if succeeds {
    every item in text.split(',') {
      result.get(nutrient_of(item)) is some(given)
        and units.has(given.unit)
        and quantity.spells(amount_of(item), given.number, given.unit)
    }
  }

  claim if succeeds {
    every nutrient, _ in result { is_listed(text, nutrient) }
  }

  // No nutrient is listed twice, even with the same amount.
  claim if succeeds { result.size == text.split(',').count() }

  claim if succeeds { are_names_in(text, result.keys()) }

  // No valid list is refused.
  claim if has_distinct_names(text) and every item in text.split(',') {
    any given: Quantity {
      units.has(given.unit) and quantity.spells(amount_of(item), given.number, given.unit)
    }
  } {
    succeeds
  }

  var contents = Map<Text, Quantity>()
  for item in text.split(',') {
    invariant _rest.remaining() == text.split(',').remaining()[contents.size..]
    invariant every i, done in text.split(',') {
      if i < contents.size {
        contents.keys()[i] == nutrient_of(done)
          and contents.get(nutrient_of(done)) is some(given)
          and units.has(given.unit)
          and quantity.spells(amount_of(done), given.number, given.unit)
      }
    }

    (nutrient, some(amount)) = item.trim().cut(' ') else fail Mistake {
      message: "expected a nutrient and its amount, like \"NO3 10 {units[0].symbol}\"",
    }

    if contents.has(nutrient) { fail Mistake { message: "{nutrient} is listed twice" } }
    contents[nutrient] = quantity.read(amount, units)
  }

  contents
}
