// Reads the tank file: the volume, the starting levels, and what each fertilizer and water
// contains.
import ./quantity { Quantity, Unit }
import ./source { Mistake, Problem, Rejected }
import ./tank { Level, Liters, MgPerLiter, Strength }

// `dose_unit` is mL for a liquid and g for a powder.
pub data Fertilizer { dose_unit: Unit, strengths: List<Strength> }
  where dose_unit is :milliliters | :grams

// Each list of levels or strengths is in the order of `nutrients`.
pub data Setup {
  volume: Liters,
  nutrients: List<Text>,
  start: List<Level>,
  fertilizers: Map<Text, Fertilizer> = Map(),
  waters: Map<Text, List<Level>> = Map(),
}

// A line that makes sense by itself, but hasn't been compared with the others.
data Entry { line_number: Int, declaration: Declaration }

type Declaration =
  | volume(Liters)
  | start(Map<Text, Level>)
  | fertilizer(name: Text, dose_unit: Unit, contents: Map<Text, Strength>)
  | water(name: Text, contents: Map<Text, Level>)

// Lines are compared with each other only once all can be read. Otherwise one slip in the start
// line would be blamed on every fertilizer too.
pub fn read(input: [u8]) -> Setup {
  entries = source.parse_all(source.lines(input), (line_number, text) => Entry {
    line_number,
    declaration: parse_declaration(text),
  })

  var setup = bare_tank(entries), problems = List<Problem>(), titles = Set<Text>()
  for entry in entries {
    {
      title = entry.declaration.title()
      if not titles.add(title) { fail Mistake { message: "{title} is given twice" } }
      setup.add(entry.declaration)
    } catch mistake {
      problems.push(Problem { line_number: entry.line_number, message: mistake.message })
    }
  }

  if not problems.is_empty() { fail Rejected { problems } }
  setup
}

// Returns the tank with no fertilizers or waters yet, so that the lines can be in any order.
fn bare_tank(entries: [Entry]) -> Setup {
  var volume: Liters? = none, start: Map<Text, Level>? = none
  for entry in entries {
    if entry.declaration is :volume(liters) and volume is none { volume = liters }
    if entry.declaration is :start(levels) and start is none { start = levels }
  }

  liters = volume else fail missing("volume: 120 L")
  levels = start else fail missing("start: NO3 10 mg/L, PO4 0 mg/L")
  Setup { volume: liters, nutrients: levels.keys(), start: levels.values() }
}

fn missing(example: Str) -> Rejected {
  Rejected { problems: [Problem { line_number: none, message: "needs a line like \"{example}\"" }] }
}

fn Declaration.title(self) -> Text {
  match self {
    :volume(_) => "the volume"
    :start(_) => "the start line"
    :fertilizer(name, _, _) => "fertilizer \"{name}\""
    :water(name, _) => "water \"{name}\""
  }
}

fn Setup.add(edit self, declaration: Declaration) {
  match declaration {
    :volume(_) | :start(_) => {}  // bare_tank has taken these.
    :fertilizer(name, dose_unit, contents) => {
      check_tracked(contents.keys(), @nutrients)
      strengths = @nutrients.map(nutrient => contents.get(nutrient) else Strength(0))
      @fertilizers[name] = Fertilizer { dose_unit, strengths }
    }
    :water(name, contents) => {
      check_tracked(contents.keys(), @nutrients)
      @waters[name] = @nutrients.map(nutrient => contents.get(nutrient) else Level(0))
    }
  }
}

// A misspelled nutrient would otherwise be left out of every dose.
fn check_tracked(names: [Text], nutrients: [Text]) {
  if names.first_where(name => not nutrients.has(name)) is some(name) {
    known = nutrients.join(", ")
    fail Mistake { message: "unknown nutrient \"{name}\" (the start line has {known})" }
  }
}

fn parse_declaration(text: Str) -> Declaration {
  (head, some(after_colon)) = text.cut(':') else fail not_a_declaration()
  body = after_colon.trim()
  match head.trim().cut(' ') {
    ("volume", none) => :volume(parse_volume(body))
    ("start", none) => :start(parse_levels(body))
    ("fertilizer", some(name)) => parse_fertilizer(name, body)
    ("water", some(name)) => :water(name, if body == "pure" { Map() } else { parse_levels(body) })
    else => fail not_a_declaration()
  }
}

fn not_a_declaration() -> Mistake {
  Mistake { message: `expected "volume:", "start:", "fertilizer NAME:" or "water NAME:"` }
}

fn parse_volume(text: Str) -> Liters {
  volume = quantity.read(text, [:liters])
  Liters.of(volume.number) else fail volume.impossible("a tank holds more than 0 L")
}

fn parse_levels(text: Str) -> Map<Text, Level> {
  var levels = Map<Text, Level>()
  for nutrient, given in parse_contents(text, [:mg_per_liter, :ppm]) {
    levels[nutrient] =
      to_level(given) else fail given.impossible("a level is from 0 to 1000000 {given.unit.symbol}")
  }

  levels
}

fn to_level(given: Quantity) -> Level? {
  Level.of(try MgPerLiter.from_decimal(given.number, :ceiling))
}

fn parse_fertilizer(name: Str, text: Str) -> Declaration {
  contents = parse_contents(text, [:mg_per_milliliter, :mg_per_gram])
  is_liquid = contents.any((_, given) => given.unit is :mg_per_milliliter)
  if is_liquid and contents.any((_, given) => given.unit is :mg_per_gram) {
    fail Mistake { message: "a fertilizer is either a liquid (mg/mL) or a powder (mg/g)" }
  }

  var strengths = Map<Text, Strength>()
  for nutrient, given in contents {
    strengths[nutrient] = Strength.of(given.number) else fail given.impossible(
      "a fertilizer has from 0 to 1000 {given.unit.symbol} of a nutrient"
    )
  }

  :fertilizer(name, if is_liquid { :milliliters } else { :grams }, strengths)
}

// Reads a list such as "NO3 10 mg/L, PO4 1 mg/L".
fn parse_contents(text: Str, units: [Unit]) -> Map<Text, Quantity> {
  var contents = Map<Text, Quantity>()
  for item in text.split(',') {
    (nutrient, some(amount)) = item.trim().cut(' ') else fail Mistake {
      message: "expected a nutrient and its amount, like \"NO3 10 {units[0].symbol}\"",
    }

    if contents.has(nutrient) { fail Mistake { message: "{nutrient} is listed twice" } }
    contents[nutrient] = quantity.read(amount, units)
  }

  contents
}
