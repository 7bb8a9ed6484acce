// What a tank file means, in the terms that setup's claims use. None of this is ever run.
part of setup

// The setup is made of what the file's lines declare, with no line left out.
pub spec fn describes(input: [u8], setup: Setup) -> Bool {
  lines = source.lines(input)
  any entries: List<Entry> {
    is_made_of(setup, entries) and entries.size == lines.size and every i, line in lines {
      entries[i].line_number == line.number
        and line.words() is some(text)
        and declares(text, entries[i].declaration)
    }
  }
}

// What a line of the tank file means: a keyword, perhaps a name, a colon and then the amounts.
spec fn declares(text: Str, declaration: Declaration) -> Bool {
  opaque

  (head, some(after_colon)) = text.cut(':') else return false
  (keyword, name) = head.trim().cut(' ')
  body = after_colon.trim()
  body.size <= Size.max_items() and match declaration {
    :volume(liters) =>
      keyword == "volume" and name is none and quantity.spells(body, liters, :liters)
    :start(levels) => keyword == "start" and name is none and lists_levels(body, levels)
    :fertilizer(declared, dose_unit, strengths) => keyword == "fertilizer"
      and name is some(written)
      and declared == written
      and lists_strengths(body, dose_unit, strengths)
    :water(declared, levels) => keyword == "water"
      and name is some(written)
      and declared == written
      and if body == "pure" { levels.is_empty() } else { lists_levels(body, levels) }
  }
}

pub spec fn lists_levels(text: Str, levels: Map<Text, Level>) -> Bool {
  every nutrient, _ in levels { is_listed(text, nutrient) } and every item in text.split(',') {
    levels.get(nutrient_of(item)) is some(level) and gives_level(item, level)
  }
}

spec fn lists_strengths(text: Str, dose_unit: DoseUnit, strengths: Map<Text, Strength>) -> Bool {
  unit: Unit = if dose_unit is :milliliters { :mg_per_milliliter } else { :mg_per_gram }
  every nutrient, _ in strengths { is_listed(text, nutrient) } and every item in text.split(',') {
    strengths.get(nutrient_of(item)) is some(strength)
      and quantity.spells(amount_of(item), strength, unit)
  }
}

// The item, such as "NO3 10 mg/L", gives this level. A level has three more places than a written
// number, and a ppm is a mg/L.
pub spec fn gives_level(item: Str, level: Level) -> Bool {
  any number: tank.Number {
    level.units == number.units * 1000
      and (quantity.spells(amount_of(item), number, :mg_per_liter)
        or quantity.spells(amount_of(item), number, :ppm))
  }
}

// Each item of the list has a name of its own, and a level.
pub spec fn is_list_of_levels(text: Str) -> Bool {
  has_distinct_names(text) and every item in text.split(',') {
    any level: Level { gives_level(item, level) }
  }
}

spec fn has_distinct_names(text: Str) -> Bool {
  every i, item in text.split(',') {
    every j, other in text.split(',') { i == j or nutrient_of(item) != nutrient_of(other) }
  }
}

// The names are those of the list's items, in their written order.
pub spec fn are_names_in(text: Str, names: [Text]) -> Bool {
  names.size == text.split(',').count()
    and every i, item in text.split(',') { names[i] == nutrient_of(item) }
}

spec fn is_listed(text: Str, nutrient: Str) -> Bool {
  any item in text.split(',') { nutrient_of(item) == nutrient }
}

pub spec fn nutrient_of(item: Str) -> Str { item.trim().cut(' ').0 }
spec fn amount_of(item: Str) -> Str { item.trim().cut(' ').1 else "" }

// Everything that the entries declare is in the setup, and nothing else is.
spec fn is_made_of(setup: Setup, entries: [Entry]) -> Bool {
  is_consistent(setup)
    and has_only(setup, entries)
    and every entry in entries { has(setup, entry.declaration) }
    and has_basics(entries)
}

spec fn has_basics(entries: [Entry]) -> Bool {
  any entry in entries { entry.declaration is :volume(_) }
    and any entry in entries { entry.declaration is :start(_) }
}

// The entry doesn't fit with the others. It gives something that an earlier one gave, or lists a
// nutrient that the start line doesn't.
spec fn is_misfit(entries: [Entry], at: Int) -> Bool {
  0 <= at < entries.size
    and (any earlier in 0..at {
      have_same_subject(entries[earlier].declaration, entries[at].declaration)
    }
      or entries.first_where(entry => entry.declaration is :start(_)) is some(first)
        and first.declaration is :start(levels)
        and not is_tracked(entries[at].declaration, levels.keys()))
}

// Of the first `count` entries, just the misfits are reported, each under its own number.
spec fn reports_misfits(problems: [Problem], entries: [Entry], count: Int) -> Bool {
  count <= entries.size
    and every at in 0..count {
      if is_misfit(entries, at) {
        any problem in problems { problem.line_number == entries[at].line_number }
      }
    }
    and every problem in problems {
      any at in 0..count {
        is_misfit(entries, at) and problem.line_number == entries[at].line_number
      }
    }
}

spec fn have_same_subject(a: Declaration, b: Declaration) -> Bool {
  match a {
    :volume(_) => b is :volume(_)
    :start(_) => b is :start(_)
    :fertilizer(name, _, _) => b is :fertilizer(other, _, _) and other == name
    :water(name, _) => b is :water(other, _) and other == name
  }
}

spec fn is_tracked(declaration: Declaration, nutrients: [Text]) -> Bool {
  match declaration {
    :volume(_) | :start(_) => true
    :fertilizer(_, _, contents) => every name, _ in contents { nutrients.has(name) }
    :water(_, contents) => every name, _ in contents { nutrients.has(name) }
  }
}

proof fn titles_tell_subjects_apart(a: Declaration, b: Declaration) {
  claim (a.title() == b.title()) == have_same_subject(a, b)
}

// Each list has one item for each nutrient.
pub spec fn is_consistent(setup: Setup) -> Bool {
  setup.start.size == setup.nutrients.size
    and every _, fertilizer in setup.fertilizers {
      fertilizer.strengths.size == setup.nutrients.size
    }
    and every _, water in setup.waters { water.size == setup.nutrients.size }
}

spec fn has(setup: Setup, declaration: Declaration) -> Bool {
  match declaration {
    :volume(liters) => setup.volume == liters
    :start(levels) => setup.nutrients == levels.keys() and setup.start == levels.values()
    :fertilizer(name, dose_unit, contents) => setup.fertilizers.get(name) is some(fertilizer)
      and fertilizer.dose_unit == dose_unit
      and are_strengths(fertilizer.strengths, setup.nutrients, contents)
    :water(name, contents) =>
      setup.waters.get(name) is some(water) and are_levels(water, setup.nutrients, contents)
  }
}

spec fn has_only(setup: Setup, entries: [Entry]) -> Bool {
  every name, _ in setup.fertilizers {
    any entry in entries {
      entry.declaration is :fertilizer(given, _, _) and given == name
    }
  }
    and every name, _ in setup.waters {
      any entry in entries { entry.declaration is :water(given, _) and given == name }
    }
}

// No listed nutrient is left out, each is in its own column, and the other columns are 0.
spec fn are_strengths(
  strengths: [Strength],
  nutrients: [Text],
  contents: Map<Text, Strength>,
) -> Bool {
  strengths.size == nutrients.size
    and every name, _ in contents { nutrients.has(name) }
    and every i, nutrient in nutrients { strengths[i] == (contents.get(nutrient) else 0) }
}

spec fn are_levels(levels: [Level], nutrients: [Text], contents: Map<Text, Level>) -> Bool {
  levels.size == nutrients.size
    and every name, _ in contents { nutrients.has(name) }
    and every i, nutrient in nutrients { levels[i] == (contents.get(nutrient) else 0) }
}
