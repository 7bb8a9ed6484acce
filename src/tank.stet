// What a dose, a water change, a top-up and a test do to the levels.
//
// A level is always the concentration at full volume. Where one has to be rounded, it's rounded up,
// so that rounding can't make the tank look as if it had room for more.

// A number as the user writes it.
pub type Number = Decimal(6)

pub type Liters = Number where it > 0

// How much fertilizer is dosed: mL of a liquid, or g of a powder.
pub type Amount = Number where it > 0

// The mg of one nutrient in a mL or a g of fertilizer, which can't outweigh the fertilizer itself.
pub type Strength = Number where 0 <= it <= 1000

// At this many mg/L, the nutrient would weigh as much as the water.
pub const max_level = 1_000_000

pub type MgPerLiter = Decimal(9)
pub type Level = MgPerLiter where 0 <= it <= max_level

// A mass is counted in 10^-15 mg, since it's a level's 9 places times a volume's 6. An amount times
// a strength has only 12 places, so it's multiplied by this to make a mass.
pub const dose_to_mass = 1000

// The fraction of the water that a change swaps, such as 30 of 120 L, or 25 of 100%.
pub data Share { part: Number, whole: Number } where 0 < part <= whole

// What a test kit showed for one nutrient. The column is that nutrient's place among the levels.
pub data Reading { column: Size, level: Level }

// A test's readings are in their written order. Each other list has one item for each nutrient, in
// the same order as the levels.
pub type Action =
  | dose(fertilizer: Text, amount: Amount, strengths: List<Strength>)
  | change(water: Text, share: Share, new_water: List<Level>)
  | top_up
  | test(readings: List<Reading>)

// What an action reads, doses or refills with. At one timestamp, only one line may have each.
pub type Subject = nutrient(column: Size) | fertilizer(name: Text) | water(name: Text)

pub fn Action.subjects(self) -> List<Subject> {
  claim every subject: Subject { result.has(subject) == is_about(self, subject) }

  match self {
    :dose(name, _, _) => [:fertilizer(name)]
    :change(name, _, _) => [:water(name)]
    :top_up => []
    :test(readings) => readings.map(reading => Subject.nutrient(reading.column))
  }
}

// Returns none if the level would be impossibly high.
fn dosed(level: Level, amount: Amount, strength: Strength, volume: Liters) -> Level? {
  claim if result is some(after) { is_dosed(level, after, amount, strength, volume) }
  claim (result is none)
    == (mass(level.units, volume) + dose_mass(amount, strength) > max_mass(volume))

  added = i128(amount.units) * strength.units * dose_to_mass
  rise = (added + volume.units - 1) / volume.units  // This rounds up.
  Level.of(MgPerLiter.units(try Int.of(rise + level.units)))
}

fn mixed(level: Level, share: Share, new_water: Level) -> Level {
  claim is_mixed(level, result, share, new_water)
  claim min(level, new_water) <= result <= max(level, new_water)

  difference = new_water.units - level.units
  shift = difference.mul_div(share.part.units, share.whole.units, :ceiling)
    else panic("a share of the difference is no larger than the difference")
  Level(MgPerLiter.units(level.units + shift))
}

// Returns the levels after the action, or none if a dose would make one impossibly high.
pub fn apply(action: Action, levels: [Level], volume: Liters) -> List<Level>? {
  require action.fits(levels.size)

  claim if result is some(after) { follows(action, levels, after, volume) }
  claim (result is none) == overflows(action, levels, volume)

  // A dose never lowers a level, and no dose is so small that rounding loses it.
  claim if action is :dose(_, _, strengths) and result is some(after) {
    every i in 0..levels.size {
      if strengths[i] > 0 { after[i] > levels[i] } else { after[i] == levels[i] }
    }
  }

  // A water change can't take a level past that of the new water, or away from it.
  claim if action is :change(_, _, new_water) and result is some(after) {
    every i in 0..levels.size {
      min(levels[i], new_water[i]) <= after[i] <= max(levels[i], new_water[i])
    }
  }

  match action {
    :dose(_, amount, strengths) => {
      var after = List<Level>()
      for i, level in levels { after.push(try dosed(level, amount, strengths[i], volume)) }
      after
    }
    :change(_, share, new_water) =>
      List.filled_by(levels.size, i => mixed(levels[i], share, new_water[i]))
    // Evaporation left the nutrients behind, so pure water only restores the full volume.
    :top_up => copy levels
    :test(readings) => {
      var after = copy levels
      for reading in readings { after[reading.column] = reading.level }
      after
    }
  }
}

// Says whether the action is for a tank with this many nutrients.
pub fn Action.fits(self, nutrient_count: Int) -> Bool {
  match self {
    :dose(_, _, strengths) => strengths.size == nutrient_count
    :change(_, _, new_water) => new_water.size == nutrient_count
    :top_up => true
    :test(readings) => every i, reading in readings {
      reading.column < nutrient_count
        and every earlier in 0..i { readings[earlier].column != reading.column }
    }
  }
}

// The rules, as balances of mass in exact arithmetic. A mass is counted in 10^-15 mg.
pub spec fn mass(level_units: Int, water: Number) -> Int { level_units * water.units }

// The 1000 takes 12 places to 15. It's spelled out so that a slip in `dose_to_mass` is caught.
pub spec fn dose_mass(amount: Amount, strength: Strength) -> Int {
  amount.units * strength.units * 1000
}

spec fn max_mass(volume: Liters) -> Int { mass(MgPerLiter(max_level).units, volume) }

// `level` is the lowest one at which this much water holds all of the mass.
spec fn holds(level: Level, water: Number, exact_mass: Int) -> Bool {
  mass(level.units - 1, water) < exact_mass <= mass(level.units, water)
}

spec fn is_dosed(
  before: Level,
  after: Level,
  amount: Amount,
  strength: Strength,
  volume: Liters,
) -> Bool {
  holds(after, volume, mass(before.units, volume) + dose_mass(amount, strength))
}

spec fn is_mixed(before: Level, after: Level, share: Share, new_water: Level) -> Bool {
  removed = mass(before.units, share.part)
  added = mass(new_water.units, share.part)
  holds(after, share.whole, mass(before.units, share.whole) - removed + added)
}

spec fn has_one_for_each(action: Action, levels: [Level]) -> Bool {
  match action {
    :dose(_, _, strengths) => strengths.size == levels.size
    :change(_, _, new_water) => new_water.size == levels.size
    :top_up => true
    :test(readings) => every reading in readings { reading.column < levels.size }
  }
}

// `after` is what the action makes of `before`.
pub spec fn follows(action: Action, before: [Level], after: [Level], volume: Liters) -> Bool {
  has_one_for_each(action, before) and after.size == before.size and match action {
    :dose(_, amount, strengths) => every i in 0..before.size {
      is_dosed(before[i], after[i], amount, strengths[i], volume)
    }
    :change(_, share, new_water) => every i in 0..before.size {
      is_mixed(before[i], after[i], share, new_water[i])
    }
    :top_up => after == before
    :test(readings) => every reading in readings { after[reading.column] == reading.level }
      and every i in 0..before.size { reads(action, i) or after[i] == before[i] }
  }
}

// The action is a test that lists this nutrient.
pub spec fn reads(action: Action, column: Int) -> Bool {
  action is :test(readings) and any reading in readings { reading.column == column }
}

pub spec fn is_about(action: Action, subject: Subject) -> Bool {
  match subject {
    :nutrient(column) => reads(action, column)
    :fertilizer(name) => action is :dose(dosed, _, _) and dosed == name
    :water(name) => action is :change(used, _, _) and used == name
  }
}

// Both read one nutrient, dose one fertilizer or change with one water, whatever the amounts.
pub spec fn have_same_subject(a: Action, b: Action) -> Bool {
  any subject: Subject { is_about(a, subject) and is_about(b, subject) }
}

// The action is a dose that would put more of some nutrient in the tank than `max_level`.
pub spec fn overflows(action: Action, levels: [Level], volume: Liters) -> Bool {
  has_one_for_each(action, levels)
    and action is :dose(_, amount, strengths)
    and any i in 0..levels.size {
      mass(levels[i].units, volume) + dose_mass(amount, strengths[i]) > max_mass(volume)
    }
}

// The balances leave no choice: an action has just one result, or none if it overflows.
pub proof fn has_one_outcome(
  action: Action,
  before: [Level],
  after: [Level],
  other: [Level],
  volume: Liters,
) {
  require follows(action, before, after, volume)
  claim if follows(action, before, other, volume) { other == after }
  claim not overflows(action, before, volume)
}
