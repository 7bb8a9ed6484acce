import ./helpers { problems_in_tank }

const basics = "volume: 100 L\nstart: NO3 10 mg/L, K 0.5 ppm\n"

test "contents follow the start line's order, with zero for what isn't listed" {
  setup = read("""
    fertilizer KNO3: K 387 mg/g, NO3 613 mg/g
    water tap: K 2 mg/L
    {basics}
    fertilizer Potash #2: K 50 mg/mL
    water RO: pure
    """)
  expect setup == Setup {
    volume: 100,
    nutrients: ["NO3", "K"],
    start: [10, 0.5],
    fertilizers: Map.of_pairs([
      ("KNO3", Fertilizer { dose_unit: :grams, strengths: [613, 387] }),
      ("Potash #2", Fertilizer { dose_unit: :milliliters, strengths: [0, 50] }),
    ]),
    waters: Map.of_pairs([("tap", [0, 2]), ("RO", [0, 0])]),
  }
}

test "the volume and the starting levels are required" {
  expect problems_in_tank("start: K 0 ppm") == [`needs a line like "volume: 120 L"`]
  expect problems_in_tank("volume: 1 L") == [`needs a line like "start: NO3 10 mg/L, PO4 0 mg/L"`]
}

test "impossible amounts are reported with their lines" {
  expect problems_in_tank("""
    volume: 0 L
    start: NO3 -1 ppm
    water brine: K 1000000.000001 mg/L
    fertilizer a: K 1000.000001 mg/g
    fertilizer b: K -1 mg/mL
    fertilizer c: K 1000 mg/g, NO3 0 mg/g
    water solid: K 1000000 mg/L
    water huge: K 9000000000000 mg/L
    """)
    == [
      "1: impossible amount 0 L: a tank holds more than 0 L",
      "2: impossible amount -1 ppm: a level is from 0 to 1000000 ppm",
      "3: impossible amount 1000000.000001 mg/L: a level is from 0 to 1000000 mg/L",
      "4: impossible amount 1000.000001 mg/g: a fertilizer has from 0 to 1000 mg/g of a nutrient",
      "5: impossible amount -1 mg/mL: a fertilizer has from 0 to 1000 mg/mL of a nutrient",
      "8: impossible amount 9000000000000 mg/L: a level is from 0 to 1000000 mg/L",
    ]
}

test "a misspelled nutrient is reported" {
  line = each("fertilizer a: N03 1 mg/g", "water a: N03 1 ppm")
  expect problems_in_tank(basics + line)
    == [`3: unknown nutrient "N03" (the start line has NO3, K)`]
}

test "nothing can be given twice" {
  expect problems_in_tank(basics + "water a: K 1 ppm, K 2 ppm") == ["3: K is listed twice"]
  expect problems_in_tank(basics + "water a: K 1 ppm, K 1 ppm") == ["3: K is listed twice"]
  expect problems_in_tank(basics + basics)
    == ["3: the volume is given twice", "4: the start line is given twice"]
  expect problems_in_tank(basics + "water a: pure\nfertilizer a: K 1 mg/g\n".repeat(2))
    == [`5: water "a" is given twice`, `6: fertilizer "a" is given twice`]
}

test "a fertilizer can't be both a liquid and a powder" {
  expect problems_in_tank(basics + "fertilizer a: K 1 mg/g, NO3 1 mg/mL")
    == ["3: a fertilizer is either a liquid (mg/mL) or a powder (mg/g)"]
}

test "a malformed line is reported" {
  expect problems_in_tank(
    basics + each("volume 5 L", "water: pure", "start now: K 1 ppm", "fish: 3")
  ) == [`3: expected "volume:", "start:", "fertilizer NAME:" or "water NAME:"`]
  expect problems_in_tank(basics + each("water a:", "water a: K", "water a: K 1 ppm,"))
    == [`3: expected a nutrient and its amount, like "NO3 10 mg/L"`]
  expect problems_in_tank(basics + "water a: K 1,5 ppm")
    == ["3: expected mg/L or ppm after 1, but found nothing"]
}
