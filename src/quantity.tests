// Returns the quantity as it's printed, or else the mistake.
fn outcome(text: Str) -> Text {
  quantity = read(text, [:liters, :percent]) catch mistake { return mistake.message }
  "{quantity}"
}

test "the space before a unit, and its case, are free" {
  expect outcome(each("2.5 L", "2.50L", "2.5 l")) == "2.5 L"
  expect outcome(each("100%", "100 %")) == "100%"
}

test "what follows the unit is returned" {
  expect read_prefix("5mL Easy Green", [:milliliters])
    == (Quantity { number: 5, unit: :milliliters }, "Easy Green")
}

test "a number is never guessed at or rounded" {
  digits = each("1,5", "1,000", "1.2.3", "-", ".", "2-3", "0.0000001", "99999999999999999999")
  expect outcome("{digits} L").starts_with("can't read the number \"{digits}\"")
}

test "a missing or wrong part is named" {
  expect outcome("") == "expected an amount in L or %, but found nothing"
  expect outcome("NaN L") == `expected an amount in L or %, but found "NaN L"`
  expect outcome("5") == "expected L or % after 5, but found nothing"
  expect outcome("5 mL") == `expected L or % after 5, but found "mL"`
  expect outcome("1e3 L") == `expected L or % after 1, but found "e3"`
  expect outcome("5 L twice") == `unexpected "twice" after 5 L`
}

test "a quantity reads back as it's printed" (quantity: Quantity) {
  expect read("{quantity}", Unit.all) == quantity
}
