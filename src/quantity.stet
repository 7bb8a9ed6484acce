// Reads a number and its unit, such as "2.5 mL" or "50%".
import ./source { Mistake }
import ./tank { Number }

pub table Unit      | symbol: Str {
  liters            | "L"
  milliliters       | "mL"
  grams             | "g"
  percent           | "%"
  mg_per_liter      | "mg/L"
  ppm               | "ppm"
  mg_per_milliliter | "mg/mL"
  mg_per_gram       | "mg/g"
}

pub data Quantity { number: Number, unit: Unit }

pub Quantity is Shown {
  fn text(self) -> Text {
    space = if @unit is :percent { "" } else { " " }
    "{@number.text().without_trailing_zeros()}{space}{@unit.symbol}"
  }
}

// A comma is among these so that "1,5" is refused as a number, and not as a unit.
const number_characters = ascii_set("0123456789.,+-")

// Reads a quantity from the start of `text`, in one of `units`, and returns what follows it too.
pub fn read_prefix(text: Str, units: [Unit]) -> (Quantity, Str) {
  claim if succeeds { units.has(result.0.unit) }
  claim if succeeds {
    starts_with(text, result.0.number, result.0.unit) and result.1 == after_unit(text)
  }

  claim every number: Number {
    every unit in units {
      if starts_with(text, number, unit) {
        succeeds and result.0.number == number and result.0.unit == unit
      }
    }
  }

  number_end = text.skip(0, number_characters)
  digits = text[..number_end]
  (symbol, rest) = text[number_end..].trim_start().cut(' ')
  if digits.is_empty() {
    fail Mistake { message: "expected an amount in {choices(units)}, but found {shown(text)}" }
  }

  number = Number.read(digits) else fail Mistake {
    message: "can't read the number \"{digits}\": write it like 2.5, "
      + "with at most 12 digits before the point and 6 after",
  }

  unit = units.first_where(known => known.symbol.equals_no_case_ascii(symbol)) else fail Mistake {
    message: "expected {choices(units)} after {digits}, but found {shown(symbol)}",
  }

  (Quantity { number, unit }, rest else "")
}

// Reads a quantity that's the whole of `text`.
pub fn read(text: Str, units: [Unit]) -> Quantity {
  claim if succeeds {
    units.has(result.unit) and spells(text, result.number, result.unit)
  }

  claim every number: Number {
    every unit in units {
      if spells(text, number, unit) { succeeds and result.number == number and result.unit == unit }
    }
  }

  (quantity, rest) = read_prefix(text, units)
  if not rest.is_empty() {
    fail Mistake { message: "unexpected \"{rest}\" after {quantity}" }
  }

  quantity
}

pub fn Quantity.impossible(self, reason: Str) -> Mistake {
  Mistake { message: "impossible amount {self}: {reason}" }
}

fn choices(units: [Unit]) -> Text { units.map(unit => unit.symbol).join(" or ") }

fn shown(found: Str) -> Text {
  if found.is_empty() { "nothing" } else { "\"{found}\"" }
}

const written_in_numbers = ascii_set("+-0123456789.,")
const spaces = ascii_set(" \t\n\r\u{c}")

// `text` begins with exactly this number, not rounded, and then with this unit as a word.
pub spec fn starts_with(text: Str, number: Number, unit: Unit) -> Bool {
  end = text.bytes.skip(0, written_in_numbers)
  0 < end <= Size.max_items()
    and text.bytes[..end].utf8() is some(digits)
    and Number.read(digits) == number
    and unit.symbol.equals_no_case_ascii(after_number(text).cut(' ').0)
}

// `text` is this number and this unit, and nothing more.
pub spec fn spells(text: Str, number: Number, unit: Unit) -> Bool {
  starts_with(text, number, unit) and after_unit(text) == ""
}

spec fn after_number(text: Str) -> Str {
  text[text.bytes.skip(0, written_in_numbers)..].trim_start_chars(spaces)
}

pub spec fn after_unit(text: Str) -> Str { after_number(text).cut(' ').1 else "" }
