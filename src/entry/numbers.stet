// Reading a field as an exact number.
part of entry

type NoPlaces = Decimal(0)
type OnePlace = Decimal(1)
type TwoPlaces = Decimal(2)
type ThreePlaces = Decimal(3)
type FourPlaces = Decimal(4)
type SixPlaces = Decimal(6)

// The field's text is exactly this many of D's smallest unit.
spec fn Entry.says<D: Decimal>(self, at: Size, units: Int) -> Bool {
  D.read(@digits(at)) is some(typed) and typed.units == units
}

// A decimal comma is as good as a point.
fn Entry.digits(self, at: Size) -> Text { unicode.trim(@fields[at].text).replace(",", ".") }

// Returns the field's number as a count of D's smallest unit. It's never rounded.
fn Entry.units<D: Decimal>(self, at: Size, low: D, high: D) -> Int {
  if D.read(@digits(at)) is some(value) and low.units <= value.units <= high.units {
    return value.units
  }

  range = "{number(low)} to {number(high)}"
  decimals = if D.places == 0 { "no" } else { "up to {D.places}" }
  message = "{@fields[at].label} needs a number from {range}, with {decimals} decimals."
  fail Mistake { field: at, message }
}

fn Entry.volume(self, at: Size) -> Milliliters {
  Milliliters.units(@units<ThreePlaces>(at, 0.001, 5000))
}

// Drops a plus and leading zeros.
fn significant(digits: Str) -> Str {
  unicode.split_prefix_where(digits, char => char is '+' | '0').1
}

// A German reads 1.000 mL as a liter, and either reading is possible for a bath or a batch.
fn is_unclear(digits: Str) -> Bool { significant(digits).bytes is ['1'..='5', '.', _, _, _] }

// A fourth decimal keeps a saved volume from being refused as unclear.
fn vessel_text(volume: Milliliters) -> Text {
  text = number(volume)
  if is_unclear(text) { text + "0" } else { text }
}

fn Entry.vessel(self, at: Size) -> Milliliters {
  if is_unclear(@digits(at)) {
    message = "{@fields[at].label} is unclear. Write a liter as 1000, and one mL as 1 or 1.0000."
    fail Mistake { field: at, message }
  }

  @volume(at)
}

// No stock is over 1000 g/L, so only 1.000 can be read in two ways.
fn Entry.strength(self, at: Size) -> GramsPerLiter {
  if significant(@digits(at)) == "1.000" {
    message = "Strength is unclear. Write a thousand as 1000, and one g/L as 1 or 1.0000."
    fail Mistake { field: at, message }
  }

  GramsPerLiter.units(@units<FourPlaces>(at, 0.0001, 1000))
}
