// The numbers on a drawing or a gauge. They're exact decimals, so 0.1 + 0.2 is 0.3.
import json { Json }

pub type Exact = Decimal(6)

// What a person may enter. The bound lets two amounts be squared and added without overflow.
pub type Amount = Exact where -1_000_000 <= it <= 1_000_000

// `places` is the fewest decimal places that an amount is shown with.
pub table Unit | label: Str | suffix: Str | places: Int {
  millimeter   | "mm"       | " mm"       | 3
  inch         | "in"       | " in"       | 4
  degree       | "degrees"  | "°"         | 2
  micrometer   | "µm"       | " µm"       | 2
  microinch    | "µin"      | " µin"      | 0
  rockwell_c   | "HRC"      | " HRC"      | 1
  gram         | "g"        | " g"        | 1
}

pub Unit is Json

// Reads a plain decimal, and never rounds it. A comma is refused, since "1,250" could be either of
// two numbers, and so is an exponent, since "6e5" is more likely a slip than a measurement.
pub fn read_amount(typed: Str) -> Amount? {
  text = typed.trim().replace("−", "-")
  if text.has('e') or text.has('E') { return none }
  Amount.of(try Exact.read(text))
}

// How many decimal places it takes to write the value in full.
pub fn places_in(value: Exact) -> Int {
  text = value.text().without_trailing_zeros()
  (_, fraction) = text.cut('.')
  fraction?.size else 0
}

// Writes the value with the unit's usual places, or with more if it has more.
pub fn Unit.digits(self, value: Exact) -> Text {
  places = max(@places, places_in(value))
  var text = value.text()
  text.truncate(text.size - (Exact.places - places) - (if places == 0 { 1 } else { 0 }))
  text.replace("-", "−")
}

pub fn Unit.show(self, value: Exact) -> Text { "{@digits(value)}{@suffix}" }
