// The units that a sketch may use. Inside the program, everything is in newtons and meters.
import ./fraction { Fraction }

pub table LengthUnit | symbol: Str | micrometers: Int {
  millimeter         | "mm"        | 1_000
  centimeter         | "cm"        | 10_000
  meter              | "m"         | 1_000_000
  inch               | "in"        | 25_400
  foot               | "ft"        | 304_800
}

// A mass stands for its weight under standard gravity, which is 9.80665 m/s².
pub table ForceUnit | symbol: Str | other_spellings: Str | newtons: Str {
  newton            | "N"         | ""                   | "1"
  kilonewton        | "kN"        | "KN kn"              | "1000"
  meganewton        | "MN"        | ""                   | "1000000"
  kilogram          | "kg"        | ""                   | "9.80665"
  tonne             | "t"         | ""                   | "9806.65"
  pound             | "lb"        | "lbf lbs"            | "4.4482216152605"
  kip               | "kip"       | "kips"               | "4448.2216152605"
}

pub fn LengthUnit.size(self) -> Fraction { fraction.of(@micrometers, 1_000_000) }

pub fn ForceUnit.size(self) -> Fraction {
  fraction.parse(@newtons) else panic("the table of units holds numbers")
}

pub type Unit = length(LengthUnit) | force(ForceUnit) | intensity(ForceUnit, LengthUnit)

// Reads a unit such as m, kN or kN/m.
pub fn parse(text: Str) -> Unit? {
  (top, bottom) = text.cut('/')
  if bottom is some(per) {
    return :intensity(try parse_force(top), try parse_length(per))
  }

  if parse_length(top) is some(unit) { :length(unit) } else { :force(try parse_force(top)) }
}

fn parse_length(text: Str) -> LengthUnit? {
  LengthUnit.all.first_where(unit => unit.symbol == text)
}

fn parse_force(text: Str) -> ForceUnit? {
  ForceUnit.all.first_where(unit => unit.symbol == text or unit.other_spellings.words().has(text))
}

// A number and its unit, as they were written.
pub data Quantity { amount: Fraction, unit: Unit }

// Returns the quantity in newtons and meters.
pub fn Quantity.value(self) -> Fraction {
  @amount.times(match @unit {
    :length(length) => length.size()
    :force(force) => force.size()
    :intensity(force, length) => force.size().over(length.size())
  })
}

// Returns the force in a unit of load, such as the kN of kN/m.
pub fn Unit.force_part(self) -> ForceUnit? {
  match self {
    :length(_) => none
    :force(force) | :intensity(force, _) => force
  }
}

// A unit that results are given in. `size` is in newtons and meters.
pub data Measure { symbol: Text, size: Fraction }

pub fn LengthUnit.for_results(self) -> Measure {
  unit = if self is :millimeter | :centimeter { LengthUnit.meter } else { self }
  Measure { symbol: unit.symbol, size: unit.size() }
}

pub fn ForceUnit.for_results(self) -> Measure {
  unit = if self is :kilogram | :tonne { ForceUnit.kilonewton } else { self }
  Measure { symbol: unit.symbol, size: unit.size() }
}

pub fn Measure.times(self, other: Measure) -> Measure {
  Measure { symbol: "{@symbol}·{other.symbol}", size: @size.times(other.size) }
}

pub fn Measure.show(self, value: Fraction) -> Text { "{value.over(@size)} {@symbol}" }
