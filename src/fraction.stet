// Exact fractions of any size.
import big { Integer }
import ./factors
import ./ratio { Ratio }

// A fraction is kept in its lowest terms, so `==` compares values.
pub type Fraction { pub readonly numerator: Integer, pub readonly denominator: Integer }
  claim @denominator.value() > 0
  claim factors.gcd(@numerator.value(), @denominator.value()) == 1

pub spec fn Fraction.value(self) -> Ratio {
  opaque

  claim result.top == @numerator.value(), result.bottom == @denominator.value()

  ratio.of(@numerator.value(), @denominator.value())
}

// Two fractions are `==` just if they're the same number.
pub proof fn equality_is_by_value(a: Fraction, b: Fraction) {
  claim (a == b) == (a.value() == b.value())

  a.numerator.equals_by_value(b.numerator)
  a.denominator.equals_by_value(b.denominator)
}

pub const zero: Fraction = whole(0)

pub fn whole(n: Int) -> Fraction {
  claim result.value() == ratio.whole(n)

  Fraction { numerator: Integer.from_int(n), denominator: Integer.from_int(1) }
}

pub fn of(numerator: Int, denominator: Int) -> Fraction {
  require denominator > 0
  claim result.value() == ratio.of(numerator, denominator)

  reduced(Integer.from_int(numerator), Integer.from_int(denominator))
}

fn reduced(numerator: Integer, denominator: Integer) -> Fraction {
  proved require denominator.value() > 0
  claim result.value() == ratio.of(numerator.value(), denominator.value())

  common = factors.greatest_common(numerator.magnitude, denominator.magnitude).to_integer()
  proof factors.ignores_signs(numerator.value(), denominator.value())
  proof factors.is_common(numerator.value(), denominator.value())
  (top, bottom) = (divide_by_factor(numerator, common), divide_by_factor(denominator, common))
  proof factors.leaves_none(numerator.value(), denominator.value(), top.value(), bottom.value())
  Fraction { numerator: top, denominator: bottom }
}

fn divide_by_factor(n: Integer, factor: Integer) -> Integer {
  proved require factors.divides(factor.value(), n.value())
  claim result.value() * factor.value() == n.value()

  division = n.div_rem_truncated(factor) else panic("a denominator's factor isn't zero")
  division.quotient
}

pub fn Fraction.plus(self, other: Fraction) -> Fraction {
  claim result.value() == ratio.sum(@value(), other.value())

  // Reducing is the slow part, and many sums have a zero in them.
  if other.is_zero() { return self }
  reduced(
    @numerator.mul(other.denominator).add(other.numerator.mul(@denominator)),
    @denominator.mul(other.denominator),
  )
}

pub fn Fraction.negated(self) -> Fraction {
  claim result.value() == ratio.negative(@value())

  proof factors.ignores_signs(@numerator.value(), @denominator.value())
  Fraction { numerator: @numerator.neg(), denominator: @denominator }
}

pub fn Fraction.minus(self, other: Fraction) -> Fraction {
  claim result.value() == ratio.difference(@value(), other.value())

  @plus(other.negated())
}

pub fn Fraction.times(self, other: Fraction) -> Fraction {
  claim result.value() == ratio.product(@value(), other.value())

  reduced(@numerator.mul(other.numerator), @denominator.mul(other.denominator))
}

pub fn Fraction.over(self, divisor: Fraction) -> Fraction {
  require not divisor.is_zero()
  claim ratio.product(result.value(), divisor.value()) == @value()

  top = @numerator.mul(divisor.denominator)
  bottom = @denominator.mul(divisor.numerator)
  proof ratio.product_undoes_quotient(@value(), divisor.value())
  if divisor.is_negative() { reduced(top.neg(), bottom.neg()) } else { reduced(top, bottom) }
}

pub fn Fraction.is_zero(self) -> Bool {
  claim result == (@value() == ratio.whole(0))

  @numerator.is_zero()
}

pub fn Fraction.is_negative(self) -> Bool { @numerator.negative }

pub fn Fraction.abs(self) -> Fraction {
  if @is_negative() { @negated() } else { self }
}

pub fn Fraction.is_below(self, other: Fraction) -> Bool {
  claim result == ratio.less(@value(), other.value())

  @numerator.mul(other.denominator).compare(other.numerator.mul(@denominator)) < 0
}

// Returns none if it's too large for an Int.
pub fn Fraction.nearest_int(self) -> Int? { @shifted(0).to_int() }

// Halfway goes to the greater number, where `nearest_int` goes away from zero.
pub fn Fraction.nearest_whole(self) -> Fraction {
  claim result.value().bottom == 1
  claim ratio.at_most(ratio.of(2 * result.value().top - 1, 2), @value())
  claim ratio.less(@value(), ratio.of(2 * result.value().top + 1, 2))

  // This is the floor of the number plus a half.
  top = @numerator.add(@numerator).add(@denominator)
  division =
    top.div_rem_floor(@denominator.add(@denominator)) else panic("a denominator isn't zero")
  Fraction { numerator: division.quotient, denominator: Integer.from_int(1) }
}

pub fn sum(terms: [Fraction]) -> Fraction {
  var total = zero
  for term in terms { total = total.plus(term) }
  total
}

// Reads a number with no sign, such as 12, 2.5, .5 or 10/3.
pub fn parse(text: Str) -> Fraction? {
  (top, bottom) = text.cut('/')
  number = try parse_decimal(top)
  divisor = try parse_decimal(bottom else "1")
  if divisor.is_zero() { none } else { number.over(divisor) }
}

fn parse_decimal(text: Str) -> Fraction? {
  (units, after_point) = text.cut('.')
  decimals = after_point else ""
  digits = try big.Nat.parse_decimal(units + decimals, text.size)
  reduced(digits.to_integer(), power_of_ten(decimals.size))
}

fn power_of_ten(exponent: Size) -> Integer { Integer.from_int(10).pow(exponent) }

const most_exact_places = 6
const fewest_rounded_places = 3
const fewest_rounded_digits = 4

// A number is shown as a decimal if a short one is exact, and otherwise as in "20/3 ≈ 6.667".
pub Fraction is Shown {
  fn text(self) -> Text {
    if @is_short_decimal() { @decimal() } else { "{@numerator}/{@denominator} ≈ {@decimal()}" }
  }
}

// Returns just the decimal, marked with ≈ if it's rounded.
pub fn Fraction.brief(self) -> Text {
  if @is_short_decimal() { @decimal() } else { "≈{@decimal()}" }
}

fn Fraction.is_short_decimal(self) -> Bool {
  power_of_ten(most_exact_places).div_rem_floor(@denominator) is some(division)
    and division.remainder.is_zero()
}

fn Fraction.decimal(self) -> Text {
  if @is_short_decimal() { return @rounded(most_exact_places).without_trailing_zeros() }

  // A small number gets more places, so that it never reads as zero.
  var places: Size = fewest_rounded_places
  while @shifted(places).magnitude.decimal().size < fewest_rounded_digits { places += 1 }
  @rounded(places)
}

fn Fraction.rounded(self, places: Size) -> Text {
  digits = @shifted(places).magnitude.decimal().pad_start(places + 1, '0')
  point = digits.size - places
  "{if @is_negative() { "-" } else { "" }}{digits[..point]}.{digits[point..]}"
}

// Returns the whole number that's nearest to this one times 10^places.
fn Fraction.shifted(self, places: Size) -> Integer {
  @numerator.mul(power_of_ten(places)).div_rounded(@denominator, :half_up)
    else panic("a denominator isn't zero")
}
