// Decimal numbers with 100 places.
//
// Floats aren't enough here. Whether a tank runs dry at all can hang on an exact tie between two
// decimals, and when the level only just creeps to the floor, the last bit of a float can be worth
// more than a second.
import big { Integer }

const places = 100
const scale = Integer.from_int(10).pow(places)

// Sums and differences are exact. Products and quotients are rounded toward zero, but for `mul_up`.
pub type Real { units: Integer }

// The number in units of its last place, for claims.
pub spec fn Real.value(self) -> Int { @units.value() }

pub proof fn Real.equals_by_value(self, other: Real) {
  claim (self == other) == (@value() == other.value())

  @units.equals_by_value(other.units)
}

pub const zero = Real { units: Integer.from_int(0) }
pub const one = Real { units: scale }

pub fn whole(number: Int) -> Real { Real { units: scale.mul_int(number) } }

// Reads digits with an optional decimal point, as in "12", "0.5" or ".5".
pub fn parse(text: Str) -> Real? {
  (before, after) = text.cut('.')
  fraction = after else ""
  if fraction.size > places { return none }
  digits = try big.Nat.parse_decimal("{before}{fraction}")
  Real { units: digits.to_integer().mul(Integer.from_int(10).pow(places - fraction.size)) }
}

// For numbers that are written in the code.
pub fn literal(text: Str) -> Real { parse(text) else panic("a literal is a decimal number") }

pub fn Real.sign(self) -> Int { @units.sign() }
pub fn Real.is_zero(self) -> Bool { @units.is_zero() }
pub fn Real.is_below(self, other: Real) -> Bool { @units.compare(other.units) < 0 }
pub fn Real.abs(self) -> Real { Real { units: @units.abs() } }
pub fn Real.add(self, other: Real) -> Real { Real { units: @units.add(other.units) } }
pub fn Real.sub(self, other: Real) -> Real { Real { units: @units.sub(other.units) } }
pub fn Real.div(self, divisor: Real) -> Real { @mul_div(one, divisor) }

pub fn Real.mul(self, other: Real) -> Real {
  claim result.value() == @value() * other.value() / one.value()

  @mul_div(other, one)
}

// Rounds up, so that the product of two positive numbers is never zero.
pub fn Real.mul_up(self, other: Real) -> Real {
  claim result.value() == (@value() * other.value()).ceil_div(one.value())

  units = quotient(@units.mul(other.units), scale, :ceiling)
  proof is_ceiling(units.value(), @value() * other.value(), one.value())
  Real { units }
}

proof fn is_ceiling(rounded: Int, dividend: Int, divisor: Int) {
  require divisor > 0, 0 <= rounded * divisor - dividend < divisor
  claim rounded == dividend.ceil_div(divisor)
}

pub fn Real.div_int(self, divisor: Int) -> Real {
  claim result.value() == @value() / divisor

  Real { units: quotient(@units, Integer.from_int(divisor), :down) }
}

// Rounds only once, so the answer is exact whenever 100 places can hold it.
pub fn Real.mul_div(self, factor: Real, divisor: Real) -> Real {
  claim result.value() == @value() * factor.value() / divisor.value()
  claim if factor.value() == divisor.value() { result.value() == @value() }

  Real { units: quotient(@units.mul(factor.units), divisor.units, :down) }
}

fn quotient(dividend: Integer, divisor: Integer, rounding: Round) -> Integer {
  claim (result.value() * divisor.value() - dividend.value()).abs() < divisor.value().abs()
  claim if rounding == :down { result.value() == dividend.value() / divisor.value() }
  claim if rounding == :ceiling and divisor.value() > 0 {
    result.value() * divisor.value() >= dividend.value()
  }

  dividend.div_rounded(divisor, rounding) else panic("a divisor isn't zero")
}

pub fn Real.at_least(self, low: Real) -> Real {
  if @is_below(low) { low } else { self }
}

pub fn Real.at_most(self, high: Real) -> Real {
  if high.is_below(self) { high } else { self }
}

// Returns the nearest whole number.
pub fn Real.round(self) -> Int {
  claim 2 * (result * one.value() - @value()).abs() <= one.value()

  quotient(@units, scale, :half_up).to_int() else panic("only times and counts are rounded")
}

// Returns none if the number has a fraction.
pub fn Real.to_whole(self) -> Int? {
  claim match result {
    some(number) => number * one.value() == @value()
    none => @value() % one.value() != 0
  }

  nearest = @round()
  if @sub(whole(nearest)).is_zero() { nearest } else { none }
}

// Rounds to the given number of decimal places, as in "-1234.50".
pub fn Real.to_fixed(self, shown: Size) -> Text {
  require 1 <= shown <= places

  rounded = quotient(@units, Integer.from_int(10).pow(places - shown), :half_up)
  digits = rounded.abs().decimal().pad_start(shown + 1, '0')
  point = digits.size - shown
  "{if rounded.negative { "-" } else { "" }}{digits[..point]}.{digits[point..]}"
}

// Shows every digit that matters, as in "2.5" or "300".
pub Real is Shown {
  fn text(self) -> Text { @to_fixed(places).without_trailing_zeros() }
}

pub const pi = literal(
  "3.14159265358979323846264338327950288419716939937510"
    + "58209749445923078164062862089986280348253421170679"
)

const two = whole(2)
const ln_two = ln_near_one(two)
const small_exponent = one.div_int(256)
const vanishing_exponent = whole(3 * places)  // e^3 is more than 10.

// Returns e to the power of minus this number, right to about 94 places.
pub fn Real.exp_minus(self) -> Real {
  require @sign() >= 0

  if vanishing_exponent.is_below(self) { return zero }

  // The series is short for a small exponent, and each squaring then doubles the exponent.
  var exponent = self, halvings = 0
  while small_exponent.is_below(exponent) {
    exponent = exponent.div_int(2)
    halvings += 1
  }

  var sum = zero, term = one, index = 0
  while not term.is_zero() {
    sum = sum.add(term)
    index += 1
    term = term.mul(exponent).div_int(-index)
  }

  for _ in 0..halvings { sum = sum.mul(sum) }
  sum
}

// Returns the natural logarithm of a number that's at least 1, right to about 94 places.
pub fn Real.ln(self) -> Real {
  require not @is_below(one)

  var rest = self, halvings = 0
  while two.is_below(rest) {
    rest = rest.div_int(2)
    halvings += 1
  }

  ln_near_one(rest).add(ln_two.mul(whole(halvings)))
}

// ln x = 2 (z + z^3 / 3 + z^5 / 5 + ...), where z = (x - 1) / (x + 1).
fn ln_near_one(x: Real) -> Real {
  z = x.sub(one).div(x.add(one))
  z_squared = z.mul(z)
  var sum = zero, power = copy z, exponent = 1
  while not power.is_zero() {
    sum = sum.add(power.div_int(exponent))
    power = power.mul(z_squared)
    exponent += 2
  }

  sum.add(sum)
}
