// Exact fractions of any size.

import big { Integer, Nat }
import ./proofs/laws
import ./spec/divisors {
  bottoms_multiply, divisors_are_lowest, gcd, is_lowest, lowest_is_unique, product_is_lowest,
  quotients_are_lowest, sum_is_lowest,
}
import ./spec/number { Number, ratio, zero }

// A fraction in lowest terms, so two that have the same value are equal.
pub type Rational { pub readonly numerator: Integer, pub readonly denominator: Integer }
  claim @denominator.value() > 0
  claim if library_gcd_is_right() { is_lowest(@numerator.value(), @denominator.value()) }

// The library's gcd is tested but not proved, so lowest terms are proved on this condition. It's
// kept because Euclid's algorithm, which could be proved, is ten times slower on long numbers.
spec fn library_gcd_is_right() -> Bool {
  opaque
  every a: Nat {
    every b: Nat {
      if a.gcd(b) returns common { common.value() == gcd(a.value(), b.value()) }
    }
  }
}

// Comparing formulas, and so finding conflicts, relies on this.
pub proof fn equal_values_are_equal(a: Rational, b: Rational) {
  claim if library_gcd_is_right() {
    (a == b) == a.is_ratio(b.numerator.value(), b.denominator.value())
  }

  a.numerator.equals_by_value(b.numerator)
  a.denominator.equals_by_value(b.denominator)
  if library_gcd_is_right() and a.is_ratio(b.numerator.value(), b.denominator.value()) {
    lowest_is_unique(
      a.numerator.value(),
      a.denominator.value(),
      b.numerator.value(),
      b.denominator.value(),
    )
  }
}

Rational is Equal

Rational is Shown {
  fn text(self) -> Text {
    if @is_whole() { "{@numerator}" } else { "{@numerator}/{@denominator}" }
  }
}

// Whether this number is exactly top / bottom.
pub spec fn Rational.is_ratio(self, top: Int, bottom: Int) -> Bool {
  @numerator.value() * bottom == top * @denominator.value()
}

internal spec fn Rational.value(self) -> Number {
  opaque

  claim result.is_ratio(@numerator.value(), @denominator.value())
  claim (result == zero()) == (@numerator.value() == 0)

  ratio(@numerator.value(), @denominator.value())
}

pub fn Rational.from_integer(take number: Integer) -> Rational {
  claim result.is_ratio((old number).value(), 1)

  Rational { numerator: number, denominator: Integer.from_int(1) }
}

pub fn Rational.from_int(number: Int) -> Rational {
  claim result.is_ratio(number, 1)
  claim result.value().top == number and result.value().bottom == 1 by {
    lowest_is_unique(result.value().top, result.value().bottom, number, 1)
  }

  Rational.from_integer(Integer.from_int(number))
}

pub fn Rational.is_zero(self) -> Bool { @numerator.is_zero() }

pub fn Rational.is_negative(self) -> Bool {
  claim result == @value().is_negative() by {
    laws.sign_of_ratio(@value(), @numerator.value(), @denominator.value())
  }

  @numerator.sign() < 0
}

pub fn Rational.is_whole(self) -> Bool { @denominator.to_int() == 1 }

// Returns the nearest float, or none if the number is too large for one.
pub fn Rational.to_float(self) -> F64? { @numerator.divide_to_float(@denominator) }

pub fn Rational.neg(self) -> Rational {
  claim result.is_ratio(-@numerator.value(), @denominator.value())
  claim result.value() == @value().negated() by {
    has_value(result, @value().negated(), -@numerator.value(), @denominator.value())
  }

  Rational { numerator: @numerator.neg(), denominator: @denominator }
}

pub fn Rational.add(self, other: Rational) -> Rational {
  spec a = @numerator.value()
  spec b = @denominator.value()
  spec c = other.numerator.value()
  spec d = other.denominator.value()

  claim result.is_ratio(a * d + c * b, b * d)
  claim result.value() == @value().plus(other.value()) by {
    laws.sum_of_ratios(@value(), a, b, other.value(), c, d)
    has_value(result, @value().plus(other.value()), a * d + c * b, b * d)
  }

  if @is_long() or other.is_long() { return long_sum(self, other) }
  top = @numerator.mul(other.denominator).add(other.numerator.mul(@denominator))
  reduced(top, @denominator.mul(other.denominator))
}

pub fn Rational.mul(self, other: Rational) -> Rational {
  spec a = @numerator.value()
  spec b = @denominator.value()
  spec c = other.numerator.value()
  spec d = other.denominator.value()

  claim result.is_ratio(a * c, b * d)
  claim result.value() == @value().times(other.value()) by {
    laws.product_of_ratios(@value(), a, b, other.value(), c, d)
    has_value(result, @value().times(other.value()), a * c, b * d)
  }

  if @is_long() or other.is_long() { return long_product(self, other) }
  reduced(@numerator.mul(other.numerator), @denominator.mul(other.denominator))
}

// The time for a gcd goes by its two numbers' lengths multiplied, so reducing a long answer is
// slow. The next two cancel first instead. If one fraction is short, each of their gcds then has a
// short number (Knuth, The Art of Computer Programming, section 4.5.1).
fn Rational.is_long(self) -> Bool { @denominator.to_int() is none }

// Over the least common denominator, only the part that both denominators have can cancel.
fn long_sum(x: Rational, y: Rational) -> Rational {
  spec a = x.numerator.value()
  spec b = x.denominator.value()
  spec c = y.numerator.value()
  spec d = y.denominator.value()

  claim result.is_ratio(a * d + c * b, b * d)

  (shared, x_rest, y_rest) = cancelled(x.denominator, y.denominator)
  (common, top, shared_rest) =
    cancelled(x.numerator.mul(y_rest).add(y.numerator.mul(x_rest)), shared)
  proof if library_gcd_is_right() {
    (p, q) = (x_rest.value(), y_rest.value())
    sum_is_lowest(a, p, c, q, shared.value())
    divisors_are_lowest(top.value(), common.value(), p * q, 1)
    bottoms_multiply(top.value(), p * q, shared_rest.value())
  }

  Rational { numerator: top, denominator: x_rest.mul(y_rest).mul(shared_rest) }
}

// Each numerator can only cancel with the other's denominator.
fn long_product(x: Rational, y: Rational) -> Rational {
  spec a = x.numerator.value()
  spec b = x.denominator.value()
  spec c = y.numerator.value()
  spec d = y.denominator.value()

  claim result.is_ratio(a * c, b * d)

  (first, x_top, y_bottom) = cancelled(x.numerator, y.denominator)
  (second, y_top, x_bottom) = cancelled(y.numerator, x.denominator)
  proof if library_gcd_is_right() {
    divisors_are_lowest(x_top.value(), first.value(), x_bottom.value(), second.value())
    divisors_are_lowest(y_top.value(), second.value(), y_bottom.value(), first.value())
    product_is_lowest(x_top.value(), x_bottom.value(), y_top.value(), y_bottom.value())
  }

  Rational { numerator: x_top.mul(y_top), denominator: x_bottom.mul(y_bottom) }
}

// Returns 1 divided by this number, or none for zero.
pub fn Rational.reciprocal(self) -> Rational? {
  claim (result is none) == (@numerator.value() == 0)
  claim if result is some(inverse) { inverse.is_ratio(@denominator.value(), @numerator.value()) }
  claim if result is some(inverse) { inverse.value() == @value().inverse() } by {
    if result is some(inverse) { has_inverse_value(self, inverse) }
  }

  if @is_zero() { return none }

  if @is_negative() {
    return Rational { numerator: @denominator.neg(), denominator: @numerator.neg() }
  }

  Rational { numerator: @denominator, denominator: @numerator }
}

// Returns none unless this is the square of a fraction.
internal fn Rational.square_root(self) -> Rational? {
  claim if result is some(root) {
    root.value().times(root.value()) == @value() and not root.value().is_negative()
  }

  top = Rational.from_integer(@numerator.magnitude.sqrt().to_integer())
  bottom = Rational.from_integer(@denominator.magnitude.sqrt().to_integer())
  root = top.mul(try bottom.reciprocal())

  // Neither part's root is negative.
  prove not root.is_negative()
  if root.mul(root) == self { root } else { none }
}

fn reduced(take top: Integer, take bottom: Integer) -> Rational {
  proved require bottom.value() > 0
  claim result.is_ratio((old top).value(), (old bottom).value())

  if bottom.to_int() == 1 { return Rational { numerator: top, denominator: bottom } }
  (_, numerator, denominator) = cancelled(top, bottom)
  Rational { numerator, denominator }
}

// Returns the greatest common divisor, and then each number divided by it.
fn cancelled(top: Integer, bottom: Integer) -> (Integer, Integer, Integer) {
  proved require bottom.value() > 0
  claim result.0.value() > 0, result.2.value() > 0
  claim result.1.value() * result.0.value() == top.value()
  claim result.2.value() * result.0.value() == bottom.value()
  claim if library_gcd_is_right() { is_lowest(result.1.value(), result.2.value()) }

  common = top.magnitude.gcd(bottom.magnitude).to_integer()
  (new_top, new_bottom) = (exact_quotient(top, common), exact_quotient(bottom, common))
  proof if library_gcd_is_right() {
    unfold library_gcd_is_right()
    quotients_are_lowest(top.value(), bottom.value(), new_top.value(), new_bottom.value())
  }

  (common, new_top, new_bottom)
}

// The library's gcd isn't proved, so this checks that it really is a divisor.
fn exact_quotient(number: Integer, divisor: Integer) -> Integer {
  claim result.value() * divisor.value() == number.value()

  if divisor.to_int() == 1 { return number }
  division = number.div_rem_truncated(divisor) else panic("a denominator's divisor isn't zero")
  if not division.remainder.is_zero() { panic("a common divisor leaves no remainder") }
  division.quotient
}

proof fn has_value(number: Rational, value: Number, top: Int, bottom: Int) {
  require number.is_ratio(top, bottom), value.is_ratio(top, bottom)
  claim number.value() == value

  laws.same_ratio(number.value(), value, top, bottom)
}

proof fn has_inverse_value(number: Rational, inverse: Rational) {
  spec a = number.numerator.value()
  spec b = number.denominator.value()

  require a != 0, inverse.is_ratio(b, a)

  claim inverse.value() == number.value().inverse()

  x = number.value()
  if a < 0 {
    has_value(inverse, x.inverse(), -b, -a)
  } else {
    has_value(inverse, x.inverse(), b, a)
  }
}
