// Exact fractions of any size.

import big { Integer, Nat }
import ./proofs/laws
import ./spec/divisors { gcd, is_lowest, lowest_is_unique, quotients_are_lowest }
import ./spec/number { Number, ratio, zero }

// A fraction in lowest terms, so two that have the same value are equal.
pub type Rational { pub readonly numerator: Integer, pub readonly denominator: Integer }
  claim @denominator.value() > 0
  claim if library_gcd_is_right() { is_lowest(@numerator.value(), @denominator.value()) }

// The library's gcd is tested but not proved, so lowest terms are proved on this condition. It's
// kept because Euclid's algorithm, which could be proved, is ten times slower on long numbers.
spec fn library_gcd_is_right() -> Bool {
  opaque
  every a: Nat {
    every b: Nat {
      if a.gcd(b) returns common { common.value() == gcd(a.value(), b.value()) }
    }
  }
}

// Comparing formulas, and so finding conflicts, relies on this.
pub proof fn equal_values_are_equal(a: Rational, b: Rational) {
  claim if library_gcd_is_right() {
    (a == b) == a.is_ratio(b.numerator.value(), b.denominator.value())
  }

  a.numerator.equals_by_value(b.numerator)
  a.denominator.equals_by_value(b.denominator)
  if library_gcd_is_right() and a.is_ratio(b.numerator.value(), b.denominator.value()) {
    lowest_is_unique(
      a.numerator.value(),
      a.denominator.value(),
      b.numerator.value(),
      b.denominator.value(),
    )
  }
}

Rational is Equal

Rational is Shown {
  fn text(self) -> Text {
    if @is_whole() { "{@numerator}" } else { "{@numerator}/{@denominator}" }
  }
}

// Whether this number is exactly top / bottom.
pub spec fn Rational.is_ratio(self, top: Int, bottom: Int) -> Bool {
  @numerator.value() * bottom == top * @denominator.value()
}

internal spec fn Rational.value(self) -> Number {
  opaque

  claim result.is_ratio(@numerator.value(), @denominator.value())
  claim (result == zero()) == (@numerator.value() == 0)

  ratio(@numerator.value(), @denominator.value())
}

pub fn Rational.from_integer(take number: Integer) -> Rational {
  claim result.is_ratio((old number).value(), 1)

  Rational { numerator: number, denominator: Integer.from_int(1) }
}

pub fn Rational.from_int(number: Int) -> Rational {
  claim result.is_ratio(number, 1)
  claim result.value().top == number and result.value().bottom == 1 by {
    lowest_is_unique(result.value().top, result.value().bottom, number, 1)
  }

  Rational.from_integer(Integer.from_int(number))
}

pub fn Rational.is_zero(self) -> Bool { @numerator.is_zero() }

pub fn Rational.is_negative(self) -> Bool {
  claim result == @value().is_negative() by {
    laws.sign_of_ratio(@value(), @numerator.value(), @denominator.value())
  }

  @numerator.sign() < 0
}

pub fn Rational.is_whole(self) -> Bool { @denominator.to_int() == 1 }

// Returns the nearest float, or none if the number is too large for one.
pub fn Rational.to_float(self) -> F64? { @numerator.divide_to_float(@denominator) }

pub fn Rational.neg(self) -> Rational {
  claim result.is_ratio(-@numerator.value(), @denominator.value())
  claim result.value() == @value().negated() by {
    has_value(result, @value().negated(), -@numerator.value(), @denominator.value())
  }

  Rational { numerator: @numerator.neg(), denominator: @denominator }
}

pub fn Rational.add(self, other: Rational) -> Rational {
  spec a = @numerator.value()
  spec b = @denominator.value()
  spec c = other.numerator.value()
  spec d = other.denominator.value()

  claim result.is_ratio(a * d + c * b, b * d)
  claim result.value() == @value().plus(other.value()) by {
    laws.sum_of_ratios(@value(), a, b, other.value(), c, d)
    has_value(result, @value().plus(other.value()), a * d + c * b, b * d)
  }

  top = @numerator.mul(other.denominator).add(other.numerator.mul(@denominator))
  reduced(top, @denominator.mul(other.denominator))
}

pub fn Rational.mul(self, other: Rational) -> Rational {
  spec a = @numerator.value()
  spec b = @denominator.value()
  spec c = other.numerator.value()
  spec d = other.denominator.value()

  claim result.is_ratio(a * c, b * d)
  claim result.value() == @value().times(other.value()) by {
    laws.product_of_ratios(@value(), a, b, other.value(), c, d)
    has_value(result, @value().times(other.value()), a * c, b * d)
  }

  reduced(@numerator.mul(other.numerator), @denominator.mul(other.denominator))
}

// Returns 1 divided by this number, or none for zero.
pub fn Rational.reciprocal(self) -> Rational? {
  claim (result is none) == (@numerator.value() == 0)
  claim if result is some(inverse) { inverse.is_ratio(@denominator.value(), @numerator.value()) }
  claim if result is some(inverse) { inverse.value() == @value().inverse() } by {
    if result is some(inverse) { has_inverse_value(self, inverse) }
  }

  if @is_zero() { return none }

  if @is_negative() {
    return Rational { numerator: @denominator.neg(), denominator: @numerator.neg() }
  }

  Rational { numerator: @denominator, denominator: @numerator }
}

// Returns none unless this is the square of a fraction.
internal fn Rational.square_root(self) -> Rational? {
  claim if result is some(root) {
    root.value().times(root.value()) == @value() and not root.value().is_negative()
  }

  top = Rational.from_integer(@numerator.magnitude.sqrt().to_integer())
  bottom = Rational.from_integer(@denominator.magnitude.sqrt().to_integer())
  root = top.mul(try bottom.reciprocal())
  if root.mul(root) == self { root } else { none }
}

fn reduced(take top: Integer, take bottom: Integer) -> Rational {
  proved require bottom.value() > 0
  claim result.is_ratio((old top).value(), (old bottom).value())

  if bottom.to_int() == 1 { return Rational { numerator: top, denominator: bottom } }
  common = top.magnitude.gcd(bottom.magnitude).to_integer()
  numerator = exact_quotient(top, common)
  denominator = exact_quotient(bottom, common)
  proof if library_gcd_is_right() {
    unfold library_gcd_is_right()
    quotients_are_lowest(top.value(), bottom.value(), numerator.value(), denominator.value())
  }

  Rational { numerator, denominator }
}

// The library's gcd isn't proved, so this checks that it really is a divisor.
fn exact_quotient(number: Integer, divisor: Integer) -> Integer {
  claim result.value() * divisor.value() == number.value()

  division = number.div_rem_truncated(divisor) else panic("a denominator's divisor isn't zero")
  if not division.remainder.is_zero() { panic("a common divisor leaves no remainder") }
  division.quotient
}

proof fn has_value(number: Rational, value: Number, top: Int, bottom: Int) {
  require number.is_ratio(top, bottom), value.is_ratio(top, bottom)
  claim number.value() == value

  laws.same_ratio(number.value(), value, top, bottom)
}

proof fn has_inverse_value(number: Rational, inverse: Rational) {
  spec a = number.numerator.value()
  spec b = number.denominator.value()

  require a != 0, inverse.is_ratio(b, a)

  claim inverse.value() == number.value().inverse()

  x = number.value()
  if a < 0 {
    has_value(inverse, x.inverse(), -b, -a)
  } else {
    has_value(inverse, x.inverse(), b, a)
  }
}
