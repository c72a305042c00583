// Exact fractions of any size.

import big { Integer, Nat }
import ./spec/divisors {
  gcd, is_lowest, lowest_is_unique, quotients_are_lowest, reciprocal_is_lowest,
}

// A fraction in lowest terms, so two that have the same value are equal.
pub type Rational { pub readonly numerator: Integer, pub readonly denominator: Integer }
  claim @denominator.value() > 0
  claim if library_gcd_is_right() { is_lowest(@numerator.value(), @denominator.value()) }

// The library's gcd is tested but not proved, so lowest terms are proved on this condition. It's
// kept because Euclid's algorithm, which could be proved, is ten times slower on long numbers.
spec fn library_gcd_is_right() -> Bool {
  opaque
  every a: Nat {
    every b: Nat {
      if a.gcd(b) returns common { common.value() == gcd(a.value(), b.value()) }
    }
  }
}

// Comparing formulas, and so finding conflicts, relies on this.
pub proof fn equal_values_are_equal(a: Rational, b: Rational) {
  claim if library_gcd_is_right() {
    (a == b) == a.is_ratio(b.numerator.value(), b.denominator.value())
  }

  a.numerator.equals_by_value(b.numerator)
  a.denominator.equals_by_value(b.denominator)
  if library_gcd_is_right() and a.is_ratio(b.numerator.value(), b.denominator.value()) {
    lowest_is_unique(
      a.numerator.value(),
      a.denominator.value(),
      b.numerator.value(),
      b.denominator.value(),
    )
  }
}

Rational is Equal

Rational is Shown {
  fn text(self) -> Text {
    if @is_whole() { "{@numerator}" } else { "{@numerator}/{@denominator}" }
  }
}

// Whether this number is exactly top / bottom.
pub spec fn Rational.is_ratio(self, top: Int, bottom: Int) -> Bool {
  @numerator.value() * bottom == top * @denominator.value()
}

pub fn Rational.from_integer(take number: Integer) -> Rational {
  claim result.is_ratio((old number).value(), 1)

  Rational { numerator: number, denominator: Integer.from_int(1) }
}

pub fn Rational.from_int(number: Int) -> Rational {
  claim result.is_ratio(number, 1)

  Rational.from_integer(Integer.from_int(number))
}

pub fn Rational.is_zero(self) -> Bool { @numerator.is_zero() }

pub fn Rational.is_negative(self) -> Bool { @numerator.negative }

pub fn Rational.is_whole(self) -> Bool { @denominator.to_int() == 1 }

// Returns the nearest float, or none if the number is too large for one.
pub fn Rational.to_float(self) -> F64? { @numerator.divide_to_float(@denominator) }

pub fn Rational.neg(self) -> Rational {
  claim result.is_ratio(-@numerator.value(), @denominator.value())

  Rational { numerator: @numerator.neg(), denominator: @denominator }
}

pub fn Rational.add(self, other: Rational) -> Rational {
  claim result.is_ratio(
    @numerator.value() * other.denominator.value() + other.numerator.value() * @denominator.value(),
    @denominator.value() * other.denominator.value(),
  )

  top = @numerator.mul(other.denominator).add(other.numerator.mul(@denominator))
  reduced(top, @denominator.mul(other.denominator))
}

pub fn Rational.mul(self, other: Rational) -> Rational {
  claim result.is_ratio(
    @numerator.value() * other.numerator.value(),
    @denominator.value() * other.denominator.value(),
  )

  reduced(@numerator.mul(other.numerator), @denominator.mul(other.denominator))
}

// Returns 1 divided by this number, or none for zero.
pub fn Rational.reciprocal(self) -> Rational? {
  claim (result is none) == (@numerator.value() == 0)
  claim if result is some(inverse) { inverse.is_ratio(@denominator.value(), @numerator.value()) }

  if @is_zero() { return none }
  proof if library_gcd_is_right() {
    reciprocal_is_lowest(@numerator.value(), @denominator.value())
  }

  if @is_negative() {
    return Rational { numerator: @denominator.neg(), denominator: @numerator.neg() }
  }

  Rational { numerator: @denominator, denominator: @numerator }
}

fn reduced(take top: Integer, take bottom: Integer) -> Rational {
  proved require bottom.value() > 0
  claim result.is_ratio((old top).value(), (old bottom).value())

  if bottom.to_int() == 1 { return Rational { numerator: top, denominator: bottom } }
  common = top.magnitude.gcd(bottom.magnitude).to_integer()
  numerator = exact_quotient(top, common)
  denominator = exact_quotient(bottom, common)
  proof if library_gcd_is_right() {
    unfold library_gcd_is_right()
    quotients_are_lowest(top.value(), bottom.value(), numerator.value(), denominator.value())
  }

  Rational { numerator, denominator }
}

// The library's gcd isn't proved, so this checks that it really is a divisor.
fn exact_quotient(number: Integer, divisor: Integer) -> Integer {
  claim result.value() * divisor.value() == number.value()

  division = number.div_rem_truncated(divisor) else panic("a denominator's divisor isn't zero")
  if not division.remainder.is_zero() { panic("a common divisor leaves no remainder") }
  division.quotient
}
