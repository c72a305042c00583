// The fractions of mathematics, in which claims say what a formula is worth. They share no code
// with the Rationals that the package computes with.

import ./divisors { gcd, gcd_divides, is_lowest, quotients_are_lowest, size_of }
import ../proofs/laws

// It's in lowest terms, so `==` compares values.
pub spec type Number { pub readonly top: Int, pub readonly bottom: Int }
  claim @bottom > 0, is_lowest(@top, @bottom)

pub spec fn Number.is_ratio(self, top: Int, bottom: Int) -> Bool {
  bottom > 0 and @top * bottom == top * @bottom
}

pub spec fn ratio(top: Int, bottom: Int) -> Number {
  opaque

  require bottom > 0
  claim result.is_ratio(top, bottom)

  common = gcd(size_of(top), bottom)
  proof gcd_divides(top, bottom)
  proof quotients_are_lowest(top, bottom, top / common, bottom / common)
  Number { top: top / common, bottom: bottom / common }
}

pub spec fn zero() -> Number { Number { top: 0, bottom: 1 } }

pub spec fn one() -> Number { Number { top: 1, bottom: 1 } }

pub spec fn whole(number: Int) -> Number { ratio(number, 1) }

pub spec fn Number.is_negative(self) -> Bool { @top < 0 }

pub spec fn Number.plus(self, other: Number) -> Number {
  opaque

  claim if other == zero() { result == self } by { laws.same_ratio(result, self, @top, @bottom) }
  claim if self == zero() { result == other } by {
    laws.same_ratio(result, other, other.top, other.bottom)
  }

  ratio(@top * other.bottom + other.top * @bottom, @bottom * other.bottom)
}

pub spec fn Number.times(self, other: Number) -> Number {
  opaque

  claim if other == one() { result == self } by { laws.same_ratio(result, self, @top, @bottom) }
  claim if self == one() { result == other } by {
    laws.same_ratio(result, other, other.top, other.bottom)
  }

  claim if self == zero() or other == zero() { result == zero() } by {
    laws.same_ratio(result, zero(), 0, @bottom * other.bottom)
  }

  ratio(@top * other.top, @bottom * other.bottom)
}

pub spec fn Number.negated(self) -> Number {
  opaque

  claim if self == zero() { result == self } by { laws.same_ratio(result, self, 0, 1) }

  ratio(-@top, @bottom)
}

pub spec fn Number.minus(self, other: Number) -> Number { @plus(other.negated()) }

// Zero has no inverse, and is left as it is.
pub spec fn Number.inverse(self) -> Number {
  opaque
  if @top == 0 { return self }
  ratio(if @top < 0 { -@bottom } else { @bottom }, size_of(@top))
}

pub spec fn Number.power(self, exponent: Int) -> Number {
  decreases exponent
  claim if exponent == 1 { result == self }

  if exponent <= 0 { one() } else { @times(@power(exponent - 1)) }
}

pub spec fn sum_over<T: Exact>(items: [T], f: fn(T) -> Number) -> Number {
  decreases items.size

  claim if items.size == 1 { result == f(items[0]) }

  if items.size == 0 { zero() } else { f(items[0]).plus(sum_over(items[1..], f)) }
}

pub spec fn product_over<T: Exact>(items: [T], f: fn(T) -> Number) -> Number {
  decreases items.size

  claim if items.size == 1 { result == f(items[0]) }

  if items.size == 0 { one() } else { f(items[0]).times(product_over(items[1..], f)) }
}
