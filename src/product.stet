// Products of powers, such as X^2*Y.

import ./problem { Problem }
import ./spec/number { Number, product_over }

pub type Exponent = Int where it >= 1

pub data Factor<Base: Owned> { base: Base, exponent: Exponent }

Factor is Ordered

// The factors are sorted and no base comes twice, so X*Y*X and X^2*Y are the same value. That's
// what makes two uses of a random symbol the same draw.
pub type Product<Base: Owned + Ordered + Copy> { pub readonly factors: List<Factor<Base>> }
  claim every j in 0..@factors.size {
    every i in 0..j { @factors[i].base < @factors[j].base }
  }

Product is Ordered

Product<Base: Owned + Ordered + Copy + Shown> is Shown {
  fn text(self) -> Text {
    if @is_one() { return "1" }
    @factors.map(factor => power_text("{factor.base}", factor.exponent)).join("*")
  }
}

pub fn power_text(base: Str, exponent: Exponent) -> Text {
  if exponent == 1 { base } else { "{base}^{exponent}" }
}

// The power to which some factors raise a base, which is 0 if they don't have it.
pub spec fn exponent_in<Base: Owned + Equal>(factors: [Factor<Base>], base: Base) -> Int {
  factors.sum(factor => if factor.base == base { factor.exponent } else { 0 })
}

// What some factors multiply to, given each base's value.
pub spec fn value_of<Base: Owned>(factors: [Factor<Base>], value: fn(Base) -> Number) -> Number {
  product_over(factors, factor => value(factor.base).power(factor.exponent))
}

pub fn Product.one() -> Product<Base> { Product { factors: [] } }

pub fn Product.of(take base: Base, exponent: Exponent = 1) -> Product<Base> {
  Product { factors: [Factor { base, exponent }] }
}

pub fn Product.is_one(self) -> Bool { @factors.is_empty() }

pub fn Product.degree(self) -> i128 {
  claim result >= @factors.size
  claim if result == 1 { @factors.size == 1 and self == Product.of(@factors[0].base) }

  @factors.sum(factor => i128(factor.exponent))
}

pub fn Product.mul(self, other: Product<Base>) -> Product<Base> {
  claim if succeeds {
    every base: Base {
      exponent_in(result.factors, base)
        == exponent_in(@factors, base) + exponent_in(other.factors, base)
    }
  }

  var factors = copy @factors
  for factor in other.factors {
    at = factors.partition_point(each => each.base < factor.base)
    if at < factors.size and factors[at].base == factor.base {
      exponent =
        factors[at].exponent.checked_add(factor.exponent) else fail Problem.exponent_too_large
      factors[at].exponent = exponent
    } else {
      factors.insert(at, factor)
    }
  }

  Product { factors }
}

// Returns the greatest product that divides both.
pub fn Product.shared_with(self, other: Product<Base>) -> Product<Base> {
  var factors = List<Factor<Base>>()
  for factor in @factors {
    at = place_of(factor.base, other.factors) else continue
    factors.push(Factor { ..factor, exponent: min(factor.exponent, other.factors[at].exponent) })
  }

  Product { factors }
}

// The other product has to divide this one.
pub fn Product.divided_by(self, other: Product<Base>) -> Product<Base> {
  claim every base: Base {
    exponent_in(result.factors, base) + exponent_in(other.factors, base)
      == exponent_in(@factors, base)
  }

  var factors = copy @factors
  for factor in other.factors {
    at = place_of(factor.base, factors) else panic("a divisor has no other base")
    if factors[at].exponent == factor.exponent {
      _ = factors.remove(at)
    } else {
      factors[at].exponent -= factor.exponent
    }
  }

  Product { factors }
}

fn place_of<Base: Owned + Ordered>(base: Base, factors: [Factor<Base>]) -> Int? {
  at = factors.partition_point(each => each.base < base)
  if at < factors.size and factors[at].base == base { at } else { none }
}

// Divides by the base of one factor.
pub fn Product.lowered(self, at: Int) -> Product<Base> {
  require 0 <= at < @factors.size
  claim every base: Base {
    exponent_in(result.factors, base)
      == exponent_in(@factors, base) - Int(base == @factors[at].base)
  }

  claim every factor in result.factors {
    any earlier in @factors { earlier.base == factor.base }
  }

  var factors = copy @factors
  if factors[at].exponent == 1 { _ = factors.remove(at) } else { factors[at].exponent -= 1 }
  Product { factors }
}

// Returns none if an exponent is odd.
pub fn Product.square_root(self) -> Product<Base>? {
  var root = copy @factors
  for edit factor in root {
    if factor.exponent % 2 == 1 { return none }
    factor.exponent /= 2
  }

  Product { factors: root }
}

// Returns the factors whose bases pass a test, and then the others.
pub fn Product.partition(self, passes: pure fn(Base) -> Bool) -> (Product<Base>, Product<Base>) {
  passed = @factors.filter(factor => passes(factor.base))
  others = @factors.filter(factor => not passes(factor.base))
  (Product { factors: passed }, Product { factors: others })
}
