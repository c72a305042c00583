// What a formula in factors is worth.

part of factored

pub spec fn Factored.at(self, point: Point) -> Number {
  decreases (size(self), 0)

  match self {
    :whole(polynomial) => polynomial.at(point)
    :sum(terms) => sum_at(terms, point)
    :product(factors) => product_at(factors, point)
  }
}

pub spec fn sum_at(terms: [Factored], point: Point) -> Number {
  decreases (terms.sum(term => size(term)), 1)

  last = terms.last() else return zero()
  sum_at(terms[..terms.size - 1], point).plus(last.at(point))
}

pub spec fn product_at(factors: [Factored], point: Point) -> Number {
  decreases (factors.sum(factor => size(factor)), 1)

  last = factors.last() else return one()
  product_at(factors[..factors.size - 1], point).times(last.at(point))
}

// This only serves to show that a recursion ends.
pub spec fn size(formula: Factored) -> Int {
  claim result >= 1

  match formula {
    :whole(_) => 1
    :sum(parts) | :product(parts) => 1 + parts.sum(part => size(part))
  }
}

pub spec fn Factored.average(self, world: World) -> Number {
  world.average(draw => @at(Point { world, draw }))
}

pub spec fn Factored.covariance(self, other: Factored, world: World) -> Number {
  world.covariance(draw => @at(Point { world, draw }), draw => other.at(Point { world, draw }))
}

proof fn zero_factor(factors: [Factored], point: Point) {
  decreases factors.size
  claim if any factor in factors { factor.at(point) == zero() } {
    product_at(factors, point) == zero()
  }

  if factors.size > 0 { zero_factor(factors[..factors.size - 1], point) }
}
