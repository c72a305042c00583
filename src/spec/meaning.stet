// What a formula means. The public calls are proved against this.

import ./number { Number, one, zero }
import ./world { Outcome, Point, World }
import ../symbols { Symbols }
import ../syntax { Expression }

pub spec fn value(expression: Expression, symbols: Symbols, point: Point) -> Number {
  decreases (size(expression), 0)

  world = point.world
  match expression {
    :number(number) => number.value()
    :symbol(name) => if symbols.is_random(name) {
      point.draw.of(name)
    } else {
      world.constants.of(name)
    }
    :sum(terms) => sum(terms, symbols, point)
    :product(factors) => product(factors, symbols, point)
    :negation(inner) => value(inner, symbols, point).negated()
    :reciprocal(divisor) => value(divisor, symbols, point).inverse()
    :power(base, exponent) => value(base, symbols, point).power(exponent)
    :mean(inner) => mean(inner, symbols, world)
    :variance(inner) => covariance(inner, inner, symbols, world)
    :covariance(left, right) => covariance(left, right, symbols, world)
  }
}

// The helpers below don't use `sum_over` or `World.average`, since the prover can't see that a
// recursion through their closures ends.

pub spec fn sum(terms: [Expression], symbols: Symbols, point: Point) -> Number {
  decreases (terms.sum(term => size(term)), 1)

  last = terms.last() else return zero()
  sum(terms[..terms.size - 1], symbols, point).plus(value(last, symbols, point))
}

pub spec fn product(factors: [Expression], symbols: Symbols, point: Point) -> Number {
  decreases (factors.sum(factor => size(factor)), 1)

  last = factors.last() else return one()
  product(factors[..factors.size - 1], symbols, point).times(value(last, symbols, point))
}

pub spec fn mean(inner: Expression, symbols: Symbols, world: World) -> Number {
  decreases (size(inner), 2 + world.outcomes.size)

  shares(inner, symbols, world, world.outcomes)
}

// Adds up each outcome's chance times the value that it gives.
pub spec fn shares(
  inner: Expression,
  symbols: Symbols,
  world: World,
  outcomes: [Outcome],
) -> Number {
  decreases (size(inner), 1 + outcomes.size)

  first = outcomes.first() else return zero()
  share = first.chance.times(value(inner, symbols, Point { world, draw: first.draw }))
  share.plus(shares(inner, symbols, world, outcomes[1..]))
}

pub spec fn covariance(
  left: Expression,
  right: Expression,
  symbols: Symbols,
  world: World,
) -> Number {
  decreases (size(left) + size(right), 2 + world.outcomes.size)

  means = mean(left, symbols, world).times(mean(right, symbols, world))
  joint_shares(left, right, symbols, world, world.outcomes).minus(means)
}

pub spec fn joint_shares(
  left: Expression,
  right: Expression,
  symbols: Symbols,
  world: World,
  outcomes: [Outcome],
) -> Number {
  decreases (size(left) + size(right), 1 + outcomes.size)

  first = outcomes.first() else return zero()
  point = Point { world, draw: first.draw }
  share = first.chance.times(value(left, symbols, point).times(value(right, symbols, point)))
  share.plus(joint_shares(left, right, symbols, world, outcomes[1..]))
}

// This only serves to show that the recursion ends.
spec fn size(expression: Expression) -> Int {
  claim result >= 1

  match expression {
    :number(_) | :symbol(_) => 1
    :sum(parts) | :product(parts) => 1 + parts.sum(part => size(part))
    :negation(inner) | :reciprocal(inner) | :power(inner, _) | :mean(inner) => 1 + size(inner)
    :variance(inner) => 1 + 2 * size(inner)
    :covariance(left, right) => 1 + size(left) + size(right)
  }
}
