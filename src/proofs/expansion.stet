// Independence is declared of products of powers. This carries it over to sums of those, which is
// what any formula would be if it were multiplied out.

import ./averages
import ./laws
import ./sums
import ../spec/number { Number, sum_over, zero }
import ../spec/world { Powers, Values, World }

// A term in one world, where its constants and moments are numbers.
pub spec data Term { scale: Number, powers: Powers }

pub spec fn Term.at(self, draw: Values) -> Number { @scale.times(@powers.at(draw)) }

pub spec fn worth(terms: [Term], draw: Values) -> Number { sum_over(terms, term => term.at(draw)) }

pub spec fn uses_only(terms: [Term], names: [Text]) -> Bool {
  every term in terms { term.powers.uses_only(names) }
}

spec fn Term.times(self, other: Term) -> Term {
  Term {
    scale: @scale.times(other.scale),
    powers: Powers { factors: @powers.factors + other.powers.factors },
  }
}

spec fn scaled(term: Term, terms: [Term]) -> [Term] {
  decreases terms.size

  if terms.size == 0 { [] } else { [term.times(terms[0])] + scaled(term, terms[1..]) }
}

pub spec fn multiplied(left: [Term], right: [Term]) -> [Term] {
  decreases left.size

  if left.size == 0 { [] } else { scaled(left[0], right) + multiplied(left[1..], right) }
}

pub proof fn worths_add(left: [Term], right: [Term], draw: Values) {
  claim worth(left + right, draw) == worth(left, draw).plus(worth(right, draw))

  sums.sum_joins(left, right, term => term.at(draw))
}

proof fn worth_scales(term: Term, terms: [Term], draw: Values) {
  decreases terms.size
  claim worth(scaled(term, terms), draw) == term.at(draw).times(worth(terms, draw))

  if terms.size == 0 { return }
  first = terms[0]
  worth_scales(term, terms[1..], draw)
  worths_add([term.times(first)], scaled(term, terms[1..]), draw)
  sums.product_joins(
    term.powers.factors,
    first.powers.factors,
    factor => draw.of(factor.base).power(factor.exponent),
  )

  laws.times_exchanges(term.scale, first.scale, term.powers.at(draw), first.powers.at(draw))
  laws.distributes(term.at(draw), first.at(draw), worth(terms[1..], draw))
}

pub proof fn worths_multiply(left: [Term], right: [Term], draw: Values) {
  decreases left.size
  claim worth(multiplied(left, right), draw) == worth(left, draw).times(worth(right, draw))

  if left.size == 0 { return }
  worths_multiply(left[1..], right, draw)
  worth_scales(left[0], right, draw)
  worths_add(scaled(left[0], right), multiplied(left[1..], right), draw)
  laws.distributes(worth(right, draw), left[0].at(draw), worth(left[1..], draw))
}

proof fn scaling_keeps_names(term: Term, terms: [Term], names: [Text]) {
  require term.powers.uses_only(names), uses_only(terms, names)
  decreases terms.size
  claim uses_only(scaled(term, terms), names)

  if terms.size > 0 { scaling_keeps_names(term, terms[1..], names) }
}

pub proof fn multiplying_keeps_names(left: [Term], right: [Term], names: [Text]) {
  require uses_only(left, names), uses_only(right, names)
  decreases left.size
  claim uses_only(multiplied(left, right), names)

  if left.size == 0 { return }
  scaling_keeps_names(left[0], right, names)
  multiplying_keeps_names(left[1..], right, names)
}

proof fn pair_is_uncorrelated(world: World, s: Term, t: Term) {
  require world.splits(s.powers, t.powers)
  claim world.covariance(draw => s.at(draw), draw => t.at(draw)) == zero()

  (x, y) = (world.average(draw => s.powers.at(draw)), world.average(draw => t.powers.at(draw)))
  laws.minus_itself(x.times(y))
  averages.covariance_scales(
    world,
    s.scale,
    draw => s.powers.at(draw),
    draw => s.at(draw),
    draw => t.powers.at(draw),
  )
  averages.covariance_scales(
    world,
    t.scale,
    draw => t.powers.at(draw),
    draw => t.at(draw),
    draw => s.at(draw),
  )
}

proof fn row_is_uncorrelated(world: World, s: Term, terms: [Term]) {
  require world.is_distribution(), every t in terms { world.splits(s.powers, t.powers) }
  decreases terms.size
  claim world.covariance(draw => s.at(draw), draw => worth(terms, draw)) == zero()

  if terms.size == 0 {
    averages.covariance_of_zero(world, draw => worth(terms, draw), draw => s.at(draw))
    return
  }

  (first, rest) = (terms[0], terms[1..])
  pair_is_uncorrelated(world, s, first)
  row_is_uncorrelated(world, s, rest)
  averages.covariance_adds(
    world,
    draw => first.at(draw),
    draw => worth(rest, draw),
    draw => worth(terms, draw),
    draw => s.at(draw),
  )
}

pub proof fn sums_are_uncorrelated(world: World, left: [Term], right: [Term]) {
  require world.is_distribution()
  require every s in left {
    every t in right { world.splits(s.powers, t.powers) }
  }

  decreases left.size
  claim world.covariance(draw => worth(left, draw), draw => worth(right, draw)) == zero()

  if left.size == 0 {
    averages.covariance_of_zero(world, draw => worth(left, draw), draw => worth(right, draw))
    return
  }

  (first, rest) = (left[0], left[1..])
  row_is_uncorrelated(world, first, right)
  sums_are_uncorrelated(world, rest, right)
  averages.covariance_adds(
    world,
    draw => first.at(draw),
    draw => worth(rest, draw),
    draw => worth(left, draw),
    draw => worth(right, draw),
  )
}
