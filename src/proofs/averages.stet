// Laws about averages and covariances in a world.

import ./laws
import ./powers
import ./sums
import ../product { Product }
import ../spec/number { Number, one, zero }
import ../spec/world { Values, World, powers_of }

pub proof fn average_same(world: World, f: fn(Values) -> Number, g: fn(Values) -> Number) {
  require every draw: Values { f(draw) == g(draw) }
  claim world.average(f) == world.average(g)

  sums.sum_same(
    world.outcomes,
    outcome => outcome.chance.times(f(outcome.draw)),
    outcome => outcome.chance.times(g(outcome.draw)),
  )
}

pub proof fn average_adds(
  world: World,
  f: fn(Values) -> Number,
  g: fn(Values) -> Number,
  both: fn(Values) -> Number,
) {
  require every draw: Values { both(draw) == f(draw).plus(g(draw)) }
  claim world.average(both) == world.average(f).plus(world.average(g))

  prove every outcome in world.outcomes {
    outcome.chance.times(both(outcome.draw))
      == outcome.chance.times(f(outcome.draw)).plus(outcome.chance.times(g(outcome.draw)))
  } by {
    laws.distributes(outcome.chance, f(outcome.draw), g(outcome.draw))
  }

  sums.sum_adds(
    world.outcomes,
    outcome => outcome.chance.times(f(outcome.draw)),
    outcome => outcome.chance.times(g(outcome.draw)),
    outcome => outcome.chance.times(both(outcome.draw)),
  )
}

pub proof fn average_scales(
  world: World,
  scale: Number,
  f: fn(Values) -> Number,
  scaled: fn(Values) -> Number,
) {
  require every draw: Values { scaled(draw) == scale.times(f(draw)) }
  claim world.average(scaled) == scale.times(world.average(f))

  prove every outcome in world.outcomes {
    outcome.chance.times(scaled(outcome.draw)) == scale.times(outcome.chance.times(f(outcome.draw)))
  } by {
    laws.times_exchanges(one(), outcome.chance, scale, f(outcome.draw))
  }

  sums.sum_scales(
    world.outcomes,
    scale,
    outcome => outcome.chance.times(f(outcome.draw)),
    outcome => outcome.chance.times(scaled(outcome.draw)),
  )
}

pub proof fn average_of_fixed(world: World, value: Number, f: fn(Values) -> Number) {
  require world.is_distribution(), every draw: Values { f(draw) == value }
  claim world.average(f) == value

  prove every outcome in world.outcomes {
    outcome.chance.times(f(outcome.draw)) == value.times(outcome.chance)
  } by {
    laws.times_commutes(outcome.chance, value)
  }

  sums.sum_scales(
    world.outcomes,
    value,
    outcome => outcome.chance,
    outcome => outcome.chance.times(f(outcome.draw)),
  )
}

pub proof fn products_split(world: World, left: Product<Text>, right: Product<Text>) {
  require world.splits(powers_of(left), powers_of(right))
  claim world.average(draw => draw.product(left).times(draw.product(right)))
    == world.moment(left).times(world.moment(right))

  (a, b) = (powers_of(left), powers_of(right))
  average_same(world, draw => a.at(draw), draw => draw.product(left))
  average_same(world, draw => b.at(draw), draw => draw.product(right))
  average_same(
    world,
    draw => a.at(draw).times(b.at(draw)),
    draw => draw.product(left).times(draw.product(right)),
  )
}

pub proof fn moment_splits(
  world: World,
  left: Product<Text>,
  right: Product<Text>,
  both: Product<Text>,
) {
  require world.splits(powers_of(left), powers_of(right)), powers.is_product(both, left, right)
  claim world.moment(both) == world.moment(left).times(world.moment(right))

  products_split(world, left, right)
  prove every draw: Values {
    draw.product(both) == draw.product(left).times(draw.product(right))
  } by {
    powers.symbols_multiply(left, right, both, draw)
  }

  average_same(
    world,
    draw => draw.product(both),
    draw => draw.product(left).times(draw.product(right)),
  )
}

pub proof fn covariance_commutes(world: World, f: fn(Values) -> Number, g: fn(Values) -> Number) {
  claim world.covariance(f, g) == world.covariance(g, f)

  average_same(world, draw => f(draw).times(g(draw)), draw => g(draw).times(f(draw)))
}

pub proof fn covariance_same(
  world: World,
  f: fn(Values) -> Number,
  g: fn(Values) -> Number,
  same_f: fn(Values) -> Number,
  same_g: fn(Values) -> Number,
) {
  require every draw: Values { f(draw) == same_f(draw) and g(draw) == same_g(draw) }
  claim world.covariance(f, g) == world.covariance(same_f, same_g)

  average_same(world, f, same_f)
  average_same(world, g, same_g)
  average_same(world, draw => f(draw).times(g(draw)), draw => same_f(draw).times(same_g(draw)))
}

pub proof fn covariance_of_zero(world: World, f: fn(Values) -> Number, g: fn(Values) -> Number) {
  require world.is_distribution(), every draw: Values { f(draw) == zero() }
  claim world.covariance(f, g) == zero() and world.covariance(g, f) == zero()

  average_of_fixed(world, zero(), f)
  average_of_fixed(world, zero(), draw => f(draw).times(g(draw)))
  covariance_commutes(world, f, g)
}

pub proof fn covariance_adds(
  world: World,
  f: fn(Values) -> Number,
  g: fn(Values) -> Number,
  both: fn(Values) -> Number,
  other: fn(Values) -> Number,
) {
  require every draw: Values { both(draw) == f(draw).plus(g(draw)) }
  claim world.covariance(both, other) == world.covariance(f, other).plus(world.covariance(g, other))
  claim world.covariance(other, both) == world.covariance(other, f).plus(world.covariance(other, g))

  prove every draw: Values {
    both(draw).times(other(draw)) == f(draw).times(other(draw)).plus(g(draw).times(other(draw)))
  } by {
    laws.distributes(other(draw), f(draw), g(draw))
  }

  average_adds(world, f, g, both)
  average_adds(
    world,
    draw => f(draw).times(other(draw)),
    draw => g(draw).times(other(draw)),
    draw => both(draw).times(other(draw)),
  )

  laws.distributes(world.average(other), world.average(f), world.average(g))
  laws.differences_add(
    world.average(draw => f(draw).times(other(draw))),
    world.average(draw => g(draw).times(other(draw))),
    world.average(f).times(world.average(other)),
    world.average(g).times(world.average(other)),
  )

  covariance_commutes(world, f, other)
  covariance_commutes(world, g, other)
  covariance_commutes(world, both, other)
}

pub proof fn covariance_scales(
  world: World,
  scale: Number,
  f: fn(Values) -> Number,
  scaled: fn(Values) -> Number,
  other: fn(Values) -> Number,
) {
  require every draw: Values { scaled(draw) == scale.times(f(draw)) }
  claim world.covariance(scaled, other) == scale.times(world.covariance(f, other))
  claim world.covariance(other, scaled) == scale.times(world.covariance(other, f))

  prove every draw: Values {
    scaled(draw).times(other(draw)) == scale.times(f(draw).times(other(draw)))
  } by {
    laws.times_regroups(scale, f(draw), other(draw))
  }

  average_scales(world, scale, f, scaled)
  average_scales(
    world,
    scale,
    draw => f(draw).times(other(draw)),
    draw => scaled(draw).times(other(draw)),
  )
  laws.difference_scales(
    scale,
    world.average(draw => f(draw).times(other(draw))),
    world.average(f).times(world.average(other)),
  )
  covariance_commutes(world, f, other)
  covariance_commutes(world, scaled, other)
}

pub proof fn uncorrelated_averages_multiply(
  world: World,
  f: fn(Values) -> Number,
  g: fn(Values) -> Number,
  both: fn(Values) -> Number,
) {
  require world.covariance(f, g) == zero(),
    every draw: Values { both(draw) == f(draw).times(g(draw)) }
  claim world.average(both) == world.average(f).times(world.average(g))

  average_same(world, both, draw => f(draw).times(g(draw)))
  laws.minus_undoes(world.average(both), world.average(f).times(world.average(g)))
}

pub proof fn uncorrelated_variances_add(
  world: World,
  f: fn(Values) -> Number,
  g: fn(Values) -> Number,
  both: fn(Values) -> Number,
) {
  require world.covariance(f, g) == zero(),
    every draw: Values { both(draw) == f(draw).plus(g(draw)) }
  claim world.covariance(both, both) == world.covariance(f, f).plus(world.covariance(g, g))

  covariance_adds(world, f, g, both, both)
  covariance_adds(world, f, g, both, f)
  covariance_adds(world, f, g, both, g)
}

// The average product of two distances from the means is the covariance.
pub proof fn deviations_covary(world: World, x: Text, y: Text) {
  require world.is_distribution()
  claim world.average(draw => world.deviation(x, draw).times(world.deviation(y, draw)))
    == world.covariance(draw => draw.of(x), draw => draw.of(y))

  centering(world, x, draw => world.deviation(y, draw))
  centering(world, y, draw => draw.of(x))
  covariance_commutes(world, draw => draw.of(x), draw => world.deviation(y, draw))
  covariance_commutes(world, draw => draw.of(x), draw => draw.of(y))
}

proof fn centering(world: World, name: Text, other: fn(Values) -> Number) {
  require world.is_distribution()
  claim world.average(draw => world.deviation(name, draw)) == zero()
  claim world.covariance(draw => world.deviation(name, draw), other)
    == world.covariance(draw => draw.of(name), other)

  mean = world.average(draw => draw.of(name))
  shift = mean.negated()
  average_of_fixed(world, shift, _ => shift)
  average_adds(world, draw => draw.of(name), _ => shift, draw => world.deviation(name, draw))
  laws.minus_itself(mean)
  average_scales(world, shift, other, draw => shift.times(other(draw)))
  laws.minus_itself(shift.times(world.average(other)))
  covariance_adds(
    world,
    draw => draw.of(name),
    _ => shift,
    draw => world.deviation(name, draw),
    other,
  )
}
