// What it means for a symbol to have a distribution, for several to be jointly normal, and for two
// to have a correlation.

import ./number { Number, one, sum_over, whole, zero }
import ./world { World, covariance_of, powers_of }
import ../product { Factor, Product }

// A distribution whose parameters are numbers.
pub spec type Shape =
  | normal(Number, Number)
  | uniform(Number, Number)
  | triangular(Number, Number, Number)
  | table(List<Chance>)

pub spec data Chance { value: Number, chance: Number }

pub spec fn Shape.is_possible(self) -> Bool {
  match self {
    :normal(_, variance) => not variance.is_negative()
    :uniform(low, high) => is_at_most(low, high)
    :triangular(low, peak, high) => is_at_most(low, peak) and is_at_most(peak, high)
    :table(rows) => sum_over(rows, row => row.chance) == one() and every row in rows {
      not row.chance.is_negative() and is_at_most(row.chance, one())
    }
  }
}

pub spec fn is_at_most(x: Number, y: Number) -> Bool { not y.minus(x).is_negative() }

// The average of the nth power.
pub spec fn Shape.moment(self, n: Int) -> Number {
  match self {
    :normal(mean, variance) => normal_moment(mean, variance, n)
    :uniform(low, high) => uniform_moment(low, high, n)
    :triangular(low, peak, high) => triangular_moment(low, peak, high, n)
    :table(rows) => sum_over(rows, row => row.chance.times(row.value.power(n)))
  }
}

// This is what integrating the normal density by parts gives.
pub spec fn normal_moment(mean: Number, variance: Number, n: Int) -> Number {
  decreases n

  if n <= 0 { return one() }
  spread = whole(n - 1).times(variance).times(normal_moment(mean, variance, n - 2))
  mean.times(normal_moment(mean, variance, n - 1)).plus(spread)
}

// The integral of x^n between the limits, over the width.
pub spec fn uniform_moment(low: Number, high: Number, n: Int) -> Number {
  opaque
  if low == high { return low.power(n) }
  high.power(n + 1).minus(low.power(n + 1)).times(whole(n + 1).times(high.minus(low)).inverse())
}

// The density goes straight up from 0 to 2/(high - low), and straight down again. So integrating by
// parts leaves that height, times the average of x^(n + 1)/(n + 1) on the way down less that on the
// way up.
pub spec fn triangular_moment(low: Number, peak: Number, high: Number, n: Int) -> Number {
  opaque
  if low == high and peak == high { return low.power(n) }
  difference = uniform_moment(peak, high, n + 1).minus(uniform_moment(low, peak, n + 1))
  whole(2).times(difference).times(whole(n + 1).times(high.minus(low)).inverse())
}

// A world has finitely many outcomes, so none has all the moments of a continuous distribution. It
// only has to have those of the powers that a formula can hold, whose exponents fit in an Int.
pub spec fn has_shape(world: World, name: Text, shape: Shape) -> Bool {
  opaque
  shape.is_possible() and every n in 1..=Int.max_value() {
    world.moment(Product<Text>.of(name, n)) == shape.moment(n)
  }
}

// Stein's lemma, which holds of just the jointly normal distributions, gives each of their moments
// from lower ones. Here too, that's asked of the products that a formula can hold.
pub spec fn are_jointly_normal(world: World, names: [Text]) -> Bool {
  opaque
  every product: Product<Text> {
    if powers_of(product).uses_only(names) { obeys_stein(world, product) }
  }
}

// Whichever symbol X is taken out to leave P, E[X*P] is E[X]*E[P] plus k*Cov[X, Y]*E[P/Y] for each
// Y^k in P.
pub spec fn obeys_stein(world: World, product: Product<Text>) -> Bool {
  every at, x in product.factors {
    rest = product.lowered(at)
    world.moment(product) == stein_terms(world, x.base, rest, rest.factors.size)
  }
}

// E[X]*E[P], plus the terms for the first few factors of P.
pub spec fn stein_terms(world: World, x: Text, rest: Product<Text>, count: Int) -> Number {
  decreases count

  y = rest.factors.get(count - 1)
    else return world.moment(Product<Text>.of(x)).times(world.moment(rest))
  weight = whole(y.exponent).times(covariance_of(x, y.base, world))
  stein_terms(world, x, rest, count - 1).plus(weight.times(world.moment(rest.lowered(count - 1))))
}

// Whether the covariance is the correlation times the two standard deviations. Those needn't be
// fractions, so this gives the covariance's square and its sign. The sign is the correlation's,
// unless negative chances make the variances negative.
pub spec fn is_covariance_for(
  covariance: Number,
  correlation: Number,
  x_variance: Number,
  y_variance: Number,
) -> Bool {
  covariance.times(covariance) == correlation.times(correlation).times(x_variance.times(y_variance))
    and not covariance.times(correlation).times(x_variance).is_negative()
}

pub spec fn is_correlation(number: Number) -> Bool {
  is_at_most(one().negated(), number) and is_at_most(number, one())
}

pub spec fn has_correlation(world: World, x: Text, y: Text, correlation: Number) -> Bool {
  (x_variance, y_variance) = (covariance_of(x, x, world), covariance_of(y, y, world))
  is_correlation(correlation)
    and is_covariance_for(covariance_of(x, y, world), correlation, x_variance, y_variance)
}
