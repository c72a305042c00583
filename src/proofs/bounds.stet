// Bounds that hold in every world whose chances aren't negative.

import ./averages
import ./laws
import ../spec/number { Number, ratio, sum_over, zero }
import ../spec/world { Values, World }

proof fn sum_is_not_negative<T: Exact>(items: [T], f: fn(T) -> Number) {
  require every item in items { not f(item).is_negative() }
  decreases items.size
  claim not sum_over(items, f).is_negative()

  if items.size == 0 { return }
  sum_is_not_negative(items[1..], f)
  laws.signs(f(items[0]), sum_over(items[1..], f))
}

pub proof fn mean_square_is_not_negative(world: World, f: fn(Values) -> Number) {
  require world.is_real()
  claim not world.average(draw => f(draw).times(f(draw))).is_negative()

  prove every outcome in world.outcomes {
    not outcome.chance.times(f(outcome.draw).times(f(outcome.draw))).is_negative()
  } by {
    value = f(outcome.draw)
    laws.signs(value, value)
    laws.signs(outcome.chance, value.times(value))
  }

  sum_is_not_negative(
    world.outcomes,
    outcome => outcome.chance.times(f(outcome.draw).times(f(outcome.draw))),
  )
}

// A variance is the mean square of the distance from the mean.
pub proof fn variance_is_not_negative(world: World, f: fn(Values) -> Number) {
  require world.is_real()
  claim not world.covariance(f, f).is_negative()

  mean = world.average(f)
  shift = mean.negated()
  averages.average_of_fixed(world, shift, _ => shift)
  averages.average_adds(world, f, _ => shift, draw => f(draw).plus(shift))
  laws.minus_itself(mean)
  laws.negation_distributes(mean, mean)
  shift_comes_out(world, f, shift, f)
  shift_comes_out(world, f, shift, draw => f(draw).plus(shift))
  averages.average_same(
    world,
    draw => f(draw).times(f(draw).plus(shift)),
    draw => f(draw).plus(shift).times(f(draw)),
  )
  mean_square_is_not_negative(world, draw => f(draw).plus(shift))
}

proof fn shift_comes_out(
  world: World,
  f: fn(Values) -> Number,
  shift: Number,
  g: fn(Values) -> Number,
) {
  claim world.average(draw => f(draw).plus(shift).times(g(draw)))
    == world.average(draw => f(draw).times(g(draw))).plus(shift.times(world.average(g)))

  prove every draw: Values {
    f(draw).plus(shift).times(g(draw)) == f(draw).times(g(draw)).plus(shift.times(g(draw)))
  } by {
    laws.distributes(g(draw), f(draw), shift)
  }

  averages.average_scales(world, shift, g, draw => shift.times(g(draw)))
  averages.average_adds(
    world,
    draw => f(draw).times(g(draw)),
    draw => shift.times(g(draw)),
    draw => f(draw).plus(shift).times(g(draw)),
  )
}

spec fn mixture(x: Number, a: Number, y: Number, b: Number) -> Number {
  opaque
  x.times(a).plus(y.times(b))
}

// The variance of s*f + t*g, where those of f and g are a/d and b/d, and their covariance is c/d.
proof fn mixture_is_not_negative(
  world: World,
  f: fn(Values) -> Number,
  g: fn(Values) -> Number,
  s: Int,
  t: Int,
  a: Int,
  b: Int,
  c: Int,
  d: Int,
) {
  require world.is_real(), world.covariance(f, g).is_ratio(c, d)
  require world.covariance(f, f).is_ratio(a, d), world.covariance(g, g).is_ratio(b, d)
  claim s * (s * a + t * c) + t * (s * c + t * b) >= 0

  (x, y) = (ratio(s, 1), ratio(t, 1))
  averages.covariance_commutes(world, f, g)
  mixture_covaries(world, x, f, y, g, f)
  mixture_covaries(world, x, f, y, g, g)
  mixture_covaries(world, x, f, y, g, draw => mixture(x, f(draw), y, g(draw)))
  variance_is_not_negative(world, draw => mixture(x, f(draw), y, g(draw)))

  with_f = x.times(world.covariance(f, f)).plus(y.times(world.covariance(g, f)))
  with_g = x.times(world.covariance(f, g)).plus(y.times(world.covariance(g, g)))
  mixture_of_ratios(s, world.covariance(f, f), a, t, world.covariance(g, f), c, d)
  mixture_of_ratios(s, world.covariance(f, g), c, t, world.covariance(g, g), b, d)
  mixture_of_ratios(s, with_f, s * a + t * c, t, with_g, s * c + t * b, d)
  laws.sign_of_ratio(
    x.times(with_f).plus(y.times(with_g)),
    s * (s * a + t * c) + t * (s * c + t * b),
    d,
  )
}

proof fn mixture_covaries(
  world: World,
  x: Number,
  f: fn(Values) -> Number,
  y: Number,
  g: fn(Values) -> Number,
  other: fn(Values) -> Number,
) {
  spec total = x.times(world.covariance(f, other)).plus(y.times(world.covariance(g, other)))

  claim world.covariance(draw => mixture(x, f(draw), y, g(draw)), other) == total
  claim world.covariance(other, draw => mixture(x, f(draw), y, g(draw))) == total

  averages.covariance_scales(world, x, f, draw => x.times(f(draw)), other)
  averages.covariance_scales(world, y, g, draw => y.times(g(draw)), other)
  averages.covariance_adds(
    world,
    draw => x.times(f(draw)),
    draw => y.times(g(draw)),
    draw => mixture(x, f(draw), y, g(draw)),
    other,
  )
}

proof fn mixture_of_ratios(s: Int, x: Number, a: Int, t: Int, y: Number, b: Int, d: Int) {
  require x.is_ratio(a, d), y.is_ratio(b, d)
  claim ratio(s, 1).times(x).plus(ratio(t, 1).times(y)).is_ratio(s * a + t * b, d)

  (left, right) = (ratio(s, 1).times(x), ratio(t, 1).times(y))
  laws.sum_of_ratios(left, s * a, d, right, t * b, d)
}

// This is the Cauchy-Schwarz inequality. If it were false, some mixture of f and g would have a
// negative variance.
pub proof fn covariance_is_bounded(world: World, f: fn(Values) -> Number, g: fn(Values) -> Number) {
  spec x = world.covariance(f, f)
  spec y = world.covariance(g, g)
  spec z = world.covariance(f, g)

  require world.is_real()

  claim not x.times(y).minus(z.times(z)).is_negative()

  d = x.bottom * y.bottom * z.bottom
  (a, b, c) =
    (x.top * y.bottom * z.bottom, y.top * x.bottom * z.bottom, z.top * x.bottom * y.bottom)
  mixture_is_not_negative(world, f, g, 0, 1, a, b, c, d)
  mixture_is_not_negative(world, f, g, b, -c, a, b, c, d)
  mixture_is_not_negative(world, f, g, c, -a - 1, a, b, c, d)
  mixture_is_not_negative(world, f, g, 1, 0, a, b, c, d)
  discriminant(a, b, c)
  difference_of_products(x, a, y, b, z, c, d)
}

proof fn discriminant(a: Int, b: Int, c: Int) {
  require a >= 0, b >= 0, b * (a * b - c * c) >= 0
  require b > 0 or c * c * (a + 2) <= 0
  claim a * b >= c * c
}

proof fn difference_of_products(x: Number, a: Int, y: Number, b: Int, z: Number, c: Int, d: Int) {
  require x.is_ratio(a, d), y.is_ratio(b, d), z.is_ratio(c, d), a * b >= c * c
  claim not x.times(y).minus(z.times(z)).is_negative()

  laws.product_of_ratios(x, a, d, y, b, d)
  laws.product_of_ratios(z, c, d, z, c, d)
  prove z.times(z).negated().is_ratio(-(c * c), d * d)
  laws.sum_of_ratios(x.times(y), a * b, d * d, z.times(z).negated(), -(c * c), d * d)
  laws.sign_of_ratio(x.times(y).minus(z.times(z)), (a * b - c * c) * (d * d), d * d * (d * d))
}
