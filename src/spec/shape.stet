// What it means for a symbol to have a distribution.

import ./number { Number, one, ratio, zero }
import ./world { World }
import ../product { Factor, Product }

// A distribution whose parameters are numbers.
pub spec type Shape = normal(Number, Number)

pub spec fn whole(number: Int) -> Number { ratio(number, 1) }

pub spec fn Shape.is_possible(self) -> Bool {
  match self {
    :normal(_, variance) => not variance.is_negative()
  }
}

// The average of the nth power.
pub spec fn Shape.moment(self, n: Int) -> Number {
  match self {
    :normal(mean, variance) => normal_moment(mean, variance, n)
  }
}

// This is what integrating the normal density by parts gives.
pub spec fn normal_moment(mean: Number, variance: Number, n: Int) -> Number {
  decreases n

  if n <= 0 { return one() }
  spread = whole(n - 1).times(variance).times(normal_moment(mean, variance, n - 2))
  mean.times(normal_moment(mean, variance, n - 1)).plus(spread)
}

// A world has finitely many outcomes, so none has all the moments of a continuous distribution. It
// only has to have those of the powers that a formula can hold, whose exponents fit in an Int.
pub spec fn has_shape(world: World, name: Text, shape: Shape) -> Bool {
  opaque
  shape.is_possible() and every n in 1..=Int.max_value() {
    world.moment(Product<Text>.of(name, n)) == shape.moment(n)
  }
}
