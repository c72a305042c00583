// Why every real distribution meets the conditions.

part of condition

spec fn Condition.holds_at(self, point: Point) -> Bool {
  match self {
    :variance(_, value) | :mean_square(_, value) => not value.at(point).is_negative()
    :covariance(left, right, value) => {
      product = left.variance.at(point).times(right.variance.at(point))
      not product.minus(value.at(point).times(value.at(point))).is_negative()
    }
    :margin(margin) => not margin.amount.at(point).is_negative()
  }
}

// Whether every real distribution that fits what's known meets these conditions.
spec fn follow_from(conditions: [Condition], knowledge: Knowledge) -> Bool {
  every condition in conditions {
    every point: Point {
      if point.world.is_real() and knowledge.fits(point.world) { condition.holds_at(point) }
    }
  }
}

pub spec fn Conditions.follow_from(self, knowledge: Knowledge) -> Bool {
  follow_from(@open, knowledge)
}

proof fn square_is_bounded(base: Polynomial, square: Polynomial) {
  require every point: Point { square.at(point) == base.at(point).times(base.at(point)) }
  claim every world: World {
    if world.is_real() {
      not base.covariance(base, world).is_negative() and not square.average(world).is_negative()
    }
  } by {
    if world.is_real() {
      bounds.variance_is_not_negative(world, draw => base.at(Point { world, draw }))
      bounds.mean_square_is_not_negative(world, draw => base.at(Point { world, draw }))
      averages.average_same(
        world,
        draw => square.at(Point { world, draw }),
        draw => base.at(Point { world, draw }).times(base.at(Point { world, draw })),
      )
    }
  }
}

proof fn pair_is_bounded(x: Text, y: Text) {
  claim every world: World {
    product = covariance_of(x, x, world).times(covariance_of(y, y, world))
    if world.is_real() {
      not product.minus(covariance_of(x, y, world).times(covariance_of(x, y, world))).is_negative()
    }
  } by {
    if world.is_real() {
      bounds.covariance_is_bounded(world, draw => draw.of(x), draw => draw.of(y))
    }
  }
}
