// Why expanding a formula keeps its value.

part of moments

spec fn Model.expands_to(self, expression: Expression, polynomial: Polynomial) -> Bool {
  every point: Point {
    if @fits(point.world) {
      polynomial.at(point) == meaning.value(expression, @symbols, point)
    }
  }
}

proof fn same_mean(model: Model, inner: Expression, polynomial: Polynomial) {
  require model.expands_to(inner, polynomial)
  claim every world: World {
    if model.fits(world) {
      polynomial.average(world) == meaning.mean(inner, model.symbols, world)
    }
  } by {
    same_shares(model, inner, inner, polynomial, polynomial, world, world.outcomes)
  }
}

proof fn same_covariance(
  model: Model,
  left: Expression,
  right: Expression,
  a: Polynomial,
  b: Polynomial,
) {
  require model.expands_to(left, a), model.expands_to(right, b)
  claim every world: World {
    if model.fits(world) {
      a.covariance(b, world) == meaning.covariance(left, right, model.symbols, world)
    }
  } by {
    same_shares(model, left, right, a, b, world, world.outcomes)
    same_mean(model, right, b)
  }
}

proof fn same_shares(
  model: Model,
  left: Expression,
  right: Expression,
  a: Polynomial,
  b: Polynomial,
  world: World,
  outcomes: [Outcome],
) {
  require model.fits(world), model.expands_to(left, a), model.expands_to(right, b)
  decreases outcomes.size
  claim meaning.shares(left, model.symbols, world, outcomes)
    == sum_over(outcomes, each => each.chance.times(a.at(Point { world, draw: each.draw })))
  claim meaning.joint_shares(left, right, model.symbols, world, outcomes)
    == sum_over(outcomes, each => {
      point = Point { world, draw: each.draw }
      each.chance.times(a.at(point).times(b.at(point)))
    })

  if outcomes.size > 0 { same_shares(model, left, right, a, b, world, outcomes[1..]) }
}
