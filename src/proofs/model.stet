// Why expanding a formula keeps its value, and why a declaration's facts say what it does.

part of moments

spec fn Model.expands_to(self, expression: Expression, polynomial: Polynomial) -> Bool {
  every point: Point {
    if @fits(point.world) {
      polynomial.at(point) == meaning.value(expression, @symbols, point)
    }
  }
}

spec fn Model.factors_to(self, expression: Expression, quantity: Factored) -> Bool {
  every point: Point {
    if @fits(point.world) {
      quantity.at(point) == meaning.value(expression, @symbols, point)
    }
  }
}

// Whether the two lists have the same sum and the same product.
spec fn Model.same_parts(self, expressions: [Expression], parts: [Factored]) -> Bool {
  every point: Point {
    if @fits(point.world) {
      sum_at(parts, point) == meaning.sum(expressions, @symbols, point)
        and product_at(parts, point) == meaning.product(expressions, @symbols, point)
    }
  }
}

proof fn same_mean(model: Model, inner: Expression, quantity: Factored) {
  require model.factors_to(inner, quantity)
  claim every world: World {
    if model.fits(world) {
      quantity.average(world) == meaning.mean(inner, model.symbols, world)
    }
  } by {
    same_shares(model, inner, inner, quantity, quantity, world, world.outcomes)
  }
}

proof fn same_covariance(
  model: Model,
  left: Expression,
  right: Expression,
  a: Factored,
  b: Factored,
) {
  require model.factors_to(left, a), model.factors_to(right, b)
  claim every world: World {
    if model.fits(world) {
      a.covariance(b, world) == meaning.covariance(left, right, model.symbols, world)
    }
  } by {
    same_shares(model, left, right, a, b, world, world.outcomes)
    same_mean(model, right, b)
  }
}

proof fn same_shares(
  model: Model,
  left: Expression,
  right: Expression,
  a: Factored,
  b: Factored,
  world: World,
  outcomes: [world.Outcome],
) {
  require model.fits(world), model.factors_to(left, a), model.factors_to(right, b)
  decreases outcomes.size
  claim meaning.shares(left, model.symbols, world, outcomes)
    == sum_over(outcomes, each => each.chance.times(a.at(Point { world, draw: each.draw })))
  claim meaning.joint_shares(left, right, model.symbols, world, outcomes)
    == sum_over(outcomes, each => {
      point = Point { world, draw: each.draw }
      each.chance.times(a.at(point).times(b.at(point)))
    })

  if outcomes.size > 0 { same_shares(model, left, right, a, b, world, outcomes[1..]) }
}

spec fn groups_hold(declarations: [Declaration], world: World) -> Bool {
  every declaration in declarations {
    if declaration is :independent(groups) { world.has_independent(groups) }
  }
}

spec fn Declaration.is_shape(self) -> Bool {
  self is :normal(_, _, _) | :uniform(_, _, _) | :triangular(_, _, _, _) | :table(_, _)
}

spec fn shapes_hold(declarations: [Declaration], symbols: Symbols, world: World) -> Bool {
  every declaration in declarations {
    if declaration.is_shape() { declaration.is_true(symbols, world) }
  }
}

spec fn normal_groups_hold(declarations: [Declaration], world: World) -> Bool {
  every declaration in declarations {
    if declaration is :jointly_normal(names) { are_jointly_normal(world, names) }
  }
}

spec fn correlations_hold(declarations: [Declaration], symbols: Symbols, world: World) -> Bool {
  every declaration in declarations {
    if declaration is :correlation(_, _, _) { declaration.is_true(symbols, world) }
  }
}

spec fn Declaration.has_facts(self) -> Bool {
  not (@is_shape() or self is :independent(_) | :jointly_normal(_) | :correlation(_, _, _))
}

spec fn moments_hold(declarations: [Declaration], symbols: Symbols, world: World) -> Bool {
  every declaration in declarations {
    not declaration.has_facts() or declaration.is_true(symbols, world)
  }
}

spec fn all_hold(facts: [Fact], world: World) -> Bool {
  every fact in facts { fact.holds_in(world) }
}
