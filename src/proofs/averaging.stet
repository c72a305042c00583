// Why the means and variances of independent parts give those of their sum and their product.

part of averaging

// Whether each part splits from all the earlier ones together.
spec fn parts_split_mutually(parts: [Factored], world: World) -> Bool {
  every at in 0..parts.size { parts[at].splits_from(parts[..at], world) }
}

proof fn parts_split_as_names_do(parts: [Factored], lists: [List<Text>]) {
  require lists.size == parts.size
  require every at in 0..parts.size {
    every world: World { uses_only(parts[at].terms(world), lists[at]) }
  }

  claim every world: World {
    if world.is_distribution() and lists_split_mutually(lists, world) {
      parts_split_mutually(parts, world)
    }
  } by {
    if world.is_distribution() and lists_split_mutually(lists, world) {
      prove every at in 0..parts.size { parts[at].splits_from(parts[..at], world) } by {
        names = joined(lists[..at])
        prove every i in 0..at { uses_only(parts[i].terms(world), names) } by {
          prove every name in lists[i] { names.has(name) }
        }

        part_splits(parts[..at], names, parts[at], lists[at], world)
      }
    }
  }
}

spec fn has_mean(formula: Factored, answer: Factored, knowledge: Knowledge) -> Bool {
  every point: Point {
    if knowledge.fits(point.world) { answer.at(point) == formula.average(point.world) }
  }
}

spec fn has_variance(formula: Factored, answer: Factored, knowledge: Knowledge) -> Bool {
  every point: Point {
    if knowledge.fits(point.world) { answer.at(point) == formula.covariance(formula, point.world) }
  }
}

proof fn expanding_keeps_averages(left: Factored, a: Polynomial, right: Factored, b: Polynomial) {
  require every point: Point {
    a.at(point) == left.at(point) and b.at(point) == right.at(point)
  }

  claim every world: World {
    a.average(world) == left.average(world)
      and a.covariance(b, world) == left.covariance(right, world)
  } by {
    averages.average_same(
      world,
      draw => a.at(Point { world, draw }),
      draw => left.at(Point { world, draw }),
    )
    averages.covariance_same(
      world,
      draw => a.at(Point { world, draw }),
      draw => b.at(Point { world, draw }),
      draw => left.at(Point { world, draw }),
      draw => right.at(Point { world, draw }),
    )
  }
}

spec fn sum_mean(terms: [Factored], world: World) -> Number {
  world.average(draw => sum_at(terms, Point { world, draw }))
}

spec fn sum_variance(terms: [Factored], world: World) -> Number {
  world.covariance(
    draw => sum_at(terms, Point { world, draw }),
    draw => sum_at(terms, Point { world, draw }),
  )
}

spec fn product_mean(factors: [Factored], world: World) -> Number {
  opaque
  world.average(draw => product_at(factors, Point { world, draw }))
}

spec fn product_mean_square(factors: [Factored], world: World) -> Number {
  opaque
  world.average(draw => squared(product_at(factors, Point { world, draw })))
}

proof fn sum_is_its_terms(formula: Factored, terms: [Factored], world: World) {
  require every point: Point { formula.at(point) == sum_at(terms, point) }
  claim formula.average(world) == sum_mean(terms, world)
  claim formula.covariance(formula, world) == sum_variance(terms, world)

  averages.average_same(
    world,
    draw => formula.at(Point { world, draw }),
    draw => sum_at(terms, Point { world, draw }),
  )
  averages.covariance_same(
    world,
    draw => formula.at(Point { world, draw }),
    draw => formula.at(Point { world, draw }),
    draw => sum_at(terms, Point { world, draw }),
    draw => sum_at(terms, Point { world, draw }),
  )
}

proof fn product_is_its_factors(formula: Factored, factors: [Factored], world: World) {
  require every point: Point { formula.at(point) == product_at(factors, point) }
  claim formula.average(world) == product_mean(factors, world)
  claim formula.covariance(formula, world) == product_variance(factors, world)

  averages.average_same(
    world,
    draw => formula.at(Point { world, draw }),
    draw => product_at(factors, Point { world, draw }),
  )
  averages.average_same(
    world,
    draw => formula.at(Point { world, draw }).times(formula.at(Point { world, draw })),
    draw => squared(product_at(factors, Point { world, draw })),
  )
}

spec fn product_variance(factors: [Factored], world: World) -> Number {
  product_mean_square(factors, world).minus(squared(product_mean(factors, world)))
}

proof fn means_add(terms: [Factored], means: [Factored], point: Point) {
  spec world = point.world

  require world.is_distribution(), means.size == terms.size
  require every i in 0..terms.size { means[i].at(point) == terms[i].average(world) }
  decreases terms.size

  claim sum_at(means, point) == sum_mean(terms, world)

  if terms.size == 0 {
    averages.average_of_fixed(world, zero(), draw => sum_at(terms, Point { world, draw }))
    return
  }

  count = terms.size - 1
  (earlier, last) = (terms[..count], terms[count])
  means_add(earlier, means[..count], point)
  averages.average_adds(
    world,
    draw => sum_at(earlier, Point { world, draw }),
    draw => last.at(Point { world, draw }),
    draw => sum_at(terms, Point { world, draw }),
  )
}

proof fn variances_add(terms: [Factored], variances: [Factored], point: Point) {
  spec world = point.world

  require world.is_distribution(), parts_split_mutually(terms, world), variances.size == terms.size
  require every i in 0..terms.size {
    variances[i].at(point) == terms[i].covariance(terms[i], world)
  }

  decreases terms.size

  claim sum_at(variances, point) == sum_variance(terms, world)

  if terms.size == 0 {
    averages.covariance_of_zero(
      world,
      draw => sum_at(terms, Point { world, draw }),
      draw => sum_at(terms, Point { world, draw }),
    )
    return
  }

  count = terms.size - 1
  (earlier, last) = (terms[..count], terms[count])
  variances_add(earlier, variances[..count], point)
  averages.uncorrelated_variances_add(
    world,
    draw => sum_at(earlier, Point { world, draw }),
    draw => last.at(Point { world, draw }),
    draw => sum_at(terms, Point { world, draw }),
  )
}

proof fn no_factors_yet(factors: [Factored], world: World) {
  require world.is_distribution(), factors.size == 0
  claim product_mean(factors, world) == one() and product_mean_square(factors, world) == one()

  averages.average_of_fixed(world, one(), draw => product_at(factors, Point { world, draw }))
  averages.average_of_fixed(world, one(), draw => squared(product_at(factors, Point {
    world,
    draw,
  })))
}

proof fn last_factor_splits(
  factors: [Factored],
  earlier: [Factored],
  last: Factored,
  world: World,
) {
  require every point: Point {
    product_at(factors, point) == product_at(earlier, point).times(last.at(point))
  }

  require last.splits_from(earlier, world)

  claim product_mean(factors, world) == product_mean(earlier, world).times(last.average(world))
  claim product_mean_square(factors, world) == product_mean_square(earlier, world)
    .times(last.covariance(last, world).plus(squared(last.average(world))))

  averages.uncorrelated_averages_multiply(
    world,
    draw => product_at(earlier, Point { world, draw }),
    draw => last.at(Point { world, draw }),
    draw => product_at(factors, Point { world, draw }),
  )

  prove every draw: Values {
    point = Point { world, draw }
    squared(product_at(factors, point))
      == squared(product_at(earlier, point)).times(squared(last.at(point)))
  } by {
    (a, b) = (product_at(earlier, Point { world, draw }), last.at(Point { world, draw }))
    laws.times_exchanges(a, b, a, b)
  }

  averages.uncorrelated_averages_multiply(
    world,
    draw => squared(product_at(earlier, Point { world, draw })),
    draw => squared(last.at(Point { world, draw })),
    draw => squared(product_at(factors, Point { world, draw })),
  )

  averages.average_same(
    world,
    draw => squared(last.at(Point { world, draw })),
    draw => last.at(Point { world, draw }).times(last.at(Point { world, draw })),
  )

  laws.minus_undoes(
    world.average(draw => squared(last.at(Point { world, draw }))),
    squared(last.average(world)),
  )
}

proof fn means_multiply(factors: [Factored], means: [Factored], point: Point) {
  spec world = point.world

  require world.is_distribution(), parts_split_mutually(factors, world), means.size == factors.size
  require every i in 0..factors.size { means[i].at(point) == factors[i].average(world) }
  decreases factors.size

  claim product_at(means, point) == product_mean(factors, world)

  if factors.size == 0 {
    no_factors_yet(factors, world)
    return
  }

  count = factors.size - 1
  means_multiply(factors[..count], means[..count], point)
  last_factor_splits(factors, factors[..count], factors[count], world)
}

proof fn sum_has_mean(
  formula: Factored,
  terms: [Factored],
  means: [Factored],
  knowledge: Knowledge,
) {
  require every point: Point { formula.at(point) == sum_at(terms, point) }
  require means.size == terms.size,
    every i in 0..terms.size { has_mean(terms[i], means[i], knowledge) }
  claim every point: Point {
    if knowledge.fits(point.world) { sum_at(means, point) == formula.average(point.world) }
  } by {
    sum_is_its_terms(formula, terms, point.world)
    if knowledge.fits(point.world) { means_add(terms, means, point) }
  }
}

proof fn sum_has_variance(
  formula: Factored,
  terms: [Factored],
  variances: [Factored],
  knowledge: Knowledge,
) {
  require every point: Point { formula.at(point) == sum_at(terms, point) }
  require every world: World {
    if knowledge.fits(world) { parts_split_mutually(terms, world) }
  }

  require variances.size == terms.size,
    every i in 0..terms.size { has_variance(terms[i], variances[i], knowledge) }
  claim every point: Point {
    if knowledge.fits(point.world) {
      sum_at(variances, point) == formula.covariance(formula, point.world)
    }
  } by {
    sum_is_its_terms(formula, terms, point.world)
    if knowledge.fits(point.world) { variances_add(terms, variances, point) }
  }
}

proof fn product_has_mean(
  formula: Factored,
  factors: [Factored],
  means: [Factored],
  knowledge: Knowledge,
) {
  require every point: Point { formula.at(point) == product_at(factors, point) }
  require every world: World {
    if knowledge.fits(world) { parts_split_mutually(factors, world) }
  }

  require means.size == factors.size,
    every i in 0..factors.size { has_mean(factors[i], means[i], knowledge) }
  claim every point: Point {
    if knowledge.fits(point.world) { product_at(means, point) == formula.average(point.world) }
  } by {
    product_is_its_factors(formula, factors, point.world)
    if knowledge.fits(point.world) { means_multiply(factors, means, point) }
  }
}

// Whether the lists give the mean square and the squared mean of these factors' product.
spec fn are_gathered(
  factors: [Factored],
  knowledge: Knowledge,
  outside: [Factored],
  mean_squares: [Factored],
  squared_means: [Factored],
) -> Bool {
  every point: Point {
    if knowledge.fits(point.world) {
      scale = product_at(outside, point)
      scale.times(product_at(mean_squares, point)) == product_mean_square(factors, point.world)
        and scale.times(product_at(squared_means, point))
          == squared(product_mean(factors, point.world))
    }
  }
}

spec fn are_differences(
  variances: [Factored],
  mean_squares: [Factored],
  squared_means: [Factored],
) -> Bool {
  mean_squares.size == variances.size
    and squared_means.size == variances.size
    and every i in 0..variances.size {
      every point: Point {
        mean_squares[i].at(point) == variances[i].at(point).plus(squared_means[i].at(point))
      }
    }
}

proof fn nothing_is_gathered(
  factors: [Factored],
  knowledge: Knowledge,
  outside: [Factored],
  mean_squares: [Factored],
  squared_means: [Factored],
) {
  require factors.size == 0, outside.size == 0, mean_squares.size == 0, squared_means.size == 0
  claim are_gathered(factors, knowledge, outside, mean_squares, squared_means)

  prove every world: World {
    if world.is_distribution() {
      product_mean(factors, world) == one() and product_mean_square(factors, world) == one()
    }
  } by {
    no_factors_yet(factors, world)
  }
}

// The next factor's share may be multiplied in on the outside or on the inside.
proof fn factor_is_gathered(
  factors: [Factored],
  done: Int,
  knowledge: Knowledge,
  outside: [Factored],
  mean_squares: [Factored],
  squared_means: [Factored],
) {
  require 0 <= done < factors.size
  require every world: World {
    if knowledge.fits(world) { parts_split_mutually(factors, world) }
  }

  require are_gathered(factors[..done], knowledge, outside, mean_squares, squared_means)

  spec factor = factors[done]
  claim every point: Point {
    world = point.world
    (scale, squared_mean) = (product_at(outside, point), squared(factor.average(world)))
    mean_square = factor.covariance(factor, world).plus(squared_mean)
    if knowledge.fits(world) {
      is_product(
        product_mean_square(factors[..done + 1], world),
        scale,
        product_at(mean_squares, point),
        mean_square,
      )
        and is_product(
          squared(product_mean(factors[..done + 1], world)),
          scale,
          product_at(squared_means, point),
          squared_mean,
        )
    }
  } by {
    world = point.world
    if knowledge.fits(world) {
      (before, average) = (product_mean(factors[..done], world), factor.average(world))
      scale = product_at(outside, point)
      last_factor_splits(factors[..done + 1], factors[..done], factor, world)
      laws.times_exchanges(before, average, before, average)
      either_side(scale, product_at(squared_means, point), squared(average))
      either_side(
        scale,
        product_at(mean_squares, point),
        factor.covariance(factor, world).plus(squared(average)),
      )
    }
  }
}

spec fn is_product(total: Number, outside: Number, inside: Number, share: Number) -> Bool {
  total == outside.times(share).times(inside) and total == outside.times(inside.times(share))
}

proof fn either_side(outside: Number, inside: Number, share: Number) {
  claim is_product(outside.times(inside).times(share), outside, inside, share)

  laws.times_regroups(outside, share, inside)
}

proof fn gathered_variance(
  factors: [Factored],
  knowledge: Knowledge,
  outside: [Factored],
  mean_squares: [Factored],
  squared_means: [Factored],
  variances: [Factored],
) {
  require are_gathered(factors, knowledge, outside, mean_squares, squared_means)
  require are_differences(variances, mean_squares, squared_means)
  claim every point: Point {
    inside = product_at(mean_squares, point).minus(product_at(squared_means, point))
    (variances.size != 1 or variances[0].at(point) == inside)
      and if knowledge.fits(point.world) {
        product_at(outside, point).times(inside) == product_variance(factors, point.world)
      }
  } by {
    laws.difference_scales(
      product_at(outside, point),
      product_at(mean_squares, point),
      product_at(squared_means, point),
    )
    if variances.size == 1 {
      laws.minus_undoes(variances[0].at(point), squared_means[0].at(point))
    }
  }
}
