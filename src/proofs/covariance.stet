// Why adding up pairs of terms, and skipping the independent ones, gives a covariance.

part of knowledge

// Whether this is the term of a polynomial that a loop visits at `index`.
spec fn Knowledge.is_term(self, term: AveragedTerm, polynomial: Polynomial, index: Int) -> Bool {
  term.random == random_part(polynomial, index)
    and @has_mean(term)
    and every point: Point { term.value.at(point) == polynomial.term(index, point) }
}

spec fn Knowledge.has_mean(self, term: AveragedTerm) -> Bool {
  opaque
  every point: Point {
    if @fits(point.world) { term.mean.at(point) == term.value.average(point.world) }
  }
}

// The covariance of two terms.
spec fn pair(left: Polynomial, row: Int, right: Polynomial, column: Int, world: World) -> Number {
  world.covariance(
    draw => left.term(row, Point { world, draw }),
    draw => right.term(column, Point { world, draw }),
  )
}

// The covariance from the pairs in the earlier rows, and in the earlier columns of this one.
spec fn pairs(left: Polynomial, row: Int, right: Polynomial, column: Int, world: World) -> Number {
  opaque
  earlier_rows = world.covariance(
    draw => left.first_terms(row, Point { world, draw }),
    draw => right.first_terms(right.terms.size, Point { world, draw }),
  )

  earlier_columns = world.covariance(
    draw => left.term(row, Point { world, draw }),
    draw => right.first_terms(column, Point { world, draw }),
  )

  earlier_rows.plus(earlier_columns)
}

spec fn Knowledge.has_pairs(
  self,
  products: Polynomial,
  means: Polynomial,
  left: Polynomial,
  row: Int,
  right: Polynomial,
  column: Int,
) -> Bool {
  every point: Point {
    if @fits(point.world) {
      products.average(point.world).minus(means.at(point))
        == pairs(left, row, right, column, point.world)
    }
  }
}

proof fn no_columns_yet(left: Polynomial, row: Int, right: Polynomial, world: World) {
  require world.is_distribution()
  claim pairs(left, row, right, 0, world) == world.covariance(
    draw => left.first_terms(row, Point { world, draw }),
    draw => right.first_terms(right.terms.size, Point { world, draw }),
  )

  averages.covariance_of_zero(
    world,
    draw => right.first_terms(0, Point { world, draw }),
    draw => left.term(row, Point { world, draw }),
  )
}

proof fn no_pairs_yet(
  knowledge: Knowledge,
  products: Polynomial,
  means: Polynomial,
  left: Polynomial,
  right: Polynomial,
) {
  require every point: Point { products.at(point) == zero() and means.at(point) == zero() }
  claim knowledge.has_pairs(products, means, left, 0, right, 0)

  prove every world: World {
    if world.is_distribution() {
      products.average(world) == zero() and pairs(left, 0, right, 0, world) == zero()
    }
  } by {
    no_columns_yet(left, 0, right, world)
    averages.average_of_fixed(world, zero(), draw => products.at(Point { world, draw }))
    averages.covariance_of_zero(
      world,
      draw => left.first_terms(0, Point { world, draw }),
      draw => right.first_terms(right.terms.size, Point { world, draw }),
    )
  }
}

proof fn one_more_pair(left: Polynomial, row: Int, right: Polynomial, column: Int, world: World) {
  require 0 <= column < right.terms.size
  claim pairs(left, row, right, column + 1, world)
    == pairs(left, row, right, column, world).plus(pair(left, row, right, column, world))

  right.next_term(column)
  averages.covariance_adds(
    world,
    draw => right.first_terms(column, Point { world, draw }),
    draw => right.term(column, Point { world, draw }),
    draw => right.first_terms(column + 1, Point { world, draw }),
    draw => left.term(row, Point { world, draw }),
  )

  laws.plus_regroups(
    world.covariance(
      draw => left.first_terms(row, Point { world, draw }),
      draw => right.first_terms(right.terms.size, Point { world, draw }),
    ),
    world.covariance(
      draw => left.term(row, Point { world, draw }),
      draw => right.first_terms(column, Point { world, draw }),
    ),
    pair(left, row, right, column, world),
  )
}

proof fn split_pair_is_zero(
  left: Polynomial,
  row: Int,
  right: Polynomial,
  column: Int,
  world: World,
) {
  require 0 <= row < left.terms.size, 0 <= column < right.terms.size
  require world.splits(powers_of(random_part(left, row)), powers_of(random_part(right, column)))
  claim pair(left, row, right, column, world) == zero()

  (a, x) = (scale_of(left, row, world), random_part(left, row))
  (b, y) = (scale_of(right, column, world), random_part(right, column))
  averages.products_split(world, x, y)
  scale_comes_out(left, row, world)
  scale_comes_out(right, column, world)
  prove every draw: Values {
    left.term(row, Point { world, draw }).times(right.term(column, Point { world, draw }))
      == a.times(b).times(draw.product(x).times(draw.product(y)))
  } by {
    laws.times_exchanges(a, draw.product(x), b, draw.product(y))
  }

  averages.average_scales(
    world,
    a.times(b),
    draw => draw.product(x).times(draw.product(y)),
    draw => left.term(row, Point { world, draw }).times(right.term(column, Point { world, draw })),
  )

  term_average(left, row, world)
  term_average(right, column, world)
  laws.times_exchanges(a, b, world.moment(x), world.moment(y))
  laws.minus_itself(a.times(b).times(world.moment(x).times(world.moment(y))))
}

proof fn pair_is_skipped(
  knowledge: Knowledge,
  products: Polynomial,
  means: Polynomial,
  left: Polynomial,
  row: Int,
  right: Polynomial,
  column: Int,
) {
  require 0 <= row < left.terms.size, 0 <= column < right.terms.size
  require knowledge.has_pairs(products, means, left, row, right, column)
  require every world: World {
    if knowledge.fits(world) {
      world.splits(powers_of(random_part(left, row)), powers_of(random_part(right, column)))
    }
  }

  claim knowledge.has_pairs(products, means, left, row, right, column + 1)

  prove every world: World {
    if knowledge.fits(world) {
      pairs(left, row, right, column + 1, world) == pairs(left, row, right, column, world)
    }
  } by {
    one_more_pair(left, row, right, column, world)
    split_pair_is_zero(left, row, right, column, world)
  }
}

proof fn pair_is_added(
  knowledge: Knowledge,
  before: (Polynomial, Polynomial),
  products: Polynomial,
  means: Polynomial,
  left: Polynomial,
  row: Int,
  s: AveragedTerm,
  right: Polynomial,
  column: Int,
  t: AveragedTerm,
) {
  require 0 <= column < right.terms.size
  require knowledge.has_pairs(before.0, before.1, left, row, right, column)
  require knowledge.is_term(s, left, row), knowledge.is_term(t, right, column)
  require every point: Point {
    products.at(point) == before.0.at(point).plus(s.value.at(point).times(t.value.at(point)))
      and means.at(point) == before.1.at(point).plus(s.mean.at(point).times(t.mean.at(point)))
  }

  claim knowledge.has_pairs(products, means, left, row, right, column + 1)

  prove every point: Point {
    if knowledge.fits(point.world) {
      products.average(point.world).minus(means.at(point))
        == pairs(left, row, right, column + 1, point.world)
    }
  } by {
    world = point.world
    one_more_pair(left, row, right, column, world)
    averages.covariance_same(
      world,
      draw => left.term(row, Point { world, draw }),
      draw => right.term(column, Point { world, draw }),
      draw => s.value.at(Point { world, draw }),
      draw => t.value.at(Point { world, draw }),
    )

    averages.average_adds(
      world,
      draw => before.0.at(Point { world, draw }),
      draw => s.value.at(Point { world, draw }).times(t.value.at(Point { world, draw })),
      draw => products.at(Point { world, draw }),
    )

    laws.differences_add(
      before.0.average(world),
      world.average(draw => {
        s.value.at(Point { world, draw }).times(t.value.at(Point { world, draw }))
      }),
      before.1.at(point),
      s.mean.at(point).times(t.mean.at(point)),
    )
  }
}

proof fn row_is_done(left: Polynomial, row: Int, right: Polynomial) {
  require 0 <= row < left.terms.size
  claim every world: World {
    if world.is_distribution() {
      pairs(left, row + 1, right, 0, world) == pairs(left, row, right, right.terms.size, world)
    }
  } by {
    no_columns_yet(left, row + 1, right, world)
    left.next_term(row)
    averages.covariance_adds(
      world,
      draw => left.first_terms(row, Point { world, draw }),
      draw => left.term(row, Point { world, draw }),
      draw => left.first_terms(row + 1, Point { world, draw }),
      draw => right.first_terms(right.terms.size, Point { world, draw }),
    )
  }
}

proof fn rows_are_done(left: Polynomial, right: Polynomial) {
  claim every world: World {
    if world.is_distribution() {
      pairs(left, left.terms.size, right, 0, world) == left.covariance(right, world)
    }
  } by {
    no_columns_yet(left, left.terms.size, right, world)
    averages.covariance_same(
      world,
      draw => left.first_terms(left.terms.size, Point { world, draw }),
      draw => right.first_terms(right.terms.size, Point { world, draw }),
      draw => left.at(Point { world, draw }),
      draw => right.at(Point { world, draw }),
    )
  }
}

proof fn covariance_from_moments(left: Text, right: Text, pair: Product<Text>, world: World) {
  require powers.is_product(pair, Product<Text>.of(left), Product<Text>.of(right))
  claim covariance_of(left, right, world) == world.moment(pair)
    .minus(world.moment(Product<Text>.of(left)).times(world.moment(Product<Text>.of(right))))

  (x, y) = (Product<Text>.of(left), Product<Text>.of(right))
  prove every draw: Values { draw.product(pair) == draw.of(left).times(draw.of(right)) } by {
    powers.symbols_multiply(x, y, pair, draw)
  }

  averages.average_same(
    world,
    draw => draw.product(pair),
    draw => draw.of(left).times(draw.of(right)),
  )
  averages.average_same(world, draw => draw.product(x), draw => draw.of(left))
  averages.average_same(world, draw => draw.product(y), draw => draw.of(right))
}
