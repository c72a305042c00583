// Why learning a fact rules out just the worlds in which it's false.

part of knowledge

// The product of the deviations of a product's first few factors.
spec fn deviations(product: Product<Text>, count: Int, point: Point) -> Number {
  factors = product.factors[..max(0, min(count, product.factors.size))]
  value_of(factors, name => point.world.deviation(name, point.draw))
}

proof fn next_deviation_multiplies(product: Product<Text>, done: Int) {
  require 0 <= done < product.factors.size

  spec factor = product.factors[done]
  spec symbol = Product<Text>.of(factor.base)

  claim every point: Point {
    deviation = point.draw.of(factor.base).minus(point.world.moment(symbol))
    deviations(product, done + 1, point)
      == deviations(product, done, point).times(deviation.power(factor.exponent))
  } by {
    name = factor.base
    single = symbol
    averages.average_same(point.world, draw => draw.product(single), draw => draw.of(name))
    sums.product_steps(
      product.factors,
      done,
      each => point.world.deviation(each.base, point.draw).power(each.exponent),
    )
  }
}

proof fn deviations_average(knowledge: Knowledge, centered: Polynomial, product: Product<Text>) {
  require every point: Point {
    if knowledge.fits(point.world) {
      centered.at(point) == deviations(product, product.factors.size, point)
    }
  }

  claim every world: World {
    if knowledge.fits(world) { centered.average(world) == world.central_moment(product) }
  } by {
    averages.average_same(
      world,
      draw => centered.at(Point { world, draw }),
      draw => value_of(product.factors, name => world.deviation(name, draw)),
    )
  }
}

// Whether a polynomial is what's known so far of a fact's moment.
spec fn Knowledge.implies(self, fact: Fact, implied: Polynomial) -> Bool {
  every point: Point {
    if @fits(point.world) { implied.at(point) == fact.actual(point.world) }
  }
}

proof fn fact_is_implied(knowledge: Knowledge, fact: Fact, implied: Polynomial) {
  require knowledge.implies(fact, implied), implied == fact.value
  claim every world: World {
    if knowledge.fits(world) { fact.holds_in(world) }
  } by {
    equals_have_one_value(implied, fact.value)
  }
}

proof fn fact_is_stored(
  before: Knowledge,
  after: Knowledge,
  fact: Fact,
  implied: Polynomial,
  solved: Polynomial,
) {
  require before.implies(fact, implied), identical(after.independence, before.independence)
  require identical(after.distributions, before.distributions),
    identical(after.correlations, before.correlations)
  require identical(
    after.known.entry_list(),
    before.known.entry_list() + [MapEntry { key: fact.product, value: solved }],
  )

  require every point: Point {
    solved.at(point)
      == point.world.moment(fact.product).minus(implied.at(point)).plus(fact.value.at(point))
  }

  claim every world: World {
    after.fits(world) == (before.fits(world) and fact.holds_in(world))
  } by {
    if before.fits(world) {
      prove every draw: Values {
        (solved.at(Point { world, draw }) == world.moment(fact.product))
          == (fact.value.at(Point { world, draw }) == fact.actual(world))
      } by {
        point = Point { world, draw }
        laws.solving(world.moment(fact.product), implied.at(point), fact.value.at(point))
      }
    }
  }
}
