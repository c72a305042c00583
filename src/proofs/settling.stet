// Why the moments that are worked out from distributions and groups are a world's own.

part of knowledge

// Whether these are true in every world that fits.
spec fn Knowledge.entails(self, moments: Moments) -> Bool {
  every product, value in moments { @is_moment(product, value) }
}

spec fn Knowledge.is_moment(self, product: Product<Text>, value: Polynomial) -> Bool {
  opaque
  every point: Point {
    if @fits(point.world) { value.at(point) == point.world.moment(product) }
  }
}

spec fn Knowledge.entails_covariances(self, covariances: Covariances) -> Bool {
  every pair, value in covariances { @is_covariance(pair.0, pair.1, value) }
}

spec fn Knowledge.is_covariance(self, left: Text, right: Text, value: Polynomial) -> Bool {
  opaque
  every point: Point {
    if @fits(point.world) { value.at(point) == covariance_of(left, right, point.world) }
  }
}

spec fn weighted_at(terms: [Weighted], point: Point) -> Number {
  decreases terms.size

  last = terms.last() else return zero()
  weighted_at(terms[..terms.size - 1], point)
    .plus(last.weight.at(point).times(point.world.moment(last.product)))
}

proof fn empty_product_averages_one(
  knowledge: Knowledge,
  product: Product<Text>,
  value: Polynomial,
) {
  require product.is_one(), every point: Point { value.at(point) == one() }
  claim knowledge.is_moment(product, value)

  prove every world: World {
    if world.is_distribution() { world.moment(product) == one() }
  } by {
    averages.average_of_fixed(world, one(), draw => draw.product(product))
  }
}

proof fn covariance_from_moments(left: Text, right: Text, pair: Product<Text>, world: World) {
  require powers.is_product(pair, Product<Text>.of(left), Product<Text>.of(right))
  claim covariance_of(left, right, world) == world.moment(pair)
    .minus(world.moment(Product<Text>.of(left)).times(world.moment(Product<Text>.of(right))))

  (x, y) = (Product<Text>.of(left), Product<Text>.of(right))
  prove every draw: Values { draw.product(pair) == draw.of(left).times(draw.of(right)) } by {
    powers.symbols_multiply(x, y, pair, draw)
  }

  averages.average_same(
    world,
    draw => draw.product(pair),
    draw => draw.of(left).times(draw.of(right)),
  )
  averages.average_same(world, draw => draw.product(x), draw => draw.of(left))
  averages.average_same(world, draw => draw.product(y), draw => draw.of(right))
}

proof fn power_is_settled(knowledge: Knowledge, name: Text, n: Int, moment: Polynomial) {
  require knowledge.distributions.by_symbol.has(name), 1 <= n <= Int.max_value()
  require every point: Point {
    shape = knowledge.distributions.by_symbol[name].at(point)
    if shape.is_possible() { moment.at(point) == shape.moment(n) }
  }

  claim knowledge.is_moment(Product<Text>.of(name, n), moment)

  prove every point: Point {
    if knowledge.fits(point.world) {
      moment.at(point) == point.world.moment(Product<Text>.of(name, n))
    }
  } by {
    knowledge.distributions.give_shape(name, point)
  }
}
