// Why the moments that are worked out from distributions and groups are a world's own.

part of knowledge

// Whether these are true in every world that fits.
spec fn Knowledge.entails(self, moments: Moments) -> Bool {
  every product, value in moments { @is_moment(product, value) }
}

spec fn Knowledge.is_moment(self, product: Product<Text>, value: Polynomial) -> Bool {
  opaque
  every point: Point {
    if @fits(point.world) { value.at(point) == point.world.moment(product) }
  }
}

spec fn Knowledge.entails_covariances(self, covariances: Covariances) -> Bool {
  every pair, value in covariances { @is_covariance(pair.0, pair.1, value) }
}

spec fn Knowledge.is_covariance(self, left: Text, right: Text, value: Polynomial) -> Bool {
  opaque
  every point: Point {
    if @fits(point.world) { value.at(point) == covariance_of(left, right, point.world) }
  }
}

spec fn weighted_at(terms: [Weighted], point: Point) -> Number {
  decreases terms.size

  last = terms.last() else return zero()
  weighted_at(terms[..terms.size - 1], point)
    .plus(last.weight.at(point).times(point.world.moment(last.product)))
}

proof fn empty_product_averages_one(
  knowledge: Knowledge,
  product: Product<Text>,
  value: Polynomial,
) {
  require product.is_one(), every point: Point { value.at(point) == one() }
  claim knowledge.is_moment(product, value)

  prove every world: World {
    if world.is_distribution() { world.moment(product) == one() }
  } by {
    averages.average_of_fixed(world, one(), draw => draw.product(product))
  }
}

proof fn power_is_settled(knowledge: Knowledge, name: Text, n: Int, moment: Polynomial) {
  require knowledge.distributions.by_symbol.has(name), 1 <= n <= Int.max_value()
  require every point: Point {
    shape = knowledge.distributions.by_symbol[name].at(point)
    if shape.is_possible() { moment.at(point) == shape.moment(n) }
  }

  claim knowledge.is_moment(Product<Text>.of(name, n), moment)

  prove every point: Point {
    if knowledge.fits(point.world) {
      moment.at(point) == point.world.moment(Product<Text>.of(name, n))
    }
  } by {
    knowledge.distributions.give_shape(name, point)
  }
}
