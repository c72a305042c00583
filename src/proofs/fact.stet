// Why a pair's central moment is its covariance.

part of fact

proof fn pair_is_covariance(left: Text, right: Text, pair: Product<Text>, world: World) {
  require world.is_distribution()
  require powers.is_product(pair, Product<Text>.of(left), Product<Text>.of(right))
  claim world.central_moment(pair) == covariance_of(left, right, world)

  prove every draw: Values {
    value_of(pair.factors, name => world.deviation(name, draw))
      == world.deviation(left, draw).times(world.deviation(right, draw))
  } by {
    (x, y) = (Product<Text>.of(left), Product<Text>.of(right))
    powers.values_multiply(x.factors, y.factors, pair.factors, name => world.deviation(name, draw))
  }

  averages.average_same(
    world,
    draw => value_of(pair.factors, name => world.deviation(name, draw)),
    draw => world.deviation(left, draw).times(world.deviation(right, draw)),
  )

  averages.deviations_covary(world, left, right)
}
