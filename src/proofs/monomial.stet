// Why multiplying monomials multiplies their values.

part of monomial

pub proof fn monomials_multiply(a: Monomial, b: Monomial, both: Monomial) {
  require powers.is_product(both.constants, a.constants, b.constants)
  require powers.is_product(both.moments, a.moments, b.moments)
  require powers.is_product(both.random, a.random, b.random)
  claim every point: Point { both.at(point) == a.at(point).times(b.at(point)) } by {
    (world, draw) = (point.world, point.draw)
    powers.symbols_multiply(a.constants, b.constants, both.constants, world.constants)
    powers.values_multiply(
      a.moments.factors,
      b.moments.factors,
      both.moments.factors,
      moment => world.moment(moment.product),
    )

    laws.times_exchanges(
      world.constants.product(a.constants),
      world.constants.product(b.constants),
      value_of(a.moments.factors, moment => world.moment(moment.product)),
      value_of(b.moments.factors, moment => world.moment(moment.product)),
    )

    laws.times_exchanges(
      a.outside(world),
      b.outside(world),
      draw.product(a.random),
      draw.product(b.random),
    )
  }
}
