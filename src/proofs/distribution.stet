// What a declared distribution says about a world.

part of distribution

// The distribution with its parameters' values put in.
pub spec fn Distribution.at(self, point: Point) -> Shape {
  match self {
    :normal(mean, variance) => :normal(mean.at(point), variance.at(point))
    :uniform(low, high) => :uniform(low.at(point), high.at(point))
    :triangular(low, peak, high) => :triangular(low.at(point), peak.at(point), high.at(point))
    :table(rows) => :table(chances_at(rows, point))
  }
}

pub spec fn chances_at(rows: [TableRow], point: Point) -> [Chance] {
  rows.map(row => Chance { value: row.value.at(point), chance: row.chance.at(point) })
}

// Whether these are a distribution's moments, wherever its parameters are possible.
spec fn Distribution.has_moments(self, moments: Map<Exponent, Polynomial>) -> Bool {
  every n, moment in moments {
    every point: Point {
      if @at(point).is_possible() { moment.at(point) == @at(point).moment(n) }
    }
  }
}

spec fn table_sum(rows: [TableRow], n: Int, point: Point) -> Number {
  sum_over(rows, row => row.chance.at(point).times(row.value.at(point).power(n)))
}

proof fn next_row_adds(rows: [TableRow], done: Int, n: Int) {
  require 0 <= done < rows.size
  claim every point: Point {
    table_sum(rows[..done + 1], n, point) == table_sum(rows[..done], n, point)
      .plus(rows[done].chance.at(point).times(rows[done].value.at(point).power(n)))
  } by {
    sums.sum_steps(rows, done, row => row.chance.at(point).times(row.value.at(point).power(n)))
  }
}

proof fn table_sum_is_moment(rows: [TableRow], n: Int, point: Point) {
  claim table_sum(rows, n, point) == Shape.table(chances_at(rows, point)).moment(n)

  sums.sum_matches(
    rows,
    chances_at(rows, point),
    row => row.chance.at(point).times(row.value.at(point).power(n)),
    row => row.chance.times(row.value.power(n)),
  )
}

pub spec fn Distribution.holds_in(self, name: Text, world: World) -> Bool {
  opaque
  every draw: Values { has_shape(world, name, @at(Point { world, draw })) }
}

// Whether all the distributions and the groups are true of a world.
pub spec fn Distributions.hold_in(self, world: World) -> Bool {
  opaque
  (every name, distribution in @by_symbol { distribution.holds_in(name, world) })
    and every group in @groups { are_jointly_normal(world, group.keys()) }
}

pub proof fn Distributions.give_shape(self, name: Text, point: Point) {
  require @hold_in(point.world), @by_symbol.has(name)
  claim has_shape(point.world, name, @by_symbol[name].at(point))
  claim @by_symbol[name].at(point).is_possible()

  unfold @hold_in(point.world)
}

// Whether one group has all of a product's symbols.
pub spec fn Distributions.cover(self, product: Product<Text>) -> Bool {
  opaque
  any group in @groups {
    every factor in product.factors { group.has(factor.base) }
  }
}

pub proof fn Distributions.cover_lower(self, product: Product<Text>) {
  require @cover(product)
  claim every at in 0..product.factors.size { @cover(product.lowered(at)) }
}

pub proof fn Distributions.give_stein(self, product: Product<Text>, world: World) {
  require @hold_in(world), @cover(product)
  claim obeys_stein(world, product)

  unfold @hold_in(world)
  unfold @cover(product)
  prove every group in @groups {
    if powers_of(product).uses_only(group.keys()) { obeys_stein(world, product) }
  } by {
    unfold are_jointly_normal(world, group.keys())
  }
}
