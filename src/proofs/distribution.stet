// What a declared distribution says about a world.

part of distribution

// The distribution with its parameters' values put in.
pub spec fn Distribution.at(self, point: Point) -> Shape {
  match self {
    :normal(mean, variance) => :normal(mean.at(point), variance.at(point))
    :uniform(low, high) => :uniform(low.at(point), high.at(point))
    :triangular(low, peak, high) => :triangular(low.at(point), peak.at(point), high.at(point))
    :table(rows) => :table(chances_at(rows, point))
  }
}

pub spec fn chances_at(rows: [Row], point: Point) -> [Chance] {
  rows.map(row => Chance { value: row.value.at(point), chance: row.chance.at(point) })
}

// Whether these are a distribution's moments, wherever its parameters are possible.
spec fn Distribution.has_moments(self, moments: Map<Exponent, Polynomial>) -> Bool {
  every n, moment in moments {
    every point: Point {
      if @at(point).is_possible() { moment.at(point) == @at(point).moment(n) }
    }
  }
}

spec fn table_sum(rows: [Row], n: Int, point: Point) -> Number {
  sum_over(rows, row => row.chance.at(point).times(row.value.at(point).power(n)))
}

proof fn next_row_adds(rows: [Row], done: Int, n: Int) {
  require 0 <= done < rows.size
  claim every point: Point {
    table_sum(rows[..done + 1], n, point) == table_sum(rows[..done], n, point)
      .plus(rows[done].chance.at(point).times(rows[done].value.at(point).power(n)))
  } by {
    sums.sum_steps(rows, done, row => row.chance.at(point).times(row.value.at(point).power(n)))
  }
}

proof fn table_sum_is_moment(rows: [Row], n: Int, point: Point) {
  claim table_sum(rows, n, point) == Shape.table(chances_at(rows, point)).moment(n)

  sums.sum_matches(
    rows,
    chances_at(rows, point),
    row => row.chance.at(point).times(row.value.at(point).power(n)),
    row => row.chance.times(row.value.power(n)),
  )
}
