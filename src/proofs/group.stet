// Why a group's rows are the covariances of its symbols.

part of group

// Whether two symbols have this covariance wherever the knowledge and the values are true.
spec fn are_covariant(
  left: Text,
  right: Text,
  covariance: Number,
  values: Replacements,
  knowledge: Knowledge,
) -> Bool {
  opaque
  every point: Point {
    if knowledge.fits(point.world) and are_true_values(values, point) {
      covariance_of(left, right, point.world) == covariance
    }
  }
}

proof fn independent_are_uncorrelated(
  left: Text,
  right: Text,
  values: Replacements,
  knowledge: Knowledge,
) {
  require every world: World {
    if knowledge.fits(world) {
      world.splits(powers_of(Product<Text>.of(left)), powers_of(Product<Text>.of(right)))
    }
  }

  claim are_covariant(left, right, zero(), values, knowledge)

  (x, y) = (Product<Text>.of(left), Product<Text>.of(right))
  prove every world: World {
    if knowledge.fits(world) { covariance_of(left, right, world) == zero() }
  } by {
    averages.products_split(world, x, y)
    laws.minus_itself(world.moment(x).times(world.moment(y)))
    averages.covariance_same(
      world,
      draw => draw.product(x),
      draw => draw.product(y),
      draw => draw.of(left),
      draw => draw.of(right),
    )
  }
}

proof fn rows_are_real(
  rows: [CovarianceRow],
  names: [Text],
  values: Replacements,
  knowledge: Knowledge,
) {
  require rows.size == names.size,
    every i, row in rows {
      every j in i..names.size {
        are_covariant(names[i], names[j], entry_in(row, j - i), values, knowledge)
      }
    }

  claim every point: Point {
    if point.world.is_real() and knowledge.fits(point.world) and are_true_values(values, point) {
      are_real(rows, 0)
    }
  } by {
    symbols_are_real(rows, names, point.world)
  }
}
