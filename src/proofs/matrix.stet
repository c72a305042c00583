// Why neither elimination nor a witness refuses the covariances of a real distribution.

part of matrix

// Zero, a symbol, or one quantity plus a multiple of another.
pub spec type Quantity = nothing | symbol(Text) | sum(Quantity, Number, Quantity)

spec fn Quantity.at(self, draw: Values) -> Number {
  match self {
    :nothing => zero()
    :symbol(name) => draw.of(name)
    :sum(first, factor, second) => first.at(draw).plus(factor.times(second.at(draw)))
  }
}

spec fn Quantity.covariance(self, other: Quantity, world: World) -> Number {
  opaque
  world.covariance(draw => @at(draw), draw => other.at(draw))
}

pub spec fn entry_in(row: [Rational], offset: Int) -> Number {
  if 0 <= offset < row.size { row[offset].value() } else { zero() }
}

pub spec fn is_triangle(rows: [CovarianceRow]) -> Bool {
  every at, row in rows { row.size <= rows.size - at }
}

// Whether the rows from `first` on have the covariances of these quantities.
spec fn describe(rows: [CovarianceRow], first: Int, quantities: [Quantity], world: World) -> Bool {
  quantities.size == rows.size and first >= 0 and every i in first..rows.size {
    every j in i..rows.size {
      entry_in(rows[i], j - i) == quantities[i].covariance(quantities[j], world)
    }
  }
}

// Whether some real distribution has the rows from `first` on.
pub spec fn are_real(rows: [CovarianceRow], first: Int) -> Bool {
  opaque
  any world: World {
    any quantities: List<Quantity> { world.is_real() and describe(rows, first, quantities, world) }
  }
}

pub proof fn symbols_are_real(rows: [CovarianceRow], names: [Text], world: World) {
  require world.is_real(), rows.size == names.size
  require every i in 0..rows.size {
    every j in i..rows.size {
      entry_in(rows[i], j - i) == covariance_of(names[i], names[j], world)
    }
  }

  claim are_real(rows, 0)

  quantities = names.map(name => Quantity.symbol(name))
  prove every i in 0..rows.size {
    every j in i..rows.size {
      quantities[i].covariance(quantities[j], world) == covariance_of(names[i], names[j], world)
    }
  } by {
    symbols_covary(names[i], names[j], world)
  }
}

proof fn symbols_covary(x: Text, y: Text, world: World) {
  claim Quantity.symbol(x).covariance(Quantity.symbol(y), world) == covariance_of(x, y, world)

  (a, b) = (Quantity.symbol(x), Quantity.symbol(y))
  averages.covariance_same(
    world,
    draw => a.at(draw),
    draw => b.at(draw),
    draw => draw.of(x),
    draw => draw.of(y),
  )
}

// A variance isn't negative, and one of 0 leaves no room for a covariance.
proof fn first_row_is_bounded(rows: [CovarianceRow], at: Int) {
  require 0 <= at < rows.size, is_triangle(rows)
  claim if are_real(rows, at) {
    are_real(rows, at + 1)
      and not entry_in(rows[at], 0).is_negative()
      and (entry_in(rows[at], 0) != zero() or every entry in rows[at] { entry.value() == zero() })
  }

  prove every world: World {
    every quantities: List<Quantity> {
      if world.is_real() and describe(rows, at, quantities, world) {
        describe(rows, at + 1, quantities, world)
          and not entry_in(rows[at], 0).is_negative()
          and (entry_in(rows[at], 0) != zero()
            or every entry in rows[at] { entry.value() == zero() })
      }
    }
  } by {
    if world.is_real() and describe(rows, at, quantities, world) {
      pair_is_bounded(quantities[at], quantities[at], world)
      prove every offset in 0..rows[at].size {
        entry_in(rows[at], 0) != zero() or rows[at][offset].value() == zero()
      } by {
        pair_is_bounded(quantities[at], quantities[at + offset], world)
        prove entry_in(rows[at], at + offset - at)
          == quantities[at].covariance(quantities[at + offset], world)
      }
    }
  }
}

proof fn pair_is_bounded(x: Quantity, y: Quantity, world: World) {
  require world.is_real()
  claim not x.covariance(x, world).is_negative()
  claim x.covariance(x, world) != zero() or x.covariance(y, world) == zero()

  bounds.variance_is_not_negative(world, draw => x.at(draw))
  bounds.covariance_is_bounded(world, draw => x.at(draw), draw => y.at(draw))
  laws.sign_of_product(x.covariance(y, world), x.covariance(y, world))
  laws.sign_of_negation(x.covariance(y, world).times(x.covariance(y, world)))
}

// The multiple of the pivot's quantity that's added to the one `offset` places after it.
spec fn factor_for(pivot: [Rational], offset: Int) -> Number {
  entry_in(pivot, offset).times(entry_in(pivot, 0).inverse()).negated()
}

spec fn has_multiple(
  after: [Rational],
  before: [Rational],
  pivot: [Rational],
  offset: Int,
) -> Bool {
  every index: Int {
    if index >= 0 {
      entry_in(after, index) == entry_in(before, index)
        .plus(factor_for(pivot, offset).times(entry_in(pivot, offset + index)))
    }
  }
}

spec fn is_eliminated(before: [CovarianceRow], after: [CovarianceRow], at: Int) -> Bool {
  0 <= at < before.size
    and after.size == before.size
    and every i in at + 1..before.size { has_multiple(after[i], before[i], before[at], i - at) }
}

proof fn elimination_keeps_real(before: [CovarianceRow], after: [CovarianceRow], at: Int) {
  require is_eliminated(before, after, at), entry_in(before[at], 0) != zero()
  claim if are_real(before, at) { are_real(after, at + 1) }

  prove every world: World {
    every quantities: List<Quantity> {
      if world.is_real() and describe(before, at, quantities, world) { are_real(after, at + 1) }
    }
  } by {
    if world.is_real() and describe(before, at, quantities, world) {
      rests_are_real(before, after, at, quantities, world)
    }
  }
}

// The new rows describe what's left of each quantity.
proof fn rests_are_real(
  before: [CovarianceRow],
  after: [CovarianceRow],
  at: Int,
  quantities: [Quantity],
  world: World,
) {
  require is_eliminated(before, after, at), entry_in(before[at], 0) != zero()
  require world.is_real(), describe(before, at, quantities, world)
  claim are_real(after, at + 1)

  rests = range_list(0, quantities.size)
    .map(i => Quantity.sum(quantities[i], factor_for(before[at], i - at), quantities[at]))
  prove every i in at + 1..after.size {
    every j in i..after.size {
      entry_in(after[i], j - i) == rests[i].covariance(rests[j], world)
    }
  } by {
    rests_covary(
      quantities[at],
      quantities[i],
      factor_for(before[at], i - at),
      quantities[j],
      factor_for(before[at], j - at),
      world,
    )
  }
}

// What's left of x is uncorrelated with the pivot, so it doesn't matter how much y has of that.
proof fn rests_covary(
  pivot: Quantity,
  x: Quantity,
  s: Number,
  y: Quantity,
  t: Number,
  world: World,
) {
  spec variance = pivot.covariance(pivot, world)

  require variance != zero(), s == pivot.covariance(x, world).times(variance.inverse()).negated()

  claim Quantity.sum(x, s, pivot).covariance(Quantity.sum(y, t, pivot), world)
    == x.covariance(y, world).plus(s.times(pivot.covariance(y, world)))

  shared = pivot.covariance(x, world)
  sum_covaries(x, s, pivot, pivot, world)
  sum_covaries(x, s, pivot, y, world)
  sum_covaries(y, t, pivot, Quantity.sum(x, s, pivot), world)
  laws.negation_distributes(shared.times(variance.inverse()), variance)
  laws.times_swaps(shared, variance, variance.inverse())
  laws.inverse_undoes(shared, variance)
  laws.minus_itself(shared)
}

proof fn sum_covaries(x: Quantity, factor: Number, y: Quantity, other: Quantity, world: World) {
  spec sum = Quantity.sum(x, factor, y)

  claim sum.covariance(other, world)
    == x.covariance(other, world).plus(factor.times(y.covariance(other, world)))
  claim other.covariance(sum, world) == sum.covariance(other, world)
  claim other.covariance(x, world) == x.covariance(other, world)

  averages.covariance_scales(
    world,
    factor,
    draw => y.at(draw),
    draw => factor.times(y.at(draw)),
    draw => other.at(draw),
  )
  averages.covariance_adds(
    world,
    draw => x.at(draw),
    draw => factor.times(y.at(draw)),
    draw => sum.at(draw),
    draw => other.at(draw),
  )
  averages.covariance_commutes(world, draw => x.at(draw), draw => other.at(draw))
}

// The weighted sum of the quantities from `first` on.
spec fn tail(quantities: [Quantity], weights: [Rational], first: Int) -> Quantity {
  decreases quantities.size - first

  if not (0 <= first < quantities.size) { return :nothing }
  :sum(tail(quantities, weights, first + 1), entry_in(weights, first), quantities[first])
}

// What the rows give for one quantity's covariance with such a sum of later ones.
spec fn tail_covariance(rows: [CovarianceRow], weights: [Rational], at: Int, first: Int) -> Number {
  decreases rows.size - first

  if not (0 <= at <= first < rows.size) { return zero() }
  tail_covariance(rows, weights, at, first + 1)
    .plus(entry_in(weights, first).times(entry_in(rows[at], first - at)))
}

// What the rows give for such a sum's variance.
spec fn tail_variance(rows: [CovarianceRow], weights: [Rational], first: Int) -> Number {
  decreases rows.size - first

  if not (0 <= first < rows.size) { return zero() }
  weight = entry_in(weights, first)
  tail_variance(rows, weights, first + 1)
    .plus(weight.times(tail_covariance(rows, weights, first, first + 1)))
    .plus(weight.times(tail_covariance(rows, weights, first, first)))
}

proof fn nothing_covaries(other: Quantity, world: World) {
  require world.is_real()
  claim other.covariance(Quantity.nothing, world) == zero()

  averages.covariance_of_zero(world, draw => Quantity.nothing.at(draw), draw => other.at(draw))
}

proof fn tail_covaries(
  rows: [CovarianceRow],
  weights: [Rational],
  at: Int,
  first: Int,
  quantities: [Quantity],
  world: World,
) {
  require world.is_real(), describe(rows, 0, quantities, world), 0 <= at <= first <= rows.size
  require at < rows.size
  decreases rows.size - first
  claim quantities[at].covariance(tail(quantities, weights, first), world)
    == tail_covariance(rows, weights, at, first)

  if first == rows.size {
    nothing_covaries(quantities[at], world)
  } else {
    (later, weight) = (tail(quantities, weights, first + 1), entry_in(weights, first))
    tail_covaries(rows, weights, at, first + 1, quantities, world)
    sum_covaries(later, weight, quantities[first], quantities[at], world)
    sum_covaries(quantities[first], weight, later, quantities[at], world)
  }
}

proof fn tail_varies(
  rows: [CovarianceRow],
  weights: [Rational],
  first: Int,
  quantities: [Quantity],
  world: World,
) {
  spec sum = tail(quantities, weights, first)

  require world.is_real(), describe(rows, 0, quantities, world), 0 <= first <= rows.size
  decreases rows.size - first

  claim sum.covariance(sum, world) == tail_variance(rows, weights, first)

  if first == rows.size {
    nothing_covaries(sum, world)
  } else {
    (later, weight) = (tail(quantities, weights, first + 1), entry_in(weights, first))
    tail_varies(rows, weights, first + 1, quantities, world)
    tail_covaries(rows, weights, first, first, quantities, world)
    tail_covaries(rows, weights, first, first + 1, quantities, world)
    sum_covaries(later, weight, quantities[first], sum, world)
    sum_covaries(later, weight, quantities[first], later, world)
  }
}

proof fn sum_has_variance(rows: [CovarianceRow], weights: [Rational]) {
  claim if are_real(rows, 0) { not tail_variance(rows, weights, 0).is_negative() }

  prove every world: World {
    every quantities: List<Quantity> {
      if world.is_real() and describe(rows, 0, quantities, world) {
        not tail_variance(rows, weights, 0).is_negative()
      }
    }
  } by {
    if world.is_real() and describe(rows, 0, quantities, world) {
      sum = tail(quantities, weights, 0)
      tail_varies(rows, weights, 0, quantities, world)
      pair_is_bounded(sum, sum, world)
    }
  }
}
