// Why formulas whose symbols are independent are uncorrelated, and so are their squares.

part of factored

spec fn polynomial_terms(polynomial: Polynomial, world: World) -> [Term] {
  polynomial.terms.entry_list().map(term => Term {
    scale: term.value.value().times(term.key.outside(world)),
    powers: powers_of(term.key.random),
  })
}

// The terms that multiplying out would give, with none of them merged.
pub spec fn Factored.terms(self, world: World) -> [Term] {
  decreases (size(self), 0)

  match self {
    :whole(polynomial) => polynomial_terms(polynomial, world)
    :sum(parts) => sum_terms(parts, world)
    :product(parts) => product_terms(parts, world)
  }
}

spec fn sum_terms(parts: [Factored], world: World) -> [Term] {
  decreases (parts.sum(part => size(part)), 1)

  last = parts.last() else return []
  sum_terms(parts[..parts.size - 1], world) + last.terms(world)
}

spec fn product_terms(parts: [Factored], world: World) -> [Term] {
  decreases (parts.sum(part => size(part)), 1)

  last = parts.last() else return [Term { scale: one(), powers: Powers { factors: [] } }]
  expansion.multiplied(product_terms(parts[..parts.size - 1], world), last.terms(world))
}

proof fn polynomial_is_its_terms(polynomial: Polynomial, point: Point) {
  claim worth(polynomial_terms(polynomial, point.world), point.draw) == polynomial.at(point)

  (entries, terms) = (polynomial.terms.entry_list(), polynomial_terms(polynomial, point.world))
  prove every i in 0..entries.size { terms[i].at(point.draw) == term_at(entries[i], point) } by {
    (monomial, coefficient) = (entries[i].key, entries[i].value)
    laws.times_regroups(
      coefficient.value(),
      monomial.outside(point.world),
      point.draw.product(monomial.random),
    )
  }

  sums.sum_matches(terms, entries, term => term.at(point.draw), term => term_at(term, point))
}

proof fn formula_is_its_terms(formula: Factored, point: Point) {
  decreases (size(formula), 0)
  claim worth(formula.terms(point.world), point.draw) == formula.at(point)

  match formula {
    :whole(polynomial) => polynomial_is_its_terms(polynomial, point)
    :sum(parts) | :product(parts) => parts_are_their_terms(parts, point)
  }
}

proof fn parts_are_their_terms(parts: [Factored], point: Point) {
  decreases (parts.sum(part => size(part)), 1)
  claim worth(sum_terms(parts, point.world), point.draw) == sum_at(parts, point)
  claim worth(product_terms(parts, point.world), point.draw) == product_at(parts, point)

  last = parts.last() else return
  (earlier, world) = (parts[..parts.size - 1], point.world)
  parts_are_their_terms(earlier, point)
  formula_is_its_terms(last, point)
  expansion.worths_add(sum_terms(earlier, world), last.terms(world), point.draw)
  expansion.worths_multiply(product_terms(earlier, world), last.terms(world), point.draw)
}

proof fn parts_keep_names(parts: [Factored], names: [Text], world: World) {
  require every part in parts { uses_only(part.terms(world), names) }
  decreases parts.size
  claim uses_only(sum_terms(parts, world), names) and uses_only(product_terms(parts, world), names)

  last = parts.last() else return
  earlier = parts[..parts.size - 1]
  parts_keep_names(earlier, names, world)
  expansion.multiplying_keeps_names(product_terms(earlier, world), last.terms(world), names)
}

pub spec fn squared(number: Number) -> Number { number.times(number) }

// What the averaging needs of a part that's independent of the earlier ones.
pub spec fn Factored.splits_from(self, earlier: [Factored], world: World) -> Bool {
  opaque
  world.covariance(
    draw => sum_at(earlier, Point { world, draw }),
    draw => @at(Point { world, draw }),
  ) == zero()
    and world.covariance(
      draw => product_at(earlier, Point { world, draw }),
      draw => @at(Point { world, draw }),
    ) == zero()
    and world.covariance(
      draw => squared(product_at(earlier, Point { world, draw })),
      draw => squared(@at(Point { world, draw })),
    ) == zero()
}

proof fn values_are_uncorrelated(
  world: World,
  names: ([Text], [Text]),
  left: [Term],
  right: [Term],
  f: fn(Values) -> Number,
  g: fn(Values) -> Number,
) {
  require world.is_distribution(), world.splits_names(names.0, names.1)
  require uses_only(left, names.0), uses_only(right, names.1)
  require every draw: Values {
    worth(left, draw) == f(draw) and worth(right, draw) == g(draw)
  }

  claim world.covariance(f, g) == zero()

  expansion.sums_are_uncorrelated(world, left, right)
  averages.covariance_same(world, draw => worth(left, draw), draw => worth(right, draw), f, g)
}

pub proof fn part_splits(
  earlier: [Factored],
  earlier_names: [Text],
  part: Factored,
  names: [Text],
  world: World,
) {
  require world.is_distribution(), world.splits_names(earlier_names, names)
  require every each in earlier { uses_only(each.terms(world), earlier_names) }
  require uses_only(part.terms(world), names)
  claim part.splits_from(earlier, world)

  (sum, product, own) =
    (sum_terms(earlier, world), product_terms(earlier, world), part.terms(world))
  (product_square, own_square) =
    (expansion.multiplied(product, product), expansion.multiplied(own, own))
  parts_keep_names(earlier, earlier_names, world)
  expansion.multiplying_keeps_names(product, product, earlier_names)
  prove every draw: Values {
    point = Point { world, draw }
    worth(sum, draw) == sum_at(earlier, point)
      and worth(product, draw) == product_at(earlier, point)
      and worth(own, draw) == part.at(point)
      and worth(product_square, draw) == squared(product_at(earlier, point))
      and worth(own_square, draw) == squared(part.at(point))
  } by {
    parts_are_their_terms(earlier, Point { world, draw })
    formula_is_its_terms(part, Point { world, draw })
    expansion.worths_multiply(product, product, draw)
    expansion.worths_multiply(own, own, draw)
  }

  values_are_uncorrelated(
    world,
    (earlier_names, names),
    sum,
    own,
    draw => sum_at(earlier, Point { world, draw }),
    draw => part.at(Point { world, draw }),
  )
  values_are_uncorrelated(
    world,
    (earlier_names, names),
    product,
    own,
    draw => product_at(earlier, Point { world, draw }),
    draw => part.at(Point { world, draw }),
  )
  values_are_uncorrelated(
    world,
    (earlier_names, names),
    product_square,
    own_square,
    draw => squared(product_at(earlier, Point { world, draw })),
    draw => squared(part.at(Point { world, draw })),
  )
}
