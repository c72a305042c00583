// Why just one covariance has a declared correlation.

part of correlation

pub spec fn Correlation.holds_in(self, world: World) -> Bool {
  @is_bounded_in(world) and @has_covariance_in(world)
}

pub spec fn Correlation.is_bounded_in(self, world: World) -> Bool {
  opaque
  every draw: Values { is_correlation(@value.at(Point { world, draw })) }
}

pub spec fn are_bounded_in(correlations: [Correlation], world: World) -> Bool {
  opaque
  every declared in correlations { declared.is_bounded_in(world) }
}

pub spec fn Correlation.has_covariance_in(self, world: World) -> Bool {
  opaque
  every draw: Values { @has_covariance_at(Point { world, draw }) }
}

spec fn Correlation.has_covariance_at(self, point: Point) -> Bool {
  world = point.world
  (x, y) = (covariance_of(@left, @left, world), covariance_of(@right, @right, world))
  is_covariance_for(covariance_of(@left, @right, world), @value.at(point), x, y)
}

// Whether, apart from its bounds, the correlation says just that the covariance is this.
pub spec fn Correlation.means(self, covariance: Polynomial, point: Point) -> Bool {
  @has_covariance_at(point) == (covariance.at(point) == covariance_of(@left, @right, point.world))
}

pub spec fn Correlation.has_variances(self, x: Polynomial, y: Polynomial, point: Point) -> Bool {
  x.at(point) == covariance_of(@left, @left, point.world)
    and y.at(point) == covariance_of(@right, @right, point.world)
}

// Whether this is the product of the standard deviations, for variances of x and y.
spec fn is_root(root: Number, x: Number, y: Number) -> Bool {
  root.times(root) == x.times(y) and not root.times(x).is_negative()
}

spec fn is_root_of(root: Polynomial, x: Polynomial, y: Polynomial, point: Point) -> Bool {
  is_root(root.at(point), x.at(point), y.at(point))
}

pub proof fn zero_is_uncorrelated(covariance: Number, x: Number, y: Number) {
  claim is_covariance_for(covariance, zero(), x, y) == (covariance == zero())

  laws.sign_of_product(covariance, covariance)
}

proof fn root_gives_covariance(
  covariance: Number,
  correlation: Number,
  root: Number,
  x: Number,
  y: Number,
) {
  require is_root(root, x, y)
  claim is_covariance_for(covariance, correlation, x, y) == (covariance == correlation.times(root))

  expected = correlation.times(root)
  laws.times_exchanges(correlation, root, correlation, root)
  laws.sign_of_product(root, root)
  laws.sign_of_product(x, y)
  laws.sign_of_product(root, x)
  laws.sign_of_product(correlation, root)
  laws.sign_of_product(covariance, correlation)
  laws.sign_of_product(covariance.times(correlation), x)
  laws.equal_squares(covariance, expected)
  laws.sign_of_negation(expected)
}

proof fn ratio_gives_root(k: Number, x: Number) {
  require not k.is_negative()
  claim is_root(k.times(x), x, k.times(k).times(x))

  laws.times_exchanges(k, x, k, x)
  laws.times_regroups(k.times(k), x, x)
  laws.times_commutes(x, k.times(k).times(x))
  laws.signs(k, x.times(x))
}

proof fn widths_give_root(k: Number, s: Number, a: Number, t: Number, b: Number) {
  require k.times(k) == s.times(t)
  require not (k.is_negative() or s.is_negative() or a.is_negative() or b.is_negative())
  claim is_root(k.times(a.times(b)), s.times(a.times(a)), t.times(b.times(b)))

  laws.times_exchanges(k, a.times(b), k, a.times(b))
  laws.times_exchanges(a, b, a, b)
  laws.times_exchanges(s, a.times(a), t, b.times(b))
  laws.signs(a, b)
  laws.signs(k, a.times(b))
  laws.signs(s, a.times(a))
  laws.signs(k.times(a.times(b)), s.times(a.times(a)))
}
