// The distributions that a symbol can be declared to have, and the averages of their powers.

part proofs/distribution

import ./margin { Margin, are_kept, gap }
import ./polynomial { Polynomial }
import ./problem { Problem }
import ./product { Exponent, Product }
import ./proofs/laws
import ./proofs/shapes { over, sum_of_three, sum_of_two }
import ./proofs/sums
import ./rational { Rational }
import ./spec/number { Number, sum_over, whole }
import ./spec/shape {
  Chance, Shape, are_jointly_normal, has_shape, is_at_most, normal_moment, obeys_stein,
  triangular_moment, uniform_moment,
}
import ./spec/world { Point, Values, World, powers_of }

// Each parameter has only numbers and constants.
pub type Distribution =
  // The mean and the variance.
  | normal(Polynomial, Polynomial)
  // The low limit and the high one.
  | uniform(Polynomial, Polynomial)
  // The low limit, the peak and the high limit.
  | triangular(Polynomial, Polynomial, Polynomial)
  | table(List<TableRow>)

pub data TableRow { value: Polynomial, chance: Polynomial }

// The parameters are possible if none of these is negative.
pub fn Distribution.margins(self, name: Str) -> List<Margin> {
  claim every point: Point {
    if @at(point).is_possible() { are_kept(result, point) }
  } by {
    if @at(point) is :triangular(low, peak, high) { laws.order_chains(low, peak, high) }
  }

  match self {
    :normal(_, variance) => [gap(Polynomial.zero(), variance, :negative_variance(name))]
    :uniform(low, high) => [gap(low, high, :reversed_limits(name))]

    // The first follows from the others, but may come out as a number when they don't.
    :triangular(low, peak, high) => [
      gap(low, high, :reversed_limits(name)),
      gap(low, peak, :peak_outside_limits(name)),
      gap(peak, high, :peak_outside_limits(name)),
    ]
    :table(rows) => table_margins(rows, name)
  }
}

// Returns how far the high limit is above the low one, if there are limits.
pub fn Distribution.width(self) -> Polynomial? {
  claim if result is some(width) {
    every point: Point {
      if @at(point).is_possible() { not width.at(point).is_negative() }
    }
  } by {
    if @at(point) is :triangular(low, peak, high) { laws.order_chains(low, peak, high) }
  }

  match self {
    :uniform(low, high) | :triangular(low, _, high) => {
      var width = copy high
      width.subtract(low)
      width
    }
    :normal(_, _) | :table(_) => none
  }
}

fn table_margins(rows: [TableRow], name: Str) -> List<Margin> {
  claim every point: Point {
    if Shape.table(chances_at(rows, point)).is_possible() { are_kept(result, point) }
  }

  var margins = List<Margin>()
  for row in rows {
    margins.push(gap(Polynomial.zero(), row.chance, :impossible_chance(name)))
    margins.push(gap(row.chance, Polynomial.one(), :impossible_chance(name)))
  }

  margins
}

// Returns the average of each of these powers. They're asked for together, since one pass up to the
// highest goes through all the others.
pub fn Distribution.moments(self, powers: Set<Exponent>) -> Map<Exponent, Polynomial> {
  claim if succeeds {
    @has_moments(result) and every n in powers { result.has(n) }
  }

  match self {
    :normal(mean, variance) => normal_moments(mean, variance, powers)
    :uniform(low, high) => uniform_moments(low, high, powers)
    :triangular(low, peak, high) => triangular_moments(low, peak, high, powers)
    :table(rows) => table_moments(rows, powers)
  }
}

fn highest(powers: Set<Exponent>) -> Int {
  claim result >= 0, every n in powers { n <= result }

  powers.keys().max() else 0
}

// E[X^(n + 1)] is mean*E[X^n] + n*variance*E[X^(n - 1)].
fn normal_moments(
  mean: Polynomial,
  variance: Polynomial,
  powers: Set<Exponent>,
) -> Map<Exponent, Polynomial> {
  claim if succeeds {
    Distribution.normal(mean, variance).has_moments(result) and every n in powers { result.has(n) }
  }

  var moments = Map<Exponent, Polynomial>()
  var lower = Polynomial.one(), moment = Polynomial.one()
  for n in 0..highest(powers) {
    invariant every earlier in powers { earlier > n or moments.has(earlier) }
    invariant every point: Point {
      (m, v) = (mean.at(point), variance.at(point))
      lower.at(point) == normal_moment(m, v, n - 1) and moment.at(point) == normal_moment(m, v, n)
    }

    var next = mean.mul(moment)
    next.add_product(Polynomial.whole(n).mul(variance), lower)
    lower = moment
    moment = next
    if powers.has(n + 1) { moments[n + 1] = moment }
  }

  moments
}

// E[X^n] is the average of the n + 1 products low^i*high^j with i + j = n. Unlike the usual
// formula, that doesn't divide by the width, which may be 0 or have constants in it.
fn uniform_moments(
  low: Polynomial,
  high: Polynomial,
  powers: Set<Exponent>,
) -> Map<Exponent, Polynomial> {
  claim if succeeds {
    Distribution.uniform(low, high).has_moments(result) and every n in powers { result.has(n) }
  }

  var moments = Map<Exponent, Polynomial>()
  var power = Polynomial.one(), sum = Polynomial.one()
  for done in 0..highest(powers) {
    invariant every earlier in powers { earlier > done or moments.has(earlier) }
    invariant every point: Point {
      power.at(point) == low.at(point).power(done)
        and sum.at(point) == sum_of_two(low.at(point), high.at(point), done)
    }

    n = done + 1
    power = power.mul(low)
    sum = next_sum(sum, high, power)
    prove every point: Point {
      uniform_moment(low.at(point), high.at(point), n) == over(sum.at(point), n + 1)
    } by {
      shapes.uniform_is_average(low.at(point), high.at(point), n)
    }

    if powers.has(n) { moments[n] = divided(sum, n + 1) }
  }

  moments
}

// E[X^n] is the average of the (n + 1)*(n + 2)/2 products low^i*peak^j*high^k with i + j + k = n.
fn triangular_moments(
  low: Polynomial,
  peak: Polynomial,
  high: Polynomial,
  powers: Set<Exponent>,
) -> Map<Exponent, Polynomial> {
  claim if succeeds {
    Distribution.triangular(low, peak, high).has_moments(result)
      and every n in powers { result.has(n) }
  }

  var moments = Map<Exponent, Polynomial>()
  var power = Polynomial.one(), without_high = Polynomial.one(), sum = Polynomial.one()
  for done in 0..highest(powers) {
    invariant every earlier in powers { earlier > done or moments.has(earlier) }
    invariant every point: Point {
      power.at(point) == low.at(point).power(done)
        and without_high.at(point) == sum_of_two(low.at(point), peak.at(point), done)
        and sum.at(point) == sum_of_three(low.at(point), peak.at(point), high.at(point), done)
    }

    n = done + 1
    power = power.mul(low)
    without_high = next_sum(without_high, peak, power)
    sum = next_sum(sum, high, without_high)
    prove every point: Point {
      (a, b, c) = (low.at(point), peak.at(point), high.at(point))
      if is_at_most(a, b) and is_at_most(b, c) {
        triangular_moment(a, b, c, n) == over(over(whole(2).times(sum.at(point)), n + 1), n + 2)
      }
    } by {
      shapes.triangular_is_average(low.at(point), peak.at(point), high.at(point), n)
    }

    if powers.has(n) {
      moments[n] = divided(divided(Polynomial.whole(2).mul(sum), n + 1), n + 2)
    }
  }

  moments
}

// Each product of one more factor is an earlier one times `last`, or else is among `without_last`.
fn next_sum(sum: Polynomial, last: Polynomial, without_last: Polynomial) -> Polynomial {
  claim if succeeds {
    every point: Point {
      result.at(point) == sum.at(point).times(last.at(point)).plus(without_last.at(point))
    }
  }

  var next = sum.mul(last)
  next.add(without_last)
  next
}

fn divided(sum: Polynomial, count: Int) -> Polynomial {
  claim if succeeds {
    every point: Point { result.at(point) == over(sum.at(point), count) }
  } by {
    laws.same_ratio(Rational.from_int(count).value(), whole(count), count, 1)
  }

  sum.mul(Polynomial.number(Rational.from_int(count).reciprocal() else panic("a count isn't 0")))
}

fn table_moments(rows: [TableRow], powers: Set<Exponent>) -> Map<Exponent, Polynomial> {
  claim if succeeds {
    Distribution.table(rows).has_moments(result) and every n in powers { result.has(n) }
  }

  var moments = Map<Exponent, Polynomial>()
  for n in powers { moments[n] = table_moment(rows, n) }
  moments
}

fn table_moment(rows: [TableRow], n: Int) -> Polynomial {
  require n >= 0
  claim if succeeds {
    every point: Point {
      result.at(point) == Shape.table(chances_at(rows, point)).moment(n)
    }
  } by {
    table_sum_is_moment(rows, n, point)
  }

  var moment = Polynomial.zero()
  for done, row in rows {
    invariant every point: Point { moment.at(point) == table_sum(rows[..done], n, point) }

    moment.add_product(row.chance, row.value.pow(n))
    proof next_row_adds(rows, done, n)
  }

  moment
}

// The distributions and the jointly normal groups that a model declares. `groups_of` has the places
// of the groups that each symbol is in.
pub type Distributions {
  pub readonly by_symbol: Map<Text, Distribution>,
  pub readonly groups: List<Set<Text>>,
  groups_of: Map<Text, List<Size>>,
}

pub fn Distributions.new() -> Distributions {
  claim every world: World { result.hold_in(world) }

  Distributions { by_symbol: Map(), groups: [], groups_of: Map() }
}

pub fn Distributions.is_empty(self) -> Bool { @by_symbol.is_empty() }

pub fn Distributions.declare(edit self, name: Str, take distribution: Distribution) {
  claim if succeeds {
    every world: World {
      @hold_in(world) == ((old self).hold_in(world) and (old distribution).holds_in(name, world))
    }
  }

  if @by_symbol.has(name) { fail Problem.two_distributions(name) }
  if distribution is :table(rows) and table_moment(rows, 0) != Polynomial.one() {
    fail Problem.chances_not_one(name)
  }

  @by_symbol[name] = distribution
}

// Each symbol has to be declared as normal first.
pub fn Distributions.declare_group(edit self, names: [Text]) {
  claim if succeeds {
    every world: World {
      @hold_in(world) == ((old self).hold_in(world) and are_jointly_normal(world, names))
    }
  }

  var group = Set<Text>()
  for done, name in names {
    invariant identical(group.keys(), names[..done])

    if @by_symbol.get(name) is not some(:normal(_, _)) { fail Problem.not_normal(name) }
    if group.has(name) { fail Problem.repeated(name) }
    group.add(name)
    @groups_of.get_or_insert(name, []).push(@groups.size)
  }

  @groups.push(group)
}

// Whether one group has all of a product's symbols.
pub fn Distributions.are_in_one_group(self, product: Product<Text>) -> Bool {
  claim if result { @cover(product) }

  first = product.factors.first() else return false
  places = @groups_of.get(first.base) else return false
  places.any(place => product.factors.all(factor => @groups[place].has(factor.base)))
}
