// What's known about the random symbols, and the averages that follow from it.

part learning, settling, proofs/knowledge, proofs/covariance, proofs/facts, proofs/settling

import ./correlation { Correlation, are_bounded_in, zero_is_uncorrelated }
import ./distribution { Distributions }
import ./fact { Fact, symbol_pair }
import ./independence {
  Independence, hold_in, independent_parts, is_independent_pair, lists_split_mutually,
  product_of_moments,
}
import ./monomial { Monomial, RawMoment, Variable }
import ./polynomial { Polynomial, equals_have_one_value }
import ./problem { Conflict, Problem }
import ./product { Exponent, Product, value_of }
import ./proofs/averages
import ./proofs/laws
import ./proofs/powers
import ./proofs/sums
import ./rational { Rational }
import ./spec/number { Number, one, zero }
import ./spec/shape { stein_terms }
import ./spec/world { Point, Values, World, covariance_of, powers_of }
import ./substitution { Replacements, are_true_values }

// The averages of some products.
type Moments = Map<Product<Text>, Polynomial>

// `known` only has products that independence doesn't split. It has the mean and the mean square of
// each symbol that has a distribution, since those are used all the time. It also has what
// the `correlations` say of covariances. They're kept for their bounds of -1 and 1, which a
// covariance doesn't show where a variance is 0.
pub type Knowledge {
  independence: List<Independence>,
  pub readonly distributions: Distributions,
  pub readonly correlations: List<Correlation>,
  known: Moments,
}

// Whether all that's known is true of a world.
pub spec fn Knowledge.fits(self, world: World) -> Bool {
  world.is_distribution()
    and hold_in(@independence, world)
    and @distributions.hold_in(world)
    and are_bounded_in(@correlations, world)
    and are_true(@known, world)
}

spec fn are_true(known: Moments, world: World) -> Bool {
  opaque
  every product, value in known {
    every draw: Values { value.at(Point { world, draw }) == world.moment(product) }
  }
}

pub spec fn Knowledge.has_only_independence(self) -> Bool {
  @known.is_empty() and every world: World { @distributions.hold_in(world) }
}

pub fn Knowledge.new(take independence: List<Independence>) -> Knowledge {
  claim every world: World {
    result.fits(world) == (world.is_distribution() and hold_in(old independence, world))
  }

  claim result.has_only_independence()

  Knowledge { independence, distributions: Distributions.new(), correlations: [], known: Map() }
}

// Returns what each of these moments comes to. One that's still unknown is left out.
pub fn Knowledge.values_of(self, moments: [RawMoment]) -> Replacements {
  claim if succeeds {
    every point: Point {
      if @fits(point.world) { are_true_values(result, point) }
    }
  }

  settled = @settled(moments.map(moment => moment.product))
  var values = Replacements()
  for moment in moments {
    value = @moment(moment.product, settled)
    if value == Polynomial.unknown(moment) { continue }
    values[Variable.moment(moment)] = value
  }

  values
}

pub fn Knowledge.mean(self, polynomial: Polynomial) -> Polynomial {
  claim if succeeds {
    every point: Point {
      if @fits(point.world) { result.at(point) == polynomial.average(point.world) }
    }
  }

  @mean_of_terms(polynomial, @settled_in(polynomial))
}

// Averages each term, with its constants moved outside.
fn Knowledge.mean_of_terms(self, polynomial: Polynomial, settled: Moments) -> Polynomial {
  proved require @entails(settled)
  claim if succeeds {
    every point: Point {
      if @fits(point.world) { result.at(point) == polynomial.average(point.world) }
    }
  } by {
    all_terms_average(polynomial, point.world)
  }

  var total = Polynomial.zero()
  spec var done = 0
  for monomial, coefficient in polynomial.terms {
    invariant done == polynomial.terms.size - _rest.size()
    invariant every point: Point {
      if @fits(point.world) {
        total.at(point) == first_average(polynomial, done, point.world)
      }
    }

    outside = Polynomial.of(Monomial { ..monomial, random: Product.one() }, coefficient)
    total.add_product(outside, @moment(monomial.random, settled))
    proof next_term_averages(polynomial, done)
    spec done += 1
  }

  total
}

// Whether one declaration makes these two products independent of each other.
pub fn Knowledge.is_independent_pair(self, left: Product<Text>, right: Product<Text>) -> Bool {
  claim every world: World {
    if result and @fits(world) { world.splits(powers_of(left), powers_of(right)) }
  }

  is_independent_pair(left, right, @independence)
}

// Whether one declaration puts each list's symbols in groups that no other list uses.
pub fn Knowledge.are_mutually_independent(self, lists: [List<Text>]) -> Bool {
  claim result == any independence in @independence { independence.separates_mutually(lists) }
  claim every world: World {
    if result and @fits(world) { lists_split_mutually(lists, world) }
  }

  @independence.any(independence => independence.are_mutually_independent(lists))
}

// Adds up E[s*t] - E[s]*E[t] for each term s on the left and t on the right. Independent pairs add
// nothing, and skipping them saves expanding the square of a long sum.
pub fn Knowledge.covariance(self, left: Polynomial, right: Polynomial) -> Polynomial {
  claim if succeeds {
    every point: Point {
      if @fits(point.world) { result.at(point) == left.covariance(right, point.world) }
    }
  }

  right_terms = @averaged_terms(right)
  var products = Polynomial.zero(), products_of_means = Polynomial.zero()
  proof no_pairs_yet(self, products, products_of_means, left, right)
  for row, s in @averaged_terms(left) {
    for column, t in right_terms {
      // The two sums differ by the covariance of the pairs so far.
      invariant @has_pairs(products, products_of_means, left, row, right, column)

      if is_independent_pair(s.random, t.random, @independence) {
        proof pair_is_skipped(self, products, products_of_means, left, row, right, column)
        continue
      }

      spec before = (products, products_of_means)
      products.add_product(s.value, t.value)
      products_of_means.add_product(s.mean, t.mean)
      proof pair_is_added(self, before, products, products_of_means, left, row, s, right, column, t)
    }

    proof row_is_done(left, row, right)
  }

  proof rows_are_done(left, right)
  var covariance = @mean(products)
  covariance.subtract(products_of_means)
  covariance
}

data AveragedTerm { random: Product<Text>, value: Polynomial, mean: Polynomial }

fn Knowledge.averaged_terms(self, polynomial: Polynomial) -> List<AveragedTerm> {
  claim if succeeds {
    result.size == polynomial.terms.size
      and every index, term in result { @is_term(term, polynomial, index) }
  }

  settled = @settled_in(polynomial)
  polynomial.terms.map((monomial, coefficient) => @averaged_term(monomial, coefficient, settled))
}

fn Knowledge.averaged_term(
  self,
  monomial: Monomial,
  coefficient: Rational,
  settled: Moments,
) -> AveragedTerm {
  proved require @entails(settled)
  claim if succeeds {
    result.random == monomial.random and @has_mean(result) and every point: Point {
      result.value.at(point) == coefficient.value().times(monomial.at(point))
    }
  }

  value = Polynomial.of(monomial, coefficient)
  AveragedTerm { random: monomial.random, mean: @mean_of_terms(value, settled), value }
}

// This is `covariance` for two symbols, without making polynomials of them.
pub fn Knowledge.symbol_covariance(self, left: Text, right: Text) -> Polynomial {
  claim if succeeds {
    every point: Point {
      if @fits(point.world) { result.at(point) == covariance_of(left, right, point.world) }
    }
  }

  (x, y) = (Product<Text>.of(left), Product<Text>.of(right))
  pair = x.mul(y)
  var covariance = @moment(pair, Map())
  covariance.subtract(@moment(x, Map()).mul(@moment(y, Map())))
  prove every point: Point {
    if @fits(point.world) {
      covariance.at(point) == covariance_of(left, right, point.world)
    }
  } by {
    covariance_from_moments(left, right, pair, point.world)
  }

  covariance
}

fn Knowledge.central_moment(self, product: Product<Text>) -> Polynomial {
  claim if succeeds {
    every point: Point {
      if @fits(point.world) { result.at(point) == point.world.central_moment(product) }
    }
  }

  centered = @centered(product)
  proof deviations_average(self, centered, product)
  @mean(centered)
}

// Returns a product with each symbol's mean subtracted.
pub fn Knowledge.centered(self, product: Product<Text>) -> Polynomial {
  claim if succeeds {
    every point: Point {
      if @fits(point.world) {
        result.at(point) == deviations(product, product.factors.size, point)
      }
    }
  }

  var centered = Polynomial.one()
  for done, factor in product.factors {
    // So far, this is the product of the earlier symbols' distances from their means.
    invariant every point: Point {
      if @fits(point.world) { centered.at(point) == deviations(product, done, point) }
    }

    var deviation = Polynomial.random(factor.base)
    deviation.subtract(@moment(Product<Text>.of(factor.base), Map()))
    centered = centered.mul(deviation.pow(factor.exponent))
    proof next_deviation_multiplies(product, done)
  }

  centered
}

// `settled` has what the distributions give for its parts, beyond their means and mean squares.
fn Knowledge.moment(self, product: Product<Text>, settled: Moments) -> Polynomial {
  proved require @entails(settled)
  claim if succeeds {
    every point: Point {
      if @fits(point.world) { result.at(point) == point.world.moment(product) }
    }
  } by {
    if product.is_one() {
      averages.average_of_fixed(point.world, one(), draw => draw.product(product))
    }
  }

  var moment = Polynomial.one()
  if product.is_one() { return moment }
  parts = independent_parts(product, @independence)
  for done, part in parts {
    invariant every point: Point {
      if @fits(point.world) {
        moment.at(point) == product_of_moments(parts[..done], point.world)
      }
    }

    moment = moment.mul(@unsplit_moment(part, settled))
    proof next_part_multiplies(parts, done)
  }

  moment
}

fn Knowledge.unsplit_moment(self, product: Product<Text>, settled: Moments) -> Polynomial {
  proved require @entails(settled)

  // A known moment is always used, so it's never asked for.
  claim if @known.get(product) is some(value) { identical(result, value) }
  claim every point: Point {
    if @fits(point.world) { result.at(point) == point.world.moment(product) }
  }

  if @known.get(product) is some(value) { return value }
  if settled.get(product) is some(value) { return value }
  Polynomial.unknown(RawMoment { product })
}
