// Formulas whose products haven't been multiplied out yet.

part proofs/factored, proofs/factored_terms

import ./polynomial { Polynomial, term_at }
import ./proofs/averages
import ./proofs/expansion { Term, uses_only, worth }
import ./proofs/laws
import ./proofs/sums
import ./spec/number { Number, one, zero }
import ./spec/world { Point, Powers, Values, World, powers_of }

pub type Factored = whole(Polynomial) | sum(List<Factored>) | product(List<Factored>)

// Adds the terms up now, unless a product among them is still to be multiplied out.
pub fn sum_of(take terms: List<Factored>) -> Factored {
  claim if succeeds {
    every point: Point { result.at(point) == sum_at(old terms, point) }
  }

  if terms.all(term => term is :whole(_)) { :whole(added(terms)) } else { :sum(terms) }
}

// Multiplies now only where that just scales one polynomial. A factor of 0 drops the others,
// however large they would have been.
pub fn product_of(take factors: List<Factored>) -> Factored {
  claim if succeeds {
    every point: Point { result.at(point) == product_at(old factors, point) }
  } by {
    zero_factor(old factors, point)
  }

  if factors.any(factor => factor.is_zero()) { return :whole(Polynomial.zero()) }
  is_scaling = factors.all(factor => factor is :whole(_))
    and factors.count(factor => not factor.is_scale()) <= 1
  if is_scaling { :whole(multiplied(factors)) } else { :product(factors) }
}

pub fn Factored.neg(take self) -> Factored {
  claim if succeeds {
    every point: Point { result.at(point) == (old self).at(point).negated() }
  } by {
    laws.negation_scales((old self).at(point))
  }

  product_of([:whole(Polynomial.one().neg()), self])
}

pub fn Factored.is_zero(self) -> Bool {
  claim every point: Point {
    if result { @at(point) == zero() }
  }

  self is :whole(polynomial) and polynomial.is_zero()
}

// Whether this is one term, with no random symbol.
fn Factored.is_scale(self) -> Bool {
  self is :whole(polynomial)
    and polynomial.terms.size == 1
    and polynomial.terms.all((monomial, _) => monomial.random.is_one())
}

pub fn Factored.expanded(self) -> Polynomial {
  claim if succeeds {
    every point: Point { result.at(point) == @at(point) }
  }

  match self {
    :whole(polynomial) => polynomial
    :sum(terms) => added(terms)
    :product(factors) => multiplied(factors)
  }
}

fn added(terms: [Factored]) -> Polynomial {
  claim if succeeds {
    every point: Point { result.at(point) == sum_at(terms, point) }
  }

  var sum = Polynomial.zero()
  for term in terms { sum.add(term.expanded()) }

  sum
}

fn multiplied(factors: [Factored]) -> Polynomial {
  claim if succeeds {
    every point: Point { result.at(point) == product_at(factors, point) }
  } by {
    // This covers the early return.
    zero_factor(factors, point)
  }

  polynomials = factors.map(factor => factor.expanded())

  // A sum may only turn out to be 0 once it's expanded.
  if polynomials.any(polynomial => polynomial.is_zero()) { return Polynomial.zero() }
  var product = Polynomial.one()
  for done, polynomial in polynomials {
    invariant every point: Point { product.at(point) == product_at(factors[..done], point) }

    product = product.mul(polynomial)
  }

  product
}

// Returns the random symbols, each as often as it's used.
pub fn Factored.symbols(self) -> List<Text> {
  claim every world: World { uses_only(@terms(world), result) }

  match self {
    :whole(polynomial) => polynomial.symbols()
    :sum(parts) | :product(parts) => {
      var names = List<Text>()
      for part in parts { names.append(part.symbols()) }

      prove every world: World {
        uses_only(sum_terms(parts, world), names) and uses_only(product_terms(parts, world), names)
      } by {
        parts_keep_names(parts, names, world)
      }

      names
    }
  }
}

// A message can't wait for a long product to be multiplied out.
const most_terms_printed = 10_000.0

pub fn Factored.text(self) -> Text {
  if @most_terms() <= most_terms_printed { "{@expanded()}" } else { @text_in_factors() }
}

// It's a float, since 64 factors can have more terms than an Int holds.
fn Factored.most_terms(self) -> F64 {
  match self {
    :whole(polynomial) => F64(polynomial.terms.size)
    :sum(terms) => terms.sum(term => term.most_terms())
    :product(factors) => {
      var count = 1.0
      for factor in factors { count *= factor.most_terms() }
      count
    }
  }
}

fn Factored.text_in_factors(self) -> Text {
  match self {
    :whole(polynomial) => "{polynomial}"
    :sum(terms) => terms.map(term => term.text_in_factors()).join(" + ")
    :product(factors) => factors.map(factor => "({factor.text_in_factors()})").join("*")
  }
}
