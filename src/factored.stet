// Formulas whose products haven't been multiplied out yet.

import ./polynomial { Polynomial }
import ./spec/number { Number, one, zero }
import ./spec/world { Point }

pub type Factored = whole(Polynomial) | sum(List<Factored>) | product(List<Factored>)

// Adds the terms up now, unless a product among them is still to be multiplied out.
pub fn sum_of(take terms: List<Factored>) -> Factored {
  if terms.all(term => term is :whole(_)) { :whole(added(terms)) } else { :sum(terms) }
}

// Multiplies now only where that just scales one polynomial. A factor of 0 drops the others,
// however large they would have been.
pub fn product_of(take factors: List<Factored>) -> Factored {
  if factors.any(factor => factor.is_zero()) { return :whole(Polynomial.zero()) }
  is_scaling = factors.all(factor => factor is :whole(_))
    and factors.count(factor => not factor.is_scale()) <= 1
  if is_scaling { :whole(multiplied(factors)) } else { :product(factors) }
}

pub fn Factored.neg(take self) -> Factored { product_of([:whole(Polynomial.one().neg()), self]) }

pub fn Factored.is_zero(self) -> Bool { self is :whole(polynomial) and polynomial.terms.is_empty() }

// Whether this is one term, with no random symbol.
fn Factored.is_scale(self) -> Bool {
  self is :whole(polynomial)
    and polynomial.terms.size == 1
    and polynomial.terms.all((monomial, _) => monomial.random.is_one())
}

pub fn Factored.expanded(self) -> Polynomial {
  match self {
    :whole(polynomial) => polynomial
    :sum(terms) => added(terms)
    :product(factors) => multiplied(factors)
  }
}

fn added(terms: [Factored]) -> Polynomial {
  var sum = Polynomial.zero()
  for term in terms { sum.add(term.expanded()) }
  sum
}

fn multiplied(factors: [Factored]) -> Polynomial {
  polynomials = factors.map(factor => factor.expanded())

  // A sum may only turn out to be 0 once it's expanded.
  if polynomials.any(polynomial => polynomial.terms.is_empty()) { return Polynomial.zero() }
  var product = Polynomial.one()
  for polynomial in polynomials { product = product.mul(polynomial) }
  product
}

// Returns the random symbols, each as often as it's used.
pub fn Factored.symbols(self) -> List<Text> {
  match self {
    :whole(polynomial) => polynomial.symbols()
    :sum(parts) | :product(parts) => parts.flat_map(part => part.symbols())
  }
}

// A message can't wait for a long product to be multiplied out.
const most_terms_printed = 10_000.0

pub fn Factored.text(self) -> Text {
  if @most_terms() <= most_terms_printed { "{@expanded()}" } else { @text_in_factors() }
}

// It's a float, since 64 factors can have more terms than an Int holds.
fn Factored.most_terms(self) -> F64 {
  match self {
    :whole(polynomial) => F64(polynomial.terms.size)
    :sum(terms) => terms.sum(term => term.most_terms())
    :product(factors) => {
      var count = 1.0
      for factor in factors { count *= factor.most_terms() }
      count
    }
  }
}

fn Factored.text_in_factors(self) -> Text {
  match self {
    :whole(polynomial) => "{polynomial}"
    :sum(terms) => terms.map(term => term.text_in_factors()).join(" + ")
    :product(factors) => factors.map(factor => "({factor.text_in_factors()})").join("*")
  }
}
