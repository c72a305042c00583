// The answer to a question about a model.

import ./factored { Factored }
import ./monomial { Monomial, RawMoment }
import ./polynomial { Polynomial }
import ./problem { Problem }
import ./rational { Rational }
import ./spec/number { Number }
import ./spec/world { Point }
import ./substitution { Replacements, are_true_values, true_values_change_nothing }

// An exact formula in constants and unknown moments. It prints in the notation that a model reads.
// If it was asked for as a variance, `variance_of` is the quantity whose variance it is.
pub type Formula { polynomial: Polynomial, variance_of: Frozen<Factored>? }
  // However it was made, a variance is never a negative number.
  claim not (@variance_of is not none and @polynomial.is_negative_number())

// It doesn't matter which question a formula answers.
Formula is Equal {
  fn equals(self, other: Formula) -> Bool { @polynomial == other.polynomial }
}

Formula is Shown {
  fn text(self) -> Text { "{@polynomial}" }
}

pub spec fn value(formula: Formula, point: Point) -> Number { formula.polynomial.at(point) }

pub spec fn is_variance(formula: Formula) -> Bool { formula.variance_of is not none }

pub fn from_polynomial(take polynomial: Polynomial) -> Formula {
  Formula { polynomial, variance_of: none }
}

pub fn from_variance(take polynomial: Polynomial, take quantity: Factored) -> Formula {
  proved require not polynomial.is_negative_number()

  Formula { polynomial, variance_of: Frozen.of(quantity) }
}

// Fails if the values make a variance a negative number.
pub fn substitute(formula: Formula, values: Replacements) -> Formula {
  claim if succeeds { is_variance(result) == is_variance(formula) }
  claim if succeeds {
    every point: Point {
      if are_true_values(values, point) { value(result, point) == value(formula, point) }
    }
  } by {
    true_values_change_nothing(formula.polynomial, values, point)
  }

  if values.is_empty() { return formula }
  polynomial = substitution.substitute(formula.polynomial, values)
  if formula.variance_of is some(quantity) and polynomial.is_negative_number() {
    fail Problem.negative_variance(quantity.text())
  }

  Formula { polynomial, variance_of: formula.variance_of }
}

// Returns none if any constant or unknown moment is left.
pub fn Formula.to_number(self) -> Rational? {
  claim if is_variance(self) and result is some(number) { number.numerator.value() >= 0 }
  claim if result is some(number) {
    every point: Point {
      value(self, point).is_ratio(number.numerator.value(), number.denominator.value())
    }
  }

  @polynomial.to_number()
}

// Returns the names of the constants that are in the formula, in order, each of them once.
pub fn Formula.constants(self) -> List<Text> {
  factors = @polynomial.terms.keys().flat_map(monomial => monomial.constants.factors)
  Set.of(factors.map(factor => factor.base)).keys().sorted()
}

// Returns the moments that would finish the formula, in order, each of them once.
pub fn Formula.needs(self) -> List<RawMoment> {
  spec monomials = @polynomial.terms.keys()

  claim every monomial in monomials {
    every factor in monomial.moments.factors { result.has(factor.base) }
  }

  claim every moment in result { is_mentioned(moment, monomials) }

  Set.of(moments_in(@polynomial.terms.keys())).keys().sorted()
}

fn moments_in(monomials: [Monomial]) -> List<RawMoment> {
  claim every monomial in monomials {
    every factor in monomial.moments.factors { result.has(factor.base) }
  }

  claim every moment in result { is_mentioned(moment, monomials) }

  monomials.flat_map(monomial => monomial.moments.factors.map(factor => factor.base))
}

spec fn is_mentioned(moment: RawMoment, monomials: [Monomial]) -> Bool {
  any monomial in monomials {
    any factor in monomial.moments.factors { factor.base == moment }
  }
}
