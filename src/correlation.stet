// Turns a declared correlation into a covariance.

import ./distribution { Margin, gap }
import ./knowledge { Knowledge }
import ./polynomial { Monomial, Polynomial }
import ./problem { Problem }
import ./rational { Rational }

// The value has only numbers and constants.
pub data Correlation { left: Text, right: Text, value: Polynomial }

// The correlation is possible if neither of these is negative.
pub fn Correlation.margins(self) -> List<Margin> {
  problem = Problem.impossible_correlation(@left, @right)
  [gap(Polynomial.one().neg(), @value, problem), gap(@value, Polynomial.one(), problem)]
}

// Returns the correlation times the two standard deviations. `knowledge` has to have the variances.
pub fn Correlation.covariance(self, knowledge: Knowledge) -> Polynomial {
  if @value.is_zero() { return Polynomial.zero() }
  (x, y) = (@variance_of(@left, knowledge), @variance_of(@right, knowledge))
  deviations = root_by_ratio(x, y)
    else root_by_widths(x, width_of(@left, x, knowledge), y, width_of(@right, y, knowledge))
    else fail Problem.inexact_covariance(@left, @right)
  @value.mul(deviations)
}

fn Correlation.variance_of(self, name: Text, knowledge: Knowledge) -> Polynomial {
  variance = knowledge.symbol_covariance(name, name)
  if not variance.is_constant() { fail Problem.unknown_variance(@left, @right) }
  if variance.to_number() is some(number) and number.is_negative() {
    fail Problem.negative_variance(name)
  }

  variance
}

// The next two find the square root of two variances' product. Not just any root will do, since
// a*b is the root of a^2*b^2 only where it isn't negative.

// If y is k^2 times x, as with 2 and 8 or with v and 4*v, the root is k*x.
fn root_by_ratio(x: Polynomial, y: Polynomial) -> Polynomial? {
  if x.is_zero() { return Polynomial.zero() }
  ratio = try y.ratio_to(x)
  Polynomial.number(try ratio.square_root()).mul(x)
}

// If each variance is a number times its width's square, the root is a number times both widths.
fn root_by_widths(
  x: Polynomial,
  x_width: Polynomial,
  y: Polynomial,
  y_width: Polynomial,
) -> Polynomial? {
  (x_scale, y_scale) = (try x.ratio_to(x_width.mul(x_width)), try y.ratio_to(y_width.mul(y_width)))
  if x_scale.is_negative() { return none }
  Polynomial.number(try x_scale.mul(y_scale).square_root()).mul(x_width.mul(y_width))
}

// Guesses what a standard deviation is a multiple of, among formulas that can't be negative. That's
// the distance between the symbol's limits, or else a square, such as s^2 for a variance of s^4.
fn width_of(name: Text, variance: Polynomial, knowledge: Knowledge) -> Polynomial {
  if knowledge.distributions.by_symbol.get(name)?.width() is some(width) { return width }
  [term] = variance.terms.keys() else return Polynomial.one()
  constants = term.constants.square_root()?.square_root() else return Polynomial.one()
  base = Polynomial.of(Monomial { constants }, Rational.from_int(1))
  base.mul(base)
}
