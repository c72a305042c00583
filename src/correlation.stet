// Turns a declared correlation into a covariance.

import ./distribution { Margin, gap }
import ./knowledge { Knowledge }
import ./polynomial { Polynomial }
import ./problem { Problem }

// The value has only numbers and constants.
pub data Correlation { left: Text, right: Text, value: Polynomial }

// The correlation is possible if neither of these is negative.
pub fn Correlation.margins(self) -> List<Margin> {
  problem = Problem.impossible_correlation(@left, @right)
  [gap(Polynomial.one().neg(), @value, problem), gap(@value, Polynomial.one(), problem)]
}

// Returns the correlation times the two standard deviations. `knowledge` has to have the variances.
pub fn Correlation.covariance(self, knowledge: Knowledge) -> Polynomial {
  if @value.is_zero() { return Polynomial.zero() }
  (x, y) = (@variance_of(@left, knowledge), @variance_of(@right, knowledge))
  root = x.mul(y).to_number()?.square_root() else fail Problem.inexact_covariance(@left, @right)
  @value.mul(Polynomial.number(root))
}

fn Correlation.variance_of(self, name: Text, knowledge: Knowledge) -> Polynomial {
  variance = knowledge.covariance(Polynomial.random(name), Polynomial.random(name))
  if not variance.is_constant() { fail Problem.unknown_variance(@left, @right) }
  if variance.to_number() is some(number) and number.is_negative() {
    fail Problem.negative_variance(name)
  }

  variance
}
