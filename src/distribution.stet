// The distributions that a symbol can be declared to have, and the averages of their powers.

import ./polynomial { Polynomial }
import ./problem { Problem }
import ./product { Exponent }
import ./rational { Rational }

// Each parameter has only numbers and constants.
pub type Distribution =
  // The mean and the variance.
  | normal(Polynomial, Polynomial)

// Returns the average of each of these powers. They're asked for together, since one pass up to the
// highest goes through all the others.
pub fn Distribution.moments(self, powers: Set<Exponent>) -> Map<Exponent, Polynomial> {
  match self {
    :normal(mean, variance) => normal_moments(mean, variance, powers)
  }
}

fn highest(powers: Set<Exponent>) -> Int { powers.keys().max() else 0 }

// E[X^(n + 1)] is mean*E[X^n] + n*variance*E[X^(n - 1)].
fn normal_moments(
  mean: Polynomial,
  variance: Polynomial,
  powers: Set<Exponent>,
) -> Map<Exponent, Polynomial> {
  var moments = Map<Exponent, Polynomial>()
  var lower = Polynomial.zero(), moment = Polynomial.one()
  for n in 0..highest(powers) {
    var next = mean.mul(moment)
    next.add_product(Polynomial.whole(n).mul(variance), lower)
    lower = moment
    moment = next
    if powers.has(n + 1) { moments[n + 1] = moment }
  }

  moments
}

// The distributions that a model declares.
pub type Distributions { pub readonly by_symbol: Map<Text, Distribution> }

pub fn Distributions.new() -> Distributions { Distributions { by_symbol: Map() } }

pub fn Distributions.is_empty(self) -> Bool { @by_symbol.is_empty() }

pub fn Distributions.declare(edit self, name: Str, take distribution: Distribution) {
  if @by_symbol.has(name) { fail Problem.two_distributions(name) }
  @by_symbol[name] = distribution
}
