// Turns a declared correlation into a covariance.

part proofs/correlation

import ./distribution { Distributions }
import ./margin { Margin, are_kept_in, gap }
import ./monomial { Monomial }
import ./polynomial { Polynomial }
import ./problem { Problem }
import ./proofs/laws
import ./rational { Rational }
import ./spec/number { Number, zero }
import ./spec/shape { is_correlation, is_covariance_for }
import ./spec/world { Point, Values, World, covariance_of }

// The value has only numbers and constants.
pub data Correlation { left: Text, right: Text, value: Polynomial }

// The correlation is between -1 and 1 if neither of these is negative.
pub fn Correlation.margins(self) -> List<Margin> {
  claim every world: World { are_kept_in(result, world) == @is_bounded_in(world) }

  problem = Problem.impossible_correlation(@left, @right)
  [gap(Polynomial.one().neg(), @value, problem), gap(@value, Polynomial.one(), problem)]
}

// Returns the correlation times the two standard deviations, where x and y are the variances.
pub fn Correlation.covariance(
  self,
  x: Polynomial,
  y: Polynomial,
  distributions: Distributions,
) -> Polynomial {
  // The symbols have this correlation just where they have that covariance.
  claim if succeeds {
    every point: Point {
      if distributions.hold_in(point.world) and @has_variances(x, y, point) {
        @means(result, point)
      }
    }
  }

  deviations = root_by_ratio(x, y)
    else root_by_widths(x, width_of(@left, x, distributions), y, width_of(@right, y, distributions))
    else fail Problem.inexact_covariance(@left, @right)
  covariance = @value.mul(deviations)
  prove every point: Point {
    if distributions.hold_in(point.world) and @has_variances(x, y, point) {
      @means(covariance, point)
    }
  } by {
    if distributions.hold_in(point.world) and @has_variances(x, y, point) {
      actual = covariance_of(@left, @right, point.world)
      root_gives_covariance(
        actual,
        @value.at(point),
        deviations.at(point),
        x.at(point),
        y.at(point),
      )
    }
  }

  covariance
}

// The next two find the square root of two variances' product. Not just any root will do, since
// a*b is the root of a^2*b^2 only where it isn't negative.

// If y is k^2 times x, as with 2 and 8 or with v and 4*v, the root is k*x.
fn root_by_ratio(x: Polynomial, y: Polynomial) -> Polynomial? {
  claim if succeeds and result is some(root) {
    every point: Point { is_root_of(root, x, y, point) }
  }

  if x.is_zero() { return Polynomial.zero() }
  k = try y.ratio_to(x)?.square_root()
  prove every point: Point {
    is_root(k.value().times(x.at(point)), x.at(point), y.at(point))
  } by {
    ratio_gives_root(k.value(), x.at(point))
  }

  Polynomial.number(k).mul(x)
}

// If each variance is a number times its width's square, the root is a number times both widths.
fn root_by_widths(
  x: Polynomial,
  x_width: Polynomial,
  y: Polynomial,
  y_width: Polynomial,
) -> Polynomial? {
  claim if succeeds and result is some(root) {
    every point: Point {
      if not (x_width.at(point).is_negative() or y_width.at(point).is_negative()) {
        is_root_of(root, x, y, point)
      }
    }
  }

  (x_scale, y_scale) = (try x.ratio_to(x_width.mul(x_width)), try y.ratio_to(y_width.mul(y_width)))
  if x_scale.is_negative() { return none }
  k = try x_scale.mul(y_scale).square_root()
  prove every point: Point {
    (a, b) = (x_width.at(point), y_width.at(point))
    if not (a.is_negative() or b.is_negative()) {
      is_root(k.value().times(a.times(b)), x.at(point), y.at(point))
    }
  } by {
    (a, b) = (x_width.at(point), y_width.at(point))
    if not (a.is_negative() or b.is_negative()) {
      widths_give_root(k.value(), x_scale.value(), a, y_scale.value(), b)
    }
  }

  Polynomial.number(k).mul(x_width.mul(y_width))
}

// Guesses what a standard deviation is a multiple of, among formulas that can't be negative. That's
// the distance between the symbol's limits, or else a square, such as s^2 for a variance of s^4.
fn width_of(name: Text, variance: Polynomial, distributions: Distributions) -> Polynomial {
  claim if succeeds {
    every point: Point {
      if distributions.hold_in(point.world) { not result.at(point).is_negative() }
    }
  } by {
    // A world has a distribution only if its limits are in order there.
    if distributions.hold_in(point.world) and distributions.by_symbol.has(name) {
      distributions.give_shape(name, point)
    }
  }

  if distributions.by_symbol.get(name)?.width() is some(width) { return width }
  [term] = variance.terms.keys() else return Polynomial.one()
  constants = term.constants.square_root()?.square_root() else return Polynomial.one()
  base = Polynomial.of(Monomial { constants }, Rational.from_int(1))
  prove every point: Point { not base.at(point).times(base.at(point)).is_negative() } by {
    laws.signs(base.at(point), base.at(point))
  }

  base.mul(base)
}
