// Decides whether some variances and covariances are possible together.

part proofs/matrix

import big { Integer }
import ./proofs/averages
import ./proofs/bounds
import ./proofs/laws
import ./rational { Rational }
import ./spec/number { Number, zero }
import ./spec/world { Values, World, covariance_of }

// One quantity's variance, and then its covariance with each later quantity in turn. Zeros at the
// end may be left off, so that a large group with few covariances stays small.
pub type Row = List<Rational>

// So few rows are quick in fractions, which name fewer quantities where a covariance cancels.
const few = 12

// Returns the places of some quantities that no distribution gives these rows, or none if one does.
//
// This is Gaussian elimination. Each quantity in turn is subtracted from the later ones, by just
// enough to leave them uncorrelated with it. The rows are possible unless what's left of some
// quantity has a negative variance, or has a covariance without any variance.
pub fn impossible_places(take rows: List<Row>) -> List<Int>? {
  proved require is_triangle(rows)
  claim if are_real(old rows, 0) { result is none }

  if is_clearly_possible(rows) { return none }
  if rows.size > few and witnessed_places(rows) is some(places) { return places }
  for at in 0..rows.size {
    invariant is_triangle(rows), if are_real(old rows, 0) { are_real(rows, at) }

    proof first_row_is_bounded(rows, at)
    variance = rows[at].first() else continue
    if variance.is_negative() { return with_sources([at], rows[..at], Rational.is_zero) }
    if variance.reciprocal() is some(inverse) {
      eliminate(edit rows, at, inverse)
    } else if rows[at].find_where(covariance => not covariance.is_zero()) is some(offset) {
      return with_sources([at, at + offset], rows[..at], Rational.is_zero)
    }
  }

  none
}

// Subtracts one quantity from the later ones. `inverse` is 1 over its variance.
fn eliminate(edit rows: List<Row>, at: Int, inverse: Rational) {
  proved require is_triangle(rows), 0 <= at < rows.size, entry_in(rows[at], 0) != zero()
  proved require inverse.value() == entry_in(rows[at], 0).inverse()
  claim is_triangle(rows)
  claim if are_real(old rows, at) { are_real(rows, at + 1) } by {
    elimination_keeps_real(old rows, rows, at)
  }

  pivot = copy rows[at]
  for offset in 1..pivot.size {
    invariant every i in at + 1..at + offset { has_multiple(rows[i], (old rows)[i], pivot, i - at) }
    invariant every i in at + offset..rows.size { identical(rows[i], (old rows)[i]) }

    if pivot[offset].is_zero() { continue }
    add_multiple(edit rows[at + offset], pivot[offset].mul(inverse).neg(), pivot[offset..])
  }
}

fn add_multiple(edit row: Row, factor: Rational, other: [Rational]) {
  claim row.size == max((old row).size, other.size)
  claim every offset: Int {
    entry_in(row, offset)
      == entry_in(old row, offset).plus(factor.value().times(entry_in(other, offset)))
  }

  row.grow_to(other.size, Rational.from_int(0))
  for offset, entry in other { row[offset] = row[offset].add(factor.mul(entry)) }
}

// Adds the places of the eliminated quantities that were subtracted from these, directly or not.
fn with_sources<T>(
  take places: List<Int>,
  eliminated: [List<T>],
  is_zero: fn(T) -> Bool,
) -> List<Int> {
  for at, row in reverse eliminated {
    if places.any(place => row.get(place - at) is some(entry) and not is_zero(entry)) {
      places.push(at)
    }
  }

  places.sorted()
}

// The exact fractions grow with each step, which takes minutes for a few hundred quantities. So
// this first tries the same elimination in floats, and is true only if rounding can't be the
// reason.
fn is_clearly_possible(exact: [Row]) -> Bool {
  var rows = rounded(exact, 1.0 - margin(exact.size)) else return false
  eliminate_rounded(edit rows) is none
}

// Returns the places of some quantities that have a weighted sum whose variance is negative. Floats
// only suggest the weights. That variance is exact, so rounding can only make this return none.
fn witnessed_places(exact: [Row]) -> List<Int>? {
  claim if are_real(exact, 0) { result is none }

  // Rows that are impossible even with larger variances are far from the edge.
  if suspect_in(exact, 1.0 + margin(exact.size)) is some(clear) {
    weights = clear.weights
      .filter_map(weight => Integer.from_float(weight))
      .map(weight => Rational.from_integer(weight))
    if is_witness(weights, exact) { return clear.places }
  }

  // Nearer than that, floats can't give the weights, but they can still point to a trio.
  near = try suspect_in(exact, 1.0 - margin(exact.size))
  if is_witness(try trio_weights(near, exact), exact) { near.places } else { none }
}

// What's left of the first quantity to have no variance left, as a weighted sum of them all. The
// weights are 0 except at `places`.
data Suspect { places: List<Int>, weights: List<F64> }

fn suspect_in(exact: [Row], scale: F64) -> Suspect? {
  var rows = try rounded(exact, scale)
  last = try eliminate_rounded(edit rows)

  // This is so large that dropping the weights' fractions loses nothing, whatever the variances.
  var weights = List.filled(rows.size, 0.0)
  weights[last] = 1e130
  for at, row in reverse rows[..last] {
    for offset in 1..row.size { weights[at] -= row[offset] / row[0] * weights[at + offset] }
  }

  Suspect { places: with_sources([last], rows[..last], entry => entry == 0.0), weights }
}

// Takes the three quantities that count most in a suspect, and returns the exact weights that leave
// their sum uncorrelated with two of them. Its variance is negative if the three are impossible
// together, unless those two are perfectly correlated.
fn trio_weights(suspect: Suspect, rows: [Row]) -> List<Rational>? {
  by_share = suspect.places.sorted_by(at => {
    variance = covariance_in(rows, at, at).to_float() else panic("each variance was rounded")
    -suspect.weights[at].abs() * variance.sqrt()
  })

  [x, y, z, ..] = by_share else return none
  var weights = List.filled(rows.size, Rational.from_int(0))

  // This is the cross product of x's covariances with y's.
  for (at, next, last) in [(x, y, z), (y, z, x), (z, x, y)] {
    forward = covariance_in(rows, x, next).mul(covariance_in(rows, y, last))
    backward = covariance_in(rows, x, last).mul(covariance_in(rows, y, next))
    weights[at] = forward.add(backward.neg())
  }

  weights
}

fn covariance_in(rows: [Row], i: Int, j: Int) -> Rational {
  claim if i <= j { result.value() == entry_in(rows[i], j - i) }

  rows[min(i, j)].get((j - i).abs()) else Rational.from_int(0)
}

// Whether there's a weight for each quantity, and their weighted sum has a negative variance.
fn is_witness(weights: [Rational], rows: [Row]) -> Bool {
  claim if are_real(rows, 0) { not result }

  if weights.size != rows.size { return false }
  var variance = Rational.from_int(0)
  for at, weight in reverse weights {
    invariant variance.value() == tail_variance(rows, weights, at)

    // This quantity's covariance with the sum of the later ones, and then with the sum from here.
    later = covariance_with_later(rows, weights, at)
    onward = later.add(weight.mul(covariance_in(rows, at, at)))
    variance = variance.add(weight.mul(later)).add(weight.mul(onward))
  }

  proof sum_has_variance(rows, weights)
  variance.is_negative()
}

fn covariance_with_later(rows: [Row], weights: [Rational], at: Int) -> Rational {
  proved require 0 <= at < rows.size, weights.size == rows.size
  claim result.value() == tail_covariance(rows, weights, at, at + 1)

  var covariance = Rational.from_int(0)
  for other in reverse at + 1..rows.size {
    invariant covariance.value() == tail_covariance(rows, weights, at, other)

    if weights[other].is_zero() { continue }
    covariance = covariance.add(weights[other].mul(covariance_in(rows, at, other)))
  }

  covariance
}

// With n rows, all the rounding amounts to moving each correlation by less than (n + 10)*epsilon
// (Higham, Accuracy and Stability of Numerical Algorithms, section 10.1). Changing each variance by
// n times that share makes up for it, and this is several times as much.
fn margin(count: Int) -> F64 { 8.0 * F64(count + 10).powi(2) * F64.epsilon() }

// Returns the rows in floats, with each variance scaled, or none if one is too large or too small.
fn rounded(exact: [Row], scale: F64) -> List<List<F64>>? {
  var rows = exact.map(row => row.map(entry => entry.to_float() else F64.infinity()))
  for at, edit row in rows {
    // It has nothing to do with the others, so any variance would give the same verdict.
    if is_fixed(exact, at) { row = [1.0] }

    // Within these limits an underflow is too small to matter, and an overflow stops the
    // elimination.
    if row.is_empty() or not (1e-100 < row[0] < 1e100) { return none }
    row[0] *= scale
  }

  rows
}

// Whether a quantity's variance and all of its covariances are exactly 0.
fn is_fixed(rows: [Row], place: Int) -> Bool {
  if not rows[place].all(entry => entry.is_zero()) { return false }
  for at, row in rows[..place] {
    if row.get(place - at) is some(entry) and not entry.is_zero() { return false }
  }

  true
}

// Stops at the first quantity that has no variance left, and returns its place.
fn eliminate_rounded(edit rows: List<List<F64>>) -> Int? {
  for at in 0..rows.size {
    pivot = copy rows[at]
    if not (pivot[0] > 0.0) { return at }
    for offset in 1..pivot.size {
      if pivot[offset] == 0.0 { continue }
      factor = pivot[offset] / pivot[0]
      edit row = rows[at + offset]
      row.grow_to(pivot.size - offset, 0.0)
      for index, entry in pivot[offset..] { row[index] -= factor * entry }
    }
  }

  none
}
