// Refuses rows by a witness, which is a weighted sum of the quantities whose variance is negative.

part of matrix

// Returns the places of a witness's quantities. Floats only suggest the weights. The variance is
// exact, so rounding can only make this return none. `lowered` is the trial with less variance.
fn witnessed_places(exact: [CovarianceRow], lowered: Trial) -> List<Int>? {
  claim if are_real(exact, 0) { result is none }

  if trial_with_more_variance(exact)?.suspect() is some(clear) {
    if is_witness(whole_weights(clear), exact) { return clear.places }
  }

  // Nearer the edge, floats can't give the weights, but they can still point to a trio.
  near = try lowered.suspect()
  if is_witness(try trio_weights(near, exact), exact) { near.places } else { none }
}

// Whether there's a weight for each quantity, and their weighted sum has a negative variance.
fn is_witness(weights: [Rational], rows: [CovarianceRow]) -> Bool {
  claim if are_real(rows, 0) { not result }

  if weights.size != rows.size { return false }
  var variance = Rational.from_int(0)
  for at, weight in reverse weights {
    invariant variance.value() == tail_variance(rows, weights, at)

    // This quantity's covariance with the sum of the later ones, and then with the sum from here.
    later = covariance_with_later(rows, weights, at)
    onward = later.add(weight.mul(covariance_in(rows, at, at)))
    variance = variance.add(weight.mul(later)).add(weight.mul(onward))
  }

  proof sum_has_variance(rows, weights)
  variance.is_negative()
}

fn covariance_with_later(rows: [CovarianceRow], weights: [Rational], at: Int) -> Rational {
  proved require 0 <= at < rows.size, weights.size == rows.size
  claim result.value() == tail_covariance(rows, weights, at, at + 1)

  var covariance = Rational.from_int(0)
  for other in reverse at + 1..rows.size {
    invariant covariance.value() == tail_covariance(rows, weights, at, other)

    if weights[other].is_zero() { continue }
    covariance = covariance.add(weights[other].mul(covariance_in(rows, at, other)))
  }

  covariance
}
