// Suggests weights that may give a sum a negative variance. Nothing here decides a verdict.

part of matrix

// What's left of the first quantity to have no variance left, as a weighted sum of them all. The
// weights are 0 except at `places`.
data Suspect { places: List<Int>, weights: List<F64> }

// Returns none if the trial finished.
fn Trial.suspect(self) -> Suspect? {
  last = try @stopped_at

  // This is so large that dropping the weights' fractions loses nothing, whatever the variances.
  var weights = List.filled(@rows.size, 0.0)
  weights[last] = 1e130
  for at, row in reverse @rows[..last] {
    for offset in 1..row.size { weights[at] -= row[offset] / row[0] * weights[at + offset] }
  }

  Suspect { places: with_sources([last], @rows[..last], entry => entry == 0.0), weights }
}

fn whole_weights(suspect: Suspect) -> List<Rational> {
  suspect.weights
    .filter_map(weight => Integer.from_float(weight))
    .map(weight => Rational.from_integer(weight))
}

// Takes the three quantities that count most in a suspect, and returns the exact weights that leave
// their sum uncorrelated with two of them. Its variance is negative if the three are impossible
// together, unless those two are perfectly correlated.
fn trio_weights(suspect: Suspect, rows: [CovarianceRow]) -> List<Rational>? {
  by_share = suspect.places.sorted_by(at => {
    variance = covariance_in(rows, at, at).to_float() else panic("each variance was rounded")
    -suspect.weights[at].abs() * variance.sqrt()
  })

  [x, y, z, ..] = by_share else return none
  var weights = List.filled(rows.size, Rational.from_int(0))

  // This is the cross product of x's covariances with y's.
  for (at, next, last) in [(x, y, z), (y, z, x), (z, x, y)] {
    forward = covariance_in(rows, x, next).mul(covariance_in(rows, y, last))
    backward = covariance_in(rows, x, last).mul(covariance_in(rows, y, next))
    weights[at] = forward.add(backward.neg())
  }

  weights
}
