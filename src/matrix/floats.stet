// Tries the elimination in floats, with the variances moved by more than rounding can make up for.

part of matrix

// The rows as elimination left them, and the place of the first quantity to have no variance left.
data Trial { rows: List<List<F64>>, stopped_at: Int? }

fn Trial.is_finished(self) -> Bool { @stopped_at is none }

// If this finishes, rounding can't be the reason, so the exact rows are possible. That's the only
// verdict that floats give.
fn trial_with_less_variance(exact: [CovarianceRow]) -> Trial? {
  scaled_trial(exact, 1.0 - rounding_allowance(exact.size))
}

// If even this stops, the rows are impossible by so much that floats can suggest a witness.
fn trial_with_more_variance(exact: [CovarianceRow]) -> Trial? {
  scaled_trial(exact, 1.0 + rounding_allowance(exact.size))
}

// Returns none if a variance is too large or too small for floats.
fn scaled_trial(exact: [CovarianceRow], scale: F64) -> Trial? {
  var rows = try rounded(exact, scale)
  stopped_at = eliminate_rounded(edit rows)
  Trial { rows, stopped_at }
}

// With n rows, all the rounding amounts to moving each correlation by less than (n + 10)*epsilon
// (Higham, Accuracy and Stability of Numerical Algorithms, section 10.1). Changing each variance by
// n times that share makes up for it, and this is several times as much.
fn rounding_allowance(count: Int) -> F64 { 8.0 * F64(count + 10).powi(2) * F64.epsilon() }

// Returns the rows in floats, with each variance scaled, or none if one is too large or too small.
fn rounded(exact: [CovarianceRow], scale: F64) -> List<List<F64>>? {
  var rows = exact.map(row => row.map(entry => entry.to_float() else F64.infinity()))
  for at, edit row in rows {
    // It has nothing to do with the others, so any variance would give the same verdict.
    if is_fixed(exact, at) { row = [1.0] }

    // Within these limits an underflow is too small to matter, and an overflow stops the
    // elimination.
    if row.is_empty() or not (1e-100 < row[0] < 1e100) { return none }
    row[0] *= scale
  }

  rows
}

// Whether a quantity's variance and all of its covariances are exactly 0.
fn is_fixed(rows: [CovarianceRow], place: Int) -> Bool {
  if not rows[place].all(entry => entry.is_zero()) { return false }
  for at, row in rows[..place] {
    if row.get(place - at) is some(entry) and not entry.is_zero() { return false }
  }

  true
}

// Stops at the first quantity that has no variance left, and returns its place.
fn eliminate_rounded(edit rows: List<List<F64>>) -> Int? {
  for at in 0..rows.size {
    pivot = copy rows[at]
    if not (pivot[0] > 0.0) { return at }
    for offset in 1..pivot.size {
      if pivot[offset] == 0.0 { continue }
      factor = pivot[offset] / pivot[0]
      edit row = rows[at + offset]
      row.grow_to(pivot.size - offset, 0.0)
      for index, entry in pivot[offset..] { row[index] -= factor * entry }
    }
  }

  none
}
