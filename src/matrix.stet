// Decides whether some variances and covariances are possible together.

import ./rational { Rational }

// One quantity's variance, and then its covariance with each later quantity in turn. Zeros at the
// end may be left off, so that a large group with few covariances stays small.
pub type Row = List<Rational>

// Returns the places of some quantities that no distribution gives these rows, or none if one does.
//
// This is Gaussian elimination. Each quantity in turn is subtracted from the later ones, by just
// enough to leave them uncorrelated with it. The rows are possible unless what's left of some
// quantity has a negative variance, or has a covariance without any variance.
pub fn impossible_places(take rows: List<Row>) -> List<Int>? {
  for at in 0..rows.size {
    variance = rows[at].first() else continue
    if variance.is_negative() { return with_sources([at], rows[..at]) }
    if variance.reciprocal() is some(inverse) {
      eliminate(edit rows, at, inverse)
    } else if rows[at].find_where(covariance => not covariance.is_zero()) is some(offset) {
      return with_sources([at, at + offset], rows[..at])
    }
  }

  none
}

// Subtracts one quantity from the later ones. `inverse` is 1 over its variance.
fn eliminate(edit rows: List<Row>, at: Int, inverse: Rational) {
  pivot = copy rows[at]
  for offset in 1..pivot.size {
    if pivot[offset].is_zero() { continue }
    add_multiple(edit rows[at + offset], pivot[offset].mul(inverse).neg(), pivot[offset..])
  }
}

fn add_multiple(edit row: Row, factor: Rational, other: [Rational]) {
  row.grow_to(other.size, Rational.from_int(0))
  for offset, entry in other { row[offset] = row[offset].add(factor.mul(entry)) }
}

// Adds the places of the eliminated quantities that were subtracted from these, directly or not.
fn with_sources(take places: List<Int>, eliminated: [Row]) -> List<Int> {
  for at, row in reverse eliminated {
    if places.any(place => row.get(place - at) is some(entry) and not entry.is_zero()) {
      places.push(at)
    }
  }

  places.sorted()
}
