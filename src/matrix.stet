// Decides whether some variances and covariances are possible together.
//
// Three methods can give the verdict:
// - matrix/floats.stet can only pass the rows. That rests on a bound on rounding, and isn't proved.
// - matrix/witness.stet can only refuse them, by exact arithmetic. It tries the weights that
//   matrix/suspects.stet suggests, and a bad suggestion decides nothing.
// - matrix/elimination.stet decides exactly, either way, but is slow on a large group.

part matrix/elimination, matrix/floats, matrix/suspects, matrix/witness, proofs/matrix

import big { Integer }
import ./proofs/averages
import ./proofs/bounds
import ./proofs/laws
import ./rational { Rational }
import ./spec/number { Number, zero }
import ./spec/world { Values, World, covariance_of }

// One quantity's variance, and then its covariance with each later quantity in turn. Zeros at the
// end may be left off, so that a large group with few covariances stays small.
pub type CovarianceRow = List<Rational>

// A witness is quicker than elimination, but may name more quantities than it would. A covariance
// that cancels exactly in fractions leaves a trace in floats, and its quantity is then named too.
// So no witness is sought while elimination is quick anyway, as it is for a dozen rows, which take
// about a millisecond. Another limit would change which quantities are named, but no verdict.
const most_rows_without_witness = 12

// Returns the places of some quantities that no distribution gives these rows, or none if one does.
// The two shortcuts come first, and exact elimination decides whatever they leave open.
pub fn impossible_places(take rows: List<CovarianceRow>) -> List<Int>? {
  proved require is_triangle(rows)
  claim if are_real(old rows, 0) { result is none }

  if trial_with_less_variance(rows) is some(trial) {
    if trial.is_finished() { return none }
    if rows.size > most_rows_without_witness and witnessed_places(rows, trial) is some(places) {
      return places
    }
  }

  places_by_elimination(rows)
}

// Adds the places of the eliminated quantities that were subtracted from these, directly or not.
fn with_sources<T>(
  take places: List<Int>,
  eliminated: [List<T>],
  is_zero: fn(T) -> Bool,
) -> List<Int> {
  for at, row in reverse eliminated {
    if places.any(place => row.get(place - at) is some(entry) and not is_zero(entry)) {
      places.push(at)
    }
  }

  places.sorted()
}

fn covariance_in(rows: [CovarianceRow], i: Int, j: Int) -> Rational {
  claim if i <= j { result.value() == entry_in(rows[i], j - i) }

  rows[min(i, j)].get((j - i).abs()) else Rational.from_int(0)
}
