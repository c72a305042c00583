// Decides in exact fractions. They grow with each step, which takes minutes for a few hundred rows.

part of matrix

// This is Gaussian elimination. Each quantity in turn is subtracted from the later ones, by just
// enough to leave them uncorrelated with it. The rows are possible unless what's left of some
// quantity has a negative variance, or has a covariance without any variance.
fn places_by_elimination(take rows: List<CovarianceRow>) -> List<Int>? {
  proved require is_triangle(rows)
  claim if are_real(old rows, 0) { result is none }

  for at in 0..rows.size {
    invariant is_triangle(rows), if are_real(old rows, 0) { are_real(rows, at) }

    proof first_row_is_bounded(rows, at)
    variance = rows[at].first() else continue
    if variance.is_negative() { return with_sources([at], rows[..at], Rational.is_zero) }
    if variance.reciprocal() is some(inverse) {
      eliminate(edit rows, at, inverse)
    } else if rows[at].find_where(covariance => not covariance.is_zero()) is some(offset) {
      return with_sources([at, at + offset], rows[..at], Rational.is_zero)
    }
  }

  none
}

// Subtracts one quantity from the later ones. `inverse` is 1 over its variance.
fn eliminate(edit rows: List<CovarianceRow>, at: Int, inverse: Rational) {
  proved require is_triangle(rows), 0 <= at < rows.size, entry_in(rows[at], 0) != zero()
  proved require inverse.value() == entry_in(rows[at], 0).inverse()
  claim is_triangle(rows)
  claim if are_real(old rows, at) { are_real(rows, at + 1) } by {
    elimination_keeps_real(old rows, rows, at)
  }

  pivot = copy rows[at]
  for offset in 1..pivot.size {
    invariant every i in at + 1..at + offset { has_multiple(rows[i], (old rows)[i], pivot, i - at) }
    invariant every i in at + offset..rows.size { identical(rows[i], (old rows)[i]) }

    if pivot[offset].is_zero() { continue }
    add_multiple(edit rows[at + offset], pivot[offset].mul(inverse).neg(), pivot[offset..])
  }
}

fn add_multiple(edit row: CovarianceRow, factor: Rational, other: [Rational]) {
  claim row.size == max((old row).size, other.size)
  claim every offset: Int {
    entry_in(row, offset)
      == entry_in(old row, offset).plus(factor.value().times(entry_in(other, offset)))
  }

  row.grow_to(other.size, Rational.from_int(0))
  for offset, entry in other { row[offset] = row[offset].add(factor.mul(entry)) }
}
