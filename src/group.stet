// Checks a jointly normal group's variances and covariances all together.

part proofs/group

import ./knowledge { Knowledge }
import ./matrix { CovarianceRow, are_real, entry_in, impossible_places, symbols_are_real }
import ./polynomial { Polynomial }
import ./problem { Problem }
import ./product { Product }
import ./proofs/averages
import ./proofs/laws
import ./rational { Rational }
import ./spec/number { Number, zero }
import ./spec/world { Point, World, covariance_of, powers_of }
import ./substitution { Replacements, are_true_values, number_given }

pub type Verdict =
  | possible
  | impossible(Problem)
  // The first variance or covariance that doesn't come out as a number.
  | unknown(Polynomial)

pub fn check(names: [Text], values: Replacements, knowledge: Knowledge) -> Verdict {
  // A group that some real distribution has is never called impossible.
  claim if succeeds and result is :impossible(_) {
    every point: Point {
      not (point.world.is_real() and knowledge.fits(point.world) and are_true_values(values, point))
    }
  }

  // These have nothing to check together, and there may be thousands.
  if knowledge.are_mutually_independent(names.map(name => List.filled(1, name))) {
    return :possible
  }

  symbols = names.map(name => Product<Text>.of(name))
  var rows = List<CovarianceRow>()
  for at, left in names {
    invariant rows.size == at, every i, row in rows { row.size <= names.size - i }

    // Each row so far has its symbol's true covariances.
    invariant every i, row in rows {
      every j in i..names.size {
        are_covariant(names[i], names[j], entry_in(row, j - i), values, knowledge)
      }
    }

    var row = List<Rational>()
    for offset, right in names[at..] {
      invariant row.size <= offset
      invariant every j in at..at + offset {
        are_covariant(left, names[j], entry_in(row, j - at), values, knowledge)
      }

      if knowledge.is_independent_pair(symbols[at], symbols[at + offset]) {
        proof independent_are_uncorrelated(left, right, values, knowledge)
        continue
      }

      covariance = knowledge.symbol_covariance(left, right)
      number = number_given(covariance, values) else return :unknown(covariance)
      prove are_covariant(left, right, number.value(), values, knowledge)
      if number.is_zero() { continue }
      row.grow_to(offset, Rational.from_int(0))
      row.push(number)
    }

    rows.push(row)
  }

  proof rows_are_real(rows, names, values, knowledge)
  places = impossible_places(rows) else return :possible
  :impossible(:impossible_together(places.map(place => names[place])))
}
