// Checks a jointly normal group's variances and covariances all together.

import ./knowledge { Knowledge }
import ./matrix { Row, impossible_places }
import ./polynomial { Monomial, Polynomial }
import ./problem { Problem }
import ./product { Product }
import ./rational { Rational }

pub type Verdict =
  | possible
  | impossible(Problem)
  // The first variance or covariance that doesn't come out as a number.
  | unknown(Polynomial)

pub fn check(names: [Text], values: Map<Monomial, Polynomial>, knowledge: Knowledge) -> Verdict {
  // These have nothing to check together, and there may be thousands.
  if knowledge.are_mutually_independent(names.map(name => List.filled(1, name))) {
    return :possible
  }

  symbols = names.map(name => Product<Text>.of(name))
  var rows = List<Row>()
  for at, left in names {
    var row = List<Rational>()
    for offset, right in names[at..] {
      if knowledge.are_independent(symbols[at], symbols[at + offset]) { continue }
      covariance = knowledge.covariance(Polynomial.random(left), Polynomial.random(right))
      number = covariance.substitute(values).to_number() else return :unknown(covariance)
      if number.is_zero() { continue }
      row.grow_to(offset, Rational.from_int(0))
      row.push(number)
    }

    rows.push(row)
  }

  places = impossible_places(rows) else return :possible
  :impossible(:impossible_together(places.map(place => names[place])))
}
