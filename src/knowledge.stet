// What's known about the random symbols, and the averages that follow from it.

import ./polynomial { Monomial, Polynomial, RawMoment }
import ./product { Product }

pub type Knowledge {}

pub fn Knowledge.new() -> Knowledge { Knowledge {} }

// Averages each term, with its constants moved outside.
pub fn Knowledge.mean(self, polynomial: Polynomial) -> Polynomial {
  var total = Polynomial.zero()
  for monomial, coefficient in polynomial.terms {
    outside = Polynomial.of(Monomial { ..monomial, random: Product.one() }, coefficient)
    total.add(outside.mul(@moment(monomial.random)))
  }

  total
}

pub fn Knowledge.variance(self, polynomial: Polynomial) -> Polynomial {
  @covariance(polynomial, polynomial)
}

pub fn Knowledge.covariance(self, left: Polynomial, right: Polynomial) -> Polynomial {
  var total = @mean(left.mul(right))
  total.subtract(@mean(left).mul(@mean(right)))
  total
}

fn Knowledge.moment(self, product: Product<Text>) -> Polynomial {
  if product.is_one() { Polynomial.one() } else { Polynomial.unknown(RawMoment { product }) }
}
