// What's known about the random symbols, and the averages that follow from it.

import ./independence { Independence, independent_parts }
import ./polynomial { Monomial, Polynomial, RawMoment }
import ./product { Product }

pub type Knowledge { independence: List<Independence> }

pub fn Knowledge.new(take independence: List<Independence>) -> Knowledge {
  Knowledge { independence }
}

// Averages each term, with its constants moved outside.
pub fn Knowledge.mean(self, polynomial: Polynomial) -> Polynomial {
  var total = Polynomial.zero()
  for monomial, coefficient in polynomial.terms {
    outside = Polynomial.of(Monomial { ..monomial, random: Product.one() }, coefficient)
    total.add(outside.mul(@moment(monomial.random)))
  }

  total
}

pub fn Knowledge.variance(self, polynomial: Polynomial) -> Polynomial {
  @covariance(polynomial, polynomial)
}

pub fn Knowledge.covariance(self, left: Polynomial, right: Polynomial) -> Polynomial {
  var total = @mean(left.mul(right))
  total.subtract(@mean(left).mul(@mean(right)))
  total
}

fn Knowledge.moment(self, product: Product<Text>) -> Polynomial {
  var moment = Polynomial.one()
  if product.is_one() { return moment }
  for part in independent_parts(product, @independence) {
    moment = moment.mul(Polynomial.unknown(RawMoment { product: part }))
  }

  moment
}
