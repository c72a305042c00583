// What's known about the random symbols, and the averages that follow from it.

import ./independence { Independence, independent_parts }
import ./polynomial { Monomial, Polynomial, RawMoment }
import ./problem { Conflict, Problem }
import ./product { Product }

// The declared value of a product's average.
pub data Fact { product: Product<Text>, value: Polynomial }

// `known` only has products that independence doesn't split.
pub type Knowledge { independence: List<Independence>, known: Map<Product<Text>, Polynomial> }

pub fn Knowledge.new(take independence: List<Independence>) -> Knowledge {
  Knowledge { independence, known: Map() }
}

// Takes in all the facts at once. Each is checked against the facts about its product's divisors,
// and this order puts those first.
pub fn Knowledge.learn_all(edit self, take facts: List<Fact>) {
  facts.sort_by(fact => (fact.product.degree(), fact.product))
  for fact in facts { @learn(fact) }
}

fn Knowledge.learn(edit self, fact: Fact) {
  implied = @moment(fact.product)
  if implied == Polynomial.unknown(RawMoment { product: fact.product }) {
    @known[fact.product] = fact.value
  } else if implied != fact.value {
    fail Problem.conflict(Conflict {
      statistic: "E[{fact.product}]",
      declared: "{fact.value}",
      implied: "{implied}",
    })
  }
}

// Averages each term, with its constants moved outside.
pub fn Knowledge.mean(self, polynomial: Polynomial) -> Polynomial {
  var total = Polynomial.zero()
  for monomial, coefficient in polynomial.terms {
    outside = Polynomial.of(Monomial { ..monomial, random: Product.one() }, coefficient)
    total.add(outside.mul(@moment(monomial.random)))
  }

  total
}

pub fn Knowledge.variance(self, polynomial: Polynomial) -> Polynomial {
  @covariance(polynomial, polynomial)
}

pub fn Knowledge.covariance(self, left: Polynomial, right: Polynomial) -> Polynomial {
  var total = @mean(left.mul(right))
  total.subtract(@mean(left).mul(@mean(right)))
  total
}

fn Knowledge.moment(self, product: Product<Text>) -> Polynomial {
  var moment = Polynomial.one()
  if product.is_one() { return moment }
  for part in independent_parts(product, @independence) {
    moment = moment.mul(@unsplit_moment(part))
  }

  moment
}

fn Knowledge.unsplit_moment(self, product: Product<Text>) -> Polynomial {
  if @known.get(product) is some(value) { value } else { Polynomial.unknown(RawMoment { product }) }
}
