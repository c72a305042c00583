// What's known about the random symbols, and the averages that follow from it.

import ./fact { Fact }
import ./independence { Independence, are_independent, independent_parts }
import ./polynomial { Monomial, Polynomial, RawMoment }
import ./problem { Conflict, Problem }
import ./product { Product }

// `known` only has products that independence doesn't split.
pub type Knowledge { independence: List<Independence>, known: Map<Product<Text>, Polynomial> }

pub fn Knowledge.new(take independence: List<Independence>) -> Knowledge {
  Knowledge { independence, known: Map() }
}

// Takes in all the facts at once. Each is checked against the facts about its product's divisors,
// and this order puts those first.
pub fn Knowledge.learn_all(edit self, take facts: List<Fact>) {
  facts.sort_by(fact => (fact.product.degree(), fact.product))
  for fact in facts {
    @learn(fact)

    // This catches the common slip of giving a variance as E[X^2].
    if fact.product.factors is [x] and x.exponent == 2 { _ = @variance(Polynomial.random(x.base)) }
  }
}

// A fact settles the average of its own product, and no other. Where that's already settled, by
// independence or by another fact, the two have to agree.
fn Knowledge.learn(edit self, fact: Fact) {
  implied = if fact.is_central { @central_moment(fact.product) } else { @moment(fact.product) }
  if not implied.has_term(RawMoment { product: fact.product }) {
    if implied == fact.value { return }
    fail Problem.conflict(Conflict {
      statistic: fact.statistic(),
      declared: "{fact.value}",
      implied: "{implied}",
    })
  }

  // `implied` is the moment plus some lower terms, so this solves for the moment.
  var moment = Polynomial.unknown(RawMoment { product: fact.product })
  moment.subtract(implied)
  moment.add(fact.value)
  @known[fact.product] = moment
}

// Averages each term, with its constants moved outside.
pub fn Knowledge.mean(self, polynomial: Polynomial) -> Polynomial {
  var total = Polynomial.zero()
  for monomial, coefficient in polynomial.terms {
    outside = Polynomial.of(Monomial { ..monomial, random: Product.one() }, coefficient)
    total.add_product(outside, @moment(monomial.random))
  }

  total
}

pub fn Knowledge.variance(self, polynomial: Polynomial) -> Polynomial {
  variance = @covariance(polynomial, polynomial)
  if variance.to_number() is some(number) and number.is_negative() {
    fail Problem.negative_variance("{polynomial}")
  }

  variance
}

// Adds up E[s*t] - E[s]*E[t] for each term s on the left and t on the right. Independent pairs add
// nothing, and skipping them saves expanding the square of a long sum.
pub fn Knowledge.covariance(self, left: Polynomial, right: Polynomial) -> Polynomial {
  right_terms = @averaged_terms(right)
  var products = Polynomial.zero(), products_of_means = Polynomial.zero()
  for s in @averaged_terms(left) {
    for t in right_terms {
      if are_independent(s.random, t.random, @independence) { continue }
      products.add_product(s.value, t.value)
      products_of_means.add_product(s.mean, t.mean)
    }
  }

  var covariance = @mean(products)
  covariance.subtract(products_of_means)
  covariance
}

data AveragedTerm { random: Product<Text>, value: Polynomial, mean: Polynomial }

fn Knowledge.averaged_terms(self, polynomial: Polynomial) -> List<AveragedTerm> {
  polynomial.terms.map((monomial, coefficient) => {
    value = Polynomial.of(monomial, coefficient)
    AveragedTerm { random: monomial.random, mean: @mean(value), value }
  })
}

fn Knowledge.central_moment(self, product: Product<Text>) -> Polynomial {
  var centered = Polynomial.one()
  for factor in product.factors {
    var deviation = Polynomial.random(factor.base)
    deviation.subtract(@moment(Product<Text>.of(factor.base)))
    centered = centered.mul(deviation.pow(factor.exponent))
  }

  @mean(centered)
}

fn Knowledge.moment(self, product: Product<Text>) -> Polynomial {
  var moment = Polynomial.one()
  if product.is_one() { return moment }
  for part in independent_parts(product, @independence) {
    moment = moment.mul(@unsplit_moment(part))
  }

  moment
}

fn Knowledge.unsplit_moment(self, product: Product<Text>) -> Polynomial {
  if @known.get(product) is some(value) { value } else { Polynomial.unknown(RawMoment { product }) }
}
