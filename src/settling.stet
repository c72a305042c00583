// Works out the moments that distributions and jointly normal groups settle. There's no end to
// those, so each question gets just the ones that it needs.

part of knowledge

fn Knowledge.settled_in(self, polynomial: Polynomial) -> Moments {
  if @distributions.is_empty() { return Map() }
  @settled(polynomial.terms.map((monomial, _) => monomial.random))
}

// Returns the settled moments of these products' independent parts, apart from those in `known`.
fn Knowledge.settled(self, products: [Product<Text>]) -> Moments {
  if @distributions.is_empty() { return Map() }

  var powers = Map<Text, Set<Exponent>>(), joint = List<Product<Text>>()
  for product in products {
    for part in independent_parts(product, @independence) {
      if @known.has(part) { continue }
      if part.factors is [x] {
        powers.get_or_insert(x.base, Set()).add(x.exponent)
      } else if part.degree() > 2 and @distributions.are_in_one_group(part) {
        // A group doesn't settle E[X*Y], since its other moments are worked out from that.
        joint.push(part)
      }
    }
  }

  var settled = @joint_moments(joint)
  for name, exponents in powers {
    distribution = @distributions.by_symbol.get(name) else continue
    for exponent, moment in distribution.moments(exponents) {
      settled[Product<Text>.of(name, exponent)] = moment
    }
  }

  settled
}

// Returns the moments of some products, each in one jointly normal group, and of the lower products
// that they lead to. Each is worked out once. A recursion would run out of stack on a high power.
fn Knowledge.joint_moments(self, take waiting: List<Product<Text>>) -> Moments {
  var moments: Moments = Map(), covariances: Moments = Map()
  while waiting.pop() is some(product) {
    if moments.has(product) { continue }
    if product.is_one() {
      moments[product] = Polynomial.one()
      continue
    }

    terms = @lower_terms(product, edit covariances)
    if weighted_sum(terms, moments) is some(moment) {
      moments[product] = moment
    } else {
      waiting.push(product)
      waiting.append(terms.map(term => term.product))
    }
  }

  moments
}

// A multiple of a product's moment.
data Weighted { weight: Polynomial, product: Product<Text> }

// Returns none if a moment is still missing.
fn weighted_sum(terms: [Weighted], moments: Moments) -> Polynomial? {
  if not terms.all(term => moments.has(term.product)) { return none }
  var sum = Polynomial.zero()
  for term in terms { sum.add_product(term.weight, moments[term.product]) }
  sum
}

// Stein's lemma: E[X*P] is E[X]*E[P], plus k*Cov[X, Y]*E[P/Y] for each Y^k in P. Terms of weight 0
// are left out, so that their moments are never worked out.
fn Knowledge.lower_terms(
  self,
  product: Product<Text>,
  edit covariances: Moments,
) -> List<Weighted> {
  // Any symbol would do for X. Keeping the first two level takes X^n*Y^n through a few times n
  // products, and not n^2.
  at = if product.factors is [first, second, ..] and second.exponent > first.exponent {
    1
  } else {
    0
  }

  (x, rest) = (product.factors[at].base, product.lowered(at))

  var terms = List<Weighted>()
  mean = @moment(Product<Text>.of(x), Map())
  if not mean.is_zero() { terms.push(Weighted { weight: mean, product: rest }) }
  for index, y in rest.factors {
    weight = Polynomial.whole(y.exponent).mul(@pair_covariance(x, y.base, edit covariances))
    if not weight.is_zero() {
      terms.push(Weighted { weight, product: rest.lowered(index) })
    }
  }

  terms
}

// `covariances` keeps those that have been worked out.
fn Knowledge.pair_covariance(
  self,
  left: Text,
  right: Text,
  edit covariances: Moments,
) -> Polynomial {
  (x, y) = (Product<Text>.of(left), Product<Text>.of(right))
  pair = x.mul(y)
  if covariances.get(pair) is some(covariance) { return covariance }

  var covariance = @moment(pair, Map())
  covariance.subtract(@moment(x, Map()).mul(@moment(y, Map())))
  covariances[pair] = covariance
  covariance
}
