// Works out the moments that distributions and jointly normal groups settle. There's no end to
// those, so each question gets just the ones that it needs.

part of knowledge

fn Knowledge.settled_in(self, polynomial: Polynomial) -> Moments {
  claim if succeeds { @entails(result) }

  if @distributions.is_empty() { return Map() }
  @settled(polynomial.terms.map((monomial, _) => monomial.random))
}

// Returns the settled moments of these products' independent parts, apart from those in `known`.
fn Knowledge.settled(self, products: [Product<Text>]) -> Moments {
  claim if succeeds { @entails(result) }

  if @distributions.is_empty() { return Map() }

  var exponents_of = Map<Text, Set<Exponent>>(), joint = List<Product<Text>>()
  for product in products {
    for part in independent_parts(product, @independence) {
      if @known.has(part) { continue }
      if part.factors is [x] {
        exponents_of.get_or_insert(x.base, Set()).add(x.exponent)
      } else if part.degree() > 2 and @distributions.are_in_one_group(part) {
        // A group doesn't settle E[X*Y], since its other moments are worked out from that.
        joint.push(part)
      }
    }
  }

  var settled = @joint_moments(joint)
  for name, exponents in exponents_of {
    distribution = @distributions.by_symbol.get(name) else continue
    for exponent, moment in distribution.moments(exponents) {
      prove @is_moment(Product<Text>.of(name, exponent), moment) by {
        power_is_settled(self, name, exponent, moment)
      }

      settled[Product<Text>.of(name, exponent)] = moment
    }
  }

  settled
}

// Returns the moments of some products, each in one jointly normal group, and of the lower products
// that they lead to. Each is worked out once. A recursion would run out of stack on a high power.
fn Knowledge.joint_moments(self, take waiting: List<Product<Text>>) -> Moments {
  proved require every product in waiting { @distributions.cover(product) }
  claim if succeeds { @entails(result) }

  var moments: Moments = Map(), covariances: Covariances = Map()
  while waiting.pop() is some(product) {
    invariant every each in waiting { @distributions.cover(each) }
    invariant @entails(moments), @entails_covariances(covariances)

    if moments.has(product) { continue }
    if product.is_one() {
      moments[product] = Polynomial.one()
      proof empty_product_averages_one(self, product, moments[product])
      continue
    }

    terms = @lower_terms(product, edit covariances)
    if @weighted_sum(terms, moments) is some(moment) {
      prove @is_moment(product, moment)
      moments[product] = moment
    } else {
      waiting.push(product)
      waiting.append(terms.map(term => term.product))
    }
  }

  moments
}

// A multiple of a product's moment.
data Weighted { weight: Polynomial, product: Product<Text> }

// Returns none if a moment is still missing.
fn Knowledge.weighted_sum(self, terms: [Weighted], moments: Moments) -> Polynomial? {
  proved require @entails(moments)
  claim if succeeds and result is some(sum) {
    every point: Point {
      if @fits(point.world) { sum.at(point) == weighted_at(terms, point) }
    }
  }

  if not terms.all(term => moments.has(term.product)) { return none }
  var sum = Polynomial.zero()
  for done, term in terms {
    invariant every point: Point {
      if @fits(point.world) { sum.at(point) == weighted_at(terms[..done], point) }
    }

    sum.add_product(term.weight, moments[term.product])
  }

  sum
}

// Stein's lemma: E[X*P] is E[X]*E[P], plus k*Cov[X, Y]*E[P/Y] for each Y^k in P. Terms of weight 0
// are left out, so that their moments are never worked out.
fn Knowledge.lower_terms(
  self,
  product: Product<Text>,
  edit covariances: Covariances,
) -> List<Weighted> {
  proved require @distributions.cover(product), not product.is_one()
  proved require @entails_covariances(covariances)
  claim if succeeds { @entails_covariances(covariances) }
  claim if succeeds {
    every term in result { @distributions.cover(term.product) }
  }

  claim if succeeds {
    every point: Point {
      if @fits(point.world) { weighted_at(result, point) == point.world.moment(product) }
    }
  } by {
    if @fits(point.world) { @distributions.give_stein(product, point.world) }
  }

  // Any symbol would do for X. Keeping the first two level takes X^n*Y^n through a few times n
  // products, and not n^2.
  at = Int(product.factors is [first, second, ..] and second.exponent > first.exponent)
  (x, rest) = (product.factors[at].base, product.lowered(at))

  // Taking a symbol out, once or twice, leaves a product in the same group.
  proof @distributions.cover_lower(product)
  proof @distributions.cover_lower(rest)

  var terms = List<Weighted>()
  mean = @moment(Product<Text>.of(x), Map())
  if not mean.is_zero() { terms.push(Weighted { weight: mean, product: rest }) }
  for index, y in rest.factors {
    invariant every point: Point {
      if @fits(point.world) {
        weighted_at(terms, point) == stein_terms(point.world, x, rest, index)
      }
    }

    weight = Polynomial.whole(y.exponent).mul(@pair_covariance(x, y.base, edit covariances))
    if not weight.is_zero() {
      terms.push(Weighted { weight, product: rest.lowered(index) })
    }
  }

  terms
}

// Those that have been worked out so far.
type Covariances = Map<(Text, Text), Polynomial>

fn Knowledge.pair_covariance(
  self,
  left: Text,
  right: Text,
  edit covariances: Covariances,
) -> Polynomial {
  proved require @entails_covariances(covariances)
  claim if succeeds {
    @entails_covariances(covariances) and @is_covariance(left, right, result)
  }

  if covariances.get((left, right)) is some(covariance) { return covariance }
  covariance = @symbol_covariance(left, right)
  covariances[(left, right)] = covariance
  covariance
}
