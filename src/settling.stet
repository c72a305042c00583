// Works out the moments that distributions settle. There's no end to those, so each question gets
// just the ones that it needs.

part of knowledge

fn Knowledge.settled_in(self, polynomial: Polynomial) -> Moments {
  if @distributions.is_empty() { return Map() }
  @settled(polynomial.terms.map((monomial, _) => monomial.random))
}

// Returns the settled moments of these products' independent parts, apart from those in `known`.
fn Knowledge.settled(self, products: [Product<Text>]) -> Moments {
  var settled: Moments = Map()
  if @distributions.is_empty() { return settled }

  var powers = Map<Text, Set<Exponent>>()
  for product in products {
    for part in independent_parts(product, @independence) {
      if @known.has(part) { continue }
      if part.factors is [x] { powers.get_or_insert(x.base, Set()).add(x.exponent) }
    }
  }

  for name, exponents in powers {
    distribution = @distributions.by_symbol.get(name) else continue
    for exponent, moment in distribution.moments(exponents) {
      settled[Product<Text>.of(name, exponent)] = moment
    }
  }

  settled
}
