// Takes in the declared distributions, facts and correlations, in the order that they need.

part of knowledge

// Each fact is checked against the distributions and the facts about its product's divisors, so
// those have to come first. That's why everything is learned in one call.
pub fn Knowledge.learn_declared(
  edit self,
  take distributions: Distributions,
  facts: [Fact],
  take correlations: List<Correlation>,
) {
  proved require @has_only_independence()

  // Nothing is made up, and nothing is dropped: the worlds that fit afterward are just those that
  // fitted before and in which all of these are true.
  claim if succeeds {
    every world: World {
      @fits(world)
        == ((old self).fits(world)
          and (old distributions).hold_in(world)
          and (every fact in facts { fact.holds_in(world) })
          and every declared in old correlations { declared.holds_in(world) })
    }
  }

  ordered = divisors_first(facts)
  @learn_distributions(distributions)

  // A correlation needs the variances, and the higher moments may need its covariance.
  higher = ordered.partition_point(fact => fact.product.degree() <= 2)
  @learn_facts(ordered[..higher])
  @learn_correlations(correlations)
  @learn_facts(ordered[higher..])
}

fn divisors_first(take facts: List<Fact>) -> List<Fact> {
  claim is_permutation(result, old facts)

  facts.sort_by(fact => (fact.product.degree(), fact.product))
  facts
}

fn Knowledge.learn_distributions(edit self, take distributions: Distributions) {
  proved require @has_only_independence()
  claim if succeeds {
    every world: World {
      @fits(world) == ((old self).fits(world) and (old distributions).hold_in(world))
    }
  }

  @distributions = distributions
  names = @distributions.by_symbol.keys()
  products = names.flat_map(name => [Product<Text>.of(name), Product<Text>.of(name, 2)])
  @known = @settled(products)
}

fn Knowledge.learn_facts(edit self, facts: [Fact]) {
  claim if succeeds {
    every world: World {
      @fits(world) == ((old self).fits(world) and every fact in facts { fact.holds_in(world) })
    }
  }

  for fact in facts { @learn(fact) }
}

// A fact settles the average of its own product, and no other. Where that's already settled, by
// independence, a distribution or another fact, the two have to agree.
fn Knowledge.learn(edit self, fact: Fact) {
  claim if succeeds {
    every world: World {
      @fits(world) == ((old self).fits(world) and fact.holds_in(world))
    }
  }

  implied = if fact.is_central {
    @central_moment(fact.product)
  } else {
    @moment(fact.product, @settled([fact.product]))
  }

  if @known.has(fact.product) or not implied.has_term(RawMoment { product: fact.product }) {
    if implied == fact.value {
      proof fact_is_implied(self, fact, implied)
      return
    }

    fail Problem.conflict(Conflict {
      statistic: fact.statistic(),
      declared: "{fact.value}",
      implied: "{implied}",
    })
  }

  // `implied` is the moment plus some lower terms, so this solves for the moment.
  var moment = Polynomial.unknown(RawMoment { product: fact.product })
  moment.subtract(implied)
  moment.add(fact.value)
  spec solved = moment
  @known[fact.product] = moment
  proof fact_is_stored(old self, self, fact, implied, solved)
}

fn Knowledge.learn_correlations(edit self, take correlations: List<Correlation>) {
  claim if succeeds {
    every world: World {
      @fits(world)
        == ((old self).fits(world)
          and every declared in old correlations { declared.holds_in(world) })
    }
  }

  @learn_facts(divisors_first(@covariance_facts(correlations)))
  @correlations.append(correlations)
}

fn Knowledge.covariance_facts(self, correlations: [Correlation]) -> List<Fact> {
  claim if succeeds {
    every world: World {
      if @fits(world) {
        (every fact in result { fact.holds_in(world) })
          == every declared in correlations { declared.has_covariance_in(world) }
      }
    }
  }

  var facts = List<Fact>()
  for declared in correlations { facts.push(@covariance_fact(declared)) }
  facts
}

fn Knowledge.covariance_fact(self, declared: Correlation) -> Fact {
  claim if succeeds {
    every world: World {
      if @fits(world) { result.holds_in(world) == declared.has_covariance_in(world) }
    }
  }

  Fact.central(symbol_pair(declared.left, declared.right), @covariance_for(declared))
}

fn Knowledge.covariance_for(self, declared: Correlation) -> Polynomial {
  spec left = declared.left
  spec right = declared.right

  claim if succeeds {
    every point: Point {
      if @fits(point.world) { declared.means(result, point) }
    }
  } by {
    zero_is_uncorrelated(
      covariance_of(left, right, point.world),
      covariance_of(left, left, point.world),
      covariance_of(right, right, point.world),
    )
  }

  // This needs no variances.
  if declared.value.is_zero() { return Polynomial.zero() }
  (x, y) = (@variance_for(declared, declared.left), @variance_for(declared, declared.right))
  declared.covariance(x, y, @distributions)
}

fn Knowledge.variance_for(self, declared: Correlation, name: Text) -> Polynomial {
  claim if succeeds { @is_covariance(name, name, result) }

  variance = @symbol_covariance(name, name)
  if not variance.is_constant() { fail Problem.unknown_variance(declared.left, declared.right) }
  if variance.is_negative_number() { fail Problem.negative_variance(name) }
  variance
}
