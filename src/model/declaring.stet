// Reads the declarations that a model is made from.

part of moments

fn declared_symbols(declarations: [Declaration]) -> Symbols {
  claim if succeeds {
    every name: Text {
      result.is_random(name) == lists_as_random(declarations, name)
    }
  }

  var symbols = Symbols.new()
  for declaration in declarations {
    if declaration is :constants(names) { symbols.declare(names, :constant) }
    if declaration is :random(names) { symbols.declare(names, :random) }
  }

  symbols
}

fn declared_independence(declarations: [Declaration], symbols: Symbols) -> List<Independence> {
  claim if succeeds {
    every world: World { hold_in(result, world) == groups_hold(declarations, world) }
  }

  var independence = List<Independence>()
  for declaration in declarations {
    :independent(groups) = declaration else continue
    for group in groups {
      for name in group { symbols.check_random(name) }
    }

    independence.push(Independence.new(groups))
  }

  independence
}

fn Model.declared_distributions(self, declarations: [Declaration]) -> Distributions {
  claim if succeeds {
    every world: World {
      if @fits(world) {
        result.hold_in(world)
          == (shapes_hold(declarations, @symbols, world)
            and normal_groups_hold(declarations, world))
      }
    }
  }

  var distributions = Distributions.new()
  for declaration in declarations {
    (name, distribution) = @distribution_in(declaration) else continue
    @symbols.check_random(name)
    distributions.declare(name, distribution)
  }

  for declaration in declarations {
    :jointly_normal(names) = declaration else continue
    for name in names { @symbols.check_random(name) }
    distributions.declare_group(names)
  }

  distributions
}

fn Model.distribution_in(self, declaration: Declaration) -> (Text, Distribution)? {
  claim if succeeds { (result is not none) == declaration.is_shape() }
  claim if succeeds and result is some((name, distribution)) {
    every world: World {
      if @fits(world) {
        distribution.holds_in(name, world) == declaration.is_true(@symbols, world)
      }
    }
  }

  match declaration {
    :normal(name, mean, variance) => (name, :normal(@read_value(mean), @read_value(variance)))
    :uniform(name, low, high) => (name, :uniform(@read_value(low), @read_value(high)))
    :triangular(name, low, peak, high) =>
      (name, :triangular(@read_value(low), @read_value(peak), @read_value(high)))
    :table(name, rows) => (name, :table(@read_rows(rows)))
    else => none
  }
}

fn Model.read_rows(self, rows: [(Text, Text)]) -> List<TableRow> {
  claim if succeeds {
    every point: Point {
      if @fits(point.world) {
        identical(chances_at(result, point), chances_in(rows, @symbols, point))
      }
    }
  }

  rows.map(((value, chance)) => TableRow { value: @read_value(value), chance: @read_value(chance) })
}

fn Model.declared_facts(self, declarations: [Declaration]) -> List<Fact> {
  claim if succeeds {
    every world: World {
      if @fits(world) {
        all_hold(result, world) == moments_hold(declarations, @symbols, world)
      }
    }
  }

  var facts = List<Fact>()
  for declaration in declarations { facts.append(@facts_in(declaration)) }

  facts
}

fn Model.facts_in(self, declaration: Declaration) -> List<Fact> {
  claim if succeeds {
    every world: World {
      if @fits(world) {
        all_hold(result, world)
          == (not declaration.has_facts() or declaration.is_true(@symbols, world))
      }
    }
  }

  match declaration {
    :constants(_) | :random(_) | :independent(_) => []
    :normal(_, _, _) | :uniform(_, _, _) | :triangular(_, _, _, _) | :table(_, _) => []
    :jointly_normal(_) | :correlation(_, _, _) => []
    :mean(product, value) => [Fact.raw(@read_product(product), @read_value(value))]
    :variance(name, value) => [Fact.central(@pair(name, name), @read_value(value))]
    :covariance(left, right, value) => [Fact.central(@pair(left, right), @read_value(value))]
    :central_moment(product, value) => [Fact.central(@read_product(product), @read_value(value))]
    :uncorrelated(names) => @zero_covariances(names)
  }
}

fn Model.zero_covariances(self, names: [Text]) -> List<Fact> {
  claim if succeeds {
    every world: World {
      if world.is_distribution() { all_hold(result, world) == are_uncorrelated(names, world) }
    }
  }

  var facts = List<Fact>()
  for index, name in names {
    invariant every world: World {
      if world.is_distribution() {
        all_hold(facts, world) == are_uncorrelated(names[..index], world)
      }
    }

    @symbols.check_random(name)
    for done, earlier in names[..index] {
      invariant every world: World {
        if world.is_distribution() {
          all_hold(facts, world)
            == (are_uncorrelated(names[..index], world)
              and every i in 0..done { covariance_of(names[i], name, world) == zero() })
        }
      }

      if earlier == name { fail Problem.repeated(name) }
      facts.push(Fact.central(@pair(earlier, name), Polynomial.zero()))
    }
  }

  facts
}

fn Model.declared_correlations(self, declarations: [Declaration]) -> List<Correlation> {
  claim if succeeds {
    every world: World {
      if @fits(world) {
        (every declared in result { declared.holds_in(world) })
          == correlations_hold(declarations, @symbols, world)
      }
    }
  }

  var correlations = List<Correlation>()
  for declaration in declarations {
    :correlation(left, right, value) = declaration else continue
    correlations.push(@read_correlation(left, right, value))
  }

  correlations
}

fn Model.read_correlation(self, left: Text, right: Text, value: Text) -> Correlation {
  claim if succeeds {
    every world: World {
      if @fits(world) {
        result.holds_in(world)
          == Declaration.correlation(left, right, value).is_true(@symbols, world)
      }
    }
  }

  @symbols.check_random(left)
  @symbols.check_random(right)
  if left == right { fail Problem.self_correlation(left) }
  Correlation { left, right, value: @read_value(value) }
}

fn Model.pair(self, left: Str, right: Str) -> Product<Text> {
  claim if succeeds {
    every world: World {
      if world.is_distribution() {
        world.central_moment(result) == covariance_of(left, right, world)
      }
    }
  }

  @symbols.check_random(left)
  @symbols.check_random(right)
  symbol_pair(left, right)
}

fn Model.read_product(self, text: Str) -> Product<Text> {
  claim if succeeds { product_in(text) == result }

  product = syntax.parse(text).to_product() else fail Problem.not_a_product(text)
  for factor in product.factors { @symbols.check_random(factor.base) }
  product
}
