// What a declaration, or a value that's given later, says about a world.

part of moments

spec fn Declaration.is_true(self, symbols: Symbols, world: World) -> Bool {
  opaque
  match self {
    :constants(_) | :random(_) => true
    :independent(groups) => world.has_independent(groups)
    :mean(text, value) =>
      product_in(text) is some(product) and says(value, world.moment(product), symbols, world)
    :variance(name, value) => says(value, covariance_of(name, name, world), symbols, world)
    :covariance(left, right, value) =>
      says(value, covariance_of(left, right, world), symbols, world)
    :correlation(left, right, value) => every draw: Values {
      has_correlation(world, left, right, worth(value, symbols, Point { world, draw }))
    }
    :central_moment(text, value) => product_in(text) is some(product)
      and says(value, world.central_moment(product), symbols, world)
    :uncorrelated(names) => are_uncorrelated(names, world)
    :jointly_normal(names) => are_jointly_normal(world, names)
    :normal(name, _, _)
      | :uniform(name, _, _)
      | :triangular(name, _, _, _)
      | :table(name, _) => every draw: Values {
        @shape(symbols, Point { world, draw }) is some(shape) and has_shape(world, name, shape)
      }
  }
}

// The distribution that's declared, with the values of its parameters.
spec fn Declaration.shape(self, symbols: Symbols, point: Point) -> Shape? {
  match self {
    :normal(_, mean, variance) =>
      :normal(worth(mean, symbols, point), worth(variance, symbols, point))
    :uniform(_, low, high) => :uniform(worth(low, symbols, point), worth(high, symbols, point))
    :triangular(_, low, peak, high) => :triangular(
      worth(low, symbols, point),
      worth(peak, symbols, point),
      worth(high, symbols, point),
    )
    :table(_, rows) => :table(chances_in(rows, symbols, point))
    else => none
  }
}

spec fn chances_in(rows: [(Text, Text)], symbols: Symbols, point: Point) -> [Chance] {
  rows.map(row => Chance {
    value: worth(row.0, symbols, point),
    chance: worth(row.1, symbols, point),
  })
}

// A model refuses a text that doesn't parse, so the 0 is never used.
spec fn worth(text: Str, symbols: Symbols, point: Point) -> Number {
  if syntax.parse(text) returns parsed { meaning.value(parsed, symbols, point) } else { zero() }
}

spec fn lists_as_random(declarations: [Declaration], name: Text) -> Bool {
  any declaration in declarations { declaration is :random(names) and names.has(name) }
}

// Whether a text is worth this number.
spec fn says(text: Str, actual: Number, symbols: Symbols, world: World) -> Bool {
  syntax.parse(text) returns parsed and every draw: Values {
    meaning.value(parsed, symbols, Point { world, draw }) == actual
  }
}

spec fn product_in(text: Str) -> Product<Text>? {
  if syntax.parse(text) returns parsed and parsed.to_product() returns product {
    product
  } else {
    none
  }
}

spec fn are_uncorrelated(names: [Text], world: World) -> Bool {
  every j in 0..names.size {
    every i in 0..j { covariance_of(names[i], names[j], world) == zero() }
  }
}

// Whether the world fits the model, and each name is worth the value that it's given.
spec fn Model.agrees(self, values: [(Text, Text)], point: Point) -> Bool {
  @fits(point.world) and every pair in values {
    syntax.parse(pair.0) returns name
      and syntax.parse(pair.1) returns value
      and meaning.value(name, @symbols, point) == meaning.value(value, @symbols, point)
  }
}

// Whether nothing is given two values.
spec fn Model.has_no_repeats(self, values: [(Text, Text)]) -> Bool {
  every j in 0..values.size {
    every i in 0..j { @variable_in(values[i].0) != @variable_in(values[j].0) }
  }
}

// The constant or the unknown moment that a text stands for, however it's written.
spec fn Model.variable_in(self, text: Str) -> Variable? {
  if @read(text) returns polynomial { polynomial.to_variable() } else { none }
}
