// What a declaration says about a world. `Model.new` is proved against this.

part of moments

spec fn Declaration.is_true(self, symbols: Symbols, world: World) -> Bool {
  opaque
  match self {
    :constants(_) | :random(_) => true
    :independent(groups) => world.has_independent(groups)
    :mean(text, value) =>
      product_in(text) is some(product) and says(value, world.moment(product), symbols, world)
    :variance(name, value) => says(value, covariance_of(name, name, world), symbols, world)
    :covariance(left, right, value) =>
      says(value, covariance_of(left, right, world), symbols, world)
    :central_moment(text, value) => product_in(text) is some(product)
      and says(value, world.central_moment(product), symbols, world)
    :uncorrelated(names) => are_uncorrelated(names, world)
  }
}

spec fn lists_as_random(declarations: [Declaration], name: Text) -> Bool {
  any declaration in declarations { declaration is :random(names) and names.has(name) }
}

// Whether a text is worth this number.
spec fn says(text: Str, actual: Number, symbols: Symbols, world: World) -> Bool {
  syntax.parse(text) returns parsed and every draw: Values {
    meaning.value(parsed, symbols, Point { world, draw }) == actual
  }
}

spec fn product_in(text: Str) -> Product<Text>? {
  if syntax.parse(text) returns parsed and parsed.to_product() returns product {
    product
  } else {
    none
  }
}

spec fn covariance_of(left: Text, right: Text, world: World) -> Number {
  opaque
  world.covariance(draw => draw.of(left), draw => draw.of(right))
}

spec fn are_uncorrelated(names: [Text], world: World) -> Bool {
  every j in 0..names.size {
    every i in 0..j { covariance_of(names[i], names[j], world) == zero() }
  }
}
