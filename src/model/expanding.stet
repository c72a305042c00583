// Turns a formula's text into a polynomial, working out the averages inside it.

part of moments

fn Model.read(self, text: Str) -> Polynomial {
  claim if succeeds {
    syntax.parse(text) returns parsed and @expands_to(parsed, result)
  }

  @expand(syntax.parse(text))
}

fn Model.read_value(self, text: Str) -> Polynomial {
  value = @read(text)
  if not value.is_constant() { fail Problem.not_constant(text) }
  value
}

fn Model.expand(self, expression: Expression) -> Polynomial {
  claim if succeeds { @expands_to(expression, result) }

  @factored(expression).expanded()
}

fn Model.factored(self, expression: Expression) -> Factored {
  claim if succeeds { @factors_to(expression, result) }

  match expression {
    :number(value) => :whole(Polynomial.number(value))
    :symbol(name) => match @symbols.kind(name) {
      :constant => :whole(Polynomial.constant(name))
      :random => :whole(Polynomial.random(name))
    }
    :sum(terms) => sum_of(@factored_parts(terms))
    :product(factors) => product_of(@factored_parts(factors))
    :negation(inner) => @factored(inner).neg()
    :reciprocal(divisor) => :whole(reciprocal(@expand(divisor)))
    :power(base, exponent) => :whole(@expand(base).pow(exponent))
    :mean(inner) => {
      quantity = @factored(inner)
      proof same_mean(self, inner, quantity)
      :whole(averaging.mean(quantity, @knowledge))
    }
    :variance(inner) => {
      quantity = @factored(inner)
      proof same_covariance(self, inner, inner, quantity, quantity)
      :whole(averaging.variance(quantity, @knowledge))
    }
    :covariance(left, right) => {
      (first, second) = (@factored(left), @factored(right))
      proof same_covariance(self, left, right, first, second)
      :whole(averaging.covariance(first, second, @knowledge))
    }
  }
}

fn Model.factored_parts(self, expressions: [Expression]) -> List<Factored> {
  claim if succeeds { @same_parts(expressions, result) }

  var parts = List<Factored>()
  for expression in expressions { parts.push(@factored(expression)) }

  parts
}

fn reciprocal(divisor: Polynomial) -> Polynomial {
  claim if succeeds {
    every point: Point { result.at(point) == divisor.at(point).inverse() }
  }

  number = divisor.to_number() else fail Problem.symbolic_divisor("{divisor}")
  Polynomial.number(number.reciprocal() else fail Problem.division_by_zero)
}
