// Rewrites the means, variances and covariances of polynomial formulas into known moments.

pub module

part src/spec/declarations, src/proofs/model

import ./src/averaging
import ./src/condition { Conditions }
import ./src/correlation { Correlation, margins_of }
import ./src/distribution { Distribution, Distributions, TableRow, chances_at }
import ./src/fact { Fact }
import ./src/factored { Factored, product_at, product_of, sum_at, sum_of }
import ./src/formula
import ./src/independence { Independence, hold_in }
import ./src/knowledge { Knowledge }
import ./src/monomial { Variable }
import ./src/polynomial { Polynomial }
import ./src/problem
import ./src/product { Product, value_of }
import ./src/proofs/averages
import ./src/proofs/powers
import ./src/rational
import ./src/spec/meaning
import ./src/spec/number { Number, sum_over, zero }
import ./src/spec/shape { Chance, Shape, are_jointly_normal, has_correlation, has_shape }
import ./src/spec/world { Outcome, Point, Values, World, covariance_of }
import ./src/substitution { Replacements, are_true_values }
import ./src/symbols { Symbols }
import ./src/syntax { Expression }

pub type Conflict = problem.Conflict
pub type Formula = formula.Formula
pub type Problem = problem.Problem
pub type Rational = rational.Rational
pub type RawMoment = monomial.RawMoment
pub type SyntaxError = problem.SyntaxError

// One thing that's known.
pub type Declaration =
  // Symbols that stand for fixed numbers.
  | constants(List<Text>)
  // Symbols that each stand for one draw of an uncertain quantity.
  | random(List<Text>)
  // Groups that are mutually independent. Symbols in one group may depend on each other.
  | independent(List<List<Text>>)
  // The average of a product of powers, as in :mean("X", "mu") or :mean("X^2*Y", "3*a"). A value
  // may use numbers and constants.
  | mean(Text, Text)
  // A symbol's variance, as in :variance("X", "sigma^2"). Its mean needn't be known.
  | variance(Text, Text)
  // Two symbols' covariance, as in :covariance("X", "Y", "c").
  | covariance(Text, Text, Text)
  // Two symbols' covariance is this times their standard deviations, as in
  // :correlation("X", "Y", "-0.4"). Unless it's 0, other declarations have to give the variances.
  | correlation(Text, Text, Text)
  // A moment about the means, so :central_moment("X^3", "0") says that E[(X - E[X])^3] is 0.
  | central_moment(Text, Text)
  // Each two of these symbols have a covariance of 0. That doesn't make them independent.
  | uncorrelated(List<Text>)
  // A symbol is normal with this mean and variance, as in :normal("X", "mu", "sigma^2"). Like the
  // other distributions, that settles the average of each of its powers, and nothing else.
  | normal(Text, Text, Text)
  // A symbol is uniform between a low and a high limit, as in :uniform("X", "r - t", "r + t").
  | uniform(Text, Text, Text)
  // A low limit, a peak and a high limit, as in :triangular("X", "8", "10", "15").
  | triangular(Text, Text, Text, Text)
  // Each value with its chance, as in :table("X", [("0", "1 - p"), ("500", "p")]).
  | table(Text, List<(Text, Text)>)
  // These symbols, each of which is declared as normal, are jointly normal. So every moment of just
  // them follows from their means, variances and covariances.
  | jointly_normal(List<Text>)

// Some symbols, and what's known about them.
pub type Model { symbols: Symbols, knowledge: Knowledge, conditions: Conditions }
  claim @conditions.follow_from(@knowledge)

// Whether all that the model knows is true of a world.
spec fn Model.fits(self, world: World) -> Bool { @knowledge.fits(world) }

// Whether an answer has an expression's value, in every world that fits the model.
spec fn Model.is_worth(self, answer: Formula, expression: Expression) -> Bool {
  every point: Point {
    if @fits(point.world) {
      formula.value(answer, point) == meaning.value(expression, @symbols, point)
    }
  }
}

// The declarations may come in any order. It fails if they make some moments, parameters or
// correlations impossible.
pub fn Model.new(declarations: [Declaration]) -> Model fails Problem {
  // The model takes nothing for granted that wasn't declared, and drops nothing that was.
  claim if succeeds {
    every world: World {
      result.fits(world)
        == (world.is_distribution()
          and every declaration in declarations { declaration.is_true(result.symbols, world) })
    }
  }

  claim if succeeds {
    every name: Text {
      result.symbols.is_random(name) == lists_as_random(declarations, name)
    }
  }

  symbols = declared_symbols(declarations)
  knowledge = Knowledge.new(declared_independence(declarations, symbols))
  var model = Model { symbols, knowledge, conditions: Conditions.new() }
  facts = model.declared_facts(declarations)
  correlations = model.declared_correlations(declarations)
  model.knowledge.learn_distributions(model.declared_distributions(declarations))
  model.knowledge.learn_margins(margins_of(correlations))

  // A correlation needs the variances, and the higher moments may need its covariance.
  model.knowledge.learn_all(facts.filter(fact => fact.product.degree() <= 2))
  model.knowledge.learn_all(model.covariances_of(correlations))
  model.knowledge.learn_all(facts.filter(fact => fact.product.degree() > 2))

  // A correlation's covariance needs no condition, since its margins keep it from being too large.
  if model.conditions.add_declared(facts, model.knowledge) is some(fault) { fail fault }
  model
}

fn declared_symbols(declarations: [Declaration]) -> Symbols {
  claim if succeeds {
    every name: Text {
      result.is_random(name) == lists_as_random(declarations, name)
    }
  }

  var symbols = Symbols.new()
  for declaration in declarations {
    if declaration is :constants(names) { symbols.declare(names, :constant) }
    if declaration is :random(names) { symbols.declare(names, :random) }
  }

  symbols
}

fn declared_independence(declarations: [Declaration], symbols: Symbols) -> List<Independence> {
  claim if succeeds {
    every world: World { hold_in(result, world) == groups_hold(declarations, world) }
  }

  var independence = List<Independence>()
  for declaration in declarations {
    :independent(groups) = declaration else continue
    for group in groups {
      for name in group { symbols.check_random(name) }
    }

    independence.push(Independence.new(groups))
  }

  independence
}

fn Model.declared_distributions(self, declarations: [Declaration]) -> Distributions {
  claim if succeeds {
    every world: World {
      if @fits(world) {
        result.hold_in(world)
          == (shapes_hold(declarations, @symbols, world)
            and normal_groups_hold(declarations, world))
      }
    }
  }

  var distributions = Distributions.new()
  for declaration in declarations {
    (name, distribution) = @distribution_in(declaration) else continue
    @symbols.check_random(name)
    distributions.declare(name, distribution)
  }

  for declaration in declarations {
    :jointly_normal(names) = declaration else continue
    for name in names { @symbols.check_random(name) }
    distributions.declare_group(names)
  }

  distributions
}

fn Model.distribution_in(self, declaration: Declaration) -> (Text, Distribution)? {
  claim if succeeds { (result is not none) == declaration.is_shape() }
  claim if succeeds and result is some((name, distribution)) {
    every world: World {
      if @fits(world) {
        distribution.holds_in(name, world) == declaration.is_true(@symbols, world)
      }
    }
  }

  match declaration {
    :normal(name, mean, variance) => (name, :normal(@read_value(mean), @read_value(variance)))
    :uniform(name, low, high) => (name, :uniform(@read_value(low), @read_value(high)))
    :triangular(name, low, peak, high) =>
      (name, :triangular(@read_value(low), @read_value(peak), @read_value(high)))
    :table(name, rows) => (name, :table(@read_rows(rows)))
    else => none
  }
}

fn Model.read_rows(self, rows: [(Text, Text)]) -> List<TableRow> {
  claim if succeeds {
    every point: Point {
      if @fits(point.world) {
        identical(chances_at(result, point), chances_in(rows, @symbols, point))
      }
    }
  }

  rows.map(((value, chance)) => TableRow { value: @read_value(value), chance: @read_value(chance) })
}

fn Model.declared_facts(self, declarations: [Declaration]) -> List<Fact> {
  claim if succeeds {
    every world: World {
      if @fits(world) {
        all_hold(result, world) == moments_hold(declarations, @symbols, world)
      }
    }
  }

  var facts = List<Fact>()
  for declaration in declarations { facts.append(@facts_in(declaration)) }

  facts
}

fn Model.facts_in(self, declaration: Declaration) -> List<Fact> {
  claim if succeeds {
    every world: World {
      if @fits(world) {
        all_hold(result, world)
          == (not declaration.has_facts() or declaration.is_true(@symbols, world))
      }
    }
  }

  match declaration {
    :constants(_) | :random(_) | :independent(_) => []
    :normal(_, _, _) | :uniform(_, _, _) | :triangular(_, _, _, _) | :table(_, _) => []
    :jointly_normal(_) | :correlation(_, _, _) => []
    :mean(product, value) => [Fact.raw(@read_product(product), @read_value(value))]
    :variance(name, value) => [Fact.central(@pair(name, name), @read_value(value))]
    :covariance(left, right, value) => [Fact.central(@pair(left, right), @read_value(value))]
    :central_moment(product, value) => [Fact.central(@read_product(product), @read_value(value))]
    :uncorrelated(names) => @zero_covariances(names)
  }
}

fn Model.zero_covariances(self, names: [Text]) -> List<Fact> {
  claim if succeeds {
    every world: World {
      if world.is_distribution() { all_hold(result, world) == are_uncorrelated(names, world) }
    }
  }

  var facts = List<Fact>()
  for index, name in names {
    invariant every world: World {
      if world.is_distribution() {
        all_hold(facts, world) == are_uncorrelated(names[..index], world)
      }
    }

    @symbols.check_random(name)
    for done, earlier in names[..index] {
      invariant every world: World {
        if world.is_distribution() {
          all_hold(facts, world)
            == (are_uncorrelated(names[..index], world)
              and every i in 0..done { covariance_of(names[i], name, world) == zero() })
        }
      }

      if earlier == name { fail Problem.repeated(name) }
      facts.push(Fact.central(@pair(earlier, name), Polynomial.zero()))
    }
  }

  facts
}

fn Model.declared_correlations(self, declarations: [Declaration]) -> List<Correlation> {
  claim if succeeds {
    every world: World {
      if @fits(world) {
        (every declared in result { declared.holds_in(world) })
          == correlations_hold(declarations, @symbols, world)
      }
    }
  }

  var correlations = List<Correlation>()
  for declaration in declarations {
    :correlation(left, right, value) = declaration else continue
    correlations.push(@read_correlation(left, right, value))
  }

  correlations
}

fn Model.read_correlation(self, left: Text, right: Text, value: Text) -> Correlation {
  claim if succeeds {
    every world: World {
      if @fits(world) {
        result.holds_in(world)
          == Declaration.correlation(left, right, value).is_true(@symbols, world)
      }
    }
  }

  @symbols.check_random(left)
  @symbols.check_random(right)
  if left == right { fail Problem.self_correlation(left) }
  Correlation { left, right, value: @read_value(value) }
}

fn Model.covariances_of(self, correlations: [Correlation]) -> List<Fact> {
  claim if succeeds {
    every world: World {
      if @fits(world) {
        all_hold(result, world)
          == every declared in correlations { declared.has_covariance_in(world) }
      }
    }
  }

  var facts = List<Fact>()
  for declared in correlations { facts.push(@covariance_fact(declared)) }
  facts
}

fn Model.covariance_fact(self, declared: Correlation) -> Fact {
  claim if succeeds {
    every world: World {
      if @fits(world) { result.holds_in(world) == declared.has_covariance_in(world) }
    }
  }

  Fact.central(@pair(declared.left, declared.right), declared.covariance(@knowledge))
}

fn Model.pair(self, left: Str, right: Str) -> Product<Text> {
  claim if succeeds {
    every world: World {
      if world.is_distribution() {
        world.central_moment(result) == covariance_of(left, right, world)
      }
    }
  } by {
    pair_is_covariance(left, right, result, world)
  }

  @symbols.check_random(left)
  @symbols.check_random(right)
  Product<Text>.of(left).mul(Product<Text>.of(right))
}

fn Model.read_product(self, text: Str) -> Product<Text> {
  claim if succeeds { product_in(text) == result }

  product = syntax.parse(text).to_product() else fail Problem.not_a_product(text)
  for factor in product.factors { @symbols.check_random(factor.base) }
  product
}

fn Model.read_value(self, text: Str) -> Polynomial {
  value = @read(text)
  if not value.is_constant() { fail Problem.not_constant(text) }
  value
}

// Returns the average of a formula, such as "a*X + Y^2".
pub fn Model.mean(self, text: Str) -> Formula fails Problem {
  claim if succeeds {
    syntax.parse(text) returns parsed and @is_worth(result, :mean(parsed))
  }

  formula.from_polynomial(@expand(:mean(syntax.parse(text))))
}

// Returns the variance of a formula. It fails if the declared moments make that a negative number.
pub fn Model.variance(self, text: Str) -> Formula fails Problem {
  claim if succeeds {
    syntax.parse(text) returns parsed and @is_worth(result, :variance(parsed))
  }

  claim if succeeds { formula.is_variance(result) }

  inner = syntax.parse(text)
  quantity = @factored(inner)
  proof same_covariance(self, inner, inner, quantity, quantity)
  formula.from_variance(averaging.variance(quantity, @knowledge), quantity)
}

// Returns the covariance of two formulas, in which a shared symbol is the same draw.
pub fn Model.covariance(self, left: Str, right: Str) -> Formula fails Problem {
  claim if succeeds {
    syntax.parse(left) returns first
      and syntax.parse(right) returns second
      and @is_worth(result, :covariance(first, second))
  }

  formula.from_polynomial(@expand(:covariance(syntax.parse(left), syntax.parse(right))))
}

// Gives values to some constants and unknown moments, as in [("a", "2*b"), ("E[X^3]", "0.5")], and
// leaves the rest. They're all replaced at once, and the formula needn't use every one. It fails if
// they make some moments, parameters or correlations impossible, or make a formula from `variance`
// a negative number.
pub fn Model.substitute(self, original: Formula, values: [(Text, Text)]) -> Formula fails Problem {
  claim if succeeds {
    every point: Point {
      if @agrees(values, point) {
        formula.value(result, point) == formula.value(original, point)
      }
    }
  }

  claim if succeeds { @has_no_repeats(values) }
  claim if succeeds { formula.is_variance(result) == formula.is_variance(original) }

  @check_symbols(original)
  replacements = @read_replacements(values)
  if @conditions.fault(replacements, @knowledge) is some(fault) { fail fault }
  formula.substitute(@updated(original), replacements)
}

// Like `substitute`, but the values have to leave just a number. One may use a constant that's
// given beside it, as in [("E[X^2]", "v + 4"), ("v", "0.1")].
pub fn Model.evaluate(self, original: Formula, values: [(Text, Text)]) -> Rational fails Problem {
  claim if succeeds {
    every point: Point {
      if @agrees(values, point) {
        formula.value(original, point)
          .is_ratio(result.numerator.value(), result.denominator.value())
      }
    }
  }

  claim if succeeds { @has_no_repeats(values) }
  claim if succeeds and formula.is_variance(original) { result.numerator.value() >= 0 }

  @check_symbols(original)
  replacements = substitution.resolve(@read_replacements(values))
  if @conditions.fault(replacements, @knowledge) is some(fault) { fail fault }
  rest = formula.substitute(@updated(original), replacements)
  rest.to_number()
    else fail Problem.missing_values(rest.constants() + rest.needs().map(moment => "{moment}"))
}

fn Model.read_replacements(self, values: [(Text, Text)]) -> Replacements {
  claim if succeeds {
    every point: Point {
      if @agrees(values, point) { are_true_values(result, point) }
    }
  }

  claim if succeeds { @has_no_repeats(values) }

  var replacements = Replacements()
  for done, (name, value) in values {
    invariant every pair in values[..done] {
      @variable_in(pair.0) is some(given) and replacements.has(given)
    }

    // A moment that's already known is refused, since its new value would have no effect.
    variable = @read(name).to_variable() else fail Problem.not_replaceable(name)
    if replacements.has(variable) { fail Problem.repeated(name) }
    replacements[variable] = @read_value(value)
  }

  replacements
}

// A formula may come from a model that has other symbols.
fn Model.check_symbols(self, original: Formula) {
  for name in original.constants() { @symbols.check_constant(name) }
  for moment in original.needs() {
    for (name, _) in moment.powers() { @symbols.check_random(name) }
  }
}

// Puts what this model knows into a formula, which may come from one that knew less.
fn Model.updated(self, original: Formula) -> Formula {
  claim if succeeds { formula.is_variance(result) == formula.is_variance(original) }
  claim if succeeds {
    every point: Point {
      if @fits(point.world) {
        formula.value(result, point) == formula.value(original, point)
      }
    }
  }

  formula.substitute(original, @knowledge.values_of(original.needs()))
}

fn Model.read(self, text: Str) -> Polynomial {
  claim if succeeds {
    syntax.parse(text) returns parsed and @expands_to(parsed, result)
  }

  @expand(syntax.parse(text))
}

fn Model.expand(self, expression: Expression) -> Polynomial {
  claim if succeeds { @expands_to(expression, result) }

  @factored(expression).expanded()
}

fn Model.factored(self, expression: Expression) -> Factored {
  claim if succeeds { @factors_to(expression, result) }

  match expression {
    :number(value) => :whole(Polynomial.number(value))
    :symbol(name) => match @symbols.kind(name) {
      :constant => :whole(Polynomial.constant(name))
      :random => :whole(Polynomial.random(name))
    }
    :sum(terms) => sum_of(@factored_parts(terms))
    :product(factors) => product_of(@factored_parts(factors))
    :negation(inner) => @factored(inner).neg()
    :reciprocal(divisor) => :whole(reciprocal(@expand(divisor)))
    :power(base, exponent) => :whole(@expand(base).pow(exponent))
    :mean(inner) => {
      quantity = @factored(inner)
      proof same_mean(self, inner, quantity)
      :whole(averaging.mean(quantity, @knowledge))
    }
    :variance(inner) => {
      quantity = @factored(inner)
      proof same_covariance(self, inner, inner, quantity, quantity)
      :whole(averaging.variance(quantity, @knowledge))
    }
    :covariance(left, right) => {
      (first, second) = (@factored(left), @factored(right))
      proof same_covariance(self, left, right, first, second)
      :whole(averaging.covariance(first, second, @knowledge))
    }
  }
}

fn Model.factored_parts(self, expressions: [Expression]) -> List<Factored> {
  claim if succeeds { @same_parts(expressions, result) }

  var parts = List<Factored>()
  for expression in expressions { parts.push(@factored(expression)) }

  parts
}

fn reciprocal(divisor: Polynomial) -> Polynomial {
  claim if succeeds {
    every point: Point { result.at(point) == divisor.at(point).inverse() }
  }

  number = divisor.to_number() else fail Problem.symbolic_divisor("{divisor}")
  Polynomial.number(number.reciprocal() else fail Problem.division_by_zero)
}
