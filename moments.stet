// Rewrites the means, variances and covariances of polynomial formulas into known moments.

pub module

part src/model/declaring, src/model/expanding, src/model/values
part src/spec/declarations, src/proofs/model

import ./src/averaging
import ./src/condition { Conditions }
import ./src/correlation { Correlation }
import ./src/distribution { Distribution, Distributions, TableRow, chances_at }
import ./src/fact { Fact, symbol_pair }
import ./src/factored { Factored, product_at, product_of, sum_at, sum_of }
import ./src/formula
import ./src/independence { Independence, hold_in }
import ./src/knowledge { Knowledge }
import ./src/monomial { Variable }
import ./src/polynomial { Polynomial }
import ./src/problem
import ./src/product { Product }
import ./src/rational
import ./src/spec/meaning
import ./src/spec/number { Number, sum_over, zero }
import ./src/spec/shape { Chance, Shape, are_jointly_normal, has_correlation, has_shape }
import ./src/spec/world { Point, Values, World, covariance_of }
import ./src/substitution { Replacements, are_true_values }
import ./src/symbols { Symbols }
import ./src/syntax { Expression }

pub type Conflict = problem.Conflict
pub type Formula = formula.Formula
pub type Problem = problem.Problem
pub type Rational = rational.Rational
pub type RawMoment = monomial.RawMoment
pub type SyntaxError = problem.SyntaxError

// One thing that's known.
pub type Declaration =
  // Symbols that stand for fixed numbers.
  | constants(List<Text>)
  // Symbols that each stand for one draw of an uncertain quantity.
  | random(List<Text>)
  // Groups that are mutually independent. Symbols in one group may depend on each other.
  | independent(List<List<Text>>)
  // The average of a product of powers, as in :mean("X", "mu") or :mean("X^2*Y", "3*a"). A value
  // may use numbers and constants.
  | mean(Text, Text)
  // A symbol's variance, as in :variance("X", "sigma^2"). Its mean needn't be known.
  | variance(Text, Text)
  // Two symbols' covariance, as in :covariance("X", "Y", "c").
  | covariance(Text, Text, Text)
  // Two symbols' covariance is this times their standard deviations, as in
  // :correlation("X", "Y", "-0.4"). Unless it's 0, other declarations have to give the variances.
  | correlation(Text, Text, Text)
  // A moment about the means, so :central_moment("X^3", "0") says that E[(X - E[X])^3] is 0.
  | central_moment(Text, Text)
  // Each two of these symbols have a covariance of 0. That doesn't make them independent.
  | uncorrelated(List<Text>)
  // A symbol is normal with this mean and variance, as in :normal("X", "mu", "sigma^2"). Like the
  // other distributions, that settles the average of each of its powers, and nothing else.
  | normal(Text, Text, Text)
  // A symbol is uniform between a low and a high limit, as in :uniform("X", "r - t", "r + t").
  | uniform(Text, Text, Text)
  // A low limit, a peak and a high limit, as in :triangular("X", "8", "10", "15").
  | triangular(Text, Text, Text, Text)
  // Each value with its chance, as in :table("X", [("0", "1 - p"), ("500", "p")]).
  | table(Text, List<(Text, Text)>)
  // These symbols, each of which is declared as normal, are jointly normal. So every moment of just
  // them follows from their means, variances and covariances.
  | jointly_normal(List<Text>)

// Some symbols, and what's known about them.
pub type Model { symbols: Symbols, knowledge: Knowledge, conditions: Conditions }
  claim @conditions.follow_from(@knowledge)

// Whether all that the model knows is true of a world.
spec fn Model.fits(self, world: World) -> Bool { @knowledge.fits(world) }

// Whether an answer has an expression's value, in every world that fits the model.
spec fn Model.is_worth(self, answer: Formula, expression: Expression) -> Bool {
  every point: Point {
    if @fits(point.world) {
      formula.value(answer, point) == meaning.value(expression, @symbols, point)
    }
  }
}

// The declarations may come in any order. It fails if they make some moments, parameters or
// correlations impossible.
pub fn Model.new(declarations: [Declaration]) -> Model fails Problem {
  // The model takes nothing for granted that wasn't declared, and drops nothing that was.
  claim if succeeds {
    every world: World {
      result.fits(world)
        == (world.is_distribution()
          and every declaration in declarations { declaration.is_true(result.symbols, world) })
    }
  }

  claim if succeeds {
    every name: Text {
      result.symbols.is_random(name) == lists_as_random(declarations, name)
    }
  }

  symbols = declared_symbols(declarations)
  knowledge = Knowledge.new(declared_independence(declarations, symbols))
  var model = Model { symbols, knowledge, conditions: Conditions.new() }
  facts = model.declared_facts(declarations)
  correlations = model.declared_correlations(declarations)
  distributions = model.declared_distributions(declarations)
  model.knowledge.learn_declared(distributions, facts, correlations)

  // A correlation's covariance needs no condition, since its margins keep it from being too large.
  if model.conditions.add_declared(facts, model.knowledge) is some(fault) { fail fault }
  model
}

// Returns the average of a formula, such as "a*X + Y^2".
pub fn Model.mean(self, text: Str) -> Formula fails Problem {
  claim if succeeds {
    syntax.parse(text) returns parsed and @is_worth(result, :mean(parsed))
  }

  formula.from_polynomial(@expand(:mean(syntax.parse(text))))
}

// Returns the variance of a formula. It fails if the declared moments make that a negative number.
pub fn Model.variance(self, text: Str) -> Formula fails Problem {
  claim if succeeds {
    syntax.parse(text) returns parsed and @is_worth(result, :variance(parsed))
  }

  claim if succeeds { formula.is_variance(result) }

  inner = syntax.parse(text)
  quantity = @factored(inner)
  proof same_covariance(self, inner, inner, quantity, quantity)
  formula.from_variance(averaging.variance(quantity, @knowledge), quantity)
}

// Returns the covariance of two formulas, in which a shared symbol is the same draw.
pub fn Model.covariance(self, left: Str, right: Str) -> Formula fails Problem {
  claim if succeeds {
    syntax.parse(left) returns first
      and syntax.parse(right) returns second
      and @is_worth(result, :covariance(first, second))
  }

  formula.from_polynomial(@expand(:covariance(syntax.parse(left), syntax.parse(right))))
}

// Gives values to some constants and unknown moments, as in [("a", "2*b"), ("E[X^3]", "0.5")], and
// leaves the rest. They're all replaced at once, and the formula needn't use every one. It fails if
// they make some moments, parameters or correlations impossible, or make a formula from `variance`
// a negative number.
pub fn Model.substitute(self, original: Formula, values: [(Text, Text)]) -> Formula fails Problem {
  claim if succeeds {
    every point: Point {
      if @agrees(values, point) {
        formula.value(result, point) == formula.value(original, point)
      }
    }
  }

  claim if succeeds { @has_no_repeats(values) }
  claim if succeeds { formula.is_variance(result) == formula.is_variance(original) }

  @with_values(original, values, :as_written)
}

// Like `substitute`, but the values have to leave just a number. One may use a constant that's
// given beside it, as in [("E[X^2]", "v + 4"), ("v", "0.1")].
pub fn Model.evaluate(self, original: Formula, values: [(Text, Text)]) -> Rational fails Problem {
  claim if succeeds {
    every point: Point {
      if @agrees(values, point) {
        formula.value(original, point)
          .is_ratio(result.numerator.value(), result.denominator.value())
      }
    }
  }

  claim if succeeds { @has_no_repeats(values) }
  claim if succeeds and formula.is_variance(original) { result.numerator.value() >= 0 }

  rest = @with_values(original, values, :resolved)
  rest.to_number()
    else fail Problem.missing_values(rest.constants() + rest.needs().map(moment => "{moment}"))
}
