// Every way in which a call of this package can fail.

// `column` counts the characters of `formula` from 1, within `line`.
pub data SyntaxError { formula: Text, line: Int, column: Int, message: Text }

// A statistic, such as E[X*Y], whose declared value isn't the one that the other declarations give.
pub data Conflict { statistic: Text, declared: Text, implied: Text }

pub type Problem =
  | syntax(SyntaxError)
  | too_deep
  | exponent_too_large
  | invalid_name(Text)
  | repeated(Text)
  | undeclared(Text)
  | not_random(Text)
  | random_as_constant(Text)
  | not_a_product(Text)
  | not_constant(Text)
  | conflict(Conflict)
  | negative_variance(Text)
  | negative_square(Text)
  | covariance_too_large(Text, Text)
  | impossible_together(List<Text>)
  | self_correlation(Text)
  | impossible_correlation(Text, Text)
  | unknown_variance(Text, Text)
  | inexact_covariance(Text, Text)
  | two_distributions(Text)
  | not_normal(Text)
  | chances_not_one(Text)
  | impossible_chance(Text)
  | reversed_limits(Text)
  | peak_outside_limits(Text)
  | not_replaceable(Text)
  | missing_values(List<Text>)
  | circular(List<Text>)
  | division_by_zero
  | symbolic_divisor(Text)

// Each level of brackets takes stack space.
pub const max_nesting = 200

Problem is Shown {
  fn text(self) -> Text {
    match self {
      :syntax(error) => "{error.message} at {error.line}:{error.column} of \"{error.formula}\""
      :too_deep => "brackets are nested more than {max_nesting} deep"
      :exponent_too_large => "an exponent is too large"
      :invalid_name(name) => "\"{name}\" can't be the name of a symbol"
      :repeated(name) => "{name} is listed twice"
      :undeclared(name) => "{name} isn't declared as random or as a constant"
      :not_random(name) => "{name} is a constant, where a random symbol is needed"
      :random_as_constant(name) => "{name} is random, where a constant is needed"
      :not_a_product(text) => "\"{text}\" isn't a product of powers of symbols, such as X^2*Y"
      :not_constant(text) => "the value \"{text}\" may only use numbers and constants"
      :conflict(Conflict { statistic, declared, implied }) =>
        "{statistic} is declared to be {declared}, but the other declarations make it {implied}"
      :negative_variance(of) => "the moments are impossible, since they make Var[{of}] negative"
      :negative_square(square) => "the moments are impossible, since they make E[{square}] negative"
      :covariance_too_large(x, y) => "the moments are impossible, since they make "
        + "the square of Cov[{x}, {y}] more than Var[{x}] times Var[{y}]"
      :impossible_together(names) =>
        "the variances and covariances of {names.join(", ")} are impossible together"
      :self_correlation(name) => "{name} can't be given a correlation with itself"
      :impossible_correlation(x, y) => "the correlation of {x} and {y} is below -1 or above 1"
      :unknown_variance(x, y) => "the correlation of {x} and {y} needs both of their variances"
      :inexact_covariance(x, y) => "the correlation of {x} and {y} gives no exact covariance, "
        + "since that needs the square root of Var[{x}] times Var[{y}]"
      :two_distributions(name) => "{name} is given two distributions"
      :not_normal(name) => "{name} is in a jointly normal group, but isn't declared as normal"
      :chances_not_one(name) => "the chances of {name} don't add up to exactly 1"
      :impossible_chance(name) => "a chance of {name} is below 0 or above 1"
      :reversed_limits(name) => "the low limit of {name} is above its high limit"
      :peak_outside_limits(name) => "the peak of {name} is outside its limits"
      :not_replaceable(text) =>
        "{text} isn't a constant or an unknown moment, so it can't be given a value"
      :missing_values(names) => "no value was given for {names.join(", ")}"
      :circular(names) =>
        "the values of {names.join(", ")} can't be worked out, since one of them depends on itself"
      :division_by_zero => "the formula divides by zero"
      :symbolic_divisor(divisor) => "a polynomial can only be divided by a number, not by {divisor}"
    }
  }
}
