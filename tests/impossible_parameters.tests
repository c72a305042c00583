// Impossible parameters are refused wherever they come out as numbers, and possible ones never are.

import moments { Declaration, Model, Problem }
import ./helpers { model_with, refusal }

const reversed = "the low limit of X is above its high limit"
const outside = "the peak of X is outside its limits"
const no_chance = "a chance of X is below 0 or above 1"

fn with_chances(chances: [Text]) -> Declaration {
  :table("X", List.filled_by(chances.size, at => ("{at}", chances[at])))
}

test "each kind of impossible parameter is refused, naming its symbol" {
  expect model_with([:normal("X", "0", "-1")]) fails :negative_variance("X")
  expect refusal([:uniform("X", "2", "1")]) == reversed
  expect refusal([:triangular("X", "0", each("3", "-1e-40"), "2")]) == outside
  expect refusal([with_chances(["-0.5", "1.5"])]) == no_chance
}

test "a gap or a chance is checked if it's a number, whatever the others are" {
  expect refusal([:uniform("X", "a + 1", "a")]) == reversed
  expect refusal([:triangular("X", "a + 1", "b", "a")]) == reversed
  expect refusal([:triangular("X", "a + 1", "a", "b")]) == outside
  expect refusal([:triangular("X", "b", "a + 1", "a")]) == outside
  expect refusal([with_chances(["a", "1.5", "-0.5 - a"])]) == no_chance
  expect refusal([with_chances(["a", "-0.5", "1.5 - a"])]) == no_chance
  expect refusal([:uniform("X", "a^2 + 1", "0"), :normal("Y", "0", "-a^2 - 1")]) == "accepted"
}

test "a negative chance isn't made up for by another row with the same value" {
  expect refusal([:table("X", [("1", "-0.25"), ("1", "0.75"), ("2", "0.5")])]) == no_chance
}

test "a settled mean square or variance is checked, though no parameter is a number" {
  expect model_with([:normal("X", "a", "-a^2 - 1")]) fails :negative_square("X^2")

  model = model_with([:table("X", [("1", "a"), ("1", "c - a"), ("0", "b"), ("0", "1 - c - b")])])
  expect model.substitute(model.mean("1"), [("c", "2")]) fails :negative_variance("X")
}

test "a value that reaches a parameter through a moment or another value is checked" {
  model = model_with([:table("X", [("0", "1 - a"), ("1", "a")])])
  formula = model.mean("Y")
  expect model.substitute(formula, [("E[X^7]", "2")]) fails :impossible_chance("X")
  expect model.evaluate(formula, [("a", "b + 1"), ("b", "1")]) fails :impossible_chance("X")
}

type Kind = normal | uniform | triangular | table
type Route = declared | through_constant

// A parameter, in quarters.
data Parameter { quarters: Quarters, route: Route }

type Quarters = Int where -1 <= it <= 5

fn Kind.declaration(self, texts: [Text]) -> Declaration {
  match self {
    :normal => :normal("X", texts[0], texts[1])
    :uniform => :uniform("X", texts[0], texts[1])
    :triangular => :triangular("X", texts[0], texts[1], texts[2])
    :table => with_chances([texts[0], texts[1], "1 - ({texts[0]}) - ({texts[1]})"])
  }
}

// Whether some parameters are out of bounds, going by just those that are numbers.
fn Kind.is_impossible(self, quarters: [Int?]) -> Bool {
  match self {
    :normal => is_above(0, quarters[1])
    :uniform => is_above(quarters[0], quarters[1])
    :triangular => [(0, 1), (1, 2), (0, 2)].any(((i, j)) => is_above(quarters[i], quarters[j]))
    :table => {
      rest = if quarters[0] is some(p) and quarters[1] is some(q) { 4 - p - q } else { 0 }
      [quarters[0], quarters[1], rest].any(chance => is_above(0, chance) or is_above(chance, 4))
    }
  }
}

fn is_above(left: Int?, right: Int?) -> Bool { left is some(x) and right is some(y) and x > y }

fn is_refused(call: fn() fails Problem) -> Bool {
  call() catch problem {
    expect "{problem}".contains("X")
    return true
  }

  false
}

fn Kind.check(self, parameters: [Parameter; 3]) {
  var texts = List<Text>(), values = List<(Text, Text)>()
  var declared = List<Int?>(), given = List<Int?>()
  for at, parameter in parameters {
    (constant, number) = (["a", "b", "c"][at], "{parameter.quarters}/4")
    is_declared = parameter.route == :declared
    texts.push(if is_declared { number } else { constant })
    values.push((constant, number))
    declared.push(if is_declared { Int(parameter.quarters) } else { none })
    given.push(Int(parameter.quarters))
  }

  declarations = [@declaration(texts)]
  expect is_refused(() => { _ = model_with(declarations) }) == @is_impossible(declared)
  if @is_impossible(declared) { return }

  // The formula doesn't use X.
  model = model_with(declarations)
  formula = model.mean("1")
  expect is_refused(() => { _ = model.substitute(formula, values) }) == @is_impossible(given)
  expect is_refused(() => { _ = model.evaluate(formula, values) }) == @is_impossible(given)
}

test "just the impossible parameters are refused, however they're told" (
  cases: [(Kind, [Parameter; 3]); 20],
) {
  for (kind, parameters) in cases { kind.check(parameters) }
}
