// A jointly normal group is refused just when its numbers are impossible together.

import moments { Declaration, Model, Problem }
import ../test/models { group_variance }
import ./helpers { correlations, mean, model_with, refusal, standard, trio, variance }
import ./world { Small, names }

const impossible = "the variances and covariances of X, Y, Z are impossible together"

fn covariances(xy: Str, xz: Str, yz: Str) -> List<Declaration> {
  standard([:covariance("X", "Y", xy), :covariance("X", "Z", xz), :covariance("Y", "Z", yz)])
}

test "three covariances of -1 are refused in a group, and only there" {
  opposed = covariances("-1", "-1", "-1")
  expect refusal(opposed + [trio]) == impossible
  expect refusal(opposed) == "accepted"
  expect model_with(opposed).variance("X + Y + Z") fails :negative_variance(_)

  pairs: List<Declaration> = [
    :jointly_normal(["X", "Y"]),
    :jointly_normal(["Y", "Z"]),
    :jointly_normal(["Z", "X"]),
  ]
  expect refusal(opposed + pairs) == "accepted"
  expect refusal(opposed + pairs + [trio]) == impossible
}

test "a group can be at the very edge of what's possible, and no further" {
  gap = "1e-{each(1..=40)}"
  expect refusal(covariances("-0.5", "-0.5", "-0.5") + [trio]) == "accepted"
  expect refusal(covariances("-0.5", "-0.5", "-0.5 + {gap}") + [trio]) == "accepted"
  expect refusal(covariances("-0.5", "-0.5", "-0.5 - {gap}") + [trio]) == impossible
  expect refusal(covariances("1", "0.5", "0.5 - {gap}") + [trio]) == impossible
  expect mean("X^2*Y^2*Z^2", covariances("1", "1", "1") + [trio]) == "15"
}

test "a group is checked once the values leave only numbers, whatever the formula" {
  model = model_with(covariances("a", "a", "b") + [trio])
  formula = model.mean("1")
  expect model.substitute(formula, [("a", "0.9"), ("b", "0.6")]) fails :impossible_together(_)
  expect model.evaluate(formula, [("b", "a - 0.3"), ("a", "0.9")]) fails :impossible_together(_)
  expect model.substitute(formula, [("a", "0.9"), ("b", "0.62")]) succeeds
  expect model.substitute(formula, [("a", "0.9"), ("b", "c")]) succeeds
  expect model.substitute(formula, [("b", "-1")]) succeeds
}

test "a group with an unknown is checked only in pairs" {
  fourth: List<Declaration> = [:random(["W"]), :normal("W", "0", "1")]
  declarations = covariances("-1", "-1", "-1") + fourth
  group: Declaration = :jointly_normal(["X", "Y", "Z", "W"])
  apart: Declaration = :independent([["W"], ["X", "Y", "Z"]])
  expect refusal(declarations + [group]) == "accepted"
  expect refusal(declarations + [group, apart]) == impossible
}

test "the known part of a group is checked if it's declared as a group too" {
  fourth: List<Declaration> = [:random(["W"]), :normal("W", "0", "1"), :jointly_normal(names)]
  declarations = standard(correlations("-0.9", "-0.9", "-0.9")) + fourth
  expect refusal(declarations) == "accepted"
  expect model_with(declarations + [trio]) fails :impossible_together(["X", "Y", "Z"])
}

test "a fault in one pair is named before the group's" {
  expect model_with(covariances("0", "0", "2") + [trio]) fails :covariance_too_large("Y", "Z")

  model = model_with(covariances("a", "0", "b") + [trio])
  values: List<(Text, Text)> = [("a", "0"), ("b", "2")]
  expect model.substitute(model.mean("1"), values) fails :covariance_too_large("Y", "Z")
}

test "a group's correlations have to be possible together" {
  expect model_with(
    standard(correlations("0.9", "0.9", "-0.9")) + [trio]
  ) fails :impossible_together(["X", "Y", "Z"])
  expect refusal(standard(correlations("0.9", "0.9", "-0.9"))) == "accepted"
  expect variance("X + Y + Z", standard(correlations("-0.5", "-0.5", "-0.5")) + [trio]) == "0"
  expect mean("X^2*Y^2*Z^2", standard(correlations("1", "1", "1")) + [trio]) == "15"
}

test "a group's last moment has to fit its correlations" {
  model =
    model_with(standard([:correlation("X", "Y", "0.9"), :correlation("X", "Z", "0.9")]) + [trio])
  spread = model.variance("X + Y + Z")
  expect "{spread}" == "33/5 + 2*E[Y*Z]"
  expect "{model.evaluate(spread, [("E[Y*Z]", "0.62")])}" == "196/25"
  expect model.substitute(spread, [("E[Y*Z]", "0.6")]) fails :impossible_together(["X", "Y", "Z"])
  expect model.evaluate(spread, [("E[Y*Z]", "0.6")]) fails :impossible_together(["X", "Y", "Z"])
}

test "fifty symbols can't all be very opposed" {
  expect group_variance(50, (_, _) => "0.5") == "1275"
  expect group_variance(50, (_, _) => "-0.02") == "1"
  expect group_variance(50, (_, _) => "-0.03") fails :impossible_together(_)
}

// Four symbols that are mixtures of a few sources, which puts them at the edge of what's possible.
// Then one variance or covariance is nudged.
data Drawn { weights: [[Small; 4]; 4], sources: [Bool; 4], nudged: (u8, u8), nudge: Small }

fn Drawn.covariance(self, i: Int, j: Int) -> Int {
  (left, right) = (Int(@nudged.0 % 4), Int(@nudged.1 % 4))
  mixed = [0, 1, 2, 3].sum(k => Int(@sources[k]) * @weights[i][k] * @weights[j][k])
  if (i, j) == (left, right) or (j, i) == (left, right) { mixed + @nudge } else { mixed }
}

fn Drawn.determinant(self, rows: [Int], columns: [Int]) -> Int {
  row = rows.first() else return 1
  var sum = 0
  for at, column in columns {
    minor = @determinant(rows[1..], columns.filter(other => other != column))
    sum += (if at % 2 == 0 { 1 } else { -1 }) * @covariance(row, column) * minor
  }

  sum
}

// Sylvester's criterion: no choice of the symbols has a negative determinant.
fn Drawn.is_possible(self, symbols: [Int]) -> Bool {
  List
    .filled_by(16, chosen => symbols.filter(i => (chosen >> i) % 2 == 1))
    .all(part => @determinant(part, part) >= 0)
}

fn Drawn.expect_verdict(self, call: fn() fails Problem) {
  call() catch problem {
    named: List<Text> = match problem {
      :impossible_together(several) => several
      :covariance_too_large(x, y) => [x, y]
      :negative_variance(x) => [x]
      else => fail problem
    }

    expect not @is_possible([0, 1, 2, 3].filter(i => named.has(names[i])))
    return
  }

  expect @is_possible([0, 1, 2, 3])
}

type Telling = covariance | constant | moment

fn Drawn.check(self, tellings: [Telling; 16]) {
  symbols: List<Declaration> = [:random(names), :jointly_normal(names)]
  var numbers = copy symbols, open = copy symbols, values = List<(Text, Text)>()
  for j, y in names {
    numbers.push(:normal(y, "{j}", "{@covariance(j, j)}"))
    open.append([:constants(["v{j}"]), :normal(y, "{j}", "v{j}")])
    values.push(("v{j}", "{@covariance(j, j)}"))
    for i, x in names[..j] {
      value = "{@covariance(i, j)}"
      declared: Declaration = if value == "0" {
        :independent([[x], [y]])
      } else {
        :covariance(x, y, value)
      }

      numbers.push(declared)
      match tellings[4 * i + j] {
        :covariance => open.push(declared)
        :constant => {
          open.append([:constants(["c{i}{j}"]), :covariance(x, y, "c{i}{j}")])
          values.push(("c{i}{j}", value))
        }
        :moment => values.push(("E[{x}*{y}]", "{value} + {i * j}"))
      }
    }
  }

  @expect_verdict(() => { _ = Model(numbers) })
  model = Model(open)
  @expect_verdict(() => { _ = model.substitute(model.mean("1"), values) })
  @expect_verdict(() => { _ = model.evaluate(model.mean("1"), values) })
}

test "just the impossible groups are refused, naming symbols that are at fault" (
  cases: [(Drawn, [Telling; 16]); 10],
) {
  for (drawn, tellings) in cases { drawn.check(tellings) }
}
