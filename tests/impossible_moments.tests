// Moments that no distribution has are refused, whether they're declared or given as values.
// These are examples, and impossible_moments_drawn.tests has the generated cases.

import moments { Declaration, Model }
import ./helpers { model_with, refusal, variance }

// Returns a formula's value, or the message with which the values are refused.
fn evaluated(model: Model, text: Str, values: [(Text, Text)]) -> Text {
  formula = model.mean(text)
  number = model.evaluate(formula, values) catch problem { return "{problem}" }
  "{number}"
}

test "values that make a variance negative are refused, and a variance of 0 isn't" {
  model = model_with([])
  values: List<(Text, Text)> = [("E[X]", "2"), ("E[X^2]", "1")]
  expect model.evaluate(model.variance("X"), values) fails :negative_variance("X")
  expect model.substitute(model.variance("X"), values) fails :negative_variance("X")
  expect evaluated(model, "Var[X]", [("E[X]", "2"), ("E[X^2]", "4")]) == "0"
}

const negative_square = "the moments are impossible, since they make E[X^2] negative"

test "a square can't be declared to have a negative average" {
  expect refusal([:mean("X^2", "-5")]) == negative_square
}

test "a square can't be given a negative average" {
  expect evaluated(model_with([]), "X^2", [("E[X^2]", "-5")]) == negative_square
}

test "a value is checked when it reaches a variance through a constant" {
  model = Model([
    :constants(["a", "v"]),
    :random(["X", "Y"]),
    :independent([["X"], ["Y"]]),
    :variance("X", "v"),
    :variance("Y", "1"),
  ])

  spread = model.variance("X + 10*Y")
  expect "{spread}" == "v + 100"
  expect model.evaluate(spread, [("v", "-3")]) fails :negative_variance("X")
  expect model.evaluate(spread, [("v", "a - 4"), ("a", "1")]) fails :negative_variance("X")
  expect "{model.evaluate(spread, [("v", "0")])}" == "100"
  expect model.substitute(spread, [("v", "-a")]) == model.mean("100 - a")
  expect model.evaluate(model.variance("Y"), [("v", "-3")]) fails :negative_variance("X")
}

test "the given moments of a power have to leave it a variance" {
  model = Model([
    :random(["B", "H"]),
    :independent([["B"], ["H"]]),
    :mean("B", "50"),
    :variance("B", "0.04"),
  ])
  spread = model.variance("B*H^3/12")
  expect model.evaluate(spread, [
    ("E[H^3]", "1000030"),
    ("E[H^6]", "1.00001e12"),
  ]) fails :negative_variance("H^3")
  expect "{model.evaluate(spread, [("E[H^3]", "1000027"), ("E[H^6]", "1000135000000")])}"
    == "60625894375/36"
}

const too_large = "the moments are impossible, since they make the square of Cov[X, Y] more than Var[X] times Var[Y]"

fn parts_with(covariance: Str) -> List<Declaration> {
  [:variance("X", "0.0001"), :variance("Y", "0.0004"), :covariance("X", "Y", covariance)]
}

test "a declared correlation can be perfect, and no more" {
  expect refusal(parts_with(each("0.8", "-0.00021", "0.0002 + 1e-40"))) == too_large
  expect variance("X + Y", parts_with("0.0002")) == "9/10000"
  expect variance("X + Y", parts_with("-0.0002")) == "1/10000"
}

test "a covariance that's a constant is checked once it has a value" {
  model = model_with(parts_with("c"))
  expect evaluated(model, "Var[X + Y]", [("c", "0.8")]) == too_large
  expect evaluated(model, "Var[X + Y]", [("c", "0.00016")]) == "41/50000"
}

test "a given joint moment is checked against the declared variances" {
  model = model_with([:mean("X", "1"), :mean("Y", "2"), :variance("X", "1"), :variance("Y", "4")])
  expect evaluated(model, "X*Y", [("E[X*Y]", "4")]) == "4"
  expect evaluated(model, "X*Y", [("E[X*Y]", "4.1")]) == too_large
}

test "a central moment is checked, even where the raw ones aren't known" {
  expect model_with([:central_moment("X^4", "-1")]) fails :negative_square("(X - E[X])^4")
  expect model_with([
    :central_moment("X^2*Y^2", "3"),
    :covariance("X", "Y", "2"),
  ]) fails :negative_variance("(X - E[X])*(Y - E[Y])")
  expect model_with([:central_moment("X^4", "3"), :variance("X", "2")]) fails :negative_variance(
    "(X - E[X])^2"
  )
  expect refusal([:central_moment("X^4", "4"), :variance("X", "2"), :central_moment("X^3", "-9")])
    == "accepted"
}

test "a statistic is checked if its constants cancel, and passes if one is left" {
  expect model_with([:mean("X", "a"), :mean("X^2", "a^2 - 1")]) fails :negative_variance("X")
  expect refusal([:variance("X", "-a^2 - 1")]) == "accepted"
  expect refusal([:variance("X", "0"), :variance("Y", "a"), :covariance("X", "Y", "1")])
    == "accepted"
}

test "a negative variance is named, and not a covariance that it makes too large" {
  (good, bad) = each(("X", "Y"), ("Y", "X"))
  expect model_with([
    :covariance("X", "Y", "0.1"),
    :variance(good, "1"),
    :variance(bad, "-1"),
  ]) fails :negative_variance(bad)
}

test "substituted values are checked as they're put in, which is all at once" {
  model = model_with([:variance("X", "a")])
  spread = model.variance("X")
  expect "{model.substitute(spread, [("a", "b"), ("b", "-1")])}" == "b"
  expect model.substitute(spread, [("E[Y]", "b"), ("E[Y^2]", "b^2 - 1")]) fails :negative_variance(
    "Y"
  )
}

test "a value is checked when it's passed on to another moment" {
  model = model_with([:independent([["X"], ["Y"]]), :mean("Y", "1")])
  expect evaluated(model, "a", [("E[X^2*Y]", "-5")]) == negative_square
}

test "a declared square is checked, even if independence already settles it" {
  expect model_with([
    :independent([["X"], ["Y"]]),
    :mean("X", "a"),
    :mean("X^2", "(a^2 - 1)/2"),
    :mean("Y", "1"),
    :mean("Y^2", "2"),
    :mean("X^2*Y^2", "a^2 - 1"),
  ]) fails :negative_variance("X*Y")
}
