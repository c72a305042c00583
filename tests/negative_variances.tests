// A formula that was asked for as a variance never comes out as a negative number.

import moments { Declaration, Formula, Model }
import ./helpers { model_with, standard }

const symmetric: List<Declaration> = [
  :mean("X", "10"),
  :variance("X", "1"),
  :central_moment("X^3", "0"),
]

fn expect_refused(model: Model, formula: Formula, values: [(Text, Text)], named: Str) {
  expect model.substitute(formula, values) fails :negative_variance(named)
  expect model.evaluate(formula, values) fails :negative_variance(named)
}

test "a rounded fourth moment can't make a variance negative" {
  model = model_with(symmetric)
  spread = model.variance("(X - 10)^2")
  expect "{spread}" == "-10601 + E[X^4]"
  expect "{model.evaluate(spread, [("E[X^4]", "10603")])}" == "2"
  expect "{model.evaluate(spread, [("E[X^4]", "10601")])}" == "0"
  expect_refused(model, spread, [("E[X^4]", "10600")], "X^2 - 20*X + 100")

  fuller = model_with(symmetric + [Declaration.mean("X^4", "10600")])
  expect_refused(fuller, spread, [], "X^2 - 20*X + 100")
  expect fuller.variance("(X - 10)^2") fails :negative_variance("X^2 - 20*X + 100")
}

test "a mean or a covariance can equal a variance, and still be negative" {
  model = model_with(symmetric)
  other = each(model.mean("(X - 10)^4 - 1"), model.covariance("(X - 10)^2", "(X - 10)^2"))
  expect other == model.variance("(X - 10)^2")
  expect "{model.evaluate(other, [("E[X^4]", "10600")])}" == "-1"
}

fn correlations(xy: Str, xz: Str, yz: Str) -> List<Declaration> {
  [:correlation("X", "Y", xy), :correlation("X", "Z", xz), :correlation("Y", "Z", yz)]
}

test "correlations outside a group can't make a variance negative" {
  variances = ["X", "Y", "Z"].map(name => Declaration.variance(name, "1"))
  model = model_with(variances + correlations("c", "c", "c"))
  spread = model.variance("X + Y + Z")
  expect "{model.evaluate(spread, [("c", "-0.5")])}" == "0"
  expect "{model.evaluate(model.covariance("X", "Y"), [("c", "-0.5")])}" == "-1/2"
  expect_refused(model, spread, [("c", "-0.9")], "X + Y + Z")
}

test "correlations that are given in two calls can't make a variance negative" {
  model = model_with(standard(correlations("a", "b", "c")) + [:jointly_normal(["X", "Y", "Z"])])
  partial = model.substitute(model.variance("X + Y + Z"), [("a", "-0.9")])
  expect "{model.evaluate(partial, [("b", "0"), ("c", "0")])}" == "6/5"
  expect_refused(model, partial, [("b", "-0.9"), ("c", "-0.9")], "X + Y + Z")
}

test "the sentence for a negative variance doesn't blame the declarations for a value" {
  model = model_with([:variance("X", "a")])
  expect model.evaluate(model.variance("X"), [("a", "-1")]) fails problem
    and "{problem}" == "the moments are impossible, since they make Var[X] negative"
}
