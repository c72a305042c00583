// A formula that was asked for as a variance never comes out as a negative number.

import moments { Declaration, Model }
import ./helpers { correlations, expect_refused, model_with, standard, trio, variance }
import ./world { Small }

const symmetric: List<Declaration> = [
  :mean("X", "10"),
  :variance("X", "1"),
  :central_moment("X^3", "0"),
]

test "a variance that comes out as a negative number is refused" {
  expect model_with([:variance("X", "-1")]) fails :negative_variance("X")
  expect model_with([:mean("X^2", "1"), :mean("X", "2")]) fails :negative_variance("X")
  expect variance("X", [:mean("X^2", "4"), :mean("X", "2")]) == "0"

  // Each two of these could be so opposed, but not all three.
  opposed: List<Declaration> = [
    :variance("X", "1"),
    :variance("Y", "1"),
    :variance("Z", "1"),
    :covariance("X", "Y", "-0.9"),
    :covariance("X", "Z", "-0.9"),
    :covariance("Y", "Z", "-0.9"),
  ]
  expect variance("X + Y + Z", opposed) fails :negative_variance("X + Y + Z")
}

test "a rounded fourth moment can't make a variance negative" {
  model = model_with(symmetric)
  spread = model.variance("(X - 10)^2")
  expect "{spread}" == "-10601 + E[X^4]"
  expect "{model.evaluate(spread, [("E[X^4]", "10603")])}" == "2"
  expect "{model.evaluate(spread, [("E[X^4]", "10601")])}" == "0"
  expect_refused(model, spread, [("E[X^4]", "10600")], :negative_variance("X^2 - 20*X + 100"))

  fuller = model_with(symmetric + [Declaration.mean("X^4", "10600")])
  expect_refused(fuller, spread, [], :negative_variance("X^2 - 20*X + 100"))
  expect fuller.variance("(X - 10)^2") fails :negative_variance("X^2 - 20*X + 100")
}

test "a mean or a covariance can equal a variance, and still be negative" {
  model = model_with(symmetric)
  other = each(model.mean("(X - 10)^4 - 1"), model.covariance("(X - 10)^2", "(X - 10)^2"))
  expect other == model.variance("(X - 10)^2")
  expect "{model.evaluate(other, [("E[X^4]", "10600")])}" == "-1"
}

test "correlations outside a group can't make a variance negative" {
  variances = ["X", "Y", "Z"].map(name => Declaration.variance(name, "1"))
  model = model_with(variances + correlations("c", "c", "c"))
  spread = model.variance("X + Y + Z")
  expect "{model.evaluate(spread, [("c", "-0.5")])}" == "0"
  expect "{model.evaluate(model.covariance("X", "Y"), [("c", "-0.5")])}" == "-1/2"
  expect_refused(model, spread, [("c", "-0.9")], :negative_variance("X + Y + Z"))
}

test "a negative variance is named as it was first asked for, and after any other fault" {
  variances = ["X", "Y", "Z"].map(name => Declaration.variance(name, "1"))
  model = model_with(variances + correlations("r", "r", "r") + [:constants(["k", "r"])])
  spread = model.variance("k*(X + Y + Z)")
  expect "{model.evaluate(spread, [("k", "0"), ("r", "-0.9")])}" == "0"

  doubled = model.substitute(spread, [("k", "2")])
  expect "{doubled}" == "24*r + 12"
  expect_refused(model, doubled, [("r", "-0.9")], :negative_variance("k*X + k*Y + k*Z"))
  expect_refused(model, doubled, [("r", "-1.5")], :impossible_correlation("X", "Y"))
}

test "correlations that are given in two calls can't make a variance negative" {
  model = model_with(standard(correlations("a", "b", "c")) + [trio])
  partial = model.substitute(model.variance("X + Y + Z"), [("a", "-0.9")])
  expect "{model.evaluate(partial, [("b", "0"), ("c", "0")])}" == "6/5"
  expect_refused(model, partial, [("b", "-0.9"), ("c", "-0.9")], :negative_variance("X + Y + Z"))
}

test "the sentence for a negative variance doesn't blame the declarations for a value" {
  model = model_with([:variance("X", "a")])
  expect model.evaluate(model.variance("X"), [("a", "-1")]) fails problem
    and "{problem}" == "the moments are impossible, since they make Var[X] negative"
}

// How a covariance gets its value. The first two come before the last call.
type Route = substituted | through_constant | declared_later | given_last

// Three symbols with means of 0 and variances of 3. Any two of them could have these covariances,
// so no other check refuses them, but often all three can't.
data Drawn { weights: [Small; 3], covariances: [Small; 3], routes: [Route; 3] }

const pairs = [(0, 1), (0, 2), (1, 2)]
const symbols: List<Text> = ["X", "Y", "Z"]

fn Drawn.check(self) {
  known = symbols.flat_map(name => [Declaration.mean(name, "0"), :variance(name, "3")])
  first = model_with(known)
  var formula = first.variance(List.filled_by(3, i => "{@weights[i]}*{symbols[i]}").join(" + "))
  var expected = 3 * @weights.sum(weight => Int(weight) * weight)
  var fuller = copy known, last = List<(Text, Text)>(), earlier = List<(Text, Text)>()
  for at, (i, j) in pairs {
    (product, value) = ("{symbols[i]}*{symbols[j]}", "{@covariances[at]}")
    constant = ["a", "b", "c"][at]
    expected += 2 * @weights[i] * @weights[j] * @covariances[at]
    match @routes[at] {
      :substituted => earlier.push(("E[{product}]", value))
      :through_constant => {
        earlier.push(("E[{product}]", "{constant} + 1"))
        last.push((constant, "{value} - 1"))
      }
      :declared_later => fuller.push(:mean(product, value))
      :given_last => last.push(("E[{product}]", value))
    }
  }

  for value in earlier {
    formula = first.substitute(formula, [value]) catch :negative_variance(_) {
      expect expected < 0
      return
    }
  }

  second = model_with(fuller)
  if expected < 0 {
    expect second.substitute(formula, last) fails :negative_variance(_)
    expect second.evaluate(formula, last) fails :negative_variance(_)
  } else {
    expect "{second.substitute(formula, last)}" == "{expected}"
    expect "{second.evaluate(formula, last)}" == "{expected}"
  }
}

test "a variance is refused just when it's negative, however its values are put in" (
  cases: [Drawn; 30],
) {
  for drawn in cases { drawn.check() }
}
