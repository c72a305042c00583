import moments { Declaration, Model }
import ./helpers { mean, model_with, needs, refusal, variance, x_from_y }

test "known moments are substituted, however they're written" {
  expect variance("3*X", [:mean("X", "a"), :mean("X*X", "a^2 + b")]) == "9*b"
  expect mean("X^2*Y", [:mean("Y*X^2", "1/3")]) == "1/3"
}

test "an unknown moment is never taken as zero" {
  formula = model_with([:mean("X", "0"), :mean("X^2", "1")]).mean("(X + 1)^4")
  expect "{formula}" == "7 + 4*E[X^3] + E[X^4]"
  expect needs(formula) == "E[X^3], E[X^4]"
}

test "a mean of zero removes a product only where it's split" {
  expect mean("X*Y^3", [:mean("X", "0")]) == "E[X*Y^3]"
  expect mean("X*Y^3", [:mean("X", "0"), x_from_y]) == "0"
}

test "a joint moment is used inside its group" {
  expect mean("X*Y*Z", [:mean("X*Y", "a"), :independent([["X", "Y"], ["Z"]])]) == "a*E[Z]"
}

test "a moment may be declared before its symbols" {
  expect "{Model([:mean("X", "a"), :random(["X"]), :constants(["a"])]).mean("X")}" == "a"
}

test "a moment may be given twice, but not with two values" {
  expect mean("X", [:mean("X", "0.5"), :mean("X", "1/2")]) == "1/2"
  expect refusal([:mean("X", "1"), :mean("X", "a")])
    == "E[X] is declared to be a, but the other declarations make it 1"
}

test "a joint moment has to agree with independence" {
  expect mean("X*Y", [:mean("X*Y", "6"), x_from_y, :mean("X", "2"), :mean("Y", "3")]) == "6"
  expect refusal([:mean("X*Y", "5"), x_from_y, :mean("X", "2"), :mean("Y", "3")])
    == "E[X*Y] is declared to be 5, but the other declarations make it 6"
  expect refusal([:mean("X*Y", "5"), x_from_y])
    == "E[X*Y] is declared to be 5, but the other declarations make it E[X]*E[Y]"
}

test "a moment is of random symbols, and its value has none" {
  expect model_with([:mean(each("X + Y", "2*X", "X^0", "1"), "1")]) fails :not_a_product(_)
  expect model_with([:mean("a*X", "1")]) fails :not_random("a")
  expect model_with([:mean("X", each("Y", "E[Y]"))]) fails :not_constant(_)
  expect model_with([:mean("X", "mu")]) fails :undeclared("mu")
}
