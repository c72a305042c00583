import moments { Declaration }
import ./helpers { covariance, mean, model_with, needs, refusal, variance, x_from_y }

const x_and_y: Declaration = :uncorrelated(["X", "Y"])

test "a variance can be used without its mean" {
  facts: List<Declaration> = [:variance("X", "a"), :variance("Y", "b"), :covariance("Y", "X", "c")]
  expect variance("X - 2*Y", facts) == "a + 4*b - 4*c"
  expect mean("X^2", facts) == "a + E[X]^2"
}

test "a normal symbol's square has the textbook variance" {
  normal: List<Declaration> = [
    :central_moment("X^4", "3*b^4"),
    :central_moment("X^3", "0"),
    :variance("X", "b^2"),
    :mean("X", "a"),
  ]

  expect variance("X^2", normal) == "4*a^2*b^2 + 2*b^4"
}

test "the variances of uncorrelated symbols add" {
  all: Declaration = :uncorrelated(["X", "Y", "Z"])
  expect variance("X + Y - Z", [all]) == mean("Var[X] + Var[Y] + Var[Z]")
}

test "being uncorrelated settles one moment, and splits no product" {
  expect covariance("X", "Y", [x_and_y]) == "0"
  expect mean("X^2*Y", [x_and_y]) == "E[X^2*Y]"
  expect mean("X*Y*Z", [:uncorrelated(["X", "Y", "Z"])]) == "E[X*Y*Z]"
  expect needs(model_with([x_and_y]).variance("X*Y")) == "E[X], E[X^2*Y^2], E[Y]"
}

test "independent symbols are uncorrelated, and can't have another covariance" {
  expect refusal([x_and_y, x_from_y]) == "accepted"
  expect refusal([:covariance("X", "Y", "c"), x_from_y])
    == "Cov[X, Y] is declared to be c, but the other declarations make it 0"
}

test "a central moment has to agree with the raw ones" {
  expect refusal([:mean("X^2", "5"), :variance("X", "1"), :mean("X", "2")]) == "accepted"
  expect refusal([:mean("X^2", "5"), :variance("X", "5"), :mean("X", "2")])
    == "Var[X] is declared to be 5, but the other declarations make it 1"
}

test "the first central moment is zero, and says nothing of the mean" {
  expect mean("X", [:central_moment("X", "0")]) == "E[X]"
  expect refusal([:central_moment("X", "1")])
    == "E[(X - E[X])] is declared to be 1, but the other declarations make it 0"
}

test "these facts are about random symbols" {
  expect model_with([:variance("a", "1")]) fails :not_random("a")
  expect model_with([:covariance("X", "W", "1")]) fails :undeclared("W")
  expect model_with([:covariance("a", "X", "1")]) fails :not_random("a")
  expect model_with([:uncorrelated(["W"])]) fails :undeclared("W")
  expect model_with([:uncorrelated(["X", "Y", "X"])]) fails :repeated("X")
}
