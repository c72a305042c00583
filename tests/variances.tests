import ./helpers { covariance, mean, model_with, variance }

test "a shift drops out of a variance, and a scale is squared" {
  expect variance("a*X + b") == "a^2*E[X^2] - a^2*E[X]^2"
  expect variance("a + 3") == "0"
}

test "X + X is one draw doubled, and not two draws" {
  expect variance("X + X") == "4*E[X^2] - 4*E[X]^2"
  expect variance("X - X") == "0"
  expect covariance("X", "X") == variance("X")
}

test "a covariance that isn't known stays in the formula" {
  expect covariance("X", "Y") == "E[X*Y] - E[X]*E[Y]"
  expect variance("X + Y") == mean("Var[X] + Var[Y] + 2*Cov[X, Y]")
  expect variance("X + Y") != mean("Var[X] + Var[Y]")
}

test "an average inside a formula is a constant" {
  expect mean("(X - E[X])^2") == variance("X")
  expect variance("E[X] * a") == "0"
}

test "a printed formula reads back as itself" {
  model = model_with([])
  formula = model.variance("-X*Y/3 + a*Z^2 - 0.25*b*X")
  expect model.mean("{formula}") == formula
}
