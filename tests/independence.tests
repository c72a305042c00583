import moments { Declaration }
import ./helpers { covariance, mean, variance, x_from_y }

test "a product is split across groups, and never inside one" {
  expect mean("X^2*Y*Z", [:independent([["X"], ["Y"], ["Z"]])]) == "E[X^2]*E[Y]*E[Z]"
  expect mean("X^2*Y*Z", [:independent([["X", "Z"], ["Y"]])]) == "E[X^2*Z]*E[Y]"
  expect mean("X*Y", [:independent([["X", "Y"]])]) == "E[X*Y]"
  expect mean("X*X", [x_from_y]) == "E[X^2]"
}

test "independent symbols have no covariance" {
  expect covariance("X^3", "a*Y", [x_from_y]) == "0"
  expect variance("X*Y", [x_from_y]) == "E[X^2]*E[Y^2] - E[X]^2*E[Y]^2"
}

test "a symbol that isn't listed holds a product together" {
  expect mean("X*Y*Z", [x_from_y]) == "E[X*Y*Z]"
}

// Two fair signs and their product are such a case, where E[X*Y*Z] is 1 and each mean is 0.
test "independence in pairs isn't mutual independence" {
  pairs: List<Declaration> = [x_from_y, :independent([["X"], ["Z"]]), :independent([["Y"], ["Z"]])]
  expect mean("X*Y*Z", pairs) == "E[X*Y*Z]"
  expect mean("X*Z", pairs) == "E[X]*E[Z]"
}

test "independence isn't transitive" {
  expect mean("X*Z", [x_from_y, :independent([["Y"], ["Z"]])]) == "E[X*Z]"
}

test "declarations combine, in either order" {
  both_from_z: Declaration = :independent([["X", "Y"], ["Z"]])
  expect mean("X*Y*Z", [x_from_y, both_from_z]) == "E[X]*E[Y]*E[Z]"
  expect mean("X*Y*Z", [both_from_z, x_from_y]) == "E[X]*E[Y]*E[Z]"
}

test "a group holds only random symbols, and none is independent of itself" {
  expect mean("X", [:independent([["X"], ["Y", "X"]])]) fails :repeated("X")
  expect mean("X", [:independent([["X"], ["a"]])]) fails :not_random("a")
  expect mean("X", [:independent([["X"], ["W"]])]) fails :undeclared("W")
}
