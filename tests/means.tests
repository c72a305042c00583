import moments { Model }
import ./helpers { mean, model_with, needs }

test "constants move outside the average" {
  expect mean("a*X + b") == "b + a*E[X]"
  expect mean("(a + X)^2 / 4") == "1/4*a^2 + 1/2*a*E[X] + 1/4*E[X^2]"
  expect mean("0.1 + 0.2") == "3/10"
}

test "scientific notation is exact" {
  expect mean("4.7e3") == "4700" and mean("25E-3") == "1/40"
  expect mean("1e+20") == "100000000000000000000"
  expect mean("1/2e1^2") == "1/400"
}

test "two uses of a symbol are the same draw" {
  expect mean("X*Y*X") == "E[X^2*Y]"
  expect mean("X - X") == "0"
}

test "the moments that are left are listed once, and those that cancel aren't" {
  expect needs(model_with([]).mean("(X + Y)^2 - Y^2 + a*Z + b*Z")) == "E[X*Y], E[X^2], E[Z]"
  expect needs(model_with([]).mean("a")) == ""
}

test "a name has to be declared, and only once" {
  expect mean("X + 0*x") fails :undeclared("x")
  expect model_with([:constants(["X"])]) fails :repeated("X")
  expect Model([:random([each("", "1X", "X Y", "X^2")])]) fails :invalid_name(_)
}

test "a divisor has to be a number other than zero" {
  expect mean("X / (a - a + 2)") == "1/2*E[X]"
  expect mean("X / (1 - 1)") fails :division_by_zero
  expect mean("X / X") fails :symbolic_divisor("X")
  expect mean("X / a") fails :symbolic_divisor("a")
}

test "an exponent can't overflow" {
  expect mean("X^9223372036854775807 * X") fails :exponent_too_large
  expect mean("(a^4000000000)^4000000000") fails :exponent_too_large
}

test "a program can read which powers a moment is of" {
  expect model_with([]).mean("Y*X^2").needs()[0].powers() == [("X", 2), ("Y", 1)]
}

const tokens: List<Text> = [
  "X", "Y", "a", "W", "0", "2 ", ".5 ", "+", "-", "*", "/", "^", "(", ")", "E[", "Var[", "Cov[",
  ",", "]",
]

test "any run of tokens is refused, or gives a formula that reads back" (picks: List<u8>) {
  model = model_with([])
  text = picks.map(pick => tokens[Int(pick) % tokens.size]).join("")
  formula = model.mean(text) catch _ { return }
  expect model.mean("{formula}") == formula
}

test "a name can be a word of any script" {
  name = each("价格", "मूल्य", "விலை", "น้ำ", "x\u{304}")
  expect "{Model([:random([name])]).mean("2*{name}")}" == "2*E[{name}]"
}

test "an accent that's a separate character makes another name" {
  (joined, separate) = ("\u{e9}", "e\u{301}")
  model = Model([
    :random([joined, separate]),
    :independent([[joined], [separate]]),
    :variance(joined, "1"),
    :variance(separate, "4"),
  ])

  expect "{model.variance("{joined} - {separate}")}" == "5"
}
