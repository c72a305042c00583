// Long products of independent factors are averaged without multiplying them out. These are
// examples, and long_products_drawn.tests has the generated cases.

import moments { Declaration, Model }
import ./helpers { mean }

const returns: List<Text> = List.filled_by(30, index => "R{index + 1}")

// (1+R1)*(1+R2)*…*(1+R30)
const growth: Text = returns.map(name => "(1+{name})").join("*")

// The returns and Z are mutually independent, and `facts` says what's known of each return.
fn model_of(facts: fn(Text) -> List<Declaration>, more: [Declaration] = []) -> Model {
  names = returns + ["Z"]
  symbols: List<Declaration> = [
    :constants(["a", "m", "v"]),
    :random(names),
    :independent(names.map(name => List.filled(1, name))),
  ]

  Model(symbols + returns.flat_map(name => facts(name)) + more)
}

fn alike(mean_value: Str, variance_value: Str) -> Model {
  model_of(name => [:mean(name, mean_value), :variance(name, variance_value)])
}

test "thirty returns stay quick when distributions supply their moments" {
  expect model_of(name => [:normal(name, "m", "v")]).variance(growth)
    == alike("m", "v").variance(growth)
  expect model_of(name => [:uniform(name, "m - a", "m + a")]).variance(growth)
    == alike("m", "a^2/3").variance(growth)

  squares = returns.map(name => "(1 + {name}^2)").join("*")
  model = model_of(name => [:normal(name, "0", "1")])
  expect model.variance(squares) == model.mean("6^30 - 4^30")
}

test "thirty returns compound to one fraction" {
  model = alike("0.05", "0.01")
  spread = "(89/80)^30 - (441/400)^30"
  expect model.mean(growth) == model.mean("(21/20)^30")
  expect model.variance(growth) == model.mean(spread)
  expect model.variance("1000*{growth} - 1000") == model.mean("1e6 * ({spread})")
}

test "thirty returns compound to a formula in their constants" {
  model = alike("m", "v")
  spread = model.variance(growth)
  expect spread == model.mean("(v + (1+m)^2)^30 - (1+m)^60") and spread.needs().is_empty()
}

test "a product of sums is split only across the groups that were declared" {
  standard = ["X", "Y", "Z"].flat_map(name => [Declaration.mean(name, "0"), :variance(name, "1")])
  grouped = standard + [Declaration.independent([["X", "Y"], ["Z"]])]
  expect mean("(1+X)*(1+Y)*(1+Z)", grouped) == "1 + E[X*Y]"
  expect mean("(1+X)*(1+Z)*(1+X)", grouped) == "2"

  pairs: List<Declaration> = [
    :independent([["X"], ["Y"]]),
    :independent([["X"], ["Z"]]),
    :independent([["Y"], ["Z"]]),
  ]
  expect mean("(1+X)*(1+Y)*(1+Z)", standard + pairs) == "1 + E[X*Y*Z]"
}

test "a product is quick inside a larger formula" {
  model = alike("0.05", "0.01")
  expect model.mean("Var[{growth}]/E[{growth}]^2") == model.mean("(445/441)^30 - 1")
  expect model.variance("{growth} - E[{growth}] + Z") == model.mean("Var[{growth}] + Var[Z]")
}

// With nothing known of the returns, the mean of the growth alone has 2^30 terms.
test "a factor that makes the answer 0 saves working out the others" {
  model = model_of(_ => [], [:mean("Z", "2")])
  factor = each("(Z - 2)", "0", "(a - a)")
  text = each("{growth}*{factor}", "{factor}*({growth})", "({growth} - 1)*{factor}")
  expect "{model.mean(text)}" == "0"
  expect "{model.variance("0*({text}) + a")}" == "0"
}

test "so does a factor that only comes to 0 when it's multiplied out" {
  expect "{model_of(_ => []).mean("{growth}*((1 + a)*(1 - a) + a^2 - 1)")}" == "0"
}

test "the variance is quick where the mean would be huge" {
  fixed = model_of(name => [:variance(name, "0")])
  expect "{fixed.variance(growth)}" == "0"

  // Here the square of each factor has an average of 2, whatever its own is.
  model = Model(
    [Declaration.independent([["Z"]] + returns.map(name => [name, "S{name}"]))]
      + [Declaration.random(["Z"]), :mean("Z", "0"), :variance("Z", "1")]
      + returns.flat_map(name => [
        Declaration.random([name, "S{name}"]),
        :mean("{name}^2", "1"),
        :mean("S{name}^2", "1"),
        :mean("{name}*S{name}", "0"),
      ])
  )

  product = returns.map(name => "({name} + S{name})").join("*")
  expect model.variance("{product}*Z") == model.mean("2^30")
}

test "a product's negative variance is refused, however long it is" {
  opposed: List<Declaration> = [
    :random(["U", "V", "W"]),
    :independent([["U", "V", "W"]] + returns.map(name => List.filled(1, name))),
    :covariance("U", "V", "-0.9"),
    :covariance("U", "W", "-0.9"),
    :covariance("V", "W", "-0.9"),
  ]

  standard = ["U", "V", "W"].flat_map(name => [Declaration.mean(name, "0"), :variance(name, "1")])
  model = model_of(name => [:mean(name, "0"), :variance(name, "1")], opposed + standard)
  expect model.variance("(U + V + W)*(1 + R1)") fails :negative_variance(
    "R1*U + R1*V + R1*W + U + V + W"
  )
  expect model.variance("(U + V + W)*{growth} - 1") fails :negative_variance(text)
    and text.starts_with("(U + V + W)*(R1 + 1)*")
    and text.ends_with("*(R30 + 1) + -1")
}

test "a mistake is reported even in a factor that doesn't matter" {
  model = alike("0.05", "0.01")
  expect model.mean("0*{growth}*(1 + R31)") fails :undeclared("R31")
  expect model.variance("{growth} + 1/a") fails :symbolic_divisor("a")
}
