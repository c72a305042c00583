// Long products of independent factors are averaged without multiplying them out.

import moments { Declaration, Model }
import ./helpers { mean }

const returns: List<Text> = List.filled_by(30, index => "R{index + 1}")

// (1+R1)*(1+R2)*…*(1+R30)
const growth: Text = returns.map(name => "(1+{name})").join("*")

// The returns and Z are mutually independent, and `facts` says what's known of each return.
fn model_of(facts: fn(Text) -> List<Declaration>, more: [Declaration] = []) -> Model {
  names = returns + ["Z"]
  symbols: List<Declaration> = [
    :constants(["a", "m", "v"]),
    :random(names),
    :independent(names.map(name => List.filled(1, name))),
  ]

  Model(symbols + returns.flat_map(name => facts(name)) + more)
}

fn alike(mean_value: Str, variance_value: Str) -> Model {
  model_of(name => [:mean(name, mean_value), :variance(name, variance_value)])
}

test "thirty returns compound to one fraction" {
  model = alike("0.05", "0.01")
  spread = "(89/80)^30 - (441/400)^30"
  expect model.mean(growth) == model.mean("(21/20)^30")
  expect model.variance(growth) == model.mean(spread)
  expect model.variance("1000*{growth} - 1000") == model.mean("1e6 * ({spread})")
}

test "thirty returns compound to a formula in their constants" {
  model = alike("m", "v")
  spread = model.variance(growth)
  expect spread == model.mean("(v + (1+m)^2)^30 - (1+m)^60") and spread.needs().is_empty()
}

test "a product of sums is split only across the groups that were declared" {
  standard = ["X", "Y", "Z"].flat_map(name => [Declaration.mean(name, "0"), :variance(name, "1")])
  grouped = standard + [Declaration.independent([["X", "Y"], ["Z"]])]
  expect mean("(1+X)*(1+Y)*(1+Z)", grouped) == "1 + E[X*Y]"
  expect mean("(1+X)*(1+Z)*(1+X)", grouped) == "2"

  pairs: List<Declaration> = [
    :independent([["X"], ["Y"]]),
    :independent([["X"], ["Z"]]),
    :independent([["Y"], ["Z"]]),
  ]
  expect mean("(1+X)*(1+Y)*(1+Z)", standard + pairs) == "1 + E[X*Y*Z]"
}
