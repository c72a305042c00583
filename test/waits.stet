// Times the built package on questions whose fractions could grow very long, and checks each
// answer.

import moments { Declaration, Model }
import random { Rng }
import ./checks { WrongAnswer, check_within, timed }
import ./models { growth, normal_group, numbered }

// The symbols are mutually independent, and each is normal.
fn returns(names: [Text], mean: Str, variance: Str) -> Model {
  apart: List<Declaration> = [
    :constants(["m", "v", "a"]),
    :random(names),
    :independent(names.map(name => List.filled(1, name))),
  ]
  Model(apart + names.map(name => Declaration.normal(name, mean, variance)))
}

// The variance of `growth`, in a text that has no random symbol.
fn growth_variance(count: Int, mean: Str, variance: Str) -> Text {
  "((1 + {mean})^2 + {variance})^{count} - (1 + {mean})^{2 * count}"
}

fn check_daily_returns(count: Size, mean: Str, variance: Str) {
  names = numbered(count)
  model = returns(names, mean, variance)
  expected = model.mean(growth_variance(count, mean, variance))
  check_within(
    "variance of {count} daily returns",
    5s,
    expected,
    () => model.variance(growth(names)),
  )
}

// A small number, written as a float prints.
fn small_float(edit rng: Rng) -> Text { "{rng.float() / 1000.0}" }

// A long product or sum of fractions is quick, and gives what it does with brackets in it.
fn check_chain(edit rng: Rng, operator: Str, link: fn(Text, Text) -> Text) {
  names = numbered(1500 + rng.below(500))
  var declarations: List<Declaration> = [
    :constants(["a"]),
    :random(names),
    :independent(names.map(name => List.filled(1, name))),
  ]
  var links = List<Text>()
  for name in names {
    declarations.push(:normal(name, small_float(edit rng), small_float(edit rng)))
    links.push(link(name, small_float(edit rng)))
  }

  model = Model(declarations)
  links.insert(rng.below(links.size), "(1 + a)")
  bracketed = links.chunks(100).map(part => "({part.join(operator)})").join(operator)
  expected = (model.mean(bracketed), model.variance(bracketed))
  flat = links.join(operator)
  check_within("{link("X", "c")} {operator} … with {names.size} symbols", 5s, expected, () => {
    (model.mean(flat), model.variance(flat))
  })
}

const monthly: List<(Text, Text)> = [("m", "0.005833333333333334"), ("v", "0.0021333333333333334")]

// Putting values into a formula takes no longer than making it did.
fn check_monthly_returns() {
  names = numbered(240)
  model = returns(names, "m", "v")
  start = Clock.monotonic()
  spread = model.variance(growth(names))
  limit = Clock.monotonic() - start
  expected = model.mean(growth_variance(names.size, monthly[0].1, monthly[1].1))
  check_within(
    "evaluating 240 monthly returns",
    limit,
    expected.to_number(),
    () => model.evaluate(spread, monthly),
  )
  check_within(
    "substituting in 240 monthly returns",
    limit,
    expected,
    () => model.substitute(spread, monthly),
  )
}

// The same goes for any floats, whether they're for constants or moments, and however they come.
fn check_routes(edit rng: Rng, x: Text, y: Text) {
  power = 140 + rng.below(20)
  (first, second) = (small_float(edit rng), small_float(edit rng))
  model = Model([:constants(["m", "v", "a"]), :random(["X", "Y"])])
  start = Clock.monotonic()
  formula = model.mean(List.filled(power, "((1 - {x})^2 + {y})").join("*"))
  limit = Clock.monotonic() - start + 1s
  expected = model.mean("((1 - {first})^2 + {second})^{power}")

  values: List<(Text, Text)> = [(x, first), (y, second)]
  for order in [values, values.reversed()] {
    check_within("{order[0].0} and then {order[1].0}", limit, expected, () => {
      model.substitute(model.substitute(formula, order[..1]), order[1..])
    })
  }

  check_within("{x} through a constant", limit, expected.to_number(), () => {
    model.evaluate(formula, [(x, "{first}*a"), (y, second), ("a", "1")])
  })

  check_within("{x} as a multiple of a constant", limit, expected, () => {
    scaled = model.substitute(formula, [(x, "{first}*a/3"), (y, second)])
    model.substitute(scaled, [("a", "3")])
  })
}

// Returns the symbols that a `normal_group` is refused for. The list is empty if it's accepted.
fn faults(count: Size, fixed: [Int], correlation: fn(Int, Int) -> Text) -> List<Text> {
  declarations = normal_group(count, fixed, (i, j) => correlation(i, j))
  _ = Model(declarations) catch :impossible_together(named) { return named }
  []
}

fn bell(i: Int, j: Int) -> Text { "{F64(-(j - i).pow(2)).exp()}" }

fn decay(i: Int, j: Int) -> Text { "{(F64(i - j) / 10.0).exp()}" }

fn check_group(count: Size, limit: Duration, correlation: fn(Int, Int) -> Text) {
  for fixed in [0, count - 1] {
    check_within("group of {count} in which X{fixed} has no spread", limit, true, () => {
      faults(count, [fixed], (i, j) => correlation(i, j)).is_empty()
    })
  }

  check_within("group of {count} whose last three are impossible", limit, false, () => {
    faults(count, [], (i, j) => if i >= count - 3 { "-0.6" } else { correlation(i, j) }).is_empty()
  })
}

// The correlations among a few symbols, which make just those symbols impossible together.
data Flaw { size: Size, first_pair: Text, second_pair: Text, other_pairs: Text }

const flaws: List<Flaw> = [
  Flaw { size: 3, first_pair: "-0.6", second_pair: "-0.6", other_pairs: "-0.6" },
  Flaw { size: 3, first_pair: "1", second_pair: "0.5", other_pairs: "0.4" },
  Flaw { size: 3, first_pair: "0.6", second_pair: "0.8", other_pairs: "-1e-30" },
  Flaw { size: 4, first_pair: "-0.4", second_pair: "-0.4", other_pairs: "-0.4" },
]

// The same goes for any symbols without spread and any such flaw, wherever they're listed. The
// flawed symbols are first uncorrelated with the others, and then mixed in with them.
fn check_drawn_group(edit rng: Rng, flaw: Flaw) {
  count = 150 + rng.below(51)
  reach = 5.0 + 10.0 * rng.float()
  drawn = rng.sample(List.filled_by(count, at => Int(at)), flaw.size + 1 + rng.below(3))
  (flawed, fixed) = (drawn[..flaw.size].sorted(), drawn[flaw.size..])
  check_within("group of {count} with no spread at {fixed}", 5s, true, () => {
    faults(count, fixed, (i, j) => "{(F64(i - j) / reach).exp()}").is_empty()
  })

  for is_mixed in [false, true] {
    question = "group of {count} with {flaw.other_pairs} at {flawed}"
    named = timed(question, 5s, () => faults(count, fixed, (i, j) => {
      match (flawed.find(i), flawed.find(j)) {
        (some(0), some(1)) => flaw.first_pair
        (some(0), some(2)) => flaw.second_pair
        (some(_), some(_)) => flaw.other_pairs
        (some(_), none) | (none, some(_)) if not is_mixed => "0"
        else => "{(F64(i - j) / reach).exp()}"
      }
    }))

    is_right = if is_mixed { not named.is_empty() } else { named == flawed.map(at => "X{at}") }
    if not is_right { fail WrongAnswer { question } }
  }
}

fn main() {
  var rng = random.new(1)
  check_daily_returns(2520, "0.0002777777777777778", "0.00010158730158730159")
  check_daily_returns(7560, "0.0003", "0.0001")
  check_chain(edit rng, "*", (name, _) => "(1 + {name})")
  check_chain(edit rng, "*", (name, number) => "({number} - {name})")
  check_chain(edit rng, "+", (name, number) => "{name}/{number}")
  check_routes(edit rng, "m", "v")
  check_routes(edit rng, "E[X]", "m")
  check_routes(edit rng, "E[Y]", "E[X]")
  check_monthly_returns()
  for flaw in flaws { check_drawn_group(edit rng, flaw) }
  check_group(50, 1s, bell)
  check_group(200, 5s, decay)
}
