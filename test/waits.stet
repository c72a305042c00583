// Times the built package on questions whose numbers grow very long, and checks each answer.

import moments { Declaration, Model, Problem }

data WrongAnswer { question: Text }

data TooSlow { question: Text, took: Duration, limit: Duration }

fn timed<T>(question: Str, limit: Duration, work: fn() -> T fails Problem) -> T {
  start = Clock.monotonic()
  answer = work()
  took = Clock.monotonic() - start
  Console.print("{question}: {took}")
  if took > limit { fail TooSlow { question, took, limit } }
  answer
}

fn check<T: Equal>(question: Str, limit: Duration, expected: T, work: fn() -> T fails Problem) {
  if timed(question, limit, () => work()) != expected { fail WrongAnswer { question } }
}

fn numbered(count: Size) -> List<Text> { List.filled_by(count, index => "X{index}") }

fn growth(names: [Text]) -> Text { names.map(name => "(1 + {name})").join("*") }

// The symbols are mutually independent, and each is normal.
fn returns(names: [Text], mean: Str, variance: Str) -> Model {
  apart: List<Declaration> = [
    :constants(["m", "v", "a"]),
    :random(names),
    :independent(names.map(name => List.filled(1, name))),
  ]
  Model(apart + names.map(name => Declaration.normal(name, mean, variance)))
}

// The variance of `growth`, in a text that has no random symbol.
fn growth_variance(count: Int, mean: Str, variance: Str) -> Text {
  "((1 + {mean})^2 + {variance})^{count} - (1 + {mean})^{2 * count}"
}

fn check_daily_returns(count: Size, mean: Str, variance: Str) {
  names = numbered(count)
  model = returns(names, mean, variance)
  expected = model.mean(growth_variance(count, mean, variance))
  check("variance of {count} daily returns", 5s, expected, () => model.variance(growth(names)))
}

fn main() {
  check_daily_returns(2520, "0.0002777777777777778", "0.00010158730158730159")
  check_daily_returns(7560, "0.0003", "0.0001")
}
