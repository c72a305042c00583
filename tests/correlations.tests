// A correlation counts as a declared covariance, of itself times the two standard deviations.

import moments { Declaration, Model }
import ./helpers { covariance, mean, model_with, needs, refusal, standard, trio, variance }
import ./world { Small }

// Tries every order.
fn shuffled(take rest: List<Declaration>) -> List<Declaration> {
  var order = List<Declaration>()
  while not rest.is_empty() { order.push(rest.remove(each(0..rest.size))) }
  order
}

const job: List<Declaration> = [
  :random(["Hours", "Rate"]),
  :normal("Hours", "10", "2.25"),
  :normal("Rate", "50", "25"),
  :correlation("Hours", "Rate", "-0.4"),
]

test "long jobs have lower rates, in any order of the declarations" {
  model = Model(shuffled(job + [Declaration.jointly_normal(["Hours", "Rate"])]))
  expect "{model.mean("Hours*Rate")}" == "497"
  expect "{model.variance("Hours*Rate")}" == "20761/4"
}

test "a correlation doesn't make normal symbols jointly normal" {
  model = Model(job)
  expect "{model.mean("Hours*Rate")}" == "497"
  expect needs(model.variance("Hours*Rate")) == "E[Hours^2*Rate^2]"
}

test "a correlation can be a constant, which is checked once it has a value" {
  model = Model([
    :constants(["rho"]),
    :random(["A", "B"]),
    :correlation("A", "B", "rho"),
    :variance("A", "0.04"),
    :variance("B", "0.09"),
  ])

  expect model.mean("A*B") == model.mean("E[A]*E[B] + 3/50*rho")
  spread = model.variance("A - B")
  expect spread == model.mean("13/100 - 3/25*rho") and needs(spread) == ""
  expect "{model.evaluate(spread, [("rho", "0.5")])}" == "7/100"
  expect "{model.evaluate(spread, [("rho", "1")])}" == "1/100"
  expect "{model.evaluate(spread, [("rho", "-1")])}" == "1/4"

  values: List<(Text, Text)> = [("rho", each("1.2", "-1 - 1e-40"))]
  expect model.substitute(spread, values) fails :impossible_correlation("A", "B")
  expect model.evaluate(spread, values) fails :impossible_correlation("A", "B")
}

fn fault_model(more: [Declaration]) -> Model {
  known: List<Declaration> = [
    :random(["F", "G"]),
    :correlation("F", "G", "0.3"),
    :table("F", [("0", "0.5"), ("10", "0.5")]),
    :mean("G", "1"),
    :mean("G^2", "5"),
  ]

  Model(each(known + more, (known + more).reversed()))
}

test "the variances can come from a table and from raw moments" {
  more: List<Declaration> =
    each([], [:covariance("F", "G", "3")], [:correlation("G", "F", "0.3")], [:mean("F*G", "8")])
  expect "{fault_model(more).mean("F*G")}" == "8"
}

test "another value for the covariance is a conflict" {
  other: Declaration = each(
    :covariance("F", "G", "2"),
    :correlation("F", "G", "0.4"),
    :independent([["F"], ["G"]]),
    :uncorrelated(["F", "G"]),
    :mean("F*G", "7"),
  )

  expect fault_model([other]) fails :conflict(_)
}

test "each way to give a variance serves" {
  source: Declaration = each(
    :variance("X", "3"),
    :covariance("X", "X", "3"),
    :central_moment("X^2", "3"),
    :uniform("X", "a - 3", "a + 3"),
    :triangular("X", "0", "3", "3"),
  )

  expected = if source is :triangular(_, _, _, _) { "1/2" } else { "3" }
  declarations = shuffled([source, :variance("Y", "4*{expected}"), :correlation("X", "Y", "0.5")])
  expect covariance("X", "Y", declarations) == expected
}

test "a higher moment is checked against the correlation, whichever comes first" {
  together = standard([:jointly_normal(["X", "Y"])])
  value = each("3/2", "1")
  declarations = together + shuffled([:mean("X^2*Y^2", value), :correlation("X", "Y", "0.5")])
  expect (refusal(declarations) == "accepted") == (value == "3/2")
}

test "a higher central moment uses the correlation, whichever comes first" {
  declarations = shuffled([
    :central_moment("X^2*Y", "0"),
    :correlation("X", "Y", "0.5"),
    :normal("X", "1", "4"),
    :normal("Y", "0", "9"),
  ])

  expect mean("X^2*Y", declarations) == "6"
}

test "a correlation of 0 is the same as uncorrelated, and needs no variances" {
  zero: List<Declaration> = [:correlation("X", "Y", each("0", "a - a"))]
  expect mean("X*Y", zero) == "E[X]*E[Y]"
  expect mean("X^2*Y", zero) == "E[X^2*Y]"
  expect covariance("X", "Y", zero + spreads("2", "3")) == "0"
}

test "any other correlation needs both variances" {
  known: List<Declaration> =
    each([], [:variance("X", "1")], [:variance("Y", "0")], [:variance("X", "1"), :mean("Y^2", "1")])

  expect refusal(known + [Declaration.correlation("X", "Y", each("0.5", "a"))])
    == "the correlation of X and Y needs both of their variances"
}

fn spreads(x: Str, y: Str) -> List<Declaration> { [:variance("X", x), :variance("Y", y)] }

fn correlated(x: Str, y: Str, value: Str = "0.5") -> List<Declaration> {
  spreads(x, y) + [Declaration.correlation("X", "Y", value)]
}

test "a variance of 0 makes the covariance 0, and excuses no correlation" {
  expect covariance("X", "Y", correlated("0", "4")) == "0"
  expect refusal(correlated("0", "4", each("1.5", "-1.5")))
    == "the correlation of X and Y is below -1 or above 1"

  model = model_with(correlated("0", "4", "a"))
  formula = model.mean("1")
  expect model.substitute(formula, [("a", "1.5")]) fails :impossible_correlation("X", "Y")
  expect model.evaluate(formula, [("a", "2*b"), ("b", "1")]) fails :impossible_correlation("X", "Y")
}

test "two correlations conflict only through their covariances" {
  second: Declaration = :correlation("X", "Y", "-0.3")
  expect covariance("X", "Y", correlated("0", "4") + [second]) == "0"
  expect model_with(correlated("1", "4") + [second]) fails :conflict(_)
}

test "a symbol has no correlation with itself" {
  expect refusal(spreads("0", "4") + [Declaration.correlation("Y", "Y", each("1", "0"))])
    == "Y can't be given a correlation with itself"
}

test "the product of the standard deviations has to be exact, though they needn't be" {
  expect covariance("X", "Y", correlated("2", "8")) == "2"
  expect covariance("X", "Y", correlated("1/3", "3e100")) == mean("1e50/2")
  expect model_with(correlated("1", each("1/2", "1e100 + 1"))) fails :inexact_covariance("X", "Y")
  expect refusal(correlated("2", "3"))
    == "the correlation of X and Y gives no exact covariance, "
      + "since that needs the square root of Var[X] times Var[Y]"
}

test "variances may have constants, if one is a square number times the other" {
  expect covariance("X", "Y", correlated("a", "a", "c")) == "a*c"
  expect covariance("X", "Y", correlated("2*a^2", "8*a^2")) == "2*a^2"
  expect covariance("X", "Y", correlated("a - a^2", "(a - a^2)/9")) == mean("(a - a^2)/6")
  expect covariance("X", "Y", correlated("-a", "-4*a")) == "-a"
  expect covariance("X", "Y", correlated("0", "a")) == "0"
  expect covariance("X", "Y", correlated("a", "0")) == "0"
}

test "a standard deviation may be a multiple of a width, or of an even power" {
  tolerance: List<Declaration> = [:correlation("X", "Y", "c"), :uniform("X", "5 - a", "5 + a")]
  expect covariance("X", "Y", tolerance + [Declaration.uniform("Y", "0", "b")]) == "1/6*a*b*c"
  expect covariance("X", "Y", tolerance + [Declaration.variance("Y", "3")]) == "a*c"
  expect covariance("X", "Y", correlated("a^4", "4*b^8")) == "a^2*b^4"

  peaks: List<Declaration> = [:triangular("X", "a", "0", "-a"), :triangular("Y", "-b", "0", "b")]
  expect covariance("X", "Y", peaks + [Declaration.correlation("X", "Y", "1")]) == "-1/6*a*b"
}

test "a root is refused if it isn't a polynomial, or if a constant's sign would change it" {
  (x, y) = each(("a", "b"), ("a", "1"), ("a", "2*a"), ("a", "-a"), ("a^2", "b^2"), ("4", "a^2"))
  expect model_with(correlated(x, y)) fails :inexact_covariance("X", "Y")
}

type Spread = number | constant | square | fourth_power | uniform | triangular | table

fn spread_of(name: Text, spread: Spread, constant: Str) -> Declaration {
  match spread {
    :number => :variance(name, "3")
    :constant => :normal(name, "1", "12*{constant}")
    :square => :variance(name, "3*{constant}^2")
    :fourth_power => :variance(name, "27*{constant}^4")
    :uniform => :uniform(name, constant, "1")
    :triangular => :triangular(name, "0", "0", constant)
    :table => :table(name, [("0", "1/4"), (constant, "3/4")])
  }
}

test "whatever values the constants get, an accepted correlation is the real one" {
  (x, y) = (spread_of("X", each(Spread.all), "a"), spread_of("Y", each(Spread.all), each("a", "b")))
  model = model_with([x, y, :correlation("X", "Y", "-0.5")]) catch :inexact_covariance(_, _) {
    return
  }

  spreads_only = model_with([x, y])
  for code in 0..25 {
    values: List<(Text, Text)> = [("a", "{code % 5 - 2}"), ("b", "{code / 5 - 2}")]
    square = spreads_only.evaluate(spreads_only.mean("Var[X]*Var[Y]/4"), values) catch _ {
      expect model.evaluate(model.mean("1"), values) fails _
      continue
    }

    value = model.evaluate(model.covariance("X", "Y"), values)
    expect value.mul(value) == square and not value.neg().is_negative()
  }
}

test "a negative variance is named, and not the correlation that needs it" {
  expect model_with(correlated("-1", each("4", "-4"))) fails :negative_variance("X")
}

test "a correlation is between random symbols, and uses only numbers and constants" {
  expect model_with([:correlation("X", "a", "0")]) fails :not_random("a")
  expect model_with([:correlation("Q", "X", "0")]) fails :undeclared("Q")
  expect model_with(correlated("1", "1", each("Z", "Var[X]"))) fails :not_constant(_)
}

// Returns the formula for a sum of many moments, or none if the declarations are refused.
fn outcome(declarations: [Declaration]) -> Text? {
  model = model_with(declarations) catch _ { return none }
  "{model.mean("(a + X + 2*Y + 3*Z)^4")}"
}

type Extra = nothing | group | independence | joint_moment | higher_moment | central_moment

fn extra_declarations(extra: Extra) -> List<Declaration> {
  match extra {
    :nothing => []
    :group => [trio]
    :independence => [:independent([["X", "Y"], ["Z"]])]
    :joint_moment => [:mean("X*Y", "0")]
    :higher_moment => [:mean("X^2*Y^2", "1")]
    :central_moment => [:central_moment("X*Y*Z", "0")]
  }
}

test "in any order, a correlation does all that the covariance worked out by hand does" (
  deviations: [Small; 3],
  thirds: [Small?; 3],
  extras: [Extra; 2],
  is_normal: Bool,
  places: [u8; 6],
) {
  symbols: List<Text> = ["X", "Y", "Z"]
  var by_hand = extras.flat_map(extra_declarations), declared = copy by_hand
  for i, x in symbols {
    variance_text = "2*({deviations[i]})^2"
    spread: Declaration = if is_normal {
      :normal(x, "{i}", variance_text)
    } else {
      :variance(x, variance_text)
    }

    by_hand.push(spread)
    declared.insert(Int(places[i]) % (declared.size + 1), spread)

    j = (i + 1) % 3
    third = thirds[i] else continue
    by_hand.push(:covariance(x, symbols[j], "{third}/3*2*{(deviations[i] * deviations[j]).abs()}"))
    at = Int(places[3 + i]) % (declared.size + 1)
    declared.insert(at, :correlation(symbols[j], x, "{third}/3"))
  }

  expect outcome(declared) == outcome(by_hand)
}
