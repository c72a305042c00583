// A distribution settles the average of each of its symbol's powers.

import moments { Declaration, Model }
import ./helpers { mean, model_with, needs, refusal, variance }
import ./world { Small }

const standard: Declaration = :normal("X", "0", "1")

// Expects each of X's first powers to have the average that `expected` writes out, whether it's
// asked for by itself or with the others.
fn expect_powers(declaration: Declaration, expected: fn(Int) -> Text) {
  model = model_with([declaration])
  for n in 0..=12 { expect model.mean("X^{n}") == model.mean(expected(n)) }

  powers = [12, 3, 7, 1, 8]
  expect model.mean(powers.map(n => "{n}*X^{n}").join(" + "))
    == model.mean(powers.map(n => "{n}*({expected(n)})").join(" + "))
}

// 1*3*5*…, up to the odd number below n.
fn odd_numbers(n: Int) -> Text { List.filled_by(max(n / 2, 1), i => "{2 * i + 1}").join("*") }

fn choose(n: Int, k: Int) -> Int {
  var count = 1
  for i in 0..k { count = count * (n - i) / (i + 1) }
  count
}

test "a normal's powers are those of its mean plus a multiple of a standard normal" {
  (m, v) = each(("a", "b"), ("0", "1"), ("-1.5", "0.04"), ("a - b", "a^2"), ("3", "0"))
  expect_powers(:normal("X", m, v), n => {
    List
      .filled_by(n / 2 + 1, k => {
        "{choose(n, 2 * k)}*({m})^{n - 2 * k}*({v})^{k}*{odd_numbers(2 * k)}"
      })
      .join(" + ")
  })
}

test "a normal has no highest power" {
  n = each(100, 2000)
  expect mean("X^{n}", [standard]) == mean(odd_numbers(n))
  expect mean("X^{n + 1}", [standard]) == "0"
}

// The integral of x^n*(x - origin) from one number to another.
fn ramp_integral(n: Int, origin: Int, from: Int, to: Int) -> Text {
  [to, from].map(x => "(({x})^{n + 2}/{n + 2} - ({origin})*({x})^{n + 1}/{n + 1})").join(" - ")
}

test "a uniform's powers are the integrals of its density" (limits: [Small; 2]) {
  [low, high] = limits.map(limit => Int(limit)).sorted() else panic("there are two")
  expect_powers(:uniform("X", "{low}", "{high}"), n => {
    if low == high { return "({low})^{n}" }
    "(({high})^{n + 1} - ({low})^{n + 1})/{(n + 1) * (high - low)}"
  })
}

test "a triangle's powers are the integrals of its density" (corners: [Small; 3]) {
  [low, peak, high] = corners.map(corner => Int(corner)).sorted() else panic("there are three")
  expect_powers(:triangular("X", "{low}", "{peak}", "{high}"), n => {
    if low == high { return "({low})^{n}" }
    var area = "0"
    if low < peak {
      area.add(" + ({ramp_integral(n, low, low, peak)})/{peak - low}")
    }

    if peak < high {
      area.add(" - ({ramp_integral(n, high, peak, high)})/{high - peak}")
    }

    "2*({area})/{high - low}"
  })
}

test "limits that are constants give what their values would" (corners: [Small; 3]) {
  [a, b, c] = corners.sorted().map(corner => "{corner}/3") else panic("there are three")
  general = model_with([:triangular("X", "a", "b", "c"), :uniform("Y", "a", "c")])
  particular = model_with([:triangular("X", a, b, c), :uniform("Y", a, c)])
  for text in ["X^9", "Y^9"] {
    expect general.substitute(general.mean(text), [("a", a), ("b", b), ("c", c)])
      == particular.mean(text)
  }
}

test "limits may be equal, and a peak may be at one" {
  expect mean("X^3", [:uniform("X", "2", "2")]) == "8"
  expect mean("X^3", [:triangular("X", "a", "a", "a")]) == "a^3"
  expect mean("X", [:triangular("X", "0", "0", "1")]) == "1/3"
}

test "a uniform and a triangle have no highest power" {
  n = each(100, 5000)
  expect mean("X^{n}", [:uniform("X", "0", "1")]) == "1/{n + 1}"
  expect mean("X^{n}", [:triangular("X", "0", "1", "1")]) == mean("2/{n + 2}")
}

test "a beam's stiffness needs nothing more" {
  parts: List<Declaration> = [:random(["B", "H"]), :independent([["B"], ["H"]])]
  model = Model(parts + [Declaration.uniform("B", "49.7", "50.3"), :normal("H", "100", "0.09")])
  expect "{model.mean("B*H^3/12")}" == "25000675/6"
  expect "{model.variance("B*H^3/12")}" == "1550075600911252187/960000000"

  loose = Model([:random(["B", "H"]), :uniform("B", "49.7", "50.3"), :normal("H", "100", "0.09")])
  expect "{loose.mean("B*H^3/12")}" == "1/12*E[B*H^3]"

  spread = Model(parts + [Declaration.mean("B", "50"), :variance("B", "0.03")]).variance("B*H^3/12")
  expect needs(spread) == "E[H^3], E[H^6]"
  expect "{model.evaluate(spread, [])}" == "1550075600911252187/960000000"
}

test "the heat in a resistor is a formula in its parameters" {
  model = Model([
    :constants(["i", "v", "r", "t"]),
    :random(["I", "R"]),
    :independent([["I"], ["R"]]),
    :normal("I", "i", "v"),
    :uniform("R", "r - t", "r + t"),
  ])

  expect model.mean("I^2*R") == model.mean("i^2*r + r*v")
  expect model.variance("I^2") == model.mean("4*i^2*v + 2*v^2")
  expect model.mean("R^4") == model.mean("r^4 + 2*r^2*t^2 + t^4/5")

  spread = model.variance("I^2*R")
  values: List<(Text, Text)> = [("i", "2"), ("v", "0.01"), ("r", "100")]
  expect "{model.evaluate(spread, values + [("t", "5")])}" == "2084803/1200"
  expect "{model.evaluate(spread, values + [("t", "0")])}" == "1602"
  expect model.substitute(each(spread, model.variance("I^2")), [
    ("t", "-5"),
  ]) fails :reversed_limits("R")
}

test "a table's powers are weighted by their chances" {
  expect_powers(:table("X", [("a", "c"), ("-2", "0.25"), ("b + 1", "0.75 - c")]), n => {
    "c*a^{n} + (-2)^{n}/4 + (0.75 - c)*(b + 1)^{n}"
  })

  expect mean("X^{Int.max_value()}", [:table("X", [("-1", "a"), ("0", "1 - a")])]) == "-a"
}

test "a value that's listed twice has both chances, and a chance may be 0" {
  listed: Declaration = :table("X", [("1", "0.25"), ("3", "0.5"), ("1", "0.25"), ("9", "0")])
  expect mean("X", [listed]) == "2"
  expect variance("X", [listed]) == "1"
}

test "a table's chances have to add up to 1 as a formula" {
  for chances in ["0.5,0.4", "a,b", "a,1 - a + 1e-40"] {
    rows: List<(Text, Text)> = chances.split(',').map(chance => ("1", chance))
    expect refusal([:table("X", rows)]) == "the chances of X don't add up to exactly 1"
  }

  expect model_with([:table("X", [])]) fails :chances_not_one("X")
}

test "a job's cost has a time and a possible fine" {
  model = Model([
    :constants(["p"]),
    :random(["T", "F"]),
    :independent([["T"], ["F"]]),
    :triangular("T", "8", "10", "15"),
    :table("F", [("0", "1 - p"), ("500", "p")]),
  ])

  expect "{model.mean("T")}, {model.variance("T")}, {model.mean("T^3")}" == "11, 13/6, 14037/10"
  expect model.mean("60*T + F") == model.mean("660 + 500*p")
  spread = model.variance("60*T + F")
  expect spread == model.mean("7800 + 250000*p - 250000*p^2")
  expect "{model.evaluate(spread, [("p", "0.1")])}" == "30300"
  expect "{model.evaluate(spread, [("p", "1")])}" == "7800"
  expect model.evaluate(spread, [("p", "1.2")]) fails :impossible_chance("F")
}

test "a distribution settles no moment that has another symbol in it" {
  normals: List<Declaration> = [standard, :normal("Y", "2", "0")]
  expect mean("X*Y + X^2*Z", normals) == "E[X*Y] + E[X^2*Z]"
  expect mean("X^2*Y^2", normals + [Declaration.uncorrelated(["X", "Y"])]) == "E[X^2*Y^2]"
  expect mean("X^4*Y^3*Z", normals + [Declaration.independent([["X"], ["Y"], ["Z"]])]) == "24*E[Z]"
}

test "a uniform with no spread is neither a constant nor a normal" {
  declarations: List<Declaration> = [:uniform("X", "2", "2"), :normal("Y", "1", "1")]
  expect mean("X*Y", declarations) == "E[X*Y]"
  expect model_with(declarations + [:jointly_normal(["X", "Y"])]) fails :not_normal("X")
}

test "a settled moment may be declared again only with the very same formula" {
  (first, second) = (Declaration.mean("X^4", "3"), Declaration.variance("X", "1"))
  orders = [[standard, first, second], [first, standard, second], [first, second, standard]]
  for order in orders {
    expect refusal(order) == "accepted" and refusal(order.reversed()) == "accepted"
  }

  wrong: Declaration = each(
    Declaration.mean("X", "a"),
    Declaration.variance("X", "2"),
    Declaration.mean("X^4", "4"),
    Declaration.central_moment("X^5", "1"),
  )
  expect model_with([standard, wrong]) fails :conflict(_)
  expect model_with([wrong, standard]) fails :conflict(_)
  expect refusal([:central_moment("X^4", "3*b^2"), :normal("X", "a", "b")]) == "accepted"
  expect refusal([:mean("X^4", "4"), standard])
    == "E[X^4] is declared to be 4, but the other declarations make it 3"
}

test "a declared joint moment uses the settled moments below it" {
  known: List<Declaration> = [:normal("X", "1", "1"), :mean("Y", "2")]
  expect mean("X^3*Y", known + [Declaration.central_moment("X^3*Y", "a")])
    == "a + 2 - 3*E[X*Y] + 3*E[X^2*Y]"
}

test "only a random symbol has a distribution, and only one" {
  expect refusal([standard, standard]) == "X is given two distributions"
  expect model_with([:uniform("X", "0", "0"), :normal("X", "0", "0")]) fails :two_distributions("X")
  expect model_with([:normal("a", "0", "1")]) fails :not_random("a")
  expect model_with([:normal("W", "0", "1")]) fails :undeclared("W")
}

test "a parameter has only numbers and constants, in whatever order it's declared" {
  value = each("X", "E[X]")
  other: Declaration = :normal("Y", value, "1")
  expect model_with([standard, other]) fails :not_constant(value)
  expect model_with([other, standard]) fails :not_constant(value)
}

test "a settled moment takes a value only if it's just one constant" {
  model = model_with([standard, :normal("Y", "a", "b")])
  spread = model.variance("X^2")
  expect "{model.evaluate(spread, [])}" == "2"
  expect model.evaluate(spread, [("E[X^4]", "3")]) fails :not_replaceable("E[X^4]")
  expect "{model.substitute(model.mean("Y^3"), [("E[Y]", "2")])}" == "6*b + 8"
}

test "settled variances limit a covariance" {
  normals: List<Declaration> = [standard, :normal("Y", "1", "4")]
  expect variance("2*X - Y", normals + [Declaration.covariance("X", "Y", "2")]) == "0"
  expect model_with(
    normals + [Declaration.covariance("X", "Y", "2.1")]
  ) fails :covariance_too_large("X", "Y")

  model = model_with(normals)
  expect model.evaluate(model.mean("1"), [("E[X*Y]", "2.1")]) fails :covariance_too_large("X", "Y")
}
