// Draws moments on both sides of the edge of what's possible, tells them to a model in every way,
// and compares its refusals with the three rules, worked out here in whole numbers.

import moments { Declaration, Model, Problem }
import ./world { Small, names, product_text }

// How a moment is told. A constant that's `open` never gets its value.
type Route = left_out | declared | through_constant | open_constant | given

data Told { route: Route, is_central: Bool }

// A variance, of which only -1 is impossible.
type Spread = Int where -1 <= it <= 6

// The moments of X and Y, and the variances of X^2 and X*Y.
data Moments { means: [Small; 2], variances: [Spread; 2], covariance: Small, higher: [Spread; 2] }

const products: List<Text> = ["X", "Y", "X^2", "Y^2", "X*Y", "X^4", "X^2*Y^2"]

// Returns the average of each of `products`.
fn Moments.raw(self) -> [Int; 7] {
  (x, y) = (Int(@means[0]), Int(@means[1]))
  (xx, yy, xy) = (@variances[0] + x * x, @variances[1] + y * y, @covariance + x * y)
  [x, y, xx, yy, xy, @higher[0] + xx * xx, @higher[1] + xy * xy]
}

// Returns the central moment of one of `products`, if it's a variance or a covariance.
fn Moments.central(self, at: Int) -> Int? {
  match at {
    2 | 3 => Int(@variances[at - 2])
    4 => Int(@covariance)
    else => none
  }
}

fn is_told_as_central(told: Told) -> Bool { told.is_central and told.route != :given }

// Returns the words for each statistic at fault, when just some routes have supplied numbers.
fn Moments.faults(self, told: [Told; 7], routes: [Route]) -> List<Text> {
  has_number = told.map(each => routes.has(each.route))
  raw = @raw()

  // A variance or a covariance differs from its raw moment by a product of means.
  var has_raw = copy has_number, has_central = copy has_number
  for (at, left, right) in [(2, 0, 0), (3, 1, 1), (4, 0, 1)] {
    has_means = (has_number[left] and has_number[right])
      or [left, right].any(mean => has_number[mean] and raw[mean] == 0)
    if has_means { continue }
    if is_told_as_central(told[at]) { has_raw[at] = false } else { has_central[at] = false }
  }

  var faults = List<Text>()
  for at in [2, 3, 5, 6] {
    if has_raw[at] and raw[at] < 0 { faults.push("E[{products[at]}] negative") }
  }

  for at in 0..2 {
    if has_central[at + 2] and @variances[at] < 0 { faults.push("Var[{products[at]}] negative") }
    root = [2, 4][at]
    if has_raw[at + 5] and has_raw[root] and @higher[at] < 0 {
      faults.push("Var[{products[root]}] negative")
    }
  }

  if has_central[2..5].all(has => has) and Int(@covariance).pow(2) > @variances[0] * @variances[1] {
    faults.push("Cov[X, Y]")
  }

  faults
}

fn expect_faults(faults: [Text], call: fn() fails Problem) {
  call() catch problem {
    expect faults.any(fault => "{problem}".contains(fault))
    return
  }

  expect faults == []
}

fn Moments.check(self, told: [Told; 7]) {
  var declarations: List<Declaration> = [:random(["X", "Y"])], values = List<(Text, Text)>()
  for at, product in products {
    central = if is_told_as_central(told[at]) { @central(at) } else { none }
    number = "{central else @raw()[at]}"
    route = told[at].route
    if route == :given { values.push(("E[{product}]", number)) }
    if route is :given | :left_out { continue }

    value = if route == :declared { number } else { "k{at} + 1" }
    declarations.push(:constants(["k{at}"]))
    declarations.push(
      if central is none { :mean(product, value) } else { :central_moment(product, value) }
    )
    if route == :through_constant { values.push(("k{at}", "{number} - 1")) }
  }

  declared_faults = @faults(told, [:declared])
  expect_faults(declared_faults, () => { _ = Model(declarations) })
  if not declared_faults.is_empty() { return }

  // The formula uses none of the values.
  model = Model(declarations)
  formula = model.mean("1")
  faults = @faults(told, [:declared, :through_constant, :given])
  expect_faults(faults, () => { _ = model.substitute(formula, values) })
  expect_faults(faults, () => { _ = model.evaluate(formula, values) })
}

test "just the impossible moments are refused, however they're told" (
  cases: [(Moments, [Told; 7]); 20],
) {
  for (drawn, told) in cases { drawn.check(told) }
}

// A covariance is checked only when as many as five moments are all told, which draws seldom do.
test "a covariance at the edge or just past it is judged alike by every route" {
  drawn = Moments { means: [1, -2], variances: [1, 4], covariance: each(-3, 2), higher: [0, 0] }
  is_central = each(false, true)
  routes = [Route.declared, :through_constant, :given]
  for code in 0..243 {
    var told = [Told { route: :left_out, is_central }; 7]
    for at in 0..5 { told[at].route = routes[code / 3.pow(at) % 3] }
    drawn.check(told)
  }
}

test "the square of any product is checked, however many and high its powers" (
  exponents: [u32; 4],
) {
  root = product_text(List.filled_by(4, i => (names[i], Int(exponents[i]) + 1)))
  square = product_text(List.filled_by(4, i => (names[i], 2 * (Int(exponents[i]) + 1))))
  symbols: List<Declaration> = [:random(names)]
  expect Model(symbols + [Declaration.mean(square, "-1")]) fails :negative_square(_)

  model = Model(symbols + [Declaration.mean(root, "2")])
  formula = model.mean("1")
  expect model.evaluate(formula, [("E[{square}]", "3.9")]) fails :negative_variance(_)
  expect model.evaluate(formula, [("E[{square}]", "4")]) succeeds
}
