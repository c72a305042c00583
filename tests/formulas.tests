// Compares formulas of every shape with counting, in models whose values use constants.

import moments { Declaration, Formula, Model }
import ../src/rational { Rational }
import ./world { Small, Symbol, Topic, World, names, outcomes }

fn fraction(top: Int, bottom: Int) -> Rational {
  Rational.from_int(top).mul(Rational.from_int(bottom).reciprocal() else panic("a divisor is 0"))
}

// How tightly a text holds together. Brackets are only written where the grammar needs them.
type Binding = sum | product | signed | operand

// A formula's text, and its value in each outcome, which is worked out without the text.
data Quantity { text: Text, binding: Binding, degree: Int, values: List<Rational> }

fn fixed(text: Str, binding: Binding, degree: Int, value: Rational) -> Quantity {
  Quantity { text, binding, degree, values: List.filled(outcomes, value) }
}

fn Quantity.bound(self, binding: Binding) -> Text {
  if Int(@binding) < Int(binding) { "({@text})" } else { @text }
}

fn average(values: [Rational]) -> Rational {
  var total = fraction(0, 1)
  for value in values { total = total.add(value) }
  total.mul(fraction(1, outcomes))
}

// The average product of the distances from the means, which isn't how the package works it out.
fn covariance(f: Quantity, g: Quantity) -> Rational {
  (f_shift, g_shift) = (average(f.values).neg(), average(g.values).neg())
  average(List.filled_by(outcomes, i => f.values[i].add(f_shift).mul(g.values[i].add(g_shift))))
}

// One of the quantities so far, counting back from the latest.
type Earlier = Int where 0 <= it < 12
type Divisor = Int where 1 <= it <= 7
type Exponent = Int where 0 <= it <= 3

type Step =
  | decimal(u8)
  | scientific(u8, Small)
  | add(Earlier, Earlier)
  | subtract(Earlier, Earlier)
  | multiply(Earlier, Earlier)
  | divide(Earlier, Divisor, Bool)
  | negate(Earlier)
  | power(Earlier, Exponent)
  | mean(Earlier)
  | variance(Earlier)
  | covariance(Earlier, Earlier)

fn pick(quantities: [Quantity], back: Earlier) -> Quantity {
  quantities[quantities.size - 1 - back % quantities.size]
}

fn sum_of(f: Quantity, sign: Int, g: Quantity) -> Quantity {
  Quantity {
    text: "{f.text} {if sign < 0 { "-" } else { "+" }} {g.bound(:product)}",
    binding: :sum,
    degree: max(f.degree, g.degree),
    values: List.filled_by(outcomes, i => f.values[i].add(g.values[i].mul(fraction(sign, 1)))),
  }
}

fn Step.apply(self, earlier: [Quantity]) -> Quantity {
  match self {
    :decimal(n) => fixed("{n / 100}.{(n % 100).zero_pad(2)}", :operand, 0, fraction(n, 100))
    :scientific(n, e) => {
      value = fraction(Int(n) * 10.pow(max(e, 0)), 10 * 10.pow(max(-e, 0)))
      fixed("{n / 10}.{n % 10}e{e}", :operand, 0, value)
    }
    :add(left, right) => sum_of(pick(earlier, left), 1, pick(earlier, right))
    :subtract(left, right) => sum_of(pick(earlier, left), -1, pick(earlier, right))
    :multiply(left, right) => {
      (f, g) = (pick(earlier, left), pick(earlier, right))
      text = "{f.bound(:product)}*{g.bound(:signed)}"
      values = List.filled_by(outcomes, i => f.values[i].mul(g.values[i]))
      Quantity { text, binding: :product, degree: f.degree + g.degree, values }
    }
    :divide(inner, n, is_negative_decimal) => {
      f = pick(earlier, inner)
      text = "{f.bound(:product)}/{if is_negative_decimal { "-." } else { "" }}{n}"
      scale = fraction(if is_negative_decimal { -10 } else { 1 }, n)
      Quantity { ..f, text, binding: :product, values: f.values.map(value => value.mul(scale)) }
    }
    :negate(inner) => {
      f = pick(earlier, inner)
      values = f.values.map(value => value.neg())
      Quantity { ..f, text: "-{f.bound(:signed)}", binding: :signed, values }
    }
    :power(inner, n) => {
      f = pick(earlier, inner)
      values = f.values.map(value => {
        var power = fraction(1, 1)
        for _ in 0..n { power = power.mul(value) }
        power
      })

      // What's under a power of 0 is still expanded.
      degree = max(f.degree, 1) * max(n, 1)
      Quantity { text: "{f.bound(:operand)}^{n}", binding: :signed, degree, values }
    }
    :mean(inner) => {
      f = pick(earlier, inner)
      fixed("E[{f.text}]", :operand, f.degree, average(f.values))
    }
    :variance(inner) => {
      f = pick(earlier, inner)
      fixed("Var[{f.text}]", :operand, 2 * f.degree, covariance(f, f))
    }
    :covariance(left, right) => {
      (f, g) = (pick(earlier, left), pick(earlier, right))
      fixed("Cov[{f.text}, {g.text}]", :operand, f.degree + g.degree, covariance(f, g))
    }
  }
}

// This keeps the expansions quick, and the counted moments inside an Int.
const max_degree = 4

// Returns the symbols, and then what each step makes of those before it.
fn quantities(world: World, steps: [Step]) -> List<Quantity> {
  var all: List<Quantity> = [fixed("a", :operand, 1, fraction(world.a, 1))]
  for symbol, name in names {
    values = List.filled_by(outcomes, outcome => fraction(world.value(symbol, outcome), 1))
    all.push(Quantity { text: name, binding: :operand, degree: 1, values })
  }

  for step in steps {
    next = step.apply(all)
    if next.degree <= max_degree { all.push(next) }
  }

  all
}

// How a declaration writes its value.
type Wording = number | own_constant | in_terms_of_a

// Some true declarations, and the values of their constants.
data Setting { declarations: List<Declaration>, constants: List<(Text, Text)> }

fn reworded(declaration: Declaration, reword: fn(Str) -> Text) -> Declaration {
  match declaration {
    :constants(_) | :random(_) | :independent(_) | :uncorrelated(_) | :jointly_normal(_) =>
      declaration
    :mean(product, value) => :mean(product, reword(value))
    :variance(name, value) => :variance(name, reword(value))
    :covariance(left, right, value) => :covariance(left, right, reword(value))
    :correlation(left, right, value) => :correlation(left, right, reword(value))
    :central_moment(product, value) => :central_moment(product, reword(value))
    :normal(_, _, _) | :uniform(_, _, _) | :triangular(_, _, _, _) | :table(_, _) => declaration
  }
}

fn setting(world: World, topics: [Topic], wordings: [Wording]) -> Setting {
  var declarations = world.declarations(topics)
  var constants: List<(Text, Text)> = [("a", "{world.a}")]
  for at in 0..declarations.size {
    name = "k{at}"
    declarations.push(:constants([name]))
    var changed = copy declarations
    changed[at] = reworded(declarations[at], value => {
      constants.push((name, value))
      match wordings[at % wordings.size] {
        :number => value
        :own_constant => name
        :in_terms_of_a => "{value} + (a^2 - {world.a * world.a})/2"
      }
    })

    // The package doesn't solve for constants, so a moment that's settled twice keeps its number.
    _ = Model(changed) catch :conflict(_) { continue }
    declarations = changed
  }

  Setting { declarations, constants }
}

fn expect_value(world: World, setting: Setting, model: Model, formula: Formula, value: Rational) {
  moments = formula.needs().map(moment => ("{moment}", world.moment(moment.powers(), false)))
  expect model.evaluate(formula, moments + setting.constants) == value

  // The values can also be given in two rounds, and the first leaves no moment to ask for.
  partial = model.substitute(formula, moments)
  expect partial.needs().is_empty() and model.evaluate(partial, setting.constants) == value

  // The printed text means the same, even to a model that knows nothing but the names.
  bare = Model(setting.declarations.filter(it => it is :constants(_) | :random(_)))
  expect model.mean("{formula}") == formula and bare.mean("{formula}") == formula
}

test "formulas of any shape agree with counting, and read back" (
  world: World,
  topics: [Topic; 8],
  wordings: [Wording; 5],
  steps: [Step; 14],
) {
  known = setting(world, topics, wordings)
  model = Model(known.declarations)
  all = quantities(world, steps)
  for at in names.size + 1..all.size {
    (f, g) = (all[at], all[at - 1])
    expect_value(world, known, model, model.mean(f.text), average(f.values))
    expect_value(world, known, model, model.variance(f.text), covariance(f, f))
    expect_value(world, known, model, model.covariance(f.text, g.text), covariance(f, g))
  }
}

test "a model uses all that it knows in a formula from one that knew less" (
  world: World,
  topics: [Topic; 8],
  earlier_count: u8,
  wordings: [Wording; 5],
  steps: [Step; 8],
) {
  earlier = world.model(topics[..Int(earlier_count) % topics.size])
  known = setting(world, topics, wordings)
  model = Model(known.declarations)
  for f in quantities(world, steps) {
    formula = earlier.variance(f.text)
    updated = model.substitute(formula, [])
    expect updated == model.mean("{formula}")

    moments = updated.needs().map(moment => ("{moment}", world.moment(moment.powers(), false)))
    expect model.evaluate(formula, moments + known.constants) == covariance(f, f)
  }
}

test "a formula reads back when its names look like other things" {
  model = Model([:constants(["E", "e", "e1", "Var", "_"]), :random(["Cov", "σ", "E1"])])
  formula = model.variance(each("2*e1*Cov - E*σ/3", "-E*E1^2 + 1e1*e*_*σ", "Var*E[Cov]*Cov - σ"))
  expect model.mean("{formula}") == formula
}
