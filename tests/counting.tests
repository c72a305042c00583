// Compares the package with counting. The model is told only things that are true in a world, so
// its formulas have to give the averages that counting does.

import moments { Declaration, Model }
import ./world { Power, Small, Source, Symbol, Topic, World, names, outcomes, product_text, total }

type Piece = symbol(Symbol) | constant | number(Small)

// The formula (p0*p1 + p2)^exponent * p3 - p4*p5*p6.
data Quantity { pieces: [Piece; 7], exponent: Power }

fn Quantity.text(self) -> Text {
  p = @pieces.map(piece => match piece {
    :symbol(symbol) => names[symbol]
    :constant => "a"
    :number(number) => "{number}"
  })

  "({p[0]}*{p[1]} + {p[2]})^{@exponent} * {p[3]} - {p[4]}*{p[5]}*{p[6]}"
}

fn Quantity.value(self, world: World, outcome: Int) -> Int {
  p = @pieces.map(piece => match piece {
    :symbol(symbol) => world.value(symbol, outcome)
    :constant => Int(world.a)
    :number(number) => Int(number)
  })

  (p[0] * p[1] + p[2]).pow(@exponent) * p[3] - p[4] * p[5] * p[6]
}

fn World.check(self, model: Model, f: Quantity, g: Quantity) {
  f_sum = total(outcome => f.value(self, outcome))
  g_sum = total(outcome => g.value(self, outcome))
  f_squared_sum = total(outcome => f.value(self, outcome).pow(2))
  product_sum = total(outcome => f.value(self, outcome) * g.value(self, outcome))
  square = outcomes * outcomes

  @expect_value(model, model.mean(f.text()), f_sum, outcomes)
  @expect_value(model, model.variance(f.text()), outcomes * f_squared_sum - f_sum * f_sum, square)
  covariance = model.covariance(f.text(), g.text())
  @expect_value(model, covariance, outcomes * product_sum - f_sum * g_sum, square)
}

test "formulas agree with counting" (world: World, topics: [Topic; 10], f: Quantity, g: Quantity) {
  world.check(world.model(topics), f, g)
}

test "formulas agree with counting when symbols have tables" (
  world: World,
  topics: [Topic; 6],
  has_table: [Bool; 4],
  f: Quantity,
  g: Quantity,
) {
  var declarations = world.declarations(topics)
  for symbol, name in names {
    rows = List.filled_by(outcomes, outcome => ("{world.value(symbol, outcome)}", "1/{outcomes}"))
    if has_table[symbol] { declarations.push(:table(name, rows)) }
  }

  model = Model(declarations)
  world.check(model, f, g)
  for moment in model.covariance(f.text(), g.text()).needs() {
    expect not (moment.powers() is [(name, _)] and names.find(name) is some(at) and has_table[at])
  }
}

// Here every true independence is declared, and every covariance, which invites a wrong split.
test "no product is split wrongly in worlds of parities" {
  world = World {
    sources: [
      :parity(1),
      :parity(2),
      :parity(each(0..8)),
      each(Source.parity(3), Source.parity(4), Source.parity(7), Source.difference),
    ],
    a: 2,
  }

  var declarations: List<Declaration> = [:random(names), :constants(["a"])]
  for code in 0..625 {
    var group_of: [Symbol?; 4] = [none; 4]
    for symbol in 0..4 { group_of[symbol] = Symbol.of(code / 5.pow(symbol) % 5) }
    declarations.append(world.truths(:grouping(group_of)))
  }

  for left in 0..4 {
    for right in 0..left { declarations.append(world.truths(:pair(left, right))) }
  }

  model = Model(declarations)
  for code in 0..81 {
    powers = List.filled_by(4, i => (names[i], code / 3.pow(i) % 3))
    formula = model.mean(product_text(powers))
    (top, _) = world.moment(powers, false).cut('/')
    world.expect_value(model, formula, top.to_int() else panic("a moment is a fraction"), outcomes)
  }
}
