// Compares the package with counting. A world has eight equally likely outcomes, the tosses of
// three coins, and each symbol is a function of some of the coins. The model is told only things
// that are true there, so its formulas have to give the averages that counting does.

import moments { Declaration, Formula, Model }

const outcomes = 8
const names: List<Text> = ["W", "X", "Y", "Z"]

type Small = Int where -3 <= it <= 3
type Coins = Int where 0 <= it < outcomes
type Symbol = Int where 0 <= it < 4
type Power = Int where 0 <= it <= 2

// Parities are often independent in pairs but not mutually, and a difference is uncorrelated with
// its coins' parity while it depends on it.
type Source = parity(Coins) | difference | lookup(Coins, [Small; 8])

data World { sources: [Source; 4], a: Small }

fn World.value(self, symbol: Int, outcome: Int) -> Int {
  match @sources[symbol] {
    :parity(coins) => if (outcome & coins).count_ones() % 2 == 0 { 1 } else { -1 }
    :difference => outcome % 2 - outcome / 2 % 2
    :lookup(coins, values) => values[outcome & coins]
  }
}

fn total(value_at: fn(Int) -> Int) -> Int {
  var sum = 0
  for outcome in 0..outcomes { sum += value_at(outcome) }
  sum
}

// Returns a raw or a central moment as a fraction, such as "-3/8".
fn World.moment(self, powers: [(Text, Int)], is_central: Bool) -> Text {
  var products = [1; 8], divisor = outcomes
  for (name, exponent) in powers {
    symbol = names.find(name) else panic("the world has every symbol")
    sum = total(outcome => @value(symbol, outcome))
    for outcome in 0..outcomes {
      value = @value(symbol, outcome)
      products[outcome] *= (if is_central { outcomes * value - sum } else { value }).pow(exponent)
    }

    if is_central { divisor *= outcomes.pow(exponent) }
  }

  "{products.sum()}/{divisor}"
}

// Whether the chance of each combination of values is the product of the groups' own chances.
fn World.are_independent(self, groups: [List<Int>]) -> Bool {
  for seen in 0..outcomes {
    var expected = 1
    for group in groups { expected *= @count_alike(group, seen) }
    together = @count_alike(groups.flat_map(group => group), seen)
    if together * outcomes.pow(groups.size) != expected * outcomes { return false }
  }

  true
}

// Counts the outcomes in which these symbols have the values that they have in `seen`.
fn World.count_alike(self, symbols: [Int], seen: Int) -> Int {
  total(outcome => Int(symbols.all(symbol => @value(symbol, outcome) == @value(symbol, seen))))
}

// Something to tell the model, if it's true. A grouping puts each symbol in one of four groups or
// leaves it out.
type Topic =
  | grouping([Symbol?; 4])
  | pair(Symbol, Symbol)
  | moment([Power; 4], Bool)
  | spread(Symbol)
  | center(Symbol)

fn World.truths(self, topic: Topic) -> List<Declaration> {
  match topic {
    :grouping(group_of) => {
      groups =
        List.filled_by(4, group => List.filled_by(4, i => Int(i)).filter(i => group_of[i] == group))
      if not @are_independent(groups) { return [] }
      [:independent(groups.map(group => group.map(symbol => names[symbol])))]
    }
    :pair(left, right) => {
      (x, y) = (names[left], names[right])
      if left != right and @are_independent([[left], [right]]) { return [:independent([[x], [y]])] }
      value = @moment([(x, 1), (y, 1)], true)
      if left != right and value.starts_with("0/") {
        [:uncorrelated([x, y])]
      } else {
        [:covariance(x, y, value)]
      }
    }
    :moment(exponents, is_central) => {
      powers = List.filled_by(4, i => (names[i], Int(exponents[i]))).filter(power => power.1 > 0)
      if powers.is_empty() { return [] }
      product = powers.map(((name, exponent)) => "{name}^{exponent}").join("*")
      value = @moment(powers, is_central)
      if is_central { [:central_moment(product, value)] } else { [:mean(product, value)] }
    }
    :spread(symbol) => [:variance(names[symbol], @moment([(names[symbol], 2)], true))]
    :center(symbol) => [:mean(names[symbol], @moment([(names[symbol], 1)], false))]
  }
}

fn World.model(self, topics: [Topic]) -> Model {
  var accepted: List<Declaration> = [:random(names), :constants(["a"])]
  for topic in topics {
    declarations = accepted + @truths(topic)
    _ = Model(declarations) catch problem {
      // A truth is refused only if it would have to be solved for other, unknown moments.
      expect problem is :conflict(conflict) and conflict.implied.contains("E[")
      continue
    }

    accepted = declarations
  }

  Model(accepted)
}

// Gives a formula just the moments that it says it needs, and expects the answer top / bottom.
fn World.expect_value(self, model: Model, formula: Formula, top: Int, bottom: Int) {
  var values = formula.needs().map(moment => ("{moment}", @moment(moment.powers(), false)))
  values.push(("a", "{@a}"))
  answer = model.evaluate(formula, values)
  expect answer.numerator.mul_int(bottom) == answer.denominator.mul_int(top)
}

type Piece = symbol(Symbol) | constant | number(Small)

// The formula (p0*p1 + p2)^exponent * p3 - p4*p5*p6.
data Quantity { pieces: [Piece; 7], exponent: Power }

fn Quantity.text(self) -> Text {
  p = @pieces.map(piece => match piece {
    :symbol(symbol) => names[symbol]
    :constant => "a"
    :number(number) => "{number}"
  })

  "({p[0]}*{p[1]} + {p[2]})^{@exponent} * {p[3]} - {p[4]}*{p[5]}*{p[6]}"
}

fn Quantity.value(self, world: World, outcome: Int) -> Int {
  p = @pieces.map(piece => match piece {
    :symbol(symbol) => world.value(symbol, outcome)
    :constant => Int(world.a)
    :number(number) => Int(number)
  })

  (p[0] * p[1] + p[2]).pow(@exponent) * p[3] - p[4] * p[5] * p[6]
}

fn World.check(self, model: Model, f: Quantity, g: Quantity) {
  f_sum = total(outcome => f.value(self, outcome))
  g_sum = total(outcome => g.value(self, outcome))
  f_squared_sum = total(outcome => f.value(self, outcome).pow(2))
  product_sum = total(outcome => f.value(self, outcome) * g.value(self, outcome))
  square = outcomes * outcomes

  @expect_value(model, model.mean(f.text()), f_sum, outcomes)
  @expect_value(model, model.variance(f.text()), outcomes * f_squared_sum - f_sum * f_sum, square)
  covariance = model.covariance(f.text(), g.text())
  @expect_value(model, covariance, outcomes * product_sum - f_sum * g_sum, square)
}

test "formulas agree with counting" (world: World, topics: [Topic; 10], f: Quantity, g: Quantity) {
  world.check(world.model(topics), f, g)
}

// Here every true independence is declared, and every covariance, which invites a wrong split.
test "no product is split wrongly in worlds of parities" {
  world = World {
    sources: [
      :parity(1),
      :parity(2),
      :parity(each(0..8)),
      each(Source.parity(3), Source.parity(4), Source.parity(7), Source.difference),
    ],
    a: 2,
  }

  var declarations: List<Declaration> = [:random(names), :constants(["a"])]
  for code in 0..625 {
    var group_of: [Symbol?; 4] = [none; 4]
    for symbol in 0..4 { group_of[symbol] = Symbol.of(code / 5.pow(symbol) % 5) }
    declarations.append(world.truths(:grouping(group_of)))
  }

  for left in 0..4 {
    for right in 0..left { declarations.append(world.truths(:pair(left, right))) }
  }

  model = Model(declarations)
  for code in 0..81 {
    powers = List.filled_by(4, i => (names[i], code / 3.pow(i) % 3))
    formula = model.mean(powers.map(((name, exponent)) => "{name}^{exponent}").join("*"))
    (top, _) = world.moment(powers, false).cut('/')
    world.expect_value(model, formula, top.to_int() else panic("a moment is a fraction"), outcomes)
  }
}
