// Small finite distributions, in which a moment can be found by counting. A world has eight equally
// likely outcomes, the tosses of three coins, and each symbol is a function of some of the coins.

import moments { Declaration, Formula, Model }

pub const outcomes = 8
pub const names: List<Text> = ["W", "X", "Y", "Z"]

pub type Small = Int where -3 <= it <= 3
pub type Coins = Int where 0 <= it < outcomes
pub type Symbol = Int where 0 <= it < 4
pub type Power = Int where 0 <= it <= 2

// Parities are often independent in pairs but not mutually, and a difference is uncorrelated with
// its coins' parity while it depends on it.
pub type Source = parity(Coins) | difference | lookup(Coins, [Small; 8])

pub data World { sources: [Source; 4], a: Small }

pub fn World.value(self, symbol: Int, outcome: Int) -> Int {
  match @sources[symbol] {
    :parity(coins) => if (outcome & coins).count_ones() % 2 == 0 { 1 } else { -1 }
    :difference => outcome % 2 - outcome / 2 % 2
    :lookup(coins, values) => values[outcome & coins]
  }
}

pub fn total(value_at: fn(Int) -> Int) -> Int {
  var sum = 0
  for outcome in 0..outcomes { sum += value_at(outcome) }
  sum
}

pub fn product_text(powers: [(Text, Int)]) -> Text {
  powers.map(((name, exponent)) => "{name}^{exponent}").join("*")
}

// Returns a raw or a central moment as a fraction, such as "-3/8".
pub fn World.moment(self, powers: [(Text, Int)], is_central: Bool) -> Text {
  var products = [1; 8], divisor = outcomes
  for (name, exponent) in powers {
    symbol = names.find(name) else panic("the world has every symbol")
    sum = total(outcome => @value(symbol, outcome))
    for outcome in 0..outcomes {
      value = @value(symbol, outcome)
      products[outcome] *= (if is_central { outcomes * value - sum } else { value }).pow(exponent)
    }

    if is_central { divisor *= outcomes.pow(exponent) }
  }

  "{products.sum()}/{divisor}"
}

// Whether the chance of each combination of values is the product of the groups' own chances.
fn World.are_independent(self, groups: [List<Int>]) -> Bool {
  for seen in 0..outcomes {
    var expected = 1
    for group in groups { expected *= @count_alike(group, seen) }
    together = @count_alike(groups.flat_map(group => group), seen)
    if together * outcomes.pow(groups.size) != expected * outcomes { return false }
  }

  true
}

// Counts the outcomes in which these symbols have the values that they have in `seen`.
fn World.count_alike(self, symbols: [Int], seen: Int) -> Int {
  total(outcome => Int(symbols.all(symbol => @value(symbol, outcome) == @value(symbol, seen))))
}

// Something to tell the model, if it's true. A grouping puts each symbol in one of four groups or
// leaves it out.
pub type Topic =
  | grouping([Symbol?; 4])
  | pair(Symbol, Symbol)
  | moment([Power; 4], Bool)
  | spread(Symbol)
  | center(Symbol)

pub fn World.truths(self, topic: Topic) -> List<Declaration> {
  match topic {
    :grouping(group_of) => {
      groups =
        List.filled_by(4, group => List.filled_by(4, i => Int(i)).filter(i => group_of[i] == group))
      if not @are_independent(groups) { return [] }
      [:independent(groups.map(group => group.map(symbol => names[symbol])))]
    }
    :pair(left, right) => {
      (x, y) = (names[left], names[right])
      if left != right and @are_independent([[left], [right]]) { return [:independent([[x], [y]])] }
      value = @moment([(x, 1), (y, 1)], true)
      if left != right and value.starts_with("0/") {
        [:uncorrelated([x, y])]
      } else {
        [:covariance(x, y, value)]
      }
    }
    :moment(exponents, is_central) => {
      powers = List.filled_by(4, i => (names[i], Int(exponents[i]))).filter(power => power.1 > 0)
      if powers.is_empty() { return [] }
      product = product_text(powers)
      value = @moment(powers, is_central)
      if is_central { [:central_moment(product, value)] } else { [:mean(product, value)] }
    }
    :spread(symbol) => [:variance(names[symbol], @moment([(names[symbol], 2)], true))]
    :center(symbol) => [:mean(names[symbol], @moment([(names[symbol], 1)], false))]
  }
}

// Returns the symbols, and those truths about the topics that a model accepts.
pub fn World.declarations(self, topics: [Topic]) -> List<Declaration> {
  var accepted: List<Declaration> = [:random(names), :constants(["a"])]
  for topic in topics {
    declarations = accepted + @truths(topic)
    _ = Model(declarations) catch problem {
      // A truth is refused only if it would have to be solved for other, unknown moments.
      expect problem is :conflict(conflict) and conflict.implied.contains("E[")
      continue
    }

    accepted = declarations
  }

  accepted
}

pub fn World.model(self, topics: [Topic]) -> Model { Model(@declarations(topics)) }

// Gives a formula just the moments that it says it needs, and expects the answer top / bottom.
pub fn World.expect_value(self, model: Model, formula: Formula, top: Int, bottom: Int) {
  var values = formula.needs().map(moment => ("{moment}", @moment(moment.powers(), false)))
  values.push(("a", "{@a}"))
  answer = model.evaluate(formula, values)
  expect answer.numerator.mul_int(bottom) == answer.denominator.mul_int(top)
}
