// Draws products of independent factors, with numbers and constants around and among them.

import moments { Declaration, Model }
import ./world { Small, Topic, World, names }

// What's done to the formula so far, before it gets its next factor.
type Wrapping = nothing | brackets | scale(Small) | by_constant | divide | negate | shift(Small)

// A factor, in which R and S share a group, and T has one of its own.
type Shape = growth | loss | same_group | two_groups | two_factors

data Step { wrapping: Wrapping, shape: Shape, is_on_left: Bool }

// A formula, with the averages of it and of its square, as texts that have no random symbol.
data Quantity { text: Text, mean: Text, mean_square: Text }

// Each symbol has a mean of 1 and a variance of 2, and Cov[R, S] is 1.
fn Shape.quantity(self, n: Int) -> Quantity {
  match self {
    :growth => Quantity { text: "(1 + R{n})", mean: "2", mean_square: "6" }
    :loss => Quantity { text: "(1 - a*R{n})", mean: "1 - a", mean_square: "1 - 2*a + 3*a^2" }
    :same_group => Quantity { text: "(R{n} + S{n})", mean: "2", mean_square: "10" }
    :two_groups => Quantity { text: "(1 + R{n}*T{n})", mean: "2", mean_square: "12" }
    :two_factors => Quantity { text: "((2 - S{n})*(2 + T{n}))", mean: "3", mean_square: "33" }
  }
}

fn Quantity.scaled(self, text: Str, scale: Str) -> Quantity {
  Quantity { text, mean: "({scale})*({@mean})", mean_square: "({scale})^2*({@mean_square})" }
}

fn Quantity.wrapped(self, wrapping: Wrapping) -> Quantity {
  match wrapping {
    :nothing => self
    :brackets => Quantity { ..self, text: "({@text})" }
    :scale(number) => @scaled("{number}*({@text})", "{number}")
    :by_constant => @scaled("{@text}*(a + 1)", "a + 1")
    :divide => @scaled("{@text}/1e2", "0.01")
    :negate => @scaled("-({@text})", "-1")
    :shift(number) => Quantity {
      text: "(a + {@text} - {number})",
      mean: "{@mean} + a - {number}",
      mean_square: "{@mean_square} + 2*({@mean})*(a - {number}) + (a - {number})^2",
    }
  }
}

fn model_of(count: Size) -> Model {
  var declarations: List<Declaration> = [:constants(["a"])], groups = List<List<Text>>()
  for n in 0..count {
    symbols: List<Text> = ["R{n}", "S{n}", "T{n}"]
    declarations.append([:random(symbols), :covariance("R{n}", "S{n}", "1")])
    for name in symbols {
      declarations.append([:mean(name, "1"), :variance(name, "2")])
    }

    groups.append([symbols[..2], symbols[2..]])
  }

  Model(declarations + [Declaration.independent(groups)])
}

// Multiplying these out would take 2^30 terms or more, so the test would run out of time.
test "thirty factors of any shape are quick, and right" (steps: [Step; 30]) {
  model = model_of(steps.size)
  var total = Quantity { text: "1", mean: "1", mean_square: "1" }
  for n, step in steps {
    (before, factor) = (total.wrapped(step.wrapping), step.shape.quantity(n))
    total = Quantity {
      text: if step.is_on_left {
        "{factor.text}*{before.text}"
      } else {
        "{before.text}*{factor.text}"
      },
      mean: "{model.mean("({before.mean})*({factor.mean})")}",
      mean_square: "{model.mean("({before.mean_square})*({factor.mean_square})")}",
    }
  }

  expect model.mean(total.text) == model.mean(total.mean)
  expect model.variance(total.text) == model.mean("{total.mean_square} - ({total.mean})^2")
}

type Pick = Int where 0 <= it < 6

// A model that knows no independence has to multiply everything out. What it returns is then given
// all that the other model knows, one moment at a time.
test "a product has the very formula that multiplying it out gives" (
  world: World,
  topics: [Topic; 8],
  picks: [Pick; 4],
  shift: Small,
) {
  model = world.model(topics)
  bare = Model([:random(names), :constants(["a"])])
  p = picks.map(pick => (names + ["a", "0"])[pick])
  for text in [
    "({shift} + {p[0]})*(1 - {p[1]})*({p[2]} + {p[3]})",
    "a*((1 + {p[0]})*(a + {p[1]}) + {shift})*({p[2]} - 1) - {p[3]}",
    "(1 + {p[0]}*{p[1]})*{p[2]}*({shift} + {p[3]})/3 + a",
  ] {
    expect model.mean(text) == model.substitute(bare.mean(text), [])
    expect model.variance(text) == model.substitute(bare.variance(text), [])
  }
}
