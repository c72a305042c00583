// A jointly normal group's moments follow from its means, variances and covariances.

import moments { Declaration, Model }
import ./helpers { mean, model_with, needs, refusal, standard, trio }
import ./world { Small, names, product_text }

const pair: Declaration = :jointly_normal(["X", "Y"])

test "an unknown covariance stays visible, and is all that's needed" {
  model = model_with(standard([pair]))
  formula = model.mean("X^2*Y^2")
  expect "{formula}" == "1 + 2*E[X*Y]^2"
  expect needs(formula) == "E[X*Y]"
  expect "{model.evaluate(formula, [("E[X*Y]", "0.5")])}" == "3/2"
  expect model.evaluate(formula, [("E[X*Y]", "1.1")]) fails :covariance_too_large("X", "Y")
}

test "a covariance of 0 is as good as independence only within a group" {
  uncorrelated: Declaration = :uncorrelated(["X", "Y"])
  expect mean("X^2*Y^2", standard([uncorrelated])) == "E[X^2*Y^2]"
  expect mean("X^2*Y^2", standard([uncorrelated, pair])) == "1"
  expect mean("X^2*Z^2", standard([:uncorrelated(["X", "Z"]), pair])) == "E[X^2*Z^2]"
}

test "a variance or a covariance needs only the unknown covariances" {
  model = model_with(standard([pair]))
  expect model.variance("X^3*Y") == model.mean("15 + 81*E[X*Y]^2")
  expect model.covariance("X^3*Y", "X^4") == model.mean("96*E[X*Y]")
  expect needs(model.variance("X^3*Y + X^4")) == "E[X*Y]"
}

test "groups may overlap, but are never merged" {
  pairs = standard([pair, :jointly_normal(["Y", "Z"]), :jointly_normal(["Z", "X"])])
  expect mean("X*Y*Z", pairs) == "E[X*Y*Z]"
  expect mean("X^3*Y + Y^3*Z + Z^3*X", pairs) == "3*E[X*Y] + 3*E[X*Z] + 3*E[Y*Z]"
  expect mean("X*Y*Z", standard([trio])) == "0"
  expect mean("X*Y*Z", pairs + [trio, trio]) == "0"
}

test "independence gives a group a covariance, even where it can't split the product" {
  expect mean("X*Y*Z^2", standard([trio, :independent([["X"], ["Y"]])])) == "2*E[X*Z]*E[Y*Z]"
}

test "each symbol of a group needs its own normal declaration, and is listed once" {
  expect refusal([pair, :normal("X", "0", "1"), :mean("Y", "0"), :variance("Y", "1")])
    == "Y is in a jointly normal group, but isn't declared as normal"
  expect model_with(standard([:jointly_normal(["X", "a"])])) fails :not_random("a")
  expect model_with(standard([:jointly_normal(["X", "Y", "X"])])) fails :repeated("X")
  expect refusal(standard([:jointly_normal([]), :jointly_normal(["X"])])) == "accepted"
}

test "a group's moment counts as known, and isn't solved for a covariance" {
  known = standard([:mean("X^2*Y^2", "1 + 2*c^2"), pair, :covariance("X", "Y", "c")])
  expect refusal(known) == "accepted" and refusal(known.reversed()) == "accepted"
  expect model_with(known + [Declaration.central_moment("X^3*Y", "c")]) fails :conflict(_)
  expect model_with(standard([:mean("X^2*Y^2", "3"), pair])) fails :conflict(_)

  model = model_with(standard([pair]))
  formula = model_with([]).mean("X^3*Y")
  expect "{model.substitute(formula, [])}" == "3*E[X*Y]"
  expect model.substitute(formula, [("E[X^3*Y]", "1")]) fails :not_replaceable("E[X^3*Y]")
}

fn job(covariance: Str, group: [Text]) -> Model {
  Model([
    :random(["Hours", "Rate", "Materials"]),
    :normal("Hours", "10", "2.25"),
    :normal("Rate", "50", "25"),
    :jointly_normal(group),
    :covariance("Hours", "Rate", covariance),
    :uniform("Materials", "170", "230"),
    :independent([["Hours", "Rate"], ["Materials"]]),
  ])
}

test "long jobs have lower rates" {
  model = job("-3", ["Hours", "Rate"])
  expect "{model.mean("Hours*Rate + Materials")}" == "697"
  expect "{model.variance("Hours*Rate + Materials")}" == "21961/4"
  expect model.mean("Hours^2*Rate*Materials") == model.mean("200*Hours^2*Rate")
  expect job("-8", ["Hours", "Rate"]) fails :covariance_too_large("Hours", "Rate")
  expect job("-3", ["Hours", "Rate", "Materials"]) fails :not_normal("Materials")
}

// A mean, plus multiples of three independent standard normals. Any such mixtures are jointly
// normal.
data Mixture { mean: Small, weights: [Small; 3] }

fn Mixture.covariance(self, other: Mixture) -> Int {
  [0, 1, 2].sum(i => Int(@weights[i]) * other.weights[i])
}

fn Mixture.text(self) -> Text {
  "({@mean} + {@weights[0]}*X + {@weights[1]}*Y + {@weights[2]}*Z)"
}

type Telling = left_out | covariance | raw | independence
type Power = Int where 0 <= it <= 3

test "a group's moments are those of mixtures of independent normals" (
  mixtures: [Mixture; 4],
  tellings: [Telling; 16],
  products: [[Power; 4]; 2],
) {
  var declarations: List<Declaration> = [:random(names), :jointly_normal(names)]
  var values = List<(Text, Text)>()
  for j, y in mixtures {
    declarations.push(:normal(names[j], "{y.mean}", "{y.covariance(y)}"))
    for i, x in mixtures[..j] {
      (product, raw) = ("{names[i]}*{names[j]}", "{x.covariance(y) + x.mean * y.mean}")
      match tellings[4 * i + j] {
        :left_out => values.push(("E[{product}]", raw))
        :raw => declarations.push(:mean(product, raw))
        :independence if x.covariance(y) == 0 =>
          declarations.push(:independent([[names[i]], [names[j]]]))
        else => declarations.push(:covariance(names[i], names[j], "{x.covariance(y)}"))
      }
    }
  }

  sources = model_with(standard([:independent([["X"], ["Y"], ["Z"]])]))
  expected = sources.mean(sum_text(products, mixtures.map(mixture => mixture.text())))
  model = Model(declarations)
  formula = model.mean(sum_text(products, names))
  expect formula.needs().all(moment => values.any(value => value.0 == "{moment}"))
  expect model.substitute(formula, values) == expected
  expect Model(declarations.reversed()).mean(sum_text(products, names)) == formula
}

fn sum_text(products: [[Power; 4]], bases: [Text]) -> Text {
  products
    .map(powers => product_text(List.filled_by(4, i => (bases[i], Int(powers[i])))))
    .join(" + ")
}

test "a group has no highest power" {
  same: List<Declaration> = [:normal("X", "1", "0"), :normal("Y", "-1", "0"), pair]
  expect mean("X^30000*Y^30001", same + [Declaration.uncorrelated(["X", "Y"])]) == "-1"

  twins = standard([pair, :covariance("X", "Y", "1")])
  expect mean("X^100*Y^100 + X^3*Y^97", twins) == mean("X^200 + X^100", twins)
}

test "thirty uncorrelated symbols of a group are as quick to square as independent ones" {
  symbols = List.filled_by(30, index => "X{index}")
  together: List<Declaration> = [:random(symbols), :jointly_normal(symbols), :uncorrelated(symbols)]
  model = Model(together + symbols.map(name => Declaration.normal(name, "1", "1")))
  expect model.variance(symbols.join("*")) == model.mean("2^30 - 1")
}
