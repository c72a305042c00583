import moments { Declaration, Model }
import ./helpers { model_with }

fn substituted(text: Str, values: [(Text, Text)], declarations: [Declaration] = []) -> Text {
  model = model_with(declarations)
  "{model.substitute(model.mean(text), values)}"
}

test "one formula can be evaluated with different values" {
  model = model_with([:variance("X", "b^2")])
  spread = model.variance("a*X")
  expect spread.constants() == ["a", "b"]
  expect "{model.evaluate(spread, [("a", "3"), ("b", "0.1")])}" == "9/100"
  expect model.evaluate(spread, [("a", "-1/2"), ("b", "1"), ("c", "7")]).to_float() == 0.25
}

test "constants are listed in order, each of them once" {
  expect model_with([]).mean("c*X + b*c + a^2*Y").constants() == ["a", "b", "c"]
}

test "a fraction has a float even if its parts are too long for one" {
  model = model_with([])
  expect model.evaluate(model.mean("(1e400 + 1) / 4e400"), []).to_float() == 0.25
  expect model.evaluate(model.mean("1e400"), []).to_float() is none
}

test "what isn't given a value stays in the formula" {
  expect substituted("a*X^2*Y + b*Z", [("E[Y*X^2]", "2*c")]) == "2*a*c + b*E[Z]"
}

test "values are all put in at once" {
  expect substituted("a - 2*b", [("a", "b"), ("b", "a")]) == "-2*a + b"
}

test "evaluating never takes a missing value as zero" {
  model = model_with([])
  expect model.evaluate(model.variance("a*X"), [("E[X]", "1")]) fails :missing_values([
    "a", "E[X^2]",
  ])
}

test "only a constant or an unknown moment takes a value, and only one" {
  expect substituted("X", [
    (each("X", "2*a", "a*b", "a^2", "Var[X]", "1", "a*X", "a*E[X]", "E[X]^2", "E[X]*E[Y]"), "1"),
  ]) fails :not_replaceable(_)
  expect substituted("X", [("E[X]", "1")], [:mean("X", "2")]) fails :not_replaceable("E[X]")
  expect substituted("X", [("E[X]", "1"), ("a", "2")], [:mean("X", "a")]) fails :repeated("a")
  expect substituted("X", [("d", "1")]) fails :undeclared("d")
  expect substituted("a", [("a", "X")]) fails :not_constant("X")
}

test "an unknown moment is refused a second value, however it's written" {
  (first, second) =
    each(("E[X]", "E[X]"), ("E[X^2*Y*Z]", "E[Z*X*Y*X]"), ("E[X^2]", "Var[X] + E[X]^2"), ("a", " a"))

  // It doesn't matter whether the formula uses the moment, or what comes between the two.
  model = model_with([])
  formula = model.mean(each("a + X + X^2 + X^2*Y*Z", "1"))
  values: List<(Text, Text)> = [(first, "1"), ("b", "3"), (second, "2")]
  expect model.substitute(formula, values) fails :repeated(second)
  expect model.evaluate(formula, values) fails :repeated(second)
}

test "a moment that the model settles is refused another value" {
  settled: List<Declaration> = [:mean("X*Y*Z", "2"), :variance("Z", "1"), :uncorrelated(["X", "Z"])]
  name = each("E[X*Y*Z]", "E[Z^2]", "E[X*Z]", "E[X*Y^2]")
  declarations = settled + [Declaration.independent([["X"], ["Y"]])]
  expect substituted("X", [(name, "3")], declarations) fails :not_replaceable(name)
}

test "a moment that's known to be another one passes its value on" {
  known: List<Declaration> = [:independent([["X"], ["Y"]]), :mean("Y", "1")]
  expect substituted("X", [("E[X*Y]", "3")], known) == "3"
  expect substituted("X", [("E[X*Y]", "3"), ("E[X]", "4")], known) fails :repeated("E[X]")
}

test "a value can use a constant that's given beside it" {
  model = model_with([])
  expect "{model.evaluate(model.mean("Y^2"), [("E[Y^2]", "b + 4"), ("b", "0.1")])}" == "41/10"
}

const letters: List<Text> = ["p", "q", "r", "s", "t"]

// A letter is worth a number plus some of the letters before it, and may be left without a value.
data Definition { number: i8, uses: [Bool; 5], is_left_out: Bool, place: u8 }

test "values that use each other finish a formula in any order, or say just what's missing" (
  definitions: [Definition; 5],
) {
  var worths = List<Int>(), lacks = List<Set<Text>>(), given = List<(u8, (Text, Text))>()
  for at, definition in definitions {
    var text = "{definition.number}", worth = Int(definition.number), lacking = Set<Text>()
    for earlier in 0..at {
      if not definition.uses[earlier] { continue }
      text.add(" + {letters[earlier]}")
      worth += worths[earlier]
      lacking.add_all(lacks[earlier])
    }

    worths.push(worth)
    lacks.push(if definition.is_left_out { Set.of([letters[at]]) } else { lacking })
    if not definition.is_left_out { given.push((definition.place, (letters[at], text))) }
  }

  model = Model([:constants(letters), :random(["X"])])
  for at, letter in letters {
    values = [("E[X]", "{letter}^2")] + given.sorted_by(each => each.0).map(each => each.1)
    if lacks[at].is_empty() {
      expect "{model.evaluate(model.mean("X"), values)}" == "{worths[at] * worths[at]}"
    } else {
      expect model.evaluate(model.mean("X"), values) fails :missing_values(names)
        and names == lacks[at].keys().sorted()
    }
  }
}

test "values that go round in a circle aren't a number" {
  model = model_with([])
  formula = model.mean("a")
  expect model.evaluate(formula, [("a", "a^2 + 1"), ("b", "2")]) fails :circular(["a"])
  expect model.evaluate(formula, [("E[X]", "b"), ("a", "b"), ("b", "a")]) fails problem
    and "{problem}"
      == "the values of E[X], a, b can't be worked out, since one of them depends on itself"
}

test "a circle that the formula doesn't use is a swap, but still isn't a number" {
  model = model_with([])
  formula = model.mean("2*c")
  values: List<(Text, Text)> = [("c", "3"), ("a", "b"), ("b", "a")]
  expect "{model.substitute(formula, values)}" == "6"
  expect model.evaluate(formula, values) fails :circular(["a", "b"])
}

type Power = Int where 0 <= it <= 5
type Value = itself | number(i8) | long_decimal(u32) | multiple(i8) | shifted(i8)

fn Value.text(self, name: Str) -> Text {
  match self {
    :itself => name
    :number(number) => "{number}"
    :long_decimal(digits) => "0.00{digits}33333333333"
    :multiple(number) => "{number}*a/7"
    :shifted(number) => "b + {number}"
  }
}

test "substituting gives the formula that writing the values in does" (
  terms: [(i8, [Power; 3]); 12],
  values: [Value; 3],
) {
  names: List<Text> = ["a", "b", "E[X]"]
  written = List.filled_by(3, at => values[at].text(names[at]))
  given = [0, 1, 2].filter(at => values[at] is not :itself).map(at => (names[at], written[at]))
  texts = [names, written].map(x => {
    terms.map(((scale, p)) => "{scale}*({x[0]})^{p[0]}*({x[1]})^{p[1]}*({x[2]})^{p[2]}").join(" + ")
  })

  model = model_with([])
  expect model.substitute(model.mean(texts[0]), given) == model.mean(texts[1])
}
