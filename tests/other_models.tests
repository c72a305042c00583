// A model takes a formula from another only if it agrees on which symbols are constants.

import moments { Declaration, Formula, Model }

fn spread() -> Formula { Model([:constants(["T"]), :random(["X"])]).variance("T*X") }

const with_x: List<Declaration> = [:random(["X"]), :normal("X", "1", "1")]
const ten: List<(Text, Text)> = [("T", "10")]

fn expect_refused(model: Model, formula: Formula, values: [(Text, Text)], sentence: Str) {
  expect model.substitute(formula, values) fails problem and "{problem}" == sentence
  expect model.evaluate(formula, values) fails problem and "{problem}" == sentence
}

test "a formula is refused if its constant is random in this model" {
  model = Model(with_x + [:random(["T"]), :normal("T", "10", "4"), :independent([["T"], ["X"]])])
  values = each([], ten)
  expect_refused(model, spread(), values, "T is random, where a constant is needed")
}

test "a formula is refused if this model doesn't declare its constant" {
  model = Model(each(with_x, []))
  values = each([], ten)
  expect_refused(model, spread(), values, "T isn't declared as random or as a constant")
}

test "a formula is finished by a model that has its constant" {
  expect "{Model(with_x + [:constants(["T"])]).evaluate(spread(), ten)}" == "100"
}
