import moments { Declaration, Formula, Model, Problem }

// A model with the constants a, b and c and the random symbols X, Y and Z.
pub fn model_with(declarations: [Declaration]) -> Model {
  symbols: List<Declaration> = [:constants(["a", "b", "c"]), :random(["X", "Y", "Z"])]
  Model(symbols + declarations)
}

// X, Y and Z are each normal (0, 1).
pub fn standard(more: [Declaration]) -> List<Declaration> {
  normals: List<Declaration> = ["X", "Y", "Z"].map(name => Declaration.normal(name, "0", "1"))
  normals + more
}

pub const x_from_y: Declaration = :independent([["X"], ["Y"]])
pub const trio: Declaration = :jointly_normal(["X", "Y", "Z"])

pub fn correlations(xy: Str, xz: Str, yz: Str) -> List<Declaration> {
  [:correlation("X", "Y", xy), :correlation("X", "Z", xz), :correlation("Y", "Z", yz)]
}

pub fn mean(text: Str, declarations: [Declaration] = []) -> Text {
  "{model_with(declarations).mean(text)}"
}

pub fn variance(text: Str, declarations: [Declaration] = []) -> Text {
  "{model_with(declarations).variance(text)}"
}

pub fn covariance(left: Str, right: Str, declarations: [Declaration] = []) -> Text {
  "{model_with(declarations).covariance(left, right)}"
}

// Returns the message with which some declarations are refused.
pub fn refusal(declarations: [Declaration]) -> Text {
  _ = model_with(declarations) catch problem { return "{problem}" }
  "accepted"
}

// Expects `substitute` and `evaluate` both to refuse some values.
pub fn expect_refused(model: Model, formula: Formula, values: [(Text, Text)], expected: Problem) {
  expect model.substitute(formula, values) fails problem and problem == expected
  expect model.evaluate(formula, values) fails problem and problem == expected
}

pub fn needs(formula: Formula) -> Text { formula.needs().map(moment => "{moment}").join(", ") }
