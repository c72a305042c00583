import moments { Declaration, Formula, Model }

// A model with the constants a, b and c and the random symbols X, Y and Z.
pub fn model_with(declarations: [Declaration]) -> Model {
  symbols: List<Declaration> = [:constants(["a", "b", "c"]), :random(["X", "Y", "Z"])]
  Model(symbols + declarations)
}

// X, Y and Z are each normal (0, 1).
pub fn standard(more: [Declaration]) -> List<Declaration> {
  normals: List<Declaration> = ["X", "Y", "Z"].map(name => Declaration.normal(name, "0", "1"))
  normals + more
}

pub fn mean(text: Str, declarations: [Declaration] = []) -> Text {
  "{model_with(declarations).mean(text)}"
}

pub fn variance(text: Str, declarations: [Declaration] = []) -> Text {
  "{model_with(declarations).variance(text)}"
}

pub fn covariance(left: Str, right: Str, declarations: [Declaration] = []) -> Text {
  "{model_with(declarations).covariance(left, right)}"
}

// Returns the message with which some declarations are refused.
pub fn refusal(declarations: [Declaration]) -> Text {
  _ = model_with(declarations) catch problem { return "{problem}" }
  "accepted"
}

pub fn needs(formula: Formula) -> Text { formula.needs().map(moment => "{moment}").join(", ") }
