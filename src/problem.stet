// Every way in which a call of this package can fail.

// `column` counts the characters of `formula` from 1, within `line`.
pub data SyntaxError { formula: Text, line: Int, column: Int, message: Text }

pub type Problem = syntax(SyntaxError) | too_deep | exponent_too_large

// Each level of brackets takes stack space.
pub const max_nesting = 200

Problem is Shown {
  fn text(self) -> Text {
    match self {
      :syntax(error) => "{error.message} at {error.line}:{error.column} of \"{error.formula}\""
      :too_deep => "brackets are nested more than {max_nesting} deep"
      :exponent_too_large => "an exponent is too large"
    }
  }
}
