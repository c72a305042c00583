// Every way in which a call of this package can fail.

pub type Problem = | exponent_too_large

Problem is Shown {
  fn text(self) -> Text {
    match self {
      :exponent_too_large => "an exponent is larger than {Int.max_value()}"
    }
  }
}
