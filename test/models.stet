// Builds the large formulas and groups that the scripts and the tests share.

import moments { Declaration, Model }

pub fn numbered(count: Size) -> List<Text> { List.filled_by(count, index => "X{index}") }

// (1 + X0)*(1 + X1)*…
pub fn growth(names: [Text]) -> Text { names.map(name => "(1 + {name})").join("*") }

// The symbols X0, X1 and so on are jointly normal, with means of 0. A symbol's variance is 0 if its
// place is in `fixed`, and otherwise 1. `correlation` is given two places, the lower one first.
pub fn normal_group(
  count: Size,
  fixed: [Int],
  correlation: fn(Int, Int) -> Text,
) -> List<Declaration> {
  names = numbered(count)
  var declarations: List<Declaration> = [:random(names), :jointly_normal(names)]
  for j, name in names {
    declarations.push(:normal(name, "0", if fixed.has(j) { "0" } else { "1" }))
    for i in 0..j {
      declarations.push(:correlation(names[i], name, correlation(i, j)))
    }
  }

  declarations
}

// Returns the variance of the sum of a `normal_group` in which every symbol varies.
pub fn group_variance(count: Size, correlation: fn(Int, Int) -> Text) -> Text {
  model = Model(normal_group(count, [], (i, j) => correlation(i, j)))
  "{model.variance(numbered(count).join(" + "))}"
}
