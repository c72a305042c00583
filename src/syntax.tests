fn tree(formula: Str) -> Text { "{parse(formula)}" }

fn complaint(formula: Str) -> Text {
  _ = parse(formula) catch problem { return "{problem}" }
  "accepted"
}

expect tree("a + b*X - 2")
  == `sum([symbol("a"), product([symbol("b"), symbol("X")]), negation(number(2))])`

expect tree("1/2*σ_1") == `product([number(1), reciprocal(number(2)), symbol("σ_1")])`
expect tree("-X ^ 2") == `negation(power(symbol("X"), 2))`
expect tree("(-X)^2") == `power(negation(symbol("X")), 2)`
expect tree("- + -X") == `symbol("X")`
expect tree("E*E[X]^2") == `product([symbol("E"), power(mean(symbol("X")), 2)])`
expect tree("Cov[X, Var[Y]]") == `covariance(symbol("X"), variance(symbol("Y")))`

test "decimals are read exactly" {
  expect tree("0.1") == "number(1/10)" and tree(".50") == "number(1/2)"
  expect tree("7".repeat(6000)) == "number({"7".repeat(6000)})"
}

test "a huge power of ten is read without working it out" {
  expect tree("5162e0477592003") == "product([number(5162), power(number(10), 477592003)])"
}

test "a mistake is reported with its place" {
  expect complaint("2X") == `expected an operator at 1:2 of "2X"`
  expect complaint("X^2^3") == `expected an operator at 1:4 of "X^2^3"`
  expect complaint("X^-1") == `expected a whole exponent of 0 or more at 1:3 of "X^-1"`
  expect complaint("X^0.5") == `expected a whole exponent of 0 or more at 1:3 of "X^0.5"`
  expect complaint("X +") == `expected a number, a name or a bracket at 1:4 of "X +"`
  expect complaint(".") == `expected a number at 1:1 of "."`
  expect complaint("1 + Sd[X]") == `expected E, Var or Cov before [ at 1:5 of "1 + Sd[X]"`
  expect parse(each("", "(X", "X)", "1e", "1.2.3", "E[X", "E[X, Y]", "Cov[X]")) fails :syntax(_)
  expect parse("X^99999999999999999999") fails :exponent_too_large
}

test "brackets can be nested up to the limit" {
  expect tree("(".repeat(200) + "X" + ")".repeat(200)) == `symbol("X")`
  expect parse("(".repeat(201) + "X" + ")".repeat(201)) fails :too_deep
}

test "a name is just what the parser reads as one" (text: Text) {
  is_read_back = (parse(text) == :symbol(text)) catch _ { false }
  expect is_name(text) == is_read_back
}

// This tries both ends of each of Unicode's ranges.
test "a letter or a mark can continue a name, but a mark can't begin one" {
  category = each("L", "M")
  ranges = unicode.category_ranges(category) else panic("Unicode has this category")
  for range in ranges.chunks(2) {
    for code in [range[0], range[1]] {
      char = Char.of(u32(code)) else panic("a letter or a mark is a character")
      expect is_name("x{char}") and parse("x{char}") == :symbol("x{char}")
      expect is_name("{char}x") == (category == "L")
      if category == "M" { expect parse("{char}x") fails :syntax(_) }
    }
  }
}
