type Letter = x | y | z

fn product_of(letters: [Letter]) -> Product<Text> {
  var product = Product<Text>.one()
  for letter in letters { product = product.mul(Product<Text>.of(letter.name)) }
  product
}

expect "{product_of([:y, :x, :z, :x])}" == "x^2*y*z"
expect "{product_of([])}" == "1"

test "the order and grouping of factors don't matter" (left: List<Letter>, right: List<Letter>) {
  expect product_of(left).mul(product_of(right)) == product_of((left + right).reversed())
}

test "an exponent that outgrows an Int is refused" {
  large = Product<Text>.of("x", Int.max_value())
  expect large.mul(product_of([:x])) fails :exponent_too_large
}
