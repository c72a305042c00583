fn sum_of(parts: [Polynomial]) -> Polynomial {
  var sum = Polynomial.zero()
  for part in parts { sum.add(part) }
  sum
}

test "a power is expanded, and printed in the textbook order" {
  sum = sum_of([Polynomial.whole(1), Polynomial.constant("b").neg(), Polynomial.constant("a")])
  expect "{sum.pow(2)}" == "a^2 - 2*a*b + b^2 + 2*a - 2*b + 1"
  expect "{sum.neg()}" == "-a + b - 1"
  expect sum.pow(0) == Polynomial.whole(1)
}

test "a term shows its constants, then its moments, then its random symbols" {
  mean = Polynomial.unknown(RawMoment { product: Product<Text>.of("X") })
  term =
    Polynomial.random("X").mul(mean.pow(2)).mul(Polynomial.constant("a")).mul(Polynomial.whole(3))
  expect "{term}" == "3*a*E[X]^2*X"
}

test "terms that cancel are gone" {
  var sum = sum_of([Polynomial.random("X"), Polynomial.whole(2)])
  expect sum.to_number() is none
  sum.subtract(Polynomial.random("X"))
  expect sum.to_number() == Rational.from_int(2)
  sum.subtract(Polynomial.whole(2))
  expect "{sum}" == "0"
}

test "the largest exponent takes no time" {
  expect "{Polynomial.random("X").pow(Int.max_value())}" == "X^9223372036854775807"
}

data Line { x: i8, a: i8, one: i8 }

fn Line.polynomial(self) -> Polynomial {
  sum_of([
    Polynomial.whole(@x).mul(Polynomial.random("X")),
    Polynomial.whole(@a).mul(Polynomial.constant("a")),
    Polynomial.whole(@one),
  ])
}

test "multiplication distributes, and prints the same in any order" (p: Line, q: Line, r: Line) {
  factored = p.polynomial().mul(sum_of([q.polynomial(), r.polynomial()]))
  expanded = sum_of([r.polynomial().mul(p.polynomial()), q.polynomial().mul(p.polynomial())])
  expect factored == expanded and "{factored}" == "{expanded}"
}
