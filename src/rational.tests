fn fraction(top: Int, bottom: Int) -> Rational {
  inverse = Rational.from_int(bottom).reciprocal() else panic("the test divides by zero")
  Rational.from_int(top).mul(inverse)
}

expect "{fraction(6, -4)}" == "-3/2"
expect "{fraction(0, 7)}" == "0"
expect "{fraction(1, 6).add(fraction(5, 6))}" == "1"
expect fraction(1, 10).add(fraction(2, 10)) == fraction(3, 10)
expect fraction(-1, 8).to_float() == -0.125
expect Rational.from_int(0).reciprocal() is none

test "numbers outgrow an Int" {
  large = Rational.from_int(Int.max_value())
  expect "{large.mul(large).neg()}" == "-85070591730234615847396907784232501249"
}

test "a fraction is kept in lowest terms" (top: i16, bottom: u8, scale: u8) {
  divisor = Int(bottom) + 1
  factor = Int(scale) + 1
  number = fraction(Int(top) * factor, divisor * factor)
  common = Int(top).gcd(divisor)
  expect number.numerator.to_int() == Int(top) / common
  expect number.denominator.to_int() == divisor / common
}

fn euclid(a: Nat, b: Nat) -> Nat {
  if a.div_rem(b) is some(division) { euclid(b, division.remainder) } else { a }
}

// The proof of lowest terms supposes this.
test "the library's gcd agrees with Euclid's" (a: [u64; 5], b: [u64; 3], shared: [u64; 2]) {
  for size in 0..=a.size {
    factor = Nat.from_limbs(shared[..size % 3])
    for scale in [Nat.from_u64(1), factor] {
      (x, y) =
        (Nat.from_limbs(a[..size]).mul(scale), Nat.from_limbs(b.first_items(size)).mul(scale))
      expect x.gcd(y) == euclid(x, y) and y.gcd(x) == euclid(x, y)
    }
  }
}

test "long fractions of one value are equal, however they're reached" (a: Int, b: u64, c: u64) {
  x = fraction(a, Int(b / 4) + 1)
  y = fraction(Int(c / 4) + 1, Int(b / 4) + 2)
  inverse = y.mul(y).reciprocal() else panic("y isn't zero")
  expect x.add(y).mul(y).mul(y).mul(inverse).add(y.neg()) == x
}

// Its parts are products of a few primes, so two of these have much to cancel.
data Smooth { exponents: [i8; 4], sign: i8 }

fn Smooth.value(self) -> Rational {
  var top = Integer.from_int(Int(@sign).sign()), bottom = Integer.from_int(1)
  for at, prime in [2, 3, 5, 7] {
    power = Integer.from_int(prime).pow(Int(@exponents[at]).abs())
    if @exponents[at] < 0 { bottom = bottom.mul(power) } else { top = top.mul(power) }
  }

  reduced(top, bottom)
}

test "cancelling first gives what reducing afterward does" (first: Smooth, second: Smooth) {
  (x, y) = (first.value(), second.value())
  bottom = x.denominator.mul(y.denominator)
  sum = reduced(x.numerator.mul(y.denominator).add(y.numerator.mul(x.denominator)), bottom)
  expect long_product(x, y) == reduced(x.numerator.mul(y.numerator), bottom)
  expect long_sum(x, y) == sum and long_sum(sum, y.neg()) == x
  expect long_sum(x, x.neg()) == Rational.from_int(0)
}
