// Greatest common divisors, and what it means for a fraction to be in lowest terms.

// Euclid's algorithm.
pub spec fn gcd(a: Int, b: Int) -> Int {
  require a >= 0, b >= 0
  decreases b
  claim result >= 0, (result == 0) == (a == 0 and b == 0)

  if b == 0 { a } else { gcd(b, a % b) }
}

pub spec fn size_of(number: Int) -> Int {
  if number < 0 { -number } else { number }
}

pub spec fn is_lowest(top: Int, bottom: Int) -> Bool {
  bottom > 0 and gcd(size_of(top), bottom) == 1
}

spec data Pair { first: Int, second: Int }

// Bézout's identity.
spec fn multipliers(a: Int, b: Int) -> Pair {
  opaque

  require a >= 0, b >= 0
  decreases b
  claim result.first * a + result.second * b == gcd(a, b)

  if b == 0 { return Pair { first: 1, second: 0 } }
  inner = multipliers(b, a % b)
  Pair { first: inner.second, second: inner.first - a / b * inner.second }
}

// What's left of each number once their greatest common divisor is taken out.
spec fn cofactors(a: Int, b: Int) -> Pair {
  opaque

  require a >= 0, b >= 0
  decreases b
  claim result.first * gcd(a, b) == a and result.second * gcd(a, b) == b

  if b == 0 { return Pair { first: 1, second: 0 } }
  inner = cofactors(b, a % b)
  Pair { first: a / b * inner.first + inner.second, second: inner.first }
}

proof fn divisor_of_one(a: Int, b: Int) {
  require a >= 0, a * b == 1
  claim a == 1
}

proof fn lowest_by_multipliers(top: Int, bottom: Int, x: Int, y: Int) {
  require bottom > 0, x * size_of(top) + y * bottom == 1
  claim is_lowest(top, bottom)

  common = gcd(size_of(top), bottom)
  rest = cofactors(size_of(top), bottom)
  divisor_of_one(common, x * rest.first + y * rest.second)
}

pub proof fn gcd_divides(top: Int, bottom: Int) {
  require bottom > 0

  spec common = gcd(size_of(top), bottom)
  claim top / common * common == top and bottom / common * common == bottom

  rest = cofactors(size_of(top), bottom)
  division_is_unique(size_of(top), common, rest.first, 0)
  division_is_unique(bottom, common, rest.second, 0)
}

// Dividing by the greatest common divisor leaves a fraction in lowest terms.
pub proof fn quotients_are_lowest(top: Int, bottom: Int, new_top: Int, new_bottom: Int) {
  require bottom > 0
  require new_top * gcd(size_of(top), bottom) == top
  require new_bottom * gcd(size_of(top), bottom) == bottom
  claim is_lowest(new_top, new_bottom)

  found = multipliers(size_of(top), bottom)
  lowest_by_multipliers(new_top, new_bottom, found.first, found.second)
}

// A number has only one way to be written in lowest terms.
pub proof fn lowest_is_unique(a: Int, b: Int, c: Int, d: Int) {
  require is_lowest(a, b), is_lowest(c, d), a * d == c * b
  claim a == c and b == d

  lowest_has_least_bottom(a, b, c, d)
  lowest_has_least_bottom(c, d, a, b)
}

proof fn lowest_has_least_bottom(a: Int, b: Int, c: Int, d: Int) {
  require is_lowest(a, b), d > 0, a * d == c * b
  claim b <= d

  found = multipliers(size_of(a), b)
  x = if a < 0 { -found.first } else { found.first }
  multiply_both_sides(x * a + found.second * b, 1, d)
}

spec fn signed_multipliers(top: Int, bottom: Int) -> Pair {
  opaque

  require is_lowest(top, bottom)
  claim result.first * top + result.second * bottom == 1

  found = multipliers(size_of(top), bottom)
  Pair { first: if top < 0 { -found.first } else { found.first }, second: found.second }
}

proof fn lowest_by_signed_multipliers(top: Int, bottom: Int, x: Int, y: Int) {
  require bottom > 0, x * top + y * bottom == 1
  claim is_lowest(top, bottom)

  lowest_by_multipliers(top, bottom, if top < 0 { -x } else { x }, y)
}

// A fraction stays in lowest terms when a factor is dropped from each part.
pub proof fn divisors_are_lowest(top: Int, k: Int, bottom: Int, l: Int) {
  require bottom > 0, is_lowest(top * k, bottom * l)
  claim is_lowest(top, bottom)

  found = signed_multipliers(top * k, bottom * l)
  lowest_by_signed_multipliers(top, bottom, found.first * k, found.second * l)
}

pub proof fn bottoms_multiply(top: Int, b: Int, d: Int) {
  require is_lowest(top, b), is_lowest(top, d)
  claim is_lowest(top, b * d)

  (m, n) = (signed_multipliers(top, b), signed_multipliers(top, d))
  lowest_by_signed_multipliers(top, b * d, m.first + m.second * b * n.first, m.second * n.second)
}

pub proof fn product_is_lowest(a: Int, b: Int, c: Int, d: Int) {
  require is_lowest(a, b), is_lowest(a, d), is_lowest(c, b), is_lowest(c, d)
  claim is_lowest(a * c, b * d)

  bottoms_multiply(a, b, d)

  // Nor does c share anything with the whole denominator.
  bottoms_multiply(c, b, d)
  (m, n) = (signed_multipliers(a, b * d), signed_multipliers(c, b * d))
  lowest_by_signed_multipliers(a * c, b * d, m.first * n.first, m.second + m.first * a * n.second)
}

// If two denominators share just `shared`, nothing else in them cancels from the fractions' sum.
pub proof fn sum_is_lowest(a: Int, p: Int, c: Int, q: Int, shared: Int) {
  require p > 0, is_lowest(a, p * shared), is_lowest(c, q * shared), is_lowest(p, q)
  claim is_lowest(a * q + c * p, p * q)

  divisors_are_lowest(a, 1, p, shared)
  divisors_are_lowest(c, 1, q, shared)
  multiple_adds(a, q, c, p)
  multiple_adds(c, p, a, q)
  bottoms_multiply(a * q + c * p, p, q)
}

proof fn multiple_adds(a: Int, q: Int, c: Int, p: Int) {
  require is_lowest(a, p), is_lowest(q, p)
  claim is_lowest(a * q + c * p, p)

  (m, n) = (signed_multipliers(a, p), signed_multipliers(q, p))
  x = m.first * n.first
  lowest_by_signed_multipliers(a * q + c * p, p, x, m.second + m.first * a * n.second - x * c)
}
