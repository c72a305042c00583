// The laws of arithmetic, for Numbers.

import ../spec/divisors { lowest_is_unique }
import ../spec/number { Number, one, zero }

pub proof fn same_ratio(x: Number, y: Number, top: Int, bottom: Int) {
  require x.is_ratio(top, bottom), y.is_ratio(top, bottom)
  claim x == y

  lowest_is_unique(x.top, x.bottom, y.top, y.bottom)
}

pub proof fn sum_of_ratios(x: Number, a: Int, b: Int, y: Number, c: Int, d: Int) {
  require x.is_ratio(a, b), y.is_ratio(c, d)
  claim x.plus(y).is_ratio(a * d + c * b, b * d)
}

pub proof fn product_of_ratios(x: Number, a: Int, b: Int, y: Number, c: Int, d: Int) {
  require x.is_ratio(a, b), y.is_ratio(c, d)
  claim x.times(y).is_ratio(a * c, b * d)
}

pub proof fn sign_of_ratio(x: Number, top: Int, bottom: Int) {
  require x.is_ratio(top, bottom)
  claim x.is_negative() == (top < 0)
}

pub proof fn signs(x: Number, y: Number) {
  claim not x.times(x).is_negative()
  claim x.is_negative()
    or y.is_negative()
    or not (x.plus(y).is_negative() or x.times(y).is_negative())
}

pub proof fn sign_of_product(x: Number, y: Number) {
  claim x.times(y).top.sign() == x.top.sign() * y.top.sign()
  claim (x.top == 0) == (x == zero())
}

pub proof fn sign_of_negation(x: Number) { claim x.negated().top.sign() == -x.top.sign() }

pub proof fn equal_squares(x: Number, y: Number) {
  claim x.times(x) != y.times(y) or x == y or x == y.negated()

  (a, b, c, d) = (x.top, x.bottom, y.top, y.bottom)
  product_of_ratios(x, a, b, x, a, b)
  product_of_ratios(y, c, d, y, c, d)
  if x.times(x) == y.times(y) {
    equal_whole_squares(a * d, c * b)
    if a * d == c * b { same_ratio(x, y, a, b) } else { same_ratio(x, y.negated(), a, b) }
  }
}

proof fn equal_whole_squares(m: Int, n: Int) {
  require m * m == n * n
  claim m == n or m == -n
}

pub proof fn plus_commutes(x: Number, y: Number) { claim x.plus(y) == y.plus(x) }

pub proof fn times_commutes(x: Number, y: Number) { claim x.times(y) == y.times(x) }

pub proof fn plus_regroups(x: Number, y: Number, z: Number) {
  claim x.plus(y).plus(z) == x.plus(y.plus(z))

  (a, b, c, d, e, f) = (x.top, x.bottom, y.top, y.bottom, z.top, z.bottom)
  sum_of_ratios(x.plus(y), a * d + c * b, b * d, z, e, f)
  sum_of_ratios(x, a, b, y.plus(z), c * f + e * d, d * f)
  same_ratio(x.plus(y).plus(z), x.plus(y.plus(z)), a * d * f + c * b * f + e * b * d, b * d * f)
}

pub proof fn times_regroups(x: Number, y: Number, z: Number) {
  claim x.times(y).times(z) == x.times(y.times(z))

  (a, b, c, d, e, f) = (x.top, x.bottom, y.top, y.bottom, z.top, z.bottom)
  product_of_ratios(x.times(y), a * c, b * d, z, e, f)
  product_of_ratios(x, a, b, y.times(z), c * e, d * f)
  same_ratio(x.times(y).times(z), x.times(y.times(z)), a * c * e, b * d * f)
}

pub proof fn distributes(x: Number, y: Number, z: Number) {
  claim x.times(y.plus(z)) == x.times(y).plus(x.times(z))
  claim y.plus(z).times(x) == y.times(x).plus(z.times(x))

  (a, b, c, d, e, f) = (x.top, x.bottom, y.top, y.bottom, z.top, z.bottom)
  product_of_ratios(x, a, b, y.plus(z), c * f + e * d, d * f)
  sum_of_ratios(x.times(y), a * c, b * d, x.times(z), a * e, b * f)
  (top, bottom) = (a * c * (b * f) + a * e * (b * d), b * d * (b * f))
  same_ratio(x.times(y.plus(z)), x.times(y).plus(x.times(z)), top, bottom)
}

pub proof fn minus_itself(x: Number) {
  claim x.minus(x) == zero()

  same_ratio(x.minus(x), zero(), 0, x.bottom * x.bottom)
}

pub proof fn minus_undoes(x: Number, y: Number) {
  claim x.minus(y).plus(y) == x and x.plus(y).minus(y) == x

  plus_regroups(x, y.negated(), y)
  minus_itself(y)
}

pub proof fn plus_cancels(x: Number, y: Number, z: Number) {
  claim (x.plus(z) == y.plus(z)) == (x == y)

  plus_regroups(x, z, z.negated())
  plus_regroups(y, z, z.negated())
  minus_itself(z)
}

// This is how a declared value is solved for its moment.
pub proof fn solving(moment: Number, implied: Number, value: Number) {
  claim (moment.minus(implied).plus(value) == moment) == (value == implied)

  plus_regroups(moment, implied.negated(), value)
  plus_cancels(value.minus(implied), zero(), moment)
  plus_cancels(value, implied, implied.negated())
  minus_itself(implied)
}

pub proof fn negation_scales(x: Number) { claim x.negated() == one().negated().times(x) }

pub proof fn negation_distributes(x: Number, y: Number) {
  claim x.plus(y).negated() == x.negated().plus(y.negated())
  claim x.times(y).negated() == x.negated().times(y)

  negation_scales(x)
  distributes(one().negated(), x, y)
  times_regroups(one().negated(), x, y)
}

pub proof fn difference_scales(x: Number, y: Number, z: Number) {
  claim x.times(y.minus(z)) == x.times(y).minus(x.times(z))

  distributes(x, y, z.negated())
  negation_distributes(z, x)
}

pub proof fn plus_exchanges(a: Number, b: Number, c: Number, d: Number) {
  claim a.plus(b).plus(c.plus(d)) == a.plus(c).plus(b.plus(d))

  plus_regroups(b, c, d)
  plus_regroups(c, b, d)
}

pub proof fn differences_add(a: Number, b: Number, c: Number, d: Number) {
  claim a.plus(b).minus(c.plus(d)) == a.minus(c).plus(b.minus(d))

  negation_distributes(c, d)
  plus_exchanges(a, b, c.negated(), d.negated())
}

pub proof fn times_exchanges(a: Number, b: Number, c: Number, d: Number) {
  claim a.times(b).times(c.times(d)) == a.times(c).times(b.times(d))

  times_regroups(b, c, d)
  times_regroups(c, b, d)
}

pub proof fn times_swaps(x: Number, y: Number, z: Number) {
  claim x.times(y).times(z) == x.times(z).times(y)

  times_regroups(x, y, z)
  times_regroups(x, z, y)
}

pub proof fn inverse_undoes(x: Number, y: Number) {
  require y != zero()
  claim y.times(y.inverse()) == one(), x.times(y).times(y.inverse()) == x

  (top, bottom) = if y.top < 0 { (-y.bottom, -y.top) } else { (y.bottom, y.top) }
  prove y.top != 0
  same_ratio(y.times(y.inverse()), one(), y.top * top, y.bottom * bottom)
  times_regroups(x, y, y.inverse())
}

pub proof fn factor_cancels(x: Number, factor: Number, y: Number) {
  require factor != zero(), y != zero()
  claim x.times(factor).times(y.times(factor).inverse()) == x.times(y.inverse())

  inverse_undoes(x, y)
  inverse_undoes(y, factor)
  inverse_undoes(x.times(y.inverse()), y.times(factor))
  times_swaps(x, y, y.inverse())
  times_regroups(x.times(y.inverse()), y, factor)
}

pub proof fn no_room_between(x: Number, y: Number) {
  require not y.minus(x).is_negative(), not x.minus(y).is_negative()
  claim x == y

  sign_of_difference(x, y)
  sign_of_difference(y, x)
  same_ratio(x, y, x.top, x.bottom)
}

pub proof fn order_chains(x: Number, y: Number, z: Number) {
  claim y.minus(x).is_negative() or z.minus(y).is_negative() or not z.minus(x).is_negative()

  minus_undoes(z, y)
  plus_regroups(z.minus(y), y, x.negated())
  signs(z.minus(y), y.minus(x))
}

proof fn sign_of_difference(x: Number, y: Number) {
  claim x.minus(y).is_negative() == (x.top * y.bottom < y.top * x.bottom)

  sum_of_ratios(x, x.top, x.bottom, y.negated(), -y.top, y.bottom)
}

pub proof fn powers_multiply(x: Number, m: Int, n: Int) {
  require m >= 0, n >= 0
  decreases m
  claim x.power(m + n) == x.power(m).times(x.power(n))

  if m > 0 {
    powers_multiply(x, m - 1, n)
    times_regroups(x, x.power(m - 1), x.power(n))
  }
}

pub proof fn power_of_square(x: Number, n: Int) {
  require n >= 0
  decreases n
  claim x.times(x).power(n) == x.power(2 * n)

  if n > 0 {
    power_of_square(x, n - 1)
    times_regroups(x, x, x.power(2 * n - 2))
  }
}
