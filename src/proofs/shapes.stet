// Why sums of products of the limits give the integrals of the uniform and triangular densities.

import ./laws
import ../spec/number { Number, one, whole, zero }
import ../spec/shape { is_at_most, triangular_moment, uniform_moment }

// The sum of every a^i*b^j with i + j = n.
pub spec fn sum_of_two(a: Number, b: Number, n: Int) -> Number {
  decreases n

  if n <= 0 { one() } else { sum_of_two(a, b, n - 1).times(b).plus(a.power(n)) }
}

// The sum of every a^i*b^j*c^k with i + j + k = n.
pub spec fn sum_of_three(a: Number, b: Number, c: Number, n: Int) -> Number {
  decreases n

  if n <= 0 {
    one()
  } else {
    sum_of_three(a, b, c, n - 1).times(c).plus(sum_of_two(a, b, n))
  }
}

pub spec fn over(x: Number, count: Int) -> Number { x.times(whole(count).inverse()) }

pub proof fn uniform_is_average(low: Number, high: Number, n: Int) {
  require n >= 0
  claim uniform_moment(low, high, n) == over(sum_of_two(low, high, n), n + 1)

  if low == high {
    two_alike(low, n)
    laws.inverse_undoes(low.power(n), whole(n + 1))
  } else {
    two_telescope(low, high, n)
    laws.minus_undoes(sum_of_two(low, high, n).times(high.minus(low)), low.power(n + 1))
    laws.factor_cancels(sum_of_two(low, high, n), high.minus(low), whole(n + 1))
  }
}

pub proof fn triangular_is_average(low: Number, peak: Number, high: Number, n: Int) {
  spec sum = sum_of_three(low, peak, high, n)

  require n >= 0, is_at_most(low, peak), is_at_most(peak, high)

  claim triangular_moment(low, peak, high, n) == over(over(whole(2).times(sum), n + 1), n + 2)

  (first, second) = (whole(n + 1), whole(n + 2))
  if low == high {
    laws.no_room_between(low, peak)
    three_alike(low, n)
    laws.inverse_undoes(low.power(n).times(second), first)
    laws.inverse_undoes(low.power(n), second)
  } else {
    width = high.minus(low)
    (up, down) = (sum_of_two(low, peak, n + 1), sum_of_two(peak, high, n + 1))
    uniform_is_average(low, peak, n + 1)
    uniform_is_average(peak, high, n + 1)
    three_telescope(low, peak, high, n)
    laws.minus_undoes(sum.times(width), up)
    laws.difference_scales(second.inverse(), down, up)
    laws.times_commutes(second.inverse(), down)
    laws.times_commutes(second.inverse(), up)
    laws.times_commutes(second.inverse(), sum.times(width))
    laws.times_regroups(whole(2), sum.times(width), second.inverse())
    laws.times_regroups(whole(2), sum, width)
    laws.times_swaps(whole(2).times(sum), width, second.inverse())
    laws.factor_cancels(over(whole(2).times(sum), n + 2), width, first)
    laws.times_swaps(whole(2).times(sum), second.inverse(), first.inverse())
  }
}

proof fn two_telescope(a: Number, b: Number, n: Int) {
  require n >= 0
  decreases n
  claim sum_of_two(a, b, n).times(b.minus(a)).plus(a.power(n + 1)) == b.power(n + 1)

  laws.minus_undoes(b, a)
  if n > 0 {
    two_telescope(a, b, n - 1)
    telescope_grows(sum_of_two(a, b, n - 1), a.power(n), a, b)
  }
}

proof fn three_telescope(a: Number, b: Number, c: Number, n: Int) {
  require n >= 0
  decreases n
  claim sum_of_three(a, b, c, n).times(c.minus(a)).plus(sum_of_two(a, b, n + 1))
    == sum_of_two(b, c, n + 1)

  two_grows_by_first(a, b, n)
  two = sum_of_two(a, b, n)
  laws.plus_regroups(sum_of_three(a, b, c, n).times(c.minus(a)), two.times(a), b.power(n + 1))
  laws.minus_undoes(c, a)
  if n > 0 {
    three_telescope(a, b, c, n - 1)
    telescope_grows(sum_of_three(a, b, c, n - 1), two, a, c)
  }
}

proof fn telescope_grows(sum: Number, rest: Number, a: Number, b: Number) {
  spec width = b.minus(a)
  claim sum.times(b).plus(rest).times(width).plus(rest.times(a))
    == sum.times(width).plus(rest).times(b)

  laws.minus_undoes(b, a)
  laws.distributes(width, sum.times(b), rest)
  laws.distributes(b, sum.times(width), rest)
  laws.distributes(rest, width, a)
  laws.times_swaps(sum, b, width)
  laws.plus_regroups(sum.times(b).times(width), rest.times(width), rest.times(a))
}

proof fn two_grows_by_first(a: Number, b: Number, n: Int) {
  require n >= 0
  claim sum_of_two(a, b, n + 1) == sum_of_two(a, b, n).times(a).plus(b.power(n + 1))

  sum = sum_of_two(a, b, n)
  two_telescope(a, b, n)
  laws.minus_undoes(b, a)
  laws.distributes(sum, b.minus(a), a)
  laws.plus_regroups(sum.times(a), sum.times(b.minus(a)), a.power(n + 1))
}

proof fn two_alike(a: Number, n: Int) {
  require n >= 0
  decreases n
  claim sum_of_two(a, a, n) == whole(n + 1).times(a.power(n))

  wholes_add(n, 1)
  if n > 0 {
    two_alike(a, n - 1)
    laws.times_regroups(whole(n), a.power(n - 1), a)
    laws.times_commutes(a, a.power(n - 1))
    laws.distributes(a.power(n), whole(n), one())
  }
}

proof fn three_alike(a: Number, n: Int) {
  require n >= 0
  decreases n
  claim whole(2).times(sum_of_three(a, a, a, n))
    == a.power(n).times(whole(n + 2)).times(whole(n + 1))

  wholes_add(n, 2)
  if n > 0 {
    (before, power, count) = (sum_of_three(a, a, a, n - 1), a.power(n), whole(n + 1))
    three_alike(a, n - 1)
    two_alike(a, n)
    laws.distributes(whole(2), before.times(a), sum_of_two(a, a, n))
    prove whole(2).times(before.times(a)) == power.times(count).times(whole(n)) by {
      laws.times_regroups(whole(2), before, a)
      laws.times_swaps(a.power(n - 1).times(count), whole(n), a)
      laws.times_swaps(a.power(n - 1), count, a)
    }

    laws.times_commutes(count, power)
    laws.times_commutes(whole(2), power.times(count))
    laws.distributes(power.times(count), whole(n), whole(2))
  }
}

proof fn wholes_add(m: Int, n: Int) {
  claim whole(m).plus(whole(n)) == whole(m + n), whole(1) == one()

  // Both sides are the fraction (m + n)/1.
  laws.same_ratio(whole(m).plus(whole(n)), whole(m + n), m + n, 1)
}
