// Laws about sums and products over a list.

import ./laws
import ../spec/number { Number, product_over, sum_over }

pub proof fn sum_joins<T: Exact>(a: [T], b: [T], f: fn(T) -> Number) {
  decreases a.size
  claim sum_over(a + b, f) == sum_over(a, f).plus(sum_over(b, f))

  if a.size > 0 {
    sum_joins(a[1..], b, f)
    laws.plus_regroups(f(a[0]), sum_over(a[1..], f), sum_over(b, f))
  }
}

pub proof fn sum_grows<T: Exact>(items: [T], last: T, f: fn(T) -> Number) {
  claim sum_over(items + [last], f) == sum_over(items, f).plus(f(last))

  sum_joins(items, [last], f)
}

pub proof fn sum_steps<T: Exact>(items: [T], at: Int, f: fn(T) -> Number) {
  require 0 <= at < items.size
  claim sum_over(items[..at + 1], f) == sum_over(items[..at], f).plus(f(items[at]))

  sum_grows(items[..at], items[at], f)
}

pub proof fn sum_without<T: Exact>(items: [T], at: Int, f: fn(T) -> Number) {
  require 0 <= at < items.size
  claim sum_over(items, f) == sum_over(items[..at] + items[at + 1..], f).plus(f(items[at]))

  (before, after) = (items[..at], items[at + 1..])
  sum_joins(before, items[at..], f)
  laws.plus_commutes(f(items[at]), sum_over(after, f))
  laws.plus_regroups(sum_over(before, f), sum_over(after, f), f(items[at]))
}

pub proof fn sum_reorders<T: Exact + Equal>(a: [T], b: [T], f: fn(T) -> Number) {
  require is_permutation(a, b)
  decreases a.size
  claim sum_over(a, f) == sum_over(b, f)

  if a.size > 0 and b.find(a[0]) is some(at) {
    sum_reorders(a[1..], b[..at] + b[at + 1..], f)
    sum_without(b, at, f)
    laws.plus_commutes(f(a[0]), sum_over(a[1..], f))
  }
}

pub proof fn sum_same<T: Exact>(items: [T], f: fn(T) -> Number, g: fn(T) -> Number) {
  require every item in items { f(item) == g(item) }
  decreases items.size
  claim sum_over(items, f) == sum_over(items, g)

  if items.size > 0 { sum_same(items[1..], f, g) }
}

pub proof fn sum_matches<T: Exact, U: Exact>(
  a: [T],
  b: [U],
  f: fn(T) -> Number,
  g: fn(U) -> Number,
) {
  require a.size == b.size, every i in 0..a.size { f(a[i]) == g(b[i]) }
  decreases a.size
  claim sum_over(a, f) == sum_over(b, g)

  if a.size > 0 { sum_matches(a[1..], b[1..], f, g) }
}

pub proof fn sum_scales<T: Exact>(
  items: [T],
  scale: Number,
  f: fn(T) -> Number,
  scaled: fn(T) -> Number,
) {
  require every item in items { scaled(item) == scale.times(f(item)) }
  decreases items.size
  claim sum_over(items, scaled) == scale.times(sum_over(items, f))

  if items.size > 0 {
    sum_scales(items[1..], scale, f, scaled)
    laws.distributes(scale, f(items[0]), sum_over(items[1..], f))
  }
}

pub proof fn sum_adds<T: Exact>(
  items: [T],
  f: fn(T) -> Number,
  g: fn(T) -> Number,
  both: fn(T) -> Number,
) {
  require every item in items { both(item) == f(item).plus(g(item)) }
  decreases items.size
  claim sum_over(items, both) == sum_over(items, f).plus(sum_over(items, g))

  if items.size > 0 {
    sum_adds(items[1..], f, g, both)
    laws.plus_exchanges(f(items[0]), g(items[0]), sum_over(items[1..], f), sum_over(items[1..], g))
  }
}

pub proof fn product_joins<T: Exact>(a: [T], b: [T], f: fn(T) -> Number) {
  decreases a.size
  claim product_over(a + b, f) == product_over(a, f).times(product_over(b, f))

  if a.size > 0 {
    product_joins(a[1..], b, f)
    laws.times_regroups(f(a[0]), product_over(a[1..], f), product_over(b, f))
  }
}

pub proof fn product_grows<T: Exact>(items: [T], last: T, f: fn(T) -> Number) {
  claim product_over(items + [last], f) == product_over(items, f).times(f(last))

  product_joins(items, [last], f)
}

pub proof fn product_steps<T: Exact>(items: [T], at: Int, f: fn(T) -> Number) {
  require 0 <= at < items.size
  claim product_over(items[..at + 1], f) == product_over(items[..at], f).times(f(items[at]))

  product_grows(items[..at], items[at], f)
}

pub proof fn product_without<T: Exact>(items: [T], at: Int, f: fn(T) -> Number) {
  require 0 <= at < items.size
  claim product_over(items, f) == product_over(items[..at] + items[at + 1..], f).times(f(items[at]))

  (before, after) = (items[..at], items[at + 1..])
  product_joins(before, items[at..], f)
  laws.times_regroups(product_over(before, f), product_over(after, f), f(items[at]))
}

pub proof fn product_matches<T: Exact, U: Exact>(
  a: [T],
  b: [U],
  f: fn(T) -> Number,
  g: fn(U) -> Number,
) {
  require a.size == b.size, every i in 0..a.size { f(a[i]) == g(b[i]) }
  decreases a.size
  claim product_over(a, f) == product_over(b, g)

  if a.size > 0 { product_matches(a[1..], b[1..], f, g) }
}
