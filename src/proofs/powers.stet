// The value of a product of powers depends only on each base's total exponent.

import ./laws
import ./sums
import ../product { Factor, Product, exponent_in, value_of }
import ../spec/number { Number }
import ../spec/world { Values }

pub spec fn is_product<Base: Owned + Ordered + Copy>(
  both: Product<Base>,
  left: Product<Base>,
  right: Product<Base>,
) -> Bool {
  every base: Base {
    exponent_in(both.factors, base)
      == exponent_in(left.factors, base) + exponent_in(right.factors, base)
  }
}

pub proof fn bases_are_kept<Base: Owned + Ordered + Copy>(
  both: Product<Base>,
  left: Product<Base>,
  right: Product<Base>,
) {
  require is_product(both, left, right)
  claim every x in left.factors {
    any y in both.factors { y.base == x.base }
  } by {
    base_is_counted(left.factors, x.base)
  }
}

proof fn base_is_counted<Base: Owned + Equal + Copy>(factors: [Factor<Base>], base: Base) {
  decreases factors.size
  claim exponent_in(factors, base) >= 0
  claim (exponent_in(factors, base) > 0) == any factor in factors { factor.base == base }

  if factors.size > 0 { base_is_counted(factors[1..], base) }
}

pub proof fn symbols_multiply(
  left: Product<Text>,
  right: Product<Text>,
  both: Product<Text>,
  values: Values,
) {
  require is_product(both, left, right)
  claim values.product(both) == values.product(left).times(values.product(right))

  values_multiply(left.factors, right.factors, both.factors, name => values.of(name))
}

// What `Product.mul` claims of exponents makes the values multiply.
pub proof fn values_multiply<Base: Owned + Equal + Copy>(
  left: [Factor<Base>],
  right: [Factor<Base>],
  both: [Factor<Base>],
  value: fn(Base) -> Number,
) {
  require every base: Base {
    exponent_in(both, base) == exponent_in(left, base) + exponent_in(right, base)
  }

  claim value_of(both, value) == value_of(left, value).times(value_of(right, value))

  same_exponents(both, left + right, value)
  sums.product_joins(left, right, factor => value(factor.base).power(factor.exponent))
}

proof fn same_exponents<Base: Owned + Equal + Copy>(
  a: [Factor<Base>],
  b: [Factor<Base>],
  value: fn(Base) -> Number,
) {
  require every base: Base { exponent_in(a, base) == exponent_in(b, base) }
  decreases a.size + b.size
  claim value_of(a, value) == value_of(b, value)

  if a.size + b.size > 0 {
    base = if a.size > 0 { a[0].base } else { b[0].base }
    base_comes_out(a, base, value)
    base_comes_out(b, base, value)
    same_exponents(others(a, base), others(b, base), value)
  }
}

spec fn others<Base: Owned + Equal + Copy>(factors: [Factor<Base>], base: Base) -> [Factor<Base>] {
  decreases factors.size
  claim result.size <= factors.size
  claim if factors.size > 0 and factors[0].base == base { result.size < factors.size }
  claim every each: Base {
    exponent_in(result, each) == if each == base { 0 } else { exponent_in(factors, each) }
  }

  if factors.size == 0 { return [] }
  rest = others(factors[1..], base)
  if factors[0].base == base { rest } else { [factors[0]] + rest }
}

proof fn base_comes_out<Base: Owned + Equal + Copy>(
  factors: [Factor<Base>],
  base: Base,
  value: fn(Base) -> Number,
) {
  decreases factors.size
  claim exponent_in(factors, base) >= 0
  claim value_of(factors, value)
    == value(base).power(exponent_in(factors, base)).times(value_of(others(factors, base), value))

  if factors.size == 0 { return }

  (first, rest) = (factors[0], factors[1..])
  base_comes_out(rest, base, value)
  head = value(first.base).power(first.exponent)
  taken = value(base).power(exponent_in(rest, base))
  left = value_of(others(rest, base), value)
  laws.times_regroups(head, taken, left)
  if first.base == base {
    laws.powers_multiply(value(base), first.exponent, exponent_in(rest, base))
  } else {
    laws.times_regroups(taken, head, left)
  }
}
