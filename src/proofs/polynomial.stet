// Why arithmetic on terms is arithmetic on their values.

part of polynomial

import ../monomial

spec fn coefficient_in(terms: [Term], monomial: Monomial) -> Number {
  if map_get(terms, monomial) is some(coefficient) { coefficient.value() } else { zero() }
}

// The terms other than a monomial's.
spec fn other_terms(terms: [Term], monomial: Monomial) -> [Term] {
  at = map_index(terms, monomial)
  if at < 0 { terms } else { terms[..at] + terms[at + 1..] }
}

proof fn term_comes_out(terms: [Term], monomial: Monomial, point: Point) {
  claim terms_at(terms, point) == terms_at(other_terms(terms, monomial), point)
    .plus(coefficient_in(terms, monomial).times(monomial.at(point)))

  at = map_index(terms, monomial)
  if at >= 0 { sums.sum_without(terms, at, term => term_at(term, point)) }
}

proof fn term_is_added(
  before: [Term],
  monomial: Monomial,
  added: Rational,
  after: [Term],
  point: Point,
) {
  spec total = coefficient_in(before, monomial).plus(added.value())

  require (total == zero() and identical(after, map_without_key(before, monomial)))
    or (map_get(after, monomial) is some(stored)
      and stored.value() == total
      and identical(after, map_with_entry(before, monomial, stored)))

  claim terms_at(after, point)
    == terms_at(before, point).plus(added.value().times(monomial.at(point)))

  others = other_terms(before, monomial)
  was = coefficient_in(before, monomial)
  value = monomial.at(point)
  term_comes_out(before, monomial, point)
  prove terms_at(after, point) == terms_at(others, point).plus(total.times(value)) by {
    if total == zero() and identical(after, map_without_key(before, monomial)) {
      at = map_index(before, monomial)
      if at >= 0 {
        sums.sum_reorders(after, others, term => term_at(term, point))
      }
    } else {
      term_comes_out(after, monomial, point)
    }
  }

  laws.distributes(value, was, added.value())
  laws.plus_regroups(terms_at(others, point), was.times(value), added.value().times(value))
}

// The value of one term, by its place in the order that a loop visits them.
pub spec fn Polynomial.term(self, index: Int, point: Point) -> Number {
  if 0 <= index < @terms.size { term_at(@terms.entry_list()[index], point) } else { zero() }
}

// What the terms that a loop has visited add up to.
pub spec fn Polynomial.first_terms(self, count: Int, point: Point) -> Number {
  opaque

  claim if count == 0 { result == zero() }
  claim if count == @terms.size { result == @at(point) } by { unfold @at(point) }

  if 0 <= count <= @terms.size { terms_at(@terms.entry_list()[..count], point) } else { zero() }
}

pub proof fn Polynomial.one_more_term(self, done: Int, point: Point) {
  require 0 <= done < @terms.size
  claim @first_terms(done + 1, point) == @first_terms(done, point).plus(@term(done, point))

  sums.sum_steps(@terms.entry_list(), done, term => term_at(term, point))
}

proof fn next_term_adds(start: Polynomial, other: Polynomial, done: Int) {
  require 0 <= done < other.terms.size
  claim every point: Point {
    start.at(point).plus(other.first_terms(done + 1, point))
      == start.at(point).plus(other.first_terms(done, point)).plus(other.term(done, point))
  } by {
    other.one_more_term(done, point)
    laws.plus_regroups(start.at(point), other.first_terms(done, point), other.term(done, point))
  }
}

proof fn next_term_subtracts(start: Polynomial, other: Polynomial, done: Int) {
  require 0 <= done < other.terms.size

  spec term = other.terms.entry_list()[done]
  claim every point: Point {
    start.at(point).minus(other.first_terms(done + 1, point))
      == start.at(point)
        .minus(other.first_terms(done, point))
        .plus(term.value.value().negated().times(term.key.at(point)))
  } by {
    (first, next) = (other.first_terms(done, point), other.term(done, point))
    other.one_more_term(done, point)
    laws.negation_distributes(first, next)
    laws.negation_distributes(term.value.value(), term.key.at(point))
    laws.plus_regroups(start.at(point), first.negated(), next.negated())
  }
}

proof fn next_term_multiplies(
  start: Polynomial,
  left: Polynomial,
  row: Int,
  right: Polynomial,
  done: Int,
) {
  require 0 <= row < left.terms.size, 0 <= done < right.terms.size

  spec s = left.terms.entry_list()[row]
  spec t = right.terms.entry_list()[done]
  claim every point: Point {
    start.at(point).plus(left.term(row, point).times(right.first_terms(done + 1, point)))
      == start.at(point)
        .plus(left.term(row, point).times(right.first_terms(done, point)))
        .plus(s.value.value().times(t.value.value()).times(s.key.at(point).times(t.key.at(point))))
  } by {
    scale = left.term(row, point)
    (first, next) = (right.first_terms(done, point), right.term(done, point))
    right.one_more_term(done, point)
    laws.times_exchanges(s.value.value(), t.value.value(), s.key.at(point), t.key.at(point))
    laws.distributes(scale, first, next)
    laws.plus_regroups(start.at(point), scale.times(first), scale.times(next))
  }
}

proof fn next_row_adds(start: Polynomial, left: Polynomial, row: Int, right: Polynomial) {
  require 0 <= row < left.terms.size
  claim every point: Point {
    start.at(point).plus(left.first_terms(row + 1, point).times(right.at(point)))
      == start.at(point)
        .plus(left.first_terms(row, point).times(right.at(point)))
        .plus(left.term(row, point).times(right.at(point)))
  } by {
    (first, next, scale) = (left.first_terms(row, point), left.term(row, point), right.at(point))
    left.one_more_term(row, point)
    laws.distributes(scale, first, next)
    laws.plus_regroups(start.at(point), first.times(scale), next.times(scale))
  }
}

proof fn squaring_halves(power: Polynomial, square: Polynomial, left: Int) {
  require left > 0
  claim every point: Point {
    (p, s) = (power.at(point), square.at(point))
    p.times(s.power(left))
      == (if left % 2 == 1 { p.times(s) } else { p }).times(s.times(s).power(left / 2))
  } by {
    (p, s) = (power.at(point), square.at(point))
    laws.power_of_square(s, left / 2)
    laws.times_regroups(p, s, s.power(left - 1))
  }
}

pub proof fn Polynomial.next_term(self, done: Int) {
  require 0 <= done < @terms.size
  claim every point: Point {
    @first_terms(done + 1, point) == @first_terms(done, point).plus(@term(done, point))
  } by {
    @one_more_term(done, point)
  }
}

pub proof fn equals_have_one_value(a: Polynomial, b: Polynomial) {
  require a == b
  claim every point: Point { a.at(point) == b.at(point) } by {
    permutation_of_equal_maps(a.terms, b.terms)
    sums.sum_reorders(a.terms.entry_list(), b.terms.entry_list(), term => term_at(term, point))
  }
}
