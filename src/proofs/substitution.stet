// Why putting values into a polynomial gives what it's worth at those values.

part of substitution

spec fn are_replaced(terms: [Term], values: Replacements, before: Point, after: Point) -> Bool {
  every term in terms { is_replaced_in_term(term.key, values, before, after) }
}

// Whether `end` is `start` plus these terms, with the values put into them.
spec fn adds_replaced(
  start: Polynomial,
  end: Polynomial,
  terms: [Term],
  values: Replacements,
) -> Bool {
  every before: Point {
    every after: Point {
      if are_replaced(terms, values, before, after) {
        end.at(after) == start.at(after).plus(terms_at(terms, before))
      }
    }
  }
}

proof fn order_is_ignored(polynomial: Polynomial, terms: [Term], values: Replacements) {
  require is_permutation(terms, polynomial.terms.entry_list())
  claim every point: Point { terms_at(terms, point) == polynomial.at(point) } by {
    sums.sum_reorders(terms, polynomial.terms.entry_list(), term => term_at(term, point))
  }

  claim every before: Point {
    every after: Point {
      if is_replaced(polynomial, values, before, after) {
        are_replaced(terms, values, before, after)
      }
    }
  }
}

proof fn halves_add(start: Polynomial, terms: [Term], half: Int) {
  require 0 <= half <= terms.size
  claim every before: Point {
    every after: Point {
      start.at(after).plus(terms_at(terms[..half], before)).plus(terms_at(terms[half..], before))
        == start.at(after).plus(terms_at(terms, before))
    }
  } by {
    (low, high) = (terms[..half], terms[half..])
    sums.sum_joins(low, high, term => term_at(term, before))
    laws.plus_regroups(start.at(after), terms_at(low, before), terms_at(high, before))
  }
}

spec fn is_quotient(rest: Term, term: Term, shared: Monomial) -> Bool {
  identical(rest.value, term.value)
    and powers.is_product(term.key.constants, shared.constants, rest.key.constants)
    and powers.is_product(term.key.moments, shared.moments, rest.key.moments)
    and powers.is_product(term.key.random, shared.random, rest.key.random)
}

proof fn quotient_multiplies(rest: Term, term: Term, shared: Monomial, point: Point) {
  require is_quotient(rest, term, shared)
  claim term_at(term, point) == shared.at(point).times(term_at(rest, point))

  monomials_multiply(shared, rest.key, term.key)
  laws.times_exchanges(one(), rest.value.value(), shared.at(point), rest.key.at(point))
}

proof fn quotient_is_replaced(
  rest: Term,
  term: Term,
  shared: Monomial,
  values: Replacements,
  before: Point,
  after: Point,
) {
  require is_quotient(rest, term, shared), is_replaced_in_term(term.key, values, before, after)
  claim is_replaced_in_term(shared, values, before, after),
    is_replaced_in_term(rest.key, values, before, after)

  // Neither factor has a constant that the term lacks.
  powers.bases_are_kept(term.key.constants, shared.constants, rest.key.constants)
  powers.bases_are_kept(term.key.constants, rest.key.constants, shared.constants)

  // The same goes for the moments.
  powers.bases_are_kept(term.key.moments, shared.moments, rest.key.moments)
  powers.bases_are_kept(term.key.moments, rest.key.moments, shared.moments)
  unfold is_replaced_in_term(term.key, values, before, after)
  unfold is_replaced_in_term(shared, values, before, after)
  unfold is_replaced_in_term(rest.key, values, before, after)
}

proof fn shared_comes_out(terms: [Term], shared: Monomial, rests: [Term], values: Replacements) {
  require terms.size > 0, rests.size == terms.size
  require every i in 0..terms.size { is_quotient(rests[i], terms[i], shared) }

  claim every point: Point {
    terms_at(terms, point) == shared.at(point).times(terms_at(rests, point))
  } by {
    prove every i in 0..terms.size {
      term_at(terms[i], point) == shared.at(point).times(term_at(rests[i], point))
    } by {
      quotient_multiplies(rests[i], terms[i], shared, point)
    }

    sums.sum_matches(
      terms,
      rests,
      term => term_at(term, point),
      rest => shared.at(point).times(term_at(rest, point)),
    )
    sums.sum_scales(
      rests,
      shared.at(point),
      rest => term_at(rest, point),
      rest => shared.at(point).times(term_at(rest, point)),
    )
  }

  claim every before: Point {
    every after: Point {
      if are_replaced(terms, values, before, after) {
        is_replaced_in_term(shared, values, before, after)
          and are_replaced(rests, values, before, after)
      }
    }
  } by {
    if are_replaced(terms, values, before, after) {
      quotient_is_replaced(rests[0], terms[0], shared, values, before, after)
      prove every i in 0..rests.size {
        is_replaced_in_term(rests[i].key, values, before, after)
      } by {
        quotient_is_replaced(rests[i], terms[i], shared, values, before, after)
      }
    }
  }
}

spec fn replaced_product(
  variables: [(Variable, Exponent)],
  values: Replacements,
  point: Point,
) -> Number {
  product_over(variables, pair => replacement(pair.0, values, point).power(pair.1))
}

proof fn next_variable_multiplies(
  start: Polynomial,
  variables: [(Variable, Exponent)],
  done: Int,
  values: Replacements,
) {
  require 0 <= done < variables.size
  claim every point: Point {
    start.at(point).times(replaced_product(variables[..done + 1], values, point))
      == start.at(point)
        .times(replaced_product(variables[..done], values, point))
        .times(replacement(variables[done].0, values, point).power(variables[done].1))
  } by {
    sums.product_steps(variables, done, pair => replacement(pair.0, values, point).power(pair.1))
    laws.times_regroups(
      start.at(point),
      replaced_product(variables[..done], values, point),
      replacement(variables[done].0, values, point).power(variables[done].1),
    )
  }
}

spec fn lists_variables(variables: [(Variable, Exponent)], monomial: Monomial) -> Bool {
  (constants, moments) = (monomial.constants.factors, monomial.moments.factors)
  variables.size == constants.size + moments.size
    and (every i, x in constants { variables[i] == (Variable.constant(x.base), x.exponent) })
    and every i, x in moments {
      variables[constants.size + i] == (Variable.moment(x.base), x.exponent)
    }
}

proof fn variables_make_outside(
  monomial: Monomial,
  variables: [(Variable, Exponent)],
  values: Replacements,
  before: Point,
  after: Point,
) {
  require lists_variables(variables, monomial), is_replaced_in_term(monomial, values, before, after)
  claim replaced_product(variables, values, after) == monomial.outside(before.world)

  count = monomial.constants.factors.size
  unfold is_replaced_in_term(monomial, values, before, after)
  sums.product_joins(
    variables[..count],
    variables[count..],
    pair => replacement(pair.0, values, after).power(pair.1),
  )

  sums.product_matches(
    monomial.constants.factors,
    variables[..count],
    x => before.world.constants.of(x.base).power(x.exponent),
    pair => replacement(pair.0, values, after).power(pair.1),
  )

  sums.product_matches(
    monomial.moments.factors,
    variables[count..],
    x => before.world.moment(x.base.product).power(x.exponent),
    pair => replacement(pair.0, values, after).power(pair.1),
  )
}

proof fn variables_make_term(
  monomial: Monomial,
  coefficient: Rational,
  start: Polynomial,
  variables: [(Variable, Exponent)],
  values: Replacements,
) {
  require lists_variables(variables, monomial)
  require every point: Point {
    start.at(point) == coefficient.value().times(point.draw.product(monomial.random))
  }

  claim every before: Point {
    every after: Point {
      if is_replaced_in_term(monomial, values, before, after) {
        start.at(after).times(replaced_product(variables, values, after))
          == coefficient.value().times(monomial.at(before))
      }
    }
  } by {
    (outside, random) = (monomial.outside(before.world), before.draw.product(monomial.random))
    variables_make_outside(monomial, variables, values, before, after)
    laws.times_regroups(coefficient.value(), random, outside)
  }
}

// Whether each variable is worth what it would be replaced with.
pub spec fn are_true_values(values: Replacements, point: Point) -> Bool {
  every variable, value in values { variable.at(point) == value.at(point) }
}

pub proof fn true_values_change_nothing(
  polynomial: Polynomial,
  values: Replacements,
  point: Point,
) {
  require are_true_values(values, point)
  claim is_replaced(polynomial, values, point, point)

  prove every term in polynomial.terms.entry_list() {
    is_replaced_in_term(term.key, values, point, point)
  } by {
    unfold is_replaced_in_term(term.key, values, point, point)
  }
}
