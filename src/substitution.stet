// Puts values in for a polynomial's constants and unknown moments.

part proofs/substitution

import ./monomial { Monomial, RawMoment, Variable, monomials_multiply }
import ./polynomial { Polynomial, Term, term_at, terms_at }
import ./problem { Problem }
import ./product { Exponent, Factor }
import ./proofs/laws
import ./proofs/powers
import ./proofs/sums
import ./rational { Rational }
import ./spec/number { Number, one, product_over }
import ./spec/world { Point }

// The values that are given for some variables.
pub type Replacements = Map<Variable, Polynomial>

// A variable that isn't given a value keeps its own.
spec fn replacement(variable: Variable, values: Replacements, point: Point) -> Number {
  if values.get(variable) is some(value) { value.at(point) } else { variable.at(point) }
}

// Whether, in `before`, each of this term's variables is worth what its replacement is in `after`.
spec fn is_replaced_in_term(
  monomial: Monomial,
  values: Replacements,
  before: Point,
  after: Point,
) -> Bool {
  opaque
  constants = every x in monomial.constants.factors {
    before.world.constants.of(x.base) == replacement(Variable.constant(x.base), values, after)
  }

  moments = every x in monomial.moments.factors {
    before.world.moment(x.base.product) == replacement(Variable.moment(x.base), values, after)
  }

  constants and moments and before.draw == after.draw
}

spec fn is_replaced(
  polynomial: Polynomial,
  values: Replacements,
  before: Point,
  after: Point,
) -> Bool {
  every term in polynomial.terms.entry_list() {
    is_replaced_in_term(term.key, values, before, after)
  }
}

// Replaces some variables, all at once.
pub fn substitute(polynomial: Polynomial, values: Replacements) -> Polynomial {
  claim if succeeds {
    every before: Point {
      every after: Point {
        if is_replaced(polynomial, values, before, after) {
          result.at(after) == polynomial.at(before)
        }
      }
    }
  }

  terms = polynomial.terms.entry_list().sorted_by(term => sharing_order(term.key, values))
  var total = Polynomial.zero()
  add_substituted(edit total, terms, values)
  proof order_is_ignored(polynomial, terms, values)
  total
}

type SharingOrder = (List<Factor<Text>>, List<Factor<RawMoment>>, List<Factor<Text>>)

// Terms that are close in this order have nearly the same powers. Those that differ only in
// constants which become numbers are closest, since they add up to just one term.
//
// A product's factors are in order of their names, and it has none for a power of 0. Comparing from
// the last name back sorts that power as the lowest, as in b, a*b, a^2*b. From the first name on, b
// would come after a^2*b, away from the terms that are most like it.
fn sharing_order(monomial: Monomial, values: Replacements) -> SharingOrder {
  constants = monomial.constants.factors.reversed()
  staying = constants.filter(x => values.get(Variable.constant(x.base))?.to_number() is none)
  (staying, monomial.moments.factors.reversed(), constants)
}

// A high power of a value with many digits is a very long fraction. So each run of terms has what
// they share taken outside, as in m^100*(3 + 2*m), which leaves most of the arithmetic short.
fn add_substituted(edit total: Polynomial, terms: [Term], values: Replacements) {
  decreases terms.size
  claim if succeeds { adds_replaced(old total, total, terms, values) }

  if terms.size <= 1 {
    if terms is [term] { total.add(substitute_term(term.key, term.value, values)) }
    return
  }

  half = terms.size / 2
  if shared_part(terms) is some(shared) {
    rests = terms.map(term => divided(term, shared))
    var inside = Polynomial.zero()
    proof halves_add(inside, rests, half)
    add_substituted(edit inside, rests[..half], values)
    add_substituted(edit inside, rests[half..], values)
    total.add_product(substitute_term(shared, Rational.from_int(1), values), inside)
    proof shared_comes_out(terms, shared, rests, values)
  } else {
    add_substituted(edit total, terms[..half], values)
    add_substituted(edit total, terms[half..], values)
    proof halves_add(old total, terms, half)
  }
}

// Returns the highest powers of constants and moments that all these terms have, if there are any.
fn shared_part(terms: [Term]) -> Monomial? {
  first = try terms.first()
  var shared = Monomial { constants: first.key.constants, moments: first.key.moments }

  // The last term is the likeliest to share nothing with the first.
  for term in reverse terms {
    shared.constants = shared.constants.shared_with(term.key.constants)
    shared.moments = shared.moments.shared_with(term.key.moments)
    if shared.constants.is_one() and shared.moments.is_one() { return none }
  }

  shared
}

fn divided(term: Term, shared: Monomial) -> Term {
  claim is_quotient(result, term, shared)

  rest = Monomial {
    constants: term.key.constants.divided_by(shared.constants),
    moments: term.key.moments.divided_by(shared.moments),
    random: term.key.random.divided_by(shared.random),
  }

  MapEntry { key: rest, value: term.value }
}

// Returns none unless these values leave just a number.
pub fn number_given(polynomial: Polynomial, values: Replacements) -> Rational? {
  claim if succeeds and result is some(number) {
    every point: Point {
      if are_true_values(values, point) { polynomial.at(point) == number.value() }
    }
  } by {
    true_values_change_nothing(polynomial, values, point)
  }

  substitute(polynomial, values).to_number()
}

fn substitute_term(monomial: Monomial, coefficient: Rational, values: Replacements) -> Polynomial {
  claim if succeeds {
    every before: Point {
      every after: Point {
        if is_replaced_in_term(monomial, values, before, after) {
          result.at(after) == coefficient.value().times(monomial.at(before))
        }
      }
    }
  }

  var term = Polynomial.of(Monomial { random: monomial.random }, coefficient)
  spec start = term
  variables = monomial.variables()
  for done, (variable, exponent) in variables {
    invariant every point: Point {
      term.at(point) == start.at(point).times(replaced_product(variables[..done], values, point))
    }

    value = values.get(variable) else Polynomial.variable(variable)
    term = term.mul(value.pow(exponent))
    proof next_variable_multiplies(start, variables, done, values)
  }

  proof variables_make_term(monomial, coefficient, start, variables, values)
  term
}

// Puts some values into one another, until none of them has a variable that's given a value.
pub fn resolve(values: Replacements) -> Replacements {
  claim if succeeds {
    every point: Point {
      if are_true_values(values, point) { are_true_values(result, point) }
    }
  }

  var resolved = Replacements()
  while resolved.size < values.size {
    size_before = resolved.size
    for variable, value in values {
      invariant every point: Point {
        if are_true_values(values, point) { are_true_values(resolved, point) }
      }

      if resolved.has(variable) { continue }
      if value.variables().any(used => values.has(used) and not resolved.has(used)) { continue }
      prove every point: Point {
        if are_true_values(values, point) { is_replaced(value, resolved, point, point) }
      } by {
        if are_true_values(values, point) { true_values_change_nothing(value, resolved, point) }
      }

      resolved[variable] = substitute(value, resolved)
    }

    if resolved.size == size_before {
      stuck = values.keys().filter(variable => not resolved.has(variable))
      fail Problem.circular(stuck.map(variable => "{variable}"))
    }
  }

  resolved
}
