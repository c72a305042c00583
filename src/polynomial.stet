// Polynomials in constants, unknown moments and random symbols, kept fully expanded.

part printing, proofs/polynomial

import ./monomial { Monomial, RawMoment, Variable }
import ./product { Product }
import ./proofs/laws
import ./proofs/sums
import ./rational { Rational }
import ./spec/number { Number, one, sum_over, whole, zero }
import ./spec/world { Point, World }

// A term that cancels is removed, so equal polynomials have the same terms, and a moment that
// cancels is never asked for.
pub type Polynomial { pub readonly terms: Map<Monomial, Rational> }
  claim every _, coefficient in @terms { coefficient.numerator.value() != 0 }

Polynomial is Equal

pub type Term = MapEntry<Monomial, Rational>

pub spec fn term_at(term: Term, point: Point) -> Number {
  term.value.value().times(term.key.at(point))
}

pub spec fn terms_at(terms: [Term], point: Point) -> Number {
  sum_over(terms, term => term_at(term, point))
}

pub spec fn Polynomial.at(self, point: Point) -> Number {
  opaque
  terms_at(@terms.entry_list(), point)
}

pub spec fn Polynomial.average(self, world: World) -> Number {
  world.average(draw => @at(Point { world, draw }))
}

pub spec fn Polynomial.covariance(self, other: Polynomial, world: World) -> Number {
  world.covariance(draw => @at(Point { world, draw }), draw => other.at(Point { world, draw }))
}

pub fn Polynomial.zero() -> Polynomial {
  claim every point: Point { result.at(point) == zero() }

  Polynomial { terms: Map() }
}

pub fn Polynomial.of(take monomial: Monomial, take coefficient: Rational) -> Polynomial {
  claim every point: Point {
    result.at(point) == (old coefficient).value().times((old monomial).at(point))
  }

  var polynomial = Polynomial.zero()
  polynomial.add_term(monomial, coefficient)
  polynomial
}

pub fn Polynomial.number(take value: Rational) -> Polynomial {
  claim every point: Point { result.at(point) == (old value).value() }

  Polynomial.of(Monomial {}, value)
}

pub fn Polynomial.one() -> Polynomial {
  claim every point: Point { result.at(point) == one() }

  Polynomial.number(Rational.from_int(1))
}

pub fn Polynomial.whole(number: Int) -> Polynomial {
  claim every point: Point { result.at(point) == whole(number) }

  Polynomial.number(Rational.from_int(number))
}

pub fn Polynomial.variable(take variable: Variable) -> Polynomial {
  claim every point: Point { result.at(point) == (old variable).at(point) }

  Polynomial.of(Monomial.of(variable), Rational.from_int(1))
}

pub fn Polynomial.constant(name: Str) -> Polynomial {
  claim every point: Point { result.at(point) == point.world.constants.of(name) }

  Polynomial.variable(:constant(name))
}

pub fn Polynomial.random(name: Str) -> Polynomial {
  claim every point: Point { result.at(point) == point.draw.of(name) }

  Polynomial.of(Monomial { random: Product<Text>.of(name) }, Rational.from_int(1))
}

pub fn Polynomial.unknown(take moment: RawMoment) -> Polynomial {
  claim every point: Point { result.at(point) == point.world.moment((old moment).product) }

  Polynomial.variable(:moment(moment))
}

pub fn Polynomial.is_zero(self) -> Bool {
  claim every point: Point {
    if result { @at(point) == zero() }
  }

  @terms.is_empty()
}

// Returns none if any symbol or unknown moment is left.
pub fn Polynomial.to_number(self) -> Rational? {
  claim if result is some(number) {
    every point: Point { @at(point) == number.value() }
  }

  if @terms.is_empty() { return Rational.from_int(0) }
  if @terms.size > 1 { return none }
  try @terms.get(Monomial {})
}

pub fn Polynomial.is_negative_number(self) -> Bool {
  @to_number() is some(number) and number.is_negative()
}

// Returns none unless this is just one constant or one unknown moment.
pub fn Polynomial.to_variable(self) -> Variable? {
  claim if result is some(variable) {
    every point: Point { variable.at(point) == @at(point) }
  }

  [monomial] = @terms.keys() else return none
  [(variable, _)] = monomial.variables() else return none
  is_alone = monomial == Monomial.of(variable) and @terms[monomial] == Rational.from_int(1)
  if is_alone { variable } else { none }
}

// Returns the number by which another polynomial is multiplied to make this one. It's none if there
// isn't one, or if the other is zero.
pub fn Polynomial.ratio_to(self, other: Polynomial) -> Rational? {
  claim if succeeds and result is some(ratio) {
    every point: Point { @at(point) == ratio.value().times(other.at(point)) }
  }

  monomial = try other.terms.keys().first()
  coefficient = @terms.get(monomial) else Rational.from_int(0)
  ratio = coefficient.mul(try other.terms[monomial].reciprocal())
  multiple = Polynomial.number(ratio).mul(other)
  if multiple != self { return none }
  proof equals_have_one_value(multiple, self)
  ratio
}

// Whether this has only numbers and constants.
pub fn Polynomial.is_constant(self) -> Bool {
  @terms.all((monomial, _) => monomial.moments.is_one() and monomial.random.is_one())
}

// Returns each random symbol, once for every term that it's in.
pub fn Polynomial.symbols(self) -> List<Text> {
  claim every term in @terms.entry_list() {
    every factor in term.key.random.factors { result.has(factor.base) }
  }

  @terms.keys().flat_map(monomial => monomial.random.factors.map(factor => factor.base))
}

// Returns each constant and each unknown moment, once for every term that it's in.
pub fn Polynomial.variables(self) -> List<Variable> {
  @terms.keys().flat_map(monomial => monomial.variables().map(((variable, _)) => variable))
}

// Whether some term is this moment times a number.
pub fn Polynomial.has_term(self, moment: RawMoment) -> Bool {
  @terms.has(Monomial.of(:moment(moment)))
}

fn Polynomial.add_term(edit self, take monomial: Monomial, take coefficient: Rational) {
  spec terms = (old @terms).entry_list()

  claim every point: Point {
    @at(point)
      == (old self).at(point).plus((old coefficient).value().times((old monomial).at(point)))
  } by {
    term_is_added(terms, old monomial, old coefficient, @terms.entry_list(), point)
  }

  total = if @terms.get(monomial) is some(before) { before.add(coefficient) } else { coefficient }
  if total.is_zero() { _ = @terms.swap_remove(monomial) } else { @terms[monomial] = total }
}

pub fn Polynomial.add(edit self, other: Polynomial) {
  claim every point: Point { @at(point) == (old self).at(point).plus(other.at(point)) }

  spec var done = 0
  for monomial, coefficient in other.terms {
    invariant every point: Point {
      @at(point) == (old self).at(point).plus(other.first_terms(done, point))
    }

    @add_term(monomial, coefficient)
    proof next_term_adds(old self, other, done)
    spec done += 1
  }
}

pub fn Polynomial.subtract(edit self, other: Polynomial) {
  claim every point: Point { @at(point) == (old self).at(point).minus(other.at(point)) }

  spec var done = 0
  for monomial, coefficient in other.terms {
    invariant every point: Point {
      @at(point) == (old self).at(point).minus(other.first_terms(done, point))
    }

    @add_term(monomial, coefficient.neg())
    proof next_term_subtracts(old self, other, done)
    spec done += 1
  }
}

pub fn Polynomial.neg(self) -> Polynomial {
  claim every point: Point { result.at(point) == @at(point).negated() }

  var negation = Polynomial.zero()
  negation.subtract(self)
  negation
}

pub fn Polynomial.add_product(edit self, left: Polynomial, right: Polynomial) {
  claim if succeeds {
    every point: Point {
      @at(point) == (old self).at(point).plus(left.at(point).times(right.at(point)))
    }
  }

  spec var rows = 0
  for s, s_coefficient in left.terms {
    invariant rows == left.terms.size - _rest.size()
    invariant every point: Point {
      @at(point) == (old self).at(point).plus(left.first_terms(rows, point).times(right.at(point)))
    }

    spec before = self
    spec var done = 0
    for t, t_coefficient in right.terms {
      invariant done == right.terms.size - _rest.size()
      invariant every point: Point {
        @at(point)
          == before.at(point).plus(left.term(rows, point).times(right.first_terms(done, point)))
      }

      @add_term(s.mul(t), s_coefficient.mul(t_coefficient))
      proof next_term_multiplies(before, left, rows, right, done)
      spec done += 1
    }

    proof next_row_adds(old self, left, rows, right)
    spec rows += 1
  }
}

pub fn Polynomial.mul(self, other: Polynomial) -> Polynomial {
  claim if succeeds {
    every point: Point { result.at(point) == @at(point).times(other.at(point)) }
  }

  var product = Polynomial.zero()
  product.add_product(self, other)
  product
}

pub fn Polynomial.pow(self, exponent: Int) -> Polynomial {
  require exponent >= 0
  claim if succeeds {
    every point: Point { result.at(point) == @at(point).power(exponent) }
  }

  var power = Polynomial.one(), square = copy self, left = exponent
  while left > 0 {
    invariant every point: Point {
      power.at(point).times(square.at(point).power(left)) == @at(point).power(exponent)
    }

    proof squaring_halves(power, square, left)
    if left % 2 == 1 { power = power.mul(square) }
    left /= 2
    if left > 0 { square = square.mul(square) }
  }

  power
}
