// The constants, unknown moments and random symbols that make up a polynomial's term.

part proofs/monomial

import ./product { Exponent, Product, value_of }
import ./proofs/laws
import ./proofs/powers
import ./spec/number { Number }
import ./spec/world { Point, World }

// The average of a product of random symbols, such as E[X^2*Y].
pub type RawMoment { internal product: Product<Text> }

RawMoment is Ordered

RawMoment is Shown {
  fn text(self) -> Text { "E[{@product}]" }
}

// Returns each symbol with its exponent, in order of their names.
pub fn RawMoment.powers(self) -> List<(Text, Int)> {
  @product.factors.map(factor => (factor.base, Int(factor.exponent)))
}

// What a formula can be given a value for: one constant, or one unknown moment.
pub type Variable = constant(Text) | moment(RawMoment)

Variable is Shown {
  fn text(self) -> Text {
    match self {
      :constant(name) => name
      :moment(moment) => "{moment}"
    }
  }
}

pub spec fn Variable.at(self, point: Point) -> Number {
  match self {
    :constant(name) => point.world.constants.of(name)
    :moment(moment) => point.world.moment(moment.product)
  }
}

// A term without its coefficient. Only `random` varies from one draw to the next, so the other two
// can be moved outside an average.
pub data Monomial {
  constants: Product<Text> = Product.one(),
  moments: Product<RawMoment> = Product.one(),
  random: Product<Text> = Product.one(),
}

// The value of the part that's the same in every draw.
pub spec fn Monomial.outside(self, world: World) -> Number {
  moments = value_of(@moments.factors, moment => world.moment(moment.product))
  world.constants.product(@constants).times(moments)
}

pub spec fn Monomial.at(self, point: Point) -> Number {
  opaque
  @outside(point.world).times(point.draw.product(@random))
}

pub fn Monomial.of(take variable: Variable) -> Monomial {
  claim every point: Point { result.at(point) == (old variable).at(point) }

  match take variable {
    :constant(name) => Monomial { constants: Product.of(name) }
    :moment(moment) => Monomial { moments: Product.of(moment) }
  }
}

pub fn Monomial.mul(self, other: Monomial) -> Monomial {
  claim if succeeds {
    every point: Point { result.at(point) == @at(point).times(other.at(point)) }
  } by {
    monomials_multiply(self, other, result)
  }

  Monomial {
    constants: @constants.mul(other.constants),
    moments: @moments.mul(other.moments),
    random: @random.mul(other.random),
  }
}

// Returns each constant and each unknown moment, with its exponent.
pub fn Monomial.variables(self) -> List<(Variable, Exponent)> {
  spec count = @constants.factors.size

  claim result.size == count + @moments.factors.size
  claim every i, x in @constants.factors { result[i] == (Variable.constant(x.base), x.exponent) }
  claim every i, x in @moments.factors {
    result[count + i] == (Variable.moment(x.base), x.exponent)
  }

  constants = @constants.factors.map(x => (Variable.constant(x.base), x.exponent))
  moments = @moments.factors.map(x => (Variable.moment(x.base), x.exponent))
  constants + moments
}
