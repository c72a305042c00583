// What the symbols stand for, in the claims about formulas.

import ./number { Number, one, sum_over, zero }
import ../product { Factor, Product, value_of }

// A value for each name. One that isn't listed is 0.
pub spec data Values { listed: List<(Text, Number)> }

pub spec fn Values.of(self, name: Text) -> Number {
  opaque
  if @listed.find_where(pair => pair.0 == name) is some(at) { @listed[at].1 } else { zero() }
}

pub spec fn Values.product(self, product: Product<Text>) -> Number {
  value_of(product.factors, name => @of(name))
}

// Any product of powers. Unlike a Product, it may list a symbol again and again, so it can stand
// for a term of a formula that's never multiplied out.
pub spec data Powers { factors: List<Factor<Text>> }

pub spec fn Powers.at(self, draw: Values) -> Number { value_of(@factors, name => draw.of(name)) }

pub spec fn Powers.uses_only(self, names: [Text]) -> Bool {
  every factor in @factors { names.has(factor.base) }
}

pub spec fn powers_of(product: Product<Text>) -> Powers { Powers { factors: product.factors } }

// One way that things can turn out. Each random symbol has one value in it, however often it's
// used.
pub spec data Outcome { chance: Number, draw: Values }

// The constants' values, and a joint distribution of the random symbols. A chance may be negative
// unless the world `is_real`, so any finite table of fractions is the moments of some world.
pub spec data World { constants: Values, outcomes: List<Outcome> }

pub spec fn World.is_distribution(self) -> Bool {
  sum_over(@outcomes, outcome => outcome.chance) == one()
}

pub spec fn World.is_real(self) -> Bool {
  @is_distribution() and every outcome in @outcomes { not outcome.chance.is_negative() }
}

pub spec fn World.average(self, value: fn(Values) -> Number) -> Number {
  sum_over(@outcomes, outcome => outcome.chance.times(value(outcome.draw)))
}

pub spec fn World.covariance(self, f: fn(Values) -> Number, g: fn(Values) -> Number) -> Number {
  @average(draw => f(draw).times(g(draw))).minus(@average(f).times(@average(g)))
}

pub spec fn covariance_of(left: Text, right: Text, world: World) -> Number {
  opaque
  world.covariance(draw => draw.of(left), draw => draw.of(right))
}

pub spec fn World.moment(self, product: Product<Text>) -> Number {
  @average(draw => draw.product(product))
}

// How far a random symbol is from its mean.
pub spec fn World.deviation(self, name: Text, draw: Values) -> Number {
  draw.of(name).minus(@average(each => each.of(name)))
}

pub spec fn World.central_moment(self, product: Product<Text>) -> Number {
  @average(draw => value_of(product.factors, name => @deviation(name, draw)))
}

// Whether the average of two products together is the product of their averages. It is whenever
// they're independent, and that's all that the proofs take independence to mean.
pub spec fn World.splits(self, left: Powers, right: Powers) -> Bool {
  opaque
  @average(draw => left.at(draw).times(right.at(draw)))
    == @average(draw => left.at(draw)).times(@average(draw => right.at(draw)))
}

// Whether each product of some symbols splits from each product of some others.
pub spec fn World.splits_names(self, left_names: [Text], right_names: [Text]) -> Bool {
  opaque
  every left: Powers {
    every right: Powers {
      if left.uses_only(left_names) and right.uses_only(right_names) { @splits(left, right) }
    }
  }
}

pub spec fn World.has_independent(self, groups: [List<Text>]) -> Bool {
  opaque
  every left: Powers {
    every right: Powers {
      if are_in_other_groups(left, right, groups) { @splits(left, right) }
    }
  }
}

// Whether every symbol of one product is in another group than every symbol of the other.
pub spec fn are_in_other_groups(left: Powers, right: Powers, groups: [List<Text>]) -> Bool {
  every a in left.factors {
    every b in right.factors {
      any i in 0..groups.size {
        any j in 0..groups.size { i != j and groups[i].has(a.base) and groups[j].has(b.base) }
      }
    }
  }
}

// All that a formula's value depends on.
pub spec data Point { world: World, draw: Values }
