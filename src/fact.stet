// A declared value for one moment.

part proofs/fact

import ./polynomial { Polynomial }
import ./product { Product, power_text, value_of }
import ./proofs/averages
import ./proofs/powers
import ./spec/number { Number }
import ./spec/world { Point, Values, World, covariance_of }

// The average of a product. If it's central, each symbol has its mean subtracted first, so the
// central fact about X^2 is a variance, and the one about X*Y is a covariance.
pub data Fact { product: Product<Text>, is_central: Bool, value: Polynomial }

// The value that the fact's moment really has in a world.
pub spec fn Fact.actual(self, world: World) -> Number {
  if @is_central { world.central_moment(@product) } else { world.moment(@product) }
}

pub spec fn Fact.holds_in(self, world: World) -> Bool {
  opaque
  every draw: Values { @value.at(Point { world, draw }) == @actual(world) }
}

pub fn Fact.raw(take product: Product<Text>, take value: Polynomial) -> Fact {
  Fact { product, is_central: false, value }
}

pub fn Fact.central(take product: Product<Text>, take value: Polynomial) -> Fact {
  Fact { product, is_central: true, value }
}

// The product whose central moment is two symbols' covariance.
pub fn symbol_pair(left: Str, right: Str) -> Product<Text> {
  claim if succeeds {
    every world: World {
      if world.is_distribution() {
        world.central_moment(result) == covariance_of(left, right, world)
      }
    }
  } by {
    pair_is_covariance(left, right, result, world)
  }

  Product<Text>.of(left).mul(Product<Text>.of(right))
}

// What the fact gives the value of, as a formula would write it.
pub fn Fact.statistic(self) -> Text {
  if not @is_central { return "E[{@product}]" }
  match @product.factors {
    [x] if x.exponent == 2 => "Var[{x.base}]"
    [x, y] if @product.degree() == 2 => "Cov[{x.base}, {y.base}]"
    else => "E[{centered_text(@product)}]"
  }
}

// Writes a product with each symbol's mean subtracted, as in (X - E[X])^2.
pub fn centered_text(product: Product<Text>) -> Text {
  product.factors.map(x => power_text("({x.base} - E[{x.base}])", x.exponent)).join("*")
}
