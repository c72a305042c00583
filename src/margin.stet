// The bounds on a distribution's parameters, and on a correlation.

import ./polynomial { Polynomial }
import ./problem { Problem }
import ./spec/world { Point, Values, World }

// An amount that can't be negative, and what's wrong if it is.
pub data Margin { amount: Polynomial, problem: Problem }

pub spec fn are_kept(margins: [Margin], point: Point) -> Bool {
  every margin in margins { not margin.amount.at(point).is_negative() }
}

pub spec fn are_kept_in(margins: [Margin], world: World) -> Bool {
  opaque
  every draw: Values { are_kept(margins, Point { world, draw }) }
}

// The margin by which `low` is at most `high`.
pub fn gap(low: Polynomial, high: Polynomial, take problem: Problem) -> Margin {
  claim every point: Point {
    result.amount.at(point) == high.at(point).minus(low.at(point))
  }

  var amount = copy high
  amount.subtract(low)
  Margin { amount, problem }
}
