// Averages independent factors one by one, so that their product is never multiplied out.
//
// The averages are left in factors too, until the end. So a factor of 0 that's met late still saves
// multiplying the earlier ones together.

part proofs/averaging

import ./factored { Factored, part_splits, product_at, product_of, squared, sum_at, sum_of }
import ./independence { joined, lists_split_mutually }
import ./knowledge { Knowledge }
import ./polynomial { Polynomial }
import ./problem { Problem }
import ./proofs/averages
import ./proofs/expansion { uses_only }
import ./proofs/laws
import ./spec/number { Number, one, zero }
import ./spec/world { Point, Values, World }

pub fn mean(formula: Factored, knowledge: Knowledge) -> Polynomial {
  claim if succeeds {
    every point: Point {
      if knowledge.fits(point.world) { result.at(point) == formula.average(point.world) }
    }
  }

  factored_mean(formula, knowledge).expanded()
}

// Fails if the declared moments make the variance a negative number.
pub fn variance(formula: Factored, knowledge: Knowledge) -> Polynomial {
  claim if succeeds { not result.is_negative_number() }
  claim if succeeds {
    every point: Point {
      if knowledge.fits(point.world) {
        result.at(point) == formula.covariance(formula, point.world)
      }
    }
  }

  total = factored_variance(formula, knowledge).expanded()
  if total.is_negative_number() { fail Problem.negative_variance(formula.text()) }
  total
}

// This always multiplies out.
pub fn covariance(left: Factored, right: Factored, knowledge: Knowledge) -> Polynomial {
  claim if succeeds {
    every point: Point {
      if knowledge.fits(point.world) { result.at(point) == left.covariance(right, point.world) }
    }
  }

  (first, second) = (left.expanded(), right.expanded())
  proof expanding_keeps_averages(left, first, right, second)
  knowledge.covariance(first, second)
}

fn factored_mean(formula: Factored, knowledge: Knowledge) -> Factored {
  claim if succeeds { has_mean(formula, result, knowledge) }

  match formula {
    :sum(terms) => {
      means = terms.map(term => factored_mean(term, knowledge))
      proof sum_has_mean(formula, terms, means, knowledge)
      sum_of(means)
    }
    :product(factors) if are_mutually_independent(factors, knowledge) => {
      means = factors.map(factor => factored_mean(factor, knowledge))
      proof product_has_mean(formula, factors, means, knowledge)
      product_of(means)
    }
    else => {
      polynomial = formula.expanded()
      proof expanding_keeps_averages(formula, polynomial, formula, polynomial)
      :whole(knowledge.mean(polynomial))
    }
  }
}

fn factored_variance(formula: Factored, knowledge: Knowledge) -> Factored {
  claim if succeeds { has_variance(formula, result, knowledge) }

  match formula {
    :sum(terms) if are_mutually_independent(terms, knowledge) => {
      variances = terms.map(term => factored_variance(term, knowledge))
      proof sum_has_variance(formula, terms, variances, knowledge)
      sum_of(variances)
    }
    :product(factors) if are_mutually_independent(factors, knowledge) => {
      prove every world: World {
        formula.covariance(formula, world) == product_variance(factors, world)
      } by {
        product_is_its_factors(formula, factors, world)
      }

      variance_of_product(factors, knowledge)
    }
    else => {
      polynomial = formula.expanded()
      proof expanding_keeps_averages(formula, polynomial, formula, polynomial)
      :whole(knowledge.covariance(polynomial, polynomial))
    }
  }
}

// Var[F*G] is E[F^2]*E[G^2] - E[F]^2*E[G]^2. Both sides can be far larger than their difference
// where factors don't vary, so those are moved outside, and a lone one that varies isn't squared.
fn variance_of_product(factors: [Factored], knowledge: Knowledge) -> Factored {
  proved require every world: World {
    if knowledge.fits(world) { parts_split_mutually(factors, world) }
  }

  claim if succeeds {
    every point: Point {
      if knowledge.fits(point.world) { result.at(point) == product_variance(factors, point.world) }
    }
  }

  var outside = List<Factored>(), variances = List<Factored>()
  var mean_squares = List<Factored>(), squared_means = List<Factored>()
  proof nothing_is_gathered(factors[..0], knowledge, outside, mean_squares, squared_means)
  for done, factor in factors {
    invariant are_gathered(factors[..done], knowledge, outside, mean_squares, squared_means)
    invariant are_differences(variances, mean_squares, squared_means)

    (average, spread) = (factored_mean(factor, knowledge), factored_variance(factor, knowledge))
    squared_mean = product_of([average, average])
    proof factor_is_gathered(factors, done, knowledge, outside, mean_squares, squared_means)
    if spread.is_zero() {
      outside.push(squared_mean)
    } else {
      mean_squares.push(sum_of([spread, squared_mean]))
      squared_means.push(squared_mean)
      variances.push(spread)
    }
  }

  proof gathered_variance(factors, knowledge, outside, mean_squares, squared_means, variances)
  inside = match variances {
    [only] => only
    else => sum_of([product_of(mean_squares), product_of(squared_means).neg()])
  }

  product_of([product_of(outside), inside])
}

fn are_mutually_independent(parts: [Factored], knowledge: Knowledge) -> Bool {
  claim every world: World {
    if result and knowledge.fits(world) { parts_split_mutually(parts, world) }
  }

  lists = parts.map(part => part.symbols())
  proof parts_split_as_names_do(parts, lists)
  knowledge.are_mutually_independent(lists)
}
