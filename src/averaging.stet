// Averages independent factors one by one, so that their product is never multiplied out.
//
// The averages are left in factors too, until the end. So a factor of 0 that's met late still saves
// multiplying the earlier ones together.

part proofs/averaging

import ./factored { Factored, part_is_apart, product_of, sum_of }
import ./independence { joined, splits_lists }
import ./knowledge { Knowledge }
import ./polynomial { Polynomial }
import ./problem { Problem }
import ./proofs/expansion { uses_only }
import ./spec/world { World }

pub fn mean(formula: Factored, knowledge: Knowledge) -> Polynomial {
  factored_mean(formula, knowledge).expanded()
}

// Fails if the declared moments make the variance a negative number.
pub fn variance(formula: Factored, knowledge: Knowledge) -> Polynomial {
  total = factored_variance(formula, knowledge).expanded()
  if total.to_number() is some(number) and number.is_negative() {
    fail Problem.negative_variance(formula.text())
  }

  total
}

fn factored_mean(formula: Factored, knowledge: Knowledge) -> Factored {
  match formula {
    :sum(terms) => sum_of(terms.map(term => factored_mean(term, knowledge)))
    :product(factors) if are_independent(factors, knowledge) =>
      product_of(factors.map(factor => factored_mean(factor, knowledge)))
    else => :whole(knowledge.mean(formula.expanded()))
  }
}

fn factored_variance(formula: Factored, knowledge: Knowledge) -> Factored {
  match formula {
    :sum(terms) if are_independent(terms, knowledge) =>
      sum_of(terms.map(term => factored_variance(term, knowledge)))
    :product(factors) if are_independent(factors, knowledge) =>
      variance_of_product(factors, knowledge)
    else => {
      polynomial = formula.expanded()
      :whole(knowledge.covariance(polynomial, polynomial))
    }
  }
}

// Var[F*G] is E[F^2]*E[G^2] - E[F]^2*E[G]^2. Both sides can be far larger than their difference
// where factors don't vary, so those are moved outside, and a lone one that varies isn't squared.
fn variance_of_product(factors: [Factored], knowledge: Knowledge) -> Factored {
  var outside = List<Factored>(), variances = List<Factored>()
  var mean_squares = List<Factored>(), squared_means = List<Factored>()
  for factor in factors {
    (average, spread) = (factored_mean(factor, knowledge), factored_variance(factor, knowledge))
    squared_mean = product_of([average, average])
    if spread.is_zero() {
      outside.push(squared_mean)
    } else {
      mean_squares.push(sum_of([spread, squared_mean]))
      squared_means.push(squared_mean)
      variances.push(spread)
    }
  }

  inside = match variances {
    [only] => only
    else => sum_of([product_of(mean_squares), product_of(squared_means).neg()])
  }

  product_of([product_of(outside), inside])
}

fn are_independent(parts: [Factored], knowledge: Knowledge) -> Bool {
  claim every world: World {
    if result and knowledge.fits(world) { are_apart(parts, world) }
  }

  lists = parts.map(part => part.symbols())
  proof names_keep_parts_apart(parts, lists)
  knowledge.are_mutually_independent(lists)
}
