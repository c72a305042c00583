// Decides where the average of a product may be split.
//
// There are two questions, and each name says which it's about. A *pair* is two products that are
// independent of each other. *Mutually* independent parts are each independent of all the others
// together, which doesn't follow from their being independent in pairs.
//
// The code asks whether they're *independent*. In a claim, a declaration *separates* them if it
// lists them in different groups, and they *split* in a world if their averages multiply there.

part proofs/independence

import ./problem { Problem }
import ./product { Product, exponent_in }
import ./proofs/averages
import ./proofs/laws
import ./proofs/sums
import ./spec/number { Number, product_over }
import ./spec/world { Powers, World, are_in_other_groups, powers_of }

// One declaration that some groups of symbols are mutually independent. It says nothing about two
// symbols in one group, or about a symbol that it doesn't list.
pub type Independence { group_of: Map<Text, Size> }

pub fn Independence.new(groups: [List<Text>]) -> Independence {
  claim if succeeds {
    every name, index in result.group_of { index < groups.size and groups[index].has(name) }
  }

  claim if succeeds {
    every index, group in groups {
      every name in group { result.group_of.get(name) == index }
    }
  }

  claim if succeeds {
    every world: World { result.holds_in(world) == world.has_independent(groups) }
  } by {
    prove every left: Powers {
      every right: Powers {
        result.separates_pair(left, right) == are_in_other_groups(left, right, groups)
      }
    }
  }

  var group_of = Map<Text, Size>()
  for index, group in groups {
    for name in group {
      if group_of.has(name) { fail Problem.repeated(name) }
      group_of[name] = index
    }
  }

  Independence { group_of }
}

// Whether one declaration makes these two products independent of each other.
pub fn is_independent_pair(
  left: Product<Text>,
  right: Product<Text>,
  declared: [Independence],
) -> Bool {
  claim result == is_separated_pair(left, right, declared)
  claim every world: World {
    if result and hold_in(declared, world) { world.splits(powers_of(left), powers_of(right)) }
  }

  declared.any(independence => left.factors.all(a => right.factors.all(b => {
    independence.group_of.get(a.base) is some(a_group)
      and independence.group_of.get(b.base) is some(b_group)
      and a_group != b_group
  })))
}

// Whether each list uses only groups of this declaration that no other list does.
pub fn Independence.are_mutually_independent(self, lists: [List<Text>]) -> Bool {
  claim result == @separates_mutually(lists)
  claim every world: World {
    if result and @holds_in(world) { lists_split_mutually(lists, world) }
  } by {
    if result and @holds_in(world) { separated_lists_split(self, lists, world) }
  }

  var user_of = Map<Size, Size>()
  for index, names in lists {
    for done, name in names {
      // Each group that's been met is noted with the one list that uses it.
      invariant every group, user in user_of { user <= index and @is_used_by(group, lists[user]) }
      invariant every i in 0..index {
        every earlier in lists[i] {
          @group_of.get(earlier) is some(group) and user_of.get(group) == i
        }
      }

      invariant every earlier in names[..done] {
        @group_of.get(earlier) is some(group) and user_of.get(group) == index
      }

      group = @group_of.get(name) else return false
      if user_of.get(group) is some(user) and user != index { return false }
      user_of[group] = index
    }
  }

  true
}

// Splits the first symbol's group from the rest of a product, if this declaration allows it.
fn Independence.split(self, product: Product<Text>) -> (Product<Text>, Product<Text>)? {
  claim if result is some((left, right)) {
    @separates_pair(powers_of(left), powers_of(right))
      and not left.is_one()
      and not right.is_one()
      and is_permutation(left.factors + right.factors, product.factors)
  }

  claim (result is not none) == @can_split(product)

  // A symbol that isn't listed may depend on several groups at once, so it holds them together.
  if not product.factors.all(factor => @group_of.has(factor.base)) { return none }
  first = try product.factors.first()
  group = @group_of[first.base]
  if product.factors.all(factor => @group_of[factor.base] == group) { return none }
  product.partition(name => @group_of[name] == group)
}

// Returns the parts whose averages multiply to give this product's. A declaration that splits a
// product also covers its parts, so it doesn't matter which one is tried first.
pub fn independent_parts(product: Product<Text>, declared: [Independence]) -> List<Product<Text>> {
  claim every name: Text {
    total_exponent(result, name) == exponent_in(product.factors, name)
  }

  claim are_separated_in_pairs(result, declared)
  claim every part in result {
    every independence in declared { not independence.can_split(part) }
  }

  // Independence in pairs isn't enough to split a product of three.
  claim if result.size > 1 {
    declared.any(independence => independence.can_split(product))
  }

  // No split changes the average.
  claim every world: World {
    if hold_in(declared, world) { product_of_moments(result, world) == world.moment(product) }
  }

  var parts: List<Product<Text>> = [product], done: Size = 0
  while done < parts.size {
    invariant every name: Text {
      total_exponent(parts, name) == exponent_in(product.factors, name)
    }

    // The parts' averages always multiply to give the product's.
    invariant every world: World {
      if hold_in(declared, world) { product_of_moments(parts, world) == world.moment(product) }
    }

    if split_by_any(parts[done], declared) is some((left, right)) {
      proof split_keeps_separation(parts, done, left, right, declared)
      proof split_keeps_average(parts, done, left, right, declared)
      parts[done] = left
      parts.push(right)
    } else {
      done += 1
    }
  }

  parts
}

fn split_by_any(
  product: Product<Text>,
  declared: [Independence],
) -> (Product<Text>, Product<Text>)? {
  claim (result is not none) == declared.any(independence => independence.can_split(product))
  claim if result is some((left, right)) {
    is_separated_pair(left, right, declared)
      and is_permutation(left.factors + right.factors, product.factors)
  }

  for independence in declared {
    if independence.split(product) is some(halves) { return halves }
  }

  none
}
