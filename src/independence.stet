// Decides where the average of a product may be split.

import ./problem { Problem }
import ./product { Product, exponent_in }
import ./proofs/averages
import ./proofs/laws
import ./proofs/sums
import ./spec/number { Number, product_over }
import ./spec/world { Powers, World, are_in_other_groups, powers_of }

// One declaration that some groups of symbols are mutually independent. It says nothing about two
// symbols in one group, or about a symbol that it doesn't list.
pub type Independence { group_of: Map<Text, Size> }

pub fn Independence.new(groups: [List<Text>]) -> Independence {
  claim if succeeds {
    every name, index in result.group_of { index < groups.size and groups[index].has(name) }
  }

  claim if succeeds {
    every index, group in groups {
      every name in group { result.group_of.get(name) == index }
    }
  }

  claim if succeeds {
    every world: World { result.holds_in(world) == world.has_independent(groups) }
  } by {
    prove every left: Powers {
      every right: Powers {
        result.separates(left, right) == are_in_other_groups(left, right, groups)
      }
    }
  }

  var group_of = Map<Text, Size>()
  for index, group in groups {
    for name in group {
      if group_of.has(name) { fail Problem.repeated(name) }
      group_of[name] = index
    }
  }

  Independence { group_of }
}

// Whether this declaration lists every symbol of both products, and no group has one of each.
spec fn Independence.separates(self, left: Powers, right: Powers) -> Bool {
  every a in left.factors {
    every b in right.factors {
      @group_of.has(a.base) and @group_of.has(b.base) and @group_of[a.base] != @group_of[b.base]
    }
  }
}

pub spec fn Independence.holds_in(self, world: World) -> Bool {
  opaque
  every left: Powers {
    every right: Powers {
      if @separates(left, right) { world.splits(left, right) }
    }
  }
}

// Whether these declarations are all true of a world.
pub spec fn hold_in(declared: [Independence], world: World) -> Bool {
  opaque
  every independence in declared { independence.holds_in(world) }
}

pub spec fn product_of_moments(parts: [Product<Text>], world: World) -> Number {
  product_over(parts, part => world.moment(part))
}

// Whether this declaration lists every symbol of a product, and not all in one group.
spec fn Independence.can_split(self, product: Product<Text>) -> Bool {
  (every factor in product.factors { @group_of.has(factor.base) })
    and any factor in product.factors {
      @group_of[factor.base] != @group_of[product.factors[0].base]
    }
}

// Splits the first symbol's group from the rest of a product, if this declaration allows it.
fn Independence.split(self, product: Product<Text>) -> (Product<Text>, Product<Text>)? {
  claim if result is some((left, right)) {
    @separates(powers_of(left), powers_of(right))
      and not left.is_one()
      and not right.is_one()
      and is_permutation(left.factors + right.factors, product.factors)
  }

  claim (result is not none) == @can_split(product)

  // A symbol that isn't listed may depend on several groups at once, so it holds them together.
  if not product.factors.all(factor => @group_of.has(factor.base)) { return none }
  first = try product.factors.first()
  group = @group_of[first.base]
  if product.factors.all(factor => @group_of[factor.base] == group) { return none }
  product.partition(name => @group_of[name] == group)
}

// Whether one declaration makes these two products independent of each other.
pub fn are_independent(
  left: Product<Text>,
  right: Product<Text>,
  declared: [Independence],
) -> Bool {
  claim result == are_apart(left, right, declared)
  claim every world: World {
    if result and hold_in(declared, world) { world.splits(powers_of(left), powers_of(right)) }
  }

  declared.any(independence => left.factors.all(a => right.factors.all(b => {
    independence.group_of.get(a.base) is some(a_group)
      and independence.group_of.get(b.base) is some(b_group)
      and a_group != b_group
  })))
}

// Whether this declaration lists every symbol, and no group has symbols from two of the lists.
pub spec fn Independence.is_apart(self, lists: [List<Text>]) -> Bool {
  (every names in lists {
    every name in names { @group_of.has(name) }
  })
    and every j in 0..lists.size {
      every i in 0..j {
        every a in lists[i] {
          every b in lists[j] { @group_of.get(a) != @group_of.get(b) }
        }
      }
    }
}

spec fn Independence.is_used_by(self, group: Size, names: [Text]) -> Bool {
  any name in names { @group_of.get(name) == group }
}

// Whether each list's symbols are independent of all the earlier lists' together.
pub spec fn splits_lists(lists: [List<Text>], world: World) -> Bool {
  every at in 0..lists.size { world.splits_names(joined(lists[..at]), lists[at]) }
}

pub spec fn joined(lists: [List<Text>]) -> [Text] {
  claim every name in result {
    any names in lists { names.has(name) }
  }

  claim every names in lists {
    every name in names { result.has(name) }
  }

  last = lists.last() else return []
  joined(lists[..lists.size - 1]) + last
}

// Whether each list uses only groups of this declaration that no other list does.
pub fn Independence.keeps_apart(self, lists: [List<Text>]) -> Bool {
  claim result == @is_apart(lists)
  claim every world: World {
    if result and @holds_in(world) { splits_lists(lists, world) }
  } by {
    if result and @holds_in(world) { apart_lists_split(self, lists, world) }
  }

  var user_of = Map<Size, Size>()
  for index, names in lists {
    invariant every i in 0..index {
      every name in lists[i] {
        @group_of.get(name) is some(group) and user_of.get(group) == i
      }
    }

    for done, name in names {
      // Each group that's been met is noted with the one list that uses it.
      invariant every group, user in user_of { user <= index and @is_used_by(group, lists[user]) }
      invariant every i in 0..index {
        every earlier in lists[i] {
          @group_of.get(earlier) is some(group) and user_of.get(group) == i
        }
      }

      invariant every earlier in names[..done] {
        @group_of.get(earlier) is some(group) and user_of.get(group) == index
      }

      group = @group_of.get(name) else return false
      if user_of.get(group) is some(user) and user != index { return false }
      user_of[group] = index
    }
  }

  true
}

// Returns the parts whose averages multiply to give this product's. A declaration that splits a
// product also covers its parts, so it doesn't matter which one is tried first.
pub fn independent_parts(product: Product<Text>, declared: [Independence]) -> List<Product<Text>> {
  claim every name: Text {
    total_exponent(result, name) == exponent_in(product.factors, name)
  }

  claim are_all_apart(result, declared)
  claim every part in result {
    every independence in declared { not independence.can_split(part) }
  }

  // Independence in pairs isn't enough to split a product of three.
  claim if result.size > 1 {
    declared.any(independence => independence.can_split(product))
  }

  // No split changes the average.
  claim every world: World {
    if hold_in(declared, world) { product_of_moments(result, world) == world.moment(product) }
  }

  var parts: List<Product<Text>> = [product], done: Size = 0
  while done < parts.size {
    invariant every name: Text {
      total_exponent(parts, name) == exponent_in(product.factors, name)
    }

    // The parts' averages always multiply to give the product's.
    invariant every world: World {
      if hold_in(declared, world) { product_of_moments(parts, world) == world.moment(product) }
    }

    if split_by_any(parts[done], declared) is some((left, right)) {
      proof split_keeps_parts_apart(parts, done, left, right, declared)
      proof split_keeps_average(parts, done, left, right, declared)
      parts[done] = left
      parts.push(right)
    } else {
      done += 1
    }
  }

  parts
}

fn split_by_any(
  product: Product<Text>,
  declared: [Independence],
) -> (Product<Text>, Product<Text>)? {
  claim (result is not none) == declared.any(independence => independence.can_split(product))
  claim if result is some((left, right)) {
    are_apart(left, right, declared)
      and is_permutation(left.factors + right.factors, product.factors)
  }

  for independence in declared {
    if independence.split(product) is some(halves) { return halves }
  }

  none
}

spec fn total_exponent(parts: [Product<Text>], name: Text) -> Int {
  parts.sum(part => exponent_in(part.factors, name))
}

spec fn are_apart(left: Product<Text>, right: Product<Text>, declared: [Independence]) -> Bool {
  any independence in declared { independence.separates(powers_of(left), powers_of(right)) }
}

spec fn are_all_apart(parts: [Product<Text>], declared: [Independence]) -> Bool {
  every i in 0..parts.size {
    every j in 0..parts.size { i == j or are_apart(parts[i], parts[j], declared) }
  }
}

proof fn split_keeps_parts_apart(
  parts: [Product<Text>],
  at: Size,
  left: Product<Text>,
  right: Product<Text>,
  declared: [Independence],
) {
  require at < parts.size, are_all_apart(parts, declared), are_apart(left, right, declared)
  require is_permutation(left.factors + right.factors, parts[at].factors)
  claim are_all_apart(parts.with_item_at(at, left) + [right], declared)

  prove every i in 0..parts.size {
    i == at or (are_apart(left, parts[i], declared) and are_apart(parts[i], left, declared))
  } by {
    if i != at { piece_stays_apart(left, parts[at], parts[i], declared) }
  }

  prove every i in 0..parts.size {
    i == at or (are_apart(right, parts[i], declared) and are_apart(parts[i], right, declared))
  } by {
    // The right half is a piece of the same part, so the same reason applies.
    if i != at { piece_stays_apart(right, parts[at], parts[i], declared) }
  }
}

proof fn piece_stays_apart(
  piece: Product<Text>,
  whole: Product<Text>,
  other: Product<Text>,
  declared: [Independence],
) {
  require are_apart(whole, other, declared)
  require every factor in piece.factors { whole.factors.has(factor) }
  claim are_apart(piece, other, declared) and are_apart(other, piece, declared)
}

proof fn split_keeps_average(
  parts: [Product<Text>],
  at: Size,
  left: Product<Text>,
  right: Product<Text>,
  declared: [Independence],
) {
  require at < parts.size, are_apart(left, right, declared)
  require is_permutation(left.factors + right.factors, parts[at].factors)
  claim every world: World {
    if hold_in(declared, world) {
      product_of_moments(parts.with_item_at(at, left) + [right], world)
        == product_of_moments(parts, world)
    }
  } by {
    averages.moment_splits(world, left, right, parts[at])
    changed = parts.with_item_at(at, left)
    others = parts[..at] + parts[at + 1..]
    sums.product_without(changed, at, part => world.moment(part))
    laws.times_regroups(product_of_moments(others, world), world.moment(left), world.moment(right))
  }
}

proof fn apart_lists_split(independence: Independence, lists: [List<Text>], world: World) {
  require independence.is_apart(lists), independence.holds_in(world)
  claim splits_lists(lists, world)
}
