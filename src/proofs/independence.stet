// What a declaration of independence says, and why splitting by it keeps a product's average.

part of independence

// Whether this declaration lists every symbol of both products, and no group has one of each.
spec fn Independence.separates_pair(self, left: Powers, right: Powers) -> Bool {
  every a in left.factors {
    every b in right.factors {
      @group_of.has(a.base) and @group_of.has(b.base) and @group_of[a.base] != @group_of[b.base]
    }
  }
}

// Whether some declaration separates these two products.
spec fn is_separated_pair(
  left: Product<Text>,
  right: Product<Text>,
  declared: [Independence],
) -> Bool {
  any independence in declared {
    independence.separates_pair(powers_of(left), powers_of(right))
  }
}

spec fn are_separated_in_pairs(parts: [Product<Text>], declared: [Independence]) -> Bool {
  every i in 0..parts.size {
    every j in 0..parts.size { i == j or is_separated_pair(parts[i], parts[j], declared) }
  }
}

// Whether this declaration lists every symbol, and no group has symbols from two of the lists.
pub spec fn Independence.separates_mutually(self, lists: [List<Text>]) -> Bool {
  (every names in lists {
    every name in names { @group_of.has(name) }
  })
    and every j in 0..lists.size {
      every i in 0..j {
        every a in lists[i] {
          every b in lists[j] { @group_of.get(a) != @group_of.get(b) }
        }
      }
    }
}

// Whether this declaration lists every symbol of a product, and not all in one group.
spec fn Independence.can_split(self, product: Product<Text>) -> Bool {
  (every factor in product.factors { @group_of.has(factor.base) })
    and any factor in product.factors {
      @group_of[factor.base] != @group_of[product.factors[0].base]
    }
}

spec fn Independence.is_used_by(self, group: Size, names: [Text]) -> Bool {
  any name in names { @group_of.get(name) == group }
}

pub spec fn Independence.holds_in(self, world: World) -> Bool {
  opaque
  every left: Powers {
    every right: Powers {
      if @separates_pair(left, right) { world.splits(left, right) }
    }
  }
}

// Whether these declarations are all true of a world.
pub spec fn hold_in(declared: [Independence], world: World) -> Bool {
  opaque
  every independence in declared { independence.holds_in(world) }
}

// Whether each list's symbols are independent of all the earlier lists' together.
pub spec fn lists_split_mutually(lists: [List<Text>], world: World) -> Bool {
  every at in 0..lists.size { world.splits_names(joined(lists[..at]), lists[at]) }
}

pub spec fn joined(lists: [List<Text>]) -> [Text] {
  claim every name in result {
    any names in lists { names.has(name) }
  }

  claim every names in lists {
    every name in names { result.has(name) }
  }

  last = lists.last() else return []
  joined(lists[..lists.size - 1]) + last
}

pub spec fn product_of_moments(parts: [Product<Text>], world: World) -> Number {
  product_over(parts, part => world.moment(part))
}

spec fn total_exponent(parts: [Product<Text>], name: Text) -> Int {
  parts.sum(part => exponent_in(part.factors, name))
}

proof fn split_keeps_separation(
  parts: [Product<Text>],
  at: Size,
  left: Product<Text>,
  right: Product<Text>,
  declared: [Independence],
) {
  require at < parts.size,
    are_separated_in_pairs(parts, declared),
    is_separated_pair(left, right, declared)
  require is_permutation(left.factors + right.factors, parts[at].factors)
  claim are_separated_in_pairs(parts.with_item_at(at, left) + [right], declared)

  prove every i in 0..parts.size {
    i == at
      or (is_separated_pair(left, parts[i], declared)
        and is_separated_pair(parts[i], left, declared))
  } by {
    if i != at { piece_stays_separated(left, parts[at], parts[i], declared) }
  }

  prove every i in 0..parts.size {
    i == at
      or (is_separated_pair(right, parts[i], declared)
        and is_separated_pair(parts[i], right, declared))
  } by {
    // The right half is a piece of the same part, so the same reason applies.
    if i != at { piece_stays_separated(right, parts[at], parts[i], declared) }
  }
}

proof fn piece_stays_separated(
  piece: Product<Text>,
  whole: Product<Text>,
  other: Product<Text>,
  declared: [Independence],
) {
  require is_separated_pair(whole, other, declared)
  require every factor in piece.factors { whole.factors.has(factor) }
  claim is_separated_pair(piece, other, declared) and is_separated_pair(other, piece, declared)
}

proof fn split_keeps_average(
  parts: [Product<Text>],
  at: Size,
  left: Product<Text>,
  right: Product<Text>,
  declared: [Independence],
) {
  require at < parts.size, is_separated_pair(left, right, declared)
  require is_permutation(left.factors + right.factors, parts[at].factors)
  claim every world: World {
    if hold_in(declared, world) {
      product_of_moments(parts.with_item_at(at, left) + [right], world)
        == product_of_moments(parts, world)
    }
  } by {
    averages.moment_splits(world, left, right, parts[at])
    changed = parts.with_item_at(at, left)
    others = parts[..at] + parts[at + 1..]
    sums.product_without(changed, at, part => world.moment(part))
    laws.times_regroups(product_of_moments(others, world), world.moment(left), world.moment(right))
  }
}

proof fn separated_lists_split(independence: Independence, lists: [List<Text>], world: World) {
  require independence.separates_mutually(lists), independence.holds_in(world)
  claim lists_split_mutually(lists, world)
}
