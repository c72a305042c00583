// Decides where the average of a product may be split.

import ./problem { Problem }
import ./product { Product }

// One declaration that some groups of symbols are mutually independent. It says nothing about two
// symbols in one group, or about a symbol that it doesn't list.
pub type Independence { group_of: Map<Text, Size> }

pub fn Independence.new(groups: [List<Text>]) -> Independence {
  claim if succeeds {
    every name, index in result.group_of { index < groups.size and groups[index].has(name) }
  }

  claim if succeeds {
    every index, group in groups {
      every name in group { result.group_of.get(name) == index }
    }
  }

  var group_of = Map<Text, Size>()
  for index, group in groups {
    for name in group {
      if group_of.has(name) { fail Problem.repeated(name) }
      group_of[name] = index
    }
  }

  Independence { group_of }
}

// Whether this declaration lists every symbol of both products, and no group has one of each.
spec fn Independence.separates(self, left: Product<Text>, right: Product<Text>) -> Bool {
  every a in left.factors {
    every b in right.factors {
      @group_of.has(a.base) and @group_of.has(b.base) and @group_of[a.base] != @group_of[b.base]
    }
  }
}

// Splits the first symbol's group from the rest of a product, if this declaration allows it.
fn Independence.split(self, product: Product<Text>) -> (Product<Text>, Product<Text>)? {
  claim if result is some((left, right)) {
    @separates(left, right)
      and not left.is_one()
      and not right.is_one()
      and is_permutation(left.factors + right.factors, product.factors)
  }

  // A symbol that isn't listed may depend on several groups at once, so it holds them together.
  if not product.factors.all(factor => @group_of.has(factor.base)) { return none }
  first = try product.factors.first()
  group = @group_of[first.base]
  if product.factors.all(factor => @group_of[factor.base] == group) { return none }
  product.partition(name => @group_of[name] == group)
}

// Returns the parts whose averages multiply to give this product's. A declaration that splits a
// product also covers its parts, so it doesn't matter which one is tried first.
pub fn independent_parts(product: Product<Text>, declared: [Independence]) -> List<Product<Text>> {
  var parts = List<Product<Text>>(), pending: List<Product<Text>> = [product]
  while pending.pop() is some(part) {
    if split_by_any(part, declared) is some((left, right)) {
      pending.push(right)
      pending.push(left)
    } else {
      parts.push(part)
    }
  }

  parts
}

fn split_by_any(
  product: Product<Text>,
  declared: [Independence],
) -> (Product<Text>, Product<Text>)? {
  for independence in declared {
    if independence.split(product) is some(halves) { return halves }
  }

  none
}
