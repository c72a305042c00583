// Why the means and variances of independent parts give those of their sum and their product.

part of averaging

spec fn are_apart(parts: [Factored], world: World) -> Bool {
  every at in 0..parts.size { parts[at].is_apart_from(parts[..at], world) }
}

proof fn names_keep_parts_apart(parts: [Factored], lists: [List<Text>]) {
  require lists.size == parts.size
  require every at in 0..parts.size {
    every world: World { uses_only(parts[at].terms(world), lists[at]) }
  }

  claim every world: World {
    if world.is_distribution() and splits_lists(lists, world) { are_apart(parts, world) }
  } by {
    if world.is_distribution() and splits_lists(lists, world) {
      prove every at in 0..parts.size { parts[at].is_apart_from(parts[..at], world) } by {
        names = joined(lists[..at])
        prove every i in 0..at { uses_only(parts[i].terms(world), names) } by {
          prove every name in lists[i] { names.has(name) }
        }

        part_is_apart(parts[..at], names, parts[at], lists[at], world)
      }
    }
  }
}
