// Puts items into groups in which every pair fits. Being within tolerance doesn't carry over from
// one pair to the next, so fitting one member of a group isn't enough.

pub spec fn has_no_repeats<T: Key>(items: [T]) -> Bool {
  every i in 0..items.size, j in 0..i { items[i] != items[j] }
}

// No item is in two groups, or twice in one.
pub spec fn are_disjoint<T: Key>(groups: [List<T>]) -> Bool {
  (every group in groups { has_no_repeats(group) })
    and every i in 0..groups.size, j in 0..i, a in groups[i], b in groups[j] { a != b }
}

pub fn singles<T: Key + Copy>(items: [T]) -> List<List<T>> {
  claim every item: T { result.any(group => group.has(item)) == items.has(item) }
  claim result.all(group => group.size == 1)
  claim if has_no_repeats(items) { are_disjoint(result) }

  items.map(item => List.filled(1, item))
}

// Adds each group to the first earlier one that it fits. `fits` is asked about a pair in one order
// only, so the order mustn't matter to it.
pub fn merge<T: Key + Copy>(groups: [List<T>], fits: fn(T, T) -> Bool) -> List<List<T>> {
  claim every item: T {
    result.any(group => group.has(item)) == groups.any(group => group.has(item))
  }

  claim if are_disjoint(groups) { are_disjoint(result) }
  claim if groups.all(group => group.size > 0) { result.all(group => group.size > 0) }
  claim if every group in groups, a in group, b in group { fits(a, b) or fits(b, a) } {
    every group in result, a in group, b in group { fits(a, b) or fits(b, a) }
  }

  // No two groups are left that could have merged.
  claim every i in 0..result.size, j in 0..i {
    any a in result[j], b in result[i] { not fits(a, b) }
  }

  var merged = List<List<T>>()
  for next, group in groups {
    invariant if are_disjoint(groups) {
      are_disjoint(merged)
        and every done in merged, a in done, later in next..groups.size, b in groups[later] {
          a != b
        }
    }

    home = merged.find_where(members => members.all(a => group.all(b => fits(a, b))))
    if home is some(at) { merged[at].extend(group) } else { merged.push(group) }
  }

  merged
}
