// The library's cutters, or its holders: one entry for each group of equivalent parts.
import ./grouping
import ./measures { Dimension }
import ./tolerances { Tolerances }
import ./tools { Cutter, Holder }

pub trait Part {
  matches(self, other: Self, tolerances: Tolerances) -> Bool

  // What this part adds to how deep a tool can work.
  depth(self) -> Dimension

  sort_key(self) -> (Text, Dimension, Dimension)
}

pub Cutter is Part {
  fn matches(self, other: Cutter, tolerances: Tolerances) -> Bool {
    tolerances.cutters_match(self, other)
  }

  fn depth(self) -> Dimension { @cutting_length else 0 }
  fn sort_key(self) -> (Text, Dimension, Dimension) { (@kind.key, @diameter, @depth()) }
}

pub Holder is Part {
  fn matches(self, other: Holder, tolerances: Tolerances) -> Bool {
    tolerances.holders_match(self, other)
  }

  fn depth(self) -> Dimension { @length else 0 }
  fn sort_key(self) -> (Text, Dimension, Dimension) { (@kind.key, @diameter else 0, @depth()) }
}

pub data Catalog<T: Key> {
  entries: List<T>,
  entry_of: Map<T, Size>,  // For each part in the machines' lists, the entry that stands for it.
}

// A group's entry is its longest member. An average would be a part that nobody owns, and would be
// too short for some of the jobs.
pub fn collect<T: Part + Key + Copy + Owned>(parts: [T], tolerances: Tolerances) -> Catalog<T> {
  claim every part in parts {
    result.entry_of.get(part) is some(at)
      and result.entries.get(at) is some(entry)
      and entry.matches(part, tolerances)
      and entry.depth() >= part.depth()
  }

  // Matching the entry isn't enough, since two parts could lie on either side of it.
  claim every a in parts, b in parts {
    if result.entry_of.get(a) == result.entry_of.get(b) { a.matches(b, tolerances) }
  }

  in_order = Set.of(parts).keys().sorted_by(part => part.sort_key())
  groups = grouping.merge(grouping.singles(in_order), (a, b) => a.matches(b, tolerances))
  prove every group in groups, a in group, b in group { a.matches(b, tolerances) }
  entry_of = group_positions(groups)
  prove every part in parts { entry_of.get(part) is some(at) and groups[at].has(part) }
  Catalog { entries: groups.map(group => longest(group)), entry_of }
}

fn longest<T: Part + Key + Copy>(group: [T]) -> T {
  claim group.has(result) and group.all(part => part.depth() <= result.depth())

  group.max_by(part => part.depth()) else panic("a group has a member")
}

fn group_positions<T: Key + Copy>(groups: [List<T>]) -> Map<T, Size> {
  claim every group in groups, part in group { result.has(part) }
  claim every part, at in result { at < groups.size and groups[at].has(part) }

  var positions = Map<T, Size>()
  for at, group in groups {
    for part in group { positions[part] = at }
  }

  positions
}
