import random

fn wish(number: ToolNumber, uses: Int, lists: Int = 1) -> Wish {
  Wish { number, usage: Usage { uses, lists } }
}

test "a number goes to the assembly that most job steps mean by it, and then most lists" {
  expect assign([[wish(12, 3, lists: 4)], [wish(12, 4)]]) == [1, 12]
  expect assign([[wish(12, 3)], [wish(12, 3, lists: 2)]]) == [1, 12]
}

test "the most-used number isn't given up to save two lesser ones" {
  expect assign([[wish(1, 10), wish(2, 6)], [wish(1, 6)]]) == [1, 3]
}

test "owners move to numbers that are just as good, if that lets another keep its own" {
  expect assign([[wish(1, 9), wish(2, 9)], [wish(2, 5), wish(3, 5)], [wish(1, 0)]]) == [2, 3, 1]
}

test "a new number is the lowest that no list has had" {
  largest = Int.max_value()
  expect assign([
    [wish(largest, 2), wish(1, 0), wish(3, 0)],
    [wish(largest, 1)],
    [wish(largest, 1)],
  ]) == [largest, 2, 4]
}

type Few = Int where 0 <= it <= 5
type Uses = Int where 0 <= it <= 2

test "a number is only lost to an assembly that uses it at least as much" (
  drawn: List<(Few, Few, Uses)>,
) {
  var wishes = List.filled(6, List<Wish>())
  for (assembly, below, uses) in drawn {
    if wishes[assembly].all(had => had.number != below + 1) {
      wishes[assembly].push(wish(below + 1, uses))
    }
  }

  numbers = assign(wishes)
  kept = List.filled_by(6, at => wishes[at].first_where(had => had.number == numbers[at])?.usage)
  for assembly, its_wishes in wishes {
    for lost in its_wishes {
      if kept[assembly] is some(own) and own >= lost.usage { continue }
      expect numbers.find(lost.number) is some(winner)
        and kept[winner] is some(usage)
        and usage >= lost.usage
    }
  }
}

// Tries every way to give the assemblies their old numbers.
fn most_kept(wishes: [List<Wish>], taken: [ToolNumber]) -> Int {
  first = wishes.first() else return 0
  var best = most_kept(wishes[1..], taken)
  for option in first {
    if not taken.has(option.number) {
      best = max(best, 1 + most_kept(wishes[1..], taken + [option.number]))
    }
  }

  best
}

test "of numbers that are used equally, as many as possible are kept" (drawn: List<(Few, Few)>) {
  var wishes = List.filled(6, List<Wish>())
  for (assembly, below) in drawn { wishes[assembly].push_unique(wish(below + 1, 0)) }
  var kept = 0
  for assembly, number in assign(wishes) {
    if wishes[assembly].has(wish(number, 0)) { kept += 1 }
  }

  expect kept == most_kept(wishes, [])
}

// Tries every way too. Returns the uses of the numbers that the best way keeps, the greatest first.
fn best_uses(wishes: [List<Wish>], taken: [ToolNumber]) -> List<Usage> {
  first = wishes.first() else return []
  var best = best_uses(wishes[1..], taken)
  for option in first {
    if taken.has(option.number) { continue }
    kept = (best_uses(wishes[1..], taken + [option.number]) + [option.usage]).sorted().reversed()
    if kept > best { best = kept }
  }

  best
}

test "no more of the most-used numbers could be kept, and then of the next, and so on" (seed: Int) {
  var rng = random.new(seed), wishes = List.filled(6, List<Wish>())
  for edit its_wishes in wishes {
    for number in 1..=6 {
      if rng.below(3) == 0 {
        its_wishes.push(wish(number, rng.below(2), lists: 1 + rng.below(2)))
      }
    }
  }

  var kept = List<Usage>()
  for assembly, number in assign(wishes) {
    kept += wishes[assembly].filter(had => had.number == number).map(had => had.usage)
  }

  expect kept.sorted().reversed() == best_uses(wishes, [])
}

test "a number above the highest is given up, however much it's used, and gives no advantage" {
  expect assign_up_to(32, [[wish(32, 1)], [wish(33, 9)]]) == [32, 1]
  expect assign_up_to(32, [[wish(5, 1)], [wish(101, 9), wish(5, 2)]]) == [1, 5]
  expect assign_up_to(32, [[wish(5, 2)], [wish(101, 9), wish(5, 1)]]) == [5, 1]
}

test "the highest number can be handed out, but not the next" {
  wishes: List<List<Wish>> = [[wish(1, 2)], [wish(1, 1)], [wish(40, 0)]]
  expect assign_up_to(3, wishes) == [1, 2, 3]
  expect assign_up_to(2, wishes) fails TooFewNumbers { highest: 2, assemblies: 3, retired: 0 }
}

test "no number goes to a stranger, and no more-used one is given up, to make the assemblies fit" {
  wishes: List<List<Wish>> = [[wish(1, 2), wish(2, 1)], [wish(each(1, 101), 1)]]
  expect assign_up_to(3, wishes) == [1, 3]
  expect assign_up_to(2, wishes) fails TooFewNumbers { highest: 2, assemblies: 2, retired: 1 }
}

test "the numbers up to the highest are kept as well as they can be, and the rest are the lowest" (
  seed: Int,
) {
  var rng = random.new(seed), wishes = List.filled(1 + rng.below(6), List<Wish>())
  highest = 1 + rng.below(9)
  var allowed = copy wishes, free = List.filled_by(highest, at => at + 1)
  for assembly in 0..wishes.size {
    for number in 1..=8 {
      if rng.below(4) > 0 { continue }
      drawn = wish(number, rng.below(2), lists: 1 + rng.below(2))
      wishes[assembly].push(drawn)
      if number <= highest { allowed[assembly].push(drawn) }
      free.retain(other => other != number)
    }
  }

  best = best_uses(allowed, [])
  if best.size + free.size < wishes.size {
    expect assign_up_to(highest, wishes) fails TooFewNumbers { .. }
    return
  }

  var kept = List<Usage>(), new_numbers = List<Int>()
  for assembly, number in assign_up_to(highest, wishes) {
    if allowed[assembly].first_where(had => had.number == number) is some(had) {
      kept.push(had.usage)
    } else {
      new_numbers.push(number)
    }
  }

  expect kept.sorted().reversed() == best
  expect new_numbers == free[..wishes.size - best.size]
}
