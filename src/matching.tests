import random

const side = 7

// One pair of a rank is worth more than all that the later ranks could add.
const worths = [512, 64, 8, 1]

// `worth` has a row for each left node, with 0 where there's no pair. This tries every choice.
fn greatest_worth(worth: [List<Int>], taken: [Size]) -> Int {
  row = worth.first() else return 0
  var most = greatest_worth(worth[1..], taken)
  for right, gain in row {
    if gain > 0 and not taken.has(right) {
      most = max(most, gain + greatest_worth(worth[1..], taken + [right]))
    }
  }

  most
}

test "no choice of pairs is better" (seed: Int) {
  var rng = random.new(seed), ranks = List.filled(worths.size, List<Pair>())
  var worth = List.filled(side, List.filled(side, 0))
  for _ in 0..rng.below(25) {
    (left, right, rank) = (rng.below(side), rng.below(side), rng.below(worths.size))
    if worth[left][right] > 0 { continue }
    worth[left][right] = worths[rank]
    ranks[rank].push(Pair { left, right })
  }

  var total = 0, taken = Set<Size>()
  for left, partner in best(side, side, ranks) {
    right = partner else continue
    expect worth[left][right] > 0 and not taken.has(right)
    taken.add(right)
    total += worth[left][right]
  }

  expect total == greatest_worth(worth, [])
}

expect best(0, 0, []) == []
