// Gives each assembly a number, keeping the most-used of the old numbers where it can.
import ./grouping { has_no_repeats }
import ./tools { ToolNumber }

// How much an old number is used for one assembly. Job steps count first, and then the lists.
pub data Usage { steps: Int, lists: Int }

pub Usage is Ordered

// A number that an assembly has had on some machine.
pub data Wish { number: ToolNumber, usage: Usage }

data Owner { assembly: Size, usage: Usage }

type Owners = Map<ToolNumber, Owner>

// The assembly with these wishes has had this number, and uses it at least this much.
pub spec fn uses_as_much(wishes: [Wish], number: ToolNumber, usage: Usage) -> Bool {
  any wish in wishes { wish.number == number and wish.usage >= usage }
}

// Takes the wishes of each assembly, and returns its number.
pub fn assign(wishes: [List<Wish>]) -> List<ToolNumber> {
  claim result.size == wishes.size
  claim every i in 0..result.size, j in 0..i { result[i] != result[j] }

  // An old number is given up only for one that's used as much, or to a rival that uses it as much.
  claim every assembly, its_wishes in wishes, wish in its_wishes {
    uses_as_much(its_wishes, result[assembly], wish.usage) or any rival, number in result {
      number == wish.number and uses_as_much(wishes[rival], number, wish.usage)
    }
  }

  // No old number comes to mean an assembly that never had it.
  claim every assembly, number in result {
    wishes[assembly].any(wish => wish.number == number) or is_new(number, wishes)
  }

  var owners = keep_old_numbers(wishes)
  spec kept = owners
  add_new_numbers(edit owners, wishes)

  var numbers: List<ToolNumber?> = List.filled(wishes.size, none)
  for number, owner in owners {
    invariant every at, slot in numbers {
      if slot is some(given) { owners.get(given)?.assembly == at }
    }

    numbers[owner.assembly] = number
  }

  assigned =
    numbers.map(number => number else panic("every assembly has an old number or a new one"))
  prove every number, owner in kept { assigned[owner.assembly] == number }
  assigned
}

spec fn is_new(number: ToolNumber, wishes: [List<Wish>]) -> Bool {
  every its_wishes in wishes, wish in its_wishes { wish.number != number }
}

spec fn wishes_for(owner: Owner, number: ToolNumber, wishes: [List<Wish>]) -> Bool {
  owner.assembly < wishes.size and wishes[owner.assembly].has(Wish { number, usage: owner.usage })
}

spec fn have_one_each(owners: Owners) -> Bool {
  every a, first in owners, b, second in owners { first.assembly != second.assembly or a == b }
}

// The assembly has a number that's used at least this much.
spec fn is_content(assembly: Size, usage: Usage, owners: Owners) -> Bool {
  any _, owner in owners { owner.assembly == assembly and owner.usage >= usage }
}

spec fn is_outbid(wish: Wish, owners: Owners) -> Bool {
  owners.get(wish.number) is some(owner) and owner.usage >= wish.usage
}

// Grants wishes from the most used to the least, and at most one for each assembly.
fn keep_old_numbers(wishes: [List<Wish>]) -> Owners {
  claim have_one_each(result)
    and every number, owner in result { wishes_for(owner, number, wishes) }
  claim every assembly, its_wishes in wishes, wish in its_wishes {
    is_content(assembly, wish.usage, result) or is_outbid(wish, result)
  }

  // A number whose owner couldn't give way stays with that owner, or it could go to a lesser wish.
  var owners: Owners = Map(), numbered = Set<Size>(), settled = Set<ToolNumber>()
  queue = most_used_first(wishes)
  for at, (assembly, wish) in queue {
    invariant have_one_each(owners)
    invariant every number, owner in owners { wishes_for(owner, number, wishes) }
    invariant every _, owner in owners { numbered.has(owner.assembly) }
    invariant every one in numbered {
      any _, owner in owners { owner.assembly == one }
    }

    invariant every _, owner in owners, later in at..queue.size {
      owner.usage >= queue[later].1.usage
    }

    invariant every number in settled { owners.has(number) }
    invariant every done in 0..at {
      is_content(queue[done].0, queue[done].1.usage, owners)
        or (settled.has(queue[done].1.number) and is_outbid(queue[done].1, owners))
    }

    if numbered.has(assembly) or settled.has(wish.number) { continue }
    if grant(edit owners, wish.number, Owner { assembly, usage: wish.usage }, settled, wishes) {
      numbered.add(assembly)
    } else {
      settled.add(wish.number)
    }
  }

  owners
}

// Returns each wish with its assembly.
fn most_used_first(wishes: [List<Wish>]) -> List<(Size, Wish)> {
  claim every assembly, its_wishes in wishes, wish in its_wishes {
    any queued in result { queued.0 == assembly and queued.1 == wish }
  }

  claim every queued in result { queued.0 < wishes.size and wishes[queued.0].has(queued.1) }
  claim every i in 0..result.size, j in 0..i { result[j].1.usage >= result[i].1.usage }

  var queue = List<(Size, Wish)>()
  for assembly, its_wishes in wishes {
    for wish in its_wishes { queue.push((assembly, wish)) }
  }

  queue.sort_by(((_, wish)) => (-wish.usage.steps, -wish.usage.lists, wish.number))
  queue
}

// Returns false if the number has an owner that can't give way.
fn grant(
  edit owners: Owners,
  wanted: ToolNumber,
  newcomer: Owner,
  settled: Set<ToolNumber>,
  wishes: [List<Wish>],
) -> Bool {
  proved require have_one_each(owners)
    and not settled.has(wanted)
    and wishes_for(newcomer, wanted, wishes)
  proved require every number, owner in owners {
    wishes_for(owner, number, wishes) and owner.assembly != newcomer.assembly
  }

  claim if result {
    owners.get(wanted) == newcomer
  } else {
    owners.has(wanted) and identical(owners, old owners)
  }

  claim have_one_each(owners)
    and every number, owner in owners { wishes_for(owner, number, wishes) }
  claim every number in settled { owners.get(number) == (old owners).get(number) }

  // Those who give way lose nothing by it.
  claim every _, before in old owners {
    any _, owner in owners { owner == before }
  }

  claim every _, owner in owners {
    owner == newcomer or any _, before in old owners { owner == before }
  }

  path = path_from_free_number(wanted, owners, settled, wishes) else return false
  move_along(edit owners, path, newcomer)
  true
}

// Each number of the path goes to the owner of the next, and the last to the newcomer.
fn move_along(edit owners: Owners, path: [ToolNumber], newcomer: Owner) {
  proved require path.size > 0 and has_no_repeats(path)
  claim every at in 1..path.size { owners.get(path[at - 1]) == (old owners).get(path[at]) }
  claim owners.get(path[path.size - 1]) == newcomer
  claim every other: ToolNumber {
    path.has(other) or owners.get(other) == (old owners).get(other)
  }

  for at in 1..path.size {
    invariant every done in 1..at { owners.get(path[done - 1]) == (old owners).get(path[done]) }
    invariant every other: ToolNumber {
      path[..at - 1].has(other) or owners.get(other) == (old owners).get(other)
    }

    owners[path[at - 1]] = owners[path[at]]
  }

  owners[path[path.size - 1]] = newcomer
}

spec fn can_move(from: ToolNumber, to: ToolNumber, owners: Owners, wishes: [List<Wish>]) -> Bool {
  owners.get(from) is some(owner) and wishes_for(owner, to, wishes)
}

// An owner gives way if it can move to another of its old numbers that's used just as much, whose
// owner may have to give way in turn. Returns that chain of numbers, from a free one to `wanted`.
fn path_from_free_number(
  wanted: ToolNumber,
  owners: Owners,
  settled: Set<ToolNumber>,
  wishes: [List<Wish>],
) -> List<ToolNumber>? {
  claim if result is some(path) {
    path.last() == wanted
      and not owners.has(path[0])
      and has_no_repeats(path)
      and every at in 1..path.size {
        can_move(path[at], path[at - 1], owners, wishes) and not settled.has(path[at - 1])
      }
  } else {
    owners.has(wanted)
  }

  var came_from = Map<ToolNumber, ToolNumber>(), waiting = Deque<ToolNumber>()
  var number = wanted
  while owners.get(number) is some(owner) {
    invariant number == wanted or owners.has(wanted)
    invariant every to, from in came_from {
      can_move(from, to, owners, wishes) and not settled.has(to)
    }

    for other in wishes[owner.assembly] {
      if other.usage != owner.usage or settled.has(other.number) { continue }
      if other.number != wanted and not came_from.has(other.number) {
        came_from[other.number] = number
        waiting.push_back(other.number)
      }
    }

    number = try waiting.pop_front()
  }

  var path: List<ToolNumber> = [number]
  while number != wanted {
    invariant path.last() == number and not owners.has(path[0])
    invariant every to, from in came_from {
      can_move(from, to, owners, wishes) and not settled.has(to)
    }

    invariant has_no_repeats(path[..path.size - 1])
    invariant every at in 1..path.size {
      can_move(path[at], path[at - 1], owners, wishes)
        and not settled.has(path[at - 1])
        and not came_from.has(path[at - 1])
        and path[at - 1] != wanted
    }

    number = came_from.swap_remove(number) else panic("the search reached each number once")
    path.push(number)
  }

  path
}

// A new number is one that no list has had, so that no old printout calls for it by accident.
fn add_new_numbers(edit owners: Owners, wishes: [List<Wish>]) {
  proved require every number, owner in owners { wishes_for(owner, number, wishes) }
  claim every number, owner in old owners { owners.get(number) == owner }
  claim every number, owner in owners {
    (old owners).get(number) == owner
      or (is_new(number, wishes)
        and every _, other in old owners { other.assembly != owner.assembly })
  }

  old_numbers = Set.of(wishes.flat_map(its_wishes => its_wishes.map(wish => wish.number)))
  numbered = Set.of(owners.map((_, owner) => owner.assembly))
  prove every its_wishes in wishes, wish in its_wishes { old_numbers.has(wish.number) }

  var next: ToolNumber = 1
  for assembly in 0..wishes.size {
    if numbered.has(assembly) { continue }
    while old_numbers.has(next) { next += 1 }
    owners[next] = Owner { assembly, usage: Usage { steps: 0, lists: 0 } }
    next += 1
  }
}
