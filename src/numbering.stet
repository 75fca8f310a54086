// Gives each assembly a number, keeping the most-used of the old numbers where it can.
import ./tools { ToolNumber }

// How much an old number is used for one assembly. Job steps count first, and then the lists.
pub data Usage { steps: Int, lists: Int }

pub Usage is Ordered

// A number that an assembly has had on some machine.
pub data Wish { number: ToolNumber, usage: Usage }

data Owner { assembly: Size, usage: Usage }

// Takes the wishes of each assembly, and returns its number.
pub fn assign(wishes: [List<Wish>]) -> List<ToolNumber> {
  claim result.size == wishes.size
  claim every i in 0..result.size, j in 0..i { result[i] != result[j] }

  var owners = keep_old_numbers(wishes)
  add_new_numbers(edit owners, wishes)

  var numbers: List<ToolNumber?> = List.filled(wishes.size, none)
  for number, owner in owners {
    invariant every at, slot in numbers {
      if slot is some(given) { owners.get(given)?.assembly == at }
    }

    numbers[owner.assembly] = number
  }

  numbers.map(number => number else panic("every assembly has an old number or a new one"))
}

// Grants wishes from the most used to the least, and at most one for each assembly.
fn keep_old_numbers(wishes: [List<Wish>]) -> Map<ToolNumber, Owner> {
  var queue = List<(Size, Wish)>()
  for assembly, its_wishes in wishes {
    for wish in its_wishes { queue.push((assembly, wish)) }
  }

  queue.sort_by(((_, wish)) => (-wish.usage.steps, -wish.usage.lists, wish.number))

  var owners = Map<ToolNumber, Owner>(), numbered = Set<Size>()
  for (assembly, wish) in queue {
    if numbered.has(assembly) { continue }
    path = path_to_free_number(wish.number, owners, wishes) else continue
    for at in reverse 1..path.size { owners[path[at]] = owners[path[at - 1]] }
    owners[wish.number] = Owner { assembly, usage: wish.usage }
    numbered.add(assembly)
  }

  owners
}

// An owner gives way if it can move to another of its old numbers that's used just as much, whose
// owner may have to give way in turn. Returns that chain of numbers, from `wanted` to a free one.
fn path_to_free_number(
  wanted: ToolNumber,
  owners: Map<ToolNumber, Owner>,
  wishes: [List<Wish>],
) -> List<ToolNumber>? {
  var came_from = Map<ToolNumber, ToolNumber>(), waiting = Deque<ToolNumber>()
  var number = wanted
  while owners.get(number) is some(owner) {
    for other in wishes[owner.assembly] {
      if other.usage == owner.usage and other.number != wanted and not came_from.has(other.number) {
        came_from[other.number] = number
        waiting.push_back(other.number)
      }
    }

    number = try waiting.pop_front()
  }

  var path: List<ToolNumber> = [number]
  while number != wanted {
    number = came_from[number]
    path.push(number)
  }

  path.reversed()
}

// A new number is one that no list has had, so that no old printout calls for it by accident.
fn add_new_numbers(edit owners: Map<ToolNumber, Owner>, wishes: [List<Wish>]) {
  old_numbers = Set.of(wishes.flat_map(its_wishes => its_wishes.map(wish => wish.number)))
  numbered = Set.of(owners.map((_, owner) => owner.assembly))
  var next: ToolNumber = 1
  for assembly in 0..wishes.size {
    if numbered.has(assembly) { continue }
    while old_numbers.has(next) { next += 1 }
    owners[next] = Owner { assembly, usage: Usage { steps: 0, lists: 0 } }
    next += 1
  }
}
