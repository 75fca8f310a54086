// Gives each assembly a number, keeping the most-used of the old numbers where it can.
import ./matching { Pair }
import ./tools { ToolNumber }

// How much an old number is used for one assembly. Its uses in job steps and programs count first,
// and then the lists that have it.
pub data Usage { uses: Int, lists: Int }

pub Usage is Ordered

// A number that an assembly has had on some machine.
pub data Wish { number: ToolNumber, usage: Usage }

data Owner { assembly: Size, usage: Usage }

type Owners = Map<ToolNumber, Owner>

// The assembly with these wishes has had this number, and uses it at least this much.
pub spec fn uses_as_much(wishes: [Wish], number: ToolNumber, usage: Usage) -> Bool {
  any wish in wishes { wish.number == number and wish.usage >= usage }
}

// An old number is given up only for one that's used as much, or to a rival that uses it as much.
spec fn is_settled(
  wish: Wish,
  assembly: Size,
  wishes: [List<Wish>],
  numbers: [ToolNumber],
) -> Bool {
  uses_as_much(wishes[assembly], numbers[assembly], wish.usage) or any rival, number in numbers {
    number == wish.number and uses_as_much(wishes[rival], number, wish.usage)
  }
}

// No old number comes to mean an assembly that never had it.
spec fn go_to_no_stranger(numbers: [ToolNumber], wishes: [List<Wish>]) -> Bool {
  every assembly, number in numbers {
    wishes[assembly].any(wish => wish.number == number) or is_new(number, wishes)
  }
}

// The assemblies need more numbers than there are. The retired ones are old numbers up to `highest`
// that no assembly keeps, and that can't go to another.
pub data TooFewNumbers { highest: ToolNumber, assemblies: Size, retired: Size }

// As `assign`, but gives up every old number above `highest`, and hands out none there.
pub fn assign_up_to(highest: ToolNumber, wishes: [List<Wish>]) -> List<ToolNumber> {
  claim if succeeds {
    result.size == wishes.size and result.all(number => number <= highest)
  }

  claim if succeeds {
    every i in 0..result.size, j in 0..i { result[i] != result[j] }
  }

  claim if succeeds {
    every assembly, its_wishes in wishes, wish in its_wishes {
      wish.number > highest or is_settled(wish, assembly, wishes, result)
    }
  }

  claim if succeeds { go_to_no_stranger(result, wishes) }

  allowed = wishes.map(its_wishes => its_wishes.filter(wish => wish.number <= highest))
  numbers = assign(allowed)
  if numbers.any(number => number > highest) {
    retired = old_numbers_in(allowed).difference(Set.of(numbers)).size
    fail TooFewNumbers { highest, assemblies: wishes.size, retired }
  }

  numbers
}

// Where the old numbers and the new ones are low enough anyway, the limit changes none.
pub proof fn high_limit_changes_nothing(highest: ToolNumber, wishes: [List<Wish>]) {
  require every its_wishes in wishes, wish in its_wishes { wish.number <= highest }
  require assign(wishes).all(number => number <= highest)
  claim assign_up_to(highest, wishes) == assign(wishes)
}

// Takes the wishes of each assembly, and returns its number.
pub fn assign(wishes: [List<Wish>]) -> List<ToolNumber> {
  claim result.size == wishes.size
  claim every i in 0..result.size, j in 0..i { result[i] != result[j] }
  claim every assembly, its_wishes in wishes, wish in its_wishes {
    is_settled(wish, assembly, wishes, result)
  }

  claim go_to_no_stranger(result, wishes)

  var owners = keep_old_numbers(wishes)
  spec kept = owners
  add_new_numbers(edit owners, wishes)

  var numbers: List<ToolNumber?> = List.filled(wishes.size, none)
  for number, owner in owners {
    invariant every at, slot in numbers {
      if slot is some(given) { owners.get(given)?.assembly == at }
    }

    numbers[owner.assembly] = number
  }

  assigned =
    numbers.map(number => number else panic("every assembly has an old number or a new one"))
  prove every number, owner in kept { assigned[owner.assembly] == number }
  assigned
}

spec fn is_new(number: ToolNumber, wishes: [List<Wish>]) -> Bool {
  every its_wishes in wishes, wish in its_wishes { wish.number != number }
}

spec fn wishes_for(owner: Owner, number: ToolNumber, wishes: [List<Wish>]) -> Bool {
  owner.assembly < wishes.size and wishes[owner.assembly].has(Wish { number, usage: owner.usage })
}

spec fn have_one_each(owners: Owners) -> Bool {
  every a, first in owners, b, second in owners { first.assembly != second.assembly or a == b }
}

// The assembly has a number that's used at least this much.
spec fn is_content(assembly: Size, usage: Usage, owners: Owners) -> Bool {
  any _, owner in owners { owner.assembly == assembly and owner.usage >= usage }
}

spec fn is_outbid(wish: Wish, owners: Owners) -> Bool {
  owners.get(wish.number) is some(owner) and owner.usage >= wish.usage
}

// Grants wishes from the most used to the least, and at most one for each assembly.
fn keep_old_numbers(wishes: [List<Wish>]) -> Owners {
  claim have_one_each(result)
    and every number, owner in result { wishes_for(owner, number, wishes) }
  claim every assembly, its_wishes in wishes, wish in its_wishes {
    is_content(assembly, wish.usage, result) or is_outbid(wish, result)
  }

  var owners: Owners = Map(), numbered = Set<Size>()
  queue = most_used_first(wishes)
  for at, (assembly, wish) in queue {
    invariant have_one_each(owners)
    invariant every number, owner in owners { wishes_for(owner, number, wishes) }
    invariant every _, owner in owners { numbered.has(owner.assembly) }
    invariant every one in numbered {
      any _, owner in owners { owner.assembly == one }
    }

    invariant every _, owner in owners, later in at..queue.size {
      owner.usage >= queue[later].1.usage
    }

    invariant every done in 0..at {
      is_content(queue[done].0, queue[done].1.usage, owners) or is_outbid(queue[done].1, owners)
    }

    if numbered.has(assembly) or owners.has(wish.number) { continue }
    owners[wish.number] = Owner { assembly, usage: wish.usage }
    numbered.add(assembly)
  }

  owners
}

// Returns each wish with its assembly.
fn most_used_first(wishes: [List<Wish>]) -> List<(Size, Wish)> {
  claim every assembly, its_wishes in wishes, wish in its_wishes {
    any queued in result { queued.0 == assembly and queued.1 == wish }
  }

  claim every queued in result { queued.0 < wishes.size and wishes[queued.0].has(queued.1) }
  claim every i in 0..result.size, j in 0..i { result[j].1.usage >= result[i].1.usage }

  var queue = List<(Size, Wish)>()
  for assembly, its_wishes in wishes {
    for wish in its_wishes { queue.push((assembly, wish)) }
  }

  preferred = tie_breaks(wishes)
  queue.sort_by(((assembly, wish)) => {
    (-wish.usage.uses, -wish.usage.lists, preferred[assembly] != wish.number)
  })

  queue
}

// Who wins a tie decides which of the lesser numbers can still be kept. Returns the old number that
// each assembly has in a best outcome.
fn tie_breaks(wishes: [List<Wish>]) -> List<ToolNumber?> {
  numbers = old_numbers_in(wishes).keys().sorted()
  var pairs_by_usage = Map<Usage, List<Pair>>()
  for assembly, its_wishes in wishes {
    for wish in its_wishes {
      position = numbers.partition_point(number => number < wish.number)
      pairs_by_usage.get_or_insert(wish.usage, []).push(Pair { left: assembly, right: position })
    }
  }

  ranks = pairs_by_usage.keys().sorted().reversed().map(usage => pairs_by_usage[usage])
  matching.best(wishes.size, numbers.size, ranks).map(partner => partner.map(at => numbers[at]))
}

fn old_numbers_in(wishes: [List<Wish>]) -> Set<ToolNumber> {
  Set.of(wishes.flat_map(its_wishes => its_wishes.map(wish => wish.number)))
}

// A new number is one that no list has had, so that no old printout calls for it by accident.
fn add_new_numbers(edit owners: Owners, wishes: [List<Wish>]) {
  proved require every number, owner in owners { wishes_for(owner, number, wishes) }
  claim every number, owner in old owners { owners.get(number) == owner }
  claim every number, owner in owners {
    (old owners).get(number) == owner
      or (is_new(number, wishes)
        and every _, other in old owners { other.assembly != owner.assembly })
  }

  old_numbers = old_numbers_in(wishes)
  numbered = Set.of(owners.map((_, owner) => owner.assembly))
  prove every its_wishes in wishes, wish in its_wishes { old_numbers.has(wish.number) }

  var next: ToolNumber = 1
  for assembly in 0..wishes.size {
    if numbered.has(assembly) { continue }
    while old_numbers.has(next) { next += 1 }
    owners[next] = Owner { assembly, usage: Usage { uses: 0, lists: 0 } }
    next += 1
  }
}
