import random

// In these tests, an id's state is just that id.
fn own_ids(numbers: Size) -> List<u16> { List.filled_by(numbers, id => u16(id)) }

test "every number can have an id at once" {
  numbers = each(1, 255, 256, 1 << 16)
  states = own_ids(numbers)
  var directory = Directory(numbers)
  for number in reverse 0..numbers {
    expect directory.find(u16(number)) is none
    expect directory.add(u16(number), states, _ => false) == numbers - 1 - number
  }

  for number in 0..numbers {
    expect directory.find(u16(number)) == u16(numbers - 1 - number)
  }
}

test "flows that come and go use few ids, even behind a run of lasting ones" {
  lasting = each(30, 1000)
  states = own_ids(1 << 16)
  var directory = Directory(1 << 16)
  for number in 0..1 << 16 { _ = directory.add(u16(number), states, id => id >= lasting) }

  // While the sweep passes the lasting ones, each new flow may need a new id.
  expect directory.high_water <= max(spare_ids + lasting / 2, 2 * lasting + 2)
}

type Numbers = Size where 1 <= it <= 700

test "a flow keeps its id until that's stale, and no two flows share one" (
  seed: Int,
  numbers: Numbers,
) {
  states = own_ids(numbers)
  var directory = Directory(numbers), rng = random.new(seed)
  var owners = Map<u16, u16>(), needed = Map<u16, u16>()
  for step in 0..6 * numbers {
    number = u16(rng.below(numbers))
    found = directory.find(number)
    if needed.get(number) is some(id) { expect found == id }
    if found is some(id) { expect owners[id] == number }

    id = found else directory.add(number, states, id => not needed.has(owners[id]))
    if found is none and owners.get(id) is some(last) { expect needed.get(last) != id }
    owners[id] = number
    needed[number] = id

    // Needs grow, fall and grow again.
    if step / (2 * numbers) == 1 {
      for _ in 0..3 { _ = needed.swap_remove(u16(rng.below(numbers))) }
    }
  }
}
