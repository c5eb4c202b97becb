const low = Reference { name: "low", copper: 0.5, deviation: 0.01 }
const high = Reference { name: "high", copper: 4, deviation: 0.1 }

fn names(count: Size) -> List<Name> { List.filled_by(count, i => Name("S{i}")) }

test "every 20 samples, or fewer, get a blank, a duplicate and two references" {
  (count, groups) = each((1, 1), (20, 1), (21, 2), (200, 10))
  bags = mix(names(count), [low, high])
  expect bags.size == count + 4 * groups
  expect names(count).all(name => bags.count(bag => bag == :sample(name)) == 1)
  expect bags.count(bag => bag is :blank) == groups
  expect bags.count(bag => bag == :reference(low)) == groups
  expect bags.count(bag => bag == :reference(high)) == groups
  expect names(count).count(name => bags.has(:duplicate(name))) == groups
}

// Each count should be near 1,000, with a standard deviation of 31.
test "a bag's number says nothing about what's in it, or in the next bag" {
  var counts = Map<(Int, Text), Int>()
  for _ in 0..20_000 {
    bags = mix(names(1), [low, high])
    for at in 1..bags.size { counts.increment((at, "{bags[at - 1]} {bags[at]}")) }
  }

  expect counts.size == 4 * 20
  expect counts.all((_, count) => 800 < count < 1_200)
}

test "any sample may be the one that's duplicated" {
  var chosen = Set<Text>()
  for _ in 0..300 {
    for bag in mix(names(5), [low]) {
      if bag is :duplicate(name) { chosen.add(name) }
    }
  }

  expect chosen.size == 5
}

// If the draws are fair, then so is the shuffle.
test "each of the 120 ways that the draws can fall gives five items a different order" {
  var orders = Set<List<Int>>()
  for way in 0..120 {
    var rest = way
    for choices in [5, 4, 3, 2] {
      Random.below.answer_next(rest % choices)
      rest /= choices
    }

    orders.add(shuffled([1, 2, 3, 4, 5]))
  }

  expect orders.size == 120
  expect Random.below.calls.size == 4 * 120
  expect Random.below.calls.chunks(4).all(draws => draws.map(it => it.args.n) == [5, 4, 3, 2])
}

// A sixth of the bags are controls. So each bag should be one 200 times, with a standard deviation
// of 13, and controls should be neighbors as often as chance has it.
test "in a large shipment, no bag is likelier than another to be a control" {
  samples = names(100)
  var as_control = List.filled(120, 0), neighbors = 0
  for _ in 0..1_200 {
    bags = mix(samples, [low, high])
    for at, bag in bags {
      if bag is :sample(_) { continue }
      as_control[at] += 1
      if at > 0 and bags[at - 1] is not :sample(_) { neighbors += 1 }
    }
  }

  expect as_control.all(count => 135 < count < 265)
  expect 3_500 < neighbors < 4_100  // The mean is 1,200 × 20 × 19 / 120, or 3,800.
}
