const low = Reference { name: "low", copper: 0.5, deviation: 0.01 }
const high = Reference { name: "high", copper: 4, deviation: 0.1 }

fn names(count: Size) -> List<Name> { List.filled_by(count, i => Name("S{i}")) }

test "every 20 samples, or fewer, get a blank, a duplicate and two references" {
  (count, groups) = each((1, 1), (20, 1), (21, 2), (200, 10))
  bags = mix(names(count), [low, high])
  expect bags.size == count + 4 * groups
  expect names(count).all(name => bags.count(bag => bag == :sample(name)) == 1)
  expect bags.count(bag => bag is :blank) == groups
  expect bags.count(bag => bag == :reference(low)) == groups
  expect bags.count(bag => bag == :reference(high)) == groups
  expect names(count).count(name => bags.has(:duplicate(name))) == groups
}

// Each count should be near 1,000, with a standard deviation of 31.
test "a bag's number says nothing about what's in it, or in the next bag" {
  var counts = Map<(Int, Text), Int>()
  for _ in 0..20_000 {
    bags = mix(names(1), [low, high])
    for at in 1..bags.size { counts.increment((at, "{bags[at - 1]} {bags[at]}")) }
  }

  expect counts.size == 4 * 20
  expect counts.all((_, count) => 800 < count < 1_200)
}

test "any sample may be the one that's duplicated" {
  var chosen = Set<Text>()
  for _ in 0..300 {
    for bag in mix(names(5), [low]) {
      if bag is :duplicate(name) { chosen.add(name) }
    }
  }

  expect chosen.size == 5
}
