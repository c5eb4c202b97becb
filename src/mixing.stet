// Hides controls among a shipment's samples.
import ./grades { Name, Reference }

// What's in a bag. A blank is barren rock, and a duplicate is a second split of the named sample.
pub type Content = sample(Name) | blank | reference(Reference) | duplicate(Name)

// Each group of this many samples, or fewer, gets a blank, a duplicate and two references.
const group_size = 20

// Returns what goes in each bag, in the order of the bags' numbers.
//
// Every order is equally likely. Spacing the controls evenly would give tighter stretches, but then
// a laboratory that spotted one would know where to look for the next. The samples are shuffled
// too, since neighbors in a drill core have like grades, and a control would stand out among them.
pub fn mix(samples: [Name], references: [Reference]) -> List<Content> {
  require not references.is_empty()
  claim every name: Name { result.count_of(:sample(name)) == samples.count_of(name) }
  claim has_controls_for(result, samples, references)

  // This is all that a laboratory is told.
  claim result.size == bag_count_for(samples.size)

  real: List<Content> = samples.map(name => :sample(name))
  shuffled(real + choose_controls(samples, references))
}

// README.md's numbers are written out here, so that a change to `group_size` is noticed.
spec fn group_count_for(sample_count: Int) -> Int { (sample_count + 19) / 20 }

pub spec fn bag_count_for(sample_count: Int) -> Int {
  sample_count + 4 * group_count_for(sample_count)
}

// Each group has its four controls. Only the samples given are split, none of them twice, and only
// the references given are used.
pub spec fn has_controls_for(bags: [Content], samples: [Name], references: [Reference]) -> Bool {
  groups = group_count_for(samples.size)
  bags.count(bag => bag is :blank) == groups
    and bags.count(bag => bag is :duplicate(_)) == groups
    and bags.count(bag => bag is :reference(_)) == 2 * groups
    and (every name: Name { bags.count_of(:duplicate(name)) <= samples.count_of(name) })
    and every bag in bags {
      if bag is :reference(used) { references.has(used) }
    }
}

fn choose_controls(samples: [Name], references: [Reference]) -> List<Content> {
  require not references.is_empty()
  claim result.all(content => content is not :sample(_))
  claim has_controls_for(result, samples, references)
  claim result.size == 4 * group_count_for(samples.size)

  (to_split, in_turn) = (shuffled(copy samples), shuffled(copy references))
  var controls = List<Content>()
  for group in 0..samples.size.ceil_div(group_size) {
    invariant controls.count(bag => bag is :blank) == group
    invariant controls.count(bag => bag is :duplicate(_)) == group
    invariant controls.count(bag => bag is :reference(_)) == 2 * group
    invariant every name: Name {
      controls.count_of(:duplicate(name)) == to_split[..group].count_of(name)
    }

    invariant every bag in controls {
      if bag is :reference(used) { references.has(used) }
    }

    controls.push(:blank)
    controls.push(:duplicate(to_split[group]))
    controls.push(:reference(in_turn[(2 * group) % in_turn.size]))
    controls.push(:reference(in_turn[(2 * group + 1) % in_turn.size]))
  }

  controls
}

// This draws from the Random port and not from a seeded generator, whose output can be predicted.
fn shuffled<T: Equal + Copy>(take items: List<T>) -> List<T> {
  claim is_permutation(result, old items)

  for last in reverse 1..items.size { items.swap(last, Random.below(last + 1)) }
  items
}
