// Hides controls among a shipment's samples.
import ./grades { Name, Reference }

// What's in a bag. A blank is barren rock, and a duplicate is a second split of the named sample.
pub type Content = sample(Name) | blank | reference(Reference) | duplicate(Name)

// Each group of this many samples, or fewer, gets a blank, a duplicate and two references.
const group_size = 20

// Returns what goes in each bag, in the order of the bags' numbers.
//
// Every order is equally likely. Spacing the controls evenly would give tighter stretches, but then
// a laboratory that spotted one would know where to look for the next. The samples are shuffled
// too, since neighbors in a drill core have like grades, and a control would stand out among them.
pub fn mix(samples: [Name], references: [Reference]) -> List<Content> {
  require not references.is_empty()
  claim every name: Name { result.count_of(:sample(name)) == samples.count_of(name) }

  real: List<Content> = samples.map(name => :sample(name))
  shuffled(real + choose_controls(samples, references))
}

fn choose_controls(samples: [Name], references: [Reference]) -> List<Content> {
  require not references.is_empty()
  claim result.all(content => content is not :sample(_))

  (to_split, in_turn) = (shuffled(copy samples), shuffled(copy references))
  var controls = List<Content>()
  for group in 0..samples.size.ceil_div(group_size) {
    controls.push(:blank)
    controls.push(:duplicate(to_split[group]))
    controls.push(:reference(in_turn[(2 * group) % in_turn.size]))
    controls.push(:reference(in_turn[(2 * group + 1) % in_turn.size]))
  }

  controls
}

// This draws from the Random port and not from a seeded generator, whose output can be predicted.
fn shuffled<T: Equal + Copy>(take items: List<T>) -> List<T> {
  claim is_permutation(result, old items)

  for last in reverse 1..items.size { items.swap(last, Random.below(last + 1)) }
  items
}
