// Writes a run as text, for the tests of how runs are judged.
import ./controls { Assay, Bag }
import ./grades { Copper, Name, Percent, Reference }
import ./mixing { Content }

// Each word is a bag and its reading, in testing order: `blank=0`, `ref=2.01` for a reference of
// 2% with a deviation of 0.05, `ref2=2.01` for another with the same figures, `a=1.2` for the
// sample a, and `a'=1.2` for its duplicate. The bags are numbered in the same order, unless `bags`
// gives their numbers.
pub fn run_of(text: Str, bags: [Int] = []) -> List<Assay> {
  words = text.words().list()
  var contents = List.filled(words.size, Content.blank), readings = List<(Bag, Copper)>()
  for turn, word in words {
    (label, reading) = word.cut('=')
    bag = Bag(bags.get(turn) else turn + 1)
    contents[bag - 1] = content_of(label)
    percent = Percent.read(reading else "") else panic("that isn't a reading")
    readings.push((bag, Copper(percent)))
  }

  controls.unmask(contents, readings)
}

fn content_of(label: Str) -> Content {
  if label == "blank" { return :blank }
  if label.starts_with("ref") {
    return :reference(Reference { name: Name(label), copper: 2, deviation: 0.05 })
  }

  if label.strip_suffix("'") is some(name) { :duplicate(Name(name)) } else { :sample(Name(label)) }
}
