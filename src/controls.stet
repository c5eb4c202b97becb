// Whether one reading is what its bag should give.
import ./grades { Copper }
import ./holds { Mark }
import ./mixing { Content }

pub type WholePercent = Int where 0 <= it <= 100

// - `blank`: the most that barren rock may read. Duplicates may always differ by this much, since a
//   share of almost nothing would be finer than the instrument.
// - `duplicate_percent`: how far duplicates may differ, as a share of their mean.
pub data Limits { blank: Copper, duplicate_percent: WholePercent }

pub const usual_limits = Limits { blank: 0.01, duplicate_percent: 10 }

pub type Bag = Int where it >= 1

// A reading with its mask off. If the sample was split, `twin` is the other half's reading.
pub data Assay { bag: Bag, content: Content, copper: Copper, twin: Copper? = none }

// Takes what's in each bag, from bag 1 on, and the readings in testing order.
pub fn unmask(contents: [Content], readings: [(Bag, Copper)]) -> List<Assay> {
  claim result.size == readings.size
  claim every turn, assay in result { (assay.bag, assay.copper) == readings[turn] }
  claim is_unmasked(result, contents)

  var originals = Map<Text, Copper>(), duplicates = Map<Text, Copper>()
  for done, (bag, copper) in readings {
    invariant every name, grade in originals {
      any turn in 0..done {
        contents.get(readings[turn].0 - 1) is some(:sample(it))
          and it == name
          and readings[turn].1 == grade
      }
    }

    invariant every name, grade in duplicates {
      any turn in 0..done {
        contents.get(readings[turn].0 - 1) is some(:duplicate(it))
          and it == name
          and readings[turn].1 == grade
      }
    }

    invariant every turn in 0..done {
      match contents.get(readings[turn].0 - 1) {
        some(:sample(name)) => originals.has(name)
        some(:duplicate(name)) => duplicates.has(name)
        else => true
      }
    }

    match contents[bag - 1] {
      :sample(name) => originals[name] = copper
      :duplicate(name) => duplicates[name] = copper
      :blank | :reference(_) => {}
    }
  }

  readings.map(((bag, copper)) => Assay {
    bag,
    content: contents[bag - 1],
    copper,
    twin: match contents[bag - 1] {
      :sample(name) => duplicates.get(name)
      :duplicate(name) => originals.get(name)
      :blank | :reference(_) => none
    },
  })
}

// Each reading has its own bag's content. A twin is the reading of the sample's other half, and
// there's none unless that was read.
pub spec fn is_unmasked(run: [Assay], contents: [Content]) -> Bool {
  every assay in run {
    contents.get(assay.bag - 1) == assay.content and match assay.twin {
      some(twin) => any other in run { assay.is_other_half_of(other) and other.copper == twin }
      none => every other in run { not assay.is_other_half_of(other) }
    }
  }
}

pub spec fn Assay.is_other_half_of(self, other: Assay) -> Bool {
  (@content is :sample(whole) and other.content == :duplicate(whole))
    or (@content is :duplicate(split) and other.content == :sample(split))
}

pub fn Assay.expected(self) -> Copper? {
  match @content {
    :blank => 0
    :reference(reference) => reference.copper
    :sample(_) | :duplicate(_) => @twin
  }
}

// Whether this bag would pass with that reading, or none if nothing says what it should give.
fn Assay.accepts(self, copper: Copper, limits: Limits) -> Bool? {
  match @content {
    :blank => copper <= limits.blank
    :reference(reference) => (copper - reference.copper).abs() <= reference.deviation * 3
    :sample(_) | :duplicate(_) => agree(copper, try @twin, limits)
  }
}

pub fn Assay.would_pass_as(self, other: Assay, limits: Limits) -> Bool {
  @accepts(other.copper, limits) == true
}

pub fn Assay.is_twin_of(self, other: Assay) -> Bool {
  match (@content, other.content) {
    (:sample(a), :duplicate(b)) | (:duplicate(a), :sample(b)) => a == b
    else => false
  }
}

pub fn agree(a: Copper, b: Copper, limits: Limits) -> Bool {
  claim result == not are_too_far_apart(a.units, b.units, limits)

  gap = (a - b).abs()
  gap <= limits.blank or gap * 200 <= (a + b) * limits.duplicate_percent
}

// When duplicates disagree, either could be wrong, so both fail. When they agree, only the
// duplicate counts as a passing control, and the real sample still depends on its own stretch.
pub fn Assay.mark(self, limits: Limits) -> Mark {
  claim (result is :failed) == @is_wrong(limits)
  claim (result is :passed) == @is_passing_control(limits)

  match @accepts(@copper, limits) {
    some(false) => :failed
    some(true) if @content is not :sample(_) => :passed
    else => :unchecked
  }
}

// The limits as README.md gives them, in parts per million.
pub spec fn Assay.is_wrong(self, limits: Limits) -> Bool {
  ppm = @copper.units
  match @content {
    :blank => ppm > limits.blank.units
    :reference(it) => {
      ppm < it.copper.units - 3 * it.deviation.units
        or ppm > it.copper.units + 3 * it.deviation.units
    }
    :sample(_) | :duplicate(_) => @twin is some(twin) and are_too_far_apart(ppm, twin.units, limits)
  }
}

spec fn are_too_far_apart(a: Int, b: Int, limits: Limits) -> Bool {
  gap = max(a, b) - min(a, b)
  gap > limits.blank.units and 2 * 100 * gap > limits.duplicate_percent * (a + b)
}

pub spec fn Assay.is_passing_control(self, limits: Limits) -> Bool {
  not @is_wrong(limits) and match @content {
    :blank | :reference(_) => true
    :duplicate(_) => @twin is not none
    :sample(_) => false
  }
}
