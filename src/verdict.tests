import random
import ./controls { Bag, usual_limits }
import ./grades { Deviation, Name, Percent, Reference }
import ./mixing { Content }
import ./runs { run_of }

// The names of the real samples that are held.
fn held(text: Str, bags: [Int] = []) -> Text {
  run = run_of(text, bags)
  verdict = judge(run, usual_limits)
  var names = List<Text>()
  for turn, assay in run {
    if verdict.held[turn] and assay.content is :sample(name) { names.push(name) }
  }

  names.join(" ")
}

test "a clean run is released whole" {
  expect held("a=1 ref=2 b=3 blank=0 c=0.5 a'=1.02 d=0.4") == ""
  expect held("") == ""
}

test "a failed blank holds only its own stretch, so long as another passed" {
  run = "a=0.3 ref=2 b=0.3 blank=0.2 c=0.3 ref=2 d=0.3"
  expect held("{run} blank=0") == "b c"
  expect held(run) == "a b c d"
}

test "a failed reference holds samples out to the passing references" {
  expect held("a=1 blank=0 b=1 ref=3 c=1 a'=1 d=1 ref=2") == "a b c d"
  expect held("a=1 ref=2 b=1 blank=0 c=1 ref=3 d=1 a'=1 e=1 ref=2 f=1") == "b c d e"
}

test "duplicates that disagree hold the stretches of both" {
  expect held("a=1 b=1 ref=2 c=1 blank=0 a'=3 d=1 ref=2 e=1") == "a b d"
}

test "nothing is released unless a reference passed" {
  expect held("a=1 blank=0 b=1 a'=1 ref=4") == "a b"
  expect held("a=1 blank=0 b=1 a'=1") == "a b"
}

test "drift holds samples out to the sound references, past blanks and duplicates that pass" {
  expect held("a=1 ref=2 b=1 blank=0 c=1 ref=2.12 d=1 b'=1 ref=2.14 e=1 ref=2 f=1") == "b c d e"
}

test "a sample that may have been swapped is held with its stretch, wherever it was tested" {
  run = "blank=0.9 a=1 ref=2 b=1 ref=2 c=0 d=1 blank=0"
  expect held(run) == "a"
  expect held(run, bags: [2, 3, 4, 5, 6, 1, 7, 8]) == "a c d"
}

test "a habit of carrying over holds stretches whose own controls passed" {
  expect held("a=5 blank=0.1 b=5 blank=0.1 ref=2 c=5 d=0.2 ref=2 e=1 blank=0") == "a b c d"
}

// The sample e is barren, and both of its halves read only the 2% that the blanks picked up too.
test "halves that agree don't clear a sample of carry-over, since both may have picked it up" {
  expect held("a=5 blank=0.1 b=5 blank=0.1 ref=2 c=5 e=0.1 ref=2 d=5 e'=0.1 f=1 ref=2 g=1 blank=0")
    == "a b c e d f"
}

// What's really in the bag, in parts per million. A sample is named after its grade, as in "7:250".
fn true_ppm(content: Content) -> Int {
  match content {
    :blank => 0
    :reference(reference) => reference.copper.units
    :sample(name) | :duplicate(name) => name.cut(':').1?.to_int() else panic("it has no grade")
  }
}

// A laboratory whose only fault is that each bag picks up this percentage of the one before.
fn dusty_run(bags: [Content], percent: Int) -> List<Assay> {
  var readings = List<(Bag, Copper)>(), previous = 0
  for index, content in bags {
    // A blank's dust is rounded up, so that it never shows less of a share than a sample got.
    dust = (previous * percent + (if content is :blank { 99 } else { 0 })) / 100
    previous = true_ppm(content) + dust
    readings.push((index + 1, Copper(Percent.units(previous))))
  }

  controls.unmask(bags, readings)
}

// Mixes that many samples with their controls. Some are nearly barren.
fn drawn_bags(edit rng: random.Rng, count: Int, references: [Reference]) -> List<Content> {
  samples = List.filled_by(count, i => {
    Name("{i}:{rng.below(if rng.chance(0.7) { 30_000 } else { 1_000 })}")
  })

  mixing.mix(samples, references)
}

const mid_grade = Reference { name: "ref", copper: 2, deviation: 0.05 }

// The bags are tested in order. `read` takes a turn and the true grade, and gives the reading.
fn run_read_by(bags: [Content], read: fn(Int, Int) -> Int) -> List<Assay> {
  readings: List<(Bag, Copper)> = List.filled_by(bags.size, turn => {
    (turn + 1, Copper(Percent.units(read(turn, true_ppm(bags[turn])))))
  })

  controls.unmask(bags, readings)
}

// These go by the rock's true grade, which no rule of judging can see.
test "once a reference shows a spell of bad calibration, no sample from that spell is released" (
  seed: Int,
) {
  var rng = random.new(seed)
  bags = drawn_bags(edit rng, rng.between(1, 200), [mid_grade])
  start = rng.below(bags.size)
  (end, percent) = (rng.between(start + 1, bags.size), each(50, 92, 108, 150))
  if not bags[start..end].any(content => content is :reference(_)) { return }

  run = run_read_by(bags, (turn, ppm) => if start <= turn < end {
    ppm * percent / 100
  } else {
    ppm
  })

  for bag, copper in judge(run, usual_limits).released(run) {
    expect copper.units == true_ppm(bags[bag - 1])
  }
}

// The fault touches only some grades, and the references may be tight or loose, or share a grade.
test "whichever reference shows a spell of bad calibration, no other can excuse it" (seed: Int) {
  var rng = random.new(seed)
  references = List.filled_by(rng.between(2, 4), i => Reference {
    name: Name("ref{i}"),
    copper: Copper(Percent.units(5_000 * rng.between(1, 6))),
    deviation: Deviation(Percent.units(rng.between(100, 1_500))),
  })

  bags = drawn_bags(edit rng, rng.between(1, 200), references)
  (start, poorest) = (rng.below(bags.size), rng.below(20_000))
  (end, richest) = (rng.between(start + 1, bags.size), poorest + rng.below(30_000))
  percent = each(50, 80, 109, 150)
  run = run_read_by(bags, (turn, ppm) => {
    if start <= turn < end and poorest <= ppm <= richest { ppm * percent / 100 } else { ppm }
  })

  if not run.any(it => it.content is :reference(_) and it.mark(usual_limits) is :failed) { return }
  for bag, copper in judge(run, usual_limits).released(run) {
    expect copper.units == true_ppm(bags[bag - 1])
  }
}

// It's stuck on one reading, or adds a steady background to every bag.
test "nothing is released from a laboratory that can't read barren rock" (seed: Int) {
  var rng = random.new(seed)
  bags = drawn_bags(edit rng, rng.between(1, 200), [mid_grade])
  (is_stuck, stuck_on, background) =
    (each(true, false), rng.between(19_000, 21_000), rng.between(101, 1_000))

  run = run_read_by(bags, (_, ppm) => if is_stuck { stuck_on } else { ppm + background })
  expect judge(run, usual_limits).released(run).is_empty()
}

test "once the blanks show dust, no sample is released with more of it than the limits allow" (
  seed: Int,
) {
  var rng = random.new(seed)
  var bags = drawn_bags(edit rng, rng.between(1, 200), [mid_grade])

  // A blank that goes first is clean, so the run can't be held whole for want of one.
  if each(false, true) { bags.insert(0, :blank) }
  run = dusty_run(bags, percent: each(rng.between(1, 9), rng.between(10, 49)))

  // One blank in six may fail by accident.
  blanks = run.filter(assay => assay.content is :blank)
  if blanks.count(blank => blank.copper > 0.01) < (if blanks.size < 6 { 1 } else { 2 }) { return }

  for bag, copper in judge(run, usual_limits).released(run) {
    if bags[bag - 1] is not :sample(_) { continue }
    dust = copper.units - true_ppm(bags[bag - 1])
    expect dust <= 100 or dust * 10 <= copper.units
  }
}
