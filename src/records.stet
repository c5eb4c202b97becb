// What a laboratory's closed shipments say about it. Nothing that judges a shipment reads this.
import json { Json }
import ./grades { Copper }
import ./holds { Mark }
import ./lab_book { LabBook }
import ./mine_book { Comparison, Engineer, MineBook, Opened }

// A control that had nothing to be checked against neither passes nor fails.
data Checks { passed: Int = 0, failed: Int = 0 }

fn Checks.add(edit self, mark: Mark) {
  match mark {
    :passed => @passed += 1
    :failed => @failed += 1
    :unchecked => {}
  }
}

// `grade` is the present one, even for readings that were judged by figures since corrected.
data ReferenceTally { grade: Copper, checks: Checks = Checks {}, readings: List<Copper> = [] }

// The sums are in parts per million.
data UmpireTally { agreed: Int = 0, disagreed: Int = 0, accepted_sum: Int = 0, umpire_sum: Int = 0 }

// The running totals that a record is worked out from.
pub type Tally {
  shipments: Int = 0,
  released: Int = 0,
  repeats: Int = 0,
  blanks: Checks = Checks {},
  duplicates: Checks = Checks {},
  references: Map<Text, ReferenceTally> = Map(),  // by name
  umpires: Map<Text, UmpireTally> = Map(),        // by id
}

// Covers the laboratory's closed shipments that are numbered `since` or more, and weren't voided.
pub fn tally(mine: MineBook, by: Engineer, lab: LabBook, laboratory: Str, since: Int) -> Tally {
  var totals = Tally {}
  for number in lab.numbers_sent_to(laboratory) {
    if number < since or lab.is_open(number) or mine.is_voided(by, number) { continue }
    totals.add_shipment(mine.opened(by, lab, number), grade_of: name => mine.grade_of(by, name))
    for (umpire, comparison) in mine.comparisons_of_accepted(by, lab, number) {
      totals.add_comparison(umpire, comparison)
    }
  }

  totals
}

fn Tally.add_shipment(edit self, opened: Opened, grade_of: fn(Str) -> Copper) {
  proved require opened.verdict.voided_for is none

  outcomes = opened.outcomes()
  @shipments += 1
  @released += outcomes.released.size
  @repeats += outcomes.repeats.size

  for turn, assay in opened.run {
    mark = opened.verdict.marks[turn]
    match assay.content {
      :sample(_) => {}
      :blank => @blanks.add(mark)
      :duplicate(_) => @duplicates.add(mark)
      :reference(reference) => @add_reference(reference.name, assay.copper, mark, grade_of)
    }
  }
}

fn Tally.add_reference(
  edit self,
  name: Str,
  copper: Copper,
  mark: Mark,
  grade_of: fn(Str) -> Copper,
) {
  edit totals = @references.get_or_insert_by(name, () => ReferenceTally { grade: grade_of(name) })
  totals.checks.add(mark)
  totals.readings.push(copper)
}

fn Tally.add_comparison(edit self, umpire: Str, comparison: Comparison) {
  if comparison.result is :inconclusive { return }
  edit totals = @umpires.get_or_insert(umpire, UmpireTally {})
  if comparison.result is :agrees { totals.agreed += 1 } else { totals.disagreed += 1 }
  totals.accepted_sum += comparison.accepted.units
  totals.umpire_sum += comparison.copper?.units else panic("an unread bag is inconclusive")
}

type Bias = Decimal(2)
type Lean = high | low | neither

data ReferenceRecord { name: Text, passed: Int, failed: Int, bias_percent: Bias? }
data UmpireRecord { laboratory: Text, agreed: Int, disagreed: Int, bias_percent: Bias? }

pub data Record {
  shipments: Int,
  released: Int,
  repeats: Int,
  blanks: Checks,
  duplicates: Checks,
  references: List<ReferenceRecord>,
  leans: Lean,
  umpires: List<UmpireRecord>,
}

pub Record is Json

// `name_of` gives the name of the laboratory that has an id.
pub fn Tally.record(self, name_of: fn(Str) -> Text) -> Record {
  references = @references.map((name, it) => ReferenceRecord {
    name,
    passed: it.checks.passed,
    failed: it.checks.failed,
    bias_percent: bias_percent(twice_the_median(it.readings), over: 2 * it.grade.units),
  })

  umpires = @umpires.map((id, it) => UmpireRecord {
    laboratory: name_of(id),
    agreed: it.agreed,
    disagreed: it.disagreed,
    bias_percent: bias_percent(it.accepted_sum, over: it.umpire_sum),
  })

  var above = 0, below = 0
  for _, it in @references {
    above += it.readings.count(copper => copper > it.grade)
    below += it.readings.count(copper => copper < it.grade)
  }

  Record {
    shipments: @shipments,
    released: @released,
    repeats: @repeats,
    blanks: @blanks,
    duplicates: @duplicates,
    references: references.sorted_by(it => it.name[..]),
    leans: lean(above, below),
    umpires: umpires.sorted_by(it => it.laboratory[..]),
  }
}

// It's in parts per million, and doubled so that the mean of the middle two needs no rounding.
fn twice_the_median(readings: [Copper]) -> Int {
  require not readings.is_empty()

  sorted = readings.sorted()
  sorted[(sorted.size - 1) / 2].units + sorted[sorted.size / 2].units
}

// How far `amount` exceeds `over`, as a percentage of `over`. Returns none if that's 0.
fn bias_percent(amount: Int, over: Int) -> Bias? {
  claim (result is none) == (over == 0)

  // It's within half a hundredth, and a tie goes away from zero.
  claim if result is some(bias) and over > 0 {
    miss = 2 * (bias.units * over - 10_000 * (amount - over))
    if amount >= over { -over < miss <= over } else { -over <= miss < over }
  }

  if over == 0 { return none }
  Bias.from_ratio(100 * (amount - over), over, :half_up) else panic("a bias fits in a Decimal")
}

// Takes how many reference readings were above their grades, and how many below.
fn lean(above: Int, below: Int) -> Lean {
  if above >= 2 * below + 10 { :high } else if below >= 2 * above + 10 { :low } else { :neither }
}
