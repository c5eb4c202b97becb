// What the controls say went wrong at the laboratory.
import ./controls { Assay, Limits }
import ./grades { Copper }

pub type Side = high | low

// The numbers are turns. A drift lasts from `start` up to, but not including, `end`.
pub type Finding =
  | no_reference_passed
  | drift(start: Size, end: Size, side: Side)
  | contamination(turn: Size)
  | carry_over(turns: List<Size>)
  | swap(earlier: Size, later: Size)

// Whether the finding casts doubt on the reading at this turn, even if that passed its own check.
pub fn Finding.doubts(self, turn: Int) -> Bool {
  match self {
    :no_reference_passed => true
    :drift(start, end, _) => start <= turn < end
    :contamination(tainted) => turn == tainted
    :carry_over(turns) => turns.any(it => it == turn)
    :swap(earlier, later) => turn == earlier or turn == later
  }
}

pub fn examine(run: [Assay], limits: Limits) -> List<Finding> {
  claim result.has(:no_reference_passed)
    == not run.any(assay => is_passing_reference(assay, limits))

  var found = List<Finding>()

  // Blanks and duplicates would pass a laboratory that read everything at double its grade.
  if not run.any(assay => is_passing_reference(assay, limits)) { found.push(:no_reference_passed) }
  drifted = drifts(run)
  found + drifted + contaminations(run, limits, drifted) + swaps(run, limits)
}

fn is_passing_reference(assay: Assay, limits: Limits) -> Bool {
  assay.content is :reference(_) and assay.mark(limits) is :passed
}

// How a reference was read. It leans if it's over one deviation out, and is far if it's over two.
data Calibration { turn: Size, lean: Side?, is_far: Bool }

fn calibrations(run: [Assay]) -> List<Calibration> {
  var all = List<Calibration>()
  for turn, assay in run {
    :reference(reference) = assay.content else continue
    gap = (assay.copper - reference.copper).abs()
    side: Side = if assay.copper > reference.copper { :high } else { :low }
    lean: Side? = if gap > reference.deviation { side } else { none }
    all.push(Calibration { turn, lean, is_far: gap > reference.deviation * 2 })
  }

  all
}

// Drift is a streak of references that lean one way. It may have begun just after the reference
// before the streak, and lasted until the one after. Blanks and duplicates can't show otherwise.
fn drifts(run: [Assay]) -> List<Finding> {
  claim not result.has(:no_reference_passed)

  all = calibrations(run)
  var found = List<Finding>(), done = 0
  for streak in all.chunks_by(it => it.lean) {
    if streak[0].lean is some(side) and is_beyond_chance(streak) {
      start = if done == 0 { 0 } else { all[done - 1].turn + 1 }
      end = all.get(done + streak.size)?.turn else run.size
      found.push(:drift(start, end, side))
    }

    done += streak.size
  }

  found
}

// These are Westgard's rules 4-1s and 2-2s. A sound instrument meets each about once in 1,000
// tries.
fn is_beyond_chance(streak: [Calibration]) -> Bool {
  streak.size >= 4 or any i in 1..streak.size { streak[i - 1].is_far and streak[i].is_far }
}

fn contaminations(run: [Assay], limits: Limits, drifted: [Finding]) -> List<Finding> {
  claim not result.has(:no_reference_passed)

  var found = List<Finding>(), shares = List<Share>()
  for turn in 1..run.size {
    (previous, assay) = (run[turn - 1].copper, run[turn])
    if assay.mark(limits) is not :failed or not is_carried_over(assay, previous) { continue }

    // Drift is enough to explain a high reference, whatever came before it.
    if assay.content is :reference(_) and drifted.any(drift => drift.doubts(turn)) { continue }
    found.push(:contamination(turn))
    if assay.content is :blank { shares.push(Share { part: assay.copper, whole: previous }) }
  }

  // One dirty blank may be an accident. Two show a habit, which also spoils the poor samples that
  // follow rich ones where no control happened to be.
  var spoiled = List<Size>()
  for turn in 1..run.size {
    if run[turn].expected() is not none { continue }
    if shares.count(it => it.would_spoil(run[turn].copper, run[turn - 1].copper, limits)) >= 2 {
      spoiled.push(turn)
    }
  }

  if not spoiled.is_empty() { found.push(:carry_over(spoiled)) }
  found
}

// How much of the previous bag's grade a blank picked up. Only a blank measures that cleanly.
data Share { part: Copper, whole: Copper }

// Whether this share of `previous` is more than two duplicates of the sample could differ by.
fn Share.would_spoil(self, copper: Copper, previous: Copper, limits: Limits) -> Bool {
  tolerance_times_100 = max(limits.blank.units * 100, copper.units * limits.duplicate_percent)
  previous.units * @part.units * 100 > tolerance_times_100 * @whole.units
}

// Dust that's left in a mill adds a small share of the previous bag's grade to a much poorer one.
fn is_carried_over(assay: Assay, previous: Copper) -> Bool {
  expected = assay.expected() else return false
  excess = assay.copper - expected
  excess > 0 and excess * 10 <= previous and assay.copper * 2 <= previous
}

// Pairs each failure with the bags whose labels it may have been swapped with.
fn swaps(run: [Assay], limits: Limits) -> List<Finding> {
  claim not result.has(:no_reference_passed)

  failed = List.filled_by(run.size, turn => turn).filter(turn => run[turn].mark(limits) is :failed)
  var pairs = Set<(Size, Size)>()
  for turn in failed {
    // Both are held anyway, so one such partner is explanation enough.
    if failed.first_where(other => mend_each_other(run[turn], run[other], limits)) is some(other) {
      pairs.add((min(turn, other), max(turn, other)))
    }

    // Far from the control, some real sample would often fit by chance. So only its neighbors
    // count, whether on the bench or in the crate.
    for other, sample in run {
      is_neighbor = (other - turn).abs() == 1 or (sample.bag - run[turn].bag).abs() == 1
      if is_neighbor and sample.expected() is none and run[turn].would_pass_as(sample, limits) {
        pairs.add((min(turn, other), max(turn, other)))
      }
    }
  }

  pairs.map(((earlier, later)) => :swap(earlier, later))
}

fn mend_each_other(a: Assay, b: Assay, limits: Limits) -> Bool {
  a.would_pass_as(b, limits) and b.would_pass_as(a, limits) and not a.is_twin_of(b)
}
