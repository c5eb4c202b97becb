// What the controls say went wrong at the laboratory.
import ./controls { Assay, Limits }
import ./criteria
import ./grades { Copper, Reference }

pub type Side = high | low

// The numbers are turns. A doubt lasts from `start` up to, but not including, `end`.
pub type Finding =
  | no_reference_passed
  | drift(start: Size, end: Size, side: Side)
  | contamination(turn: Size)
  | carry_over(turns: List<Size>)
  | swap(earlier: Size, later: Size)
  | failed_reference(turn: Size, start: Size, end: Size)
  | no_blank_passed

// Whether the finding casts doubt on the reading at this turn, even if that passed its own check.
pub fn Finding.doubts(self, turn: Int) -> Bool {
  match self {
    :no_reference_passed | :no_blank_passed => true
    :drift(start, end, _) | :failed_reference(_, start, end) => start <= turn < end
    :contamination(tainted) => turn == tainted
    :carry_over(turns) => turns.any(it => it == turn)
    :swap(earlier, later) => turn == earlier or turn == later
  }
}

// A report lists its findings in the order that they're added here, and callers may go by their
// places. The claim says nothing of that order, so keep it, and add any new kind at the end. That's
// why `no_blank_passed` is last, and not beside `no_reference_passed`.
pub fn examine(run: [Assay], limits: Limits) -> List<Finding> {
  claim are_due(result, run, limits)

  var found = List<Finding>()

  // Blanks and duplicates would pass a laboratory that read everything at double its grade.
  if not run.any(assay => is_passing_reference(assay, limits)) { found.push(:no_reference_passed) }
  drifted = drifts(run)
  found += drifted + contaminations(run, limits, drifted) + swaps(run, limits)
  prove found.has(:no_reference_passed) != criteria.has_sound_reference(run, limits)
  prove has_the_drifts_of(found, run)
  prove has_the_contamination_of(found, run, limits)
  prove found.all(finding => finding is not :failed_reference(_, _, _))
  found += failed_references(run, limits)

  // References and duplicates would pass one that gave the reference's grade for every bag.
  if did_every_blank_fail(run, limits) { found.push(:no_blank_passed) }
  found
}

// These are all the findings that the run calls for, and no others.
pub spec fn are_due(found: [Finding], run: [Assay], limits: Limits) -> Bool {
  found.has(:no_reference_passed) != criteria.has_sound_reference(run, limits)
    and found.has(:no_blank_passed) == criteria.has_only_failed_blanks(run, limits)
    and has_the_drifts_of(found, run)
    and has_the_contamination_of(found, run, limits)
    and has_the_swaps_of(found, run, limits)
    and has_the_failed_references_of(found, run, limits)
}

// The findings doubt just the turns that README.md says they do.
pub proof fn doubts_are_due(found: [Finding], run: [Assay], limits: Limits, turn: Size) {
  require are_due(found, run, limits)
  claim found.any(finding => finding.doubts(turn)) == criteria.is_in_doubt(run, limits, turn)

  if found.first_where(finding => finding.doubts(turn)) is some(finding) {
    if finding is :drift(start, end, side) {
      prove start <= turn < end and criteria.is_drift(run, start, end, side)
    } else if finding is :swap(earlier, later) {
      prove criteria.is_swap(run, limits, earlier, later)
    } else if finding is :failed_reference(failed, _, _) {
      // This is the reference that it's near.
      prove criteria.is_failed_reference(run, limits, failed)
        and criteria.is_near_failed_reference(run, limits, turn)
    }
  } else {
    // Each failed reference has a finding, which would reach this far.
    prove not criteria.is_near_failed_reference(run, limits, turn)
    prove every other: Size {
      not found.has(:swap(turn, other)) and not found.has(:swap(other, turn))
    }
  }
}

// It's false if no blank was read.
fn did_every_blank_fail(run: [Assay], limits: Limits) -> Bool {
  claim result == criteria.has_only_failed_blanks(run, limits)

  run.any(assay => assay.content is :blank)
    and not run.any(assay => assay.content is :blank and assay.mark(limits) is :passed)
}

fn is_passing_reference(assay: Assay, limits: Limits) -> Bool {
  assay.content is :reference(_) and assay.mark(limits) is :passed
}

fn is_passing_reading_of(name: Str, assay: Assay, limits: Limits) -> Bool {
  assay.content is :reference(reference)
    and reference.name == name
    and assay.mark(limits) is :passed
}

// No other control can show that the calibration is right at a failed reference's grade, so it
// doubts everything out to its own passing readings.
fn failed_references(run: [Assay], limits: Limits) -> List<Finding> {
  claim result.all(finding => finding is :failed_reference(_, _, _))
  claim has_the_failed_references_of(result, run, limits)

  var found = List<Finding>()
  for turn, assay in run {
    invariant every other: Size {
      (any finding in found { finding is :failed_reference(it, _, _) and it == other })
        == (other < turn and criteria.is_failed_reference(run, limits, other))
    }

    invariant every finding in found {
      finding is :failed_reference(it, start, end) and criteria.is_gap(run, limits, it, start, end)
    }

    :reference(Reference { name, .. }) = assay.content else continue
    if assay.mark(limits) is not :failed { continue }
    before = run[..turn].find_last_where(it => is_passing_reading_of(name, it, limits)) else -1
    after =
      run[turn..].find_where(it => is_passing_reading_of(name, it, limits)) else (run.size - turn)
    found.push(:failed_reference(turn, before + 1, turn + after))
  }

  found
}

pub spec fn has_the_failed_references_of(found: [Finding], run: [Assay], limits: Limits) -> Bool {
  (every turn: Size {
    (any finding in found { finding is :failed_reference(it, _, _) and it == turn })
      == criteria.is_failed_reference(run, limits, turn)
  })
    and every finding in found {
      if finding is :failed_reference(turn, start, end) {
        criteria.is_gap(run, limits, turn, start, end)
      }
    }
}

// Drift is a streak of references that lean one way. It may have begun just after the reference
// before the streak, and lasted until the one after. Blanks and duplicates can't show otherwise.
fn drifts(run: [Assay]) -> List<Finding> {
  claim result.all(finding => finding is :drift(_, _, _))
  claim has_the_drifts_of(result, run)

  var found = List<Finding>()
  for end in 0..run.size + 1 {
    invariant every from: Size, to: Size, side: Side {
      found.has(:drift(from, to, side)) == (to < end and criteria.is_drift(run, from, to, side))
    }

    if drift_start(run, end, :high) is some(start) { found.push(:drift(start, end, :high)) }
    if drift_start(run, end, :low) is some(start) { found.push(:drift(start, end, :low)) }
  }

  found
}

pub spec fn has_the_drifts_of(found: [Finding], run: [Assay]) -> Bool {
  every start: Size, end: Size, side: Side {
    found.has(:drift(start, end, side)) == criteria.is_drift(run, start, end, side)
  }
}

proof fn drifts_doubt_their_turns(drifted: [Finding], run: [Assay], turn: Size) {
  require drifted.all(finding => finding is :drift(_, _, _)), has_the_drifts_of(drifted, run)
  claim drifted.any(drift => drift.doubts(turn)) == criteria.is_in_drift(run, turn)
}

// Returns none unless a drift to that side lasted until just before `end`.
fn drift_start(run: [Assay], end: Size, side: Side) -> Size? {
  require end <= run.size
  claim every start: Size {
    (result == start) == criteria.is_drift(run, start, end, side)
  }

  if end < run.size and not ends_streak(run[end], side) { return none }
  start = (run[..end].find_last_where(assay => ends_streak(assay, side)) else -1) + 1
  streak = run[start..end].filter(assay => assay.content is :reference(_))
  if is_beyond_chance(streak, side) { start } else { none }
}

fn ends_streak(assay: Assay, side: Side) -> Bool {
  assay.content is :reference(_) and not leans(assay, side, 1)
}

// Whether it's a reference that read over that many deviations out on that side.
fn leans(assay: Assay, side: Side, deviations: u8) -> Bool {
  :reference(reference) = assay.content else return false
  excess = assay.copper - reference.copper
  (if side is :high { excess } else { -excess }) > reference.deviation * Int(deviations)
}

// These are Westgard's rules 4-1s and 2-2s. A sound instrument meets each about once in 1,000
// tries.
fn is_beyond_chance(streak: [Assay], side: Side) -> Bool {
  streak.size >= 4
    or any i in 1..streak.size { leans(streak[i - 1], side, 2) and leans(streak[i], side, 2) }
}

fn contaminations(run: [Assay], limits: Limits, drifted: [Finding]) -> List<Finding> {
  proved require drifted.all(finding => finding is :drift(_, _, _))
  proved require has_the_drifts_of(drifted, run)
  claim result.all(finding => finding is :contamination(_) | :carry_over(_))
  claim has_the_contamination_of(result, run, limits)

  tainted = tainted_turns(run, limits, drifted)
  spoiled = spoiled_turns(run, limits, tainted)
  var found: List<Finding> = tainted.map(turn => :contamination(turn))
  if not spoiled.is_empty() { found.push(:carry_over(spoiled)) }
  found
}

pub spec fn has_the_contamination_of(found: [Finding], run: [Assay], limits: Limits) -> Bool {
  (every turn: Size {
    found.has(:contamination(turn)) == criteria.is_contaminated(run, limits, turn)
  })
    and (every turn: Size {
      (any finding in found { finding is :carry_over(turns) and turns.has(turn) })
        == criteria.is_spoiled(run, limits, turn)
    })
    and every finding in found {
      if finding is :carry_over(turns) { not turns.is_empty() }
    }
}

fn tainted_turns(run: [Assay], limits: Limits, drifted: [Finding]) -> List<Size> {
  proved require drifted.all(finding => finding is :drift(_, _, _))
  proved require has_the_drifts_of(drifted, run)
  claim every turn: Size {
    result.has(turn) == criteria.is_contaminated(run, limits, turn)
  }

  var tainted = List<Size>()
  for turn in 1..run.size {
    invariant every other: Size {
      tainted.has(other) == (other < turn and criteria.is_contaminated(run, limits, other))
    }

    proof drifts_doubt_their_turns(drifted, run, turn)

    (previous, assay) = (run[turn - 1].copper, run[turn])
    if assay.mark(limits) is not :failed or not is_carried_over(assay, previous) { continue }

    // Drift is enough to explain a high reference, whatever came before it.
    if assay.content is :reference(_) and drifted.any(drift => drift.doubts(turn)) { continue }
    tainted.push(turn)
  }

  tainted
}

// Dirty blanks show a habit, which also spoils the poor samples that follow rich ones where no
// control happened to be. Among many blanks, one may be an accident, so it takes two.
fn spoiled_turns(run: [Assay], limits: Limits, tainted: [Size]) -> List<Size> {
  proved require every turn: Size {
    tainted.has(turn) == criteria.is_contaminated(run, limits, turn)
  }

  claim every turn: Size { result.has(turn) == criteria.is_spoiled(run, limits, turn) }

  // Only a blank measures cleanly how much is carried over.
  blanks = tainted.filter(turn => run[turn].content is :blank)
  is_one_enough = run.count(assay => assay.content is :blank) <= 5
  var spoiled = List<Size>()
  for turn in 1..run.size {
    invariant every other: Size {
      spoiled.has(other) == (other < turn and criteria.is_spoiled(run, limits, other))
    }

    // A twin that agrees is no excuse, since it may have picked up as much.
    if run[turn].content is :blank | :reference(_) { continue }
    is_spoiled = if is_one_enough {
      blanks.any(blank => would_spoil(run, limits, blank, turn))
    } else {
      two_would_spoil(run, limits, blanks, turn)
    }

    if is_spoiled { spoiled.push(turn) }
  }

  spoiled
}

fn two_would_spoil(run: [Assay], limits: Limits, blanks: [Size], turn: Size) -> Bool {
  claim result == any a in blanks, b in blanks {
    a < b
      and criteria.share_spoils(run, limits, a, turn)
      and criteria.share_spoils(run, limits, b, turn)
  }

  first = blanks.first_where(blank => would_spoil(run, limits, blank, turn)) else return false
  blanks.any(blank => blank != first and would_spoil(run, limits, blank, turn))
}

// Whether the share of the previous bag that the blank picked up would, at this turn, be more than
// two duplicates of the sample could differ by.
fn would_spoil(run: [Assay], limits: Limits, blank: Size, turn: Size) -> Bool {
  claim result == criteria.share_spoils(run, limits, blank, turn)

  (part, whole) = (run[blank].copper, run[blank - 1].copper)
  (copper, previous) = (run[turn].copper, run[turn - 1].copper)
  tolerance_times_100 = max(limits.blank.units * 100, copper.units * limits.duplicate_percent)
  previous.units * part.units * 100 > tolerance_times_100 * whole.units
}

// Dust that's left in a mill adds a share of the previous bag's grade to a poorer one. A blank has
// no copper of its own, so there even a large share is taken for dust.
fn is_carried_over(assay: Assay, previous: Copper) -> Bool {
  claim result
    == (criteria.due_ppm(assay) is some(due)
      and assay.copper.units > due
      and previous.units >= 2 * assay.copper.units
      and (assay.content is :blank or previous.units >= 10 * (assay.copper.units - due)))

  expected = assay.expected() else return false
  excess = assay.copper - expected
  excess > 0
    and assay.copper * 2 <= previous
    and (assay.content is :blank or excess * 10 <= previous)
}

// Pairs each failure with the bags whose labels it may have been swapped with.
fn swaps(run: [Assay], limits: Limits) -> List<Finding> {
  claim result.all(finding => finding is :swap(_, _))
  claim has_the_swaps_of(result, run, limits)

  is_failed = run.map(assay => assay.mark(limits) is :failed)
  var pairs = Set<(Size, Size)>()
  for turn in 0..run.size {
    invariant every a: Size, b: Size {
      pairs.has((a, b))
        == (a < b
          and ((a < turn and criteria.is_partner(run, limits, a, b))
            or (b < turn and criteria.is_partner(run, limits, b, a))))
    }

    if not is_failed[turn] { continue }
    spec before = pairs
    others = partners(run, limits, is_failed, turn)
    for done, other in others {
      invariant every a: Size, b: Size {
        pairs.has((a, b))
          == (before.has((a, b))
            or (a < b
              and ((a == turn and others[..done].has(b)) or (b == turn and others[..done].has(a)))))
      }

      pairs.add((min(turn, other), max(turn, other)))
    }
  }

  pairs.keys().map(((earlier, later)) => :swap(earlier, later))
}

pub spec fn has_the_swaps_of(found: [Finding], run: [Assay], limits: Limits) -> Bool {
  every earlier: Size, later: Size {
    found.has(:swap(earlier, later)) == criteria.is_swap(run, limits, earlier, later)
  }
}

// The turns that the failure at `turn` may have been swapped with.
fn partners(run: [Assay], limits: Limits, is_failed: [Bool], turn: Size) -> List<Size> {
  proved require is_failed.size == run.size, turn < run.size, is_failed[turn]
  proved require every other in 0..run.size { is_failed[other] == run[other].is_wrong(limits) }
  claim every other: Size {
    result.has(other) == criteria.is_partner(run, limits, turn, other)
  }

  claim not result.has(turn)

  var found = List<Size>()

  // Both are held anyway, so one such partner is explanation enough.
  for other, assay in run {
    invariant every earlier in 0..other {
      not criteria.are_mirrored(run[turn], run[earlier], limits)
    }

    if is_failed[other] and mend_each_other(run[turn], assay, limits) {
      found.push(other)
      break
    }
  }

  // Far from the control, some real sample would often fit by chance. So only its neighbors
  // count, whether on the bench or in the crate.
  for other, sample in run {
    invariant every it: Size {
      found.has(it)
        == (criteria.is_first_mirror(run, limits, turn, it)
          or (it < other and criteria.is_fitting_neighbor(run, limits, turn, it)))
    }

    is_neighbor = (other - turn).abs() == 1 or (sample.bag - run[turn].bag).abs() == 1
    if is_neighbor and sample.expected() is none and run[turn].would_pass_as(sample, limits) {
      found.push(other)
    }
  }

  found
}

fn mend_each_other(a: Assay, b: Assay, limits: Limits) -> Bool {
  claim if a.is_wrong(limits) and b.is_wrong(limits) {
    result == criteria.are_mirrored(a, b, limits)
  }

  a.would_pass_as(b, limits) and b.would_pass_as(a, limits) and not a.is_twin_of(b)
}
