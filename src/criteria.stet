// When each finding is due, as README.md says it, in parts per million. findings.stet is proved to
// report exactly these. They share no helper with it, so that one slip can't change both.
import ./controls { Assay, Limits }
import ./findings { Side }

// It's a reference, and it read over that many deviations out on that side.
pub spec fn is_out(assay: Assay, side: Side, deviations: Int) -> Bool {
  :reference(reference) = assay.content else return false
  match side {
    :high => assay.copper.units > reference.copper.units + deviations * reference.deviation.units
    :low => assay.copper.units < reference.copper.units - deviations * reference.deviation.units
  }
}

pub spec fn breaks_streak(assay: Assay, side: Side) -> Bool {
  assay.content is :reference(_) and not is_out(assay, side, 1)
}

// The turns from `start` up to `end` are all that lie between two references that aren't out on
// this side, or the run's ends.
pub spec fn is_streak(run: [Assay], start: Int, end: Int, side: Side) -> Bool {
  0 <= start <= end <= run.size
    and (start == 0 or breaks_streak(run[start - 1], side))
    and (end == run.size or breaks_streak(run[end], side))
    and every turn in start..end { not breaks_streak(run[turn], side) }
}

// Four references are out by over one deviation, or two in a row by over two.
pub spec fn is_drift(run: [Assay], start: Int, end: Int, side: Side) -> Bool {
  opaque
  if not is_streak(run, start, end, side) { return false }
  references = run[start..end].filter(assay => assay.content is :reference(_))
  references.size >= 4 or any i in 1..references.size {
    is_out(references[i - 1], side, 2) and is_out(references[i], side, 2)
  }
}

pub spec fn is_in_drift(run: [Assay], turn: Int) -> Bool {
  any start: Size, end: Size, side: Side { start <= turn < end and is_drift(run, start, end, side) }
}

// What the bag should read. It's none for a sample, or half of one, with no twin to compare with.
pub spec fn due_ppm(assay: Assay) -> Int? {
  match assay.content {
    :blank => 0
    :reference(reference) => reference.copper.units
    :sample(_) | :duplicate(_) => (try assay.twin).units
  }
}

// It failed high, after a bag that read at least twice as much and, unless it's a blank, ten times
// the excess. A reference inside a drift doesn't count.
pub spec fn is_contaminated(run: [Assay], limits: Limits, turn: Int) -> Bool {
  if not (1 <= turn < run.size) { return false }
  (previous, ppm) = (run[turn - 1].copper.units, run[turn].copper.units)
  run[turn].is_wrong(limits)
    and due_ppm(run[turn]) is some(due)
    and ppm > due
    and previous >= 2 * ppm
    and (run[turn].content is :blank or previous >= 10 * (ppm - due))
    and not (run[turn].content is :reference(_) and is_in_drift(run, turn))
}

pub spec fn is_dirty_blank(run: [Assay], limits: Limits, turn: Int) -> Bool {
  is_contaminated(run, limits, turn) and run[turn].content is :blank
}

// The blank read some share of the bag before it. The same share of the bag before `turn` is over
// the blank limit, and over the duplicates' percentage of that turn's reading.
pub spec fn share_spoils(run: [Assay], limits: Limits, blank: Int, turn: Int) -> Bool {
  if not (1 <= blank < run.size and 1 <= turn < run.size) { return false }
  (part, whole) = (run[blank].copper.units, run[blank - 1].copper.units)
  carried_times_whole = run[turn - 1].copper.units * part
  carried_times_whole > limits.blank.units * whole
    and 100 * carried_times_whole > run[turn].copper.units * limits.duplicate_percent * whole
}

// It's a sample or a duplicate, and a contaminated blank has a share that would spoil it. If six or
// more blanks were read, two must. So it's the largest share that decides, or the second largest.
pub spec fn is_spoiled(run: [Assay], limits: Limits, turn: Int) -> Bool {
  1 <= turn < run.size
    and run[turn].content is :sample(_) | :duplicate(_)
    and if run.count(assay => assay.content is :blank) < 6 {
      any blank in 1..run.size {
        is_dirty_blank(run, limits, blank) and share_spoils(run, limits, blank, turn)
      }
    } else {
      any first in 1..run.size, second in 1..run.size {
        first < second
          and is_dirty_blank(run, limits, first)
          and is_dirty_blank(run, limits, second)
          and share_spoils(run, limits, first, turn)
          and share_spoils(run, limits, second, turn)
      }
    }
}

// Something checks this bag, and it would have passed with the other's reading.
pub spec fn fits(assay: Assay, other: Assay, limits: Limits) -> Bool {
  due_ppm(assay) is not none and not Assay { ..assay, copper: other.copper }.is_wrong(limits)
}

// Both failed, and each would pass with the other's reading. Two halves of one sample always would.
pub spec fn are_mirrored(a: Assay, b: Assay, limits: Limits) -> Bool {
  a.is_wrong(limits)
    and b.is_wrong(limits)
    and fits(a, b, limits)
    and fits(b, a, limits)
    and not a.is_other_half_of(b)
}

// `partner` is the first failed bag, in testing order, that mirrors the one at `turn`.
pub spec fn is_first_mirror(run: [Assay], limits: Limits, turn: Int, partner: Int) -> Bool {
  0 <= turn < run.size
    and 0 <= partner < run.size
    and are_mirrored(run[turn], run[partner], limits)
    and every earlier in 0..partner { not are_mirrored(run[turn], run[earlier], limits) }
}

// The bag at `turn` failed, and would pass with the reading of `partner`, which is an unchecked
// sample next to it by turn or by number.
pub spec fn is_fitting_neighbor(run: [Assay], limits: Limits, turn: Int, partner: Int) -> Bool {
  0 <= turn < run.size
    and 0 <= partner < run.size
    and run[turn].is_wrong(limits)
    and due_ppm(run[partner]) is none
    and (are_adjacent(turn, partner) or are_adjacent(run[turn].bag, run[partner].bag))
    and fits(run[turn], run[partner], limits)
}

spec fn are_adjacent(a: Int, b: Int) -> Bool { a + 1 == b or b + 1 == a }

pub spec fn is_partner(run: [Assay], limits: Limits, turn: Int, partner: Int) -> Bool {
  is_first_mirror(run, limits, turn, partner) or is_fitting_neighbor(run, limits, turn, partner)
}

pub spec fn is_swap(run: [Assay], limits: Limits, earlier: Int, later: Int) -> Bool {
  earlier < later
    and (is_partner(run, limits, earlier, later) or is_partner(run, limits, later, earlier))
}

pub spec fn has_sound_reference(run: [Assay], limits: Limits) -> Bool {
  any assay in run {
    assay.content is :reference(_) and not assay.is_wrong(limits)
  }
}

// Some blank was read, and each one that was read failed.
pub spec fn has_only_failed_blanks(run: [Assay], limits: Limits) -> Bool {
  (any assay in run { assay.content is :blank }) and every assay in run {
    if assay.content is :blank { assay.is_wrong(limits) }
  }
}

pub spec fn is_failed_reference(run: [Assay], limits: Limits, turn: Int) -> Bool {
  0 <= turn < run.size and run[turn].content is :reference(_) and run[turn].is_wrong(limits)
}

// It's a passing reading of the same reference as `failed`.
spec fn clears(assay: Assay, failed: Assay, limits: Limits) -> Bool {
  assay.content is :reference(passed)
    and failed.content is :reference(misread)
    and passed.name == misread.name
    and not assay.is_wrong(limits)
}

// The turns from `start` up to `end` are all that lie between two passing readings of the reference
// at `failed`, or the run's ends.
pub spec fn is_gap(run: [Assay], limits: Limits, failed: Int, start: Int, end: Int) -> Bool {
  0 <= start <= failed < end <= run.size
    and (start == 0 or clears(run[start - 1], run[failed], limits))
    and (end == run.size or clears(run[end], run[failed], limits))
    and every turn in start..end { not clears(run[turn], run[failed], limits) }
}

// A reference failed, and no passing reading of it stands at this turn or between the two.
pub spec fn is_near_failed_reference(run: [Assay], limits: Limits, turn: Int) -> Bool {
  0 <= turn < run.size and any failed in 0..run.size {
    is_failed_reference(run, limits, failed) and every between in 0..run.size {
      if turn <= between <= failed or failed <= between <= turn {
        not clears(run[between], run[failed], limits)
      }
    }
  }
}

// Some finding is due that doubts this turn.
pub spec fn is_in_doubt(run: [Assay], limits: Limits, turn: Int) -> Bool {
  opaque
  not has_sound_reference(run, limits)
    or has_only_failed_blanks(run, limits)
    or is_near_failed_reference(run, limits, turn)
    or is_in_drift(run, turn)
    or is_contaminated(run, limits, turn)
    or is_spoiled(run, limits, turn)
    or any other: Size {
      is_swap(run, limits, turn, other) or is_swap(run, limits, other, turn)
    }
}
