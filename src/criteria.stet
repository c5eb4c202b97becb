// When each finding is due, as README.md says it, in parts per million. findings.stet is proved to
// report exactly these. They share no helper with it, so that one slip can't change both.
import ./controls { Assay, Limits }
import ./findings { Side }

// It's a reference, and it read over that many deviations out on that side.
pub spec fn is_out(assay: Assay, side: Side, deviations: Int) -> Bool {
  :reference(reference) = assay.content else return false
  match side {
    :high => assay.copper.units > reference.copper.units + deviations * reference.deviation.units
    :low => assay.copper.units < reference.copper.units - deviations * reference.deviation.units
  }
}

pub spec fn breaks_streak(assay: Assay, side: Side) -> Bool {
  assay.content is :reference(_) and not is_out(assay, side, 1)
}

// The turns from `start` up to `end` are all that lie between two references that aren't out on
// this side, or the run's ends.
pub spec fn is_streak(run: [Assay], start: Int, end: Int, side: Side) -> Bool {
  0 <= start <= end <= run.size
    and (start == 0 or breaks_streak(run[start - 1], side))
    and (end == run.size or breaks_streak(run[end], side))
    and every turn in start..end { not breaks_streak(run[turn], side) }
}

// Four references are out by over one deviation, or two in a row by over two.
pub spec fn is_drift(run: [Assay], start: Int, end: Int, side: Side) -> Bool {
  if not is_streak(run, start, end, side) { return false }
  references = run[start..end].filter(assay => assay.content is :reference(_))
  references.size >= 4 or any i in 1..references.size {
    is_out(references[i - 1], side, 2) and is_out(references[i], side, 2)
  }
}
