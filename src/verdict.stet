// Decides which turns of a run can be trusted.
import ./controls { Assay, Limits }
import ./criteria { is_in_doubt }
import ./findings { Finding }
import ./grades { Copper }
import ./holds { Mark }

pub type Reason = Text where 1 <= it.size <= 500

// `marks` has how each turn did in its own check, and `held` whether it's in a held stretch.
pub data Verdict {
  marks: List<Mark>,
  held: List<Bool>,
  findings: List<Finding>,
  voided_for: Reason? = none,
}

pub fn judge(run: [Assay], limits: Limits) -> Verdict {
  claim result.is_fair(run, limits) and result.voided_for is none
  claim findings.are_due(result.findings, run, limits)
  claim result.marks == run.map(assay => assay.mark(limits))

  // A laboratory that does good work has nothing held.
  claim if is_good_work(run, limits) { result.held.all(is_held => not is_held) } by {
    good_work_is_not_doubted(run, limits)
  }

  marks = run.map(assay => assay.mark(limits))
  found = findings.examine(run, limits)
  prove every turn in 0..run.size {
    found.any(finding => finding.doubts(turn)) == is_in_doubt(run, limits, turn)
  } by {
    findings.doubts_are_due(found, run, limits, turn)
  }

  with_doubts: List<Mark> = List.filled_by(run.size, turn => {
    if found.any(finding => finding.doubts(turn)) { :failed } else { marks[turn] }
  })

  prove every turn in 0..run.size {
    (with_doubts[turn] is :failed) == (run[turn].is_wrong(limits) or is_in_doubt(run, limits, turn))
      and (with_doubts[turn] is :passed)
        == (run[turn].is_passing_control(limits) and not is_in_doubt(run, limits, turn))
  }

  held = List.filled_by(run.size, turn => holds.is_held(with_doubts, turn))
  prove every turn in 0..run.size { held[turn] == is_reached(run, limits, turn) }

  Verdict { marks, held, findings: found }
}

// Keeps the checks and the findings, and holds everything.
pub fn Verdict.voided(take self, reason: Reason) -> Verdict {
  Verdict { ..self, held: List.filled(@held.size, true), voided_for: reason }
}

// The readings that can be trusted, by bag. A bag that was held, or never read, has none.
pub fn Verdict.released(self, run: [Assay]) -> Map<Int, Copper> {
  require @held.size == run.size
  claim every turn in 0..run.size { @held[turn] or result.has(run[turn].bag) }
  claim every bag, copper in result {
    any turn in 0..run.size {
      not @held[turn] and run[turn].bag == bag and run[turn].copper == copper
    }
  }

  var released = Map<Int, Copper>()
  for turn, assay in run {
    if not @held[turn] { released[assay.bag] = assay.copper }
  }

  released
}

// The hold rule. It reads only the run, so no finding can excuse a hold by being reported.
pub spec fn Verdict.is_fair(self, run: [Assay], limits: Limits) -> Bool {
  @held.size == run.size
    and holds_every_failure(@held, run, limits)
    and holds_every_bad_calibration(@held, run, limits)
    and holds_all_without_a_clean_blank(@held, run, limits)
    and holds_every_doubt(@held, run, limits)
    and holds_only_with_cause(@held, run, limits)
}

pub spec fn Verdict.holds_all_of(self, run: [Assay]) -> Bool {
  @held.size == run.size and @held.all(is_held => is_held)
}

// A failed control holds everything back to the passing controls on either side.
spec fn holds_every_failure(held: [Bool], run: [Assay], limits: Limits) -> Bool {
  every failed in 0..run.size, turn in 0..run.size {
    if run[failed].is_wrong(limits) and held.get(turn) != true {
      any between in 0..run.size {
        is_between(between, turn, failed) and run[between].is_passing_control(limits)
      }
    }
  }
}

// Once a reference has failed, only a passing reading of that same reference can show that the
// calibration is right again. Another may have a grade that the fault doesn't touch.
spec fn holds_every_bad_calibration(held: [Bool], run: [Assay], limits: Limits) -> Bool {
  every failed in 0..run.size, turn in 0..run.size {
    if run[failed].content is :reference(misread)
        and run[failed].is_wrong(limits)
        and held.get(turn) != true {
      any between in 0..run.size {
        is_between(between, turn, failed)
          and run[between].content is :reference(reference)
          and reference.name == misread.name
          and not run[between].is_wrong(limits)
      }
    }
  }
}

// Once a blank has failed, nothing is released unless the laboratory has shown that it can read
// barren rock as barren.
spec fn holds_all_without_a_clean_blank(held: [Bool], run: [Assay], limits: Limits) -> Bool {
  every failed in run, turn in 0..run.size {
    if failed.content is :blank and failed.is_wrong(limits) and held.get(turn) != true {
      any clean in run { clean.content is :blank and clean.copper <= limits.blank }
    }
  }
}

// A bag that's in doubt counts as a failure, and a passing control that's in doubt doesn't end a
// hold. Nothing is released unless some reference was read right.
spec fn holds_every_doubt(held: [Bool], run: [Assay], limits: Limits) -> Bool {
  every turn in 0..run.size {
    if held.get(turn) != true {
      not is_in_doubt(run, limits, turn)
        and criteria.has_sound_reference(run, limits)
        and not is_reached(run, limits, turn)
    }
  }
}

// Nothing is held without cause.
spec fn holds_only_with_cause(held: [Bool], run: [Assay], limits: Limits) -> Bool {
  every turn in 0..run.size {
    if held.get(turn) == true { is_reached(run, limits, turn) }
  }
}

// There's a failure or a doubt, with no trusted control between it and this turn.
spec fn is_reached(run: [Assay], limits: Limits, turn: Int) -> Bool {
  any cause in 0..run.size {
    (run[cause].is_wrong(limits) or is_in_doubt(run, limits, cause))
      and every between in 0..run.size {
        if is_between(between, turn, cause) and run[between].is_passing_control(limits) {
          is_in_doubt(run, limits, between)
        }
      }
  }
}

spec fn is_between(turn: Int, a: Int, b: Int) -> Bool { a <= turn <= b or b <= turn <= a }

// No check failed, and there are references, all within one deviation of their grades.
spec fn is_good_work(run: [Assay], limits: Limits) -> Bool {
  run.any(assay => assay.content is :reference(_)) and every assay in run {
    not assay.is_wrong(limits)
      and not criteria.is_out(assay, :high, 1)
      and not criteria.is_out(assay, :low, 1)
  }
}

proof fn good_work_is_not_doubted(run: [Assay], limits: Limits) {
  claim if is_good_work(run, limits) {
    every turn in 0..run.size { not is_in_doubt(run, limits, turn) }
  }
}
