// Decides which turns of a run can be trusted.
import ./controls { Assay, Limits }
import ./findings { Finding }
import ./grades { Copper }
import ./holds { Mark }

// `marks` has how each turn did in its own check, and `held` whether it's in a held stretch.
pub data Verdict { marks: List<Mark>, held: List<Bool>, findings: List<Finding> }

pub fn judge(run: [Assay], limits: Limits) -> Verdict {
  claim result.held.size == run.size

  // A failed control holds everything back to the passing controls on either side.
  claim every failed in 0..run.size, turn in 0..run.size {
    if run[failed].is_wrong(limits) and not result.held[turn] {
      any between in 0..run.size {
        is_between(between, turn, failed) and run[between].is_passing_control(limits)
      }
    }
  }

  // Nothing is released that a finding doubts, or unless some reference was read right.
  claim every turn in 0..run.size {
    if not result.held[turn] {
      not is_doubted(result.findings, turn)
        and run.any(assay => assay.content is :reference(_) and not assay.is_wrong(limits))
    }
  }

  // Nothing is held without cause: a failure or a doubt, with no trusted control in the way.
  claim every turn in 0..run.size {
    if result.held[turn] {
      any cause in 0..run.size {
        (run[cause].is_wrong(limits) or is_doubted(result.findings, cause))
          and every between in 0..run.size {
            if is_between(between, turn, cause) and run[between].is_passing_control(limits) {
              is_doubted(result.findings, between)
            }
          }
      }
    }
  }

  marks = run.map(assay => assay.mark(limits))
  found = findings.examine(run, limits)
  with_doubts: List<Mark> = List.filled_by(run.size, turn => {
    if found.any(finding => finding.doubts(turn)) { :failed } else { marks[turn] }
  })

  held = List.filled_by(run.size, turn => holds.is_held(with_doubts, turn))
  Verdict { marks, held, findings: found }
}

// The readings that can be trusted, by bag. A bag that was held, or never read, has none.
pub fn Verdict.released(self, run: [Assay]) -> Map<Int, Copper> {
  require @held.size == run.size
  claim every turn in 0..run.size { @held[turn] or result.has(run[turn].bag) }
  claim every bag, copper in result {
    any turn in 0..run.size {
      not @held[turn] and run[turn].bag == bag and run[turn].copper == copper
    }
  }

  var released = Map<Int, Copper>()
  for turn, assay in run {
    if not @held[turn] { released[assay.bag] = assay.copper }
  }

  released
}

spec fn is_between(turn: Int, a: Int, b: Int) -> Bool { a <= turn <= b or b <= turn <= a }

spec fn is_doubted(found: [Finding], turn: Int) -> Bool {
  any finding in found { finding.doubts(turn) }
}
