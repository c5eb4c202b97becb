// What the controls say went wrong at the laboratory.
import ./controls { Assay, Limits }

pub type Finding = no_reference_passed

// Whether the finding casts doubt on the reading at this turn, even if that passed its own check.
pub fn Finding.doubts(self, _turn: Int) -> Bool {
  match self {
    :no_reference_passed => true
  }
}

pub fn examine(run: [Assay], limits: Limits) -> List<Finding> {
  claim result.has(:no_reference_passed)
    == not run.any(assay => is_passing_reference(assay, limits))

  var found = List<Finding>()

  // Blanks and duplicates would pass a laboratory that read everything at double its grade.
  if not run.any(assay => is_passing_reference(assay, limits)) { found.push(:no_reference_passed) }
  found
}

fn is_passing_reference(assay: Assay, limits: Limits) -> Bool {
  assay.content is :reference(_) and assay.mark(limits) is :passed
}
