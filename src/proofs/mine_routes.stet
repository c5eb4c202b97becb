// A proof about the mine's reports. Nothing calls this code.
part of mine_routes

// A shipment that had a report has the very same one after any correction.
pub fn correcting_changes_no_report(
  edit state: State,
  by: Engineer,
  name: Str,
  figures: Figures,
  number: Int,
) -> ProofOnly<Bool> fails nothing {
  claim result

  before = report_of(state, by, number) catch _ { return proof_only(true) }
  state.mine.correct_reference(by, name, figures) catch _ {}
  after = report_of(state, by, number) catch _ { return proof_only(false) }
  proof_only(identical(before, after))
}
