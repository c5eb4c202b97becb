# Hidden checks in ore samples

An HTTP service that hides known samples among a mine's laboratory shipments, then opens the sealed
results to decide which stretches must be tested again. SPEC.md has the brief.
