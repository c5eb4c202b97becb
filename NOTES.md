# Notes

## Open questions
- **Should a passing blank or duplicate end the hold of a failed reference?** The spec says that a
  hold ends at "the passing controls on either side", so it does. But those two can't show a bad
  calibration. So drift holds everything out to the neighboring references, and a shipment in which
  no reference passed is held whole. One failed reference alone still holds only its own stretch.
- **What about the two ends of a run?** A control can't be fixed there, or its place would give it
  away. So samples before the first control, or after the last, stand or fall with the one control
  beside them.
- **Are the thresholds right for this mine?** The spec gives none. README.md lists the ones chosen,
  which follow common assay practice.

## Rules that must always hold
1. Nothing that a laboratory can see tells it which bags are controls, even after closing.
2. A failed control holds every sample back to the passing controls on either side.
3. A good stretch is released, and every other sample is ordered again. None is lost.
4. A sample has at most one accepted reading, and it's the one that the laboratory gave for its bag.
5. A reading is never changed or erased.
6. Nobody sees a shipment's readings at the mine until it's closed, and nobody can change what the
   controls were, or how they're judged, once it's sent.
