# Notes

## Open questions
- **Should rule 6 hold against the engineer who adds a laboratory?** Today it doesn't until the
  laboratory changes the password that the engineer chose. Forcing a change wouldn't be enough, since
  the engineer could make it first. Leaving `copper` out of `GET /lab/shipments/:number/readings`
  until closing would be, but a laboratory could then no longer check what it had submitted. Neither
  stops that engineer from submitting made-up readings that pass every control, even after their own
  account is disabled. That would take a password that the mine never handles, as by a mailed link.
- **Should an engineer be able to void a shipment?** Closing is the only way to end one, and it
  accepts the good stretches for good, even if the packing list leaked or the laboratory has been
  disabled. Voiding would order every sample again, but would also let the mine discard grades that
  it doesn't like.
- **How many controls have to be read?** One passing reference is enough. Closed as incomplete, a
  shipment of 2,000 samples is released whole with its other 399 controls unread. The alternative is
  to hold it unless some share of them was read.
- **Should more dust be called carry-over?** It takes two blanks that each read at most a tenth of
  the bag before. A shipment of 20 samples or fewer has only one blank, and a laboratory that carries
  over 12% is past that tenth. In both cases only the failed controls' stretches are held, and dusty
  samples elsewhere are accepted. Counting one blank, or a larger share, would cost more repeats.
- **Should a swap be looked for beyond a control's neighbors?** If a blank is swapped with a distant
  sample, the blank's stretch is held, but that sample is usually accepted as barren. Holding every
  sample that fits would also hold all the truly barren ones.
- **Should a passing blank or duplicate end the hold of a failed reference?** The spec says that a
  hold ends at "the passing controls on either side", so it does. But those two can't show a bad
  calibration. So drift holds everything out to the neighboring references, and a shipment in which
  no reference passed is held whole. One failed reference alone still holds only its own stretch, so
  samples past the next blank are accepted even if the instrument was already reading 50% high.
- **What about the two ends of a run?** A control can't be fixed there, or its place would give it
  away. So samples before the first control, or after the last, stand or fall with the one control
  beside them, and a fault that begins after the last control isn't seen.
- **Who closes a shipment, and sends its repeats?** Here an engineer does both. Closing orders the
  repeats, but they reach a laboratory only in a new shipment. One that appeared by itself would tell
  the laboratory at once that a reading it had spoiled was a control's. A later shipment's size can
  still hint at how many samples were held, so it's best to send repeats along with new samples.
- **Are the thresholds right for this mine?** The spec gives none. README.md lists the ones chosen,
  which follow common assay practice.

## Rules that must always hold
1. Nothing that a laboratory can see tells it which bags are controls, even after closing.
2. A failed control holds every sample back to the passing controls on either side.
3. A good stretch is released, and every other sample is ordered again. None is lost.
4. A sample has at most one accepted reading, and it's the one that the laboratory gave for its bag.
5. A reading is never changed or erased.
6. Nobody sees a shipment's readings at the mine until it's closed, and nobody can change what the
   controls were, or how they're judged, once it's sent. The first question above says where that
   stops today.

## Other rules
- One server is one mine. Its engineers share everything, and see a packing list from the start,
  since they have to fill the bags.
- A laboratory can't correct a reading. A submission with one bad or repeated bag is refused whole.
- A sample that was never read is ordered again. A control that was never read, or a duplicate whose
  sample wasn't, neither passes nor fails.
- To cancel a shipment, close it as incomplete. Whatever was read is still judged, and may be accepted.
- A sample can be sent only if it's new or due a repeat, and a repeat may go to any laboratory. An
  order for a repeat can't be withdrawn.
- A duplicate's reading is only a check. The accepted reading is always that of the sample's own bag.
- A shipment's references take turns, in a random order, so a small shipment may not use them all.
- Names of samples and references are unique across the mine, and their case matters. A name has 1
  to 100 bytes, with no space at either end, no control code, and no "." or ".." between slashes,
  backslashes or semicolons. A new one can't have an invisible character or any space but the plain
  one, and has to be in Unicode's composed form (NFC). Names that were saved without that check still
  work. Different characters that look alike, such as a Latin and a Cyrillic A, make different names.
- A disabled account can't be enabled again, and its name stays taken. Only the settings add an admin.
