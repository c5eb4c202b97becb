# Notes

## Open questions
- **May a laboratory go back to its first password?** Only a change to the current one is refused. If
  it later changes back, the engineer who chose the first can get in again. Refusing that would mean
  keeping the first password's hash.

## Rules that must always hold
1. Nothing that a laboratory can see tells it which bags are controls, even after closing.
2. A failed control holds every sample back to the passing controls on either side. No sample is
   accepted between a failed reference and the passing references on either side.
3. Unless its shipment is voided, a good stretch is released. Every other sample is ordered again, and
   none is lost.
4. A sample has at most one accepted reading, and it's the one that the laboratory gave for its bag.
5. A reading is never changed or erased.
6. Nobody sees a shipment's readings at the mine until it's closed, and nobody can change what the
   controls were, or how they're judged, once it's sent. The seal stops at an engineer who knows a
   laboratory's password, as README.md says, and an upgrade may bring new rules of judging.
7. Nothing from a voided shipment is ever accepted or erased, and the laboratory can't tell that it
   was voided.
8. A new laboratory's account can't submit or see readings until its first password is changed.

## Other rules
- One server is one mine. Its engineers share everything, and see a packing list from the start,
  since they have to fill the bags.
- A laboratory can't correct a reading. A submission with one bad or repeated bag is refused whole.
- A sample that was never read is ordered again. A control that was never read, or a duplicate whose
  sample wasn't, neither passes nor fails.
- The thresholds in README.md stand. So do the holds that reach past a passing blank or duplicate,
  which can't show a bad calibration.
- The samples before a run's first control, or after its last, stand or fall with the control beside
  them. A control can't be fixed at an end, or its place would give it away.
- A blank that reads over half of the bag before it fails, but isn't taken for dust.
- A swap with a distant sample isn't looked for. The control's stretch is held, but that sample may be
  accepted.
- One passing reference is enough, however many controls are unread, since a laboratory can't choose
  to skip controls, and a leak can be voided.
- A shipment that's closed as incomplete is still judged, and what was read may be accepted. To accept
  nothing, void it. That counts as closing it, so nobody can see the grades and then discard them.
- An engineer closes a shipment, and sends its repeats in a new one. Its size can hint at how many
  samples were held, so it's best to send repeats along with new samples.
- A saved verdict stays as it is. A shipment is judged by the rules of the release that closes it.
- A sample can be sent only if it's new or due a repeat, and a repeat may go to any laboratory. An
  order for a repeat can't be withdrawn.
- A duplicate's reading is only a check. The accepted reading is always that of the sample's own bag.
- A shipment's references take turns, in a random order, so a small shipment may not use them all.
- Names of samples and references are unique across the mine, and their case matters. A name has 1
  to 100 bytes, with no space at either end, no control code, and no "." or ".." between slashes,
  backslashes or semicolons. A new one can't have an invisible character or any space but the plain
  one, and has to be in Unicode's composed form (NFC). Names that were saved without that check still
  work. Different characters that look alike, such as a Latin and a Cyrillic A, make different names.
- Two passwords are the same if they differ only in how their accents are encoded. A wrong old password
  still gets 403, whatever the new one is.
- A disabled account can't be enabled again, and its name stays taken. Only the settings add an admin.
