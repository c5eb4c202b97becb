# Notes

## Open questions
None.

## Rules that must always hold
1. Nothing that a laboratory can see tells it which bags are controls, even after closing.
2. A failed control holds every sample back to the passing controls on either side. No sample is
   accepted between a failed reference and that same reference's passing readings on either side.
3. Unless its shipment is voided, a good stretch is released. Every other sample is ordered again, and
   none is lost. An umpire sample is neither released nor ordered again.
4. A sample has at most one accepted reading, and it's the one that the laboratory gave for its bag.
5. A reading is never changed or erased.
6. Nobody sees a shipment's readings at the mine until it's closed, and nobody can change what the
   controls were, or how they're judged, once it's sent. The seal stops at an engineer who knows a
   laboratory's password, as README.md says, and an upgrade may bring new rules of judging.
7. Nothing from a voided shipment is ever accepted or erased, and the laboratory can't tell that it
   was voided.
8. A new laboratory's account can't submit or see readings until its first password is changed.
9. An umpire's reading is never accepted, never changes an accepted reading, and never orders a repeat.
10. A laboratory can't tell an umpire sample from any other bag, or see any record or comparison.
11. No record or dispute depends on a reading in an open or voided shipment.
12. Correcting a reference changes no closed shipment's report, and no sample's status or accepted
    reading.
13. No figures that a reference ever had are lost.
14. No sample is accepted from a shipment in which a blank failed and none passed.
15. No sample is accepted from an outdated shipment unless whoever closed it asked for that.

## Other rules
- One server is one mine. Its engineers share everything, and see a packing list from the start,
  since they have to fill the bags.
- A laboratory can't correct a reading. A submission with one bad or repeated bag is refused whole.
- A sample that was never read is ordered again. A control that was never read, or a duplicate whose
  sample wasn't, neither passes nor fails.
- The thresholds in README.md stand. So do the holds that reach past a passing blank or duplicate,
  which can't show a bad calibration.
- References with different names are different references, even if they have the same figures.
- The samples before a run's first control, or after its last, stand or fall with the control beside
  them. A control can't be fixed at an end, or its place would give it away.
- For `no_blank_passed`, a blank passes by its own check, even if a finding doubts it.
- A blank that reads over half of the bag before it fails, but isn't taken for dust.
- A swap with a distant sample isn't looked for. The control's stretch is held, but that sample may be
  accepted.
- If no control failed, one passing reference is enough, however many are unread. A laboratory can't
  choose to skip controls, and a leak can be voided.
- A shipment that's closed as incomplete is still judged, and what was read may be accepted. To accept
  nothing, void it. That counts as closing it, so nobody can see the grades and then discard them.
- An engineer closes a shipment, and sends its repeats in a new one. Its size can hint at how many
  samples were held, so it's best to send repeats along with new samples.
- A saved verdict stays as it is. A shipment is judged by the rules of the release that closes it.
- A sample can be in `samples` only if it's new or due a repeat, and a repeat may go to any
  laboratory. An order for a repeat can't be withdrawn.
- Any laboratory may umpire a sample but the one whose reading was accepted. That includes one whose
  own reading of it was held, and one that has umpired it before.
- A name that's listed twice gets 400 before any 409. Then `samples` is checked. Then each of the three
  refusals is tried on the whole of `umpire` before the next is, so the list's order doesn't pick one.
- An umpire's bag is judged like any sample's. So if it was split and its halves disagree, that's a
  failed control, which holds the new samples around it. Disagreeing with the accepted reading holds
  nothing.
- A comparison is saved as its shipment closes, and stays as it is.
- A record's `since` goes by the shipment that a reading was accepted from, and not by the umpire's.
- A duplicate's reading is only a check. The accepted reading is always that of the sample's own bag.
- A shipment's references take turns, in a random order, so a small shipment may not use them all.
- A correction with a bad body gets 400, even if its name is unknown. It can't rename a reference.
- A corrected reference outdates a shipment even if its bags are unread. The refusal lists the names
  in order, each once. A report doesn't say that its shipment was outdated.
- Going back to figures that a reference once had is a correction like any other, so `earlier` can
  list the same figures twice.
- Names of samples and references are unique across the mine, and their case matters. A name has 1
  to 100 bytes, with no space at either end, no control code, and no "." or ".." between slashes,
  backslashes or semicolons. A new one can't have an invisible character or any space but the plain
  one, and has to be in Unicode's composed form (NFC). Nor can it be U+FFFD alone. Names that were saved
  without those checks still work, though no path reaches that one. Different characters that look
  alike, such as a Latin and a Cyrillic A, make different names.
- Two passwords are the same if they differ only in how their accents are encoded. A wrong old password
  still gets 403, whatever the new one is.
- A laboratory may go back to its first password. That's its own choice, though the engineer who chose
  that password can then get in again.
- A disabled account can't be enabled again, and its name stays taken. Only the settings add an admin.
- If an earlier release saved several admins, they all work until a start adds another.
