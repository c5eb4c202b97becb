# Notes

## Rules that must always hold
1. Nothing that a laboratory can see, even after closing, tells it which bags are controls or umpire
   samples, or that a shipment was voided. It sees no record and no comparison.
2. A failed control holds every sample back to the passing controls on either side. No sample is
   accepted between a failed reference and that same reference's passing readings on either side, or
   from a shipment in which a blank failed and none passed.
3. Unless its shipment is voided, a good stretch is released. Every other sample is ordered again, and
   none is lost. Umpire samples follow rule 9 instead.
4. A sample has at most one accepted reading. It's the one that the laboratory gave for the sample's
   own bag, and never its duplicate's.
5. A reading is never changed or erased, even by the laboratory that gave it.
6. Nobody sees a shipment's readings at the mine until it's closed, and nobody can change what the
   controls were, or how they're judged, once it's sent. The seal stops at an engineer who knows a
   laboratory's password, as README.md says, and a shipment is judged by the rules of the release that
   closes it.
7. Nothing from a voided shipment is ever accepted or erased.
8. A new laboratory's account can't submit or see readings until its first password is changed.
9. An umpire's reading is never accepted and never changes an accepted reading, and an umpire sample
   is neither released nor ordered again.
10. No record or dispute depends on a reading in an open or voided shipment.
11. Correcting a reference changes no closed shipment's report, and no sample's status or accepted
    reading. No figures that the reference ever had are lost.
12. No sample is accepted from an outdated shipment unless whoever closed it asked for that.

## Other rules

### Accounts
- One server is one mine. Its engineers share everything, and see a packing list from the start,
  since they have to fill the bags.
- Two passwords are the same if they differ only in how their accents are encoded. A wrong old password
  gets 403, whatever the new one is.
- A laboratory may go back to its first password, though the engineer who chose that password can then
  get in again.
- A disabled account can't be enabled again, and its name stays taken.
- If an earlier release saved several admins, they all work until a start adds another.

### Names
- Names of samples and references are unique across the mine, and their case matters. Different
  characters that look alike, such as a Latin and a Cyrillic A, make different names.
- A name has 1 to 100 bytes, with no space at either end, no control code, and no "." or ".." between
  slashes, backslashes or semicolons.
- A new name can't have an invisible character or any space but the plain one, has to be in Unicode's
  composed form (NFC), and can't be U+FFFD alone. Names that were saved without those checks still
  work, though no path reaches U+FFFD. Registering that one again gets 409 `taken`, and any other 400.

### Sending and reading
- A repeat may go to any laboratory, and an order for one can't be withdrawn.
- A laboratory may umpire a sample that it has umpired before, or of which its own reading was held.
- A shipment is checked in this order: `laboratory`, `references`, any name that's listed twice (400),
  each of `samples` in turn, and `umpire`. Each of the three refusals is tried on the whole of `umpire`
  before the next is, so the list's order doesn't pick one.
- A shipment's references take turns, in a random order, so a small shipment may not use them all. No
  sample is split twice in one shipment.
- A submission with one bad or repeated bag is refused whole.

### Judging
- A shipment that's closed as incomplete is still judged, and what was read may be accepted. A sample
  that was never read is ordered again. A control that was never read, or a duplicate whose sample
  wasn't, neither passes nor fails.
- If no control failed, one passing reference is enough, however many are unread.
- The samples before a run's first control, or after its last, stand or fall with the control beside
  them. A control can't be fixed at an end, or its place would give it away.
- References with different names are different references, even if they have the same figures.
- For `no_blank_passed`, a blank passes by its own check, even if a finding doubts it.
- If an umpire sample was split and its halves disagree, that's a failed control, which holds the new
  samples around it. Disagreeing with the accepted reading holds nothing.

### Corrections and records
- A correction with a bad body gets 400, even if its name is unknown.
- Going back to figures that a reference once had is a correction like any other, so `earlier` can
  list the same figures twice.
- A corrected reference outdates a shipment even if its bags are unread. The refusal lists the names
  in order, each once. A report doesn't say that its shipment was outdated.
- A record's `since` goes by the shipment that a reading was accepted from, and not by the umpire's.
