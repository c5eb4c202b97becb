# Reviews

## 2027-01-09, of 2a8da0b
One small bug, and three gaps for the owner to decide. Each was seen on the built server.

### What was tried
- 1,500 random sendings, closings, voidings and corrections at three laboratories, with umpires and
  kills in between. The reports, samples, lists, `earlier` and records matched a separate model.
- 7,000 odd names, each registered, corrected by its path and paged through. Odd numbers and bodies.
- A stranger, a laboratory and a disabled account on the mine's routes, and reused idempotency keys.
- Racing corrections, sendings, readings, closings and voidings. A kill during corrections, a second
  server on the same data, a data file cut short, and correcting the data of three earlier releases.
- Shipments of 2,000 samples with 100-byte names and up to 800 findings, which closed in about 40 ms,
  and a record of 500,000 samples with 200,000 comparisons, which took 0.2 s.

### Bugs
**1. One name can be registered, but not corrected or looked up.** It's the single character U+FFFD,
which is what a wrongly decoded one-letter name such as `Ø` becomes. Longer names that have it work.

- Input: `POST /references` with `{"name": "\ufffd", "copper": 2.2, "deviation": 0.05}`, which gets 201.
  Then `PUT /references/%EF%BF%BD` with `{"copper": 2.0, "deviation": 0.05}`.
- Right answer: 200, since the ticket says that correcting "works for any registered name". Refusing to
  register the name would also do.
- What it did: 404 `not_found`, and the reference is still listed at 2.2. A sample with that name is
  likewise sent and released, and then `GET /samples/%EF%BF%BD` gets 404.

### For the owner to decide
**1. Should a correction reach a shipment that's still open?** This is NOTES.md's open question.
Register R at 2.2 and 0.05, send a sample, and correct R to 2.0. A laboratory that reads 10% high then
gives 2.2 for R, and 1.1 for a sample of 1.0. Closing accepts 1.1 for good, with no finding. One that
reads R rightly has its sample repeated, and two failures on its record. The correction's reply doesn't
name the open shipments that have the old figures, and closing one gives no warning. Nothing marks the
samples that were accepted under wrong figures before a correction, either. An umpire's 1.0 `agrees`
with 1.1, so README.md's advice to umpire them doesn't bring this one into dispute.

**2. Should a loose reference end the hold of a tight one?** Register HI at 2.0 and 0.05, and LO at 0.2
and 0.01. Send a sample of 1.0 with both, and read everything 9% high, in this order: HI 2.18, the blank
0, LO 0.218, the sample 1.09 and its duplicate 1.09. HI fails, but LO passes, and 1.09 is accepted. Of
100 shipments of 20 samples read that way, HI failed in all, and 733 of the 2,000 samples were accepted.
With 200 samples, drift held them all. This follows the rule for `failed_reference`, so it isn't listed
as a bug. But README.md said that no sample is accepted from a spell of bad calibration in which a
reference failed. That's tested with only one reference, and README.md now says so.

**3. Should carry-over allow for dust in the bag before the blank?** The blank's share is taken of that
bag's reading, which its own dust has raised, so the share can come out far too small. Let each bag gain
20% of the true grade of the one before. With R at 2.0 and 0.05, read a shipment of five in this order:
R 2.0, a sample 8.4 (truly 8), a sample 1.9 (0.3), the blank 0.06, R 2.0, a sample 8.4 (8), a sample
5.6 (4), the split sample 8.8 (8) and its duplicate 9.6. The blank fails and `carry_over` is found, but
5.6 is accepted, 40% high. It's rare, at 1 of 229 random shipments with such dust and a failed blank,
and it follows the rule as written.

The gaps that the owner has already settled are as NOTES.md describes them. A sample that was swapped
with a distant blank was accepted as barren in 42 of 50 shipments. A fault in the last six bags of 24
had a sample accepted in 24 of 50. One passing reference released 2,000 samples with 399 controls unread.
