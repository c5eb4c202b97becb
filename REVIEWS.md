# Reviews

## 2027-01-09, of 2a8da0b
One small bug, and three gaps for the owner to decide. Each was seen on the built server.

### What was tried
- 1,500 random sendings, closings, voidings and corrections at three laboratories, with umpires and
  kills in between. The reports, samples, lists, `earlier` and records matched a separate model.
- 7,000 odd names, each registered, corrected by its path and paged through. Odd numbers and bodies.
- A stranger, a laboratory and a disabled account on the mine's routes, and reused idempotency keys.
- Racing corrections, sendings, readings, closings and voidings. A kill during corrections, a second
  server on the same data, a data file cut short, and correcting the data of three earlier releases.
- Shipments of 2,000 samples with 100-byte names and up to 800 findings, which closed in about 40 ms,
  and a record of 500,000 samples with 200,000 comparisons, which took 0.2 s.

### Bugs
**1. One name can be registered, but not corrected or looked up.** It's the single character U+FFFD,
which is what a wrongly decoded one-letter name such as `Ø` becomes. Longer names that have it work.

- Input: `POST /references` with `{"name": "\ufffd", "copper": 2.2, "deviation": 0.05}`, which gets 201.
  Then `PUT /references/%EF%BF%BD` with `{"copper": 2.0, "deviation": 0.05}`.
- Right answer: 200, since the ticket says that correcting "works for any registered name". Refusing to
  register the name would also do.
- What it did: 404 `not_found`, and the reference is still listed at 2.2. A sample with that name is
  likewise sent and released, and then `GET /samples/%EF%BF%BD` gets 404.

### For the owner to decide
**1. Should a correction reach a shipment that's still open?** This is NOTES.md's open question.
Register R at 2.2 and 0.05, send a sample, and correct R to 2.0. A laboratory that reads 10% high then
gives 2.2 for R, and 1.1 for a sample of 1.0. Closing accepts 1.1 for good, with no finding. One that
reads R rightly has its sample repeated, and two failures on its record. The correction's reply doesn't
name the open shipments that have the old figures, and closing one gives no warning. Nothing marks the
samples that were accepted under wrong figures before a correction, either. An umpire's 1.0 `agrees`
with 1.1, so README.md's advice to umpire them doesn't bring this one into dispute.

**2. Should a loose reference end the hold of a tight one?** Register HI at 2.0 and 0.05, and LO at 0.2
and 0.01. Send a sample of 1.0 with both, and read everything 9% high, in this order: HI 2.18, the blank
0, LO 0.218, the sample 1.09 and its duplicate 1.09. HI fails, but LO passes, and 1.09 is accepted. Of
100 shipments of 20 samples read that way, HI failed in all, and 733 of the 2,000 samples were accepted.
With 200 samples, drift held them all. This follows the rule for `failed_reference`, so it isn't listed
as a bug. But README.md said that no sample is accepted from a spell of bad calibration in which a
reference failed. That's tested with only one reference, and README.md now says so.

**3. Should carry-over allow for dust in the bag before the blank?** The blank's share is taken of that
bag's reading, which its own dust has raised, so the share can come out far too small. Let each bag gain
20% of the true grade of the one before. With R at 2.0 and 0.05, read a shipment of five in this order:
R 2.0, a sample 8.4 (truly 8), a sample 1.9 (0.3), the blank 0.06, R 2.0, a sample 8.4 (8), a sample
5.6 (4), the split sample 8.8 (8) and its duplicate 9.6. The blank fails and `carry_over` is found, but
5.6 is accepted, 40% high. It's rare, at 1 of 229 random shipments with such dust and a failed blank,
and it follows the rule as written.

The gaps that the owner has already settled are as NOTES.md describes them. A sample that was swapped
with a distant blank was accepted as barren in 42 of 50 shipments. A fault in the last six bags of 24
had a sample accepted in 24 of 50. One passing reference released 2,000 samples with 399 controls unread.

## 2027-01-09, second review, of 974cc3f
No new bug, and four more gaps for the owner to decide. Each was seen on the built server. The code is
the same as in the review above, so its bug and its three gaps still stand.

### What was tried
- Accounts: 37 odd names, passwords that differ only slightly, logins racing a change of password, and
  readings that were half sent when the account was disabled or the shipment was closed.
- Odd readings, limits, queries and cursors, and retries of the largest sending and closing. Neither the
  headers nor the odd paths that a laboratory tried gave anything away.
- The shuffle, over 6,000 shipments and six fresh servers. No order came twice, and no bag was favored.
- Whole laboratories: honest, stuck on one value, with a steady background, and cheating. The honest one,
  with 2.5% noise, had over 98% of its samples released.
- 200 faulty shipments from each of two earlier releases, with 40 left half read, and then upgraded.
  No old report changed, and the open ones closed. Going back a release lost nothing, or was refused.
- Twelve stops and kills while twelve callers sent and closed shipments of 2,000, which lost nothing that
  was acknowledged. Also full memory, 200 repeats of 2,000 samples, a flipped bit and a linked data folder.
- Data that's replaced under a running server. Writes get 503 within three seconds, but one that's sent
  at once can get 201 and be missing after a restart. If a file is overwritten in place, they go on getting
  201, and the next start refuses the data as damaged. That's the store's way, so stop it before restoring.

### For the owner to decide
**1. Should anything be accepted when every blank fails?** Register R at 2.0 and 0.05, and give 2.0 for
every bag, as a stuck instrument or a filled-down column might. The references and duplicates pass, so each
failed blank holds only its own stretch. In shipments of 20, 2,425 of 4,000 samples were accepted at 2.0
for good, and in shipments of 2,000, 3,350 of 6,000 were. No report had a finding, though barren rock read
2% each time. To see it with one sample, read the blank first. A steady background gets through less
often: with 0.03 added to every bag, 349 of 4,000 samples in shipments of 20 were accepted 10 to 30% high,
and none in shipments of 2,000. This follows the hold rule in SPEC.md. But a reference that fails holds
everything unless another passes, and there's no such rule for blanks.

**2. Should there be a way to shut out an admin?** Someone who leaves with the admin's password keeps
every packing list, and can add and disable engineers. Restarting with a new `ADMIN_PASSWORD` changes
nothing and gives no warning: the old password and sessions still work, and the new password doesn't.
A new `ADMIN_NAME` adds a second admin, but their `DELETE /accounts/admin` gets 403 `outranked`. The only
cure is `POST /password`, by someone who still knows the password. README.md says only that an account of
a lower role can be disabled.

**3. What should happen when a laboratory loses its password?** Nobody can reset it, and a disabled
account can't be enabled, so it needs an account under a new name. That counts as another laboratory. Its
record starts empty, and it may umpire its own readings. Accept U from acme at 3.0, and have beta read it
at 1.0, so that it's disputed. Disable acme, add acme2, and have that umpire U at 3.0. It `agrees`, and
U leaves the disputed list on the word of the laboratory that was doubted.

**4. Should a laboratory that recognizes the reference be caught?** README.md names this gap, and its own
readings show a laboratory which grade keeps coming back. With R at 2.0 and 0.05, one gave 2.0 for any bag
within 0.1 of that, and read all others 30% high. All 2,000 samples in 100 shipments were accepted, with no
finding. An umpire could show it, but nothing asks for one, or for more than one reference.
