# Hidden checks in ore samples

An HTTP service that tells a mine whether an outside laboratory's copper readings can be trusted. It
numbers each shipment and shuffles in blanks (barren rock), references (material of known grade) and
duplicates. The laboratory submits its readings in testing order. Closing the shipment unmasks them,
accepts the good stretches, and orders repeats of the rest. A second laboratory can umpire accepted
samples, and each laboratory has a record over all of its shipments.

## Running it

    stet build
    ADMIN_NAME=admin ADMIN_PASSWORD='a long password' tmp/main

It listens on `HOST` and `PORT` (127.0.0.1:8080), and saves its data in the folder `DATA` (data/).
In another shell:

    log_in() { curl -s 127.0.0.1:8080/login -d "name=$1&password=$2" | sed 's/.*"token":"\([^"]*\)".*/\1/'; }
    call() { token=$1 route=$2; shift 2; curl -s -w '\n' -H "Authorization: Bearer $token" "127.0.0.1:8080$route" "$@"; }

    MINE=$(log_in admin 'a long password')
    call $MINE /accounts --json '{"name": "acme", "password": "a first password", "role": "laboratory"}'
    call $MINE /references --json '{"name": "CU-2", "copper": 2.0, "deviation": 0.05}'
    call $MINE /shipments --json '{"laboratory": "acme", "references": ["CU-2"], "samples": ["DH1-01"]}'

    FIRST=$(log_in acme 'a first password')
    call $FIRST /password --json '{"password": "a first password", "new_password": "another long one"}'
    LAB=$(log_in acme 'another long one')
    call $LAB /lab/shipments
    call $LAB /lab/shipments/1/readings --json '{"readings": [{"bag": 1, "copper": 0.8},
      {"bag": 2, "copper": 0.8}, {"bag": 3, "copper": 0.8}, {"bag": 4, "copper": 0.8}, {"bag": 5, "copper": 0.8}]}'

    call $MINE /shipments/1/close -X POST
    call $MINE '/samples?status=repeat_ordered'

That laboratory made its readings up, so DH1-01 is held. To repeat it, name it in a new shipment.
Send repeats along with new samples, since a shipment's size can hint at how many were held.

**To replace the admin,** restart with a valid `ADMIN_PASSWORD` and an `ADMIN_NAME` that no account has
ever had. That adds the new admin, disables every earlier one and ends their sessions, all in one change.
Check that the new one can log in, since a start that adds nobody disables nobody, and still serves.
Other accounts are untouched, so disable any whose password the old admin may know.

A new `ADMIN_PASSWORD` alone changes nothing. The admin changes their password by `POST /password`.

## Routes

Copper is a percentage from 0 to 100, with up to four decimal places.

| For engineers and the admin | |
|-|-|
| `POST /references` | Registers `name`, `copper` and `deviation`, which is one standard deviation |
| `PUT /references/:name` | Corrects its `copper` and `deviation`, and returns it |
| `GET /references` | Lists them, each with any `earlier` figures |
| `POST /shipments` | Takes `laboratory`, 1 to 2,000 names in `samples` and `umpire` together, the `references` to draw on, and optionally `limits`. Returns the packing list |
| `GET /shipments` | Lists them, newest first, as `testing`, `reported` (every bag is read), `closed` or `voided`. An open one may also be `outdated` |
| `GET /shipments/:number/packing-list` | What to put in each numbered bag. Keep it from the laboratory |
| `POST /shipments/:number/close` | Unmasks and judges it, and returns the report. If bags are unread, it needs `?incomplete=true`, and if it's outdated, `?outdated=true` |
| `POST /shipments/:number/void` | Closes an open one, read or not, accepts nothing, and returns the report. Takes a `reason` of 1 to 500 bytes |
| `GET /shipments/:number/report` | `released`, `repeats`, `held_stretches`, `findings`, `unread_bags`, the unmasked `readings`, and `comparisons` |
| `GET /samples?status=…` | The samples that are `at_laboratory`, `repeat_ordered`, `accepted` or `disputed` |
| `GET /samples/:name` | One sample's status, its accepted `copper`, whether it's `disputed`, and its `history` of readings |
| `GET /laboratories/:name` | A laboratory's record, even if it's disabled. `?since=N` keeps to shipments numbered N or more |
| `POST /accounts` | Adds `name`, `password` and `role`. Engineers add a `laboratory`, and the admin an `engineer` too |
| `DELETE /accounts/:name` | Disables an account of a lower role |

| For a laboratory | |
|-|-|
| `GET /lab/shipments` | Its own shipments, each with its count of `bags`, which are numbered from 1 |
| `POST /lab/shipments/:number/readings` | Adds `readings`, each a `bag` and its `copper`, in testing order. It may send them in parts |
| `GET /lab/shipments/:number/readings` | What it has submitted |

Everyone has `POST /login` (`name`, `password`), `POST /password` (`password`, `new_password`),
`POST /logout` and `GET /healthz`. A list has `items` and `next`, and takes `?limit=` and `?from=`,
which is the last page's `next`. An error has a code in `error`, and a `message`. To retry a write
safely, send an `Idempotency-Key` header.

**A new laboratory has to change its password first,** since the engineer who adds its account chooses
the first one. Until then its three routes give 403 `first_password`, though it can be sent shipments.
Changing a password ends every session that was opened with it, and changing it to the same one gets
400, for any account.

**The limit** is that the engineer could make the change first, and hand over the second password.
Until that one is replaced, they can log in as the laboratory, and see sealed readings or submit some,
even after their own account is disabled. A laboratory that an earlier release added isn't made to
change its password, so it should do that by itself.

## How a shipment is judged

Every 20 samples, or fewer, get a blank, a duplicate and two references, and all the bags are
shuffled together.

| Control | It passes if |
|-|-|
| Blank | It reads at most `limits.blank`, which is 0.01% unless the shipment sets it |
| Reference | It's within three deviations of its grade |
| Duplicate | It's within `limits.duplicate_percent` (10) of the pair's mean, or `limits.blank`, of its sample's reading. Otherwise both bags fail |

A failure holds every bag back to the passing controls on either side, in testing order. A bag that
a finding doubts is treated as a failure too. Findings are likely explanations, and one failure may
have several or none.

| Finding | When | It doubts |
|-|-|-|
| `failed_reference` | A reference fails, whatever other findings name it | Everything between the passing readings of that same reference before and after it, or out to the run's end where there's none |
| `drift` | References in a row are out on one side: two by over two deviations, or four by over one | Everything between the references before and after that streak |
| `contamination` | A bag fails high after a bag that read at least twice as much and, unless it's a blank, ten times the excess. A reference inside a drift isn't called contaminated | That bag |
| `carry_over` | A blank was contaminated, or two were if six or more were read | Each sample or duplicate to which the previous bag could have added more than both `limits.blank` and `limits.duplicate_percent` of its reading |
| `swap` | Two failed bags would pass with each other's readings, or one would with that of an unchecked sample next to it, by turn or by number | Both bags |
| `no_reference_passed` | Nothing shows that the instrument was right | Everything |
| `no_blank_passed` | Some blank was read and none passed, even if there's only one and dust explains it | Everything |
| `voided` | The mine voided the shipment. The message gives the reason | Everything |

An unchecked sample is one that has no twin to compare with, and that includes a duplicate whose
sample wasn't read. Each contaminated blank read some share of the bag before it, and carry-over goes
by the largest of those shares. If six or more blanks were read, it goes by the second largest, since
one among so many may be an accident. It doubts either half of a split sample even if they agree,
since both may have picked up dust. Where several failed bags fit a failed one, it's paired with the
first in testing order, since all are held anyway. The two halves of one sample are never paired.

Controls can't show a fault that touched none of them, such as a swap of two real samples. A fault
that one did show can also reach past the stretch that's held. If a blank is swapped with a distant
sample, the blank's stretch is held, but that sample may be accepted. The testing order is the
laboratory's own word.

## Correcting a reference

If a certificate was mistyped or reissued, send both figures, even if only one has changed. A slash in
the name is written `%2F`.

    call $MINE /references/CU-2 -X PUT --json '{"copper": 2.1, "deviation": 0.05}'

The reply and the list then have `earlier`, with the `copper` and `deviation` that each correction
replaced, oldest first. Giving the figures that it already has changes nothing.

- **Shipments that are sent afterward** are judged by the new figures.
- **One that's still open keeps the figures that it was sent with,** since nobody may change how a
  shipment is judged once it's sent. It's *outdated* while a reference in one of its bags has any other
  grade or deviation, and the mine's list then gives it `"outdated": true`. The laboratory isn't told.
- **Closing an outdated shipment gets 409 `outdated`,** which names those references, changes nothing,
  and comes before `incomplete`. The old figures could hold good readings, or accept ones that match the
  mistake, so void it and send its samples again. To judge it by them anyway, add `?outdated=true`.
- **A closed one stays as it is,** with its report and its samples' statuses and accepted readings. Send
  its repeats as usual, and send to an umpire any accepted samples that you now doubt.
- **A laboratory's record** takes the new grade for `bias_percent` and `leans`, even for old readings.
  Its `passed` and `failed` still count the checks in the reports.

## Umpire samples

To have another laboratory read accepted samples again, list them in a shipment's `umpire`. Either
that or `samples` may be left out, and no name may come twice. The whole shipment gets 409 if one has
no accepted reading (`not_accepted`), was accepted from this laboratory (`same_laboratory`), or is in
an open shipment (`at_laboratory`), tried in that order.

Its bag has the kind `umpire`, and is mixed, split and judged like any sample's. It's never released
or repeated. The report's `comparisons` has its `name`, its `accepted` reading, the new `copper` if
it was read, and a `result`:

| Result | When |
|-|-|
| `inconclusive` | The bag was unread or held, as by voiding |
| `agrees` | The two readings would pass as duplicates, by the limits of the umpire's shipment |
| `disagrees` | They wouldn't |

The sample stays `accepted` with the same reading, and can be umpired again. Each time, its history
gains an entry with `"umpire": true`. It has `"disputed": true` while its latest conclusive comparison
disagrees, and is then listed as both disputed and accepted.

## Reading a laboratory's record

A record covers the laboratory's closed shipments, and no open or voided one. It changes no verdict.

| Field | What it has |
|-|-|
| `shipments`, `released`, `repeats` | Counts over those shipments. A sample counts each time that it was ordered again |
| `blanks`, `duplicates` | How many `passed` and `failed` their checks |
| `references` | The same for each that was read, and `bias_percent`, by which its median reading exceeds its present grade. Failed and held readings count |
| `leans` | `high` if the reference readings above their present grades number at least ten more than twice those below. The reverse is `low`, and anything else `neither` |
| `umpires` | For each `laboratory` that conclusively compared readings accepted from those shipments, how many `agreed` and `disagreed`, and `bias_percent`, by which the sum of the accepted readings exceeds the sum of the umpire's. Each comparison counts, even several of one sample |

A bias is a percentage of the grade, or of the umpire's sum, and is negative when this laboratory read
low. It's rounded to two places, with halves away from zero, and left out if it would divide by zero.

- **Start with `leans`.** A laboratory that always reads 2% high passes most of its checks, but soon
  leans `high`, and each reference's bias says by how much. `neither` may only mean that there are too
  few readings. Biases in opposite directions at different grades can cancel there too, so look at each.
- **References only vouch for grades near their own.** To check richer ore, send some to an umpire. A
  large bias there, beside good references, points to a fault that the references can't reach. The
  richest samples weigh most in that bias.
- **A disagreement doesn't say who is wrong.** Look at the umpire's own record, or try a third
  laboratory. A bias from a few comparisons may be chance.
- **Failed blanks** suggest dust or swapped bags, and **failed duplicates** poor splitting or precision.
- **Use `since` after a laboratory has mended something,** or to see a recent fault that years of good
  work would hide.

## Known limits

- **Dust in the bag before a blank can make carry-over look smaller,** since the blank's share is taken
  of that bag's reading, which the dust has raised. A sample with too much dust may then be accepted.
- **Only an umpire shows a laboratory that recognizes the references.** It can give their grades, misread
  the real samples, and still pass every check.
- **A laboratory that loses its password needs a new account.** That counts as another laboratory, with an
  empty record. So don't send it the old one's samples to umpire, which the server wouldn't refuse.
- **Stop the server before restoring its data.** If the data is replaced while it runs, a write can be
  acknowledged and then lost.

## What's proved, and what isn't

The proofs cover every input. They trust the server's and the store's libraries, and say nothing of a
request that panics, which saves nothing. They don't cover what an earlier release saved. A shipment
that was closed then keeps its verdict, even if today's rules would hold more.

### What a laboratory learns
**Proved:**
- The replies and refusals of its three routes don't depend on anything in the mine's own records.
- Sending tells it only the shipment's number, when it went and how many samples it has, however the
  shuffle falls and however many of them are umpire samples.
- Closing tells it only that the shipment is closed, whatever the verdict and the comparisons are.
  Voiding looks just like closing, and a closing that's refused as outdated tells it nothing.
- Each route under `/references`, `/shipments`, `/samples` and `/laboratories` needs a member of staff.

**Where that stops:** the proof, in src/secrecy.stet, is of the functions that the handlers call, and
a new route has to be added to it by hand. The compiler checks that the laboratory's routes can't
call the module that stores what's in each bag. Nothing covers how long a reply takes, what a
laboratory guesses from the rock and its own readings, or what the engineers give away, as by the size
of a shipment of repeats. The count of bags shows how many are controls, though not which. Gaps in a
laboratory's shipment numbers show how many went to others.

**Only tested:** that the shuffle is even; that the whole server's replies to a laboratory are the
same in two worlds with different samples, verdicts or places for the controls, with umpire samples
or new ones, with a reference corrected or not, or where one shipment is voided and the other closed;
and who counts as staff.

### Sending and reading
**Proved:**
- A shipment that's sent has the limits that it was given, and each of its samples in exactly one
  bag. Its umpire samples are just those that were listed as such, and count as samples here. Every
  20 samples, or fewer, have one blank, one duplicate and two of the named references, with the figures
  that they have at that time. Each duplicate is of a different sample of that shipment.
- A laboratory's readings are saved exactly when the shipment is open and is its own, each is the first
  for one of its bags, and the laboratory isn't locked. They're saved as given, in the order given.
- A locked laboratory is shown neither its shipments nor its readings. Locked means that it's marked as
  still having its first password.

**Only tested:** that a valid shipment is sent, which refusal an invalid one gets, and that its
references take turns; and that each new laboratory is locked, and stays so until it really changes
its password.

### Judging
**Proved** of every verdict that any route saves. It goes by the saved readings, and by the packing list,
limits and references' figures that the shipment was sent with, even if those figures were wrong.
- Each reading is matched with its own bag, and with the reading of its twin if there is one.
- Failed references, drift, contamination, carry-over, swaps, `no_reference_passed` and
  `no_blank_passed` are found exactly when the table above says, and doubt exactly the bags that it
  says. src/criteria.stet restates that table.
- Unless the shipment is voided, a bag that was read is held exactly if it's in the stretch of a failed
  or doubted bag. So nothing is released between a failed control and the passing controls on either
  side, or between a failed reference and that same reference's passing readings on either side. If no
  reference passed, or a blank failed and none passed, nothing is released at all.
- A voided shipment has every bag held.

It's also proved that the function that closes a shipment voids it exactly when it's asked to, and that
judging holds nothing in a run where no check failed, some reference was read, and every reference was
within one deviation.

**Where that stops:** nothing proves that these thresholds suit a given mine, or that a finding is
what really happened. Each closing checks, as it runs, that the saved testing order has no gap, and that
its samples are still recorded as being in their bags. That it gets past those checks is only tested.

**Only tested,** in two simple cases:
- When a spell of bad calibration makes one of the references fail each time that it's read, no sample
  from that spell is accepted, whatever the other references read.
- When each bag gains the same 1 to 49% of the reading before it, and a blank fails (or two do, of six or
  more), no sample is accepted with more dust than the usual limits allow. Dust that behaves otherwise
  can get through, even after a blank has failed.

### The stored data
**Proved** for every route, and also checked at every write:
- Unless it's an umpire sample, a sample is at the laboratory while its shipment is open. Closing
  accepts it, with the reading of its own bag, exactly if the verdict released that bag, and otherwise
  orders a repeat. No sample of the shipment is left out, and none is accepted from a voided one.
- A sample is sent only if it's new or due a repeat, or to an umpire. Its history only grows. Once its
  reading is accepted, nothing about it changes but its umpires' entries. No umpire's bag gives a
  sample its reading or orders its repeat.
- Only an accepted sample goes to an umpire. That's never the laboratory that it was accepted from, and
  never while its last umpire's shipment is open.
- An umpire sample has no result while its shipment is open. Closing gives each one the result in the
  table above, which then never changes. In a voided shipment that's always `inconclusive`.
- A new name of a sample or a reference isn't U+FFFD alone, which no path can reach, and passes the
  check for invisible differences, such as a no-break space. That the check finds them all, and that a
  path can reach every other name, is only tested.
- A reading comes only from the account of the shipment's laboratory, while the shipment is open,
  and never while that account is locked. No other account can unlock it.
- No reading, packing list, shipment's limits or verdict is changed or erased, and nor are the
  references' figures that a shipment was sent with. A verdict is saved only as its shipment closes,
  and no shipment is reopened.
- No reference is removed or renamed. When its figures change, the ones that were replaced go on the end
  of its earlier figures, which change in no other way.

### Corrections
**Proved** of the function that corrects a reference: it succeeds exactly if the name is registered, and
then that reference has the figures that were given. It loses no figures, and changes no other
reference's present ones, no sample, and nothing in any closed shipment's report. If it's refused, it
changes nothing.

**Proved** of the function that closes a shipment: it judges an outdated one only if it's asked to. It
refuses no other as outdated, nor any voiding, and that refusal changes nothing.

**Only tested:** that `?outdated=true` is what asks it, which references the refusal names, that it comes
before `incomplete`, the list's `outdated`, and that replies show `earlier` as it's saved.

### Disputes and records
**Proved:**
- A sample counts as disputed exactly if one of its comparisons disagrees and no later one agrees. So no
  reading in an open or voided shipment starts or ends a dispute.
- The function that adds a shipment's samples and controls to a record is never given a voided one. An
  open one's readings are sealed, as below.
- The function that works out a bias rounds it as said above, and gives none exactly when it would
  divide by zero.

**Only tested:** the list of disputed samples, and all else in a record, which is compared with a plain
model of the reports. That includes which shipments it covers, its counts, medians, sums and lean, that
it goes by the present grades, and that its `umpires` leave out open and voided shipments.

### Sealed readings
**Proved:** the two functions that give the mine readings give none from a shipment that's still
open. The compiler keeps the mine's routes from the laboratory's own way to them.

**Where that stops:** at the laboratory's password, which an engineer may know (see the limit under
Routes), and at the data's folder, which isn't encrypted. An engineer can also close or void a shipment
early.

**Only tested:** that no reply to the mine, short of closing or voiding, depends on a sealed reading.

### Also only tested
Reading requests and writing replies, including the packing list and the report; the lists; accounts,
logging in and replacing an admin; opening the data of four earlier releases; and races, crashes and full disks.
