# Hidden checks in ore samples

This HTTP service tells a mine whether an outside laboratory's copper readings can be trusted. It hides
three kinds of control among the mine's samples: blanks of barren rock, references of known grade, and
duplicates, which are second halves of real samples. The laboratory sees only numbered bags.

When the readings are in, an engineer closes the shipment. The service then accepts the readings that the
controls vouch for, and orders repeats of the rest. It can also have a second laboratory check accepted
samples, and it keeps a record of each laboratory's work.

## Taking a sample from sending to an accepted reading

Build the server and start it. It listens on `HOST` and `PORT` (127.0.0.1:8080), and saves its data in
the folder `DATA` (data/).

    stet build
    ADMIN_NAME=admin ADMIN_PASSWORD='a long password' tmp/main

In another shell, log in as the mine. Add the laboratory acme, and register a reference that has 2% copper.

    log_in() { curl -s 127.0.0.1:8080/login -d "name=$1&password=$2" | sed 's/.*"token":"\([^"]*\)".*/\1/'; }
    call() { token=$1 route=$2; shift 2; curl -s -w '\n' -H "Authorization: Bearer $token" "127.0.0.1:8080$route" "$@"; }

    MINE=$(log_in admin 'a long password')
    call $MINE /accounts --json '{"name": "acme", "password": "a first password", "role": "laboratory"}'
    call $MINE /references --json '{"name": "CU-2", "copper": 2.0, "deviation": 0.05}'

Send the sample DH1-01 to acme.

    PACKING=$(call $MINE /shipments --json '{"laboratory": "acme", "references": ["CU-2"], "samples": ["DH1-01"]}')
    echo "$PACKING"

The reply is the packing list, which says what to put in each bag. Keep it from the laboratory. The bags
are shuffled, so yours will come in another order.

```json
{"number":1, …, "bags":[
  {"bag":1,"kind":"reference","name":"CU-2"}, {"bag":2,"kind":"sample","name":"DH1-01"},
  {"bag":3,"kind":"blank"}, {"bag":4,"kind":"duplicate","name":"DH1-01"},
  {"bag":5,"kind":"reference","name":"CU-2"}]}
```

Now play the laboratory. It replaces the password that the mine chose, and then submits a reading for each
bag, in the order that it tested them. We have no rock to test, so `sed` turns the packing list into what a
good laboratory would read.

    FIRST=$(log_in acme 'a first password')
    call $FIRST /password --json '{"password": "a first password", "new_password": "another long one"}'
    LAB=$(log_in acme 'another long one')

    READINGS=$(echo "$PACKING" | sed -e 's/.*"bags"/{"readings"/' \
      -e 's/"kind":"blank"/"copper":0/' \
      -e 's/"kind":"reference","name":"CU-2"/"copper":2.01/g' \
      -e 's/"kind":"sample","name":"DH1-01"/"copper":0.80/' \
      -e 's/"kind":"duplicate","name":"DH1-01"/"copper":0.82/')
    call $LAB /lab/shipments/1/readings --json "$READINGS"

The laboratory learns only that every bag is read.

```json
{"number":1,"status":"reported","bags":5,"bags_read":5, …}
```

As the mine, close the shipment and look the sample up.

    call $MINE /shipments/1/close -X POST
    call $MINE /samples/DH1-01

Every control passed, so the report releases the sample, and its reading of 0.8% is accepted for good.

```json
{"number":1,"released":["DH1-01"],"repeats":[],"held_stretches":[],"findings":[], …}
{"name":"DH1-01","status":"accepted","copper":0.8000, …}
```

If the laboratory had read the references as 2.5, the report would have listed DH1-01 in `repeats`, and
said why in `findings`. To repeat a sample, name it in a new shipment. A sample that's accepted or still at a
laboratory can't be in `samples` again, and a closed shipment can't be reopened or voided.

## Routes

Copper is a percentage from 0 to 100, with up to four decimal places.

| For engineers and the admin | |
|-|-|
| `POST /references` | Registers `name`, `copper` and `deviation`, which is one standard deviation |
| `PUT /references/:name` | Corrects its `copper` and `deviation`, and returns it |
| `GET /references` | Lists them, each with any `earlier` figures |
| `POST /shipments` | Takes `laboratory`, 1 to 2,000 names in `samples` and `umpire` together, the `references` to draw on, and optionally `limits`. Returns the packing list |
| `GET /shipments` | Lists them, newest first, as `testing`, `reported` (every bag is read), `closed` or `voided`. An open one may also be `outdated` |
| `GET /shipments/:number/packing-list` | What to put in each numbered bag. Keep it from the laboratory |
| `POST /shipments/:number/close` | Unmasks and judges it, and returns the report. If bags are unread, it needs `?incomplete=true`, and if it's outdated, `?outdated=true` |
| `POST /shipments/:number/void` | Closes an open one, read or not, accepts nothing, and returns the report. Takes a `reason` of 1 to 500 bytes |
| `GET /shipments/:number/report` | `released`, `repeats`, `held_stretches`, `findings`, `unread_bags`, the unmasked `readings`, and `comparisons` |
| `GET /samples?status=…` | The samples that are `at_laboratory`, `repeat_ordered`, `accepted` or `disputed` |
| `GET /samples/:name` | One sample's status, its accepted `copper`, whether it's `disputed`, and its `history` of readings |
| `GET /laboratories/:name` | A laboratory's record, even if it's disabled. `?since=N` keeps to shipments numbered N or more |
| `POST /accounts` | Adds `name`, `password` and `role`. Engineers add a `laboratory`, and the admin an `engineer` too |
| `DELETE /accounts/:name` | Disables an account of a lower role |

| For a laboratory | |
|-|-|
| `GET /lab/shipments` | Its own shipments, each with its count of `bags`, which are numbered from 1 |
| `POST /lab/shipments/:number/readings` | Adds `readings`, each a `bag` and its `copper`, in testing order. It may send them in parts |
| `GET /lab/shipments/:number/readings` | What it has submitted |

Everyone has `POST /login` (`name`, `password`), `POST /password` (`password`, `new_password`),
`POST /logout` and `GET /healthz`. A list has `items` and `next`. It takes a `?limit=` of 1 to 1,000,
which is 100 if it's left out, and `?from=`, which is the last page's `next`. An error has a code in
`error`, and a `message`. To retry a write safely, send an `Idempotency-Key` header. NOTES.md has the
finer rules, such as which names are allowed.

## How a shipment is judged

Every 20 samples, or fewer, get a blank, a duplicate and two references, and all the bags are
shuffled together. The laboratory tests them in any order, and a bag's place in that order is called
its turn.

| Control | It passes if |
|-|-|
| Blank | It reads at most `limits.blank`, which is 0.01% unless the shipment sets it |
| Reference | It's within three deviations of its grade |
| Duplicate | It's within `limits.duplicate_percent` (10) of the pair's mean, or `limits.blank`, of its sample's reading. Otherwise both bags fail |

A failure holds every bag back to the passing controls on either side, in testing order. A bag that
a finding doubts is treated as a failure too. Findings are likely explanations, and one failure may
have several or none.

| Finding | When | It doubts |
|-|-|-|
| `failed_reference` | A reference fails, whatever other findings name it | Everything between the passing readings of that same reference before and after it, or out to the run's end where there's none |
| `drift` | References in a row are out on one side: two by over two deviations, or four by over one | Everything between the references before and after that streak |
| `contamination` | A bag fails high after a bag that read at least twice as much and, unless it's a blank, ten times the excess. A reference inside a drift isn't called contaminated | That bag |
| `carry_over` | A blank was contaminated, or two were if six or more were read | Each sample or duplicate to which the previous bag could have added more than both `limits.blank` and `limits.duplicate_percent` of its reading |
| `swap` | Two failed bags would pass with each other's readings, or one would with that of an unchecked sample next to it, by turn or by number | Both bags |
| `no_reference_passed` | Nothing shows that the instrument was right | Everything |
| `no_blank_passed` | Some blank was read and none passed, even if there's only one and dust explains it | Everything |
| `voided` | The mine voided the shipment. The message gives the reason | Everything |

Each contaminated blank read some share of the bag before it, and carry-over goes by the largest of
those shares, or by the second largest if six or more blanks were read. It can doubt both halves of a
split sample even if they agree, since both may have picked up dust.

For a swap, an unchecked sample is one that has no other half to compare with, or a duplicate whose
sample wasn't read. If several failed bags fit a failed one, it's paired with the first in testing
order. The two halves of one sample are never paired.

## Correcting a reference

If a certificate was mistyped or reissued, send both figures, even if only one has changed. A slash in
the name is written `%2F`. A reference can't be renamed or removed.

    call $MINE /references/CU-2 -X PUT --json '{"copper": 2.1, "deviation": 0.05}'

The reply and the list then have `earlier`, with the `copper` and `deviation` that each correction
replaced, oldest first. Giving the figures that it already has changes nothing.

- **Shipments that are sent afterward** are judged by the new figures.
- **One that's still open keeps the figures that it was sent with,** since nobody may change how a
  shipment is judged once it's sent. It's *outdated* while a reference in one of its bags has any other
  grade or deviation, and the mine's list then gives it `"outdated": true`. The laboratory isn't told.
- **Closing an outdated shipment gets 409 `outdated`,** which names those references, changes nothing,
  and comes before `incomplete`. The old figures could hold good readings, or accept ones that match the
  mistake, so void it and send its samples again. To judge it by them anyway, add `?outdated=true`.
- **A closed one stays as it is,** with its report and its samples' statuses and accepted readings. Send
  its repeats as usual, and send to an umpire any accepted samples that you now doubt.
- **A laboratory's record** takes the new grade for `bias_percent` and `leans`, even for old readings.
  Its `passed` and `failed` still count the checks in the reports.

## Umpire samples

To have another laboratory read accepted samples again, list them in a shipment's `umpire`. Either
that or `samples` may be left out, and no name may come twice. The whole shipment gets 409 if one has
no accepted reading (`not_accepted`), was accepted from this laboratory (`same_laboratory`), or is in
an open shipment (`at_laboratory`), tried in that order.

Its bag has the kind `umpire`, and is mixed, split and judged like any sample's. It's never released
or repeated. The report's `comparisons` has its `name`, its `accepted` reading, the new `copper` if
it was read, and a `result`:

| Result | When |
|-|-|
| `inconclusive` | The bag was unread or held, as by voiding |
| `agrees` | The two readings would pass as duplicates, by the limits of the umpire's shipment |
| `disagrees` | They wouldn't |

The sample stays `accepted` with the same reading, and can be umpired again. Each time, its history
gains an entry with `"umpire": true`. It has `"disputed": true` while its latest conclusive comparison
disagrees, and is then listed as both disputed and accepted.

## Reading a laboratory's record

A record covers the laboratory's closed shipments, and no open or voided one. It changes no verdict.

| Field | What it has |
|-|-|
| `shipments`, `released`, `repeats` | Counts over those shipments. A sample counts each time that it was ordered again |
| `blanks`, `duplicates` | How many `passed` and `failed` their checks |
| `references` | The same for each that was read, and `bias_percent`, by which its median reading exceeds its present grade. Failed and held readings count |
| `leans` | `high` if the reference readings above their present grades number at least ten more than twice those below. The reverse is `low`, and anything else `neither` |
| `umpires` | For each `laboratory` that conclusively compared readings accepted from those shipments, how many `agreed` and `disagreed`, and `bias_percent`, by which the sum of the accepted readings exceeds the sum of the umpire's. Each comparison counts, even several of one sample |

A bias is a percentage of the grade, or of the umpire's sum, and is negative when this laboratory read
low. It's rounded to two places, with halves away from zero, and left out if it would divide by zero.

- **Start with `leans`.** A laboratory that always reads 2% high passes most of its checks, but soon
  leans `high`, and each reference's bias says by how much. `neither` may only mean that there are too
  few readings. Biases in opposite directions at different grades can cancel there too, so look at each.
- **References only vouch for grades near their own.** To check richer ore, send some to an umpire. A
  large bias there, beside good references, points to a fault that the references can't reach. The
  richest samples weigh most in that bias.
- **A disagreement doesn't say who is wrong.** Look at the umpire's own record, or try a third
  laboratory. A bias from a few comparisons may be chance.
- **Failed blanks** suggest dust or swapped bags, and **failed duplicates** poor splitting or precision.
- **Use `since` after a laboratory has mended something,** or to see a recent fault that years of good
  work would hide.

## Accounts and passwords

**A new laboratory has to change its password first,** since the engineer who adds its account chooses
the first one. Until then its three routes give 403 `first_password`, though it can be sent shipments.
A laboratory that an earlier release added isn't made to change it, so it should do that by itself.

Anyone, including the admin, changes their password by `POST /password`. That ends every session that
was opened with the old one. Changing it to the same one gets 400.

**To replace the admin,** restart with a valid `ADMIN_PASSWORD` and an `ADMIN_NAME` that no account has
ever had. That adds the new admin, disables every earlier one and ends their sessions. A new
`ADMIN_PASSWORD` alone changes nothing. Check that the new admin can log in, since a start that adds
nobody disables nobody, and still serves. Other accounts are untouched, so disable any whose password
the old admin may know.

## Known limits

- **Controls can't show a fault that touched none of them,** such as a swap of two real samples. A fault
  can also reach past the stretch that's held. If a blank is swapped with a distant sample, that sample
  may be accepted. The testing order is the laboratory's own word.
- **Dust in the bag before a blank can make carry-over look smaller,** since the blank's share is taken
  of that bag's reading, which the dust has raised. A sample with too much dust may then be accepted.
- **Only an umpire shows a laboratory that recognizes the references.** It can give their grades, misread
  the real samples, and still pass every check.
- **A laboratory can still learn a little.** The count of bags shows how many are controls, and gaps in its
  shipment numbers show how many went to others. A shipment of repeats alone hints at how many samples
  were held, so send repeats along with new samples.
- **An engineer could change a laboratory's first password, and hand over the second.** Until that one is
  replaced, they can log in as the laboratory, and see its readings early or submit some, even after their
  own account is disabled. An engineer can also see readings early by closing or voiding the shipment,
  and the data's folder isn't encrypted.
- **A laboratory that loses its password needs a new account.** That counts as another laboratory, with an
  empty record. So don't send it the old one's samples to umpire, which the server wouldn't refuse.
- **Stop the server before restoring its data.** If the data is replaced while it runs, a write can be
  acknowledged and then lost.

## What's proved, and what's only tested

`stet prove` checks the proofs, and `stet test --scripts` runs the tests. The proofs cover every input, but
they trust the server's and the store's libraries. They don't cover a request that panics, which saves
nothing, or what an earlier release saved. A shipment that was closed then keeps its verdict.

These things are proved:

- **A laboratory isn't told what's in a bag.** Sending tells it only a shipment's number, time and size, and
  closing or voiding only that it's closed. This is proved of the functions that the routes call, and says
  nothing of how long a reply takes or what the laboratory guesses from the rock and its own readings.
- **Only the mine's staff can use the routes** under `/references`, `/shipments`, `/samples` and
  `/laboratories`.
- **A shipment has what was ordered.** Each sample is in exactly one bag, with the controls described above.
- **Readings are kept as they were given.** They come only from the shipment's own laboratory, while it's
  open. No reading, packing list or verdict is ever changed or erased, and the two functions that give the
  mine readings give none from an open shipment.
- **Judging follows the tables above.** A verdict has exactly the findings that are due, and holds exactly
  the stretches around failed or doubted bags. Voiding holds everything. Nothing proves that the thresholds
  suit your mine, or that a finding is what really happened.
- **A sample has at most one accepted reading,** which is that of its own bag and never changes. Closing
  accepts each sample that the verdict released, and orders a repeat of every other, umpire samples apart.
- **An umpire changes no accepted reading.** Only an accepted sample goes to one, and never to the
  laboratory that it was accepted from. Comparisons and disputes follow the rules above, and a comparison
  never changes.
- **A correction loses no figures,** and changes no sample and no closed shipment's report. The function
  that closes a shipment judges an outdated one only if it's asked to.

Treat everything else as only tested. That includes:

- reading requests and writing replies, such as reports, packing lists and lists, and that a valid request
  to send or close a shipment succeeds;
- that the shuffle is even, and that the whole server's replies reveal neither a bag's contents to a
  laboratory nor an open shipment's readings to the mine;
- a laboratory's record, apart from how a bias is rounded;
- accounts, logging in, who counts as the mine's staff, replacing an admin, and that a new laboratory has to
  change its password;
- that names which differ invisibly are refused, and that a path reaches every new name;
- opening the data of four earlier releases, and races, crashes and full disks.
