// What the mine's engineers are sent.
import json { Json }
import ./controls { Assay, Bag, Limits }
import ./findings { Finding }
import ./grades { Copper, Deviation, Figures, Name, Reference }
import ./holds { Mark }
import ./lab_book { LabBook, Progress, Shipment }
import ./mine_book { Comparison, Opened, Outdated, Plan, Sample, SampleStatus, Trip }

// `earlier` is left out unless the reference has been corrected.
pub data ReferenceReply is Json {
  name: Name,
  copper: Copper,
  deviation: Deviation,
  earlier: List<Figures>?,
}

pub fn reference_reply(reference: Reference, take earlier: List<Figures>) -> ReferenceReply {
  Reference { name, copper, deviation } = reference
  ReferenceReply {
    name,
    copper,
    deviation,
    earlier: if earlier.is_empty() { none } else { earlier },
  }
}

type Kind = sample | umpire | blank | reference | duplicate

// `name` is the sample's or the reference's. For a duplicate, it's the sample to split.
data PackedBag { bag: Bag, kind: Kind, name: Text? }

fn packed(bag: Bag, plan: Plan) -> PackedBag {
  match plan.contents[bag - 1] {
    :sample(name) if plan.umpired.has(name) => PackedBag { bag, kind: :umpire, name }
    :sample(name) => PackedBag { bag, kind: :sample, name }
    :blank => PackedBag { bag, kind: :blank, name: none }
    :reference(reference) => PackedBag { bag, kind: :reference, name: reference.name }
    :duplicate(name) => PackedBag { bag, kind: :duplicate, name }
  }
}

pub data PackingList { number: Int, sent_at: Moment, limits: Limits, bags: List<PackedBag> }
pub PackingList is Json

pub fn packing_list(number: Int, shipment: Shipment, plan: Plan) -> PackingList {
  bags = List.filled_by(plan.contents.size, index => packed(index + 1, plan))
  PackingList { number, sent_at: shipment.sent_at, limits: plan.limits, bags }
}

// In a reply, turns are counted from 1.
data ReportLine {
  turn: Int,
  bag: Bag,
  kind: Kind,
  name: Text?,
  copper: Copper,
  expected: Copper?,
  check: Mark,
  held: Bool,
}

data Stretch { first_turn: Int, last_turn: Int, samples: List<Text> }
data FindingReply { kind: Text, bags: List<Bag>, message: Text }

// Each of the shipment's samples is in either `released` or `repeats`, unless it's an umpire
// sample.
pub data Report {
  number: Int,
  released: List<Text>,
  repeats: List<Text>,
  held_stretches: List<Stretch>,
  findings: List<FindingReply>,
  unread_bags: List<Bag>,
  readings: List<ReportLine>,
  comparisons: List<Comparison>,
}

pub Report is Json

pub fn report(number: Int, opened: Opened, take comparisons: List<Comparison>) -> Report {
  outcomes = opened.outcomes()
  readings = List.filled_by(opened.run.size, turn => report_line(opened, turn))
  Report {
    number,
    released: outcomes.released.sorted().map(name => Text(name)),
    repeats: outcomes.repeats.sorted().map(name => Text(name)),
    held_stretches: held_stretches(readings),
    findings: finding_replies(opened),
    unread_bags: unread_bags(opened),
    readings,
    comparisons,
  }
}

fn unread_bags(opened: Opened) -> List<Bag> {
  read_bags = Set.of(opened.run.map(assay => assay.bag))
  var unread = List<Bag>()
  for bag in 1..=opened.plan.contents.size {
    if not read_bags.has(bag) { unread.push(bag) }
  }

  unread
}

fn report_line(opened: Opened, turn: Size) -> ReportLine {
  assay = opened.run[turn]
  PackedBag { bag, kind, name } = packed(assay.bag, opened.plan)
  ReportLine {
    turn: turn + 1,
    bag,
    kind,
    name,
    copper: assay.copper,
    expected: assay.expected(),
    check: opened.verdict.marks[turn],
    held: opened.verdict.held[turn],
  }
}

fn held_stretches(lines: [ReportLine]) -> List<Stretch> {
  var stretches = List<Stretch>()
  for stretch in lines.chunks_by(line => line.held) {
    if not stretch[0].held { continue }
    stretches.push(Stretch {
      first_turn: stretch[0].turn,
      last_turn: stretch[stretch.size - 1].turn,
      samples: stretch.filter(line => line.kind is :sample).filter_map(line => line.name),
    })
  }

  stretches
}

// They're in the order that the verdict saved them, and then comes any voiding.
fn finding_replies(opened: Opened) -> List<FindingReply> {
  var replies = opened.verdict.findings.map(finding => explain(finding, opened))
  if opened.verdict.voided_for is some(reason) {
    replies.push(FindingReply {
      kind: "voided",
      bags: [],
      message: "The shipment was voided: {reason}",
    })
  }

  replies
}

fn explain(finding: Finding, opened: Opened) -> FindingReply {
  run = opened.run
  match finding {
    :no_reference_passed => FindingReply {
      kind: "no_reference_passed",
      bags: [],
      message: "No reference passed, so no reading can be trusted.",
    }
    :no_blank_passed => FindingReply {
      kind: "no_blank_passed",
      bags: [],
      message: "No blank passed, so no reading can be trusted.",
    }
    :drift(start, end, side) => FindingReply {
      kind: "drift",
      bags: run[start..end].filter(it => it.content is :reference(_)).map(it => it.bag),
      message: "The references read {side.name}, which casts doubt on turns {start + 1} to {end}.",
    }
    :contamination(turn) => {
      (rich, tainted) = (run[turn - 1], run[turn])
      FindingReply {
        kind: "contamination",
        bags: [rich.bag, tainted.bag],
        message: "Bag {tainted.bag} read high just after bag {rich.bag}, which read {rich.copper}%.",
      }
    }
    :carry_over(turns) => FindingReply {
      kind: "carry_over",
      bags: turns.map(turn => run[turn].bag),
      message: carry_over_message(opened),
    }
    :swap(earlier, later) => FindingReply {
      kind: "swap",
      bags: [run[earlier].bag, run[later].bag],
      message: "Bags {run[earlier].bag} and {run[later].bag} read as if their labels were swapped.",
    }
    :failed_reference(turn, start, end) => FindingReply {
      kind: "failed_reference",
      bags: [run[turn].bag],
      message: "Bag {run[turn].bag} is a reference that failed, which casts doubt on turns {start + 1} to {end}.",
    }
  }
}

// A message isn't saved, but is worded each time that a report is read. Carry-over once took two
// contaminated blanks that each read at most a tenth of the bag before, and had only the first
// wording. So any run that meets that old rule gets it, and reports from then stay as they were.
// The tenth has no part in judging a blank today.
fn carry_over_message(opened: Opened) -> Text {
  run = opened.run
  slightly_dirty_blanks = opened.verdict.findings.count(finding => {
    finding is :contamination(turn)
      and run[turn].content is :blank
      and run[turn].copper * 10 <= run[turn - 1].copper
  })

  if slightly_dirty_blanks >= 2 {
    "Several blanks were contaminated, and these samples also followed much richer bags."
  } else {
    "A blank was contaminated, and the same share of the bag before would spoil these samples."
  }
}

// `copper` is left out while the shipment is open, or if the bag was never read.
data TripReply { shipment: Int, bag: Bag, copper: Copper?, umpire: Bool? }

fn trip_reply(trip: Trip, lab: LabBook, is_umpire: Bool) -> TripReply {
  TripReply {
    shipment: trip.shipment,
    bag: trip.bag,
    copper: lab.unsealed_reading(trip.shipment, trip.bag)?.copper,
    umpire: only_if_true(is_umpire),
  }
}

fn only_if_true(flag: Bool) -> Bool? {
  if flag { true } else { none }
}

// `copper` is the accepted reading, and `history` has every time that the sample was sent.
pub data SampleReply {
  name: Text,
  status: SampleStatus,
  copper: Copper?,
  disputed: Bool?,
  history: List<TripReply>,
}

pub SampleReply is Json

pub fn sample_reply(name: Str, sample: Sample, lab: LabBook) -> SampleReply {
  history = sample.trips.map(trip => trip_reply(trip, lab, is_umpire: false))
    + sample.umpirings.map(it => trip_reply(it.trip, lab, is_umpire: true))

  copper: Copper? = if sample.standing is :accepted(accepted) { accepted } else { none }
  disputed = only_if_true(sample.is_disputed())
  SampleReply { name, status: sample.status(), copper, disputed, history }
}

// The laboratory's own `Status` has no `voided`, so that it can't be told.
type ShipmentStatus = testing | reported | closed | voided

pub data ShipmentReply is Json {
  laboratory: Text,
  number: Int,
  status: ShipmentStatus,
  bags: Int,
  bags_read: Int,
  sent_at: Moment,
  outdated: Bool?,
}

// What the two books say of a shipment. The laboratory's name is with the accounts.
pub data ListedShipment {
  laboratory_id: Text,
  progress: Progress,
  is_voided: Bool,
  is_outdated: Bool,
}

pub fn shipment_reply(laboratory: Str, listed: ListedShipment) -> ShipmentReply {
  progress = listed.progress
  status: ShipmentStatus = match progress.status {
    :testing => :testing
    :reported => :reported
    :closed => if listed.is_voided { :voided } else { :closed }
  }

  Progress { number, status: _, bags, bags_read, sent_at } = progress
  ShipmentReply {
    laboratory,
    number,
    status,
    bags,
    bags_read,
    sent_at,
    outdated: only_if_true(listed.is_outdated),
  }
}

// It has the form that `http.coded_errors` gives any other refusal.
pub data Refusal is Json { error: Text, message: Text }

pub fn outdated_refusal(outdated: Outdated) -> Refusal {
  names = outdated.references.join(", ")
  Refusal { error: "outdated", message: "references corrected since it was sent: {names}" }
}
