// Closes or voids a shipment, and opens a closed one for its report.
part of mine_book

// What a closing may go ahead in spite of. Closing is final, so each has to be asked for.
pub data Allowed { unread_bags: Bool, outdated_figures: Bool }

pub type Ending = judge(Allowed) | void(Reason)

// Voiding accepts nothing, so it can always go ahead.
fn Ending.allowed(self) -> Allowed {
  match self {
    :judge(allowed) => allowed
    :void(_) => Allowed { unread_bags: true, outdated_figures: true }
  }
}

// Closing fails with this if it would go by corrected figures, and that wasn't allowed.
pub data Outdated { references: List<Text> }

// Accepts the readings of the good stretches, and orders a repeat of every other sample. Voiding
// accepts none, and is a closing like any other in the laboratory's book. An umpire sample stays
// accepted as it was, and is compared with its new reading.
//
// The verdict is saved, so that a report stays as it was if a later release judges differently.
pub fn MineBook.close(
  edit self,
  by: Engineer,
  edit lab: LabBook,
  tx: Tx,
  shipment: Int,
  ending: Ending,
) {
  claim if succeeds { @has_fair_verdict(shipment, lab) }
  claim if succeeds { @is_voided(by, shipment) == (ending is :void(_)) }

  // Nothing is accepted by figures that were since corrected, unless that was asked for.
  claim if succeeds and ending.needs_present_figures() { (old self).has_present_figures(shipment) }
  claim if fails Outdated(_) {
    ending.needs_present_figures()
      and (old lab).is_open(shipment)
      and not (old self).has_present_figures(shipment)
      and identical(self, old self)
      and identical(lab, old lab)
  }

  // `State.rules` is proved from these.
  claim if succeeds {
    @has_only_grown(old self) and @has_due_results(old self, lab)
  }

  claim if succeeds { @accounts_for_shipments(lab, old lab) }

  allowed = ending.allowed()
  if not allowed.outdated_figures {
    references = @outdated_references(by, lab, shipment)
    if not references.is_empty() { fail Outdated { references } }
  }

  lab.close(tx, shipment, allows_unread: allowed.unread_bags)
  plan = @plan(by, shipment)
  if plan.contents.size != lab.shipment(shipment).bag_count { panic("a plan has every bag") }
  run = unmasked_run(plan, lab, shipment)
  var judged = verdict.judge(run, plan.limits)
  if ending is :void(reason) { judged = judged.voided(reason) }
  released = judged.released(run)
  @settle(shipment, plan, released)
  spec saved = judged
  prove is_fair_on(saved, run, plan, lab, shipment)
  @verdicts.insert(shipment, judged)
  proof @outcomes_follow_verdict(shipment, saved, run, released, plan, lab)
  prove @is_accounted_for(shipment, plan, lab)
}

fn MineBook.settle(edit self, shipment: Int, plan: Plan, released: Map<Int, Copper>) {
  claim @only_settles(old self, shipment, plan, released)
  claim @has_settled(shipment, plan, released, plan.contents.size)

  for index, content in plan.contents {
    // Nothing else has changed, and the samples in the bags so far have their outcomes.
    invariant @only_settles(old self, shipment, plan, released)
    invariant @has_settled(shipment, plan, released, index)

    :sample(name) = content else continue
    var sample = @samples.get(name) else panic("sending saves each sample")
    trip = Trip { shipment, bag: index + 1 }
    if plan.umpired.has(name) {
      sample.compare(trip, released.get(trip.bag), plan.limits)
    } else {
      sample.settle(trip, released.get(trip.bag))
    }

    @samples.put(name, sample)
  }
}

fn Sample.settle(edit self, trip: Trip, trusted: Copper?) {
  if @standing is not :at_laboratory or @trips.last() != trip {
    panic("a sample is in one open shipment at most")
  }

  @standing = match trusted {
    some(copper) => :accepted(copper)
    none => :repeat_ordered
  }
}

// A closed shipment, with everything in the open.
pub data Opened { plan: Plan, run: List<Assay>, verdict: Verdict }

pub fn MineBook.opened(self, by: Engineer, lab: LabBook, shipment: Int) -> Opened {
  plan = @plan(by, shipment)
  run = unmasked_run(plan, lab, shipment)
  Opened { plan, run, verdict: @verdicts.get(shipment) else panic("closing saves a verdict") }
}

// The names of a closed shipment's samples, in the order of their bags. An umpire sample is in
// neither list.
pub data Outcomes { released: List<Str>, repeats: List<Str> }

pub fn Opened.outcomes(self) -> Outcomes {
  // This starts from the plan and not the run, since a sample that was never read is repeated too.
  var is_trusted = List.filled(@plan.contents.size, false)
  for turn, assay in @run { is_trusted[assay.bag - 1] = not @verdict.held[turn] }

  var released = List<Str>(), repeats = List<Str>()
  for index, content in @plan.contents {
    :sample(name) = content else continue
    if @plan.umpired.has(name) { continue }
    if is_trusted[index] { released.push(name) } else { repeats.push(name) }
  }

  Outcomes { released, repeats }
}

pub fn MineBook.is_voided(self, _by: Engineer, shipment: Int) -> Bool {
  @verdicts.read(shipment, it => it.voided_for is not none) == true
}

fn unmasked_run(plan: Plan, lab: LabBook, shipment: Int) -> List<Assay> {
  claim if succeeds { is_run_of(result, plan, lab, shipment) }

  controls.unmask(plan.contents, lab.unsealed_readings(shipment).map(it => (it.bag, it.copper)))
}

// The rest are for the claims above.

// The claims don't go by `Ending.allowed`, which they check.
spec fn Ending.needs_present_figures(self) -> Bool {
  self is :judge(allowed) and not allowed.outdated_figures
}

// The saved verdict keeps the hold rule, on the saved readings and the plan that was sent. If the
// shipment was voided, it holds them all.
spec fn MineBook.has_fair_verdict(self, shipment: Int, lab: LabBook) -> Bool {
  @plans.row(shipment) is some(plan)
    and @verdicts.row(shipment) is some(judged)
    and any run: List<Assay> { is_fair_on(judged, run, plan, lab, shipment) }
}

spec fn is_fair_on(judged: Verdict, run: [Assay], plan: Plan, lab: LabBook, shipment: Int) -> Bool {
  opaque
  is_run_of(run, plan, lab, shipment)
    and (if judged.voided_for is none {
      judged.is_fair(run, plan.limits)
    } else {
      judged.holds_all_of(run)
    })
    and findings.are_due(judged.findings, run, plan.limits)
}

// The run has each of the laboratory's readings at its turn, with what was in its bag.
spec fn is_run_of(run: [Assay], plan: Plan, lab: LabBook, shipment: Int) -> Bool {
  controls.is_unmasked(run, plan.contents)
    and (every turn, assay in run {
      lab.reading_of(shipment, assay.bag) is some(saved)
        and saved.turn == turn
        and saved.copper == assay.copper
    })
    and every bag: Int {
      if lab.reading_of(shipment, bag) is some(saved) { run.get(saved.turn)?.bag == bag }
    }
}
