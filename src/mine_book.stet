// What the mine knows and a laboratory mustn't. The tables are private, and each method that reads
// or edits them takes an Engineer.
part umpiring, proofs/mine_book

import error
import server/http
import server/saved_state { Tx }
import server/store
import ./controls { Assay, Bag, Limits }
import ./findings
import ./grades { Copper, Figures, Name, Reference }
import ./lab_book { LabBook }
import ./mixing { Content }
import ./new_names
import ./paging { Listing, Wanted }
import ./verdict { Reason, Verdict }

// Shows that a request came from one of the mine's own people.
pub check Engineer {}

pub fn engineer(_caller: http.Staff<Text>) -> Engineer { Engineer {} }

// A shipment's secret: what's in each bag, from bag 1 on, and how its controls will be judged.
//
// `umpired` names the samples that are only being read again. In `contents` they're samples like
// any other, so that mixing and judging can't treat them differently.
pub data Plan { contents: List<Content>, limits: Limits, umpired: Set<Text> = Set() }

// One time that a sample went to a laboratory.
pub data Trip { shipment: Int, bag: Bag }

pub type Standing = at_laboratory | repeat_ordered | accepted(Copper)

// Its history is its `trips`, which end once a reading is accepted, and then its `umpirings`. Both
// have the latest last.
pub data Sample { standing: Standing, trips: List<Trip>, umpirings: List<Umpiring> = [] }
  where umpirings.is_empty() or standing is :accepted(_)

pub type SampleStatus = at_laboratory | repeat_ordered | accepted

pub fn Sample.status(self) -> SampleStatus {
  match @standing {
    :at_laboratory => :at_laboratory
    :repeat_ordered => :repeat_ordered
    :accepted(_) => :accepted
  }
}

// A sample is listed under its status, and a disputed one is also listed as that.
pub type SampleList = at_laboratory | repeat_ordered | accepted | disputed

// `umpired_from` finds the samples that have been umpired, by the shipment that they were accepted
// from.
data SampleIndexes { list: store.Index<Text>, umpired_from: store.Index<Int> }

SampleIndexes is store.Indexes<Text, Sample> {
  fn add_keys(edit self, _name: Text, sample: Sample) {
    @list.add(sample.status().name)
    if sample.is_disputed() { @list.add(SampleList.disputed.name) }
    if not sample.umpirings.is_empty() and sample.trips.last() is some(trip) {
      @umpired_from.add(trip.shipment)
    }
  }
}

pub type MineBook {
  references: store.Table<Text, Reference> = store.Table(),

  // The figures that corrections replaced, oldest first, by the reference's name. They aren't in
  // `Reference`, since a plan has a copy of that in each of its reference bags.
  replaced: store.Table<Text, List<Figures>> = store.Table(),

  plans: store.Table<Int, Plan> = store.Table(),        // by shipment
  verdicts: store.Table<Int, Verdict> = store.Table(),  // by shipment
  samples: store.Table<Text, Sample, store.InMemory, SampleIndexes> = store.Table(),
}

pub MineBook is store.Tables

pub fn MineBook.new() -> MineBook { MineBook {} }

pub fn MineBook.add_reference(edit self, _by: Engineer, reference: Reference) {
  // An earlier release may have saved a name that's no longer allowed. Registering it again gets
  // 400 if its spelling is at fault, and `taken` if it's U+FFFD. To keep both of those answers,
  // `taken` has to come between the two parts of the check.
  if @references.has(reference.name) and new_names.is_plainly_spelled(reference.name) {
    fail error.conflict("a reference already has that name", code: "taken")
  }

  new_names.check(reference.name) catch e { fail error.with_field(e, "name") }
  @references.insert(reference.name, reference)
}

// A shipment that's already sent keeps the figures in its plan, even if it's still open, since
// nobody may change how it's judged.
pub fn MineBook.correct_reference(edit self, by: Engineer, name: Str, figures: Figures) {
  claim succeeds == ((old @references).row(name) is not none)
  claim if fails { identical(self, old self) }
  claim if succeeds {
    @references.row(name) is some(now)
      and now.copper == figures.copper
      and now.deviation == figures.deviation
  }

  // No other reference changes, and no plan, verdict or sample.
  claim @references.differs_only_at(old @references, name)
  claim identical(self, MineBook { ..old self, references: @references, replaced: @replaced })

  // No figures are lost.
  claim every other: Text, had: Figures {
    if (old self).has_had(other, had) { @has_had(other, had) }
  }

  reference = @reference(by, name)
  if reference.figures() == figures { return }

  @replaced.put(name, @earlier_figures(by, name) + [reference.figures()])
  @references.put(name, Reference {
    ..reference,
    copper: figures.copper,
    deviation: figures.deviation,
  })
}

spec fn MineBook.has_had(self, name: Str, figures: Figures) -> Bool {
  (@references.row(name) is some(it)
      and it.copper == figures.copper
      and it.deviation == figures.deviation)
    or (@replaced.row(name) is some(earlier) and earlier.has(figures))
}

pub fn MineBook.reference(self, _by: Engineer, name: Str) -> Reference {
  error.found(@references.get(name))
}

// The present grade of a reference that a shipment has used.
pub fn MineBook.grade_of(self, _by: Engineer, name: Str) -> Copper {
  @references.read(name, it => it.copper) else panic("no reference is ever removed")
}

pub fn MineBook.earlier_figures(self, _by: Engineer, name: Str) -> List<Figures> {
  @replaced.get(name) else []
}

pub fn MineBook.list_references(self, _by: Engineer, wanted: Wanted) -> Listing<Reference> {
  paging.listing(@references.all().page(wanted.from, wanted.limit, (_, reference) => reference))
}

// `laboratory` is the id of its account.
pub data Order {
  laboratory: Text,
  samples: List<Name>,
  umpire: List<Name> = [],
  references: List<Name>,
  limits: Limits,
} where not references.is_empty()

// Mixes the samples with controls, and returns the new shipment's number. New samples, repeats and
// umpire samples can go together.
pub fn MineBook.send(edit self, _by: Engineer, edit lab: LabBook, tx: Tx, order: Order) -> Int {
  claim if succeeds {
    @plans.row(result) is some(plan)
      and plan.limits == order.limits
      and (every name: Name {
        plan.contents.count_of(:sample(name))
            == order.samples.count_of(name) + order.umpire.count_of(name)
          and plan.umpired.has(name) == order.umpire.has(name)
      })
      and mixing.has_controls_for(
        plan.contents,
        order.samples + order.umpire,
        order.references.filter_map(name => @references.row(name)),
      )
  }

  // This is all that the laboratory can learn.
  claim if succeeds {
    identical(
      lab,
      (old lab).with_shipment(
        tx,
        order.laboratory,
        mixing.bag_count_for(order.samples.size + order.umpire.size),
      ),
    )
  }

  // `State.rules` is proved from these.
  claim if succeeds {
    @has_only_grown(old self) and @has_due_results(old self, lab)
  }

  claim if succeeds { @sends_only_due_samples(old self) }
  claim if succeeds { @follows_verdicts(old self, lab) }
  claim if succeeds { @umpires_only_due_samples(old self, lab) }
  claim if succeeds { @accounts_for_shipments(lab, old lab) }

  references = order.references.map(name => {
    error.check_field("references", @references.get(name), "has a name that isn't registered")
  })

  check_listed_once(order)
  contents = mixing.mix(order.samples + order.umpire, references)
  shipment = lab.add_shipment(tx, order.laboratory, contents.size)
  plan = Plan {
    contents,
    limits: order.limits,
    umpired: Set.of(order.umpire.map(name => Text(name))),
  }

  proof samples_are_apart(plan.contents)
  @dispatch_all(order.samples, shipment, plan)
  @check_umpire(order, lab)
  @dispatch_to_umpire(shipment, plan)
  spec saved = plan
  @plans.insert(shipment, plan)
  prove @is_accounted_for(shipment, saved, lab)
  shipment
}

fn check_listed_once(order: Order) {
  claim if succeeds {
    every name: Name {
      order.samples.count_of(name) + order.umpire.count_of(name) <= 1
    }
  }

  names = order.samples + order.umpire
  var seen = Set<Text>()
  for index, name in names {
    invariant every other: Name {
      names[..index].count_of(other) == if seen.has(other) { 1 } else { 0 }
    }

    if seen.has(name) {
      in_umpire = index - order.samples.size
      field = if in_umpire < 0 { "samples[{index}]" } else { "umpire[{in_umpire}]" }
      fail error.with_field(error.bad_request("is listed twice"), field)
    }

    seen.add(name)
  }
}

fn MineBook.dispatch_all(edit self, names: [Name], shipment: Int, plan: Plan) {
  proved require has_each_sample_once(plan.contents)
  proved require every name: Name {
    names.has(name) == (plan.contents.has(:sample(name)) and not plan.umpired.has(name))
  }

  claim @only_sends(old self, shipment, plan)
  claim if succeeds {
    every index, content in plan.contents {
      if content is :sample(name) and not plan.umpired.has(name) {
        @stands(name, :at_laboratory, shipment, index + 1)
      }
    }
  }

  var bags = Map<Text, Bag>()
  for index, content in plan.contents {
    invariant every name, bag in bags { holds_sample(plan.contents, bag, name) }

    if content is :sample(name) { bags[name] = index + 1 }
  }

  for index, name in names {
    // Nothing else has changed, and the names so far are in their bags.
    invariant @only_sends(old self, shipment, plan)
    invariant every done in 0..index { @is_sent(names[done], shipment, plan.contents) }

    bag = bags.get(name) else panic("each sample has a bag")
    @dispatch(name, Trip { shipment, bag }) catch e { fail error.with_field(e, "samples[{index}]") }
  }
}

fn MineBook.dispatch(edit self, name: Name, trip: Trip) {
  var trips = List<Trip>()
  if @samples.get(name) is some(sample) {
    match sample.standing {
      :at_laboratory => fail error.conflict("is still at a laboratory", code: "at_laboratory")
      :accepted(_) => fail error.conflict("already has an accepted reading", code: "accepted")
      :repeat_ordered => trips = sample.trips
    }
  } else {
    new_names.check(name)
  }

  trips.push(trip)
  @samples.put(name, Sample { standing: :at_laboratory, trips, umpirings: [] })
}

pub fn MineBook.plan(self, _by: Engineer, shipment: Int) -> Plan {
  error.found(@plans.get(shipment))
}

// The names of the references that an open shipment's bags have under figures since corrected. The
// shipment is outdated while there are any.
pub fn MineBook.outdated_references(
  self,
  _by: Engineer,
  lab: LabBook,
  shipment: Int,
) -> List<Text> {
  claim result.is_empty() == (not lab.is_open(shipment) or @has_present_figures(shipment))

  if not lab.is_open(shipment) { return [] }
  @plans.read(shipment, plan => @corrected_in(plan)) else panic("sending saves a plan")
}

fn MineBook.corrected_in(self, plan: Plan) -> List<Text> {
  claim result.is_empty() == plan.contents.all(content => @is_current(content))

  var names = Set<Text>()
  for done, content in plan.contents {
    invariant names.is_empty() == plan.contents[..done].all(it => @is_current(it))

    :reference(sent) = content else continue
    present =
      @references.read(sent.name, it => it.figures()) else panic("no reference is ever removed")
    if present != sent.figures() { names.add(sent.name) }
  }

  names.keys().sorted()
}

pub data Outdated { references: List<Text> }

// What a closing may go ahead in spite of. Closing is final, so each has to be asked for.
pub data Allowed { unread_bags: Bool, outdated_figures: Bool }

pub type Ending = judge(Allowed) | void(Reason)

// Voiding accepts nothing, so it can always go ahead.
fn Ending.allowed(self) -> Allowed {
  match self {
    :judge(allowed) => allowed
    :void(_) => Allowed { unread_bags: true, outdated_figures: true }
  }
}

// Accepts the readings of the good stretches, and orders a repeat of every other sample. Voiding
// accepts none, and is a closing like any other in the laboratory's book. An umpire sample stays
// accepted as it was, and is compared with its new reading.
//
// The verdict is saved, so that a report stays as it was if a later release judges differently.
pub fn MineBook.close(
  edit self,
  by: Engineer,
  edit lab: LabBook,
  tx: Tx,
  shipment: Int,
  ending: Ending,
) {
  claim if succeeds { @has_fair_verdict(shipment, lab) }
  claim if succeeds { @is_voided(by, shipment) == (ending is :void(_)) }

  // Nothing is accepted by figures that were since corrected, unless that was asked for.
  claim if succeeds and ending.needs_present_figures() { (old self).has_present_figures(shipment) }
  claim if fails Outdated(_) {
    ending.needs_present_figures()
      and (old lab).is_open(shipment)
      and not (old self).has_present_figures(shipment)
      and identical(self, old self)
      and identical(lab, old lab)
  }

  // `State.rules` is proved from these.
  claim if succeeds {
    @has_only_grown(old self) and @has_due_results(old self, lab)
  }

  claim if succeeds { @accounts_for_shipments(lab, old lab) }

  allowed = ending.allowed()
  if not allowed.outdated_figures {
    references = @outdated_references(by, lab, shipment)
    if not references.is_empty() { fail Outdated { references } }
  }

  lab.close(tx, shipment, allows_unread: allowed.unread_bags)
  plan = @plan(by, shipment)
  if plan.contents.size != lab.shipment(shipment).bag_count { panic("a plan has every bag") }
  run = unmasked_run(plan, lab, shipment)
  var judged = verdict.judge(run, plan.limits)
  if ending is :void(reason) { judged = judged.voided(reason) }
  released = judged.released(run)
  @settle(shipment, plan, released)
  spec saved = judged
  prove is_fair_on(saved, run, plan, lab, shipment)
  @verdicts.insert(shipment, judged)
  prove every bag: Bag {
    outcome(released, bag) == @standing_after(Trip { shipment, bag }, lab)
  } by {
    if lab.reading_of(shipment, bag) is some(reading) {
      prove reading.turn < run.size
        and run[reading.turn].bag == bag
        and run[reading.turn].copper == reading.copper
      prove every turn in 0..run.size {
        if run[turn].bag == bag { turn == reading.turn }
      }

      prove released.get(bag) == if saved.held[reading.turn] { none } else { some(reading.copper) }
    } else {
      prove not released.has(bag)
    }
  }

  prove @is_accounted_for(shipment, plan, lab)
}

// The claims don't go by `Ending.allowed`, which they check.
spec fn Ending.needs_present_figures(self) -> Bool {
  self is :judge(allowed) and not allowed.outdated_figures
}

// Each reference in the shipment's bags still has the figures that it was sent with.
spec fn MineBook.has_present_figures(self, shipment: Int) -> Bool {
  @plans.row(shipment) is some(plan) and plan.contents.all(content => @is_current(content))
}

spec fn MineBook.is_current(self, content: Content) -> Bool {
  :reference(sent) = content else return true
  @references.row(sent.name) is some(now)
    and now.copper == sent.copper
    and now.deviation == sent.deviation
}

fn MineBook.settle(edit self, shipment: Int, plan: Plan, released: Map<Int, Copper>) {
  claim @only_settles(old self, shipment, plan, released)
  claim @has_settled(shipment, plan, released, plan.contents.size)

  for index, content in plan.contents {
    invariant @only_settles(old self, shipment, plan, released)
    invariant @has_settled(shipment, plan, released, index)

    :sample(name) = content else continue
    var sample = @samples.get(name) else panic("sending saves each sample")
    trip = Trip { shipment, bag: index + 1 }
    if plan.umpired.has(name) {
      sample.compare(trip, released.get(trip.bag), plan.limits)
    } else {
      sample.settle(trip, released.get(trip.bag))
    }

    @samples.put(name, sample)
  }
}

fn Sample.settle(edit self, trip: Trip, trusted: Copper?) {
  if @standing is not :at_laboratory or @trips.last() != trip {
    panic("a sample is in one open shipment at most")
  }

  @standing = match trusted {
    some(copper) => :accepted(copper)
    none => :repeat_ordered
  }
}

fn unmasked_run(plan: Plan, lab: LabBook, shipment: Int) -> List<Assay> {
  claim if succeeds { is_run_of(result, plan, lab, shipment) }

  controls.unmask(plan.contents, lab.unsealed_readings(shipment).map(it => (it.bag, it.copper)))
}

// The run has each of the laboratory's readings at its turn, with what was in its bag.
spec fn is_run_of(run: [Assay], plan: Plan, lab: LabBook, shipment: Int) -> Bool {
  controls.is_unmasked(run, plan.contents)
    and (every turn, assay in run {
      lab.reading_of(shipment, assay.bag) is some(saved)
        and saved.turn == turn
        and saved.copper == assay.copper
    })
    and every bag: Int {
      if lab.reading_of(shipment, bag) is some(saved) { run.get(saved.turn)?.bag == bag }
    }
}

// A closed shipment, with everything in the open.
pub data Opened { plan: Plan, run: List<Assay>, verdict: Verdict }

pub fn MineBook.opened(self, by: Engineer, lab: LabBook, shipment: Int) -> Opened {
  plan = @plan(by, shipment)
  run = unmasked_run(plan, lab, shipment)
  Opened { plan, run, verdict: @verdicts.get(shipment) else panic("closing saves a verdict") }
}

pub fn MineBook.is_voided(self, _by: Engineer, shipment: Int) -> Bool {
  @verdicts.read(shipment, it => it.voided_for is not none) == true
}

pub fn MineBook.sample(self, _by: Engineer, name: Str) -> Sample { error.found(@samples.get(name)) }

pub fn MineBook.list_samples(
  self,
  _by: Engineer,
  list: SampleList,
  wanted: Wanted,
) -> Listing<(Text, Sample)> {
  rows = @samples.all_with_key(it => it.list, list.name)
  paging.listing(rows.page(wanted.from, wanted.limit, (name, sample) => (name, sample)))
}

spec fn is_fair_on(judged: Verdict, run: [Assay], plan: Plan, lab: LabBook, shipment: Int) -> Bool {
  opaque
  is_run_of(run, plan, lab, shipment)
    and (if judged.voided_for is none {
      judged.is_fair(run, plan.limits)
    } else {
      judged.holds_all_of(run)
    })
    and findings.are_due(judged.findings, run, plan.limits)
}

// The saved verdict keeps the hold rule, on the saved readings and the plan that was sent. If the
// shipment was voided, it holds them all.
spec fn MineBook.has_fair_verdict(self, shipment: Int, lab: LabBook) -> Bool {
  @plans.row(shipment) is some(plan)
    and @verdicts.row(shipment) is some(judged)
    and any run: List<Assay> { is_fair_on(judged, run, plan, lab, shipment) }
}

// The rest are for `State.rules`, and compare the book with what it was before a change.

pub spec fn MineBook.judges_fairly(self, before: MineBook, lab: LabBook) -> Bool {
  every shipment: Int {
    if before.verdicts.row(shipment) is none and @verdicts.row(shipment) is not none {
      @has_fair_verdict(shipment, lab)
    }
  }
}

pub fn MineBook.keeps_records(self, before: MineBook) -> Bool {
  // A new table won't compile until it's listed here.
  MineBook { references: _, replaced: _, plans, verdicts, samples: _ } = self

  plans.all_old_rows(before.plans, _ => false)
    and verdicts.all_old_rows(before.verdicts, _ => false)
}

pub fn MineBook.keeps_figures(self, before: MineBook) -> Bool {
  @references.all_changes(before.references, (name, _, _) => @keeps_figures_of(name, before))
    and @replaced.all_changes(before.replaced, (name, _, _) => @keeps_figures_of(name, before))
}

// The reference is still there, and its earlier figures gained just those that were replaced.
fn MineBook.keeps_figures_of(self, name: Str, before: MineBook) -> Bool {
  now = @references.get(name) else return false
  var due = before.replaced.get(name) else []
  if before.references.get(name) is some(was) {
    if now.name != was.name { return false }
    if now != was {
      due.push(Figures { copper: was.copper, deviation: was.deviation })
    }
  }

  (@replaced.get(name) else []) == due
}

pub fn MineBook.adds_only_allowed_names(self, before: MineBook) -> Bool {
  @references.all_changes(before.references, (name, was, _) => {
    was is not none or new_names.is_allowed(name)
  })
    and @samples.all_changes(before.samples, (name, was, _) => {
      was is not none or new_names.is_allowed(name)
    })
}

pub fn MineBook.keeps_histories(self, before: MineBook) -> Bool {
  @samples.all_changes(before.samples, (_, was, now) => {
    earlier = was else return true
    now is some(later) and later.has_history_of(earlier)
  })
}

// An umpiring that was still open may have been given its result.
fn Sample.has_history_of(self, earlier: Sample) -> Bool {
  @trips.first_items(earlier.trips.size) == earlier.trips
    and every index in 0..earlier.umpirings.size {
      @umpirings.get(index) is some(kept)
        and kept.trip == earlier.umpirings[index].trip
        and (earlier.umpirings[index].result is none or kept == earlier.umpirings[index])
    }
}

pub fn MineBook.keeps_accepted(self, before: MineBook) -> Bool {
  @samples.all_changes(before.samples, (_, was, now) => {
    earlier = was else return true
    earlier.standing is not :accepted(_)
      or (now is some(later)
        and later.standing == earlier.standing
        and later.trips == earlier.trips)
  })
}

pub fn MineBook.sends_only_due_samples(self, before: MineBook) -> Bool {
  @samples.all_changes(before.samples, (_, was, now) => {
    earlier = was else return true
    earlier.standing is :repeat_ordered or now?.trips == earlier.trips
  })
}

pub fn MineBook.judges_on_closing(
  self,
  before: MineBook,
  lab: LabBook,
  lab_before: LabBook,
) -> Bool {
  @verdicts.all_changes(
    before.verdicts,
    (number, _, _) => lab_before.is_open(number) and not lab.is_open(number),
  )
}

// This and the next rule leave a sample that was already accepted to `keeps_accepted`.
pub fn MineBook.accepts_nothing_voided(self, before: MineBook) -> Bool {
  @samples.all_changes(before.samples, (_, was, now) => {
    sample = now else return true
    was?.standing is some(:accepted(_))
      or sample.standing is not :accepted(_)
      or (sample.trips.last() is some(trip)
        and @verdicts.read(trip.shipment, it => it.voided_for is none) == true)
  })
}

pub fn MineBook.follows_verdicts(self, before: MineBook, lab: LabBook) -> Bool {
  @samples.all_changes(before.samples, (name, was, now) => {
    if was?.standing is some(:accepted(_)) { return true }
    now is some(sample)
      and sample.trips.last() is some(trip)
      and @has_in_bag(trip, name, is_umpire: false)
      and sample.standing == @standing_after(trip, lab)
  })
}

// The rule above sees only the samples that changed. This one finds any that were left behind.
pub fn MineBook.accounts_for_shipments(self, lab: LabBook, lab_before: LabBook) -> Bool {
  lab.all_changed_shipments(lab_before, (number, shipment) => {
    @plans.get(number) is some(plan)
      and plan.contents.size == shipment.bag_count
      and (shipment.closed_at is none or @verdicts.has(number))
      and @is_accounted_for(number, plan, lab)
  })
}

fn MineBook.is_accounted_for(self, shipment: Int, plan: Plan, lab: LabBook) -> Bool {
  every index in 0..plan.contents.size {
    trip = Trip { shipment, bag: index + 1 }
    plan.contents[index] is not :sample(name)
      or if plan.umpired.has(name) {
        @is_umpiring_up_to_date(name, trip, lab)
      } else {
        @is_up_to_date(name, trip, lab)
      }
  }
}

fn MineBook.is_up_to_date(self, name: Str, trip: Trip, lab: LabBook) -> Bool {
  @samples.get(name) is some(sample)
    and sample.trips.last() == trip
    and sample.standing == @standing_after(trip, lab)
}

fn MineBook.has_in_bag(self, trip: Trip, name: Str, is_umpire: Bool) -> Bool {
  @plans.read(trip.shipment, plan => {
    plan.contents.get(trip.bag - 1) is some(:sample(it))
      and it == name
      and plan.umpired.has(name) == is_umpire
  }) == true
}

// Where a sample should stand if this was its latest trip. It goes by the saved reading and the
// saved verdict, and shares no step with `close`, which it checks.
fn MineBook.standing_after(self, trip: Trip, lab: LabBook) -> Standing {
  if lab.is_open(trip.shipment) { return :at_laboratory }
  reading = lab.unsealed_reading(trip.shipment, trip.bag) else return :repeat_ordered
  is_released = @verdicts.read(trip.shipment, it => it.held.get(reading.turn) == false) == true
  if is_released { :accepted(reading.copper) } else { :repeat_ordered }
}
