// What the mine knows and a laboratory mustn't. The tables are private, and each method that reads
// or edits them takes an Engineer.
import error
import server/http
import server/saved_state { Tx }
import server/store
import ./controls { Assay, Bag, Limits }
import ./grades { Copper, Name, Reference }
import ./lab_book { LabBook }
import ./mixing { Content }
import ./paging { Listing, Wanted }
import ./verdict { Verdict }

// Shows that a request came from one of the mine's own people.
pub check Engineer {}

pub fn engineer(_caller: http.Staff<Text>) -> Engineer { Engineer {} }

// A shipment's secret: what's in each bag, from bag 1 on, and how its controls will be judged.
pub data Plan { contents: List<Content>, limits: Limits }

// One time that a sample went to a laboratory.
pub data Trip { shipment: Int, bag: Bag }

pub type Standing = at_laboratory | repeat_ordered | accepted(Copper)

// `trips` has the latest last.
pub data Sample { standing: Standing, trips: List<Trip> }

pub type SampleStatus = at_laboratory | repeat_ordered | accepted

pub fn Sample.status(self) -> SampleStatus {
  match @standing {
    :at_laboratory => :at_laboratory
    :repeat_ordered => :repeat_ordered
    :accepted(_) => :accepted
  }
}

data SampleIndexes { status: store.Index<Text> }

SampleIndexes is store.Indexes<Text, Sample> {
  fn add_keys(edit self, _name: Text, sample: Sample) { @status.add(sample.status().name) }
}

pub type MineBook {
  references: store.Table<Text, Reference> = store.Table(),
  plans: store.Table<Int, Plan> = store.Table(),        // by shipment
  verdicts: store.Table<Int, Verdict> = store.Table(),  // by shipment
  samples: store.Table<Text, Sample, store.InMemory, SampleIndexes> = store.Table(),
}

pub MineBook is store.Tables

pub fn MineBook.new() -> MineBook { MineBook {} }

pub fn MineBook.add_reference(edit self, _by: Engineer, reference: Reference) {
  if @references.has(reference.name) {
    fail error.conflict("a reference already has that name", code: "taken")
  }

  @references.insert(reference.name, reference)
}

pub fn MineBook.list_references(self, _by: Engineer, wanted: Wanted) -> Listing<Reference> {
  paging.listing(@references.all().page(wanted.from, wanted.limit, (_, reference) => reference))
}

// `laboratory` is the id of its account.
pub data Order { laboratory: Text, samples: List<Name>, references: List<Name>, limits: Limits }
  where not references.is_empty()

// Mixes the samples with controls, and returns the new shipment's number. New samples and repeats
// can go together.
pub fn MineBook.send(edit self, _by: Engineer, edit lab: LabBook, tx: Tx, order: Order) -> Int {
  references = order.references.map(name => {
    error.check_field("references", @references.get(name), "has a name that isn't registered")
  })

  contents = mixing.mix(order.samples, references)
  shipment = lab.add_shipment(tx, order.laboratory, contents.size)
  var bags = Map<Text, Bag>()
  for index, content in contents {
    if content is :sample(name) { bags[name] = index + 1 }
  }

  for index, name in order.samples {
    invariant @builds_on(old self)

    // Each sample has a bag, so it's only missing if an earlier one of that name took it.
    field = "samples[{index}]"
    bag = error.check_field(field, bags.swap_remove(name), "is listed twice")
    @dispatch(name, Trip { shipment, bag }) catch e { fail error.with_field(e, field) }
  }

  @plans.insert(shipment, Plan { contents, limits: order.limits })
  shipment
}

fn MineBook.dispatch(edit self, name: Name, trip: Trip) {
  var trips = List<Trip>()
  if @samples.get(name) is some(sample) {
    match sample.standing {
      :at_laboratory => fail error.conflict("is still at a laboratory", code: "at_laboratory")
      :accepted(_) => fail error.conflict("already has an accepted reading", code: "accepted")
      :repeat_ordered => trips = sample.trips
    }
  }

  trips.push(trip)
  @samples.put(name, Sample { standing: :at_laboratory, trips })
}

pub fn MineBook.plan(self, _by: Engineer, shipment: Int) -> Plan {
  error.found(@plans.get(shipment))
}

// Accepts the readings of the good stretches, and orders a repeat of every other sample.
//
// The verdict is saved, so that a report stays as it was if a later release judges differently.
pub fn MineBook.close(
  edit self,
  by: Engineer,
  edit lab: LabBook,
  tx: Tx,
  shipment: Int,
  allows_unread: Bool,
) {
  lab.close(tx, shipment, allows_unread)
  plan = @plan(by, shipment)
  run = unmasked_run(plan, lab, shipment)
  judged = verdict.judge(run, plan.limits)
  released = judged.released(run)
  for index, content in plan.contents {
    invariant @builds_on(old self)

    :sample(name) = content else continue
    var sample = @samples.get(name) else panic("sending saves each sample")
    if sample.standing is not :at_laboratory { panic("a sample is in one open shipment at most") }
    sample.standing = match released.get(index + 1) {
      some(copper) => :accepted(copper)
      none => :repeat_ordered
    }

    @samples.put(name, sample)
  }

  @verdicts.insert(shipment, judged)
}

fn unmasked_run(plan: Plan, lab: LabBook, shipment: Int) -> List<Assay> {
  controls.unmask(plan.contents, lab.unsealed_readings(shipment).map(it => (it.bag, it.copper)))
}

// A closed shipment, with everything in the open.
pub data Opened { plan: Plan, run: List<Assay>, verdict: Verdict }

pub fn MineBook.opened(self, by: Engineer, lab: LabBook, shipment: Int) -> Opened {
  plan = @plan(by, shipment)
  run = unmasked_run(plan, lab, shipment)
  Opened { plan, run, verdict: @verdicts.get(shipment) else panic("closing saves a verdict") }
}

pub fn MineBook.sample(self, _by: Engineer, name: Str) -> Sample { error.found(@samples.get(name)) }

pub fn MineBook.list_samples(
  self,
  _by: Engineer,
  status: SampleStatus,
  wanted: Wanted,
) -> Listing<(Text, Sample)> {
  rows = @samples.all_with_key(it => it.status, status.name)
  paging.listing(rows.page(wanted.from, wanted.limit, (name, sample) => (name, sample)))
}

// Each sample still has its earlier trips, and one that was accepted hasn't changed at all.
spec fn MineBook.builds_on(self, before: MineBook) -> Bool {
  every name: Text {
    if before.samples.row(name) is some(earlier) {
      @samples.row(name) is some(later)
        and later.trips.size >= earlier.trips.size
        and later.trips[..earlier.trips.size] == earlier.trips
        and (earlier.standing is not :accepted(_) or later == earlier)
    }
  }
}

// The rest are for `State.rules`, and compare the book with what it was before a change.

pub fn MineBook.keeps_records(self, before: MineBook) -> Bool {
  // A new table won't compile until it's listed here.
  MineBook { references, plans, verdicts, samples: _ } = self

  references.all_old_rows(before.references, _ => false)
    and plans.all_old_rows(before.plans, _ => false)
    and verdicts.all_old_rows(before.verdicts, _ => false)
}

pub fn MineBook.keeps_histories(self, before: MineBook) -> Bool {
  @samples.all_changes(before.samples, (_, was, now) => {
    earlier = was else return true
    now is some(later) and later.trips.first_items(earlier.trips.size) == earlier.trips
  })
}

pub fn MineBook.keeps_accepted(self, before: MineBook) -> Bool {
  @samples.all_old_rows(before.samples, sample => sample.standing is not :accepted(_))
}

pub fn MineBook.accepts_true_readings(self, before: MineBook, lab: LabBook) -> Bool {
  @samples.all_changes(before.samples, (name, _, now) => {
    some(Sample { standing: :accepted(copper), trips }) = now else return true
    trips.last() is some(trip)
      and @sample_in(trip) == name
      and lab.unsealed_reading(trip.shipment, trip.bag)?.copper == copper
  })
}

fn MineBook.sample_in(self, trip: Trip) -> Text? {
  content = try @plans.read(trip.shipment, plan => plan.contents[trip.bag - 1])
  if content is :sample(name) { name } else { none }
}
