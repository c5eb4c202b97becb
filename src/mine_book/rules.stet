// The stored rules, which `State.rules` applies to every change. Each compares the book with what
// it was before. Some look like copies of sending or closing, but they check those, so keep them
// apart.
part of mine_book

pub spec fn MineBook.judges_fairly(self, before: MineBook, lab: LabBook) -> Bool {
  every shipment: Int {
    if before.verdicts.row(shipment) is none and @verdicts.row(shipment) is not none {
      @has_fair_verdict(shipment, lab)
    }
  }
}

pub fn MineBook.keeps_records(self, before: MineBook) -> Bool {
  // A new table won't compile until it's listed here.
  MineBook { references: _, replaced: _, plans, verdicts, samples: _ } = self

  plans.all_old_rows(before.plans, _ => false)
    and verdicts.all_old_rows(before.verdicts, _ => false)
}

pub fn MineBook.keeps_figures(self, before: MineBook) -> Bool {
  @references.all_changes(before.references, (name, _, _) => @keeps_figures_of(name, before))
    and @replaced.all_changes(before.replaced, (name, _, _) => @keeps_figures_of(name, before))
}

// The reference is still there, and its earlier figures gained just those that were replaced.
fn MineBook.keeps_figures_of(self, name: Str, before: MineBook) -> Bool {
  now = @references.get(name) else return false
  var due = before.replaced.get(name) else []
  if before.references.get(name) is some(was) {
    if now.name != was.name { return false }
    if now != was {
      due.push(Figures { copper: was.copper, deviation: was.deviation })
    }
  }

  (@replaced.get(name) else []) == due
}

pub fn MineBook.adds_only_allowed_names(self, before: MineBook) -> Bool {
  @references.all_changes(before.references, (name, was, _) => {
    was is not none or new_names.is_allowed(name)
  })
    and @samples.all_changes(before.samples, (name, was, _) => {
      was is not none or new_names.is_allowed(name)
    })
}

pub fn MineBook.keeps_histories(self, before: MineBook) -> Bool {
  @samples.all_changes(before.samples, (_, was, now) => {
    earlier = was else return true
    now is some(later) and later.has_history_of(earlier)
  })
}

// An umpiring that was still open may have been given its result.
fn Sample.has_history_of(self, earlier: Sample) -> Bool {
  @trips.first_items(earlier.trips.size) == earlier.trips
    and every index in 0..earlier.umpirings.size {
      @umpirings.get(index) is some(kept)
        and kept.trip == earlier.umpirings[index].trip
        and (earlier.umpirings[index].result is none or kept == earlier.umpirings[index])
    }
}

pub fn MineBook.keeps_accepted(self, before: MineBook) -> Bool {
  @samples.all_changes(before.samples, (_, was, now) => {
    earlier = was else return true
    earlier.standing is not :accepted(_)
      or (now is some(later)
        and later.standing == earlier.standing
        and later.trips == earlier.trips)
  })
}

pub fn MineBook.sends_only_due_samples(self, before: MineBook) -> Bool {
  @samples.all_changes(before.samples, (_, was, now) => {
    earlier = was else return true
    earlier.standing is :repeat_ordered or now?.trips == earlier.trips
  })
}

pub fn MineBook.judges_on_closing(
  self,
  before: MineBook,
  lab: LabBook,
  lab_before: LabBook,
) -> Bool {
  @verdicts.all_changes(
    before.verdicts,
    (number, _, _) => lab_before.is_open(number) and not lab.is_open(number),
  )
}

// This and the next rule leave a sample that was already accepted to `keeps_accepted`.
pub fn MineBook.accepts_nothing_voided(self, before: MineBook) -> Bool {
  @samples.all_changes(before.samples, (_, was, now) => {
    sample = now else return true
    was?.standing is some(:accepted(_))
      or sample.standing is not :accepted(_)
      or (sample.trips.last() is some(trip)
        and @verdicts.read(trip.shipment, it => it.voided_for is none) == true)
  })
}

pub fn MineBook.follows_verdicts(self, before: MineBook, lab: LabBook) -> Bool {
  @samples.all_changes(before.samples, (name, was, now) => {
    if was?.standing is some(:accepted(_)) { return true }
    now is some(sample)
      and sample.trips.last() is some(trip)
      and @has_in_bag(trip, name, is_umpire: false)
      and sample.standing == @standing_after(trip, lab)
  })
}

// The rule above sees only the samples that changed. This one finds any that were left behind.
pub fn MineBook.accounts_for_shipments(self, lab: LabBook, lab_before: LabBook) -> Bool {
  lab.all_changed_shipments(lab_before, (number, shipment) => {
    @plans.get(number) is some(plan)
      and plan.contents.size == shipment.bag_count
      and (shipment.closed_at is none or @verdicts.has(number))
      and @is_accounted_for(number, plan, lab)
  })
}

fn MineBook.is_accounted_for(self, shipment: Int, plan: Plan, lab: LabBook) -> Bool {
  every index in 0..plan.contents.size {
    trip = Trip { shipment, bag: index + 1 }
    plan.contents[index] is not :sample(name)
      or if plan.umpired.has(name) {
        @is_umpiring_up_to_date(name, trip, lab)
      } else {
        @is_up_to_date(name, trip, lab)
      }
  }
}

fn MineBook.is_up_to_date(self, name: Str, trip: Trip, lab: LabBook) -> Bool {
  @samples.get(name) is some(sample)
    and sample.trips.last() == trip
    and sample.standing == @standing_after(trip, lab)
}

fn MineBook.has_in_bag(self, trip: Trip, name: Str, is_umpire: Bool) -> Bool {
  @plans.read(trip.shipment, plan => {
    plan.contents.get(trip.bag - 1) is some(:sample(it))
      and it == name
      and plan.umpired.has(name) == is_umpire
  }) == true
}

// Where a sample should stand if this was its latest trip. It goes by the saved reading and the
// saved verdict, and shares no step with `close`, which it checks.
fn MineBook.standing_after(self, trip: Trip, lab: LabBook) -> Standing {
  if lab.is_open(trip.shipment) { return :at_laboratory }
  reading = lab.unsealed_reading(trip.shipment, trip.bag) else return :repeat_ordered
  is_released = @verdicts.read(trip.shipment, it => it.held.get(reading.turn) == false) == true
  if is_released { :accepted(reading.copper) } else { :repeat_ordered }
}

// The rest are about umpires.

pub fn MineBook.umpires_only_due_samples(self, before: MineBook, lab: LabBook) -> Bool {
  @samples.all_changes(before.samples, (_, was, now) => {
    later = now else return true
    latest = later.umpirings.last() else return true
    earlier = was else return false
    later.umpirings.size == earlier.umpirings.size
      or (later.umpirings.size == earlier.umpirings.size + 1
        and lab.laboratory_of(latest.trip.shipment) is some(umpire)
        and earlier.may_be_umpired_by(umpire, lab))
  })
}

// It shares no step with `check_umpire`, which it checks.
fn Sample.may_be_umpired_by(self, umpire: Str, lab: LabBook) -> Bool {
  @standing is :accepted(_)
    and @trips.last() is some(accepted)
    and lab.laboratory_of(accepted.shipment) is some(first)
    and first != umpire
    and (@umpirings.last() is not some(previous) or not lab.is_open(previous.trip.shipment))
}

pub fn MineBook.compares_by_verdicts(self, before: MineBook, lab: LabBook) -> Bool {
  @samples.all_changes(before.samples, (name, was, now) => {
    later = now else return true
    latest = later.umpirings.last() else return true
    earlier = was else return false
    later.umpirings == earlier.umpirings
      or (later.changes_only_latest_of(earlier) and @is_due(name, later.standing, latest, lab))
  })
}

fn Sample.changes_only_latest_of(self, earlier: Sample) -> Bool {
  every index in 0..@umpirings.size - 1 { @umpirings.get(index) == earlier.umpirings.get(index) }
}

fn MineBook.is_due(self, name: Str, standing: Standing, umpiring: Umpiring, lab: LabBook) -> Bool {
  @has_in_bag(umpiring.trip, name, is_umpire: true)
    and umpiring.result == @result_after(umpiring.trip, standing, lab)
}

fn MineBook.is_umpiring_up_to_date(self, name: Str, trip: Trip, lab: LabBook) -> Bool {
  @samples.get(name) is some(sample)
    and sample.umpirings.last() is some(latest)
    and latest.trip == trip
    and latest.result == @result_after(trip, sample.standing, lab)
}

// What the umpire's trip should have come to. Like `standing_after`, it goes by what's saved.
fn MineBook.result_after(self, trip: Trip, standing: Standing, lab: LabBook) -> Agreement? {
  if lab.is_open(trip.shipment) { return none }
  if @verdicts.read(trip.shipment, it => it.voided_for is none) != true { return :inconclusive }
  match (standing, @standing_after(trip, lab), @plans.read(trip.shipment, it => it.limits)) {
    (:accepted(first), :accepted(second), some(limits)) => if controls.agree(
      first, second, limits,
    ) {
      :agrees
    } else {
      :disagrees
    }
    else => :inconclusive
  }
}
