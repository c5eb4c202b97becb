// What the loops of sending and closing have done so far, from which `State.rules` is proved.
part of mine_book

spec fn holds_sample(contents: [Content], bag: Int, name: Str) -> Bool {
  contents.get(bag - 1) is some(:sample(it)) and it == name
}

// The sample has that standing, and its latest trip was in that bag.
spec fn MineBook.stands(self, name: Str, standing: Standing, shipment: Int, bag: Int) -> Bool {
  @samples.row(name) is some(sample)
    and sample.standing == standing
    and sample.trips.last() is some(trip)
    and trip.shipment == shipment
    and trip.bag == bag
}

spec fn MineBook.is_sent(self, name: Str, shipment: Int, contents: [Content]) -> Bool {
  @samples.row(name)?.trips.last() is some(trip)
    and holds_sample(contents, trip.bag, name)
    and @stands(name, :at_laboratory, shipment, trip.bag)
}

// All that changed is that some samples, which were new or due a repeat, joined this shipment.
spec fn MineBook.only_sends(self, before: MineBook, shipment: Int, plan: Plan) -> Bool {
  every name: Text {
    @samples.row(name) == before.samples.row(name)
      or (not plan.umpired.has(name)
        and @is_sent(name, shipment, plan.contents)
        and match before.samples.row(name) {
          none => new_names.is_allowed(name)
          some(earlier) => earlier.standing is :repeat_ordered
            and @samples.row(name) is some(later)
            and later.trips.size >= earlier.trips.size
            and later.trips[..earlier.trips.size] == earlier.trips
        })
  }
}

spec fn outcome(released: Map<Int, Copper>, bag: Int) -> Standing {
  if released.get(bag) is some(copper) { :accepted(copper) } else { :repeat_ordered }
}

// The sample went to the umpire in that bag, and that's the latest time that it was umpired.
spec fn Sample.was_umpired_in(self, shipment: Int, bag: Int, result: Agreement?) -> Bool {
  @umpirings.last() is some(latest)
    and latest.trip.shipment == shipment
    and latest.trip.bag == bag
    and latest.result == result
}

// It differs from the earlier one only in its umpirings, and still has the first `count` of those.
spec fn Sample.keeps(self, earlier: Sample, count: Int) -> Bool {
  @standing == earlier.standing
    and @trips == earlier.trips
    and @umpirings.size == count + 1
    and every index in 0..count { @umpirings.get(index) == earlier.umpirings.get(index) }
}

// All that changed is that some umpire samples in the first `count` bags joined this shipment.
spec fn MineBook.only_umpires(
  self,
  before: MineBook,
  shipment: Int,
  plan: Plan,
  count: Int,
) -> Bool {
  every name: Text {
    @samples.row(name) == before.samples.row(name)
      or (plan.umpired.has(name)
        and before.samples.row(name) is some(earlier)
        and @samples.row(name) is some(later)
        and later.keeps(earlier, earlier.umpirings.size)
        and later.umpirings.last() is some(latest)
        and later.was_umpired_in(shipment, latest.trip.bag, none)
        and latest.trip.bag <= count
        and holds_sample(plan.contents, latest.trip.bag, name))
  }
}

// Each umpire sample in the first `count` bags is out in its bag.
spec fn MineBook.has_sent_to_umpire(self, shipment: Int, plan: Plan, count: Int) -> Bool {
  every index in 0..count {
    if plan.contents.get(index) is some(:sample(name)) and plan.umpired.has(name) {
      @samples.row(name) is some(sample) and sample.was_umpired_in(shipment, index + 1, none)
    }
  }
}

spec fn agreement(standing: Standing, trusted: Copper?, limits: Limits) -> Agreement {
  match (standing, trusted) {
    (:accepted(first), some(second)) => if controls.agree(first, second, limits) {
      :agrees
    } else {
      :disagrees
    }
    else => :inconclusive
  }
}

// The earlier one was out on that trip to an umpire, and all that changed is that it has its
// result.
spec fn Sample.is_compared(
  self,
  earlier: Sample,
  trip: Trip,
  trusted: Copper?,
  limits: Limits,
) -> Bool {
  earlier.was_umpired_in(trip.shipment, trip.bag, none)
    and @keeps(earlier, earlier.umpirings.size - 1)
    and @was_umpired_in(trip.shipment, trip.bag, agreement(@standing, trusted, limits))
}

// All that changed is that some samples, which were out in this shipment, got their bags' outcomes.
spec fn MineBook.only_settles(
  self,
  before: MineBook,
  shipment: Int,
  plan: Plan,
  released: Map<Int, Copper>,
) -> Bool {
  every name: Text {
    @samples.row(name) == before.samples.row(name)
      or (before.samples.row(name) is some(earlier)
        and @samples.row(name) is some(later)
        and if plan.umpired.has(name) {
          later.umpirings.last()?.trip is some(trip)
            and trip.shipment == shipment
            and holds_sample(plan.contents, trip.bag, name)
            and later.is_compared(earlier, trip, released.get(trip.bag), plan.limits)
        } else {
          before.is_sent(name, shipment, plan.contents)
            and later.trips == earlier.trips
            and later.umpirings.is_empty()
            and later.trips.last() is some(trip)
            and later.standing == outcome(released, trip.bag)
        })
  }
}

// Each sample in the first `count` bags has its bag's outcome.
spec fn MineBook.has_settled(
  self,
  shipment: Int,
  plan: Plan,
  released: Map<Int, Copper>,
  count: Int,
) -> Bool {
  every index in 0..count {
    if plan.contents.get(index) is some(:sample(name)) {
      if plan.umpired.has(name) {
        @samples.row(name) is some(sample)
          and sample.was_umpired_in(
            shipment,
            index + 1,
            agreement(sample.standing, released.get(index + 1), plan.limits),
          )
      } else {
        @stands(name, outcome(released, index + 1), shipment, index + 1)
      }
    }
  }
}

// Closing settles each bag by `released`, and the stored rules go by the saved verdict and the
// saved reading. The two agree, since a bag has one turn at most.
proof fn MineBook.outcomes_follow_verdict(
  self,
  shipment: Int,
  judged: Verdict,
  run: [Assay],
  released: Map<Int, Copper>,
  plan: Plan,
  lab: LabBook,
) {
  require lab.shipment_at(shipment)?.closed_at is not none, is_run_of(run, plan, lab, shipment)
  require @verdicts.row(shipment) == judged, judged.held.size == run.size
  require every turn in 0..run.size { judged.held[turn] or released.has(run[turn].bag) }
  require every bag, copper in released {
    any turn in 0..run.size {
      not judged.held[turn] and run[turn].bag == bag and run[turn].copper == copper
    }
  }

  claim every bag: Bag {
    outcome(released, bag) == @standing_after(Trip { shipment, bag }, lab)
  }
}

// No sample was lost, or any of its history, and each new one has a name that's allowed.
spec fn MineBook.has_only_grown(self, before: MineBook) -> Bool {
  every name: Text {
    @samples.row(name) == before.samples.row(name) or match before.samples.row(name) {
      none => new_names.is_allowed(name)
      some(earlier) => @samples.row(name) is some(later) and later.has_history_of(earlier)
    }
  }
}

// Only a sample's latest umpiring may have changed, and then it has the result that's due.
spec fn MineBook.has_due_results(self, before: MineBook, lab: LabBook) -> Bool {
  every name: Text {
    if @samples.row(name) is some(later) and later.umpirings.last() is some(latest) {
      before.samples.row(name) is some(earlier)
        and (later.umpirings == earlier.umpirings
          or (later.changes_only_latest_of(earlier) and @is_due(name, later.standing, latest, lab)))
    }
  }
}

spec fn has_each_sample_once(contents: [Content]) -> Bool {
  every a in 0..contents.size, b in 0..contents.size {
    if contents[a] is :sample(_) and contents[a] == contents[b] { a == b }
  }
}

proof fn samples_are_apart(contents: [Content]) {
  require every name: Name { contents.count_of(:sample(name)) <= 1 }
  claim has_each_sample_once(contents)

  prove every a in 0..contents.size, b in 0..contents.size {
    if contents[a] is :sample(_) and contents[a] == contents[b] { a == b }
  } by {
    only_one_place(contents, a, b)
  }
}

proof fn only_one_place(contents: [Content], a: Int, b: Int) {
  require 0 <= a < contents.size, 0 <= b < contents.size
  claim if contents[a] == contents[b] and contents.count_of(contents[a]) == 1 { a == b }
}
