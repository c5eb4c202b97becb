// Has a second laboratory read accepted samples again, and compares the two readings.
part of mine_book

// It's inconclusive if the umpire's bag was unread or held.
pub type Agreement = agrees | disagrees | inconclusive

// One time that an accepted sample went to an umpire. `result` is saved as that shipment closes.
pub data Umpiring { trip: Trip, result: Agreement? = none }

pub fn Sample.is_disputed(self) -> Bool {
  claim result == any at in 0..@umpirings.size {
    @umpirings[at].result is some(:disagrees)
      and every later in at + 1..@umpirings.size { @umpirings[later].result is not some(:agrees) }
  }

  @umpirings.last_where(it => it.result is some(:agrees | :disagrees))?.result is some(:disagrees)
}

// Each refusal is tried on every name before the next is.
fn MineBook.check_umpire(self, order: Order, lab: LabBook) {
  claim if succeeds {
    every name in order.umpire {
      @samples.row(name) is some(sample) and sample.may_be_umpired_by(order.laboratory, lab)
    }
  }

  var samples = List<Sample>()
  for index, name in order.umpire {
    invariant samples.size == index
    invariant every done, sample in samples {
      @samples.row(order.umpire[done]) == sample and sample.standing is :accepted(_)
    }

    if @samples.get(name) is some(sample) and sample.standing is :accepted(_) {
      samples.push(sample)
    } else {
      fail about_umpire(index, error.conflict("has no accepted reading", code: "not_accepted"))
    }
  }

  if samples.find_where(it => it.last_laboratory(lab) == order.laboratory) is some(index) {
    refusal = error.conflict("was accepted from this laboratory", code: "same_laboratory")
    fail about_umpire(index, refusal)
  }

  if samples.find_where(it => it.is_with_umpire(lab)) is some(index) {
    fail about_umpire(index, error.conflict("is still at a laboratory", code: "at_laboratory"))
  }
}

fn about_umpire(index: Int, take refusal: error.Error) -> error.Error {
  error.with_field(refusal, "umpire[{index}]")
}

// Once the sample is accepted, this is the id of the laboratory that gave its reading.
fn Sample.last_laboratory(self, lab: LabBook) -> Text {
  trip = @trips.last() else panic("a sample is saved with its first trip")
  lab.laboratory_of(trip.shipment) else panic("no shipment is ever removed")
}

fn Sample.is_with_umpire(self, lab: LabBook) -> Bool {
  @umpirings.last() is some(latest) and lab.is_open(latest.trip.shipment)
}

fn MineBook.dispatch_to_umpire(edit self, shipment: Int, plan: Plan) {
  proved require has_each_sample_once(plan.contents)
  claim @only_umpires(old self, shipment, plan, plan.contents.size)
  claim @has_sent_to_umpire(shipment, plan, plan.contents.size)

  for index, content in plan.contents {
    invariant @only_umpires(old self, shipment, plan, index)
    invariant @has_sent_to_umpire(shipment, plan, index)

    :sample(name) = content else continue
    if not plan.umpired.has(name) { continue }
    var sample = @samples.get(name) else panic("an umpire sample has been accepted")
    sample.umpirings.push(Umpiring { trip: Trip { shipment, bag: index + 1 } })
    @samples.put(name, sample)
  }
}

// `trusted` is the umpire's reading, unless its bag was unread or held.
fn Sample.compare(edit self, trip: Trip, trusted: Copper?, limits: Limits) {
  claim @is_compared(old self, trip, trusted, limits)

  :accepted(accepted) = @standing else panic("an umpire sample has been accepted")
  if @umpirings.pop() != (Umpiring { trip }) { panic("a sample is in one open shipment at most") }
  result: Agreement = match trusted {
    some(copper) => if controls.agree(accepted, copper, limits) { :agrees } else { :disagrees }
    none => :inconclusive
  }

  @umpirings.push(Umpiring { trip, result })
}

// `copper` is the umpire's reading, if it gave one.
pub data Comparison { name: Text, accepted: Copper, copper: Copper?, result: Agreement }

// One for each umpire sample of a closed shipment, sorted by name.
pub fn MineBook.comparisons(self, by: Engineer, lab: LabBook, shipment: Int) -> List<Comparison> {
  @plan(by, shipment).umpired.keys().sorted().map(name => {
    sample = @samples.get(name) else panic("an umpire sample has been accepted")
    umpiring = sample.umpirings.last_where(it => it.trip.shipment == shipment)
      else panic("sending saves each umpiring")
    sample.comparison(name, umpiring, lab) else panic("closing saves each result")
  })
}

// Every comparison of a reading that was accepted from that shipment, with the id of its umpire.
pub fn MineBook.comparisons_of_accepted(
  self,
  _by: Engineer,
  lab: LabBook,
  shipment: Int,
) -> List<(Text, Comparison)> {
  var found = List<(Text, Comparison)>()
  for (name, sample) in @samples.all_with_key(it => it.umpired_from, shipment).to_list() {
    for umpiring in sample.umpirings {
      comparison = sample.comparison(name, umpiring, lab) else continue
      found.push((lab.shipment(umpiring.trip.shipment).laboratory, comparison))
    }
  }

  found
}

// Returns none while the umpire's shipment is open.
fn Sample.comparison(self, name: Str, umpiring: Umpiring, lab: LabBook) -> Comparison? {
  :accepted(accepted) = @standing else panic("an umpire sample has been accepted")
  copper = lab.unsealed_reading(umpiring.trip.shipment, umpiring.trip.bag)?.copper
  Comparison { name, accepted, copper, result: try umpiring.result }
}
