// Has a second laboratory read accepted samples again.
part of mine_book

// One time that an accepted sample went to an umpire.
pub data Umpiring { trip: Trip }

// Each refusal is tried on every name before the next is.
fn MineBook.check_umpire(self, order: Order, lab: LabBook) {
  var samples = List<Sample>()
  for index, name in order.umpire {
    if @samples.get(name) is some(sample) and sample.standing is :accepted(_) {
      samples.push(sample)
    } else {
      fail about_umpire(index, error.conflict("has no accepted reading", code: "not_accepted"))
    }
  }

  if samples.find_where(it => it.last_laboratory(lab) == order.laboratory) is some(index) {
    refusal = error.conflict("was accepted from this laboratory", code: "same_laboratory")
    fail about_umpire(index, refusal)
  }

  if samples.find_where(it => it.is_with_umpire(lab)) is some(index) {
    fail about_umpire(index, error.conflict("is still at a laboratory", code: "at_laboratory"))
  }
}

fn about_umpire(index: Int, take refusal: error.Error) -> error.Error {
  error.with_field(refusal, "umpire[{index}]")
}

// Once the sample is accepted, this is the id of the laboratory that gave its reading.
fn Sample.last_laboratory(self, lab: LabBook) -> Text {
  trip = @trips.last() else panic("a sample is saved with its first trip")
  lab.laboratory_of(trip.shipment) else panic("no shipment is ever removed")
}

fn Sample.is_with_umpire(self, lab: LabBook) -> Bool {
  @umpirings.last() is some(latest) and lab.is_open(latest.trip.shipment)
}

fn MineBook.dispatch_to_umpire(edit self, shipment: Int, plan: Plan) {
  for index, content in plan.contents {
    :sample(name) = content else continue
    if not plan.umpired.has(name) { continue }
    var sample = @samples.get(name) else panic("an umpire sample has been accepted")
    sample.umpirings.push(Umpiring { trip: Trip { shipment, bag: index + 1 } })
    @samples.put(name, sample)
  }
}
