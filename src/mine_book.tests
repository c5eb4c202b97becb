// These tests break each rule on purpose. The routes never do, so nothing else would notice if a
// rule were weakened.
import ./controls { usual_limits }
import ./lab_book { BagReading }
import ./state { State }

const reference = Reference { name: "ref", copper: 2, deviation: 0.05 }
const plan = Plan { contents: [:sample("a"), :sample("b")], limits: usual_limits }

fn sample_in(shipment: Int, bag: Bag, standing: Standing) -> Sample {
  Sample { standing, trips: [Trip { shipment, bag }] }
}

// The edit starts with two shipments of a and b, whose bags read 1 and 2. Only the first is closed,
// and only a is accepted.
fn is_allowed(make_edit: fn(edit MineBook)) -> Bool {
  var lab = LabBook(), before = MineBook {}, tx = saved_state.fake_tx("lab", Moment.epoch())
  for _ in 0..2 {
    number = lab.add_shipment(tx, "lab", 2)
    lab.add_readings(tx, number, [
      BagReading { bag: 1, copper: 1 },
      BagReading { bag: 2, copper: 2 },
    ])
    before.plans.put(number, plan)
  }

  lab.close(tx, 1, allows_unread: false)
  before.references.put("ref", reference)
  before.verdicts.put(1, Verdict { marks: [], held: [], findings: [] })
  before.samples.put("a", sample_in(1, 1, :accepted(1)))
  before.samples.put("b", sample_in(1, 2, :at_laboratory))
  var after = copy before
  make_edit(edit after)
  saved_state.run_rules(State { lab: copy lab, mine: before }, State { lab, mine: after }, edit tx)
  tx.broken_rule is none
}

test "references, plans, verdicts and samples are kept" {
  expect is_allowed(book => book.plans.put(3, plan))
  expect not is_allowed(book => book.plans.put(2, Plan { ..plan, contents: [] }))
  expect not is_allowed(book => book.references.put("ref", Reference { ..reference, copper: 3 }))
  expect not is_allowed(book => book.verdicts.remove(1))
  expect not is_allowed(book => book.samples.remove("b"))
}

test "an accepted reading is final" {
  expect is_allowed(book => book.samples.put("b", sample_in(1, 2, :repeat_ordered)))
  expect not is_allowed(book => book.samples.put("a", sample_in(1, 1, :repeat_ordered)))
}

test "an accepted reading is the laboratory's, for that sample's bag" {
  expect is_allowed(book => book.samples.put("b", sample_in(1, 2, :accepted(2))))
  expect not is_allowed(book => book.samples.put("b", sample_in(1, 2, :accepted(3))))
  expect not is_allowed(book => book.samples.put("b", sample_in(1, 1, :accepted(1))))
  expect not is_allowed(book => book.samples.put("b", sample_in(2, 2, :accepted(2))))
}

test "a sample's history only grows" {
  trips: List<Trip> = [Trip { shipment: 1, bag: 2 }, Trip { shipment: 2, bag: 2 }]
  expect is_allowed(book => book.samples.put("b", Sample { standing: :at_laboratory, trips }))
  expect not is_allowed(book => book.samples.put("b", sample_in(2, 2, :at_laboratory)))
}
