// These tests break each rule on purpose. The routes never do, so nothing else would notice if a
// rule were weakened.
import ./state { State }

const reading = Reading { turn: 0, copper: 1, received_at: Moment.epoch() }
const open = Shipment { laboratory: "lab", bag_count: 5, sent_at: Moment.epoch() }
const closed = Shipment { ..open, closed_at: Moment.epoch() }

// The edit starts with shipment 1 open and its first bag read, and with shipment 2 closed. Shipment
// 4 is open, at a laboratory that has its first password. Returns the name of the first rule that
// the edit breaks, or "". mine_book.tests has a closing that's allowed.
fn broken_by(user_id: Str, make_edit: fn(edit LabBook)) -> Text {
  var before = LabBook {}
  before.shipments.put(1, open)
  before.shipments.put(2, closed)
  before.shipments.put(4, Shipment { ..open, laboratory: "new" })
  before.begin_first_password("new")
  before.readings.put((1, 1), reading)
  var after = copy before, tx = saved_state.fake_tx(user_id, Moment.epoch())
  make_edit(edit after)
  saved_state.run_rules(State { lab: before }, State { lab: after }, edit tx)
  tx.broken_rule?.text() else ""
}

test "a shipment changes only by being closed, once" {
  rule = "a shipment changes only by being closed, once"
  expect broken_by("erin", book => book.shipments.put(1, Shipment { ..closed, bag_count: 4 }))
    == rule
  expect broken_by("erin", book => book.shipments.put(2, open)) == rule
  expect broken_by("erin", book => book.shipments.remove(2)) == rule
}

test "a reading is never changed or erased" {
  rule = "a reading is never changed or erased"
  expect broken_by("lab", book => book.readings.put((1, 1), Reading { ..reading, copper: 2 }))
    == rule
  expect broken_by("lab", book => book.readings.remove((1, 1))) == rule
}

test "only the laboratory that was sent a bag can read it, while it's open" {
  rule = "only the laboratory that was sent a bag can read it, while it's open"
  expect broken_by("lab", book => book.readings.put((1, 5), reading)) == ""
  expect broken_by("erin", book => book.readings.put((1, 5), reading)) == rule
  for key in [(1, 0), (1, 6), (2, 1), (3, 1)] {
    expect broken_by("lab", book => book.readings.put(key, reading)) == rule
  }
}

test "a laboratory submits nothing until it has changed its first password" {
  rule = "a laboratory submits nothing until it has changed its first password"
  expect broken_by("new", book => book.readings.put((4, 1), reading)) == rule
  expect broken_by("new", book => {
    book.first_passwords.remove("new")
    book.readings.put((4, 1), reading)
  }) == rule
}

test "a first password is replaced only from the laboratory's own account" {
  expect broken_by("new", book => book.first_passwords.remove("new")) == ""
  expect broken_by("erin", book => book.first_passwords.remove("new"))
    == "a first password is replaced only from the laboratory's own account"
}
