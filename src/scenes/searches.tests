// Searches of every route, for a caller who gets too far or for requests that break a stored rule.
import server/access_test { Customer }
import server/request_search
import server/scenarios
import /src/main { with_server }
import ./helpers { Mine, Order, correct, log_in, new_laboratory, register }

with scenarios

// To these searches a customer is a laboratory, and the mine's people are staff.
fn set_up_customer(name: Str) -> Customer {
  (own, other): (Text, Text) = (name, "{name}-other")
  mine = Mine { erin: log_in("admin"), labs: Map.of([own, other], it => (it, new_laboratory(it))) }
  expect register(mine.erin, "{name}-ref").status() == 201
  order = Order { laboratory: own, references: ["{name}-ref"] }

  // Barren references fail, so the sample can be sent again. That second shipment stays open.
  with_a = Order { ..order, samples: ["{name}-a"] }
  _ = mine.assay(with_a, "ref=0 {name}-a=0 dup blank=0 ref=0")
  mine.ship_and_read(with_a, "{name}-a=1")

  // This laboratory also umpires a sample that was accepted from another.
  with_b = Order { ..order, laboratory: other, samples: ["{name}-b"] }
  _ = mine.assay(with_b, "ref=2 {name}-b=1 dup blank=0 ref=2")
  _ = mine.ship(Order { ..order, umpire: ["{name}-b"] })
  expect correct(mine.erin, "{name}-ref", "2", "0.04").status() == 200
  Customer {
    people: [mine.lab(own)],
    staff: [mine.erin],
    staff_only: ["/accounts/*", "/references/*", "/shipments/*", "/samples/*", "/laboratories/*"],
  }
}

test "each route keeps laboratories apart, and out of the mine's data" {
  set_time_limit(5m)
  access_test.run(with_server, set_up_customer)
}

test "no sequence of requests breaks a rule" (seed: request_search.Seed) {
  set_time_limit(120s)
  request_search.run(with_server, seed, set_up_customer)
}
