// Sending a shipment, and its packing list.
import tasks
import server/scenarios { kill, start }
import /src/main { with_server }
import ./helpers { Order, field_refusal, log_in, open_mine, send, shipment_in, with_key }

with scenarios

test "shipments are numbered, and each has a packing list with its controls" {
  with_server(() => {
    mine = open_mine()
    shipment = mine.ship(Order { samples: ["a", "b"] })
    expect shipment.number == 1 and mine.ship(Order { samples: ["c"] }).number == 2
    expect shipment.bags.map(it => it.bag) == [1, 2, 3, 4, 5, 6]
    expect shipment.bags.map(it => it.kind).sorted().join(" ")
      == "blank duplicate reference reference sample sample"

    kill()
    start([])
    expect shipment_in(mine.erin.get("/shipments/1/packing-list")) == shipment
    expect mine.erin.get("/shipments/3/packing-list").status() == 404
    expect mine.lab().get("/shipments/1/packing-list").status() == 403
  })
}

test "a shipment that can't be sent is refused whole" {
  with_server(() => {
    mine = open_mine(["acme", "gone"])
    _ = mine.ship(Order { samples: ["a"] })
    expect mine.erin.delete("/accounts/gone").status() == 204
    for (order, expected) in [
      (Order { samples: ["b", "a"] }, "409 at_laboratory samples[1]"),
      (Order { samples: ["b", "c", "b"] }, "400 bad_request samples[2]"),
      (Order { samples: [] }, "400 bad_request samples"),
      (Order { samples: ["b"], laboratory: "nobody" }, "400 bad_request laboratory"),
      (Order { samples: ["b"], laboratory: "erin" }, "400 bad_request laboratory"),
      (Order { samples: ["b"], laboratory: "gone" }, "400 bad_request laboratory"),
      (Order { samples: ["b"], references: ["never"] }, "400 bad_request references"),
      (Order { samples: ["b"], references: [] }, "400 bad_request references"),
    ] {
      expect field_refusal(send(mine.erin, order)) == expected
    }

    expect mine.ship(Order { samples: ["b", "c"] }).number == 2
  })
}

test "a shipment with several faults is refused for the first, and saves nothing" {
  with_server(() => {
    mine = open_mine()
    _ = mine.assay(Order { samples: ["A"] }, "ref=2 A=1 dup blank=0 ref=2")
    before = mine.erin.get("/samples/A").body
    odd: Text = "N\u{a0}1"
    faulty = Order { references: ["never"], samples: ["b", "b"] }
    for (order, expected) in [
      (Order { ..faulty, laboratory: "nobody" }, "400 bad_request laboratory"),
      (faulty, "400 bad_request references"),
      (Order { samples: ["A", odd] }, "409 accepted samples[0]"),
      (Order { samples: [odd, "A"] }, "400 bad_request samples[0]"),
      (Order { samples: ["b", "A"], umpire: ["never"] }, "409 accepted samples[1]"),
      (Order { samples: ["b"], umpire: [odd] }, "409 not_accepted umpire[0]"),
    ] {
      expect field_refusal(send(mine.erin, order)) == expected
      expect mine.erin.get("/shipments").int_at("items.size") == 1
      expect mine.samples("at_laboratory") == "" and mine.erin.get("/samples/A").body == before
    }
  })
}

test "when two engineers send the same sample, only one shipment has it" {
  with_server(() => {
    erin = open_mine().erin
    engineers = [erin, log_in("admin")]
    statuses = simulate(only: [], () => {
      tasks.map_index(2, i => send(engineers[i], Order { samples: ["own-{i}", "a"] }).status())
    })

    expect statuses.sorted() == [201, 409]
    expect erin.get("/shipments").int_at("items.size") == 1
    expect erin.get("/samples?status=at_laboratory").int_at("items.size") == 2
  })
}

test "whatever fails, a shipment is sent once, with the packing list that was given" {
  with_server(() => {
    (erin, order) = (with_key(open_mine().erin, "send"), Order { samples: ["a"] })
    first = simulate(() => send(erin, order))
    retry = send(erin, order)
    expect retry.status() == 201 and erin.get("/shipments").int_at("items.size") == 1
    expect erin.get("/shipments/1/packing-list").body == retry.body
    if first.end is :status(201) { expect first.body == retry.body }
  })
}
