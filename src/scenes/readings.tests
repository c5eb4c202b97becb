// How a laboratory submits its readings.
import server/scenarios
import /src/main { with_server }
import ./helpers { Order, close, open_mine, readings_body, refusal, submit }

with scenarios

test "a laboratory submits its readings in parts, and their order is kept" {
  with_server(() => {
    mine = open_mine()
    _ = mine.ship(Order { samples: ["a"] })
    lab = mine.lab()
    expect lab.get("/lab/shipments").json_at("items.0.bags") == "5"
    expect submit(lab, 1, [(4, "1"), (2, "0.5")]).text_at("status") == "testing"
    expect submit(lab, 1, [(1, "0"), (5, "100"), (3, "0.0001")]).text_at("status") == "reported"
    expect lab.get("/lab/shipments/1/readings").body == readings_body([
      (4, "1.0000"),
      (2, "0.5000"),
      (1, "0.0000"),
      (5, "100.0000"),
      (3, "0.0001"),
    ])
  })
}

test "a submission with one bad reading saves none, and no reading is replaced" {
  with_server(() => {
    mine = open_mine()
    _ = mine.ship(Order { samples: ["a"] })
    lab = mine.lab()
    expect submit(lab, 1, [(1, "1")]).status() == 200
    expect refusal(submit(lab, 1, [(2, "1"), (1, "2")])) == "409 already_read"
    expect refusal(submit(lab, 1, [(2, "1"), (2, "1")])) == "409 already_read"
    for (bag, copper) in [(0, "1"), (6, "1"), (3, "-0.1"), (3, "101"), (3, "null")] {
      expect submit(lab, 1, [(2, "1"), (bag, copper)]).status() == 400
    }

    expect lab.get("/lab/shipments/1/readings").body == readings_body([(1, "1.0000")])
  })
}

test "an empty submission is taken while the shipment is open, and reads no bag" {
  with_server(() => {
    mine = open_mine()
    _ = mine.ship(Order { samples: ["a"] })
    progress = submit(mine.lab(), 1, [])
    expect progress.status() == 200
    expect progress.text_at("status") == "testing" and progress.int_at("bags_read") == 0

    expect close(mine.erin, 1, incomplete: true).status() == 200
    expect refusal(submit(mine.lab(), 1, [])) == "409 closed"
  })
}

test "a shipment is only for the laboratory that it was sent to" {
  with_server(() => {
    mine = open_mine(["acme", "best"])
    for (sample, laboratory) in [("a", "acme"), ("b", "best"), ("c", "acme")] {
      _ = mine.ship(Order { laboratory, samples: [sample] })
    }

    for outsider in [mine.lab("best"), mine.erin] {
      expect submit(outsider, 1, [(1, "1")]).status() == 404
      expect outsider.get("/lab/shipments/1/readings").body
        == outsider.get("/lab/shipments/9/readings").body
    }

    first = mine.lab().get("/lab/shipments?limit=1")
    second = mine.lab().get("/lab/shipments?from={first.text_at("next")}")
    expect first.int_at("items.0.number") == 3 and second.int_at("items.0.number") == 1
    expect second.int_at("items.size") == 1
  })
}
