// Sending accepted samples to an umpire, and the comparisons and disputes that come of it.
import tasks
import server/scenarios { Reply, kill, start }
import /src/main { with_server }
import ./helpers {
  Limits, Order, close, field_refusal, good_run_of_b, log_in, names_in, numbered_names, open_mine,
  refusal, report_in, send, three_laboratories,
}

with scenarios

test "an umpire sample is mixed in like any other, and stays accepted as it was" {
  with_server(() => {
    mine = open_mine(three_laboratories)
    expect mine.accept_four().json_at("released") == `["A","B","C","D"]`
    shipment = mine.umpire_four()
    expect shipment.bags.size == 9
    expect shipment.names_of("umpire") == ["A", "B", "C", "D"]
    expect shipment.names_of("sample") == ["E"]

    sealed = mine.erin.get("/samples/B")
    expect sealed.text_at("status") == "accepted" and sealed.json_at("copper") == "7.0000"
    expect sealed.json_at("history.0").ends_with(`"copper":7.0000}`)
    expect sealed.json_at("history.1")
      == `{"shipment":2,"bag":` + sealed.json_at("history.1.bag") + `,"umpire":true}`
    expect mine.samples("at_laboratory") == "E"

    report = close(mine.erin, 2)
    expect report.json_at("released") == `["E"]` and report.json_at("repeats") == "[]"
    expect report.json_at("readings.2").contains(`"kind":"umpire","name":"B","copper":10.0000`)
    b = mine.erin.get("/samples/B")
    expect b.json_at("copper") == "7.0000" and b.json_at("history.1.copper") == "10.0000"
    expect mine.samples("accepted") == "A B C D E"
  })
}

test "an umpire sample that's held or unread isn't repeated, or named in a stretch" {
  with_server(() => {
    mine = open_mine(three_laboratories)
    _ = mine.accept_four()
    order = Order { laboratory: "best", samples: ["E"], umpire: ["A", "B"] }
    report = mine.assay(order, "ref=3 A=1 E=1 blank=0 ref=3", incomplete: true)
    expect report.json_at("repeats") == `["E"]` and report.json_at("released") == "[]"
    expect report.json_at("held_stretches") == `[{"first_turn":1,"last_turn":5,"samples":["E"]}]`
    expect mine.samples("accepted") == "A B C D"
    expect refusal(send(mine.erin, Order { laboratory: "core", umpire: ["E"] }))
      == "409 not_accepted"
    expect send(mine.erin, Order { laboratory: "best", umpire: ["A", "B"] }).status() == 201
  })
}

test "a shipment with a sample that can't be umpired is refused whole" {
  with_server(() => {
    mine = open_mine(three_laboratories)
    (acme, core) = (Order { laboratory: "acme" }, Order { laboratory: "core" })
    _ = mine.accept_four()
    _ = mine.assay(Order { ..core, samples: ["F"] }, "ref=2 F=1 dup blank=0 ref=2")
    _ = mine.umpire_four()
    before = mine.erin.get("/samples?status=accepted").body
    for (order, expected) in [
      (Order { ..acme, umpire: ["A"] }, "409 same_laboratory umpire[0]"),
      (Order { ..core, umpire: ["A"] }, "409 at_laboratory umpire[0]"),
      (Order { ..core, umpire: ["E"] }, "409 not_accepted umpire[0]"),
      (Order { ..acme, samples: ["G"], umpire: ["F", "never"] }, "409 not_accepted umpire[1]"),
      (Order { ..core, umpire: ["A", "F", "E"] }, "409 not_accepted umpire[2]"),
      (Order { ..core, umpire: ["A", "F"] }, "409 same_laboratory umpire[1]"),
      (Order { ..core, samples: ["A"] }, "409 accepted samples[0]"),
      (Order { ..core, samples: ["A"], umpire: ["A"] }, "400 bad_request umpire[0]"),
      (Order { ..acme, umpire: ["F", "F"] }, "400 bad_request umpire[1]"),
      (Order { ..core, samples: ["A", "A"] }, "400 bad_request samples[1]"),
      (core, "400 bad_request samples"),
      (Order { ..acme, samples: [], umpire: [] }, "400 bad_request samples"),
      (
        Order { ..acme, samples: numbered_names("s", 2_000), umpire: ["F"] },
        "400 bad_request samples",
      ),
      (Order { ..acme, umpire: numbered_names("s", 2_001) }, "400 bad_request samples"),
    ] {
      expect field_refusal(send(mine.erin, order)) == expected
    }

    expect mine.erin.get("/samples?status=accepted").body == before
    expect mine.samples("at_laboratory") == "E"
    expect mine.ship(Order { ..acme, samples: [], umpire: ["F"] }).number == 4
  })
}

test "a sample that was repeated elsewhere is the laboratory's whose reading was accepted" {
  with_server(() => {
    mine = open_mine(three_laboratories)
    _ = mine.assay(Order { samples: ["B"] }, "B=5", incomplete: true)
    repeat = mine.assay(Order { laboratory: "best", samples: ["B"] }, "ref=2 B=7 dup blank=0 ref=2")
    expect repeat.int_at("released.size") == 1
    expect refusal(send(mine.erin, Order { laboratory: "best", umpire: ["B"] }))
      == "409 same_laboratory"
    _ = mine.assay(Order { umpire: ["B"] }, good_run_of_b)
    expect mine.record("acme").json_at("umpires") == "[]"
    expect mine.record("best").text_at("umpires.0.laboratory") == "acme"
  })
}

test "when two engineers send the same sample to umpires, only one shipment has it" {
  with_server(() => {
    mine = open_mine(three_laboratories)
    _ = mine.accept_four()
    (engineers, umpires) = ([mine.erin, log_in("admin")], ["best", "core"])
    statuses = simulate(only: [], () => tasks.map_index(2, i => {
      send(engineers[i], Order { laboratory: umpires[i], umpire: ["A"] }).status()
    }))

    expect statuses.sorted() == [201, 409]
    expect mine.erin.get("/samples/A").int_at("history.size") == 2
  })
}

// ---- Comparisons and disputes

fn results_in(report: Reply) -> Text {
  report_in(report).comparisons.map(it => "{it.name} {it.result}").join(", ")
}

test "closing compares each umpire sample, and one that disagrees is disputed" {
  with_server(() => {
    mine = open_mine(three_laboratories)
    expect mine.accept_four().json_at("comparisons") == "[]"
    _ = mine.umpire_four()
    expect mine.samples("disputed") == "" and not mine.erin.get("/samples/B").contains("disputed")
    expect refusal(mine.erin.get("/shipments/2/report")) == "409 sealed"

    report = close(mine.erin, 2)
    expect results_in(report) == "A agrees, B disagrees, C agrees, D agrees"
    expect report.json_at("comparisons.1")
      == `{"name":"B","accepted":7.0000,"copper":10.0000,"result":"disagrees"}`

    kill()
    start([])
    expect mine.erin.get("/shipments/2/report").body == report.body
    expect mine.samples("disputed") == "B" and not mine.erin.get("/samples/A").contains("disputed")
    expect mine.erin.get("/samples/B").body
      .starts_with(`{"name":"B","status":"accepted","copper":7.0000,"disputed":true,`)
    expect mine.samples("accepted") == "A B C D E"
  })
}

test "a comparison goes by the limits of the umpire's shipment" {
  with_server(() => {
    mine = open_mine(three_laboratories)
    _ = mine.accept_four()
    _ = mine.umpire_four(d: "1.0501")
    expect results_in(close(mine.erin, 2)) == "A agrees, B disagrees, C agrees, D disagrees"
    next = mine.erin.get("/samples?status=disputed&limit=1").text_at("next")
    expect names_in(mine.erin.get("/samples?status=disputed&from={next}")) == "D"

    limits = Limits { blank: 0.005, duplicate_percent: 40 }
    order = Order { laboratory: "core", umpire: ["B", "C"], limits }
    report = mine.assay(order, "ref=2 B=10 C=0.012 dup blank=0 ref=2")
    expect results_in(report) == "B agrees, C disagrees" and mine.samples("disputed") == "C D"
  })
}

test "a dispute lasts until a conclusive comparison agrees" {
  with_server(() => {
    mine = open_mine(three_laboratories)
    _ = (mine.accept_four(), mine.umpire_four())
    first = close(mine.erin, 2)
    expect first.status() == 200
    for report in mine.umpire_b_in_vain() {
      expect report.json_at("comparisons")
        == `[{"name":"B","accepted":7.0000,"copper":7.1000,"result":"inconclusive"}]`
      expect report.json_at("repeats") == "[]" and report.int_at("readings.size") == 5
    }

    mine.ship_and_read(Order { laboratory: "core", umpire: ["B"] }, good_run_of_b)
    expect mine.samples("disputed") == "B"
    expect results_in(close(mine.erin, 5)) == "B agrees" and mine.samples("disputed") == ""
    b = mine.erin.get("/samples/B")
    expect b.body.starts_with(`{"name":"B","status":"accepted","copper":7.0000,"history"`)
    expect b.int_at("history.size") == 5
    expect mine.erin.get("/shipments/2/report").body == first.body
  })
}

test "an umpire sample that wasn't read is inconclusive, even if its duplicate was" {
  with_server(() => {
    mine = open_mine(three_laboratories)
    _ = mine.accept_four()
    order = Order { laboratory: "best", umpire: ["A"] }
    report = mine.assay(order, "ref=2 dup=5 blank=0", incomplete: true)
    expect report.json_at("comparisons")
      == `[{"name":"A","accepted":1.0000,"result":"inconclusive"}]`
    expect mine.samples("disputed") == ""
  })
}

test "an umpire whose only blank failed is inconclusive" {
  with_server(() => {
    mine = open_mine(three_laboratories)
    _ = mine.accept_four()
    report = mine.assay(Order { laboratory: "best", umpire: ["A"] }, "blank=2 ref=2 A=2 dup ref=2")
    expect results_in(report) == "A inconclusive" and mine.samples("disputed") == ""
  })
}
