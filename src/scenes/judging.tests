// Which stretches a report holds, and what its findings say.
import json
import server/scenarios { kill, start }
import /src/main { with_server }
import ./helpers {
  Limits, Mine, Order, close, each_reading_1, field_refusal, findings_in, five_samples,
  numbered_names, open_mine, register, report_in, run_of_five, send,
}

with scenarios

test "closing unmasks the readings, and says which stretch to test again" {
  with_server(() => {
    mine = open_mine()
    rest = List.filled_by(18, i => "d{i.zero_pad(2)}")
    run =
      "a=1 ref=2 b=1 blank=0.05 c=1 dup=1 {each_reading_1(rest)} ref=2 dup=1 blank=0 ref=2 ref=2"
    report = mine.assay(Order { samples: ["a", "b", "c"] + rest }, run)
    expect report.json_at("released") == json.encode(["a"] + rest)
    expect report.json_at("repeats") == `["b","c"]`
    expect report.json_at("held_stretches")
      == `[{"first_turn":3,"last_turn":5,"samples":["b","c"]}]`
    expect findings_in(report) == "contamination [3, 4]"
    expect report.json_at("readings.3")
      .ends_with(`"kind":"blank","copper":0.0500,"expected":0.0000,"check":"failed","held":true}`)

    kill()
    start([])
    expect mine.erin.get("/shipments/1/report").body == report.body
    expect mine.lab().get("/shipments/1/report").status() == 403
  })
}

test "when a sample and its duplicate disagree, each is held in its own stretch" {
  with_server(() => {
    mine = open_mine()
    shipment = mine.ship(Order { samples: ["a", "b", "c"] })
    (split, whole) = shipment.split_and_whole()
    mine.read(shipment, "dup=1.5 ref=2 {whole[0]}=0.5 blank=0 {split[0]}=1 ref=2 {whole[1]}=0.5")
    report = close(mine.erin, 1)
    expect report_in(report).released == whole and findings_in(report) == ""
    expect report.json_at("held_stretches")
      == `[{"first_turn":1,"last_turn":1,"samples":[]},`
        + `{"first_turn":5,"last_turn":5,"samples":`
        + "{json.encode(split)}}]"
  })
}

test "a report names the bags that drifted or were swapped" {
  with_server(() => {
    mine = open_mine()
    drift = mine.assay(Order { samples: ["a"] }, "ref=2.11 blank=0 a=1 dup=1 ref=2.12")
    expect drift.json_at("repeats") == `["a"]` and drift.text_at("findings.0.kind") == "drift"
    expect drift.int_at("findings.0.bags.1") == drift.int_at("readings.4.bag")

    swap = mine.assay(Order { samples: ["b"] }, "blank=2 b=1 ref=0 dup=1 ref=2")
    expect swap.json_at("repeats") == `["b"]` and swap.text_at("findings.0.kind") == "swap"
    expect swap.int_at("findings.0.bags.1") == swap.int_at("readings.2.bag")
  })
}

test "a report's findings keep their order and their wording" {
  with_server(() => {
    reply = open_mine().assay(Order { samples: ["a"] }, "ref=2 a=8 blank=0.08 dup=8 ref=1.6")
    report = report_in(reply)
    bags = report.readings.map(it => it.bag)
    expect report.released.is_empty()
    expect report.findings.map(it => "{it.kind}: {it.message}") == [
      "contamination: Bag {bags[2]} read high just after bag {bags[1]}, which read 8.0000%.",
      "failed_reference: Bag {bags[4]} is a reference that failed, which casts doubt on turns 2 to 5.",
      "no_blank_passed: No blank passed, so no reading can be trusted.",
    ]
  })
}

// ---- Limits

test "a shipment is judged by the limits that it was sent with" {
  with_server(() => {
    order = Order { samples: ["a"], limits: Limits { blank: 0.05, duplicate_percent: 20 } }
    report = open_mine().assay(order, "ref=2 a=1 blank=0.05 dup=1.2 ref=2")
    expect report.json_at("released") == `["a"]`
  })
}

test "with a duplicate_percent of 0, duplicates may still differ by the usual blank limit" {
  (duplicate, released) = each(("1.01", `["a"]`), ("1.0101", "[]"))
  with_server(() => {
    mine = open_mine()
    order = Order { samples: ["a"], limits: Limits { duplicate_percent: 0 } }
    report = mine.assay(order, "ref=2 a=1 dup={duplicate} blank=0 ref=2")
    expect report.json_at("released") == released
    expect mine.erin.get("/shipments/1/packing-list").json_at("limits")
      == `{"blank":0.0100,"duplicate_percent":0}`
  })
}

test "a duplicate_percent can be 100, and no more" {
  with_server(() => {
    erin = open_mine().erin
    over = send(erin, Order { samples: ["a"], limits: Limits { duplicate_percent: 101 } })
    expect field_refusal(over) == "400 bad_request limits.duplicate_percent"
    most = send(erin, Order { samples: ["a"], limits: Limits { duplicate_percent: 100 } })
    expect most.status() == 201
  })
}

// ---- References

test "a failed reference holds samples back to a passing one, past a blank and a duplicate" {
  run = run_of_five(second_reference: each("3", "2.1501"))
  with_server(() => {
    report = open_mine().assay(Order { samples: five_samples }, run)
    expect report.json_at("released") == `["A"]`
    expect findings_in(report) == "failed_reference [8]"
  })
}

test "a reference that's just three deviations out holds nothing" {
  with_server(() => {
    run = run_of_five(second_reference: "2.15")
    report = open_mine().assay(Order { samples: five_samples }, run)
    expect report_in(report).released == five_samples and findings_in(report) == ""
  })
}

// It also has the references HI, of 2%, and LO, of 0.2%.
fn mine_with_high_and_low() -> Mine {
  mine = open_mine()
  expect register(mine.erin, "HI").status() == 201
  expect register(mine.erin, "LO", "0.2", "0.01").status() == 201
  mine
}

test "a poor reference that passes doesn't excuse a rich one that failed" {
  (copper, is_held) = each(("1.6", true), ("1.8499", true), ("1.85", false))
  with_server(() => {
    order = Order { references: ["HI", "LO"], samples: ["a"] }
    report = mine_with_high_and_low().assay(order, "HI={copper} blank=0 LO=0.2 a=2.4 dup=2.4")
    expect report.json_at("released") == if is_held { "[]" } else { `["a"]` }
    expect findings_in(report) == if is_held { "failed_reference [1]" } else { "" }
  })
}

test "a failed reference holds samples until that same reference passes" {
  with_server(() => {
    samples = List.filled_by(40, i => i.zero_pad(2))
    run = "HI=1.6 LO=0.2 {each_reading_1(samples[..10])} LO=0.2 {each_reading_1(samples[10..20])} "
      + "HI=2 {each_reading_1(samples[20..])} dup=1 dup=1 blank=0 blank=0"

    report = mine_with_high_and_low().assay(Order { references: ["HI", "LO"], samples }, run)
    expect report.json_at("released") == json.encode(samples[20..])
    expect findings_in(report) == "failed_reference [1]"
  })
}

// ---- Blanks and dust

test "in a small shipment, its one dusty blank shows carry-over, and holds everything" {
  with_server(() => {
    mine = open_mine()
    shipment = mine.ship(Order { samples: five_samples })
    (split, whole) = shipment.split_and_whole()
    run = "{whole[0]}=5 blank=0.1 ref=2 {whole[1]}=1 {split[0]}=1 dup=1 "
      + "{whole[2]}=5 {whole[3]}=0.1 ref=2"

    mine.read(shipment, run)
    report = close(mine.erin, 1)
    expect report.json_at("released") == "[]"
    expect findings_in(report) == "contamination [1, 2], carry_over [8], no_blank_passed []"
    expect report.text_at("findings.1.message").starts_with("A blank was contaminated")
  })
}

test "a report of slight dust in several blanks keeps the wording of earlier releases" {
  with_server(() => {
    order = Order { samples: numbered_names("", 21) }
    report =
      open_mine().assay(order, "ref=2 blank=0.2 ref=2 blank=0.2 ref=2 0=0.5", incomplete: true)
    expect report.text_at("findings.2.message")
      == "Several blanks were contaminated, and these samples also followed much richer bags."
  })
}

test "a blank that picks up 12% is carry-over, unless it's the only such blank of six or more" {
  (sample_count, dirty_count, kinds, released_count) = each(
    (101, 1, "contamination", 101),
    (101, 2, "contamination contamination carry_over", 0),
    (100, 1, "contamination carry_over", 0),
  )

  with_server(() => {
    (samples, groups) = (numbered_names("", sample_count), sample_count.ceil_div(20))
    run = "ref=2 blank=0.24 ref=2 ".repeat(dirty_count)
      + "ref=2 blank=0 ref=2 ".repeat(groups - dirty_count)
      + each_reading_1(samples)
      + " dup=1".repeat(groups)

    report = report_in(open_mine().assay(Order { samples }, run))
    expect report.findings.map(it => it.kind).join(" ") == kinds
    expect report.released.size == released_count
  })
}

test "nothing is accepted from a laboratory that gives the reference's grade for every bag" {
  (blank, is_held) =
    each(("blank=2", true), ("blank=0.0101", true), ("blank=0.01", false), ("", false))

  with_server(() => {
    run = "{blank} ref=2 a=2 dup=2 ref=2"
    report = open_mine().assay(Order { samples: ["a"] }, run, incomplete: blank == "")
    expect report.json_at("released") == if is_held { "[]" } else { `["a"]` }
    expect findings_in(report) == if is_held { "no_blank_passed []" } else { "" }
  })
}

test "a dusty blank holds only what dust could spoil, unless the other blank fails too" {
  (second_blank, found) = each(
    ("0", "contamination [1, 2], carry_over [5]"),
    ("0.04", "contamination [1, 2], contamination [6, 7], carry_over [5], no_blank_passed []"),
  )

  with_server(() => {
    mine = open_mine()
    samples = List.filled_by(21, i => i.zero_pad(2))
    shipment = mine.ship(Order { samples })
    (_, whole) = shipment.split_and_whole()
    rest = samples.filter(name => not whole[..3].has(name))
    run = "{whole[0]}=5 blank=0.1 ref=2 {whole[1]}=5 {whole[2]}=0.1 ref=2 blank={second_blank} "
      + "ref=2 ref=2 {each_reading_1(rest)} dup=1 dup=1"

    mine.read(shipment, run)
    report = close(mine.erin, 1)
    expect report.json_at("released") == if second_blank == "0" { json.encode(rest) } else { "[]" }
    expect findings_in(report) == found
  })
}
