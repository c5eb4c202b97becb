// A laboratory's record.
import json
import random
import server/scenarios { Reply, kill, start }
import /src/main { with_server }
import ./helpers {
  Grade, Line, Mine, Order, Packed, Report, close, correct, counts_in, good_run_of_b,
  numbered_names, open_mine, register, report_in, submit, three_laboratories, void,
}

with scenarios

test "a record counts a laboratory's closed shipments, even once it's disabled" {
  with_server(() => {
    mine = open_mine()
    expect mine.record("acme").body
      == `{"shipments":0,"released":0,"repeats":0,"blanks":{"passed":0,"failed":0},`
        + `"duplicates":{"passed":0,"failed":0},"references":[],"leans":"neither","umpires":[]}`

    _ = mine.accept_four()
    record = mine.record("acme").body
    expect record
      == `{"shipments":1,"released":4,"repeats":0,"blanks":{"passed":1,"failed":0},`
        + `"duplicates":{"passed":1,"failed":0},`
        + `"references":[{"name":"R","passed":2,"failed":0,"bias_percent":1.75}],`
        + `"leans":"neither","umpires":[]}`

    expect mine.lab().get("/laboratories/acme").status() == 403
    expect mine.erin.get("/laboratories/acme?since=first").status() == 400
    for name in ["erin", "admin", "nobody"] {
      expect mine.erin.get("/laboratories/{name}").status() == 404
    }

    expect mine.erin.delete("/accounts/acme").status() == 204
    expect mine.record("acme").body == record
  })
}

test "a record has failed controls and unread samples, but nothing open or voided" {
  with_server(() => {
    (mine, order) = (open_mine(), Order { samples: ["A"] })
    _ = mine.assay(order, "ref=2.01 A=1 dup=2 blank=1.5 ref=3")
    _ = mine.assay(order, "dup=1 ref=2.02", incomplete: true)
    record = mine.record("acme")
    expect counts_in(record) == [2, 0, 2]
    expect ["blanks", "duplicates"].all(kind => record.json_at(kind) == `{"passed":0,"failed":1}`)
    expect record.json_at("references")
      == `[{"name":"R","passed":2,"failed":1,"bias_percent":1.00}]`

    mine.ship_and_read(order, "ref=2 A=1 dup blank=0 ref=2")
    expect mine.record("acme").body == record.body
    expect void(mine.erin, 3).status() == 200 and mine.record("acme").body == record.body
  })
}

// Sends one new sample, which has to be accepted.
fn accept_one(mine: Mine, laboratory: Str, name: Str, references: (Str, Str), copper: Str = "1") {
  run = "ref={references.0} {name}={copper} dup blank=0 ref={references.1}"
  expect mine.assay(Order { laboratory, samples: [name] }, run).int_at("released.size") == 1
}

test "a laboratory that always reads a little high comes to lean that way" {
  with_server(() => {
    mine = open_mine(three_laboratories)
    _ = mine.accept_four()
    for i in 1..=4 { accept_one(mine, "core", "s{i}", ("2.04", "2.04")) }
    expect mine.record("core").text_at("leans") == "neither"

    accept_one(mine, "core", "s5", ("2.04", "2.04"))
    (whole, later) = (mine.record("core"), mine.record("core?since=3"))
    expect whole.text_at("leans") == "high" and whole.json_at("references.0.bias_percent") == "2.00"
    expect later.text_at("leans") == "neither" and later.int_at("shipments") == 4

    accept_one(mine, "core", "s6", ("1.99", "2"))
    expect mine.record("core").text_at("leans") == "neither"
    accept_one(mine, "core", "s7", ("2.04", "2.04"))
    expect mine.record("core").text_at("leans") == "high"
  })
}

test "a reference's bias is rounded away from zero, and a barren one has none" {
  with_server(() => {
    mine = open_mine(three_laboratories)
    accept_one(mine, "acme", "A", ("2.0001", "2.0001"))
    accept_one(mine, "best", "B", ("1.9999", "1.9999"))
    expect ["acme", "best"].map(name => mine.record(name).json_at("references.0.bias_percent"))
      == ["0.01", "-0.01"]

    expect register(mine.erin, "Q", "0", "0.01").status() == 201
    _ = mine.assay(
      Order { references: ["Q"], samples: ["C"] },
      "ref=0.01 ref=0.02",
      incomplete: true,
    )
    expect mine.record("acme").json_at("references.0") == `{"name":"Q","passed":2,"failed":0}`
  })
}

// ---- Umpires in a record

fn all_records(mine: Mine) -> List<Text> { mine.labs.map((name, _) => mine.record(name).body) }

test "a record has what each umpire made of the laboratory's accepted readings" {
  with_server(() => {
    mine = open_mine(three_laboratories)
    _ = mine.accept_four()
    before = all_records(mine)
    _ = mine.umpire_four()
    expect all_records(mine) == before

    expect close(mine.erin, 2).status() == 200
    best = `{"laboratory":"best","agreed":3,"disagreed":1,"bias_percent":-26.09}`
    expect mine.record("acme").json_at("umpires") == "[{best}]"
    expect counts_in(mine.record("best")) == [1, 1, 0]
      and mine.record("best").json_at("umpires") == "[]"

    _ = mine.umpire_b_in_vain()
    expect mine.record("acme").json_at("umpires") == "[{best}]"
    _ = mine.assay(Order { laboratory: "core", umpire: ["B"] }, good_run_of_b)
    core = `{"laboratory":"core","agreed":1,"disagreed":0,"bias_percent":-1.41}`
    expect mine.record("acme").json_at("umpires") == "[{best},{core}]"
    expect mine.record("acme?since=2").json_at("umpires") == "[]"
    expect counts_in(mine.record("core")) == [2, 0, 0]
    expect mine.record("core").json_at("references")
      == `[{"name":"R","passed":2,"failed":2,"bias_percent":25.00}]`

    records = all_records(mine)
    for name in ["acme", "best"] { expect mine.erin.delete("/accounts/{name}").status() == 204 }
    kill()
    start([])
    expect all_records(mine) == records
  })
}

test "an umpire that read nothing but 0 has no bias, and each of its comparisons counts" {
  with_server(() => {
    mine = open_mine(three_laboratories)
    accept_one(mine, "acme", "A", ("2", "2"), copper: "0.005")
    order = Order { laboratory: "best", umpire: ["A"] }
    _ = mine.assay(order, "ref=2 A=0 dup blank=0 ref=2")
    expect mine.record("acme").json_at("umpires")
      == `[{"laboratory":"best","agreed":1,"disagreed":0}]`

    _ = mine.assay(order, "ref=2 A=0.04 dup blank=0 ref=2")
    expect mine.record("acme").json_at("umpires")
      == `[{"laboratory":"best","agreed":1,"disagreed":1,"bias_percent":-75.00}]`
  })
}

test "no record or dispute depends on what was read in an open or a voided shipment" {
  (b, reference) = each(("7", "2"), ("70", "2.1"), ("7", "9"))
  with_server(() => {
    mine = open_mine(three_laboratories)
    _ = (mine.accept_four(), mine.umpire_four())
    expect close(mine.erin, 2).status() == 200
    before = all_records(mine)
    run = "ref={reference} A={b} B={b} F=1 dup blank=0 ref={reference}"
    mine.ship_and_read(Order { laboratory: "core", samples: ["F"], umpire: ["A", "B"] }, run)
    expect all_records(mine) == before and mine.samples("disputed") == "B"

    expect void(mine.erin, 3).status() == 200
    expect all_records(mine) == before and mine.samples("disputed") == "B"
  })
}

// ---- A model

// The rest of this file works out records and disputes from the reports and the present grades, as
// README.md words them, and shares no code with the server.
type Hundredths = Decimal(2)

// It was closed, and not voided.
data Judged { laboratory: Text, report: Report }

fn model_checks(take entry: json.Writer, lines: [Line]) -> json.Writer {
  entry
    .put("passed", lines.count(it => it.check == "passed"))
    .put("failed", lines.count(it => it.check == "failed"))
}

fn model_bias(take entry: json.Writer, amount: Int, base: Int) -> Text {
  if base == 0 { return entry.finish() }
  rounded = ((amount - base).abs() * 20_000 + base) / (2 * base)
  entry.put("bias_percent", Hundredths.units(rounded * (amount - base).sign())).finish()
}

fn grade_in(grades: Map<Text, Grade>, name: Str) -> Grade {
  grades.get(name) else panic("a reference has a grade")
}

fn model_references(lines: [Line], grades: Map<Text, Grade>) -> List<Text> {
  Set.of(lines.map(it => it.name)).keys().sorted().map(name => {
    own = lines.filter(it => it.name == name)
    var middle = own.map(it => it.copper.units).sorted()
    while middle.size > 2 { middle = copy middle[1..middle.size - 1] }
    entry = model_checks(json.object().put("name", name), own)
    model_bias(entry, middle.sum(), middle.size * grade_in(grades, name).units)
  })
}

fn model_umpires(all: [Judged], accepted: [Text]) -> List<Text> {
  three_laboratories.filter_map(umpire => {
    counted = all
      .filter(it => it.laboratory == umpire)
      .flat_map(it => it.report.comparisons)
      .filter(it => accepted.has(it.name) and it.result != "inconclusive")

    if counted.is_empty() { return none }
    entry = json.object()
      .put("laboratory", umpire)
      .put("agreed", counted.count(it => it.result == "agrees"))
      .put("disagreed", counted.count(it => it.result == "disagrees"))

    umpire_sum = counted.sum(it => it.copper?.units else panic("it was read"))
    some(model_bias(entry, counted.sum(it => it.accepted.units), umpire_sum))
  })
}

fn expect_model_record(
  record: Reply,
  all: [Judged],
  grades: Map<Text, Grade>,
  laboratory: Str,
  since: Int,
) {
  reports =
    all.filter(it => it.laboratory == laboratory and it.report.number >= since).map(it => it.report)
  (released, lines) = (reports.flat_map(it => it.released), reports.flat_map(it => it.readings))
  expect counts_in(record) == [reports.size, released.size, reports.sum(it => it.repeats.size)]
  for kind in ["blank", "duplicate"] {
    expect record.json_at("{kind}s")
      == model_checks(json.object(), lines.filter(it => it.kind == kind)).finish()
  }

  references = lines.filter(it => it.kind == "reference")
  expect record.json_at("references") == "[{model_references(references, grades).join(",")}]"
  sides = references.map(it => (it.copper - grade_in(grades, it.name)).units.sign())
  (above, below) = (sides.count(it => it == 1), sides.count(it => it == -1))
  expect (record.text_at("leans") == "high") == (above - 2 * below >= 10)
  expect (record.text_at("leans") == "low") == (below - 2 * above >= 10)
  expect record.json_at("umpires") == "[{model_umpires(all, released).join(",")}]"
}

// acme mostly reads a little high, and core a little low. Some readings are far out.
fn drawn_reading(edit rng: random.Rng, laboratory: Str, bag: Packed) -> Text {
  if bag.kind == "blank" {
    return if rng.chance(0.1) { "1.5" } else { "0" }
  }

  ppm = if bag.name == "Q" { 10_000 } else { 20_000 }
  lean = if laboratory == "acme" { 150 } else if laboratory == "core" { -150 } else { 0 }
  slip = if rng.chance(if bag.kind == "umpire" { 0.3 } else { 0.05 }) { 5_000 } else { 0 }
  Grade.units(ppm + lean + rng.between(-200, 200) + slip).text()
}

test "over many shipments, the records and disputes are what the reports add up to" {
  var rng = random.new(each(0..4))
  is_corrected = each(false, true)
  with_server(() => {
    mine = open_mine(three_laboratories)
    expect register(mine.erin, "Q", "1").status() == 201
    var all = List<Judged>(), due = List<Text>(), disputes = Map<Text, Bool>()
    var grades = Map<Text, Grade>()
    (grades["Q"], grades["R"]) = (1, 2)
    for number in 1..=30 {
      laboratory = three_laboratories[rng.below(3)]
      others = all.filter(it => it.laboratory != laboratory).flat_map(it => it.report.released)
      umpire = rng.sample(others.first_items(12), min(others.size, rng.below(6)))
      samples = due + numbered_names("{number}-", rng.between(1, 20))
      var bags = mine.ship(Order { laboratory, references: ["R", "Q"], samples, umpire }).bags
      rng.shuffle(edit bags)
      bags.truncate(bags.size - rng.below(3))
      readings = bags.map(it => (it.bag, drawn_reading(edit rng, laboratory, it)))
      expect submit(mine.lab(laboratory), number, readings).status() == 200

      if is_corrected and rng.chance(0.3) {
        (name, ppm) = if rng.chance(0.5) { ("Q", 10_000) } else { ("R", 20_000) }
        grades[name] = Grade.units(ppm + rng.between(-400, 400))
        expect correct(mine.erin, name, grade_in(grades, name).text()).status() == 200
      }

      is_voided = rng.chance(0.15)
      reply = if is_voided {
        void(mine.erin, number)
      } else {
        close(mine.erin, number, incomplete: true, outdated: is_corrected)
      }

      report = report_in(reply)
      expect report.comparisons.map(it => it.name) == umpire.sorted()
      for it in report.comparisons {
        line = report.readings.first_where(line => line.kind == "umpire" and line.name == it.name)
        expect it.copper == line?.copper and (it.result == "inconclusive") == (line?.held != false)
        if it.result != "inconclusive" { disputes[it.name] = it.result == "disagrees" }
      }

      expect mine.samples("disputed")
        == disputes.filter((_, is_disputed) => is_disputed).keys().sorted().join(" ")
      due = report.repeats
      if not is_voided { all.push(Judged { laboratory, report }) }
    }

    expect disputes.any((_, is_disputed) => is_disputed)
    for laboratory in three_laboratories {
      for since in [0, 2, 5, 15, 31] {
        record = mine.record("{laboratory}?since={since}")
        expect_model_record(record, all, grades, laboratory, since)
      }
    }
  })
}
