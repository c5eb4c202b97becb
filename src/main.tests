// These tests run the real server on a simulated network, disk and clock.
import json
import random
import tasks
import server/access_test { Customer }
import server/request_search
import server/two_worlds
import server/scenarios {
  Reply, TestClient, anonymous, as_user, count_writes_containing, kill, start,
}

pub fn with_server(scene: fn()) {
  scenarios.run(main, settings: ["ADMIN_NAME=admin", "ADMIN_PASSWORD=admin password"], scene)
}

fn try_password(name: Str, password: Str) -> Reply {
  anonymous().post("/login", json.object().put("name", name).put("password", password).finish())
}

fn log_in(name: Str) -> TestClient {
  as_user(name).with_login(try_password(name, "{name} password"))
}

fn new_account(name: Str, role: Str) -> Text {
  json.object().put("name", name).put("password", "{name} password").put("role", role).finish()
}

fn change_password(caller: TestClient, from: Str, to: Str) -> Reply {
  caller.post("/password", json.object().put("password", from).put("new_password", to).finish())
}

// A laboratory starts by replacing the password that the mine chose.
fn add_account(name: Str, role: Str) -> TestClient {
  expect log_in("admin").post("/accounts", new_account(name, role)).status() == 201
  if role != "laboratory" { return log_in(name) }
  as_user(name)
    .with_login(change_password(log_in(name), "{name} password", "{name}'s own password"))
}

fn refusal(reply: Reply) -> Text { "{reply.status()} {reply.text_at("error")}" }

const mid_grade = `{"name":"CU-2","copper":2,"deviation":0.05}`

// Returns an engineer and the laboratory "lab", and registers the reference CU-2.
fn open_mine() -> (TestClient, TestClient) {
  erin = add_account("erin", "engineer")
  expect erin.post("/references", mid_grade).status() == 201
  (erin, add_account("lab", "laboratory"))
}

fn order(samples: [Text], laboratory: Str = "lab") -> Text {
  `{"laboratory":`
    + json.quote(laboratory)
    + `,"references":["CU-2"],"samples":`
    + json.encode(samples)
    + "}"
}

data Packed { bag: Int, kind: Text, name: Text = "" }
data Packing is json.Json { number: Int, bags: List<Packed> }

fn ship(engineer: TestClient, samples: [Text], laboratory: Str = "lab") -> Packing {
  reply = engineer.post("/shipments", order(samples, laboratory))
  expect reply.status() == 201
  json.decode<Packing>(reply.body)
}

// Each pair is a bag and its copper.
fn readings_body(readings: [(Int, Text)]) -> Text {
  items = readings.map(((bag, copper)) => `{"bag":` + "{bag}" + `,"copper":` + copper + "}")
  `{"readings":[` + items.join(",") + "]}"
}

fn submit(lab: TestClient, number: Int, readings: [(Int, Text)]) -> Reply {
  lab.post("/lab/shipments/{number}/readings", readings_body(readings))
}

// Each word of `run` is a bag and its reading, in testing order: `blank=0`, `ref=2` for any
// reference, `a=1.2` for the sample or the reference a, or `dup=1.2` for the duplicate.
fn readings_for(packing: Packing, run: Str) -> List<(Int, Text)> {
  var left = copy packing.bags, readings = List<(Int, Text)>()
  for word in run.words() {
    (label, copper) = word.cut('=')
    at = left.find_where(it => it.has_label(label)) else panic("there's no such bag")
    readings.push((left.remove(at).bag, copper else panic("a word has a reading")))
  }

  readings
}

fn Packed.has_label(self, label: Str) -> Bool {
  match @kind {
    "reference" => label == "ref" or label == @name
    "duplicate" => label == "dup"
    "blank" => label == "blank"
    else => label == @name
  }
}

// Submits the readings, and returns the report that closing gives.
fn test_and_close(engineer: TestClient, lab: TestClient, packing: Packing, run: Str) -> Reply {
  expect submit(lab, packing.number, readings_for(packing, run)).status() == 200
  report = engineer.post("/shipments/{packing.number}/close", "")
  expect report.status() == 200
  report
}

test "a sample's history doesn't show a reading that's still sealed" with scenarios {
  with_server(() => {
    (erin, lab) = open_mine()
    readings = readings_for(ship(erin, ["DH1/7"]), "DH1/7=1.2345")
    expect submit(lab, 1, readings).status() == 200
    expect erin.get("/samples/DH1%2F7").json_at("history")
      == `[{"shipment":1,"bag":` + "{readings[0].0}}]"
    expect erin.get("/samples/DH1").status() == 404
  })
}

data Named { name: Text }
data Names is json.Json { items: List<Named> }

fn names_in(reply: Reply) -> Text {
  json.decode<Names>(reply.body).items.map(it => it.name).join(" ")
}

// To these searches a customer is a laboratory, and the mine's people are staff.
fn set_up_customer(name: Str) -> Customer {
  (admin, lab) = (log_in("admin"), add_account(name, "laboratory"))
  expect admin.post("/references", mid_grade.replace("CU-2", "{name}-ref")).status() == 201
  body = order(["{name}-a"], name).replace("CU-2", "{name}-ref")

  // Barren references fail, so the sample can be sent again. That second shipment stays open.
  first = admin.post("/shipments", body).int_at("number")
  expect submit(lab, first, List.filled_by(5, i => (i + 1, "0"))).status() == 200
  expect admin.post("/shipments/{first}/close", "").status() == 200
  expect submit(lab, admin.post("/shipments", body).int_at("number"), [(1, "1")]).status() == 200

  // This laboratory also umpires a sample that was accepted from another.
  other = add_account("{name}-other", "laboratory")
  sample_b = body.replace("{name}-a", "{name}-b")
  sent = admin.post("/shipments", sample_b.replace(json.quote(name), json.quote("{name}-other")))
  packing = json.try_decode<Packing>(sent.body) else panic("it wasn't sent")
  _ = test_and_close(admin, other, packing, "ref=2 {name}-b=1 dup=1 blank=0 ref=2")
  expect admin.post("/shipments", sample_b.replace("samples", "umpire")).status() == 201
  expect correct(admin, "{name}-ref", "2", "0.04").status() == 200
  Customer {
    people: [lab],
    staff: [admin],
    staff_only: ["/accounts/*", "/references/*", "/shipments/*", "/samples/*", "/laboratories/*"],
  }
}

test "each route keeps laboratories apart, and out of the mine's data" with scenarios {
  set_time_limit(5m)
  access_test.run(with_server, set_up_customer)
}

test "no sequence of requests breaks a rule" (seed: request_search.Seed) with scenarios {
  set_time_limit(120s)
  request_search.run(with_server, seed, set_up_customer)
}

// The laboratory gives the same readings in both worlds. They're held in one, and released in the
// other, whose blank limit is lax and whose reference is vague enough to pass anything.
test "a laboratory can't tell what it was sent, or how it did" with scenarios {
  two_worlds.run(with_server, worlds => {
    (erin, lab) = open_mine()
    vague = `{"name":"vague","copper":50,"deviation":50}`
    expect erin.post("/references", vague).status() == 201
    for number in 1..=2 {
      lax = order(["x{number}", "y{number}"])
        .replace("CU-2", "vague")
        .replace("}", `,"limits":{"blank":100}}`)

      _ = worlds.secretly_either(
        owner: erin,
        outsiders: [lab, anonymous()],
        () => erin.post("/shipments", order(["a{number}", "b{number}"])),
        () => erin.post("/shipments", lax),
      )
    }

    expect submit(lab, 1, List.filled_by(6, i => (i + 1, "1"))).status() == 200
    expect erin.post("/shipments/1/close", "").status() == 200
    expect submit(lab, 2, [(3, "1")]).status() == 200
    for outsider in [lab, anonymous()] { _ = void_shipment(outsider, 2) }
  })
}

// Random numbers go by the scene's step, so two worlds usually shuffle alike. An idle step makes
// the second differ. Nothing else does, so the test fails if the engineer sees the same packing
// lists.
test "a laboratory can't tell where the controls are in a larger shipment" with scenarios {
  set_time_limit(120s)
  two_worlds.run(with_server, worlds => {
    (erin, lab) = open_mine()
    for number in 1..=2 {
      body = order(List.filled_by(45, i => "{number}-{i}"))
      _ = worlds.secretly_either(
        owner: erin,
        outsiders: [lab, anonymous()],
        () => erin.post("/shipments", body),
        () => {
          scenarios.wait(0s)
          erin.post("/shipments", body)
        },
      )
    }

    // Each bag has a reply of its own. A 2 would pass for a reference, and fail for a blank.
    for bag in 1..=57 {
      expect submit(lab, 1, [(bag, "2")]).status() == 200
      expect refusal(submit(lab, 1, [(bag, "0")])) == "409 already_read"
    }

    expect erin.post("/shipments/1/close", "").status() == 200
    expect submit(lab, 2, List.filled_by(28, i => (2 * i + 1, "0"))).status() == 200
    for outsider in [lab, anonymous()] { _ = void_shipment(outsider, 2) }
  })
}

test "the mine can't tell what a laboratory read until it closes the shipment" with scenarios {
  set_time_limit(120s)
  two_worlds.run(
    with_server,
    worlds => {
      (erin, lab) = open_mine()
      _ = test_and_close(erin, lab, ship(erin, ["a"]), "a=1 dup=1 ref=0 ref=0 blank=0")
      packing = ship(erin, ["a", "b"])
      _ = worlds.secretly_either(
        owner: lab,
        outsiders: [erin, log_in("admin")],
        () => submit(lab, 2, readings_for(packing, "ref=2 a=1 blank=0 dup=1 ref=2 b=1")),
        () => submit(lab, 2, readings_for(packing, "b=7 blank=3 ref=0 a=5 ref=9 dup=4")),
      )
      worlds.also_get([
        "/samples?status=at_laboratory", "/samples?status=accepted",
        "/samples?status=repeat_ordered", "/laboratories/lab",
      ])
    },
    except: ["POST /shipments/:number/close", "POST /shipments/:number/void"],
  )
}

// Which sample is split is left to chance. The tests below call it S, so it trades names with S.
fn Packing.alias(self, name: Str) -> Text {
  split = @bags.first_where(it => it.kind == "duplicate")?.name else panic("one is split")
  if name == split { "S" } else if name == "S" { split } else { name }
}

// Sends the samples A, B, C, D and S, and submits `run`, in which S is the one that was split.
fn read_five(engineer: TestClient, lab: TestClient, run: Str) -> Packing {
  packing = ship(engineer, ["A", "B", "C", "D", "S"])
  aliased = Packing {
    ..packing,
    bags: packing.bags.map(it => Packed { ..it, name: packing.alias(it.name) }),
  }

  expect submit(lab, packing.number, readings_for(aliased, run)).status() == 200
  packing
}

fn run_with_second_reference(copper: Str) -> Text {
  "A=0.5 ref=2 S=0.5 dup=0.5 B=0.5 blank=0 C=0.5 ref={copper} D=0.5"
}

fn void_shipment(caller: TestClient, number: Int, reason: Str = "list leaked") -> Reply {
  caller.post("/shipments/{number}/void", json.object().put("reason", reason).finish())
}

test "a laboratory can't tell that its shipment was voided" with scenarios {
  two_worlds.run(with_server, worlds => {
    (erin, lab) = open_mine()
    _ = read_five(erin, lab, run_with_second_reference("2"))
    _ = worlds.secretly_either(
      owner: erin,
      outsiders: [lab, anonymous()],
      () => erin.post("/shipments/1/close", ""),
      () => void_shipment(erin, 1),
    )
    expect refusal(submit(lab, 1, [(1, "1")])) == "409 closed"
    for outsider in [lab, anonymous()] { _ = void_shipment(outsider, 1) }
  })
}

// An engineer and three laboratories. The reference R has a grade of 2 and a deviation of 0.05.
data Mine { erin: TestClient, labs: Map<Text, TestClient> }

fn mine_with_umpires() -> Mine {
  erin = add_account("erin", "engineer")
  expect erin.post("/references", mid_grade.replace("CU-2", "R")).status() == 201
  names: List<Text> = ["acme", "best", "core"]
  Mine { erin, labs: Map.of(names, name => (name, add_account(name, "laboratory"))) }
}

fn Mine.lab(self, name: Str) -> TestClient { @labs.get(name) else panic("it has no account") }

// The names are separated by spaces. An empty list is left out.
fn umpire_order(laboratory: Str, samples: Str, umpire: Str) -> Text {
  var body = json.object().put("laboratory", laboratory).put("references", ["R"])
  if samples != "" { body = body.put("samples", samples.words().list()) }
  if umpire != "" { body = body.put("umpire", umpire.words().list()) }
  body.finish()
}

fn Mine.order(self, laboratory: Str, samples: Str = "", umpire: Str = "") -> Reply {
  @erin.post("/shipments", umpire_order(laboratory, samples, umpire))
}

// Submits `run` as `readings_for` takes it, but a bare `dup` reads the same as its sample.
fn Mine.read(self, laboratory: Str, sent: Reply, run: Str) {
  expect sent.status() == 201
  packing = json.decode<Packing>(sent.body)
  split = packing.bags.first_where(it => it.kind == "duplicate")?.name else panic("one is split")
  same = run.words().first_where(word => word.starts_with("{split}=")) else ""
  words: List<Text> = run.words().map(word => {
    if word == "dup" { same.replace("{split}=", "dup=") } else { word }
  })

  readings = readings_for(packing, words.join(" "))
  expect submit(@lab(laboratory), packing.number, readings).status() == 200
}

// Returns the report.
fn Mine.close(self, number: Int) -> Reply {
  report = @erin.post("/shipments/{number}/close?incomplete=true", "")
  expect report.status() == 200
  report
}

fn Mine.read_and_close(self, laboratory: Str, sent: Reply, run: Str) -> Reply {
  @read(laboratory, sent, run)
  @close(sent.int_at("number"))
}

// This is shipment 1. Returns its report.
fn Mine.accept_four(self) -> Reply {
  run = "ref=2.02 A=1 B=7 C=0.002 D=0.95 dup blank=0 ref=2.05"
  @read_and_close("acme", @order("acme", "A B C D"), run)
}

// This is shipment 2, which is left open. Returns its packing list.
fn Mine.umpire_four(self, d: Str = "1.05") -> Reply {
  sent = @order("best", "E", umpire: "D B A C")
  @read("best", sent, "ref=2 A=1.05 B=10 C=0.012 D={d} E=0.5 dup blank=0 ref=2")
  sent
}

fn numbered_names(prefix: Str, count: Size) -> Text {
  List.filled_by(count, i => "{prefix}{i}").join(" ")
}

fn Mine.disputed(self) -> Text { names_in(@erin.get("/samples?status=disputed")) }

// These are shipments 3, which fails, and 4, which is voided. Returns their reports.
fn Mine.umpire_b_in_vain(self) -> List<Reply> {
  held = @read_and_close("core", @order("core", umpire: "B"), "ref=3 B=7.1 dup blank=0 ref=3")
  @read("core", @order("core", umpire: "B"), good_run_of_b)
  [held, void_shipment(@erin, 4)]
}

const good_run_of_b = "ref=2 B=7.1 dup blank=0 ref=2"

fn Mine.record(self, path: Str) -> Reply {
  reply = @erin.get("/laboratories/{path}")
  expect reply.status() == 200
  reply
}

fn counts_in(record: Reply) -> List<Int> {
  ["shipments", "released", "repeats"].map(field => record.int_at(field))
}

test "a record counts a laboratory's closed shipments, even once it's disabled" with scenarios {
  with_server(() => {
    mine = mine_with_umpires()
    expect mine.record("acme").body
      == `{"shipments":0,"released":0,"repeats":0,"blanks":{"passed":0,"failed":0},`
        + `"duplicates":{"passed":0,"failed":0},"references":[],"leans":"neither","umpires":[]}`

    _ = mine.accept_four()
    record = mine.record("acme").body
    expect record
      == `{"shipments":1,"released":4,"repeats":0,"blanks":{"passed":1,"failed":0},`
        + `"duplicates":{"passed":1,"failed":0},`
        + `"references":[{"name":"R","passed":2,"failed":0,"bias_percent":1.75}],`
        + `"leans":"neither","umpires":[]}`

    expect mine.lab("acme").get("/laboratories/acme").status() == 403
    expect mine.erin.get("/laboratories/acme?since=first").status() == 400
    for name in ["erin", "admin", "nobody"] {
      expect mine.erin.get("/laboratories/{name}").status() == 404
    }

    expect mine.erin.delete("/accounts/acme").status() == 204
    expect mine.record("acme").body == record
  })
}

test "a record has failed controls and unread samples, but nothing open or voided" with scenarios {
  with_server(() => {
    mine = mine_with_umpires()
    _ = mine.read_and_close("acme", mine.order("acme", "A"), "ref=2.01 A=1 dup=2 blank=1.5 ref=3")
    _ = mine.read_and_close("acme", mine.order("acme", "A"), "dup=1 ref=2.02")
    record = mine.record("acme")
    expect counts_in(record) == [2, 0, 2]
    expect ["blanks", "duplicates"].all(kind => record.json_at(kind) == `{"passed":0,"failed":1}`)
    expect record.json_at("references")
      == `[{"name":"R","passed":2,"failed":1,"bias_percent":1.00}]`

    mine.read("acme", mine.order("acme", "A"), "ref=2 A=1 dup blank=0 ref=2")
    expect mine.record("acme").body == record.body
    expect void_shipment(mine.erin, 3).status() == 200 and mine.record("acme").body == record.body
  })
}

// Sends one new sample, which has to be accepted.
fn Mine.accept_one(self, laboratory: Str, name: Str, references: (Str, Str), copper: Str = "1") {
  run = "ref={references.0} {name}={copper} dup blank=0 ref={references.1}"
  expect @read_and_close(laboratory, @order(laboratory, name), run).int_at("released.size") == 1
}

test "a laboratory that always reads a little high comes to lean that way" with scenarios {
  with_server(() => {
    mine = mine_with_umpires()
    _ = mine.accept_four()
    for i in 1..=4 { mine.accept_one("core", "s{i}", ("2.04", "2.04")) }
    expect mine.record("core").text_at("leans") == "neither"

    mine.accept_one("core", "s5", ("2.04", "2.04"))
    (whole, later) = (mine.record("core"), mine.record("core?since=3"))
    expect whole.text_at("leans") == "high" and whole.json_at("references.0.bias_percent") == "2.00"
    expect later.text_at("leans") == "neither" and later.int_at("shipments") == 4

    mine.accept_one("core", "s6", ("1.99", "2"))
    expect mine.record("core").text_at("leans") == "neither"
    mine.accept_one("core", "s7", ("2.04", "2.04"))
    expect mine.record("core").text_at("leans") == "high"
  })
}

test "a reference's bias is rounded away from zero, and a barren one has none" with scenarios {
  with_server(() => {
    mine = mine_with_umpires()
    mine.accept_one("acme", "A", ("2.0001", "2.0001"))
    mine.accept_one("best", "B", ("1.9999", "1.9999"))
    expect ["acme", "best"].map(name => mine.record(name).json_at("references.0.bias_percent"))
      == ["0.01", "-0.01"]

    expect mine.erin.post("/references", `{"name":"Q","copper":0,"deviation":0.01}`).status() == 201
    sent = mine.erin.post("/shipments", umpire_order("acme", "C", "").replace(`"R"`, `"Q"`))
    _ = mine.read_and_close("acme", sent, "ref=0.01 ref=0.02")
    expect mine.record("acme").json_at("references.0") == `{"name":"Q","passed":2,"failed":0}`
  })
}

test "a record has what each umpire made of the laboratory's accepted readings" with scenarios {
  with_server(() => {
    mine = mine_with_umpires()
    _ = mine.accept_four()
    before = ["acme", "best"].map(name => mine.record(name).body)
    _ = mine.umpire_four()
    expect ["acme", "best"].map(name => mine.record(name).body) == before

    _ = mine.close(2)
    best = `{"laboratory":"best","agreed":3,"disagreed":1,"bias_percent":-26.09}`
    expect mine.record("acme").json_at("umpires") == "[{best}]"
    expect counts_in(mine.record("best")) == [1, 1, 0]
      and mine.record("best").json_at("umpires") == "[]"

    _ = mine.umpire_b_in_vain()
    expect mine.record("acme").json_at("umpires") == "[{best}]"
    _ = mine.read_and_close("core", mine.order("core", umpire: "B"), good_run_of_b)
    core = `{"laboratory":"core","agreed":1,"disagreed":0,"bias_percent":-1.41}`
    expect mine.record("acme").json_at("umpires") == "[{best},{core}]"
    expect mine.record("acme?since=2").json_at("umpires") == "[]"
    expect counts_in(mine.record("core")) == [2, 0, 0]
    expect mine.record("core").json_at("references")
      == `[{"name":"R","passed":2,"failed":2,"bias_percent":25.00}]`

    records = mine.labs.map((name, _) => mine.record(name).body)
    for name in ["acme", "best"] { expect mine.erin.delete("/accounts/{name}").status() == 204 }
    kill()
    start([])
    expect mine.labs.map((name, _) => mine.record(name).body) == records
  })
}

test "an umpire that read nothing but 0 has no bias, and each of its comparisons counts"
    with scenarios {
  with_server(() => {
    mine = mine_with_umpires()
    mine.accept_one("acme", "A", ("2", "2"), copper: "0.005")
    _ = mine.read_and_close("best", mine.order("best", umpire: "A"), "ref=2 A=0 dup blank=0 ref=2")
    expect mine.record("acme").json_at("umpires")
      == `[{"laboratory":"best","agreed":1,"disagreed":0}]`

    _ = mine.read_and_close(
      "best",
      mine.order("best", umpire: "A"),
      "ref=2 A=0.04 dup blank=0 ref=2",
    )
    expect mine.record("acme").json_at("umpires")
      == `[{"laboratory":"best","agreed":1,"disagreed":1,"bias_percent":-75.00}]`
  })
}

test "a laboratory can't tell umpire samples from new ones, or see what came of them"
    with scenarios {
  set_time_limit(120s)
  two_worlds.run(with_server, worlds => {
    mine = mine_with_umpires()
    _ = mine.accept_four()
    (acme, best) = (mine.lab("acme"), mine.lab("best"))
    _ = worlds.secretly_either(
      owner: mine.erin,
      outsiders: [acme, best, anonymous()],
      () => mine.order("best", "E", umpire: "A B C D"),
      () => mine.order("best", "E F G H I"),
    )

    for bag in 1..=9 { expect submit(best, 2, [(bag, "2")]).status() == 200 }
    _ = mine.close(2)
    worlds.also_get(["/laboratories/acme", "/laboratories/best", "/samples?status=disputed"])
    for outsider in [acme, best, anonymous()] { _ = void_shipment(outsider, 2) }
  })
}

test "no record or dispute depends on what was read in an open or a voided shipment"
    with scenarios {
  (b, reference) = each(("7", "2"), ("70", "2.1"), ("7", "9"))
  with_server(() => {
    mine = mine_with_umpires()
    _ = (mine.accept_four(), mine.umpire_four(), mine.close(2))
    before = mine.labs.map((name, _) => mine.record(name).body)
    run = "ref={reference} A={b} B={b} F=1 dup blank=0 ref={reference}"
    mine.read("core", mine.order("core", "F", umpire: "A B"), run)
    expect mine.labs.map((name, _) => mine.record(name).body) == before and mine.disputed() == "B"

    expect void_shipment(mine.erin, 3).status() == 200
    expect mine.labs.map((name, _) => mine.record(name).body) == before and mine.disputed() == "B"
  })
}

test "the mine can't tell what an umpire read until it closes the shipment" with scenarios {
  set_time_limit(120s)
  two_worlds.run(
    with_server,
    worlds => {
      mine = mine_with_umpires()
      _ = mine.accept_four()
      (best, packing) =
        (mine.lab("best"), json.decode<Packing>(mine.order("best", umpire: "B").body))
      _ = worlds.secretly_either(
        owner: best,
        outsiders: [mine.erin],
        () => submit(best, 2, readings_for(packing, "ref=2 B=7 dup=7 blank=0 ref=2")),
        () => submit(best, 2, readings_for(packing, "ref=2.1 B=1 dup=1 blank=0 ref=2")),
      )
      worlds.also_get(["/laboratories/acme", "/laboratories/best", "/samples?status=disputed"])
    },
    except: ["POST /shipments/:number/close", "POST /shipments/:number/void"],
  )
}

fn figures(copper: Str, deviation: Str) -> Text {
  `{"copper":` + copper + `,"deviation":` + deviation + "}"
}

fn correct(caller: TestClient, name: Str, copper: Str, deviation: Str = "0.05") -> Reply {
  caller.put("/references/{name.percent_encode()}", figures(copper, deviation))
}

test "a laboratory can't tell that a reference in its shipment was corrected" with scenarios {
  set_time_limit(120s)
  two_worlds.run(with_server, worlds => {
    (erin, lab) = open_mine()
    packing = ship(erin, ["a"])
    _ = worlds.secretly_either(
      owner: erin,
      outsiders: [lab, anonymous()],
      () => correct(erin, "CU-2", "2"),
      () => correct(erin, "CU-2", "3"),
    )
    expect submit(lab, 1, readings_for(packing, "ref=2 a=1 dup=1 blank=0 ref=2")).status() == 200
    expect close_with(erin, 1, "outdated=true").status() == 200
    for outsider in [lab, anonymous()] { _ = void_shipment(outsider, 1) }
  })
}

test "nor can it tell that an open shipment is outdated, or that closing was refused for that"
    with scenarios {
  set_time_limit(120s)
  two_worlds.run(with_server, worlds => {
    (erin, lab) = open_mine()
    _ = ship(erin, ["a"])
    _ = worlds.secretly_either(
      owner: erin,
      outsiders: [lab, anonymous()],
      () => correct(erin, "CU-2", "2"),
      () => correct(erin, "CU-2", "3"),
    )
    expect close_with(erin, 1).status() == 409 and submit(lab, 1, [(1, "2")]).status() == 200
    for outsider in [lab, anonymous()] { _ = (void_shipment(outsider, 1), close_with(outsider, 1)) }
  })
}

fn close_with(caller: TestClient, number: Int, query: Str = "") -> Reply {
  caller.post("/shipments/{number}/close?{query}", "")
}

// The rest of this file works out records and disputes from the reports and the present grades, as
// README.md words them, and shares no code with the server.
type Grade = Decimal(4)
type Hundredths = Decimal(2)

data ReadLine { kind: Text, name: Text = "", copper: Grade, check: Text, held: Bool }

data FullComparison { name: Text, accepted: Grade, copper: Grade?, result: Text }

data FullReport {
  number: Int,
  released: List<Text>,
  repeats: List<Text>,
  readings: List<ReadLine>,
  comparisons: List<FullComparison>,
}

FullReport is json.Json

// It was closed, and not voided.
data Judged { laboratory: Text, report: FullReport }

fn model_checks(take entry: json.Writer, lines: [ReadLine]) -> json.Writer {
  entry
    .put("passed", lines.count(it => it.check == "passed"))
    .put("failed", lines.count(it => it.check == "failed"))
}

fn model_bias(take entry: json.Writer, amount: Int, base: Int) -> Text {
  if base == 0 { return entry.finish() }
  rounded = ((amount - base).abs() * 20_000 + base) / (2 * base)
  entry.put("bias_percent", Hundredths.units(rounded * (amount - base).sign())).finish()
}

fn grade_in(grades: Map<Text, Grade>, name: Str) -> Grade {
  grades.get(name) else panic("a reference has a grade")
}

fn model_references(lines: [ReadLine], grades: Map<Text, Grade>) -> List<Text> {
  Set.of(lines.map(it => it.name)).keys().sorted().map(name => {
    own = lines.filter(it => it.name == name)
    var middle = own.map(it => it.copper.units).sorted()
    while middle.size > 2 { middle = copy middle[1..middle.size - 1] }
    entry = model_checks(json.object().put("name", name), own)
    model_bias(entry, middle.sum(), middle.size * grade_in(grades, name).units)
  })
}

fn model_umpires(all: [Judged], accepted: [Text]) -> List<Text> {
  ["acme", "best", "core"].filter_map(umpire => {
    counted = all
      .filter(it => it.laboratory == umpire)
      .flat_map(it => it.report.comparisons)
      .filter(it => accepted.has(it.name) and it.result != "inconclusive")

    if counted.is_empty() { return none }
    entry = json.object()
      .put("laboratory", umpire)
      .put("agreed", counted.count(it => it.result == "agrees"))
      .put("disagreed", counted.count(it => it.result == "disagrees"))

    umpire_sum = counted.sum(it => it.copper?.units else panic("it was read"))
    some(model_bias(entry, counted.sum(it => it.accepted.units), umpire_sum))
  })
}

fn expect_model_record(
  record: Reply,
  all: [Judged],
  grades: Map<Text, Grade>,
  laboratory: Str,
  since: Int,
) {
  reports =
    all.filter(it => it.laboratory == laboratory and it.report.number >= since).map(it => it.report)
  (released, lines) = (reports.flat_map(it => it.released), reports.flat_map(it => it.readings))
  expect counts_in(record) == [reports.size, released.size, reports.sum(it => it.repeats.size)]
  for kind in ["blank", "duplicate"] {
    expect record.json_at("{kind}s")
      == model_checks(json.object(), lines.filter(it => it.kind == kind)).finish()
  }

  references = lines.filter(it => it.kind == "reference")
  expect record.json_at("references") == "[{model_references(references, grades).join(",")}]"
  sides = references.map(it => (it.copper - grade_in(grades, it.name)).units.sign())
  (above, below) = (sides.count(it => it == 1), sides.count(it => it == -1))
  expect (record.text_at("leans") == "high") == (above - 2 * below >= 10)
  expect (record.text_at("leans") == "low") == (below - 2 * above >= 10)
  expect record.json_at("umpires") == "[{model_umpires(all, released).join(",")}]"
}

// acme mostly reads a little high, and core a little low. Some readings are far out.
fn drawn_reading(edit rng: random.Rng, laboratory: Str, bag: Packed) -> Text {
  if bag.kind == "blank" {
    return if rng.chance(0.1) { "1.5" } else { "0" }
  }

  ppm = if bag.name == "Q" { 10_000 } else { 20_000 }
  lean = if laboratory == "acme" { 150 } else if laboratory == "core" { -150 } else { 0 }
  slip = if rng.chance(if bag.kind == "umpire" { 0.3 } else { 0.05 }) { 5_000 } else { 0 }
  Grade.units(ppm + lean + rng.between(-200, 200) + slip).text()
}

test "over many shipments, the records and disputes are what the reports add up to" with scenarios {
  var rng = random.new(each(0..4))
  is_corrected = each(false, true)
  with_server(() => {
    mine = mine_with_umpires()
    expect mine.erin.post("/references", `{"name":"Q","copper":1,"deviation":0.05}`).status() == 201
    var all = List<Judged>(), due = List<Text>(), disputes = Map<Text, Bool>()
    var grades = Map<Text, Grade>()
    (grades["Q"], grades["R"]) = (1, 2)
    for number in 1..=30 {
      laboratory = ["acme", "best", "core"][rng.below(3)]
      others = all.filter(it => it.laboratory != laboratory).flat_map(it => it.report.released)
      umpire = rng.sample(others.first_items(12), min(others.size, rng.below(6)))
      samples = due.join(" ") + " " + numbered_names("{number}-", rng.between(1, 20))
      body = umpire_order(laboratory, samples, umpire.join(" ")).replace(`"R"`, `"R","Q"`)
      var bags = json.decode<Packing>(mine.erin.post("/shipments", body).body).bags
      rng.shuffle(edit bags)
      bags.truncate(bags.size - rng.below(3))
      readings = bags.map(it => (it.bag, drawn_reading(edit rng, laboratory, it)))
      expect submit(mine.lab(laboratory), number, readings).status() == 200

      if is_corrected and rng.chance(0.3) {
        (name, ppm) = if rng.chance(0.5) { ("Q", 10_000) } else { ("R", 20_000) }
        grades[name] = Grade.units(ppm + rng.between(-400, 400))
        expect correct(mine.erin, name, grade_in(grades, name).text()).status() == 200
      }

      is_voided = rng.chance(0.15)
      query = "incomplete=true&outdated={is_corrected}"
      reply = if is_voided {
        void_shipment(mine.erin, number)
      } else {
        close_with(mine.erin, number, query)
      }

      report = json.decode<FullReport>(reply.body)
      expect report.comparisons.map(it => it.name) == umpire.sorted()
      for it in report.comparisons {
        line = report.readings.first_where(line => line.kind == "umpire" and line.name == it.name)
        expect it.copper == line?.copper and (it.result == "inconclusive") == (line?.held != false)
        if it.result != "inconclusive" { disputes[it.name] = it.result == "disagrees" }
      }

      expect mine.disputed()
        == disputes.filter((_, is_disputed) => is_disputed).keys().sorted().join(" ")
      due = report.repeats
      if not is_voided { all.push(Judged { laboratory, report }) }
    }

    expect disputes.any((_, is_disputed) => is_disputed)
    for laboratory, _ in mine.labs {
      for since in [0, 2, 5, 15, 31] {
        record = mine.record("{laboratory}?since={since}")
        expect_model_record(record, all, grades, laboratory, since)
      }
    }
  })
}
