// These tests run the real server on a simulated network, disk and clock.
import json
import tasks
import server/access_test { Customer }
import server/request_search
import server/two_worlds
import server/scenarios {
  Reply, TestClient, anonymous, as_user, count_writes_containing, kill, start,
}

pub fn with_server(scene: fn()) {
  scenarios.run(main, settings: ["ADMIN_NAME=admin", "ADMIN_PASSWORD=admin password"], scene)
}

fn try_password(name: Str, password: Str) -> Reply {
  anonymous().post("/login", json.object().put("name", name).put("password", password).finish())
}

fn log_in(name: Str) -> TestClient {
  as_user(name).with_login(try_password(name, "{name} password"))
}

fn new_account(name: Str, role: Str) -> Text {
  json.object().put("name", name).put("password", "{name} password").put("role", role).finish()
}

fn change_password(caller: TestClient, from: Str, to: Str) -> Reply {
  caller.post("/password", json.object().put("password", from).put("new_password", to).finish())
}

// A laboratory starts by replacing the password that the mine chose.
fn add_account(name: Str, role: Str) -> TestClient {
  expect log_in("admin").post("/accounts", new_account(name, role)).status() == 201
  if role != "laboratory" { return log_in(name) }
  as_user(name)
    .with_login(change_password(log_in(name), "{name} password", "{name}'s own password"))
}

fn refusal(reply: Reply) -> Text { "{reply.status()} {reply.text_at("error")}" }

const mid_grade = `{"name":"CU-2","copper":2,"deviation":0.05}`

// Returns an engineer and the laboratory "lab", and registers the reference CU-2.
fn open_mine() -> (TestClient, TestClient) {
  erin = add_account("erin", "engineer")
  expect erin.post("/references", mid_grade).status() == 201
  (erin, add_account("lab", "laboratory"))
}

fn order(samples: [Text], laboratory: Str = "lab") -> Text {
  `{"laboratory":`
    + json.quote(laboratory)
    + `,"references":["CU-2"],"samples":`
    + json.encode(samples)
    + "}"
}

data Packed { bag: Int, kind: Text, name: Text = "" }
data Packing is json.Json { number: Int, bags: List<Packed> }

fn ship(engineer: TestClient, samples: [Text], laboratory: Str = "lab") -> Packing {
  reply = engineer.post("/shipments", order(samples, laboratory))
  expect reply.status() == 201
  json.decode<Packing>(reply.body)
}

// Each pair is a bag and its copper.
fn readings_body(readings: [(Int, Text)]) -> Text {
  items = readings.map(((bag, copper)) => `{"bag":` + "{bag}" + `,"copper":` + copper + "}")
  `{"readings":[` + items.join(",") + "]}"
}

fn submit(lab: TestClient, number: Int, readings: [(Int, Text)]) -> Reply {
  lab.post("/lab/shipments/{number}/readings", readings_body(readings))
}

// Each word of `run` is a bag and its reading, in testing order: `blank=0`, `ref=2` for any
// reference, `a=1.2` for the sample or the reference a, or `dup=1.2` for the duplicate.
fn readings_for(packing: Packing, run: Str) -> List<(Int, Text)> {
  var left = copy packing.bags, readings = List<(Int, Text)>()
  for word in run.words() {
    (label, copper) = word.cut('=')
    at = left.find_where(it => it.has_label(label)) else panic("there's no such bag")
    readings.push((left.remove(at).bag, copper else panic("a word has a reading")))
  }

  readings
}

fn Packed.has_label(self, label: Str) -> Bool {
  match @kind {
    "reference" => label == "ref" or label == @name
    "duplicate" => label == "dup"
    "blank" => label == "blank"
    else => label == @name
  }
}

// Submits the readings, and returns the report that closing gives.
fn test_and_close(engineer: TestClient, lab: TestClient, packing: Packing, run: Str) -> Reply {
  expect submit(lab, packing.number, readings_for(packing, run)).status() == 200
  report = engineer.post("/shipments/{packing.number}/close", "")
  expect report.status() == 200
  report
}

test "a sample's history doesn't show a reading that's still sealed" with scenarios {
  with_server(() => {
    (erin, lab) = open_mine()
    readings = readings_for(ship(erin, ["DH1/7"]), "DH1/7=1.2345")
    expect submit(lab, 1, readings).status() == 200
    expect erin.get("/samples/DH1%2F7").json_at("history")
      == `[{"shipment":1,"bag":` + "{readings[0].0}}]"
    expect erin.get("/samples/DH1").status() == 404
  })
}

// To these searches a customer is a laboratory, and the mine's people are staff.
fn set_up_customer(name: Str) -> Customer {
  (admin, lab) = (log_in("admin"), add_account(name, "laboratory"))
  expect admin.post("/references", mid_grade.replace("CU-2", "{name}-ref")).status() == 201
  body = order(["{name}-a"], name).replace("CU-2", "{name}-ref")

  // Barren references fail, so the sample can be sent again. That second shipment stays open.
  first = admin.post("/shipments", body).int_at("number")
  expect submit(lab, first, List.filled_by(5, i => (i + 1, "0"))).status() == 200
  expect admin.post("/shipments/{first}/close", "").status() == 200
  expect submit(lab, admin.post("/shipments", body).int_at("number"), [(1, "1")]).status() == 200

  // This laboratory also umpires a sample that was accepted from another.
  other = add_account("{name}-other", "laboratory")
  sample_b = body.replace("{name}-a", "{name}-b")
  sent = admin.post("/shipments", sample_b.replace(json.quote(name), json.quote("{name}-other")))
  packing = json.try_decode<Packing>(sent.body) else panic("it wasn't sent")
  _ = test_and_close(admin, other, packing, "ref=2 {name}-b=1 dup=1 blank=0 ref=2")
  expect admin.post("/shipments", sample_b.replace("samples", "umpire")).status() == 201
  expect correct(admin, "{name}-ref", "2", "0.04").status() == 200
  Customer {
    people: [lab],
    staff: [admin],
    staff_only: ["/accounts/*", "/references/*", "/shipments/*", "/samples/*", "/laboratories/*"],
  }
}

test "each route keeps laboratories apart, and out of the mine's data" with scenarios {
  set_time_limit(5m)
  access_test.run(with_server, set_up_customer)
}

test "no sequence of requests breaks a rule" (seed: request_search.Seed) with scenarios {
  set_time_limit(120s)
  request_search.run(with_server, seed, set_up_customer)
}

// The laboratory gives the same readings in both worlds. They're held in one, and released in the
// other, whose blank limit is lax and whose reference is vague enough to pass anything.
test "a laboratory can't tell what it was sent, or how it did" with scenarios {
  two_worlds.run(with_server, worlds => {
    (erin, lab) = open_mine()
    vague = `{"name":"vague","copper":50,"deviation":50}`
    expect erin.post("/references", vague).status() == 201
    for number in 1..=2 {
      lax = order(["x{number}", "y{number}"])
        .replace("CU-2", "vague")
        .replace("}", `,"limits":{"blank":100}}`)

      _ = worlds.secretly_either(
        owner: erin,
        outsiders: [lab, anonymous()],
        () => erin.post("/shipments", order(["a{number}", "b{number}"])),
        () => erin.post("/shipments", lax),
      )
    }

    expect submit(lab, 1, List.filled_by(6, i => (i + 1, "1"))).status() == 200
    expect erin.post("/shipments/1/close", "").status() == 200
    expect submit(lab, 2, [(3, "1")]).status() == 200
    for outsider in [lab, anonymous()] { _ = void_shipment(outsider, 2) }
  })
}

// Random numbers go by the scene's step, so two worlds usually shuffle alike. An idle step makes
// the second differ. Nothing else does, so the test fails if the engineer sees the same packing
// lists.
test "a laboratory can't tell where the controls are in a larger shipment" with scenarios {
  set_time_limit(120s)
  two_worlds.run(with_server, worlds => {
    (erin, lab) = open_mine()
    for number in 1..=2 {
      body = order(List.filled_by(45, i => "{number}-{i}"))
      _ = worlds.secretly_either(
        owner: erin,
        outsiders: [lab, anonymous()],
        () => erin.post("/shipments", body),
        () => {
          scenarios.wait(0s)
          erin.post("/shipments", body)
        },
      )
    }

    // Each bag has a reply of its own. A 2 would pass for a reference, and fail for a blank.
    for bag in 1..=57 {
      expect submit(lab, 1, [(bag, "2")]).status() == 200
      expect refusal(submit(lab, 1, [(bag, "0")])) == "409 already_read"
    }

    expect erin.post("/shipments/1/close", "").status() == 200
    expect submit(lab, 2, List.filled_by(28, i => (2 * i + 1, "0"))).status() == 200
    for outsider in [lab, anonymous()] { _ = void_shipment(outsider, 2) }
  })
}

test "the mine can't tell what a laboratory read until it closes the shipment" with scenarios {
  set_time_limit(120s)
  two_worlds.run(
    with_server,
    worlds => {
      (erin, lab) = open_mine()
      _ = test_and_close(erin, lab, ship(erin, ["a"]), "a=1 dup=1 ref=0 ref=0 blank=0")
      packing = ship(erin, ["a", "b"])
      _ = worlds.secretly_either(
        owner: lab,
        outsiders: [erin, log_in("admin")],
        () => submit(lab, 2, readings_for(packing, "ref=2 a=1 blank=0 dup=1 ref=2 b=1")),
        () => submit(lab, 2, readings_for(packing, "b=7 blank=3 ref=0 a=5 ref=9 dup=4")),
      )
      worlds.also_get([
        "/samples?status=at_laboratory", "/samples?status=accepted",
        "/samples?status=repeat_ordered", "/laboratories/lab",
      ])
    },
    except: ["POST /shipments/:number/close", "POST /shipments/:number/void"],
  )
}

// Which sample is split is left to chance. The tests below call it S, so it trades names with S.
fn Packing.alias(self, name: Str) -> Text {
  split = @bags.first_where(it => it.kind == "duplicate")?.name else panic("one is split")
  if name == split { "S" } else if name == "S" { split } else { name }
}

// Sends the samples A, B, C, D and S, and submits `run`, in which S is the one that was split.
fn read_five(engineer: TestClient, lab: TestClient, run: Str) -> Packing {
  packing = ship(engineer, ["A", "B", "C", "D", "S"])
  aliased = Packing {
    ..packing,
    bags: packing.bags.map(it => Packed { ..it, name: packing.alias(it.name) }),
  }

  expect submit(lab, packing.number, readings_for(aliased, run)).status() == 200
  packing
}

fn run_with_second_reference(copper: Str) -> Text {
  "A=0.5 ref=2 S=0.5 dup=0.5 B=0.5 blank=0 C=0.5 ref={copper} D=0.5"
}

fn void_shipment(caller: TestClient, number: Int, reason: Str = "list leaked") -> Reply {
  caller.post("/shipments/{number}/void", json.object().put("reason", reason).finish())
}

test "a laboratory can't tell that its shipment was voided" with scenarios {
  two_worlds.run(with_server, worlds => {
    (erin, lab) = open_mine()
    _ = read_five(erin, lab, run_with_second_reference("2"))
    _ = worlds.secretly_either(
      owner: erin,
      outsiders: [lab, anonymous()],
      () => erin.post("/shipments/1/close", ""),
      () => void_shipment(erin, 1),
    )
    expect refusal(submit(lab, 1, [(1, "1")])) == "409 closed"
    for outsider in [lab, anonymous()] { _ = void_shipment(outsider, 1) }
  })
}

// An engineer and three laboratories. The reference R has a grade of 2 and a deviation of 0.05.
data Mine { erin: TestClient, labs: Map<Text, TestClient> }

fn mine_with_umpires() -> Mine {
  erin = add_account("erin", "engineer")
  expect erin.post("/references", mid_grade.replace("CU-2", "R")).status() == 201
  names: List<Text> = ["acme", "best", "core"]
  Mine { erin, labs: Map.of(names, name => (name, add_account(name, "laboratory"))) }
}

fn Mine.lab(self, name: Str) -> TestClient { @labs.get(name) else panic("it has no account") }

// The names are separated by spaces. An empty list is left out.
fn umpire_order(laboratory: Str, samples: Str, umpire: Str) -> Text {
  var body = json.object().put("laboratory", laboratory).put("references", ["R"])
  if samples != "" { body = body.put("samples", samples.words().list()) }
  if umpire != "" { body = body.put("umpire", umpire.words().list()) }
  body.finish()
}

fn Mine.order(self, laboratory: Str, samples: Str = "", umpire: Str = "") -> Reply {
  @erin.post("/shipments", umpire_order(laboratory, samples, umpire))
}

// Submits `run` as `readings_for` takes it, but a bare `dup` reads the same as its sample.
fn Mine.read(self, laboratory: Str, sent: Reply, run: Str) {
  expect sent.status() == 201
  packing = json.decode<Packing>(sent.body)
  split = packing.bags.first_where(it => it.kind == "duplicate")?.name else panic("one is split")
  same = run.words().first_where(word => word.starts_with("{split}=")) else ""
  words: List<Text> = run.words().map(word => {
    if word == "dup" { same.replace("{split}=", "dup=") } else { word }
  })

  readings = readings_for(packing, words.join(" "))
  expect submit(@lab(laboratory), packing.number, readings).status() == 200
}

// Returns the report.
fn Mine.close(self, number: Int) -> Reply {
  report = @erin.post("/shipments/{number}/close?incomplete=true", "")
  expect report.status() == 200
  report
}

fn Mine.read_and_close(self, laboratory: Str, sent: Reply, run: Str) -> Reply {
  @read(laboratory, sent, run)
  @close(sent.int_at("number"))
}

// This is shipment 1. Returns its report.
fn Mine.accept_four(self) -> Reply {
  run = "ref=2.02 A=1 B=7 C=0.002 D=0.95 dup blank=0 ref=2.05"
  @read_and_close("acme", @order("acme", "A B C D"), run)
}

test "a laboratory can't tell umpire samples from new ones, or see what came of them"
    with scenarios {
  set_time_limit(120s)
  two_worlds.run(with_server, worlds => {
    mine = mine_with_umpires()
    _ = mine.accept_four()
    (acme, best) = (mine.lab("acme"), mine.lab("best"))
    _ = worlds.secretly_either(
      owner: mine.erin,
      outsiders: [acme, best, anonymous()],
      () => mine.order("best", "E", umpire: "A B C D"),
      () => mine.order("best", "E F G H I"),
    )

    for bag in 1..=9 { expect submit(best, 2, [(bag, "2")]).status() == 200 }
    _ = mine.close(2)
    worlds.also_get(["/laboratories/acme", "/laboratories/best", "/samples?status=disputed"])
    for outsider in [acme, best, anonymous()] { _ = void_shipment(outsider, 2) }
  })
}

test "the mine can't tell what an umpire read until it closes the shipment" with scenarios {
  set_time_limit(120s)
  two_worlds.run(
    with_server,
    worlds => {
      mine = mine_with_umpires()
      _ = mine.accept_four()
      (best, packing) =
        (mine.lab("best"), json.decode<Packing>(mine.order("best", umpire: "B").body))
      _ = worlds.secretly_either(
        owner: best,
        outsiders: [mine.erin],
        () => submit(best, 2, readings_for(packing, "ref=2 B=7 dup=7 blank=0 ref=2")),
        () => submit(best, 2, readings_for(packing, "ref=2.1 B=1 dup=1 blank=0 ref=2")),
      )
      worlds.also_get(["/laboratories/acme", "/laboratories/best", "/samples?status=disputed"])
    },
    except: ["POST /shipments/:number/close", "POST /shipments/:number/void"],
  )
}

fn figures(copper: Str, deviation: Str) -> Text {
  `{"copper":` + copper + `,"deviation":` + deviation + "}"
}

fn correct(caller: TestClient, name: Str, copper: Str, deviation: Str = "0.05") -> Reply {
  caller.put("/references/{name.percent_encode()}", figures(copper, deviation))
}

test "a laboratory can't tell that a reference in its shipment was corrected" with scenarios {
  set_time_limit(120s)
  two_worlds.run(with_server, worlds => {
    (erin, lab) = open_mine()
    packing = ship(erin, ["a"])
    _ = worlds.secretly_either(
      owner: erin,
      outsiders: [lab, anonymous()],
      () => correct(erin, "CU-2", "2"),
      () => correct(erin, "CU-2", "3"),
    )
    expect submit(lab, 1, readings_for(packing, "ref=2 a=1 dup=1 blank=0 ref=2")).status() == 200
    expect close_with(erin, 1, "outdated=true").status() == 200
    for outsider in [lab, anonymous()] { _ = void_shipment(outsider, 1) }
  })
}

test "nor can it tell that an open shipment is outdated, or that closing was refused for that"
    with scenarios {
  set_time_limit(120s)
  two_worlds.run(with_server, worlds => {
    (erin, lab) = open_mine()
    _ = ship(erin, ["a"])
    _ = worlds.secretly_either(
      owner: erin,
      outsiders: [lab, anonymous()],
      () => correct(erin, "CU-2", "2"),
      () => correct(erin, "CU-2", "3"),
    )
    expect close_with(erin, 1).status() == 409 and submit(lab, 1, [(1, "2")]).status() == 200
    for outsider in [lab, anonymous()] { _ = (void_shipment(outsider, 1), close_with(outsider, 1)) }
  })
}

fn close_with(caller: TestClient, number: Int, query: Str = "") -> Reply {
  caller.post("/shipments/{number}/close?{query}", "")
}
