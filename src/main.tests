// These tests run the real server on a simulated network, disk and clock.
import json
import server/scenarios {
  Reply, TestClient, anonymous, as_user, count_writes_containing, kill, start,
}

fn with_server(scene: fn()) {
  scenarios.run(main, settings: ["ADMIN_NAME=admin", "ADMIN_PASSWORD=admin password"], scene)
}

fn log_in(name: Str) -> TestClient {
  as_user(name)
    .with_login(anonymous().post("/login", "name={name}&password={name}+password", :form))
}

fn new_account(name: Str, role: Str) -> Text {
  json.object().put("name", name).put("password", "{name} password").put("role", role).finish()
}

fn add_account(name: Str, role: Str) -> TestClient {
  expect log_in("admin").post("/accounts", new_account(name, role)).status() == 201
  log_in(name)
}

fn refusal(reply: Reply) -> Text { "{reply.status()} {reply.text_at("error")}" }

const mid_grade = `{"name":"CU-2","copper":2,"deviation":0.05}`

test "a reference is registered once, and survives a crash" with scenarios {
  with_server(() => {
    admin = log_in("admin")
    expect anonymous().post("/references", mid_grade).status() == 401
    expect admin.post("/references", mid_grade).status() == 201

    kill()
    start([])
    expect refusal(admin.post("/references", mid_grade.replace(":2,", ":3,"))) == "409 taken"
  })
}

test "a reference with an impossible name, grade or deviation is refused" with scenarios {
  with_server(() => {
    admin = log_in("admin")
    for (good, bad) in [
      ("CU-2", ""),
      ("CU-2", ".."),
      ("CU-2", "CU-2 "),
      (":2,", ":-1,"),
      (":2,", ":100.0001,"),
      (":2,", ":2.00001,"),
      ("0.05", "0"),
    ] {
      expect admin.post("/references", mid_grade.replace(good, bad)).status() == 400
    }
  })
}

test "each role can add only the roles below it" with scenarios {
  with_server(() => {
    (erin, lab) = (add_account("erin", "engineer"), add_account("lab", "laboratory"))
    expect erin.post("/accounts", new_account("other", "laboratory")).status() == 201
    expect refusal(erin.post("/accounts", new_account("Other", "laboratory"))) == "409 taken"
    expect refusal(erin.post("/accounts", new_account("eve", "engineer"))) == "403 outranked"
    expect lab.post("/accounts", new_account("eve", "laboratory")).status() == 403
    expect lab.post("/references", mid_grade).status() == 403
    expect erin.post("/references", mid_grade).status() == 201
    expect count_writes_containing("other password") == 0
  })
}

test "a disabled account is shut out at once" with scenarios {
  with_server(() => {
    erin = add_account("erin", "engineer")
    expect refusal(erin.delete("/accounts/admin")) == "403 outranked"
    expect erin.delete("/accounts/nobody").status() == 404
    expect log_in("admin").delete("/accounts/erin").status() == 204
    expect erin.post("/references", mid_grade).status() == 401
  })
}

test "a laboratory can replace the password that the mine gave it" with scenarios {
  with_server(() => {
    lab = add_account("lab", "laboratory")
    change = `{"password":"lab password","new_password":"only we know this"}`
    expect lab.post("/password", change).status() == 200
    expect anonymous().post("/login", "name=lab&password=lab+password", :form).status() == 401
    expect anonymous().post("/login", "name=lab&password=only+we+know+this", :form).status() == 200
  })
}

// Returns an engineer and the laboratory "lab", and registers the reference CU-2.
fn open_mine() -> (TestClient, TestClient) {
  erin = add_account("erin", "engineer")
  expect erin.post("/references", mid_grade).status() == 201
  (erin, add_account("lab", "laboratory"))
}

fn order(samples: [Text], laboratory: Str = "lab") -> Text {
  `{"laboratory":`
    + json.quote(laboratory)
    + `,"references":["CU-2"],"samples":`
    + json.encode(samples)
    + "}"
}

data Packed { bag: Int, kind: Text, name: Text = "" }
data Packing is json.Json { number: Int, bags: List<Packed> }

fn ship(engineer: TestClient, samples: [Text], laboratory: Str = "lab") -> Packing {
  reply = engineer.post("/shipments", order(samples, laboratory))
  expect reply.status() == 201
  json.decode<Packing>(reply.body)
}

test "shipments are numbered, and each has a packing list with its controls" with scenarios {
  with_server(() => {
    (erin, lab) = open_mine()
    packing = ship(erin, ["a", "b"])
    expect packing.number == 1 and ship(erin, ["c"]).number == 2
    expect packing.bags.map(it => it.bag) == [1, 2, 3, 4, 5, 6]
    expect packing.bags.map(it => it.kind).sorted().join(" ")
      == "blank duplicate reference reference sample sample"

    kill()
    start([])
    expect json.decode<Packing>(erin.get("/shipments/1/packing-list").body) == packing
    expect erin.get("/shipments/3/packing-list").status() == 404
    expect lab.get("/shipments/1/packing-list").status() == 403
  })
}

test "a shipment that can't be sent is refused whole" with scenarios {
  with_server(() => {
    (erin, _) = open_mine()
    _ = ship(erin, ["a"])
    _ = add_account("gone", "laboratory")
    expect erin.delete("/accounts/gone").status() == 204
    for (body, status, field) in [
      (order(["b", "a"]), 409, "samples[1]"),
      (order(["b", "c", "b"]), 400, "samples[2]"),
      (order([]), 400, "samples"),
      (order(["b"], "nobody"), 400, "laboratory"),
      (order(["b"], "erin"), 400, "laboratory"),
      (order(["b"], "gone"), 400, "laboratory"),
      (order(["b"]).replace("CU-2", "CU-9"), 400, "references"),
      (order(["b"]).replace(`"CU-2"`, ""), 400, "references"),
    ] {
      reply = erin.post("/shipments", body)
      expect reply.status() == status and reply.text_at("field") == field
    }

    expect ship(erin, ["b", "c"]).number == 2
  })
}

// Each pair is a bag and its copper.
fn readings_body(readings: [(Int, Text)]) -> Text {
  items = readings.map(((bag, copper)) => `{"bag":` + "{bag}" + `,"copper":` + copper + "}")
  `{"readings":[` + items.join(",") + "]}"
}

fn submit(lab: TestClient, number: Int, readings: [(Int, Text)]) -> Reply {
  lab.post("/lab/shipments/{number}/readings", readings_body(readings))
}

test "a laboratory submits its readings in parts, and their order is kept" with scenarios {
  with_server(() => {
    (erin, lab) = open_mine()
    _ = ship(erin, ["a"])
    expect lab.get("/lab/shipments").json_at("items.0.bags") == "5"
    expect submit(lab, 1, [(4, "1"), (2, "0.5")]).text_at("status") == "testing"
    expect submit(lab, 1, [(1, "0"), (5, "100"), (3, "0.0001")]).text_at("status") == "reported"
    expect lab.get("/lab/shipments/1/readings").body == readings_body([
      (4, "1.0000"),
      (2, "0.5000"),
      (1, "0.0000"),
      (5, "100.0000"),
      (3, "0.0001"),
    ])
  })
}

test "a submission with one bad reading saves none, and no reading is replaced" with scenarios {
  with_server(() => {
    (erin, lab) = open_mine()
    _ = ship(erin, ["a"])
    expect submit(lab, 1, [(1, "1")]).status() == 200
    expect refusal(submit(lab, 1, [(2, "1"), (1, "2")])) == "409 already_read"
    expect refusal(submit(lab, 1, [(2, "1"), (2, "1")])) == "409 already_read"
    for (bag, copper) in [(0, "1"), (6, "1"), (3, "-0.1"), (3, "101"), (3, "null")] {
      expect submit(lab, 1, [(2, "1"), (bag, copper)]).status() == 400
    }

    expect lab.get("/lab/shipments/1/readings").body == readings_body([(1, "1.0000")])
  })
}

test "a shipment is only for the laboratory that it was sent to" with scenarios {
  with_server(() => {
    (erin, lab) = open_mine()
    rival = add_account("rival", "laboratory")
    for (sample, laboratory) in [("a", "lab"), ("b", "rival"), ("c", "lab")] {
      _ = ship(erin, [sample], laboratory)
    }

    for outsider in [rival, erin] {
      expect submit(outsider, 1, [(1, "1")]).status() == 404
      expect outsider.get("/lab/shipments/1/readings").body
        == outsider.get("/lab/shipments/9/readings").body
    }

    first = lab.get("/lab/shipments?limit=1")
    second = lab.get("/lab/shipments?from={first.text_at("next")}")
    expect first.int_at("items.0.number") == 3 and second.int_at("items.0.number") == 1
    expect second.int_at("items.size") == 1
  })
}
