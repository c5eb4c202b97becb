// Starts the built server for a script, logs in to it, and takes shipments through it.
import exec
import io
import json { Json }
import settings
import web

data Login is Json { name: Text, password: Text }
data Session is Json { token: Text }
data NewAccount is Json { name: Text, password: Text, role: Text }
data PasswordChange is Json { password: Text, new_password: Text }
data Corrected is Json { earlier: List<Figures> }
data Packed { bag: Int, kind: Text }
data Packing is Json { number: Int, bags: List<Packed> }
data Reading { bag: Int, copper: Int }
data Readings is Json { readings: List<Reading> }

// The replies that several scripts read.
pub data Named is Json { name: Text }
pub data Progress is Json { status: Text, bags_read: Int }
pub data Refusal is Json { error: Text, message: Text }
pub data Finding { kind: Text }
pub data Compared { name: Text, result: Text }

pub data Report is Json {
  released: List<Text>,
  repeats: List<Text>,
  findings: List<Finding>,
  comparisons: List<Compared>,
}

pub type Percent = Decimal(4)
pub data Figures is Json { copper: Percent, deviation: Percent }

pub data Order {
  laboratory: Text,
  references: List<Text> = ["CU-2"],
  samples: List<Text> = [],
  umpire: List<Text> = [],
}

Order is Json

pub const password = "a long password"

// Starts the server, and waits until it says that it's ready.
pub fn start(admin: Str = "admin") -> exec.Child {
  program = settings.program("PROGRAM") else panic("PROGRAM isn't set")
  options = exec.Start {
    output: :pipe,
    error: :inherit,
    env: [
      exec.Variable { name: "ADMIN_NAME", value: admin },
      exec.Variable { name: "ADMIN_PASSWORD", value: password },
    ],
    overrides: exec.any_environment(),
  }

  :started(server) = exec.start(program, options) else panic("the server didn't start")
  if Exec.stream(server, :output)?.next() is none { panic("the server didn't start") }
  server
}

// Starts the server on a copy of the data that an earlier release saved.
pub fn start_on(saved: [(Str, [u8])]) -> exec.Child {
  io.make_folders("data")
  for (name, bytes) in saved { io.save("data/{name}", bytes) }
  start()
}

pub fn log_in(name: Str, given: Str = password) -> web.Client {
  url = settings.url("URL") else panic("URL isn't set")
  var api = web.Client { site: web.site(url) }
  token = api.post_json<Session>("/login", json.encode(Login { name, password: given })).token
  api.auth = web.bearer_from_secret(copy token, url)
  api
}

// This is the one that an `Order` uses by default.
pub fn add_reference(mine: web.Client) {
  _ = mine.post_json<Named>("/references", `{"name":"CU-2","copper":2,"deviation":0.05}`)
}

// Returns the reference's earlier figures.
pub fn correct(mine: web.Client, name: Str, figures: Figures) -> List<Figures> {
  body = json.encode(figures)
  request = web.Request { method: "PUT", body: :bytes("application/json", body) }
  mine.request("/references/{name}", request).parse_json<Corrected>().earlier
}

pub fn body_of(mine: web.Client, path: Url) -> Text { mine.get_json<json.RawJson>(path).text() }

// Returns the response, even if it's a refusal.
pub fn post(caller: web.Client, path: Url, body: Str = "\{}") -> web.Response {
  request = web.Request { method: "POST", body: :bytes("application/json", body) }
  :response(response) = caller.send(path, request) else panic("there was no response")
  response
}

// Adds its account, replaces its first password, and logs in.
pub fn add_laboratory(mine: web.Client, name: Str) -> web.Client {
  account = NewAccount { name, password: "the mine's choice", role: "laboratory" }
  _ = mine.post_json<Named>("/accounts", json.encode(account))
  change = PasswordChange { password: account.password, new_password: password }
  _ = log_in(name, account.password).post_json<Named>("/password", json.encode(change))
  log_in(name)
}

// `copper_in` gives the reading for a kind of bag.
pub fn send_and_read(mine: web.Client, lab: web.Client, order: Order, copper_in: fn(Str) -> Int) {
  packing = mine.post_json<Packing>("/shipments", json.encode(order))
  readings = packing.bags.map(it => Reading { bag: it.bag, copper: copper_in(it.kind) })
  body = json.encode(Readings { readings })
  progress = lab.post_json<Progress>("/lab/shipments/{packing.number}/readings", body)
  if progress.status != "reported" { panic("a bag wasn't read") }
}

pub table good_reading(kind: Str) -> Int {
  "blank" => 0
  else    => 2
}
