// Takes the largest shipment through the built server, with real sockets, files and CPU limits.
// First every control fails, which is the most work to explain, and then the repeat is read well.
import exec
import json { Json }
import settings
import unix
import web

data Login is Json { name: Text, password: Text }
data PasswordChange is Json { password: Text, new_password: Text }
data Session is Json { token: Text }
data Named is Json { name: Text }
data Order is Json { laboratory: Text, references: List<Text>, samples: List<Text> }
data Packed { bag: Int, kind: Text }
data Packing is Json { number: Int, bags: List<Packed> }
data Reading { bag: Int, copper: Int }
data Readings is Json { readings: List<Reading> }
data Progress is Json { status: Text }
data Report is Json { released: List<Text>, repeats: List<Text> }

const most_samples = 2_000
const password = "a long password"
const first_password = "the mine's choice"

// Starts the server, and waits until it says that it's ready.
fn start() -> exec.Child {
  program = settings.program("PROGRAM") else panic("PROGRAM isn't set")
  options = exec.Start {
    output: :pipe,
    error: :inherit,
    env: [
      exec.Variable { name: "ADMIN_NAME", value: "admin" },
      exec.Variable { name: "ADMIN_PASSWORD", value: password },
    ],
    overrides: exec.any_environment(),
  }

  :started(server) = exec.start(program, options) else panic("the server didn't start")
  if Exec.stream(server, :output)?.next() is none { panic("the server didn't start") }
  server
}

fn log_in(name: Str, given: Str = password) -> web.Client {
  url = settings.url("URL") else panic("URL isn't set")
  var api = web.Client { site: web.site(url) }
  token = api.post_json<Session>("/login", json.encode(Login { name, password: given })).token
  api.auth = web.bearer_from_secret(copy token, url)
  api
}

fn send_and_read(mine: web.Client, lab: web.Client, samples: [Text], copper_in: fn(Str) -> Int) {
  order = Order { laboratory: "lab", references: ["CU-2"], samples }
  packing = mine.post_json<Packing>("/shipments", json.encode(order))
  readings = packing.bags.map(it => Reading { bag: it.bag, copper: copper_in(it.kind) })
  body = json.encode(Readings { readings })
  progress = lab.post_json<Progress>("/lab/shipments/{packing.number}/readings", body)
  if progress.status != "reported" { panic("a bag wasn't read") }
}

table bad_reading(kind: Str) -> Int {
  "blank"     => 2
  "reference" => 0
  "duplicate" => 9
  else        => 2
}

table good_reading(kind: Str) -> Int {
  "blank" => 0
  else    => 2
}

fn main() {
  var server = start()
  mine = log_in("admin")
  _ = mine.post_json<Named>(
    "/accounts",
    `{"name":"lab","password":"the mine's choice","role":"laboratory"}`,
  )
  _ = mine.post_json<Named>("/references", `{"name":"CU-2","copper":2,"deviation":0.05}`)
  change = PasswordChange { password: first_password, new_password: password }
  _ = log_in("lab", first_password).post_json<Named>("/password", json.encode(change))
  lab = log_in("lab")
  samples = List.filled_by(most_samples, i => i.zero_pad(100))

  send_and_read(mine, lab, samples, bad_reading)
  first = mine.post_json<Report>("/shipments/1/close", "\{}")
  if first.repeats != samples { panic("a bad reading was released") }
  send_and_read(mine, lab, first.repeats, good_reading)

  // It's all really on the disk.
  _ = exec.stop(server, :kill, 0s)
  server = start()
  if mine.get_json<Report>("/shipments/1/report") != first { panic("the report changed") }
  second = mine.post_json<Report>("/shipments/2/close", "\{}")
  if second.released != samples { panic("a good reading was held") }

  // On Windows, :term is a kill.
  stopped = exec.stop(server, :term, 10s)
  if stopped is not :exited(0) and Process.system() is not :windows {
    panic("the server didn't stop cleanly")
  }
}
