// Takes the largest shipment through the built server, with real sockets, files and CPU limits.
// First every control fails, which is the most work to explain. The repeats are read well, but the
// first of them is voided.
import exec
import json { Json }
import unix
import web
import ./built { log_in, password, start }

data PasswordChange is Json { password: Text, new_password: Text }
data Named is Json { name: Text }
data Order is Json { laboratory: Text, references: List<Text>, samples: List<Text> }
data Packed { bag: Int, kind: Text }
data Packing is Json { number: Int, bags: List<Packed> }
data Reading { bag: Int, copper: Int }
data Readings is Json { readings: List<Reading> }
data Progress is Json { status: Text }
data Report is Json { released: List<Text>, repeats: List<Text> }

const most_samples = 2_000
const first_password = "the mine's choice"

fn send_and_read(mine: web.Client, lab: web.Client, samples: [Text], copper_in: fn(Str) -> Int) {
  order = Order { laboratory: "lab", references: ["CU-2"], samples }
  packing = mine.post_json<Packing>("/shipments", json.encode(order))
  readings = packing.bags.map(it => Reading { bag: it.bag, copper: copper_in(it.kind) })
  body = json.encode(Readings { readings })
  progress = lab.post_json<Progress>("/lab/shipments/{packing.number}/readings", body)
  if progress.status != "reported" { panic("a bag wasn't read") }
}

table bad_reading(kind: Str) -> Int {
  "blank"     => 2
  "reference" => 0
  "duplicate" => 9
  else        => 2
}

table good_reading(kind: Str) -> Int {
  "blank" => 0
  else    => 2
}

fn main() {
  var server = start()
  mine = log_in("admin")
  _ = mine.post_json<Named>(
    "/accounts",
    `{"name":"lab","password":"the mine's choice","role":"laboratory"}`,
  )
  _ = mine.post_json<Named>("/references", `{"name":"CU-2","copper":2,"deviation":0.05}`)
  change = PasswordChange { password: first_password, new_password: password }
  _ = log_in("lab", first_password).post_json<Named>("/password", json.encode(change))
  lab = log_in("lab")
  samples = List.filled_by(most_samples, i => i.zero_pad(100))

  send_and_read(mine, lab, samples, bad_reading)
  first = mine.post_json<Report>("/shipments/1/close", "\{}")
  if first.repeats != samples { panic("a bad reading was released") }
  send_and_read(mine, lab, first.repeats, good_reading)
  voided = mine.post_json<Report>("/shipments/2/void", `{"reason":"list leaked"}`)
  if voided.repeats != samples { panic("a voided reading was released") }
  send_and_read(mine, lab, voided.repeats, good_reading)

  // It's all really on the disk.
  _ = exec.stop(server, :kill, 0s)
  server = start()
  if mine.get_json<Report>("/shipments/1/report") != first { panic("the report changed") }
  last = mine.post_json<Report>("/shipments/3/close", "\{}")
  if last.released != samples { panic("a good reading was held") }

  // On Windows, :term is a kill.
  stopped = exec.stop(server, :term, 10s)
  if stopped is not :exited(0) and Process.system() is not :windows {
    panic("the server didn't stop cleanly")
  }
}
