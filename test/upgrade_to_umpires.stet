// Starts the built server on data that was saved before there were umpires or records.
//
// In before_umpires/data/, acme read every sample as 1. Shipment 1 had A and B, and R read 2.02.
// Shipments 2 to 4 had C: in 2 R read 3, 3 was voided, and 4 is read but still open. best has been
// sent nothing. reports.txt has the first three reports, as that release gave them.
import exec
import json { Json }
import ./built { Named, Order, body_of, good_reading, log_in, send_and_read, start, start_on }

data Names is Json { items: List<Named> }

const old_data = embed "before_umpires/data/"
const old_reports: [u8] = embed "before_umpires/reports.txt"

fn record_with(umpires: Str) -> Text {
  `{"shipments":2,"released":2,"repeats":1,"blanks":{"passed":2,"failed":0},`
    + `"duplicates":{"passed":2,"failed":0},`
    + `"references":[{"name":"R","passed":2,"failed":2,"bias_percent":25.50}],`
    + `"leans":"neither","umpires":[`
    + umpires
    + "]}"
}

fn main() {
  var server = start_on(old_data)
  (mine, best) = (log_in("admin"), log_in("best"))

  for index, saved in old_reports.utf8_lossy().lines() {
    if body_of(mine, "/shipments/{index + 1}/report")
        != saved.trim_suffix("}") + `,"comparisons":[]}` {
      panic("a report gained more than its empty comparisons")
    }
  }

  if body_of(mine, "/laboratories/acme") != record_with("") { panic("the old record is wrong") }

  order = Order { laboratory: "best", references: ["R"], umpire: ["A"] }
  send_and_read(mine, best, order, good_reading)
  report = mine.post_json<json.RawJson>("/shipments/5/close", "\{}").text()

  _ = exec.stop(server, :kill, 0s)
  server = start()
  if body_of(mine, "/shipments/5/report") != report { panic("the comparison changed") }
  if mine.get_json<Names>("/samples?status=disputed").items != [Named { name: "A" }] {
    panic("the dispute was lost")
  }

  if body_of(mine, "/laboratories/acme")
      != record_with(`{"laboratory":"best","agreed":0,"disagreed":1,"bias_percent":-50.00}`) {
    panic("the umpire isn't in the record")
  }

  _ = exec.stop(server, :term, 10s)
}
