// Starts the built server on data that was saved before references held past a blank, and before a
// first password had to be changed.
//
// In before_first_passwords/data/, the laboratory "lab" has never changed its password. Shipments 1
// and 2 were both read as A 0.5, R 2, S 0.5, its duplicate 0.5, B 0.5, blank 0, C 0.5, R 3, D 0.5,
// and only the first was closed. Its A, S and B are a3, a4 and a1. Shipment 3 has no readings.
import exec
import ./built { Finding, Progress, Report, log_in, start_on }

const old_data = embed "before_first_passwords/data/"

fn main() {
  server = start_on(old_data)
  (mine, lab) = (log_in("admin"), log_in("lab"))

  progress =
    lab.post_json<Progress>("/lab/shipments/3/readings", `{"readings":[{"bag":1,"copper":1}]}`)
  if progress.bags_read != 1 { panic("the laboratory couldn't submit") }

  saved = mine.get_json<Report>("/shipments/1/report")
  if saved.released != ["a1", "a3", "a4"] or not saved.findings.is_empty() {
    panic("a saved verdict changed")
  }

  judged = mine.post_json<Report>("/shipments/2/close", "\{}")
  if judged.released.size != 1 or judged.findings != [Finding { kind: "failed_reference" }] {
    panic("an open shipment wasn't judged by the new rules")
  }

  _ = exec.stop(server, :term, 10s)
}
