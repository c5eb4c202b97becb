// Starts the built server on data that was saved before a shipment could be outdated, when any
// passing reference ended a hold, no blank had to pass, and a new admin left the old one in place.
//
// In before_outdated/data/, "admin" and "second" are both admins, and acme was sent six shipments:
// - 1 and 3 had A and C, and were read as HI 1.6, blank 0, LO 0.2, the sample 2.4 and its
//   duplicate.
// - 2 and 4 had B and D, and every bag was read as 2, the blank first.
// - 5 had E, and was read as W 2.2, blank 0, 1.1, 1.1, W 2.2. W was then corrected from 2.2 to 2.
// - 6 had a sample named U+FFFD, and was voided. A reference of 2% has that name too.
//
// Only 3 to 5 are open. reports.txt has the first two reports, as that release gave them.
import exec
import json { Json }
import web
import ./built {
  Finding, Order, Refusal, Report, body_of, good_reading, log_in, post, send_and_read, start,
  start_on,
}

data Listed { number: Int, outdated: Bool = false }
data Shipments is Json { items: List<Listed> }

const old_data = embed "before_outdated/data/"
const old_reports: [u8] = embed "before_outdated/reports.txt"

fn check_verdicts(mine: web.Client) {
  for index, saved in old_reports.utf8_lossy().lines() {
    if body_of(mine, "/shipments/{index + 1}/report") != saved { panic("a saved verdict changed") }
  }

  for (number, kind) in [(3, "failed_reference"), (4, "no_blank_passed")] {
    judged = mine.post_json<Report>("/shipments/{number}/close", "\{}")
    if not judged.released.is_empty() or judged.findings != [Finding { kind }] {
      panic("an open shipment wasn't judged by the new rules")
    }
  }
}

fn check_outdated(mine: web.Client) {
  marked = mine.get_json<Shipments>("/shipments").items.filter(it => it.outdated)
  if marked.map(it => it.number) != [5] or post(mine, "/shipments/5/close").status != 409 {
    panic("the shipment with W isn't outdated")
  }

  if mine.post_json<Report>("/shipments/5/close?outdated=true", "\{}").released != ["E"] {
    panic("it wasn't judged by the figures that it was sent with")
  }
}

fn check_unreachable_name(mine: web.Client) {
  name: Text = "\u{fffd}"
  order = Order { laboratory: "acme", references: [name], samples: [name] }
  send_and_read(mine, log_in("acme"), order, good_reading)
  if mine.post_json<Report>("/shipments/7/close", "\{}").released != [name] {
    panic("the saved name couldn't be used")
  }

  again = post(mine, "/references", `{"name":"\ufffd","copper":2,"deviation":0.05}`)
  if again.status != 409 or json.decode<Refusal>(again.body).error != "taken" {
    panic("the saved name isn't taken")
  }
}

fn main() {
  var server = start_on(old_data)
  (first, second) = (log_in("admin"), log_in("second"))
  check_verdicts(first)
  check_outdated(second)
  check_unreachable_name(first)

  _ = exec.stop(server, :kill, 0s)
  server = start(admin: "third")
  if [first, second, log_in("third")].map(it => post(it, "/logout").status) != [401, 401, 204] {
    panic("the third admin didn't replace both of the others")
  }

  _ = exec.stop(server, :term, 10s)
}
