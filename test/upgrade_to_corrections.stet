// Starts the built server on data that was saved before a reference could be corrected.
//
// In before_corrections/data/, R is registered at 2.2, and acme read it as 2 in shipment 1, which
// had A. Shipment 2 had B, and a reference whose name ends in a no-break space, which a still older
// release let in. replies.txt has what `replies` asks for, as the release that saved the data gave
// it.
import exec
import json
import web
import ./built { Figures, Refusal, body_of, correct, log_in, post, start, start_on }

const old_data = embed "before_corrections/data/"
const old_replies: [u8] = embed "before_corrections/replies.txt"

fn replies(mine: web.Client) -> List<Text> {
  [
    body_of(mine, "/references"),
    body_of(mine, "/laboratories/acme"),
    body_of(mine, "/shipments/1/report"),
    body_of(mine, "/shipments/2/report"),
    body_of(mine, "/samples/A"),
    body_of(mine, "/samples/B"),
  ]
}

fn main() {
  var server = start_on(old_data)
  mine = log_in("admin")
  before = replies(mine)
  if before.join("\n") + "\n" != old_replies.utf8_lossy() { panic("the upgrade changed a reply") }

  if correct(mine, "R", Figures { copper: 2, deviation: 0.05 })
      != [Figures { copper: 2.2, deviation: 0.05 }] {
    panic("R's first figures were lost")
  }

  if correct(mine, "CU/7\u{a0}", Figures { copper: 7, deviation: 0.2 }).size != 1 {
    panic("the odd name wasn't corrected")
  }

  again = post(mine, "/references", `{"name":"CU/7\u00a0","copper":7,"deviation":0.1}`)
  if again.status != 400 or json.decode<Refusal>(again.body).error != "bad_request" {
    panic("registering the odd name again wasn't refused for its spelling")
  }

  after = replies(mine)
  if after[1] != before[1].replace("-9.09", "0.00") { panic("the record wasn't mended") }
  if after[2..] != before[2..] { panic("a report or a sample changed") }

  _ = exec.stop(server, :kill, 0s)
  server = start()
  if replies(mine) != after { panic("a correction was lost") }
  _ = exec.stop(server, :term, 10s)
}
