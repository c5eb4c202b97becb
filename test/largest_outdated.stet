// Corrects all 200 references of the largest shipment, each of which has the longest name.
import exec
import json { Json }
import ./built {
  Figures, Order, Refusal, Report, add_laboratory, correct, good_reading, log_in, post,
  send_and_read, start,
}

data Reference is Json { name: Text, copper: Int, deviation: Int }

fn main() {
  server = start()
  mine = log_in("admin")
  references = List.filled_by(200, i => i.zero_pad(100))
  for name in references {
    body = json.encode(Reference { name, copper: 2, deviation: 1 })
    if post(mine, "/references", body).status != 201 { panic("it wasn't registered") }
  }

  samples = List.filled_by(2_000, i => i.zero_pad(100))
  order = Order { laboratory: "lab", references, samples }
  send_and_read(mine, add_laboratory(mine, "lab"), order, good_reading)
  for name in references { _ = correct(mine, name, Figures { copper: 9, deviation: 1 }) }

  refusal = json.decode<Refusal>(post(mine, "/shipments/1/close").body)
  if refusal.error != "outdated" or not refusal.message.ends_with(references.join(", ")) {
    panic("the refusal doesn't name every reference")
  }

  if mine.post_json<Report>("/shipments/1/close?outdated=true", "\{}").released != samples {
    panic("it wasn't judged by the figures that it was sent with")
  }

  _ = exec.stop(server, :term, 10s)
}
