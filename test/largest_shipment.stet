// Takes the largest shipment through the built server, with real sockets, files and CPU limits.
// First every control fails, which is the most work to explain. The repeats are read well, but the
// first of them is voided. Then an umpire reads them all.
import exec
import unix
import ./built {
  Compared, Order, Report, add_laboratory, add_reference, good_reading, log_in, send_and_read,
  start,
}

const most_samples = 2_000

table bad_reading(kind: Str) -> Int {
  "blank"     => 2
  "reference" => 0
  "duplicate" => 9
  else        => 2
}

fn main() {
  var server = start()
  mine = log_in("admin")
  add_reference(mine)
  lab = add_laboratory(mine, "lab")
  samples = List.filled_by(most_samples, i => i.zero_pad(100))

  send_and_read(mine, lab, Order { laboratory: "lab", samples }, bad_reading)
  first = mine.post_json<Report>("/shipments/1/close", "\{}")
  if first.repeats != samples { panic("a bad reading was released") }
  send_and_read(mine, lab, Order { laboratory: "lab", samples: first.repeats }, good_reading)
  voided = mine.post_json<Report>("/shipments/2/void", `{"reason":"list leaked"}`)
  if voided.repeats != samples { panic("a voided reading was released") }
  send_and_read(mine, lab, Order { laboratory: "lab", samples: voided.repeats }, good_reading)

  // It's all really on the disk.
  _ = exec.stop(server, :kill, 0s)
  server = start()
  if mine.get_json<Report>("/shipments/1/report") != first { panic("the report changed") }
  last = mine.post_json<Report>("/shipments/3/close", "\{}")
  if last.released != samples { panic("a good reading was held") }

  umpire = add_laboratory(mine, "umpire")
  send_and_read(mine, umpire, Order { laboratory: "umpire", umpire: samples }, good_reading)
  if mine.post_json<Report>("/shipments/4/close", "\{}").comparisons
      != samples.map(name => Compared { name, result: "agrees" }) {
    panic("a reading wasn't compared")
  }

  // On Windows, :term is a kill.
  stopped = exec.stop(server, :term, 10s)
  if stopped is not :exited(0) and Process.system() is not :windows {
    panic("the server didn't stop cleanly")
  }
}
