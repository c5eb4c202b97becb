// Times the record of a laboratory with 500 closed shipments of 200 samples. An umpire has read a
// tenth of them again, and their reference has been corrected 1,000 times.
import exec
import json { Json }
import ./built {
  Figures, Order, Percent, Report, add_laboratory, add_reference, correct, good_reading, log_in,
  send_and_read, start,
}

data Umpire { laboratory: Text, agreed: Int }
data Record is Json { shipments: Int, released: Int, umpires: List<Umpire> }

fn main() {
  server = start()
  mine = log_in("admin")
  add_reference(mine)
  (lab, umpire) = (add_laboratory(mine, "lab"), add_laboratory(mine, "umpire"))
  var to_umpire = List<Text>()
  for number in 1..=500 {
    samples = List.filled_by(200, i => "{number}-{i}")
    send_and_read(mine, lab, Order { laboratory: "lab", samples }, good_reading)
    _ = mine.post_json<Report>("/shipments/{number}/close", "\{}")
    to_umpire.extend(samples[..20])
  }

  for number in 501..=505 {
    order = Order { laboratory: "umpire", umpire: to_umpire.split_off(to_umpire.size - 2_000) }
    send_and_read(mine, umpire, order, good_reading)
    _ = mine.post_json<Report>("/shipments/{number}/close", "\{}")
  }

  for count in 1..=1_000 {
    figures = Figures { copper: 2, deviation: Percent.units(count + 1_000) }
    if correct(mine, "CU-2", figures).size != count { panic("some figures were lost") }
  }

  began = Clock.monotonic()
  record = mine.get_json<Record>("/laboratories/lab")
  taken = Clock.monotonic() - began
  _ = exec.stop(server, :term, 10s)

  umpires: List<Umpire> = [Umpire { laboratory: "umpire", agreed: 10_000 }]
  if record != (Record { shipments: 500, released: 100_000, umpires }) { panic("it miscounted") }
  if taken > 1s { panic("the record took over a second") }
}
