// Closing and voiding a shipment, and repeating the samples that were held.
import json
import random
import tasks
import server/scenarios { kill, start }
import /src/main { with_server }
import ./helpers {
  Order, Packed, close, findings_in, five_samples, log_in, open_mine, refusal, report_in,
  run_of_five, send, submit, void, with_key,
}

with scenarios

test "readings are sealed until closing, which is final" {
  with_server(() => {
    mine = open_mine()
    (erin, lab) = (mine.erin, mine.lab())
    readings =
      mine.ship(Order { samples: ["a", "b"] }).readings("ref=2 a=1 blank=0 dup=1 ref=2 b=1")
    expect submit(lab, 1, readings[..5]).status() == 200
    expect refusal(erin.get("/shipments/1/report")) == "409 sealed"
    expect refusal(close(erin, 1)) == "409 incomplete"
    expect close(lab, 1, incomplete: true).status() == 403

    report = close(erin, 1, incomplete: true)
    expect report.json_at("released") == `["a"]` and report.json_at("repeats") == `["b"]`
    expect report.json_at("unread_bags") == "[{readings[5].0}]"
    expect refusal(submit(lab, 1, readings[5..])) == "409 closed"
    expect refusal(close(erin, 1, incomplete: true)) == "409 closed"
    expect lab.get("/lab/shipments").text_at("items.0.status") == "closed"
  })
}

test "a shipment that doesn't exist can't be closed, whatever is allowed" {
  with_server(() => {
    erin = open_mine().erin
    expect close(erin, 1).status() == 404
    expect close(erin, 1, outdated: true).status() == 404
    expect close(erin, 1, incomplete: true).status() == 404
  })
}

test "when two readings of a bag race with closing, the report has the one that was taken" {
  with_server(() => {
    mine = open_mine()
    readings =
      mine.ship(Order { samples: ["a", "b"] }).readings("ref=2 a=1 blank=0 dup=1 ref=2 b=1")
    expect submit(mine.lab(), 1, readings[..5]).status() == 200
    coppers: List<Text> = ["1.0100", "1.0200"]
    replies = simulate(only: [], () => tasks.map_index(4, i => {
      if i < 2 { return submit(mine.lab(), 1, [(readings[5].0, coppers[i])]) }
      close(mine.erin, 1, incomplete: true)
    }))

    statuses = replies.map(reply => reply.status())
    expect statuses[2..].sorted() == [200, 409]
    b = mine.erin.get("/samples/b")
    if statuses[..2].find(200) is some(winner) {
      expect statuses[1 - winner] == 409 and b.json_at("copper") == coppers[winner]
    } else {
      expect statuses[..2] == [409, 409] and b.text_at("status") == "repeat_ordered"
    }
  })
}

test "whatever fails, readings that were acknowledged are kept, and closing is all or nothing" {
  with_server(() => {
    mine = open_mine()
    readings =
      mine.ship(Order { samples: ["a", "b"] }).readings("a=1 dup=1 blank=0 ref=2 ref=3 b=1")
    (reader, closer) = (with_key(mine.lab(), "read"), with_key(mine.erin, "close"))
    (submitted, closed) = simulate(() => (submit(reader, 1, readings), close(closer, 1)))

    progress = mine.erin.get("/shipments")
    (bags_read, is_closed) =
      (progress.int_at("items.0.bags_read"), progress.text_at("items.0.status") == "closed")
    expect bags_read == 6 or (bags_read == 0 and submitted.end is not :status(200))
    expect is_closed or closed.end is not :status(200)
    expect mine.samples("at_laboratory") == if is_closed { "" } else { "a b" }

    expect submit(reader, 1, readings).status() == 200
    expect close(closer, 1).status() == 200
    expect mine.samples("accepted") == "a"
    expect mine.erin.get("/samples/b").int_at("history.size") == 1
  })
}

// ---- Repeats

test "a held sample is sent again until it passes, and keeps its earlier readings" {
  with_server(() => {
    mine = open_mine(["acme", "best"])
    erin = mine.erin
    _ = mine.assay(Order { samples: ["a", "b"] }, "a=1 dup=1 blank=0 ref=2 ref=3 b=1.01")
    expect erin.get("/samples/a").json_at("copper") == "1.0000"
    expect erin.get("/samples/b").text_at("status") == "repeat_ordered"
    expect refusal(send(erin, Order { samples: ["b", "a"] })) == "409 accepted"

    _ = mine.assay(Order { samples: ["b"] }, "b=1.02 dup=3 ref=2 ref=2 blank=0")
    last = mine.ship(Order { laboratory: "best", samples: ["c", "b"] })
    expect erin.get("/samples/b").text_at("status") == "at_laboratory"
    mine.read(last, "b=1.03 c=1 dup=1 ref=2 ref=2 blank=0")
    expect close(erin, last.number).status() == 200

    b = erin.get("/samples/b")
    expect b.text_at("status") == "accepted" and b.json_at("copper") == "1.0300"
    expect [0, 1, 2].map(i => b.json_at("history.{i}.copper")) == ["1.0100", "1.0200", "1.0300"]
    expect erin.get("/shipments/1/report").json_at("repeats") == `["b"]`
  })
}

// README.md's rule, for a run in which only the given blanks failed, and read too much to be dust.
fn model_held(run: [Packed], spoiled: Set<Int>) -> List<Text> {
  if run.all(it => it.kind != "blank" or spoiled.has(it.bag)) {
    return run.filter(it => it.kind == "sample").map(it => it.name).sorted()
  }

  var held = List<Text>()
  for stretch in run.split_where(it => it.kind != "sample" and not spoiled.has(it.bag)) {
    if not stretch.any(it => spoiled.has(it.bag)) { continue }
    for bag in stretch {
      if bag.kind == "sample" { held.push(bag.name) }
    }
  }

  held.sorted()
}

// Sample n has a grade of 1.n%, and each round's readings are a little different.
fn true_reading(bag: Packed, round: Int) -> Text {
  match bag.kind {
    "blank" => "0"
    "reference" => "2"
    else => "1.{bag.name}{round}"
  }
}

test "over several rounds in any testing order, each sample ends with its one good reading" {
  var rng = random.new(each(0..5))
  with_server(() => {
    mine = open_mine()
    var due = List.filled_by(90, i => i.zero_pad(3)), accepted = Map<Text, Text>(), round = 0
    while not due.is_empty() {
      var shipment = mine.ship(Order { samples: due })
      rng.shuffle(edit shipment.bags)
      blanks = shipment.bags.filter(it => it.kind == "blank").map(it => it.bag)
      spoiled = Set.of(rng.sample(blanks, if round < 3 { blanks.size.ceil_div(2) } else { 0 }))
      readings = shipment.bags.map(
        it => (it.bag, if spoiled.has(it.bag) { "1.5" } else { true_reading(it, round) })
      )
      expect submit(mine.lab(), shipment.number, readings).status() == 200

      report = close(mine.erin, shipment.number)
      due = model_held(shipment.bags, spoiled)
      expect report.json_at("repeats") == json.encode(due)
      expect mine.samples("repeat_ordered") == due.join(" ")
      for bag in shipment.bags {
        if bag.kind == "sample" and not due.has(bag.name) {
          accepted[bag.name] = true_reading(bag, round)
        }
      }

      round += 1
    }

    expect accepted.size == 90 and round > 1
    for name, copper in accepted {
      expect mine.erin.get("/samples/{name}").json_at("copper") == copper
    }
  })
}

// ---- Voiding

test "voiding accepts nothing and erases nothing, and the samples can be sent again" {
  with_server(() => {
    mine = open_mine()
    (erin, order) = (mine.erin, Order { samples: five_samples })
    mine.ship_and_read(order, run_of_five(second_reference: "2.15"))
    report = void(erin, 1)
    expect report.json_at("released") == "[]" and report.int_at("repeats.size") == 5
    expect findings_in(report) == "voided []"
    expect report.text_at("findings.0.message").contains("list leaked")
    expect report.json_at("readings.1").ends_with(`"check":"passed","held":true}`)

    kill()
    start([])
    expect erin.get("/shipments/1/report").body == report.body
    expect erin.get("/shipments").text_at("items.0.status") == "voided"
    expect mine.lab().get("/lab/shipments").text_at("items.0.status") == "closed"
    expect mine.samples("repeat_ordered") == "A B C D E"

    expect mine.assay(order, run_of_five(copper: "0.6")).int_at("released.size") == 5
    for name in five_samples {
      sample = erin.get("/samples/{name}")
      expect sample.json_at("history.0.copper") == "0.5000" and sample.json_at("copper") == "0.6000"
    }
  })
}

test "a voided shipment has the findings that closing would give, and then its reason" {
  is_voided = each(false, true)
  with_server(() => {
    mine = open_mine()
    mine.ship_and_read(Order { samples: ["a"] }, "blank=0 ref=1.89 a=1 dup=1 ref=1.89")
    reply = if is_voided { void(mine.erin, 1, "wet") } else { close(mine.erin, 1) }
    drift = "drift: The references read low, which casts doubt on turns 1 to 5."
    expect report_in(reply).findings.map(it => "{it.kind}: {it.message}").join("\n")
      == if is_voided { "{drift}\nvoided: The shipment was voided: wet" } else { drift }
  })
}

test "a shipment can't be voided once its grades have been seen, or closed once it's voided" {
  with_server(() => {
    mine = open_mine()
    (erin, order) = (mine.erin, Order { samples: five_samples })
    run = run_of_five(second_reference: "2.15")
    mine.ship_and_read(order, run)
    voided = void(erin, 1)
    closed = mine.assay(order, run)
    expect refusal(void(erin, 1, "again")) == "409 closed"
    expect refusal(close(erin, 1)) == "409 closed"
    expect refusal(void(erin, 2)) == "409 closed"

    expect [1, 2].map(number => erin.get("/shipments/{number}/report").body)
      == [voided.body, closed.body]
    expect [0, 1].map(i => erin.get("/shipments").text_at("items.{i}.status"))
      == ["closed", "voided"]
    expect mine.samples("accepted") == "A B C D E"
  })
}

test "voiding takes staff and a reason of 1 to 500 bytes, but no readings" {
  with_server(() => {
    mine = open_mine()
    _ = mine.ship(Order { samples: ["a"] })
    longest = "é".repeat(250)
    expect void(mine.erin, 1, "").status() == 400
    expect void(mine.erin, 1, longest + "!").status() == 400
    expect mine.erin.post("/shipments/1/void", "\{}").status() == 400
    expect void(mine.lab(), 1).status() == 403
    expect void(mine.erin, 2).status() == 404

    report = void(mine.erin, 1, longest)
    expect findings_in(report) == "no_reference_passed [], voided []"
    expect report.json_at("repeats") == `["a"]` and report.int_at("unread_bags.size") == 5
    expect refusal(submit(mine.lab(), 1, [(1, "1")])) == "409 closed"
  })
}

test "when voiding races with closing, one of them decides for every sample" {
  with_server(() => {
    (mine, admin) = (open_mine(), log_in("admin"))
    mine.ship_and_read(Order { samples: five_samples }, run_of_five())
    statuses = simulate(only: [], () => tasks.map_index(2, i => {
      (if i == 0 { void(mine.erin, 1) } else { close(admin, 1) }).status()
    }))

    expect statuses.sorted() == [200, 409]
    expect (mine.erin.get("/shipments").text_at("items.0.status"), mine.samples("accepted"))
      == if statuses[0] == 200 { ("voided", "") } else { ("closed", "A B C D E") }
  })
}
