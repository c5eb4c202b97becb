// Registering and correcting references. outdated.tests has the shipments that are open meanwhile.
import tasks
import server/scenarios { anonymous, kill, start }
import /src/main { with_server }
import ./helpers {
  Mine, Order, close, correct, counts_in, figures, five_samples, log_in, names_in, new_engineer,
  open_mine, refusal, register, send, shipment_in, with_key,
}

with scenarios

test "a reference is registered once, and survives a crash" {
  with_server(() => {
    admin = log_in("admin")
    expect register(anonymous(), "R").status() == 401
    expect register(admin, "R").status() == 201

    kill()
    start([])
    expect refusal(register(admin, "R", "3")) == "409 taken"
  })
}

test "a reference with an impossible name, grade or deviation is refused" {
  with_server(() => {
    admin = log_in("admin")
    for name in ["", "..", "R "] { expect register(admin, name).status() == 400 }
    for copper in ["-1", "100.0001", "2.00001"] {
      expect register(admin, "R", copper).status() == 400
    }

    expect register(admin, "R", deviation: "0").status() == 400
  })
}

// ---- Corrections

test "a correction replaces a reference's figures, and lists the earlier ones" {
  with_server(() => {
    erin = new_engineer("erin")
    registered = `{"name":"R","copper":2.0000,"deviation":0.0500}`
    expect register(erin, "R").body == registered
    expect correct(erin, "R", "2.00").body == registered
    expect erin.get("/references").json_at("items") == "[{registered}]"

    expect register(erin, "S").status() == 201
    first = correct(erin, "R", "100")
    expect first.status() == 200
      and first.body
        == `{"name":"R","copper":100.0000,"deviation":0.0500,`
          + `"earlier":[{"copper":2.0000,"deviation":0.0500}]}`
    expect correct(erin, "R", "100").body == first.body

    _ = (correct(erin, "R", "2"), correct(erin, "R", "2", "100"))
    last = correct(erin, "R", "0", "0.0001")
    earlier = [("2", "0.0500"), ("100", "0.0500"), ("2", "0.0500"), ("2", "100.0000")].map(
      ((copper, deviation)) => figures("{copper}.0000", deviation)
    )
    expect last.json_at("earlier") == "[{earlier.join(",")}]"

    kill()
    start([])
    untouched = `{"name":"S","copper":2.0000,"deviation":0.0500}`
    expect erin.get("/references").json_at("items") == "[{last.body},{untouched}]"
  })
}

test "a refused correction changes nothing" {
  with_server(() => {
    mine = open_mine()
    erin = mine.erin
    expect correct(erin, "R", "2", "0.01").status() == 200
    before = erin.get("/references").body
    for name in ["never", "r", "R "] { expect correct(erin, name, "3").status() == 404 }
    expect correct(erin, "never", "3", "0").status() == 400
    for body in [
      figures("3", "0"),
      figures("3", "100.0001"),
      figures("100.0001", "0.05"),
      figures("-1", "0.05"),
      figures("2.00001", "0.05"),
      figures("3", "null"),
      `{"copper":3}`,
      `{"deviation":0.05}`,
      `{"copper":3,"deviation":0.05,"earlier":[]}`,
      `{"copper":3,"deviation":0.05,"name":"S"}`,
    ] {
      expect erin.put("/references/R", body).status() == 400
    }

    with_earlier = `{"name":"new","copper":3,"deviation":1,"earlier":[{"copper":2,"deviation":1}]}`
    expect erin.post("/references", with_earlier).status() == 400
    expect correct(mine.lab(), "R", "3").status() == 403
    expect correct(anonymous(), "R", "3").status() == 401
    expect refusal(register(erin, "R")) == "409 taken"
    expect erin.get("/references").body == before
  })
}

// R is registered at 2.2 by mistake, so five samples are held though acme reads it perfectly.
fn mine_with_mistyped_reference() -> Mine {
  mine = open_mine(grade_of_r: "2.2")
  for name in five_samples {
    _ = mine.assay(Order { samples: [name] }, "ref=2 {name}=1 dup blank=0 ref=2")
  }

  mine
}

fn first_reports(mine: Mine, count: Size) -> List<Text> {
  List.filled_by(count, i => mine.erin.get("/shipments/{i + 1}/report").body)
}

test "a correction mends a laboratory's bias and lean, but no report, check or sample" {
  with_server(() => {
    mine = mine_with_mistyped_reference()
    (before, reports) = (mine.record("acme"), first_reports(mine, 5))
    samples = mine.erin.get("/samples?status=repeat_ordered")
    expect not mine.erin.get("/references").contains("earlier")
    expect counts_in(before) == [5, 0, 5] and before.text_at("leans") == "low"
    expect before.json_at("references")
      == `[{"name":"R","passed":0,"failed":10,"bias_percent":-9.09}]`

    corrected = correct(mine.erin, "R", "2.0")
    expect corrected.json_at("earlier") == "[{figures("2.2000", "0.0500")}]"
    expect mine.erin.get("/references").json_at("items") == "[{corrected.body}]"
    expect first_reports(mine, 5) == reports and reports.all(it => it.contains(`"expected":2.2000`))
    expect mine.erin.get("/samples?status=repeat_ordered").body == samples.body
    expect names_in(samples) == "A B C D E"
    expect mine.record("acme").body
      == before.body.replace("-9.09", "0.00").replace("low", "neither")

    _ = correct(mine.erin, "R", "0")
    expect mine.record("acme").body
      == before.body.replace(`,"bias_percent":-9.09`, "").replace("low", "high")
  })
}

test "a shipment that's sent after a correction is judged by it" {
  with_server(() => {
    mine = mine_with_mistyped_reference()
    _ = correct(mine.erin, "R", "2.0")
    good = mine.assay(
      Order { samples: five_samples },
      "ref=2.02 A=1 B=1 C=1 D=1 E=1 dup blank=0 ref=2.04",
    )
    expect good.int_at("released.size") == 5 and good.json_at("readings.0.expected") == "2.0000"
    expect counts_in(mine.record("acme")) == [6, 5, 5]
    expect mine.record("acme").json_at("references")
      == `[{"name":"R","passed":2,"failed":10,"bias_percent":0.00}]`

    for _ in 0..2 {
      expect correct(mine.erin, "R", "2.0", "0.01").json_at("earlier")
        == "[{figures("2.2000", "0.0500")},{figures("2.0000", "0.0500")}]"
    }

    expect first_reports(mine, 6)[5] == good.body
    for name in five_samples {
      sample = mine.erin.get("/samples/{name}")
      expect sample.text_at("status") == "accepted" and sample.json_at("copper") == "1.0000"
    }

    bad = mine.assay(Order { samples: ["F"] }, "ref=2.04 F=1 dup blank=0 ref=2.04")
    expect [0, 4].all(turn => bad.text_at("readings.{turn}.check") == "failed")
    expect bad.json_at("repeats") == `["F"]`

    before = (mine.erin.get("/references").body, first_reports(mine, 7), mine.record("acme").body)
    kill()
    start([])
    expect (mine.erin.get("/references").body, first_reports(mine, 7), mine.record("acme").body)
      == before
  })
}

test "when two corrections race with a shipment, no figures are lost, and it has one grade" {
  with_server(() => {
    mine = open_mine()
    (engineers, coppers) = ([mine.erin, log_in("admin")], ["3.0000", "4.0000"])
    replies = simulate(only: [], () => tasks.map_index(3, i => {
      if i < 2 { return correct(engineers[i], "R", coppers[i]) }
      send(mine.erin, Order { samples: ["A"] })
    }))

    expect replies.map(reply => reply.status()) == [200, 200, 201]
    last = if replies[0].int_at("earlier.size") == 2 { 0 } else { 1 }
    expect mine.erin.get("/references").json_at("items") == "[{replies[last].body}]"
    expect replies[last].json_at("copper") == coppers[last]
    expect replies[last].json_at("earlier")
      == "[{figures("2.0000", "0.0500")},{figures(coppers[1 - last], "0.0500")}]"

    mine.read(shipment_in(replies[2]), "ref=2 ref=2")
    report = close(mine.erin, 1, incomplete: true, outdated: true)
    expect report.json_at("readings.0.expected") == report.json_at("readings.1.expected")
  })
}

test "whatever fails, a correction is all or nothing, and a late retry doesn't undo the next" {
  with_server(() => {
    erin = open_mine().erin
    before = erin.get("/references").json_at("items.0")
    first = simulate(() => correct(with_key(erin, "correct"), "R", "3"))
    saved = erin.get("/references").json_at("items.0")
    retry = correct(with_key(erin, "correct"), "R", "3")
    expect retry.json_at("earlier") == "[{figures("2.0000", "0.0500")}]"
    expect saved == retry.body or (saved == before and first.end is not :status(200))

    next = correct(erin, "R", "4")
    expect correct(with_key(erin, "correct"), "R", "3").body == retry.body
    expect erin.get("/references").json_at("items.0") == next.body
  })
}
