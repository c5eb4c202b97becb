// What a laboratory can't tell about its bags, and what the mine can't tell of sealed readings.
// Most of these play a scene in two worlds that differ by one secret, and compare the replies.
import server/scenarios { anonymous }
import server/two_worlds
import /src/main { with_server }
import ./helpers {
  Limits, Order, close, correct, five_samples, log_in, numbered_names, open_mine, refusal, register,
  run_of_five, send, submit, three_laboratories, void,
}

with scenarios

// ---- What a laboratory can't tell

// The laboratory gives the same readings in both worlds. They're held in one, and released in the
// other, whose blank limit is lax and whose reference is vague enough to pass anything.
test "a laboratory can't tell what it was sent, or how it did" {
  two_worlds.run(with_server, worlds => {
    mine = open_mine()
    (erin, lab) = (mine.erin, mine.lab())
    expect register(erin, "vague", "50", "50").status() == 201
    lax = Order { references: ["vague"], limits: Limits { blank: 100 } }
    for number in 1..=2 {
      _ = worlds.secretly_either(
        owner: erin,
        outsiders: [lab, anonymous()],
        () => send(erin, Order { samples: ["a{number}", "b{number}"] }),
        () => send(erin, Order { ..lax, samples: ["x{number}", "y{number}"] }),
      )
    }

    expect submit(lab, 1, List.filled_by(6, i => (i + 1, "1"))).status() == 200
    expect close(erin, 1).status() == 200
    expect submit(lab, 2, [(3, "1")]).status() == 200
    for outsider in [lab, anonymous()] { _ = void(outsider, 2) }
  })
}

// Random numbers go by the scene's step, so two worlds usually shuffle alike. An idle step makes
// the second differ. Nothing else does, so the test fails if the engineer sees the same packing
// lists.
test "a laboratory can't tell where the controls are in a larger shipment" {
  set_time_limit(120s)
  two_worlds.run(with_server, worlds => {
    mine = open_mine()
    (erin, lab) = (mine.erin, mine.lab())
    for number in 1..=2 {
      order = Order { samples: numbered_names("{number}-", 45) }
      _ = worlds.secretly_either(
        owner: erin,
        outsiders: [lab, anonymous()],
        () => send(erin, order),
        () => {
          scenarios.wait(0s)
          send(erin, order)
        },
      )
    }

    // Each bag has a reply of its own. A 2 would pass for a reference, and fail for a blank.
    for bag in 1..=57 {
      expect submit(lab, 1, [(bag, "2")]).status() == 200
      expect refusal(submit(lab, 1, [(bag, "0")])) == "409 already_read"
    }

    expect close(erin, 1).status() == 200
    expect submit(lab, 2, List.filled_by(28, i => (2 * i + 1, "0"))).status() == 200
    for outsider in [lab, anonymous()] { _ = void(outsider, 2) }
  })
}

test "a laboratory can't tell that its shipment was voided" {
  two_worlds.run(with_server, worlds => {
    mine = open_mine()
    (erin, lab) = (mine.erin, mine.lab())
    mine.ship_and_read(Order { samples: five_samples }, run_of_five())
    _ = worlds.secretly_either(
      owner: erin,
      outsiders: [lab, anonymous()],
      () => close(erin, 1),
      () => void(erin, 1),
    )
    expect refusal(submit(lab, 1, [(1, "1")])) == "409 closed"
    for outsider in [lab, anonymous()] { _ = void(outsider, 1) }
  })
}

test "a laboratory can't tell umpire samples from new ones, or see what came of them" {
  set_time_limit(120s)
  two_worlds.run(with_server, worlds => {
    mine = open_mine(three_laboratories)
    _ = mine.accept_four()
    (erin, acme, best) = (mine.erin, mine.lab("acme"), mine.lab("best"))
    _ = worlds.secretly_either(
      owner: erin,
      outsiders: [acme, best, anonymous()],
      () => send(erin, Order { laboratory: "best", samples: ["E"], umpire: ["A", "B", "C", "D"] }),
      () => send(erin, Order { laboratory: "best", samples: ["E", "F", "G", "H", "I"] }),
    )

    for bag in 1..=9 { expect submit(best, 2, [(bag, "2")]).status() == 200 }
    expect close(erin, 2).status() == 200
    worlds.also_get(["/laboratories/acme", "/laboratories/best", "/samples?status=disputed"])
    for outsider in [acme, best, anonymous()] { _ = void(outsider, 2) }
  })
}

test "a laboratory can't tell that a reference in its shipment was corrected" {
  set_time_limit(120s)
  two_worlds.run(with_server, worlds => {
    mine = open_mine()
    (erin, lab) = (mine.erin, mine.lab())
    shipment = mine.ship(Order { samples: ["a"] })
    _ = worlds.secretly_either(
      owner: erin,
      outsiders: [lab, anonymous()],
      () => correct(erin, "R", "2"),
      () => correct(erin, "R", "3"),
    )
    mine.read(shipment, "ref=2 a=1 dup=1 blank=0 ref=2")
    expect close(erin, 1, outdated: true).status() == 200
    for outsider in [lab, anonymous()] { _ = void(outsider, 1) }
  })
}

test "nor can it tell that an open shipment is outdated, or that closing was refused for that" {
  set_time_limit(120s)
  two_worlds.run(with_server, worlds => {
    mine = open_mine()
    (erin, lab) = (mine.erin, mine.lab())
    _ = mine.ship(Order { samples: ["a"] })
    _ = worlds.secretly_either(
      owner: erin,
      outsiders: [lab, anonymous()],
      () => correct(erin, "R", "2"),
      () => correct(erin, "R", "3"),
    )
    expect close(erin, 1).status() == 409 and submit(lab, 1, [(1, "2")]).status() == 200
    for outsider in [lab, anonymous()] { _ = (void(outsider, 1), close(outsider, 1)) }
  })
}

// ---- What the mine can't tell

test "a sample's history doesn't show a reading that's still sealed" {
  with_server(() => {
    mine = open_mine()
    readings = mine.ship(Order { samples: ["DH1/7"] }).readings("DH1/7=1.2345")
    expect submit(mine.lab(), 1, readings).status() == 200
    expect mine.erin.get("/samples/DH1%2F7").json_at("history")
      == `[{"shipment":1,"bag":` + "{readings[0].0}}]"
    expect mine.erin.get("/samples/DH1").status() == 404
  })
}

test "the mine can't tell what a laboratory read until it closes the shipment" {
  set_time_limit(120s)
  two_worlds.run(
    with_server,
    worlds => {
      mine = open_mine()
      _ = mine.assay(Order { samples: ["a"] }, "a=1 dup=1 ref=0 ref=0 blank=0")
      (lab, shipment) = (mine.lab(), mine.ship(Order { samples: ["a", "b"] }))
      _ = worlds.secretly_either(
        owner: lab,
        outsiders: [mine.erin, log_in("admin")],
        () => submit(lab, 2, shipment.readings("ref=2 a=1 blank=0 dup=1 ref=2 b=1")),
        () => submit(lab, 2, shipment.readings("b=7 blank=3 ref=0 a=5 ref=9 dup=4")),
      )
      worlds.also_get([
        "/samples?status=at_laboratory", "/samples?status=accepted",
        "/samples?status=repeat_ordered", "/laboratories/acme",
      ])
    },
    except: ["POST /shipments/:number/close", "POST /shipments/:number/void"],
  )
}

test "the mine can't tell what an umpire read until it closes the shipment" {
  set_time_limit(120s)
  two_worlds.run(
    with_server,
    worlds => {
      mine = open_mine(three_laboratories)
      _ = mine.accept_four()
      (best, shipment) = (mine.lab("best"), mine.ship(Order { laboratory: "best", umpire: ["B"] }))
      _ = worlds.secretly_either(
        owner: best,
        outsiders: [mine.erin],
        () => submit(best, 2, shipment.readings("ref=2 B=7 dup=7 blank=0 ref=2")),
        () => submit(best, 2, shipment.readings("ref=2.1 B=1 dup=1 blank=0 ref=2")),
      )
      worlds.also_get(["/laboratories/acme", "/laboratories/best", "/samples?status=disputed"])
    },
    except: ["POST /shipments/:number/close", "POST /shipments/:number/void"],
  )
}
