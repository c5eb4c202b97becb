// These tests break each rule on purpose. The routes never do, so nothing else would notice if a
// rule were weakened.
import ../controls { usual_limits }
import ../lab_book { BagReading }
import ../state { State }

const reference = Reference { name: "ref", copper: 2, deviation: 0.05 }

fn plan_of(names: [Name]) -> Plan {
  Plan { contents: names.map(name => :sample(name)), limits: usual_limits }
}

fn verdict_of(held: [Bool]) -> Verdict { Verdict { marks: [], held, findings: [] } }

// Each trip is a shipment and a bag.
fn State.set(edit self, name: Str, standing: Standing, trips: [(Int, Bag)]) {
  @mine.samples.put(name, Sample {
    standing,
    trips: trips.map(((shipment, bag)) => Trip { shipment, bag }),
  })
}

// Shipment 1 had a, b and c. It's closed, with a accepted and the others held. Shipment 2 is open,
// and has b again, d and e. In both, bag 2 was read first as 2, then bag 1 as 1, and bag 3 never.
fn two_shipments(tx: Tx) -> State {
  var state = State {}
  for plan in [plan_of(["a", "b", "c"]), plan_of(["b", "d", "e"])] {
    number = state.lab.add_shipment(tx, "lab", 3)
    state.lab.add_readings(tx, number, [
      BagReading { bag: 2, copper: 2 },
      BagReading { bag: 1, copper: 1 },
    ])
    state.mine.plans.put(number, plan)
  }

  state.lab.close(tx, 1, allows_unread: true)
  state.mine.references.put("ref", reference)
  state.mine.verdicts.put(1, verdict_of([true, false]))
  state.set("a", :accepted(1), [(1, 1)])
  state.set("b", :at_laboratory, [(1, 2), (2, 1)])
  state.set("c", :repeat_ordered, [(1, 3)])
  state.set("d", :at_laboratory, [(2, 2)])
  state.set("e", :at_laboratory, [(2, 3)])
  state
}

// The name of the first rule that the edit breaks, or "" if it breaks none.
fn broken_by(make_edit: fn(edit State, Tx)) -> Text {
  broken_from(two_shipments(saved_state.fake_tx("lab", Moment.epoch())), make_edit)
}

fn broken_from(before: State, make_edit: fn(edit State, Tx)) -> Text {
  var tx = saved_state.fake_tx("lab", Moment.epoch())
  var after = copy before
  make_edit(edit after, tx)
  saved_state.run_rules(before, after, edit tx)
  tx.broken_rule?.text() else ""
}

// Closes shipment 2 properly, holding d's turn and releasing b's, and then makes the edit.
fn broken_by_closing(make_edit: fn(edit State)) -> Text {
  broken_by((state, tx) => {
    state.lab.close(tx, 2, allows_unread: true)
    state.mine.verdicts.put(2, verdict_of([true, false]))
    state.set("b", :accepted(1), [(1, 2), (2, 1)])
    state.set("d", :repeat_ordered, [(2, 2)])
    state.set("e", :repeat_ordered, [(2, 3)])
    make_edit(edit state)
  })
}

// Sends c and f properly in shipment 3, and then makes the edit.
fn broken_by_sending(make_edit: fn(edit State)) -> Text {
  broken_by((state, tx) => {
    state.mine.plans.put(state.lab.add_shipment(tx, "lab", 2), plan_of(["c", "f"]))
    state.set("c", :at_laboratory, [(1, 3), (3, 1)])
    state.set("f", :at_laboratory, [(3, 2)])
    make_edit(edit state)
  })
}

test "a proper sending or closing breaks no rule" {
  expect broken_by_sending(_ => {}) == ""
  expect broken_by_closing(_ => {}) == ""
}

test "plans and verdicts are kept" {
  rule = "a plan or a verdict is never changed or removed"
  expect broken_by((it, _) => it.mine.plans.put(2, plan_of([]))) == rule
  expect broken_by((it, _) => it.mine.verdicts.remove(1)) == rule
}

const keeps_figures = "a reference keeps its name, and all the figures that it has had"

test "a reference isn't removed, or changed without a trace" {
  expect broken_by((it, _) => it.mine.references.put("new", reference)) == ""
  expect broken_by((it, _) => it.mine.references.remove("ref")) == keeps_figures
  for changed in [Reference { ..reference, copper: 3 }, Reference { ..reference, deviation: 1 }] {
    expect broken_by((it, _) => it.mine.references.put("ref", changed)) == keeps_figures
  }
}

test "a reference's earlier figures gain just those that were replaced" {
  (first, second) = (Figures { copper: 1, deviation: 0.05 }, reference.figures())
  corrected = Reference { ..reference, copper: 3 }
  var before = State {}
  before.mine.references.put("ref", reference)
  before.mine.replaced.put("ref", [first])
  cases: List<(Reference, List<Figures>, Text)> = [
    (corrected, [first, second], ""),
    (corrected, [second], keeps_figures),
    (corrected, [second, first], keeps_figures),
    (corrected, [first, corrected.figures()], keeps_figures),
    (Reference { ..corrected, name: "other" }, [first, second], keeps_figures),
    (reference, [first, second], keeps_figures),
    (reference, [], keeps_figures),
  ]
  for (now, earlier, broken) in cases {
    expect broken_from(before, (it, _) => {
      it.mine.references.put("ref", now)
      it.mine.replaced.put("ref", earlier)
    }) == broken
  }

  expect broken_from(before, (it, _) => it.mine.replaced.remove("ref")) == keeps_figures
}

test "a new name is plainly spelled, and a path can reach it" {
  rule = "a new name is plainly spelled, and a path can reach it"
  expect broken_by((it, _) => it.mine.references.put("ref\u{a0}", reference)) == rule
  expect broken_by_sending(it => it.set("a\u{200b}", :at_laboratory, [(3, 2)])) == rule
  expect broken_by((it, _) => it.mine.references.put("\u{fffd}", reference)) == rule
  expect broken_by_sending(it => it.set("\u{fffd}", :at_laboratory, [(3, 2)])) == rule
}

test "a sample and a reference that an earlier release saved under odd names can still be sent" {
  var tx = saved_state.fake_tx("erin", Moment.epoch())
  var before = two_shipments(saved_state.fake_tx("lab", Moment.epoch()))
  name = Name(each("old\u{a0}", "\u{fffd}"))
  before.set(name, :repeat_ordered, [(1, 3)])
  before.mine.references.put(name, Reference { ..reference, name })

  var after = copy before
  order = Order { laboratory: "lab", samples: [name], references: [name], limits: usual_limits }
  expect after.mine.send(Engineer {}, edit after.lab, tx, order) == 3
  saved_state.run_rules(before, after, edit tx)
  expect tx.broken_rule is none
}

test "a reference that an earlier release saved under an odd name can be corrected" {
  name: Name = "old\u{a0}"
  var before = State {}
  before.mine.references.put(name, Reference { ..reference, name })
  expect broken_from(before, (it, _) => {
    it.mine.correct_reference(Engineer {}, name, Figures { copper: 3, deviation: 1 }) catch _ {
      panic("it's registered")
    }
  }) == ""
}

test "a sample's history only grows" {
  rule = "a sample's history only grows"
  expect broken_by((it, _) => it.mine.samples.remove("b")) == rule
  expect broken_by_sending(it => it.set("c", :at_laboratory, [(3, 1)])) == rule
}

test "an accepted reading is final" {
  expect broken_by((it, _) => it.set("a", :repeat_ordered, [(1, 1)]))
    == "an accepted reading is final"
  expect broken_by((it, _) => it.set("a", :accepted(1), [(1, 1), (2, 1)]))
    == "an accepted reading is final"
}

test "a sample isn't sent while it's still at a laboratory" {
  expect broken_by_sending(it => it.set("d", :at_laboratory, [(2, 2), (3, 2)]))
    == "a sample is sent again only if it's due a repeat"
}

test "a verdict is saved only as its shipment closes" {
  rule = "a verdict is saved only as its shipment closes"
  expect broken_by((it, _) => it.mine.verdicts.put(2, verdict_of([false, false]))) == rule
  expect broken_by((it, _) => it.mine.verdicts.put(3, verdict_of([]))) == rule
}

const follows = "a sample's status and reading follow the verdict on its own bag"

test "an accepted reading is the laboratory's, for that sample's bag" {
  expect broken_by_closing(it => it.set("b", :accepted(3), [(1, 2), (2, 1)])) == follows
  expect broken_by_closing(it => it.set("b", :accepted(2), [(1, 2), (2, 1)])) == follows
  expect broken_by_closing(it => it.set("z", :accepted(1), [(2, 1)])) == follows
  expect broken_by_closing(it => it.set("z", :accepted(1), [])) == follows
}

test "a sample isn't accepted if its bag was held, wasn't read, or is still sealed" {
  expect broken_by_closing(it => it.set("d", :accepted(2), [(2, 2)])) == follows
  expect broken_by_closing(it => it.set("e", :accepted(0), [(2, 3)])) == follows
  expect broken_by_closing(it => it.mine.verdicts.put(2, verdict_of([]))) == follows
  expect broken_by((it, _) => it.set("d", :accepted(2), [(2, 2)])) == follows
}

test "nothing is accepted from a voided shipment" {
  voided = Verdict { ..verdict_of([true, false]), voided_for: "list leaked" }
  expect broken_by_closing(it => it.mine.verdicts.put(2, voided))
    == "nothing is accepted from a voided shipment"
}

test "a repeat isn't ordered of a bag that was released, or is still out" {
  expect broken_by_closing(it => it.set("b", :repeat_ordered, [(1, 2), (2, 1)])) == follows
  expect broken_by((it, _) => it.set("d", :repeat_ordered, [(2, 2)])) == follows
  expect broken_by((it, _) => it.set("c", :at_laboratory, [(1, 3)])) == follows
}

test "sending or closing a shipment leaves none of its samples behind" {
  rule = "sending or closing a shipment leaves none of its samples behind"
  expect broken_by_closing(it => it.set("e", :at_laboratory, [(2, 3)])) == rule
  expect broken_by_sending(it => it.mine.samples.remove("f")) == rule
  expect broken_by_sending(it => it.set("c", :repeat_ordered, [(1, 3)])) == rule
  expect broken_by((it, tx) => {
    it.lab.close(tx, 2, allows_unread: true)
    it.set("b", :repeat_ordered, [(1, 2), (2, 1)])
    it.set("d", :repeat_ordered, [(2, 2)])
    it.set("e", :repeat_ordered, [(2, 3)])
  }) == rule

  expect broken_by_sending(it => it.mine.plans.put(3, Plan {
    contents: [:sample("c"), :sample("f"), :blank],
    limits: usual_limits,
  })) == rule

  expect broken_by((it, tx) => { _ = it.lab.add_shipment(tx, "lab", 2) }) == rule
}

// Each of a's umpirings is a shipment, in whose first bag it went, and a result.
fn State.set_umpirings(
  edit self,
  umpirings: [(Int, Agreement?)],
  standing: Standing = :accepted(1),
) {
  @mine.samples.put("a", Sample {
    standing,
    trips: [Trip { shipment: 1, bag: 1 }],
    umpirings: umpirings.map(((shipment, result)) => Umpiring {
      trip: Trip { shipment, bag: 1 },
      result,
    }),
  })
}

fn State.add_umpire_shipment(edit self, tx: Tx, laboratory: Str) {
  plan = Plan { ..plan_of(["a"]), umpired: Set.of([Text("a")]) }
  @mine.plans.put(@lab.add_shipment(tx, laboratory, 1), plan)
}

// Shipment 3 is open, and in it the rival has read a as 5.
fn with_umpire() -> State {
  tx = saved_state.fake_tx("rival", Moment.epoch())
  var state = two_shipments(saved_state.fake_tx("lab", Moment.epoch()))
  state.add_umpire_shipment(tx, "rival")
  state.lab.add_readings(tx, 3, [BagReading { bag: 1, copper: 5 }])
  state.set_umpirings([(3, none)])
  state
}

fn broken_by_umpiring(laboratory: Str, umpirings: [(Int, Agreement?)]) -> Text {
  broken_by((it, tx) => {
    it.add_umpire_shipment(tx, laboratory)
    it.set_umpirings(umpirings)
  })
}

fn broken_by_comparing(
  judged: Verdict,
  result: Agreement?,
  standing: Standing = :accepted(1),
) -> Text {
  broken_from(with_umpire(), (it, tx) => {
    it.lab.close(tx, 3, allows_unread: false)
    it.mine.verdicts.put(3, judged)
    it.set_umpirings([(3, result)], standing)
  })
}

test "a sample is umpired only by another laboratory, and by one at a time" {
  rule = "an accepted sample is umpired only by another laboratory, and by one at a time"
  expect broken_by_umpiring("rival", [(3, none)]) == ""
  expect broken_by_umpiring("lab", [(3, none)]) == rule
  expect broken_by_umpiring("rival", [(3, none), (3, none)]) == rule
  expect broken_from(with_umpire(), (it, tx) => {
    it.add_umpire_shipment(tx, "third")
    it.set_umpirings([(3, none), (4, none)])
  }) == rule
}

test "a comparison follows the verdict, and nothing sealed or voided settles one" {
  rule = "a comparison follows the verdict on the umpire's bag"
  (released, held) = (verdict_of([false]), verdict_of([true]))
  voided = Verdict { ..released, voided_for: "list leaked" }
  cases: List<(Verdict, Agreement)> = [
    (released, :disagrees),
    (held, :inconclusive),
    (voided, :inconclusive),
  ]
  for (judged, due) in cases {
    for result in Agreement.all {
      expect broken_by_comparing(judged, result) == if result == due { "" } else { rule }
    }
  }

  expect broken_from(with_umpire(), (it, _) => it.set_umpirings([(3, :disagrees)])) == rule
  expect broken_by((it, tx) => {
    it.mine.plans.put(it.lab.add_shipment(tx, "rival", 1), plan_of(["a"]))
    it.set_umpirings([(3, none)])
  }) == rule
}

test "an umpire's reading is never accepted, and never orders a repeat" {
  expect broken_by_comparing(verdict_of([false]), :agrees, :accepted(5))
    == "an accepted reading is final"
  for standing in [Standing.accepted(5), :repeat_ordered] {
    var before = with_umpire()
    before.set("a", :at_laboratory, [(3, 1)])
    expect broken_from(before, (it, tx) => {
      it.lab.close(tx, 3, allows_unread: false)
      it.mine.verdicts.put(3, verdict_of([standing is :repeat_ordered]))
      it.set("a", standing, [(3, 1)])
    }) == follows
  }
}

test "an umpire sample isn't left behind, and its result is kept" {
  left = "sending or closing a shipment leaves none of its samples behind"
  expect broken_by_umpiring("rival", []) == left
  expect broken_by_comparing(verdict_of([false]), none) == left

  grows = "a sample's history only grows"
  var before = with_umpire()
  expect broken_from(before, (it, _) => it.set_umpirings([])) == grows
  before.set_umpirings([(3, :disagrees)])
  expect broken_from(before, (it, _) => it.set_umpirings([(3, :agrees)])) == grows
  expect broken_from(before, (it, _) => it.set("a", :accepted(1), [(1, 1)])) == grows
}
