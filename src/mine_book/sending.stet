// Sends a shipment. umpiring.stet has the steps that are only for umpire samples.
part of mine_book

// `laboratory` is the id of its account.
pub data Order {
  laboratory: Text,
  samples: List<Name>,
  umpire: List<Name> = [],
  references: List<Name>,
  limits: Limits,
} where not references.is_empty()

// Mixes the samples with controls, and returns the new shipment's number. New samples, repeats and
// umpire samples can go together.
pub fn MineBook.send(edit self, _by: Engineer, edit lab: LabBook, tx: Tx, order: Order) -> Int {
  claim if succeeds {
    @plans.row(result) is some(plan)
      and plan.limits == order.limits
      and (every name: Name {
        plan.contents.count_of(:sample(name))
            == order.samples.count_of(name) + order.umpire.count_of(name)
          and plan.umpired.has(name) == order.umpire.has(name)
      })
      and mixing.has_controls_for(
        plan.contents,
        order.samples + order.umpire,
        order.references.filter_map(name => @references.row(name)),
      )
  }

  // This is all that the laboratory can learn.
  claim if succeeds {
    identical(
      lab,
      (old lab).with_shipment(
        tx,
        order.laboratory,
        mixing.bag_count_for(order.samples.size + order.umpire.size),
      ),
    )
  }

  // `State.rules` is proved from these.
  claim if succeeds {
    @has_only_grown(old self) and @has_due_results(old self, lab)
  }

  claim if succeeds { @sends_only_due_samples(old self) }
  claim if succeeds { @follows_verdicts(old self, lab) }
  claim if succeeds { @umpires_only_due_samples(old self, lab) }
  claim if succeeds { @accounts_for_shipments(lab, old lab) }

  references = order.references.map(name => {
    error.check_field("references", @references.get(name), "has a name that isn't registered")
  })

  check_listed_once(order)
  contents = mixing.mix(order.samples + order.umpire, references)
  shipment = lab.add_shipment(tx, order.laboratory, contents.size)
  plan = Plan {
    contents,
    limits: order.limits,
    umpired: Set.of(order.umpire.map(name => Text(name))),
  }

  proof samples_are_apart(plan.contents)
  @dispatch_all(order.samples, shipment, plan)

  // A refusal of `samples` has to come before one of `umpire`, and `dispatch_all` checks each
  // sample as it changes it. No name is in both lists, so this sees none of those changes, and if
  // it fails the write discards them.
  @check_umpire(order, lab)
  @dispatch_to_umpire(shipment, plan)
  spec saved = plan
  @plans.insert(shipment, plan)
  prove @is_accounted_for(shipment, saved, lab)
  shipment
}

fn check_listed_once(order: Order) {
  claim if succeeds {
    every name: Name {
      order.samples.count_of(name) + order.umpire.count_of(name) <= 1
    }
  }

  names = order.samples + order.umpire
  var seen = Set<Text>()
  for index, name in names {
    invariant every other: Name {
      names[..index].count_of(other) == if seen.has(other) { 1 } else { 0 }
    }

    if seen.has(name) {
      in_umpire = index - order.samples.size
      field = if in_umpire < 0 { "samples[{index}]" } else { "umpire[{in_umpire}]" }
      fail error.with_field(error.bad_request("is listed twice"), field)
    }

    seen.add(name)
  }
}

fn MineBook.dispatch_all(edit self, names: [Name], shipment: Int, plan: Plan) {
  proved require has_each_sample_once(plan.contents)
  proved require every name: Name {
    names.has(name) == (plan.contents.has(:sample(name)) and not plan.umpired.has(name))
  }

  claim @only_sends(old self, shipment, plan)
  claim if succeeds {
    every index, content in plan.contents {
      if content is :sample(name) and not plan.umpired.has(name) {
        @stands(name, :at_laboratory, shipment, index + 1)
      }
    }
  }

  var bags = Map<Text, Bag>()
  for index, content in plan.contents {
    invariant every name, bag in bags { holds_sample(plan.contents, bag, name) }

    if content is :sample(name) { bags[name] = index + 1 }
  }

  for index, name in names {
    // Nothing else has changed, and the names so far are in their bags.
    invariant @only_sends(old self, shipment, plan)
    invariant every done in 0..index { @is_sent(names[done], shipment, plan.contents) }

    bag = bags.get(name) else panic("each sample has a bag")
    @dispatch(name, Trip { shipment, bag }) catch e { fail error.with_field(e, "samples[{index}]") }
  }
}

fn MineBook.dispatch(edit self, name: Name, trip: Trip) {
  var trips = List<Trip>()
  if @samples.get(name) is some(sample) {
    match sample.standing {
      :at_laboratory => fail error.conflict("is still at a laboratory", code: "at_laboratory")
      :accepted(_) => fail error.conflict("already has an accepted reading", code: "accepted")
      :repeat_ordered => trips = sample.trips
    }
  } else {
    new_names.check(name)
  }

  trips.push(trip)
  @samples.put(name, Sample { standing: :at_laboratory, trips, umpirings: [] })
}
