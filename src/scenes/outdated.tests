// Shipments that are still open when one of their references is corrected.
import json { Json }
import random
import tasks
import server/scenarios { TestClient, kill, start }
import /src/main { with_server }
import ./helpers {
  Order, close, correct, five_samples, log_in, open_mine, refusal, register, run_of_five, void,
  with_key,
}

with scenarios

data Listed { number: Int, outdated: Bool? }
data Shipments is Json { items: List<Listed> }

// The numbers of those that the list marks. It leaves the field out for the others.
fn outdated_shipments(engineer: TestClient) -> List<Int> {
  marked = json.decode<Shipments>(engineer.get("/shipments").body).items
    .filter(it => it.outdated is not none)
  expect marked.all(it => it.outdated == true)
  marked.map(it => it.number).sorted()
}

// Otherwise an engineer could pass or fail a shipment at will. This is rule 6 in NOTES.md.
test "a shipment that's open during a correction is judged by the figures that it was sent with" {
  (copper, released, bias) = each(("2", `["A"]`, "-20.00"), ("2.5", "[]", "0.00"))
  is_read_first = each(true, false)
  with_server(() => {
    mine = open_mine()
    shipment = mine.ship(Order { samples: ["A"] })
    run = "ref={copper} A=1 dup blank=0 ref={copper}"
    if is_read_first { mine.read(shipment, run) }
    expect correct(mine.erin, "R", "2.5").status() == 200
    if not is_read_first { mine.read(shipment, run) }

    report = close(mine.erin, 1, outdated: true)
    expect report.json_at("released") == released
      and report.json_at("readings.0.expected") == "2.0000"
    expect mine.record("acme").json_at("references.0.bias_percent") == bias
  })
}

test "a shipment isn't closed by figures that were since corrected, unless that's asked for" {
  with_server(() => {
    mine = open_mine()
    erin = mine.erin
    expect register(erin, "W", "2.2").status() == 201
    shipment = mine.ship(Order { references: ["W"], samples: ["a"] })
    own_list = mine.lab().get("/lab/shipments").body
    expect correct(erin, "W", "2.0").status() == 200
    expect mine.lab().get("/lab/shipments").body == own_list
    for reply in [
      close(erin, 1, incomplete: true),
      close(erin, 1),
      close(erin, 1, outdated: false),
    ] {
      expect reply.body.starts_with(`{"error":"outdated",`)
    }

    mine.read(shipment, "W=2.2 blank=0 a=1.1 dup=1.1 W=2.2")
    refused = close(erin, 1)
    expect refusal(refused) == "409 outdated" and refused.text_at("message").ends_with(": W")

    kill()
    start([])
    expect close(erin, 1).body == refused.body and outdated_shipments(erin) == [1]
    expect erin.get("/samples/a").text_at("status") == "at_laboratory"

    expect close(erin, 1, outdated: true).json_at("readings.0.expected") == "2.2000"
    expect erin.get("/samples/a").json_at("copper") == "1.1000"
    expect outdated_shipments(erin).is_empty() and refusal(close(erin, 1)) == "409 closed"
  })
}

test "a corrected deviation outdates a shipment too, until it's voided or corrected back" {
  with_server(() => {
    mine = open_mine()
    erin = mine.erin
    for sample in ["a", "b"] { _ = mine.ship(Order { samples: [sample] }) }
    expect correct(erin, "R", "2", "0.04").status() == 200
    expect outdated_shipments(erin) == [1, 2]
    expect refusal(close(erin, 1, outdated: true)) == "409 incomplete"
    expect void(erin, 1).status() == 200 and outdated_shipments(erin) == [2]

    expect correct(erin, "R", "2", "0.05").status() == 200
    expect outdated_shipments(erin).is_empty()
    expect close(erin, 2, incomplete: true).status() == 200
  })
}

test "only the references in its bags outdate a shipment, and the refusal names each of them once" {
  with_server(() => {
    mine = open_mine()
    erin = mine.erin
    names: List<Text> = ["CU \"7\"/é", "Q\\1", "\{names}"]
    for name in names { expect register(erin, name).status() == 201 }

    bags = mine.ship(Order { references: names, samples: ["a"] }).bags
    used = names.filter(name => bags.any(it => it.name == name))
    unused = names.first_where(name => not used.has(name)) else panic("only two have bags")
    expect correct(erin, unused, "3").status() == 200
    expect outdated_shipments(erin).is_empty() and refusal(close(erin, 1)) == "409 incomplete"

    for count in 1..=2 {
      expect correct(erin, used[count - 1], "3").status() == 200
      expect close(erin, 1).text_at("message").ends_with(": {used[..count].join(", ")}")
    }
  })
}

test "when a correction races with closing, the shipment is either closed or outdated" {
  with_server(() => {
    (mine, admin) = (open_mine(), log_in("admin"))
    mine.ship_and_read(Order { samples: five_samples }, run_of_five())
    statuses = simulate(only: [], () => tasks.map_index(2, i => {
      (if i == 0 { correct(admin, "R", "3") } else { close(mine.erin, 1) }).status()
    }))

    accepted = mine.samples("accepted")
    if statuses == [200, 200] {
      expect accepted == "A B C D E" and outdated_shipments(mine.erin).is_empty()
    } else {
      expect statuses == [200, 409] and accepted == "" and outdated_shipments(mine.erin) == [1]
    }
  })
}

test "a closing that's refused as outdated doesn't use up its idempotency key" {
  with_server(() => {
    mine = open_mine()
    mine.ship_and_read(Order { samples: five_samples }, run_of_five())
    expect correct(mine.erin, "R", "3").status() == 200
    closer = with_key(mine.erin, "close")
    expect refusal(close(closer, 1)) == "409 outdated"
    expect close(closer, 1, outdated: true).status() == 200
  })
}

// `sent` has the figures of each reference in its bags.
data OpenShipment { number: Int, sent: Map<Text, (Str, Str)> }

test "over many corrections, an outdated shipment is marked, and closes only when that's asked for" {
  var rng = random.new(each(0..4))
  with_server(() => {
    mine = open_mine()
    erin = mine.erin
    var present = Map<Text, (Str, Str)>(), open = List<OpenShipment>()
    for name in ["P", "Q"] { expect register(erin, name).status() == 201 }
    for name in ["P", "Q", "R"] { present[name] = ("2", "0.05") }

    for step in 0..60 {
      if open.size < 3 {
        shipment = mine.ship(Order { references: present.keys(), samples: ["s{step}"] })
        mine.read(shipment, "ref=2 s{step}=1 dup=1 blank=0 ref=2")
        sent = present.filter((name, _) => shipment.bags.any(it => it.name == name))
        open.push(OpenShipment { number: shipment.number, sent })
      }

      name = present.keys()[rng.below(3)]
      (copper, deviation) = (["2", "2.0001"][rng.below(2)], ["0.05", "0.0501"][rng.below(2)])
      if rng.chance(0.4) {
        expect correct(erin, name, copper, deviation).status() == 200
        present[name] = (copper, deviation)
      }

      outdated =
        open.filter(it => it.sent.any((used, was) => present.get(used) != was)).map(it => it.number)
      expect outdated_shipments(erin) == outdated

      (number, is_asked) = (open[rng.below(open.size)].number, rng.chance(0.3))
      reply = close(erin, number, incomplete: rng.chance(0.5), outdated: is_asked)
      if outdated.has(number) and not is_asked {
        expect refusal(reply) == "409 outdated"
      } else {
        expect reply.int_at("released.size") == 1
        open.retain(it => it.number != number)
      }

      expect erin.get("/samples?status=at_laboratory").int_at("items.size") == open.size
    }
  })
}
