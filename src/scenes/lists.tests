// The mine's lists, and their pages.
import server/scenarios
import /src/main { with_server }
import ./helpers { Order, names_in, open_mine, register }

with scenarios

test "the mine can list its references, its shipments, and its samples by status" {
  with_server(() => {
    mine = open_mine()
    _ = mine.assay(Order { samples: ["c", "b", "a"] }, "a=1 dup=1 blank=0 ref=2 b=1 ref=3 c=1")
    _ = mine.ship(Order { samples: ["d"] })
    expect names_in(mine.erin.get("/references")) == "R"
    expect mine.samples("accepted") == "a"
    expect mine.samples("repeat_ordered") == "b c"
    expect mine.samples("at_laboratory") == "d"

    next = mine.erin.get("/samples?status=repeat_ordered&limit=1").text_at("next")
    expect names_in(mine.erin.get("/samples?status=repeat_ordered&from={next}")) == "c"

    shipments = mine.erin.get("/shipments")
    expect [0, 1].map(i => shipments.text_at("items.{i}.status")) == ["testing", "closed"]
    expect shipments.text_at("items.1.laboratory") == "acme"
    expect shipments.int_at("items.1.bags_read") == 7
  })
}

test "references are paged by name, and shipments from the newest" {
  with_server(() => {
    mine = open_mine()
    for name in ["Q", "S"] { expect register(mine.erin, name).status() == 201 }
    for sample in ["a", "b", "c"] { _ = mine.ship(Order { samples: [sample] }) }

    references = mine.erin.get("/references?limit=2")
    last_references = mine.erin.get("/references?limit=2&from={references.text_at("next")}")
    expect names_in(references) == "Q R" and names_in(last_references) == "S"
    expect last_references.json_at("next") == "null"

    shipments = mine.erin.get("/shipments?limit=2")
    last_shipments = mine.erin.get("/shipments?limit=2&from={shipments.text_at("next")}")
    expect shipments.int_at("items.size") == 2 and last_shipments.int_at("items.size") == 1
    expect [0, 1].map(i => shipments.int_at("items.{i}.number")) == [3, 2]
    expect last_shipments.int_at("items.0.number") == 1 and last_shipments.json_at("next") == "null"
  })
}

test "a page's limit is from 1 to 1,000" {
  with_server(() => {
    erin = open_mine().erin
    for list in ["/references", "/shipments"] {
      expect [0, 1, 1_000, 1_001].map(limit => erin.get("{list}?limit={limit}").status())
        == [400, 200, 200, 400]
    }
  })
}
