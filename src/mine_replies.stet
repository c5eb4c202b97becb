// What the mine's engineers are sent.
import json { Json }
import ./controls { Bag, Limits }
import ./lab_book { Shipment }
import ./mine_book { Plan }
import ./mixing { Content }

type Kind = sample | blank | reference | duplicate

// `name` is the sample's or the reference's. For a duplicate, it's the sample to split.
data PackedBag { bag: Bag, kind: Kind, name: Text? }

fn packed(bag: Bag, content: Content) -> PackedBag {
  match content {
    :sample(name) => PackedBag { bag, kind: :sample, name }
    :blank => PackedBag { bag, kind: :blank, name: none }
    :reference(reference) => PackedBag { bag, kind: :reference, name: reference.name }
    :duplicate(name) => PackedBag { bag, kind: :duplicate, name }
  }
}

pub data PackingList { number: Int, sent_at: Moment, limits: Limits, bags: List<PackedBag> }
pub PackingList is Json

pub fn packing_list(number: Int, shipment: Shipment, plan: Plan) -> PackingList {
  bags = List.filled_by(plan.contents.size, index => packed(index + 1, plan.contents[index]))
  PackingList { number, sent_at: shipment.sent_at, limits: plan.limits, bags }
}
