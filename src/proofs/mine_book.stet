// What the loops of sending and closing have done so far, from which `State.rules` is proved.
part of mine_book

spec fn holds_sample(contents: [Content], bag: Int, name: Str) -> Bool {
  contents.get(bag - 1) is some(:sample(it)) and it == name
}

// The sample has that standing, and its latest trip was in that bag.
spec fn MineBook.stands(self, name: Str, standing: Standing, shipment: Int, bag: Int) -> Bool {
  @samples.row(name) is some(sample)
    and sample.standing == standing
    and sample.trips.last() is some(trip)
    and trip.shipment == shipment
    and trip.bag == bag
}

spec fn MineBook.is_sent(self, name: Str, shipment: Int, contents: [Content]) -> Bool {
  @samples.row(name)?.trips.last() is some(trip)
    and holds_sample(contents, trip.bag, name)
    and @stands(name, :at_laboratory, shipment, trip.bag)
}

// All that changed is that some samples, which were new or due a repeat, joined this shipment.
spec fn MineBook.only_sends(self, before: MineBook, shipment: Int, contents: [Content]) -> Bool {
  every name: Text {
    @samples.row(name) == before.samples.row(name)
      or (@is_sent(name, shipment, contents) and match before.samples.row(name) {
        none => grades.is_plainly_spelled(name)
        some(earlier) => earlier.standing is :repeat_ordered
          and @samples.row(name) is some(later)
          and later.trips.size >= earlier.trips.size
          and later.trips[..earlier.trips.size] == earlier.trips
      })
  }
}

spec fn outcome(released: Map<Int, Copper>, bag: Int) -> Standing {
  if released.get(bag) is some(copper) { :accepted(copper) } else { :repeat_ordered }
}

// All that changed is that some samples, which were out in this shipment, got their bags' outcomes.
spec fn MineBook.only_settles(
  self,
  before: MineBook,
  shipment: Int,
  contents: [Content],
  released: Map<Int, Copper>,
) -> Bool {
  every name: Text {
    @samples.row(name) == before.samples.row(name)
      or (before.is_sent(name, shipment, contents)
        and @samples.row(name) is some(later)
        and later.trips == before.samples.row(name)?.trips
        and later.trips.last() is some(trip)
        and later.standing == outcome(released, trip.bag))
  }
}

// Each sample in the first `count` bags has its bag's outcome.
spec fn MineBook.has_settled(
  self,
  shipment: Int,
  contents: [Content],
  released: Map<Int, Copper>,
  count: Int,
) -> Bool {
  every index in 0..count {
    if contents.get(index) is some(:sample(name)) {
      @stands(name, outcome(released, index + 1), shipment, index + 1)
    }
  }
}

proof fn only_one_place(contents: [Content], a: Int, b: Int) {
  require 0 <= a < contents.size, 0 <= b < contents.size
  claim if contents[a] == contents[b] and contents.count_of(contents[a]) == 1 { a == b }
}
