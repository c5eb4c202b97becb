// All that a laboratory may know: which shipments are its own, how many bags each has, and what it
// reported. Nothing here depends on what's in a bag.
import error
import json { Json }
import server/saved_state { Tx }
import server/store
import ./controls { Bag }
import ./grades { Copper }
import ./paging { Listing, Wanted }

// `laboratory` is the id of its account.
pub data Shipment { laboratory: Text, bag_count: Size, sent_at: Moment, closed_at: Moment? = none }

data ShipmentIndexes { laboratory: store.Index<Text> }

ShipmentIndexes is store.Indexes<Int, Shipment> {
  fn add_keys(edit self, _number: Int, shipment: Shipment) { @laboratory.add(shipment.laboratory) }
}

pub data Reading { turn: Size, copper: Copper, received_at: Moment }

pub type LabBook {
  shipments: store.Table<Int, Shipment, store.InMemory, ShipmentIndexes> = store.Table(),
  readings: store.Table<(Int, Int), Reading> = store.Table(),  // by shipment and bag

  // The laboratories that still have the password that the mine chose, by id. Those that an earlier
  // release added were never listed.
  first_passwords: store.Table<Text, ()> = store.Table(),
}

pub LabBook is store.Tables

pub fn LabBook.new() -> LabBook { LabBook {} }

pub fn LabBook.begin_first_password(edit self, laboratory: Str) {
  @first_passwords.put(laboratory, ())
}

// Call this when whoever is making the change has replaced their password.
pub fn LabBook.end_first_password(edit self, tx: Tx) { @first_passwords.remove(tx.user_id) }

spec fn LabBook.has_first_password(self, laboratory: Str) -> Bool {
  @first_passwords.row(laboratory) is not none
}

pub fn LabBook.check_own_password(self, laboratory: Str) {
  if @first_passwords.has(laboratory) {
    fail error.forbidden("change the password that the mine gave you first", code: "first_password")
  }
}

// Returns the shipment's number.
pub fn LabBook.add_shipment(edit self, tx: Tx, laboratory: Str, bag_count: Size) -> Int {
  number = @shipments.size() + 1
  @shipments.insert(number, Shipment { laboratory, bag_count, sent_at: tx.now })
  number
}

pub spec fn LabBook.with_shipment(self, tx: Tx, laboratory: Str, bag_count: Int) -> LabBook {
  var after = copy self
  _ = after.add_shipment(tx, laboratory, Size(bag_count))
  after
}

pub fn LabBook.shipment(self, number: Int) -> Shipment { error.found(@shipments.get(number)) }

pub fn LabBook.laboratory_of(self, number: Int) -> Text? { @shipments.get(number)?.laboratory }

pub fn LabBook.is_open(self, number: Int) -> Bool {
  @shipments.get(number) is some(shipment) and shipment.closed_at is none
}

// Another laboratory's shipment gets 404, as if it didn't exist.
fn LabBook.own_shipment(self, laboratory: Str, number: Int) -> Shipment {
  @check_own_password(laboratory)
  shipment = @shipment(number)
  if shipment.laboratory != laboratory { fail error.not_found() }
  shipment
}

pub data BagReading is Json { bag: Bag, copper: Copper }

// Adds to the end of the shipment's testing order, for the laboratory that's making the change.
pub fn LabBook.add_readings(edit self, tx: Tx, number: Int, readings: [BagReading]) {
  claim succeeds == (old self).may_add(tx.user_id, number, readings)
  claim if succeeds {
    @readings.count_in(:under(number)) == (old @readings).count_in(:under(number)) + readings.size
  }

  claim if succeeds {
    every index, given in readings {
      @readings.row((number, given.bag)) is some(saved)
        and saved.copper == given.copper
        and saved.turn == (old @readings).count_in(:under(number)) + index
    }
  }

  shipment = @own_shipment(tx.user_id, number)
  check_open(shipment)
  for index, reading in readings {
    invariant @readings.count_in(:under(number)) == (old @readings).count_in(:under(number)) + index
    invariant every earlier in 0..index {
      @readings.row((number, readings[earlier].bag)) is some(saved)
        and saved.copper == readings[earlier].copper
        and saved.turn == (old @readings).count_in(:under(number)) + earlier
    }

    invariant every bag: Int {
      (@readings.row((number, bag)) is not none)
        == ((old @readings).row((number, bag)) is not none
          or any earlier in 0..index { readings[earlier].bag == bag })
    }

    invariant every at in 0..index { (old self).is_unread(shipment, number, readings, at) }
    invariant every key: (Int, Int) {
      if (old @readings).row(key) is some(earlier) { @readings.row(key) == earlier }
    }

    if reading.bag > shipment.bag_count {
      fail about_bag(index, error.bad_request("isn't in this shipment"))
    }

    if @readings.has((number, reading.bag)) {
      fail about_bag(index, error.conflict("already has a reading", code: "already_read"))
    }

    turn = Size(@readings.count_under(number))
    stored = Reading { turn, copper: reading.copper, received_at: tx.now }
    @readings.insert((number, reading.bag), stored)
  }
}

// The laboratory has replaced its first password, the shipment is its own and is open, and each
// reading is the first for one of its bags.
spec fn LabBook.may_add(self, laboratory: Str, number: Int, readings: [BagReading]) -> Bool {
  not @has_first_password(laboratory)
    and @shipments.row(number) is some(shipment)
    and shipment.laboratory == laboratory
    and shipment.closed_at is none
    and every at in 0..readings.size { @is_unread(shipment, number, readings, at) }
}

spec fn LabBook.is_unread(
  self,
  shipment: Shipment,
  number: Int,
  readings: [BagReading],
  at: Int,
) -> Bool {
  readings.get(at) is some(reading)
    and reading.bag <= shipment.bag_count
    and @readings.row((number, reading.bag)) is none
    and every earlier in 0..at { readings[earlier].bag != reading.bag }
}

fn check_open(shipment: Shipment) {
  if shipment.closed_at is not none {
    fail error.conflict("the shipment is closed", code: "closed")
  }
}

fn about_bag(index: Int, take refusal: error.Error) -> error.Error {
  error.with_field(refusal, "readings[{index}].bag")
}

fn LabBook.in_testing_order(self, number: Int) -> List<BagReading> {
  claim @is_testing_order(number, result)

  var rows = @readings.all().under(number).to_list()
  rows.sort_by(((_, reading)) => reading.turn)

  // A verdict refers to a reading by its turn.
  if any turn in 0..rows.size { rows[turn].1.turn != turn } { panic("turns count up from 0") }
  rows.map((((_, bag), reading)) => BagReading { bag: Bag(bag), copper: reading.copper })
}

// The list has each of the shipment's readings at its turn, and nothing else.
pub spec fn LabBook.is_testing_order(self, number: Int, listed: [BagReading]) -> Bool {
  (every turn, it in listed {
    @reading_of(number, it.bag) is some(saved) and saved.turn == turn and saved.copper == it.copper
  })
    and every bag: Int {
      if @reading_of(number, bag) is some(saved) { listed.get(saved.turn)?.bag == bag }
    }
}

// Only proofs can use these two.
pub spec fn LabBook.reading_of(self, number: Int, bag: Int) -> Reading? {
  @readings.row((number, bag))
}

pub spec fn LabBook.shipment_at(self, number: Int) -> Shipment? { @shipments.row(number) }

pub fn LabBook.own_readings(self, laboratory: Str, number: Int) -> List<BagReading> {
  claim if @has_first_password(laboratory) { fails }

  _ = @own_shipment(laboratory, number)
  @in_testing_order(number)
}

// Closing is final, so leaving bags unread has to be asked for.
pub fn LabBook.close(edit self, tx: Tx, number: Int, allows_unread: Bool) {
  shipment = @shipment(number)
  check_open(shipment)
  unread = shipment.bag_count - @readings.count_under(number)
  if unread > 0 and not allows_unread {
    fail error.conflict("bags without a reading: {unread}", code: "incomplete")
  }

  @shipments.put(number, Shipment { ..shipment, closed_at: tx.now })
}

// This and the next function are the mine's only ways to the readings.
pub fn LabBook.unsealed_readings(self, number: Int) -> List<BagReading> {
  claim succeeds == (@shipments.row(number) is some(shipment) and shipment.closed_at is not none)
  claim if succeeds { @is_testing_order(number, result) }

  if @shipment(number).closed_at is none {
    fail error.conflict("the readings are sealed until the shipment is closed", code: "sealed")
  }

  @in_testing_order(number)
}

// Returns none if the shipment is still open, or the bag wasn't read.
pub fn LabBook.unsealed_reading(self, number: Int, bag: Bag) -> Reading? {
  claim result
    == if @shipments.row(number)?.closed_at is none { none } else { @reading_of(number, bag) }

  if @shipments.get(number)?.closed_at is none { return none }
  @readings.get((number, bag))
}

pub type Status = testing | reported | closed

pub data Progress is Json {
  number: Int,
  status: Status,
  bags: Int,
  bags_read: Int,
  sent_at: Moment,
}

pub fn LabBook.progress(self, number: Int) -> Progress {
  shipment = @shipment(number)
  bags_read = @readings.count_under(number)
  status: Status = match shipment.closed_at {
    some(_) => :closed
    none => if bags_read == shipment.bag_count { :reported } else { :testing }
  }

  Progress { number, status, bags: shipment.bag_count, bags_read, sent_at: shipment.sent_at }
}

// The newest come first.
pub fn LabBook.list_own(self, laboratory: Str, wanted: Wanted) -> Listing<Progress> {
  claim if @has_first_password(laboratory) { fails }

  @check_own_password(laboratory)
  rows = @shipments.all_with_key(it => it.laboratory, laboratory).reversed()
  paging.listing(rows.page(wanted.from, wanted.limit, (number, _) => @progress(number)))
}

// Every laboratory's shipments, each with the id of its laboratory. The newest come first.
pub fn LabBook.list_all(self, wanted: Wanted) -> Listing<(Text, Progress)> {
  paging.listing(@shipments.all().reversed().page(wanted.from, wanted.limit, (number, shipment) => {
    (shipment.laboratory, @progress(number))
  }))
}

pub fn LabBook.numbers_sent_to(self, laboratory: Str) -> List<Int> {
  @shipments.all_with_key(it => it.laboratory, laboratory).keys()
}

// The rest are for `State.rules`, and compare the book with what it was before a change.

pub fn LabBook.only_closes_shipments(self, before: LabBook) -> Bool {
  @shipments.all_changes(before.shipments, (_, was, now) => match (was, now) {
    (none, _) => true
    (some(_), none) => false
    (some(earlier), some(later)) => earlier == Shipment { ..later, closed_at: none }
  })
}

// Whether `rule` is true of each shipment that was just sent or closed.
pub inline fn LabBook.all_changed_shipments(
  self,
  before: LabBook,
  rule: fn(Int, Shipment) -> Bool,
) -> Bool {
  @shipments.all_changes(
    before.shipments,
    (number, _, now) => now is some(shipment) and rule(number, shipment),
  )
}

pub fn LabBook.keeps_readings(self, before: LabBook) -> Bool {
  @readings.all_old_rows(before.readings, _ => false)
}

pub fn LabBook.reads_only_open_bags_of(self, before: LabBook, laboratory: Str) -> Bool {
  @readings.all_changes(before.readings, ((number, bag), _, _) => {
    @shipments.get(number) is some(shipment)
      and shipment.laboratory == laboratory
      and 1 <= bag <= shipment.bag_count
      and shipment.closed_at is none
  })
}

pub fn LabBook.reads_nothing_by_first_password(self, before: LabBook, laboratory: Str) -> Bool {
  @readings.all_changes(before.readings, (_, _, _) => not before.first_passwords.has(laboratory))
}

pub fn LabBook.ends_only_first_password_of(self, before: LabBook, laboratory: Str) -> Bool {
  @first_passwords.all_changes(
    before.first_passwords,
    (id, _, now) => now is not none or id == laboratory,
  )
}
