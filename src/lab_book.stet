// All that a laboratory may know: which shipments are its own, and how many bags each has. Nothing
// here depends on what's in a bag.
import error
import server/saved_state { Tx }
import server/store

// `laboratory` is the id of its account.
pub data Shipment { laboratory: Text, bag_count: Size, sent_at: Moment }

pub type LabBook { shipments: store.Table<Int, Shipment> = store.Table() }
pub LabBook is store.Tables

pub fn LabBook.new() -> LabBook { LabBook {} }

// Returns the shipment's number.
pub fn LabBook.add_shipment(edit self, tx: Tx, laboratory: Str, bag_count: Size) -> Int {
  number = @shipments.size() + 1
  @shipments.insert(number, Shipment { laboratory, bag_count, sent_at: tx.now })
  number
}

pub fn LabBook.shipment(self, number: Int) -> Shipment { error.found(@shipments.get(number)) }

pub fn LabBook.guard_rules(self, before: LabBook, edit tx: Tx) {
  LabBook { shipments } = self  // A new table won't compile until it's listed here.

  shipments_stay = shipments.all_old_rows(before.shipments, _ => false)
  tx.guard_rule("a shipment is never changed or removed", shipments_stay)
}
