// What the mine knows and a laboratory mustn't. The tables are private, and each method that reads
// or edits them takes an Engineer.
import error
import server/http
import server/saved_state { Tx }
import server/store
import ./grades { Reference }

// Shows that a request came from one of the mine's own people.
pub check Engineer {}

pub fn engineer(_caller: http.Staff<Text>) -> Engineer { Engineer {} }

pub type MineBook { references: store.Table<Text, Reference> = store.Table() }
pub MineBook is store.Tables

pub fn MineBook.new() -> MineBook { MineBook {} }

pub fn MineBook.add_reference(edit self, _by: Engineer, reference: Reference) {
  if @references.has(reference.name) {
    fail error.conflict("a reference already has that name", code: "taken")
  }

  @references.insert(reference.name, reference)
}

pub fn MineBook.guard_rules(self, before: MineBook, edit tx: Tx) {
  MineBook { references } = self  // A new table won't compile until it's listed here.

  references_stay = references.all_old_rows(before.references, _ => false)
  tx.guard_rule("a reference is never changed or removed", references_stay)
}
