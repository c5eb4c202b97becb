// The stored data. Each change is synced to a log on disk before its response is sent.
import server/saved_state { Tx }
import server/store
import ./lab_book { LabBook }
import ./mine_book { MineBook }

pub type State { pub lab: LabBook = LabBook(), pub mine: MineBook = MineBook() }
pub State is store.Tables

pub const database = saved_state.Database<State>.new()

pub State is saved_state.Stored {
  keeps_members = true

  // This runs after every change, whichever route made it. If a rule is broken, nothing is saved.
  fn rules(before: State, after: State, edit tx: Tx) {
    State { lab, mine } = after
    lab.guard_rules(before.lab, edit tx)
    mine.guard_rules(before.mine, lab, edit tx)
  }
}
