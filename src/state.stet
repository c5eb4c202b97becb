// The stored data. Each change is synced to a log on disk before its response is sent.
import server/saved_state { Tx }
import server/store
import ./lab_book { LabBook }
import ./mine_book { MineBook }

pub data State { pub lab: LabBook = LabBook(), pub mine: MineBook = MineBook() }
pub State is store.Tables

pub const database = saved_state.Database<State>.new()

pub State is saved_state.Stored {
  keeps_members = true

  // This runs after every change, whichever route made it. If a rule is broken, nothing is saved.
  fn rules(before: State, after: State, edit tx: Tx) {
    State { lab, mine } = after

    closes_once = tx.keeps_rule(
      "a shipment changes only by being closed, once",
      lab.only_closes_shipments(before.lab),
    )
    proved require closes_once

    readings_stay =
      tx.keeps_rule("a reading is never changed or erased", lab.keeps_readings(before.lab))
    proved require readings_stay

    records_stay = tx.keeps_rule(
      "a plan or a verdict is never changed or removed",
      mine.keeps_records(before.mine),
    )
    proved require records_stay

    figures_stay = tx.keeps_rule(
      "a reference keeps its name, and all the figures that it has had",
      mine.keeps_figures(before.mine),
    )
    proved require figures_stay

    names_are_allowed = tx.keeps_rule(
      "a new name is plainly spelled, and a path can reach it",
      mine.adds_only_allowed_names(before.mine),
    )
    proved require names_are_allowed

    histories_grow =
      tx.keeps_rule("a sample's history only grows", mine.keeps_histories(before.mine))
    proved require histories_grow

    accepted_stays = tx.keeps_rule("an accepted reading is final", mine.keeps_accepted(before.mine))
    proved require accepted_stays

    read_by_own_laboratory = tx.keeps_rule(
      "only the laboratory that was sent a bag can read it, while it's open",
      lab.reads_only_open_bags_of(before.lab, tx.user_id),
    )
    proved require read_by_own_laboratory

    read_by_own_password = tx.keeps_rule(
      "a laboratory submits nothing until it has changed its first password",
      lab.reads_nothing_by_first_password(before.lab, tx.user_id),
    )
    proved require read_by_own_password

    changed_by_laboratory = tx.keeps_rule(
      "a first password is replaced only from the laboratory's own account",
      lab.ends_only_first_password_of(before.lab, tx.user_id),
    )
    proved require changed_by_laboratory

    sent_when_due = tx.keeps_rule(
      "a sample is sent again only if it's due a repeat",
      mine.sends_only_due_samples(before.mine),
    )
    proved require sent_when_due

    judged_on_closing = tx.keeps_rule(
      "a verdict is saved only as its shipment closes",
      mine.judges_on_closing(before.mine, lab, before.lab),
    )
    proved require judged_on_closing

    verdicts_followed = tx.keeps_rule(
      "a sample's status and reading follow the verdict on its own bag",
      mine.follows_verdicts(before.mine, lab),
    )
    proved require verdicts_followed

    voided_is_refused = tx.keeps_rule(
      "nothing is accepted from a voided shipment",
      mine.accepts_nothing_voided(before.mine),
    )
    proved require voided_is_refused

    umpired_when_due = tx.keeps_rule(
      "an accepted sample is umpired only by another laboratory, and by one at a time",
      mine.umpires_only_due_samples(before.mine, lab),
    )
    proved require umpired_when_due

    comparisons_followed = tx.keeps_rule(
      "a comparison follows the verdict on the umpire's bag",
      mine.compares_by_verdicts(before.mine, lab),
    )
    proved require comparisons_followed

    none_left_behind = tx.keeps_rule(
      "sending or closing a shipment leaves none of its samples behind",
      mine.accounts_for_shipments(lab, before.lab),
    )
    proved require none_left_behind

    // This is only proved, since to test it would be to judge each shipment twice.
    if not tx.skips_proof {
      proved require mine.judges_fairly(before.mine, lab)
    }
  }
}
