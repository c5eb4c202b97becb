// Proves that nothing a laboratory is sent depends on what's in a bag. Nothing calls this code.
//
// Each function takes one step in two worlds that have the same LabBook and may differ in all else,
// and shows that a laboratory can't tell them apart afterward. So it can't after any number of
// steps.
import error
import server/saved_state { Tx }
import ./lab_book { BagReading, Progress }
import ./lab_routes { Readings }
import ./mine_book { Ending, Engineer, Order, Outdated }
import ./paging { Listing, Wanted }
import ./state { State }

// The routes in lab_routes.stet, with their inputs. Add a case for each new one.
pub type Ask =
  | list_shipments(Wanted)
  | show_readings(number: Int)
  | add_readings(number: Int, readings: List<BagReading>)

type Answer =
  | shipments(Listing<Progress>)
  | readings(Readings)
  | added(Progress)
  | refused(error.Error)

fn answer(edit state: State, tx: Tx, ask: Ask) -> Answer {
  match ask {
    :list_shipments(wanted) => Answer.shipments(lab_routes.own_shipments(state, tx.user_id, wanted))
    :show_readings(number) => Answer.readings(lab_routes.own_readings(state, tx.user_id, number))
    :add_readings(number, readings) =>
      Answer.added(lab_routes.submit(edit state, tx, number, readings))
  } catch refusal {
    :refused(refusal)
  }
}

// A laboratory gets the same reply or refusal, and leaves the same book.
pub fn replies_tell_nothing(edit one: State, edit other: State, tx: Tx, ask: Ask) -> ProofOnly<Bool>
    fails nothing {
  proved require identical(one.lab, other.lab)
  claim result

  (first, second) = (answer(edit one, tx, ask), answer(edit other, tx, ask))
  proof_only(identical(first, second) and identical(one.lab, other.lab))
}

// Adding a laboratory, and its change of password, leave the same book.
pub fn accounts_tell_nothing(
  edit one: State,
  edit other: State,
  tx: Tx,
  added: Text?,
) -> ProofOnly<Bool> fails nothing {
  proved require identical(one.lab, other.lab)
  claim result

  if added is some(laboratory) {
    one.lab.begin_first_password(laboratory)
    other.lab.begin_first_password(laboratory)
  } else {
    one.lab.end_first_password(tx)
    other.lab.end_first_password(tx)
  }

  proof_only(identical(one.lab, other.lab))
}

// Any two shipments of as many samples look the same, whatever their samples, references and limits
// are, however many are umpire samples, and however each shuffle falls.
pub fn sending_tells_only_the_size(
  edit one: State,
  edit other: State,
  by: Engineer,
  tx: Tx,
  orders: (Order, Order),
) -> ProofOnly<Bool> fails nothing {
  proved require identical(one.lab, other.lab)
  claim result

  if orders.0.laboratory != orders.1.laboratory
      or orders.0.samples.size + orders.0.umpire.size
        != orders.1.samples.size + orders.1.umpire.size {
    return proof_only(true)
  }

  // An order that's refused saves nothing, and only the engineer hears of it.
  _ = one.mine.send(by, edit one.lab, tx, orders.0) catch _ { return proof_only(true) }
  _ = other.mine.send(by, edit other.lab, tx, orders.1) catch _ { return proof_only(true) }
  proof_only(identical(one.lab, other.lab))
}

// Closing works in both worlds or in neither, and looks the same whatever the verdicts are, and
// whether either was voided. Only a closing that needs every bag to be read may fail by itself, or
// one that's refused as outdated, which leaves no trace in the book.
pub fn closing_tells_nothing(
  edit one: State,
  edit other: State,
  by: Engineer,
  tx: Tx,
  number: Int,
  endings: (Ending, Ending),
) -> ProofOnly<Bool> fails nothing {
  proved require identical(one.lab, other.lab)
  claim result

  // `State.rules` sees to it that each shipment has a plan.
  _ = one.mine.plan(by, number) catch _ { return proof_only(true) }
  _ = other.mine.plan(by, number) catch _ { return proof_only(true) }

  spec before = one.lab
  first = try_closing(edit one, by, tx, number, endings.0)
  second = try_closing(edit other, by, tx, number, endings.1)
  are_as_strict = needs_every_bag(endings.0) == needs_every_bag(endings.1)
  proof_only(
    match (first, second) {
      (:closed, :closed) | (:outdated, :outdated) => identical(one.lab, other.lab)
      (:outdated, _) => identical(one.lab, before)
      (_, :outdated) => identical(other.lab, before)
      else => first == second or not are_as_strict
    }
  )
}

fn needs_every_bag(ending: Ending) -> Bool { ending is :judge(allowed) and not allowed.unread_bags }

type Outcome = closed | outdated | refused

fn try_closing(edit state: State, by: Engineer, tx: Tx, number: Int, ending: Ending) -> Outcome {
  state.mine.close(by, edit state.lab, tx, number, ending) catch e {
    return if e is Outdated(_) { :outdated } else { :refused }
  }

  :closed
}
