// The routes for laboratories. They use only the LabBook, and package.stet keeps it that way.
//
// Each handler only passes its inputs to a function below it, which secrecy.stet proves to give
// nothing away. So put any new logic there.
import json { Json }
import server/http { Request, Response, SignedIn }
import server/saved_state { Tx }
import server/verbs { Verbs }
import ./lab_book { BagReading, Progress }
import ./paging { Listing, Wanted }
import ./state { State, database }

pub fn add_routes(edit router: http.Router<Text>) {
  router.read("GET /lab/shipments", list_shipments)
  router.read("GET /lab/shipments/:number/readings", show_readings)
  router.with(http.Options { max_body: 1 << 20 }, group => {
    group.write("POST /lab/shipments/:number/readings", add_readings)
  })
}

fn list_shipments(caller: SignedIn<Text>, request: Request, wanted: Wanted) -> Listing<Progress> {
  database.read(request, state => own_shipments(state, caller.id, wanted))
}

pub fn own_shipments(state: State, laboratory: Str, wanted: Wanted) -> Listing<Progress> {
  state.lab.list_own(laboratory, wanted)
}

pub data Readings is Json { readings: List<BagReading> }

fn show_readings(caller: SignedIn<Text>, request: Request, number: Int) -> Readings {
  database.read(request, state => own_readings(state, caller.id, number))
}

pub fn own_readings(state: State, laboratory: Str, number: Int) -> Readings {
  Readings { readings: state.lab.own_readings(laboratory, number) }
}

fn add_readings(caller: SignedIn<Text>, request: Request, number: Int, new: Readings) -> Response {
  database.write(request, caller, (state, tx) => {
    http.json_of(200, submit(edit state, tx, number, new.readings))
  })
}

pub fn submit(edit state: State, tx: Tx, number: Int, readings: [BagReading]) -> Progress {
  state.lab.add_readings(tx, number, readings)
  state.lab.progress(number)
}
