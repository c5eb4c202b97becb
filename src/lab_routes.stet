// The routes for laboratories. They use only the LabBook, and package.stet keeps it that way.
//
// Each handler only passes its inputs to a function below it, which secrecy.stet proves to give
// nothing away. So put any new logic there.
import json { Json }
import server/http { Request, Response, SignedIn }
import server/saved_state { Tx }
import server/verbs { Verbs }
import ./lab_book { BagReading, Progress }
import ./paging { Listing, Wanted }
import ./state { State, database }

pub fn add_routes(edit router: http.Router<Text>) {
  router.read("GET /lab/shipments", list_shipments)
  router.read("GET /lab/shipments/:number/readings", show_readings)
  router.with(http.Options { max_body: 1 << 20 }, group => {
    group.write("POST /lab/shipments/:number/readings", add_readings)
  })
}

// The book refuses a first password too. This does it before the request's inputs are read.
check Laboratory { by: SignedIn<Text> }

Laboratory is verbs.Caller<Text> {
  checks = ["own password"]
  fn admit(take by: SignedIn<Text>, _given: (), edit _tx: verbs.NoDatabase) -> Laboratory {
    database.state().lab.check_own_password(by.id)
    Laboratory { by }
  }
}

fn list_shipments(caller: Laboratory, request: Request, wanted: Wanted) -> Listing<Progress> {
  database.read(request, state => own_shipments(state, caller.by.id, wanted))
}

pub fn own_shipments(state: State, laboratory: Str, wanted: Wanted) -> Listing<Progress> {
  state.lab.list_own(laboratory, wanted)
}

pub data Readings is Json { readings: List<BagReading> }

fn show_readings(caller: Laboratory, request: Request, number: Int) -> Readings {
  database.read(request, state => own_readings(state, caller.by.id, number))
}

pub fn own_readings(state: State, laboratory: Str, number: Int) -> Readings {
  Readings { readings: state.lab.own_readings(laboratory, number) }
}

fn add_readings(caller: Laboratory, request: Request, number: Int, new: Readings) -> Response {
  database.write(request, caller.by, (state, tx) => {
    http.json_of(200, submit(edit state, tx, number, new.readings))
  })
}

pub fn submit(edit state: State, tx: Tx, number: Int, readings: [BagReading]) -> Progress {
  state.lab.add_readings(tx, number, readings)
  state.lab.progress(number)
}
