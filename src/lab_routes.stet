// The routes for laboratories. They use only the LabBook, and package.stet keeps it that way.
import json { Json }
import server/http { Request, Response, SignedIn }
import server/verbs { Verbs }
import ./lab_book { BagReading, Progress }
import ./paging { Listing, Wanted }
import ./state { database }

pub fn add_routes(edit router: http.Router<Text>) {
  router.read("GET /lab/shipments", list_shipments)
  router.read("GET /lab/shipments/:number/readings", show_readings)
  router.with(http.Options { max_body: 1 << 20 }, group => {
    group.write("POST /lab/shipments/:number/readings", add_readings)
  })
}

fn list_shipments(caller: SignedIn<Text>, request: Request, wanted: Wanted) -> Listing<Progress> {
  database.read(request, state => state.lab.list_own(caller.id, wanted))
}

data Readings is Json { readings: List<BagReading> }

fn show_readings(caller: SignedIn<Text>, request: Request, number: Int) -> Readings {
  database.read(request, state => Readings { readings: state.lab.own_readings(caller.id, number) })
}

fn add_readings(caller: SignedIn<Text>, request: Request, number: Int, new: Readings) -> Response {
  database.write(request, caller, (state, tx) => {
    state.lab.add_readings(tx, number, new.readings)
    http.json_of(200, state.lab.progress(number))
  })
}
