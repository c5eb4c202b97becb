// The routes for the mine's engineers.
import server/http { Created, Reply, Request, Response, Staff }
import server/verbs { Verbs }
import ./grades { Reference }
import ./mine_book { engineer }
import ./state { database }

pub fn add_routes(edit router: http.Router<Text>) {
  // allow(mass-assignment): Every field of a reference is copied from its certificate.
  router.write("POST /references", add_reference)
}

fn add_reference(caller: Staff<Text>, request: Request, reference: Reference) -> Response {
  database.write(request, caller, (state, _) => {
    state.mine.add_reference(engineer(caller), reference)
    Created(reference).respond()
  })
}
