// The routes for the mine's engineers.
part proofs/mine_routes

import error
import json { Json }
import server/http { Created, Reply, Request, Response, Staff }
import server/verbs { Verbs }
import ./accounts
import ./controls { WholePercent, usual_limits, Limits }
import ./grades { Copper, Figures, Name, Reference }
import ./mine_book { Allowed, Ending, Engineer, Order, Outdated, SampleList, engineer }
import ./mine_replies {
  ListedShipment, PackingList, ReferenceReply, Report, SampleReply, ShipmentReply,
}
import ./paging { Listing, PageSize, Wanted }
import ./records { Record }
import ./state { State, database }
import ./verdict { Reason }

pub fn add_routes(edit router: http.Router<Text>) {
  // No laboratory gets in to any of these.
  claim before http.Router.adds(_, route, _) { route.entry is :staff }

  // allow(mass-assignment): Every field of a reference is copied from its certificate.
  router.write("POST /references", add_reference)

  // allow(mass-assignment): So are both of the figures that correct it.
  router.write("PUT /references/:name*", correct_reference)
  router.read("GET /references", list_references)
  router.with(http.Options { max_body: 2 << 20 }, group => group.write("POST /shipments", send))
  router.read("GET /shipments", list_shipments)
  router.read("GET /shipments/:number/packing-list", show_packing_list)
  router.write("POST /shipments/:number/close", close)
  router.write("POST /shipments/:number/void", void)
  router.read("GET /shipments/:number/report", show_report)
  router.read("GET /samples", list_samples)
  router.read("GET /samples/:name*", show_sample)
  router.read("GET /laboratories/:name", show_record)
}

fn add_reference(caller: Staff<Text>, request: Request, reference: Reference) -> Response {
  database.write(request, caller, (state, _) => {
    state.mine.add_reference(engineer(caller), reference)
    Created(reference).respond()
  })
}

fn correct_reference(
  caller: Staff<Text>,
  request: Request,
  name: http.WithSlashes,
  figures: Figures,
) -> Response {
  database.write(request, caller, (state, _) => {
    by = engineer(caller)
    state.mine.correct_reference(by, name.text, figures)
    reference = state.mine.reference(by, name.text)
    http.json_of(
      200,
      mine_replies.reference_reply(reference, state.mine.earlier_figures(by, name.text)),
    )
  })
}

fn list_references(
  caller: Staff<Text>,
  request: Request,
  wanted: Wanted,
) -> Listing<ReferenceReply> {
  database.read(request, state => {
    by = engineer(caller)
    state.mine.list_references(by, wanted).map(reference => {
      mine_replies.reference_reply(reference, state.mine.earlier_figures(by, reference.name))
    })
  })
}

// Other writers wait while a shipment is sent or closed, so its size has a limit.
const most_samples = 2_000

type ReferenceNames = List<Name> where 1 <= it.size <= 200

data WantedLimits {
  blank: Copper = usual_limits.blank,
  duplicate_percent: WholePercent = usual_limits.duplicate_percent,
}

data NewShipment is Json {
  laboratory: Text,
  samples: List<Name> = [],
  umpire: List<Name> = [],
  references: ReferenceNames,
  limits: WantedLimits = WantedLimits {},
}

fn send(caller: Staff<Text>, request: Request, new: NewShipment) -> Response {
  if not (1 <= new.samples.size + new.umpire.size <= most_samples) {
    refusal = error.bad_request("must have 1 to {most_samples} items, along with those in umpire")
    fail error.with_field(refusal, "samples")
  }

  database.write(request, caller, (state, tx) => {
    by = engineer(caller)
    laboratory = accounts.laboratory_id(tx.members, new.laboratory)
    order = Order {
      laboratory: error.check_field("laboratory", laboratory, "isn't an active laboratory"),
      samples: new.samples,
      umpire: new.umpire,
      references: new.references,
      limits: Limits { blank: new.limits.blank, duplicate_percent: new.limits.duplicate_percent },
    }

    number = state.mine.send(by, edit state.lab, tx, order)
    plan = state.mine.plan(by, number)
    Created(mine_replies.packing_list(number, state.lab.shipment(number), plan)).respond()
  })
}

fn list_shipments(caller: Staff<Text>, request: Request, wanted: Wanted) -> Listing<ShipmentReply> {
  shipments = database.read(request, state => {
    by = engineer(caller)
    state.lab.list_all(wanted).map(((laboratory_id, progress)) => ListedShipment {
      laboratory_id,
      progress,
      is_voided: state.mine.is_voided(by, progress.number),
      is_outdated: not state.mine.outdated_references(by, state.lab, progress.number).is_empty(),
    })
  })

  known = database.members()
  shipments.map(it => mine_replies.shipment_reply(accounts.name_of(known, it.laboratory_id), it))
}

fn show_packing_list(caller: Staff<Text>, request: Request, number: Int) -> PackingList {
  database.read(request, state => {
    plan = state.mine.plan(engineer(caller), number)
    mine_replies.packing_list(number, state.lab.shipment(number), plan)
  })
}

data Closing is http.Query { incomplete: Bool = false, outdated: Bool = false }

fn close(caller: Staff<Text>, request: Request, number: Int, closing: Closing) -> Response {
  allowed = Allowed { unread_bags: closing.incomplete, outdated_figures: closing.outdated }
  end_shipment(caller, request, number, :judge(allowed))
}

data Voiding is Json { reason: Reason }

fn void(caller: Staff<Text>, request: Request, number: Int, voiding: Voiding) -> Response {
  end_shipment(caller, request, number, :void(voiding.reason))
}

fn end_shipment(caller: Staff<Text>, request: Request, number: Int, ending: Ending) -> Response {
  database.write(request, caller, (state, tx) => {
    by = engineer(caller)
    state.mine.close(by, edit state.lab, tx, number, ending) catch Outdated(outdated) {
      // Other refusals fail with an `error.Error`, but its message couldn't name the references.
      // `write` takes a 4xx that's returned as it takes a failure: it discards any edits, and
      // doesn't use up the idempotency key.
      return http.json(409, json.encode(mine_replies.outdated_refusal(outdated)))
    }

    http.json_of(200, report_of(state, by, number))
  })
}

fn show_report(caller: Staff<Text>, request: Request, number: Int) -> Report {
  database.read(request, state => report_of(state, engineer(caller), number))
}

fn report_of(state: State, by: Engineer, number: Int) -> Report {
  opened = state.mine.opened(by, state.lab, number)
  mine_replies.report(number, opened, state.mine.comparisons(by, state.lab, number))
}

data WantedSamples is http.Query {
  status: SampleList,
  from: Text = "",
  limit: PageSize = paging.usual_size,
}

fn list_samples(
  caller: Staff<Text>,
  request: Request,
  query: WantedSamples,
) -> Listing<SampleReply> {
  wanted = Wanted { from: query.from, limit: query.limit }
  database.read(request, state => {
    samples = state.mine.list_samples(engineer(caller), query.status, wanted)
    samples.map(((name, sample)) => mine_replies.sample_reply(name, sample, state.lab))
  })
}

fn show_sample(caller: Staff<Text>, request: Request, name: http.WithSlashes) -> SampleReply {
  database.read(request, state => {
    mine_replies.sample_reply(name.text, state.mine.sample(engineer(caller), name.text), state.lab)
  })
}

data WantedShipments is http.Query { since: Int = 1 }

fn show_record(
  caller: Staff<Text>,
  request: Request,
  name: Str,
  wanted: WantedShipments,
) -> Record {
  laboratory = error.found(accounts.laboratory(database.members(), name)).id
  tally = database.read(request, state => {
    records.tally(state.mine, engineer(caller), state.lab, laboratory, wanted.since)
  })

  known = database.members()
  tally.record(id => accounts.name_of(known, id))
}
