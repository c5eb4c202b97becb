// The helpers that every scene uses. A function that takes a caller makes one request and returns
// the reply, whatever it is. The others set a scene up, and fail it if a request is refused.
import json { Json }
import server/scenarios { Reply, TestClient, anonymous, as_user }

// ---- Accounts

pub fn try_password(name: Str, password: Str) -> Reply {
  anonymous().post("/login", json.object().put("name", name).put("password", password).finish())
}

// An account's first password is its name and then " password".
pub fn log_in(name: Str) -> TestClient {
  as_user(name).with_login(try_password(name, "{name} password"))
}

pub fn add_account(caller: TestClient, name: Str, role: Str) -> Reply {
  body = json.object().put("name", name).put("password", "{name} password").put("role", role)
  caller.post("/accounts", body.finish())
}

pub fn change_password(caller: TestClient, from: Str, to: Str) -> Reply {
  caller.post("/password", json.object().put("password", from).put("new_password", to).finish())
}

pub fn new_engineer(name: Str) -> TestClient {
  expect add_account(log_in("admin"), name, "engineer").status() == 201
  log_in(name)
}

// It has replaced the password that the mine chose.
pub fn new_laboratory(name: Str) -> TestClient {
  expect add_account(log_in("admin"), name, "laboratory").status() == 201
  changed = change_password(log_in(name), "{name} password", "{name}'s own password")
  as_user(name).with_login(changed)
}

// ---- References

// Numbers are given as JSON text, here and in readings, so that a scene can send a bad one.
pub fn register(
  caller: TestClient,
  name: Str,
  copper: Str = "2",
  deviation: Str = "0.05",
) -> Reply {
  body = json.object().put("name", name).raw("copper", copper).raw("deviation", deviation)
  caller.post("/references", body.finish())
}

pub fn correct(caller: TestClient, name: Str, copper: Str, deviation: Str = "0.05") -> Reply {
  caller.put("/references/{name.percent_encode()}", figures(copper, deviation))
}

pub fn figures(copper: Str, deviation: Str) -> Text {
  json.object().raw("copper", copper).raw("deviation", deviation).finish()
}

// ---- Shipments

pub type Grade = Decimal(4)

// In these two, a field that's none is left out of the request.
pub data Limits { blank: Grade? = none, duplicate_percent: Int? = none }

pub data Order is Json {
  laboratory: Text = "acme",
  references: List<Text> = ["R"],
  samples: List<Text>? = none,
  umpire: List<Text>? = none,
  limits: Limits? = none,
}

pub fn numbered_names(prefix: Str, count: Size) -> List<Text> {
  List.filled_by(count, i => "{prefix}{i}")
}

pub fn send(caller: TestClient, order: Order) -> Reply {
  caller.post("/shipments", json.encode(order))
}

// Each pair is a bag and its copper.
pub fn submit(caller: TestClient, number: Int, readings: [(Int, Text)]) -> Reply {
  caller.post("/lab/shipments/{number}/readings", readings_body(readings))
}

pub fn readings_body(readings: [(Int, Text)]) -> Text {
  items =
    readings.map(((bag, copper)) => json.object().put("bag", bag).raw("copper", copper).finish())
  json.object().raw_list("readings", items).finish()
}

// A flag that's none is left out of the query.
pub fn close(
  caller: TestClient,
  number: Int,
  incomplete: Bool? = none,
  outdated: Bool? = none,
) -> Reply {
  flags = [("incomplete", incomplete), ("outdated", outdated)].filter_map(
    ((name, flag)) => flag.map(it => "{name}={it}")
  )
  query = if flags.is_empty() { "" } else { "?{flags.join("&")}" }
  caller.post("/shipments/{number}/close{query}", "")
}

pub fn void(caller: TestClient, number: Int, reason: Str = "list leaked") -> Reply {
  caller.post("/shipments/{number}/void", json.object().put("reason", reason).finish())
}

pub fn with_key(caller: TestClient, key: Str) -> TestClient {
  caller.with_header("idempotency-key", key)
}

// ---- Packing lists and runs

pub data Packed { bag: Int, kind: Text, name: Text = "" }

data PackingList is Json { number: Int, bags: List<Packed> }

pub data Shipment { laboratory: Text, number: Int, bags: List<Packed> }

// Takes a reply that's a packing list, which doesn't name the laboratory.
pub fn shipment_in(reply: Reply, laboratory: Str = "acme") -> Shipment {
  packing = json.try_decode<PackingList>(reply.body) else panic("that isn't a packing list")
  Shipment { laboratory, number: packing.number, bags: packing.bags }
}

// The samples that have a duplicate, and those that don't, each sorted by name. Which are split is
// left to chance.
pub fn Shipment.split_and_whole(self) -> (List<Text>, List<Text>) {
  split = @names_of("duplicate")
  (split, @names_of("sample").filter(name => not split.has(name)))
}

// The names on the bags of that kind, sorted.
pub fn Shipment.names_of(self, kind: Str) -> List<Text> {
  @bags.filter(it => it.kind == kind).map(it => it.name).sorted()
}

// Each word of `run` is a bag and its reading, in testing order: `blank=0`, `ref=2` for any
// reference, `a=1.2` for the sample or the reference a, or `dup=1.2` for a duplicate. A bare `dup`
// reads the same as its sample, whichever was split.
pub fn Shipment.readings(self, run: Str) -> List<(Int, Text)> {
  var left = copy @bags, readings = List<(Int, Text)>()
  for word in run.words() {
    (label, copper) = word.cut('=')
    packed =
      left.remove(left.find_where(it => it.has_label(label)) else panic("there's no such bag"))
    readings.push((packed.bag, copper else reading_in(run, packed.name)))
  }

  readings
}

fn Packed.has_label(self, label: Str) -> Bool {
  match @kind {
    "reference" => label == "ref" or label == @name
    "duplicate" => label == "dup"
    "blank" => label == "blank"
    else => label == @name
  }
}

fn reading_in(run: Str, sample: Str) -> Text {
  word = run.words().first_where(it => it.starts_with("{sample}=")) else panic("it wasn't read")
  word.trim_prefix("{sample}=")
}

// The words of a run in which each of these samples reads 1.
pub fn each_reading_1(samples: [Text]) -> Text { samples.map(name => "{name}=1").join(" ") }

// A run of the samples A to E, in which they all read `copper`. The last comes after the second
// reference.
pub fn run_of_five(copper: Str = "0.5", second_reference: Str = "2") -> Text {
  "A={copper} ref=2 B={copper} dup C={copper} blank=0 D={copper} ref={second_reference} E={copper}"
}

pub const five_samples: List<Text> = ["A", "B", "C", "D", "E"]

// ---- A mine at work

pub data Mine { erin: TestClient, labs: Map<Text, TestClient> }

// Adds the engineer erin and the laboratories, and registers the reference R with a deviation of
// 0.05.
pub fn open_mine(laboratories: [Text] = ["acme"], grade_of_r: Str = "2") -> Mine {
  erin = new_engineer("erin")
  expect register(erin, "R", grade_of_r).status() == 201
  Mine { erin, labs: Map.of(laboratories, name => (name, new_laboratory(name))) }
}

pub fn Mine.lab(self, name: Str = "acme") -> TestClient {
  @labs.get(name) else panic("it has no account")
}

pub fn Mine.ship(self, order: Order) -> Shipment {
  reply = send(@erin, order)
  expect reply.status() == 201
  shipment_in(reply, order.laboratory)
}

pub fn Mine.read(self, shipment: Shipment, run: Str) {
  expect submit(@lab(shipment.laboratory), shipment.number, shipment.readings(run)).status() == 200
}

pub fn Mine.ship_and_read(self, order: Order, run: Str) { @read(@ship(order), run) }

// Ships the order, reads it and closes it. Returns the report.
pub fn Mine.assay(self, order: Order, run: Str, incomplete: Bool? = none) -> Reply {
  shipment = @ship(order)
  @read(shipment, run)
  report = close(@erin, shipment.number, incomplete)
  expect report.status() == 200
  report
}

// The names of the samples that have that status, with spaces between them.
pub fn Mine.samples(self, status: Str) -> Text { names_in(@erin.get("/samples?status={status}")) }

// `path` is a laboratory's name, and any query.
pub fn Mine.record(self, path: Str) -> Reply {
  reply = @erin.get("/laboratories/{path}")
  expect reply.status() == 200
  reply
}

// ---- The shipments that the scenes of umpires start from, which have to be sent in this order

pub const three_laboratories: List<Text> = ["acme", "best", "core"]

// In shipment 1, acme's readings of A to D are accepted. Returns the report.
pub fn Mine.accept_four(self) -> Reply {
  run = "ref=2.02 A=1 B=7 C=0.002 D=0.95 dup blank=0 ref=2.05"
  @assay(Order { samples: ["A", "B", "C", "D"] }, run)
}

// In shipment 2, best reads those four again, and the new sample E. It disagrees about B. The
// shipment is left open.
pub fn Mine.umpire_four(self, d: Str = "1.05") -> Shipment {
  shipment = @ship(Order { laboratory: "best", samples: ["E"], umpire: ["D", "B", "A", "C"] })
  @read(shipment, "ref=2 A=1.05 B=10 C=0.012 D={d} E=0.5 dup blank=0 ref=2")
  shipment
}

// core umpires B in shipment 3, which fails, and in 4, which is voided. Returns their reports.
pub fn Mine.umpire_b_in_vain(self) -> List<Reply> {
  order = Order { laboratory: "core", umpire: ["B"] }
  held = @assay(order, "ref=3 B=7.1 dup blank=0 ref=3")
  @ship_and_read(order, good_run_of_b)
  [held, void(@erin, 4)]
}

pub const good_run_of_b = "ref=2 B=7.1 dup blank=0 ref=2"

// ---- Replies

// Its status and its code, as in "409 taken".
pub fn refusal(reply: Reply) -> Text { "{reply.status()} {reply.text_at("error")}" }

// The same and then the field that it's about, as in "409 accepted samples[0]".
pub fn field_refusal(reply: Reply) -> Text { "{refusal(reply)} {reply.text_at("field")}" }

data Named { name: Text }
data Names is Json { items: List<Named> }

// The names in a list, with spaces between them.
pub fn names_in(reply: Reply) -> Text {
  json.decode<Names>(reply.body).items.map(it => it.name).join(" ")
}

// A record's counts of shipments, of released samples and of repeats.
pub fn counts_in(record: Reply) -> List<Int> {
  ["shipments", "released", "repeats"].map(field => record.int_at(field))
}

pub data Line { bag: Int, kind: Text, name: Text = "", copper: Grade, check: Text, held: Bool }
pub data Finding { kind: Text, bags: List<Int>, message: Text }
pub data Comparison { name: Text, accepted: Grade, copper: Grade?, result: Text }

pub data Report is Json {
  number: Int,
  released: List<Text>,
  repeats: List<Text>,
  findings: List<Finding>,
  readings: List<Line>,
  comparisons: List<Comparison>,
}

pub fn report_in(reply: Reply) -> Report { json.decode<Report>(reply.body) }

// Each finding's kind and the turns of its bags, counted from 1, as in "swap [1, 3], voided []".
pub fn findings_in(reply: Reply) -> Text {
  report = report_in(reply)
  bags = report.readings.map(it => it.bag)
  report.findings
    .map(it => {
      "{it.kind} {it.bags.map(bag => (bags.find(bag) else panic("it wasn't read")) + 1)}"
    })
    .join(", ")
}
