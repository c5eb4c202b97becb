// The helpers that every scene uses. A function that takes a caller makes one request and returns
// the reply, whatever it is. The others set a scene up, and fail it if a request is refused.
import json { Json }
import server/scenarios { Reply, TestClient, anonymous, as_user }

// ---- Accounts

pub fn try_password(name: Str, password: Str) -> Reply {
  anonymous().post("/login", json.object().put("name", name).put("password", password).finish())
}

// An account's first password is its name and then " password".
pub fn log_in(name: Str) -> TestClient {
  as_user(name).with_login(try_password(name, "{name} password"))
}

pub fn add_account(caller: TestClient, name: Str, role: Str) -> Reply {
  body = json.object().put("name", name).put("password", "{name} password").put("role", role)
  caller.post("/accounts", body.finish())
}

pub fn change_password(caller: TestClient, from: Str, to: Str) -> Reply {
  caller.post("/password", json.object().put("password", from).put("new_password", to).finish())
}

pub fn new_engineer(name: Str) -> TestClient {
  expect add_account(log_in("admin"), name, "engineer").status() == 201
  log_in(name)
}

// It has replaced the password that the mine chose.
pub fn new_laboratory(name: Str) -> TestClient {
  expect add_account(log_in("admin"), name, "laboratory").status() == 201
  changed = change_password(log_in(name), "{name} password", "{name}'s own password")
  as_user(name).with_login(changed)
}

// ---- References

// Numbers are given as JSON text, here and in readings, so that a scene can send a bad one.
pub fn register(
  caller: TestClient,
  name: Str,
  copper: Str = "2",
  deviation: Str = "0.05",
) -> Reply {
  body = json.object().put("name", name).raw("copper", copper).raw("deviation", deviation)
  caller.post("/references", body.finish())
}

// ---- Shipments

// A field that's none is left out of the request.
pub data Order is Json {
  laboratory: Text = "acme",
  references: List<Text> = ["R"],
  samples: List<Text>? = none,
}

pub fn send(caller: TestClient, order: Order) -> Reply {
  caller.post("/shipments", json.encode(order))
}

// Each pair is a bag and its copper.
pub fn submit(caller: TestClient, number: Int, readings: [(Int, Text)]) -> Reply {
  caller.post("/lab/shipments/{number}/readings", readings_body(readings))
}

pub fn readings_body(readings: [(Int, Text)]) -> Text {
  items =
    readings.map(((bag, copper)) => json.object().put("bag", bag).raw("copper", copper).finish())
  json.object().raw_list("readings", items).finish()
}

// ---- A mine at work

pub data Mine { erin: TestClient, labs: Map<Text, TestClient> }

// Adds the engineer erin and the laboratories, and registers the reference R, which has a grade of
// 2 and a deviation of 0.05.
pub fn open_mine(laboratories: [Text] = ["acme"]) -> Mine {
  erin = new_engineer("erin")
  expect register(erin, "R").status() == 201
  Mine { erin, labs: Map.of(laboratories, name => (name, new_laboratory(name))) }
}

pub fn Mine.lab(self, name: Str = "acme") -> TestClient {
  @labs.get(name) else panic("it has no account")
}

// ---- Replies

// Its status and its code, as in "409 taken".
pub fn refusal(reply: Reply) -> Text { "{reply.status()} {reply.text_at("error")}" }
