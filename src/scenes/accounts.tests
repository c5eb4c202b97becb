// Who can add and disable accounts, how an admin is replaced, and passwords.
import random
import server/scenarios {
  Reply, TestClient, anonymous, as_user, count_writes_containing, kill, start,
}
import /src/main { with_server }
import ./helpers {
  Order, add_account, change_password, log_in, new_engineer, new_laboratory, open_mine, refusal,
  register, send, submit, try_password,
}

with scenarios

test "each role can add only the roles below it" {
  with_server(() => {
    (erin, lab) = (new_engineer("erin"), new_laboratory("acme"))
    expect add_account(erin, "other", "laboratory").status() == 201
    expect refusal(add_account(erin, "Other", "laboratory")) == "409 taken"
    expect refusal(add_account(erin, "eve", "engineer")) == "403 outranked"
    expect add_account(lab, "eve", "laboratory").status() == 403
    expect register(lab, "R").status() == 403
    expect register(erin, "R").status() == 201
    expect count_writes_containing("other password") == 0
  })
}

test "a disabled account is shut out at once" {
  with_server(() => {
    erin = new_engineer("erin")
    expect refusal(erin.delete("/accounts/admin")) == "403 outranked"
    expect erin.delete("/accounts/nobody").status() == 404
    expect log_in("admin").delete("/accounts/erin").status() == 204
    expect register(erin, "R").status() == 401
  })
}

// ---- Replacing an admin

fn restart_with_admin(name: Str, password: Str) {
  start(["ADMIN_NAME={name}", "ADMIN_PASSWORD={password}"])
}

fn is_let_in(session: TestClient) -> Bool {
  status = session.get("/references").status()
  expect status is 200 | 401
  status == 200
}

test "a start that adds an admin shuts out the one before, and any other start changes nothing" {
  with_server(() => {
    (admin, erin) = (log_in("admin"), new_engineer("erin"))
    restart_with_admin("admin", "a new password")
    expect try_password("admin", "admin password").status() == 200
    expect try_password("admin", "a new password").status() == 401

    restart_with_admin("erin", "a new password")
    expect is_let_in(admin) and is_let_in(erin)
    expect try_password("erin", "a new password").status() == 401
    expect refusal(add_account(log_in("erin"), "eve", "engineer")) == "403 outranked"

    restart_with_admin("second", "second password")
    second = log_in("second")
    expect add_account(second, "eve", "engineer").status() == 201
    expect not is_let_in(admin) and is_let_in(erin)
    expect try_password("admin", "admin password").status() == 403

    restart_with_admin("admin", "admin password")
    expect try_password("admin", "admin password").status() == 403
    expect not is_let_in(admin) and is_let_in(second)
  })
}

// A start adds nobody if the name is empty or taken, in any case, or the password is too short.
test "after any starts, the latest admin to be added is the only one, and all others keep working" {
  var rng = random.new(each(0..4))
  with_server(() => {
    (erin, lab) = (new_engineer("erin"), new_laboratory("acme"))
    var admins: List<(Text, TestClient)> = [("admin", log_in("admin"))]
    for _ in 0..12 {
      name =
        ["admin", "Admin", "erin", "acme", "", "ann", "bo", "cy", "di@example.com"][rng.below(9)]
      is_valid = rng.chance(0.8)
      restart_with_admin(name, if is_valid { "{name} password" } else { "short" })
      taken = ["", "erin", "acme"] + admins.map(it => it.0)
      if is_valid and not taken.has(name.lower_ascii()) { admins.push((name, log_in(name))) }

      expect is_let_in(erin) and lab.get("/lab/shipments").status() == 200
      for index, (admin, session) in admins {
        is_latest = index == admins.size - 1
        expect is_let_in(session) == is_latest
        expect try_password(admin, "{admin} password").status() == if is_latest { 200 } else { 403 }
      }
    }
  })
}

test "whatever fails as an admin is replaced, just one of the two can get in" {
  with_server(() => {
    admin = log_in("admin")
    simulate(() => restart_with_admin("second", "second password"))

    // These settings add nobody, so they can't finish what was left half done.
    restart_with_admin("admin", "admin password")
    statuses = ["admin", "second"].map(name => try_password(name, "{name} password").status())
    expect statuses == if is_let_in(admin) { [200, 401] } else { [403, 200] }
  })
}

// ---- Passwords

test "a laboratory can replace the password that the mine gave it" {
  with_server(() => {
    expect add_account(log_in("admin"), "acme", "laboratory").status() == 201
    expect change_password(log_in("acme"), "acme password", "only we know this").status() == 200
    expect anonymous().post("/login", "name=acme&password=acme+password", :form).status() == 401
    expect anonymous().post("/login", "name=acme&password=only+we+know+this", :form).status() == 200
  })
}

test "no account can change its password to the same one, however its accents are encoded" {
  with_server(() => {
    reply = change_password(new_engineer("erin"), "erin password", "río de cobre")
    erin = as_user("erin").with_login(reply)
    (whole, split) = ("río de cobre", "ri\u{301}o de cobre")
    for (from, to) in [(whole, whole), (whole, split), (split, whole)] {
      expect change_password(erin, from, to).status() == 400
    }

    expect change_password(erin, "a wrong guess", "a wrong guess").status() == 403
    expect change_password(log_in("admin"), "admin password", "admin password").status() == 400
  })
}

// erin adds the laboratory acme, and sends it a shipment. It still has the password that she chose.
fn ship_to_new_laboratory() {
  mine = open_mine(laboratories: [])
  expect add_account(mine.erin, "acme", "laboratory").status() == 201
  expect send(mine.erin, Order { samples: ["a"] }).status() == 201
}

fn call_each_route(lab: TestClient, bag: Int) -> List<Reply> {
  [lab.get("/lab/shipments"), lab.get("/lab/shipments/1/readings"), submit(lab, 1, [(bag, "9.9")])]
}

fn is_kept_out(lab: TestClient) -> Bool {
  call_each_route(lab, 1)
    .all(reply => reply.status() == 403 and reply.text_at("error") == "first_password")
}

test "a former engineer can't submit with the password that they chose for a laboratory" {
  with_server(() => {
    ship_to_new_laboratory()
    admin = log_in("admin")
    expect admin.delete("/accounts/erin").status() == 204
    expect is_kept_out(log_in("acme"))
    expect admin.get("/shipments").int_at("items.0.bags_read") == 0
  })
}

test "a new laboratory's routes work once it has really changed its first password" {
  with_server(() => {
    ship_to_new_laboratory()
    first = log_in("acme")
    expect change_password(first, "acme password", "acme password").status() == 400
    expect change_password(first, "a wrong guess", "only we know this").status() == 403
    expect is_kept_out(first)
    expect refusal(first.post("/lab/shipments/9/readings", "\{}")) == "403 first_password"
    expect log_in("acme").post("/logout", "").status() == 204

    kill()
    start([])
    expect is_kept_out(first)
    lab = as_user("acme")
      .with_login(change_password(log_in("acme"), "acme password", "only we know this"))
    expect call_each_route(lab, 1).map(reply => reply.status()) == [200, 200, 200]

    kill()
    start([])
    expect call_each_route(lab, 2).map(reply => reply.status()) == [200, 200, 200]
    expect call_each_route(first, 3).map(reply => reply.status()) == [401, 401, 401]
    expect try_password("acme", "acme password").status() == 401
  })
}

// README.md says that the seal stops here.
test "whoever has a laboratory's second password can see its readings, until it's replaced" {
  with_server(() => {
    mine = open_mine()
    expect send(mine.erin, Order { samples: ["a"] }).status() == 201
    expect submit(mine.lab(), 1, [(1, "1.2345")]).status() == 200
    impostor = as_user("impostor").with_login(try_password("acme", "acme's own password"))
    expect impostor.get("/lab/shipments/1/readings").contains("1.2345")

    expect change_password(mine.lab(), "acme's own password", "only we know this").status() == 200
    expect impostor.get("/lab/shipments/1/readings").status() == 401
    expect try_password("acme", "acme's own password").status() == 401

    // Nor can the mine get back in by making the account again.
    expect mine.erin.delete("/accounts/acme").status() == 204
    expect refusal(add_account(mine.erin, "acme", "laboratory")) == "409 taken"
  })
}
