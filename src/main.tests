// These tests run the real server on a simulated network, disk and clock.
import json
import server/scenarios {
  Reply, TestClient, anonymous, as_user, count_writes_containing, kill, start,
}

fn with_server(scene: fn()) {
  scenarios.run(main, settings: ["ADMIN_NAME=admin", "ADMIN_PASSWORD=admin password"], scene)
}

fn log_in(name: Str) -> TestClient {
  as_user(name)
    .with_login(anonymous().post("/login", "name={name}&password={name}+password", :form))
}

fn new_account(name: Str, role: Str) -> Text {
  json.object().put("name", name).put("password", "{name} password").put("role", role).finish()
}

fn add_account(name: Str, role: Str) -> TestClient {
  expect log_in("admin").post("/accounts", new_account(name, role)).status() == 201
  log_in(name)
}

fn refusal(reply: Reply) -> Text { "{reply.status()} {reply.text_at("error")}" }

const mid_grade = `{"name":"CU-2","copper":2,"deviation":0.05}`

test "a reference is registered once, and survives a crash" with scenarios {
  with_server(() => {
    admin = log_in("admin")
    expect anonymous().post("/references", mid_grade).status() == 401
    expect admin.post("/references", mid_grade).status() == 201

    kill()
    start([])
    expect refusal(admin.post("/references", mid_grade.replace(":2,", ":3,"))) == "409 taken"
  })
}

test "a reference with an impossible name, grade or deviation is refused" with scenarios {
  with_server(() => {
    admin = log_in("admin")
    for (good, bad) in [
      ("CU-2", ""),
      ("CU-2", ".."),
      ("CU-2", "CU-2 "),
      (":2,", ":-1,"),
      (":2,", ":100.0001,"),
      (":2,", ":2.00001,"),
      ("0.05", "0"),
    ] {
      expect admin.post("/references", mid_grade.replace(good, bad)).status() == 400
    }
  })
}

test "each role can add only the roles below it" with scenarios {
  with_server(() => {
    (erin, lab) = (add_account("erin", "engineer"), add_account("lab", "laboratory"))
    expect erin.post("/accounts", new_account("other", "laboratory")).status() == 201
    expect refusal(erin.post("/accounts", new_account("Other", "laboratory"))) == "409 taken"
    expect refusal(erin.post("/accounts", new_account("eve", "engineer"))) == "403 outranked"
    expect lab.post("/accounts", new_account("eve", "laboratory")).status() == 403
    expect lab.post("/references", mid_grade).status() == 403
    expect erin.post("/references", mid_grade).status() == 201
    expect count_writes_containing("other password") == 0
  })
}

test "a disabled account is shut out at once" with scenarios {
  with_server(() => {
    erin = add_account("erin", "engineer")
    expect refusal(erin.delete("/accounts/admin")) == "403 outranked"
    expect erin.delete("/accounts/nobody").status() == 404
    expect log_in("admin").delete("/accounts/erin").status() == 204
    expect erin.post("/references", mid_grade).status() == 401
  })
}

test "a laboratory can replace the password that the mine gave it" with scenarios {
  with_server(() => {
    lab = add_account("lab", "laboratory")
    change = `{"password":"lab password","new_password":"only we know this"}`
    expect lab.post("/password", change).status() == 200
    expect anonymous().post("/login", "name=lab&password=lab+password", :form).status() == 401
    expect anonymous().post("/login", "name=lab&password=only+we+know+this", :form).status() == 200
  })
}
