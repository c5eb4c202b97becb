// These tests run the real server on a simulated network, disk and clock.
import server/scenarios { Reply, TestClient, anonymous, as_user, kill, start }

fn with_server(scene: fn()) {
  scenarios.run(main, settings: ["ADMIN_NAME=admin", "ADMIN_PASSWORD=admin password"], scene)
}

fn log_in(name: Str) -> TestClient {
  as_user(name)
    .with_login(anonymous().post("/login", "name={name}&password={name}+password", :form))
}

fn refusal(reply: Reply) -> Text { "{reply.status()} {reply.text_at("error")}" }

const mid_grade = `{"name":"CU-2","copper":2,"deviation":0.05}`

test "a reference is registered once, and survives a crash" with scenarios {
  with_server(() => {
    admin = log_in("admin")
    expect anonymous().post("/references", mid_grade).status() == 401
    expect admin.post("/references", mid_grade).status() == 201

    kill()
    start([])
    expect refusal(admin.post("/references", mid_grade.replace(":2,", ":3,"))) == "409 taken"
  })
}

test "a reference with an impossible name, grade or deviation is refused" with scenarios {
  with_server(() => {
    admin = log_in("admin")
    for (good, bad) in [
      ("CU-2", ""),
      ("CU-2", ".."),
      ("CU-2", "CU-2 "),
      (":2,", ":-1,"),
      (":2,", ":100.0001,"),
      (":2,", ":2.00001,"),
      ("0.05", "0"),
    ] {
      expect admin.post("/references", mid_grade.replace(good, bad)).status() == 400
    }
  })
}
