// Starts the built server for a script, and logs in to it.
import exec
import json { Json }
import settings
import web

data Login is Json { name: Text, password: Text }
data Session is Json { token: Text }

pub const password = "a long password"

// Starts the server, and waits until it says that it's ready.
pub fn start() -> exec.Child {
  program = settings.program("PROGRAM") else panic("PROGRAM isn't set")
  options = exec.Start {
    output: :pipe,
    error: :inherit,
    env: [
      exec.Variable { name: "ADMIN_NAME", value: "admin" },
      exec.Variable { name: "ADMIN_PASSWORD", value: password },
    ],
    overrides: exec.any_environment(),
  }

  :started(server) = exec.start(program, options) else panic("the server didn't start")
  if Exec.stream(server, :output)?.next() is none { panic("the server didn't start") }
  server
}

pub fn log_in(name: Str, given: Str = password) -> web.Client {
  url = settings.url("URL") else panic("URL isn't set")
  var api = web.Client { site: web.site(url) }
  token = api.post_json<Session>("/login", json.encode(Login { name, password: given })).token
  api.auth = web.bearer_from_secret(copy token, url)
  api
}
