// Restarts the built server with and without ADMIN_NAME, which a scene can't unset.
//
// It starts in an empty folder, with the program's path in PROGRAM and its address in URL.
import exec
import json { Json }
import settings
import web

data Session is Json { id: Text, token: Text }

fn start(env: List<exec.Variable>) -> exec.Child {
  program = settings.program("PROGRAM") else panic("PROGRAM isn't set")
  options = exec.Start { output: :pipe, error: :inherit, env, overrides: exec.any_environment() }
  :started(server) = exec.start(program, options) else panic("the server didn't start")
  if Exec.stream(server, :output)?.next() is none { panic("the server didn't start") }
  server
}

fn start_as(name: Text) -> exec.Child {
  start([
    exec.Variable { name: "ADMIN_NAME", value: name },
    exec.Variable { name: "ADMIN_PASSWORD", value: "a long password" },
  ])
}

fn log_in(url: Url, name: Str) -> Session {
  login = json.object().put("name", name).put("password", "a long password").finish()
  web.Client { site: web.site(url) }.post_json<Session>("/login", login)
}

fn removal_status(url: Url, by: Session, other: Session) -> u16? {
  api = web.Client { site: web.site(url), auth: web.bearer_from_secret(copy by.token, url) }
  api.send("/instructors/{other.id}", web.Request { method: "DELETE" }).status()
}

fn main() {
  url = settings.url("URL") else panic("URL isn't set")
  var server = start_as("admin")
  _ = exec.stop(server, :kill, 0s)
  server = start_as("second")
  (admin, second) = (log_in(url, "admin"), log_in(url, "second"))

  _ = exec.stop(server, :kill, 0s)
  server = start([])
  if removal_status(url, admin, second) != 403 or removal_status(url, second, admin) != 403 {
    panic("removing an admin wasn't forbidden")
  }

  _ = exec.stop(server, :kill, 0s)
  server = start_as("second")
  if removal_status(url, second, admin) != 204 { panic("the admin wasn't removed") }
  _ = exec.stop(server, :kill, 0s)
}
