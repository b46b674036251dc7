// Starts and calls the built server, for the scripts in this folder. Each script starts in an empty
// folder, with the program's path in PROGRAM and its address in URL.
import exec
import json { Json }
import settings
import web

pub data Session is Json { id: Text, token: Text }
pub data Names is Json { names: List<Text> }

fn password_of(name: Str) -> Text { "{name} password" }
fn address() -> Url { settings.url("URL") else panic("URL isn't set") }

// Starts the server with this ADMIN_NAME, or with it unset, and waits until it says that it's
// ready.
pub fn start(admin: Text?) -> exec.Child {
  var env = List<exec.Variable>()
  if admin is some(name) {
    env.push(exec.Variable { name: "ADMIN_NAME", value: name })
    env.push(exec.Variable { name: "ADMIN_PASSWORD", value: password_of(name) })
  }

  program = settings.program("PROGRAM") else panic("PROGRAM isn't set")
  options = exec.Start { output: :pipe, error: :inherit, env, overrides: exec.any_environment() }
  :started(server) = exec.start(program, options) else panic("the server didn't start")
  if Exec.stream(server, :output)?.next() is none { panic("the server didn't start") }
  server
}

pub fn student() -> web.Client { web.Client { site: web.site(address()) } }

pub fn log_in(name: Str) -> Session {
  login = json.object().put("name", name).put("password", password_of(name)).finish()
  student().post_json<Session>("/login", login)
}

pub fn Session.client(self) -> web.Client {
  web.Client { site: web.site(address()), auth: web.bearer_from_secret(copy @token, address()) }
}

pub fn put(client: web.Client, path: Url, body: Str) {
  _ = client.request(path, web.Request {
    method: "PUT",
    body: :bytes("application/json", copy body.bytes),
  })
}
