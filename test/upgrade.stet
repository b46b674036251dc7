// Starts the built server on data from before correlations had a `wall`. A scene can't, since it
// doesn't check real password hashes.
//
// It starts in an empty folder, with the program's path in PROGRAM and its address in URL.
import exec
import io
import json { Json }
import settings
import web

// The program of that time wrote this, and the log's padding is cut off. It has that time's
// examples, the admin "admin" and the instructor "pat".
const old_store = embed "before-walls/"

data Session is Json { token: Text }
data Names is Json { names: List<Text> }
data Table is Json { rows: List<json.RawJson> }

fn start() -> exec.Child {
  program = settings.program("PROGRAM") else panic("PROGRAM isn't set")
  options = exec.Start { output: :pipe, error: :inherit, overrides: exec.any_environment() }
  :started(server) = exec.start(program, options) else panic("the server didn't start")
  if Exec.stream(server, :output)?.next() is none { panic("the server didn't start") }
  server
}

fn log_in(url: Url, name: Str) -> web.Client {
  login = json.object().put("name", name).put("password", "{name} password").finish()
  token = web.Client { site: web.site(url) }.post_json<Session>("/login", login).token
  web.Client { site: web.site(url), auth: web.bearer_from_secret(copy token, url) }
}

fn heat_with_flux(url: Url) -> Text {
  problem: Text = `{"fluid":"water","geometry":{"shape":"pipe","diameter":0.02,"length":3},`
    + `"speed":1,"fluid_temperature":300,"heat_flux":100000}`
  web.Client { site: web.site(url) }.post_json<json.RawJson>("/calculations", problem).text()
}

fn main() {
  io.make_folders("data")
  for (name, contents) in old_store { io.save("data/{name}", contents) }

  url = settings.url("URL") else panic("URL isn't set")
  var server = start()
  _ = log_in(url, "admin").get_json<json.RawJson>("/instructors")
  pat = log_in(url, "pat")
  for (name, rows) in [("air", 6), ("water", 10)] {
    if pat.get_json<Table>("/fluids/{name}").rows.size != rows { panic("a fluid has changed") }
  }

  names = pat.get_json<Names>("/correlations").names
  if names.size != 7 { panic("a correlation is lost") }
  for name in names {
    shown = pat.get_json<json.RawJson>("/correlations/{name}")
    if not shown.text().contains(`"wall":"temperature"`) { panic("its wall isn't a temperature") }
  }

  reply = heat_with_flux(url)
  unsolved = json.parse(reply)
  if unsolved.at("outcome").at("status").text() != "no_valid_correlation"
      or reply.count("wall_estimate") != 1
      or reply.contains("trial")
      or reply.count(`{"condition":"wall","needs":"temperature"}`) != 5 {
    panic("an unmarked correlation wasn't rejected for its wall")
  }

  marked =
    pat.get_json<json.RawJson>("/correlations/gnielinski").text().replace("temperature", "either")
  _ = pat.request("/correlations/gnielinski", web.Request {
    method: "PUT",
    body: :bytes("application/json", copy marked.bytes),
  })

  _ = exec.stop(server, :kill, 0s)
  server = start()
  later = heat_with_flux(url)
  wall = json.parse(later).at("outcome").at("result").at("wall_temperature").float()
  if wall.to_fixed(2) != "326.38" { panic("the marked correlation gave the wrong wall") }
  _ = exec.stop(server, :kill, 0s)
}
