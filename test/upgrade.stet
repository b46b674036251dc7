// Starts the built server on data from before correlations had a `wall`. A scene can't, since it
// doesn't check real password hashes.
import exec
import io
import json { Json }
import ./built_server { Names, log_in, put, start, student }

// The program of that time wrote this, and the log's padding is cut off. It has that time's
// examples, the admin "admin" and the instructor "pat".
const old_store = embed "before-walls/"

data Table is Json { rows: List<json.RawJson> }

fn heat_with_flux() -> Text {
  problem: Text = `{"fluid":"water","geometry":{"shape":"pipe","diameter":0.02,"length":3},`
    + `"speed":1,"fluid_temperature":300,"heat_flux":100000}`
  student().post_json<json.RawJson>("/calculations", problem).text()
}

fn main() {
  io.make_folders("data")
  for (name, contents) in old_store { io.save("data/{name}", contents) }

  var server = start(admin: none)
  _ = log_in("admin").client().get_json<json.RawJson>("/instructors")
  pat = log_in("pat").client()
  for (name, rows) in [("air", 6), ("water", 10)] {
    if pat.get_json<Table>("/fluids/{name}").rows.size != rows { panic("a fluid has changed") }
  }

  names = pat.get_json<Names>("/correlations").names
  if names.size != 7 { panic("a correlation is lost") }
  for name in names {
    shown = pat.get_json<json.RawJson>("/correlations/{name}")
    if not shown.text().contains(`"wall":"temperature"`) { panic("its wall isn't a temperature") }
  }

  reply = heat_with_flux()
  unsolved = json.parse(reply)
  if unsolved.at("outcome").at("status").text() != "no_valid_correlation"
      or reply.count("wall_estimate") != 1
      or reply.contains("trial")
      or reply.count(`{"condition":"wall","needs":"temperature"}`) != 5 {
    panic("an unmarked correlation wasn't rejected for its wall")
  }

  marked =
    pat.get_json<json.RawJson>("/correlations/gnielinski").text().replace("temperature", "either")
  put(pat, "/correlations/gnielinski", marked)

  _ = exec.stop(server, :kill, 0s)
  server = start(admin: none)
  later = heat_with_flux()
  wall = json.parse(later).at("outcome").at("result").at("wall_temperature").float()
  if wall.to_fixed(2) != "326.38" { panic("the marked correlation gave the wrong wall") }
  _ = exec.stop(server, :kill, 0s)
}
