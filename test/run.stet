// Runs the largest library that the limits allow through the built server, on a real disk.
import exec
import json { Json }
import unix
import ./built_server { Names, log_in, put, start, student }

data Outcome is Json {
  status: Text,
  correlation: Text? = none,
  alternatives: List<json.RawJson> = [],
}

data Calculation is Json { outcome: Outcome, rounds: List<json.RawJson>, second_working: Bool }

// Something like water, in 1,000 rows.
fn longest_table() -> Text {
  rows = List.filled_by(
    1_000,
    i => json.object()
      .put("temperature", 280.0 + F64(i) / 11.0)
      .put("density", 1000.0 - F64(i) / 27.0)
      .put("viscosity", 0.0014 / (1.0 + F64(i) / 270.0))
      .put("conductivity", 0.58 + F64(i) / 9_999.0)
      .put("specific_heat", 4180.0 + F64(i) / 33.0)
      .finish(),
  )
  `{"rows":[` + rows.join(",") + "]}"
}

// This jumps at Re = 45000, so a flow near there never settles.
const jumps_with_flow = "2+1000*(1+tanh(Re-45000))"

// Under a strong cooling flux, this makes the wall flip between two temperatures.
const jumps_with_wall = "200+100*tanh(99*(.75-mu_over_mu_wall))"

// A tower of powers fills the rest of the formula's 500 bytes.
fn costliest_correlation(wall: Str, formula: Str) -> Text {
  nusselt = "{formula}+0*Pr" + "^.9".repeat((495 - formula.size) / 3)
  ranges = List.filled(20, Text(`{"group":"Re","min":1}`)).join(",")
  `{"shape":"pipe","wall":"`
    + wall
    + `","uncertainty_percent":5,"nusselt":"`
    + nusselt
    + `","ranges":[`
    + ranges
    + "]}"
}

fn calculate(speed: Int, given: Str, value: Int, named: Text?) -> Calculation {
  problem = json.object()
    .put("fluid", "water")
    .object("geometry", json.object().put("shape", "pipe").put("diameter", 0.02).put("length", 3))
    .put("speed", speed)
    .put("fluid_temperature", 350)
    .put(given, value)
    .put("correlation", named)
  student().post_json<Calculation>("/calculations", problem.finish())
}

fn expect_solved(calculation: Calculation, by: Str) {
  outcome = calculation.outcome
  if outcome.status != "solved" or outcome.alternatives.size != 199 { panic("it wasn't solved") }
  if outcome.correlation != by { panic("the wrong correlation solved it") }
}

// This is the most work that a request can take: two workings of 100 rounds, or with a name, four.
fn expect_unsettled(calculation: Calculation) {
  if calculation.second_working { panic("it shows a second working that has no answer") }
  if calculation.outcome.status != "not_settled" or calculation.rounds.size != 100 {
    panic("it didn't take every round")
  }
}

fn main() {
  var server = start(admin: "admin")
  admin = log_in("admin").client()
  put(admin, "/fluids/water", longest_table())
  for number in 0..200 {
    put(admin, "/correlations/{number}", costliest_correlation("temperature", jumps_with_flow))
  }

  _ = exec.stop(server, :kill, 0s)
  server = start(admin: "admin")
  if student().get_json<Names>("/correlations").names.size != 200 { panic("a correlation is lost") }

  // They're all equally uncertain, so the service picks the first by name.
  names: List<Text?> = [none, "99"]
  for named in names {
    expect_solved(calculate(5, "wall_temperature", 290, named), by: named else "0")
    expect_unsettled(calculate(1, "wall_temperature", 290, named))
  }

  for number in 0..200 {
    put(admin, "/correlations/{number}", costliest_correlation("flux", jumps_with_wall))
  }

  for named in names {
    expect_solved(calculate(1, "heat_flux", 1_000, named), by: named else "0")
    expect_unsettled(calculate(1, "heat_flux", -100_000, named))
  }

  // On Windows, :term is a kill.
  stopped = exec.stop(server, :term, 10s)
  if stopped is not :exited(0) and Process.system() is not :windows {
    panic("the server didn't stop cleanly")
  }
}
