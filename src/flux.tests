// Problems with a uniform heat flux. The expected numbers were worked out apart from the program.
import json
import ./correlation { Correlation }
import ./flow { Geometry, Pipe, Plate, Problem, Transfer }
import ./samples
import ./selection { Library }
import ./solver { Answer, Calculation }

fn water_in_pipe(
  speed: F64,
  inlet: F64,
  flux: F64,
  library: Library = samples.library(),
) -> Calculation {
  geometry = Geometry.pipe(Pipe { diameter: 0.02, length: 3.0 })
  problem = Problem { geometry, speed, fluid_temperature: inlet, heat_flux: flux }
  solver.solve(samples.water(), library, problem)
}

fn air_over_plate(from: F64, flux: F64) -> Calculation {
  geometry = Geometry.plate(Plate { length: 0.5, width: 2.0 })
  problem = Problem { geometry, speed: 5.0, fluid_temperature: from, heat_flux: flux }
  solver.solve(samples.air(), samples.library(), problem)
}

fn answer_of(calculation: Calculation) -> Answer {
  :solved(answer) = calculation.outcome else panic("there's no answer")
  answer
}

fn rounded(value: F64?) -> Text { value?.to_fixed(2) else "none" }

// The heat rate, and the temperatures of the outlet, the wall and the outlet's wall.
fn summary(transfer: Transfer) -> Text {
  Transfer { heat_rate, outlet_temperature, wall_temperature, outlet_wall_temperature, .. } =
    transfer
  [some(heat_rate), outlet_temperature, wall_temperature, outlet_wall_temperature].map(rounded)
    .join(" ")
}

fn failure(calculation: Calculation, name: Str) -> Text {
  json.encode(calculation.rejected.first_where(found => found.correlation == name)?.failed)
}

test "a heated pipe's wall is found, and so is each alternative's" {
  calculation = water_in_pipe(speed: 1.0, inlet: 300.0, flux: 1e5)
  answer = answer_of(calculation)
  expect answer.correlation == "gnielinski" and calculation.rounds.size == 4
  expect summary(answer.result) == "18849.56 314.40 326.38 333.58" and answer.warnings.is_empty()
  compared = answer.alternatives.map(other => {
    wall = rounded(other.result.wall_temperature)
    "{other.correlation} {rounded(other.difference_percent)} {wall}"
  })

  expect compared == ["dittus-boelter-heating -8.57 328.18", "sieder-tate 1.33 326.13"]
  expect failure(calculation, "hausen") == `{"condition":"wall","needs":"temperature"}`
  expect failure(calculation, "plate-laminar") == `{"condition":"shape","needs":"plate"}`
}

test "the wall's viscosity follows the wall's estimate" {
  library = samples.library(samples.correlation_names().filter(name => name != "gnielinski"))
  calculation = water_in_pipe(1.0, 300.0, 1e5, library)
  answer = answer_of(calculation)
  expect answer.correlation == "sieder-tate" and rounded(answer.result.wall_temperature) == "326.14"
  ratios = calculation.rounds.map(round => round.conditions.groups.viscosity_ratio)
  expect ratios.size == 6 and ratios[0] == 1.0 and ratios[5]?.to_fixed(4) == "1.4146"
}

test "there's no answer if the fluid's estimate settles but the wall's doesn't" {
  flipping = any_pipe("200 + 100 * tanh(99 * (0.75 - mu_over_mu_wall))")
  Calculation { outcome, rounds, .. } =
    water_in_pipe(1.0, 350.0, -1e5, Map.of_pairs([("flipping", flipping)]))
  expect outcome is :not_settled and rounds.size == 100
  expect rounds[98].properties.temperature.is_near(rounds[99].properties.temperature, 1e-9)
}

test "a negative flux cools the fluid" {
  calculation = water_in_pipe(speed: 1.0, inlet: 340.0, flux: -1e5)
  expect summary(answer_of(calculation).result) == "-18849.56 325.36 316.92 309.60"
  expect failure(calculation, "dittus-boelter-heating").contains("direction")
}

test "a flux of zero neither heats nor cools" {
  calculation = water_in_pipe(speed: 1.0, inlet: 300.0, flux: 0.0)
  expect summary(answer_of(calculation).result) == "0.00 300.00 300.00 300.00"
  expect calculation.rounds.size == 1
  expect failure(calculation, "dittus-boelter-heating").contains("direction")
  expect failure(calculation, "dittus-boelter-cooling").contains("direction")
}

test "a flux may take the wall beyond the table, but not the mean" {
  hot = water_in_pipe(speed: 1.0, inlet: 300.0, flux: 3e5)
  expect summary(answer_of(hot).result) == "56548.67 343.19 372.02 393.61"
  [warning] = answer_of(hot).warnings else panic("there's one warning")
  expect warning.place is :wall and rounded(warning.temperature) == "393.61"
  expect failure(hot, "sieder-tate").contains("known_value")

  hotter = water_in_pipe(speed: 1.0, inlet: 300.0, flux: 1e6)
  expect hotter.outcome is :outside_table(outside) and rounded(outside.temperature) == "371.41"
}

test "a pipe's mean that's beyond the table is blamed on the flux, and not on the correlations" {
  problem = samples.pipe_under_flux(speed: 0.04, inlet: 300.0, flux: 5e4)
  names: List<Text?> = [none, "dittus-boelter-heating", "pipe-laminar-flux"]
  calculation = solver.solve(samples.water(), samples.library(), problem, each(names))
  expect calculation.rounds is [_, _, last] and last.trial?.is_valid == false
  expect calculation.outcome is :outside_table(outside)
    and rounded(outside.temperature) == "389.26"
    and (outside.lowest, outside.highest) == (280.0, 370.0)
}

// Gnielinski's formula is negative at the inlet, and Sieder-Tate's wall leaves the table.
test "a working that stops at a round with no trial hasn't come to rest, whatever its flux" {
  problem = samples.pipe_under_flux(speed: 0.04, inlet: 300.0, flux: 5e4)
  calculation =
    solver.solve(samples.water(), samples.library(), problem, each("gnielinski", "sieder-tate"))
  expect calculation.outcome is :named_not_valid and calculation.rounds.last()?.trial is none
}

test "a laminar pipe gets the formula for a flux" {
  calculation = water_in_pipe(speed: 0.05, inlet: 300.0, flux: 5e3)
  answer = answer_of(calculation)
  expect answer.correlation == "pipe-laminar-flux" and answer.result.nusselt.to_fixed(3) == "6.952"
  expect summary(answer.result) == "942.48 314.40 330.26 337.46" and answer.alternatives.is_empty()
  expect calculation.rounds.last()?.conditions.groups.reynolds.round() == 1348.0
  expect failure(calculation, "hausen") == `{"condition":"wall","needs":"temperature"}`
}

test "a plate settles at its film temperature" {
  calculation = air_over_plate(from: 300.0, flux: 1e3)
  [_, _, _, last] = calculation.rounds else panic("it takes four rounds")
  expect rounded(last.properties.temperature) == "339.78"
  expect last.conditions.groups.reynolds.round() == 126_488.0
  expect answer_of(calculation).correlation == "plate-laminar-flux"
  expect summary(answer_of(calculation).result) == "1000.00 none 379.57 none"
}

test "a plate whose fluid is beyond the table starts at its edge" {
  calculation = air_over_plate(from: 240.0, flux: 1e3)
  (first, answer) = (calculation.rounds[0], answer_of(calculation))
  expect first.properties.temperature == 250.0 and first.wall_estimate == 240.0
  expect rounded(answer.result.wall_temperature) == "318.66"
  expect answer.warnings is [only] and only.place is :fluid and only.temperature == 240.0

  weak = air_over_plate(from: 240.0, flux: 100.0)
  expect weak.outcome is :outside_table(outside) and rounded(outside.temperature) == "243.94"
}

fn air_in_short_pipe(flux: F64, library: Library = samples.library()) -> Calculation {
  geometry = Geometry.pipe(Pipe { diameter: 0.02, length: 0.2 })
  problem = Problem { geometry, speed: 20.0, fluid_temperature: 300.0, heat_flux: flux }
  solver.solve(samples.air(), library, problem)
}

fn any_pipe(nusselt: Str) -> Correlation {
  json.decode_strict<Correlation>(
    `{"shape":"pipe","wall":"either","nusselt":`
      + json.quote(nusselt)
      + `,"ranges":[{"group":"Re","min":1}],"uncertainty_percent":50}`
  )
}

test "a flux that needs a far wall below 1 K is impossible" {
  calculation = air_in_short_pipe(-22_000.0)
  :impossible(impossible) = calculation.outcome else panic("it's impossible")
  expect rounded(impossible.temperature) == "-12.97" and impossible.explanation.contains("colder")

  answer = answer_of(air_in_short_pipe(-21_000.0))
  expect summary(answer.result) == "-263.89 264.08 19.40 1.44"
  expect answer.warnings is [only] and only.place is :wall and rounded(only.temperature) == "1.44"
}

test "so is one that needs a far wall above 100,000 K" {
  outcome = air_in_short_pipe(21_000.0, Map.of_pairs([("low", any_pipe("0.1"))])).outcome
  :impossible(impossible) = outcome else panic("it's impossible")
  expect impossible.temperature > 100_000.0 and impossible.explanation.contains("hotter")
}

test "an alternative whose far wall is impossible is listed without its wall temperatures" {
  // With the second, only the outlet's wall would be below 1 K.
  (nusselt, difference) = each(("30", "-53.36"), ("63", "-2.05"))
  var library = samples.library()
  library["low"] = any_pipe(nusselt)
  low = answer_of(air_in_short_pipe(-21_000.0, library)).alternatives.last()
    else panic("it's listed")
  expect low.correlation == "low" and rounded(low.difference_percent) == difference
  expect summary(low.result) == "-263.89 264.08 none none"
}
