// Problems with a uniform heat flux. The expected numbers were worked out apart from the program.
import ./flow { Problem, Transfer }
import ./samples { for_any_pipe, pipe_under_flux, plate_under_flux }
import ./solving { answer_of, failure, rounded, solve_air, solve_water }

// The heat rate, and the temperatures of the outlet, the wall and the outlet's wall.
fn summary(transfer: Transfer) -> Text {
  Transfer { heat_rate, outlet_temperature, wall_temperature, outlet_wall_temperature, .. } =
    transfer
  [some(heat_rate), outlet_temperature, wall_temperature, outlet_wall_temperature].map(rounded)
    .join(" ")
}

test "a heated pipe's wall is found, and so is each alternative's" {
  calculation = solve_water(pipe_under_flux(speed: 1.0, inlet: 300.0, flux: 1e5))
  answer = answer_of(calculation)
  expect answer.correlation == "gnielinski" and calculation.rounds.size == 4
  expect summary(answer.result) == "18849.56 314.40 326.38 333.58" and answer.warnings.is_empty()
  compared = answer.alternatives.map(other => {
    wall = rounded(other.result.wall_temperature)
    "{other.correlation} {rounded(other.difference_percent)} {wall}"
  })

  expect compared == ["dittus-boelter-heating -8.57 328.18", "sieder-tate 1.33 326.13"]
  expect failure(calculation, "hausen") == `{"condition":"wall","needs":"temperature"}`
  expect failure(calculation, "plate-laminar") == `{"condition":"shape","needs":"plate"}`
}

test "the wall's viscosity follows the wall's estimate" {
  library = samples.library(samples.correlation_names().filter(name => name != "gnielinski"))
  calculation = solve_water(pipe_under_flux(speed: 1.0, inlet: 300.0, flux: 1e5), library: library)
  answer = answer_of(calculation)
  expect answer.correlation == "sieder-tate" and rounded(answer.result.wall_temperature) == "326.14"
  ratios = calculation.rounds.map(round => round.conditions.groups.viscosity_ratio)
  expect ratios.size == 6 and ratios[0] == 1.0 and ratios[5]?.to_fixed(4) == "1.4146"
}

test "there's no answer if the fluid's estimate settles but the wall's doesn't" {
  flipping = for_any_pipe("200 + 100 * tanh(99 * (0.75 - mu_over_mu_wall))")
  problem = pipe_under_flux(speed: 1.0, inlet: 350.0, flux: -1e5)
  calculation = solve_water(problem, library: Map.of_pairs([("flipping", flipping)]))
  rounds = calculation.rounds
  expect calculation.outcome is :not_settled and rounds.size == 100
  expect rounds[98].properties.temperature.is_near(rounds[99].properties.temperature, 1e-9)
}

test "a negative flux cools the fluid" {
  calculation = solve_water(pipe_under_flux(speed: 1.0, inlet: 340.0, flux: -1e5))
  expect summary(answer_of(calculation).result) == "-18849.56 325.36 316.92 309.60"
  expect failure(calculation, "dittus-boelter-heating").contains("direction")
}

test "a flux of zero neither heats nor cools" {
  calculation = solve_water(pipe_under_flux(speed: 1.0, inlet: 300.0, flux: 0.0))
  expect summary(answer_of(calculation).result) == "0.00 300.00 300.00 300.00"
  expect calculation.rounds.size == 1
  expect failure(calculation, "dittus-boelter-heating").contains("direction")
  expect failure(calculation, "dittus-boelter-cooling").contains("direction")
}

test "a flux may take the wall beyond the table, but not the mean" {
  hot = solve_water(pipe_under_flux(speed: 1.0, inlet: 300.0, flux: 3e5))
  expect summary(answer_of(hot).result) == "56548.67 343.19 372.02 393.61"
  [warning] = answer_of(hot).warnings else panic("there's one warning")
  expect warning.place is :wall and rounded(warning.temperature) == "393.61"
  expect failure(hot, "sieder-tate").contains("known_value")

  hotter = solve_water(pipe_under_flux(speed: 1.0, inlet: 300.0, flux: 1e6))
  expect hotter.outcome is :outside_table(outside) and rounded(outside.temperature) == "371.41"
}

test "a pipe's mean that's beyond the table is blamed on the flux, and not on the correlations" {
  problem = pipe_under_flux(speed: 0.04, inlet: 300.0, flux: 5e4)
  names: List<Text?> = [none, "dittus-boelter-heating", "pipe-laminar-flux"]
  calculation = solve_water(problem, each(names))
  expect calculation.rounds is [_, _, last] and last.trial?.is_valid == false
  expect calculation.outcome is :outside_table(outside)
    and rounded(outside.temperature) == "389.26"
    and (outside.lowest, outside.highest) == (280.0, 370.0)
}

// Gnielinski's formula is negative at the inlet, and Sieder-Tate's wall leaves the table.
test "a working that stops at a round with no trial hasn't come to rest, whatever its flux" {
  problem = pipe_under_flux(speed: 0.04, inlet: 300.0, flux: 5e4)
  calculation = solve_water(problem, each("gnielinski", "sieder-tate"))
  expect calculation.outcome is :named_not_valid and calculation.rounds.last()?.trial is none
}

test "a laminar pipe gets the formula for a flux" {
  calculation = solve_water(pipe_under_flux(speed: 0.05, inlet: 300.0, flux: 5e3))
  answer = answer_of(calculation)
  expect answer.correlation == "pipe-laminar-flux" and answer.result.nusselt.to_fixed(3) == "6.952"
  expect summary(answer.result) == "942.48 314.40 330.26 337.46" and answer.alternatives.is_empty()
  expect calculation.rounds.last()?.conditions.groups.reynolds.round() == 1348.0
  expect failure(calculation, "hausen") == `{"condition":"wall","needs":"temperature"}`
}

fn wide_plate(from: F64, flux: F64) -> Problem {
  plate_under_flux(length: 0.5, speed: 5.0, from: from, flux: flux, width: 2.0)
}

test "a plate settles at its film temperature" {
  calculation = solve_air(wide_plate(from: 300.0, flux: 1e3))
  [_, _, _, last] = calculation.rounds else panic("it takes four rounds")
  expect rounded(last.properties.temperature) == "339.78"
  expect last.conditions.groups.reynolds.round() == 126_488.0
  expect answer_of(calculation).correlation == "plate-laminar-flux"
  expect summary(answer_of(calculation).result) == "1000.00 none 379.57 none"
}

test "a plate whose fluid is beyond the table starts at its edge" {
  calculation = solve_air(wide_plate(from: 240.0, flux: 1e3))
  (first, answer) = (calculation.rounds[0], answer_of(calculation))
  expect first.properties.temperature == 250.0 and first.wall_estimate == 240.0
  expect rounded(answer.result.wall_temperature) == "318.66"
  expect answer.warnings is [only] and only.place is :fluid and only.temperature == 240.0

  weak = solve_air(wide_plate(from: 240.0, flux: 100.0))
  expect weak.outcome is :outside_table(outside) and rounded(outside.temperature) == "243.94"
}

test "a plate's mean that's beyond the table counts only if its correlation is valid" {
  problem = plate_under_flux(length: 1.0, speed: 0.5, from: 340.0, flux: 2e5)
  unnamed = solve_water(problem)
  expect unnamed.outcome is :outside_table(outside) and rounded(outside.temperature) == "386.00"
  expect unnamed.rounds.size == 3

  named = solve_water(problem, "plate-laminar-flux")
  expect named.outcome is :named_not_valid
  expect named.rounds is [_, _, last] and rounded(last.trial?.next_temperature) == "478.24"
  rejection = named.rejected.first_where(found => found.correlation == "plate-laminar-flux")
  expect rejection?.explanation == "It needs Re <= 500000."
}

fn short_pipe(flux: F64) -> Problem {
  pipe_under_flux(speed: 20.0, inlet: 300.0, flux: flux, length: 0.2)
}

test "a flux that needs a far wall below 1 K is impossible" {
  calculation = solve_air(short_pipe(flux: -22_000.0))
  :impossible(impossible) = calculation.outcome else panic("it's impossible")
  expect rounded(impossible.temperature) == "-12.97" and impossible.explanation.contains("colder")

  answer = answer_of(solve_air(short_pipe(flux: -21_000.0)))
  expect summary(answer.result) == "-263.89 264.08 19.40 1.44"
  expect answer.warnings is [only] and only.place is :wall and rounded(only.temperature) == "1.44"
}

test "so is one that needs a far wall above 100,000 K" {
  library = Map.of_pairs([(Text("low"), for_any_pipe("0.1"))])
  outcome = solve_air(short_pipe(flux: 21_000.0), library: library).outcome
  :impossible(impossible) = outcome else panic("it's impossible")
  expect impossible.temperature > 100_000.0 and impossible.explanation.contains("hotter")
}

test "an alternative whose far wall is impossible is listed without its wall temperatures" {
  // With the second, only the outlet's wall would be below 1 K.
  (nusselt, difference) = each(("30", "-53.36"), ("63", "-2.05"))
  var library = samples.library()
  library["low"] = for_any_pipe(nusselt)
  low = answer_of(solve_air(short_pipe(flux: -21_000.0), library: library)).alternatives.last()
    else panic("it's listed")
  expect low.correlation == "low" and rounded(low.difference_percent) == difference
  expect summary(low.result) == "-263.89 264.08 none none"
}
