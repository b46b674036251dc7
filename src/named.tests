// Problems that name their correlation. The expected numbers are the owner's.
import json
import ./correlation { Correlation }
import ./samples { heated_pipe, pipe_problem, pipe_under_flux, plate_problem, plate_under_flux }
import ./solver/answer { Answer }
import ./solver/working { Calculation }
import ./solving { answer_of, failure, rounded, solve_air, solve_water }

// The answer, which has to be this correlation's, as does each of this many rounds.
fn answer_by(calculation: Calculation, name: Str, rounds: Int) -> Answer {
  answer = answer_of(calculation)
  expect answer.correlation == name and calculation.rounds.size == rounds
  expect calculation.rounds.all(round => round.trial?.correlation == name)
  answer
}

fn differences(answer: Answer) -> List<Text> {
  answer.alternatives.map(other => "{other.correlation} {rounded(other.difference_percent)}")
}

test "the named correlation gives the working and the answer, and the rest are compared with it" {
  calculation = solve_water(heated_pipe(), "dittus-boelter-heating")
  answer = answer_by(calculation, "dittus-boelter-heating", rounds: 6)
  expect rounded(calculation.rounds[5].properties.temperature) == "312.87"
  expect "{answer.formula}" == "0.023 * Re^0.8 * Pr^0.4" and answer.uncertainty_percent == 25.0
  expect rounded(answer.result.nusselt) == "159.10"
    and rounded(answer.result.heat_rate) == "33696.90"
  expect rounded(answer.result.outlet_temperature) == "325.75"
  expect differences(answer) == ["gnielinski 9.78", "sieder-tate 15.62"]
  expect calculation.rejected.size == 6 and answer.warnings.is_empty()
}

test "naming the one that every round would have picked changes nothing" {
  calculation = solve_water(heated_pipe(), "gnielinski")
  expect calculation == solve_water(heated_pipe())
  result = answer_of(calculation).result
  expect rounded(result.heat_rate) == "36050.73" and rounded(result.outlet_temperature) == "327.54"
}

test "under a flux, the wall's estimate follows the named correlation" {
  calculation = solve_water(pipe_under_flux(speed: 1.0, inlet: 300.0, flux: 1e5), "sieder-tate")
  answer = answer_by(calculation, "sieder-tate", rounds: 6)
  expect rounded(answer.result.heat_rate) == "18849.56"
  expect rounded(answer.result.outlet_temperature) == "314.40"
  expect rounded(answer.result.wall_temperature) == "326.14"
  expect rounded(answer.result.outlet_wall_temperature) == "333.34"
  expect calculation.rounds[5].conditions.groups.viscosity_ratio?.to_fixed(4) == "1.4146"
  expect differences(answer) == ["dittus-boelter-heating -9.72", "gnielinski -1.25"]
}

test "the warnings are of the named correlation's temperatures" {
  calculation =
    solve_water(pipe_under_flux(speed: 1.0, inlet: 300.0, flux: 3e5), "dittus-boelter-heating")
  answer = answer_by(calculation, "dittus-boelter-heating", rounds: 4)
  expect rounded(answer.result.outlet_temperature) == "343.19"
  expect rounded(answer.result.wall_temperature) == "377.05"
  expect rounded(answer.result.outlet_wall_temperature) == "398.65"
  expect answer.warnings is [only] and only.place is :wall and rounded(only.temperature) == "398.65"
  expect differences(answer) == ["gnielinski 9.99"]
}

test "a flux that's impossible by one named correlation is solved by another" {
  problem = pipe_under_flux(speed: 20.0, inlet: 300.0, flux: -22_000.0, length: 0.2)
  refused = solve_air(problem, "gnielinski")
  expect refused.outcome is :impossible(impossible) and rounded(impossible.temperature) == "-12.97"
  expect refused.rounds.size == 4 and not refused.second_working

  calculation = solve_air(problem, "dittus-boelter-cooling")
  answer = answer_by(calculation, "dittus-boelter-cooling", rounds: 4)
  expect rounded(answer.result.outlet_temperature) == "262.36" and not calculation.second_working
  expect answer.warnings is [only] and only.place is :wall and rounded(only.temperature) == "15.23"
  expect differences(answer) == ["gnielinski -10.24"]
  other = answer.alternatives[0].result
  expect other.wall_temperature is none and other.outlet_wall_temperature is none
}

test "air is cooled by the named correlation" {
  problem = pipe_problem(speed: 20.0, inlet: 400.0, wall: 300.0, length: 1.0)
  calculation = solve_air(problem, "dittus-boelter-cooling")
  answer = answer_by(calculation, "dittus-boelter-cooling", rounds: 4)
  expect rounded(answer.result.heat_rate) == "-318.15"
  expect rounded(answer.result.outlet_temperature) == "342.51"
  expect differences(answer) == ["gnielinski -9.57"]
}

test "a plate is solved by the named correlation in one round" {
  var library = samples.library()
  library["plate-rounded"] = json.decode_strict<Correlation>(
    `{"shape":"plate","nusselt":"0.6 * Re^0.5","ranges":[{"group":"Re","max":500000}],"uncertainty_percent":20}`
  )

  problem = plate_problem(length: 0.5, speed: 5.0, from: 300.0, wall: 350.0, width: 2.0)
  named = answer_by(solve_air(problem, "plate-rounded", library), "plate-rounded", rounds: 1)
  expect rounded(named.result.heat_rate) == "625.72"
    and differences(named) == ["plate-laminar -1.59"]

  picked = answer_by(solve_air(problem, library: library), "plate-laminar", rounds: 1)
  expect rounded(picked.result.heat_rate) == "615.80"
}

test "a named correlation that's out of range at the end gives its working, but no answer" {
  // Hausen's is never in range, and at the lower speed it's in range only at first.
  (speed, starts_valid) = each((1.0, false), (0.09, true))
  calculation = solve_water(pipe_problem(speed, inlet: 300.0, wall: 360.0), "hausen")
  expect calculation.outcome is :named_not_valid
  expect failure(calculation, "hausen").contains(`"range":{"group":"Re","max":2300}`)
  expect calculation.rounds.all(round => round.trial?.correlation == "hausen")
  expect calculation.rounds[0].trial?.is_valid == starts_valid
  expect calculation.rounds.last()?.trial?.is_valid == false
  expect calculation.rejected.any(found => found.correlation == "gnielinski") == starts_valid
}

test "a named correlation that's out of range only at first gives the answer" {
  problem = pipe_problem(speed: 0.4, inlet: 300.0, wall: 350.0)
  expect solve_water(problem).rounds[0].trial?.is_valid == true

  calculation = solve_water(problem, "dittus-boelter-heating")
  expect calculation.rounds[0].trial?.correlation == "dittus-boelter-heating"
  expect calculation.rounds[0].trial?.is_valid == false
  expect calculation.outcome is :solved(Answer { correlation: "dittus-boelter-heating", .. })
}

test "a named correlation that more than a range rules out isn't tried, and nor is another" {
  for (problem, name, condition) in [
    (heated_pipe(), "plate-laminar", "shape"),
    (pipe_problem(0.05, 300.0, 350.0), "pipe-laminar-flux", "wall"),
    (pipe_under_flux(0.05, 300.0, 5e3), "hausen", "wall"),
    (heated_pipe(), "dittus-boelter-cooling", "direction"),
    (pipe_problem(1.0, 300.0, 300.0), "dittus-boelter-heating", "direction"),
    (pipe_problem(1.0, 300.0, 371.0), "sieder-tate", "known_value"),
  ] {
    expect solve_water(problem).outcome is :solved(_)
    calculation = solve_water(problem, name)
    expect calculation.outcome is :named_not_valid
    expect failure(calculation, name).starts_with(`{"condition":` + json.quote(condition))
    expect calculation.rounds is [only] and only.trial is none
  }
}

test "the working stops once the wall's estimate leaves the table, if the named one needs it" {
  calculation = solve_water(pipe_under_flux(speed: 1.0, inlet: 300.0, flux: 3e5), "sieder-tate")
  expect calculation.outcome is :named_not_valid
  expect failure(calculation, "sieder-tate").contains("known_value")
  [first, last] = calculation.rounds else panic("it takes two rounds")
  expect first.trial?.correlation == "sieder-tate"
  expect last.trial is none and last.wall_estimate is some(wall) and wall > 370.0
}

// Its formula is negative at the fluid's own temperature.
test "naming the service's own choice gets its answer, though the first round can't use it" {
  problem = plate_under_flux(length: 1.0, speed: 0.2, from: 310.0, flux: 6e4)
  calculation = solve_water(problem, "plate-mixed")
  expect calculation.outcome == solve_water(problem).outcome and calculation.second_working
  result = answer_by(calculation, "plate-mixed", rounds: 1).result
  expect rounded(calculation.rounds[0].properties.temperature) == "361.24"
  expect rounded(result.nusselt) == "867.92" and rounded(result.wall_temperature) == "412.47"
}

test "naming a valid alternative gets an answer, though its wall first overshoots the table" {
  problem = pipe_under_flux(speed: 1.0, inlet: 300.0, flux: 2.5e5)
  calculation = solve_water(problem, "sieder-tate")
  answer = answer_by(calculation, "sieder-tate", rounds: 15)
  expect rounded(calculation.rounds[0].properties.temperature) == "318.00"
  expect rounded(calculation.rounds[0].wall_estimate) == "361.30"
  expect rounded(answer.result.wall_temperature) == "358.84"
  expect rounded(answer.result.outlet_wall_temperature) == "376.84"
  expect differences(answer) == ["dittus-boelter-heating -14.22", "gnielinski -5.68"]
  expect calculation.second_working

  invalid = solve_water(problem, "hausen")
  expect invalid.outcome is :named_not_valid and not invalid.second_working
}
