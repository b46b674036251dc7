// Problems whose first working doesn't settle. The expected numbers are the owner's.
import json
import ./correlation { Correlation }
import ./flow { Problem }
import ./samples
import ./solver/working { Calculation }
import ./solving { answer_of, rounded, solve_water }

fn temperatures(calculation: Calculation) -> List<Text> {
  calculation.rounds.map(round => rounded(round.properties.temperature))
}

fn flipping_plate() -> Problem {
  samples.plate_under_flux(length: 0.7, speed: 0.5, from: 280.0, flux: 6e4)
}

test "a plate that flips with whole steps is solved with half steps" {
  calculation = solve_water(flipping_plate())
  expect calculation.outcome is :solved(_) and calculation.second_working
  expect temperatures(calculation) is ["280.00", _, _, _, _, _, _, "315.59"]

  answer = answer_of(calculation)
  expect answer.correlation == "plate-mixed"
  expect rounded(answer.result.wall_temperature) == "351.19"
  expect answer.warnings is [only] and only.place is :peak and rounded(only.temperature) == "386.78"
  expect answer.cautions is [only] and only.effect is :buoyancy
}

test "the correlation that a second working picks can be named too" {
  named = solve_water(flipping_plate(), "plate-mixed")
  expect named.outcome == solve_water(flipping_plate()).outcome
  expect named.second_working and temperatures(named) == ["315.59"]
}

test "a named correlation that the unnamed reply doesn't offer is retried from the first estimates" {
  var library = samples.library(["plate-mixed"])
  library["steady"] = json.decode_strict<Correlation>(
    `{"shape":"plate","wall":"flux","nusselt":"9000","ranges":[{"group":"Re","min":1}],"uncertainty_percent":1}`
  )

  problem = samples.plate_under_flux(length: 0.7, speed: 0.6, from: 280.0, flux: 4e4)
  unnamed = solve_water(problem, library: library)
  expect unnamed.outcome is :solved(_) and unnamed.rejected[0].correlation == "plate-mixed"

  named = solve_water(problem, "plate-mixed", library)
  expect named.outcome is :solved(answer) and answer.correlation == "plate-mixed"
  expect named.second_working and temperatures(named)[0] == "280.00"
  expect named.rounds[0].wall_estimate == 280.0
}

test "if neither working settles, the first is shown" {
  calculation = solve_water(samples.pipe_problem(speed: 0.07, inlet: 340.0, wall: 280.0))
  expect calculation.outcome is :not_settled and not calculation.second_working
  expect calculation.rounds.size == 100 and temperatures(calculation)[98..] == ["329.88", "320.37"]
}
