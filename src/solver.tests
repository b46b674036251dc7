// The expected numbers here were worked out apart from the program.
import ./correlation { Correlation, Range }
import ./flow { Geometry, Plate }
import ./samples { pipe_problem }

fn solve_water(problem: Problem) -> Calculation {
  solve(samples.water(), samples.library(), problem)
}

fn Calculation.answer(self) -> Answer {
  :solved(answer) = @outcome else panic("there's no answer")
  answer
}

fn Calculation.final_temperature(self) -> F64 { @rounds[@rounds.size - 1].properties.temperature }

// Water's table, with nothing below this temperature.
fn water_from(lowest: F64) -> Fluid {
  water = samples.water()
  var rows: List<Properties> = [water.properties_at(lowest) else panic("it's in the table")]
  rows.append(water.rows.filter(row => row.temperature > lowest))
  Fluid { rows }
}

test "heated water settles at the mean of its inlet and outlet" {
  calculation = solve_water(pipe_problem(speed: 1.0, inlet: 300.0, wall: 350.0))
  Answer { correlation, result, .. } = calculation.answer()
  expect correlation == "gnielinski" and calculation.final_temperature().is_near(313.77185, 0.001)
  expect result.coefficient.is_near(5558.09, 0.02) and result.heat_rate.is_near(36_050.7, 0.2)
  expect calculation.rounds[0].properties.temperature == 300.0 and calculation.rounds.size > 2
}

test "the other valid correlations are compared with the answer" {
  answer = solve_water(pipe_problem(speed: 1.0, inlet: 300.0, wall: 350.0)).answer()
  [low, high] = answer.alternatives else panic("two others are valid")
  expect low.correlation == "dittus-boelter-heating"
    and low.difference_percent.is_near(-8.9414, 0.001)
  expect high.correlation == "sieder-tate" and high.difference_percent.is_near(5.1661, 0.001)
  expect low.result.heat_rate < answer.result.heat_rate < high.result.heat_rate
}

test "a wall beyond the table rules out only the correlation that needs its viscosity" {
  calculation = solve_water(pipe_problem(speed: 1.0, inlet: 300.0, wall: 371.0))
  expect calculation.answer().alternatives.map(other => other.correlation)
    == ["dittus-boelter-heating"]
  expect calculation.rejected.last()
    is some(Rejection { correlation: "sieder-tate", failed: :known_value(_), .. })
}

test "air keeps its mass flow as it expands" {
  problem = pipe_problem(speed: 10.0, inlet: 300.0, wall: 450.0)
  result = solve(samples.air(), samples.library(), problem).answer().result
  expect result.nusselt.is_near(31.4519, 0.0001) and result.heat_rate.is_near(509.063, 0.001)
}

test "a plate takes one round" {
  (speed, name, nusselt) = each((10.0, "plate-laminar", 288.231), (100.0, "plate-mixed", 3388.22))
  geometry = Geometry.plate(Plate { length: 0.5, width: 2.0 })
  problem = Problem { geometry, speed, fluid_temperature: 300.0, wall_temperature: 400.0 }
  calculation = solve(samples.air(), samples.library(), problem)
  expect calculation.rounds.size == 1 and calculation.answer().correlation == name
  expect calculation.answer().result.nusselt.is_near(nusselt, 0.01)
}

test "no heat flows between equal temperatures" {
  result = solve_water(pipe_problem(speed: 1.0, inlet: 300.0, wall: 300.0)).answer().result
  expect result.heat_rate == 0.0 and result.outlet_temperature == 300.0
}

test "a flow that starts where nothing is valid can end where something is" {
  calculation = solve_water(pipe_problem(speed: 0.05, inlet: 350.0, wall: 290.0))
  expect calculation.rounds[0].trial is some(Trial { is_valid: false, .. })
  expect calculation.answer().correlation == "hausen"
  expect calculation.answer().result.heat_rate.is_near(-1592.15, 0.01)
}

test "a correlation that's valid only at the start gives no answer" {
  calculation = solve_water(pipe_problem(speed: 0.09, inlet: 300.0, wall: 360.0))
  expect calculation.rounds[0].trial is some(Trial { correlation: "hausen", is_valid: true, .. })
  expect calculation.outcome is :no_valid_correlation and calculation.rejected.size == 7
}

test "with no correlations there's no answer" {
  calculation = solve(samples.water(), Library(), pipe_problem(1.0, 300.0, 350.0))
  expect calculation.outcome is :no_valid_correlation and calculation.rounds.size == 1
}

// Turbulence cools the water until it's laminar, and laminar flow leaves it warm and turbulent.
test "a flow that flips between two correlations has no answer" {
  var library = samples.library(["hausen", "gnielinski"])
  library["gnielinski"].ranges = [Range { group: :reynolds, min: 2_300.0 }]
  calculation = solve(samples.water(), library, pipe_problem(0.053, 350.0, 290.0))
  expect calculation.outcome is :not_settled and calculation.rounds.size == 100
  expect calculation.rounds[98].trial?.correlation != calculation.rounds[99].trial?.correlation
  expect calculation.rejected.size == 1
}

test "an inlet outside the table isn't worked on" {
  calculation = solve_water(pipe_problem(speed: 1.0, inlet: 275.0, wall: 350.0))
  expect calculation.outcome
    == :outside_table(OutsideTable { temperature: 275.0, lowest: 280.0, highest: 370.0 })
  expect calculation.rounds.is_empty()
}

test "the table has to reach the final estimate, but not an early one that overshoots" {
  problem = pipe_problem(speed: 1.0, inlet: 360.0, wall: 290.0)
  full = solve_water(problem)
  settled = full.final_temperature()
  expect full.rounds[1].properties.temperature < settled - 0.1

  enough = solve(water_from(settled - 0.1), samples.library(), problem)
  expect enough.outcome is :solved(_) and enough.final_temperature().is_near(settled, 0.001)

  short = solve(water_from(settled + 0.1), samples.library(), problem)
  expect short.outcome is :outside_table(outside) and outside.temperature < outside.lowest
}
