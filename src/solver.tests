// The expected numbers here were worked out apart from the program.
import json
import math
import ./correlation { Correlation, Range }
import ./flow { Geometry, Pipe, Plate }
import ./fluid { Properties }
import ./formula
import ./model { look_up }
import ./samples { heated_pipe, pipe_problem, plate_problem }
import ./selection { Rejection }
import ./solver/answer { Answer }
import ./solver/outcome { OutsideTable }
import ./solver/round { Trial }
import ./solving { answer_of, solve_air, solve_water }
import ./units { Kelvin, Positive }

fn Calculation.final_temperature(self) -> F64 { @rounds[@rounds.size - 1].properties.temperature }

// Water's table, with nothing below this temperature.
fn water_from(lowest: F64) -> Fluid {
  water = samples.water()
  var rows: List<Properties> = [water.properties_at(lowest) else panic("it's in the table")]
  rows.append(water.rows.filter(row => row.temperature > lowest))
  Fluid { rows }
}

test "heated water settles at the mean of its inlet and outlet" {
  calculation = solve_water(heated_pipe())
  Answer { correlation, result, .. } = answer_of(calculation)
  expect correlation == "gnielinski" and calculation.final_temperature().is_near(313.77185, 0.001)
  expect result.coefficient.is_near(5558.09, 0.02) and result.heat_rate.is_near(36_050.7, 0.2)
  expect calculation.rounds[0].properties.temperature == 300.0 and calculation.rounds.size > 2
}

test "the other valid correlations are compared with the answer" {
  answer = answer_of(solve_water(heated_pipe()))
  [low, high] = answer.alternatives else panic("two others are valid")
  expect low.correlation == "dittus-boelter-heating"
    and low.difference_percent.is_near(-8.9414, 0.001)
  expect high.correlation == "sieder-tate" and high.difference_percent.is_near(5.1661, 0.001)
  expect low.result.heat_rate < answer.result.heat_rate < high.result.heat_rate
}

test "a wall beyond the table rules out only the correlation that needs its viscosity" {
  calculation = solve_water(pipe_problem(speed: 1.0, inlet: 300.0, wall: 371.0))
  expect answer_of(calculation).alternatives.map(other => other.correlation)
    == ["dittus-boelter-heating"]
  expect calculation.rejected.last()
    is some(Rejection { correlation: "sieder-tate", failed: :known_value(_), .. })
}

test "air keeps its mass flow as it expands" {
  problem = pipe_problem(speed: 10.0, inlet: 300.0, wall: 450.0)
  result = answer_of(solve_air(problem)).result
  expect result.nusselt.is_near(31.4519, 0.0001) and result.heat_rate.is_near(509.063, 0.001)
}

test "a plate takes one round" {
  (speed, name, nusselt) = each((10.0, "plate-laminar", 288.231), (100.0, "plate-mixed", 3388.22))
  problem = plate_problem(0.5, speed, from: 300.0, wall: 400.0, width: 2.0)
  calculation = solve_air(problem)
  expect calculation.rounds.size == 1 and answer_of(calculation).correlation == name
  expect answer_of(calculation).result.nusselt.is_near(nusselt, 0.01)
}

test "no heat flows between equal temperatures" {
  result = answer_of(solve_water(pipe_problem(speed: 1.0, inlet: 300.0, wall: 300.0))).result
  expect result.heat_rate == 0.0 and result.outlet_temperature == 300.0
}

test "a flow that starts where nothing is valid can end where something is" {
  calculation = solve_water(pipe_problem(speed: 0.05, inlet: 350.0, wall: 290.0))
  expect calculation.rounds[0].trial is some(Trial { is_valid: false, .. })
  expect answer_of(calculation).correlation == "hausen"
  expect answer_of(calculation).result.heat_rate.is_near(-1592.15, 0.01)
}

test "a correlation that's valid only at the start gives no answer" {
  calculation = solve_water(pipe_problem(speed: 0.09, inlet: 300.0, wall: 360.0))
  expect calculation.rounds[0].trial is some(Trial { correlation: "hausen", is_valid: true, .. })
  expect calculation.outcome is :no_valid_correlation and calculation.rejected.size == 9
}

test "a pipe that's exactly ten diameters long is long enough" {
  geometry = Geometry.pipe(Pipe { diameter: 0.07, length: 0.7 })
  calculation = solve_water(Problem { ..heated_pipe(), geometry })
  expect calculation.outcome is :solved(Answer { correlation: "gnielinski", .. })
  expect answer_of(calculation).alternatives.size == 2
}

test "with no correlations there's no answer" {
  calculation = solve_water(heated_pipe(), library: Library())
  expect calculation.outcome is :no_valid_correlation and calculation.rounds.size == 1
}

// Turbulence cools the water until it's laminar, and laminar flow leaves it warm and turbulent.
test "a flow that flips between two correlations has no answer" {
  var library = samples.library(["hausen", "gnielinski"])
  library["gnielinski"].ranges = [Range { group: :reynolds, min: 2_300.0 }]
  calculation = solve_water(pipe_problem(speed: 0.053, inlet: 350.0, wall: 290.0), library: library)
  expect calculation.outcome is :not_settled and calculation.rounds.size == 100
  expect calculation.rounds[98].trial?.correlation != calculation.rounds[99].trial?.correlation
  expect calculation.rejected.size == 1
}

test "an inlet outside the table isn't worked on" {
  calculation = solve_water(pipe_problem(speed: 1.0, inlet: 275.0, wall: 350.0))
  expect calculation.outcome
    == :outside_table(OutsideTable { temperature: 275.0, lowest: 280.0, highest: 370.0 })
  expect calculation.rounds.is_empty()
}

// Air at -100 °C over a plate at 0 °C, with a table that starts at -50 °C.
test "a film temperature that's exactly the table's first is in the table" {
  air = samples.air()
  fluid = Fluid { rows: [Properties { ..air.rows[0], temperature: 223.15 }, air.rows[1]] }
  problem = plate_problem(length: 0.5, speed: 1.0, from: 173.15, wall: 273.15, width: 2.0)
  calculation = solve(fluid, samples.library(), problem)
  expect calculation.outcome is :solved(_)
  expect calculation.rounds[0].properties == fluid.rows[0]
}

test "the table has to reach the final estimate, but not an early one that overshoots" {
  problem = pipe_problem(speed: 1.0, inlet: 360.0, wall: 290.0)
  full = solve_water(problem)
  settled = full.final_temperature()
  expect full.rounds[1].properties.temperature < settled - 0.1

  enough = solve(water_from(settled - 0.1), samples.library(), problem)
  expect enough.outcome is :solved(_) and enough.final_temperature().is_near(settled, 0.001)

  short = solve(water_from(settled + 0.1), samples.library(), problem)
  expect short.outcome is :outside_table(outside) and outside.temperature < outside.lowest
}

type Step = Int where 0 <= it <= 100

// The example correlations for a pipe that's 150 diameters long, written from the textbook, from
// the most certain to the least. It returns those that are valid.
fn textbook(re: F64, pr: F64, viscosity_ratio: F64?, rise: F64) -> List<(Text, F64)> {
  var valid = List<(Text, F64)>()
  if 3e3 <= re <= 5e6 {
    f = 1.0 / (0.79 * re.ln() - 1.64).powi(2)
    nusselt =
      f / 8.0 * (re - 1e3) * pr / (1.0 + 12.7 * (f / 8.0).sqrt() * (pr.cbrt().powi(2) - 1.0))
    valid.push(("gnielinski", nusselt))
  }

  graetz = re * pr / 150.0
  if re <= 2300.0 {
    valid.push(("hausen", 3.66 + 0.0668 * graetz / (1.0 + 0.04 * graetz.cbrt().powi(2))))
  }

  if re >= 1e4 {
    if viscosity_ratio is some(ratio) {
      valid.push(("sieder-tate", 0.027 * re.pow(0.8) * pr.cbrt() * ratio.pow(0.14)))
    }

    if rise < 0.0 {
      valid.push(("dittus-boelter-cooling", 0.023 * re.pow(0.8) * pr.pow(0.3)))
    }

    if rise > 0.0 {
      valid.push(("dittus-boelter-heating", 0.023 * re.pow(0.8) * pr.pow(0.4)))
    }
  }

  valid
}

// This starts from the answer's outlet temperature, as a marker would, and uses none of the
// working.
test "an answer checks out by hand" (speed_step: Step, inlet_step: Step, wall_step: Step) {
  speed = 0.01 * F64(10).pow(F64(speed_step) / 37.0)
  (inlet, wall) = (280.0 + 0.9 * F64(inlet_step), 270.0 + 1.1 * F64(wall_step))
  outcome = solve_water(pipe_problem(speed, inlet, wall)).outcome
  if speed > 0.25 and 280.0 <= wall <= 370.0 { expect outcome is :solved(_) }
  :solved(answer) = outcome else return

  outlet = answer.result.outlet_temperature else panic("a pipe has an outlet")
  (rows, mean) = (samples.water().rows, (inlet + outlet) / 2.0)
  viscosity = look_up(rows, mean, row => row.viscosity) else panic("extrapolated")
  conductivity = look_up(rows, mean, row => row.conductivity) else panic("extrapolated")
  specific_heat = look_up(rows, mean, row => row.specific_heat) else panic("extrapolated")
  density = look_up(rows, inlet, row => row.density) else panic("extrapolated")
  valid = textbook(
    density * speed * 0.02 / viscosity,
    viscosity * specific_heat / conductivity,
    look_up(rows, wall, row => row.viscosity).map(at_wall => viscosity / at_wall),
    wall - inlet,
  )

  (name, nusselt) = valid.first() else panic("no correlation is valid")
  expect answer.correlation == name and (answer.result.nusselt / nusselt).is_near(1.0, 1e-5)
  expect answer.alternatives.size == valid.size - 1
  for other in answer.alternatives {
    (_, expected) = valid.first_where(pair => pair.0 == other.correlation) else panic("not valid")
    expect other.difference_percent.is_near((expected - nusselt) / nusselt * 100.0, 0.001)
  }

  // The heat that the fluid gains is the heat that crosses the wall.
  gained = density * speed * math.pi * 0.0001 * specific_heat * (outlet - inlet)
  expect answer.result.heat_rate.is_near(gained, 1e-5 * gained.abs() + 1e-6)
  if (wall - inlet).abs() > 0.01 {
    log_mean = (outlet - inlet) / ((wall - inlet) / (wall - outlet)).ln()
    crossed = nusselt * conductivity / 0.02 * math.pi * 0.02 * 3.0 * log_mean
    expect (crossed / gained).is_near(1.0, 1e-5)
  }
}

type Extreme = least | one | most

fn Extreme.value(self) -> Positive {
  match self {
    :least => 1e-9
    :one => 1.0
    :most => 1e9
  }
}

fn extreme_row(temperature: Kelvin, values: [Extreme; 4]) -> Properties {
  Properties {
    temperature,
    density: values[0].value(),
    viscosity: values[1].value(),
    conductivity: values[2].value(),
    specific_heat: values[3].value(),
  }
}

test "the most extreme inputs give finite numbers, and heat never runs uphill" (
  cold: [Extreme; 4],
  hot: [Extreme; 4],
  sizes: [Extreme; 3],
  is_pipe: Bool,
  is_heated: Bool,
) {
  fluid = Fluid { rows: [extreme_row(1.0, cold), extreme_row(100_000.0, hot)] }
  (across, length, speed) = (sizes[0].value(), sizes[1].value(), sizes[2].value())
  geometry: Geometry = if is_pipe {
    :pipe(Pipe { diameter: across, length })
  } else {
    :plate(Plate { length, width: across })
  }

  (fluid_temperature, wall_temperature) = if is_heated {
    (1.0, 100_000.0)
  } else {
    (100_000.0, 1.0)
  }

  library = Map.of(
    ["1e-9", "1e12"],
    source => (
      Text(source),
      Correlation {
        shape: if is_pipe { :pipe } else { :plate },
        wall: :either,
        nusselt: formula.parse(source) else panic("it parses"),
        ranges: [Range { group: :reynolds, min: 0.0 }],
        uncertainty_percent: if (source == "1e12") == is_heated { 1.0 } else { 2.0 },
      },
    ),
  )

  calculation =
    solve(fluid, library, Problem { geometry, speed, fluid_temperature, wall_temperature })
  expect json.decode<Calculation>(json.encode(calculation)) == calculation
  if calculation.outcome is :solved(answer) {
    expect (answer.result.heat_rate > 0.0) == is_heated
    if answer.result.outlet_temperature is some(outlet) { expect 1.0 <= outlet <= 100_000.0 }
  }

  for strength in [1e-300, 1e-9, 1.0, 1e9] {
    heat_flux = if is_heated { strength } else { -strength }
    for from in [1.0, 300.0, 100_000.0] {
      under_flux =
        solve(fluid, library, Problem { geometry, speed, fluid_temperature: from, heat_flux })
      expect json.decode<Calculation>(json.encode(under_flux)) == under_flux
      :solved(answer) = under_flux.outcome else continue
      expect (answer.result.heat_rate > 0.0) == is_heated
    }
  }
}
