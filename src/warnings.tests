import ./samples { pipe_problem, pipe_under_flux, plate_problem, plate_under_flux }
import ./solver/answer { Answer }
import ./solving { answer_of, rounded, solve_air, solve_water }

// Each warning's place and temperature, and which side of the table it's explained as being on.
fn summaries(warnings: [Warning]) -> List<Text> {
  warnings.map(warning => {
    side = ["above", "below"].filter(word => warning.explanation.contains(word)).join(" and ")
    "{warning.place.name} {rounded(warning.temperature)} {side}"
  })
}

fn kilowatts(answer: Answer) -> Text { rounded(answer.result.heat_rate / 1_000.0) }

test "water that's heated beyond its table is warned of at the outlet and the wall" {
  answer = answer_of(solve_water(pipe_problem(speed: 1.0, inlet: 300.0, wall: 450.0, length: 6.0)))
  expect answer.correlation == "gnielinski" and kilowatts(answer) == "175.70"
  expect summaries(answer.warnings) == ["outlet 433.23 above", "wall 450.00 above"]
  expect answer.warnings.all(warning => warning.lowest == 280.0 and warning.highest == 370.0)
}

test "so is water that's cooled beyond it" {
  answer = answer_of(solve_water(pipe_problem(speed: 1.0, inlet: 340.0, wall: 250.0, length: 10.0)))
  expect kilowatts(answer) == "-104.19"
  expect summaries(answer.warnings) == ["outlet 258.95 below", "wall 250.00 below"]
}

test "an alternative's outlet gives no warning" {
  answer = answer_of(solve_air(pipe_problem(speed: 20.0, inlet: 300.0, wall: 600.0, length: 1.45)))
  expect answer.correlation == "gnielinski"
  expect rounded(answer.result.outlet_temperature) == "496.85"
  other = answer.alternatives.first_where(found => found.correlation == "dittus-boelter-heating")
  expect rounded(other?.result.outlet_temperature) == "504.66"
  expect summaries(answer.warnings) == ["wall 600.00 above"]
}

test "a plate is warned of its fluid and its wall, unless they're at the table's ends" {
  cases: List<(F64, F64, Text, List<Text>)> = [
    (260.0, 340.0, "63.28", ["fluid 260.00 below"]),
    (200.0, 500.0, "432.15", ["fluid 200.00 below", "wall 500.00 above"]),
    (280.0, 370.0, "79.28", []),
  ]

  for (from, wall, heat_rate, expected) in cases {
    problem = plate_problem(length: 0.5, speed: 0.5, from: from, wall: wall, width: 2.0)
    answer = answer_of(solve_water(problem))
    expect kilowatts(answer) == heat_rate and summaries(answer.warnings) == expected
  }
}

test "an outlet that reaches the table's end gives no warning" {
  answer =
    answer_of(solve_water(pipe_problem(speed: 1.0, inlet: 300.0, wall: 370.0, length: 1_000.0)))
  expect answer.result.outlet_temperature == 370.0 and answer.warnings.is_empty()
}

fn with_outlet(outlet_temperature: F64) -> Transfer {
  Transfer { nusselt: 1.0, coefficient: 1.0, heat_rate: 1.0, outlet_temperature }
}

test "an outlet is allowed a part in 1e12 for rounding, and a given temperature isn't" {
  (end, outward) = each((280.0, -1.0), (370.0, 1.0))
  (near, beyond) = (end * (1.0 + outward * 0.9e-12), end * (1.0 + outward * 1.1e-12))
  next = end.nextafter(end + outward)
  problem = pipe_problem(speed: 1.0, inlet: next, wall: next)
  expect list(samples.water(), problem, with_outlet(near)).map(warning => warning.place)
    == [:fluid, :wall]
  expect list(samples.water(), problem, with_outlet(beyond))
      .map(warning => (warning.place, warning.temperature))
    == [(:fluid, next), (:outlet, beyond), (:wall, next)]
}

test "under a flux, the far wall is allowed the same rounding" {
  (end, outward) = each((280.0, -1.0), (370.0, 1.0))
  part = each(0.9e-12, 1.1e-12)
  places: List<Place> = if part < 1e-12 { [] } else { [:wall] }
  problem = pipe_under_flux(speed: 1.0, inlet: 300.0, flux: outward)
  wall = end * (1.0 + outward * part)
  in_pipe = Transfer {
    ..with_outlet(300.0),
    wall_temperature: 300.0,
    outlet_wall_temperature: wall,
  }

  expect list(samples.water(), problem, in_pipe).map(warning => warning.place) == places

  on_plate = Transfer { ..with_outlet(300.0), outlet_temperature: none, wall_temperature: wall }
  plate = plate_under_flux(length: 0.5, speed: 1.0, from: 300.0, flux: outward, width: 2.0)
  expect list(samples.water(), plate, on_plate).map(warning => warning.place) == places
}

test "under a flux, a plate is warned of its peak, unless it's warned of its wall" {
  cases: List<(F64, Text, List<Text>)> = [
    (80_000.0, "369.95", ["peak 404.93 above"]),
    (50_000.0, "345.60", []),
    (90_000.0, "377.67", ["wall 377.67 above"]),
    (-15_000.0, "284.21", ["peak 276.32 below"]),
  ]

  for (flux, wall, expected) in cases {
    problem = plate_under_flux(length: 0.2, speed: 0.3, from: 300.0, flux: flux)
    answer = answer_of(solve_water(problem))
    expect rounded(answer.result.wall_temperature) == wall
    expect summaries(answer.warnings) == expected
  }
}

test "a plate can be warned of its fluid at one end of the table and its peak at the other" {
  calculation = solve_air(plate_under_flux(length: 0.5, speed: 5.0, from: 240.0, flux: 2_500.0))
  answer = answer_of(calculation)
  expect answer.correlation == "plate-laminar-flux" and calculation.rounds.size == 5
  expect answer.result.heat_rate == 1_250.0 and rounded(answer.result.wall_temperature) == "438.90"
  expect summaries(answer.warnings) == ["fluid 240.00 below", "peak 538.35 above"]
  expect answer.cautions.is_empty()
}

test "a plate's peak is allowed the far wall's rounding, and a pipe has no peak" {
  (end, outward) = each((280.0, -1.0), (370.0, 1.0))
  part = each(0.9e-12, 1.1e-12)
  places: List<Place> = if part < 1e-12 { [] } else { [:peak] }
  flux = (end * (1.0 + outward * part) - 300.0) / 1.5
  problem = plate_under_flux(length: 1.0, speed: 1.0, from: 300.0, flux: flux)
  transfer = Transfer {
    nusselt: 1.0,
    coefficient: 1.0,
    heat_rate: flux,
    wall_temperature: 300.0 + flux,
  }

  expect list(samples.water(), problem, transfer).map(warning => warning.place) == places
  pipe = pipe_under_flux(speed: 1.0, inlet: 300.0, flux: flux)
  expect list(samples.water(), pipe, transfer).is_empty()
}
