import ./correlation { Range }
import ./samples
import ./solver/answer { Answer }
import ./solver/working { Calculation }
import ./solving { answer_of, rounded, solve_air, solve_water }

fn answer_of_first_working(calculation: Calculation) -> Answer {
  expect not calculation.second_working
  answer_of(calculation)
}

fn effects(answer: Answer) -> List<Effect> { answer.cautions.map(caution => caution.effect) }

fn air_over_plate(speed: F64, from: F64, wall: F64) -> Answer {
  answer_of_first_working(solve_air(samples.plate_problem(0.5, speed, from, wall)))
}

test "friction is cautioned of once it's over a tenth of the wall's difference" {
  cases: List<(F64, Text, List<Effect>)> = [
    (400.0, "18778.14", [:friction]),
    (101.0, "5516.28", [:friction]),
    (100.0, "5463.90", []),
  ]
  for (speed, heat_rate, expected) in cases {
    answer = air_over_plate(speed, from: 300.0, wall: 350.0)
    expect rounded(answer.result.heat_rate) == heat_rate and effects(answer) == expected
  }
}

test "under a flux, friction goes by the answer's wall" {
  cases: List<(F64, Text, List<Effect>)> = [
    (5_000.0, "330.34", [:friction]),
    (15_000.0, "390.14", []),
  ]
  for (flux, wall, expected) in cases {
    problem = samples.pipe_under_flux(speed: 100.0, inlet: 300.0, flux: flux)
    answer = answer_of_first_working(solve_air(problem))
    expect answer.correlation == "gnielinski"
    expect rounded(answer.result.wall_temperature) == wall and effects(answer) == expected
  }
}

test "friction is cautioned of when the wall cools the fluid too" {
  cases: List<(F64, Text, List<Effect>)> = [
    (360.0, "-889.40", [:friction]),
    (340.0, "-1330.74", []),
  ]
  for (wall, heat_rate, expected) in cases {
    problem = samples.pipe_problem(speed: 100.0, inlet: 400.0, wall: wall)
    answer = answer_of_first_working(solve_air(problem))
    expect rounded(answer.result.heat_rate) == heat_rate and effects(answer) == expected
  }
}

test "friction has to be over 1 K too" {
  expect effects(air_over_plate(each(5.0, 44.0), from: 300.0, wall: 300.0)).is_empty()
  expect effects(air_over_plate(45.0, from: 300.0, wall: 300.0)) == [:friction]
}

test "buoyancy is cautioned of in a slow flow over a plate" {
  expect rounded(air_over_plate(0.05, from: 300.0, wall: 400.0).result.heat_rate) == "61.14"
  expect effects(air_over_plate(each(0.05, 3.5), from: 300.0, wall: 400.0)) == [:buoyancy]
  expect effects(air_over_plate(3.6, from: 300.0, wall: 400.0)).is_empty()
}

test "in a pipe, buoyancy goes by the diameter, and under a flux by the answer's wall" {
  slow = samples.pipe_under_flux(speed: 0.03, inlet: 300.0, flux: 5e3)
  expect effects(answer_of_first_working(solve_water(slow))) == [:buoyancy]
  fast = samples.pipe_problem(speed: 1.0, inlet: 300.0, wall: 350.0)
  expect effects(answer_of_first_working(solve_water(fast))).is_empty()
}

test "a density beyond the table is read at its nearer end" {
  (from, wall) = (each(250.0, 200.0), each(500.0, 700.0))
  expect effects(air_over_plate(4.95, from, wall)) == [:buoyancy]
  expect effects(air_over_plate(4.96, from, wall)).is_empty()
}

test "friction comes before buoyancy" {
  problem = samples.plate_problem(length: 2_000.0, speed: 50.0, from: 300.0, wall: 310.0)
  var library = samples.library(["plate-mixed"])
  library["plate-mixed"].ranges = [Range { group: :reynolds, min: 5e5 }]
  expect effects(answer_of(solve_air(problem, library: library))) == [:friction, :buoyancy]
}

// This goes by the textbook's formulas for what's left out, and not by the rules of thumb.
test "air over a plate is cautioned if friction reverses the heat, or buoyancy alone carries more" {
  (length, from) = (each(0.05, 0.5, 3.0), each(250.0, 300.0, 500.0))
  var seen = Set<Effect>()
  for wall in [250.0, 251.0, 290.0, 302.0, 350.0, 500.0] {
    for step in 0..=48 {
      speed = 0.01 * F64(10).pow(F64(step) / 10.0)
      problem = samples.plate_problem(length, speed, from, wall)
      Calculation { outcome, rounds, .. } = solve_air(problem)
      (film, prandtl) = (rounds[0].properties, rounds[0].conditions.groups.prandtl)
      expect (outcome is :solved(_)) == (rounds[0].conditions.groups.reynolds <= 1e8)
      :solved(answer) = outcome else continue

      recovery_temperature = from + prandtl.cbrt() * speed * speed / (2.0 * film.specific_heat)
      if answer.result.heat_rate > 0.0 and recovery_temperature > wall {
        expect effects(answer).has(:friction)
        seen.add(:friction)
      }

      // Churchill and Chu's, for an upright plate in an ideal gas.
      grashof = 9.81 * (wall - from).abs() / film.temperature * length.powi(3)
        * (film.density / film.viscosity).powi(2)
      damping = (1.0 + (0.492 / prandtl).pow(9.0 / 16.0)).pow(8.0 / 27.0)
      natural = (0.825 + 0.387 * (grashof * prandtl).pow(1.0 / 6.0) / damping).powi(2)
      if natural > answer.result.nusselt {
        expect effects(answer).has(:buoyancy)
        seen.add(:buoyancy)
      }
    }
  }

  expect seen.has(:buoyancy) and seen.has(:friction) == (from < 500.0)
}
