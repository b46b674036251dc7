import ./flow { Problem }
import ./fluid { Fluid }
import ./samples
import ./solver { Answer, Round }

fn solved(fluid: Fluid, problem: Problem) -> (Answer, Round) {
  calculation = solver.solve(fluid, samples.library(), problem)
  :solved(answer) = calculation.outcome else panic("there's no answer")
  (answer, calculation.rounds[calculation.rounds.size - 1])
}

fn effects(answer: Answer) -> List<Effect> { answer.cautions.map(caution => caution.effect) }

// This goes by the textbook's formulas for what's left out, and not by the rules of thumb.
test "air over a plate is cautioned if friction reverses the heat, or buoyancy alone carries more" {
  (length, from) = (each(0.05, 0.5, 3.0), each(250.0, 300.0, 500.0))
  var seen = Set<Effect>()
  for wall in [250.0, 251.0, 290.0, 302.0, 350.0, 500.0] {
    for step in 0..=48 {
      speed = 0.01 * F64(10).pow(F64(step) / 10.0)
      (answer, last) = solved(samples.air(), samples.plate_problem(length, speed, from, wall))
      (film, prandtl) = (last.properties, last.conditions.groups.prandtl)

      recovery_temperature = from + prandtl.cbrt() * speed * speed / (2.0 * film.specific_heat)
      if answer.result.heat_rate > 0.0 and recovery_temperature > wall {
        expect effects(answer).has(:friction)
        seen.add(:friction)
      }

      // Churchill and Chu's, for an upright plate in an ideal gas.
      grashof = 9.81 * (wall - from).abs() / film.temperature * length.powi(3)
        * (film.density / film.viscosity).powi(2)
      damping = (1.0 + (0.492 / prandtl).pow(9.0 / 16.0)).pow(8.0 / 27.0)
      natural = (0.825 + 0.387 * (grashof * prandtl).pow(1.0 / 6.0) / damping).powi(2)
      if natural > answer.result.nusselt {
        expect effects(answer).has(:buoyancy)
        seen.add(:buoyancy)
      }
    }
  }

  expect seen.has(:buoyancy) and seen.has(:friction) == (from < 500.0)
}
