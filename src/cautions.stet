// Tells a student of effects that every correlation leaves out, and that no range can state. The
// answer still stands, since these are only rules of thumb.
import ./flow { Problem }
import ./fluid { Fluid, Properties }

const gravity = 9.81  // m/s²

pub table Effect | description: Str {
  friction       | "heating by friction"
  buoyancy       | "natural convection, which buoyancy drives"
}

pub data Caution { effect: Effect, explanation: Text }

// The properties are the last round's, and `wall` is the answer's mean wall temperature.
pub fn list(fluid: Fluid, problem: Problem, properties: Properties, wall: F64) -> List<Caution> {
  var found = List<Caution>()
  if friction_matters(problem, properties, wall) { found.push(caution(:friction)) }
  if buoyancy_matters(fluid, problem, wall) { found.push(caution(:buoyancy)) }
  found
}

fn friction_matters(problem: Problem, properties: Properties, wall: F64) -> Bool {
  warming = problem.speed * problem.speed / (2.0 * properties.specific_heat)
  warming > 1.0 and warming > (wall - problem.fluid_temperature).abs() / 10.0
}

fn buoyancy_matters(fluid: Fluid, problem: Problem, wall: F64) -> Bool {
  ratio = density_near(fluid, wall) / density_near(fluid, problem.fluid_temperature)
  richardson =
    gravity * problem.geometry.scale() * (1.0 - ratio).abs() / (problem.speed * problem.speed)
  richardson > 0.1
}

fn density_near(fluid: Fluid, temperature: F64) -> F64 {
  fluid.properties_at(fluid.nearest(temperature))?.density else panic("it's within the table")
}

fn caution(effect: Effect) -> Caution {
  explanation = "The answer leaves out {effect.description}, so it may be far off."
  Caution { effect, explanation }
}
