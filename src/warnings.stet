// Tells a student which of an answer's temperatures are beyond the fluid's table. The answer still
// stands, since properties are read only at the mean.
import json { Json }
import ./flow { Problem }
import ./fluid { Fluid }

pub table Place | description: Str {
  fluid         | "The fluid's temperature"
  outlet        | "The outlet temperature"
  wall          | "The wall's temperature"
}

pub data Warning { place: Place, temperature: F64, lowest: F64, highest: F64, explanation: Text }
pub Warning is Json { place as "where" }

// Only a pipe has an outlet.
pub fn list(fluid: Fluid, problem: Problem, outlet: F64?) -> List<Warning> {
  var found = List<Warning>()
  if not is_within(fluid, problem.fluid_temperature) {
    found.push(warn(fluid, :fluid, problem.fluid_temperature))
  }

  if outlet is some(temperature) and not is_within(fluid, fluid.snap_to_end(temperature)) {
    found.push(warn(fluid, :outlet, temperature))
  }

  if not is_within(fluid, problem.wall_temperature) {
    found.push(warn(fluid, :wall, problem.wall_temperature))
  }

  found
}

fn is_within(fluid: Fluid, temperature: F64) -> Bool {
  fluid.lowest() <= temperature <= fluid.highest()
}

fn warn(fluid: Fluid, place: Place, temperature: F64) -> Warning {
  side = if temperature < fluid.lowest() { "below" } else { "above" }
  explanation = "{place.description} is {side} the table. The fluid might boil, condense or freeze "
    + "there, which the answer doesn't allow for."
  Warning { place, temperature, lowest: fluid.lowest(), highest: fluid.highest(), explanation }
}
