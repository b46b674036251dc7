// Tells a student which of an answer's temperatures are beyond the fluid's table. The answer still
// stands, since properties are read only at the mean.
import json { Json }
import ./flow { Problem }
import ./fluid { Fluid, covers, is_at }

pub table Place | description: Str {
  fluid         | "The fluid's temperature"
  outlet        | "The outlet temperature"
  wall          | "The wall's temperature"
}

pub data Warning { place: Place, temperature: F64, lowest: F64, highest: F64, explanation: Text }
pub Warning is Json { place as "where" }

// Whether this temperature, at this place, calls for a warning.
spec fn is_beyond(fluid: Fluid, place: Place, temperature: F64) -> Bool {
  (first, last) = (fluid.rows[0].temperature, fluid.rows[fluid.rows.size - 1].temperature)
  end = if temperature < first { first } else { last }
  not covers(fluid, temperature) and not (place is :outlet and is_at(temperature, end))
}

spec fn temperature_at(place: Place, problem: Problem, outlet: F64?) -> F64? {
  match place {
    :fluid => problem.fluid_temperature
    :outlet => outlet
    :wall => problem.wall_temperature
  }
}

// Whether just the temperatures that are beyond the table are listed, once each and in order.
pub spec fn lists_warnings(
  fluid: Fluid,
  problem: Problem,
  outlet: F64?,
  listed: [Warning],
) -> Bool {
  opaque
  (every warning in listed {
    identical(temperature_at(warning.place, problem, outlet), some(warning.temperature))
      and is_beyond(fluid, warning.place, warning.temperature)
      and warning.lowest == fluid.rows[0].temperature
      and warning.highest == fluid.rows[fluid.rows.size - 1].temperature
  })
    and (every place: Place {
      if temperature_at(place, problem, outlet) is some(value) and is_beyond(fluid, place, value) {
        any warning in listed { warning.place == place }
      }
    })
    and (every i in 1..listed.size { Int(listed[i - 1].place) < Int(listed[i].place) })
}

// Whether the table covers them all, give or take a microkelvin at the outlet.
pub spec fn covers_all(fluid: Fluid, problem: Problem, outlet: F64?) -> Bool {
  opaque
  covers(fluid, problem.fluid_temperature)
    and (if problem.wall_temperature is some(wall) { covers(fluid, wall) })
    and if outlet is some(value) { fluid.lowest() - 1e-6 <= value <= fluid.highest() + 1e-6 }
}

// Only a pipe has an outlet.
pub fn list(fluid: Fluid, problem: Problem, outlet: F64?) -> List<Warning> {
  claim lists_warnings(fluid, problem, outlet, result)
  claim if result.is_empty() { covers_all(fluid, problem, outlet) }

  var found = List<Warning>()
  if not is_within(fluid, problem.fluid_temperature) {
    found.push(warn(fluid, :fluid, problem.fluid_temperature))
  }

  if outlet is some(temperature) and not is_within(fluid, fluid.snap_to_end(temperature)) {
    found.push(warn(fluid, :outlet, temperature))
  }

  if problem.wall_temperature is some(wall) and not is_within(fluid, wall) {
    found.push(warn(fluid, :wall, wall))
  }

  found
}

fn is_within(fluid: Fluid, temperature: F64) -> Bool {
  fluid.lowest() <= temperature <= fluid.highest()
}

fn warn(fluid: Fluid, place: Place, temperature: F64) -> Warning {
  side = if temperature < fluid.lowest() { "below" } else { "above" }
  explanation = "{place.description} is {side} the table. The fluid might boil, condense or freeze "
    + "there, which the answer doesn't allow for."
  Warning { place, temperature, lowest: fluid.lowest(), highest: fluid.highest(), explanation }
}
