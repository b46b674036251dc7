// Tells a student which of an answer's temperatures are beyond the fluid's table. The answer still
// stands, since properties are read only at the mean.
import json { Json }
import ./flow { Problem, Transfer }
import ./fluid { Fluid, covers, is_at }

pub table Place | description: Str {
  fluid         | "The fluid's temperature"
  outlet        | "The outlet temperature"
  wall          | "The wall's temperature"
  peak          | "The wall's peak temperature"
}

pub data Warning { place: Place, temperature: F64, lowest: F64, highest: F64, explanation: Text }
pub Warning is Json { place as "where" }

spec fn is_clearly_beyond(fluid: Fluid, temperature: F64) -> Bool {
  opaque
  (first, last) = (fluid.rows[0].temperature, fluid.rows[fluid.rows.size - 1].temperature)
  end = if temperature < first { first } else { last }
  not covers(fluid, temperature) and not is_at(temperature, end)
}

// Whether this temperature, at this place, is beyond the table. Only one that was worked out is
// allowed rounding.
spec fn is_beyond(fluid: Fluid, problem: Problem, place: Place, temperature: F64) -> Bool {
  allows_rounding = place is :outlet | :peak or place is :wall and problem.heat_flux is not none
  if allows_rounding {
    is_clearly_beyond(fluid, temperature)
  } else {
    not covers(fluid, temperature)
  }
}

spec fn temperature_at(place: Place, problem: Problem, transfer: Transfer) -> F64? {
  match place {
    :fluid => problem.fluid_temperature
    :outlet => transfer.outlet_temperature
    :wall if problem.heat_flux is none => problem.wall_temperature
    :wall => transfer.far_wall()
    :peak if problem.geometry is :pipe(_) => none
    :peak => problem.fluid_temperature + 1.5 * (try problem.heat_flux) / transfer.coefficient
  }
}

spec fn is_beyond_at(fluid: Fluid, problem: Problem, transfer: Transfer, place: Place) -> Bool {
  temperature_at(place, problem, transfer) is some(value)
    and is_beyond(fluid, problem, place, value)
}

// A warning of the wall stands for its peak too.
spec fn needs_warning(fluid: Fluid, problem: Problem, transfer: Transfer, place: Place) -> Bool {
  is_beyond_at(fluid, problem, transfer, place)
    and not (place is :peak and is_beyond_at(fluid, problem, transfer, :wall))
}

// Whether just the places that need a warning are listed, once each and in order.
pub spec fn lists_warnings(
  fluid: Fluid,
  problem: Problem,
  transfer: Transfer,
  listed: [Warning],
) -> Bool {
  opaque
  (every warning in listed {
    identical(temperature_at(warning.place, problem, transfer), some(warning.temperature))
      and needs_warning(fluid, problem, transfer, warning.place)
      and warning.lowest == fluid.rows[0].temperature
      and warning.highest == fluid.rows[fluid.rows.size - 1].temperature
  })
    and (every place: Place {
      if needs_warning(fluid, problem, transfer, place) {
        any warning in listed { warning.place == place }
      }
    })
    and (every i in 1..listed.size { Int(listed[i - 1].place) < Int(listed[i].place) })
}

// Whether the table covers them all, give or take a microkelvin in those that were worked out.
pub spec fn covers_all(fluid: Fluid, problem: Problem, transfer: Transfer) -> Bool {
  opaque
  covers(fluid, problem.fluid_temperature)
    and (if problem.wall_temperature is some(wall) { covers(fluid, wall) })
    and nearly_covers(fluid, transfer.outlet_temperature)
    and nearly_covers(fluid, temperature_at(:peak, problem, transfer))
    and if problem.heat_flux is not none { nearly_covers(fluid, transfer.far_wall()) }
}

spec fn nearly_covers(fluid: Fluid, temperature: F64?) -> Bool {
  if temperature is some(value) { fluid.lowest() - 1e-6 <= value <= fluid.highest() + 1e-6 }
}

pub fn list(fluid: Fluid, problem: Problem, transfer: Transfer) -> List<Warning> {
  claim lists_warnings(fluid, problem, transfer, result)
  claim if result.is_empty() { covers_all(fluid, problem, transfer) }

  var found = List<Warning>()
  if not fluid.contains(problem.fluid_temperature) {
    found.push(warn(fluid, :fluid, problem.fluid_temperature))
  }

  if transfer.outlet_temperature is some(outlet) and is_past_rounding(fluid, outlet) {
    found.push(warn(fluid, :outlet, outlet))
  }

  if problem.wall() is :temperature(given) {
    if not fluid.contains(given) { found.push(warn(fluid, :wall, given)) }
  } else if transfer.far_wall() is some(wall) and is_past_rounding(fluid, wall) {
    found.push(warn(fluid, :wall, wall))
  } else if peak_of(problem, transfer) is some(peak) and is_past_rounding(fluid, peak) {
    found.push(warn(fluid, :peak, peak))
  }

  found
}

// The trailing edge of a plate under a flux. The factor is exact only if the flow is laminar.
fn peak_of(problem: Problem, transfer: Transfer) -> F64? {
  :flux(flux) = problem.wall() else return none
  if problem.geometry is :pipe(_) { return none }
  problem.fluid_temperature + 1.5 * flux / transfer.coefficient
}

// Whether a temperature that was worked out is beyond the table by more than rounding.
fn is_past_rounding(fluid: Fluid, temperature: F64) -> Bool {
  claim result == is_clearly_beyond(fluid, temperature)
  claim result or nearly_covers(fluid, temperature)

  not fluid.contains(fluid.snap_to_end(temperature))
}

fn warn(fluid: Fluid, place: Place, temperature: F64) -> Warning {
  side = if temperature < fluid.lowest() { "below" } else { "above" }
  explanation = "{place.description} is {side} the table. The fluid might boil, condense or freeze "
    + "there, which the answer doesn't allow for."
  Warning { place, temperature, lowest: fluid.lowest(), highest: fluid.highest(), explanation }
}
