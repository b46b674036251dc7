// One line of a working, and the estimates that it gives the next.
import ../flow { Flow, Problem }
import ../fluid { Fluid, Properties, covers }
import ../selection {
  Fit, Library, is_preferred, none_is_valid, none_stretches, stretches_to, validly_gives,
}
import ../validity { Conditions, Nusselt }

const tolerance = 0.0001  // kelvin

// What a round starts from: the temperature at which it reads the properties, and under a flux the
// wall's.
pub data Estimates { temperature: F64, wall: F64? }

pub fn Estimates.first(fluid: Fluid, problem: Problem) -> Estimates {
  wall: F64? = if problem.wall() is :flux(_) { problem.fluid_temperature } else { none }
  Estimates { temperature: problem.first_estimate(fluid), wall }
}

pub fn Estimates.halfway_to(self, next: Estimates) -> Estimates {
  wall: F64? = if @wall is some(from) and next.wall is some(to) { (from + to) / 2.0 } else { none }
  Estimates { temperature: (@temperature + next.temperature) / 2.0, wall }
}

// A wall whose temperature is given has nothing to settle.
fn Estimates.is_near(self, next: Estimates) -> Bool {
  is_mean_near = (next.temperature - @temperature).abs() <= tolerance
  from = @wall else return is_mean_near
  is_mean_near and next.wall is some(to) and (to - from).abs() <= tolerance
}

// One line of the working. It has no trial if no correlation could even be stretched to it,
// and a wall estimate only under a flux.
pub data Round {
  properties: Properties,
  wall_estimate: F64?,
  conditions: Conditions,
  trial: Trial?,
}

// A correlation's use in a round. One that isn't valid only moves the estimate along.
pub data Trial {
  correlation: Text,
  is_valid: Bool,
  nusselt: Nusselt,
  coefficient: F64,
  next_temperature: F64,
  next_wall_temperature: F64?,
}

pub fn Round.at(
  fluid: Fluid,
  library: Library,
  flow: Flow,
  named: Text?,
  estimates: Estimates,
) -> Round {
  claim is_round_of(fluid, library, flow, named, result) and starts_from(result, estimates)

  properties =
    fluid.properties_at(estimates.temperature) else panic("every estimate is within the table")
  conditions = flow.conditions(fluid, properties, estimates.wall)
  choice = selection.choose(library, named, conditions)
  Round {
    properties,
    wall_estimate: estimates.wall,
    conditions,
    trial: choice.map(((fit, is_valid)) => try_fit(fluid, flow, properties, fit, is_valid)),
  }
}

fn try_fit(fluid: Fluid, flow: Flow, properties: Properties, fit: Fit, is_valid: Bool) -> Trial {
  transfer = flow.transfer(properties, fit.nusselt)
  Trial {
    correlation: fit.name,
    is_valid,
    nusselt: fit.nusselt,
    coefficient: transfer.coefficient,
    next_temperature: flow.next_estimate(fluid, transfer),
    next_wall_temperature: transfer.wall_temperature,
  }
}

pub fn Round.estimates(self) -> Estimates {
  Estimates { temperature: @properties.temperature, wall: @wall_estimate }
}

// Where a whole step would start the next round. Returns none if the working ends here, since this
// round has no trial or has come to rest.
pub fn Round.next_estimates(self, fluid: Fluid) -> Estimates? {
  claim (result is not none) == is_moving(fluid, self)
  claim if result is some(next) { leads_to(fluid, self, false, next.temperature, next.wall) }

  // This is why a plate whose wall's temperature is given takes one round.
  claim if covers(fluid, @properties.temperature)
      and @wall_estimate is none
      and @trial?.next_temperature == @properties.temperature {
    result is none
  }

  trial = try @trial

  // An early estimate may overshoot the table on the way to an answer that's inside it, so the
  // next round is at the table's edge instead.
  next = Estimates {
    temperature: fluid.nearest(trial.next_temperature),
    wall: trial.next_wall_temperature,
  }

  if @estimates().is_near(next) { none } else { next }
}

// Whether all that the round shows follows from its own estimates.
pub spec fn is_round_of(
  fluid: Fluid,
  library: Library,
  flow: Flow,
  named: Text?,
  round: Round,
) -> Bool {
  is_read_from(fluid, round.properties)
    and identical(round.conditions, flow.conditions(fluid, round.properties, round.wall_estimate))
    and tries_the_right_one(library, named, round)
    and (if round.trial is some(trial) { flow.transfer(round.properties, trial.nusselt) returns _ })
    and has_consistent_trial(fluid, flow, round)
}

pub spec fn starts_from(round: Round, estimates: Estimates) -> Bool {
  identical(round.properties.temperature, estimates.temperature)
    and identical(round.wall_estimate, estimates.wall)
}

pub spec fn is_read_from(fluid: Fluid, properties: Properties) -> Bool {
  identical(fluid.properties_at(properties.temperature), some(properties))
}

pub spec fn tries_the_right_one(library: Library, named: Text?, round: Round) -> Bool {
  match named {
    some(name) => tries_the_named(library, name, round)
    none => tries_the_best(library, round)
  }
}

// Whether the round tries the preferred valid correlation. Only if none is valid does it try a
// stand-in, which is marked as one, and only if none can stand in does it try nothing.
spec fn tries_the_best(library: Library, round: Round) -> Bool {
  match round.trial {
    some(trial) if trial.is_valid => validly_gives(
      library, round.conditions, trial.correlation, trial.nusselt,
    ) and is_preferred(library, round.conditions, trial.correlation)
    some(trial) => none_is_valid(library, round.conditions)
      and stretches_to(library, round.conditions, trial.correlation, trial.nusselt)
    none => none_is_valid(library, round.conditions) and none_stretches(library, round.conditions)
  }
}

// Whether the round tries the named correlation, and says whether it's valid. It tries nothing only
// if more than the bounds of its ranges rule that one out.
spec fn tries_the_named(library: Library, name: Text, round: Round) -> Bool {
  named = library.get(name) else return false
  trial = round.trial else return not validity.can_stretch(named, round.conditions)
  trial.correlation == name
    and stretches_to(library, round.conditions, name, trial.nusselt)
    and trial.is_valid == validity.is_valid(named, round.conditions)
}

// Whether the trial's other numbers follow from its Nusselt number and its own round's properties.
pub spec fn has_consistent_trial(fluid: Fluid, flow: Flow, round: Round) -> Bool {
  trial = round.trial else return true
  transfer = flow.transfer(round.properties, trial.nusselt)
  identical(trial.coefficient, transfer.coefficient)
    and identical(trial.next_temperature, flow.next_estimate(fluid, transfer))
    and identical(trial.next_wall_temperature, transfer.wall_temperature)
}

// The trial's estimate, or the table's edge if the estimate is beyond that.
spec fn next_start(fluid: Fluid, trial: Trial) -> F64 {
  (lowest, highest) = (fluid.rows[0].temperature, fluid.rows[fluid.rows.size - 1].temperature)
  if trial.next_temperature < lowest { return lowest }
  if trial.next_temperature > highest { return highest }
  trial.next_temperature
}

// Whether the round leads to another whose estimates wouldn't both be within 0.0001 K of its own.
pub spec fn is_moving(fluid: Fluid, round: Round) -> Bool {
  round.trial is some(trial)
    and not ((next_start(fluid, trial) - round.properties.temperature).abs() <= 0.0001
      and if round.wall_estimate is some(wall) {
        trial.next_wall_temperature is some(next) and (next - wall).abs() <= 0.0001
      })
}

// Whether these are the estimates that the round gave, or in a second working, are halfway to
// those.
pub spec fn leads_to(
  fluid: Fluid,
  round: Round,
  is_second: Bool,
  estimate: F64,
  wall: F64?,
) -> Bool {
  opaque
  trial = round.trial else return false
  if not is_second {
    return identical(estimate, next_start(fluid, trial))
      and identical(wall, trial.next_wall_temperature)
  }

  identical(estimate, (round.properties.temperature + next_start(fluid, trial)) / 2.0)
    and if round.wall_estimate is some(from) {
      trial.next_wall_temperature is some(to) and identical(wall, some((from + to) / 2.0))
    }
}
