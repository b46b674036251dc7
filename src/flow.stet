// A student's problem, and the physics of its flow. The wall has one temperature all over.
import json { Json }
import math { pi }
import ./correlation { Direction }
import ./fluid { Fluid, Properties, covers, is_within_rows }
import ./groups { Groups }
import ./units { Kelvin, Positive }
import ./validity { Conditions, Nusselt }

pub data Pipe { diameter: Positive, length: Positive }

// The fluid runs along the length, on one side.
pub data Plate { length: Positive, width: Positive }

pub type Geometry = pipe(Pipe) | plate(Plate)
pub Geometry is Json { tag = :member("shape") }

// The speed and the fluid's temperature are those at a pipe's inlet, or far from a plate.
pub data Problem is Json {
  geometry: Geometry,
  speed: Positive,
  fluid_temperature: Kelvin,
  wall_temperature: Kelvin,
}

// The temperature at which properties are first read. For a plate that's the film temperature,
// which is already final.
pub fn Problem.first_estimate(self, fluid: Fluid) -> F64 {
  claim if @geometry is :pipe(_) { result == @fluid_temperature }
  claim if @geometry is :plate(_) {
    result == fluid.halfway(@fluid_temperature, @wall_temperature)
  }

  match @geometry {
    :pipe(_) => @fluid_temperature
    :plate(_) => fluid.halfway(@fluid_temperature, @wall_temperature)
  }
}

fn Problem.direction(self) -> Direction? {
  if @wall_temperature == @fluid_temperature { return none }
  if @wall_temperature > @fluid_temperature { :heating } else { :cooling }
}

// The length that Re and Nu are based on.
fn Geometry.scale(self) -> F64 {
  match self {
    :pipe(pipe) => pipe.diameter
    :plate(plate) => plate.length
  }
}

// A problem, with the properties that don't depend on the estimate.
pub type Flow {
  pub readonly problem: Problem,
  // At a pipe's inlet, in kg/(m²·s). A gas speeds up as it warms, but its mass flow is fixed.
  mass_flux: F64,
}
  claim 1e-19 <= @mass_flux <= 1e19

// Whether the conditions have the problem's shape, and say what its wall does to its fluid.
pub spec fn has_kind_of(problem: Problem, conditions: Conditions) -> Bool {
  (conditions.shape is :pipe) == (problem.geometry is :pipe(_))
    and (conditions.shape is :plate) == (problem.geometry is :plate(_))
    and (conditions.direction == :heating) == (problem.fluid_temperature < problem.wall_temperature)
    and (conditions.direction == :cooling) == (problem.wall_temperature < problem.fluid_temperature)
}

// Whether the groups are the problem's, at these properties. A pipe's density and its wall's
// viscosity are read at other temperatures, and have to come from within the table too.
pub spec fn has_groups_of(fluid: Fluid, problem: Problem, at: Properties, groups: Groups) -> Bool {
  opaque
  Problem { geometry, speed, fluid_temperature, wall_temperature } = problem
  identical(groups.prandtl, at.viscosity * at.specific_heat / at.conductivity)
    and identical(groups.peclet, groups.reynolds * groups.prandtl)
    and match geometry {
      :pipe(pipe) => fluid.properties_at(fluid_temperature) is some(inlet)
        and is_within_rows(fluid, inlet)
        and identical(groups.reynolds, inlet.density * speed * pipe.diameter / at.viscosity)
        and identical(groups.length_ratio, some(pipe.length / pipe.diameter))
        and identical(groups.graetz, some(groups.peclet / (pipe.length / pipe.diameter)))
        and match fluid.properties_at(wall_temperature) {
          some(wall) => is_within_rows(fluid, wall)
            and identical(groups.viscosity_ratio, some(at.viscosity / wall.viscosity))
          none => groups.viscosity_ratio is none
        }
      :plate(plate) => identical(groups.reynolds, at.density * speed * plate.length / at.viscosity)
        and groups.length_ratio is none
        and groups.graetz is none
        and groups.viscosity_ratio is none
    }
}

// Returns none if the first estimate is outside the fluid's table.
pub fn Flow.of(fluid: Fluid, problem: Problem) -> Flow? {
  claim (result is not none) == covers(fluid, problem.first_estimate(fluid))

  // The flow is the problem's, and so are its conditions at any estimate.
  claim if result is some(flow) { identical(flow.problem, problem) }
  claim if result is some(flow) {
    every at: Properties {
      has_kind_of(problem, flow.conditions(fluid, at))
        and has_groups_of(fluid, problem, at, flow.conditions(fluid, at).groups)
    }
  }

  start = try fluid.properties_at(problem.first_estimate(fluid))
  Flow { problem, mass_flux: start.density * problem.speed }
}

pub fn Flow.conditions(self, fluid: Fluid, properties: Properties) -> Conditions {
  claim (result.groups.viscosity_ratio is not none)
    == (@problem.geometry is :pipe(_) and covers(fluid, @problem.wall_temperature))

  mass_flux = match @problem.geometry {
    :pipe(_) => @mass_flux
    :plate(_) => properties.density * @problem.speed
  }

  reynolds = mass_flux * @problem.geometry.scale() / properties.viscosity
  prandtl = properties.viscosity * properties.specific_heat / properties.conductivity
  common = Groups { reynolds, prandtl, peclet: reynolds * prandtl }
  direction = @problem.direction()
  match @problem.geometry {
    :plate(_) => Conditions { shape: :plate, wall: :temperature, direction, groups: common }
    :pipe(pipe) => {
      length_ratio = pipe.length / pipe.diameter
      at_wall = fluid.properties_at(@problem.wall_temperature)
      groups = Groups {
        ..common,
        graetz: common.peclet / length_ratio,
        length_ratio,
        viscosity_ratio: at_wall.map(found => properties.viscosity / found.viscosity),
      }

      Conditions { shape: :pipe, wall: :temperature, direction, groups }
    }
  }
}

// What follows from a Nusselt number.
pub data Transfer is Json {
  nusselt: Nusselt,
  coefficient: F64,                 // W/(m²·K)
  heat_rate: F64,                   // in watts, from the wall to the fluid
  outlet_temperature: F64? = none,  // for a pipe
}

type Fraction = F64 where 0.0 <= it <= 1.0

pub fn Flow.transfer(self, properties: Properties, nusselt: Nusselt) -> Transfer {
  claim result.nusselt == nusselt
  claim (result.outlet_temperature is not none) == (@problem.geometry is :pipe(_))
  claim match @problem.geometry {
    :pipe(pipe) => result.coefficient == nusselt * properties.conductivity / pipe.diameter
    :plate(plate) => result.coefficient == nusselt * properties.conductivity / plate.length
  }

  // Heat never runs from cold to hot, and the fluid never passes the wall's temperature.
  spec inlet = @problem.fluid_temperature
  spec wall = @problem.wall_temperature
  claim if inlet <= wall { result.heat_rate >= 0.0 }
  claim if wall <= inlet { result.heat_rate <= 0.0 }
  claim if result.outlet_temperature is some(outlet) {
    min(inlet, wall) - 1e-9 <= outlet <= max(inlet, wall) + 1e-9
  }

  claim result.coefficient.is_finite() and result.heat_rate.is_finite()

  coefficient = nusselt * properties.conductivity / @problem.geometry.scale()
  difference = @problem.wall_temperature - @problem.fluid_temperature
  match @problem.geometry {
    :plate(plate) => Transfer {
      nusselt,
      coefficient,
      heat_rate: coefficient * plate.length * plate.width * difference,
    }
    :pipe(pipe) => {
      mass_flow = @mass_flux * pi * pipe.diameter * pipe.diameter / 4.0
      capacity_rate = mass_flow * properties.specific_heat
      transfer_units = coefficient * pi * pipe.diameter * pipe.length / capacity_rate

      // The fluid approaches the wall's temperature exponentially along the pipe. The prover can't
      // follow expm1, so the fraction's range is checked at run time.
      approach: Fraction = -(-transfer_units).expm1()
      rise = difference * approach
      Transfer {
        nusselt,
        coefficient,
        heat_rate: capacity_rate * rise,
        outlet_temperature: @problem.fluid_temperature + rise,
      }
    }
  }
}

// The temperature at which properties should have been read, if this transfer is right.
pub fn Flow.next_estimate(self, fluid: Fluid, transfer: Transfer) -> F64 {
  outlet = transfer.outlet_temperature else return @problem.first_estimate(fluid)
  fluid.halfway(@problem.fluid_temperature, outlet)
}
