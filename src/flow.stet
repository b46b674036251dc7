// A student's problem, and the physics of its flow. Its wall has a uniform temperature or heat
// flux.
import json { Json }
import math { pi }
import ./correlation { Direction, WallKind }
import ./fluid { Fluid, Properties, covers, is_within_rows }
import ./groups { Groups }
import ./units { Flux, Kelvin, Positive }
import ./validity { Conditions, Nusselt }

pub data Pipe { diameter: Positive, length: Positive }

fn Pipe.wall_area(self) -> F64 { pi * @diameter * @length }

// The fluid runs along the length, on one side.
pub data Plate { length: Positive, width: Positive }

pub type Geometry = pipe(Pipe) | plate(Plate)
pub Geometry is Json { tag = :member("shape") }

// The speed and the fluid's temperature are those at a pipe's inlet, or far from a plate.
pub data Problem is Json {
  geometry: Geometry,
  speed: Positive,
  fluid_temperature: Kelvin,
  wall_temperature: Kelvin? = none,
  heat_flux: Flux? = none,
}
  where (wall_temperature is none) != (heat_flux is none),
    "needs exactly one of wall_temperature and heat_flux"

pub type Wall = temperature(Kelvin) | flux(Flux)

// The code tells the kinds of wall apart by this. The claims go by the fields that the student
// sent.
pub fn Problem.wall(self) -> Wall {
  if @heat_flux is some(flux) { return :flux(flux) }
  :temperature(@wall_temperature else panic("a problem has one or the other"))
}

// The temperature at which properties are first read. For a plate whose wall's temperature is
// given, that's the film temperature, which is already final.
pub fn Problem.first_estimate(self, fluid: Fluid) -> F64 {
  claim if @geometry is :pipe(_) { result == @fluid_temperature }
  claim if @geometry is :plate(_) {
    match @wall_temperature {
      some(wall) => result == fluid.snapped_mean(@fluid_temperature, wall)
      none => result == min(max(@fluid_temperature, fluid.lowest()), fluid.highest())
    }
  }

  match (@geometry, @wall()) {
    (:pipe(_), _) => @fluid_temperature
    (:plate(_), :temperature(wall)) => fluid.snapped_mean(@fluid_temperature, wall)
    (:plate(_), :flux(_)) => fluid.nearest(@fluid_temperature)
  }
}

fn Problem.direction(self) -> Direction? {
  (value, neutral): (F64, F64) = match @wall() {
    :temperature(wall) => (wall, @fluid_temperature)
    :flux(flux) => (flux, 0.0)
  }

  if value == neutral { return none }
  if value > neutral { :heating } else { :cooling }
}

// The length that Re and Nu are based on.
pub fn Geometry.scale(self) -> F64 {
  match self {
    :pipe(pipe) => pipe.diameter
    :plate(plate) => plate.length
  }
}

// A problem, with the properties that don't depend on the estimate.
pub type Flow {
  pub readonly problem: Problem,
  inlet_density: Positive?,  // for a pipe
}

// Whether the conditions have the problem's shape and kind of wall, and say what that does to its
// fluid.
pub spec fn has_kind_of(problem: Problem, conditions: Conditions) -> Bool {
  opaque
  (conditions.shape is :pipe) == (problem.geometry is :pipe(_))
    and (conditions.shape is :plate) == (problem.geometry is :plate(_))
    and match conditions.wall {
      :temperature => problem.wall_temperature is some(wall)
        and (conditions.direction == :heating) == (problem.fluid_temperature < wall)
        and (conditions.direction == :cooling) == (wall < problem.fluid_temperature)
      :flux => problem.heat_flux is some(flux)
        and (conditions.direction == :heating) == (flux > 0.0)
        and (conditions.direction == :cooling) == (flux < 0.0)
    }
}

// Whether the groups are the problem's, at these properties. A pipe's density and its wall's
// viscosity are read at other temperatures, and have to come from within the table too.
pub spec fn has_groups_of(
  fluid: Fluid,
  problem: Problem,
  at: Properties,
  wall_estimate: F64?,
  groups: Groups,
) -> Bool {
  opaque
  Problem { geometry, speed, fluid_temperature, wall_temperature, heat_flux } = problem
  given_or_estimated: F64? = if heat_flux is none { wall_temperature } else { wall_estimate }
  wall = given_or_estimated else return false
  identical(groups.prandtl, at.viscosity * at.specific_heat / at.conductivity)
    and identical(groups.peclet, groups.reynolds * groups.prandtl)
    and match geometry {
      :pipe(pipe) => fluid.properties_at(fluid_temperature) is some(inlet)
        and is_within_rows(fluid, inlet)
        and identical(groups.reynolds, inlet.density * speed * pipe.diameter / at.viscosity)
        and identical(groups.length_ratio, some(pipe.length / pipe.diameter))
        and identical(groups.graetz, some(groups.peclet / (pipe.length / pipe.diameter)))
        and match fluid.properties_at(wall) {
          some(at_wall) => is_within_rows(fluid, at_wall)
            and identical(groups.viscosity_ratio, some(at.viscosity / at_wall.viscosity))
          none => groups.viscosity_ratio is none
        }
      :plate(plate) => identical(groups.reynolds, at.density * speed * plate.length / at.viscosity)
        and groups.length_ratio is none
        and groups.graetz is none
        and groups.viscosity_ratio is none
    }
}

// Whether a pipe has this fluid's density at its inlet, and a plate has no inlet.
pub spec fn is_of_fluid(flow: Flow, fluid: Fluid) -> Bool {
  if flow.problem.geometry is :plate(_) { return flow.inlet_density is none }
  fluid.properties_at(flow.problem.fluid_temperature) is some(inlet)
    and identical(flow.inlet_density, some(inlet.density))
}

// Returns none if the first estimate is outside the fluid's table.
pub fn Flow.of(fluid: Fluid, problem: Problem) -> Flow? {
  claim (result is not none) == covers(fluid, problem.first_estimate(fluid))

  claim if result is some(flow) {
    identical(flow.problem, problem) and is_of_fluid(flow, fluid)
  }

  start = try fluid.properties_at(problem.first_estimate(fluid))
  Flow { problem, inlet_density: if problem.geometry is :pipe(_) { start.density } else { none } }
}

pub fn Flow.conditions(
  self,
  fluid: Fluid,
  properties: Properties,
  wall_estimate: F64?,
) -> Conditions {
  claim has_kind_of(@problem, result)
  claim if is_of_fluid(self, fluid) and (@problem.heat_flux is none or wall_estimate is not none) {
    has_groups_of(fluid, @problem, properties, wall_estimate, result.groups)
  }

  claim if (@problem.wall_temperature else wall_estimate) is some(temperature) {
    (result.groups.viscosity_ratio is not none)
      == (@problem.geometry is :pipe(_) and covers(fluid, temperature))
  }

  reynolds = @mass_flux(properties) * @problem.geometry.scale() / properties.viscosity
  prandtl = properties.viscosity * properties.specific_heat / properties.conductivity
  common = Groups { reynolds, prandtl, peclet: reynolds * prandtl }
  wall: WallKind = if @problem.wall() is :flux(_) { :flux } else { :temperature }
  direction = @problem.direction()
  match @problem.geometry {
    :plate(_) => Conditions { shape: :plate, wall, direction, groups: common }
    :pipe(pipe) => {
      length_ratio = pipe.length / pipe.diameter
      groups = Groups {
        ..common,
        graetz: common.peclet / length_ratio,
        length_ratio,
        viscosity_ratio: @wall_viscosity(fluid, wall_estimate)
          .map(at_wall => properties.viscosity / at_wall),
      }

      Conditions { shape: :pipe, wall, direction, groups }
    }
  }
}

// In kg/(m²·s). A gas in a pipe speeds up as it warms, but its mass flow is fixed at the inlet.
fn Flow.mass_flux(self, properties: Properties) -> F64 {
  claim 1e-19 <= result <= 1e19

  (@inlet_density else properties.density) * @problem.speed
}

fn Flow.wall_viscosity(self, fluid: Fluid, wall_estimate: F64?) -> F64? {
  temperature: F64 = match @problem.wall() {
    :temperature(given) => given
    :flux(_) => try wall_estimate
  }

  fluid.properties_at(temperature)?.viscosity
}

// What follows from a Nusselt number.
pub data Transfer is Json {
  nusselt: Nusselt,
  coefficient: F64,                      // W/(m²·K)
  heat_rate: F64,                        // in watts, from the wall to the fluid
  outlet_temperature: F64? = none,       // for a pipe
  wall_temperature: F64? = none,         // under a flux
  outlet_wall_temperature: F64? = none,  // for a pipe under a flux
}

// Of the wall temperatures that a flux gives, the one that's farthest from the fluid's.
pub fn Transfer.far_wall(self) -> F64? { @outlet_wall_temperature else @wall_temperature }

// The far wall, if it's outside the limits on a temperature.
pub fn Transfer.impossible_wall(self) -> F64? {
  wall = try @far_wall()
  if Kelvin.of(wall) is none { wall } else { none }
}

// Whether the heat rate is the flux times the area, each wall is q/h from the fluid beside it, and
// the right one counts as the far wall.
pub spec fn follows_flux(problem: Problem, flux: F64, transfer: Transfer) -> Bool {
  opaque
  (from, excess) = (problem.fluid_temperature, flux / transfer.coefficient)
  match problem.geometry {
    :pipe(pipe) => identical(transfer.heat_rate, flux * (pi * pipe.diameter * pipe.length))
      and transfer.outlet_temperature is some(outlet)
      and transfer.wall_temperature is some(wall)
      and is_beside_mean(wall, from, outlet, excess)
      and identical(transfer.outlet_wall_temperature, some(outlet + excess))
      and identical(transfer.far_wall(), transfer.outlet_wall_temperature)
    :plate(plate) => identical(transfer.heat_rate, flux * (plate.length * plate.width))
      and identical(transfer.wall_temperature, some(from + excess))
      and identical(transfer.far_wall(), transfer.wall_temperature)
  }
}

// Whether the wall is `excess` from the mean of the inlet and the outlet, apart from rounding. That
// is only small if the outlet and its wall are possible temperatures.
spec fn is_beside_mean(wall: F64, inlet: F64, outlet: F64, excess: F64) -> Bool {
  if 1.0 <= outlet <= 100_000.0 and 1.0 <= outlet + excess <= 100_000.0 {
    (wall - ((inlet + outlet) / 2.0 + excess)).abs() <= 1e-9
  }
}

// Whether b is at least a under heating, and at most a under cooling. With no flux they're equal.
spec fn is_toward(flux: F64, a: F64, b: F64) -> Bool {
  (if flux >= 0.0 { a <= b }) and (if flux <= 0.0 { b <= a })
}

// Whether the heat rate and the fluid go the flux's way, and each wall is on the side of the fluid
// that drives it.
pub spec fn runs_from_hot_to_cold(from: F64, flux: F64, transfer: Transfer) -> Bool {
  wall = transfer.wall_temperature else return false
  is_toward(flux, 0.0, transfer.heat_rate)
    and is_toward(flux, from, wall)
    and if transfer.outlet_temperature is some(outlet) {
      transfer.outlet_wall_temperature is some(far_wall)
        and is_toward(flux, from, outlet)
        and is_toward(flux, outlet, far_wall)
        and is_toward(flux, wall, far_wall)
    }
}

type Fraction = F64 where 0.0 <= it <= 1.0

pub fn Flow.transfer(self, properties: Properties, nusselt: Nusselt) -> Transfer {
  claim result.nusselt == nusselt
  claim (result.outlet_temperature is not none) == (@problem.geometry is :pipe(_))
  claim (result.wall_temperature is not none) == (@problem.heat_flux is not none)
  claim (result.outlet_wall_temperature is not none)
    == (@problem.heat_flux is not none and @problem.geometry is :pipe(_))
  claim match @problem.geometry {
    :pipe(pipe) => result.coefficient == nusselt * properties.conductivity / pipe.diameter
    :plate(plate) => result.coefficient == nusselt * properties.conductivity / plate.length
  }

  // Heat never runs from cold to hot, and the fluid never passes the wall's temperature.
  spec inlet = @problem.fluid_temperature
  claim if @problem.wall_temperature is some(wall) and inlet <= wall { result.heat_rate >= 0.0 }
  claim if @problem.wall_temperature is some(wall) and wall <= inlet { result.heat_rate <= 0.0 }
  claim if @problem.wall_temperature is some(wall) and result.outlet_temperature is some(outlet) {
    min(inlet, wall) - 1e-9 <= outlet <= max(inlet, wall) + 1e-9
  }

  claim result.coefficient.is_finite() and result.heat_rate.is_finite()
  claim if @problem.heat_flux is some(flux) {
    follows_flux(@problem, flux, result) and runs_from_hot_to_cold(inlet, flux, result)
  }

  coefficient = nusselt * properties.conductivity / @problem.geometry.scale()
  prove 1e-28 <= coefficient <= 1e31
  from = @problem.fluid_temperature
  match (@problem.geometry, @problem.wall()) {
    (:plate(plate), :temperature(wall)) => Transfer {
      nusselt,
      coefficient,
      heat_rate: coefficient * plate.length * plate.width * (wall - from),
    }
    (:plate(plate), :flux(flux)) => Transfer {
      nusselt,
      coefficient,
      heat_rate: flux * (plate.length * plate.width),
      wall_temperature: @mean_wall(properties, coefficient),
    }
    (:pipe(pipe), :temperature(wall)) => {
      capacity_rate = @capacity_rate(pipe, properties)
      transfer_units = coefficient * pi * pipe.diameter * pipe.length / capacity_rate

      // The fluid approaches the wall's temperature exponentially along the pipe. The prover can't
      // follow expm1, so the fraction's range is checked at run time.
      approach: Fraction = -(-transfer_units).expm1()
      rise = (wall - from) * approach
      prove if from <= wall { wall - from >= 0.0 }
      prove if from >= wall { wall - from <= 0.0 }
      prove is_toward(wall - from, 0.0, rise)
      prove -1e6 <= rise <= 1e6
      Transfer {
        nusselt,
        coefficient,
        heat_rate: capacity_rate * rise,
        outlet_temperature: from + rise,
      }
    }
    (:pipe(pipe), :flux(flux)) => {
      heat_rate = flux * pipe.wall_area()
      (rise, excess) = (@rise_under(flux, pipe, properties), flux / coefficient)
      prove -1e28 <= heat_rate <= 1e28 and is_toward(flux, 0.0, heat_rate)
      outlet = from + rise
      proof keeps_order(flux, from, rise, excess)
      proof half_the_rise(from, rise, excess)
      Transfer {
        nusselt,
        coefficient,
        heat_rate,
        outlet_temperature: outlet,
        wall_temperature: @mean_wall(properties, coefficient),
        outlet_wall_temperature: outlet + excess,
      }
    }
  }
}

// The wall's mean temperature, which under a flux follows from the coefficient.
pub fn Flow.mean_wall(self, properties: Properties, coefficient: F64) -> F64 {
  from = @problem.fluid_temperature
  match (@problem.geometry, @problem.wall()) {
    (_, :temperature(given)) => given
    (:plate(_), :flux(flux)) => from + flux / coefficient
    (:pipe(pipe), :flux(flux)) =>
      from + @rise_under(flux, pipe, properties) / 2.0 + flux / coefficient
  }
}

// How much a flux warms the fluid between a pipe's inlet and its outlet.
fn Flow.rise_under(self, flux: Flux, pipe: Pipe, properties: Properties) -> F64 {
  flux * pipe.wall_area() / @capacity_rate(pipe, properties)
}

// Rounding never swaps two of a pipe's temperatures.
proof fn keeps_order(flux: F64, inlet: Kelvin, rise: F64, excess: F64) {
  require is_toward(flux, 0.0, rise), is_toward(flux, 0.0, excess)

  spec outlet = inlet + rise
  spec wall = inlet + rise / 2.0 + excess
  claim is_toward(flux, inlet, outlet) and is_toward(flux, outlet, outlet + excess)
  claim is_toward(flux, inlet, wall) and is_toward(flux, wall, outlet + excess)

  prove is_toward(flux, 0.0, rise / 2.0) and is_toward(flux, rise / 2.0, rise)
  prove is_toward(flux, inlet, inlet + rise / 2.0) and is_toward(flux, inlet + rise / 2.0, outlet)
}

proof fn half_the_rise(inlet: Kelvin, rise: F64, excess: F64) {
  claim is_beside_mean(inlet + rise / 2.0 + excess, inlet, inlet + rise, excess)

  outlet = inlet + rise
  if 1.0 <= outlet <= 100_000.0 and 1.0 <= outlet + excess <= 100_000.0 {
    prove -2e5 <= rise <= 2e5
  }
}

// The mass flow times the specific heat, in W/K.
fn Flow.capacity_rate(self, pipe: Pipe, properties: Properties) -> F64 {
  claim 1e-47 <= result <= 1e47

  mass_flow = @mass_flux(properties) * pi * pipe.diameter * pipe.diameter / 4.0
  mass_flow * properties.specific_heat
}

// The temperature at which properties should have been read, if this transfer is right.
pub fn Flow.next_estimate(self, fluid: Fluid, transfer: Transfer) -> F64 {
  // A plate whose wall's temperature is given has neither, and its first estimate is final.
  far_end = transfer.outlet_temperature else transfer.wall_temperature
  fluid.snapped_mean(@problem.fluid_temperature, far_end else return @problem.first_estimate(fluid))
}
