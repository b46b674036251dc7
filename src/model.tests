// A calculation, done slowly from the textbook, README.md and NOTES.md. It uses the program's
// types, and none of its functions.
import math { pi }
import ./correlation { Correlation }
import ./flow { Problem }
import ./fluid { Fluid, Properties }
import ./groups { Group }

pub fn look_up(rows: [Properties], temperature: F64, column: fn(Properties) -> F64) -> F64? {
  for i in 1..rows.size {
    (a, b) = (rows[i - 1], rows[i])
    if a.temperature <= temperature <= b.temperature {
      slope = (column(b) - column(a)) / (b.temperature - a.temperature)
      return column(a) + slope * (temperature - a.temperature)
    }
  }

  none
}

// A group that has no value is left out.
pub type Values = Map<Group, F64>

// What a correlation's formula means. The model never reads the formula itself.
pub type Law =
  | gnielinski
  | hausen
  | pipe_laminar_flux
  | plate_mixed
  | powers(F64, List<(Group, F64)>)

fn Law.nusselt(self, groups: Values) -> F64? {
  (re, pr) = (groups[:reynolds], groups[:prandtl])
  match self {
    :gnielinski => {
      f = 1.0 / (0.79 * re.ln() - 1.64).powi(2)
      f / 8.0 * (re - 1e3) * pr / (1.0 + 12.7 * (f / 8.0).sqrt() * (pr.cbrt().powi(2) - 1.0))
    }
    :hausen => groups.get(:graetz).map(gz => 3.66 + 0.0668 * gz / (1.0 + 0.04 * gz.cbrt().powi(2)))
    :pipe_laminar_flux => {
      entrance = 1.953 * (try groups.get(:graetz)).cbrt() - 0.6
      (4.364 * 4.364 * 4.364 + 0.216 + entrance.powi(3)).cbrt()
    }
    :plate_mixed => (0.037 * re.pow(0.8) - 871.0) * pr.cbrt()
    :powers(factor, exponents) => {
      var product = factor
      for (group, exponent) in exponents { product *= (try groups.get(group)).pow(exponent) }
      product
    }
  }
}

pub data Entry { name: Text, correlation: Correlation, law: Law }
pub data Case { fluid: Fluid, entries: List<Entry>, problem: Problem, named: Text? = none }

pub fn Case.read(self, temperature: F64, column: fn(Properties) -> F64) -> F64 {
  look_up(@fluid.rows, temperature, column) else panic("extrapolated")
}

pub fn Case.start(self) -> F64 {
  if @problem.geometry is :pipe(_) { return @problem.fluid_temperature }
  if @problem.heat_flux is none { return @problem.fluid_temperature + @excess() / 2.0 }
  @nearest_in_table(@problem.fluid_temperature)
}

fn Case.nearest_in_table(self, temperature: F64) -> F64 {
  (first, last) = @ends()
  min(max(temperature, first), last)
}

fn Case.ends(self) -> (F64, F64) {
  (@fluid.rows[0].temperature, @fluid.rows[@fluid.rows.size - 1].temperature)
}

fn Case.given_wall(self) -> F64 { @problem.wall_temperature else panic("it's under a flux") }

// How much warmer the wall is than the fluid.
pub fn Case.excess(self) -> F64 { @given_wall() - @problem.fluid_temperature }

fn Case.density(self, temperature: F64) -> F64 {
  is_moving = @problem.geometry is :plate(_) and @problem.heat_flux is not none
  @read(if is_moving { temperature } else { @start() }, row => row.density)
}

// Where a round reads the fluid's properties, and the wall's temperature, given or estimated.
pub data Guess { temperature: F64, wall: F64 }

pub fn Case.groups(self, guess: Guess) -> Values {
  Guess { temperature, wall } = guess
  viscosity = @read(temperature, row => row.viscosity)
  kinematic = viscosity / @density(temperature)
  diffusivity = @read(temperature, row => row.conductivity)
    / (@density(temperature) * @read(temperature, row => row.specific_heat))

  var groups = Values()
  groups[:prandtl] = kinematic / diffusivity
  match @problem.geometry {
    :plate(plate) => {
      groups[:reynolds] = @problem.speed * plate.length / kinematic
      groups[:peclet] = @problem.speed * plate.length / diffusivity
    }
    :pipe(pipe) => {
      groups[:reynolds] = @problem.speed * pipe.diameter / kinematic
      groups[:peclet] = @problem.speed * pipe.diameter / diffusivity
      groups[:graetz] = @problem.speed * pipe.diameter.powi(2) / (diffusivity * pipe.length)
      groups[:length_ratio] = pipe.length / pipe.diameter
      if look_up(@fluid.rows, wall, row => row.viscosity) is some(at_wall) {
        groups[:viscosity_ratio] = viscosity / at_wall
      }
    }
  }

  groups
}

// A correlation that only its ranges could rule out. It's valid if it misses them by 0.
pub data Candidate { name: Text, correlation: Correlation, nusselt: F64, miss: F64 }

// The best comes first.
pub fn Case.candidates(self, guess: Guess) -> List<Candidate> {
  groups = @groups(guess)
  @entries.filter_map(entry => @candidate(entry, groups)).sorted_by(found => {
    uncertainty: F64 = if found.miss == 0.0 { found.correlation.uncertainty_percent } else { 0.0 }
    (found.miss, uncertainty, found.name[..])
  })
}

// The one that a round tries.
pub fn Case.tried(self, guess: Guess) -> Candidate? {
  @candidates(guess).first_where(found => @named is none or found.name == @named)
}

fn Case.candidate(self, entry: Entry, groups: Values) -> Candidate? {
  Entry { name, correlation, law } = entry
  if (correlation.shape is :pipe) != (@problem.geometry is :pipe(_)) { return none }
  if correlation.wall is :flux and @problem.heat_flux is none { return none }
  if correlation.wall is :temperature and @problem.wall_temperature is none { return none }

  inward: F64 = @problem.heat_flux else @excess()
  if correlation.only_when == :heating and inward <= 0.0 { return none }
  if correlation.only_when == :cooling and inward >= 0.0 { return none }

  var miss = 0.0
  for range in correlation.ranges {
    value = try groups.get(range.group)
    nearest = value.clamp(range.min else 0.0, range.max else F64.infinity())
    gap = (value - nearest).abs() / max(value, nearest)
    if gap > 1e-12 { miss += gap }
  }

  nusselt = try law.nusselt(groups)
  if 1e-9 <= nusselt <= 1e12 { Candidate { name, correlation, nusselt, miss } } else { none }
}

// The name and value of each temperature that an answer with these has to warn of.
pub fn Case.beyond_table(
  self,
  outlet: F64?,
  far_wall: F64?,
  coefficient: F64,
) -> List<(Text, F64)> {
  (first, last) = @ends()
  candidates: List<(Text, F64?, F64)> = [
    ("fluid", @problem.fluid_temperature, 0.0),
    ("outlet", outlet, 1e-12),
    ("wall", @problem.wall_temperature, 0.0),
    ("wall", far_wall, 1e-12),
    ("peak", @peak(coefficient), 1e-12),
  ]

  beyond = candidates.filter_map(((name, given, slack)) => {
    value = try given
    if value < first * (1.0 - slack) or value > last * (1.0 + slack) { (name, value) } else { none }
  })

  has_wall = beyond.any(((name, _)) => name == "wall")
  beyond.filter(((name, _)) => name != "peak" or not has_wall)
}

fn Case.peak(self, coefficient: F64) -> F64? {
  if @problem.geometry is :pipe(_) { return none }
  @problem.heat_flux.map(flux => @problem.fluid_temperature + 1.5 * flux / coefficient)
}

// The effects that an answer has to caution of, given where it settled and its own wall.
pub fn Case.left_out(self, settled: Guess) -> List<Text> {
  (from, speed) = (@problem.fluid_temperature, @problem.speed)
  var effects = List<Text>()
  warming = 0.5 * speed.powi(2) / @read(settled.temperature, row => row.specific_heat)
  if warming > 1.0 and 10.0 * warming > (settled.wall - from).abs() { effects.push("friction") }

  size = match @problem.geometry {
    :pipe(pipe) => pipe.diameter
    :plate(plate) => plate.length
  }

  at_wall = @read(@nearest_in_table(settled.wall), row => row.density)
  in_fluid = @read(@nearest_in_table(from), row => row.density)
  if 98.1 * size * (in_fluid - at_wall).abs() > in_fluid * speed.powi(2) {
    effects.push("buoyancy")
  }

  effects
}

pub data Heat {
  coefficient: F64,
  rate: F64,
  outlet: F64?,
  wall: F64? = none,
  far_wall: F64? = none,
  next_temperature: F64,
}

pub fn Heat.is_possible(self) -> Bool { 1.0 <= (@far_wall else return true) <= 1e5 }

pub fn Case.heat(self, guess: Guess, nusselt: F64) -> Heat {
  if @problem.heat_flux is some(flux) { return @heat_from(flux, guess, nusselt) }
  conductivity = @read(guess.temperature, row => row.conductivity)
  match @problem.geometry {
    :plate(plate) => Heat {
      coefficient: nusselt * conductivity / plate.length,
      rate: nusselt * conductivity * plate.width * @excess(),
      outlet: none,
      next_temperature: @start(),
    }
    :pipe(pipe) => {
      // The program works from the heat that the fluid gains, and this from what crosses the wall.
      decay = 4.0 * nusselt / @groups(guess)[:graetz]
      log_mean = @excess() * -(-decay).expm1() / decay
      outlet = @given_wall() - @excess() * (-decay).exp()
      Heat {
        coefficient: nusselt * conductivity / pipe.diameter,
        rate: nusselt * conductivity * pi * pipe.length * log_mean,
        outlet,
        next_temperature: (@problem.fluid_temperature + outlet) / 2.0,
      }
    }
  }
}

fn Case.heat_from(self, flux: F64, guess: Guess, nusselt: F64) -> Heat {
  conductivity = @read(guess.temperature, row => row.conductivity)
  from = @problem.fluid_temperature
  match @problem.geometry {
    :plate(plate) => {
      excess = flux * plate.length / conductivity / nusselt
      Heat {
        coefficient: nusselt * conductivity / plate.length,
        rate: flux * plate.width * plate.length,
        outlet: none,
        wall: from + excess,
        far_wall: from + excess,
        next_temperature: from + excess / 2.0,
      }
    }
    :pipe(pipe) => {
      // The program works from the mass flow, and this from the groups, in units of qD/k.
      unit = flux * pipe.diameter / conductivity
      (rise, excess) = (unit * 4.0 / @groups(guess)[:graetz], unit / nusselt)
      Heat {
        coefficient: nusselt * conductivity / pipe.diameter,
        rate: flux * pipe.length * pipe.diameter * pi,
        outlet: from + rise,
        wall: from + rise / 2.0 + excess,
        far_wall: from + rise + excess,
        next_temperature: from + rise / 2.0,
      }
    }
  }
}

pub type Ending = solved | not_settled | not_valid | outside_table | impossible

pub data Working { first: Guess, is_second: Bool, last: Guess, ending: Ending }

// The working that the student is shown.
pub fn Case.shown(self) -> Working {
  wall = @problem.wall_temperature else @problem.fluid_temperature
  first = @work(Guess { temperature: @start(), wall }, is_second: false)
  if first.ending is :solved { return first }

  unnamed = if @named is none { first } else { Case { ..self, named: none }.shown() }
  is_offered = unnamed.ending is :solved and @tried(unnamed.last)?.miss == 0.0
  if not is_offered and first.ending is not :not_settled { return first }
  second = @work(if is_offered { unnamed.last } else { first.first }, is_second: true)
  if second.ending is :solved { second } else { first }
}

fn Case.work(self, first: Guess, is_second: Bool) -> Working {
  if @is_outside(first.temperature) {
    return Working { first, is_second, last: first, ending: :outside_table }
  }

  var last = first
  for _ in 0..100 {
    tried = @tried(last) else return Working { first, is_second, last, ending: :not_valid }
    heat = @heat(last, tried.nusselt)
    next = Guess {
      temperature: @nearest_in_table(heat.next_temperature),
      wall: heat.wall else last.wall,
    }

    if next.temperature.is_near(last.temperature, 1e-4) and next.wall.is_near(last.wall, 1e-4) {
      return Working { first, is_second, last, ending: @ending_at_rest(tried, heat) }
    }

    last = if is_second { last.halfway_to(next) } else { next }
  }

  Working { first, is_second, last, ending: :not_settled }
}

pub fn Guess.halfway_to(self, next: Guess) -> Guess {
  Guess {
    temperature: 0.5 * @temperature + 0.5 * next.temperature,
    wall: 0.5 * @wall + 0.5 * next.wall,
  }
}

fn Case.is_outside(self, mean: F64) -> Bool {
  not mean.is_near(@nearest_in_table(mean), 1e-12 * mean.abs())
}

fn Case.ending_at_rest(self, tried: Candidate, heat: Heat) -> Ending {
  is_pipe_under_flux = heat.outlet is not none and heat.wall is not none
  if is_pipe_under_flux and @is_outside(heat.next_temperature) { return :outside_table }
  if tried.miss > 0.0 { return :not_valid }
  if @is_outside(heat.next_temperature) { return :outside_table }
  if heat.is_possible() { :solved } else { :impossible }
}
