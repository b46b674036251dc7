// Random fluids, libraries and problems, of the kinds and sizes that a course might use.
import math { pi }
import random { Rng }
import ./correlation { Correlation, Direction, Range, Shape, WallKind, Walls }
import ./flow { Geometry, Pipe, Plate, Problem }
import ./fluid { Fluid, Properties }
import ./formula
import ./groups { Group }
import ./model { Case, Entry, Guess, Law }
import ./samples

pub type Substance = water | air | made_up

pub fn case(edit rng: Rng, substance: Substance, is_pipe: Bool, wall: WallKind) -> Case {
  fluid = match substance {
    :water => samples.water()
    :air => samples.air()
    :made_up => made_up_fluid(edit rng)
  }

  (own, other): (Walls, Walls) = if wall is :flux {
    (:flux, :temperature)
  } else {
    (:temperature, :flux)
  }

  var entries = examples()
  for number in 0..rng.below(6) {
    walls: Walls = if rng.chance(0.5) { own } else { :either }
    entries.push(made_up_entry(edit rng, "made-up-{number}", is_pipe, walls))
  }

  entries.push(made_up_entry(edit rng, "for-the-other-wall", is_pipe, other))
  rng.shuffle(edit entries)
  given = Case { fluid, entries, problem: problem(edit rng, fluid, is_pipe) }
  if wall is :temperature { return given }

  // Most fluxes keep the fluid within its table, and some are far too strong.
  strength = between(edit rng, 0.1, if rng.chance(0.15) { 100.0 } else { 1.0 })
  heat_flux = (strength * (mean_flux(given) else 100.0)).clamp(-1e9, 1e9)
  Case { ..given, problem: Problem { ..given.problem, wall_temperature: none, heat_flux } }
}

// The same case, naming a correlation. It's mostly one for the problem's shape and wall.
pub fn with_name(edit rng: Rng, given: Case) -> Case {
  (is_pipe, is_flux) = (given.problem.geometry is :pipe(_), given.problem.heat_flux is not none)
  likely = given.entries.filter(entry => {
    Correlation { shape, wall, .. } = entry.correlation
    (shape is :pipe) == is_pipe and (wall is :either or (wall is :flux) == is_flux)
  })

  pool = if rng.chance(0.9) { likely } else { given.entries }
  Case { ..given, named: pool[rng.below(pool.size)].name }
}

// Water on a plate that a flux warms from about where its flow turns turbulent. The Nusselt number
// is steep there, so whole steps often overshoot.
pub fn plate_in_transition(edit rng: Rng) -> Case {
  fluid = samples.water()
  (row, length) = (fluid.rows[rng.below(4)], between(edit rng, 0.3, 3.0))
  problem = samples.plate_under_flux(
    length,
    speed: between(edit rng, 2e5, 5e5) * row.viscosity / row.density / length,
    from: row.temperature,
    flux: between(edit rng, 2e4, 1e5) / length,
  )

  Case { fluid, entries: examples(), problem }
}

// Each power of ten between the two is as likely as another.
fn between(edit rng: Rng, low: F64, high: F64) -> F64 { low * (high / low).pow(rng.float()) }

// Anything from a liquid metal to an oil, in uneven rows whose properties rise and fall.
fn made_up_fluid(edit rng: Rng) -> Fluid {
  var rows: List<Properties> = [
    Properties {
      temperature: between(edit rng, 100.0, 1_000.0),
      density: between(edit rng, 0.1, 1e4),
      viscosity: between(edit rng, 1e-5, 0.1),
      conductivity: between(edit rng, 0.02, 50.0),
      specific_heat: between(edit rng, 100.0, 1e4),
    },
  ]

  for i in 0..rng.between(1, 7) {
    rows.push(Properties {
      temperature: rows[i].temperature + between(edit rng, 1.0, 100.0),
      density: rows[i].density * between(edit rng, 0.7, 1.1),
      viscosity: rows[i].viscosity * between(edit rng, 0.3, 2.0),
      conductivity: rows[i].conductivity * between(edit rng, 0.7, 1.4),
      specific_heat: rows[i].specific_heat * between(edit rng, 0.7, 1.4),
    })
  }

  Fluid { rows }
}

fn problem(edit rng: Rng, fluid: Fluid, is_pipe: Bool) -> Problem {
  size = between(edit rng, 0.002, 2.0)
  geometry: Geometry = if is_pipe {
    :pipe(Pipe { diameter: size, length: size * between(edit rng, 3.0, 3_000.0) })
  } else {
    :plate(Plate { length: size, width: between(edit rng, 0.01, 10.0) })
  }

  reynolds = between(edit rng, 100.0, if is_pipe { 1e6 } else { 1e9 })
  Problem {
    geometry,
    speed: min(reynolds * fluid.rows[0].viscosity / fluid.rows[0].density / size, 1e9),
    fluid_temperature: temperature(edit rng, fluid),
    wall_temperature: temperature(edit rng, fluid),
  }
}

// The flux that the case's wall temperature gives in the first round, if that has a trial.
fn mean_flux(given: Case) -> F64? {
  guess = Guess { temperature: given.start(), wall: try given.problem.wall_temperature }
  _ = try model.look_up(given.fluid.rows, guess.temperature, row => row.density)
  area = match given.problem.geometry {
    :pipe(pipe) => pi * pipe.diameter * pipe.length
    :plate(plate) => plate.length * plate.width
  }

  given.heat(guess, try given.candidates(guess).first()?.nusselt).rate / area
}

// Some are a row's own, so that they meet the table's ends and each other. Some are outside it.
fn temperature(edit rng: Rng, fluid: Fluid) -> F64 {
  if rng.chance(0.3) { return fluid.rows[rng.below(fluid.rows.size)].temperature }
  fluid.lowest() + (fluid.highest() - fluid.lowest()) * (1.25 * rng.float() - 0.125)
}

const example_laws: List<(Text, Law)> = [
  ("dittus-boelter-cooling", :powers(0.023, [(:reynolds, 0.8), (:prandtl, 0.3)])),
  ("dittus-boelter-heating", :powers(0.023, [(:reynolds, 0.8), (:prandtl, 0.4)])),
  ("gnielinski", :gnielinski),
  ("hausen", :hausen),
  ("pipe-laminar-flux", :pipe_laminar_flux),
  ("plate-laminar", :powers(0.664, [(:reynolds, 0.5), (:prandtl, 1.0 / 3.0)])),
  ("plate-laminar-flux", :powers(0.68, [(:reynolds, 0.5), (:prandtl, 1.0 / 3.0)])),
  ("plate-mixed", :plate_mixed),
  (
    "sieder-tate",
    :powers(0.027, [(:reynolds, 0.8), (:prandtl, 1.0 / 3.0), (:viscosity_ratio, 0.14)]),
  ),
]

fn examples() -> List<Entry> {
  example_laws.map(((name, law)) => Entry { name, correlation: samples.correlation(name), law })
}

// A power law in two of the groups. Its uncertainty often ties with another correlation's.
fn made_up_entry(edit rng: Rng, name: Text, is_pipe: Bool, wall: Walls) -> Entry {
  groups = Group.all.filter(group => is_pipe or not group.is_for_pipes_only)
  factor = between(edit rng, 0.01, 10.0)
  exponents = rng.sample(groups, 2).map(group => (group, 1.5 * rng.float() - 0.5))
  powers = exponents.map(((group, exponent)) => "{group.symbol}^{exponent}").join(" * ")
  correlation = Correlation {
    shape: if is_pipe { :pipe } else { :plate },
    wall,
    nusselt: formula.parse("{factor} * {powers}") else panic("it parses"),
    ranges: rng.sample(groups, 1 + rng.below(2)).map(group => range(edit rng, group)),
    only_when: if rng.chance(0.3) { rng.choice(Direction.all) } else { none },
    uncertainty_percent: F64(5 * rng.below(4)),
  }

  Entry { name, correlation, law: :powers(factor, exponents) }
}

// Its ends are among the values that problems have, so an estimate may cross one as it moves.
fn range(edit rng: Rng, group: Group) -> Range {
  (least, most) = match group {
    :reynolds | :peclet => (100.0, 1e6)
    :prandtl | :graetz | :length_ratio => (0.1, 1e3)
    :viscosity_ratio => (0.3, 3.0)
  }

  end = between(edit rng, least, most)
  match rng.below(3) {
    0 => Range { group, min: end }
    1 => Range { group, max: end }
    else => Range { group, min: end, max: end * between(edit rng, 1.0, 100.0) }
  }
}
