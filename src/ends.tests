// Problems that land exactly on a limit, as a textbook's round numbers often do. Their exact values
// are worked out in whole numbers, so they don't share the program's rounding.
import ./correlation { Correlation, Range }
import ./flow { Geometry, Pipe, Plate, Problem }
import ./fluid { Fluid, Properties }
import ./formula
import ./groups { Group }
import ./samples
import ./solver
import ./solver/working { Calculation }

type Hundredths = Int where 1 <= it <= 999

data OnPaper {
  density: Hundredths,
  viscosity: Hundredths,
  conductivity: Hundredths,
  specific_heat: Hundredths,
  speed: Hundredths,
  diameter: Hundredths,
  length: Hundredths,
}

// The float that's read from this number's decimal digits.
fn typed(hundredths: Int) -> F64 { F64(hundredths) / 100.0 }

// The float that's nearest to the group's exact value.
fn OnPaper.exact(self, group: Group) -> F64 {
  flow = @density * @speed * @diameter
  (above, below) = match group {
    :reynolds => (flow, @viscosity * 10_000)
    :prandtl => (@viscosity * @specific_heat, @conductivity * 100)
    :peclet => (flow * @specific_heat, @conductivity * 1_000_000)
    :graetz => (flow * @specific_heat * @diameter, @conductivity * @length * 1_000_000)
    :length_ratio => (@length, @diameter)
    :viscosity_ratio => (1, 1)
  }

  F64(above) / F64(below)
}

// Whether there's an answer, if the only correlation has this range.
fn OnPaper.is_solved_with(self, range: Range) -> Bool {
  row = Properties {
    temperature: 280.0,
    density: typed(@density),
    viscosity: typed(@viscosity),
    conductivity: typed(@conductivity),
    specific_heat: typed(@specific_heat),
  }

  problem = Problem {
    geometry: Geometry.pipe(Pipe { diameter: typed(@diameter), length: typed(@length) }),
    speed: typed(@speed),
    fluid_temperature: 300.0,
    wall_temperature: 350.0,
  }

  nusselt = formula.parse("3.66") else panic("it parses")
  only = Correlation { shape: :pipe, nusselt, ranges: [range], uncertainty_percent: 5.0 }
  fluid = Fluid { rows: [row, Properties { ..row, temperature: 370.0 }] }
  solver.solve(fluid, Map.of_pairs([("only", only)]), problem).outcome is :solved(_)
}

test "a group that's at a range's end on paper is inside it, and one just beyond isn't" (
  paper: OnPaper,
) {
  for group in Group.all {
    exact = paper.exact(group)
    expect paper.is_solved_with(Range { group, min: exact })
    expect paper.is_solved_with(Range { group, max: exact })
    expect not paper.is_solved_with(Range { group, min: exact * (1.0 + 2e-12) })
    expect not paper.is_solved_with(Range { group, max: exact * (1.0 - 2e-12) })
  }
}

// In hundredths of a kelvin.
type Middle = Int where 20_000 <= it <= 200_000
type Spread = Int where 1 <= it <= 19_000

// Solves the problem with a table that runs from the fluid's temperature to `end`.
fn solve_with_table_to(end: F64, problem: Problem) -> Calculation {
  row = samples.water().rows[0]
  temperatures = [min(end, problem.fluid_temperature), max(end, problem.fluid_temperature)]
  rows = temperatures.map(temperature => Properties { ..row, temperature })
  solver.solve(Fluid { rows }, samples.library(), problem)
}

test "an estimate that's at the table's end on paper is inside it, and one just beyond isn't" (
  middle: Middle,
  spread: Spread,
) {
  // This pipe is so long that its outlet is at the wall's temperature.
  geometries: List<Geometry> = [
    :pipe(Pipe { diameter: 0.001, length: 100.0 }),
    :plate(Plate { length: 1.0, width: 1.0 }),
  ]

  for geometry in geometries {
    for sign in [1, -1] {
      problem = Problem {
        geometry,
        speed: 0.01,
        fluid_temperature: typed(middle - sign * spread),
        wall_temperature: typed(middle + sign * spread),
      }

      expect solve_with_table_to(typed(middle), problem).outcome is :solved(_)
      short = typed(middle) * (1.0 - F64(sign) * 2e-12)
      expect solve_with_table_to(short, problem).outcome is :outside_table(_)
    }
  }
}

test "an outlet that's at the table's end on paper gives no warning, and one just beyond does" (
  middle: Middle,
  spread: Spread,
) {
  for sign in [1, -1] {
    wall = typed(middle + sign * spread)
    problem = Problem {
      geometry: :pipe(Pipe { diameter: 0.001, length: 100.0 }),
      speed: 0.01,
      fluid_temperature: typed(middle - sign * spread),
      wall_temperature: wall,
    }

    expect solve_with_table_to(wall, problem).outcome is :solved(at) and at.warnings.is_empty()
    short = wall * (1.0 - F64(sign) * 2e-12)
    expect solve_with_table_to(short, problem).outcome is :solved(beyond)
      and beyond.warnings.map(warning => warning.place) == [:outlet, :wall]
  }
}
