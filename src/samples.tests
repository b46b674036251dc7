// The tables and correlations in examples/, and the problems that the other tests are built from.
import json
import ./correlation { Correlation, Range }
import ./flow { Geometry, Pipe, Plate, Problem }
import ./fluid { Fluid }
import ./formula
import ./groups { Groups }
import ./selection { Library }
import ./units { Flux, Kelvin, Positive }
import ./validity { Conditions }

pub const water_json: Str = embed "../examples/fluids/water.json"
pub const air_json: Str = embed "../examples/fluids/air.json"

pub fn air() -> Fluid { json.decode_strict<Fluid>(air_json) }
pub fn water() -> Fluid { json.decode_strict<Fluid>(water_json) }

const correlation_files = embed "../examples/correlations/"

pub fn correlation_names() -> List<Text> {
  correlation_files.map(((file, _)) => "{file.trim_suffix(".json")}").sorted()
}

pub fn correlation_json(name: Str) -> Text {
  (_, contents) = correlation_files.first_where(((file, _)) => file == "{name}.json")
    else panic("there's no such example")
  contents.utf8_lossy()
}

pub fn correlation(name: Str) -> Correlation {
  json.decode_strict<Correlation>(correlation_json(name))
}

pub fn library(names: [Text] = correlation_names()) -> Library {
  Map.of(names, name => (copy name, correlation(name)))
}

// A made-up correlation that holds for every pipe, and is less certain than any example.
pub fn for_any_pipe(nusselt: Str) -> Correlation {
  Correlation {
    shape: :pipe,
    wall: :either,
    nusselt: formula.parse(nusselt) else panic("it parses"),
    ranges: [Range { group: :reynolds, min: 0.0 }],
    uncertainty_percent: 50.0,
  }
}

// A pipe that's 20 mm across.
pub fn pipe_problem(
  speed: Positive,
  inlet: Kelvin,
  wall: Kelvin,
  length: Positive = 3.0,
) -> Problem {
  geometry = Geometry.pipe(Pipe { diameter: 0.02, length })
  Problem { geometry, speed, fluid_temperature: inlet, wall_temperature: wall }
}

pub fn pipe_under_flux(
  speed: Positive,
  inlet: Kelvin,
  flux: Flux,
  length: Positive = 3.0,
) -> Problem {
  Problem { ..pipe_problem(speed, inlet, inlet, length), wall_temperature: none, heat_flux: flux }
}

pub fn plate_problem(
  length: Positive,
  speed: Positive,
  from: Kelvin,
  wall: Kelvin,
  width: Positive = 1.0,
) -> Problem {
  geometry = Geometry.plate(Plate { length, width })
  Problem { geometry, speed, fluid_temperature: from, wall_temperature: wall }
}

pub fn plate_under_flux(
  length: Positive,
  speed: Positive,
  from: Kelvin,
  flux: Flux,
  width: Positive = 1.0,
) -> Problem {
  Problem {
    ..plate_problem(length, speed, from, from, width),
    wall_temperature: none,
    heat_flux: flux,
  }
}

// README.md's first problem.
pub fn heated_pipe() -> Problem { pipe_problem(speed: 1.0, inlet: 300.0, wall: 350.0) }

// Those of a heated pipe whose wall's temperature is given. They have no Gz or viscosity ratio.
pub fn pipe_conditions(reynolds: F64) -> Conditions {
  groups = Groups { reynolds, prandtl: 1.0, peclet: reynolds, length_ratio: 50.0 }
  Conditions { shape: :pipe, wall: :temperature, direction: :heating, groups }
}
