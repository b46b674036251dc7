// The tables and correlations in examples/, for the other tests to use.
import json
import ./correlation { Correlation }
import ./flow { Geometry, Pipe, Plate, Problem }
import ./fluid { Fluid }
import ./groups { Groups }
import ./selection { Library }
import ./units { Flux, Kelvin, Positive }
import ./validity { Conditions }

pub const water_json: Str = embed "../examples/fluids/water.json"
pub const air_json: Str = embed "../examples/fluids/air.json"

pub fn air() -> Fluid { json.decode_strict<Fluid>(air_json) }
pub fn water() -> Fluid { json.decode_strict<Fluid>(water_json) }

const correlation_files = embed "../examples/correlations/"

pub fn correlation_names() -> List<Text> {
  correlation_files.map(((file, _)) => "{file.trim_suffix(".json")}").sorted()
}

pub fn correlation_json(name: Str) -> Text {
  (_, contents) = correlation_files.first_where(((file, _)) => file == "{name}.json")
    else panic("there's no such example")
  contents.utf8_lossy()
}

pub fn correlation(name: Str) -> Correlation {
  json.decode_strict<Correlation>(correlation_json(name))
}

// A pipe that's 20 mm wide and 3 m long.
pub fn pipe_problem(speed: Positive, inlet: Kelvin, wall: Kelvin) -> Problem {
  geometry = Geometry.pipe(Pipe { diameter: 0.02, length: 3.0 })
  Problem { geometry, speed, fluid_temperature: inlet, wall_temperature: wall }
}

pub fn pipe_under_flux(speed: Positive, inlet: Kelvin, flux: Flux) -> Problem {
  Problem { ..pipe_problem(speed, inlet, inlet), wall_temperature: none, heat_flux: flux }
}

// A plate that's 1 m wide.
pub fn plate_problem(length: Positive, speed: Positive, from: Kelvin, wall: Kelvin) -> Problem {
  geometry = Geometry.plate(Plate { length, width: 1.0 })
  Problem { geometry, speed, fluid_temperature: from, wall_temperature: wall }
}

pub fn plate_under_flux(length: Positive, speed: Positive, from: Kelvin, flux: Flux) -> Problem {
  Problem { ..plate_problem(length, speed, from, from), wall_temperature: none, heat_flux: flux }
}

pub fn heated_pipe(reynolds: F64) -> Conditions {
  groups = Groups { reynolds, prandtl: 1.0, peclet: reynolds, length_ratio: 50.0 }
  Conditions { shape: :pipe, wall: :temperature, direction: :heating, groups }
}

pub fn library(names: [Text] = correlation_names()) -> Library {
  Map.of(names, name => (copy name, correlation(name)))
}
