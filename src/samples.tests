// The tables and correlations in examples/, for the other tests to use.
import json
import ./correlation { Correlation }
import ./fluid { Fluid }

pub const water_json: Str = embed "../examples/fluids/water.json"

pub fn water() -> Fluid { json.decode_strict<Fluid>(water_json) }

const correlation_files = embed "../examples/correlations/"

pub fn correlation_names() -> List<Text> {
  correlation_files.map(((file, _)) => "{file.trim_suffix(".json")}")
}

pub fn correlation_json(name: Str) -> Text {
  (_, contents) = correlation_files.first_where(((file, _)) => file == "{name}.json")
    else panic("there's no such example")
  contents.utf8_lossy()
}

pub fn correlation(name: Str) -> Correlation {
  json.decode_strict<Correlation>(correlation_json(name))
}
