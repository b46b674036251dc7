// The tables and correlations in examples/, for the other tests to use.
import json
import ./fluid { Fluid }

pub const water_json: Str = embed "../examples/fluids/water.json"

pub fn water() -> Fluid { json.decode_strict<Fluid>(water_json) }
