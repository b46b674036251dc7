// A fluid's table of properties.
import json { Json }
import ./units { Kelvin, Positive }

// The properties of a fluid at one temperature.
pub data Properties is Json {
  temperature: Kelvin,
  density: Positive,        // kg/m³
  viscosity: Positive,      // dynamic, in Pa·s
  conductivity: Positive,   // W/(m·K)
  specific_heat: Positive,  // J/(kg·K)
}

pub type Rows = List<Properties>
  where 2 <= it.size <= 1_000, "must have 2 to 1000 rows",
    every i in 1..it.size { it[i - 1].temperature < it[i].temperature },
    "must be in order of rising temperature"

pub data Fluid is Json { rows: Rows }
