// A fluid's table of properties.
import json { Json }
import ./units { Kelvin, Positive, rounding_at }

// The properties of a fluid at one temperature.
pub data Properties is Json {
  temperature: Kelvin,
  density: Positive,        // kg/m³
  viscosity: Positive,      // dynamic, in Pa·s
  conductivity: Positive,   // W/(m·K)
  specific_heat: Positive,  // J/(kg·K)
}

pub type Rows = List<Properties>
  where 2 <= it.size <= 1_000, "must have 2 to 1000 rows",
    every i in 1..it.size { it[i - 1].temperature < it[i].temperature },
    "must be in order of rising temperature"

pub data Fluid is Json { rows: Rows }

pub fn Fluid.lowest(self) -> Kelvin { @rows[0].temperature }
pub fn Fluid.highest(self) -> Kelvin { @rows[@rows.size - 1].temperature }

// Whether the temperature is within the table, whose first and last rows count.
pub fn Fluid.contains(self, temperature: F64) -> Bool { @lowest() <= temperature <= @highest() }

// The temperature, or the table's nearer end if it's beyond the table.
pub fn Fluid.nearest(self, temperature: F64) -> F64 { temperature.clamp(@lowest(), @highest()) }

// The claims' own word for `contains`, so that one slip can't change both them and the code.
pub spec fn covers(fluid: Fluid, temperature: F64) -> Bool {
  fluid.rows[0].temperature <= temperature <= fluid.rows[fluid.rows.size - 1].temperature
}

pub spec fn is_at(temperature: F64, end: F64) -> Bool { (temperature - end).abs() <= 1e-12 * end }

// The mean of two temperatures. If only rounding puts that beyond an end of the table, it's the
// end.
pub fn Fluid.snapped_mean(self, a: F64, b: F64) -> F64 {
  spec plain = (a + b) / 2.0
  spec first = @rows[0].temperature
  spec last = @rows[@rows.size - 1].temperature
  claim if plain < first and is_at(plain, first) { result == first }
  claim if plain > last and is_at(plain, last) { result == last }
  claim identical(result, plain)
    or not covers(self, plain) and (result == first or result == last) and is_at(plain, result)

  @snap_to_end((a + b) / 2.0)
}

// Moves a temperature that was worked out back to the table's end, if only rounding puts it beyond.
pub fn Fluid.snap_to_end(self, temperature: F64) -> F64 {
  nearest = @nearest(temperature)
  if temperature.is_near(nearest, rounding_at(nearest)) { nearest } else { temperature }
}

spec fn is_between(value: F64, a: F64, b: F64) -> Bool { a <= value <= b or b <= value <= a }

spec fn lies_between(found: Properties, below: Properties, above: Properties) -> Bool {
  below.temperature <= found.temperature <= above.temperature
    and is_between(found.density, below.density, above.density)
    and is_between(found.viscosity, below.viscosity, above.viscosity)
    and is_between(found.conductivity, below.conductivity, above.conductivity)
    and is_between(found.specific_heat, below.specific_heat, above.specific_heat)
}

// Whether the temperature and every property lie between those of two neighboring rows.
pub spec fn is_within_rows(fluid: Fluid, found: Properties) -> Bool {
  any i in 1..fluid.rows.size { lies_between(found, fluid.rows[i - 1], fluid.rows[i]) }
}

// Whether the value is this fraction of the way from a to b, apart from rounding.
spec fn is_on_line(value: F64, a: F64, b: F64, fraction: F64) -> Bool {
  (value - (a + (b - a) * fraction)).abs() <= 1e-14 * (a + b)
}

spec fn is_linear(found: Properties, below: Properties, above: Properties) -> Bool {
  fraction = (found.temperature - below.temperature) / (above.temperature - below.temperature)
  below.temperature <= found.temperature <= above.temperature
    and is_on_line(found.density, below.density, above.density, fraction)
    and is_on_line(found.viscosity, below.viscosity, above.viscosity, fraction)
    and is_on_line(found.conductivity, below.conductivity, above.conductivity, fraction)
    and is_on_line(found.specific_heat, below.specific_heat, above.specific_heat, fraction)
}

// Interpolates linearly between the two nearest rows. Returns none outside the table.
pub fn Fluid.properties_at(self, temperature: F64) -> Properties? {
  claim never panics
  claim terminates
  claim (result is not none) == covers(self, temperature)
  claim if result is some(found) {
    found.temperature == temperature and is_within_rows(self, found)
  }

  claim if result is some(found) {
    any i in 1..@rows.size { is_linear(found, @rows[i - 1], @rows[i]) }
  }

  if not @contains(temperature) { return none }
  index = max(@rows.partition_point(row => row.temperature < temperature), 1)
  (below, above) = (@rows[index - 1], @rows[index])
  fraction = (temperature - below.temperature) / (above.temperature - below.temperature)
  prove below.temperature < above.temperature
  prove below.temperature <= temperature <= above.temperature
  prove above.temperature - below.temperature > 0.0
  prove 0.0 <= temperature - below.temperature <= above.temperature - below.temperature
  prove 0.0 <= fraction <= 1.0
  Properties {
    temperature,
    density: blend(below.density, above.density, fraction),
    viscosity: blend(below.viscosity, above.viscosity, fraction),
    conductivity: blend(below.conductivity, above.conductivity, fraction),
    specific_heat: blend(below.specific_heat, above.specific_heat, fraction),
  }
}

fn blend(a: Positive, b: Positive, fraction: F64) -> Positive {
  require 0.0 <= fraction <= 1.0

  claim is_between(result, a, b) and is_on_line(result, a, b, fraction)

  // This form gives a row's own value exactly. The clamp only undoes rounding, which could put the
  // last bit outside the two values.
  (a * (1.0 - fraction) + b * fraction).clamp(min(a, b), max(a, b))
}
