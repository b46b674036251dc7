// The numbers that come in from outside. Their limits are far beyond any real problem, and keep
// every product and quotient of them finite, and above zero unless it has a flux in it.

pub type Kelvin = F64 where 1.0 <= it <= 100_000.0, "must be 1 to 100000 kelvin"

// A size, a speed or a property, in SI units.
pub type Positive = F64 where 1e-9 <= it <= 1e9, "must be 1e-9 to 1e9"

// In W/m², from the wall into the fluid.
pub type Flux = F64 where -1e9 <= it <= 1e9, "must be -1e9 to 1e9"

// How far from `exact` rounding may leave a number that's equal to it on paper. For example,
// 0.7 / 0.07 comes out as 9.999999999999998.
pub fn rounding_at(exact: F64) -> F64 { 1e-12 * exact.abs() }
