// Helpers for the tests that solve a problem and read its calculation.
import json
import ./flow { Problem }
import ./samples
import ./selection { Library }
import ./solver
import ./solver/answer { Answer }
import ./solver/working { Calculation }

pub fn solve_water(
  problem: Problem,
  named: Text? = none,
  library: Library = samples.library(),
) -> Calculation {
  solver.solve(samples.water(), library, problem, named)
}

pub fn solve_air(
  problem: Problem,
  named: Text? = none,
  library: Library = samples.library(),
) -> Calculation {
  solver.solve(samples.air(), library, problem, named)
}

pub fn answer_of(calculation: Calculation) -> Answer {
  :solved(answer) = calculation.outcome else panic("there's no answer")
  answer
}

// The JSON of the condition that this correlation was rejected for.
pub fn failure(calculation: Calculation, name: Str) -> Text {
  json.encode(calculation.rejected.first_where(found => found.correlation == name)?.failed)
}

pub fn rounded(value: F64?) -> Text { value?.to_fixed(2) else "none" }
