// Solves a problem with one working, or with a second if that finds an answer which the first
// missed.
part solver/rules

import ./flow { Problem }
import ./fluid { Fluid }
import ./selection { Library }
import ./solver/outcome { Outcome }
import ./solver/round { Estimates }
import ./solver/working { Calculation, can_start_from, is_working_of, work }

// If a correlation is named, it's used in place of the least uncertain one.
pub fn solve(fluid: Fluid, library: Library, problem: Problem, named: Text? = none) -> Calculation {
  require if named is some(name) { library.has(name) }

  // A student's rules, in solver/rules.stet, are proved from these.
  claim is_working_of(fluid, library, problem, named, result)
  claim every round in result.rounds { can_start_from(fluid, problem, round.estimates()) }

  first = work(fluid, library, problem, named, Estimates.first(fluid, problem), :whole)
  if first.outcome is :solved(_) { return first }

  start = second_start(fluid, library, problem, named, first.outcome) else return first
  second = work(fluid, library, problem, named, start, :half)
  if second.outcome is :solved(_) { second } else { first }
}

// Where a second working starts, given how the first ended. Returns none if there's to be no
// second.
// allow(may-not-terminate): only a named problem is solved again, and then it has no name.
fn second_start(
  fluid: Fluid,
  library: Library,
  problem: Problem,
  named: Text?,
  first: Outcome,
) -> Estimates? {
  claim if result is some(start) { can_start_from(fluid, problem, start) }

  if named is some(name) {
    unnamed = solve(fluid, library, problem)
    if unnamed.outcome is :solved(answer) and answer.offers(name) {
      return unnamed.rounds.last()?.estimates()
    }
  }

  if first is :not_settled { Estimates.first(fluid, problem) } else { none }
}
