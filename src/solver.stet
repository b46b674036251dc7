// Solves a problem with one working, or with a second if that finds an answer which the first
// missed.
import ./flow { Flow, Problem }
import ./fluid { Fluid, is_within_rows }
import ./selection { Library, validly_gives }
import ./solver/outcome { Outcome }
import ./solver/round { Estimates }
import ./solver/working { Calculation, can_start_from, has_settled, work }

// If a correlation is named, it's used in place of the least uncertain one.
pub fn solve(fluid: Fluid, library: Library, problem: Problem, named: Text? = none) -> Calculation {
  require if named is some(name) { library.has(name) }

  // The reply is one whole working, so all that's claimed of `work` holds of it.
  spec usual = work(fluid, library, problem, named, Estimates.first(fluid, problem), :whole)
  claim result.second_working or identical(result, usual)
  claim if result.second_working {
    any restart: Estimates {
      can_start_from(fluid, problem, restart)
        and work(fluid, library, problem, named, restart, :half) returns _
        and identical(result, work(fluid, library, problem, named, restart, :half))
    }
  }

  // A first working starts from the problem's own first estimates.
  claim if not result.second_working and result.rounds.first() is some(round) {
    round.properties.temperature == problem.first_estimate(fluid)
      and if round.wall_estimate is some(wall) { wall == problem.fluid_temperature }
  }

  // A second working is shown only to give an answer where the first gave none.
  claim if result.second_working {
    result.outcome is :solved(_) and usual.outcome is not :solved(_)
  }

  // Whichever working gave it, an answer is valid, settled and read from within the table.
  claim if result.outcome is :solved(answer) {
    result.rounds.last() is some(last)
      and validly_gives(library, last.conditions, answer.correlation, answer.result.nusselt)
      and Flow.of(fluid, problem) is some(flow)
      and has_settled(fluid, flow, last, answer)
      and is_within_rows(fluid, last.properties)
  }

  first = work(fluid, library, problem, named, Estimates.first(fluid, problem), :whole)
  if first.outcome is :solved(_) { return first }

  start = second_start(fluid, library, problem, named, first.outcome) else return first
  second = work(fluid, library, problem, named, start, :half)
  if second.outcome is :solved(_) { second } else { first }
}

// If the service picks a correlation for my problem, naming it gets me an answer.
pub proof fn its_choice_can_be_named(fluid: Fluid, library: Library, problem: Problem) {
  claim if solve(fluid, library, problem) returns unnamed and unnamed.outcome is :solved(answer) {
    if solve(fluid, library, problem, answer.correlation) returns named {
      named.outcome is :solved(_)
    }
  }
}

// Where a second working starts, if a first that ended with no answer gets one.
// allow(may-not-terminate): only a named problem is solved again, and then it has no name.
fn second_start(
  fluid: Fluid,
  library: Library,
  problem: Problem,
  named: Text?,
  first: Outcome,
) -> Estimates? {
  if named is some(name) {
    unnamed = solve(fluid, library, problem)
    if unnamed.outcome is :solved(answer) and answer.offers(name) {
      return unnamed.rounds.last()?.estimates()
    }
  }

  if first is :not_settled { Estimates.first(fluid, problem) } else { none }
}
