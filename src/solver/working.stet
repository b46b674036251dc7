// One working: rounds repeat until the temperature at which properties are read settles, and under
// a flux the wall's too.
import json { Json }
import ../flow { Flow, Problem }
import ../fluid { Fluid, covers }
import ../selection { Library, Rejection, lists_rejections }
import ./outcome { Outcome, follows_from, is_answer_of, outside_table, reports_outside }
import ./round { Estimates, Round, is_moving, is_round_of, leads_to, starts_from }

const max_rounds = 100

// The final conditions are those of the last round, and `rejected` is judged by them. There are no
// rounds if the first estimate is outside the table.
pub data Calculation is Json {
  outcome: Outcome,
  rejected: List<Rejection>,
  rounds: List<Round>,
  second_working: Bool,
}

// How far each round's estimates move toward those that the round before gave.
pub type Steps = whole | half

// A first working takes whole steps, and a second takes half steps.
pub fn work(
  fluid: Fluid,
  library: Library,
  problem: Problem,
  named: Text?,
  start: Estimates,
  steps: Steps,
) -> Calculation {
  require if named is some(name) { library.has(name) }
  proved require can_start_from(fluid, problem, start)

  claim is_working_of(fluid, library, problem, named, result)
  claim result.second_working == (steps is :half)
  claim if result.rounds.first() is some(first) { starts_from(first, start) }
  claim if problem.geometry is :plate(_) and problem.heat_flux is none { result.rounds.size <= 1 }
  claim every round in result.rounds { can_start_from(fluid, problem, round.estimates()) }

  is_second = steps is :half
  flow = Flow.of(fluid, problem) else {
    outcome = outside_table(fluid, problem.first_estimate(fluid))
    return Calculation { outcome, rejected: [], rounds: [], second_working: is_second }
  }

  var estimates = start, rounds = List<Round>()
  loop {
    // The rounds so far form a chain that hasn't come to rest, and `estimates` is its next link.
    invariant is_chained(fluid, rounds, is_second)
      and every round in rounds { is_moving(fluid, round) }
    invariant (estimates.wall is none) == (problem.heat_flux is none)

    invariant match rounds.last() {
      some(last) => leads_to(fluid, last, is_second, estimates.temperature, estimates.wall)
        and starts_from(rounds[0], start)
      none => identical(estimates, start)
    }

    round = Round.at(fluid, library, flow, named, estimates)
    rounds.push(round)
    if rounds.size < max_rounds and round.next_estimates(fluid) is some(next) {
      estimates = if is_second { estimates.halfway_to(next) } else { next }
      continue
    }

    outcome = Outcome.of(fluid, library, flow, named, round)
    rejected = selection.rejections(library, round.conditions)
    return Calculation { outcome, rejected, rounds, second_working: is_second }
  }
}

// Whether each round is right and leads to the next, until one doesn't or there are 100, and the
// last one decides the outcome and the rejections.
pub spec fn is_working_of(
  fluid: Fluid,
  library: Library,
  problem: Problem,
  named: Text?,
  calculation: Calculation,
) -> Bool {
  Calculation { outcome, rejected, rounds, second_working } = calculation
  flow = Flow.of(fluid, problem)
    else return rounds.is_empty()
      and rejected.is_empty()
      and reports_outside(fluid, problem.first_estimate(fluid), outcome)

  last = rounds.last() else return false
  (every round in rounds { is_round_of(fluid, library, flow, named, round) })
    and (every round in rounds { (round.wall_estimate is none) == (problem.heat_flux is none) })
    and is_chained(fluid, rounds, second_working)
    and (every i in 0..rounds.size - 1 { is_moving(fluid, rounds[i]) })
    and (if is_moving(fluid, last) { rounds.size == 100 } else { rounds.size <= 100 })
    and follows_from(fluid, flow, named, last, outcome)
    and (if outcome is :solved(answer) { is_answer_of(fluid, library, flow, last, answer) })
    and lists_rejections(library, last.conditions, rejected)
}

pub spec fn is_chained(fluid: Fluid, rounds: [Round], is_second: Bool) -> Bool {
  every i in 1..rounds.size {
    leads_to(
      fluid,
      rounds[i - 1],
      is_second,
      rounds[i].properties.temperature,
      rounds[i].wall_estimate,
    )
  }
}

// Whether a working of this problem could start from these estimates.
pub spec fn can_start_from(fluid: Fluid, problem: Problem, start: Estimates) -> Bool {
  (if covers(fluid, problem.first_estimate(fluid)) { covers(fluid, start.temperature) })
    and (start.wall is none) == (problem.heat_flux is none)
    and if problem.geometry is :plate(_) and problem.heat_flux is none {
      start.temperature == problem.first_estimate(fluid)
    }
}

// Naming an answer's correlation, and starting from the estimates of its last round, repeats that
// round, which gives an answer again.
pub proof fn an_answer_repeats(
  fluid: Fluid,
  library: Library,
  problem: Problem,
  named: Text?,
  earlier: Calculation,
  name: Text,
  again: Calculation,
) {
  require is_working_of(fluid, library, problem, named, earlier)
  require earlier.outcome is :solved(answer) and answer.correlation == name
  require is_working_of(fluid, library, problem, name, again)
  require if earlier.rounds.last() is some(last) and again.rounds.first() is some(first) {
    starts_from(first, last.estimates())
  }

  claim again.outcome is :solved(_)

  if earlier.rounds.last() is some(last) and again.rounds.first() is some(first) {
    prove identical(first.conditions, last.conditions)
    prove last.trial is some(trial) and trial.is_valid and trial.correlation == name
    prove first.trial is some(trial) and trial.is_valid
    prove identical(first.trial?.nusselt, last.trial?.nusselt)

    // The first round is at rest, as the earlier one was, so it's the last.
    prove not is_moving(fluid, first) and again.rounds.size == 1
  }
}
