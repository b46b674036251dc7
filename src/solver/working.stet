// One working: rounds repeat until the temperature at which properties are read settles, and under
// a flux the wall's too.
import json { Json }
import ../flow {
  Flow, Problem, Transfer, follows_flux, has_groups_of, has_kind_of, runs_from_hot_to_cold,
}
import ../fluid { Fluid, covers, is_within_rows }
import ../selection {
  Library, Rejection, is_preferred, lists_rejections, none_is_valid, validly_gives,
}
import ../warnings { covers_all, lists_warnings }
import ./answer {
  Answer, is_all_possible, is_compared, is_possible, lists_alternatives, quotes_its_correlation,
}
import ./outcome { Outcome, follows_from, outside_table, reports_outside }
import ./round {
  Estimates, Round, has_consistent_trial, is_moving, is_read_from, leads_to, suits_wall,
  tries_the_right_one,
}

const max_rounds = 100

// The final conditions are those of the last round, and `rejected` is judged by them. There are no
// rounds if the first estimate is outside the table.
pub data Calculation is Json {
  outcome: Outcome,
  rejected: List<Rejection>,
  rounds: List<Round>,
  second_working: Bool,
}

// How far each round's estimates move toward those that the round before gave.
pub type Steps = whole | half

// One working. A first working takes whole steps, and a second takes half steps.
pub fn work(
  fluid: Fluid,
  library: Library,
  problem: Problem,
  named: Text?,
  start: Estimates,
  steps: Steps,
) -> Calculation {
  require if named is some(name) { library.has(name) }
  proved require can_start_from(fluid, problem, start)

  // The answer's correlation is valid at the final conditions.
  claim if result.outcome is :solved(answer) {
    result.rounds.last() is some(last)
      and validly_gives(library, last.conditions, answer.correlation, answer.result.nusselt)
  }

  // Unless one is named, it's the least uncertain of those that are. It's shown as it was stored.
  claim if result.outcome is :solved(answer) {
    result.rounds.last() is some(last)
      and (if named is none { is_preferred(library, last.conditions, answer.correlation) })
      and quotes_its_correlation(library, answer)
  }

  // If one is named, no other gives the answer or a line of the working.
  claim if named is some(name) and result.outcome is :solved(answer) { answer.correlation == name }
  claim every round in result.rounds {
    if named is some(name) and round.trial is some(trial) { trial.correlation == name }
  }

  // The answer is compared with every other valid correlation.
  claim if result.outcome is :solved(answer) {
    result.rounds.last() is some(last)
      and lists_alternatives(library, last.conditions, answer.correlation, answer.alternatives)
      and Flow.of(fluid, problem) is some(flow)
      and every other in answer.alternatives {
        is_compared(flow, last, answer.result.nusselt, other)
      }
  }

  // A formula for the other kind of wall is never used.
  claim every round in result.rounds {
    if round.trial is some(trial) { suits_wall(library, problem, trial.correlation) }
  }

  claim if result.outcome is :solved(answer) {
    suits_wall(library, problem, answer.correlation)
      and every other in answer.alternatives { suits_wall(library, problem, other.correlation) }
  }

  // A flux sets the heat rate, heat runs from hot to cold, and no result's temperature is absurd.
  claim if result.outcome is :solved(answer) and problem.heat_flux is some(flux) {
    follows_flux(problem, flux, answer.result)
      and runs_from_hot_to_cold(problem.fluid_temperature, flux, answer.result)
  }

  claim if result.outcome is :solved(answer) and problem.heat_flux is not none {
    is_all_possible(answer.result)
      and every other in answer.alternatives { is_all_possible(other.result) }
  }

  claim if result.outcome is :impossible(impossible) {
    problem.heat_flux is not none and not is_possible(impossible.temperature)
  }

  // It warns of just those of its temperatures that are beyond the table.
  claim if result.outcome is :solved(answer) {
    lists_warnings(fluid, problem, answer.result, answer.warnings)
  }

  // So a student who gets no warning can take it that the table covers their whole problem.
  claim if result.outcome is :solved(answer) and answer.warnings.is_empty() {
    covers_all(fluid, problem, answer.result)
  }

  // The table is never extrapolated.
  claim every round in result.rounds { is_within_rows(fluid, round.properties) }
  claim every round in result.rounds { is_read_from(fluid, round.properties) }

  // Correlations are judged by the student's own problem.
  claim every round in result.rounds { has_kind_of(problem, round.conditions) }
  claim every round in result.rounds {
    has_groups_of(fluid, problem, round.properties, round.wall_estimate, round.conditions.groups)
  }

  // The working starts where it's told to, and goes on only while its estimates move.
  claim result.second_working == (steps is :half)
  claim if result.rounds.first() is some(first) {
    first.properties.temperature == start.temperature and identical(first.wall_estimate, start.wall)
  }

  claim every round in result.rounds {
    (round.wall_estimate is none) == (problem.heat_flux is none)
  }

  claim if problem.geometry is :plate(_) and problem.heat_flux is none { result.rounds.size <= 1 }
  claim is_chained(fluid, result.rounds, result.second_working) and result.rounds.size <= 100
  claim every i in 0..result.rounds.size - 1 { is_moving(fluid, result.rounds[i]) }

  // Each line of the working is right, and the last one is the answer's.
  claim every round in result.rounds { tries_the_right_one(library, named, round) }
  claim if Flow.of(fluid, problem) is some(flow) {
    every round in result.rounds { has_consistent_trial(fluid, flow, round) }
  }

  claim if result.outcome is :solved(answer) {
    result.rounds.last()?.trial is some(trial)
      and trial.is_valid
      and trial.correlation == answer.correlation
      and trial.nusselt == answer.result.nusselt
      and trial.coefficient == answer.result.coefficient
  }

  // There's an answer only if the temperature has settled.
  claim if result.outcome is :solved(answer) {
    result.rounds.last() is some(last)
      and Flow.of(fluid, problem) is some(flow)
      and has_settled(fluid, flow, last, answer)
  }

  // It has settled at the mean of a pipe's inlet and outlet, or of a plate's fluid and wall.
  claim if result.outcome is :solved(answer) {
    result.rounds.last() is some(last) and is_at_mean(fluid, problem, last, answer.result)
  }

  // Every rejected correlation is listed with a condition that it failed.
  claim result.rounds.is_empty() == not covers(fluid, problem.first_estimate(fluid))
  claim if result.rounds.last() is some(last) {
    lists_rejections(library, last.conditions, result.rejected)
  }

  // Nobody is told that no correlation is valid when one is, or is given up on early.
  claim if result.outcome is :no_valid_correlation {
    result.rounds.last() is some(last) and none_is_valid(library, last.conditions)
  }

  // A student who's told that theirs isn't valid named one, and can see why in the rejections.
  claim if result.outcome is :named_not_valid {
    named is some(name) and any rejection in result.rejected { rejection.correlation == name }
  }

  // No correlation is blamed when the last round shows that a pipe's flux is too large for the
  // table.
  claim if problem.geometry is :pipe(_)
      and problem.heat_flux is not none
      and result.outcome is :no_valid_correlation | :named_not_valid {
    if result.rounds.last()?.trial is some(trial) { covers(fluid, trial.next_temperature) }
  }

  claim if result.outcome is :outside_table(outside) { not covers(fluid, outside.temperature) }
  claim if result.outcome is :not_settled {
    result.rounds.size == 100 and is_moving(fluid, result.rounds[99])
  }

  // The working decides the outcome, so an answer that it reached is never withheld.
  claim match result.rounds.last() {
    some(last) => Flow.of(fluid, problem) is some(flow)
      and follows_from(fluid, flow, named, last, result.outcome)
    none => reports_outside(fluid, problem.first_estimate(fluid), result.outcome)
      and result.rejected.is_empty()
  }

  // Naming an answer's correlation, and restarting from its last round, gives an answer again.
  claim every round in result.rounds { can_start_from(fluid, problem, round.estimates()) }
  claim ends_at_its_answer(fluid, library, problem, result)

  spec restarts_at_answer = named is some(name) and any round: Round {
    identical(round.estimates(), start) and gives_answer(fluid, library, problem, name, round)
  }

  claim if restarts_at_answer { result.outcome is :solved(_) }

  is_second = steps is :half
  flow = Flow.of(fluid, problem) else {
    outcome = outside_table(fluid, problem.first_estimate(fluid))
    return Calculation { outcome, rejected: [], rounds: [], second_working: is_second }
  }

  var estimates = start, rounds = List<Round>()
  loop {
    // The rounds so far form a chain that hasn't come to rest, and `estimates` is its next link.
    invariant is_chained(fluid, rounds, is_second)
      and every round in rounds { is_moving(fluid, round) }
    invariant (estimates.wall is none) == (problem.heat_flux is none)
    invariant if restarts_at_answer { rounds.is_empty() }

    invariant match rounds.last() {
      some(last) => leads_to(fluid, last, is_second, estimates.temperature, estimates.wall)
        and rounds[0].properties.temperature == start.temperature
        and identical(rounds[0].wall_estimate, start.wall)
      none => identical(estimates, start)
    }

    round = Round.at(fluid, library, flow, named, estimates)
    prove if restarts_at_answer { is_final(fluid, flow, round) } by {
      repeats_answer(fluid, library, problem, flow, named, start, round)
    }

    rounds.push(round)
    if rounds.size < max_rounds and round.next_estimates(fluid) is some(next) {
      estimates = if is_second { estimates.halfway_to(next) } else { next }
      continue
    }

    outcome = Outcome.of(fluid, library, flow, named, round)
    rejected = selection.rejections(library, round.conditions)
    return Calculation { outcome, rejected, rounds, second_working: is_second }
  }
}

spec fn is_chained(fluid: Fluid, rounds: [Round], is_second: Bool) -> Bool {
  every i in 1..rounds.size {
    leads_to(
      fluid,
      rounds[i - 1],
      is_second,
      rounds[i].properties.temperature,
      rounds[i].wall_estimate,
    )
  }
}

// Whether the round's conditions and heat transfer come from its own properties, and the estimate
// that follows from the answer is in the table and within 0.0001 K of the one that led to it. Under
// a flux, the answer's wall is as near to its estimate.
pub spec fn has_settled(fluid: Fluid, flow: Flow, last: Round, answer: Answer) -> Bool {
  identical(last.conditions, flow.conditions(fluid, last.properties, last.wall_estimate))
    and identical(answer.result, flow.transfer(last.properties, answer.result.nusselt))
    and covers(fluid, flow.next_estimate(fluid, answer.result))
    and (flow.next_estimate(fluid, answer.result) - last.properties.temperature).abs() <= 0.0001
    and if flow.problem.heat_flux is not none { wall_has_settled(last, answer.result) }
}

spec fn wall_has_settled(last: Round, transfer: Transfer) -> Bool {
  opaque
  last.wall_estimate is some(estimate)
    and transfer.wall_temperature is some(wall)
    and (wall - estimate).abs() <= 0.0001
}

// This goes by the answer's own numbers, as a marker would, and not by the solver's estimate.
spec fn is_at_mean(fluid: Fluid, problem: Problem, last: Round, transfer: Transfer) -> Bool {
  opaque
  far_end: F64? = match problem.geometry {
    :pipe(_) => transfer.outlet_temperature
    :plate(_) if problem.heat_flux is none => problem.wall_temperature
    :plate(_) => transfer.wall_temperature
  }

  other = far_end else return false
  (fluid.snapped_mean(problem.fluid_temperature, other) - last.properties.temperature).abs()
    <= 0.0001
}

// Whether a working of this problem could start from these estimates.
pub spec fn can_start_from(fluid: Fluid, problem: Problem, start: Estimates) -> Bool {
  (if covers(fluid, problem.first_estimate(fluid)) { covers(fluid, start.temperature) })
    and (start.wall is none) == (problem.heat_flux is none)
    and if problem.geometry is :plate(_) and problem.heat_flux is none {
      start.temperature == problem.first_estimate(fluid)
    }
}

// Whether the round is right for this problem, and comes to rest with an answer by this
// correlation.
spec fn gives_answer(
  fluid: Fluid,
  library: Library,
  problem: Problem,
  name: Text,
  round: Round,
) -> Bool {
  opaque
  Flow.of(fluid, problem) is some(flow)
    and round.trial is some(trial)
    and is_read_from(fluid, round.properties)
    and identical(round.conditions, flow.conditions(fluid, round.properties, round.wall_estimate))
    and validly_gives(library, round.conditions, name, trial.nusselt)
    and has_consistent_trial(fluid, flow, round)
    and is_final(fluid, flow, round)
}

spec fn ends_at_its_answer(
  fluid: Fluid,
  library: Library,
  problem: Problem,
  calculation: Calculation,
) -> Bool {
  :solved(answer) = calculation.outcome else return true
  calculation.rounds.last() is some(last)
    and gives_answer(fluid, library, problem, answer.correlation, last)
}

spec fn is_final(fluid: Fluid, flow: Flow, round: Round) -> Bool {
  round.trial is some(trial)
    and trial.is_valid
    and not is_moving(fluid, round)
    and covers(fluid, trial.next_temperature)
    and is_possible(flow.transfer(round.properties, trial.nusselt).far_wall())
}

// The same estimates and the same correlation give the same round.
proof fn repeats_answer(
  fluid: Fluid,
  library: Library,
  problem: Problem,
  flow: Flow,
  named: Text?,
  start: Estimates,
  again: Round,
) {
  require identical(Flow.of(fluid, problem), some(flow))
  require named is some(name) and any round: Round {
    identical(round.estimates(), start) and gives_answer(fluid, library, problem, name, round)
  }

  require identical(fluid.properties_at(start.temperature), some(again.properties))
  require identical(again.wall_estimate, start.wall)
  require identical(again.conditions, flow.conditions(fluid, again.properties, again.wall_estimate))
  require tries_the_right_one(library, named, again), has_consistent_trial(fluid, flow, again)

  claim is_final(fluid, flow, again)
}
