// The rules that a student can rely on, proved of every reply that `solve` gives. The claims in the
// rest of the solver only serve these proofs. `Flow.transfer` and `Fluid.properties_at` claim the
// rules on the direction of heat and on interpolation themselves.
part of solver

import ../flow { Flow, Transfer, follows_flux, has_groups_of, has_kind_of, runs_from_hot_to_cold }
import ../fluid { covers, is_within_rows }
import ../selection { is_preferred, lists_rejections, none_is_valid, validly_gives }
import ../warnings { covers_all, lists_warnings }
import ./answer {
  Answer, is_all_possible, is_compared, is_possible, lists_alternatives, quotes_its_correlation,
}
import ./outcome { follows_from, reports_outside }
import ./round { Round, has_consistent_trial, is_moving, is_read_from, tries_the_right_one }
import ./working { an_answer_repeats, is_chained }

// Any problem, with the reply that `solve` gives it.
pub spec data Asked {
  fluid: Fluid,
  library: Library,
  problem: Problem,
  named: Text?,
  reply: Calculation,
} where is_reply_to(fluid, library, problem, named, reply)

// The same, if the reply has an answer.
pub spec data Answered {
  fluid: Fluid,
  library: Library,
  problem: Problem,
  named: Text?,
  reply: Calculation,
  answer: Answer,
  last: Round,
  flow: Flow,
}
  where is_reply_to(fluid, library, problem, named, reply),
    reply.outcome is :solved(found) and identical(found, answer),
    identical(reply.rounds.last(), some(last)),
    identical(Flow.of(fluid, problem), some(flow))

spec fn is_reply_to(
  fluid: Fluid,
  library: Library,
  problem: Problem,
  named: Text?,
  reply: Calculation,
) -> Bool {
  (if named is some(name) { library.has(name) })
    and solve(fluid, library, problem, named) returns _
    and identical(reply, solve(fluid, library, problem, named))
}

// So `Answered` leaves no answer out.
pub proof fn Asked.an_answer_has_a_working(self) {
  claim if @reply.outcome is :solved(_) {
    not @reply.rounds.is_empty() and Flow.of(@fluid, @problem) is not none
  }
}

// The working

pub proof fn Asked.the_table_is_never_extrapolated(self) {
  claim every round in @reply.rounds { is_within_rows(@fluid, round.properties) }
  claim every round in @reply.rounds { is_read_from(@fluid, round.properties) }
}

pub proof fn Asked.the_conditions_are_the_problems_own(self) {
  claim every round in @reply.rounds { has_kind_of(@problem, round.conditions) }
  claim every round in @reply.rounds {
    (round.wall_estimate is none) == (@problem.heat_flux is none)
  }

  claim every round in @reply.rounds {
    has_groups_of(@fluid, @problem, round.properties, round.wall_estimate, round.conditions.groups)
  }
}

pub proof fn Asked.a_first_working_starts_from_the_first_estimates(self) {
  claim @reply.rounds.is_empty() == not covers(@fluid, @problem.first_estimate(@fluid))
  claim if not @reply.second_working and @reply.rounds.first() is some(first) {
    first.properties.temperature == @problem.first_estimate(@fluid)
      and if first.wall_estimate is some(wall) { wall == @problem.fluid_temperature }
  }
}

pub proof fn Asked.each_round_leads_to_the_next_until_one_rests(self) {
  claim is_chained(@fluid, @reply.rounds, @reply.second_working) and @reply.rounds.size <= 100
  claim every i in 0..@reply.rounds.size - 1 { is_moving(@fluid, @reply.rounds[i]) }
  claim if @problem.geometry is :plate(_) and @problem.heat_flux is none { @reply.rounds.size <= 1 }
}

pub proof fn Asked.each_trial_is_right(self) {
  claim every round in @reply.rounds { tries_the_right_one(@library, @named, round) }
  claim if Flow.of(@fluid, @problem) is some(flow) {
    every round in @reply.rounds { has_consistent_trial(@fluid, flow, round) }
  }
}

// The reply is one whole working. It's the second only to give an answer where the first gave none.
pub proof fn Asked.a_second_working_only_adds_an_answer(self) {
  spec first = work(@fluid, @library, @problem, @named, Estimates.first(@fluid, @problem), :whole)
  claim @reply.second_working or identical(@reply, first)
  claim if @reply.second_working {
    @reply.outcome is :solved(_) and first.outcome is not :solved(_)
  }

  claim if @reply.second_working {
    any start: Estimates {
      can_start_from(@fluid, @problem, start)
        and work(@fluid, @library, @problem, @named, start, :half) returns _
        and identical(@reply, work(@fluid, @library, @problem, @named, start, :half))
    }
  }
}

// The correlations

pub proof fn Answered.the_correlation_is_valid(self) {
  claim validly_gives(@library, @last.conditions, @answer.correlation, @answer.result.nusselt)
  claim quotes_its_correlation(@library, @answer)
}

pub proof fn Answered.the_least_uncertain_is_picked(self) {
  claim if @named is none {
    is_preferred(@library, @last.conditions, @answer.correlation)
  }
}

pub proof fn Asked.only_the_named_correlation_is_used(self) {
  claim if @named is some(name) and @reply.outcome is :solved(answer) { answer.correlation == name }
  claim every round in @reply.rounds {
    if @named is some(name) and round.trial is some(trial) { trial.correlation == name }
  }
}

pub proof fn Answered.the_services_choice_can_be_named(self) {
  claim if @named is none and solve(@fluid, @library, @problem, @answer.correlation) returns again {
    again.outcome is :solved(_)
  }

  name = @answer.correlation
  if @named is none
      and work(@fluid, @library, @problem, name, @last.estimates(), :half) returns second {
    an_answer_repeats(@fluid, @library, @problem, @named, @reply, name, second)
  }
}

pub proof fn Asked.none_for_the_other_wall_is_used(self) {
  claim every round in @reply.rounds {
    if round.trial is some(trial) { suits_wall(@library, @problem, trial.correlation) }
  }

  claim if @reply.outcome is :solved(answer) {
    suits_wall(@library, @problem, answer.correlation)
      and every other in answer.alternatives { suits_wall(@library, @problem, other.correlation) }
  }
}

pub proof fn Answered.every_other_valid_one_is_compared(self) {
  claim lists_alternatives(@library, @last.conditions, @answer.correlation, @answer.alternatives)
  claim every other in @answer.alternatives {
    is_compared(@flow, @last, @answer.result.nusselt, other)
  }
}

pub proof fn Asked.every_invalid_one_is_listed_with_a_failed_condition(self) {
  claim match @reply.rounds.last() {
    some(last) => lists_rejections(@library, last.conditions, @reply.rejected)
    none => @reply.rejected.is_empty()
  }
}

// The answer

pub proof fn Answered.it_is_the_last_trial(self) {
  claim @last.trial is some(trial)
    and trial.is_valid
    and trial.correlation == @answer.correlation
    and trial.nusselt == @answer.result.nusselt
    and trial.coefficient == @answer.result.coefficient
}

pub proof fn Answered.it_has_settled_at_the_mean(self) {
  claim has_settled(@fluid, @flow, @last, @answer)
  claim is_at_mean(@fluid, @problem, @last, @answer.result)
}

pub proof fn Answered.it_follows_its_flux(self) {
  claim if @problem.heat_flux is some(flux) {
    follows_flux(@problem, flux, @answer.result)
      and runs_from_hot_to_cold(@problem.fluid_temperature, flux, @answer.result)
  }
}

pub proof fn Answered.a_flux_gives_no_absurd_temperature(self) {
  claim if @problem.heat_flux is not none {
    is_all_possible(@answer.result)
      and every other in @answer.alternatives { is_all_possible(other.result) }
  }
}

pub proof fn Answered.it_warns_of_just_what_is_beyond_the_table(self) {
  claim lists_warnings(@fluid, @problem, @answer.result, @answer.warnings)

  // So a student who gets no warning can take it that the table covers their whole problem.
  claim if @answer.warnings.is_empty() { covers_all(@fluid, @problem, @answer.result) }
}

// When there's no answer

// So an answer that the working reached is never withheld.
pub proof fn Asked.the_working_decides_the_outcome(self) {
  claim match @reply.rounds.last() {
    some(last) => Flow.of(@fluid, @problem) is some(flow)
      and follows_from(@fluid, flow, @named, last, @reply.outcome)
    none => reports_outside(@fluid, @problem.first_estimate(@fluid), @reply.outcome)
  }
}

pub proof fn Asked.the_reason_is_true(self) {
  claim if @reply.outcome is :not_settled {
    @reply.rounds.size == 100 and is_moving(@fluid, @reply.rounds[99])
  }

  claim if @reply.outcome is :no_valid_correlation {
    @reply.rounds.last() is some(last) and none_is_valid(@library, last.conditions)
  }

  claim if @reply.outcome is :named_not_valid {
    @named is some(name) and any rejection in @reply.rejected { rejection.correlation == name }
  }

  claim if @reply.outcome is :outside_table(outside) { not covers(@fluid, outside.temperature) }
  claim if @reply.outcome is :impossible(impossible) {
    @problem.heat_flux is not none and not is_possible(impossible.temperature)
  }
}

pub proof fn Asked.no_correlation_is_blamed_for_a_pipes_flux(self) {
  claim if @problem.geometry is :pipe(_)
      and @problem.heat_flux is not none
      and @reply.outcome is :no_valid_correlation | :named_not_valid {
    if @reply.rounds.last()?.trial is some(trial) { covers(@fluid, trial.next_temperature) }
  }
}

// Words that only these rules use

// This goes by what the student sent, and not by any round's conditions.
spec fn suits_wall(library: Library, problem: Problem, name: Text) -> Bool {
  library.get(name) is some(correlation)
    and (if correlation.wall is :temperature { problem.wall_temperature is not none })
    and (if correlation.wall is :flux { problem.heat_flux is not none })
}

// Whether the round's conditions and heat transfer come from its own properties, and the estimate
// that follows from the answer is in the table and within 0.0001 K of the one that led to it. Under
// a flux, the answer's wall is as near to its estimate.
spec fn has_settled(fluid: Fluid, flow: Flow, last: Round, answer: Answer) -> Bool {
  identical(last.conditions, flow.conditions(fluid, last.properties, last.wall_estimate))
    and identical(answer.result, flow.transfer(last.properties, answer.result.nusselt))
    and covers(fluid, flow.next_estimate(fluid, answer.result))
    and (flow.next_estimate(fluid, answer.result) - last.properties.temperature).abs() <= 0.0001
    and if flow.problem.heat_flux is not none { wall_has_settled(last, answer.result) }
}

spec fn wall_has_settled(last: Round, transfer: Transfer) -> Bool {
  opaque
  last.wall_estimate is some(estimate)
    and transfer.wall_temperature is some(wall)
    and (wall - estimate).abs() <= 0.0001
}

// This goes by the answer's own numbers, as a marker would, and not by the solver's estimate.
spec fn is_at_mean(fluid: Fluid, problem: Problem, last: Round, transfer: Transfer) -> Bool {
  opaque
  far_end: F64? = match problem.geometry {
    :pipe(_) => transfer.outlet_temperature
    :plate(_) if problem.heat_flux is none => problem.wall_temperature
    :plate(_) => transfer.wall_temperature
  }

  other = far_end else return false
  (fluid.snapped_mean(problem.fluid_temperature, other) - last.properties.temperature).abs()
    <= 0.0001
}
