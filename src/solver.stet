// Repeats a calculation until the temperature at which properties are read settles, and under a
// flux the wall's too. Some problems that get no answer that way are given a second working.
import json { Json }
import ./cautions { Caution }
import ./flow {
  Flow, Problem, Transfer, follows_flux, has_groups_of, has_kind_of, runs_from_hot_to_cold,
}
import ./fluid { Fluid, Properties, covers, is_within_rows }
import ./formula { Formula }
import ./selection {
  Fit, Library, Rejection, is_preferred, lists_rejections, none_is_valid, none_stretches,
  stretches_to, validly_gives,
}
import ./units { Kelvin }
import ./validity { Conditions, Nusselt }
import ./warnings { Warning, covers_all, lists_warnings }

const tolerance = 0.0001  // kelvin
const max_rounds = 100

// One line of the working. It has no trial if no correlation could even be stretched to it,
// and a wall estimate only under a flux.
pub data Round {
  properties: Properties,
  wall_estimate: F64?,
  conditions: Conditions,
  trial: Trial?,
}

// What a round starts from: the temperature at which it reads the properties, and under a flux the
// wall's.
data Estimates { temperature: F64, wall: F64? }

// How far each round's estimates move toward those that the round before gave.
type Steps = whole | half

// A correlation's use in a round. One that isn't valid only moves the estimate along.
pub data Trial {
  correlation: Text,
  is_valid: Bool,
  nusselt: Nusselt,
  coefficient: F64,
  next_temperature: F64,
  next_wall_temperature: F64?,
}

pub data Answer {
  correlation: Text,
  formula: Formula,
  uncertainty_percent: F64,
  result: Transfer,
  alternatives: List<Alternative>,
  warnings: List<Warning>,
  cautions: List<Caution>,
}

// What another valid correlation gives at the same final conditions. The difference is that of its
// heat transfer coefficient from the answer's. If its far wall is impossible, its result has no
// wall temperatures.
pub data Alternative { correlation: Text, result: Transfer, difference_percent: F64 }

// The temperature that was needed, and the ends of the fluid's table.
pub data OutsideTable { temperature: F64, lowest: F64, highest: F64 }

// The far wall that a flux would need.
pub data Impossible { temperature: F64, explanation: Text }

pub type Outcome =
  | solved(Answer)
  | not_settled
  | no_valid_correlation
  | named_not_valid
  | outside_table(OutsideTable)
  | impossible(Impossible)

pub Outcome is Json { tag = :member("status") }

// The final conditions are those of the last round, and `rejected` is judged by them. There are no
// rounds if the first estimate is outside the table.
pub data Calculation is Json {
  outcome: Outcome,
  rejected: List<Rejection>,
  rounds: List<Round>,
  second_working: Bool,
}

// Whether the round's conditions and heat transfer come from its own properties, and the estimate
// that follows from the answer is in the table and within 0.0001 K of the one that led to it. Under
// a flux, the answer's wall is as near to its estimate.
spec fn has_settled(fluid: Fluid, flow: Flow, last: Round, answer: Answer) -> Bool {
  identical(last.conditions, flow.conditions(fluid, last.properties, last.wall_estimate))
    and identical(answer.result, flow.transfer(last.properties, answer.result.nusselt))
    and covers(fluid, flow.next_estimate(fluid, answer.result))
    and (flow.next_estimate(fluid, answer.result) - last.properties.temperature).abs() <= 0.0001
    and if flow.problem.heat_flux is not none { wall_has_settled(last, answer.result) }
}

spec fn wall_has_settled(last: Round, transfer: Transfer) -> Bool {
  opaque
  last.wall_estimate is some(estimate)
    and transfer.wall_temperature is some(wall)
    and (wall - estimate).abs() <= 0.0001
}

// This goes by the answer's own numbers, as a marker would, and not by the solver's estimate.
spec fn is_at_mean(fluid: Fluid, problem: Problem, last: Round, transfer: Transfer) -> Bool {
  opaque
  far_end: F64? = match problem.geometry {
    :pipe(_) => transfer.outlet_temperature
    :plate(_) if problem.heat_flux is none => problem.wall_temperature
    :plate(_) => transfer.wall_temperature
  }

  other = far_end else return false
  (fluid.snapped_mean(problem.fluid_temperature, other) - last.properties.temperature).abs()
    <= 0.0001
}

spec fn is_read_from(fluid: Fluid, properties: Properties) -> Bool {
  identical(fluid.properties_at(properties.temperature), some(properties))
}

// Whether the round tries the preferred valid correlation. Only if none is valid does it try a
// stand-in, which is marked as one, and only if none can stand in does it try nothing.
spec fn tries_the_best(library: Library, round: Round) -> Bool {
  match round.trial {
    some(trial) if trial.is_valid => validly_gives(
      library, round.conditions, trial.correlation, trial.nusselt,
    ) and is_preferred(library, round.conditions, trial.correlation)
    some(trial) => none_is_valid(library, round.conditions)
      and stretches_to(library, round.conditions, trial.correlation, trial.nusselt)
    none => none_is_valid(library, round.conditions) and none_stretches(library, round.conditions)
  }
}

// Whether the round tries the named correlation, and says whether it's valid. It tries nothing only
// if more than the bounds of its ranges rule that one out.
spec fn tries_the_named(library: Library, name: Text, round: Round) -> Bool {
  named = library.get(name) else return false
  trial = round.trial else return not validity.can_stretch(named, round.conditions)
  trial.correlation == name
    and stretches_to(library, round.conditions, name, trial.nusselt)
    and trial.is_valid == validity.is_valid(named, round.conditions)
}

spec fn tries_the_right_one(library: Library, named: Text?, round: Round) -> Bool {
  match named {
    some(name) => tries_the_named(library, name, round)
    none => tries_the_best(library, round)
  }
}

// Whether the trial's other numbers follow from its Nusselt number and its own round's properties.
spec fn has_consistent_trial(fluid: Fluid, flow: Flow, round: Round) -> Bool {
  trial = round.trial else return true
  transfer = flow.transfer(round.properties, trial.nusselt)
  identical(trial.coefficient, transfer.coefficient)
    and identical(trial.next_temperature, flow.next_estimate(fluid, transfer))
    and identical(trial.next_wall_temperature, transfer.wall_temperature)
}

// The trial's estimate, or the table's edge if the estimate is beyond that.
spec fn next_start(fluid: Fluid, trial: Trial) -> F64 {
  (lowest, highest) = (fluid.rows[0].temperature, fluid.rows[fluid.rows.size - 1].temperature)
  if trial.next_temperature < lowest { return lowest }
  if trial.next_temperature > highest { return highest }
  trial.next_temperature
}

// Whether these are the estimates that the round gave, or in a second working, are halfway to
// those.
spec fn leads_to(fluid: Fluid, round: Round, is_second: Bool, estimate: F64, wall: F64?) -> Bool {
  opaque
  trial = round.trial else return false
  if not is_second {
    return identical(estimate, next_start(fluid, trial))
      and identical(wall, trial.next_wall_temperature)
  }

  identical(estimate, (round.properties.temperature + next_start(fluid, trial)) / 2.0)
    and if round.wall_estimate is some(from) {
      trial.next_wall_temperature is some(to) and identical(wall, some((from + to) / 2.0))
    }
}

spec fn is_chained(fluid: Fluid, rounds: [Round], is_second: Bool) -> Bool {
  every i in 1..rounds.size {
    leads_to(
      fluid,
      rounds[i - 1],
      is_second,
      rounds[i].properties.temperature,
      rounds[i].wall_estimate,
    )
  }
}

// Whether the round leads to another whose estimates wouldn't both be within 0.0001 K of its own.
spec fn is_moving(fluid: Fluid, round: Round) -> Bool {
  round.trial is some(trial)
    and not ((next_start(fluid, trial) - round.properties.temperature).abs() <= 0.0001
      and if round.wall_estimate is some(wall) {
        trial.next_wall_temperature is some(next) and (next - wall).abs() <= 0.0001
      })
}

// Whether this is the one outcome that the last round calls for.
spec fn follows_from(
  fluid: Fluid,
  flow: Flow,
  named: Text?,
  last: Round,
  outcome: Outcome,
) -> Bool {
  if is_moving(fluid, last) { return outcome is :not_settled }
  says_invalid = if named is none {
    outcome is :no_valid_correlation
  } else {
    outcome is :named_not_valid
  }

  trial = last.trial else return says_invalid
  is_set_by_flux = flow.problem.geometry is :pipe(_) and flow.problem.heat_flux is not none
  if not covers(fluid, trial.next_temperature) and (trial.is_valid or is_set_by_flux) {
    return reports_outside(fluid, trial.next_temperature, outcome)
  }

  if not trial.is_valid { return says_invalid }
  far_wall = flow.transfer(last.properties, trial.nusselt).far_wall()
  if is_possible(far_wall) { return outcome is :solved(_) }
  outcome is :impossible(impossible) and identical(far_wall, some(impossible.temperature))
}

// Whether the round is right for this problem, and comes to rest with an answer by this
// correlation.
spec fn gives_answer(
  fluid: Fluid,
  library: Library,
  problem: Problem,
  name: Text,
  round: Round,
) -> Bool {
  opaque
  Flow.of(fluid, problem) is some(flow)
    and round.trial is some(trial)
    and is_read_from(fluid, round.properties)
    and identical(round.conditions, flow.conditions(fluid, round.properties, round.wall_estimate))
    and validly_gives(library, round.conditions, name, trial.nusselt)
    and has_consistent_trial(fluid, flow, round)
    and is_final(fluid, flow, round)
}

spec fn ends_at_its_answer(
  fluid: Fluid,
  library: Library,
  problem: Problem,
  calculation: Calculation,
) -> Bool {
  :solved(answer) = calculation.outcome else return true
  calculation.rounds.last() is some(last)
    and gives_answer(fluid, library, problem, answer.correlation, last)
}

spec fn is_final(fluid: Fluid, flow: Flow, round: Round) -> Bool {
  round.trial is some(trial)
    and trial.is_valid
    and not is_moving(fluid, round)
    and covers(fluid, trial.next_temperature)
    and is_possible(flow.transfer(round.properties, trial.nusselt).far_wall())
}

spec fn is_possible(temperature: F64?) -> Bool {
  if temperature is some(value) { 1.0 <= value <= 100_000.0 }
}

spec fn reports_outside(fluid: Fluid, needed: F64, outcome: Outcome) -> Bool {
  outcome is :outside_table(outside)
    and identical(outside.temperature, needed)
    and outside.lowest == fluid.rows[0].temperature
    and outside.highest == fluid.rows[fluid.rows.size - 1].temperature
}

// Whether the answer shows the formula and the uncertainty of the correlation that it names.
spec fn quotes_its_correlation(library: Library, answer: Answer) -> Bool {
  library.get(answer.correlation) is some(chosen)
    and identical(answer.formula, chosen.nusselt)
    and answer.uncertainty_percent == chosen.uncertainty_percent
}

// Whether the alternative's result is worked out at the same properties as the answer's, and its
// difference is a percentage of the answer's. The coefficients have the Nusselt numbers' ratio.
spec fn is_compared(flow: Flow, last: Round, chosen: F64, other: Alternative) -> Bool {
  whole = flow.transfer(last.properties, other.result.nusselt)
  bare = Transfer { ..whole, wall_temperature: none, outlet_wall_temperature: none }
  identical(other.result, if is_possible(whole.far_wall()) { whole } else { bare })
    and identical(other.difference_percent, (other.result.nusselt / chosen - 1.0) * 100.0)
}

// Whether the alternatives are all of the other valid correlations, and nothing else.
spec fn lists_alternatives(
  library: Library,
  conditions: Conditions,
  chosen: Text,
  listed: [Alternative],
) -> Bool {
  (every other in listed {
    other.correlation != chosen
      and validly_gives(library, conditions, other.correlation, other.result.nusselt)
  })
    and (every name, correlation in library {
      if name != chosen and validity.is_valid(correlation, conditions) {
        any other in listed { other.correlation == name }
      }
    })
}

spec fn is_all_possible(transfer: Transfer) -> Bool {
  is_possible(transfer.outlet_temperature)
    and is_possible(transfer.wall_temperature)
    and is_possible(transfer.outlet_wall_temperature)
}

// This goes by what the student sent, and not by any round's conditions.
spec fn suits_wall(library: Library, problem: Problem, name: Text) -> Bool {
  library.get(name) is some(correlation)
    and (if correlation.wall is :temperature { problem.wall_temperature is not none })
    and (if correlation.wall is :flux { problem.heat_flux is not none })
}

// If a correlation is named, it's used in place of the least uncertain one.
pub fn solve(fluid: Fluid, library: Library, problem: Problem, named: Text? = none) -> Calculation {
  require if named is some(name) { library.has(name) }

  // The reply is one whole working, so all that's claimed of `work` holds of it.
  spec usual = work(fluid, library, problem, named, first_estimates(fluid, problem), :whole)
  claim result.second_working or identical(result, usual)
  claim if result.second_working {
    any restart: Estimates {
      can_start_from(fluid, problem, restart)
        and work(fluid, library, problem, named, restart, :half) returns _
        and identical(result, work(fluid, library, problem, named, restart, :half))
    }
  }

  // A first working starts from the problem's own first estimates.
  claim if not result.second_working and result.rounds.first() is some(round) {
    round.properties.temperature == problem.first_estimate(fluid)
      and if round.wall_estimate is some(wall) { wall == problem.fluid_temperature }
  }

  // A second working is shown only to give an answer where the first gave none.
  claim if result.second_working {
    result.outcome is :solved(_) and usual.outcome is not :solved(_)
  }

  // Whichever working gave it, an answer is valid, settled and read from within the table.
  claim if result.outcome is :solved(answer) {
    result.rounds.last() is some(last)
      and validly_gives(library, last.conditions, answer.correlation, answer.result.nusselt)
      and Flow.of(fluid, problem) is some(flow)
      and has_settled(fluid, flow, last, answer)
      and is_within_rows(fluid, last.properties)
  }

  first = work(fluid, library, problem, named, first_estimates(fluid, problem), :whole)
  if first.outcome is :solved(_) { return first }

  start = second_start(fluid, library, problem, named, first.outcome) else return first
  second = work(fluid, library, problem, named, start, :half)
  if second.outcome is :solved(_) { second } else { first }
}

// If the service picks a correlation for my problem, naming it gets me an answer.
pub proof fn its_choice_can_be_named(fluid: Fluid, library: Library, problem: Problem) {
  claim if solve(fluid, library, problem) returns unnamed and unnamed.outcome is :solved(answer) {
    if solve(fluid, library, problem, answer.correlation) returns named {
      named.outcome is :solved(_)
    }
  }
}

// Where a second working starts, if a first that ended with no answer gets one.
// allow(may-not-terminate): only a named problem is solved again, and then it has no name.
fn second_start(
  fluid: Fluid,
  library: Library,
  problem: Problem,
  named: Text?,
  first: Outcome,
) -> Estimates? {
  if named is some(name) {
    unnamed = solve(fluid, library, problem)
    if unnamed.outcome is :solved(answer) and answer.offers(name) {
      return unnamed.rounds.last()?.estimates()
    }
  }

  if first is :not_settled { first_estimates(fluid, problem) } else { none }
}

// Whether this correlation gives the answer or an alternative.
fn Answer.offers(self, name: Str) -> Bool {
  @correlation == name or @alternatives.any(other => other.correlation == name)
}

fn first_estimates(fluid: Fluid, problem: Problem) -> Estimates {
  wall: F64? = if problem.wall() is :flux(_) { problem.fluid_temperature } else { none }
  Estimates { temperature: problem.first_estimate(fluid), wall }
}

fn Round.estimates(self) -> Estimates {
  Estimates { temperature: @properties.temperature, wall: @wall_estimate }
}

// Whether a working of this problem could start from these estimates.
spec fn can_start_from(fluid: Fluid, problem: Problem, start: Estimates) -> Bool {
  (if covers(fluid, problem.first_estimate(fluid)) { covers(fluid, start.temperature) })
    and (start.wall is none) == (problem.heat_flux is none)
    and if problem.geometry is :plate(_) and problem.heat_flux is none {
      start.temperature == problem.first_estimate(fluid)
    }
}

// One working. A first working takes whole steps, and a second takes half steps.
fn work(
  fluid: Fluid,
  library: Library,
  problem: Problem,
  named: Text?,
  start: Estimates,
  steps: Steps,
) -> Calculation {
  require if named is some(name) { library.has(name) }
  proved require can_start_from(fluid, problem, start)

  // The answer's correlation is valid at the final conditions.
  claim if result.outcome is :solved(answer) {
    result.rounds.last() is some(last)
      and validly_gives(library, last.conditions, answer.correlation, answer.result.nusselt)
  }

  // Unless one is named, it's the least uncertain of those that are. It's shown as it was stored.
  claim if result.outcome is :solved(answer) {
    result.rounds.last() is some(last)
      and (if named is none { is_preferred(library, last.conditions, answer.correlation) })
      and quotes_its_correlation(library, answer)
  }

  // If one is named, no other gives the answer or a line of the working.
  claim if named is some(name) and result.outcome is :solved(answer) { answer.correlation == name }
  claim every round in result.rounds {
    if named is some(name) and round.trial is some(trial) { trial.correlation == name }
  }

  // The answer is compared with every other valid correlation.
  claim if result.outcome is :solved(answer) {
    result.rounds.last() is some(last)
      and lists_alternatives(library, last.conditions, answer.correlation, answer.alternatives)
      and Flow.of(fluid, problem) is some(flow)
      and every other in answer.alternatives {
        is_compared(flow, last, answer.result.nusselt, other)
      }
  }

  // A formula for the other kind of wall is never used.
  claim every round in result.rounds {
    if round.trial is some(trial) { suits_wall(library, problem, trial.correlation) }
  }

  claim if result.outcome is :solved(answer) {
    suits_wall(library, problem, answer.correlation)
      and every other in answer.alternatives { suits_wall(library, problem, other.correlation) }
  }

  // A flux sets the heat rate, heat runs from hot to cold, and no result's temperature is absurd.
  claim if result.outcome is :solved(answer) and problem.heat_flux is some(flux) {
    follows_flux(problem, flux, answer.result)
      and runs_from_hot_to_cold(problem.fluid_temperature, flux, answer.result)
  }

  claim if result.outcome is :solved(answer) and problem.heat_flux is not none {
    is_all_possible(answer.result)
      and every other in answer.alternatives { is_all_possible(other.result) }
  }

  claim if result.outcome is :impossible(impossible) {
    problem.heat_flux is not none and not is_possible(impossible.temperature)
  }

  // It warns of just those of its temperatures that are beyond the table.
  claim if result.outcome is :solved(answer) {
    lists_warnings(fluid, problem, answer.result, answer.warnings)
  }

  // So a student who gets no warning can take it that the table covers their whole problem.
  claim if result.outcome is :solved(answer) and answer.warnings.is_empty() {
    covers_all(fluid, problem, answer.result)
  }

  // The table is never extrapolated.
  claim every round in result.rounds { is_within_rows(fluid, round.properties) }
  claim every round in result.rounds { is_read_from(fluid, round.properties) }

  // Correlations are judged by the student's own problem.
  claim every round in result.rounds { has_kind_of(problem, round.conditions) }
  claim every round in result.rounds {
    has_groups_of(fluid, problem, round.properties, round.wall_estimate, round.conditions.groups)
  }

  // The working starts where it's told to, and goes on only while its estimates move.
  claim result.second_working == (steps is :half)
  claim if result.rounds.first() is some(first) {
    first.properties.temperature == start.temperature and identical(first.wall_estimate, start.wall)
  }

  claim every round in result.rounds {
    (round.wall_estimate is none) == (problem.heat_flux is none)
  }

  claim if problem.geometry is :plate(_) and problem.heat_flux is none { result.rounds.size <= 1 }
  claim is_chained(fluid, result.rounds, result.second_working) and result.rounds.size <= 100
  claim every i in 0..result.rounds.size - 1 { is_moving(fluid, result.rounds[i]) }

  // Each line of the working is right, and the last one is the answer's.
  claim every round in result.rounds { tries_the_right_one(library, named, round) }
  claim if Flow.of(fluid, problem) is some(flow) {
    every round in result.rounds { has_consistent_trial(fluid, flow, round) }
  }

  claim if result.outcome is :solved(answer) {
    result.rounds.last()?.trial is some(trial)
      and trial.is_valid
      and trial.correlation == answer.correlation
      and trial.nusselt == answer.result.nusselt
      and trial.coefficient == answer.result.coefficient
  }

  // There's an answer only if the temperature has settled.
  claim if result.outcome is :solved(answer) {
    result.rounds.last() is some(last)
      and Flow.of(fluid, problem) is some(flow)
      and has_settled(fluid, flow, last, answer)
  }

  // It has settled at the mean of a pipe's inlet and outlet, or of a plate's fluid and wall.
  claim if result.outcome is :solved(answer) {
    result.rounds.last() is some(last) and is_at_mean(fluid, problem, last, answer.result)
  }

  // Every rejected correlation is listed with a condition that it failed.
  claim result.rounds.is_empty() == not covers(fluid, problem.first_estimate(fluid))
  claim if result.rounds.last() is some(last) {
    lists_rejections(library, last.conditions, result.rejected)
  }

  // Nobody is told that no correlation is valid when one is, or is given up on early.
  claim if result.outcome is :no_valid_correlation {
    result.rounds.last() is some(last) and none_is_valid(library, last.conditions)
  }

  // A student who's told that theirs isn't valid named one, and can see why in the rejections.
  claim if result.outcome is :named_not_valid {
    named is some(name) and any rejection in result.rejected { rejection.correlation == name }
  }

  // No correlation is blamed when the last round shows that a pipe's flux is too large for the
  // table.
  claim if problem.geometry is :pipe(_)
      and problem.heat_flux is not none
      and result.outcome is :no_valid_correlation | :named_not_valid {
    if result.rounds.last()?.trial is some(trial) { covers(fluid, trial.next_temperature) }
  }

  claim if result.outcome is :outside_table(outside) { not covers(fluid, outside.temperature) }
  claim if result.outcome is :not_settled {
    result.rounds.size == 100 and is_moving(fluid, result.rounds[99])
  }

  // The working decides the outcome, so an answer that it reached is never withheld.
  claim match result.rounds.last() {
    some(last) => Flow.of(fluid, problem) is some(flow)
      and follows_from(fluid, flow, named, last, result.outcome)
    none => reports_outside(fluid, problem.first_estimate(fluid), result.outcome)
      and result.rejected.is_empty()
  }

  // Naming an answer's correlation, and restarting from its last round, gives an answer again.
  claim every round in result.rounds { can_start_from(fluid, problem, round.estimates()) }
  claim ends_at_its_answer(fluid, library, problem, result)

  spec restarts_at_answer = named is some(name) and any round: Round {
    identical(round.estimates(), start) and gives_answer(fluid, library, problem, name, round)
  }

  claim if restarts_at_answer { result.outcome is :solved(_) }

  is_second = steps is :half
  flow = Flow.of(fluid, problem) else {
    outcome = outside_table(fluid, problem.first_estimate(fluid))
    return Calculation { outcome, rejected: [], rounds: [], second_working: is_second }
  }

  var estimates = start, rounds = List<Round>()
  loop {
    // The rounds so far form a chain that hasn't come to rest, and `estimates` is its next link.
    invariant is_chained(fluid, rounds, is_second)
      and every round in rounds { is_moving(fluid, round) }
    invariant (estimates.wall is none) == (problem.heat_flux is none)
    invariant if restarts_at_answer { rounds.is_empty() }

    invariant match rounds.last() {
      some(last) => leads_to(fluid, last, is_second, estimates.temperature, estimates.wall)
        and rounds[0].properties.temperature == start.temperature
        and identical(rounds[0].wall_estimate, start.wall)
      none => identical(estimates, start)
    }

    properties =
      fluid.properties_at(estimates.temperature) else panic("every estimate is within the table")
    round = work_round(fluid, library, named, flow, properties, estimates.wall)
    prove if restarts_at_answer { is_final(fluid, flow, round) } by {
      repeats_answer(fluid, library, problem, flow, named, start, round)
    }

    rounds.push(round)
    if rounds.size < max_rounds and round.next_estimates(fluid) is some(next) {
      estimates = if is_second { estimates.halfway_to(next) } else { next }
      continue
    }

    outcome = outcome_of(fluid, library, flow, named, round)
    rejected = selection.rejections(library, round.conditions)
    return Calculation { outcome, rejected, rounds, second_working: is_second }
  }
}

// The same estimates and the same correlation give the same round.
proof fn repeats_answer(
  fluid: Fluid,
  library: Library,
  problem: Problem,
  flow: Flow,
  named: Text?,
  start: Estimates,
  again: Round,
) {
  require identical(Flow.of(fluid, problem), some(flow))
  require named is some(name) and any round: Round {
    identical(round.estimates(), start) and gives_answer(fluid, library, problem, name, round)
  }

  require identical(fluid.properties_at(start.temperature), some(again.properties))
  require identical(again.wall_estimate, start.wall)
  require identical(again.conditions, flow.conditions(fluid, again.properties, again.wall_estimate))
  require tries_the_right_one(library, named, again), has_consistent_trial(fluid, flow, again)

  claim is_final(fluid, flow, again)
}

// Where a whole step would start the next round. Returns none if the working ends here, since this
// round has no trial or has come to rest.
fn Round.next_estimates(self, fluid: Fluid) -> Estimates? {
  claim (result is not none) == is_moving(fluid, self)
  claim if result is some(next) { leads_to(fluid, self, false, next.temperature, next.wall) }

  trial = try @trial

  // An early estimate may overshoot the table on the way to an answer that's inside it, so the
  // next round is at the table's edge instead.
  next = Estimates {
    temperature: fluid.nearest(trial.next_temperature),
    wall: trial.next_wall_temperature,
  }

  if @estimates().is_near(next) { none } else { next }
}

// A wall whose temperature is given has nothing to settle.
fn Estimates.is_near(self, next: Estimates) -> Bool {
  is_mean_near = (next.temperature - @temperature).abs() <= tolerance
  from = @wall else return is_mean_near
  is_mean_near and next.wall is some(to) and (to - from).abs() <= tolerance
}

fn Estimates.halfway_to(self, next: Estimates) -> Estimates {
  wall: F64? = if @wall is some(from) and next.wall is some(to) { (from + to) / 2.0 } else { none }
  Estimates { temperature: (@temperature + next.temperature) / 2.0, wall }
}

fn work_round(
  fluid: Fluid,
  library: Library,
  named: Text?,
  flow: Flow,
  properties: Properties,
  wall_estimate: F64?,
) -> Round {
  claim identical(result.properties, properties) and identical(result.wall_estimate, wall_estimate)
  claim identical(result.conditions, flow.conditions(fluid, properties, wall_estimate))
  claim tries_the_right_one(library, named, result) and has_consistent_trial(fluid, flow, result)
  claim if result.trial is some(trial) { suits_wall(library, flow.problem, trial.correlation) }

  conditions = flow.conditions(fluid, properties, wall_estimate)
  choice = selection.choose(library, named, conditions)
  Round {
    properties,
    wall_estimate,
    conditions,
    trial: choice.map(((fit, is_valid)) => try_fit(fluid, flow, properties, fit, is_valid)),
  }
}

fn try_fit(fluid: Fluid, flow: Flow, properties: Properties, fit: Fit, is_valid: Bool) -> Trial {
  transfer = flow.transfer(properties, fit.nusselt)
  Trial {
    correlation: fit.name,
    is_valid,
    nusselt: fit.nusselt,
    coefficient: transfer.coefficient,
    next_temperature: flow.next_estimate(fluid, transfer),
    next_wall_temperature: transfer.wall_temperature,
  }
}

// Others may be valid where a named correlation isn't, so that has an outcome of its own.
fn not_valid(named: Text?) -> Outcome {
  if named is none { :no_valid_correlation } else { :named_not_valid }
}

// How a working ends, given its last round.
fn outcome_of(fluid: Fluid, library: Library, flow: Flow, named: Text?, last: Round) -> Outcome {
  trial = last.trial else return not_valid(named)
  if last.next_estimates(fluid) is not none { return :not_settled }

  // It may have come to rest at the table's edge, while its mean is beyond that. A flux gives a
  // pipe the same mean whatever the correlation, so there even an invalid trial's counts.
  is_set_by_flux = flow.problem.geometry is :pipe(_) and flow.problem.wall() is :flux(_)
  if (trial.is_valid or is_set_by_flux) and not fluid.contains(trial.next_temperature) {
    return outside_table(fluid, trial.next_temperature)
  }

  if not trial.is_valid { return not_valid(named) }
  transfer = flow.transfer(last.properties, trial.nusselt)
  if impossible_wall(transfer) is some(temperature) {
    side = if temperature < 1.0 { "colder than 1 K" } else { "hotter than 100,000 K" }
    return :impossible(Impossible {
      temperature,
      explanation: "This heat flux would need a wall that's {side}.",
    })
  }

  chosen = library[trial.correlation]
  wall = flow.mean_wall(last.properties, transfer.coefficient)
  :solved(Answer {
    correlation: trial.correlation,
    formula: chosen.nusselt,
    uncertainty_percent: chosen.uncertainty_percent,
    result: transfer,
    alternatives: alternatives(library, flow, last, trial),
    warnings: warnings.list(fluid, flow.problem, transfer),
    cautions: cautions.list(fluid, flow.problem, last.properties, wall),
  })
}

fn alternatives(library: Library, flow: Flow, last: Round, chosen: Trial) -> List<Alternative> {
  claim lists_alternatives(library, last.conditions, chosen.correlation, result)
  claim every other in result { is_compared(flow, last, chosen.nusselt, other) }

  // A flux gives them all the answer's outlet.
  spec outlet = flow.transfer(last.properties, chosen.nusselt).outlet_temperature
  claim if flow.problem.heat_flux is not none and is_possible(outlet) {
    every other in result { is_all_possible(other.result) }
  }

  others =
    selection.valid_fits(library, last.conditions).filter(fit => fit.name != chosen.correlation)
  others.map(fit => Alternative {
    correlation: fit.name,
    result: without_impossible_walls(flow.transfer(last.properties, fit.nusselt)),
    difference_percent: (fit.nusselt / chosen.nusselt - 1.0) * 100.0,
  })
}

// The far wall, if it's outside the limits on a temperature.
fn impossible_wall(transfer: Transfer) -> F64? {
  wall = try transfer.far_wall()
  if Kelvin.of(wall) is none { wall } else { none }
}

fn without_impossible_walls(transfer: Transfer) -> Transfer {
  if impossible_wall(transfer) is none { return transfer }
  Transfer { ..transfer, wall_temperature: none, outlet_wall_temperature: none }
}

fn outside_table(fluid: Fluid, temperature: F64) -> Outcome {
  :outside_table(OutsideTable { temperature, lowest: fluid.lowest(), highest: fluid.highest() })
}
