// How a working ends: with an answer, or with the reason that there's none.
import json { Json }
import ../flow { Flow }
import ../fluid { Fluid, covers }
import ../selection { Library }
import ./answer { Answer, is_complete, is_possible }
import ./round { Round, is_moving }

pub type Outcome =
  | solved(Answer)
  | not_settled
  | no_valid_correlation
  | named_not_valid
  | outside_table(OutsideTable)
  | impossible(Impossible)

pub Outcome is Json { tag = :member("status") }

// The temperature that was needed, and the ends of the fluid's table.
pub data OutsideTable { temperature: F64, lowest: F64, highest: F64 }

// The far wall that a flux would need.
pub data Impossible { temperature: F64, explanation: Text }

// How a working ends, given its last round.
pub fn Outcome.of(
  fluid: Fluid,
  library: Library,
  flow: Flow,
  named: Text?,
  last: Round,
) -> Outcome {
  claim follows_from(fluid, flow, named, last, result)
  claim if result is :solved(answer) { is_answer_of(fluid, library, flow, last, answer) }

  trial = last.trial else return not_valid(named)
  if last.next_estimates(fluid) is not none { return :not_settled }

  // It may have come to rest at the table's edge, while its mean is beyond that. A flux gives a
  // pipe the same mean whatever the correlation, so there even an invalid trial's counts.
  is_set_by_flux = flow.problem.geometry is :pipe(_) and flow.problem.wall() is :flux(_)
  if (trial.is_valid or is_set_by_flux) and not fluid.contains(trial.next_temperature) {
    return outside_table(fluid, trial.next_temperature)
  }

  if not trial.is_valid { return not_valid(named) }
  transfer = flow.transfer(last.properties, trial.nusselt)
  if transfer.impossible_wall() is some(temperature) {
    side = if temperature < 1.0 { "colder than 1 K" } else { "hotter than 100,000 K" }
    return :impossible(Impossible {
      temperature,
      explanation: "This heat flux would need a wall that's {side}.",
    })
  }

  :solved(Answer.of(fluid, library, flow, last, trial.correlation, transfer))
}

// Others may be valid where a named correlation isn't, so that has an outcome of its own.
fn not_valid(named: Text?) -> Outcome {
  if named is none { :no_valid_correlation } else { :named_not_valid }
}

pub fn outside_table(fluid: Fluid, temperature: F64) -> Outcome {
  :outside_table(OutsideTable { temperature, lowest: fluid.lowest(), highest: fluid.highest() })
}

// Whether this is the one outcome that the last round calls for.
pub spec fn follows_from(
  fluid: Fluid,
  flow: Flow,
  named: Text?,
  last: Round,
  outcome: Outcome,
) -> Bool {
  if is_moving(fluid, last) { return outcome is :not_settled }
  says_invalid = if named is none {
    outcome is :no_valid_correlation
  } else {
    outcome is :named_not_valid
  }

  trial = last.trial else return says_invalid
  is_set_by_flux = flow.problem.geometry is :pipe(_) and flow.problem.heat_flux is not none
  if not covers(fluid, trial.next_temperature) and (trial.is_valid or is_set_by_flux) {
    return reports_outside(fluid, trial.next_temperature, outcome)
  }

  if not trial.is_valid { return says_invalid }
  far_wall = flow.transfer(last.properties, trial.nusselt).far_wall()
  if is_possible(far_wall) { return outcome is :solved(_) }
  outcome is :impossible(impossible) and identical(far_wall, some(impossible.temperature))
}

pub spec fn reports_outside(fluid: Fluid, needed: F64, outcome: Outcome) -> Bool {
  outcome is :outside_table(outside)
    and identical(outside.temperature, needed)
    and outside.lowest == fluid.rows[0].temperature
    and outside.highest == fluid.rows[fluid.rows.size - 1].temperature
}

// Whether the answer is that of the last round's trial, with all that goes with it.
pub spec fn is_answer_of(
  fluid: Fluid,
  library: Library,
  flow: Flow,
  last: Round,
  answer: Answer,
) -> Bool {
  last.trial is some(trial)
    and answer.correlation == trial.correlation
    and identical(answer.result, flow.transfer(last.properties, trial.nusselt))
    and is_complete(fluid, library, flow, last, answer)
}
