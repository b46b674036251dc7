// The answer that a working's last round gives, and how the other valid correlations compare.
import ../cautions { Caution }
import ../flow { Flow, Transfer }
import ../fluid { Fluid }
import ../formula { Formula }
import ../selection { Library, validly_gives }
import ../validity { Conditions, Nusselt }
import ../warnings { Warning, covers_all, lists_warnings }
import ./round { Round }

pub data Answer {
  correlation: Text,
  formula: Formula,
  uncertainty_percent: F64,
  result: Transfer,
  alternatives: List<Alternative>,
  warnings: List<Warning>,
  cautions: List<Caution>,
}

// What another valid correlation gives at the same final conditions. The difference is that of its
// heat transfer coefficient from the answer's. If its far wall is impossible, its result has no
// wall temperatures.
pub data Alternative { correlation: Text, result: Transfer, difference_percent: F64 }

// The transfer is that of the last round's trial, which is by the correlation of this name.
pub fn Answer.of(
  fluid: Fluid,
  library: Library,
  flow: Flow,
  last: Round,
  name: Text,
  transfer: Transfer,
) -> Answer {
  proved require identical(transfer, flow.transfer(last.properties, transfer.nusselt))

  claim result.correlation == name and identical(result.result, transfer)
  claim is_complete(fluid, library, flow, last, result)

  chosen = library[name]
  wall = flow.mean_wall(last.properties, transfer.coefficient)
  Answer {
    correlation: name,
    formula: chosen.nusselt,
    uncertainty_percent: chosen.uncertainty_percent,
    result: transfer,
    alternatives: alternatives(library, flow, last, name, transfer.nusselt),
    warnings: warnings.list(fluid, flow.problem, transfer),
    cautions: cautions.list(fluid, flow.problem, last.properties, wall),
  }
}

// Whether this correlation gives the answer or an alternative.
pub fn Answer.offers(self, name: Str) -> Bool {
  @correlation == name or @alternatives.any(other => other.correlation == name)
}

fn alternatives(
  library: Library,
  flow: Flow,
  last: Round,
  chosen: Text,
  nusselt: Nusselt,
) -> List<Alternative> {
  claim lists_alternatives(library, last.conditions, chosen, result)
  claim every other in result { is_compared(flow, last, nusselt, other) }

  // A flux gives them all the answer's outlet.
  spec outlet = flow.transfer(last.properties, nusselt).outlet_temperature
  claim if flow.problem.heat_flux is not none and is_possible(outlet) {
    every other in result { is_all_possible(other.result) }
  }

  others = selection.valid_fits(library, last.conditions).filter(fit => fit.name != chosen)
  others.map(fit => Alternative {
    correlation: fit.name,
    result: without_impossible_walls(flow.transfer(last.properties, fit.nusselt)),
    difference_percent: (fit.nusselt / nusselt - 1.0) * 100.0,
  })
}

fn without_impossible_walls(transfer: Transfer) -> Transfer {
  if transfer.impossible_wall() is none { return transfer }
  Transfer { ..transfer, wall_temperature: none, outlet_wall_temperature: none }
}

// Whether the answer has the formula, the alternatives and the warnings that go with its result.
pub spec fn is_complete(
  fluid: Fluid,
  library: Library,
  flow: Flow,
  last: Round,
  answer: Answer,
) -> Bool {
  quotes_its_correlation(library, answer)
    and lists_alternatives(library, last.conditions, answer.correlation, answer.alternatives)
    and (every other in answer.alternatives {
      is_compared(flow, last, answer.result.nusselt, other)
    })
    and (if flow.problem.heat_flux is not none and is_possible(answer.result.outlet_temperature) {
      every other in answer.alternatives { is_all_possible(other.result) }
    })
    and lists_warnings(fluid, flow.problem, answer.result, answer.warnings)
    and if answer.warnings.is_empty() { covers_all(fluid, flow.problem, answer.result) }
}

// Whether the answer shows the formula and the uncertainty of the correlation that it names.
pub spec fn quotes_its_correlation(library: Library, answer: Answer) -> Bool {
  library.get(answer.correlation) is some(chosen)
    and identical(answer.formula, chosen.nusselt)
    and answer.uncertainty_percent == chosen.uncertainty_percent
}

// Whether the alternatives are all of the other valid correlations, and nothing else.
pub spec fn lists_alternatives(
  library: Library,
  conditions: Conditions,
  chosen: Text,
  listed: [Alternative],
) -> Bool {
  (every other in listed {
    other.correlation != chosen
      and validly_gives(library, conditions, other.correlation, other.result.nusselt)
  })
    and (every name, correlation in library {
      if name != chosen and validity.is_valid(correlation, conditions) {
        any other in listed { other.correlation == name }
      }
    })
}

// Whether the alternative's result is worked out at the same properties as the answer's, and its
// difference is a percentage of the answer's. The coefficients have the Nusselt numbers' ratio.
pub spec fn is_compared(flow: Flow, last: Round, chosen: F64, other: Alternative) -> Bool {
  whole = flow.transfer(last.properties, other.result.nusselt)
  bare = Transfer { ..whole, wall_temperature: none, outlet_wall_temperature: none }
  identical(other.result, if is_possible(whole.far_wall()) { whole } else { bare })
    and identical(other.difference_percent, (other.result.nusselt / chosen - 1.0) * 100.0)
}

pub spec fn is_possible(temperature: F64?) -> Bool {
  if temperature is some(value) { 1.0 <= value <= 100_000.0 }
}

pub spec fn is_all_possible(transfer: Transfer) -> Bool {
  is_possible(transfer.outlet_temperature)
    and is_possible(transfer.wall_temperature)
    and is_possible(transfer.outlet_wall_temperature)
}
