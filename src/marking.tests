// Marks every number of a drawn problem's calculation against the model. Each round is marked at
// its own temperature, so that rounding doesn't build up over 100 of them.
import random
import ./drawn { Substance }
import ./flow { Transfer }
import ./groups { Group }
import ./model { Candidate, Case }
import ./solver { Answer, Calculation, Round }

fn is_close(found: F64?, expected: F64?) -> Bool {
  wanted = expected else return found is none
  found is some(value) and value.is_near(wanted, 1e-9 * wanted.abs())
}

fn solve_and_mark(case: Case) -> Calculation {
  library = Map.of(case.entries, entry => (entry.name, entry.correlation))
  calculation = solver.solve(case.fluid, library, case.problem)
  last = calculation.rounds.last() else {
    expect model.look_up(case.fluid.rows, case.start(), row => row.density) is none
    return calculation
  }

  var estimate = case.start()
  for round in calculation.rounds {
    expect is_close(round.properties.temperature, estimate)
    mark_round(case, round)
    if round.trial is some(trial) {
      estimate = trial.next_temperature.clamp(case.fluid.lowest(), case.fluid.highest())
    }
  }

  temperature = last.properties.temperature
  valid = case.candidates(temperature).filter(found => found.miss == 0.0)
  listed =
    calculation.rejected.map(rejection => rejection.correlation) + valid.map(found => found.name)
  expect listed.sorted() == library.keys().sorted()
  if calculation.outcome is :solved(answer) { mark_answer(case, temperature, valid, answer) }
  calculation
}

fn mark_round(case: Case, round: Round) {
  temperature = round.properties.temperature
  groups = case.groups(temperature)
  for group in Group.all {
    expect is_close(round.conditions.groups.get(group), groups.get(group))
  }

  candidates = case.candidates(temperature)
  expect round.trial?.correlation == candidates.first()?.name
  trial = round.trial else return
  (best, heat) = (candidates[0], case.heat(temperature, candidates[0].nusselt))
  expect trial.is_valid == (best.miss == 0.0) and is_close(trial.nusselt, best.nusselt)
  expect is_close(trial.coefficient, heat.coefficient)
  expect is_close(trial.next_temperature, heat.next_temperature)
}

fn mark_answer(case: Case, temperature: F64, valid: [Candidate], answer: Answer) {
  best = valid.first() else panic("no correlation is valid")
  expect answer.correlation == best.name and "{answer.formula}" == "{best.correlation.nusselt}"
  expect answer.uncertainty_percent == best.correlation.uncertainty_percent
  mark_result(case, temperature, best.nusselt, answer.result)
  mark_warnings(case, answer)

  expect answer.alternatives.size == valid.size - 1
  for other in valid[1..] {
    listed = answer.alternatives.first_where(found => found.correlation == other.name)
      else panic("a valid correlation isn't compared")
    mark_result(case, temperature, other.nusselt, listed.result)
    ratio = listed.result.coefficient / answer.result.coefficient
    expect listed.difference_percent.is_near(100.0 * ratio - 100.0, 1e-9 * (1.0 + ratio))
  }
}

fn mark_warnings(case: Case, answer: Answer) {
  expect answer.warnings.map(warning => (Text(warning.place.name), warning.temperature))
    == case.beyond_table(answer.result.outlet_temperature)
  for warning in answer.warnings {
    expect warning.explanation.cut_text(" is ").0.contains(warning.place.name)
    expect warning.explanation.contains("above") == (warning.temperature > warning.highest)
    expect warning.explanation.contains("below") == (warning.temperature < warning.lowest)
  }
}

fn mark_result(case: Case, temperature: F64, nusselt: F64, result: Transfer) {
  heat = case.heat(temperature, nusselt)
  expect is_close(result.nusselt, nusselt) and is_close(result.coefficient, heat.coefficient)
  expect is_close(result.heat_rate, heat.rate) and is_close(result.outlet_temperature, heat.outlet)
}

test "the working, the answer and the comparisons agree with the model" (seed: u64) {
  var rng = random.new(seed)
  for substance in Substance.all {
    for is_pipe in [true, false] { _ = solve_and_mark(drawn.case(edit rng, substance, is_pipe)) }
  }
}

// The test above would pass if no drawn problem had an answer to mark. Many rightly have none,
// since they start outside the table, or a made-up fluid's Pr is beyond the correlations' ranges.
test "most drawn problems of each kind have an answer" {
  (substance, is_pipe) = (each(Substance.all), each(true, false))
  var rng = random.new(1)
  outcomes =
    List.filled_by(100, _ => solve_and_mark(drawn.case(edit rng, substance, is_pipe)).outcome)
  expect outcomes.count(outcome => outcome is :solved(_)) > 50
}

test "drawn problems have stand-ins, changes of correlation and every kind of outcome" {
  var rng = random.new(1), seen = Set<Text>()
  for _ in 0..1_000 {
    Calculation { outcome, rounds, .. } = solve_and_mark(drawn.case(edit rng, :made_up, true))
    (first, last) = (rounds.first()?.trial else continue, rounds.last()?.trial else continue)
    seen.add(match outcome {
      :solved(_) if not first.is_valid => "solved after a stand-in"
      :solved(_) if first.correlation != last.correlation => "solved after a change"
      :solved(_) => "solved"
      :not_settled => "not settled"
      :no_valid_correlation => "none is valid"
      :outside_table(_) => "left the table"
      :impossible(_) => "impossible"
    })
  }

  expect seen.size == 6
}
