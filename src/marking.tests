// Marks every number of a drawn problem's calculation against the model. Each round is marked at
// its own temperature, so that rounding doesn't build up over 100 of them.
import random
import ./correlation { WallKind }
import ./drawn { Substance }
import ./flow { Transfer }
import ./groups { Group }
import ./model { Candidate, Case, Ending, Guess, Working }
import ./solver
import ./solver/answer { Answer }
import ./solver/outcome { Outcome }
import ./solver/round { Round }
import ./solver/working { Calculation }

fn is_close(found: F64?, expected: F64?) -> Bool {
  wanted = expected else return found is none
  found is some(value) and value.is_near(wanted, 1e-9 * wanted.abs())
}

fn guess_of(case: Case, round: Round) -> Guess {
  wall = (round.wall_estimate else case.problem.wall_temperature) else panic("it has no wall")
  Guess { temperature: round.properties.temperature, wall }
}

table ending_of(outcome: Outcome) -> Ending {
  :solved(_)                                => :solved
  :not_settled                              => :not_settled
  :no_valid_correlation or :named_not_valid => :not_valid
  :outside_table(_)                         => :outside_table
  :impossible(_)                            => :impossible
}

fn solve_and_mark(case: Case) -> Calculation {
  library = Map.of(case.entries, entry => (entry.name, entry.correlation))
  calculation = solver.solve(case.fluid, library, case.problem, case.named)
  shown = case.shown()
  expect ending_of(calculation.outcome) == shown.ending
  expect calculation.second_working == shown.is_second
  last = calculation.rounds.last() else {
    expect model.look_up(case.fluid.rows, case.start(), row => row.density) is none
    return calculation
  }

  mark_working(case, shown, calculation.rounds)
  guess = guess_of(case, last)
  valid = case.candidates(guess).filter(found => found.miss == 0.0)
  listed =
    calculation.rejected.map(rejection => rejection.correlation) + valid.map(found => found.name)
  expect listed.sorted() == library.keys().sorted()
  match calculation.outcome {
    :solved(answer) => mark_answer(case, guess, valid, answer)
    :impossible(impossible) => {
      heat = case.heat(guess, validly_tried(case, guess).nusselt)
      expect not heat.is_possible() and is_close(impossible.temperature, heat.far_wall)
    }
    :no_valid_correlation => expect case.named is none and valid.is_empty()
    :named_not_valid => expect calculation.rejected.any(found => found.correlation == case.named)
    :not_settled | :outside_table(_) => {}
  }

  calculation
}

fn mark_working(case: Case, shown: Working, rounds: [Round]) {
  // A second working may start where another ended, so its first wall may differ by a rounding.
  first_wall = guess_of(case, rounds[0]).wall
  expect first_wall == shown.first.wall
    or shown.is_second and is_close(first_wall, shown.first.wall)

  var expected = Guess { ..shown.first, wall: first_wall }
  for round in rounds {
    expect is_close(round.properties.temperature, expected.temperature)
    expect round.wall_estimate == case.problem.heat_flux.map(_ => expected.wall)
    mark_round(case, round)
    trial = round.trial else continue
    next = Guess {
      temperature: trial.next_temperature.clamp(case.fluid.lowest(), case.fluid.highest()),
      wall: trial.next_wall_temperature else expected.wall,
    }

    expected = if shown.is_second { guess_of(case, round).halfway_to(next) } else { next }
  }
}

fn mark_round(case: Case, round: Round) {
  guess = guess_of(case, round)
  groups = case.groups(guess)
  for group in Group.all {
    expect is_close(round.conditions.groups.get(group), groups.get(group))
  }

  tried = case.tried(guess)
  expect round.trial?.correlation == tried?.name
  (trial, best) = (round.trial else return, tried else return)
  heat = case.heat(guess, best.nusselt)
  expect trial.is_valid == (best.miss == 0.0) and is_close(trial.nusselt, best.nusselt)
  expect is_close(trial.coefficient, heat.coefficient)
  expect is_close(trial.next_temperature, heat.next_temperature)
  expect is_close(trial.next_wall_temperature, heat.wall)
}

fn validly_tried(case: Case, guess: Guess) -> Candidate {
  tried = case.tried(guess) else panic("no correlation is tried")
  expect tried.miss == 0.0
  tried
}

fn mark_answer(case: Case, guess: Guess, valid: [Candidate], answer: Answer) {
  best = validly_tried(case, guess)
  expect answer.correlation == best.name and "{answer.formula}" == "{best.correlation.nusselt}"
  expect answer.uncertainty_percent == best.correlation.uncertainty_percent
  expect case.heat(guess, best.nusselt).is_possible()
  mark_result(case, guess, best.nusselt, answer.result)
  mark_warnings(case, answer)
  mark_cautions(case, guess, answer)

  expect answer.alternatives.size == valid.size - 1
  for other in valid.filter(found => found.name != best.name) {
    listed = answer.alternatives.first_where(found => found.correlation == other.name)
      else panic("a valid correlation isn't compared")
    mark_result(case, guess, other.nusselt, listed.result)
    ratio = listed.result.coefficient / answer.result.coefficient
    expect listed.difference_percent.is_near(100.0 * ratio - 100.0, 1e-9 * (1.0 + ratio))
  }
}

fn mark_warnings(case: Case, answer: Answer) {
  far_wall = answer.result.outlet_wall_temperature else answer.result.wall_temperature
  expect answer.warnings.map(warning => (Text(warning.place.name), warning.temperature))
    == case.beyond_table(answer.result.outlet_temperature, far_wall, answer.result.coefficient)
  for warning in answer.warnings {
    expect warning.explanation.cut_text(" is ").0.contains(warning.place.name)
    expect warning.explanation.contains("above") == (warning.temperature > warning.highest)
    expect warning.explanation.contains("below") == (warning.temperature < warning.lowest)
  }
}

fn mark_cautions(case: Case, guess: Guess, answer: Answer) {
  settled = Guess { ..guess, wall: answer.result.wall_temperature else guess.wall }
  expect answer.cautions.map(caution => Text(caution.effect.name)) == case.left_out(settled)
  expect answer.cautions.all(caution => caution.explanation.contains(caution.effect.name))
}

fn mark_result(case: Case, guess: Guess, nusselt: F64, result: Transfer) {
  heat = case.heat(guess, nusselt)
  expect is_close(result.nusselt, nusselt) and is_close(result.coefficient, heat.coefficient)
  expect is_close(result.heat_rate, heat.rate) and is_close(result.outlet_temperature, heat.outlet)
  (has_walls, is_pipe) = (heat.is_possible(), case.problem.geometry is :pipe(_))
  expect is_close(result.wall_temperature, if has_walls { heat.wall } else { none })
  expect is_close(
    result.outlet_wall_temperature,
    if has_walls and is_pipe { heat.far_wall } else { none },
  )
}

test "the working, the answer and the comparisons agree with the model" (seed: u64) {
  var rng = random.new(seed)
  for substance in Substance.all {
    for is_pipe in [true, false] {
      for wall in WallKind.all {
        case = drawn.case(edit rng, substance, is_pipe, wall)
        _ = solve_and_mark(case)
        _ = solve_and_mark(drawn.with_name(edit rng, case))
      }
    }
  }
}

// The test above would pass if no drawn problem had an answer to mark. Many rightly have none,
// since they start outside the table, or a made-up fluid's Pr is beyond the correlations' ranges.
test "most drawn problems of each kind have an answer" {
  (substance, is_pipe, wall) = (each(Substance.all), each(true, false), each(WallKind.all))
  var rng = random.new(1)
  outcomes =
    List.filled_by(100, _ => solve_and_mark(drawn.case(edit rng, substance, is_pipe, wall)).outcome)
  expect outcomes.count(outcome => outcome is :solved(_)) > 50
}

test "drawn problems have stand-ins, changes of correlation and every kind of outcome" {
  (wall, kinds) = each((WallKind.temperature, 6), (WallKind.flux, 7))
  var rng = random.new(1), seen = Set<Text>()
  for _ in 0..1_000 {
    Calculation { outcome, rounds, .. } = solve_and_mark(drawn.case(edit rng, :made_up, true, wall))
    (first, last) = (rounds.first()?.trial else continue, rounds.last()?.trial else continue)
    seen.add(match outcome {
      :solved(_) if not first.is_valid => "solved after a stand-in"
      :solved(_) if first.correlation != last.correlation => "solved after a change"
      :solved(_) => "solved"
      :not_settled => "not settled"
      :no_valid_correlation => "none is valid"
      :named_not_valid => "the named one isn't valid"
      :outside_table(_) => "left the table"
      :impossible(_) => "impossible"
    })
  }

  expect seen.size == kinds
}

test "drawn names give answers that the service wouldn't have picked, and both kinds of refusal" {
  (is_pipe, wall) = (each(true, false), each(WallKind.all))
  var rng = random.new(1), seen = Set<Text>()
  for _ in 0..300 {
    case = drawn.case(edit rng, :water, is_pipe, wall)
    :solved(picked) = solve_and_mark(case).outcome else continue
    Calculation { outcome, rounds, .. } = solve_and_mark(drawn.with_name(edit rng, case))
    seen.add(match outcome {
      :solved(answer) if answer.correlation == picked.correlation => "the same"
      :solved(_) => "another"
      :named_not_valid if rounds[0].trial is none => "not tried"
      :named_not_valid => "tried in vain"
      else => continue
    })
  }

  expect seen.size == 4
}

test "naming a drawn answer's correlation gets an answer, and its alternatives agree with the model" {
  (substance, is_pipe, wall) = (each(Substance.all), each(true, false), each(WallKind.all))
  var rng = random.new(2)
  for _ in 0..200 {
    case = drawn.case(edit rng, substance, is_pipe, wall)
    :solved(picked) = solve_and_mark(case).outcome else continue
    expect solve_and_mark(Case { ..case, named: picked.correlation }).outcome is :solved(_)
    for other in picked.alternatives {
      _ = solve_and_mark(Case { ..case, named: other.correlation })
    }
  }
}

test "drawn plates that whole steps don't settle get the answers that half steps reach" {
  var rng = random.new(1), seen = Set<Text>()
  for _ in 0..500 {
    case = drawn.plate_in_transition(edit rng)
    calculation = solve_and_mark(case)
    _ = solve_and_mark(Case { ..case, named: "plate-mixed" })
    seen.add(match calculation.outcome {
      :solved(_) if calculation.second_working => "the second settled"
      :solved(_) => "the first settled"
      :not_settled => "neither settled"
      else => continue
    })
  }

  expect seen.keys().sorted() == ["the first settled", "the second settled"]
}
