// These tests break each rule in `State.rules` on purpose, which the routes never do.
import ./samples

const student_role = 0

// Returns whether someone with this role may make this edit to a State that has one row per table.
fn is_allowed(role: Int, make_edit: fn(edit State)) -> Bool {
  var before = State {}
  add_fluids(edit before, 0, 1)
  add_correlations(edit before, 0, 1)
  var after = copy before, tx = saved_state.fake_tx("ann", Moment.epoch(), role)
  make_edit(edit after)
  saved_state.run_rules(before, after, edit tx)
  tx.broken_rule is none
}

fn add_fluids(edit state: State, from: Int, to: Int) {
  water = samples.water()
  for number in from..to { state.fluids.put("{number}", water) }
}

fn add_correlations(edit state: State, from: Int, to: Int) {
  hausen = samples.correlation("hausen")
  for number in from..to { state.correlations.put("{number}", hausen) }
}

test "only instructors change correlations" {
  role = each(student_role, instructor_role, admin_role)
  expect is_allowed(role, state => add_correlations(edit state, 1, 2)) == (role != student_role)
  expect is_allowed(role, state => state.correlations.remove("0")) == (role != student_role)
}

test "there are at most 200 correlations" {
  expect is_allowed(instructor_role, state => add_correlations(edit state, 1, 200))
  expect not is_allowed(instructor_role, state => add_correlations(edit state, 1, 201))
}

test "only instructors change fluids" {
  role = each(student_role, instructor_role, admin_role)
  expect is_allowed(role, state => add_fluids(edit state, 1, 2)) == (role != student_role)
  expect is_allowed(role, state => state.fluids.remove("0")) == (role != student_role)
}

test "there are at most 1,000 fluids" {
  expect is_allowed(instructor_role, state => add_fluids(edit state, 1, 1_000))
  expect not is_allowed(instructor_role, state => add_fluids(edit state, 1, 1_001))
}
