// The expected numbers here were worked out apart from the program.
import ./samples

fn flow_and_properties(fluid: Fluid, problem: Problem, temperature: F64) -> (Flow, Properties) {
  flow = Flow.of(fluid, problem) else panic("it starts in the table")
  (flow, fluid.properties_at(temperature) else panic("it's in the table"))
}

fn is_close(found: F64?, expected: F64) -> Bool {
  found is some(value) and (value / expected - 1.0).abs() < 1e-6
}

test "a pipe keeps its inlet's mass flow, and warms toward the wall" {
  problem = samples.pipe_problem(speed: 1.0, inlet: 300.0, wall: 350.0)
  (flow, properties) = flow_and_properties(samples.water(), problem, 310.0)
  Conditions { shape, wall, direction, groups } = flow.conditions(samples.water(), properties, none)
  expect shape == :pipe and wall == :temperature and direction == :heating
  expect is_close(groups.reynolds, 28690.647) and is_close(groups.prandtl, 4.623742)
  expect is_close(groups.peclet, 132658.15) and is_close(groups.graetz, 884.38769)
  expect is_close(groups.length_ratio, 150.0) and is_close(groups.viscosity_ratio, 695.0 / 365.0)

  transfer = flow.transfer(properties, 150.0)
  expect is_close(transfer.coefficient, 4710.0) and is_close(transfer.heat_rate, 32230.636)
  expect is_close(transfer.outlet_temperature, 324.62949)
  expect is_close(flow.next_estimate(samples.water(), transfer), 312.31474)
}

test "a plate's properties are read at the film temperature" {
  problem = samples.plate_problem(length: 0.5, speed: 10.0, from: 400.0, wall: 300.0, width: 2.0)
  air = samples.air()
  (flow, properties) = flow_and_properties(air, problem, problem.first_estimate(air))
  Conditions { shape, wall, direction, groups } = flow.conditions(air, properties, none)
  expect shape == :plate and wall == :temperature and direction == :cooling
  expect is_close(groups.reynolds, 238952.93) and groups.graetz is none

  transfer = flow.transfer(properties, 300.0)
  expect is_close(transfer.coefficient, 18.0) and is_close(transfer.heat_rate, -1800.0)
  expect transfer.outlet_temperature is none and flow.next_estimate(air, transfer) == 350.0
}

test "a wall outside the table has no viscosity, and an inlet outside it has no flow" {
  hot_wall = samples.pipe_problem(speed: 1.0, inlet: 300.0, wall: 371.0)
  (flow, properties) = flow_and_properties(samples.water(), hot_wall, 310.0)
  expect flow.conditions(samples.water(), properties, none).groups.viscosity_ratio is none
  expect Flow.of(samples.water(), Problem { ..hot_wall, fluid_temperature: 279.0 }) is none
}
