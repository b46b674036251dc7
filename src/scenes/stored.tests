// Drawn series of saves, deletes and power losses, against plain maps of what should be stored.
import json
import server/scenarios { TestClient, power_loss, start }
import ../fluid { Fluid }
import ../main { with_server }
import ../samples
import ../selection
import ../solver
import ./clients { calculate, log_in }

// With so few names, steps often replace or delete what another saved.
type Slot = a | b

table Example | file: Str {
  gnielinski  | "gnielinski"
  hausen      | "hausen"
  cooling     | "dittus-boelter-cooling"
  sieder_tate | "sieder-tate"
  plate       | "plate-laminar"
}

type Step =
  | save_fluid(slot: Slot, is_air: Bool)
  | save_correlation(Slot, Example)
  | delete_fluid(Slot)
  | delete_correlation(Slot)
  | lose_power

type Steps = List<Step> where it.size <= 12

data Stored { fluids: Map<Text, Fluid> = Map(), library: selection.Library = Map() }

fn take_step(admin: TestClient, edit stored: Stored, step: Step) {
  match step {
    :save_fluid(slot, is_air) => {
      fluid = if is_air { samples.air() } else { samples.water() }
      status = admin.put("/fluids/{slot.name}", json.encode(fluid)).status()
      expect status == if stored.fluids.has(slot.name) { 200 } else { 201 }
      stored.fluids[slot.name] = fluid
    }
    :save_correlation(slot, example) => {
      status =
        admin.put("/correlations/{slot.name}", samples.correlation_json(example.file)).status()
      expect status == if stored.library.has(slot.name) { 200 } else { 201 }
      stored.library[slot.name] = samples.correlation(example.file)
    }
    :delete_fluid(slot) => {
      existed = stored.fluids.swap_remove(slot.name) is not none
      expect admin.delete("/fluids/{slot.name}").status() == if existed { 204 } else { 404 }
    }
    :delete_correlation(slot) => {
      existed = stored.library.swap_remove(slot.name) is not none
      expect admin.delete("/correlations/{slot.name}").status() == if existed { 204 } else { 404 }
    }
    :lose_power => {
      power_loss()
      start([])
    }
  }
}

// The solver's proofs start from its arguments and end at its result, and this covers the rest.
test "a student gets the solver's result for their own problem and what's stored now" (steps: Steps)
    with scenarios {
  problems = [
    samples.heated_pipe(),
    samples.plate_problem(length: 0.2, speed: 1.0, from: 300.0, wall: 350.0, width: 3.0),
    samples.pipe_under_flux(speed: 1.0, inlet: 300.0, flux: 2_000.0),
  ]

  with_server(() => {
    admin = log_in("admin")
    var stored = Stored {}
    opening: List<Step> = [
      :save_fluid(:a, false),
      :save_fluid(:b, true),
      :save_correlation(:b, :gnielinski),
    ]
    for step in opening + steps {
      take_step(admin, edit stored, step)
      by_name = Map.of(stored.library.keys().sorted(), name => (copy name, stored.library[name]))
      for slot in Slot.all {
        for problem in problems {
          reply = calculate(problem, fluid: slot.name)
          named = calculate(problem, "b", fluid: slot.name)
          match stored.fluids.get(slot.name) {
            some(fluid) => expect reply.body == json.encode(solver.solve(fluid, by_name, problem))
            none => expect reply.status() == 400
          }

          if stored.fluids.get(slot.name) is some(fluid) and by_name.has("b") {
            expect named.body == json.encode(solver.solve(fluid, by_name, problem, "b"))
          } else {
            expect named.status() == 400
          }
        }
      }
    }
  })
}
