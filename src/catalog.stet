// The routes for what instructors store. Anyone may read it.
import error
import json { Json }
import server/http { Anyone, Request, Response, Staff }
import server/verbs { Verbs }
import ./correlation { Correlation }
import ./fluid { Fluid }
import ./state { database, Name }

pub fn add_routes(edit router: http.Router<Text>) {
  router.read("GET /fluids", list_fluids)
  router.read("GET /fluids/:name", show_fluid)
  router.write("DELETE /fluids/:name", delete_fluid)

  // A table of 1,000 rows is larger than the other routes' bodies may be.
  router.with(http.Options { max_body: 1 << 20 }, group => {
    // allow(mass-assignment): an instructor sets the whole table.
    group.write("PUT /fluids/:name", save_fluid)
  })

  router.read("GET /correlations", list_correlations)
  router.read("GET /correlations/:name", show_correlation)

  // allow(mass-assignment): an instructor sets the whole correlation.
  router.write("PUT /correlations/:name", save_correlation)
  router.write("DELETE /correlations/:name", delete_correlation)
}

data Names is Json { names: List<Text> }

fn list_fluids(_: Anyone, request: Request) -> Names {
  database.read(request, state => Names { names: state.fluids.all().keys() })
}

fn show_fluid(_: Anyone, name: Name) -> Fluid { error.found(database.state().fluids.get(name)) }

fn save_fluid(caller: Staff<Text>, request: Request, name: Name, fluid: Fluid) -> Response {
  database.write(request, caller, (state, _) => {
    status: u16 = if state.fluids.has(name) { 200 } else { 201 }
    state.fluids.put(name, fluid)
    http.json_of(status, fluid)
  })
}

fn delete_fluid(caller: Staff<Text>, request: Request, name: Name) -> Response {
  database.write(request, caller, (state, _) => {
    if not state.fluids.has(name) { fail error.not_found() }
    state.fluids.remove(name)
    http.empty(204)
  })
}

fn list_correlations(_: Anyone, request: Request) -> Names {
  database.read(request, state => Names { names: state.correlations.all().keys() })
}

fn show_correlation(_: Anyone, name: Name) -> Correlation {
  error.found(database.state().correlations.get(name))
}

fn save_correlation(
  caller: Staff<Text>,
  request: Request,
  name: Name,
  correlation: Correlation,
) -> Response {
  database.write(request, caller, (state, _) => {
    status: u16 = if state.correlations.has(name) { 200 } else { 201 }
    state.correlations.put(name, correlation)
    http.json_of(status, correlation)
  })
}

fn delete_correlation(caller: Staff<Text>, request: Request, name: Name) -> Response {
  database.write(request, caller, (state, _) => {
    if not state.correlations.has(name) { fail error.not_found() }
    state.correlations.remove(name)
    http.empty(204)
  })
}
