// The routes for what instructors store. Anyone may read it.
import server/http { Request, Response, Staff }
import server/verbs { Verbs }
import ./fluid { Fluid }
import ./state { database, Name }

pub fn add_routes(edit router: http.Router<Text>) {
  // A table of 1,000 rows is larger than the other routes' bodies may be.
  router.with(http.Options { max_body: 1 << 20 }, group => {
    // allow(mass-assignment): an instructor sets the whole table.
    group.write("PUT /fluids/:name", save_fluid)
  })
}

fn save_fluid(caller: Staff<Text>, request: Request, name: Name, fluid: Fluid) -> Response {
  database.write(request, caller, (state, _) => {
    status: u16 = if state.fluids.has(name) { 200 } else { 201 }
    state.fluids.put(name, fluid)
    http.json_of(status, fluid)
  })
}
