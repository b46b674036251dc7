// The route that students call.
import error
import format
import json { Json }
import server/http { Anyone, Request }
import server/verbs { Verbs }
import ./flow { Problem }
import ./solver
import ./solver/working { Calculation }
import ./state { database, Name }

pub fn add_routes(edit router: http.Router<Text>) { router.read("POST /calculations", calculate) }

data Submission is Json { fluid: Name, correlation: Name? = none, problem: format.Flat<Problem> }

// One read covers the whole calculation, so an instructor's edit can't land between its rounds.
fn calculate(_: Anyone, request: Request, submission: Submission) -> Calculation {
  database.read(request, state => {
    fluid = error.check_field("fluid", state.fluids.get(submission.fluid), "isn't a stored fluid")
    if submission.correlation is some(name) {
      _ = error.check_field(
        "correlation",
        state.correlations.get(name),
        "isn't a stored correlation",
      )
    }

    library = Map.of_pairs(state.correlations.all().to_list())
    solver.solve(fluid, library, submission.problem.value, submission.correlation)
  })
}
