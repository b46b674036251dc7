// Searches of the whole server, with generated requests. The tests of each subject are in scenes/.
import server/access_test { Customer }
import server/request_search
import server/scenarios
import ./samples { heated_pipe }
import ./scenes/clients { add_instructor, log_in, store_examples, submission }

// Runs the real server on a simulated network, disk and clock.
pub fn with_server(scenario: fn()) {
  scenarios.run(main, settings: ["ADMIN_NAME=admin", "ADMIN_PASSWORD=admin password"], scenario)
}

fn set_up_course(name: Str) -> Customer {
  admin = log_in("admin")
  _ = add_instructor(admin, name)
  (instructor, spare) = (log_in(name), log_in(name))
  store_examples(instructor)
  _ = instructor.post("/calculations", submission(heated_pipe()))
  _ = instructor.post("/calculations", submission(heated_pipe(), "sieder-tate"))

  former_id = add_instructor(admin, "former-{name}").text_at("id")
  former = log_in("former-{name}")
  expect admin.delete("/instructors/{former_id}").status() == 204
  Customer {
    people: [instructor],
    staff: [admin],
    staff_only: ["/instructors/*"],
    refused: [(former, "PUT DELETE /fluids/*"), (former, "PUT DELETE /correlations/*")],
    leavers: [(spare, spare.new_request("POST", "/logout", ""))],
  }
}

// This sends thousands of generated requests, and fails if one breaks a rule in state.stet, causes
// a panic or gets a 500.
test "no sequence of requests breaks a rule" (seed: request_search.Seed) with scenarios {
  request_search.run(with_server, seed, set_up_course)
}

test "only the admin manages accounts, and a removed instructor changes nothing" with scenarios {
  set_time_limit(5m)
  access_test.run(with_server, set_up_course, [
    :shared("/fluids/*"),
    :shared("/correlations/*"),
    :shared("/calculations"),
  ])
}
