// What admins, instructors and students do in the scenes in this folder.
import format
import json { Json }
import server/scenarios { Reply, TestClient, anonymous, as_user, start }
import ../correlation { Correlation, Shape }
import ../flow { Problem }
import ../samples

pub fn log_in(name: Str) -> TestClient {
  as_user(name)
    .with_login(anonymous().post("/login", "name={name}&password={name}+password", :form))
}

pub fn add_instructor(by: TestClient, name: Str) -> Reply {
  by.post(
    "/instructors",
    json.object().put("name", name).put("password", "{name} password").finish(),
  )
}

// Restarts the server on the same data. If the name is new, that adds an admin.
pub fn restart_as(name: Str) {
  start(["ADMIN_NAME={name}", "ADMIN_PASSWORD={name} password"])
}

// The path of each account that this admin sees, by its name.
pub fn account_paths(admin: TestClient) -> Map<Text, Text> {
  listed = admin.get("/instructors")
  Map.of_pairs(
    List.filled_by(
      listed.int_at("instructors.size"),
      i => (
        listed.text_at("instructors.{i}.name"),
        Text("/instructors/" + listed.text_at("instructors.{i}.id")),
      ),
    )
  )
}

pub const change_to_stolen = `{"old_password":"admin password","new_password":"stolen password"}`

pub fn log_in_as_thief() -> Reply {
  anonymous().post("/login", "name=admin&password=stolen+password", :form)
}

pub fn store_examples(instructor: TestClient) {
  expect instructor.put("/fluids/water", samples.water_json).status() < 300
  for name in samples.correlation_names() {
    expect instructor.put("/correlations/{name}", samples.correlation_json(name)).status() < 300
  }
}

// The JSON of a correlation that has this formula, and holds for any flow of its shape.
pub fn made_up_correlation(nusselt: Str, shape: Shape = :pipe) -> Text {
  json.encode(Correlation { ..samples.for_any_pipe(nusselt), shape, uncertainty_percent: 5.0 })
}

pub fn submit(body: Str) -> Reply { anonymous().post("/calculations", body) }

data Submission is Json { fluid: Text, correlation: Text?, problem: format.Flat<Problem> }

pub fn submission(problem: Problem, named: Text? = none, fluid: Str = "water") -> Text {
  json.encode(Submission { fluid, correlation: named, problem: format.Flat(problem) })
}

pub fn calculate(problem: Problem, named: Text? = none, fluid: Str = "water") -> Reply {
  submit(submission(problem, named, fluid))
}
