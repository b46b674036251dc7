// What admins, instructors and students do in the scenes in this folder.
import json
import server/scenarios { Reply, TestClient, anonymous, as_user, start }
import ../samples

pub fn log_in(name: Str) -> TestClient {
  as_user(name)
    .with_login(anonymous().post("/login", "name={name}&password={name}+password", :form))
}

pub fn add_instructor(by: TestClient, name: Str) -> Reply {
  by.post(
    "/instructors",
    json.object().put("name", name).put("password", "{name} password").finish(),
  )
}

// Restarts the server on the same data. If the name is new, that adds an admin.
pub fn restart_as(name: Str) {
  start(["ADMIN_NAME={name}", "ADMIN_PASSWORD={name} password"])
}

// The path of each account that this admin sees, by its name.
pub fn account_paths(admin: TestClient) -> Map<Text, Text> {
  listed = admin.get("/instructors")
  Map.of_pairs(
    List.filled_by(
      listed.int_at("instructors.size"),
      i => (
        listed.text_at("instructors.{i}.name"),
        Text("/instructors/" + listed.text_at("instructors.{i}.id")),
      ),
    )
  )
}

pub const change_to_stolen = `{"old_password":"admin password","new_password":"stolen password"}`

pub fn log_in_as_thief() -> Reply {
  anonymous().post("/login", "name=admin&password=stolen+password", :form)
}

pub fn store_examples(instructor: TestClient) {
  expect instructor.put("/fluids/water", samples.water_json).status() < 300
  for name in samples.correlation_names() {
    expect instructor.put("/correlations/{name}", samples.correlation_json(name)).status() < 300
  }
}

// A correlation that gives this Nusselt number for any pipe.
pub fn constant_correlation(nusselt: Int) -> Text {
  `{"shape":"pipe","nusselt":"NU","ranges":[{"group":"Re","min":0}],"uncertainty_percent":5}`.replace(
    "NU",
    "{nusselt}",
  )
}

pub const heated_water = `{"fluid":"water","geometry":{"shape":"pipe","diameter":0.02,"length":3},"speed":1,"fluid_temperature":300,"wall_temperature":350}`

// The problem, with this JSON as its `correlation`.
pub fn naming(problem: Str, value: Str) -> Text { `{"correlation":` + value + "," + problem[1..] }

pub fn calculate(problem: Str) -> Reply { anonymous().post("/calculations", problem) }

pub fn water_under_flux(flux: Str) -> Text {
  heated_water.replace(`"wall_temperature":350`, `"heat_flux":` + flux)
}
