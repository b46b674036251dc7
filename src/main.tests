// These tests run the real server on a simulated network, disk and clock.
import json
import server/scenarios { TestClient, anonymous, as_user, kill, start }
import ./fluid { Fluid }
import ./samples

fn with_server(scenario: fn()) {
  scenarios.run(main, settings: ["ADMIN_NAME=admin", "ADMIN_PASSWORD=admin password"], scenario)
}

fn log_in(name: Str) -> TestClient {
  as_user(name)
    .with_login(anonymous().post("/login", "name={name}&password={name}+password", :form))
}

test "a fluid is saved by an instructor alone, and survives a crash" with scenarios {
  with_server(() => {
    admin = log_in("admin")
    expect anonymous().put("/fluids/water", samples.water_json).status() == 401
    expect admin.put("/fluids/water", samples.water_json).status() == 201

    kill()
    start([])
    expect admin.put("/fluids/water", samples.water_json).status() == 200
  })
}

test "a table that can't be interpolated is refused" with scenarios {
  with_server(() => {
    admin = log_in("admin")
    for table in [
      `{"rows":[]}`,
      samples.water_json.replace(`"temperature": 290`, `"temperature": 280`),
      samples.water_json.replace(`"temperature": 290`, `"temperature": 305`),
      samples.water_json.replace(`"temperature": 280`, `"temperature": -5`),
      samples.water_json.replace(`"density": 999`, `"density": 0`),
      samples.water_json.replace(`"density": 999`, `"density": 1e999`),
    ] {
      expect admin.put("/fluids/water", table).status() == 400
    }
  })
}

test "anyone reads the fluids, and an instructor deletes one" with scenarios {
  with_server(() => {
    (admin, student) = (log_in("admin"), anonymous())
    expect admin.put("/fluids/water", samples.water_json).status() == 201
    expect admin.put("/fluids/Water", samples.water_json).status() == 404
    expect student.get("/fluids").body == `{"names":["water"]}`
    expect json.decode<Fluid>(student.get("/fluids/water").body) == samples.water()

    expect student.delete("/fluids/water").status() == 401
    expect admin.delete("/fluids/water").status() == 204
    expect admin.delete("/fluids/water").status() == 404
    expect student.get("/fluids/water").status() == 404
  })
}
