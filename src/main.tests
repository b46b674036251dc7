// These tests run the real server on a simulated network, disk and clock.
import json
import tasks
import server/access_test { Customer }
import server/request_search
import server/scenarios { Reply, TestClient, anonymous, as_user, kill, power_loss, start }
import ./flow { Geometry, Plate, Problem }
import ./fluid { Fluid }
import ./samples
import ./selection
import ./solver { Calculation }

fn with_server(scenario: fn()) {
  scenarios.run(main, settings: ["ADMIN_NAME=admin", "ADMIN_PASSWORD=admin password"], scenario)
}

fn log_in(name: Str) -> TestClient {
  as_user(name)
    .with_login(anonymous().post("/login", "name={name}&password={name}+password", :form))
}

test "a fluid is saved by an instructor alone, and survives a crash" with scenarios {
  with_server(() => {
    admin = log_in("admin")
    expect anonymous().put("/fluids/water", samples.water_json).status() == 401
    expect admin.put("/fluids/water", samples.water_json).status() == 201

    kill()
    start([])
    expect admin.put("/fluids/water", samples.water_json).status() == 200
  })
}

test "a table that can't be interpolated is refused" with scenarios {
  with_server(() => {
    admin = log_in("admin")
    for table in [
      `{"rows":[]}`,
      samples.water_json.replace(`"temperature": 290`, `"temperature": 280`),
      samples.water_json.replace(`"temperature": 290`, `"temperature": 305`),
      samples.water_json.replace(`"temperature": 280`, `"temperature": -5`),
      samples.water_json.replace(`"density": 999`, `"density": 0`),
      samples.water_json.replace(`"density": 999`, `"density": 1e999`),
    ] {
      expect admin.put("/fluids/water", table).status() == 400
    }
  })
}

test "anyone reads the fluids, and an instructor deletes one" with scenarios {
  with_server(() => {
    (admin, student) = (log_in("admin"), anonymous())
    expect admin.put("/fluids/water", samples.water_json).status() == 201
    expect admin.put("/fluids/Water", samples.water_json).status() == 404
    expect student.get("/fluids").body == `{"names":["water"]}`
    expect json.decode<Fluid>(student.get("/fluids/water").body) == samples.water()

    expect student.delete("/fluids/water").status() == 401
    expect admin.delete("/fluids/water").status() == 204
    expect admin.delete("/fluids/water").status() == 404
    expect student.get("/fluids/water").status() == 404
  })
}

fn add_instructor(by: TestClient, name: Str) -> Reply {
  by.post(
    "/instructors",
    json.object().put("name", name).put("password", "{name} password").finish(),
  )
}

test "only the admin adds and removes instructors, whose work stays" with scenarios {
  with_server(() => {
    admin = log_in("admin")
    id = add_instructor(admin, "ann").text_at("id")
    expect add_instructor(admin, "ann").status() == 409
    expect admin.get("/instructors").text_at("instructors.1.id") == id

    ann = log_in("ann")
    expect ann.put("/fluids/water", samples.water_json).status() == 201
    for (client, status) in [(ann, 403), (anonymous(), 401)] {
      expect add_instructor(client, "bo").status() == status
      expect client.get("/instructors").status() == status
      expect client.delete("/instructors/{id}").status() == status
    }

    expect admin.delete("/instructors/{id}").status() == 204
    expect admin.delete("/instructors/{id}").status() == 404
    expect ann.delete("/fluids/water").status() == 401
    expect anonymous().get("/fluids/water").status() == 200

    admin_id = admin.get("/instructors").text_at("instructors.0.id")
    expect admin.delete("/instructors/{admin_id}").status() == 403
  })
}

// Restarts the server on the same data. If the name is new, that adds an admin.
fn restart_as(name: Str) {
  start(["ADMIN_NAME={name}", "ADMIN_PASSWORD={name} password"])
}

// The path of each account that this admin sees, by its name.
fn account_paths(admin: TestClient) -> Map<Text, Text> {
  listed = admin.get("/instructors")
  Map.of_pairs(
    List.filled_by(
      listed.int_at("instructors.size"),
      i => (
        listed.text_at("instructors.{i}.name"),
        Text("/instructors/" + listed.text_at("instructors.{i}.id")),
      ),
    )
  )
}

const change_to_stolen = `{"old_password":"admin password","new_password":"stolen password"}`

fn log_in_as_thief() -> Reply {
  anonymous().post("/login", "name=admin&password=stolen+password", :form)
}

test "the admin that the server was started with shuts out a stolen one for good" with scenarios {
  with_server(() => {
    admin = log_in("admin")
    expect admin.put("/fluids/air", samples.air_json).status() == 201
    expect add_instructor(admin, "pat").status() == 201
    thief = as_user("admin").with_login(admin.put("/me/password", change_to_stolen))

    restart_as("second")
    (second, pat) = (log_in("second"), log_in("pat"))
    paths = account_paths(second)
    for (client, name) in [
      (thief, "second"),
      (thief, "admin"),
      (pat, "admin"),
      (second, "second"),
    ] {
      expect client.delete(paths[name]).status() == 403
    }

    expect account_paths(thief) == paths and log_in_as_thief().status() == 200
    expect second.delete(paths["admin"]).status() == 204
    expect thief.delete("/fluids/air").status() == 401 and log_in_as_thief().status() == 401

    // Not even the first settings bring the account back.
    for name in ["second", "admin"] {
      restart_as(name)
      expect thief.delete("/fluids/air").status() == 401 and log_in_as_thief().status() == 401
      expect account_paths(second).keys() == ["pat", "second"]
      expect log_in("pat").get("/fluids/air").status() == 200
    }
  })
}

test "nobody removes an admin unless ADMIN_NAME is an admin's name" with scenarios {
  with_server(() => {
    _ = add_instructor(log_in("admin"), "pat")
    restart_as("second")
    (admin, second, pat) = (log_in("admin"), log_in("second"), log_in("pat"))
    paths = account_paths(admin)

    // A scene can't unset a variable, so test/admins.stet tries that.
    for name in ["", "pat"] {
      restart_as(name)
      for client in [admin, second, pat] {
        expect client.delete(paths["admin"]).status() == 403
        expect client.delete(paths["second"]).status() == 403
      }
    }

    expect account_paths(second) == paths
    expect each(admin, second).delete(paths["pat"]).status() == 204
  })
}

test "the right to remove admins goes by the present start, and ignores the name's case"
    with scenarios {
  with_server(() => {
    restart_as("second")
    restart_as("ADMIN")
    (admin, second) = (log_in("admin"), log_in("second"))
    paths = account_paths(admin)
    expect paths.keys() == ["admin", "second"]
    expect second.delete(paths["admin"]).status() == 403

    // An admin without that right still manages instructors.
    id = add_instructor(second, "ann").text_at("id")
    expect second.delete("/instructors/{id}").status() == 204
    expect admin.delete(paths["second"]).status() == 204
  })
}

test "a thief who acts while being removed is told what was done, and keeps no way in"
    with scenarios {
  with_server(() => {
    restart_as("second")
    (thief, second) = (log_in("admin"), log_in("second"))
    paths = account_paths(second)
    replies = simulate(only: [], () => tasks.map_index(4, i => match i {
      0 => second.delete(paths["admin"])
      1 => thief.delete(paths["second"])
      2 => add_instructor(thief, "mole")
      else => thief.put("/me/password", change_to_stolen)
    }))

    expect replies[0].status() == 204 and replies[1].status() is 401 | 403
    left = account_paths(second)
    expect left.has("second") and not left.has("admin")
    expect replies[2].status() == if left.has("mole") { 201 } else { 401 }
    expect thief.get("/instructors").status() == 401 and log_in_as_thief().status() == 401
    if replies[3].status() == 200 {
      expect as_user("admin").with_login(replies[3]).get("/instructors").status() == 401
    }
  })
}

test "whatever fails, an admin's removal is all or nothing, and lasts if acknowledged"
    with scenarios {
  with_server(() => {
    restart_as("second")
    (thief, second) = (log_in("admin"), log_in("second"))
    path = account_paths(second)["admin"]
    removal = simulate(() => second.delete(path))
    power_loss()
    start([])

    is_listed = account_paths(second).has("admin")
    expect thief.get("/instructors").status() == if is_listed { 200 } else { 401 }
    if removal.end is :status(204) { expect not is_listed }
  })
}

test "a new password and logging out each end a session" with scenarios {
  with_server(() => {
    admin = log_in("admin")
    change = `{"old_password":"admin password","new_password":"a better password"}`
    expect admin.put("/me/password", change.replace("admin", "wrong")).status() == 403
    renewed = as_user("admin").with_login(admin.put("/me/password", change))
    expect admin.get("/instructors").status() == 401
    expect renewed.post("/logout", "").status() == 204
    expect renewed.get("/instructors").status() == 401
  })
}

test "a correlation survives a crash, anyone reads it, and an instructor deletes it"
    with scenarios {
  with_server(() => {
    (admin, student) = (log_in("admin"), anonymous())
    gnielinski = samples.correlation_json("gnielinski")
    expect student.put("/correlations/g", gnielinski).status() == 401
    expect admin.put("/correlations/g", samples.correlation_json("hausen")).status() == 201
    expect admin.put("/correlations/g", gnielinski).status() == 200

    kill()
    start([])
    expect student.get("/correlations").body == `{"names":["g"]}`
    expect student.get("/correlations/g").body == json.encode(samples.correlation("gnielinski"))

    expect student.delete("/correlations/g").status() == 401
    expect admin.delete("/correlations/g").status() == 204
    expect admin.delete("/correlations/g").status() == 404
    expect student.get("/correlations/g").status() == 404
  })
}

test "a correlation that makes no sense is refused, with the reason" with scenarios {
  with_server(() => {
    admin = log_in("admin")
    good = `{"shape":"plate","nusselt":"Re^0.5","ranges":[{"group":"Pr","min":2}],"uncertainty_percent":5}`
    expect admin.put("/correlations/a", good).status() == 201
    expect admin.get("/correlations/a").text_at("wall") == "temperature"
    for (part, replacement, reason) in [
      ("Re^0.5", "2 Re", "parentheses"),
      ("Re^0.5", "Gz", "for a plate"),
      ("Pr", "L_over_D", "for a plate"),
      ("Pr", "pr", "mu_over_mu_wall"),
      (`"min":2`, `"min":2,"max":1`, "min above its max"),
      (`,"min":2`, "", "needs a min or a max"),
      (`"min":2`, `"minimum":2`, "minimum"),
      (`{"group":"Pr","min":2}`, "", "1 to 20 ranges"),
      (":5", ":-5", "0 to 100"),
      (":5", `:5,"wall":"both"`, "wall"),
    ] {
      reply = admin.put("/correlations/a", good.replace(part, replacement))
      expect reply.status() == 400 and reply.contains(reason)
    }
  })
}

const heated_water = `{"fluid":"water","geometry":{"shape":"pipe","diameter":0.02,"length":3},"speed":1,"fluid_temperature":300,"wall_temperature":350}`

fn store_examples(instructor: TestClient) {
  expect instructor.put("/fluids/water", samples.water_json).status() < 300
  for name in samples.correlation_names() {
    expect instructor.put("/correlations/{name}", samples.correlation_json(name)).status() < 300
  }
}

fn calculate(problem: Str) -> Reply { anonymous().post("/calculations", problem) }

test "a student gets the answer, the working, the comparison and the rejections" with scenarios {
  with_server(() => {
    store_examples(log_in("admin"))
    reply = calculate(heated_water)
    expect reply.status() == 200 and reply.text_at("outcome.status") == "solved"
    expect reply.text_at("outcome.correlation") == "gnielinski"
    expect reply.json_at("outcome.result.outlet_temperature").starts_with("327.543")
    expect reply.json_at("outcome.alternatives.0.difference_percent").starts_with("-8.941")
    expect reply.json_at("outcome.warnings") == "[]"
    expect reply.int_at("rounds.0.properties.density") == 997
    expect reply.json_at("rounds.0.conditions.groups.Re").starts_with("23321.63")
    expect reply.int_at("rejected.size") == 6
    expect reply.json_at("rejected.0")
      == `{"correlation":"dittus-boelter-cooling","failed":{"condition":"direction","needs":"cooling"},"explanation":"It's only for cooling the fluid."}`
    expect reply.json_at("rejected.2")
      == `{"correlation":"pipe-laminar-flux","failed":{"condition":"wall","needs":"flux"},`
        + `"explanation":"It's only for a wall with a uniform heat flux."}`
  })
}

// The problem, with this JSON as its `correlation`.
fn naming(problem: Str, value: Str) -> Text { `{"correlation":` + value + "," + problem[1..] }

test "a student names a correlation for one problem, and null names none" with scenarios {
  with_server(() => {
    store_examples(log_in("admin"))
    picked = calculate(heated_water).body
    reply = calculate(naming(heated_water, `"dittus-boelter-heating"`))
    expect reply.status() == 200
      and reply.text_at("outcome.correlation") == "dittus-boelter-heating"
    expect reply.json_at("outcome.result.outlet_temperature").starts_with("325.7")
    expect reply.text_at("outcome.alternatives.0.correlation") == "gnielinski"

    expect calculate(heated_water).body == picked
    expect calculate(naming(heated_water, "null")).body == picked
    expect calculate(naming(heated_water, `"gnielinski"`)).body == picked
  })
}

test "a student who names an invalid correlation gets no answer, and is told why" with scenarios {
  with_server(() => {
    store_examples(log_in("admin"))
    reply = calculate(naming(heated_water, `"hausen"`))
    expect reply.status() == 200 and reply.json_at("outcome") == `{"status":"named_not_valid"}`
    expect reply.text_at("rejected.1.correlation") == "hausen"
    expect reply.text_at("rejected.1.explanation") == "It needs Re <= 2300."
    expect reply.int_at("rejected.size") == 6 and not reply.contains("heat_rate")
  })
}

test "every calculation says whether it shows a second working" with scenarios {
  with_server(() => {
    store_examples(log_in("admin"))
    strong = water_under_flux("250000")
    expect calculate(naming(strong, `"sieder-tate"`)).json_at("second_working") == "true"
    for problem in [strong, naming(strong, `"hausen"`), strong.replace(":300", ":27")] {
      expect calculate(problem).json_at("second_working") == "false"
    }
  })
}

test "a correlation that's malformed, unknown or deleted is refused" with scenarios {
  with_server(() => {
    admin = log_in("admin")
    store_examples(admin)
    expect admin.delete("/correlations/dittus-boelter-heating").status() == 204

    // The second problem starts outside the table, so it has no round to use a correlation in.
    for problem in [Text(heated_water), heated_water.replace(":300", ":27")] {
      for value in [`"colburn"`, `"Dittus Boelter"`, `""`, "5", `"dittus-boelter-heating"`] {
        reply = calculate(naming(problem, value))
        expect reply.status() == 400 and reply.text_at("field") == "correlation"
      }
    }
  })
}

test "a student whose correlation is being deleted gets its answer or a refusal" with scenarios {
  with_server(() => {
    admin = log_in("admin")
    store_examples(admin)
    problem = naming(heated_water, `"sieder-tate"`)
    (named, picked) =
      (calculate(problem).body, calculate(heated_water).text_at("outcome.correlation"))
    replies = simulate(only: [], () => tasks.map_index(3, i => match i {
      0 => admin.delete("/correlations/sieder-tate")
      1 => calculate(problem)
      else => calculate(heated_water)
    }))

    expect replies[0].status() == 204 and replies[2].text_at("outcome.correlation") == picked
    expect replies[1].body == named or replies[1].body == calculate(problem).body
    expect calculate(problem).status() == 400
  })
}

fn water_under_flux(flux: Str) -> Text {
  heated_water.replace(`"wall_temperature":350`, `"heat_flux":` + flux)
}

test "wall temperatures and their estimates are sent under a flux, and only then" with scenarios {
  with_server(() => {
    store_examples(log_in("admin"))
    reply = calculate(water_under_flux("100000"))
    expect reply.json_at("outcome.result.wall_temperature").starts_with("326.3")
    expect reply.json_at("outcome.result.outlet_wall_temperature").starts_with("333.5")
    expect reply.text_at("rounds.0.conditions.wall") == "flux"
    expect reply.int_at("rounds.0.wall_estimate") == 300
    expect reply.json_at("rounds.0.trial.next_wall_temperature")
      == reply.json_at("rounds.1.wall_estimate")

    given = calculate(heated_water)
    expect not given.contains("wall_temperature") and not given.contains("wall_estimate")
  })
}

test "an impossible flux gets only the far wall and why, with the working" with scenarios {
  with_server(() => {
    admin = log_in("admin")
    store_examples(admin)
    expect admin.put("/fluids/air", samples.air_json).status() == 201
    reply = calculate(
      `{"fluid":"air","geometry":{"shape":"pipe","diameter":0.02,"length":0.2},"speed":20,"fluid_temperature":300,"heat_flux":-22000}`
    )
    temperature = reply.json_at("outcome.temperature")
    expect reply.status() == 200 and temperature.starts_with("-12.9")
    expect reply.json_at("outcome")
      == `{"status":"impossible","temperature":`
        + temperature
        + `,"explanation":"This heat flux would need a wall that's colder than 1 K."}`
    expect reply.int_at("rounds.size") > 1 and reply.int_at("rejected.size") == 7
  })
}

test "a problem gives a wall temperature or a flux within its limits, and not both" with scenarios {
  with_server(() => {
    store_examples(log_in("admin"))
    for flux in ["1e9", "-1e9", "0", `5,"wall_temperature":null`] {
      expect calculate(water_under_flux(flux)).status() == 200
    }

    for problem in [
      water_under_flux("2e9"),
      water_under_flux("1.01e9"),
      water_under_flux("-1.01e9"),
      water_under_flux(`0,"wall_temperature":350`),
      water_under_flux("null"),
      heated_water.replace(`,"wall_temperature":350`, ""),
    ] {
      reply = calculate(problem)
      expect reply.status() == 400 and reply.contains("heat_flux")
    }
  })
}

test "an answer warns of temperatures beyond the table, and no other outcome does" with scenarios {
  with_server(() => {
    store_examples(log_in("admin"))
    scalded = heated_water.replace(`"length":3`, `"length":6`).replace(":350", ":450")
    reply = calculate(scalded)
    expect reply.int_at("outcome.warnings.size") == 2
    expect reply.text_at("outcome.warnings.0.where") == "outlet"
    expect reply.json_at("outcome.warnings.0.temperature")
      == reply.json_at("outcome.result.outlet_temperature")
    expect reply.json_at("outcome.warnings.1")
      == `{"where":"wall","temperature":450,"lowest":280,"highest":370,`
        + `"explanation":"The wall's temperature is above the table. `
        + `The fluid might boil, condense or freeze there, which the answer doesn't allow for."}`

    for (problem, status) in [
      (scalded.replace(":300", ":350"), "outside_table"),
      (
        heated_water.replace(`"speed":1`, `"speed":0.09`).replace(":350", ":360"),
        "no_valid_correlation",
      ),
    ] {
      unsolved = calculate(problem)
      expect unsolved.text_at("outcome.status") == status and not unsolved.contains("warnings")
    }
  })
}

// A problem on a plate that's 1 m wide, with the rest of its fields.
fn on_plate(fluid: Str, length: F64, rest: Str) -> Text {
  geometry = json.encode(Geometry.plate(Plate { length, width: 1.0 }))
  `{"fluid":` + json.quote(fluid) + `,"geometry":` + geometry + "," + rest + "}"
}

test "an answer cautions a student when friction or buoyancy may put it far off" with scenarios {
  with_server(() => {
    admin = log_in("admin")
    store_examples(admin)
    expect admin.put("/fluids/air", samples.air_json).status() == 201
    for (rest, effect) in [
      (`"speed":400,"fluid_temperature":300,"wall_temperature":350`, "friction"),
      (`"speed":0.05,"fluid_temperature":300,"wall_temperature":400`, "buoyancy"),
    ] {
      reply = calculate(on_plate("air", 0.5, rest))
      expect reply.int_at("outcome.cautions.size") == 1
      expect reply.text_at("outcome.cautions.0.effect") == effect
      explanation = reply.text_at("outcome.cautions.0.explanation")
      expect [effect, "leaves out", "may be far off"].all(words => explanation.contains(words))
    }

    expect calculate(heated_water).json_at("outcome.cautions") == "[]"
  })
}

test "a plate whose mean wall is in the table is warned of a peak that isn't" with scenarios {
  with_server(() => {
    store_examples(log_in("admin"))
    reply =
      calculate(on_plate("water", 0.2, `"speed":0.3,"fluid_temperature":300,"heat_flux":80000`))
    expect reply.json_at("outcome.result.wall_temperature").starts_with("369.95")
    expect reply.int_at("outcome.warnings.size") == 1
    temperature = reply.json_at("outcome.warnings.0.temperature")
    expect temperature.to_float()?.to_fixed(2) == "404.93"
    expect reply.json_at("outcome.warnings.0")
      == `{"where":"peak","temperature":`
        + temperature
        + `,"lowest":280,"highest":370,`
        + `"explanation":"The wall's peak temperature is above the table. `
        + `The fluid might boil, condense or freeze there, which the answer doesn't allow for."}`
  })
}

test "a calculation without an answer sends only why, and the working" with scenarios {
  with_server(() => {
    admin = log_in("admin")
    store_examples(admin)
    expect calculate(heated_water.replace(":300", ":27")).json_at("outcome")
      == `{"status":"outside_table","temperature":27,"lowest":280,"highest":370}`

    slow = heated_water.replace(`"speed":1`, `"speed":0.053`)
    cooled = slow.replace(":350", ":290").replace(":300", ":350")
    expect calculate(cooled).json_at("outcome") == `{"status":"no_valid_correlation"}`

    widened = samples.correlation_json("gnielinski").replace("3000", "2300")
    expect admin.put("/correlations/gnielinski", widened).status() == 200
    reply = calculate(cooled)
    expect reply.status() == 200 and reply.json_at("outcome") == `{"status":"not_settled"}`
    expect not reply.contains("heat_rate") and not reply.contains("outlet_temperature")
  })
}

test "a problem that makes no sense is refused, with the field at fault" with scenarios {
  with_server(() => {
    store_examples(log_in("admin"))
    for (part, replacement, field) in [
      ("water", "lava", "fluid"),
      (`"speed":1`, `"speed":0`, "speed"),
      (`"speed":1`, `"speed":1,"pressure":2`, "pressure"),
      ("0.02", "-0.02", "diameter"),
      (":350", ":-5", "wall_temperature"),
      ("pipe", "sphere", "geometry"),
    ] {
      reply = calculate(heated_water.replace(part, replacement))
      expect reply.status() == 400 and reply.contains(field)
    }
  })
}

test "a problem at the limits is taken, and one just beyond them isn't" with scenarios {
  with_server(() => {
    store_examples(log_in("admin"))
    for (part, at_limit, beyond) in [
      ("350", "1", "0.99"),
      ("350", "100000", "100001"),
      ("0.02", "1e-9", "0.99e-9"),
      ("0.02", "1e9", "1.01e9"),
    ] {
      expect calculate(heated_water.replace(part, at_limit)).status() == 200
      expect calculate(heated_water.replace(part, beyond)).status() == 400
    }
  })
}

// A correlation that gives this Nusselt number for any pipe.
fn constant_correlation(nusselt: Int) -> Text {
  `{"shape":"pipe","nusselt":"NU","ranges":[{"group":"Re","min":0}],"uncertainty_percent":5}`.replace(
    "NU",
    "{nusselt}",
  )
}

test "when instructors save at once, one creates, and a student sees a single version"
    with scenarios {
  with_server(() => {
    admin = log_in("admin")
    expect admin.put("/fluids/water", samples.water_json).status() == 201
    replies = simulate(only: [], () => tasks.map_index(3, i => {
      if i < 2 {
        admin.put("/correlations/c", constant_correlation(100 + i))
      } else {
        calculate(heated_water)
      }
    }))

    expect [replies[0].status(), replies[1].status()].sorted() == [200, 201]
    last_saved = replies[if replies[0].status() == 200 { 0 } else { 1 }]
    expect anonymous().get("/correlations/c").body == last_saved.body

    calculation = json.decode<Calculation>(replies[2].body)
    if calculation.outcome is :solved(answer) {
      expect calculation.rounds.all(round => round.trial?.nusselt == answer.result.nusselt)
    } else {
      expect calculation.outcome is :no_valid_correlation and calculation.rejected.is_empty()
    }
  })
}

// This runs many times, with a crash, a power loss, a full disk or a failed sync at each write.
test "whatever fails, what was acknowledged is kept" with scenarios {
  with_server(() => {
    admin = log_in("admin")
    saves = [
      ("/fluids/water", Text(samples.water_json)),
      ("/correlations/c", constant_correlation(100)),
    ]
    replies = simulate(() => tasks.map(saves, ((path, body)) => admin.put(path, body)))
    for i, (path, _) in saves {
      if replies[i].end is :status(201) { expect anonymous().get(path).body == replies[i].body }
    }
  })
}

test "whatever fails, a replacement or a delete is all or nothing, and lasts if acknowledged"
    with scenarios {
  with_server(() => {
    (admin, student) = (log_in("admin"), anonymous())
    water = admin.put("/fluids/f", samples.water_json).body
    correlation = admin.put("/correlations/c", constant_correlation(100)).body
    (replaced, deleted) =
      simulate(() => (admin.put("/fluids/f", samples.air_json), admin.delete("/correlations/c")))
    power_loss()
    start([])

    (fluid, left) = (student.get("/fluids/f").body, student.get("/correlations/c"))
    expect fluid == json.encode(samples.air())
      or fluid == water and replaced.end is not :status(200)
    expect left.status() == 404 or left.body == correlation and deleted.end is not :status(204)
  })
}

test "the deepest formula that's accepted still works after a power loss" with scenarios {
  with_server(() => {
    admin = log_in("admin")
    deepest = constant_correlation(77).replace("77", "-".repeat(498) + "77")
    expect admin.put("/fluids/water", samples.water_json).status() == 201
    expect admin.put("/correlations/deep", deepest).status() == 201
    power_loss()
    start([])
    expect calculate(heated_water).int_at("outcome.result.nusselt") == 77
  })
}

test "an instructor who saves while being removed is told whether it was saved" with scenarios {
  with_server(() => {
    admin = log_in("admin")
    id = add_instructor(admin, "ann").text_at("id")
    ann = log_in("ann")
    replies = simulate(only: [], () => tasks.map_index(2, i => {
      if i == 0 {
        admin.delete("/instructors/{id}")
      } else {
        ann.put("/fluids/water", samples.water_json)
      }
    }))

    is_saved = anonymous().get("/fluids/water").status() == 200
    expect replies[0].status() == 204 and replies[1].status() == if is_saved { 201 } else { 401 }
  })
}

test "of two instructors, one gets the library's last place, and either may still replace"
    with scenarios {
  with_server(() => {
    (admin, body) = (log_in("admin"), constant_correlation(100))
    _ = add_instructor(admin, "ann")
    instructors = [admin, log_in("ann")]
    for number in 0..199 {
      expect admin.put("/correlations/{number}", body).status() == 201
    }

    statuses = simulate(
      only: [],
      () => tasks.map_index(2, i => instructors[i].put("/correlations/last-{i}", body).status()),
    )
    expect statuses.sorted() == [201, 409]
    expect anonymous().get("/correlations").int_at("names.size") == 200
    for instructor in instructors {
      expect instructor.put("/correlations/0", body).status() == 200
    }
  })
}

// With so few names, steps often replace or delete what another saved.
type Slot = a | b

table Example | file: Str {
  gnielinski  | "gnielinski"
  hausen      | "hausen"
  cooling     | "dittus-boelter-cooling"
  sieder_tate | "sieder-tate"
  plate       | "plate-laminar"
}

type Step =
  | save_fluid(slot: Slot, is_air: Bool)
  | save_correlation(Slot, Example)
  | delete_fluid(Slot)
  | delete_correlation(Slot)
  | lose_power

type Steps = List<Step> where it.size <= 12

data Stored { fluids: Map<Text, Fluid> = Map(), library: selection.Library = Map() }

fn take_step(admin: TestClient, edit stored: Stored, step: Step) {
  match step {
    :save_fluid(slot, is_air) => {
      fluid = if is_air { samples.air() } else { samples.water() }
      status = admin.put("/fluids/{slot.name}", json.encode(fluid)).status()
      expect status == if stored.fluids.has(slot.name) { 200 } else { 201 }
      stored.fluids[slot.name] = fluid
    }
    :save_correlation(slot, example) => {
      status =
        admin.put("/correlations/{slot.name}", samples.correlation_json(example.file)).status()
      expect status == if stored.library.has(slot.name) { 200 } else { 201 }
      stored.library[slot.name] = samples.correlation(example.file)
    }
    :delete_fluid(slot) => {
      existed = stored.fluids.swap_remove(slot.name) is not none
      expect admin.delete("/fluids/{slot.name}").status() == if existed { 204 } else { 404 }
    }
    :delete_correlation(slot) => {
      existed = stored.library.swap_remove(slot.name) is not none
      expect admin.delete("/correlations/{slot.name}").status() == if existed { 204 } else { 404 }
    }
    :lose_power => {
      power_loss()
      start([])
    }
  }
}

// The solver's proofs start from its arguments and end at its result, and this covers the rest.
test "a student gets the solver's result for their own problem and what's stored now" (steps: Steps)
    with scenarios {
  pipe = samples.pipe_problem(speed: 1.0, inlet: 300.0, wall: 350.0)
  plate = Problem { ..pipe, geometry: Geometry.plate(Plate { length: 0.2, width: 3.0 }) }
  under_flux = Problem { ..pipe, wall_temperature: none, heat_flux: 2_000.0 }
  with_server(() => {
    admin = log_in("admin")
    var stored = Stored {}
    opening: List<Step> = [
      :save_fluid(:a, false),
      :save_fluid(:b, true),
      :save_correlation(:b, :gnielinski),
    ]
    for step in opening + steps {
      take_step(admin, edit stored, step)
      by_name = Map.of(stored.library.keys().sorted(), name => (copy name, stored.library[name]))
      for slot in Slot.all {
        for problem in [pipe, plate, under_flux] {
          body = `{"fluid":` + json.quote(slot.name) + "," + json.encode(problem)[1..]
          (reply, named) = (calculate(body), calculate(naming(body, `"b"`)))
          match stored.fluids.get(slot.name) {
            some(fluid) => expect reply.body == json.encode(solver.solve(fluid, by_name, problem))
            none => expect reply.status() == 400
          }

          if stored.fluids.get(slot.name) is some(fluid) and by_name.has("b") {
            expect named.body == json.encode(solver.solve(fluid, by_name, problem, "b"))
          } else {
            expect named.status() == 400
          }
        }
      }
    }
  })
}

test "a plate's whole reply has the fields that README.md names" with scenarios {
  with_server(() => {
    admin = log_in("admin")
    row = `{"temperature":T,"density":8,"viscosity":0.5,"conductivity":3,"specific_heat":12}`
    table = `{"rows":[` + row.replace("T", "300") + "," + row.replace("T", "400") + "]}"
    expect admin.put("/fluids/oil", table).status() == 201
    for (name, nusselt) in [("a", 100), ("b", 150)] {
      correlation = constant_correlation(nusselt).replace("pipe", "plate")
      expect admin.put("/correlations/{name}", correlation).status() == 201
    }

    reply = calculate(
      `{"fluid":"oil","geometry":{"shape":"plate","length":2,"width":5},"speed":1,"fluid_temperature":320,"wall_temperature":300}`
    )
    expect reply.json_at("outcome")
      == `{"status":"solved","correlation":"a","formula":"100","uncertainty_percent":5,`
        + `"result":{"nusselt":100,"coefficient":150,"heat_rate":-30000},`
        + `"alternatives":[{"correlation":"b",`
        + `"result":{"nusselt":150,"coefficient":225,"heat_rate":-45000},"difference_percent":50}],`
        + `"warnings":[],"cautions":[]}`
    expect reply.json_at("rounds")
      == `[{"properties":`
        + row.replace("T", "310")
        + `,"conditions":{"shape":"plate","wall":"temperature","direction":"cooling",`
        + `"groups":{"Re":32,"Pr":2,"Pe":64}},`
        + `"trial":{"correlation":"a","is_valid":true,"nusselt":100,"coefficient":150,"next_temperature":310}}]`
  })
}

fn set_up_course(name: Str) -> Customer {
  admin = log_in("admin")
  _ = add_instructor(admin, name)
  (instructor, spare) = (log_in(name), log_in(name))
  store_examples(instructor)
  _ = instructor.post("/calculations", heated_water)
  _ = instructor.post("/calculations", naming(heated_water, `"sieder-tate"`))

  former_id = add_instructor(admin, "former-{name}").text_at("id")
  former = log_in("former-{name}")
  expect admin.delete("/instructors/{former_id}").status() == 204
  Customer {
    people: [instructor],
    staff: [admin],
    staff_only: ["/instructors/*"],
    refused: [(former, "PUT DELETE /fluids/*"), (former, "PUT DELETE /correlations/*")],
    leavers: [(spare, spare.new_request("POST", "/logout", ""))],
  }
}

// This sends thousands of generated requests, and fails if one breaks a rule in state.stet, causes
// a panic or gets a 500.
test "no sequence of requests breaks a rule" (seed: request_search.Seed) with scenarios {
  request_search.run(with_server, seed, set_up_course)
}

test "only the admin manages accounts, and a removed instructor changes nothing" with scenarios {
  set_time_limit(5m)
  access_test.run(with_server, set_up_course, [
    :shared("/fluids/*"),
    :shared("/correlations/*"),
    :shared("/calculations"),
  ])
}
