// What a student is sent for a problem.
import json
import server/scenarios
import ../flow { Geometry, Plate }
import ../main { with_server }
import ../samples
import ./clients {
  calculate, constant_correlation, heated_water, log_in, naming, store_examples, water_under_flux,
}

test "a student gets the answer, the working, the comparison and the rejections" with scenarios {
  with_server(() => {
    store_examples(log_in("admin"))
    reply = calculate(heated_water)
    expect reply.status() == 200 and reply.text_at("outcome.status") == "solved"
    expect reply.text_at("outcome.correlation") == "gnielinski"
    expect reply.json_at("outcome.result.outlet_temperature").starts_with("327.543")
    expect reply.json_at("outcome.alternatives.0.difference_percent").starts_with("-8.941")
    expect reply.json_at("outcome.warnings") == "[]"
    expect reply.int_at("rounds.0.properties.density") == 997
    expect reply.json_at("rounds.0.conditions.groups.Re").starts_with("23321.63")
    expect reply.int_at("rejected.size") == 6
    expect reply.json_at("rejected.0")
      == `{"correlation":"dittus-boelter-cooling","failed":{"condition":"direction","needs":"cooling"},"explanation":"It's only for cooling the fluid."}`
    expect reply.json_at("rejected.2")
      == `{"correlation":"pipe-laminar-flux","failed":{"condition":"wall","needs":"flux"},`
        + `"explanation":"It's only for a wall with a uniform heat flux."}`
  })
}

test "a plate's whole reply has the fields that README.md names" with scenarios {
  with_server(() => {
    admin = log_in("admin")
    row = `{"temperature":T,"density":8,"viscosity":0.5,"conductivity":3,"specific_heat":12}`
    table = `{"rows":[` + row.replace("T", "300") + "," + row.replace("T", "400") + "]}"
    expect admin.put("/fluids/oil", table).status() == 201
    for (name, nusselt) in [("a", 100), ("b", 150)] {
      correlation = constant_correlation(nusselt).replace("pipe", "plate")
      expect admin.put("/correlations/{name}", correlation).status() == 201
    }

    reply = calculate(
      `{"fluid":"oil","geometry":{"shape":"plate","length":2,"width":5},"speed":1,"fluid_temperature":320,"wall_temperature":300}`
    )
    expect reply.json_at("outcome")
      == `{"status":"solved","correlation":"a","formula":"100","uncertainty_percent":5,`
        + `"result":{"nusselt":100,"coefficient":150,"heat_rate":-30000},`
        + `"alternatives":[{"correlation":"b",`
        + `"result":{"nusselt":150,"coefficient":225,"heat_rate":-45000},"difference_percent":50}],`
        + `"warnings":[],"cautions":[]}`
    expect reply.json_at("rounds")
      == `[{"properties":`
        + row.replace("T", "310")
        + `,"conditions":{"shape":"plate","wall":"temperature","direction":"cooling",`
        + `"groups":{"Re":32,"Pr":2,"Pe":64}},`
        + `"trial":{"correlation":"a","is_valid":true,"nusselt":100,"coefficient":150,"next_temperature":310}}]`
  })
}

test "wall temperatures and their estimates are sent under a flux, and only then" with scenarios {
  with_server(() => {
    store_examples(log_in("admin"))
    reply = calculate(water_under_flux("100000"))
    expect reply.json_at("outcome.result.wall_temperature").starts_with("326.3")
    expect reply.json_at("outcome.result.outlet_wall_temperature").starts_with("333.5")
    expect reply.text_at("rounds.0.conditions.wall") == "flux"
    expect reply.int_at("rounds.0.wall_estimate") == 300
    expect reply.json_at("rounds.0.trial.next_wall_temperature")
      == reply.json_at("rounds.1.wall_estimate")

    given = calculate(heated_water)
    expect not given.contains("wall_temperature") and not given.contains("wall_estimate")
  })
}

test "a student names a correlation for one problem, and null names none" with scenarios {
  with_server(() => {
    store_examples(log_in("admin"))
    picked = calculate(heated_water).body
    reply = calculate(naming(heated_water, `"dittus-boelter-heating"`))
    expect reply.status() == 200
      and reply.text_at("outcome.correlation") == "dittus-boelter-heating"
    expect reply.json_at("outcome.result.outlet_temperature").starts_with("325.7")
    expect reply.text_at("outcome.alternatives.0.correlation") == "gnielinski"

    expect calculate(heated_water).body == picked
    expect calculate(naming(heated_water, "null")).body == picked
    expect calculate(naming(heated_water, `"gnielinski"`)).body == picked
  })
}

test "every calculation says whether it shows a second working" with scenarios {
  with_server(() => {
    store_examples(log_in("admin"))
    strong = water_under_flux("250000")
    expect calculate(naming(strong, `"sieder-tate"`)).json_at("second_working") == "true"
    for problem in [strong, naming(strong, `"hausen"`), strong.replace(":300", ":27")] {
      expect calculate(problem).json_at("second_working") == "false"
    }
  })
}

test "an answer warns of temperatures beyond the table, and no other outcome does" with scenarios {
  with_server(() => {
    store_examples(log_in("admin"))
    scalded = heated_water.replace(`"length":3`, `"length":6`).replace(":350", ":450")
    reply = calculate(scalded)
    expect reply.int_at("outcome.warnings.size") == 2
    expect reply.text_at("outcome.warnings.0.where") == "outlet"
    expect reply.json_at("outcome.warnings.0.temperature")
      == reply.json_at("outcome.result.outlet_temperature")
    expect reply.json_at("outcome.warnings.1")
      == `{"where":"wall","temperature":450,"lowest":280,"highest":370,`
        + `"explanation":"The wall's temperature is above the table. `
        + `The fluid might boil, condense or freeze there, which the answer doesn't allow for."}`

    for (problem, status) in [
      (scalded.replace(":300", ":350"), "outside_table"),
      (
        heated_water.replace(`"speed":1`, `"speed":0.09`).replace(":350", ":360"),
        "no_valid_correlation",
      ),
    ] {
      unsolved = calculate(problem)
      expect unsolved.text_at("outcome.status") == status and not unsolved.contains("warnings")
    }
  })
}

// A problem on a plate that's 1 m wide, with the rest of its fields.
fn on_plate(fluid: Str, length: F64, rest: Str) -> Text {
  geometry = json.encode(Geometry.plate(Plate { length, width: 1.0 }))
  `{"fluid":` + json.quote(fluid) + `,"geometry":` + geometry + "," + rest + "}"
}

test "a plate whose mean wall is in the table is warned of a peak that isn't" with scenarios {
  with_server(() => {
    store_examples(log_in("admin"))
    reply =
      calculate(on_plate("water", 0.2, `"speed":0.3,"fluid_temperature":300,"heat_flux":80000`))
    expect reply.json_at("outcome.result.wall_temperature").starts_with("369.95")
    expect reply.int_at("outcome.warnings.size") == 1
    temperature = reply.json_at("outcome.warnings.0.temperature")
    expect temperature.to_float()?.to_fixed(2) == "404.93"
    expect reply.json_at("outcome.warnings.0")
      == `{"where":"peak","temperature":`
        + temperature
        + `,"lowest":280,"highest":370,`
        + `"explanation":"The wall's peak temperature is above the table. `
        + `The fluid might boil, condense or freeze there, which the answer doesn't allow for."}`
  })
}

test "an answer cautions a student when friction or buoyancy may put it far off" with scenarios {
  with_server(() => {
    admin = log_in("admin")
    store_examples(admin)
    expect admin.put("/fluids/air", samples.air_json).status() == 201
    for (rest, effect) in [
      (`"speed":400,"fluid_temperature":300,"wall_temperature":350`, "friction"),
      (`"speed":0.05,"fluid_temperature":300,"wall_temperature":400`, "buoyancy"),
    ] {
      reply = calculate(on_plate("air", 0.5, rest))
      expect reply.int_at("outcome.cautions.size") == 1
      expect reply.text_at("outcome.cautions.0.effect") == effect
      explanation = reply.text_at("outcome.cautions.0.explanation")
      expect [effect, "leaves out", "may be far off"].all(words => explanation.contains(words))
    }

    expect calculate(heated_water).json_at("outcome.cautions") == "[]"
  })
}

test "a calculation without an answer sends only why, and the working" with scenarios {
  with_server(() => {
    admin = log_in("admin")
    store_examples(admin)
    expect calculate(heated_water.replace(":300", ":27")).json_at("outcome")
      == `{"status":"outside_table","temperature":27,"lowest":280,"highest":370}`

    slow = heated_water.replace(`"speed":1`, `"speed":0.053`)
    cooled = slow.replace(":350", ":290").replace(":300", ":350")
    expect calculate(cooled).json_at("outcome") == `{"status":"no_valid_correlation"}`

    widened = samples.correlation_json("gnielinski").replace("3000", "2300")
    expect admin.put("/correlations/gnielinski", widened).status() == 200
    reply = calculate(cooled)
    expect reply.status() == 200 and reply.json_at("outcome") == `{"status":"not_settled"}`
    expect not reply.contains("heat_rate") and not reply.contains("outlet_temperature")
  })
}

test "a student who names an invalid correlation gets no answer, and is told why" with scenarios {
  with_server(() => {
    store_examples(log_in("admin"))
    reply = calculate(naming(heated_water, `"hausen"`))
    expect reply.status() == 200 and reply.json_at("outcome") == `{"status":"named_not_valid"}`
    expect reply.text_at("rejected.1.correlation") == "hausen"
    expect reply.text_at("rejected.1.explanation") == "It needs Re <= 2300."
    expect reply.int_at("rejected.size") == 6 and not reply.contains("heat_rate")
  })
}

test "an impossible flux gets only the far wall and why, with the working" with scenarios {
  with_server(() => {
    admin = log_in("admin")
    store_examples(admin)
    expect admin.put("/fluids/air", samples.air_json).status() == 201
    reply = calculate(
      `{"fluid":"air","geometry":{"shape":"pipe","diameter":0.02,"length":0.2},"speed":20,"fluid_temperature":300,"heat_flux":-22000}`
    )
    temperature = reply.json_at("outcome.temperature")
    expect reply.status() == 200 and temperature.starts_with("-12.9")
    expect reply.json_at("outcome")
      == `{"status":"impossible","temperature":`
        + temperature
        + `,"explanation":"This heat flux would need a wall that's colder than 1 K."}`
    expect reply.int_at("rounds.size") > 1 and reply.int_at("rejected.size") == 7
  })
}
