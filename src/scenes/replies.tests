// What a student is sent for a problem.
import json
import server/scenarios
import ../correlation { Range }
import ../main { with_server }
import ../samples { heated_pipe, pipe_problem, pipe_under_flux, plate_problem, plate_under_flux }
import ./clients { calculate, log_in, made_up_correlation, store_examples, submit }

test "a student gets the answer, the working, the comparison and the rejections" with scenarios {
  with_server(() => {
    store_examples(log_in("admin"))
    reply = calculate(heated_pipe())
    expect reply.status() == 200 and reply.text_at("outcome.status") == "solved"
    expect reply.text_at("outcome.correlation") == "gnielinski"
    expect reply.json_at("outcome.result.outlet_temperature").starts_with("327.543")
    expect reply.json_at("outcome.alternatives.0.difference_percent").starts_with("-8.941")
    expect reply.json_at("outcome.warnings") == "[]"
    expect reply.int_at("rounds.0.properties.density") == 997
    expect reply.json_at("rounds.0.conditions.groups.Re").starts_with("23321.63")
    expect reply.int_at("rejected.size") == 6
    expect reply.json_at("rejected.0")
      == `{"correlation":"dittus-boelter-cooling","failed":{"condition":"direction","needs":"cooling"},"explanation":"It's only for cooling the fluid."}`
    expect reply.json_at("rejected.2")
      == `{"correlation":"pipe-laminar-flux","failed":{"condition":"wall","needs":"flux"},`
        + `"explanation":"It's only for a wall with a uniform heat flux."}`
  })
}

fn oil_row(temperature: Str) -> Text {
  `{"temperature":`
    + temperature
    + `,"density":8,"viscosity":0.5,"conductivity":3,"specific_heat":12}`
}

test "a plate's whole reply has the fields that README.md names" with scenarios {
  with_server(() => {
    admin = log_in("admin")
    table = `{"rows":[` + oil_row("300") + "," + oil_row("400") + "]}"
    expect admin.put("/fluids/oil", table).status() == 201
    for (name, nusselt) in [("a", "100"), ("b", "150")] {
      correlation = made_up_correlation(nusselt, :plate)
      expect admin.put("/correlations/{name}", correlation).status() == 201
    }

    reply = submit(
      `{"fluid":"oil","geometry":{"shape":"plate","length":2,"width":5},"speed":1,"fluid_temperature":320,"wall_temperature":300}`
    )
    expect reply.json_at("outcome")
      == `{"status":"solved","correlation":"a","formula":"100","uncertainty_percent":5,`
        + `"result":{"nusselt":100,"coefficient":150,"heat_rate":-30000},`
        + `"alternatives":[{"correlation":"b",`
        + `"result":{"nusselt":150,"coefficient":225,"heat_rate":-45000},"difference_percent":50}],`
        + `"warnings":[],"cautions":[]}`
    expect reply.json_at("rounds")
      == `[{"properties":`
        + oil_row("310")
        + `,"conditions":{"shape":"plate","wall":"temperature","direction":"cooling",`
        + `"groups":{"Re":32,"Pr":2,"Pe":64}},`
        + `"trial":{"correlation":"a","is_valid":true,"nusselt":100,"coefficient":150,"next_temperature":310}}]`
  })
}

test "wall temperatures and their estimates are sent under a flux, and only then" with scenarios {
  with_server(() => {
    store_examples(log_in("admin"))
    reply = calculate(pipe_under_flux(speed: 1.0, inlet: 300.0, flux: 1e5))
    expect reply.json_at("outcome.result.wall_temperature").starts_with("326.3")
    expect reply.json_at("outcome.result.outlet_wall_temperature").starts_with("333.5")
    expect reply.text_at("rounds.0.conditions.wall") == "flux"
    expect reply.int_at("rounds.0.wall_estimate") == 300
    expect reply.json_at("rounds.0.trial.next_wall_temperature")
      == reply.json_at("rounds.1.wall_estimate")

    given = calculate(heated_pipe())
    expect not given.contains("wall_temperature") and not given.contains("wall_estimate")
  })
}

test "a student names a correlation for one problem alone" with scenarios {
  with_server(() => {
    store_examples(log_in("admin"))
    picked = calculate(heated_pipe()).body
    reply = calculate(heated_pipe(), "dittus-boelter-heating")
    expect reply.status() == 200
      and reply.text_at("outcome.correlation") == "dittus-boelter-heating"
    expect reply.json_at("outcome.result.outlet_temperature").starts_with("325.7")
    expect reply.text_at("outcome.alternatives.0.correlation") == "gnielinski"

    expect calculate(heated_pipe()).body == picked
    expect calculate(heated_pipe(), "gnielinski").body == picked
  })
}

test "every calculation says whether it shows a second working" with scenarios {
  with_server(() => {
    store_examples(log_in("admin"))
    strong = pipe_under_flux(speed: 1.0, inlet: 300.0, flux: 2.5e5)
    frozen = pipe_under_flux(speed: 1.0, inlet: 27.0, flux: 2.5e5)
    expect calculate(strong, "sieder-tate").json_at("second_working") == "true"
    for reply in [calculate(strong), calculate(strong, "hausen"), calculate(frozen)] {
      expect reply.json_at("second_working") == "false"
    }
  })
}

test "an answer warns of temperatures beyond the table, and no other outcome does" with scenarios {
  with_server(() => {
    store_examples(log_in("admin"))
    reply = calculate(pipe_problem(speed: 1.0, inlet: 300.0, wall: 450.0, length: 6.0))
    expect reply.int_at("outcome.warnings.size") == 2
    expect reply.text_at("outcome.warnings.0.where") == "outlet"
    expect reply.json_at("outcome.warnings.0.temperature")
      == reply.json_at("outcome.result.outlet_temperature")
    expect reply.json_at("outcome.warnings.1")
      == `{"where":"wall","temperature":450,"lowest":280,"highest":370,`
        + `"explanation":"The wall's temperature is above the table. `
        + `The fluid might boil, condense or freeze there, which the answer doesn't allow for."}`

    for (problem, status) in [
      (pipe_problem(speed: 1.0, inlet: 350.0, wall: 450.0, length: 6.0), "outside_table"),
      (pipe_problem(speed: 0.09, inlet: 300.0, wall: 360.0), "no_valid_correlation"),
    ] {
      unsolved = calculate(problem)
      expect unsolved.text_at("outcome.status") == status and not unsolved.contains("warnings")
    }
  })
}

test "a plate whose mean wall is in the table is warned of a peak that isn't" with scenarios {
  with_server(() => {
    store_examples(log_in("admin"))
    reply = calculate(plate_under_flux(length: 0.2, speed: 0.3, from: 300.0, flux: 8e4))
    expect reply.json_at("outcome.result.wall_temperature").starts_with("369.95")
    expect reply.int_at("outcome.warnings.size") == 1
    temperature = reply.json_at("outcome.warnings.0.temperature")
    expect temperature.to_float()?.to_fixed(2) == "404.93"
    expect reply.json_at("outcome.warnings.0")
      == `{"where":"peak","temperature":`
        + temperature
        + `,"lowest":280,"highest":370,`
        + `"explanation":"The wall's peak temperature is above the table. `
        + `The fluid might boil, condense or freeze there, which the answer doesn't allow for."}`
  })
}

test "an answer cautions a student when friction or buoyancy may put it far off" with scenarios {
  with_server(() => {
    admin = log_in("admin")
    store_examples(admin)
    expect admin.put("/fluids/air", samples.air_json).status() == 201
    for (problem, effect) in [
      (plate_problem(length: 0.5, speed: 400.0, from: 300.0, wall: 350.0), "friction"),
      (plate_problem(length: 0.5, speed: 0.05, from: 300.0, wall: 400.0), "buoyancy"),
    ] {
      reply = calculate(problem, fluid: "air")
      expect reply.int_at("outcome.cautions.size") == 1
      expect reply.text_at("outcome.cautions.0.effect") == effect
      explanation = reply.text_at("outcome.cautions.0.explanation")
      expect [effect, "leaves out", "may be far off"].all(words => explanation.contains(words))
    }

    expect calculate(heated_pipe()).json_at("outcome.cautions") == "[]"
  })
}

test "a calculation without an answer sends only why, and the working" with scenarios {
  with_server(() => {
    admin = log_in("admin")
    store_examples(admin)
    expect calculate(pipe_problem(speed: 1.0, inlet: 27.0, wall: 350.0)).json_at("outcome")
      == `{"status":"outside_table","temperature":27,"lowest":280,"highest":370}`

    cooled = pipe_problem(speed: 0.053, inlet: 350.0, wall: 290.0)
    expect calculate(cooled).json_at("outcome") == `{"status":"no_valid_correlation"}`

    var widened = samples.correlation("gnielinski")
    widened.ranges[0] = Range { group: :reynolds, min: 2_300.0, max: 5e6 }
    expect admin.put("/correlations/gnielinski", json.encode(widened)).status() == 200
    reply = calculate(cooled)
    expect reply.status() == 200 and reply.json_at("outcome") == `{"status":"not_settled"}`
    expect not reply.contains("heat_rate") and not reply.contains("outlet_temperature")
  })
}

test "a student who names an invalid correlation gets no answer, and is told why" with scenarios {
  with_server(() => {
    store_examples(log_in("admin"))
    reply = calculate(heated_pipe(), "hausen")
    expect reply.status() == 200 and reply.json_at("outcome") == `{"status":"named_not_valid"}`
    expect reply.text_at("rejected.1.correlation") == "hausen"
    expect reply.text_at("rejected.1.explanation") == "It needs Re <= 2300."
    expect reply.int_at("rejected.size") == 6 and not reply.contains("heat_rate")
  })
}

test "an impossible flux gets only the far wall and why, with the working" with scenarios {
  with_server(() => {
    admin = log_in("admin")
    store_examples(admin)
    expect admin.put("/fluids/air", samples.air_json).status() == 201
    problem = pipe_under_flux(speed: 20.0, inlet: 300.0, flux: -22_000.0, length: 0.2)
    reply = calculate(problem, fluid: "air")
    temperature = reply.json_at("outcome.temperature")
    expect reply.status() == 200 and temperature.starts_with("-12.9")
    expect reply.json_at("outcome")
      == `{"status":"impossible","temperature":`
        + temperature
        + `,"explanation":"This heat flux would need a wall that's colder than 1 K."}`
    expect reply.int_at("rounds.size") > 1 and reply.int_at("rejected.size") == 7
  })
}
