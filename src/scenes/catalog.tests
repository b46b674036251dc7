// Saving, reading and deleting fluids and correlations.
import json
import server/scenarios { anonymous, kill, start }
import ../fluid { Fluid, Properties }
import ../main { with_server }
import ../samples
import ./clients { log_in }

test "a fluid is saved by an instructor alone, and survives a crash" with scenarios {
  with_server(() => {
    admin = log_in("admin")
    expect anonymous().put("/fluids/water", samples.water_json).status() == 401
    expect admin.put("/fluids/water", samples.water_json).status() == 201

    kill()
    start([])
    expect admin.put("/fluids/water", samples.water_json).status() == 200
  })
}

test "anyone reads the fluids, and an instructor deletes one" with scenarios {
  with_server(() => {
    (admin, student) = (log_in("admin"), anonymous())
    expect admin.put("/fluids/water", samples.water_json).status() == 201
    expect admin.put("/fluids/Water", samples.water_json).status() == 404
    expect student.get("/fluids").body == `{"names":["water"]}`
    expect json.decode<Fluid>(student.get("/fluids/water").body) == samples.water()

    expect student.delete("/fluids/water").status() == 401
    expect admin.delete("/fluids/water").status() == 204
    expect admin.delete("/fluids/water").status() == 404
    expect student.get("/fluids/water").status() == 404
  })
}

test "a table that can't be interpolated is refused" with scenarios {
  with_server(() => {
    admin = log_in("admin")
    for table in [
      `{"rows":[]}`,
      samples.water_json.replace(`"temperature": 290`, `"temperature": 280`),
      samples.water_json.replace(`"temperature": 290`, `"temperature": 305`),
      samples.water_json.replace(`"temperature": 280`, `"temperature": -5`),
      samples.water_json.replace(`"density": 999`, `"density": 0`),
      samples.water_json.replace(`"density": 999`, `"density": 1e999`),
    ] {
      expect admin.put("/fluids/water", table).status() == 400
    }
  })
}

test "a table has 2 to 1,000 rows" with scenarios {
  row = samples.water().rows[0]
  with_server(() => {
    admin = log_in("admin")
    for (size, status) in [(1, 400), (2, 201), (1_000, 201), (1_001, 400)] {
      rows = List.filled_by(size, i => Properties { ..row, temperature: 280.0 + F64(i) })
      reply = admin.put("/fluids/{size}", json.object().put("rows", rows).finish())
      expect reply.status() == status
      if status == 400 { expect reply.text_at("field") == "rows" }
    }
  })
}

test "a correlation survives a crash, anyone reads it, and an instructor deletes it"
    with scenarios {
  with_server(() => {
    (admin, student) = (log_in("admin"), anonymous())
    gnielinski = samples.correlation_json("gnielinski")
    expect student.put("/correlations/g", gnielinski).status() == 401
    expect admin.put("/correlations/g", samples.correlation_json("hausen")).status() == 201
    expect admin.put("/correlations/g", gnielinski).status() == 200

    kill()
    start([])
    expect student.get("/correlations").body == `{"names":["g"]}`
    expect student.get("/correlations/g").body == json.encode(samples.correlation("gnielinski"))

    expect student.delete("/correlations/g").status() == 401
    expect admin.delete("/correlations/g").status() == 204
    expect admin.delete("/correlations/g").status() == 404
    expect student.get("/correlations/g").status() == 404
  })
}

test "a correlation that makes no sense is refused, with the reason" with scenarios {
  with_server(() => {
    admin = log_in("admin")
    good = `{"shape":"plate","nusselt":"Re^0.5","ranges":[{"group":"Pr","min":2}],"uncertainty_percent":5}`
    expect admin.put("/correlations/a", good).status() == 201
    expect admin.get("/correlations/a").text_at("wall") == "temperature"
    for (part, replacement, reason) in [
      ("Re^0.5", "2 Re", "parentheses"),
      ("Re^0.5", "Gz", "for a plate"),
      ("Pr", "L_over_D", "for a plate"),
      ("Pr", "pr", "mu_over_mu_wall"),
      (`"min":2`, `"min":2,"max":1`, "min above its max"),
      (`,"min":2`, "", "needs a min or a max"),
      (`"min":2`, `"minimum":2`, "minimum"),
      (`{"group":"Pr","min":2}`, "", "1 to 20 ranges"),
      (":5", ":-5", "0 to 100"),
      (":5", `:5,"wall":"both"`, "wall"),
    ] {
      reply = admin.put("/correlations/a", good.replace(part, replacement))
      expect reply.status() == 400 and reply.contains(reason)
    }
  })
}

test "a correlation has at most 20 ranges" with scenarios {
  hausen = samples.correlation("hausen")
  with_server(() => {
    admin = log_in("admin")
    for (size, status) in [(20, 201), (21, 400)] {
      body = json.object()
        .put("shape", "pipe")
        .put("nusselt", "{hausen.nusselt}")
        .put("ranges", List.filled(size, hausen.ranges[0]))
        .put("uncertainty_percent", hausen.uncertainty_percent)
      reply = admin.put("/correlations/hausen", body.finish())
      expect reply.status() == status
      if status == 400 { expect reply.text_at("field") == "ranges" }
    }
  })
}

test "a name has at most 64 letters" with scenarios {
  with_server(() => {
    (admin, hausen) = (log_in("admin"), samples.correlation_json("hausen"))
    expect admin.put("/correlations/{"a".repeat(64)}", hausen).status() == 201
    expect admin.put("/correlations/{"a".repeat(65)}", hausen).status() == 404
  })
}
