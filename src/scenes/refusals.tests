// Which problems are taken, and which are refused. A Problem can't hold most of these, so they're
// written field by field.
import json
import server/scenarios
import ../main { with_server }
import ./clients { log_in, store_examples, submit }

// A field's name, and its value as JSON.
type Field = (Text, Text)

fn geometry(shape: Str, diameter: Str) -> Field {
  (
    "geometry",
    json.object().put("shape", shape).raw("diameter", diameter).put("length", 3).finish(),
  )
}

// README.md's pipe of water, with neither kind of wall. The fields are added, or replace its own.
fn pipe_with(fields: List<Field>) -> Text {
  var body = json.object()
  for (name, value) in fields { body = body.raw(name, value) }

  // Of two values for a name, the first is kept.
  (_, pipe) = geometry("pipe", diameter: "0.02")
  body.put("fluid", "water")
    .raw("geometry", pipe)
    .put("speed", 1)
    .put("fluid_temperature", 300)
    .finish()
}

fn heated_pipe_with(take fields: List<Field>) -> Text {
  fields.push(("wall_temperature", "350"))
  pipe_with(fields)
}

test "a problem that makes no sense is refused, with the field at fault" with scenarios {
  cases: List<(Field, Text)> = [
    (("fluid", `"lava"`), "fluid"),
    (("speed", "0"), "speed"),
    (("pressure", "2"), "pressure"),
    (geometry("pipe", diameter: "-0.02"), "diameter"),
    (("wall_temperature", "-5"), "wall_temperature"),
    (geometry("sphere", diameter: "0.02"), "geometry"),
  ]

  with_server(() => {
    store_examples(log_in("admin"))
    for (field, at_fault) in cases {
      reply = submit(heated_pipe_with([field]))
      expect reply.status() == 400 and reply.contains(at_fault)
    }
  })
}

test "a problem at the limits is taken, and one just beyond them isn't" with scenarios {
  cases: List<(Field, Field)> = [
    (("wall_temperature", "1"), ("wall_temperature", "0.99")),
    (("wall_temperature", "100000"), ("wall_temperature", "100001")),
    (geometry("pipe", diameter: "1e-9"), geometry("pipe", diameter: "0.99e-9")),
    (geometry("pipe", diameter: "1e9"), geometry("pipe", diameter: "1.01e9")),
  ]

  with_server(() => {
    store_examples(log_in("admin"))
    for (at_limit, beyond) in cases {
      expect submit(heated_pipe_with([at_limit])).status() == 200
      expect submit(heated_pipe_with([beyond])).status() == 400
    }
  })
}

test "a problem gives a wall temperature or a flux within its limits, and not both" with scenarios {
  with_server(() => {
    store_examples(log_in("admin"))
    for problem in [
      pipe_with([("heat_flux", "1e9")]),
      pipe_with([("heat_flux", "-1e9")]),
      pipe_with([("heat_flux", "0")]),
      pipe_with([("heat_flux", "5"), ("wall_temperature", "null")]),
    ] {
      expect submit(problem).status() == 200
    }

    for problem in [
      pipe_with([("heat_flux", "2e9")]),
      pipe_with([("heat_flux", "1.01e9")]),
      pipe_with([("heat_flux", "-1.01e9")]),
      pipe_with([("heat_flux", "0"), ("wall_temperature", "350")]),
      pipe_with([("heat_flux", "null")]),
      pipe_with([]),
    ] {
      reply = submit(problem)
      expect reply.status() == 400 and reply.contains("heat_flux")
    }
  })
}

test "a null counts as left out" with scenarios {
  with_server(() => {
    store_examples(log_in("admin"))
    left_out = submit(heated_pipe_with([]))
    expect left_out.text_at("outcome.status") == "solved"
    expect submit(heated_pipe_with([("correlation", "null")])).body == left_out.body
    expect submit(heated_pipe_with([("heat_flux", "null")])).body == left_out.body
  })
}

test "a correlation that's malformed, unknown or deleted is refused" with scenarios {
  with_server(() => {
    admin = log_in("admin")
    store_examples(admin)
    expect admin.delete("/correlations/dittus-boelter-heating").status() == 204

    // The second inlet is outside the table, so it has no round to use a correlation in.
    for inlet in ["300", "27"] {
      for name in [`"colburn"`, `"Dittus Boelter"`, `""`, "5", `"dittus-boelter-heating"`] {
        reply = submit(heated_pipe_with([("correlation", name), ("fluid_temperature", inlet)]))
        expect reply.status() == 400 and reply.text_at("field") == "correlation"
      }
    }
  })
}
