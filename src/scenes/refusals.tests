// Which problems are taken, and which are refused.
import server/scenarios
import ../main { with_server }
import ./clients { calculate, heated_water, log_in, naming, store_examples, water_under_flux }

test "a problem that makes no sense is refused, with the field at fault" with scenarios {
  with_server(() => {
    store_examples(log_in("admin"))
    for (part, replacement, field) in [
      ("water", "lava", "fluid"),
      (`"speed":1`, `"speed":0`, "speed"),
      (`"speed":1`, `"speed":1,"pressure":2`, "pressure"),
      ("0.02", "-0.02", "diameter"),
      (":350", ":-5", "wall_temperature"),
      ("pipe", "sphere", "geometry"),
    ] {
      reply = calculate(heated_water.replace(part, replacement))
      expect reply.status() == 400 and reply.contains(field)
    }
  })
}

test "a problem at the limits is taken, and one just beyond them isn't" with scenarios {
  with_server(() => {
    store_examples(log_in("admin"))
    for (part, at_limit, beyond) in [
      ("350", "1", "0.99"),
      ("350", "100000", "100001"),
      ("0.02", "1e-9", "0.99e-9"),
      ("0.02", "1e9", "1.01e9"),
    ] {
      expect calculate(heated_water.replace(part, at_limit)).status() == 200
      expect calculate(heated_water.replace(part, beyond)).status() == 400
    }
  })
}

test "a problem gives a wall temperature or a flux within its limits, and not both" with scenarios {
  with_server(() => {
    store_examples(log_in("admin"))
    for flux in ["1e9", "-1e9", "0", `5,"wall_temperature":null`] {
      expect calculate(water_under_flux(flux)).status() == 200
    }

    for problem in [
      water_under_flux("2e9"),
      water_under_flux("1.01e9"),
      water_under_flux("-1.01e9"),
      water_under_flux(`0,"wall_temperature":350`),
      water_under_flux("null"),
      heated_water.replace(`,"wall_temperature":350`, ""),
    ] {
      reply = calculate(problem)
      expect reply.status() == 400 and reply.contains("heat_flux")
    }
  })
}

test "a correlation that's malformed, unknown or deleted is refused" with scenarios {
  with_server(() => {
    admin = log_in("admin")
    store_examples(admin)
    expect admin.delete("/correlations/dittus-boelter-heating").status() == 204

    // The second problem starts outside the table, so it has no round to use a correlation in.
    for problem in [Text(heated_water), heated_water.replace(":300", ":27")] {
      for value in [`"colburn"`, `"Dittus Boelter"`, `""`, "5", `"dittus-boelter-heating"`] {
        reply = calculate(naming(problem, value))
        expect reply.status() == 400 and reply.text_at("field") == "correlation"
      }
    }
  })
}
