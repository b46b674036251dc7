// What's left after a crash, a power loss or a fault of the disk.
import json
import tasks
import server/scenarios { anonymous, power_loss, start }
import ../main { with_server }
import ../samples { heated_pipe }
import ./clients { account_paths, calculate, log_in, made_up_correlation, restart_as }

// This runs many times, with a crash, a power loss, a full disk or a failed sync at each write.
test "whatever fails, what was acknowledged is kept" with scenarios {
  with_server(() => {
    admin = log_in("admin")
    saves = [
      ("/fluids/water", Text(samples.water_json)),
      ("/correlations/c", made_up_correlation("100")),
    ]
    replies = simulate(() => tasks.map(saves, ((path, body)) => admin.put(path, body)))
    for i, (path, _) in saves {
      if replies[i].end is :status(201) { expect anonymous().get(path).body == replies[i].body }
    }
  })
}

test "whatever fails, a replacement or a delete is all or nothing, and lasts if acknowledged"
    with scenarios {
  with_server(() => {
    (admin, student) = (log_in("admin"), anonymous())
    water = admin.put("/fluids/f", samples.water_json).body
    correlation = admin.put("/correlations/c", made_up_correlation("100")).body
    (replaced, deleted) =
      simulate(() => (admin.put("/fluids/f", samples.air_json), admin.delete("/correlations/c")))
    power_loss()
    start([])

    (fluid, left) = (student.get("/fluids/f").body, student.get("/correlations/c"))
    expect fluid == json.encode(samples.air())
      or fluid == water and replaced.end is not :status(200)
    expect left.status() == 404 or left.body == correlation and deleted.end is not :status(204)
  })
}

test "whatever fails, an admin's removal is all or nothing, and lasts if acknowledged"
    with scenarios {
  with_server(() => {
    restart_as("second")
    (thief, second) = (log_in("admin"), log_in("second"))
    path = account_paths(second)["admin"]
    removal = simulate(() => second.delete(path))
    power_loss()
    start([])

    is_listed = account_paths(second).has("admin")
    expect thief.get("/instructors").status() == if is_listed { 200 } else { 401 }
    if removal.end is :status(204) { expect not is_listed }
  })
}

test "the deepest formula that's accepted still works after a power loss" with scenarios {
  with_server(() => {
    admin = log_in("admin")
    deepest = made_up_correlation("-".repeat(498) + "77")
    expect admin.put("/fluids/water", samples.water_json).status() == 201
    expect admin.put("/correlations/deep", deepest).status() == 201
    power_loss()
    start([])
    expect calculate(heated_pipe()).int_at("outcome.result.nusselt") == 77
  })
}
