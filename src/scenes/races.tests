// Callers who act at the same time.
import json
import tasks
import server/scenarios { anonymous, as_user }
import ../main { with_server }
import ../samples { heated_pipe }
import ../solver/working { Calculation }
import ./clients {
  account_paths, add_instructor, calculate, change_to_stolen, log_in, log_in_as_thief,
  made_up_correlation, restart_as, store_examples,
}

test "when instructors save at once, one creates, and a student sees a single version"
    with scenarios {
  with_server(() => {
    admin = log_in("admin")
    expect admin.put("/fluids/water", samples.water_json).status() == 201
    replies = simulate(only: [], () => tasks.map_index(3, i => {
      if i < 2 {
        admin.put("/correlations/c", made_up_correlation("{100 + i}"))
      } else {
        calculate(heated_pipe())
      }
    }))

    expect [replies[0].status(), replies[1].status()].sorted() == [200, 201]
    last_saved = replies[if replies[0].status() == 200 { 0 } else { 1 }]
    expect anonymous().get("/correlations/c").body == last_saved.body

    calculation = json.decode<Calculation>(replies[2].body)
    if calculation.outcome is :solved(answer) {
      expect calculation.rounds.all(round => round.trial?.nusselt == answer.result.nusselt)
    } else {
      expect calculation.outcome is :no_valid_correlation and calculation.rejected.is_empty()
    }
  })
}

test "of two instructors, one gets the library's last place, and either may still replace"
    with scenarios {
  with_server(() => {
    (admin, body) = (log_in("admin"), made_up_correlation("100"))
    _ = add_instructor(admin, "ann")
    instructors = [admin, log_in("ann")]
    for number in 0..199 {
      expect admin.put("/correlations/{number}", body).status() == 201
    }

    statuses = simulate(
      only: [],
      () => tasks.map_index(2, i => instructors[i].put("/correlations/last-{i}", body).status()),
    )
    expect statuses.sorted() == [201, 409]
    expect anonymous().get("/correlations").int_at("names.size") == 200
    for instructor in instructors {
      expect instructor.put("/correlations/0", body).status() == 200
    }
  })
}

test "a student whose correlation is being deleted gets its answer or a refusal" with scenarios {
  with_server(() => {
    admin = log_in("admin")
    store_examples(admin)
    named = calculate(heated_pipe(), "sieder-tate").body
    picked = calculate(heated_pipe()).text_at("outcome.correlation")
    replies = simulate(only: [], () => tasks.map_index(3, i => match i {
      0 => admin.delete("/correlations/sieder-tate")
      1 => calculate(heated_pipe(), "sieder-tate")
      else => calculate(heated_pipe())
    }))

    expect replies[0].status() == 204 and replies[2].text_at("outcome.correlation") == picked
    refused = calculate(heated_pipe(), "sieder-tate")
    expect replies[1].body == named or replies[1].body == refused.body
    expect refused.status() == 400
  })
}

test "an instructor who saves while being removed is told whether it was saved" with scenarios {
  with_server(() => {
    admin = log_in("admin")
    id = add_instructor(admin, "ann").text_at("id")
    ann = log_in("ann")
    replies = simulate(only: [], () => tasks.map_index(2, i => {
      if i == 0 {
        admin.delete("/instructors/{id}")
      } else {
        ann.put("/fluids/water", samples.water_json)
      }
    }))

    is_saved = anonymous().get("/fluids/water").status() == 200
    expect replies[0].status() == 204 and replies[1].status() == if is_saved { 201 } else { 401 }
  })
}

test "a thief who acts while being removed is told what was done, and keeps no way in"
    with scenarios {
  with_server(() => {
    restart_as("second")
    (thief, second) = (log_in("admin"), log_in("second"))
    paths = account_paths(second)
    replies = simulate(only: [], () => tasks.map_index(4, i => match i {
      0 => second.delete(paths["admin"])
      1 => thief.delete(paths["second"])
      2 => add_instructor(thief, "mole")
      else => thief.put("/me/password", change_to_stolen)
    }))

    expect replies[0].status() == 204 and replies[1].status() is 401 | 403
    left = account_paths(second)
    expect left.has("second") and not left.has("admin")
    expect replies[2].status() == if left.has("mole") { 201 } else { 401 }
    expect thief.get("/instructors").status() == 401 and log_in_as_thief().status() == 401
    if replies[3].status() == 200 {
      expect as_user("admin").with_login(replies[3]).get("/instructors").status() == 401
    }
  })
}
