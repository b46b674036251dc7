// Who may add and remove accounts, and what ends a session.
import server/scenarios { anonymous, as_user }
import ../main { with_server }
import ../samples
import ./clients {
  account_paths, add_instructor, change_to_stolen, log_in, log_in_as_thief, restart_as,
}

test "only the admin adds and removes instructors, whose work stays" with scenarios {
  with_server(() => {
    admin = log_in("admin")
    id = add_instructor(admin, "ann").text_at("id")
    expect add_instructor(admin, "ann").status() == 409
    expect admin.get("/instructors").text_at("instructors.1.id") == id

    ann = log_in("ann")
    expect ann.put("/fluids/water", samples.water_json).status() == 201
    for (client, status) in [(ann, 403), (anonymous(), 401)] {
      expect add_instructor(client, "bo").status() == status
      expect client.get("/instructors").status() == status
      expect client.delete("/instructors/{id}").status() == status
    }

    expect admin.delete("/instructors/{id}").status() == 204
    expect admin.delete("/instructors/{id}").status() == 404
    expect ann.delete("/fluids/water").status() == 401
    expect anonymous().get("/fluids/water").status() == 200

    admin_id = admin.get("/instructors").text_at("instructors.0.id")
    expect admin.delete("/instructors/{admin_id}").status() == 403
  })
}

test "a new password and logging out each end a session" with scenarios {
  with_server(() => {
    admin = log_in("admin")
    change = `{"old_password":"admin password","new_password":"a better password"}`
    expect admin.put("/me/password", change.replace("admin", "wrong")).status() == 403
    renewed = as_user("admin").with_login(admin.put("/me/password", change))
    expect admin.get("/instructors").status() == 401
    expect renewed.post("/logout", "").status() == 204
    expect renewed.get("/instructors").status() == 401
  })
}

test "the admin that the server was started with shuts out a stolen one for good" with scenarios {
  with_server(() => {
    admin = log_in("admin")
    expect admin.put("/fluids/air", samples.air_json).status() == 201
    expect add_instructor(admin, "pat").status() == 201
    thief = as_user("admin").with_login(admin.put("/me/password", change_to_stolen))

    restart_as("second")
    (second, pat) = (log_in("second"), log_in("pat"))
    paths = account_paths(second)
    for (client, name) in [
      (thief, "second"),
      (thief, "admin"),
      (pat, "admin"),
      (second, "second"),
    ] {
      expect client.delete(paths[name]).status() == 403
    }

    expect account_paths(thief) == paths and log_in_as_thief().status() == 200
    expect second.delete(paths["admin"]).status() == 204
    expect thief.delete("/fluids/air").status() == 401 and log_in_as_thief().status() == 401

    // Not even the first settings bring the account back.
    for name in ["second", "admin"] {
      restart_as(name)
      expect thief.delete("/fluids/air").status() == 401 and log_in_as_thief().status() == 401
      expect account_paths(second).keys() == ["pat", "second"]
      expect log_in("pat").get("/fluids/air").status() == 200
    }
  })
}

test "nobody removes an admin unless ADMIN_NAME is an admin's name" with scenarios {
  with_server(() => {
    _ = add_instructor(log_in("admin"), "pat")
    restart_as("second")
    (admin, second, pat) = (log_in("admin"), log_in("second"), log_in("pat"))
    paths = account_paths(admin)

    // A scene can't unset a variable, so test/admins.stet tries that.
    for name in ["", "pat"] {
      restart_as(name)
      for client in [admin, second, pat] {
        expect client.delete(paths["admin"]).status() == 403
        expect client.delete(paths["second"]).status() == 403
      }
    }

    expect account_paths(second) == paths
    expect each(admin, second).delete(paths["pat"]).status() == 204
  })
}

test "the right to remove admins goes by the present start, and ignores the name's case"
    with scenarios {
  with_server(() => {
    restart_as("second")
    restart_as("ADMIN")
    (admin, second) = (log_in("admin"), log_in("second"))
    paths = account_paths(admin)
    expect paths.keys() == ["admin", "second"]
    expect second.delete(paths["admin"]).status() == 403

    // An admin without that right still manages instructors.
    id = add_instructor(second, "ann").text_at("id")
    expect second.delete("/instructors/{id}").status() == 204
    expect admin.delete(paths["second"]).status() == 204
  })
}
