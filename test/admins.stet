// Restarts the built server with and without ADMIN_NAME, which a scene can't unset.
import exec
import web
import ./built_server { Session, log_in, start }

fn removal_status(by: Session, other: Session) -> u16? {
  by.client().send("/instructors/{other.id}", web.Request { method: "DELETE" }).status()
}

fn main() {
  var server = start(admin: "admin")
  _ = exec.stop(server, :kill, 0s)
  server = start(admin: "second")
  (admin, second) = (log_in("admin"), log_in("second"))

  _ = exec.stop(server, :kill, 0s)
  server = start(admin: none)
  if removal_status(admin, second) != 403 or removal_status(second, admin) != 403 {
    panic("removing an admin wasn't forbidden")
  }

  _ = exec.stop(server, :kill, 0s)
  server = start(admin: "second")
  if removal_status(second, admin) != 204 { panic("the admin wasn't removed") }
  _ = exec.stop(server, :kill, 0s)
}
