// Instructors' accounts, which the admin adds and removes. Students don't need one.
import error
import json { Json }
import server/account { Password }
import server/http { Anyone, Created, NoLimit, Reply, Request, Response, SignedIn }
import server/members
import server/verbs { HasRole, Verbs }
import ./state { admin_role, database, instructor_role }

type Admin = HasRole<Text, admin_role>

pub fn add_routes(edit router: http.Router<Text>) {
  router.write("POST /logout", log_out)
  router.read("GET /instructors", list_instructors)
  router.write("DELETE /instructors/:id", remove_instructor)

  // These hash a password, so they get a longer time limit.
  router.with(members.slow, group => {
    group.write("POST /login", log_in)
    group.write("PUT /me/password", change_password)
    group.write("POST /instructors", add_instructor)
  })
}

// server/members limits the rate of this itself.
fn log_in(_: Anyone<NoLimit>, request: Request) -> Response {
  members.log_in_by_name(request, database)
}

fn log_out(caller: SignedIn<Text>, request: Request) -> Response {
  members.log_out(request, caller, database)
}

data PasswordChange is Json { old_password: Password, new_password: Password }

fn change_password(caller: SignedIn<Text>, request: Request, change: PasswordChange) -> Response {
  members.new_password(
    request,
    caller,
    change.old_password,
    change.new_password,
    database,
    (_, member) => member.to_response(),
  )
}

data Instructor is Json { id: Text, name: Text }
data Instructors is Json { instructors: List<Instructor> }

fn list_instructors(_: Admin) -> Instructors {
  everyone = database.members().list().items
  Instructors {
    instructors: everyone.map(member => Instructor { id: member.id, name: member.name }),
  }
}

data NewInstructor is Json { name: Text, password: Text }

fn add_instructor(admin: Admin, request: Request, new: NewInstructor) -> Response {
  password = members.hash_password(new.password, database)
  database.write(request, admin.caller, (_, tx) => {
    member = members.add_account(edit tx, new.name, password, database)
    members.set_role(edit tx, member.id, instructor_role, members.allowed_by_app(), database)
    Created(Instructor { id: member.id, name: member.name }).respond()
  })
}

// What the instructor saved stays, since it's shared.
fn remove_instructor(admin: Admin, request: Request, id: Str) -> Response {
  database.write(request, admin.caller, (_, tx) => {
    member = error.found(tx.members.get(id))
    if member.role >= admin_role { fail error.forbidden("an admin can't be removed") }
    members.remove_account(edit tx, id, members.allowed_by_app(), database)
    http.empty(204)
  })
}
