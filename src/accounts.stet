// Instructors' accounts, which admins add and remove. Students don't need one.
import error
import json { Json }
import settings
import server/account { Password }
import server/http { Anyone, Created, NoLimit, Reply, Request, Response, SignedIn }
import server/members
import server/saved_state { Database, Tx }
import server/verbs { HasRole, Verbs }
import ./state { State, admin_role, database, instructor_role }

type Admin = HasRole<Text, admin_role>

// The account that ADMIN_NAME names at this start, if any. It isn't saved, so whoever runs the
// server can always name another.
pub data StartedWith { id: Text? }

pub fn find_started_with() -> StartedWith {
  name = settings.text("ADMIN_NAME") else return StartedWith { id: none }
  StartedWith { id: database.members().by_name(name)?.id }
}

pub fn add_routes(edit router: http.Router<Text>) {
  router.write("POST /logout", log_out)
  router.read("GET /instructors", list_instructors)
  router.write("DELETE /instructors/:id", remove_instructor)

  // These hash a password, so they get a longer time limit.
  router.with(members.slow, group => {
    group.write("POST /login", log_in)
    group.write("PUT /me/password", change_password)
    group.write("POST /instructors", add_instructor)
  })
}

// server/members limits the rate of this itself.
fn log_in(_: Anyone<NoLimit>, request: Request) -> Response {
  members.log_in_by_name(request, database)
}

fn log_out(caller: SignedIn<Text>, request: Request) -> Response {
  members.log_out(request, caller, database)
}

data PasswordChange is Json { old_password: Password, new_password: Password }

fn change_password(caller: SignedIn<Text>, request: Request, change: PasswordChange) -> Response {
  members.new_password(
    request,
    caller,
    change.old_password,
    change.new_password,
    database,
    (_, member) => member.to_response(),
  )
}

data Instructor is Json { id: Text, name: Text }
data Instructors is Json { instructors: List<Instructor> }

fn list_instructors(_: Admin) -> Instructors {
  everyone = database.members().list().items
  Instructors {
    instructors: everyone.map(member => Instructor { id: member.id, name: member.name }),
  }
}

data NewInstructor is Json { name: Text, password: Text }

fn add_instructor(admin: Admin, request: Request, new: NewInstructor) -> Response {
  password = members.hash_password(new.password, database)
  database.write(request, admin.caller, (_, tx) => {
    member = members.add_account(edit tx, new.name, password, database)
    members.set_role(edit tx, member.id, instructor_role, members.allowed_by_app(), database)
    Created(Instructor { id: member.id, name: member.name }).respond()
  })
}

// What the instructor saved stays, since it's shared. So do the instructors that an admin added.
fn remove_instructor(admin: Admin, request: Request, id: Str) -> Response {
  database.write(request, admin.caller, (_, tx) => {
    remove(edit tx, id, settings.Given<StartedWith>.get())
    http.empty(204)
  })
}

fn remove(edit tx: Tx, id: Str, started_with: StartedWith) {
  spec caller = (old tx).caller_id
  spec target = (old tx).members.get(id)

  // Nobody but the admin that the server was started with removes an admin.
  claim before members.remove_account<Database<State>>(_, removed, _, _) {
    removed == id
      and target is some(found)
      and (found.role < admin_role or started_with.id == caller)
  }

  // Nobody removes that one.
  claim if started_with.id == id and target?.role == admin_role {
    members.remove_account never called
  }

  member = error.found(tx.members.get(id))
  if member.role >= admin_role and (started_with.id != tx.caller_id or id == tx.caller_id) {
    fail error.forbidden("only the admin that the server was started with removes other admins")
  }

  members.remove_account(edit tx, id, members.allowed_by_app(), database)
}
