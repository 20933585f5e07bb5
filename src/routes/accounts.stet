// Logging in, and the bureau's staff list. Nobody joins by themselves: an admin adds them.
import json { Json }
import server/account { Password }
import server/http { Anyone, Created, NoLimit, Request, Response }
import server/members { Member }
import server/verbs { Verbs }
import ../access { Admin, Forecaster, Role }
import ../state { database }

pub fn add_routes(edit router: http.Router<Text>) {
  router.write("POST /logout", log_out)
  router.read("GET /staff", list)
  router.write("PUT /staff/:id/role", set_role)
  router.write("DELETE /staff/:id", remove)

  // These hash a password, so they get a longer time limit.
  router.with(members.slow, group => {
    group.write("POST /login", log_in)
    group.write("POST /password", change_password)
    group.write("POST /staff", add)
  })
}

data Person is Json { id: Text, name: Text, role: Role }

fn Person.of(member: Member) -> Person {
  role = Role.all.first_where(role => role.rank == member.role)
    else panic("a member is only ever given the rank of a Role")
  Person { id: member.id, name: member.name, role }
}

// server/members limits the rate of logins itself.
fn log_in(_: Anyone<NoLimit>, request: Request) -> Response {
  members.log_in_by_name(request, database)
}

fn log_out(caller: Forecaster, request: Request) -> Response {
  members.log_out(request, caller, database)
}

data PasswordChange is Json { old_password: Password, new_password: Password }

fn change_password(caller: Forecaster, request: Request, sent: PasswordChange) -> Response {
  members.new_password(
    request,
    caller,
    sent.old_password,
    sent.new_password,
    database,
    (_, member) => { http.json_of(200, Person.of(member)) },
  )
}

data StaffList is Json { staff: List<Person> }

fn list(_: Admin) -> StaffList {
  StaffList { staff: database.members().list().items.map(member => Person.of(member)) }
}

data NewPerson is Json { name: Text, password: Text, role: Role }

fn add(admin: Admin, request: Request, new: NewPerson) -> Response {
  hash = members.hash_password(new.password, database)
  database.write(request, admin, (_, tx) => {
    member = members.add_account(edit tx, new.name, hash, database)
    members.set_role(edit tx, member.id, new.role.rank, members.as_staff(admin), database)
    Created(Person { id: member.id, name: member.name, role: new.role }).respond()
  })
}

data NewRole is Json { role: Role }

fn set_role(admin: Admin, request: Request, id: Str, new: NewRole) -> Response {
  database.write(request, admin, (_, tx) => {
    permission = access.permission_over(admin, tx, id)
    members.set_role(edit tx, id, new.role.rank, permission, database)
    http.empty(204)
  })
}

fn remove(admin: Admin, request: Request, id: Str) -> Response {
  database.write(request, admin, (_, tx) => {
    permission = access.permission_over(admin, tx, id)
    members.remove_account(edit tx, id, permission, database)
    http.empty(204)
  })
}
