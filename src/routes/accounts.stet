// Staff accounts. Nobody signs up: admins come from the server's settings, and add the others.
import error
import json { Json }
import server/account { Password }
import server/http { Anyone, NoLimit, Request, Response, SignedIn, Staff }
import server/members
import server/verbs { Verbs }
import ../access { Role }
import ./paging { Page, PageQuery }
import ../state { database }

pub fn add_routes(edit router: http.Router<Text>) {
  router.write("POST /logout", log_out)
  router.read("GET /staff", list)
  router.write("DELETE /staff/:id", remove)

  // These hash a password, so they get a longer time limit.
  router.with(members.slow, group => {
    group.write("POST /login", log_in)
    group.write("POST /password", change_password)
    group.write("POST /staff", add)
  })
}

// server/members limits guesses itself.
fn log_in(_: Anyone<NoLimit>, request: Request) -> Response {
  members.log_in_by_name(request, database)
}

fn log_out(caller: SignedIn<Text>, request: Request) -> Response {
  members.log_out(request, caller, database)
}

data PersonView is Json { id: Text, name: Text, role: Role }

fn view(member: members.Member) -> PersonView {
  role = access.role_numbered(member.role) else panic("every member is added with a role")
  PersonView { id: member.id, name: member.name, role }
}

data PasswordChange is Json { old_password: Password, new_password: Password }

fn change_password(caller: SignedIn<Text>, request: Request, form: PasswordChange) -> Response {
  members.new_password(
    request,
    caller,
    form.old_password,
    form.new_password,
    database,
    (_, member) => { http.json_of(200, view(member)) },
  )
}

fn list(_: Staff<Text>, query: PageQuery) -> Page<PersonView> {
  page = database.members().list(query.from, query.limit)
  Page { items: page.items.map(view), next: page.next }
}

data NewPerson is Json { name: Text, password: Text, role: Role }

fn add(admin: Staff<Text>, request: Request, new: NewPerson) -> Response {
  // Few admins can remove another, so a stolen session mustn't be able to add one.
  error.check(new.role is not :admin, "an admin is added by the server's settings")
  hash = members.hash_password(new.password, database)
  database.write(request, admin, (_, tx) => {
    member = members.add_account(edit tx, new.name, hash, database)
    members.set_role(edit tx, member.id, new.role.number, members.as_staff(admin), database)
    http.json_of(201, PersonView { id: member.id, name: member.name, role: new.role })
  })
}

fn remove(admin: Staff<Text>, request: Request, id: Str) -> Response {
  database.write(request, admin, (_, tx) => {
    members.remove_account(edit tx, id, access.permission_to_remove(admin, id), database)
    http.empty(204)
  })
}
