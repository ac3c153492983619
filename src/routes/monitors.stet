// The routes by which an admin gives each monitor a key. The keys belong to the company, so they
// keep working when staff change their passwords or leave.
import json { Json }
import server/account { Password }
import server/api_keys
import server/http { Request, Response, Staff }
import server/members
import server/verbs { Verbs }
import ../state { database }
import ./paging { Page }

const team = "monitors"

pub fn add_routes(edit router: http.Router<Text>) {
  router.read("GET /monitors", list)
  router.write("DELETE /monitors/:id", revoke)
  router.with(members.slow, group => group.write("POST /monitors", add))
}

fn list(_: Staff<Text>) -> Page<api_keys.Key> {
  Page { items: api_keys.list(database.members(), :team(team)), next: none }
}

data NewMonitor is Json { label: Text, password: Password? }

// A key outlasts a session, so ten minutes after logging in the admin has to send their password.
fn add(admin: Staff<Text>, request: Request, new: NewMonitor) -> Response {
  api_keys.create(
    request,
    http.caller_of_staff(admin),
    new.password,
    new.label,
    database,
    password_grace: 10m,
    (_, _, key) => http.json_of(201, key),
    rights: :team(team),
    max_keys: 1_000,
  )
}

fn revoke(admin: Staff<Text>, request: Request, id: Str) -> Response {
  database.write(request, admin, (_, tx) => {
    api_keys.revoke(edit tx, :team(team), id)
    http.empty(204)
  })
}
