import random
import tasks
import server/scenarios { anonymous, start, TestClient }
import ../scenes { add_monitor, hire, logged_in, report_failure, set_up_january, with_server }

test "an admin adds and removes staff, but can't add an admin or remove themselves" with scenarios {
  with_server(() => {
    root = logged_in("root")
    eve = hire(root, "eve", :engineer)
    expect eve.put("/components/db", `{}`).status() == 200
    second_admin = `{"name":"al","password":"a long secret","role":"admin"}`
    expect root.post("/staff", second_admin).status() == 400

    staff = root.get("/staff")
    expect staff.text_at("items.1.role") == "engineer"
    expect root.delete("/staff/{staff.text_at("items.1.id")}").status() == 204
    expect eve.get("/components").status() == 401
    expect root.delete("/staff/{staff.text_at("items.0.id")}").status() == 403
  })
}

test "staff can replace the password that the admin gave them" with scenarios {
  with_server(() => {
    eve = hire(logged_in("root"), "eve", :engineer)
    change = `{"old_password":"eve's own secret","new_password":"nobody else knows"}`
    expect eve.post("/password", change).status() == 200
    expect anonymous().post("/login", `{"name":"eve","password":"eve's own secret"}`).status()
      == 401
    expect anonymous().post("/login", `{"name":"eve","password":"nobody else knows"}`).status()
      == 200
  })
}

fn restart_with_admin(name: Str) {
  start(["ADMIN_NAME={name}", "ADMIN_PASSWORD={name}'s own secret"])
}

fn login_status(name: Str) -> Int {
  login = json.object().put("name", name).put("password", "{name}'s own secret").finish()
  anonymous().post("/login", login).status()
}

// Everyone's id, by name.
fn staff_ids(admin: TestClient) -> Map<Text, Text> {
  staff = json.decode<Page<PersonView>>(admin.get("/staff").body)
  Map.of(staff.items, person => (person.name, person.id))
}

fn path_of(name: Str, ids: Map<Text, Text>) -> Text {
  "/staff/{ids.get(name) else panic("they were listed")}"
}

test "the admin in the settings can remove an earlier one, for good" with scenarios {
  with_server(() => {
    (root, _) = set_up_january()
    _ = report_failure(root, "db", "2026-11-10T10:00", "2026-11-10T11:00")
    expect root.post("/credits/2026-11/settle", `{}`).int_at("count") == 1
    notes = root.get("/credit-notes").body

    restart_with_admin("second")
    second = logged_in("second")
    ids = staff_ids(second)
    expect login_status("root") == 200
    expect root.delete(path_of("second", ids)).status() == 403
    expect second.delete(path_of("second", ids)).status() == 403
    expect second.delete(path_of("root", ids)).status() == 204
    expect root.get("/staff").status() == 401 and login_status("root") == 401
    expect second.get("/credit-notes").body == notes

    restart_with_admin("root")
    expect root.get("/staff").status() == 401 and login_status("root") == 401
    expect staff_ids(logged_in("second")).keys() == ["second"]
  })
}

test "the staff and monitors that a removed admin added go on working" with scenarios {
  with_server(() => {
    (root, _) = set_up_january()
    _ = hire(root, "eve", :engineer)
    monitor = add_monitor(root, "pinger")

    restart_with_admin("second")
    second = logged_in("second")
    expect second.delete(path_of("root", staff_ids(second))).status() == 204
    for reporter in [logged_in("eve"), monitor] { _ = report_failure(reporter, "db") }
  })
}

// eve is an engineer, so naming her in the settings makes nobody an admin. "" leaves them unset.
test "just the admin in the settings removes admins, and nobody comes back" (seed: u64)
    with scenarios {
  with_server(() => {
    var rng = random.new(seed), named: Text = "root", removed = Set<Text>()
    var admins = Map<Text, TestClient>()
    admins["root"] = logged_in("root")
    _ = hire(logged_in("root"), "eve", :engineer)
    for _ in 0..6 {
      named = ["root", "al", "bo", "eve", ""][rng.below(5)]
      restart_with_admin(named)
      if named != "eve" and named != "" and not admins.has(named) {
        admins[named] = logged_in(named)
      }

      present = admins.keys().filter(name => not removed.has(name))
      ids = staff_ids(admins.get(present[0]) else panic("they logged in"))
      expect ids.keys().filter(name => name != "eve").sorted() == present.sorted()
      for remover in present {
        target = present[rng.below(present.size)]
        if removed.has(remover) or removed.has(target) { continue }
        is_allowed = remover == named and target != remover
        reply = (admins.get(remover) else panic("they logged in")).delete(path_of(target, ids))
        expect reply.status() == if is_allowed { 204 } else { 403 }
        if is_allowed { removed.add(target) }
      }

      for name, admin in admins {
        status = if removed.has(name) { 401 } else { 200 }
        expect admin.get("/credit-notes").status() == status and login_status(name) == status
      }
    }
  })
}

test "of two admins who remove each other at once, the one in the settings stays" with scenarios {
  with_server(() => {
    root = logged_in("root")
    restart_with_admin("second")
    second = logged_in("second")
    ids = staff_ids(second)
    statuses = simulate(
      only: [],
      () => tasks.all(
        () => root.delete(path_of("second", ids)).status(),
        () => second.delete(path_of("root", ids)).status(),
      ),
    )

    expect statuses is (401 | 403, 204) and staff_ids(second).keys() == ["second"]
  })
}
