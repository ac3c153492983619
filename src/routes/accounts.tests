import server/scenarios { anonymous, start, TestClient }
import ../scenes { hire, logged_in, send_report, set_up_january, with_server }

test "an admin adds and removes staff, but not another admin" with scenarios {
  with_server(() => {
    root = logged_in("root")
    eve = hire(root, "eve", :engineer)
    expect eve.put("/components/db", `{}`).status() == 200
    second_admin = `{"name":"al","password":"a long secret","role":"admin"}`
    expect root.post("/staff", second_admin).status() == 400

    staff = root.get("/staff")
    expect staff.text_at("items.1.role") == "engineer"
    expect root.delete("/staff/{staff.text_at("items.1.id")}").status() == 204
    expect eve.get("/components").status() == 401
    expect root.delete("/staff/{staff.text_at("items.0.id")}").status() == 403
  })
}

test "staff can replace the password that the admin gave them" with scenarios {
  with_server(() => {
    eve = hire(logged_in("root"), "eve", :engineer)
    change = `{"old_password":"eve's own secret","new_password":"nobody else knows"}`
    expect eve.post("/password", change).status() == 200
    expect anonymous().post("/login", `{"name":"eve","password":"eve's own secret"}`).status()
      == 401
    expect anonymous().post("/login", `{"name":"eve","password":"nobody else knows"}`).status()
      == 200
  })
}

fn restart_with_admin(name: Str) {
  start(["ADMIN_NAME={name}", "ADMIN_PASSWORD={name}'s own secret"])
}

fn login_status(name: Str) -> Int {
  login = json.object().put("name", name).put("password", "{name}'s own secret").finish()
  anonymous().post("/login", login).status()
}

// Everyone's id, by name.
fn staff_ids(admin: TestClient) -> Map<Text, Text> {
  staff = json.decode<Page<PersonView>>(admin.get("/staff").body)
  Map.of(staff.items, person => (person.name, person.id))
}

fn path_of(name: Str, ids: Map<Text, Text>) -> Text {
  "/staff/{ids.get(name) else panic("they were listed")}"
}

test "the admin in the settings can remove an earlier one, for good" with scenarios {
  with_server(() => {
    (root, _) = set_up_january()
    _ = send_report(root, "db", "2026-11-10T10:00:00Z", "2026-11-10T11:00:00Z")
    expect root.post("/credits/2026-11/settle", `{}`).int_at("count") == 1
    notes = root.get("/credit-notes").body

    restart_with_admin("second")
    second = logged_in("second")
    ids = staff_ids(second)
    expect login_status("root") == 200
    expect root.delete(path_of("second", ids)).status() == 403
    expect second.delete(path_of("second", ids)).status() == 403
    expect second.delete(path_of("root", ids)).status() == 204
    expect root.get("/staff").status() == 401 and login_status("root") == 401
    expect second.get("/credit-notes").body == notes

    restart_with_admin("root")
    expect root.get("/staff").status() == 401 and login_status("root") == 401
    expect staff_ids(logged_in("second")).keys() == ["second"]
  })
}
