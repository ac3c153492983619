import server/scenarios { anonymous }
import ../scenes { hire, logged_in, with_server }

test "an admin adds and removes staff, but not another admin" with scenarios {
  with_server(() => {
    root = logged_in("root")
    eve = hire(root, "eve", :engineer)
    expect eve.put("/components/db", `{}`).status() == 200
    second_admin = `{"name":"al","password":"a long secret","role":"admin"}`
    expect root.post("/staff", second_admin).status() == 400

    staff = root.get("/staff")
    expect staff.text_at("items.1.role") == "engineer"
    expect root.delete("/staff/{staff.text_at("items.1.id")}").status() == 204
    expect eve.get("/components").status() == 401
    expect root.delete("/staff/{staff.text_at("items.0.id")}").status() == 403
  })
}

test "staff can replace the password that the admin gave them" with scenarios {
  with_server(() => {
    eve = hire(logged_in("root"), "eve", :engineer)
    change = `{"old_password":"eve's own secret","new_password":"nobody else knows"}`
    expect eve.post("/password", change).status() == 200
    expect anonymous().post("/login", `{"name":"eve","password":"eve's own secret"}`).status()
      == 401
    expect anonymous().post("/login", `{"name":"eve","password":"nobody else knows"}`).status()
      == 200
  })
}
