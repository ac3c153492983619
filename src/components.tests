import server/scenarios { anonymous }
import ./scenes { log_in, with_server }

test "a component needs a login and a valid name" with scenarios {
  with_server(() => {
    root = log_in("root")
    expect root.put("/components/db", `{"description":"Postgres"}`).text_at("name") == "db"
    expect root.put("/components/DB", `{}`).status() == 404
    expect anonymous().put("/components/db", `{}`).status() == 401
  })
}
