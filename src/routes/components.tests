import server/scenarios { anonymous }
import ../scenes { logged_in, with_server }

test "a component needs a login and a valid name" with scenarios {
  with_server(() => {
    root = logged_in("root")
    expect root.put("/components/db", `{"description":"Postgres"}`).text_at("name") == "db"
    expect root.put("/components/DB", `{}`).status() == 404
    expect anonymous().put("/components/db", `{}`).status() == 401
  })
}

test "components are listed a page at a time" with scenarios {
  with_server(() => {
    root = logged_in("root")
    for name in ["a", "b", "c"] { _ = root.put("/components/{name}", `{}`) }
    next = root.get("/components?limit=2").text_at("next")
    expect root.get("/components?from={next}").body
      == `{"items":[{"name":"c","description":""}],"next":null}`
  })
}
