import server/scenarios
import ../scenes { logged_in, with_server }

test "a plan is made of groups of known components" with scenarios {
  with_server(() => {
    root = logged_in("root")
    for name in ["a", "b"] { _ = root.put("/components/{name}", `{}`) }
    for needs in [`[["a"]]`, `[["a","b"]]`] {
      expect root.put("/plans/shop", "\{\"needs\":{needs}}").status() == 200
      expect root.get("/plans/shop").json_at("needs") == needs
    }

    for needs in [`[]`, `[[]]`, `[["a"],["c"]]`] {
      expect root.put("/plans/blog", "\{\"needs\":{needs}}").status() == 400
    }

    expect root.get("/plans").int_at("items.size") == 1
    expect root.get("/plans/blog").status() == 404
  })
}
