import server/scenarios
import ../scenes { figures, logged_in, report_failure, set_clock, set_up_january, with_server }

test "a plan is made of groups of known components" with scenarios {
  with_server(() => {
    root = logged_in("root")
    for name in ["a", "b"] { _ = root.put("/components/{name}", `{}`) }
    for needs in [`[["a"]]`, `[["a","b"]]`] {
      expect root.put("/plans/shop", "\{\"needs\":{needs}}").status() == 200
      expect root.get("/plans/shop").json_at("needs") == needs
    }

    for needs in [`[]`, `[[]]`, `[["a"],["c"]]`] {
      expect root.put("/plans/blog", "\{\"needs\":{needs}}").status() == 400
    }

    expect root.get("/plans").int_at("items.size") == 1
    expect root.get("/plans/blog").status() == 404
  })
}

test "a description replaces one that's dated later, if the clock was set back" with scenarios {
  with_server(() => {
    (root, acme) = set_up_january()
    set_clock("2027-01-06T13:00")
    expect root.put("/plans/shop", `{"needs":[["web-1"]]}`).status() == 200
    set_clock("2027-01-06T12:00")
    expect root.put("/plans/shop", `{"needs":[["web-2"]]}`).json_at("needs") == `[["web-2"]]`

    set_clock("2027-01-06T14:00")
    _ = report_failure(root, "db", "2027-01-06T11:00", "2027-01-06T11:01")
    _ = report_failure(root, "db", "2027-01-06T12:10", "2027-01-06T12:50")
    _ = report_failure(root, "web-1", "2027-01-06T13:10", "2027-01-06T13:20")
    _ = report_failure(root, "web-2", "2027-01-06T13:30", "2027-01-06T13:35")
    expect figures(root, acme, "2027-01").charged == "360.00"
  })
}
