// Tests that find every route by themselves.
import server/access_test { Customer }
import server/request_search
import server/scenarios
import ./scenes { add_monitor, hire, logged_in, set_up_shop, with_server }

fn set_up(name: Str) -> Customer {
  root = set_up_shop()
  engineer = hire(root, "{name}-engineer", :engineer)
  manager = hire(root, "{name}-manager", :account_manager)
  monitor = add_monitor(root, "{name}-monitor")
  _ = engineer.put("/components/{name}", `{}`)
  _ = engineer.post("/failures", `{"component":"web-1"}`)
  failure = monitor.post("/failures", `{"component":"db","started_at":"2027-03-01T08:00:00Z"}`)
  _ = monitor.post("/failures/{failure.text_at("id")}/end", `{"ended_at":"2027-03-01T08:10:00Z"}`)
  Customer {
    people: [root, engineer, manager, monitor],
    refused: [
      (engineer, "/staff/*"),
      (manager, "/staff/*"),
      (manager, "PUT /components/*"),
      (manager, "PUT /plans/*"),
      (manager, "POST /failures/*"),
      (monitor, "/* except /failures /failures/:id/end /login /healthz"),
    ],
  }
}

// Everyone works for one company, so the data is shared, and only roles keep people from it.
test "each route refuses those who may not use it" with scenarios {
  set_time_limit(5m)
  access_test.run(with_server, set_up, [:shared("/*")])
}

test "no sequence of requests breaks a rule" (seed: request_search.Seed) with scenarios {
  request_search.run(with_server, seed, set_up)
}
