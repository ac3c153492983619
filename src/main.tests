// Tests that find every route by themselves.
import server/access_test { Customer }
import server/request_search
import server/scenarios
import ./scenes { hire, logged_in, set_up_shop, with_server }

fn set_up(name: Str) -> Customer {
  root = set_up_shop()
  engineer = hire(root, "{name}-engineer", :engineer)
  manager = hire(root, "{name}-manager", :account_manager)
  _ = engineer.put("/components/{name}", `{}`)
  _ = engineer.post("/failures", `{"component":"web-1"}`)
  Customer {
    people: [root, engineer, manager],
    refused: [
      (engineer, "/staff/*"),
      (manager, "/staff/*"),
      (manager, "PUT /components/*"),
      (manager, "PUT /plans/*"),
      (manager, "POST /failures/*"),
    ],
  }
}

// Everyone works for one company, so the data is shared, and only roles keep people from it.
test "each route refuses those who may not use it" with scenarios {
  set_time_limit(5m)
  access_test.run(with_server, set_up, [:shared("/*")])
}

test "no sequence of requests breaks a rule" (seed: request_search.Seed) with scenarios {
  request_search.run(with_server, seed, set_up)
}
