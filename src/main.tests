// Tests that find every route by themselves.
import json
import server/access_test { Customer }
import server/request_search
import server/scenarios
import ./scenes {
  add_customer, add_monitor, amendment_json, book, cancel_with, extend_to, hire, logged_in,
  report_failure, set_up_shop, usual_terms, with_server,
}

fn set_up(name: Str) -> Customer {
  root = set_up_shop()
  engineer = hire(root, "{name}-engineer", :engineer)
  manager = hire(root, "{name}-manager", :account_manager)
  monitor = add_monitor(root, "{name}-monitor")
  change = json.object()
    .put("old_password", "{name}-spare's own secret")
    .put("new_password", "nobody else knows")
  _ = hire(root, "{name}-spare", :engineer).post("/password", change.finish())

  _ = engineer.put("/components/{name}", `{}`)
  _ = engineer.post("/failures", `{"component":"web-1"}`)
  _ = engineer.post(
    "/failures",
    `{"component":"web-2","started_at":"2027-03-01T07:00:00Z","ended_at":"2027-03-01T07:05:00Z"}`,
  )
  failure = monitor.post("/failures", `{"component":"db","started_at":"2027-03-01T08:00:00Z"}`)
  _ = monitor.post("/failures/{failure.text_at("id")}/end", `{"ended_at":"2027-03-01T08:10:00Z"}`)
  customer = add_customer(manager)
  _ = manager.post("/customers/{customer}/amendments", amendment_json("2027-04", usual_terms))
  _ = manager.put("/customers/{customer}/last-day", `{"last_day":"2027-12-31"}`)
  planned = book(engineer, ["db"], "2027-03-05T10:00", "2027-03-05T11:00")
  _ = extend_to(engineer, planned.text_at("id"), "2027-03-05T11:30")
  called_off = ["06", "07"].map(
    day => book(engineer, ["db"], "2027-03-{day}T10:00", "2027-03-{day}T11:00").text_at("id")
  )
  _ = cancel_with(engineer, called_off[0], called_off[1..])

  // No plan needs this component, so the work fits whatever customers the test has made up.
  urgent = engineer.post(
    "/maintenance",
    `{"components":["NAME"],"ends_at":"2027-03-01T09:10:00Z"}`.replace("NAME", name),
  )
  _ = engineer.post(
    "/maintenance/{urgent.text_at("id")}/end",
    `{"ended_at":"2027-03-01T09:01:00Z"}`,
  )

  _ = report_failure(engineer, "db", "2027-02-10T10:00", "2027-02-10T11:00")
  false_alarms = ["20", "21"].map(day => {
    report_failure(engineer, "db", "2027-02-{day}T10:00", "2027-02-{day}T10:05").text_at("id")
  })

  // The first overpayment is decided, and the second is left for the tests to find.
  _ = manager.post("/credits/2027-02/settle", `{}`)
  _ = manager.post("/credits/2027-01/settle", `{"expected_total":0}`)
  _ = engineer.post("/failures/{false_alarms[0]}/retract", "")
  _ = root.post("/customers/{customer}/overpayments/2027-02", `{"action":"waive","reason":"Small"}`)
  _ = engineer.post("/failures/{false_alarms[1]}/retract", "")

  Customer {
    people: [root, engineer, manager, monitor],
    refused: [
      (engineer, "/staff/*"),
      (engineer, "/monitors/*"),
      (engineer, "/customers/*"),
      (engineer, "/credits/*"),
      (engineer, "/credit-notes"),
      (engineer, "/adjustments"),
      (manager, "/monitors/*"),
      (manager, "/staff/*"),
      (manager, "PUT /components/*"),
      (manager, "PUT /plans/*"),
      (manager, "POST /failures/*"),
      (manager, "POST /maintenance/*"),
      (manager, "/customers/:id/overpayments/*"),
      (monitor, "/* except /failures /failures/:id/end /login /healthz"),
    ],
  }
}

// Everyone works for one company, so the data is shared, and only roles keep people from it.
test "each route refuses those who may not use it" with scenarios {
  set_time_limit(5m)
  access_test.run(with_server, set_up, [:shared("/*")])
}

test "no sequence of requests breaks a rule" (seed: request_search.Seed) with scenarios {
  set_time_limit(5m)
  request_search.run(with_server, seed, set_up)
}
