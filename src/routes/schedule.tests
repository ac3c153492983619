import server/scenarios { TestClient, wait }
import ../customer { Terms }
import ../scenes { add_customer, book, report_failure, set_up_shop, usual_terms, with_server }

// The customer's excused and charged seconds in March.
fn march(manager: TestClient, customer: Str) -> (Text, Text) {
  statement = manager.get("/customers/{customer}/statements/2027-03")
  (statement.json_at("excused_seconds"), statement.json_at("charged_seconds"))
}

test "each customer is excused what they had their notice of" with scenarios {
  with_server(() => {
    root = set_up_shop()
    two_days = add_customer(root)
    one_day = add_customer(root, Terms { ..usual_terms, notice_hours: 24 })
    one_week = add_customer(root, Terms { ..usual_terms, notice_hours: 168 })
    expect book(root, ["db"], "03-03T08:50", "03-03T09:20").status() == 201
    expect march(root, one_week) == ("0.00", "0.00")

    wait(50h)
    expect march(root, one_day) == ("1800.00", "0.00")
    expect march(root, two_days) == ("1200.00", "600.00")
    expect march(root, one_week) == ("0.00", "1800.00")
  })
}

test "an overrun is charged once, whether a monitor or an engineer reports it" with scenarios {
  with_server(() => {
    root = set_up_shop()
    acme = add_customer(root)
    path = "/maintenance/{book(root, ["db"], "03-03T10:00", "03-03T11:00").text_at("id")}/end"
    wait(51h)
    report_failure(root, "db", "03-03T10:00", "03-03T11:10")
    expect march(root, acme) == ("3600.00", "600.00")
    expect root.post(path, `{"ended_at":"2027-03-03T11:40:00Z"}`).status() == 200
    expect march(root, acme) == ("3600.00", "2400.00")
    expect root.post(path, `{}`).text_at("error") == "ended"

    // Once the work is over, the rest of its window excuses nothing.
    expect root.post(path, `{"ended_at":"2027-03-03T10:10:00Z"}`).status() == 200
    expect march(root, acme) == ("600.00", "3600.00")
  })
}

test "canceled maintenance costs nothing and excuses nothing" with scenarios {
  with_server(() => {
    root = set_up_shop()
    acme = add_customer(root)
    path = "/maintenance/{book(root, ["db"], "03-03T10:00", "03-03T11:00").text_at("id")}"
    begun = book(root, ["web-1"], "03-03T10:00", "03-03T13:00").text_at("id")
    expect root.post("{path}/end", `{}`).status() == 409
    expect root.post("{path}/cancel", "").status() == 200

    wait(51h)
    report_failure(root, "db", "03-03T10:00", "03-03T10:01")
    expect march(root, acme) == ("0.00", "60.00")
    expect root.post("{path}/end", `{}`).status() == 409
    expect root.post("/maintenance/{begun}/cancel", "").status() == 409
  })
}

test "a window can't be in the past, empty or too long" with scenarios {
  with_server(() => {
    root = set_up_shop()
    expect book(root, ["db"], "03-01T08:58", "03-01T10:00").status() == 400
    expect book(root, ["db"], "03-02T10:00", "03-02T10:00").status() == 400
    expect book(root, ["db"], "03-02T10:00", "04-02T10:01").status() == 400
    expect book(root, ["mail"], "03-02T10:00", "03-02T11:00").status() == 400
    expect book(root, ["db"], "03-02T10:00", "04-02T10:00").status() == 201
    expect root.get("/maintenance").int_at("items.size") == 1
  })
}
