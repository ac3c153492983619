import tasks
import server/scenarios { TestClient, power_loss, start, wait }
import ../customer { Terms }
import ../scenes {
  add_customer, book, hire, report_failure, set_clock, set_up_january, set_up_shop, usual_terms,
  with_server,
}

// The customer's excused and charged seconds in March.
fn march(manager: TestClient, customer: Str) -> (Text, Text) {
  statement = manager.get("/customers/{customer}/statements/2027-03")
  (statement.json_at("excused_seconds"), statement.json_at("charged_seconds"))
}

test "each customer is excused what they had their notice of" with scenarios {
  with_server(() => {
    root = set_up_shop()
    two_days = add_customer(root)
    one_day = add_customer(root, Terms { ..usual_terms, notice_hours: 24 })
    one_week = add_customer(root, Terms { ..usual_terms, notice_hours: 168 })
    expect book(root, ["db"], "03-03T08:50", "03-03T09:20").status() == 201
    expect march(root, one_week) == ("0.00", "0.00")

    wait(50h)
    expect march(root, one_day) == ("1800.00", "0.00")
    expect march(root, two_days) == ("1200.00", "600.00")
    expect march(root, one_week) == ("0.00", "1800.00")
  })
}

test "an overrun is charged once, whether a monitor or an engineer reports it" with scenarios {
  with_server(() => {
    root = set_up_shop()
    acme = add_customer(root)
    path = "/maintenance/{book(root, ["db"], "03-03T10:00", "03-03T11:00").text_at("id")}/end"
    wait(51h)
    report_failure(root, "db", "03-03T10:00", "03-03T11:10")
    expect march(root, acme) == ("3600.00", "600.00")
    expect root.post(path, `{"ended_at":"2027-03-03T11:40:00Z"}`).status() == 200
    expect march(root, acme) == ("3600.00", "2400.00")
    expect root.post(path, `{}`).text_at("error") == "ended"

    // Once the work is over, the rest of its window excuses nothing.
    expect root.post(path, `{"ended_at":"2027-03-03T10:10:00Z"}`).status() == 200
    expect march(root, acme) == ("600.00", "3600.00")
  })
}

// Times are on 2027-01-06.
fn end_json(ended_at: Str, ended_by: Str, recorded_at: Str) -> Text {
  json.object()
    .put("ended_at", "2027-01-06T{ended_at}:00Z")
    .put("ended_by", ended_by)
    .put("recorded_at", "2027-01-06T{recorded_at}:00Z")
    .finish()
}

test "a job keeps every end, with who recorded it and when" with scenarios {
  with_server(() => {
    (root, acme) = set_up_january()
    engineer = hire(root, "eve", :engineer)
    booked = book(engineer, ["db"], "01-06T12:00", "01-06T12:20")
    expect booked.json_at("recorded_ends") == "[]"
    path = "/maintenance/{booked.text_at("id")}/end"
    january = "/customers/{acme}/statements/2027-01"

    set_clock("2027-01-06T12:50:00Z")
    first = end_json("12:50", booked.text_at("announced_by"), "12:50")
    expect engineer.post(path, `{}`).json_at("recorded_ends") == "[{first}]"
    expect root.get(january).json_at("charged_seconds") == "3000.00"
    expect root.get(january).json_at("credit") == "20.00"

    set_clock("2027-01-06T13:00:00Z")
    admin = root.post("/failures", `{"component":"web-1"}`).text_at("reported_by")
    second = end_json("12:00", admin, "13:00")
    corrected = root.post(path, `{"ended_at":"2027-01-06T12:00:00Z"}`)
    expect corrected.text_at("ended_at") == "2027-01-06T12:00:00Z"
    expect corrected.json_at("recorded_ends") == "[{first},{second}]"
    expect root.get(january).json_at("charged_seconds") == "0.00"

    expect root.post(path, `{}`).status() == 409
    expect root.post(path, `{"ended_at":"2027-01-06T11:00:00Z"}`).status() == 409
    expect root.post(path, `{"ended_at":"2027-01-06T14:00:00Z"}`).status() == 400
    power_loss()
    start([])
    expect root.get("/maintenance").json_at("items.0") == corrected.body
  })
}

test "ends that are sent at once are all kept, and the last one holds" with scenarios {
  with_server(() => {
    (root, _) = set_up_january()
    path = "/maintenance/{book(root, ["db"], "01-06T12:00", "01-06T12:20").text_at("id")}/end"
    set_clock("2027-01-06T13:00:00Z")
    replies = simulate(only: [], () => tasks.map_index(3, i => {
      root.post(path, json.object().put("ended_at", "2027-01-06T12:1{i}:00Z").finish())
    }))

    job = json.decode<Page<MaintenanceView>>(root.get("/maintenance").body).items[0]
    expect job.recorded_ends.map(end => "{end.ended_at}").sorted()
      == replies.map(reply => reply.text_at("ended_at"))
    expect job.ended_at == job.recorded_ends[2].ended_at
  })
}

test "a job that has ended can't be canceled, even if the clock is set back" with scenarios {
  with_server(() => {
    (root, _) = set_up_january()
    path = "/maintenance/{book(root, ["db"], "01-06T12:10", "01-06T12:20").text_at("id")}"
    set_clock("2027-01-06T12:50:00Z")
    expect root.post("{path}/end", `{}`).status() == 200
    set_clock("2027-01-06T12:05:00Z")
    expect root.post("{path}/cancel", "").status() == 409
    expect root.get("/maintenance").text_at("items.0.ended_at") == "2027-01-06T12:50:00Z"
  })
}

test "canceled maintenance costs nothing and excuses nothing" with scenarios {
  with_server(() => {
    root = set_up_shop()
    acme = add_customer(root)
    path = "/maintenance/{book(root, ["db"], "03-03T10:00", "03-03T11:00").text_at("id")}"
    begun = book(root, ["web-1"], "03-03T10:00", "03-03T13:00").text_at("id")
    expect root.post("{path}/end", `{}`).status() == 409
    expect root.post("{path}/cancel", "").status() == 200

    wait(51h)
    report_failure(root, "db", "03-03T10:00", "03-03T10:01")
    expect march(root, acme) == ("0.00", "60.00")
    expect root.post("{path}/end", `{}`).status() == 409
    expect root.post("/maintenance/{begun}/cancel", "").status() == 409
  })
}

test "a window can't be in the past, empty or too long" with scenarios {
  with_server(() => {
    root = set_up_shop()
    expect book(root, ["db"], "03-01T08:58", "03-01T10:00").status() == 400
    expect book(root, ["db"], "03-02T10:00", "03-02T10:00").status() == 400
    expect book(root, ["db"], "03-02T10:00", "04-02T10:01").status() == 400
    expect book(root, ["mail"], "03-02T10:00", "03-02T11:00").status() == 400
    expect book(root, ["db"], "03-02T10:00", "04-02T10:00").status() == 201
    expect root.get("/maintenance").int_at("items.size") == 1
  })
}
