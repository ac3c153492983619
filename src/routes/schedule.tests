import tasks
import server/scenarios { Reply, TestClient, power_loss, start, wait }
import ../customer { Terms }
import ../scenes {
  acme_terms, add_customer, add_monitor, book, cancel_with, extend_to, Figures, figures, hire,
  logged_in, report_failure, set_clock, set_up_january, set_up_shop, usual_terms, with_server,
}

test "each customer is excused what they had their notice of" with scenarios {
  with_server(() => {
    root = set_up_shop()
    two_days = add_customer(root)
    one_day = add_customer(root, Terms { ..usual_terms, notice_hours: 24 })
    one_week = add_customer(root, Terms { ..usual_terms, notice_hours: 168 })
    expect book(root, ["db"], "2027-03-03T08:50", "2027-03-03T09:20").status() == 201
    expect figures(root, one_week, "2027-03") is Figures { excused: "0.00", charged: "0.00", .. }

    wait(50h)
    expect figures(root, one_day, "2027-03") is Figures { excused: "1800.00", charged: "0.00", .. }
    expect figures(root, two_days, "2027-03")
      is Figures { excused: "1200.00", charged: "600.00", .. }
    expect figures(root, one_week, "2027-03") is Figures { excused: "0.00", charged: "1800.00", .. }
  })
}

test "an overrun is charged once, whether a monitor or an engineer reports it" with scenarios {
  with_server(() => {
    root = set_up_shop()
    acme = add_customer(root)
    path =
      "/maintenance/{book(root, ["db"], "2027-03-03T10:00", "2027-03-03T11:00").text_at("id")}/end"
    wait(51h)
    _ = report_failure(root, "db", "2027-03-03T10:00", "2027-03-03T11:10")
    expect figures(root, acme, "2027-03") is Figures { excused: "3600.00", charged: "600.00", .. }
    expect root.post(path, `{"ended_at":"2027-03-03T11:40:00Z"}`).status() == 200
    expect figures(root, acme, "2027-03") is Figures { excused: "3600.00", charged: "2400.00", .. }
    expect root.post(path, `{}`).text_at("error") == "ended"

    // Once the work is over, the rest of its window excuses nothing.
    expect root.post(path, `{"ended_at":"2027-03-03T10:10:00Z"}`).status() == 200
    expect figures(root, acme, "2027-03") is Figures { excused: "600.00", charged: "3600.00", .. }
  })
}

// Times are on 2027-01-06.
fn end_json(ended_at: Str, ended_by: Str, recorded_at: Str) -> Text {
  json.object()
    .put("ended_at", "2027-01-06T{ended_at}:00Z")
    .put("ended_by", ended_by)
    .put("recorded_at", "2027-01-06T{recorded_at}:00Z")
    .finish()
}

test "a job keeps every end, with who recorded it and when" with scenarios {
  with_server(() => {
    (root, acme) = set_up_january()
    engineer = hire(root, "eve", :engineer)
    booked = book(engineer, ["db"], "2027-01-06T12:00", "2027-01-06T12:20")
    expect booked.json_at("recorded_ends") == "[]"
    path = "/maintenance/{booked.text_at("id")}/end"

    set_clock("2027-01-06T12:50")
    first = end_json("12:50", booked.text_at("announced_by"), "12:50")
    expect engineer.post(path, `{}`).json_at("recorded_ends") == "[{first}]"
    expect figures(root, acme, "2027-01") is Figures { charged: "3000.00", credit: "20.00", .. }

    set_clock("2027-01-06T13:00")
    admin = report_failure(root, "web-1").text_at("reported_by")
    second = end_json("12:00", admin, "13:00")
    corrected = root.post(path, `{"ended_at":"2027-01-06T12:00:00Z"}`)
    expect corrected.text_at("ended_at") == "2027-01-06T12:00:00Z"
    expect corrected.json_at("recorded_ends") == "[{first},{second}]"
    expect figures(root, acme, "2027-01").charged == "0.00"

    expect root.post(path, `{}`).status() == 409
    expect root.post(path, `{"ended_at":"2027-01-06T11:00:00Z"}`).status() == 409
    expect root.post(path, `{"ended_at":"2027-01-06T14:00:00Z"}`).status() == 400
    power_loss()
    start([])
    expect root.get("/maintenance").json_at("items.0") == corrected.body
  })
}

test "ends that are sent at once are all kept, and the last one holds" with scenarios {
  with_server(() => {
    (root, _) = set_up_january()
    path =
      "/maintenance/{book(root, ["db"], "2027-01-06T12:00", "2027-01-06T12:20").text_at("id")}/end"
    set_clock("2027-01-06T13:00")
    replies = simulate(only: [], () => tasks.map_index(3, i => {
      root.post(path, json.object().put("ended_at", "2027-01-06T12:1{i}:00Z").finish())
    }))

    job = json.decode<Page<MaintenanceView>>(root.get("/maintenance").body).items[0]
    expect job.recorded_ends.map(end => "{end.ended_at}").sorted()
      == replies.map(reply => reply.text_at("ended_at"))
    expect job.ended_at == job.recorded_ends[2].ended_at
  })
}

test "a job that has ended can't be canceled, even if the clock is set back" with scenarios {
  with_server(() => {
    (root, _) = set_up_january()
    path = "/maintenance/{book(root, ["db"], "2027-01-06T12:10", "2027-01-06T12:20").text_at("id")}"
    set_clock("2027-01-06T12:50")
    expect root.post("{path}/end", `{}`).status() == 200
    set_clock("2027-01-06T12:05")
    expect root.post("{path}/cancel", "").status() == 409
    expect root.get("/maintenance").text_at("items.0.ended_at") == "2027-01-06T12:50:00Z"
  })
}

test "canceled maintenance costs nothing and excuses nothing" with scenarios {
  with_server(() => {
    root = set_up_shop()
    acme = add_customer(root)
    path = "/maintenance/{book(root, ["db"], "2027-03-03T10:00", "2027-03-03T11:00").text_at("id")}"
    begun = book(root, ["web-1"], "2027-03-03T10:00", "2027-03-03T13:00").text_at("id")
    expect root.post("{path}/end", `{}`).status() == 409
    expect root.post("{path}/cancel", "").status() == 200

    wait(51h)
    _ = report_failure(root, "db", "2027-03-03T10:00", "2027-03-03T10:01")
    expect figures(root, acme, "2027-03") is Figures { excused: "0.00", charged: "60.00", .. }
    expect root.post("{path}/end", `{}`).status() == 409
    expect root.post("/maintenance/{begun}/cancel", "").status() == 409
  })
}

test "a window can't be in the past, empty or too long" with scenarios {
  with_server(() => {
    root = set_up_shop()
    expect book(root, ["db"], "2027-03-01T08:58", "2027-03-01T10:00").status() == 400
    expect book(root, ["db"], "2027-03-02T10:00", "2027-03-02T10:00").status() == 400
    expect book(root, ["db"], "2027-03-02T10:00", "2027-04-02T10:01").status() == 400
    expect book(root, ["mail"], "2027-03-02T10:00", "2027-03-02T11:00").status() == 400
    expect book(root, ["db"], "2027-03-02T10:00", "2027-04-02T10:00").status() == 201
    expect root.get("/maintenance").int_at("items.size") == 1
  })
}

// One engineer books db for January 10 from 10:00 to 12:00, and another extends that twice, to
// 14:00. Returns the job's id.
fn book_and_extend(root: TestClient) -> Text {
  booked = book(hire(root, "eve", :engineer), ["db"], "2027-01-10T10:00", "2027-01-10T12:00")
  expect booked.text_at("ends_at") == "2027-01-10T12:00:00Z"
  expect booked.text_at("original_ends_at") == "2027-01-10T12:00:00Z"

  wait(1m)
  (other, id) = (hire(root, "al", :engineer), booked.text_at("id"))
  for end in ["2027-01-10T13:00", "2027-01-10T14:00"] {
    extended = extend_to(other, id, end)
    expect extended.status() == 200
    expect extended.body
      == booked.body.replace(`"ends_at":"2027-01-10T12:00:00Z"`, "\"ends_at\":\"{end}:00Z\"")
    expect root.get("/maintenance").json_at("items") == "[{extended.body}]"
  }

  id
}

test "an extended job is still one job, and is out of service until its new end" with scenarios {
  with_server(() => {
    (root, acme) = set_up_january()
    _ = book_and_extend(root)
    jobs = root.get("/maintenance").body
    power_loss()
    start([])
    expect root.get("/maintenance").body == jobs

    set_clock("2027-01-11T00:00")
    expect figures(logged_in("root"), acme, "2027-01")
      is Figures { affected: "14400.00", excused: "14400.00", charged: "0.00", .. }
  })
}

test "a real end applies to all of an extended job" with scenarios {
  with_server(() => {
    (root, acme) = set_up_january()
    path = "/maintenance/{book_and_extend(root)}/end"
    set_clock("2027-01-11T00:00")
    engineer = logged_in("eve")
    expect engineer.post(path, `{"ended_at":"2027-01-10T13:30:00Z"}`).status() == 200
    expect figures(logged_in("root"), acme, "2027-01")
      is Figures { affected: "12600.00", excused: "12600.00", charged: "0.00", .. }
    expect engineer.post(path, `{"ended_at":"2027-01-10T14:10:00Z"}`).status() == 200
    expect figures(logged_in("root"), acme, "2027-01")
      is Figures { affected: "15000.00", excused: "14400.00", charged: "600.00", .. }
  })
}

test "canceling applies to all of an extended job" with scenarios {
  with_server(() => {
    (root, acme) = set_up_january()
    id = book_and_extend(root)
    set_clock("2027-01-07T12:00")
    engineer = logged_in("eve")
    expect engineer.post("/maintenance/{id}/cancel", "").status() == 200
    expect extend_to(engineer, id, "2027-01-10T15:00").text_at("error") == "finished"
    set_clock("2027-01-11T00:00")
    expect figures(logged_in("root"), acme, "2027-01")
      is Figures { affected: "0.00", excused: "0.00", charged: "0.00", .. }
  })
}

test "a job can be extended until it's finished" with scenarios {
  with_server(() => {
    (root, _) = set_up_january()
    [running, over, ended] = List.filled_by(3, _ => {
      book(root, ["web-1"], "2027-01-10T10:00", "2027-01-10T12:00").text_at("id")
    }) else panic("three were booked")

    set_clock("2027-01-10T11:00")
    admin = logged_in("root")
    expect admin.post("/maintenance/{ended}/end", `{}`).status() == 200
    set_clock("2027-01-10T11:30")
    expect extend_to(admin, ended, "2027-01-10T13:00").text_at("error") == "finished"

    set_clock("2027-01-10T11:59:59")
    expect extend_to(admin, running, "2027-01-10T13:00").status() == 200
    set_clock("2027-01-10T12:00")
    for end in ["2027-01-10T13:00", "2027-01-10T11:00", "2027-03-10T11:00"] {
      refusal = extend_to(admin, over, end)
      expect refusal.status() == 409 and refusal.text_at("error") == "finished"
    }

    set_clock("2027-01-10T12:30")
    expect extend_to(admin, running, "2027-01-10T14:00").status() == 200
  })
}

test "a new end has to be later, and within 31 days of the start" with scenarios {
  with_server(() => {
    (root, _) = set_up_january()
    booked = book(root, ["web-1"], "2027-01-10T10:00", "2027-01-10T12:00")
    id = booked.text_at("id")
    for end in [
      "2027-01-10T12:00", "2027-01-10T12:00:00.9", "2027-01-10T11:00", "2027-02-10T10:00:01",
      "soon",
    ] {
      expect extend_to(root, id, end).status() == 400
    }

    for body in [`{}`, `{"ends_at":null}`, `{"ends_at":"9999-12-31T23:59:59-23:00"}`] {
      expect root.post("/maintenance/{id}/extend", body).status() == 400
    }

    expect root.get("/maintenance").json_at("items") == "[{booked.body}]"
    expect extend_to(root, id, "2027-02-10T10:00").status() == 200
    expect extend_to(root, id, "2027-02-10T10:00:01").status() == 400
  })
}

test "a job can be extended into the next month" with scenarios {
  with_server(() => {
    (root, acme) = set_up_january()
    id = book(root, ["db"], "2027-01-31T23:00", "2027-01-31T23:30").text_at("id")
    expect extend_to(root, id, "2027-02-01T01:00").status() == 200
    set_clock("2027-02-02T00:00")
    for month in ["2027-01", "2027-02"] {
      expect figures(logged_in("root"), acme, month)
        is Figures { affected: "3600.00", excused: "3600.00", charged: "0.00", .. }
    }
  })
}

test "only an engineer or an admin can extend a job, and only a known one" with scenarios {
  with_server(() => {
    (root, _) = set_up_january()
    id = book(root, ["web-1"], "2027-01-10T10:00", "2027-01-10T12:00").text_at("id")
    expect extend_to(hire(root, "max", :account_manager), id, "2027-01-10T13:00").status() == 403
    expect extend_to(add_monitor(root, "ping"), id, "2027-01-10T13:00").status() == 401
    expect extend_to(root, "unknown", "2027-01-10T13:00").status() == 404
  })
}

test "time that's added late is charged to those who had too little notice of it" with scenarios {
  with_server(() => {
    (root, acme) = set_up_january()
    no_notice = add_customer(root, Terms { ..usual_terms, notice_hours: 0 })
    id = book(root, ["db"], "2027-01-10T10:00", "2027-01-10T12:00").text_at("id")

    // Acme has 48 hours' notice of all but the first ten minutes of this.
    set_clock("2027-01-08T12:10")
    expect extend_to(logged_in("root"), id, "2027-01-10T13:00").status() == 200
    set_clock("2027-01-10T12:59")
    expect extend_to(logged_in("root"), id, "2027-01-10T13:05").status() == 200
    power_loss()
    start([])

    set_clock("2027-01-11T00:00")
    expect figures(logged_in("root"), acme, "2027-01")
      is Figures { affected: "11100.00", excused: "10200.00", charged: "900.00", .. }
    expect figures(logged_in("root"), no_notice, "2027-01")
      is Figures { affected: "11100.00", excused: "11100.00", charged: "0.00", .. }
  })
}

test "extensions that are sent at once never shorten the window" with scenarios {
  with_server(() => {
    (root, _) = set_up_january()
    id = book(root, ["db"], "2027-01-10T10:00", "2027-01-10T12:00").text_at("id")
    statuses = simulate(only: [], () => {
      tasks.map_index(3, i => extend_to(root, id, "2027-01-10T1{3 + i}:00").status())
    })

    expect statuses is [200 | 400, 200 | 400, 200]
    expect root.get("/maintenance").text_at("items.0.ends_at") == "2027-01-10T15:00:00Z"
    expect root.get("/maintenance").text_at("items.0.original_ends_at") == "2027-01-10T12:00:00Z"
  })
}

// Books A and B on db, each of which excuses a part of the other. Returns an engineer and both ids.
fn book_tangle(root: TestClient) -> (TestClient, Text, Text) {
  a = book(root, ["db"], "2027-01-10T10:00", "2027-01-10T12:00").text_at("id")
  set_clock("2027-01-08T12:00")
  b = book(logged_in("root"), ["db"], "2027-01-10T11:00", "2027-01-10T14:00").text_at("id")
  set_clock("2027-01-09T12:00")
  engineer = hire(logged_in("root"), "eve", :engineer)
  expect extend_to(engineer, a, "2027-01-10T14:00").status() == 200
  (engineer, a, b)
}

// Whether each job is canceled, oldest first.
fn canceled(staff: TestClient) -> List<Bool> {
  page = json.decode<Page<MaintenanceView>>(staff.get("/maintenance").body)
  page.items.map(job => job.canceled).reversed()
}

fn forecast_in(refused: Reply) -> Text {
  expect refused.status() == 409 and refused.text_at("error") == "over_allowance"
  refused.json_at("overspent.0.forecast_seconds")
}

test "two jobs that cover each other can be canceled together" with scenarios {
  with_server(() => {
    (root, acme) = set_up_january()
    (engineer, a, b) = book_tangle(root)
    expect forecast_in(engineer.post("/maintenance/{a}/cancel", "")) == "3600.00"
    expect forecast_in(engineer.post("/maintenance/{b}/cancel", "")) == "7200.00"

    reply = cancel_with(engineer, a, [b])
    expect reply.status() == 200 and reply.text_at("id") == a
    expect reply.json_at("canceled") == "true"
    power_loss()
    start([])
    expect canceled(engineer) == [true, true]
    set_clock("2027-01-11T00:00")
    expect figures(logged_in("root"), acme, "2027-01")
      is Figures { affected: "0.00", excused: "0.00", charged: "0.00", .. }
  })
}

test "jobs on two failing partners can be canceled together" with scenarios {
  with_server(() => {
    (root, _) = set_up_january()
    servers: List<Text> = ["web-1", "web-2"]
    ids = servers.map(
      name => book(root, [name], "2027-01-20T10:00", "2027-01-20T13:00").text_at("id")
    )
    for name in servers {
      _ = report_failure(root, name, "2027-01-06T12:00", percent: 20)
    }

    for id in ids {
      expect root.post("/maintenance/{id}/cancel", "").text_at("error") == "over_allowance"
    }

    expect cancel_with(root, ids[0], ids[1..]).status() == 200
    expect canceled(root) == [true, true]
  })
}

test "no job is canceled if any of them is unknown or has begun" with scenarios {
  with_server(() => {
    (root, _) = set_up_january()
    (engineer, a, b) = book_tangle(root)
    expect cancel_with(engineer, a, [b, "unknown"]).status() == 404
    expect cancel_with(engineer, "unknown", [a, b]).status() == 404

    set_clock("2027-01-10T10:00")
    expect cancel_with(engineer, b, [a]).text_at("error") == "begun"
    expect cancel_with(engineer, a, [b]).text_at("error") == "begun"
    expect cancel_with(engineer, a, [b, "unknown"]).status() == 404
    expect canceled(engineer) == [false, false]
  })
}

test "jobs can't be canceled together from under a third, unless it goes too" with scenarios {
  with_server(() => {
    (root, _) = set_up_january()
    (engineer, a, b) = book_tangle(root)
    c = book(engineer, ["db"], "2027-01-10T12:00", "2027-01-10T13:00").text_at("id")
    expect forecast_in(cancel_with(engineer, a, [b])) == "3600.00"
    expect canceled(engineer) == [false, false, false]
    expect cancel_with(engineer, a, [b, c, b]).status() == 200
    expect canceled(engineer) == [true, true, true]
    expect cancel_with(engineer, c, [a, c]).status() == 200
  })
}

test "a cancellation may list 200 more jobs, or none" with scenarios {
  with_server(() => {
    (root, _) = set_up_january()
    ids = List.filled_by(
      2,
      _ => book(root, ["db"], "2027-01-10T10:00", "2027-01-10T12:00").text_at("id"),
    )
    path = "/maintenance/{ids[0]}/cancel"
    expect cancel_with(root, ids[0], List.filled(201, ids[1])).status() == 400
    for body in [`{"with":"all"}`, `{"with":[1]}`, `{"with":["`] {
      expect root.post(path, body).status() == 400
    }

    expect root.post(path, `{"with":["unknown"]}`, :form).status() == 404
    expect canceled(root) == [false, false]
    for body in ["", `{}`, `{"with":[]}`, `{"with":null}`, `{"reason":"Called off"}`] {
      expect root.post(path, body).status() == 200
    }

    expect root.post(path, `{}`, :form).status() == 200
    expect canceled(root) == [true, false]
    expect cancel_with(root, ids[0], List.filled(200, ids[1])).status() == 200
    expect canceled(root) == [true, true]
  })
}

test "a canceled job whose window has begun gets `begun`, alone or named with another"
    with scenarios {
  with_server(() => {
    (root, _) = set_up_january()
    a = book(root, ["web-1"], "2027-01-10T10:00", "2027-01-10T11:00").text_at("id")
    b = book(root, ["web-1"], "2027-01-11T10:00", "2027-01-11T11:00").text_at("id")
    expect root.post("/maintenance/{a}/cancel", "").status() == 200

    set_clock("2027-01-10T10:30")
    admin = logged_in("root")
    expect admin.post("/maintenance/{a}/cancel", "").text_at("error") == "begun"
    expect cancel_with(admin, b, [a]).text_at("error") == "begun"
    expect canceled(admin) == [true, false]
    expect admin.post("/maintenance/{b}/cancel", "").status() == 200
  })
}

test "a refusal counts every overspent allowance, and lists the worst 100" with scenarios {
  with_server(() => {
    (root, _) = set_up_january()
    for allowance_minutes in reverse 0..100 {
      _ = add_customer(root, Terms { ..acme_terms, allowance_minutes }, "2026-01-01")
    }

    reply = book(root, ["db"], "2027-01-06T13:00", "2027-01-06T15:00")
    Refusal { error: code, count, overspent, .. } = json.decode<Refusal>(reply.body)
    expect code == "over_allowance" and count == 101
    expect overspent.all(over => over.forecast_seconds == 7_200)
    expect overspent.map(over => over.allowance_minutes)
      == (List.filled_by(99, minutes => Int(minutes)) + [30]).sorted()
  })
}
