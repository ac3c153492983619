import tasks
import server/scenarios { Reply, TestClient, power_loss, start, wait }
import ../scenes {
  add_monitor, figures, hire, report_failure, set_up_january, set_up_shop, with_server,
}

test "a failure is open until it ends, which it does once" with scenarios {
  with_server(() => {
    root = set_up_shop()
    id = root.post("/failures", `{"component":"db"}`).text_at("id")
    _ = root.post("/failures", `{"component":"web-1","percent":30}`)
    expect root.get("/failures?only_open=true").int_at("items.size") == 2

    wait(10m)
    statuses = simulate(
      only: [],
      () => tasks.map_index(2, _ => root.post("/failures/{id}/end", `{}`).status()),
    )
    expect statuses.sorted() == [200, 409]
    expect root.get("/failures?component=db&only_open=true").int_at("items.size") == 0
    expect root.get("/failures?component=db")
      .text_at("items.0.ended_at")
      .starts_with("2027-03-01T09:10:")
    expect root.get("/failures").int_at("items.0.percent") == 30
  })
}

test "a report that can't be true is refused" with scenarios {
  with_server(() => {
    root = set_up_shop()
    for body in [
      `{"component":"mail"}`,
      `{"component":"db","percent":0}`,
      `{"component":"db","percent":101}`,
      `{"component":"db","started_at":"2027-03-01T09:02:00Z"}`,
      `{"component":"db","ended_at":"9999-12-31T23:59:59Z"}`,
      `{"component":"db","ended_at":"2027-03-01T08:00:00Z"}`,
    ] {
      expect root.post("/failures", body).status() == 400
    }

    fast_clock =
      root.post("/failures", `{"component":"db","started_at":"2027-03-01T10:00:50.5+01:00"}`)
    expect fast_clock.text_at("started_at") == "2027-03-01T09:00:00Z"
  })
}

test "a monitor whose clock is slow can end a brief failure" with scenarios {
  with_server(() => {
    root = set_up_shop()
    path = "/failures/{root.post("/failures", `{"component":"db"}`).text_at("id")}/end"
    wait(10s)
    expect root.post(path, `{"ended_at":"2027-03-01T08:58:00Z"}`).status() == 400
    ended = root.post(path, `{"ended_at":"2027-03-01T08:59:40Z"}`)
    expect ended.status() == 200 and ended.text_at("ended_at") == "2027-03-01T09:00:10Z"
  })
}

test "a retracted report stays on record" with scenarios {
  with_server(() => {
    root = set_up_shop()
    alarm = root.post("/failures", `{"component":"db"}`)
    expect root.post("/failures/{alarm.text_at("id")}/retract", "").status() == 200
    expect root.get("/failures?only_open=true").int_at("items.size") == 0
    expect root.get("/failures").text_at("items.0.retracted_by") == alarm.text_at("reported_by")
  })
}

test "a retraction stands if the report is retracted again, or ended" with scenarios {
  with_server(() => {
    (root, acme) = set_up_january()
    path = "/failures/{report_failure(root, "db", "2026-11-10T10:00").text_at("id")}"
    first = hire(root, "eve", :engineer).post("{path}/retract", "")
    eve = first.text_at("retracted_by")
    expect eve != first.text_at("reported_by")

    again = root.post("{path}/retract", "")
    expect again.status() == 200 and again.text_at("retracted_by") == eve
    ended = root.post("{path}/end", `{"ended_at":"2026-11-10T11:00:00Z"}`)
    expect ended.status() == 200 and ended.text_at("ended_at") == "2026-11-10T11:00:00Z"
    expect ended.text_at("retracted_by") == eve
    expect figures(root, acme, "2026-11").affected == "0.00"
  })
}

test "a failure says who ended it" with scenarios {
  with_server(() => {
    (root, acme) = set_up_january()
    (monitor, engineer) = (add_monitor(root, "pinger"), hire(root, "eve", :engineer))
    whole = report_failure(monitor, "web-1", "2027-01-06T10:00", "2027-01-06T10:10")
    pinger = whole.text_at("reported_by")
    expect whole.text_at("ended_by") == pinger

    open = report_failure(engineer, "db", "2027-01-06T11:00")
    expect open.json_at("ended_by") == "null" and open.text_at("reported_by") != pinger
    path = "/failures/{open.text_at("id")}"
    ended = monitor.post("{path}/end", `{"ended_at":"2027-01-06T11:00:00Z"}`)
    expect ended.text_at("ended_by") == pinger
    expect figures(root, acme, "2027-01").charged == "0.00"

    expect engineer.post("{path}/retract", "").text_at("ended_by") == pinger
    power_loss()
    start([])
    expect root.get("/failures?component=db").text_at("items.0.ended_by") == pinger
  })
}

fn report_once(client: TestClient, number: Int) -> Reply {
  client.with_header("idempotency-key", "key-{number}").post("/failures", `{"component":"db"}`)
}

test "whatever fails, an acknowledged report is kept and a retry doesn't save it twice"
    with scenarios {
  with_server(() => {
    root = set_up_shop()
    replies = simulate(() => tasks.map_index(3, number => report_once(root, number)))
    saved = root.get("/failures")
    for reply in replies {
      if reply.end is :status(201) { expect saved.contains(reply.text_at("id")) }
    }

    for number in 0..3 { expect report_once(root, number).status() == 201 }
    expect root.get("/failures").int_at("items.size") == 3
  })
}
