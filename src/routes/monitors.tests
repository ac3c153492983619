import server/scenarios
import ../scenes { add_monitor, hire, report_failure, set_up_january, set_up_shop, with_server }

test "a monitor reports and ends failures, until its key is revoked" with scenarios {
  with_server(() => {
    root = set_up_shop()
    monitor = add_monitor(root, "pinger")
    id = monitor.post("/failures", `{"component":"db"}`).text_at("id")
    expect monitor.get("/failures?only_open=true").text_at("items.0.id") == id
    expect monitor.post("/failures/{id}/end", `{}`).status() == 200

    expect root.delete("/monitors/{root.get("/monitors").text_at("items.0.id")}").status() == 204
    expect monitor.post("/failures", `{"component":"db"}`).status() == 401
  })
}

test "a monitor's report may go back 7 days, and one from staff any distance" with scenarios {
  with_server(() => {
    (root, _) = set_up_january()
    (monitor, engineer) = (add_monitor(root, "pinger"), hire(root, "eve", :engineer))
    ends: List<Str?> = [none, "2027-01-06T11:00"]
    for started_at in ["1970-01-01T00:00", "2026-12-30T11:59:59"] {
      for ended_at in ends {
        refusal = report_failure(monitor, "db", started_at, ended_at, status: 400)
        expect refusal.text_at("field") == "started_at"
      }
    }

    expect root.get("/failures").int_at("items.size") == 0
    _ = report_failure(monitor, "db", "2026-12-30T12:00")
    _ = report_failure(root, "db", "1970-01-01T00:00")

    older = report_failure(engineer, "db", "2026-06-10T10:00")
    expect monitor.post("/failures/{older.text_at("id")}/end", `{}`).status() == 200
  })
}
