import server/scenarios
import ../scenes { add_monitor, set_up_shop, with_server }

test "a monitor reports and ends failures, until its key is revoked" with scenarios {
  with_server(() => {
    root = set_up_shop()
    monitor = add_monitor(root, "pinger")
    id = monitor.post("/failures", `{"component":"db"}`).text_at("id")
    expect monitor.get("/failures?only_open=true").text_at("items.0.id") == id
    expect monitor.post("/failures/{id}/end", `{}`).status() == 200

    expect root.delete("/monitors/{root.get("/monitors").text_at("items.0.id")}").status() == 204
    expect monitor.post("/failures", `{"component":"db"}`).status() == 401
  })
}
