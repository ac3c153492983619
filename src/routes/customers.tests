import server/scenarios { day, wait }
import ../scenes { add_customer, amendment_json, hire, set_up_shop, usual_terms, with_server }

test "terms have to name a plan, and can't be negative" with scenarios {
  with_server(() => {
    root = set_up_shop()
    body = json.object().put("name", "Acme").put("terms", usual_terms).finish()
    expect root.post("/customers", body.replace("shop", "blog")).text_at("error") == "unknown_plan"
    expect root.post("/customers", body.replace("100.00", "-1")).status() == 400
    expect root.post("/customers", body).text_at("first_day") == "2027-03-01"
    expect root.get("/customers").int_at("items.size") == 1
  })
}

test "only an admin can change the terms of a month that has begun" with scenarios {
  with_server(() => {
    root = set_up_shop()
    manager = hire(root, "mia", :account_manager)
    path = "/customers/{add_customer(manager)}"
    looser = Terms { ..usual_terms, allowance_minutes: 600 }
    expect manager.post("{path}/amendments", amendment_json("2027-03", looser)).status() == 409
    expect manager.post("{path}/amendments", amendment_json("2027-04", looser)).status() == 200
    expect root.post("{path}/amendments", amendment_json("2027-03", looser)).status() == 200
    expect manager.get(path).int_at("amendments.size") == 2
  })
}

test "a last day can't be put in the past, or moved once it has passed" with scenarios {
  with_server(() => {
    manager = hire(set_up_shop(), "mia", :account_manager)
    path = "/customers/{add_customer(manager)}/last-day"
    expect manager.put(path, `{"last_day":"2026-12-31"}`).status() == 400
    expect manager.put(path, `{"last_day":"2027-02-28"}`).status() == 409
    expect manager.put(path, `{"last_day":"2027-03-09"}`).status() == 200
    expect manager.put(path, `{"last_day":null}`).json_at("last_day") == "null"
    expect manager.put(path, `{"last_day":"2027-03-01"}`).status() == 200
    wait(day)
    expect manager.put(path, `{"last_day":null}`).status() == 409
  })
}
