import server/scenarios { TestClient, day, wait }
import ../scenes {
  acme_terms, add_customer, amendment_json, figures, hire, report_failure, set_up_january,
  set_up_shop, usual_terms, with_server,
}

test "terms have to name a plan, and can't be negative" with scenarios {
  with_server(() => {
    root = set_up_shop()
    body = json.object().put("name", "Acme").put("terms", usual_terms).finish()
    expect root.post("/customers", body.replace("shop", "blog")).text_at("error") == "unknown_plan"
    expect root.post("/customers", body.replace("100.00", "-1")).status() == 400
    expect root.post("/customers", body).text_at("first_day") == "2027-03-01"
    expect root.get("/customers").int_at("items.size") == 1
  })
}

test "only an admin can change the terms of a month that has begun" with scenarios {
  with_server(() => {
    root = set_up_shop()
    manager = hire(root, "mia", :account_manager)
    path = "/customers/{add_customer(manager)}"
    looser = Terms { ..usual_terms, allowance_minutes: 600 }
    expect manager.post("{path}/amendments", amendment_json("2027-03", looser)).status() == 409
    expect manager.post("{path}/amendments", amendment_json("2027-04", looser)).status() == 200
    expect root.post("{path}/amendments", amendment_json("2027-03", looser)).status() == 200
    expect manager.get(path).int_at("amendments.size") == 2
  })
}

fn amend_allowance(client: TestClient, id: Str, from: Str, allowance_minutes: Int) {
  body = amendment_json(from, Terms { ..acme_terms, allowance_minutes })
  expect client.post("/customers/{id}/amendments", body).status() == 200
}

test "a correction to past terms leaves later amendments in force" with scenarios {
  with_server(() => {
    (root, acme) = set_up_january()
    months = ["2026-05", "2026-06", "2026-08", "2026-09", "2026-10"]
    for month in months {
      _ = report_failure(root, "db", "{month}-10T10:00", "{month}-10T11:00")
    }

    amend_allowance(root, acme, "2026-09", 10)
    amend_allowance(root, acme, "2026-06", 45)
    expect months.map(month => figures(root, acme, month).credit)
      == ["30.00", "15.00", "15.00", "50.00", "50.00"]

    amend_allowance(root, acme, "2026-09", 20)
    expect months.map(month => figures(root, acme, month).credit)
      == ["30.00", "15.00", "15.00", "40.00", "40.00"]
    listed = json.decode<CustomerView>(root.get("/customers/{acme}").body).amendments
    expect listed.map(it => it.terms.allowance_minutes) == [10, 45, 20]
  })
}

test "future amendments may be sent in any order" with scenarios {
  with_server(() => {
    (root, acme) = set_up_january()
    manager = hire(root, "mia", :account_manager)
    amend_allowance(manager, acme, "2027-06", 10)
    amend_allowance(manager, acme, "2027-04", 45)
    months = ["2027-03", "2027-04", "2027-05", "2027-06"]
    expect months.map(month => figures(manager, acme, month).remaining)
      == ["1800.00", "2700.00", "2700.00", "600.00"]
  })
}

test "a last day can't be put in the past, or moved once it has passed" with scenarios {
  with_server(() => {
    manager = hire(set_up_shop(), "mia", :account_manager)
    path = "/customers/{add_customer(manager)}/last-day"
    expect manager.put(path, `{"last_day":"2026-12-31"}`).status() == 400
    expect manager.put(path, `{"last_day":"2027-02-28"}`).status() == 409
    expect manager.put(path, `{"last_day":"2027-03-09"}`).status() == 200
    expect manager.put(path, `{"last_day":null}`).json_at("last_day") == "null"
    expect manager.put(path, `{"last_day":"2027-03-01"}`).status() == 200
    wait(day)
    expect manager.put(path, `{"last_day":null}`).status() == 409
  })
}
