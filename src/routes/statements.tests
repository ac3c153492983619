import random
import server/scenarios { power_loss, start, wait }
import ../model { Month }
import ../scenes {
  add_customer, amendment_json, report_failure, set_up_shop, usual_terms, with_server,
}

test "a statement shows when the customer was affected, and survives a power loss" with scenarios {
  with_server(() => {
    root = set_up_shop()
    acme = add_customer(root)
    _ = add_customer(root, Terms { ..usual_terms, allowance_minutes: 35 })
    report_failure(root, "web-1", "02-10T09:00", "02-10T12:00")
    report_failure(root, "db", "02-10T10:00", "02-10T10:30")
    report_failure(root, "web-2", "02-10T10:20", "02-10T10:40", percent: 50)
    power_loss()
    start([])

    reply = root.get("/customers/{acme}/statements/2027-02")
    expect reply.json_at("charged.0")
      == `{"start":"2027-02-10T10:00:00Z","end":"2027-02-10T10:30:00Z","percent":100}`
    expect reply.json_at("charged.1")
      == `{"start":"2027-02-10T10:30:00Z","end":"2027-02-10T10:40:00Z","percent":50}`
    expect json.decode<Statement>(reply.body)
      is Statement { charged_seconds: 2100, remaining_seconds: -300, .. }

    owed = json.decode<Credits>(root.get("/credits/2027-02").body)
    expect owed.total == 7.50 and owed.items.map(item => item.customer) == [acme]
  })
}

test "a failure is split between months, each under its own terms" with scenarios {
  with_server(() => {
    root = set_up_shop()
    (acme, newcomer) = (add_customer(root), add_customer(root, first_day: "2027-03-01"))
    dearer = Terms { ..usual_terms, credit_per_minute: 2 }
    _ = root.post("/customers/{acme}/amendments", amendment_json("2027-03", dearer))
    report_failure(root, "db", "02-28T23:20", "03-01T00:50")
    expect root.get("/credits/2027-02").json_at("total") == "15.00"
    expect root.get("/credits/2027-03").json_at("total") == "70.00"
    expect root.get("/customers/{newcomer}/statements/2027-02").status() == 404
    for month in ["0000-01", "9999-12"] {
      expect root.get("/credits/{month}").json_at("total") == "0.00"
    }
  })
}

test "an open failure is charged up to now, unless it's retracted" with scenarios {
  with_server(() => {
    root = set_up_shop()
    _ = add_customer(root)
    id = root.post("/failures", `{"component":"db"}`).text_at("id")
    wait(39m + 30s)
    expect root.get("/credits/2027-03").json_at("total") == "15.00"
    _ = root.post("/failures/{id}/retract", "")
    expect root.get("/credits/2027-03").json_at("total") == "0.00"
  })
}

test "adding a partner doesn't undo an earlier charge" with scenarios {
  with_server(() => {
    root = set_up_shop()
    _ = add_customer(root)
    report_failure(root, "db", "03-01T08:00", "03-01T08:40")
    expect root.put("/plans/shop", `{"needs":[["db","web-1"]]}`).status() == 200
    expect root.get("/credits/2027-03").json_at("total") == "15.00"
  })
}

test "statements and credits agree with the model" (seed: u64) {
  var rng = random.new(seed)
  world = model.some_world(edit rng)
  (state, now) = (world.stored(), model.second_at(world.now))
  for month in Month.all {
    var total = 0
    listed = credits(state, month.year_month(), now)
    for at, client in world.clients {
      found = statement(state, "{at}", month.year_month(), now)
      expect (found is none) == (client.first_hour >= month.end_hour)
      actual = found else continue
      affected = world.downtime(client, month, world.now, with_excuses: false)
      charged = world.downtime(client, month, world.now, with_excuses: true)
      expect actual.affected_seconds.units == affected and sum_of(actual.affected) == affected
      expect actual.charged_seconds.units == charged and sum_of(actual.charged) == charged

      cents = 100 * (charged.ceil_div(60_00) - client.allowance).clamp(0, 500)
      expect actual.credit.units == cents
      expect listed.items.filter(item => item.customer == "{at}").sum(item => item.credit.units)
        == cents
      total += cents
    }

    expect listed.total.units == total
  }
}

fn sum_of(parts: [Period]) -> Int {
  parts.sum(part => (part.end.moment() - part.start.moment()).seconds() * part.percent)
}
