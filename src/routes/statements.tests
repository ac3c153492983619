import random
import server/scenarios { power_loss, start, wait }
import ../model { Stretch }
import ../scenes {
  add_customer, amendment_json, figures, report_failure, set_up_shop, usual_terms, with_server,
}

test "a statement shows when the customer was affected, and survives a power loss" with scenarios {
  with_server(() => {
    root = set_up_shop()
    acme = add_customer(root)
    _ = add_customer(root, Terms { ..usual_terms, allowance_minutes: 35 })
    _ = report_failure(root, "web-1", "2027-02-10T09:00", "2027-02-10T12:00")
    _ = report_failure(root, "db", "2027-02-10T10:00", "2027-02-10T10:30")
    _ = report_failure(root, "web-2", "2027-02-10T10:20", "2027-02-10T10:40", percent: 50)
    power_loss()
    start([])

    reply = root.get("/customers/{acme}/statements/2027-02")
    expect reply.json_at("charged.0")
      == `{"start":"2027-02-10T10:00:00Z","end":"2027-02-10T10:30:00Z","percent":100}`
    expect reply.json_at("charged.1")
      == `{"start":"2027-02-10T10:30:00Z","end":"2027-02-10T10:40:00Z","percent":50}`
    expect json.decode<StatementView>(reply.body)
      is StatementView { charged_seconds: 2100, remaining_seconds: -300, .. }

    owed = json.decode<CreditsView>(root.get("/credits/2027-02").body)
    expect owed.total == 7.50 and owed.items.map(item => item.customer) == [acme]
  })
}

test "a failure is split between months, each under its own terms" with scenarios {
  with_server(() => {
    root = set_up_shop()
    (acme, newcomer) = (add_customer(root), add_customer(root, first_day: "2027-03-01"))
    dearer = Terms { ..usual_terms, credit_per_minute: 2 }
    _ = root.post("/customers/{acme}/amendments", amendment_json("2027-03", dearer))
    _ = report_failure(root, "db", "2027-02-28T23:20", "2027-03-01T00:50")
    expect root.get("/credits/2027-02").json_at("total") == "15.00"
    expect root.get("/credits/2027-03").json_at("total") == "70.00"
    expect root.get("/customers/{newcomer}/statements/2027-02").status() == 404
    for month in ["0000-01", "9999-12"] {
      expect root.get("/credits/{month}").json_at("total") == "0.00"
    }
  })
}

test "an open failure is charged up to now, unless it's retracted" with scenarios {
  with_server(() => {
    root = set_up_shop()
    _ = add_customer(root)
    id = report_failure(root, "db").text_at("id")
    wait(39m + 30s)
    expect root.get("/credits/2027-03").json_at("total") == "15.00"
    _ = root.post("/failures/{id}/retract", "")
    expect root.get("/credits/2027-03").json_at("total") == "0.00"
  })
}

test "adding a partner doesn't undo an earlier charge" with scenarios {
  with_server(() => {
    root = set_up_shop()
    _ = add_customer(root)
    _ = report_failure(root, "db", "2027-03-01T08:00", "2027-03-01T08:40")
    expect root.put("/plans/shop", `{"needs":[["db","web-1"]]}`).status() == 200
    expect root.get("/credits/2027-03").json_at("total") == "15.00"
  })
}

test "a second over the allowance, at the very end of a month, is a minute's credit"
    with scenarios {
  with_server(() => {
    root = set_up_shop()
    acme = add_customer(root, Terms { ..usual_terms, allowance_minutes: 0 })
    _ = report_failure(root, "db", "2027-02-28T23:59:59.9", "2027-03-01T00:01:00.9")
    for (month, seconds) in [("2027-02", "1.00"), ("2027-03", "60.00")] {
      expect figures(root, acme, month).charged == seconds
      expect root.get("/credits/{month}").json_at("total") == "1.50"
    }
  })
}

test "statements and credits agree with the model" (seed: u64) {
  var rng = random.new(seed)
  for _ in 0..5 {
    world = model.some_world(edit rng)
    for month in world.months { expect_as_modeled(world, month) }
  }
}

fn expect_as_modeled(world: model.World, month: model.Month) {
  state = world.stored()
  var owed = List<CreditorView>()
  for at, client in world.clients {
    found = Statement.at(state, "{at}", month.name, world.now)
    expect (found is not none) == client.is_served_in(month)
    actual = statement_view(found else continue)

    deal = client.deal(month)
    affected = world.losses(client, month, world.now, :affected)
    charged = world.losses(client, month, world.now, :charged)
    total = model.total(charged)
    expect actual.terms == deal.stored()
    expect stretches(actual.affected) == affected and stretches(actual.charged) == charged
    expect actual.affected_seconds.units == model.total(affected)
    expect actual.excused_seconds.units == model.total(affected) - total
    expect actual.charged_seconds.units == total
    expect actual.remaining_seconds.units == deal.allowance * 60_00 - total
    expect actual.credit.units == deal.cents_owed(total)
    expect actual.issued == 0 and actual.due == actual.credit
    if actual.credit > 0 {
      owed.push(CreditorView {
        customer: "{at}",
        name: "Acme",
        allowance_minutes: deal.allowance,
        charged_seconds: actual.charged_seconds,
        credit: actual.credit,
        issued: 0,
        due: actual.credit,
      })
    }
  }

  listed = credits_view(state, month.name, Credits.at(state, month.name, world.now))
  expect listed.items == owed.sorted_by(item => -item.credit.units)
  expect listed.total == owed.sum(item => item.credit)
  expect listed.payable == listed.total and not listed.settled
}

fn stretches(parts: [Period]) -> List<Stretch> {
  parts.map(part => Stretch {
    start: part.start.moment().seconds(),
    end: part.end.moment().seconds(),
    percent: part.percent,
  })
}
