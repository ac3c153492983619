import random
import tasks
import server/scenarios
import ./customer { Terms }
import ./model
import ./scenes { add_customer, book, report_failure, set_up_shop, usual_terms, with_server }

test "late maintenance may use up the allowance, but no more" with scenarios {
  with_server(() => {
    root = set_up_shop()
    acme = add_customer(root)
    _ = add_customer(root, Terms { ..usual_terms, allowance_minutes: 31 })
    report_failure(root, "db", "03-01T08:00", "03-01T08:10")
    expect book(root, ["db"], "03-01T12:00", "03-01T12:10").status() == 201

    refusal = book(root, ["db"], "03-01T14:00", "03-01T14:11")
    expect refusal.status() == 409 and refusal.int_at("count") == 1
    expect refusal.text_at("overspent.0.customer") == acme
    expect refusal.json_at("overspent.0.forecast_seconds") == "1860.00"
    expect book(root, ["db"], "03-01T14:00", "03-01T14:10").status() == 201
  })
}

test "maintenance that costs nothing is accepted when the allowance is gone" with scenarios {
  with_server(() => {
    root = set_up_shop()
    _ = add_customer(root)
    report_failure(root, "db", "03-01T06:00", "03-01T08:00")
    expect book(root, ["db"], "03-05T00:00", "03-05T06:00").status() == 201
    expect book(root, ["web-1"], "03-01T10:00", "03-01T16:00").status() == 201
    expect book(root, ["web-2"], "03-01T15:59", "03-01T18:00").status() == 409
    expect book(root, ["web-2"], "03-01T16:00", "03-01T18:00").status() == 201
  })
}

test "a partner that's failing isn't counted on, whatever else is down" with scenarios {
  with_server(() => {
    root = set_up_shop()
    _ = add_customer(root)
    partner = root.post("/failures", `{"component":"web-1"}`).text_at("id")
    _ = root.post("/failures", `{"component":"db"}`)
    expect book(root, ["web-2"], "03-01T10:00", "03-01T11:00").status() == 409
    expect book(root, ["db"], "03-01T10:00", "03-01T11:00").status() == 409
    expect book(root, ["web-1"], "03-01T12:00", "03-01T13:00").status() == 201
    _ = root.post("/failures/{partner}/end", `{}`)
    expect book(root, ["web-2"], "03-01T10:00", "03-01T11:00").status() == 201
  })
}

test "a window that crosses months has to fit in each" with scenarios {
  with_server(() => {
    root = set_up_shop()
    _ = add_customer(root, Terms { ..usual_terms, notice_hours: 60 * 24 })
    expect book(root, ["db"], "03-31T23:30", "04-01T00:31").text_at("overspent.0.month")
      == "2027-04"
    expect book(root, ["db"], "03-31T23:29", "04-01T00:30").text_at("overspent.0.month")
      == "2027-03"
    expect book(root, ["db"], "03-31T23:30", "04-01T00:30").status() == 201

    far_off =
      `{"components":["db"],"starts_at":"9999-12-31T00:00:00Z","ends_at":"9999-12-31T23:59:59Z"}`
    expect root.post("/maintenance", far_off).status() == 201
  })
}

test "a customer counts from their first day to their last" with scenarios {
  with_server(() => {
    root = set_up_shop()
    visitor = add_customer(root, Terms { ..usual_terms, allowance_minutes: 0 }, "2027-03-02")
    _ = root.put("/customers/{visitor}/last-day", `{"last_day":"2027-03-02"}`)
    expect book(root, ["db"], "03-01T23:00", "03-02T00:00").status() == 201
    expect book(root, ["db"], "03-02T00:00", "03-02T00:01").status() == 409
    expect book(root, ["db"], "03-02T23:59", "03-03T00:00").status() == 409
    expect book(root, ["db"], "03-03T00:00", "03-03T01:00").status() == 201
  })
}

test "an excused window can't be canceled from under late work" with scenarios {
  with_server(() => {
    root = set_up_shop()
    _ = add_customer(root)
    cover = book(root, ["db"], "03-03T10:00", "03-03T12:00").text_at("id")
    scenarios.wait(5h)
    late = book(root, ["db"], "03-03T10:00", "03-03T11:00").text_at("id")
    expect root.post("/maintenance/{cover}/cancel", "").text_at("error") == "over_allowance"
    expect root.get("/maintenance").json_at("items.1.canceled") == "false"
    for id in [late, cover] {
      expect root.post("/maintenance/{id}/cancel", "").status() == 200
    }
  })
}

test "engineers who book at once can't both spend the same allowance" with scenarios {
  with_server(() => {
    root = set_up_shop()
    _ = add_customer(root)
    statuses = simulate(only: [], () => {
      tasks.map_index(3, i => book(root, ["db"], "03-01T1{i}:00", "03-01T1{i}:20").status())
    })

    expect statuses.sorted() == [201, 409, 409]
  })
}

test "refusals agree with the model" (seed: u64) {
  var rng = random.new(seed)
  var world = model.some_world(edit rng)

  // The model doesn't forecast open failures, which a scene above covers.
  for edit report in world.reports { report.end = report.end else world.now }

  job = world.some_new_job(edit rng)
  booked = model.World { ..world, jobs: world.jobs + [job] }
  for change in Change.all {
    (from, to) = if change is :announcing { (world, booked) } else { (booked, world) }
    var expected = List<(Text, YearMonth, Int)>()
    for at, client in world.clients {
      for month in world.months {
        (before, after) = (from.forecast(client, month), to.forecast(client, month))
        if after > before and after > client.deal(month).allowance * 60_00 {
          expected.push(("{at}", month.name, after))
        }
      }
    }

    actual = overspends(world.stored(), change, job.stored(), world.now)
    expect actual.map(over => (over.account.id, over.account.month, over.forecast)).sorted()
      == expected
  }
}
