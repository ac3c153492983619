// Tests, through the server, which changes to the schedule fit the allowances.
import json
import random
import tasks
import server/scenarios
import ./customer { Terms }
import ./scenes {
  add_customer, book, cancel_with, extend_to, logged_in, report_failure, set_clock, set_up_january,
  set_up_shop, usual_terms, with_server,
}

test "late maintenance may use up the allowance, but no more" with scenarios {
  with_server(() => {
    root = set_up_shop()
    acme = add_customer(root)
    _ = add_customer(root, Terms { ..usual_terms, allowance_minutes: 31 })
    _ = report_failure(root, "db", "2027-03-01T08:00", "2027-03-01T08:10")
    expect book(root, ["db"], "2027-03-01T12:00", "2027-03-01T12:10").status() == 201

    refusal = book(root, ["db"], "2027-03-01T14:00", "2027-03-01T14:11")
    expect refusal.status() == 409 and refusal.int_at("count") == 1
    expect refusal.text_at("overspent.0.customer") == acme
    expect refusal.json_at("overspent.0.forecast_seconds") == "1860.00"
    expect book(root, ["db"], "2027-03-01T14:00", "2027-03-01T14:10").status() == 201
  })
}

test "maintenance that costs nothing is accepted when the allowance is gone" with scenarios {
  with_server(() => {
    root = set_up_shop()
    _ = add_customer(root)
    _ = report_failure(root, "db", "2027-03-01T06:00", "2027-03-01T08:00")
    expect book(root, ["db"], "2027-03-05T00:00", "2027-03-05T06:00").status() == 201
    expect book(root, ["web-1"], "2027-03-01T10:00", "2027-03-01T16:00").status() == 201
    expect book(root, ["web-2"], "2027-03-01T15:59", "2027-03-01T18:00").status() == 409
    expect book(root, ["web-2"], "2027-03-01T16:00", "2027-03-01T18:00").status() == 201
  })
}

test "a partner that's failing isn't counted on, whatever else is down" with scenarios {
  with_server(() => {
    root = set_up_shop()
    _ = add_customer(root)
    partner = report_failure(root, "web-1").text_at("id")
    _ = report_failure(root, "db")
    expect book(root, ["web-2"], "2027-03-01T10:00", "2027-03-01T11:00").status() == 409
    expect book(root, ["db"], "2027-03-01T10:00", "2027-03-01T11:00").status() == 409
    expect book(root, ["web-1"], "2027-03-01T12:00", "2027-03-01T13:00").status() == 201
    _ = root.post("/failures/{partner}/end", `{}`)
    expect book(root, ["web-2"], "2027-03-01T10:00", "2027-03-01T11:00").status() == 201
  })
}

test "another plan's failing partner doesn't hide what work would cost" with scenarios {
  with_server(() => {
    root = set_up_shop()
    acme = add_customer(root)
    _ = root.put("/plans/blog", `{"needs":[["web-2","db"]]}`)
    _ = add_customer(root, Terms { ..usual_terms, plan: "blog", allowance_minutes: 600 })

    // If db comes back and web-1 doesn't, the hour's work takes the shop down.
    for name in ["web-1", "db"] { _ = report_failure(root, name) }
    refusal = book(root, ["web-2"], "2027-03-01T10:00", "2027-03-01T11:00")
    expect refusal.status() == 409 and refusal.int_at("count") == 1
    expect refusal.text_at("overspent.0.customer") == acme
    expect book(root, ["web-2"], "2027-03-01T10:00", "2027-03-01T10:20").status() == 201
  })
}

test "one failing partner doesn't hide another in the same plan" with scenarios {
  with_server(() => {
    root = set_up_shop()
    _ = root.put("/plans/shop", `{"needs":[["web-1","web-2"],["web-2","db"],["db"]]}`)
    _ = add_customer(root)
    _ = report_failure(root, "db")
    expect book(root, ["web-2"], "2027-03-01T10:00", "2027-03-01T11:00").status() == 201
    _ = report_failure(root, "web-1")
    expect book(root, ["web-2"], "2027-03-01T12:00", "2027-03-01T12:01").status() == 409
  })
}

test "work that has a working partner is accepted while many others are failing" with scenarios {
  with_server(() => {
    root = set_up_shop()
    _ = add_customer(root)
    racks = List.filled_by(10, at => "rack-{at}")
    for name in racks { _ = root.put("/components/{name}", `{}`) }
    needs: List<List<Text>> =
      [["web-1", "web-2"] + racks] + List.filled_by(5, pair => copy racks[2 * pair..2 * pair + 2])
    expect root.put("/plans/shop", json.object().put("needs", needs).finish()).status() == 200
    for name in racks { _ = report_failure(root, name, percent: 10) }
    expect book(root, ["web-1"], "2027-03-01T10:00", "2027-03-01T11:00").status() == 201
  })
}

test "a single failing partner with many reports doesn't get work refused" with scenarios {
  with_server(() => {
    root = set_up_shop()
    _ = add_customer(root)
    expect book(root, ["web-1"], "2027-03-01T10:00", "2027-03-01T12:00").status() == 201
    for percent in 91..=99 { _ = report_failure(root, "web-2", percent: percent) }

    // This adds nothing, since web-1 is out of service by then.
    expect book(root, ["web-1"], "2027-03-01T10:30", "2027-03-01T11:30").status() == 201
    expect book(root, ["web-1"], "2027-03-01T11:30", "2027-03-01T12:30").status() == 409
  })
}

test "a component that's no longer a partner is taken to recover" with scenarios {
  with_server(() => {
    root = set_up_shop()
    _ = add_customer(root)
    _ = root.put("/plans/shop", `{"needs":[["web-1"],["web-2"]]}`)
    _ = report_failure(root, "web-1", percent: 1)
    expect book(root, ["web-2"], "2027-03-01T10:00", "2027-03-01T10:20").status() == 201
  })
}

test "a window that crosses months has to fit in each" with scenarios {
  with_server(() => {
    root = set_up_shop()
    _ = add_customer(root, Terms { ..usual_terms, notice_hours: 60 * 24 })
    expect book(root, ["db"], "2027-03-31T23:30", "2027-04-01T00:31").text_at("overspent.0.month")
      == "2027-04"
    expect book(root, ["db"], "2027-03-31T23:29", "2027-04-01T00:30").text_at("overspent.0.month")
      == "2027-03"
    expect book(root, ["db"], "2027-03-31T23:30", "2027-04-01T00:30").status() == 201
    expect book(root, ["db"], "9999-12-31T00:00", "9999-12-31T23:59:59").status() == 201
  })
}

test "a customer counts from their first day to their last" with scenarios {
  with_server(() => {
    root = set_up_shop()
    visitor = add_customer(root, Terms { ..usual_terms, allowance_minutes: 0 }, "2027-03-02")
    _ = root.put("/customers/{visitor}/last-day", `{"last_day":"2027-03-02"}`)
    expect book(root, ["db"], "2027-03-01T23:00", "2027-03-02T00:00").status() == 201
    expect book(root, ["db"], "2027-03-02T00:00", "2027-03-02T00:01").status() == 409
    expect book(root, ["db"], "2027-03-02T23:59", "2027-03-03T00:00").status() == 409
    expect book(root, ["db"], "2027-03-03T00:00", "2027-03-03T01:00").status() == 201
  })
}

test "an excused window can't be canceled from under late work" with scenarios {
  with_server(() => {
    root = set_up_shop()
    _ = add_customer(root)
    cover = book(root, ["db"], "2027-03-03T10:00", "2027-03-03T12:00").text_at("id")
    scenarios.wait(5h)
    late = book(root, ["db"], "2027-03-03T10:00", "2027-03-03T11:00").text_at("id")
    expect root.post("/maintenance/{cover}/cancel", "").text_at("error") == "over_allowance"
    expect root.get("/maintenance").json_at("items.1.canceled") == "false"
    for id in [late, cover] {
      expect root.post("/maintenance/{id}/cancel", "").status() == 200
    }
  })
}

test "a window can't be canceled from under work whose partner is failing" with scenarios {
  with_server(() => {
    (root, acme) = set_up_january()
    _ = report_failure(root, "web-2")
    expect book(root, ["web-1"], "2027-01-09T12:00", "2027-01-09T15:00").status() == 409
    cover = book(root, ["web-1", "web-2"], "2027-01-09T12:00", "2027-01-09T15:00").text_at("id")
    inside = book(root, ["web-1"], "2027-01-09T12:00", "2027-01-09T15:00").text_at("id")

    refusal = root.post("/maintenance/{cover}/cancel", "")
    expect refusal.status() == 409 and refusal.text_at("error") == "over_allowance"
    expect refusal.int_at("count") == 1 and refusal.text_at("overspent.0.customer") == acme
    expect refusal.text_at("overspent.0.month") == "2027-01"
    expect refusal.json_at("overspent.0.forecast_seconds") == "10800.00"
    expect root.get("/maintenance").json_at("items.1.canceled") == "false"
    for id in [inside, cover] {
      expect root.post("/maintenance/{id}/cancel", "").status() == 200
    }
  })
}

test "the work that a cancellation leaves may use up the allowance, but no more" with scenarios {
  (end, status) = each(("12:30:00", 200), ("12:30:01", 409))
  with_server(() => {
    (root, _) = set_up_january()
    _ = report_failure(root, "web-2")
    cover = book(root, ["web-1", "web-2"], "2027-01-09T12:00", "2027-01-09T15:00").text_at("id")
    expect book(root, ["web-1"], "2027-01-09T12:00", "2027-01-09T{end}").status() == 201
    expect root.post("/maintenance/{cover}/cancel", "").status() == status
  })
}

test "a window with no other work in it can be canceled while its component is down"
    with scenarios {
  with_server(() => {
    (root, _) = set_up_january()
    _ = report_failure(root, "db")
    id = book(root, ["db"], "2027-01-09T12:00", "2027-01-09T15:00").text_at("id")
    expect root.post("/maintenance/{id}/cancel", "").status() == 200
  })
}

// The jobs are booked and extended with less and less notice, so they come to cover each other.
test "all the work that's booked can be called off, whatever is failing" (seed: u64)
    with scenarios {
  with_server(() => {
    var rng = random.new(seed), ids = List<Text>()
    (root, _) = set_up_january()
    crews: List<List<Text>> = [["db"], ["web-1"], ["web-2"], ["web-1", "web-2"], ["db", "web-1"]]
    for hour in ["08T09", "08T12", "08T15"] {
      set_clock("2027-01-{hour}:00")
      for _ in 0..3 {
        (day, from) = (["2027-01-10", "2027-01-10", "2027-02-10"][rng.below(3)], 10 + rng.below(5))
        reply = book(root, crews[rng.below(5)], "{day}T{from}:00", "{day}T{from + 3}:00")
        if reply.status() == 201 { ids.push(reply.text_at("id")) }
      }

      _ = extend_to(root, ids[rng.below(ids.size)], "2027-01-10T{15 + rng.below(5)}:00")
    }

    for name in ["db", "web-1", "web-2"] {
      if rng.below(2) == 0 { _ = report_failure(root, name, percent: 1 + rng.below(100)) }
    }

    rng.shuffle(edit ids)
    expect cancel_with(root, ids[0], ids[1..]).status() == 200
    expect not root.get("/maintenance").contains(`"canceled":false`)
  })
}

test "a window can't be canceled just as work is booked under its cover" with scenarios {
  with_server(() => {
    (root, _) = set_up_january()
    _ = report_failure(root, "web-2")
    cover = book(root, ["web-1", "web-2"], "2027-01-09T12:00", "2027-01-09T15:00").text_at("id")
    statuses = simulate(
      only: [],
      () => tasks.all(
        () => root.post("/maintenance/{cover}/cancel", "").status(),
        () => book(root, ["web-1"], "2027-01-09T12:00", "2027-01-09T15:00").status(),
      ),
    )

    expect statuses is (200, 409) | (409, 201)
  })
}

test "jobs are canceled together before work is booked under their cover, or not at all"
    with scenarios {
  with_server(() => {
    (root, _) = set_up_january()
    first = book(root, ["db"], "2027-01-09T12:00", "2027-01-09T15:00").text_at("id")
    second = book(root, ["db"], "2027-01-09T15:00", "2027-01-09T18:00").text_at("id")
    set_clock("2027-01-09T00:00")
    statuses = simulate(
      only: [],
      () => tasks.all(
        () => cancel_with(root, first, [second]).status(),
        () => book(root, ["db"], "2027-01-09T16:00", "2027-01-09T17:00").status(),
      ),
    )

    expect statuses is (200, 409) | (409, 201)
    expect root.get("/maintenance").body.count(`"canceled":true`)
      == if statuses.0 == 200 { 2 } else { 0 }
  })
}

test "what's booked or canceled survives a power loss, and what's refused doesn't" with scenarios {
  with_server(() => {
    root = set_up_shop()
    _ = add_customer(root)
    dropped = book(root, ["db"], "2027-03-01T10:00", "2027-03-01T10:30").text_at("id")
    for _ in 0..2 {
      expect root.post("/maintenance/{dropped}/cancel", "").status() == 200
    }

    kept = book(root, ["db"], "2027-03-01T11:00", "2027-03-01T11:30").text_at("id")
    expect book(root, ["db"], "2027-03-01T12:00", "2027-03-01T12:01").status() == 409
    scenarios.power_loss()
    scenarios.start([])

    saved = root.get("/maintenance")
    expect saved.int_at("items.size") == 2 and saved.text_at("items.0.id") == kept
    expect saved.json_at("items.1.canceled") == "true"
    expect book(root, ["db"], "2027-03-01T12:00", "2027-03-01T12:01").status() == 409
  })
}

test "engineers who book at once can't both spend the same allowance" with scenarios {
  with_server(() => {
    root = set_up_shop()
    _ = add_customer(root)
    statuses = simulate(only: [], () => {
      tasks.map_index(
        3,
        i => book(root, ["db"], "2027-03-01T1{i}:00", "2027-03-01T1{i}:20").status(),
      )
    })

    expect statuses.sorted() == [201, 409, 409]
  })
}

test "a late extension may use up the allowance, but no more" with scenarios {
  with_server(() => {
    (root, acme) = set_up_january()
    booked = book(root, ["db"], "2027-01-10T10:00", "2027-01-10T12:00")
    id = booked.text_at("id")
    set_clock("2027-01-10T11:00")
    admin = logged_in("root")

    refusal = extend_to(admin, id, "2027-01-10T12:30:01")
    expect refusal.status() == 409 and refusal.text_at("error") == "over_allowance"
    expect refusal.text_at("overspent.0.customer") == acme
    expect refusal.json_at("overspent.0.forecast_seconds") == "1801.00"
    expect admin.get("/maintenance").json_at("items") == "[{booked.body}]"
    expect extend_to(admin, id, "2027-01-10T12:30").status() == 200
    expect extend_to(admin, id, "2027-01-10T12:30:01").status() == 409
  })
}

test "an extension doesn't count on a partner that's failing or booked" with scenarios {
  with_server(() => {
    (root, _) = set_up_january()
    id = book(root, ["web-1"], "2027-01-06T12:00", "2027-01-06T13:00").text_at("id")
    expect book(root, ["web-2"], "2027-01-06T15:00", "2027-01-06T17:00").status() == 201
    expect extend_to(root, id, "2027-01-06T16:00").text_at("error") == "over_allowance"

    partner = report_failure(root, "web-2").text_at("id")
    expect extend_to(root, id, "2027-01-06T14:00").text_at("error") == "over_allowance"
    _ = root.post("/failures/{partner}/end", `{}`)
    expect extend_to(root, id, "2027-01-06T14:00").status() == 200
  })
}

test "an extension and a booking can't both spend the same allowance" with scenarios {
  with_server(() => {
    (root, _) = set_up_january()
    id = book(root, ["db"], "2027-01-06T12:00", "2027-01-06T12:05").text_at("id")
    statuses = simulate(
      only: [],
      () => tasks.all(
        () => extend_to(root, id, "2027-01-06T12:25").status(),
        () => book(root, ["db"], "2027-01-06T14:00", "2027-01-06T14:20").status(),
      ),
    )

    expect statuses is (200, 409) | (409, 201)
  })
}
