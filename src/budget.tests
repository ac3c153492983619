import json
import random
import tasks
import server/scenarios { TestClient }
import ./customer { NoticeHours, Terms }
import ./failure { LostPercent }
import ./plan { Plan }
import ./model
import ./scenes {
  add_customer, book, cancel_with, extend_to, logged_in, report_failure, set_clock, set_up_january,
  set_up_shop, usual_terms, with_server,
}
import ./samples { customer_on, failed, job_on, shop }

test "late maintenance may use up the allowance, but no more" with scenarios {
  with_server(() => {
    root = set_up_shop()
    acme = add_customer(root)
    _ = add_customer(root, Terms { ..usual_terms, allowance_minutes: 31 })
    _ = report_failure(root, "db", "2027-03-01T08:00", "2027-03-01T08:10")
    expect book(root, ["db"], "2027-03-01T12:00", "2027-03-01T12:10").status() == 201

    refusal = book(root, ["db"], "2027-03-01T14:00", "2027-03-01T14:11")
    expect refusal.status() == 409 and refusal.int_at("count") == 1
    expect refusal.text_at("overspent.0.customer") == acme
    expect refusal.json_at("overspent.0.forecast_seconds") == "1860.00"
    expect book(root, ["db"], "2027-03-01T14:00", "2027-03-01T14:10").status() == 201
  })
}

test "maintenance that costs nothing is accepted when the allowance is gone" with scenarios {
  with_server(() => {
    root = set_up_shop()
    _ = add_customer(root)
    _ = report_failure(root, "db", "2027-03-01T06:00", "2027-03-01T08:00")
    expect book(root, ["db"], "2027-03-05T00:00", "2027-03-05T06:00").status() == 201
    expect book(root, ["web-1"], "2027-03-01T10:00", "2027-03-01T16:00").status() == 201
    expect book(root, ["web-2"], "2027-03-01T15:59", "2027-03-01T18:00").status() == 409
    expect book(root, ["web-2"], "2027-03-01T16:00", "2027-03-01T18:00").status() == 201
  })
}

test "a partner that's failing isn't counted on, whatever else is down" with scenarios {
  with_server(() => {
    root = set_up_shop()
    _ = add_customer(root)
    partner = report_failure(root, "web-1").text_at("id")
    _ = report_failure(root, "db")
    expect book(root, ["web-2"], "2027-03-01T10:00", "2027-03-01T11:00").status() == 409
    expect book(root, ["db"], "2027-03-01T10:00", "2027-03-01T11:00").status() == 409
    expect book(root, ["web-1"], "2027-03-01T12:00", "2027-03-01T13:00").status() == 201
    _ = root.post("/failures/{partner}/end", `{}`)
    expect book(root, ["web-2"], "2027-03-01T10:00", "2027-03-01T11:00").status() == 201
  })
}

test "another plan's failing partner doesn't hide what work would cost" with scenarios {
  with_server(() => {
    root = set_up_shop()
    acme = add_customer(root)
    _ = root.put("/plans/blog", `{"needs":[["web-2","db"]]}`)
    _ = add_customer(root, Terms { ..usual_terms, plan: "blog", allowance_minutes: 600 })

    // If db comes back and web-1 doesn't, the hour's work takes the shop down.
    for name in ["web-1", "db"] { _ = report_failure(root, name) }
    refusal = book(root, ["web-2"], "2027-03-01T10:00", "2027-03-01T11:00")
    expect refusal.status() == 409 and refusal.int_at("count") == 1
    expect refusal.text_at("overspent.0.customer") == acme
    expect book(root, ["web-2"], "2027-03-01T10:00", "2027-03-01T10:20").status() == 201
  })
}

test "one failing partner doesn't hide another in the same plan" with scenarios {
  with_server(() => {
    root = set_up_shop()
    _ = root.put("/plans/shop", `{"needs":[["web-1","web-2"],["web-2","db"],["db"]]}`)
    _ = add_customer(root)
    _ = report_failure(root, "db")
    expect book(root, ["web-2"], "2027-03-01T10:00", "2027-03-01T11:00").status() == 201
    _ = report_failure(root, "web-1")
    expect book(root, ["web-2"], "2027-03-01T12:00", "2027-03-01T12:01").status() == 409
  })
}

test "work that has a working partner is accepted while many others are failing" with scenarios {
  with_server(() => {
    root = set_up_shop()
    _ = add_customer(root)
    racks = List.filled_by(10, at => "rack-{at}")
    for name in racks { _ = root.put("/components/{name}", `{}`) }
    needs: List<List<Text>> =
      [["web-1", "web-2"] + racks] + List.filled_by(5, pair => copy racks[2 * pair..2 * pair + 2])
    expect root.put("/plans/shop", json.object().put("needs", needs).finish()).status() == 200
    for name in racks { _ = report_failure(root, name, percent: 10) }
    expect book(root, ["web-1"], "2027-03-01T10:00", "2027-03-01T11:00").status() == 201
  })
}

test "a single failing partner with many reports doesn't get work refused" with scenarios {
  with_server(() => {
    root = set_up_shop()
    _ = add_customer(root)
    expect book(root, ["web-1"], "2027-03-01T10:00", "2027-03-01T12:00").status() == 201
    for percent in 91..=99 { _ = report_failure(root, "web-2", percent: percent) }

    // This adds nothing, since web-1 is out of service by then.
    expect book(root, ["web-1"], "2027-03-01T10:30", "2027-03-01T11:30").status() == 201
    expect book(root, ["web-1"], "2027-03-01T11:30", "2027-03-01T12:30").status() == 409
  })
}

test "work whose groups stay up or are excused is never refused, whatever is failing" (seed: u64) {
  var rng = random.new(seed)
  partners = List.filled_by(1 + rng.below(40), at => "b{at}")
  var groups = List.filled_by(rng.below(30), _ => {
    List.filled_by(1 + rng.below(3), _ => partners[rng.below(partners.size)])
  })

  // The job has `a` and `c`. `ok` covers for them, and the plan only needs `c` alone if the job
  // has had its notice.
  has_notice = rng.below(2) == 0
  groups.push(["a", "c", "ok"] + partners)
  if has_notice { groups.push(["c"]) }
  start = if has_notice { 48 * 3_600 } else { 60 }
  job = job_on(["a", "c"], start, start + 7_200)

  failures = List.filled_by(rng.below(60), _ => {
    (partners[rng.below(partners.size)], LostPercent(1 + rng.below(100)))
  })

  var state = shop(groups, failures)
  state.maintenance.put("earlier", job_on(["a", "c", "ok"], 0, start))
  expect announce(edit state, "new", job, 0).is_empty()
  expect cancel(edit state, ["new"], 0).is_empty()
}

// Only a partner's worst lasting report makes a difference. So each pair can be tried by itself,
// and that's few enough for the model's tests to cover.
test "work is accepted just if it fits with each of its partners' reports" (seed: u64) {
  var rng = random.new(seed)
  shapes: List<List<Text>> = [["a", "b"], ["a", "c", "ok"], ["b", "c"], ["b", "d"], ["d"]]
  groups = shapes.filter(_ => rng.below(3) == 0) + [["a", "b", "c"]]
  jobs = ["a", "a", "d"].map(component => {
    start = 1_200 * rng.below(3)
    job_on([component], Second(start), Second(start + 1_200 * (1 + rng.below(4))))
  })

  (b_count, c_count) = [(100, 1), (15, 15), (4, 50)][rng.below(3)]
  (of_b, of_c) = (some_reports(edit rng, "b", b_count), some_reports(edit rng, "c", c_count))
  expect is_accepted(groups, of_b + of_c, jobs)
    == of_b.all(b => of_c.all(c => is_accepted(groups, [b, c], jobs)))
}

fn some_reports(edit rng: random.Rng, component: Text, count: Size) -> List<(Text, LostPercent)> {
  List.filled_by(count, _ => (component, LostPercent(1 + rng.below(100))))
}

// Whether the first job is accepted, if the others are booked.
fn is_accepted(groups: [List<Text>], failures: [(Text, LostPercent)], jobs: [Maintenance]) -> Bool {
  var state = shop(groups, failures)
  for at, job in jobs[1..] { state.maintenance.put("{at}", job) }
  announce(edit state, "new", jobs[0], 0).is_empty()
}

// Work on `a` adds nothing, whichever of its 100 partners go on failing, but it takes a search to
// tell. It can only take the plan down if one of the `vital` groups stays down, which does that
// anyway. Those are made of the last partners.
fn masked_by(vital_count: Size, vital_size: Size) -> (List<List<Text>>, List<(Text, LostPercent)>) {
  partners = List.filled_by(100, at => "b{at}")
  vital = partners.last_items(vital_count * vital_size).chunks(vital_size).map(group => copy group)
  groups = vital + vital.map(group => group + ["a"]) + [partners + ["a", "ok"]]
  (groups, partners.map(name => (name, LostPercent(100))))
}

fn is_free_work_accepted(vital_count: Size, vital_size: Size) -> Bool {
  (groups, failures) = masked_by(vital_count, vital_size)
  is_accepted(groups, failures, [job_on(["a"], 0, 60)])
}

test "only the failures that could take a plan down count toward the search's limit" {
  expect is_free_work_accepted(vital_count: 1, vital_size: each(8, 9))
  expect is_free_work_accepted(vital_count: 4, vital_size: 2)
  expect not is_free_work_accepted(vital_count: 8, vital_size: 2)
}

test "a component that's no longer a partner is taken to recover" with scenarios {
  with_server(() => {
    root = set_up_shop()
    _ = add_customer(root)
    _ = root.put("/plans/shop", `{"needs":[["web-1"],["web-2"]]}`)
    _ = report_failure(root, "web-1", percent: 1)
    expect book(root, ["web-2"], "2027-03-01T10:00", "2027-03-01T10:20").status() == 201
  })
}

test "a window that crosses months has to fit in each" with scenarios {
  with_server(() => {
    root = set_up_shop()
    _ = add_customer(root, Terms { ..usual_terms, notice_hours: 60 * 24 })
    expect book(root, ["db"], "2027-03-31T23:30", "2027-04-01T00:31").text_at("overspent.0.month")
      == "2027-04"
    expect book(root, ["db"], "2027-03-31T23:29", "2027-04-01T00:30").text_at("overspent.0.month")
      == "2027-03"
    expect book(root, ["db"], "2027-03-31T23:30", "2027-04-01T00:30").status() == 201
    expect book(root, ["db"], "9999-12-31T00:00", "9999-12-31T23:59:59").status() == 201
  })
}

test "a customer counts from their first day to their last" with scenarios {
  with_server(() => {
    root = set_up_shop()
    visitor = add_customer(root, Terms { ..usual_terms, allowance_minutes: 0 }, "2027-03-02")
    _ = root.put("/customers/{visitor}/last-day", `{"last_day":"2027-03-02"}`)
    expect book(root, ["db"], "2027-03-01T23:00", "2027-03-02T00:00").status() == 201
    expect book(root, ["db"], "2027-03-02T00:00", "2027-03-02T00:01").status() == 409
    expect book(root, ["db"], "2027-03-02T23:59", "2027-03-03T00:00").status() == 409
    expect book(root, ["db"], "2027-03-03T00:00", "2027-03-03T01:00").status() == 201
  })
}

test "an excused window can't be canceled from under late work" with scenarios {
  with_server(() => {
    root = set_up_shop()
    _ = add_customer(root)
    cover = book(root, ["db"], "2027-03-03T10:00", "2027-03-03T12:00").text_at("id")
    scenarios.wait(5h)
    late = book(root, ["db"], "2027-03-03T10:00", "2027-03-03T11:00").text_at("id")
    expect root.post("/maintenance/{cover}/cancel", "").text_at("error") == "over_allowance"
    expect root.get("/maintenance").json_at("items.1.canceled") == "false"
    for id in [late, cover] {
      expect root.post("/maintenance/{id}/cancel", "").status() == 200
    }
  })
}

test "a window can't be canceled from under work whose partner is failing" with scenarios {
  with_server(() => {
    (root, acme) = set_up_january()
    _ = report_failure(root, "web-2")
    expect book(root, ["web-1"], "2027-01-09T12:00", "2027-01-09T15:00").status() == 409
    cover = book(root, ["web-1", "web-2"], "2027-01-09T12:00", "2027-01-09T15:00").text_at("id")
    inside = book(root, ["web-1"], "2027-01-09T12:00", "2027-01-09T15:00").text_at("id")

    refusal = root.post("/maintenance/{cover}/cancel", "")
    expect refusal.status() == 409 and refusal.text_at("error") == "over_allowance"
    expect refusal.int_at("count") == 1 and refusal.text_at("overspent.0.customer") == acme
    expect refusal.text_at("overspent.0.month") == "2027-01"
    expect refusal.json_at("overspent.0.forecast_seconds") == "10800.00"
    expect root.get("/maintenance").json_at("items.1.canceled") == "false"
    for id in [inside, cover] {
      expect root.post("/maintenance/{id}/cancel", "").status() == 200
    }
  })
}

test "the work that a cancellation leaves may use up the allowance, but no more" with scenarios {
  (end, status) = each(("12:30:00", 200), ("12:30:01", 409))
  with_server(() => {
    (root, _) = set_up_january()
    _ = report_failure(root, "web-2")
    cover = book(root, ["web-1", "web-2"], "2027-01-09T12:00", "2027-01-09T15:00").text_at("id")
    expect book(root, ["web-1"], "2027-01-09T12:00", "2027-01-09T{end}").status() == 201
    expect root.post("/maintenance/{cover}/cancel", "").status() == status
  })
}

test "a window with no other work in it can be canceled while its component is down"
    with scenarios {
  with_server(() => {
    (root, _) = set_up_january()
    _ = report_failure(root, "db")
    id = book(root, ["db"], "2027-01-09T12:00", "2027-01-09T15:00").text_at("id")
    expect root.post("/maintenance/{id}/cancel", "").status() == 200
  })
}

// The jobs are booked and extended with less and less notice, so they come to cover each other.
test "all the work that's booked can be called off, whatever is failing" (seed: u64)
    with scenarios {
  with_server(() => {
    var rng = random.new(seed), ids = List<Text>()
    (root, _) = set_up_january()
    crews: List<List<Text>> = [["db"], ["web-1"], ["web-2"], ["web-1", "web-2"], ["db", "web-1"]]
    for hour in ["08T09", "08T12", "08T15"] {
      set_clock("2027-01-{hour}:00")
      for _ in 0..3 {
        (day, from) = (["2027-01-10", "2027-01-10", "2027-02-10"][rng.below(3)], 10 + rng.below(5))
        reply = book(root, crews[rng.below(5)], "{day}T{from}:00", "{day}T{from + 3}:00")
        if reply.status() == 201 { ids.push(reply.text_at("id")) }
      }

      _ = extend_to(root, ids[rng.below(ids.size)], "2027-01-10T{15 + rng.below(5)}:00")
    }

    for name in ["db", "web-1", "web-2"] {
      if rng.below(2) == 0 { _ = report_failure(root, name, percent: 1 + rng.below(100)) }
    }

    rng.shuffle(edit ids)
    expect cancel_with(root, ids[0], ids[1..]).status() == 200
    expect not root.get("/maintenance").contains(`"canceled":false`)
  })
}

test "a window can't be canceled just as work is booked under its cover" with scenarios {
  with_server(() => {
    (root, _) = set_up_january()
    _ = report_failure(root, "web-2")
    cover = book(root, ["web-1", "web-2"], "2027-01-09T12:00", "2027-01-09T15:00").text_at("id")
    statuses = simulate(
      only: [],
      () => tasks.all(
        () => root.post("/maintenance/{cover}/cancel", "").status(),
        () => book(root, ["web-1"], "2027-01-09T12:00", "2027-01-09T15:00").status(),
      ),
    )

    expect statuses is (200, 409) | (409, 201)
  })
}

test "jobs are canceled together before work is booked under their cover, or not at all"
    with scenarios {
  with_server(() => {
    (root, _) = set_up_january()
    first = book(root, ["db"], "2027-01-09T12:00", "2027-01-09T15:00").text_at("id")
    second = book(root, ["db"], "2027-01-09T15:00", "2027-01-09T18:00").text_at("id")
    set_clock("2027-01-09T00:00")
    statuses = simulate(
      only: [],
      () => tasks.all(
        () => cancel_with(root, first, [second]).status(),
        () => book(root, ["db"], "2027-01-09T16:00", "2027-01-09T17:00").status(),
      ),
    )

    expect statuses is (200, 409) | (409, 201)
    expect root.get("/maintenance").body.count(`"canceled":true`)
      == if statuses.0 == 200 { 2 } else { 0 }
  })
}

test "what's booked or canceled survives a power loss, and what's refused doesn't" with scenarios {
  with_server(() => {
    root = set_up_shop()
    _ = add_customer(root)
    dropped = book(root, ["db"], "2027-03-01T10:00", "2027-03-01T10:30").text_at("id")
    for _ in 0..2 {
      expect root.post("/maintenance/{dropped}/cancel", "").status() == 200
    }

    kept = book(root, ["db"], "2027-03-01T11:00", "2027-03-01T11:30").text_at("id")
    expect book(root, ["db"], "2027-03-01T12:00", "2027-03-01T12:01").status() == 409
    scenarios.power_loss()
    scenarios.start([])

    saved = root.get("/maintenance")
    expect saved.int_at("items.size") == 2 and saved.text_at("items.0.id") == kept
    expect saved.json_at("items.1.canceled") == "true"
    expect book(root, ["db"], "2027-03-01T12:00", "2027-03-01T12:01").status() == 409
  })
}

test "engineers who book at once can't both spend the same allowance" with scenarios {
  with_server(() => {
    root = set_up_shop()
    _ = add_customer(root)
    statuses = simulate(only: [], () => {
      tasks.map_index(
        3,
        i => book(root, ["db"], "2027-03-01T1{i}:00", "2027-03-01T1{i}:20").status(),
      )
    })

    expect statuses.sorted() == [201, 409, 409]
  })
}

test "a late extension may use up the allowance, but no more" with scenarios {
  with_server(() => {
    (root, acme) = set_up_january()
    booked = book(root, ["db"], "2027-01-10T10:00", "2027-01-10T12:00")
    id = booked.text_at("id")
    set_clock("2027-01-10T11:00")
    admin = logged_in("root")

    refusal = extend_to(admin, id, "2027-01-10T12:30:01")
    expect refusal.status() == 409 and refusal.text_at("error") == "over_allowance"
    expect refusal.text_at("overspent.0.customer") == acme
    expect refusal.json_at("overspent.0.forecast_seconds") == "1801.00"
    expect admin.get("/maintenance").json_at("items") == "[{booked.body}]"
    expect extend_to(admin, id, "2027-01-10T12:30").status() == 200
    expect extend_to(admin, id, "2027-01-10T12:30:01").status() == 409
  })
}

test "an extension doesn't count on a partner that's failing or booked" with scenarios {
  with_server(() => {
    (root, _) = set_up_january()
    id = book(root, ["web-1"], "2027-01-06T12:00", "2027-01-06T13:00").text_at("id")
    expect book(root, ["web-2"], "2027-01-06T15:00", "2027-01-06T17:00").status() == 201
    expect extend_to(root, id, "2027-01-06T16:00").text_at("error") == "over_allowance"

    partner = report_failure(root, "web-2").text_at("id")
    expect extend_to(root, id, "2027-01-06T14:00").text_at("error") == "over_allowance"
    _ = root.post("/failures/{partner}/end", `{}`)
    expect extend_to(root, id, "2027-01-06T14:00").status() == 200
  })
}

test "an extension and a booking can't both spend the same allowance" with scenarios {
  with_server(() => {
    (root, _) = set_up_january()
    id = book(root, ["db"], "2027-01-06T12:00", "2027-01-06T12:05").text_at("id")
    statuses = simulate(
      only: [],
      () => tasks.all(
        () => extend_to(root, id, "2027-01-06T12:25").status(),
        () => book(root, ["db"], "2027-01-06T14:00", "2027-01-06T14:20").status(),
      ),
    )

    expect statuses is (200, 409) | (409, 201)
  })
}

test "refusals agree with the model" (seed: u64) {
  var rng = random.new(seed)
  world = model.some_world(edit rng)
  expect_as_modeled(world, world.some_new_job(edit rng))
}

test "refusals agree with the model while several partners are failing" (seed: u64) {
  var rng = random.new(seed)
  for _ in 0..4 {
    (world, job) = model.some_failing_world(edit rng)
    expect_as_modeled(world, job)
  }
}

test "refusals agree with the model when other work is in the window" (seed: u64) {
  var rng = random.new(seed)
  for _ in 0..4 {
    (world, job) = model.some_covered_world(edit rng)
    expect_as_modeled(world, job)
  }
}

// Some of the jobs are already canceled, and some are named twice.
test "refusals of several cancellations at once agree with the model" (seed: u64) {
  var rng = random.new(seed)
  for _ in 0..4 {
    (world, cover) = model.some_covered_world(edit rng)
    more = List.filled_by(rng.below(4), _ => {
      model.Job { ..world.some_new_job(edit rng), announced: cover.announced }
    })

    from = model.World { ..world, jobs: world.jobs + [cover] + more }
    var to = copy from, ids = List<Text>(), dropped = List<model.Job>()
    for _ in 0..2 + rng.below(4) {
      at = rng.below(to.jobs.size)
      job = to.jobs[at]
      if job.start < world.now { continue }
      ids.push("{at}")
      if job.really_ends > job.start { dropped.push(job) }
      to.jobs[at].really_ends = job.start
    }

    var state = from.stored()
    refusal = cancel(edit state, ids, world.now)
    expected = if refusal.is_empty() { to } else { from }
    expect state.maintenance.all().to_list() == expected.stored().maintenance.all().to_list()

    // A component of one isn't a partner of another.
    as_one = model.Job { ..cover, components: dropped.flat_map(job => job.components) }
    left = dropped.flat_map(job => to.jobs_during(job))
    expect not left.is_empty() or refusal.is_empty()
    expect_refusal_as_modeled(refusal, from, to, [as_one] + left, world.now)
  }
}

// The job is under way or still to come, and may have been extended before.
test "refusals of an extension agree with the model" (seed: u64) {
  var rng = random.new(seed)
  plain = model.some_world(edit rng)
  worlds = [
    (plain, plain.some_new_job(edit rng)),
    model.some_failing_world(edit rng),
    model.some_covered_world(edit rng),
  ]

  for (world, new) in worlds {
    var job = model.Job { ..new, announced: world.now - 86_400 * rng.below(3) }
    if rng.below(2) == 0 { job.start = job.announced }
    for _ in 0..2 {
      longer = world.some_extension(edit rng, job)
      expect_extension_as_modeled(world, job, longer)
      job = longer
    }
  }
}

fn expect_extension_as_modeled(world: model.World, job: model.Job, longer: model.Job) {
  from = model.World { ..world, jobs: world.jobs + [job] }
  to = model.World { ..world, jobs: world.jobs + [longer] }
  var state = from.stored()
  refusal = extend(edit state, "{world.jobs.size}", job.stored(), longer.end, world.now)
  expected = if refusal.is_empty() { to } else { from }
  expect state.maintenance.all().to_list() == expected.stored().maintenance.all().to_list()
  expect_refusal_as_modeled(refusal, from, to, [longer], job.end)
}

// A client's position in the world, and their forecast.
type Overspent = (Int, Int)

fn expect_as_modeled(world: model.World, job: model.Job) {
  booked = model.World { ..world, jobs: world.jobs + [job] }
  id = "{world.jobs.size}"
  for is_new in [true, false] {
    (from, to) = if is_new { (world, booked) } else { (booked, world) }
    var state = from.stored()
    refusal = if is_new {
      announce(edit state, id, job.stored(), world.now)
    } else {
      cancel(edit state, [id], world.now)
    }

    is_booked = state.maintenance.get(id) == job.stored()
    expect is_booked == (is_new == refusal.is_empty())
    jobs: List<model.Job> = if is_new { [job] } else { [job] + world.jobs_during(job) }
    expect_refusal_as_modeled(refusal, from, to, jobs, job.start)
  }
}

// The change has to allow for the partners that the jobs have at this second.
fn expect_refusal_as_modeled(
  refusal: [Overspend],
  from: model.World,
  to: model.World,
  jobs: [model.Job],
  second: Int,
) {
  expect refusal.all(over => from.months.any(month => month.name == over.account.month))
  for month in from.months {
    by_outlook =
      from.outlooks(jobs, second, month).map(lasting => modeled(from, to, month, lasting))
    actual = refusal
      .filter(over => over.account.month == month.name)
      .map(over => (over.account.id.to_int() else panic("an id is a position"), over.forecast))
      .sorted()
    expect_reported(from, month, by_outlook, actual)
  }
}

fn modeled(
  from: model.World,
  to: model.World,
  month: model.Month,
  lasting: [Size],
) -> List<Overspent> {
  var found = List<Overspent>()
  for at, client in from.clients {
    after = to.forecast(client, month, lasting)
    if after > client.deal(month).allowance * 60_00
        and after > from.forecast(client, month, lasting) {
      found.push((at, after))
    }
  }

  found
}

// A refusal lists those who are overspent if every failure ends now. If nobody is, then for each
// plan and notice, it lists those who are overspent in one of the outlooks where anybody is.
fn expect_reported(
  world: model.World,
  month: model.Month,
  by_outlook: [List<Overspent>],
  actual: [Overspent],
) {
  if not by_outlook[0].is_empty() {
    expect actual == by_outlook[0]
    return
  }

  cohorts = world.clients.map(client => (client.deal(month).plan, client.deal(month).notice))
  for cohort in cohorts {
    reported = actual.filter(over => cohorts[over.0] == cohort)
    possible = by_outlook
      .map(found => found.filter(over => cohorts[over.0] == cohort))
      .filter(found => not found.is_empty())
    expect if possible.is_empty() { reported.is_empty() } else { possible.has(reported) }
  }
}

// Each customer has a plan and a server of their own. They share two switches, one of which is
// failing, and a spare that stands in for any server.
fn dedicated_hosting(servers: [Text]) -> State {
  var state = shop([["switch-1"]], [("switch-2", 100)])
  for server in servers {
    state.plans.put(server, Plan([["switch-1", "switch-2"], [server, "spare"]]))
    state.customers.put(server, customer_on(Terms { ..usual_terms, plan: server }))
  }

  state
}

// In a test, CPU time is counted and not measured, so this doesn't depend on the machine.
fn is_accepted_within(cpu: Duration, state: State, job: Maintenance) -> Bool {
  tasks.isolated(limits: tasks.Limits { cpu: :total(cpu) }, () => {
    var own = copy state
    announce(edit own, "new", job, 60).is_empty()
  })
}

test "a booking for thousands of plans is quick while a partner is failing" {
  servers = List.filled_by(4_000, at => "server-{at}")
  var state = dedicated_hosting(servers)
  for server in servers { state.failures.put(server, failed(server, 0, 5)) }
  expect is_accepted_within(200ms, state, job_on(["switch-1"], 60, 120))
}

type Trouble = has_failed | is_failing | has_maintenance

// The limit is about twice what's needed, and a pass over every server for each plan exceeds it.
test "a booking's work is in proportion to the plans, whatever their servers have been through" {
  servers = List.filled_by(10_000, at => "server-{at}")
  trouble = each(Trouble.all)
  var state = dedicated_hosting(servers)
  for server in servers {
    match trouble {
      :has_failed => state.failures.put(server, failed(server, 0, 5))
      :is_failing => state.failures.put(server, failed(server, 0, none))
      :has_maintenance => state.maintenance.put(server, job_on([server], 600, 660))
    }
  }

  expect is_accepted_within(400ms, state, job_on(["switch-1", "spare"], 60, 120))
}

test "a cancellation's work is in proportion to the plans, even if each has a job in the window" {
  servers = List.filled_by(10_000, at => "server-{at}")
  var state = dedicated_hosting(servers)
  for server in servers { state.maintenance.put(server, job_on([server], 60, 120)) }
  job = job_on(["switch-1"], 60, 120)
  state.maintenance.put("dropped", job)
  expect tasks.isolated(limits: tasks.Limits { cpu: :total(400ms) }, () => {
    var own = copy state
    cancel(edit own, ["dropped"], 0).is_empty()
  })
}

test "a search that has given up isn't made again for every other plan" {
  (groups, failures) = masked_by(vital_count: 8, vital_size: 2)
  var state = shop(groups, failures)
  for at in 0..200 {
    state.customers.put("{at}", customer_on(Terms {
      ..usual_terms,
      notice_hours: NoticeHours(100 + at),
    }))
  }

  expect not is_accepted_within(2s, state, job_on(["a"], 60, 120))
}
