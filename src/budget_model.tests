// Compares the refusals of bookings, extensions and cancellations with the slow model's.
import random
import ./budget { announce, cancel, extend }
import ./forecast { Overspend }
import ./model

test "refusals agree with the model" (seed: u64) {
  var rng = random.new(seed)
  world = model.some_world(edit rng)
  expect_as_modeled(world, world.some_new_job(edit rng))
}

test "refusals agree with the model while several partners are failing" (seed: u64) {
  var rng = random.new(seed)
  for _ in 0..4 {
    (world, job) = model.some_failing_world(edit rng)
    expect_as_modeled(world, job)
  }
}

test "refusals agree with the model when other work is in the window" (seed: u64) {
  var rng = random.new(seed)
  for _ in 0..4 {
    (world, job) = model.some_covered_world(edit rng)
    expect_as_modeled(world, job)
  }
}

// Some of the jobs are already canceled, and some are named twice.
test "refusals of several cancellations at once agree with the model" (seed: u64) {
  var rng = random.new(seed)
  for _ in 0..4 {
    (world, cover) = model.some_covered_world(edit rng)
    more = List.filled_by(rng.below(4), _ => {
      model.Job { ..world.some_new_job(edit rng), announced: cover.announced }
    })

    from = model.World { ..world, jobs: world.jobs + [cover] + more }
    var to = copy from, ids = List<Text>(), dropped = List<model.Job>()
    for _ in 0..2 + rng.below(4) {
      at = rng.below(to.jobs.size)
      job = to.jobs[at]
      if job.start < world.now { continue }
      ids.push("{at}")
      if job.really_ends > job.start { dropped.push(job) }
      to.jobs[at].really_ends = job.start
    }

    var state = from.stored()
    refusal = cancel(edit state, ids, world.now)
    expected = if refusal.is_empty() { to } else { from }
    expect state.maintenance.all().to_list() == expected.stored().maintenance.all().to_list()

    // A component of one isn't a partner of another.
    as_one = model.Job { ..cover, components: dropped.flat_map(job => job.components) }
    left = dropped.flat_map(job => to.jobs_during(job))
    expect not left.is_empty() or refusal.is_empty()
    expect_refusal_as_modeled(refusal, from, to, [as_one] + left, world.now)
  }
}

// The job is under way or still to come, and may have been extended before.
test "refusals of an extension agree with the model" (seed: u64) {
  var rng = random.new(seed)
  plain = model.some_world(edit rng)
  worlds = [
    (plain, plain.some_new_job(edit rng)),
    model.some_failing_world(edit rng),
    model.some_covered_world(edit rng),
  ]

  for (world, new) in worlds {
    var job = model.Job { ..new, announced: world.now - 86_400 * rng.below(3) }
    if rng.below(2) == 0 { job.start = job.announced }
    for _ in 0..2 {
      longer = world.some_extension(edit rng, job)
      expect_extension_as_modeled(world, job, longer)
      job = longer
    }
  }
}

fn expect_extension_as_modeled(world: model.World, job: model.Job, longer: model.Job) {
  from = model.World { ..world, jobs: world.jobs + [job] }
  to = model.World { ..world, jobs: world.jobs + [longer] }
  var state = from.stored()
  refusal = extend(edit state, "{world.jobs.size}", job.stored(), longer.end, world.now)
  expected = if refusal.is_empty() { to } else { from }
  expect state.maintenance.all().to_list() == expected.stored().maintenance.all().to_list()
  expect_refusal_as_modeled(refusal, from, to, [longer], job.end)
}

// A client's position in the world, and their forecast.
type Overspent = (Int, Int)

fn expect_as_modeled(world: model.World, job: model.Job) {
  booked = model.World { ..world, jobs: world.jobs + [job] }
  id = "{world.jobs.size}"
  for is_new in [true, false] {
    (from, to) = if is_new { (world, booked) } else { (booked, world) }
    var state = from.stored()
    refusal = if is_new {
      announce(edit state, id, job.stored(), world.now)
    } else {
      cancel(edit state, [id], world.now)
    }

    is_booked = state.maintenance.get(id) == job.stored()
    expect is_booked == (is_new == refusal.is_empty())
    jobs: List<model.Job> = if is_new { [job] } else { [job] + world.jobs_during(job) }
    expect_refusal_as_modeled(refusal, from, to, jobs, job.start)
  }
}

// The change has to allow for the partners that the jobs have at this second.
fn expect_refusal_as_modeled(
  refusal: [Overspend],
  from: model.World,
  to: model.World,
  jobs: [model.Job],
  second: Int,
) {
  expect refusal.all(over => from.months.any(month => month.name == over.account.month))
  for month in from.months {
    by_outlook =
      from.outlooks(jobs, second, month).map(lasting => modeled(from, to, month, lasting))
    actual = refusal
      .filter(over => over.account.month == month.name)
      .map(over => (over.account.id.to_int() else panic("an id is a position"), over.forecast))
      .sorted()
    expect_reported(from, month, by_outlook, actual)
  }
}

fn modeled(
  from: model.World,
  to: model.World,
  month: model.Month,
  lasting: [Size],
) -> List<Overspent> {
  var found = List<Overspent>()
  for at, client in from.clients {
    after = to.forecast(client, month, lasting)
    if after > client.deal(month).allowance * 60_00
        and after > from.forecast(client, month, lasting) {
      found.push((at, after))
    }
  }

  found
}

// A refusal lists those who are overspent if every failure ends now. If nobody is, then for each
// plan and notice, it lists those who are overspent in one of the outlooks where anybody is.
fn expect_reported(
  world: model.World,
  month: model.Month,
  by_outlook: [List<Overspent>],
  actual: [Overspent],
) {
  if not by_outlook[0].is_empty() {
    expect actual == by_outlook[0]
    return
  }

  cohorts = world.clients.map(client => (client.deal(month).plan, client.deal(month).notice))
  for cohort in cohorts {
    reported = actual.filter(over => cohorts[over.0] == cohort)
    possible = by_outlook
      .map(found => found.filter(over => cohorts[over.0] == cohort))
      .filter(found => not found.is_empty())
    expect if possible.is_empty() { reported.is_empty() } else { possible.has(reported) }
  }
}
