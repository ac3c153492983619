// Tests that a month reads all that bears on it, and little else.
import random
import tasks
import time
import server/scenarios
import ./budget
import ./maintenance { RecordedEnd }
import ./plan { Plan }
import ./scenes {
  acme_terms, add_customer, figures, report_failure, set_clock, set_up_january, set_up_shop, utc,
  with_server,
}
import ./spans { Second, Span }
import ./samples { customer_on, failed, job_on, shop }
import ./account { accounts_in }
import ./customer { Terms }
import ./statement { Statement }
import ./creditors { Credits }

fn at(when: Str) -> Second { time.Timestamp.parse(utc(when)).moment().seconds() }

fn month_named(name: Str) -> YearMonth { YearMonth.parse(name) else panic("that isn't a month") }

test "later reports don't put an old month's statement out of reach" {
  var state = shop()
  state.failures.put("outage", failed("db", at("2024-01-10T10:00"), at("2024-01-10T11:00")))
  february = at("2024-02-01T00:00")
  for minute in 0..20_000 {
    start = february + 60 * minute
    state.failures.put("{minute}", failed("web-1", start, start + 10))
  }

  expect tasks.isolated(limits: tasks.Limits { memory: 1 << 20 }, () => {
    Statement.at(state, "acme", month_named("2024-01"), at("2027-01-06T12:00"))?.standing.credit
  }) == 30
}

// Work that was booked for a second, and really ended at `end`.
fn overrun(component: Text, start: Second, end: Second) -> Maintenance {
  last = RecordedEnd { ended_at: end, ended_by: "eve", recorded_at: end }
  Maintenance { ..job_on([component], start, start + 1), outcome: :ended(last, []) }
}

// Anything from no time at all to several years.
fn some_length(edit rng: random.Rng) -> Int { rng.below(1 << rng.below(28)) }

// Adds a report or a job of any kind, which comes wholly before or wholly after the span.
fn add_outside(edit state: State, id: Text, span: Span, edit rng: random.Rng) {
  (gap, length) = (some_length(edit rng), 1 + some_length(edit rng))
  is_later = rng.below(2) == 0
  start = Second(if is_later { span.end + gap } else { span.start - gap - length })
  end = Second(start + length)
  open = failed("db", start, none)
  match rng.below(5) {
    0 => state.failures.put(id, failed("db", start, end))
    1 => state.failures.put(
      id,
      if is_later { open } else { Failure { ..open, retracted_by: "eve" } },
    )
    2 => state.maintenance.put(id, job_on(["db"], start, end))
    3 => state.maintenance.put(id, overrun("db", start, end))
    else =>
      state.maintenance.put(id, Maintenance { ..job_on(["db"], start, end), outcome: :canceled })
  }
}

// db was down for an hour in the month. Changes to the schedule gather the same books.
fn go_through(state: State, month: YearMonth) {
  Span { start, end } = spans.of_month(month)
  expect Statement.at(state, "acme", month, end)?.standing.credit == 30
  expect Credits.at(state, month, end).total == 30
}

// In a test, CPU time is counted and not measured. Copying the other rows exceeds the limit on
// memory, and even looking at them exceeds the one on time.
test "a month takes little time and memory, whatever lies wholly in other months" {
  var rng = random.new(each(1, 2, 3)), state = shop()
  month = YearMonth { year: 2024, month: time.Month(1 + rng.below(12)) }
  span = spans.of_month(month)
  state.failures.put("outage", failed("db", span.start, span.start + 3_600))
  for id in 0..40_000 { add_outside(edit state, "{id}", span, edit rng) }
  tasks.isolated(limits: tasks.Limits { memory: 256 << 10, cpu: :total(100ms) }, () => {
    for _ in 0..20 { go_through(state, month) }
  })
}

// A time that's at or near the start of a month, from a few months away to a thousand years.
fn some_edge(edit rng: random.Rng, month: YearMonth) -> Second {
  reach = 1 << rng.below(14)
  other = month.plus_months(rng.below(2 * reach + 1) - reach) else panic("that's in the calendar")
  Second(spans.of_month(other).start + [-86_400, -1, 0, 1, 86_400][rng.below(5)])
}

test "a month has just the reports and jobs that touch it, however long they last" (seed: u64) {
  var rng = random.new(seed), state = shop()
  month = YearMonth { year: 2024, month: time.Month(1 + rng.below(12)) }
  span = spans.of_month(month)
  var touching = List<Text>()
  for id in 0..60 {
    edges = [some_edge(edit rng, month), some_edge(edit rng, month)].sorted()
    (start, end) = (edges[0], edges[1])
    is_open = rng.below(8) == 0
    report = failed(["db", "web-1", "web-2"][rng.below(3)], start, if is_open { none } else { end })
    state.failures.put("{id}", Failure { ..report, reported_by: "report {id}" })
    state.maintenance.put("{id}", Maintenance {
      ..overrun("db", start, end),
      announced_by: "job {id}",
    })

    if start < span.end and (is_open or span.start < end) { touching.push("report {id}") }
    if start < span.end and span.start < end { touching.push("job {id}") }
  }

  books = Books.gather(state, month, accounts_in(state, month))
  found = books.failures.map(it => it.reported_by) + books.schedule.map(it => it.announced_by)
  expect found.sorted() == touching.sorted()
}

test "a report that lasts for years is charged in each month, until it's ended" with scenarios {
  is_open = each(false, true)
  with_server(() => {
    set_clock("2027-01-06T12:00")
    root = set_up_shop()
    acme = add_customer(root, acme_terms, "2024-01-01")
    end: Str? = if is_open { none } else { "2026-03-01T00:00" }
    id = report_failure(root, "db", "2024-01-31T00:00", end, percent: 1).text_at("id")
    scenarios.start([])
    months = ["2024-01", "2025-06", "2026-02", "2026-03"]
    if is_open {
      expect months.map(month => figures(root, acme, month).charged)
        == ["864.00", "25920.00", "24192.00", "26784.00"]
      expect root.post("/failures/{id}/end", `{"ended_at":"2026-03-01T00:00:00Z"}`).status() == 200
    }

    expect months.map(month => figures(root, acme, month).charged)
      == ["864.00", "25920.00", "24192.00", "0.00"]
  })
}

test "a report from the year 0 is charged up to its last second" with scenarios {
  with_server(() => {
    (root, acme) = set_up_january()
    _ = report_failure(root, "db", "0000-01-01T00:00", "2026-03-01T00:00:01", percent: 1)
    months = ["2026-01", "2026-02", "2026-03", "2026-04"]
    expect months.map(month => figures(root, acme, month).charged)
      == ["26784.00", "24192.00", "0.01", "0.00"]
  })
}

// Plans of any shape. Every component has failed, so no group can be left out. Copying the names in
// the groups, even once, exceeds the limit.
test "a month's memory goes by the number of groups, and not by what's in them" (seed: u64) {
  var rng = random.new(seed), state = State {}
  month = month_named("2024-01")
  now = at("2024-01-20T00:00")
  names = List.filled_by(40, number => "{number}.".pad_end(64, 'a'))
  for number, name in names {
    state.failures.put(name, failed(name, now - 100 + number, now))
  }

  state.failures.put("open", failed(names[0], now, none))

  (plan_count, group_count) = (40, 1 + rng.below(200))
  for plan in 0..plan_count {
    groups = List.filled_by(group_count, _ => {
      List.filled_by(2 + rng.below(20), _ => names[rng.below(names.size)])
    })

    state.plans.put("p{plan}", Plan(groups))
    state.customers.put("{plan}", customer_on(Terms { ..acme_terms, plan: "p{plan}" }))
  }

  memory = (200 << 10) + 160 * plan_count * group_count
  tasks.isolated(limits: tasks.Limits { memory }, () => {
    expect Credits.at(state, month, now).total == 0
    var planned = copy state
    job = job_on([names[1]], now, now + 60, announced_at: now)
    expect budget.announce(edit planned, "new", job, now).is_empty()
    expect budget.cancel(edit planned, ["new"], now).is_empty()
  })
}
