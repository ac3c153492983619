// These tests break each rule in `State.rules` on purpose. The routes never do, so nothing else
// would notice if a rule were weakened.
import time { YearMonth }
import server/saved_state
import ./credit_note { CreditNote }
import ./failure { Failure }
import ./maintenance { Outcome, RecordedEnd }
import ./plan { Plan }
import ./samples { customer_on, failed, job_on }
import ./scenes { usual_terms }
import ./state { Component, Settled }

const now = 1_000

const outage = failed("db", 10, 20)
const acme = customer_on(usual_terms)
const upgrade = job_on(["db"], 900, 950)

// It's under way, and has been extended once.
const running = Maintenance {
  ..upgrade,
  window: Span { start: 900, end: now + 1 },
  extensions: [Extension { previous_end: 950, announced_at: 940 }],
}

const dropped = Maintenance { ..running, outcome: :canceled }

const first_end = RecordedEnd { ended_at: 960, ended_by: "al", recorded_at: 960 }

fn signed(ended_at: spans.Second) -> RecordedEnd {
  RecordedEnd { ended_at, ended_by: "eve", recorded_at: now }
}

const payment = CreditNote {
  kind: :credit,
  customer: "c",
  month: YearMonth { year: 1969, month: 12 },
  amount: 30,
  reason: none,
  issued_by: "eve",
  issued_at: now,
  credit: 30,
  charged: 3_600_00,
}

fn sample() -> State {
  var state = State {}
  state.components.put("db", Component { description: "" })
  state.plans.put("shop", Plan([["db"]]))
  state.failures.put("f", outage)
  state.failures.put("open", Failure { ..outage, ended_at: none })
  state.customers.put("c", acme)
  state.maintenance.put("m", upgrade)
  state.maintenance.put("ended", Maintenance { ..upgrade, outcome: :ended(first_end, []) })
  state.maintenance.put("running", running)
  state.maintenance.put("dropped", dropped)
  state.notes.put(1, payment)
  state.settled.put(payment.month, Settled {})
  state
}

// The edit is made by "eve", who is an engineer unless `role` says otherwise.
fn is_allowed(role: Int = access.Role.engineer.number, make_edit: fn(edit State)) -> Bool {
  before = sample()
  var after = copy before, tx = saved_state.fake_tx("eve", Moment.from_seconds(now), role)
  make_edit(edit after)
  saved_state.run_rules(before, after, edit tx)
  tx.broken_rule is none
}

test "a component is never removed" {
  expect is_allowed(state => state.components.put("db", Component { description: "new" }))
  expect not is_allowed(state => state.components.remove("db"))
}

test "a plan keeps what it needed in the past" {
  since = each(now - 1, now)
  expect is_allowed(state => {
    _ = state.plans.update("shop", plan => plan.redefine([["web"]], since))
  }) == (since == now)

  expect not is_allowed(state => state.plans.remove("shop"))
}

test "a report is never erased or rewritten" {
  expect is_allowed(state => state.failures.put("f", Failure { ..outage, retracted_by: "eve" }))
  expect not is_allowed(state => state.failures.put("f", Failure { ..outage, ended_at: 11 }))
  expect not is_allowed(state => state.failures.put("f", Failure { ..outage, percent: 1 }))
  expect not is_allowed(state => state.failures.remove("f"))
}

test "a monitor's report goes back at most 7 days" {
  age = each(604_800, 604_801)
  report = Failure { ..outage, started_at: now - age, ended_at: none }
  expect is_allowed(role: 0, state => state.failures.put("new", report)) == (age == 604_800)
  expect is_allowed(state => state.failures.put("new", report))
}

test "a failure's end says who sent it" {
  id = each("new", "open")
  ended_by: Text? = each(none, "al", "eve")
  ended = Failure { ..outage, ended_by }
  expect is_allowed(state => state.failures.put(id, ended)) == (ended_by == "eve")
  expect is_allowed(state => state.failures.put(id, Failure { ..ended, ended_at: none }))
    == (ended_by is none)

  // An end that's already saved can't be signed afterward.
  expect is_allowed(state => state.failures.put("f", ended)) == (ended_by is none)
}

test "an announcement is never backdated" {
  (announced_at, start) = (each(now - 1, now), each(now - 1, now))
  job = Maintenance { ..upgrade, announced_at, window: Span { start, end: now + 60 } }
  expect is_allowed(state => state.maintenance.put("new", job))
    == (announced_at == now and start == now)
}

test "a job is never removed" {
  expect not is_allowed(state => state.maintenance.remove("m"))
}

test "a job's outcome comes at the right time" {
  expect is_allowed(state => state.maintenance.put("m", Maintenance {
    ..upgrade,
    outcome: :ended(signed(now), []),
  }))

  outcome = each(Outcome.ended(signed(now + 1), []), Outcome.canceled)
  expect not is_allowed(state => state.maintenance.put("m", Maintenance { ..upgrade, outcome }))
}

test "a job changes only by an outcome or extension" {
  changed = each(
    Maintenance { ..upgrade, window: Span { start: 900, end: 999 } },
    Maintenance { ..upgrade, components: ["web"] },
    Maintenance { ..upgrade, announced_at: 1, outcome: :ended(signed(now), []) },
  )

  expect not is_allowed(state => state.maintenance.put("m", changed))
}

test "an extension only gives a later end to work that isn't over" {
  end = each(now, now + 1, now + 2)
  (id, job) = each(("running", running), ("dropped", dropped), ("m", upgrade))
  expect is_allowed(state => state.maintenance.put(id, job.extended(end, now)))
    == (id == "running" and end == now + 2)

  longer = running.extended(2_000, now)
  changed = each(
    Maintenance { ..longer, window: Span { start: 899, end: 2_000 } },
    Maintenance { ..longer, window: Span { start: 901, end: 2_000 } },
    Maintenance { ..longer, components: ["db", "web"] },
    Maintenance { ..longer, announced_at: now },
    Maintenance { ..longer, outcome: :ended(signed(now), []) },
  )

  expect not is_allowed(state => state.maintenance.put("running", changed))
}

test "an extension is never backdated or erased" {
  longer = running.extended(2_000, now)
  changed = each(
    running.extended(2_000, now - 1),
    Maintenance { ..running, window: longer.window },
    Maintenance { ..longer, extensions: [longer.extensions[1]] },
    Maintenance { ..running, extensions: [] },
  )

  expect not is_allowed(state => state.maintenance.put("running", changed))
  new = Maintenance { ..longer, announced_at: now, window: Span { start: now, end: 2_000 } }
  expect not is_allowed(state => state.maintenance.put("new", new))
}

fn may_correct_to(outcome: Outcome) -> Bool {
  is_allowed(state => state.maintenance.put("ended", Maintenance { ..upgrade, outcome }))
}

test "a job keeps every end, with who sent it and when" {
  end = signed(900)
  expect may_correct_to(:ended(end, [first_end]))
  expect not may_correct_to(:ended(end, []))
  expect not may_correct_to(:ended(end, [RecordedEnd { ..first_end, ended_at: 900 }]))
  expect not may_correct_to(:ended(RecordedEnd { ..end, ended_by: "al" }, [first_end]))
  expect not may_correct_to(:ended(RecordedEnd { ..end, recorded_at: now - 1 }, [first_end]))
}

const top_up = CreditNote { ..payment, amount: 25, credit: 55 }

test "a note is never changed or removed" {
  expect not is_allowed(state => state.notes.put(1, CreditNote { ..payment, charged: 0 }))
  expect not is_allowed(state => state.notes.remove(1))
}

test "notes are numbered without gaps" {
  number = each(-1, 0, 2, 3)
  expect is_allowed(state => state.notes.put(number, top_up)) == (number == 2)
}

test "a note says who issued it and when" {
  note = CreditNote { ..top_up, issued_by: each("al", "eve"), issued_at: each(now - 1, now) }
  expect is_allowed(state => state.notes.put(2, note)) == (note == top_up)
}

test "a settled month stays settled" {
  expect not is_allowed(state => state.settled.remove(payment.month))
}

test "a customer keeps what they were promised" {
  var looser = acme, later = acme
  looser.first_terms.allowance_minutes += 1
  later.first_day = time.date(Moment.epoch() + 24h)
  expect not is_allowed(state => state.customers.put("c", each(looser, later)))
  expect not is_allowed(state => state.customers.remove("c"))
}
