// Tests that a month reads all that bears on it, and little else.
import tasks
import time
import ./routes/statements
import ./plan { Plan }
import ./scenes { acme_terms }
import ./spans { Second }

fn at(timestamp: Str) -> Second { time.Timestamp.parse("{timestamp}Z").moment().seconds() }

fn month_named(name: Str) -> YearMonth { YearMonth.parse(name) else panic("that isn't a month") }

// Acme has had the plan "shop" since 1970.
fn shop() -> State {
  var state = State {}
  state.plans.put("shop", Plan([["web-1", "web-2"], ["db"]]))
  first_day = time.date(Moment.epoch())
  state.customers.put("acme", Customer { name: "Acme", first_day, first_terms: acme_terms })
  state
}

fn failed(component: Text, started_at: Second, ended_at: Second?) -> Failure {
  Failure { component, percent: 100, started_at, ended_at, reported_by: "eve" }
}

test "later reports don't put an old month's statement out of reach" {
  var state = shop()
  state.failures.put("outage", failed("db", at("2024-01-10T10:00:00"), at("2024-01-10T11:00:00")))
  february = at("2024-02-01T00:00:00")
  for minute in 0..20_000 {
    start = february + 60 * minute
    state.failures.put("{minute}", failed("web-1", start, start + 10))
  }

  expect tasks.isolated(limits: tasks.Limits { memory: 1 << 20 }, () => {
    statements.statement(state, "acme", month_named("2024-01"), at("2027-01-06T12:00:00"))?.credit
  }) == 30
}
