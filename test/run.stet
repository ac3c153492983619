// Runs the built server, for what a simulation can't show: real sockets, files and speed. It
// loads a large company, in which every plan needs a network that keeps flapping.
import exec
import json
import time { YearMonth }
import web
import ./harness {
  add_component, book, Booking, booking, Company, component_count, Credits, customer_count,
  expect_page, log_in, promptly, report, send, send_many, settle, start, Statement, stop, timed,
}

const company = Company { plan_count: 100, notices: [24, 48, 72] }

// The parts share one server, so each has the data of those before it.
fn main() {
  server = start()
  api = log_in()
  now = Clock.now()
  _ = add_component(api, "network")
  company.add(api, groups_of)

  try_the_ledger(api, time.date(now - 24h * 124).year_month())

  past_month = time.date(now - 24h * 62).year_month()
  add_failures(api, past_month.first_day().start_of_day())
  add_failures(api, now - 12h)
  try_the_schedule(api, now)

  _ = exec.stop(server, :kill, 0s)
  try_after_a_crash(api, past_month)
}

// The first plan has the most groups allowed, and nearly fills a request.
fn groups_of(plan: Int) -> List<List<Text>> {
  (count, size) = if plan == 0 { (199, 44) } else { (10, 2) }
  var groups = List.filled_by(count, group => {
    List.filled_by(size, at => company.component((plan * count + group) * size + at))
  })

  groups.push(["network"])
  groups
}

// Each failure lasts a second, and none overlap, so only the network's tenth of them are charged.
fn add_failures(api: web.Client, first: Moment) {
  send_many(20_000, number => {
    failed: Text = if number % 10 == 0 { "network" } else { company.component(number) }
    report(api, failed, first + 2s * number, 1s)
  })
}

// Pays everyone for each of two years' months, and then for `last`, which changes afterward.
fn try_the_ledger(api: web.Client, last: YearMonth) {
  first = last.plus_months(-24) else panic("the clock isn't set")
  for month in first.through(last) {
    add_flapping(api, month.first_day().start_of_day())
    if month < last { pay_everyone(api, month, cents: 4_00) }
  }

  promptly("settling", () => pay_everyone(api, last, cents: 4_00))
  promptly("notes", () => expect_page(api, "/credit-notes?month={last}&limit=200", 200))
  promptly("no adjustments", () => expect_page(api, "/adjustments", 0))
  _ = report(api, "network", last.last_day().start_of_day(), 1m)
  promptly("adjustments", () => expect_page(api, "/adjustments?limit=200", 200))
  promptly("settling again", () => pay_everyone(api, last, cents: 1_00))
}

// The network is down for 2,000 seconds, one at a time.
fn add_flapping(api: web.Client, first: Moment) {
  send_many(2_000, number => report(api, "network", first + 2s * number, 1s))
}

fn pay_everyone(api: web.Client, month: YearMonth, cents: Int) {
  settle(api, month, customer_count, harness.Hundredths.units(cents * customer_count))
}

// Books, extends and cancels the largest jobs, first while every partner works and then while many
// are failing.
fn try_the_schedule(api: web.Client, now: Moment) {
  cover = timed("accepting", () => book(api, largest_job(now + 100h)))
  _ = book(api, job_on_partners(now + 101h, 2h))
  timed("refusing", () => expect_refusal(api, "/maintenance", json.encode(largest_job(now + 1h))))

  starts_at = now + 24h * 110
  short = book(api, largest_job(starts_at, 1h))
  promptly("extending", () => {
    _ = send(api, "POST", "/maintenance/{short}/extend", new_end(starts_at + 24h * 31))
  })

  add_open_failures(api)
  brief =
    timed("accepting while partners fail", () => book(api, job_on_partners(now + 24h * 70, 1m)))
  timed("refusing to extend", () => {
    expect_refusal(api, "/maintenance/{brief}/extend", new_end(now + 24h * 101))
  })

  timed("refusing while partners fail", () => {
    expect_refusal(api, "/maintenance", json.encode(job_on_partners(now + 1h, 2h)))
  })

  timed("refusing to cancel", () => expect_refusal(api, "/maintenance/{cover}/cancel", `{}`))
}

// The longest window, for the most components, and it touches every customer.
fn largest_job(starts_at: Moment, length: Duration = 24h * 31) -> Booking {
  components = List.filled_by(199, number => company.component(number)) + ["network"]
  booking(components, starts_at, length, description: "a".repeat(1_000))
}

fn job_on_partners(starts_at: Moment, length: Duration) -> Booking {
  booking(company.spread(4), starts_at, length)
}

fn new_end(ends_at: Moment) -> Text { json.object().put("ends_at", ends_at).finish() }

// Every redundant group loses half its members.
fn add_open_failures(api: web.Client) {
  send_many(component_count / 2, number => {
    body = json.object().put("component", company.component(2 * number + 1))
    send(api, "POST", "/failures", body.finish())
  })
}

fn expect_refusal(api: web.Client, path: Url, body: Text) {
  request = web.Request { method: "POST", body: :bytes("application/json", body.bytes) }
  if api.send(path, request) is not :response(web.Response { status: 409, .. }) {
    panic("maintenance that overspends wasn't refused")
  }
}

// Starts the server again, which has to have kept all of the month's failures.
fn try_after_a_crash(api: web.Client, month: YearMonth) {
  server = start()

  // 2,000 seconds are into the fourth minute past the allowance.
  owed = timed("credits", () => api.get_json<Credits>("/credits/{month}"))
  if owed.total.units != 4_00 * customer_count { panic("the credits are wrong") }
  path: Url = "/customers/{owed.items[0].customer}/statements/{month}"
  statement = timed("statement", () => api.get_json<Statement>(path))
  if statement.charged_seconds != 2_000 { panic("the statement is wrong") }

  stop(server)
}
