// Runs the built server, for what a simulation can't show: real sockets, files and speed. It
// loads a large company, in which every plan needs a network that keeps flapping.
import exec
import json { Json }
import time
import web
import ./harness {
  add_customer, Credits, expect_page, log_in, promptly, report, send, send_many, Settlement, start,
  Statement, stop, timed,
}

data Job is Json { id: Text }
const component_count = 1_000
const plan_count = 100
const customer_count = 10_000
const failures_per_month = 20_000

fn component(number: Int) -> Text { "c{number % component_count}" }

// The first plan has the most groups allowed, and nearly fills a request.
fn groups_of(plan: Int) -> List<List<Text>> {
  (count, size) = if plan == 0 { (199, 44) } else { (10, 2) }
  var groups = List.filled_by(
    count,
    group => List.filled_by(size, at => component((plan * count + group) * size + at)),
  )
  groups.push(["network"])
  groups
}

fn add_company(api: web.Client) {
  _ = send(api, "PUT", "/components/network", `{}`)
  send_many(component_count, number => send(api, "PUT", "/components/{component(number)}", `{}`))
  send_many(
    plan_count,
    plan => send(
      api,
      "PUT",
      "/plans/p{plan}",
      json.object().put("needs", groups_of(plan)).finish(),
    ),
  )
  send_many(customer_count, number => {
    add_customer(api, number, "p{number % plan_count}", notice_hours: 24 * (1 + number % 3))
  })
}

// Each failure lasts a second, and none overlap, so only the network's tenth of them are charged.
fn add_failures(api: web.Client, first: Moment) {
  send_many(failures_per_month, number => {
    failed: Text = if number % 10 == 0 { "network" } else { component(number) }
    report(api, failed, first + 2s * number, 1s)
  })
}

// The longest window, for the most components, and it touches every customer.
fn largest_maintenance(starts_at: Moment, length: Duration = 24h * 31) -> Text {
  json.object()
    .put("components", List.filled_by(199, component) + ["network"])
    .put("description", "a".repeat(1_000))
    .put("starts_at", starts_at)
    .put("ends_at", starts_at + length)
    .finish()
}

// Every redundant group loses half its members.
fn add_open_failures(api: web.Client) {
  send_many(component_count / 2, number => {
    send(
      api,
      "POST",
      "/failures",
      json.object().put("component", component(2 * number + 1)).finish(),
    )
  })
}

fn work_on_partners(starts_at: Moment, length: Duration) -> Text {
  json.object()
    .put("components", List.filled_by(200, number => component(4 * number)))
    .put("starts_at", starts_at)
    .put("ends_at", starts_at + length)
    .finish()
}

fn expect_refusal(api: web.Client, body: Text, path: Url = "/maintenance") {
  request = web.Request { method: "POST", body: :bytes("application/json", body.bytes) }
  if api.send(path, request) is not :response(web.Response { status: 409, .. }) {
    panic("maintenance that overspends wasn't refused")
  }
}

fn new_end(ends_at: Moment) -> Text { json.object().put("ends_at", ends_at).finish() }

// Books the most components for an hour, and stretches that to the longest window.
fn extend_largest(api: web.Client, starts_at: Moment) {
  job = api.post_json<Job>("/maintenance", largest_maintenance(starts_at, 1h))
  path: Url = "/maintenance/{job.id}/extend"
  promptly("extending", () => { _ = send(api, "POST", path, new_end(starts_at + 24h * 31)) })
}

const paid_month_count = 24

// The network is down for 2,000 seconds, one at a time.
fn add_flapping(api: web.Client, first: Moment) {
  send_many(2_000, number => report(api, "network", first + 2s * number, 1s))
}

fn expect_everyone_paid(api: web.Client, month: time.YearMonth, cents: Int) {
  paid = api.post_json<Settlement>("/credits/{month}/settle", `{}`)
  if paid.count != customer_count or paid.total.units != cents * customer_count {
    panic("the settlement is wrong")
  }
}

// Pays everyone for each of two years' months, and then for `last`, which changes afterward.
fn keep_ledger(api: web.Client, last: time.YearMonth) {
  first = last.plus_months(-paid_month_count) else panic("the clock isn't set")
  for month in first.through(last) {
    add_flapping(api, month.first_day().start_of_day())
    if month < last { expect_everyone_paid(api, month, 4_00) }
  }

  promptly("settling", () => expect_everyone_paid(api, last, 4_00))
  promptly("notes", () => expect_page(api, "/credit-notes?month={last}&limit=200", 200))
  promptly("no adjustments", () => expect_page(api, "/adjustments", 0))
  _ = report(api, "network", last.last_day().start_of_day(), 1m)
  promptly("adjustments", () => expect_page(api, "/adjustments?limit=200", 200))
  promptly("settling again", () => expect_everyone_paid(api, last, 1_00))
}

fn main() {
  var server = start()
  api = log_in()
  now = Clock.now()
  past_month = time.date(now - 24h * 62).year_month()
  add_company(api)
  keep_ledger(api, time.date(now - 24h * 124).year_month())
  add_failures(api, past_month.first_day().start_of_day())
  add_failures(api, now - 12h)

  cover =
    timed("accepting", () => api.post_json<Job>("/maintenance", largest_maintenance(now + 100h)))
  _ = send(api, "POST", "/maintenance", work_on_partners(now + 101h, 2h))
  timed("refusing", () => expect_refusal(api, largest_maintenance(now + 1h)))
  extend_largest(api, now + 24h * 110)

  add_open_failures(api)
  brief = work_on_partners(now + 24h * 70, 1m)
  job = timed("accepting while partners fail", () => api.post_json<Job>("/maintenance", brief))
  extension: Url = "/maintenance/{job.id}/extend"
  timed("refusing to extend", () => expect_refusal(api, new_end(now + 24h * 101), extension))
  timed("refusing while partners fail", () => expect_refusal(api, work_on_partners(now + 1h, 2h)))
  cancellation: Url = "/maintenance/{cover.id}/cancel"
  timed("refusing to cancel", () => expect_refusal(api, `{}`, cancellation))

  _ = exec.stop(server, :kill, 0s)
  server = start()

  // 2,000 seconds are into the fourth minute past the allowance.
  owed = timed("credits", () => api.get_json<Credits>("/credits/{past_month}"))
  if owed.total.units != 4_00 * customer_count { panic("the credits are wrong") }
  path: Url = "/customers/{owed.items[0].customer}/statements/{past_month}"
  statement = timed("statement", () => api.get_json<Statement>(path))
  if statement.charged_seconds != 2_000 { panic("the statement is wrong") }

  stop(server)
}
