// What the scripts share, for running the built server and loading it.
import error
import exec
import json { Json }
import settings
import tasks
import web

data Login is Json { name: Text, password: Text }
data Session is Json { token: Text }

const password = "a long test password"

// Starts the server, and waits until it says that it's ready.
pub fn start() -> exec.Child {
  program = settings.program("PROGRAM") else panic("PROGRAM isn't set")
  options = exec.Start {
    output: :pipe,
    error: :inherit,
    overrides: exec.any_environment(),
    settings: [
      exec.EnvVar { name: "ADMIN_NAME", value: "root" },
      exec.EnvVar { name: "ADMIN_PASSWORD", value: password },
    ],
  }

  :started(server) = exec.start(program, options) else panic("the server didn't start")
  if Exec.stream(server, :output)?.next() is none { panic("the server didn't start") }
  server
}

pub fn log_in() -> web.Client {
  url = settings.url("URL") else panic("URL isn't set")
  var api = web.Client { site: web.site(url) }
  token = api.post_json<Session>("/login", json.encode(Login { name: "root", password })).token
  api.auth = web.bearer_from_secret(copy token, url)
  api
}

pub fn send(api: web.Client, method: Str, path: Url, body: Text) -> web.Response {
  api.request(path, web.Request { method, body: :bytes("application/json", body.bytes) })
}

pub fn send_many(count: Int, send_one: concurrent fn(Int) -> web.Response fails error.Error) {
  tasks.each_index(count, max_tasks: 64, number => { _ = send_one(number) })
}

// They have 30 minutes a month, a fee of 100 and 1.00 a minute.
pub fn add_customer(
  api: web.Client,
  number: Int,
  plan: Str,
  notice_hours: Int = 48,
) -> web.Response {
  terms = json.object()
    .put("plan", plan)
    .put("allowance_minutes", 30)
    .put("notice_hours", notice_hours)
    .put("monthly_fee", 100)
    .put("credit_per_minute", 1)
  customer = json.object().put("name", "Customer {number}").put("first_day", "2020-01-01")
  send(api, "POST", "/customers", customer.object("terms", terms).finish())
}

pub fn report(api: web.Client, failed: Str, started_at: Moment, length: Duration) -> web.Response {
  body = json.object()
    .put("component", failed)
    .put("started_at", started_at)
    .put("ended_at", started_at + length)
  send(api, "POST", "/failures", body.finish())
}

pub fn timed<T: Owned, E>(label: Str, work: fn() -> T fails E) -> T fails E {
  began = Clock.monotonic()
  answer = work()
  Console.print("{label}: {(Clock.monotonic() - began).ms()} ms")
  answer
}

pub fn promptly(label: Str, work: fn() fails error.Error) {
  began = Clock.monotonic()
  timed(label, work)
  if Clock.monotonic() - began > 10s { panic("that took over 10 seconds") }
}

pub type Hundredths = Decimal(2)
pub data Owed { customer: Text }
pub data Credits { total: Hundredths, items: List<Owed> }
pub Credits is Json
pub data Statement { charged_seconds: Hundredths }
pub Statement is Json

pub data Settlement { count: Int, total: Hundredths }
pub Settlement is Json
pub data Page { items: List<Owed> }
pub Page is Json

pub fn expect_page(api: web.Client, path: Url, size: Int) {
  if api.get_json<Page>(path).items.size != size { panic("a page has the wrong size") }
}

pub fn stop(server: exec.Child) {
  if exec.stop(server, :term, 10s) is not :exited(0) { panic("the server didn't stop cleanly") }
}
