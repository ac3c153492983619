// What the scripts share, for running the built server and loading it.
import error
import exec
import json { Json }
import settings
import tasks
import time { YearMonth }
import web

data Login is Json { name: Text, password: Text }
data Session is Json { token: Text }

const password = "a long test password"

// Starts the server, and waits until it says that it's ready.
pub fn start() -> exec.Child {
  program = settings.program("PROGRAM") else panic("PROGRAM isn't set")
  options = exec.Start {
    output: :pipe,
    error: :inherit,
    overrides: exec.any_environment(),
    settings: [
      exec.EnvVar { name: "ADMIN_NAME", value: "root" },
      exec.EnvVar { name: "ADMIN_PASSWORD", value: password },
    ],
  }

  :started(server) = exec.start(program, options) else panic("the server didn't start")
  if Exec.stream(server, :output)?.next() is none { panic("the server didn't start") }
  server
}

pub fn log_in() -> web.Client {
  url = settings.url("URL") else panic("URL isn't set")
  var api = web.Client { site: web.site(url) }
  token = api.post_json<Session>("/login", json.encode(Login { name: "root", password })).token
  api.auth = web.bearer_from_secret(copy token, url)
  api
}

pub fn send(api: web.Client, method: Str, path: Url, body: Text) -> web.Response {
  api.request(path, web.Request { method, body: :bytes("application/json", body.bytes) })
}

pub fn send_many(count: Int, send_one: concurrent fn(Int) -> web.Response fails error.Error) {
  tasks.each_index(count, max_tasks: 64, number => { _ = send_one(number) })
}

// What the server replies with when it has saved a customer or a job.
pub data Saved { id: Text }
pub Saved is Json

pub const component_count = 1_000
pub const customer_count = 10_000

// A large company. Its customers take turns among the plans and the hours of notice. A component's
// name has its number in place of the #.
pub data Company { plan_count: Int, notices: List<Int> = [48], component_name: Text = "c#" }

// The numbers wrap around.
pub fn Company.component(self, number: Int) -> Text {
  @component_name.replace("#", "{number % component_count}")
}

// The most components that a job can have, this far apart.
pub fn Company.spread(self, step: Int, first: Int = 0) -> List<Text> {
  List.filled_by(200, at => @component(first + step * at))
}

// `groups_of` gives what each plan needs, by its number.
pub fn Company.add(self, api: web.Client, groups_of: concurrent fn(Int) -> List<List<Text>>) {
  send_many(component_count, number => add_component(api, @component(number)))
  send_many(@plan_count, plan => add_plan(api, "p{plan}", groups_of(plan)))
  send_many(customer_count, number => {
    add_customer(api, number, "p{number % @plan_count}", @notices[number % @notices.size])
  })
}

pub fn add_component(api: web.Client, name: Str) -> web.Response {
  send(api, "PUT", "/components/{name}", `{}`)
}

pub fn add_plan(api: web.Client, name: Str, needs: List<List<Text>>) -> web.Response {
  send(api, "PUT", "/plans/{name}", json.object().put("needs", needs).finish())
}

// They have 30 minutes a month, a fee of 100 and 1.00 a minute.
pub fn add_customer(
  api: web.Client,
  number: Int,
  plan: Str,
  notice_hours: Int = 48,
) -> web.Response {
  terms = json.object()
    .put("plan", plan)
    .put("allowance_minutes", 30)
    .put("notice_hours", notice_hours)
    .put("monthly_fee", 100)
    .put("credit_per_minute", 1)
  customer = json.object().put("name", "Customer {number}").put("first_day", "2020-01-01")
  send(api, "POST", "/customers", customer.object("terms", terms).finish())
}

pub fn report(
  api: web.Client,
  failed: Str,
  started_at: Moment,
  length: Duration,
  percent: Int = 100,
) -> web.Response {
  body = json.object()
    .put("component", failed)
    .put("percent", percent)
    .put("started_at", started_at)
    .put("ended_at", started_at + length)
  send(api, "POST", "/failures", body.finish())
}

pub data Booking { components: List<Text>, description: Text, starts_at: Moment, ends_at: Moment }
pub Booking is Json

pub fn booking(
  components: List<Text>,
  starts_at: Moment,
  length: Duration,
  description: Text = "",
) -> Booking {
  Booking { components, description, starts_at, ends_at: starts_at + length }
}

// Returns the job's id.
pub fn book(api: web.Client, job: Booking) -> Text {
  api.post_json<Saved>("/maintenance", json.encode(job)).id
}

pub fn timed<T: Owned, E>(label: Str, work: fn() -> T fails E) -> T fails E {
  began = Clock.monotonic()
  answer = work()
  Console.print("{label}: {(Clock.monotonic() - began).ms()} ms")
  answer
}

pub fn promptly(label: Str, work: fn() fails error.Error) {
  began = Clock.monotonic()
  timed(label, work)
  if Clock.monotonic() - began > 10s { panic("that took over 10 seconds") }
}

pub type Hundredths = Decimal(2)

// All that the scripts read of a credit, a note or an adjustment.
pub data Item { customer: Text }

pub data Credits { total: Hundredths, items: List<Item> }
pub Credits is Json

pub data Statement {
  charged_seconds: Hundredths,
  credit: Hundredths,
  issued: Hundredths,
  due: Hundredths,
}

pub Statement is Json

data Settlement is Json { count: Int, total: Hundredths }

// Settles the month, which has to issue this many notes for this total.
pub fn settle(api: web.Client, month: YearMonth, count: Int, total: Hundredths) {
  paid = api.post_json<Settlement>("/credits/{month}/settle", `{}`)
  if paid != (Settlement { count, total }) { panic("the settlement is wrong") }
}

data Page is Json { items: List<Item> }

pub fn expect_page(api: web.Client, path: Url, size: Int) {
  if api.get_json<Page>(path).items.size != size { panic("a page has the wrong size") }
}

pub fn stop(server: exec.Child) {
  if exec.stop(server, :term, 10s) is not :exited(0) { panic("the server didn't stop cleanly") }
}
