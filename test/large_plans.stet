// Runs the built server for 10,000 customers, each on a plan of their own with 100 groups of 2.
import json
import time
import web
import ./harness {
  add_customer, Credits, expect_page, log_in, promptly, report, send, send_many, Settlement, start,
  stop,
}

const component_count = 1_000
const customer_count = 10_000

fn component(number: Int) -> Text { "web-{number}.eu-west.example" }

// Only the first plan has components 0 and 1 in one group.
fn groups_of(plan: Int) -> List<List<Text>> {
  List.filled_by(100, group => {
    first = (plan + 10 * group) % component_count
    second = (first + if plan == 0 { 1 } else { 2 + plan % 97 }) % component_count
    [component(first), component(second)]
  })
}

fn add_company(api: web.Client) {
  send_many(component_count, number => send(api, "PUT", "/components/{component(number)}", `{}`))
  send_many(customer_count, plan => {
    send(api, "PUT", "/plans/p{plan}", json.object().put("needs", groups_of(plan)).finish())
  })

  send_many(customer_count, number => add_customer(api, number, "p{number}"))
}

fn main() {
  server = start()
  api = log_in()
  add_company(api)
  month = time.date(Clock.now() - 24h * 62).year_month()
  for number in 0..2 {
    _ = report(api, component(number), month.last_day().start_of_day(), 1h)
  }

  promptly("credits", () => {
    owed = api.get_json<Credits>("/credits/{month}")
    if owed.items.size != 1 or owed.total != 30 { panic("the credits are wrong") }
  })

  promptly("settling", () => {
    paid = api.post_json<Settlement>("/credits/{month}/settle", `{}`)
    if paid.count != 1 or paid.total != 30 { panic("the settlement is wrong") }
  })

  promptly("no adjustments", () => expect_page(api, "/adjustments", 0))

  starts_at = Clock.now() + 100h
  job = json.object()
    .put("components", List.filled_by(200, number => component(5 * number)))
    .put("starts_at", starts_at)
    .put("ends_at", starts_at + 1h)
    .finish()
  promptly("booking", () => { _ = send(api, "POST", "/maintenance", job) })
  stop(server)
}
