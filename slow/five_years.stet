// Runs a company of 10,000 customers through 60 months of 20,000 failures. It then books the most
// jobs that can be canceled together, a week apart, and cancels them.
import json { Json }
import time { YearMonth }
import web
import ../test/harness {
  add_customer, expect_page, log_in, promptly, report, send, send_many, start, stop,
}

data Job is Json { id: Text }

const component_count = 1_000
const plan_count = 100

fn component(number: Int) -> Text { "c{number % component_count}" }

fn add_company(api: web.Client) {
  send_many(component_count, number => send(api, "PUT", "/components/{component(number)}", `{}`))
  send_many(plan_count, plan => {
    groups =
      List.filled_by(20, group => List.filled_by(2, at => component(plan * 41 + group * 2 + at)))
    send(api, "PUT", "/plans/p{plan}", json.object().put("needs", groups).finish())
  })

  send_many(10_000, number => add_customer(api, number, "p{number % plan_count}"))
}

fn book_weekly(api: web.Client) -> List<Text> {
  var ids = List<Text>()
  for week in 1..=201 {
    starts_at = Clock.now() + 24h * 7 * week
    body = json.object()
      .put("components", List.filled_by(200, number => component(week + 5 * number)))
      .put("starts_at", starts_at)
      .put("ends_at", starts_at + 1h)
    ids.push(api.post_json<Job>("/maintenance", body.finish()).id)
  }

  ids
}

fn main() {
  server = start()
  api = log_in()
  add_company(api)
  for month in (YearMonth { year: 2022, month: 1 }).through(YearMonth { year: 2026, month: 12 }) {
    first = month.first_day().start_of_day()
    send_many(
      20_000,
      number => report(api, component(number), first + 1m * number, 1s * (1 + number % 100)),
    )
    _ = send(api, "POST", "/credits/{month}/settle", `{}`)
  }

  promptly("no adjustments", () => expect_page(api, "/adjustments", 0))
  ids = book_weekly(api)
  others = json.object().put("with", copy ids[1..]).finish()
  promptly("canceling", () => {
    _ = send(api, "POST", "/maintenance/{ids[0]}/cancel", others)
  })

  stop(server)
}
