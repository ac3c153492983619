// Pays a late report for January 2024, after 35 more months of one report a minute.
import json
import time { YearMonth }
import web
import ../test/harness {
  add_component, add_customer, add_plan, expect_page, log_in, promptly, report, Saved, send_many,
  settle, start, Statement, stop,
}

const january = YearMonth { year: 2024, month: 1 }

fn add_flapping(api: web.Client, month: YearMonth) {
  first = month.first_day().start_of_day()
  send_many(month.last_day().day * 24 * 60, minute => {
    report(api, "web-1", first + 1m * minute, 10s, percent: 5)
  })
}

fn main() {
  server = start()
  api = log_in()
  for name in ["web-1", "web-2", "db"] { _ = add_component(api, name) }
  _ = add_plan(api, "shop", [["web-1", "web-2"], ["db"]])
  acme = json.decode<Saved>(add_customer(api, 0, "shop").body).id

  first = january.first_day().start_of_day()
  _ = report(api, "db", first + 24h * 9, 1h)
  settle(api, january, count: 1, total: 30)
  for month in january.through(YearMonth { year: 2026, month: 12 })[1..] {
    add_flapping(api, month)
    settle(api, month, count: 0, total: 0)
  }

  _ = report(api, "db", first + 24h * 19, 10m)
  promptly("statement", () => {
    found = api.get_json<Statement>("/customers/{acme}/statements/{january}")
    if found != (Statement { charged_seconds: 4_200, credit: 40, issued: 30, due: 10 }) {
      panic("the statement is wrong")
    }
  })

  promptly("adjustments", () => expect_page(api, "/adjustments", 1))
  promptly("settling", () => settle(api, january, count: 1, total: 10))
  stop(server)
}
