// Pays a late report for January 2024, after 35 more months of one report a minute.
import json { Json }
import time { YearMonth }
import web
import ../test/harness {
  add_customer, expect_page, Hundredths, log_in, promptly, report, send, send_many, Settlement,
  start, stop,
}

data Saved is Json { id: Text }

data Standing is Json {
  charged_seconds: Hundredths,
  credit: Hundredths,
  issued: Hundredths,
  due: Hundredths,
}

const january = YearMonth { year: 2024, month: 1 }

fn settle(api: web.Client, month: YearMonth, total: Hundredths) {
  if api.post_json<Settlement>("/credits/{month}/settle", `{}`).total != total {
    panic("the settlement is wrong")
  }
}

fn add_flapping(api: web.Client, month: YearMonth) {
  first = month.first_day().start_of_day()
  send_many(month.last_day().day * 24 * 60, minute => {
    body = json.object()
      .put("component", "web-1")
      .put("percent", 5)
      .put("started_at", first + 1m * minute)
      .put("ended_at", first + 1m * minute + 10s)
    send(api, "POST", "/failures", body.finish())
  })
}

fn main() {
  server = start()
  api = log_in()
  for name in ["web-1", "web-2", "db"] { _ = send(api, "PUT", "/components/{name}", `{}`) }
  _ = send(api, "PUT", "/plans/shop", `{"needs":[["web-1","web-2"],["db"]]}`)
  acme = json.decode<Saved>(add_customer(api, 0, "shop").body).id

  first = january.first_day().start_of_day()
  _ = report(api, "db", first + 24h * 9, 1h)
  settle(api, january, 30)
  for month in january.through(YearMonth { year: 2026, month: 12 })[1..] {
    add_flapping(api, month)
    settle(api, month, 0)
  }

  _ = report(api, "db", first + 24h * 19, 10m)
  promptly("statement", () => {
    found = api.get_json<Standing>("/customers/{acme}/statements/{january}")
    if found != (Standing { charged_seconds: 4_200, credit: 40, issued: 30, due: 10 }) {
      panic("the statement is wrong")
    }
  })

  promptly("adjustments", () => expect_page(api, "/adjustments", 1))
  promptly("settling", () => settle(api, january, 10))
  stop(server)
}
