// Runs a company of 10,000 customers through 60 months of 20,000 failures. It then books the most
// jobs that can be canceled together, a week apart, and cancels them.
import json
import time { YearMonth }
import web
import ../test/harness {
  book, booking, Company, expect_page, log_in, promptly, report, send, send_many, start, stop,
}

const company = Company { plan_count: 100 }

fn groups_of(plan: Int) -> List<List<Text>> {
  List.filled_by(
    20,
    group => List.filled_by(2, at => company.component(plan * 41 + group * 2 + at)),
  )
}

fn book_weekly(api: web.Client) -> List<Text> {
  var ids = List<Text>()
  for week in 1..=201 {
    ids.push(book(api, booking(company.spread(5, first: week), Clock.now() + 24h * 7 * week, 1h)))
  }

  ids
}

fn main() {
  server = start()
  api = log_in()
  company.add(api, groups_of)
  for month in (YearMonth { year: 2022, month: 1 }).through(YearMonth { year: 2026, month: 12 }) {
    first = month.first_day().start_of_day()
    send_many(20_000, number => {
      report(api, company.component(number), first + 1m * number, 1s * (1 + number % 100))
    })

    _ = send(api, "POST", "/credits/{month}/settle", `{}`)
  }

  promptly("no adjustments", () => expect_page(api, "/adjustments", 0))
  ids = book_weekly(api)
  others = json.object().put("with", copy ids[1..]).finish()
  promptly("canceling", () => {
    _ = send(api, "POST", "/maintenance/{ids[0]}/cancel", others)
  })

  stop(server)
}
