// Runs the built server for 10,000 customers, each on a plan of their own with 100 groups of 2.
import time
import ./harness {
  book, booking, Company, Credits, customer_count, expect_page, log_in, promptly, report, settle,
  start, stop,
}

// The names are long, so that copying every plan's groups would run out of memory.
const company = Company { plan_count: customer_count, component_name: "web-#.eu-west.example" }

// Only the first plan has components 0 and 1 in one group.
fn groups_of(plan: Int) -> List<List<Text>> {
  List.filled_by(100, group => {
    first = plan + 10 * group
    second = first + if plan == 0 { 1 } else { 2 + plan % 97 }
    [company.component(first), company.component(second)]
  })
}

fn main() {
  server = start()
  api = log_in()
  company.add(api, groups_of)
  month = time.date(Clock.now() - 24h * 62).year_month()
  for number in 0..2 {
    _ = report(api, company.component(number), month.last_day().start_of_day(), 1h)
  }

  promptly("credits", () => {
    owed = api.get_json<Credits>("/credits/{month}")
    if owed.items.size != 1 or owed.total != 30 { panic("the credits are wrong") }
  })

  promptly("settling", () => settle(api, month, count: 1, total: 30))
  promptly("no adjustments", () => expect_page(api, "/adjustments", 0))

  job = booking(company.spread(5), Clock.now() + 100h, 1h)
  promptly("booking", () => { _ = book(api, job) })
  stop(server)
}
