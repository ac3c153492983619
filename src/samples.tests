// Rows and states that are built by hand, for the tests that call the code without a server.
import time
import ./customer { Customer, Terms }
import ./failure { Failure, LostPercent }
import ./maintenance { Maintenance }
import ./plan { Plan }
import ./scenes { acme_terms }
import ./spans { Second, Span }
import ./state { State }

// They've been a customer since the second 0, which is the start of 1970.
pub fn customer_on(terms: Terms) -> Customer {
  Customer { name: "Acme", first_day: time.date(Moment.epoch()), first_terms: terms }
}

pub fn failed(component: Text, start: Second, end: Second?, percent: LostPercent = 100) -> Failure {
  Failure { component, percent, started_at: start, ended_at: end, reported_by: "eve" }
}

pub fn job_on(
  components: List<Text>,
  start: Second,
  end: Second,
  announced_at: Second = 0,
) -> Maintenance {
  Maintenance { components, window: Span { start, end }, announced_at }
}

const usual_groups: List<List<Text>> = [["web-1", "web-2"], ["db"]]

// The customer "acme" has the plan "shop", which needs these groups. Each of the `failing`
// components has had an open report since the second 0.
pub fn shop(groups: [List<Text>] = usual_groups, failing: [(Text, LostPercent)] = []) -> State {
  var state = State {}
  state.plans.put("shop", Plan(groups))
  state.customers.put("acme", customer_on(acme_terms))
  for at, (component, percent) in failing {
    state.failures.put("{at}", failed(component, 0, none, percent))
  }

  state
}
