// Rows and states that are built by hand, for the tests that call the code without a server.
import time
import ./customer { Customer, Terms }
import ./failure { Failure, LostPercent }
import ./maintenance { Maintenance }
import ./plan { Plan }
import ./scenes { acme_terms }
import ./spans { Second, Span }
import ./state { State }

// They've been a customer since the second 0, which is the start of 1970.
pub fn customer_on(terms: Terms) -> Customer {
  Customer { name: "Acme", first_day: time.date(Moment.epoch()), first_terms: terms }
}

pub fn failed(component: Text, start: Second, end: Second?, percent: LostPercent = 100) -> Failure {
  Failure { component, percent, started_at: start, ended_at: end, reported_by: "eve" }
}

pub fn job_on(
  components: List<Text>,
  start: Second,
  end: Second,
  announced_at: Second = 0,
) -> Maintenance {
  Maintenance { components, window: Span { start, end }, announced_at }
}

const usual_groups: List<List<Text>> = [["web-1", "web-2"], ["db"]]

// The customer "acme" has the plan "shop", which needs these groups. Each of the `failing`
// components has had an open report since the second 0.
pub fn shop(groups: [List<Text>] = usual_groups, failing: [(Text, LostPercent)] = []) -> State {
  var state = State {}
  state.plans.put("shop", Plan(groups))
  state.customers.put("acme", customer_on(acme_terms))
  for at, (component, percent) in failing {
    state.failures.put("{at}", failed(component, 0, none, percent))
  }

  state
}

// The groups and failures for a `shop` in which work on `a` adds nothing, whichever of its 100
// partners go on failing, but it takes a search to tell. It can only take the plan down if one of
// the `vital` groups stays down, which does that anyway. Those are made of the last partners.
pub fn masked_by(
  vital_count: Size,
  vital_size: Size,
) -> (List<List<Text>>, List<(Text, LostPercent)>) {
  partners = List.filled_by(100, at => "b{at}")
  vital = partners.last_items(vital_count * vital_size).chunks(vital_size).map(group => copy group)
  groups = vital + vital.map(group => group + ["a"]) + [partners + ["a", "ok"]]
  (groups, partners.map(name => (name, LostPercent(100))))
}
