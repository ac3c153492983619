// Gathers from the store all that bears on some customers' downtime in one month.
import time { YearMonth }
import ./customer { Customer, NoticeHours, Terms }
import ./downtime { Need, Outage }
import ./facts { Facts }
import ./failure { Failure }
import ./maintenance { Maintenance }
import ./spans { Span }
import ./state { State }

// One customer in one month. `served` is the part of the month that they were a customer for.
pub data Account { id: Text, name: Text, month: YearMonth, terms: Terms, served: Span }

// Returns none if they weren't a customer in that month.
pub fn account_in(month: YearMonth, id: Str, customer: Customer) -> Account? {
  served = customer.served().overlap(spans.of_month(month))
  if served.is_empty() { return none }
  Account { id, name: customer.name, month, terms: customer.terms_in(month), served }
}

pub fn accounts_in(state: State, month: YearMonth) -> List<Account> {
  state.customers.all().to_list().filter_map(((id, customer)) => account_in(month, id, customer))
}

// Accounts that have the same plan and notice, and so share one timeline of downtime. Those that
// were served for the same span share its total too.
pub data Cohort { needs: List<Need>, notice_hours: NoticeHours, accounts: Map<Span, List<Account>> }

pub data Books { cohorts: List<Cohort>, failures: List<Failure>, schedule: List<Maintenance> }

pub spec fn Books.facts(self, now: Int, lasting: [Outage]) -> Facts {
  Facts { failures: @failures, schedule: @schedule, now, lasting }
}

pub fn Books.gather(state: State, month: YearMonth, accounts: [Account]) -> Books {
  span = spans.of_month(month)
  var cohorts = List<Cohort>(), components = Set<Text>()
  for (plan, notice_hours), alike in accounts.group_by(
    account => (account.terms.plan, account.terms.notice_hours)
  ) {
    needs = state.plan(plan).needs_during(span)
    for need in needs { components.extend(need.any_of) }
    cohorts.push(Cohort {
      needs,
      notice_hours,
      accounts: alike.group_by(account => account.served),
    })
  }

  Books {
    cohorts,
    failures: failures_during(state, components, span),
    schedule: maintenance_during(state, span),
  }
}

fn failures_during(state: State, components: Set<Text>, span: Span) -> List<Failure> {
  var found = List<Failure>()
  for component in components {
    for row in state.failures.all_by(it => it.end).under(component).after((component, span.start)) {
      failure = row.value()
      if failure.started_at < span.end { found.push(failure) }
    }
  }

  found
}

fn maintenance_during(state: State, span: Span) -> List<Maintenance> {
  not_over = state.maintenance.all_by(it => it.end).after(span.start).values()
  not_over.filter(job => job.window.start < span.end)
}
