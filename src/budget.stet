// Decides whether a change to the maintenance schedule would overspend anyone's allowance. A
// month's forecast is its downtime so far and all the maintenance that's booked for the rest of it.
import time { YearMonth }
import ./books { Account, accounts_in, Books }
import ./downtime { Outage }
import ./fit {
  differ_by, fits, is_exposed, is_risk, keeps_allowances, may_last, plainly_fits, works_on,
}
import ./forecast { account_fits, Overspend }
import ./maintenance { Maintenance }
import ./partners
import ./spans { end_of_time, Second }
import ./state { State }

// Saves the new job, unless it returns some overspends.
pub fn announce(edit state: State, id: Text, job: Maintenance, now: Second) -> List<Overspend> {
  proved require now <= job.window.start
  claim fit.is_checked(old state, state, now)
  claim if not result.is_empty() { identical(state, old state) }
  claim if result.is_empty() { state.maintenance.row(id) == job }

  var planned = copy state
  planned.maintenance.insert(id, job)
  found = overspends(state, planned, job, now)
  if found.is_empty() { state = planned }
  found
}

// Cancels the job that's saved as `id`, unless it returns some overspends. There can be some if
// late work was let in under cover of this window.
pub fn cancel(edit state: State, id: Text, job: Maintenance, now: Second) -> List<Overspend> {
  proved require state.maintenance.row(id) == job and now <= job.window.start
  claim fit.is_checked(old state, state, now)
  claim if not result.is_empty() { identical(state, old state) }

  var planned = copy state
  planned.maintenance.put(id, Maintenance { ..job, outcome: :canceled })
  found = overspends(state, planned, job, now)
  if found.is_empty() { state = planned }
  found
}

// The states differ only in that one of them has the job.
fn overspends(before: State, after: State, job: Maintenance, now: Second) -> List<Overspend> {
  proved require differ_by(job, before, after) and now <= job.window.start
  claim if result.is_empty() { keeps_allowances(before, after, job, now) }
  claim if plainly_fits(before, after, job, now) { result.is_empty() }

  prove every account: Account, lasting: List<Outage> {
    if account.is_in(before) {
      is_exposed(account, before, job) or fits(account, before, after, now, lasting)
    }
  } by {
    fit.others_fit(account, before, after, job, now, lasting)
  }

  months = spans.months_of(job.work())
  prove every account: Account {
    if is_exposed(account, before, job) { months.has(account.month) }
  }

  var found = List<Overspend>()
  for done, month in months {
    invariant if found.is_empty() {
      every i in 0..done { exposed_fit(months[i], before, after, job, now) }
    }

    found.append(overspends_in(month, before, after, job, now))
  }

  found
}

spec fn exposed_fit(
  month: YearMonth,
  before: State,
  after: State,
  job: Maintenance,
  now: Int,
) -> Bool {
  every account: Account, lasting: List<Outage> {
    if account.month == month
        and account.is_in(before)
        and is_exposed(account, before, job)
        and may_last(lasting, before, month, job, now) {
      fits(account, before, after, now, lasting)
    }
  }
}

fn overspends_in(
  month: YearMonth,
  before: State,
  after: State,
  job: Maintenance,
  now: Second,
) -> List<Overspend> {
  proved require differ_by(job, before, after) and now <= job.window.start
  claim if result.is_empty() { exposed_fit(month, before, after, job, now) }
  claim if plainly_fits(before, after, job, now) { result.is_empty() }

  books = Books.gather(before, month, accounts_exposed(before, month, job))
  changed = books.with_schedule_of(after, month)
  risks = partners.risks(books, job, now)
  prove changed.are_from(after, month)
  prove every outage: Outage {
    if is_risk(outage, before, month, job, now) { risks.has(outage) }
  } by {
    partners.risk_is_in_books(outage, books, before, month, job, now)
  }

  prove every cohort in books.cohorts {
    every account: Account, lasting: List<Outage> {
      if cohort.has(account) {
        fits(account, before, after, now, lasting)
          == account_fits(account, cohort, books.facts(now, lasting), changed.facts(now, lasting))
      }
    }
  } by {
    books.charge_as_saved(before, cohort, account, now, lasting, end_of_time)
    changed.charge_as_saved(after, cohort, account, now, lasting, end_of_time)
  }

  prove if not risks.is_empty() { fit.has_failing_partner(before, month, job) } by {
    partners.partner_is_saved(risks[0].component, books, before, month, job)
  }

  forecast.compare(books, changed, risks, job, now)
}

// The accounts whose plan uses one of the job's components.
fn accounts_exposed(state: State, month: YearMonth, job: Maintenance) -> List<Account> {
  claim every account in result { account.month == month and account.is_in(state) }
  claim every account: Account {
    if account.month == month and account.is_in(state) and is_exposed(account, state, job) {
      result.has(account)
    }
  }

  plans = plans_exposed(state, job)
  accounts_in(state, month).filter(account => plans.has(account.terms.plan))
}

fn plans_exposed(state: State, job: Maintenance) -> Set<Text> {
  claim every plan: Text, group: List<Text>, second: Int {
    if works_on(job, state, plan, group, second) { result.has(plan) }
  }

  worked_on = Set.of(job.components)
  Set.of(state.plans.all().to_list().filter_map(((name, plan)) => {
    if plan.needs_during(job.work()).any(need => need.has_any(worked_on)) { name } else { none }
  }))
}
