// Decides whether a change to the maintenance schedule would overspend anyone's allowance. A
// month's forecast is its downtime so far and all the maintenance that's booked for the rest of it.
import time { YearMonth }
import ./account { Account, accounts_in }
import ./books { Books }
import ./change { Change, Scope }
import ./downtime { Outage }
import ./facts { saved_jobs, saved_needs }
import ./filing
import ./fit { differ_by, fits, is_exposed, is_risk, keeps_allowances, may_last, plainly_fits }
import ./forecast { account_fits, cohort_fits, Overspend }
import ./maintenance { Maintenance }
import ./partners
import ./plan { is_needed }
import ./spans { cover, end_of_time, Second, Span }
import ./state { State }

// Saves the new job, unless it returns some overspends.
pub fn announce(edit state: State, id: Text, job: Maintenance, now: Second) -> List<Overspend> {
  proved require now <= job.window.start
  claim fit.is_checked(old state, state, now)
  claim if not result.is_empty() { identical(state, old state) }
  claim if result.is_empty() { state.maintenance.row(id) == job }

  var planned = copy state
  planned.maintenance.insert(id, job)
  found = overspends(state, planned, Change.adding(job, job.work()), now)
  if found.is_empty() { state = planned }
  found
}

// Cancels all of the jobs, or else none and returns some overspends. There can be some if other
// work was let in under cover of their windows.
pub fn cancel(edit state: State, ids: [Text], now: Second) -> List<Overspend> {
  proved require every id in ids {
    state.maintenance.row(id) is some(job) and now <= job.window.start
  }

  claim fit.is_checked(old state, state, now)
  claim if not result.is_empty() { identical(state, old state) }
  claim if result.is_empty() { differs_by_canceling(old state, state, ids) }

  var planned = copy state
  alone = Change.canceling(mark_canceled(edit planned, ids))
  change = Change { ..alone, counts_partners_of: [alone.components] + scopes_left(planned, alone) }
  prove fit.is_all_that_is_canceled(change, state, planned)
  proof canceling_changes_only(change, state, planned, ids)
  found = overspends(state, planned, change, now)
  if found.is_empty() { state = planned }
  found
}

// Whether these jobs are canceled, and nothing else has changed.
spec fn differs_by_canceling(before: State, after: State, ids: [Text]) -> Bool {
  identical(after, State { ..before, maintenance: after.maintenance }) and every id: Text {
    after.maintenance.row(id)
      == if before.maintenance.row(id) is some(job) and ids.has(id) {
        Maintenance { ..job, outcome: :canceled }
      } else {
        before.maintenance.row(id)
      }
  }
}

proof fn canceling_changes_only(change: Change, before: State, after: State, ids: [Text]) {
  require differs_by_canceling(before, after, ids)
  require fit.is_all_that_is_canceled(change, before, after)
  claim differ_by(change, before, after)

  prove every id: Text, component: Text, second: Int {
    if fit.canceled(before, after, id) is some(job)
        and job.components.has(component)
        and job.is_under_way(second) {
      change.windows.has(job.work())
        and job.work().covers(second)
        and change.takes(component, second)
    }
  }

  prove every job: Maintenance, component: Text, second: Int {
    if job.components.has(component)
        and job.is_under_way(second)
        and not change.takes(component, second) {
      saved_jobs(before).has(job) == saved_jobs(after).has(job)
    }
  }
}

// Returns the jobs that weren't canceled already, as they were.
fn mark_canceled(edit state: State, ids: [Text]) -> List<Maintenance> {
  claim differs_by_canceling(old state, state, ids)
  claim every job: Maintenance {
    result.has(job) == any id: Text { fit.canceled(old state, state, id) == job }
  }

  var dropped = List<Maintenance>()
  for id in ids {
    job = state.maintenance.get(id) else panic("the caller has found each job")
    if job.outcome is :canceled { continue }
    state.maintenance.put(id, Maintenance { ..job, outcome: :canceled })
    dropped.push(job)
  }

  dropped
}

// The scope of each job that shares a second with the change's windows.
fn scopes_left(state: State, change: Change) -> List<Scope> {
  claim fit.has_jobs_left(result, state, change.windows)

  months = change.months()
  prove every second in spans.start_of_time..end_of_time {
    not cover(change.windows, second)
      or (months.has(spans.month_of(second)) and spans.is_in_month(second, spans.month_of(second)))
  }

  months.flat_map(month => scopes_left_in(month, state, change.windows))
}

fn scopes_left_in(month: YearMonth, state: State, windows: [Span]) -> List<Scope> {
  claim every job in saved_jobs(state) {
    every second: Int {
      if job.is_under_way(second) and cover(windows, second) and spans.is_in_month(second, month) {
        result.has(job.components)
      }
    }
  }

  left = filing.jobs_in(state, month).filter(job => job.work().meets(windows))
  prove every job in saved_jobs(state) {
    every second: Int {
      if job.is_under_way(second) and cover(windows, second) and spans.is_in_month(second, month) {
        job.work().covers(second) and spans.of_month(month).covers(second) and left.has(job)
      }
    }
  }

  left.map(job => job.components)
}

// Extends the job that's saved as `id`, unless it returns some overspends. The added time is
// checked as a booking is.
pub fn extend(
  edit state: State,
  id: Text,
  job: Maintenance,
  end: Second,
  now: Second,
) -> List<Overspend> {
  proved require state.maintenance.row(id) == job
  proved require job.outcome is :as_announced and now < job.window.end < end
  claim fit.is_checked(old state, state, now)
  claim if not result.is_empty() { identical(state, old state) }
  claim if result.is_empty() { state.maintenance.row(id) == job.extended(end, now) }
  claim every other: Text {
    other == id or state.maintenance.row(other) == (old state).maintenance.row(other)
  }

  var planned = copy state
  planned.maintenance.put(id, job.extended(end, now))
  found = overspends(state, planned, Change.adding(job, Span { start: job.window.end, end }), now)
  if found.is_empty() { state = planned }
  found
}

// The states differ only by the change.
fn overspends(before: State, after: State, change: Change, now: Second) -> List<Overspend> {
  proved require differ_by(change, before, after) and change.is_ahead_of(now)
  claim if result.is_empty() { keeps_allowances(before, after, change, now) }
  claim if plainly_fits(before, after, change, now) { result.is_empty() }

  prove every account: Account, lasting: List<Outage> {
    if account.is_in(before) {
      is_exposed(account, before, change) or fits(account, before, after, now, lasting)
    }
  } by {
    fit.others_fit(account, before, after, change, now, lasting)
  }

  months = change.months()
  prove every account: Account {
    if is_exposed(account, before, change) { months.has(account.month) }
  }

  var found = List<Overspend>()
  for done, month in months {
    invariant if found.is_empty() {
      every i in 0..done { exposed_fit(months[i], before, after, change, now) }
    }

    found.append(overspends_in(month, before, after, change, now))
  }

  found
}

spec fn exposed_fit(
  month: YearMonth,
  before: State,
  after: State,
  change: Change,
  now: Int,
) -> Bool {
  every account: Account, lasting: List<Outage> {
    if account.month == month
        and account.is_in(before)
        and is_exposed(account, before, change)
        and may_last(lasting, before, month, change, now) {
      fits(account, before, after, now, lasting)
    }
  }
}

fn overspends_in(
  month: YearMonth,
  before: State,
  after: State,
  change: Change,
  now: Second,
) -> List<Overspend> {
  proved require differ_by(change, before, after) and change.is_ahead_of(now)
  claim if result.is_empty() { exposed_fit(month, before, after, change, now) }
  claim if plainly_fits(before, after, change, now) { result.is_empty() }

  books = Books.gather(before, month, accounts_exposed(before, month, change))
  changed = books.with_schedule_of(after)
  risks = partners.risks(books, change, now)
  prove changed.are_from(after)
  prove every outage: Outage {
    if is_risk(outage, before, month, change, now) { risks.has(outage) }
  } by {
    partners.risk_is_in_books(outage, books, before, change, now)
  }

  prove every cohort in books.cohorts {
    every account: Account, lasting: List<Outage> {
      if cohort.has(account) {
        fits(account, before, after, now, lasting)
          == account_fits(account, cohort, books.facts(now, lasting), changed.facts(now, lasting))
      }
    }
  } by {
    books.charge_as_saved(before, cohort, account, now, lasting, end_of_time)
    changed.charge_as_saved(after, cohort, account, now, lasting, end_of_time)
  }

  prove every cohort in books.cohorts {
    if plainly_fits(before, after, change, now) {
      cohort_fits(cohort, books.facts(now, []), changed.facts(now, []))
    }
  }

  prove if not risks.is_empty() { fit.has_failing_partner(before, month, change) } by {
    partners.partner_is_saved(risks[0].component, books, before, change)
  }

  proof books_differ_by(change, books, changed, before, after)
  forecast.compare(books, changed, risks, change, now)
}

// An extension can bring a job into the month's books along with its earlier work. That's outside
// the month, where the cohort needs nothing.
proof fn books_differ_by(
  change: Change,
  books: Books,
  changed: Books,
  before: State,
  after: State,
) {
  require differ_by(change, before, after)
  require changed.month == books.month and changed.failures == books.failures
  require books.are_from(before) and changed.has_schedule_of(after)
  require every cohort in books.cohorts {
    any account: Account { cohort.has(account) }
  }

  claim every cohort in books.cohorts {
    every now: Int {
      books.facts(now, []).differ_by(change, changed.facts(now, []), cohort.needs)
    }
  }

  span = spans.of_month(books.month)
  prove every cohort in books.cohorts {
    every need in cohort.needs {
      every second: Int {
        if need.during.covers(second) {
          is_needed(cohort.needs, need.any_of, second) and span.covers(second)
        }
      }
    }
  }

  books.schedule_as_saved(before)
  changed.schedule_as_saved(after)
}

// The accounts whose plan uses a component of any job whose partners count.
fn accounts_exposed(state: State, month: YearMonth, change: Change) -> List<Account> {
  claim every account in result { account.month == month and account.is_in(state) }
  claim every account: Account {
    if account.month == month and account.is_in(state) and is_exposed(account, state, change) {
      result.has(account)
    }
  }

  worked_on = Set.of(change.counts_partners_of.flat_map(scope => scope))
  prove every scope in change.counts_partners_of {
    every member in scope { worked_on.has(member) }
  }

  plans = plans_using(state, worked_on, change.windows)
  accounts_in(state, month).filter(account => plans.has(account.terms.plan))
}

fn plans_using(state: State, components: Set<Text>, windows: [Span]) -> Set<Text> {
  claim every plan: Text, group: List<Text>, second: Int {
    if cover(windows, second)
        and is_needed(saved_needs(state, plan), group, second)
        and any member in group { components.has(member) } {
      result.has(plan)
    }
  }

  Set.of(state.plans.all().keys().filter(name => {
    state.plans.read(
      name,
      plan => plan.needs.any(need => need.during.meets(windows) and need.has_any(components)),
    ) == true
  }))
}
