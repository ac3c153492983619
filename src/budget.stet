// Decides whether a change to the maintenance schedule would overspend anyone's allowance. A
// month's forecast is its downtime so far and all the maintenance that's booked for the rest of it.
import time { YearMonth }
import ./books { Account, accounts_in, Books, Cohort }
import ./credit
import ./maintenance { Maintenance }
import ./reckoning { Reckoning }
import ./spans { end_of_time, Second }
import ./state { State }
import ./timeline { Timeline }

// Canceling can overspend too, if late work was let in under cover of the canceled window.
pub type Change = announcing | canceling

pub data Overspend { account: Account, forecast: Int }

// `state` mustn't have the job, unless as canceled.
pub fn overspends(state: State, change: Change, job: Maintenance, now: Second) -> List<Overspend> {
  spans.months_of(job.window).flat_map(month => {
    var books = Books.gather(state, month, accounts_exposed(state, month, job))
    found = compare(books, change, job, now)

    // Nobody knows when an open failure will end, so the change has to fit whether it ends now or
    // leaves the job's components without their partner.
    if found.is_empty() and prolong_partners_failures(edit books, job) {
      compare(books, change, job, now)
    } else {
      found
    }
  })
}

// The accounts whose plan uses one of the job's components.
fn accounts_exposed(state: State, month: YearMonth, job: Maintenance) -> List<Account> {
  worked_on = Set.of(job.components)
  var plans = Set<Text>()
  for row in state.plans.all() {
    if row.value().needs_during(job.window).any(need => need.has_any(worked_on)) {
      plans.add(row.key())
    }
  }

  accounts_in(state, month).filter(account => plans.has(account.terms.plan))
}

// Has each open failure of a redundant partner of the job's components go on for good, and returns
// whether there was one. Prolonging any other failure would only hide what the job costs.
fn prolong_partners_failures(edit books: Books, job: Maintenance) -> Bool {
  worked_on = Set.of(job.components)
  groups = books.cohorts.flat_map(cohort => cohort.needs.filter(need => need.has_any(worked_on)))
  partners = Set.of(groups.flat_map(need => need.any_of)).difference(worked_on)
  var found = false
  for edit failure in books.failures {
    if failure.is_open() and partners.has(failure.component) {
      failure.ended_at = end_of_time
      found = true
    }
  }

  found
}

fn compare(books: Books, change: Change, job: Maintenance, now: Second) -> List<Overspend> {
  without_job = Reckoning(books, now)
  with_job = Reckoning(Books { ..books, schedule: books.schedule + [job] }, now)
  books.cohorts.flat_map(cohort => match change {
    :announcing => overspent(cohort, without_job.charged(cohort), with_job.charged(cohort))
    :canceling => overspent(cohort, with_job.charged(cohort), without_job.charged(cohort))
  })
}

// A change that costs a customer nothing is let through even if they're already over, or the
// repairs for a bad month could never be booked.
fn overspent(cohort: Cohort, before: Timeline, after: Timeline) -> List<Overspend> {
  claim result.is_empty() == every served, accounts in cohort.accounts {
    every account in accounts {
      after.sum(served.start, served.end)
        <= max(account.terms.allowance_minutes * 60_00, before.sum(served.start, served.end))
    }
  }

  var found = List<Overspend>()
  for served, accounts in cohort.accounts {
    forecast = after.total(served)
    if forecast <= before.total(served) { continue }
    for account in accounts {
      if forecast > credit.allowance(account.terms) { found.push(Overspend { account, forecast }) }
    }
  }

  found
}
